// What the coach has entered, as it's kept in the browser. A view may read it, but can change it
// only through workspace.stet.
import storage
import ../rules/problem { Problem }
import ../rules/submission { Submission }
import ./old_saves

const problem_key = "current"

// The task is a record like its tests, since a crash can undo a slot's latest saves.
live problems = storage.records<Problem>("problems")
live tests = storage.records<Submission>("tests")
live starts = storage.slot("generation", 0)

live problem = @problems.all.get(problem_key) else old_saves.problem

pub live has_description = not @problems.is_loading
pub live is_loading = @tests.is_loading or not @has_description
pub live description = @problem else Problem {}
pub live submissions = @tests.all.values().sorted_by(sent => sent.id)
internal live is_first_visit = @problem is none and @submissions.is_empty()

// This goes up whenever any tab replaces the task, so that a late Undo can't reach into the new
// one.
internal live generation = @starts.value

pub fn find(id: Int) -> Submission? { @tests.all.get("{id}") }

internal fn names() -> Set<Text> { Set.of(@tests.all.map((_, sent) => copy sent.name)) }

task upgrade {
  run while not @is_loading

  for sent in take old_saves.upgraded(@submissions) { put_test(sent) }
}

// Erases every test.
internal fn start(task: Problem) {
  @starts.change(count => count += 1)
  for id in @submissions.map(sent => sent.id) { remove_test(id) }
  put_description(task)
}

internal fn put_description(take task: Problem) { @problems.set(problem_key, task) }

internal fn put_test(take sent: Submission) { @tests.set("{sent.id}", sent) }

// Another tab may have removed the test, and then nothing changes.
internal fn change_test(id: Int, change: fn(edit Submission)) { @tests.change("{id}", change) }

internal fn remove_test(id: Int) { @tests.remove("{id}") }
