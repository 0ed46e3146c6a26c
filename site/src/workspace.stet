// What the coach has entered, which is kept in the browser. Other files can change it only through
// the functions here.
import storage
import widgets/toasts
import ./examples { Example }
import ./old_saves
import ./pipeline
import ./rules/copies { Handover }
import ./rules/intake { Arrival }
import ./rules/matching { Match }
import ./rules/problem { Problem, Subtask }
import ./rules/submission { Move, Repair, Submission }
import ./rules/undo

const problem_key = "current"

// The task is a record like its tests, since a crash can undo a slot's latest saves.
live saved_problems = storage.records<Problem>("problems")
live saved_tests = storage.records<Submission>("tests")

live saved_problem = @saved_problems.all.get(problem_key) else old_saves.problem

// This goes up whenever any tab replaces the task, so that a late Undo can't reach into the new
// one.
live generation = storage.slot("generation", 0)

pub live has_description = not @saved_problems.is_loading
pub live is_loading = @saved_tests.is_loading or not @has_description
pub live description = @saved_problem else Problem {}
pub live submissions = @saved_tests.all.values().sorted_by(sent => sent.id)

pub fn find(id: Int) -> Submission? { @saved_tests.all.get("{id}") }

// A first visit starts with an example, to show what the page does.
task welcome {
  run while not @is_loading

  if @saved_problem is none and @submissions.is_empty() {
    start(Example.roads.problem(), Example.roads.tests())
  }
}

task upgrade {
  run while not @is_loading

  for sent in take old_saves.upgraded(@submissions) { @saved_tests.set("{sent.id}", sent) }
}

// Replaces the task and all of its tests.
pub fn start(task: Problem, arrivals: [Arrival]) {
  @generation.change(count => count += 1)
  for id in @submissions.map(sent => sent.id) { @saved_tests.remove("{id}") }
  @saved_problems.set(problem_key, task)
  add(arrivals)
}

pub fn describe(change: pure fn(edit Problem)) {
  var task = copy @description
  change(edit task)
  @saved_problems.set(problem_key, task)
}

// Another tab may have removed the subtask, and then nothing changes.
pub fn change_subtask(id: Int, change: pure fn(edit Subtask)) {
  describe(task => if edit task.subtasks.first_where(it => it.id == id) is some(found) {
    change(edit found)
  })
}

pub action remove_subtask(id: Int) {
  overlap if running

  position = @description.position_of(id) else return
  removed = copy @description.subtasks[position]
  describe(task => task.subtasks.retain(subtask => subtask.id != id))
  if await is_undone("Removed subtask {position + 1}.") and @description.position_of(id) is none {
    describe(task => task.subtasks.insert(min(position, task.subtasks.size), copy removed))
  }
}

// Offers Undo, and waits to see whether it's taken.
fn is_undone(message: Str, duration: Duration = 10s) -> Bool {
  offered_in = @generation.value
  await toasts.show_with_button(message, "Undo", duration: duration)
    and offered_in == @generation.value
}

// Ids come from the clock, so that a new test doesn't take the id of one that was just removed.
pub fn add(arrivals: [Arrival]) {
  var id = max(Clock.now().ms(), (@submissions.last()?.id else 0) + 1)
  for arrival in arrivals {
    name = free_name(if arrival.name.is_blank() { "test" } else { arrival.name })
    @saved_tests.set("{id}", Submission(id, name, arrival.input, answer: arrival.answer))
    id += 1
  }
}

// Adds a number to a name that's taken.
fn free_name(wanted: Str) -> Text {
  taken = Set.of(@saved_tests.all.map((_, sent) => copy sent.name))
  var name: Text = wanted, number = 1
  while taken.has(name) {
    number += 1
    name = "{wanted} {number}"
  }

  name
}

fn handover_from(going: Submission) -> Handover? {
  copies.handover((try pipeline.latest).rows, going, @submissions)
}

// Every change to a test's input goes through here, so that a copy takes over its move first.
fn change_input(id: Int, change: fn(edit Submission)) {
  if find(id) is some(sent) and handover_from(sent) is some(handover) {
    @saved_tests.change("{handover.heir_id}", heir => handover.on_new_input(edit heir))
  }

  @saved_tests.change("{id}", change)
}

// The test may have changed or gone since the repair was drawn, and then nothing happens.
pub fn approve(id: Int, repair: Repair) { change_input(id, sent => _ = sent.approve(repair)) }

pub fn move(id: Int, subtask_id: Int?) {
  at = Size(max(Clock.now().ms(), (@submissions.map(sent => sent.move().at).max() else 0) + 1))
  @saved_tests.change("{id}", sent => sent.set_move(Move { at, subtask_id }))
}

pub fn set_sample(id: Int, is_sample: Bool) {
  @saved_tests.change("{id}", sent => sent.set_sample(is_sample))
}

pub fn rewrite(id: Int, input: Str) { change_input(id, sent => sent.rewrite(input)) }

pub fn give_answer(id: Int, answer: Str, seen: Str, was_stale: Bool) {
  @saved_tests.change("{id}", sent => sent.give_answer(answer, seen, was_stale: was_stale))
}

// Only the latest of these can be undone. Looking through the answers takes a while, so the offer
// stays until it's dismissed.
pub action apply_answers(matches: List<Match>, to_replace: List<Match>) {
  restart if running

  var changed = List<(Submission, Submission)>()
  for found in matches {
    before = find(found.id) else continue
    after = found.applied_to(before, to_replace.has(found)) else continue
    @saved_tests.set("{found.id}", copy after)
    changed.push((before, after))
  }

  count = changed.size.with_noun("test", "tests")
  if not await is_undone("Applied the solution’s answers to {count}.", duration: 0s) { return }
  var left = 0
  for (before, after) in changed {
    if find(after.id) is some(now) and undo.of_answers(now, before, after) is some(undone) {
      @saved_tests.set("{after.id}", undone)
    } else {
      left += 1
    }
  }

  if left > 0 {
    toasts.show(
      "Undone, except for {left.with_noun("test that has", "tests that have")} changed since.",
      kind: :warning,
    )
  }
}

pub action restore(id: Int, was_stale: Bool) {
  overlap if running

  changed = find(id) else return
  change_input(id, sent => sent.restore(was_stale: was_stale))
  if not await is_undone("Restored {changed.name}.") { return }
  if find(id) is some(now) and undo.of_restore(now, changed, was_stale: was_stale) is some(undone) {
    change_input(id, sent => sent = copy undone)
  } else {
    toasts.show("That can’t be undone, as the test has changed since.", kind: :warning)
  }
}

pub fn rename(id: Int, name: Str) {
  if name.is_blank() { return }
  @saved_tests.change("{id}", sent => sent.name = name.trim())
}

pub action remove_tests(ids: List<Int>) {
  overlap if running

  removed = @submissions.filter(sent => ids.has(sent.id))
  first = copy removed.first() else return
  for sent in removed { @saved_tests.remove("{sent.id}") }
  var handovers = List<Handover>()
  for sent in removed {
    handover = handover_from(sent) else continue
    @saved_tests.change("{handover.heir_id}", heir => handover.on_removal(edit heir))
    handovers.push(handover)
  }

  if await is_undone(
    if removed.size == 1 { "Removed {first.name}." } else { "Removed {removed.size} tests." }
  ) {
    for sent in removed { @saved_tests.set("{sent.id}", copy sent) }
    for _, handover in reverse handovers {
      @saved_tests.change("{handover.heir_id}", heir => handover.take_back(edit heir))
    }
  }
}
