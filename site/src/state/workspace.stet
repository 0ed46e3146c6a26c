// Every change that the coach can make to the task and its tests, and the offers to undo them.
import widgets/toasts
import ../examples { Example }
import ../rules/copies { Handover }
import ../rules/intake { Arrival }
import ../rules/matching { Match }
import ../rules/problem { Problem, Subtask }
import ../rules/submission { Move, Repair, Submission }
import ../rules/undo
import ./pipeline
import ./saved

// A first visit starts with an example, to show what the page does.
task welcome {
  run while not saved.is_loading

  if saved.is_first_visit { start(Example.roads.problem(), Example.roads.tests()) }
}

// Replaces the task and all of its tests.
pub fn start(task: Problem, arrivals: [Arrival]) {
  saved.start(task)
  add(arrivals)
}

pub fn describe(change: pure fn(edit Problem)) {
  var task = copy saved.description
  change(edit task)
  saved.put_description(task)
}

// Another tab may have removed the subtask, and then nothing changes.
pub fn change_subtask(id: Int, change: pure fn(edit Subtask)) {
  describe(task => if edit task.subtasks.first_where(it => it.id == id) is some(found) {
    change(edit found)
  })
}

pub action remove_subtask(id: Int) {
  overlap if running

  position = saved.description.position_of(id) else return
  removed = copy saved.description.subtasks[position]
  describe(task => task.subtasks.retain(subtask => subtask.id != id))
  if await is_undone("Removed subtask {position + 1}.")
      and saved.description.position_of(id) is none {
    describe(task => task.subtasks.insert(min(position, task.subtasks.size), copy removed))
  }
}

// Offers Undo, and waits to see whether it's taken.
fn is_undone(message: Str, duration: Duration = 10s) -> Bool {
  offered_in = saved.generation
  await toasts.show_with_button(message, "Undo", duration: duration)
    and offered_in == saved.generation
}

// Ids come from the clock, so that a new test doesn't take the id of one that was just removed.
pub fn add(arrivals: [Arrival]) {
  var id = max(Clock.now().ms(), (saved.submissions.last()?.id else 0) + 1)
  for arrival in arrivals {
    name = free_name(if arrival.name.is_blank() { "test" } else { arrival.name })
    saved.put_test(Submission(id, name, arrival.input, answer: arrival.answer))
    id += 1
  }
}

// Adds a number to a name that's taken.
fn free_name(wanted: Str) -> Text {
  taken = saved.names()
  var name: Text = wanted, number = 1
  while taken.has(name) {
    number += 1
    name = "{wanted} {number}"
  }

  name
}

fn handover_from(going: Submission) -> Handover? {
  copies.handover((try pipeline.latest).rows, going, saved.submissions)
}

// Every change to a test's input goes through here, so that a copy takes over its move first.
fn change_input(id: Int, change: fn(edit Submission)) {
  if saved.find(id) is some(sent) and handover_from(sent) is some(handover) {
    saved.change_test(handover.heir_id, heir => handover.on_new_input(edit heir))
  }

  saved.change_test(id, change)
}

// The test may have changed or gone since the repair was drawn, and then nothing happens.
pub fn approve(id: Int, repair: Repair) { change_input(id, sent => _ = sent.approve(repair)) }

pub fn move(id: Int, subtask_id: Int?) {
  at = Size(max(Clock.now().ms(), (saved.submissions.map(sent => sent.move().at).max() else 0) + 1))
  saved.change_test(id, sent => sent.set_move(Move { at, subtask_id }))
}

pub fn set_sample(id: Int, is_sample: Bool) {
  saved.change_test(id, sent => sent.set_sample(is_sample))
}

pub fn rewrite(id: Int, input: Str) { change_input(id, sent => sent.rewrite(input)) }

pub fn give_answer(id: Int, answer: Str, seen: Str, was_stale: Bool) {
  saved.change_test(id, sent => sent.give_answer(answer, seen, was_stale: was_stale))
}

// Only the latest of these can be undone. Looking through the answers takes a while, so the offer
// stays until it's dismissed.
pub action apply_answers(matches: List<Match>, to_replace: List<Match>) {
  restart if running

  var changed = List<(Submission, Submission)>()
  for found in matches {
    before = saved.find(found.id) else continue
    after = found.applied_to(before, to_replace.has(found)) else continue
    saved.put_test(copy after)
    changed.push((before, after))
  }

  count = changed.size.with_noun("test", "tests")
  if not await is_undone("Applied the solution’s answers to {count}.", duration: 0s) { return }
  var left = 0
  for (before, after) in changed {
    if saved.find(after.id) is some(now) and undo.of_answers(now, before, after) is some(undone) {
      saved.put_test(undone)
    } else {
      left += 1
    }
  }

  if left > 0 {
    toasts.show(
      "Undone, except for {left.with_noun("test that has", "tests that have")} changed since.",
      kind: :warning,
    )
  }
}

pub action restore(id: Int, was_stale: Bool) {
  overlap if running

  changed = saved.find(id) else return
  change_input(id, sent => sent.restore(was_stale: was_stale))
  if not await is_undone("Restored {changed.name}.") { return }
  if saved.find(id) is some(now)
      and undo.of_restore(now, changed, was_stale: was_stale) is some(undone) {
    change_input(id, sent => sent = copy undone)
  } else {
    toasts.show("That can’t be undone, as the test has changed since.", kind: :warning)
  }
}

pub fn rename(id: Int, name: Str) {
  if name.is_blank() { return }
  saved.change_test(id, sent => sent.name = name.trim())
}

pub action remove_tests(ids: List<Int>) {
  overlap if running

  removed = saved.submissions.filter(sent => ids.has(sent.id))
  first = copy removed.first() else return
  for sent in removed { saved.remove_test(sent.id) }
  var handovers = List<Handover>()
  for sent in removed {
    handover = handover_from(sent) else continue
    saved.change_test(handover.heir_id, heir => handover.on_removal(edit heir))
    handovers.push(handover)
  }

  if await is_undone(
    if removed.size == 1 { "Removed {first.name}." } else { "Removed {removed.size} tests." }
  ) {
    for sent in removed { saved.put_test(copy sent) }
    for _, handover in reverse handovers {
      saved.change_test(handover.heir_id, heir => handover.take_back(edit heir))
    }
  }
}
