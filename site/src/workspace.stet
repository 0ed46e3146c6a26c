// What the coach has entered, which is kept in the browser. Other files can change it only through
// the functions here.
import storage
import ./examples { Example }
import ./rules/intake { Arrival }
import ./rules/problem { Problem }
import ./rules/submission { Submission }

live saved_problem = storage.slot("problem", Problem {})
live saved_tests = storage.records<Submission>("tests")

pub live is_loading = @saved_tests.is_loading
pub live description = @saved_problem.value
pub live submissions = @saved_tests.all.values().sorted_by(sent => sent.id)

// A first visit starts with an example, to show what the page does.
task welcome {
  run while not @is_loading

  if @saved_problem.found is none and @submissions.is_empty() { open(:roads) }
}

// Replaces the task and all of its tests.
pub fn open(example: Example) {
  for id in @submissions.map(sent => sent.id) { @saved_tests.remove("{id}") }
  @saved_problem.set(example.problem())
  add(example.tests())
}

// Ids come from the clock, so that a new test doesn't take the id of one that was just removed.
pub fn add(arrivals: [Arrival]) {
  var id = max(Clock.now().ms(), (@submissions.last()?.id else 0) + 1)
  for arrival in arrivals {
    name = free_name(if arrival.name.is_blank() { "test" } else { arrival.name })
    @saved_tests.set("{id}", Submission(id, name, arrival.input, answer: arrival.answer))
    id += 1
  }
}

// Adds a number to a name that's taken.
fn free_name(wanted: Str) -> Text {
  taken = Set.of(@saved_tests.all.map((_, sent) => copy sent.name))
  var name: Text = wanted, number = 1
  while taken.has(name) {
    number += 1
    name = "{wanted} {number}"
  }

  name
}
