import ./models { ModelId }
import ./samples { edited, fans, listing, no_fan, set_screws }

const all: [ModelId] = [0, 1, 2, 3]
const six_screws = set_screws(6)
const eight_screws = set_screws(8)
const m5_screws = `{"op":"replace","part":"M4","by":"M5"}`
const add_guard = `{"op":"add_part","line":"fan/guard","part":"G","quantity":1}`

// Two edits to model 0, of which `first` has been saved.
fn both(first: [Text], second: [Text]) -> Versions {
  Versions {
    base: fans(),
    current: edited(fans(), [0], first),
    proposed: edited(fans(), [0], second),
  }
}

// Model 0's lines after both edits, or none if they conflict. Either order has to give the same.
fn merged(one: [Text], other: [Text]) -> Text? {
  outcomes = [both(one, other), both(other, one)].map(versions => {
    outcome = versions.merge(Models.of([0]))
    if outcome.in_conflict.is_empty() { some(listing(outcome.tree, 0)) } else { none }
  })

  expect outcomes[0] == outcomes[1]
  outcomes[0]
}

test "compatible edits are merged" {
  three_fans = `{"op":"set_quantity","line":"fan","quantity":3}`
  expect merged([six_screws], [three_fans]) == "fan=3 fan/motor=1xMOTOR fan/screws=6xM4"
  expect merged([six_screws], [m5_screws]) == "fan=2 fan/motor=1xMOTOR fan/screws=6xM5"
  expect merged([six_screws], [six_screws, m5_screws]) == "fan=2 fan/motor=1xMOTOR fan/screws=6xM5"
  expect merged([add_guard], [add_guard]) == "fan=2 fan/guard=1xG fan/motor=1xMOTOR fan/screws=4xM4"
  expect merged([no_fan], [`{"op":"remove","line":"fan/motor"}`]) == ""

  // Setting what a line already holds doesn't affect the model.
  four_screws = set_screws(4)
  expect merged([four_screws], [six_screws]) == "fan=2 fan/motor=1xMOTOR fan/screws=6xM4"
}

test "incompatible edits conflict" {
  expect merged([six_screws], [eight_screws]) is none
  expect merged([m5_screws], [m5_screws.replace("M5", "M6")]) is none
  expect merged([add_guard], [add_guard.replace(`"G"`, `"H"`)]) is none
  expect merged([no_fan], [six_screws]) is none
  expect merged([no_fan], [add_guard]) is none

  bought_fan = `{"op":"add_part","line":"fan","part":"FAN","quantity":2}`
  expect merged([no_fan, bought_fan], [add_guard]) is none
  expect merged([no_fan, bought_fan], [no_fan]) is none
}

test "only the models that both edits affect conflict, and they get none of the later edit" {
  current = edited(fans(), [0, 1], [six_screws])
  proposed = edited(fans(), [1, 3], [eight_screws, add_guard])
  outcome = Versions { base: fans(), proposed, current }.merge(Models.of([1, 3]))
  expect outcome.in_conflict.ids() == [1]
  for model in all {
    expect listing(outcome.tree, model)
      == listing(if model == 3 { proposed } else { current }, model)
  }
}

test "conditions that overlap don't conflict in a model that lacks the line" {
  current = edited(fans(), all, [`{"op":"remove","line":"heater"}`])
  proposed = edited(fans(), all, [m5_screws])
  outcome = Versions { base: fans(), proposed, current }.merge(Models.of(all))
  expect outcome.in_conflict.ids() == [2, 3]
  expect listing(outcome.tree, 0) == "fan=2 fan/motor=1xMOTOR fan/screws=4xM5"
}

test "a clash inside a removed assembly is a dispute over the assembly" {
  expect both([six_screws], [eight_screws]).disputes(Models.of(all))
    == Map.of_pairs([("fan/screws", Models.of([0]))])
  for versions in [
    both([no_fan], [six_screws, add_guard]),
    both([six_screws, add_guard], [no_fan]),
  ] {
    expect versions.disputes(Models.of(all)) == Map.of_pairs([("fan", Models.of([0]))])
    expect versions.disputes(Models.of([1])).is_empty()
  }
}

fn overruled(first: [Text], second: [Text]) -> Text {
  listing(both(first, second).overrule(Models.of([0])), 0)
}

test "the held edit wins its disputes, and the rest of the other edit is kept" {
  expect overruled([six_screws, add_guard], [eight_screws])
    == "fan=2 fan/guard=1xG fan/motor=1xMOTOR fan/screws=8xM4"

  // A dispute over an assembly's quantity isn't one over what's in it.
  (three, five) = (
    `{"op":"set_quantity","line":"fan","quantity":3}`,
    `{"op":"set_quantity","line":"fan","quantity":5}`,
  )
  expect overruled([three, six_screws], [five]) == "fan=5 fan/motor=1xMOTOR fan/screws=6xM4"

  // Nobody asked for eight of the new screws.
  expect overruled([m5_screws, six_screws], [eight_screws])
    == "fan=2 fan/motor=1xMOTOR fan/screws=8xM4"
}

test "a disputed assembly is restored or removed whole" {
  expect overruled([no_fan], [six_screws]) == "fan=2 fan/motor=1xMOTOR fan/screws=6xM4"
  expect overruled([no_fan], [add_guard]) == "fan=2 fan/guard=1xG fan/motor=1xMOTOR fan/screws=4xM4"
  expect overruled([add_guard], [no_fan]) == ""
}
