// A small range and parts list for the tests of the tree, and a short way to write and read them.
import json
import /test/helpers/bodies { remove_line, set_quantity }
import ./changes { Change }
import ./models { ModelId, Models }
import ./range { Condition, Model, Range }
import ./tree { Tree }

// The ids are 0 for 9k at 115V, 1 for 9k at 230V, 2 for 12k at 115V and 3 for 12k at 230V.
pub fn four_models() -> Range {
  var sold = List<Model>()
  for capacity in ["9k", "12k"] {
    for voltage in ["115V", "230V"] { sold.push(Model { capacity, voltage, finish: "white" }) }
  }

  Range(sold)
}

pub fn parsed(listed: [Text]) -> List<Change> {
  listed.map(change => json.decode_strict<Change>(change))
}

// Returns the tree after an edit to these models, whose changes are given in JSON.
pub fn edited(base: Tree, ids: [ModelId], listed: [Text]) -> Tree {
  changes.draft(base, four_models(), Models.of(ids), parsed(listed))
}

pub const no_fan = remove_line("fan")

pub fn set_screws(quantity: Int) -> Text { set_quantity("fan/screws", quantity) }

pub fn set_gas(quantity: Str) -> Text { set_quantity("gas", quantity) }

// Every model has two fans, each with a motor and four screws. Only 12k models have a heater.
pub const fan_changes: List<Text> = [
  `{"op":"add_assembly","line":"fan","quantity":2}`,
  `{"op":"add_part","line":"fan/motor","part":"MOTOR","quantity":1}`,
  `{"op":"add_part","line":"fan/screws","part":"M4","quantity":4}`,
  `{"op":"add_assembly","line":"heater","quantity":1,"when":[{"capacity":["12k"]}]}`,
  `{"op":"add_part","line":"heater/screws","part":"M4","quantity":3}`,
]

pub fn fans() -> Tree { edited(Tree {}, [0, 1, 2, 3], fan_changes) }

// One model's lines in order, as in "fan=2 fan/motor=1xMOTOR".
pub fn listing(of: Tree, model: ModelId) -> Text {
  var words = List<Text>()
  for path in of.lines.keys().sorted() {
    words.push(match of.at(path, model) else continue {
      :assembly(held) => "{path}={held.quantity}"
      :part(held) => "{path}={held.quantity.text().without_trailing_zeros()}x{held.part}"
    })
  }

  words.join(" ")
}
