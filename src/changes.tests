import ./samples { edited, fans, listing }

const small = "fan=2 fan/motor=1xMOTOR fan/screws=4xM4"
const large = "fan=2 fan/motor=1xMOTOR fan/screws=4xM4 heater=1 heater/screws=3xM4"

test "a line covers the models that its edit, its own condition and its assembly all do" {
  after = edited(
    fans(),
    [0, 1, 3],
    [
      `{"op":"add_part","line":"heater/fuse","part":"F","quantity":1,"when":[{"voltage":["230V"]}]}`,
    ],
  )

  expect [listing(after, 0), listing(after, 1), listing(after, 2)] == [small, small, large]
  expect listing(after, 3) == large.replace("heater=1", "heater=1 heater/fuse=1xF")
}

test "a quantity is set for an assembly, or for whichever part each model has" {
  after = edited(
    fans(),
    [0, 1],
    [
      `{"op":"replace","part":"M4","by":"M5","when":[{"voltage":["230V"]}]}`,
      `{"op":"set_quantity","line":"fan/screws","quantity":0.5}`,
      `{"op":"set_quantity","line":"fan","quantity":3}`,
    ],
  )

  expect listing(after, 0) == "fan=3 fan/motor=1xMOTOR fan/screws=0.5xM4"
  expect listing(after, 1) == "fan=3 fan/motor=1xMOTOR fan/screws=0.5xM5"
  expect listing(after, 2) == large
}

test "a part is replaced everywhere, or only inside one line" {
  everywhere = edited(fans(), [2], [`{"op":"replace","part":"M4","by":"M5"}`])
  expect listing(everywhere, 2) == large.replace("M4", "M5") and listing(everywhere, 3) == large
  inside = edited(fans(), [2], [`{"op":"replace","part":"M4","by":"M5","line":"heater"}`])
  expect listing(inside, 2) == large.replace("3xM4", "3xM5")
}

test "removing an assembly removes its lines, and not one whose name only begins alike" {
  after = edited(
    fans(),
    [0],
    [
      `{"op":"add_part","line":"fan-guard","part":"G","quantity":1}`,
      `{"op":"remove","line":"fan"}`,
    ],
  )

  expect listing(after, 0) == "fan-guard=1xG" and listing(after, 1) == small
}

test "a change that can't be made says which it is, and why" {
  (change, reason) = each(
    (`{"op":"remove","line":"fan","when":[{"capacity":["12k"]}]}`, Reason.no_models),
    (`{"op":"add_assembly","line":"heater/coil","quantity":1}`, :no_assembly),
    (`{"op":"add_assembly","line":"fan/motor/rotor","quantity":1}`, :no_assembly),
    (`{"op":"add_assembly","line":"pump","quantity":1}`, :line_exists),
    (`{"op":"remove","line":"heater"}`, :no_line),
    (`{"op":"set_quantity","line":"heater","quantity":1}`, :no_line),
    (`{"op":"replace","part":"MOTOR","by":"M5","line":"fan/screws"}`, :part_not_used),
    (`{"op":"set_quantity","line":"fan","quantity":1.5}`, :fractional_assembly),
  )

  first = `{"op":"add_part","line":"pump","part":"P","quantity":1,"when":[{"voltage":["230V"]}]}`
  _ = edited(fans(), [0, 1], [first, change]) catch Refused(refused) {
    expect refused == Refused { index: 1, reason }
    return
  }

  panic("the change was made")
}

test "a bad path, quantity or null isn't read" {
  change = each(
    `{"op":"remove","line":"fan/"}`,
    `{"op":"remove","line":"/fan"}`,
    `{"op":"remove","line":""}`,
    `{"op":"remove","line":"fan","when":null}`,
    `{"op":"replace","part":"M4","by":"M5","line":null}`,
    `{"op":"replace","part":"M4","by":"M 5"}`,
    `{"op":"set_quantity","line":"fan/screws","quantity":0}`,
    `{"op":"set_quantity","line":"fan/screws","quantity":0.0000015}`,
    `{"op":"set_quantity","line":"fan/screws","quantity":1000000.000001}`,
  )

  expect edited(fans(), [0], [change]) fails json.Error { .. }
}
