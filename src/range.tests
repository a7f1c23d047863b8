// Sixteen models. The largest capacity isn't sold at 115V.
fn sample() -> Range {
  var sold = List<Model>()
  for capacity in ["9k", "12k", "18k", "24k"] {
    for voltage in ["115V", "230V"] {
      if capacity == "24k" and voltage == "115V" { continue }
      for finish in ["white", "black"] { sold.push(Model { capacity, voltage, finish }) }
    }
  }

  sold.push(Model { capacity: "9k", voltage: "230V", finish: "steel" })
  sold.push(Model { capacity: "12k", voltage: "230V", finish: "steel" })
  Range(sold)
}

fn select(condition: Str) -> Models { sample().select(json.decode<Condition>(condition)) }

fn restate(condition: Str) -> Text { json.encode(sample().describe(select(condition))) }

test "a clause needs all of its axes, and a condition any of its clauses" {
  expect select(`[]`).is_empty()
  expect select(`[{}]`).ids().size == 16
  expect select(`[{"capacity":["9k","24k"],"finish":["black"]}]`).ids() == [1, 3, 13]
  expect select(`[{"capacity":["24k"]},{"finish":["steel"]}]`).ids() == [12, 13, 14, 15]
  expect select(`[{"capacity":["24k"],"voltage":["115V"]}]`).is_empty()
}

test "an unknown option, an empty list or a null is refused" {
  expect select(`[{"voltage":["white"]}]`) fails UnknownOption { axis: :voltage, option: "white" }
  expect select(`[{"voltage":[]}]`) fails json.Error { .. }
  expect select(`[{"voltage":null}]`) fails json.Error { .. }
}

test "a description names only the axes that matter" {
  expect restate(`[{"voltage":["115V"]},{"voltage":["230V"]}]`) == `[{}]`
  expect restate(`[{"capacity":["9k","12k","18k"],"voltage":["115V"]}]`) == `[{"voltage":["115V"]}]`
  expect restate(`[{"capacity":["9k"],"finish":["black"]},{"capacity":["18k"],"finish":["black"]}]`)
    == `[{"capacity":["9k","18k"],"finish":["black"]}]`
}

test "a description covers exactly its models" (chosen: [Bool; 16]) {
  var set = Models.empty()
  for id, is_chosen in chosen {
    if is_chosen { set.add(id) }
  }

  expect sample().select(sample().describe(set)) == set
}
