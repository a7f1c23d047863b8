// Few models and items, so that generated steps overlap.
type FewModels = [Bool; 4]
type Choice = nothing | one_fan | two_fans | assembly

const ids: [ModelId; 4] = [0, 63, 64, 1_023]

fn to_models(chosen: FewModels) -> Models {
  var set = Models.empty()
  for i, id in ids {
    if chosen[i] { set.add(id) }
  }

  set
}

fn to_item(choice: Choice) -> Item? {
  match choice {
    :nothing => none
    :one_fan => :part(Part { part: "FAN", quantity: 1 })
    :two_fans => :part(Part { part: "FAN", quantity: 2 })
    :assembly => :assembly(Assembly { quantity: 1 })
  }
}

test "a line agrees with one item for each model" (steps: List<(FewModels, Choice)>) {
  var line = Line.empty(), plain = List.filled(4, Choice.nothing)
  for (chosen, choice) in steps {
    (before, plain_before) = (copy line, copy plain)
    line.set(to_models(chosen), to_item(choice))
    for i in 0..4 {
      if chosen[i] { plain[i] = choice }
    }

    pieces = before.split(to_models(chosen))
    for i, id in ids {
      expect line.at(id) == to_item(plain[i])
      expect line.models().has(id) == (plain[i] is not :nothing)
      expect line.differences(before).has(id) == (plain[i] != plain_before[i])
      expect pieces.count(piece => piece.models.has(id)) == if chosen[i] { 1 } else { 0 }
      expect pieces.all(piece => not piece.models.has(id) or piece.item == to_item(plain_before[i]))
    }

    // There's one variant for each item in use.
    expect line.variants.size == Set.of(plain.filter(held => held is not :nothing)).size
  }
}
