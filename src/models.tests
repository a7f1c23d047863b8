test "the operations agree with plain lists" (left: List<ModelId>, right: List<ModelId>) {
  (a, b) = (Models.of(left), Models.of(right))
  expect a.ids() == Set.of(left).keys().sorted()
  expect a.union(b) == Models.of(left + right)
  expect a.intersection(b) == Models.of(left.filter(id => right.has(id)))
  expect a.without(b) == Models.of(left.filter(id => not right.has(id)))
  expect a.is_empty() == left.is_empty()
  expect a.overlaps(b) == left.any(id => right.has(id))
  expect a.is_within(b) == left.all(id => right.has(id))
}
