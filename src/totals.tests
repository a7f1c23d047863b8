import ./samples { edited, fans }

fn total(within: Tree, model: ModelId, part: Str) -> Text? {
  text(try total_parts(within, model).get(part))
}

test "a part is multiplied through its assemblies, and added up over its lines" {
  expect total(fans(), 0, "M4") == "8" and total(fans(), 2, "M4") == "11"
  expect total_parts(fans(), 2).keys().sorted() == ["M4", "MOTOR"]
  expect total_parts(Tree {}, 0).is_empty()
}

test "fractions aren't rounded" {
  after = edited(
    fans(),
    [0],
    [
      `{"op":"add_assembly","line":"fan/blade","quantity":3}`,
      `{"op":"add_part","line":"fan/blade/glue","part":"GLUE","quantity":0.1}`,
      `{"op":"add_part","line":"seal","part":"GLUE","quantity":0.000001}`,
    ],
  )

  expect total(after, 0, "GLUE") == "0.600001" and total(after, 1, "GLUE") is none
}

test "the deepest nesting of the largest quantities is exact" {
  var path = "a", listed = List<Text>()
  for _ in 0..31 {
    listed.push(`{"op":"add_assembly","quantity":1000000,"line":"` + path + `"}`)
    path.add("/a")
  }

  listed.push(`{"op":"add_part","part":"X","quantity":999999.999999,"line":"` + path + `"}`)
  listed.push(`{"op":"add_part","part":"X","quantity":0.000001,"line":"b"}`)
  deep = edited(Tree {}, [0], listed.map(change => change[..]))
  expect total(deep, 0, "X") == "999999999999" + "0".repeat(180) + ".000001"
}

test "a total's text is the decimal that it stands for" (units: u32) {
  expect Amount.read(text(Nat.from_u64(units))) == Amount.units(units)
}

expect text(Nat.from_u64(100_000_000)) == "100"
