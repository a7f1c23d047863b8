import ./samples { edited, fans }

fn total(within: Tree, model: ModelId, part: Str) -> Text? {
  text(try total_parts(within, model).get(part))
}

test "a part is multiplied through its assemblies, and added up over its lines" {
  expect total(fans(), 0, "M4") == "8" and total(fans(), 2, "M4") == "11"
  expect total_parts(fans(), 2).keys().sorted() == ["M4", "MOTOR"]
  expect total_parts(Tree {}, 0).is_empty()
}

test "fractions aren't rounded" {
  after = edited(
    fans(),
    [0],
    [
      `{"op":"add_assembly","line":"fan/blade","quantity":3}`,
      `{"op":"add_part","line":"fan/blade/glue","part":"GLUE","quantity":0.1}`,
      `{"op":"add_part","line":"seal","part":"GLUE","quantity":0.000001}`,
    ],
  )

  expect total(after, 0, "GLUE") == "0.600001" and total(after, 1, "GLUE") is none
}

test "the deepest nesting of the largest quantities is exact" {
  var path = "a", listed = List<Text>()
  for _ in 0..31 {
    listed.push(`{"op":"add_assembly","quantity":1000000,"line":"` + path + `"}`)
    path.add("/a")
  }

  listed.push(`{"op":"add_part","part":"X","quantity":999999.999999,"line":"` + path + `"}`)
  listed.push(`{"op":"add_part","part":"X","quantity":0.000001,"line":"b"}`)
  deep = edited(Tree {}, [0], listed)
  expect total(deep, 0, "X") == "999999999999" + "0".repeat(180) + ".000001"
}

test "a total's text is the decimal that it stands for" (units: u32) {
  expect Amount.read(text(Nat.from_u64(units))) == Amount.units(units)
}

expect text(Nat.from_u64(100_000_000)) == "100"

fn planned(within: Tree, builds: [Build]) -> Text {
  totals = total_builds(within, builds)
  totals.keys().sorted().map(part => "{part}={text(totals[part])}").join(" ")
}

test "builds are multiplied by their units and added up, without the parts of other models" {
  after = edited(fans(), [3], [`{"op":"replace","part":"MOTOR","by":"BIG"}`])
  (small, large) = (Build { model: 0, units: 100 }, Build { model: 2, units: 7 })
  expect planned(after, [small, large]) == "M4=877 MOTOR=214"
  expect planned(after, [large, large, Build { model: 3, units: 1 }]) == "BIG=2 M4=165 MOTOR=28"
  expect planned(after, []) == ""
}

// Some of these begin alike, so that an assembly's lines aren't next to each other when sorted.
const tangled_paths: [Str] = [
  "a", "a-b", "a-b/a", "a.c", "a/a", "a/a-a", "a/a/a", "a/a/b", "a/b", "ab",
]

// Random numbers that choose a line, its models and what it holds in them.
data Placed { line: u8, models: u8, part: u8, quantity: Units }

test "builds total the same as each one's model does alone, in a list of any order" (
  placed: List<Placed>,
  orders: List<(u8, Units)>,
) {
  var within = Tree {}
  for one in placed.sorted_by(one => tangled_paths[one.line % 10].count("/")) {
    path = tangled_paths[one.line % 10]
    chosen =
      Models.of([0, 1, 2, 3].filter(id => (one.models >> id) & 1 == 0).map(id => ModelId(id)))
    item: line.Item = if one.part % 4 < 2 {
      :assembly(line.Assembly { quantity: one.quantity })
    } else {
      :part(line.Part { part: "P{one.part % 2}", quantity: Amount.units(one.quantity) })
    }

    within.set(path, within.with_place_for(path, chosen), item)
  }

  builds = orders.map(((model, units)) => Build { model: model % 4, units })
  var wanted = Map<Text, Nat>()
  for build in builds {
    for part, each_unit in total_parts(within, build.model) {
      wanted[part] =
        each_unit.mul(Nat.from_u64(u64(build.units))).add(wanted.get(part) else Nat.zero())
    }
  }

  expect total_builds(within, builds) == wanted
}
