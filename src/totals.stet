// The total of each part, for one model or for many. Totals are whole numbers of millionths, of any
// size, so nothing is rounded and nothing overflows.
import big { Nat }
import ./line { Amount }
import ./models { ModelId, Models }
import ./tree { Tree }

// The product of the quantities of the assemblies that a line is inside.
spec fn multiplier(within: Tree, path: Str, model: ModelId) -> Int {
  assembly = tree.parent(path) else return 1
  some(:assembly(held)) = within.at(assembly, model) else return 0
  multiplier(within, assembly, model) * held.quantity
}

// In a nested tree, no line drops out of a total. `multiplier` is 0 wherever `copies` would panic.
pub proof fn every_line_counts(within: Tree, path: Str, model: ModelId) {
  require within.is_nested(), within.at(path, model) is not none
  decreases path.size
  claim multiplier(within, path, model) >= 1

  if tree.parent(path) is some(assembly) { every_line_counts(within, assembly, model) }
}

// The millionths of `part` that one line calls for.
spec fn needed_by(within: Tree, path: Str, model: ModelId, part: Str) -> Int {
  some(:part(held)) = within.at(path, model) else return 0
  if held.part == part { multiplier(within, path, model) * held.quantity.units } else { 0 }
}

// By part number. A part that the model doesn't use isn't listed.
pub fn total_parts(within: Tree, model: ModelId) -> Map<Text, Nat> {
  claim every part: Text {
    (result.get(part)?.value() else 0)
      == within.lines.entry_list().sum(entry => needed_by(within, entry.key, model, part))
  }

  var totals = Map<Text, Nat>()
  for path, line in within.lines {
    some(:part(held)) = line.at(model) else continue
    needed = copies(within, path, model).mul(Nat.from_u64(u64(held.quantity.units)))
    totals[held.part] = needed.add(totals.get(held.part) else Nat.zero())
  }

  totals
}

// How many times a line occurs in one unit, which is the product of its assemblies' quantities.
fn copies(within: Tree, path: Str, model: ModelId) -> Nat {
  claim terminates
  claim result.value() == multiplier(within, path, model)

  assembly = tree.parent(path) else return Nat.from_u64(1)
  some(:assembly(held)) = within.at(assembly, model) else panic("a line isn't in an assembly")

  // allow(deep-input): a line is at most 32 deep.
  copies(within, assembly, model).mul(Nat.from_u64(u64(held.quantity)))
}

pub type Units = Int where 1 <= it <= 1_000_000

pub data Build { model: ModelId, units: Units }

// The totals over all of these builds, by part number. A part that none uses isn't listed.
//
// Calling `total_parts` for each would take minutes on the largest list. This reads the list once,
// and is quickest if its lines are in order, as they are in the store.
pub fn total_builds(within: Tree, builds: [Build]) -> Map<Text, Nat> {
  var totals = Map<Text, Nat>(), counted = Counted()
  for path, line in within.lines {
    for variant in line.variants {
      :part(held) = variant.item else continue
      assembly = tree.parent(path)
      count(edit counted, within, builds, assembly)
      times = sum_for(variant.models, builds, counted[assembly])
      if times.is_zero() { continue }
      needed = times.mul(Nat.from_u64(u64(held.quantity.units)))
      totals[held.part] = needed.add(totals.get(held.part) else Nat.zero())
    }
  }

  totals
}

// How many of an assembly each build needs. The top of the list is under none.
type Counted = Map<Text?, List<Nat>>

// Makes sure that an assembly is counted. To bound the memory, it forgets those that are elsewhere.
fn count(edit counted: Counted, within: Tree, builds: [Build], assembly: Text?) {
  claim terminates

  if counted.has(assembly) { return }
  path = assembly else {
    counted[none] = builds.map(build => Nat.from_u64(u64(build.units)))
    return
  }

  outer = tree.parent(path)

  // allow(deep-input): a line is at most 32 deep.
  count(edit counted, within, builds, outer)
  counted.retain((other, _) => path.starts_with(other else ""))
  (line, outer_counts) = (within.line(path), counted[outer])
  counts = List.filled_by(builds.size, i => match line.at(builds[i].model) {
    some(:assembly(held)) => outer_counts[i].mul(Nat.from_u64(u64(held.quantity)))
    else => Nat.zero()
  })

  counted[assembly] = counts
}

// Adds up the counts of the builds that are of these models.
fn sum_for(models: Models, builds: [Build], counts: [Nat]) -> Nat {
  var sum = Nat.zero()
  for i, build in builds {
    if models.has(build.model) { sum = sum.add(counts[i]) }
  }

  sum
}

// Writes a total as a decimal, such as "12" or "0.35".
pub fn text(millionths: Nat) -> Text {
  digits = millionths.decimal().pad_start(Amount.places + 1, '0')
  point = digits.size - Amount.places
  "{digits[..point]}.{digits[point..]}".without_trailing_zeros()
}
