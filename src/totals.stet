// The total of each part, for one model or for many. Totals are whole numbers of millionths, of any
// size, so nothing is rounded and nothing overflows.
import big { Nat }
import ./line { Amount, Line }
import ./models { max_models, ModelId, Models }
import ./tree { Tree }

// The product of the quantities of the assemblies that a line is inside.
spec fn multiplier(within: Tree, path: Str, model: ModelId) -> Int {
  assembly = tree.parent(path) else return 1
  some(:assembly(held)) = within.at(assembly, model) else return 0
  multiplier(within, assembly, model) * held.quantity
}

// In a nested tree, no line drops out of a total. `multiplier` is 0 wherever `copies` would panic.
pub proof fn every_line_counts(within: Tree, path: Str, model: ModelId) {
  require within.is_nested(), within.at(path, model) is not none
  decreases path.size
  claim multiplier(within, path, model) >= 1

  if tree.parent(path) is some(assembly) { every_line_counts(within, assembly, model) }
}

// The millionths of `part` that one line calls for.
spec fn needed_by(within: Tree, path: Str, model: ModelId, part: Str) -> Int {
  some(:part(held)) = within.at(path, model) else return 0
  if held.part == part { multiplier(within, path, model) * held.quantity.units } else { 0 }
}

// By part number. A part that the model doesn't use isn't listed.
pub fn total_parts(within: Tree, model: ModelId) -> Map<Text, Nat> {
  claim every part: Text {
    (result.get(part)?.value() else 0)
      == within.lines.entry_list().sum(entry => needed_by(within, entry.key, model, part))
  }

  var totals = Map<Text, Nat>()
  for path, line in within.lines {
    some(:part(held)) = line.at(model) else continue
    needed = copies(within, path, model).mul(Nat.from_u64(u64(held.quantity.units)))
    totals[held.part] = needed.add(totals.get(held.part) else Nat.zero())
  }

  totals
}

// How many times a line occurs in one unit, which is the product of its assemblies' quantities.
fn copies(within: Tree, path: Str, model: ModelId) -> Nat {
  claim terminates
  claim result.value() == multiplier(within, path, model)

  assembly = tree.parent(path) else return Nat.from_u64(1)
  some(:assembly(held)) = within.at(assembly, model) else panic("a line isn't in an assembly")

  // allow(deep-input): a line is at most 32 deep.
  copies(within, assembly, model).mul(Nat.from_u64(u64(held.quantity)))
}

pub type Units = Int where 1 <= it <= 1_000_000

pub data Build { model: ModelId, units: Units }

// The totals over all of these builds, by part number. A part that none uses isn't listed.
//
// Calling `total_parts` for each would take minutes on the largest list. This reads the list once,
// and is quickest if its lines are in order, as they are in the store.
pub fn total_builds(within: Tree, builds: [Build]) -> Map<Text, Nat> {
  var totals = Map<Text, Nat>(), counted = Counted()
  counted[none] = units_by_model(builds)
  for path, line in within.lines {
    if line.part_models().is_empty() { continue }
    assembly = tree.parent(path)
    if assembly is some(inner) { count(edit counted, within, inner) }
    add_line(edit totals, line, counted[assembly])
  }

  totals
}

// How many of something the builds need, by model.
type Counts = List<Nat> where it.size == max_models

// The counts of some assemblies. The builds' own units are under none.
type Counted = Map<Text?, Counts>

fn units_by_model(builds: [Build]) -> Counts {
  var counts: Counts = List.filled(max_models, Nat.zero())
  for build in builds {
    counts[build.model] = counts[build.model].add(Nat.from_u64(u64(build.units)))
  }

  counts
}

// Makes sure that an assembly is counted. To bound the memory, it forgets those that are elsewhere.
fn count(edit counted: Counted, within: Tree, assembly: Str) {
  claim terminates

  if counted.has(assembly) { return }
  outer = tree.parent(assembly)

  // allow(deep-input): a line is at most 32 deep.
  if outer is some(path) { count(edit counted, within, path) }
  counts = multiplied(counted[outer], within.line(assembly))
  counted.retain((other, _) => assembly.starts_with(other else ""))
  counted[assembly] = counts
}

fn multiplied(outer: Counts, assembly: Line) -> Counts {
  var counts: Counts = List.filled(max_models, Nat.zero())
  for variant in assembly.variants {
    :assembly(held) = variant.item else continue
    quantity = Nat.from_u64(u64(held.quantity))
    for model in variant.models.ids() {
      if not outer[model].is_zero() { counts[model] = outer[model].mul(quantity) }
    }
  }

  counts
}

// `counts` are those of the assembly that the line is in.
fn add_line(edit totals: Map<Text, Nat>, line: Line, counts: Counts) {
  for variant in line.variants {
    :part(held) = variant.item else continue
    times = sum_of(counts, variant.models)
    if times.is_zero() { continue }
    needed = times.mul(Nat.from_u64(u64(held.quantity.units)))
    totals[held.part] = needed.add(totals.get(held.part) else Nat.zero())
  }
}

fn sum_of(counts: Counts, models: Models) -> Nat {
  var sum = Nat.zero()
  for model in models.ids() {
    if not counts[model].is_zero() { sum = sum.add(counts[model]) }
  }

  sum
}

// Writes a total as a decimal, such as "12" or "0.35".
pub fn text(millionths: Nat) -> Text {
  digits = millionths.decimal().pad_start(Amount.places + 1, '0')
  point = digits.size - Amount.places
  "{digits[..point]}.{digits[point..]}".without_trailing_zeros()
}
