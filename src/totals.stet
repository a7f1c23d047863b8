// The total of each part, for one model or for many. Totals are whole numbers of millionths, of any
// size, so nothing is rounded and nothing overflows.
part regrouping

import big { Nat }
import ./line { Amount, Item, Line, Variant }
import ./models { max_models, ModelId, Models }
import ./sums
import ./tree { Tree }

// The product of the quantities of the assemblies that a line is inside.
spec fn multiplier(within: Tree, path: Str, model: ModelId) -> Int {
  assembly = tree.parent(path) else return 1
  some(:assembly(held)) = within.at(assembly, model) else return 0
  multiplier(within, assembly, model) * held.quantity
}

// In a nested tree, no line drops out of a total. `multiplier` is 0 wherever `copies` would panic.
pub proof fn every_line_counts(within: Tree, path: Str, model: ModelId) {
  require within.is_nested(), within.at(path, model) is not none
  decreases path.size
  claim multiplier(within, path, model) >= 1

  if tree.parent(path) is some(assembly) { every_line_counts(within, assembly, model) }
}

// The millionths of `part` that one line calls for.
spec fn needed_by(within: Tree, path: Str, model: ModelId, part: Str) -> Int {
  some(:part(held)) = within.at(path, model) else return 0
  if held.part == part { multiplier(within, path, model) * held.quantity.units } else { 0 }
}

// The millionths of `part` in one unit of a model.
pub spec fn total_of(within: Tree, model: ModelId, part: Str) -> Int {
  within.lines.entry_list().sum(entry => needed_by(within, entry.key, model, part))
}

// A model's totals depend only on its own lines, and not on their order or on other models'.
pub proof fn same_lines_same_total(a: Tree, b: Tree, model: ModelId, part: Str) {
  require every path: Text { a.at(path, model) == b.at(path, model) }
  claim total_of(a, model, part) == total_of(b, model, part)

  prove every path: Text {
    needed_by(a, path, model, part) == needed_by(b, path, model, part)
  } by {
    same_lines_same_multiplier(a, b, path, model)
  }

  sums.same_terms(
    a.lines.keys(),
    b.lines.keys(),
    path => needed_by(a, path, model, part),
    path => needed_by(b, path, model, part),
  )
}

proof fn same_lines_same_multiplier(a: Tree, b: Tree, path: Str, model: ModelId) {
  require every other: Text { a.at(other, model) == b.at(other, model) }
  decreases path.size
  claim multiplier(a, path, model) == multiplier(b, path, model)

  if tree.parent(path) is some(assembly) { same_lines_same_multiplier(a, b, assembly, model) }
}

pub spec fn amount(totals: Map<Text, Nat>, part: Str) -> Int { totals.get(part)?.value() else 0 }

// By part number. A part that the model doesn't use isn't listed.
pub fn total_parts(within: Tree, model: ModelId) -> Map<Text, Nat> {
  claim every part: Text { amount(result, part) == total_of(within, model, part) }

  var totals = Map<Text, Nat>()
  for path, line in within.lines {
    some(:part(held)) = line.at(model) else continue
    needed = copies(within, path, model).mul(Nat.from_u64(u64(held.quantity.units)))
    totals[held.part] = needed.add(totals.get(held.part) else Nat.zero())
  }

  totals
}

// How many times a line occurs in one unit, which is the product of its assemblies' quantities.
fn copies(within: Tree, path: Str, model: ModelId) -> Nat {
  claim terminates
  claim result.value() == multiplier(within, path, model)

  assembly = tree.parent(path) else return Nat.from_u64(1)
  some(:assembly(held)) = within.at(assembly, model) else panic("a line isn't in an assembly")

  // allow(deep-input): a line is at most 32 deep.
  copies(within, assembly, model).mul(Nat.from_u64(u64(held.quantity)))
}

pub type Units = Int where 1 <= it <= 1_000_000

pub data Build { model: ModelId, units: Units }

// The totals over all of these builds, by part number. A part that none uses isn't listed.
//
// Calling `total_parts` for each would take minutes on the largest list. This reads the list once,
// and is quickest if its lines are in order, as they are in the store.
pub fn total_builds(within: Tree, builds: [Build]) -> Map<Text, Nat> {
  claim every part: Text {
    amount(result, part) == builds.sum(build => build.units * total_of(within, build.model, part))
  }

  claim every _, total in result { total.value() > 0 }

  var totals = Map<Text, Nat>(), counted = Counted()
  counted[none] = units_by_model(builds)
  spec units = counted[none]
  spec entries = within.lines.entry_list()
  spec var done = 0
  for path, line in within.lines {
    invariant is_right(counted, within) and counted[none] == units
    invariant every _, total in totals { total.value() > 0 }
    invariant every part: Text {
      amount(totals, part)
        == entries[..done].sum(entry => needed_by_all(within, entry.key, builds, part))
    }

    spec done += 1
    if line.part_models().is_empty() {
      prove every part: Text { needed_by_all(within, path, builds, part) == 0 } by {
        sum_bounds(builds, build => build.units * needed_by(within, path, build.model, part), 0, 0)
      }

      continue
    }

    assembly = tree.parent(path)
    if assembly is some(inner) { count(edit counted, within, inner) }
    counts = counted[assembly]
    prove every part: Text {
      in_line(line, counts, part) == needed_by_all(within, path, builds, part)
    } by {
      line_by_builds(within, path, line, counts, builds, part)
    }

    add_line(edit totals, line, counts)
  }

  prove every part: Text {
    entries.sum(entry => needed_by_all(within, entry.key, builds, part))
      == builds.sum(build => build.units * total_of(within, build.model, part))
  } by {
    list_by_builds(within, builds, part)
  }

  totals
}

// How many of something the builds need, by model.
type Counts = List<Nat> where it.size == max_models

// The counts of some assemblies. The builds' own units are under none.
type Counted = Map<Text?, Counts>

fn units_by_model(builds: [Build]) -> Counts {
  claim every model: ModelId { result[model].value() == units_of(builds, model) }

  var counts: Counts = List.filled(max_models, Nat.zero())
  for build in builds {
    counts[build.model] = counts[build.model].add(Nat.from_u64(u64(build.units)))
  }

  counts
}

// Makes sure that an assembly is counted. To bound the memory, it forgets those that are elsewhere.
fn count(edit counted: Counted, within: Tree, assembly: Str) {
  claim terminates
  claim counted.has(assembly)
  claim if is_right(old counted, within) {
    is_right(counted, within) and counted[none] == (old counted)[none]
  }

  if counted.has(assembly) { return }
  outer = tree.parent(assembly)

  // allow(deep-input): a line is at most 32 deep.
  if outer is some(path) { count(edit counted, within, path) }
  counts = multiplied(counted[outer], within.line(assembly))
  prove every model: ModelId {
    multiplier(within, assembly, model) == copies_of(within, outer, model)
  }

  prove if is_right(old counted, within) { is_count(counted[outer], counted[none], within, outer) }
  prove if is_right(old counted, within) { is_count(counts, counted[none], within, assembly) }
  counted.retain((other, _) => assembly.starts_with(other else ""))
  counted[assembly] = counts
}

fn multiplied(outer: Counts, assembly: Line) -> Counts {
  claim every model: ModelId {
    result[model].value() == outer[model].value() * count_in(assembly.at(model))
  }

  var counts: Counts = List.filled(max_models, Nat.zero())
  for at, variant in assembly.variants {
    invariant every model: ModelId {
      counts[model].value()
        == if any i in 0..at { assembly.variants[i].models.has(model) } {
          outer[model].value() * count_in(assembly.at(model))
        } else {
          0
        }
    }

    :assembly(held) = variant.item else continue
    quantity = Nat.from_u64(u64(held.quantity))
    ids = variant.models.ids()
    spec was = counts
    for done, model in ids {
      invariant every other: ModelId {
        counts[other].value()
          == if ids[..done].has(other) and outer[other].value() != 0 {
            outer[other].value() * held.quantity
          } else {
            was[other].value()
          }
      }

      if not outer[model].is_zero() { counts[model] = outer[model].mul(quantity) }
    }
  }

  counts
}

// `counts` are those of the assembly that the line is in.
fn add_line(edit totals: Map<Text, Nat>, line: Line, counts: Counts) {
  claim every part: Text {
    amount(totals, part) == amount(old totals, part) + in_line(line, counts, part)
  }

  claim every part, total in totals { total.value() > 0 or (old totals).get(part) == total }

  for at, variant in line.variants {
    invariant every part: Text {
      amount(totals, part)
        == amount(old totals, part) + line.variants[..at].sum(one => in_variant(one, counts, part))
    }

    invariant every part, total in totals { total.value() > 0 or (old totals).get(part) == total }

    :part(held) = variant.item else continue
    times = sum_of(counts, variant.models)
    if times.is_zero() { continue }
    needed = times.mul(Nat.from_u64(u64(held.quantity.units)))
    totals[held.part] = needed.add(totals.get(held.part) else Nat.zero())
  }

  prove every part: Text {
    line.variants.sum(variant => in_variant(variant, counts, part)) == in_line(line, counts, part)
  } by {
    line_by_variants(line, counts, part)
  }
}

fn sum_of(counts: Counts, among: Models) -> Nat {
  claim result.value() == count_of(counts, among)

  var sum = Nat.zero()
  ids = among.ids()
  for at, model in ids {
    invariant sum.value() == ids[..at].sum(id => counts[id].value())

    if not counts[model].is_zero() { sum = sum.add(counts[model]) }
  }

  proof sums.same_terms(
    models.every_id(),
    ids,
    model => if among.has(model) { counts[model].value() } else { 0 },
    model => counts[model].value(),
  )

  sum
}

// Writes a total as a decimal, such as "12" or "0.35".
pub fn text(millionths: Nat) -> Text {
  digits = millionths.decimal().pad_start(Amount.places + 1, '0')
  point = digits.size - Amount.places
  "{digits[..point]}.{digits[point..]}".without_trailing_zeros()
}
