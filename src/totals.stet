// One model's total of each part. Totals are whole numbers of millionths, of any size, so nothing
// is rounded and nothing overflows.
import big { Nat }
import ./line { Amount }
import ./models { ModelId }
import ./tree { Tree }

// The product of the quantities of the assemblies that a line is inside.
spec fn multiplier(within: Tree, path: Str, model: ModelId) -> Int {
  assembly = tree.parent(path) else return 1
  some(:assembly(held)) = within.at(assembly, model) else return 0
  multiplier(within, assembly, model) * held.quantity
}

// In a nested tree, no line drops out of a total. `multiplier` is 0 wherever `copies` would panic.
pub proof fn every_line_counts(within: Tree, path: Str, model: ModelId) {
  require within.is_nested(), within.at(path, model) is not none
  decreases path.size
  claim multiplier(within, path, model) >= 1

  if tree.parent(path) is some(assembly) { every_line_counts(within, assembly, model) }
}

// The millionths of `part` that one line calls for.
spec fn needed_by(within: Tree, path: Str, model: ModelId, part: Str) -> Int {
  some(:part(held)) = within.at(path, model) else return 0
  if held.part == part { multiplier(within, path, model) * held.quantity.units } else { 0 }
}

// By part number. A part that the model doesn't use isn't listed.
pub fn total_parts(within: Tree, model: ModelId) -> Map<Text, Nat> {
  claim every part: Text {
    (result.get(part)?.value() else 0)
      == within.lines.entry_list().sum(entry => needed_by(within, entry.key, model, part))
  }

  var totals = Map<Text, Nat>()
  for path, line in within.lines {
    some(:part(held)) = line.at(model) else continue
    needed = copies(within, path, model).mul(Nat.from_u64(u64(held.quantity.units)))
    totals[held.part] = needed.add(totals.get(held.part) else Nat.zero())
  }

  totals
}

// How many times a line occurs in one unit, which is the product of its assemblies' quantities.
fn copies(within: Tree, path: Str, model: ModelId) -> Nat {
  claim terminates
  claim result.value() == multiplier(within, path, model)

  assembly = tree.parent(path) else return Nat.from_u64(1)
  some(:assembly(held)) = within.at(assembly, model) else panic("a line isn't in an assembly")

  // allow(deep-input): a line is at most 32 deep.
  copies(within, assembly, model).mul(Nat.from_u64(u64(held.quantity)))
}

// Writes a total as a decimal, such as "12" or "0.35".
pub fn text(millionths: Nat) -> Text {
  digits = millionths.decimal().pad_start(Amount.places + 1, '0')
  point = digits.size - Amount.places
  "{digits[..point]}.{digits[point..]}".without_trailing_zeros()
}
