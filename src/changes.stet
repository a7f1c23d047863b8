// What an engineer can change, and the draft that an edit makes of the tree that they saw.
import json { Json }
import ./line { Assembly, Count, Item, Line, Part, PartNumber, Quantity, Variant }
import ./models { Models }
import ./range { Condition, Range }
import ./tree { LinePath, Tree }

// A change's own `when` narrows its edit's condition, and never widens it.
pub data AddAssembly { line: LinePath, quantity: Count, when: Condition? = none }
pub data AddPart { line: LinePath, part: PartNumber, quantity: Quantity, when: Condition? = none }
pub data SetQuantity { line: LinePath, quantity: Quantity, when: Condition? = none }
pub data Remove { line: LinePath, when: Condition? = none }

// Replaces a part wherever it's used, or only at or inside `line`.
pub data Replace {
  part: PartNumber,
  by: PartNumber,
  line: LinePath? = none,
  when: Condition? = none,
}

// A null is refused, since leaving `when` or `line` out makes a change wider.
pub AddAssembly is Json { null_is_none = false }
pub AddPart is Json { null_is_none = false }
pub SetQuantity is Json { null_is_none = false }
pub Remove is Json { null_is_none = false }
pub Replace is Json { null_is_none = false }

pub type Change =
  | add_assembly(AddAssembly)
  | add_part(AddPart)
  | set_quantity(SetQuantity)
  | replace(Replace)
  | remove(Remove)

pub Change is Json { tag = :member("op") }

fn Change.when(self) -> Condition? {
  match self {
    :add_assembly(add) => add.when
    :add_part(add) => add.when
    :set_quantity(set) => set.when
    :replace(replace) => replace.when
    :remove(remove) => remove.when
  }
}

pub table Reason      | text: Literal {
  no_models           | "its condition and its edit's have no model in common"
  no_assembly         | "none of its models has an assembly for that line to go in"
  line_exists         | "some of its models already have that line"
  no_line             | "none of its models has that line"
  part_not_used       | "none of its models uses that part there"
  fractional_assembly | "an assembly's quantity must be a whole number"
}

// `index` is the position of the change that can't be made.
pub data Refused { index: Int, reason: Reason }

// Returns the tree as the edit's author means it to be, if nobody else has touched it. `models` are
// those that the edit's condition covers.
pub fn draft(base: Tree, range: Range, models: Models, changes: [Change]) -> Tree {
  var drafted = copy base
  for index, change in changes {
    covered = if change.when() is some(when) {
      models.intersection(range.select(when))
    } else {
      models
    }

    apply(edit drafted, covered, change) catch reason { fail Refused { index, reason } }
  }

  drafted
}

// A change covers those of `models` that it makes sense in. It's refused if there are none.
fn apply(edit drafted: Tree, models: Models, change: Change) {
  if models.is_empty() { fail Reason.no_models }
  match change {
    :add_assembly(new) =>
      add(edit drafted, models, new.line, :assembly(Assembly { quantity: new.quantity }))
    :add_part(new) =>
      add(edit drafted, models, new.line, :part(Part { part: new.part, quantity: new.quantity }))
    :set_quantity(set) => set_quantity(edit drafted, models, set.line, set.quantity)
    :replace(replacement) => replace_part(edit drafted, models, replacement)
    :remove(removal) => remove(edit drafted, models, removal.line)
  }
}

fn add(edit drafted: Tree, models: Models, path: Str, item: Item) {
  covered = drafted.with_place_for(path, models)
  if covered.is_empty() { fail Reason.no_assembly }
  if covered.overlaps(drafted.line(path).models()) { fail Reason.line_exists }
  drafted.set(path, covered, item)
}

fn set_quantity(edit drafted: Tree, models: Models, path: Str, quantity: Quantity) {
  if not models.overlaps(drafted.line(path).models()) { fail Reason.no_line }
  for piece in drafted.line(path).split(models) {
    item: Item = match piece.item else continue {
      :part(held) => :part(Part { part: held.part, quantity })
      :assembly(_) =>
        :assembly(Assembly { quantity: whole(quantity) else fail Reason.fractional_assembly })
    }

    drafted.set(path, piece.models, item)
  }
}

fn whole(quantity: Quantity) -> Count? {
  if quantity.to_int(:down) == quantity.to_int(:up) { quantity.to_int(:down) } else { none }
}

// What a replacement puts in one line, for those of `models` that use its part there.
fn Replace.new_variants(self, path: Str, held: Line, models: Models) -> List<Variant> {
  var found = List<Variant>()
  for variant in held.variants {
    :part(used) = variant.item else continue
    if used.part != @part or (@line is some(root) and not tree.is_within(path, root)) { continue }
    shared = models.intersection(variant.models)
    if shared.is_empty() { continue }
    found.push(Variant { models: shared, item: :part(Part { part: @by, quantity: used.quantity }) })
  }

  found
}

// Those of `models` whose parts a replacement would change.
pub fn affected_by(within: Tree, models: Models, replacement: Replace) -> Models {
  var affected = Models.empty()
  if replacement.by == replacement.part { return affected }
  for path, held in within.lines {
    for new in replacement.new_variants(path, held, models) {
      affected = affected.union(new.models)
    }
  }

  affected
}

fn replace_part(edit drafted: Tree, models: Models, replacement: Replace) {
  var is_used = false
  for path, edit held in drafted.lines {
    for new in replacement.new_variants(path, held, models) {
      held.set(new.models, new.item)
      is_used = true
    }
  }

  if not is_used { fail Reason.part_not_used }
}

// Removing an assembly removes what's in it.
fn remove(edit drafted: Tree, models: Models, root: Str) {
  if not models.overlaps(drafted.line(root).models()) { fail Reason.no_line }
  for path, edit held in drafted.lines {
    if tree.is_within(path, root) { held.set(models, none) }
  }
}
