// What an engineer can change, and the draft that an edit makes of the tree that they saw.
import json { Json }
import ./line { Assembly, Count, Item, Line, Part, PartNumber, Quantity, Variant }
import ./models { ModelId, Models }
import ./range { Condition, Range }
import ./tree { LinePath, Tree }

// A change's own `when` narrows its edit's condition, and never widens it.
pub data AddAssembly { line: LinePath, quantity: Count, when: Condition? = none }
pub data AddPart { line: LinePath, part: PartNumber, quantity: Quantity, when: Condition? = none }
pub data SetQuantity { line: LinePath, quantity: Quantity, when: Condition? = none }
pub data Remove { line: LinePath, when: Condition? = none }

// Replaces a part wherever it's used, or only at or inside `line`.
pub data Replace {
  part: PartNumber,
  by: PartNumber,
  line: LinePath? = none,
  when: Condition? = none,
}

// A null is refused, since leaving `when` or `line` out makes a change wider.
pub AddAssembly is Json { null_is_none = false }
pub AddPart is Json { null_is_none = false }
pub SetQuantity is Json { null_is_none = false }
pub Remove is Json { null_is_none = false }
pub Replace is Json { null_is_none = false }

pub type Change =
  | add_assembly(AddAssembly)
  | add_part(AddPart)
  | set_quantity(SetQuantity)
  | replace(Replace)
  | remove(Remove)

pub Change is Json { tag = :member("op") }

fn Change.when(self) -> Condition? {
  match self {
    :add_assembly(add) => add.when
    :add_part(add) => add.when
    :set_quantity(set) => set.when
    :replace(replace) => replace.when
    :remove(remove) => remove.when
  }
}

// A change reaches no line outside this one. It's none for a replacement that's made everywhere.
pub fn Change.line(self) -> Str? {
  match self {
    :add_assembly(add) => add.line
    :add_part(add) => add.line
    :set_quantity(set) => set.line
    :replace(replace) => try replace.line
    :remove(remove) => remove.line
  }
}

// Whether a change's own `when` lets it reach a model.
pub spec fn Change.covers(self, range: Range, model: ModelId) -> Bool {
  match self {
    :add_assembly(AddAssembly { when: some(when), .. })
      | :add_part(AddPart { when: some(when), .. })
      | :set_quantity(SetQuantity { when: some(when), .. })
      | :replace(Replace { when: some(when), .. })
      | :remove(Remove { when: some(when), .. }) => range.covers(when, model)
    else => true
  }
}

// Those of `models` that a change's own `when` covers.
pub fn Change.narrow(self, range: Range, models: Models) -> Models {
  claim if succeeds {
    every model: ModelId {
      result.has(model) == (models.has(model) and @covers(range, model))
    }
  }

  if @when() is some(when) { models.intersection(range.select(when)) } else { models }
}

// Whether a change that covers a model turns what one of its lines `was` into what it's `now`.
spec fn Change.turns(self, path: Str, has_place: Bool, was: Item?, now: Item?) -> Bool {
  match self {
    :add_assembly(new) if path == new.line and has_place =>
      was is none and now == :assembly(Assembly { quantity: new.quantity })
    :add_part(new) if path == new.line and has_place =>
      was is none and now == :part(Part { part: new.part, quantity: new.quantity })
    :set_quantity(set) if path == set.line => has_new_quantity(was, now, set.quantity)
    :replace(replacement) => now == replacement.applied_to(path, was)
    :remove(removal) if tree.lies_within(path, removal.line) => now is none
    else => now == was
  }
}

spec fn has_new_quantity(was: Item?, now: Item?, quantity: Quantity) -> Bool {
  match was {
    none => now is none
    some(:part(held)) => now == :part(Part { part: held.part, quantity })
    some(:assembly(_)) =>
      now is some(:assembly(held)) and held.quantity * 1_000_000 == quantity.units
  }
}

spec fn Replace.reaches(self, path: Str, item: Item?) -> Bool {
  item is some(:part(used)) and used.part == @part and tree.lies_within(path, @line else path)
}

spec fn Replace.applied_to(self, path: Str, item: Item?) -> Item? {
  some(:part(used)) = item else return item
  if @reaches(path, item) { :part(Part { part: @by, quantity: used.quantity }) } else { item }
}

pub table Reason      | text: Literal {
  no_models           | "its condition and its edit's have no model in common"
  no_assembly         | "none of its models has an assembly for that line to go in"
  line_exists         | "some of its models already have that line"
  no_line             | "none of its models has that line"
  part_not_used       | "none of its models uses that part there"
  fractional_assembly | "an assembly's quantity must be a whole number"
}

// `index` is the position of the change that can't be made.
pub data Refused { index: Int, reason: Reason }

// Returns the tree as the edit's author means it to be, if nobody else has touched it. `models` are
// those that the edit's condition covers.
pub fn draft(base: Tree, range: Range, models: Models, changes: [Change]) -> Tree {
  // A model changes only if the edit's condition covers it, and so does some change's own.
  claim if succeeds {
    every path: Text {
      every model: ModelId {
        result.at(path, model) == base.at(path, model)
          or (models.has(model) and any change in changes { change.covers(range, model) })
      }
    }
  }

  claim if succeeds and base.is_nested() { result.is_nested() }

  var drafted = copy base
  for index, change in changes {
    make(edit drafted, range, models, change) catch Reason(reason) {
      fail Refused { index, reason }
    }
  }

  drafted
}

// A saved edit's draft for some of its models, from an excerpt of its base that has each line that
// it names.
pub fn redraft(excerpt: Tree, range: Range, models: Models, changes: [Change]) -> Tree {
  var drafted = copy excerpt
  for change in changes {
    make(edit drafted, range, models, change) catch e {
      match e {
        // It was made only in other models or lines.
        Reason(:no_models | :no_assembly | :no_line | :part_not_used) => {}
        else => panic("a saved edit can't be drafted")
      }
    }
  }

  drafted
}

fn make(edit drafted: Tree, range: Range, models: Models, change: Change) {
  claim if succeeds {
    every path: Text {
      every model: ModelId {
        if models.has(model) and change.covers(range, model) {
          change.turns(
            path,
            (old drafted).has_place_for(path, model),
            (old drafted).at(path, model),
            drafted.at(path, model),
          )
        } else {
          drafted.at(path, model) == (old drafted).at(path, model)
        }
      }
    }
  }

  claim if succeeds and (old drafted).is_nested() { drafted.is_nested() }

  apply(edit drafted, change.narrow(range, models), change)
}

// A change covers those of `models` that it makes sense in. It's refused if there are none.
fn apply(edit drafted: Tree, models: Models, change: Change) {
  if models.is_empty() { fail Reason.no_models }
  match change {
    :add_assembly(new) =>
      add(edit drafted, models, new.line, :assembly(Assembly { quantity: new.quantity }))
    :add_part(new) =>
      add(edit drafted, models, new.line, :part(Part { part: new.part, quantity: new.quantity }))
    :set_quantity(set) => set_quantity(edit drafted, models, set.line, set.quantity)
    :replace(replacement) => replace_part(edit drafted, models, replacement)
    :remove(removal) => remove(edit drafted, models, removal.line)
  }
}

fn add(edit drafted: Tree, models: Models, path: Str, item: Item) {
  claim if succeeds {
    every other: Text {
      every model: ModelId {
        if other == path and models.has(model) and (old drafted).has_place_for(path, model) {
          (old drafted).at(other, model) is none and drafted.at(other, model) == item
        } else {
          drafted.at(other, model) == (old drafted).at(other, model)
        }
      }
    }
  }

  covered = drafted.with_place_for(path, models)
  if covered.is_empty() { fail Reason.no_assembly }
  if covered.overlaps(drafted.line(path).models()) { fail Reason.line_exists }
  drafted.set(path, covered, item)
}

fn set_quantity(edit drafted: Tree, models: Models, path: Str, quantity: Quantity) {
  claim if succeeds {
    every other: Text {
      every model: ModelId {
        if other == path and models.has(model) {
          has_new_quantity((old drafted).at(other, model), drafted.at(other, model), quantity)
        } else {
          drafted.at(other, model) == (old drafted).at(other, model)
        }
      }
    }
  }

  if not models.overlaps(drafted.line(path).models()) { fail Reason.no_line }
  pieces = drafted.line(path).split(models)
  for at, piece in pieces {
    invariant every other: Text {
      every model: ModelId {
        if other == path and any i in 0..at { pieces[i].models.has(model) } {
          has_new_quantity((old drafted).at(other, model), drafted.at(other, model), quantity)
        } else {
          drafted.at(other, model) == (old drafted).at(other, model)
        }
      }
    }

    item: Item = match piece.item else continue {
      :part(held) => :part(Part { part: held.part, quantity })
      :assembly(_) =>
        :assembly(Assembly { quantity: whole(quantity) else fail Reason.fractional_assembly })
    }

    drafted.set(path, piece.models, item)
  }
}

fn whole(quantity: Quantity) -> Count? {
  claim if result is some(count) { count * 1_000_000 == quantity.units }

  if quantity.to_int(:down) == quantity.to_int(:up) { quantity.to_int(:down) } else { none }
}

// What a replacement puts in one line, for those of `models` that use its part there.
fn Replace.new_variants(self, path: Str, held: Line, models: Models) -> List<Variant> {
  claim every new in result {
    not new.models.is_empty() and every model: ModelId {
      if new.models.has(model) {
        models.has(model)
          and @reaches(path, held.at(model))
          and new.item == @applied_to(path, held.at(model))
      }
    }
  }

  claim every model: ModelId {
    if models.has(model) and @reaches(path, held.at(model)) {
      any new in result { new.models.has(model) }
    }
  }

  var found = List<Variant>()
  for variant in held.variants {
    :part(used) = variant.item else continue
    if used.part != @part or (@line is some(root) and not tree.is_within(path, root)) { continue }
    shared = models.intersection(variant.models)
    if shared.is_empty() { continue }
    found.push(Variant { models: shared, item: :part(Part { part: @by, quantity: used.quantity }) })
  }

  found
}

// Those of `models` whose parts a replacement would change.
pub fn affected_by(within: Tree, models: Models, replacement: Replace) -> Models {
  claim every model: ModelId {
    result.has(model)
      == (models.has(model) and any path: Text {
        replacement.applied_to(path, within.at(path, model)) != within.at(path, model)
      })
  }

  var affected = Models.empty()
  if replacement.by == replacement.part { return affected }
  spec entries = within.lines.entry_list()
  spec var done = 0
  for path, held in within.lines {
    invariant every model: ModelId {
      affected.has(model)
        == (models.has(model) and any i in 0..done {
          replacement.reaches(entries[i].key, entries[i].value.at(model))
        })
    }

    spec done += 1
    affected = affected.union(replacement.models_reached(path, held, models))
  }

  affected
}

fn Replace.models_reached(self, path: Str, held: Line, models: Models) -> Models {
  claim every model: ModelId {
    result.has(model) == (models.has(model) and @reaches(path, held.at(model)))
  }

  var reached = Models.empty()
  for new in @new_variants(path, held, models) { reached = reached.union(new.models) }
  reached
}

fn replace_part(edit drafted: Tree, models: Models, replacement: Replace) {
  claim every path: Text {
    every model: ModelId {
      drafted.at(path, model)
        == if models.has(model) {
          replacement.applied_to(path, (old drafted).at(path, model))
        } else {
          (old drafted).at(path, model)
        }
    }
  }

  var is_used = false
  for path, edit held in drafted.lines {
    if replacement.make_in(path, edit held, models) { is_used = true }
  }

  if not is_used { fail Reason.part_not_used }
}

// Returns whether any of `models` uses the part in this line.
fn Replace.make_in(self, path: Str, edit held: Line, models: Models) -> Bool {
  claim every model: ModelId {
    held.at(model)
      == if models.has(model) {
        @applied_to(path, (old held).at(model))
      } else {
        (old held).at(model)
      }
  }

  variants = @new_variants(path, held, models)
  for at, new in variants {
    invariant every model: ModelId {
      held.at(model)
        == if any i in 0..at { variants[i].models.has(model) } {
          @applied_to(path, (old held).at(model))
        } else {
          (old held).at(model)
        }
    }

    held.set(new.models, new.item)
  }

  not variants.is_empty()
}

// Removing an assembly removes what's in it.
fn remove(edit drafted: Tree, models: Models, root: Str) {
  claim if succeeds {
    every path: Text {
      every model: ModelId {
        drafted.at(path, model)
          == if models.has(model) and tree.lies_within(path, root) {
            none
          } else {
            (old drafted).at(path, model)
          }
      }
    }
  }

  if not models.overlaps(drafted.line(root).models()) { fail Reason.no_line }
  for path, edit held in drafted.lines {
    if tree.is_within(path, root) { held.set(models, none) }
  }
}
