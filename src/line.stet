// One line of the parts list, which may hold something different in each model.
import json { Json }
import server/store
import ./models { ModelId, Models }

pub type PartNumber = Text
  where 1 <= it.size <= 64 and it.bytes.all(byte => byte is '!'..='~'),
    "must be 1 to 64 ASCII characters, with no spaces"

// A part may be measured, as pipe and refrigerant are, so its quantity may have a fraction.
pub type Amount = Decimal(6)
pub type Quantity = Amount where 0 < it <= 1_000_000
pub type Count = Int where 1 <= it <= 1_000_000

pub data Assembly { quantity: Count }
pub data Part { part: PartNumber, quantity: Quantity }

// What a line holds. Its quantity is for one of the assembly that the line is in.
pub type Item = assembly(Assembly) | part(Part)
pub Item is Json { tag = :member("type") }

pub fn is_assembly(item: Item?) -> Bool { item is some(:assembly(_)) }

fn Item.millionths(self) -> Int {
  match self {
    :assembly(held) => held.quantity * 1_000_000
    :part(used) => used.quantity.units
  }
}

pub spec fn has_part(item: Item?, part: PartNumber) -> Bool {
  item is some(:part(used)) and used.part == part
}

// Whether a line is there before and after, and its quantity isn't the same.
pub spec fn has_other_quantity(before: Item?, after: Item?) -> Bool {
  match (before, after) {
    (some(:part(was)), some(:part(now))) => was.quantity != now.quantity
    (some(:assembly(was)), some(:assembly(now))) => was.quantity != now.quantity
    (some(:part(used)), some(:assembly(held))) | (some(:assembly(held)), some(:part(used))) =>
      used.quantity.units != held.quantity * 1_000_000
    else => false
  }
}

pub data Variant { models: Models, item: Item }

fn are_apart(a: Variant, b: Variant) -> Bool {
  a.item != b.item and not a.models.overlaps(b.models)
}

pub type Line { pub readonly variants: List<Variant> = [] }
  // A line never holds two things in one model, and lists each item once.
  // allow(slow-guard): a line has at most one variant for each model, and usually just a few.
  claim every i in 0..@variants.size {
    every j in 0..i { are_apart(@variants[i], @variants[j]) }
  }

pub Line is store.Row

pub fn Line.empty() -> Line {
  claim every model: ModelId { result.at(model) is none }

  Line {}
}

// Returns none if this model doesn't have the line.
pub fn Line.at(self, model: ModelId) -> Item? {
  claim every variant in @variants {
    if variant.models.has(model) { result == variant.item }
  }

  claim result is none or any variant in @variants { variant.models.has(model) }

  @variants.first_where(variant => variant.models.has(model))?.item
}

// Gives these models the item, or with none takes the line out of them.
pub fn Line.set(edit self, models: Models, item: Item?) {
  claim every model: ModelId {
    @at(model) == if models.has(model) { item } else { (old self).at(model) }
  }

  spec was = @variants
  for at, edit variant in @variants {
    invariant every i in 0..at { is_updated(@variants[i], was[i], models, item) }

    variant.models = if item == variant.item {
      variant.models.union(models)
    } else {
      variant.models.without(models)
    }
  }

  if item is some(new) and not @variants.any(variant => variant.item == new) {
    @variants.push(Variant { models, item: new })
  }

  prove every i in 0..@variants.size {
    every j in 0..i { are_apart(@variants[i], @variants[j]) }
  }

  prove every model: ModelId {
    @at(model) == if models.has(model) { item } else { (old self).at(model) }
  }

  @drop_unused()
}

// Gives these models what they have in `source`.
pub fn Line.set_from(edit self, source: Line, models: Models) {
  claim every model: ModelId {
    @at(model) == if models.has(model) { source.at(model) } else { (old self).at(model) }
  }

  pieces = source.split(models)
  for at, piece in pieces {
    invariant every model: ModelId {
      @at(model)
        == if any i in 0..at { pieces[i].models.has(model) } {
          source.at(model)
        } else {
          (old self).at(model)
        }
    }

    @set(piece.models, piece.item)
  }
}

// This line, in no models but these.
pub fn Line.only_in(self, models: Models) -> Line {
  claim every model: ModelId {
    result.at(model) == if models.has(model) { @at(model) } else { none }
  }

  var kept = Line.empty()
  kept.set_from(self, models)
  kept
}

spec fn is_updated(now: Variant, was: Variant, models: Models, item: Item?) -> Bool {
  now.item == was.item and every model: ModelId {
    now.models.has(model)
      == if models.has(model) { item == was.item } else { was.models.has(model) }
  }
}

fn Line.drop_unused(edit self) {
  claim every model: ModelId { @at(model) == (old self).at(model) }

  @variants.retain(variant => not variant.models.is_empty())
}

// Whether no model is copied to twice, or both copied to and copied from.
pub spec fn are_separate(pairs: [(ModelId, ModelId)]) -> Bool {
  every i in 0..pairs.size {
    every j in 0..pairs.size {
      pairs[i].1 != pairs[j].0 and (i == j or pairs[i].1 != pairs[j].1)
    }
  }
}

// For each pair, gives the second model, which has no lines yet, what the first has.
pub fn Line.copy_between(edit self, pairs: [(ModelId, ModelId)]) {
  claim every model: ModelId {
    if not pairs.any(pair => pair.1 == model) { @at(model) == (old self).at(model) }
  }

  claim if are_separate(pairs) {
    every pair in pairs {
      @at(pair.1) == ((old self).at(pair.0) else (old self).at(pair.1))
    }
  }

  variants = copy @variants
  for at, variant in variants {
    invariant if are_separate(pairs) {
      every pair in pairs {
        @at(pair.1) == (old self).at(
          if any i in 0..at { variants[i].models.has(pair.0) } { pair.0 } else { pair.1 }
        )
      }
    }

    @set(copies_of(variant.models, pairs), variant.item)
  }
}

fn copies_of(originals: Models, pairs: [(ModelId, ModelId)]) -> Models {
  claim every model: ModelId {
    result.has(model) == any pair in pairs { pair.1 == model and originals.has(pair.0) }
  }

  var copies = Models.empty()
  for (from, to) in pairs {
    if originals.has(from) { copies.add(to) }
  }

  copies
}

// The models that have this line.
pub fn Line.models(self) -> Models {
  claim every model: ModelId { result.has(model) == (@at(model) is not none) }

  @models_where(_ => true)
}

// The models in which this line is an assembly.
pub fn Line.assembly_models(self) -> Models {
  claim every model: ModelId { result.has(model) == is_assembly(@at(model)) }

  @models_where(item => item is :assembly(_))
}

// The models in which this line is a part.
pub fn Line.part_models(self) -> Models {
  claim every model: ModelId { result.has(model) == (@at(model) is some(:part(_))) }

  @models_where(item => item is :part(_))
}

// The models in which this line holds the part, in any quantity.
pub fn Line.models_using(self, part: PartNumber) -> Models {
  claim every model: ModelId { result.has(model) == has_part(@at(model), part) }

  @models_where(item => item is :part(used) and used.part == part)
}

pub fn Line.uses_any(self, parts: Set<PartNumber>) -> Bool {
  @variants.any(variant => variant.item is :part(used) and parts.has(used.part))
}

fn Line.models_holding(self, item: Item) -> Models {
  claim every model: ModelId { result.has(model) == (@at(model) == item) }

  @models_where(held => held == item)
}

// The models that have this line, in another quantity than the item's.
fn Line.models_unlike(self, item: Item) -> Models {
  claim every model: ModelId { result.has(model) == has_other_quantity(item, @at(model)) }

  @models_where(held => held.millionths() != item.millionths())
}

fn Line.models_where(self, test: fn(Item) -> Bool) -> Models {
  var found = Models.empty()
  for variant in @variants {
    if test(variant.item) { found = found.union(variant.models) }
  }

  found
}

// Some models, and what a line holds in all of them.
pub data Piece { models: Models, item: Item? }

// Divides `models` into pieces by what this line holds in them.
pub fn Line.split(self, models: Models) -> List<Piece> {
  claim every piece in result {
    every model: ModelId {
      if piece.models.has(model) { models.has(model) and piece.item == @at(model) }
    }
  }

  claim every model: ModelId {
    if models.has(model) {
      any piece in result { piece.models.has(model) }
    }
  }

  var pieces = List<Piece>(), rest = models
  for at, variant in @variants {
    invariant every model: ModelId {
      rest.has(model)
        == (models.has(model) and every i in 0..at { not @variants[i].models.has(model) })
    }

    invariant every model: ModelId {
      if models.has(model) and not rest.has(model) {
        any piece in pieces { piece.models.has(model) }
      }
    }

    shared = rest.intersection(variant.models)
    if shared.is_empty() { continue }
    pieces.push(Piece { models: shared, item: variant.item })
    rest = rest.without(shared)
  }

  if not rest.is_empty() { pieces.push(Piece { models: rest, item: none }) }
  pieces
}

// The models in which the two lines don't hold the same.
pub fn Line.differences(self, other: Line) -> Models {
  claim every model: ModelId { result.has(model) == (@at(model) != other.at(model)) }

  if self == other { return Models.empty() }  // Most lines are untouched, and this is quicker.
  var differing = other.models().without(@models())
  for at, variant in @variants {
    invariant every model: ModelId {
      differing.has(model)
        == (@at(model) != other.at(model)
          and every i in at..@variants.size { not @variants[i].models.has(model) })
    }

    same = other.models_holding(variant.item)
    differing = differing.union(variant.models.without(same))
  }

  differing
}

// The models that have both lines, in different quantities.
pub fn Line.quantity_differences(self, other: Line) -> Models {
  claim every model: ModelId {
    result.has(model) == has_other_quantity(@at(model), other.at(model))
  }

  var differing = Models.empty()
  if self == other { return differing }
  for at, variant in @variants {
    invariant every model: ModelId {
      differing.has(model)
        == (has_other_quantity(@at(model), other.at(model))
          and any i in 0..at { @variants[i].models.has(model) })
    }

    differing = differing.union(variant.models.intersection(other.models_unlike(variant.item)))
  }

  differing
}
