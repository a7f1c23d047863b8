// One line of the parts list, which may hold something different in each model.
import json { Json }
import server/store
import ./models { ModelId, Models }

pub type PartNumber = Text
  where 1 <= it.size <= 64 and it.bytes.all(byte => byte is '!'..='~'),
    "must be 1 to 64 ASCII characters, with no spaces"

// A part may be measured, as pipe and refrigerant are, so its quantity may have a fraction.
pub type Amount = Decimal(6)
pub type Quantity = Amount where 0 < it <= 1_000_000
pub type Count = Int where 1 <= it <= 1_000_000

pub data Assembly { quantity: Count }
pub data Part { part: PartNumber, quantity: Quantity }

// What a line holds. Its quantity is for one of the assembly that the line is in.
pub type Item = assembly(Assembly) | part(Part)
pub Item is Json { tag = :member("type") }

pub fn is_assembly(item: Item?) -> Bool { item is some(:assembly(_)) }

pub data Variant { models: Models, item: Item }

// No two variants share a model or an item, and none is for no model.
pub type Line { pub readonly variants: List<Variant> = [] }
pub Line is store.Row

pub fn Line.empty() -> Line { Line {} }

// Returns none if this model doesn't have the line.
pub fn Line.at(self, model: ModelId) -> Item? {
  @variants.first_where(variant => variant.models.has(model))?.item
}

// Gives these models the item, or with none takes the line out of them.
pub fn Line.set(edit self, models: Models, item: Item?) {
  for edit variant in @variants {
    variant.models = if item == variant.item {
      variant.models.union(models)
    } else {
      variant.models.without(models)
    }
  }

  if item is some(new) and not @variants.any(variant => variant.item == new) {
    @variants.push(Variant { models, item: new })
  }

  @variants.retain(variant => not variant.models.is_empty())
}

// For each pair, gives the second model, which has to be new, what the first has.
pub fn Line.copy_between(edit self, pairs: [(ModelId, ModelId)]) {
  for edit variant in @variants {
    for (from, to) in pairs {
      if variant.models.has(from) { variant.models.add(to) }
    }
  }
}

// The models that have this line.
pub fn Line.models(self) -> Models { @models_where(_ => true) }

// The models in which this line is an assembly.
pub fn Line.assembly_models(self) -> Models { @models_where(item => item is :assembly(_)) }

fn Line.models_where(self, test: fn(Item) -> Bool) -> Models {
  var found = Models.empty()
  for variant in @variants {
    if test(variant.item) { found = found.union(variant.models) }
  }

  found
}

// Some models, and what a line holds in all of them.
pub data Piece { models: Models, item: Item? }

// Divides `models` into pieces by what this line holds in them.
pub fn Line.split(self, models: Models) -> List<Piece> {
  var pieces = List<Piece>(), rest = models
  for variant in @variants {
    shared = rest.intersection(variant.models)
    if shared.is_empty() { continue }
    pieces.push(Piece { models: shared, item: variant.item })
    rest = rest.without(shared)
  }

  if not rest.is_empty() { pieces.push(Piece { models: rest, item: none }) }
  pieces
}

// The models in which the two lines don't hold the same.
pub fn Line.differences(self, other: Line) -> Models {
  if self == other { return Models.empty() }  // Most lines are untouched, and this is quicker.
  var differing = other.models().without(@models())
  for variant in @variants {
    same = other.models_where(item => item == variant.item)
    differing = differing.union(variant.models.without(same))
  }

  differing
}
