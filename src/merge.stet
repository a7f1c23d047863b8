// Merges an edit with whatever was saved after its author read the list. Each model is merged on
// its own, but models that hold the same items are handled together.
import ./line { Item, Part }
import ./models { Models }
import ./tree { Tree }

// The list as an edit's author saw it, as they mean it to be, and as it is now.
pub data Versions { base: Tree, proposed: Tree, current: Tree }

// Some models, and what one line holds in all of them in each version.
pub data Cell { models: Models, base: Item?, proposed: Item?, current: Item? }

type Outcome = agreed(Item?) | clash

// One side may change a line's part while the other changes its quantity.
fn merge_item(base: Item?, proposed: Item?, current: Item?) -> Outcome {
  if proposed == base or proposed == current { return :agreed(current) }
  if current == base { return :agreed(proposed) }
  (some(:part(was)), some(:part(ours)), some(:part(theirs))) =
    (base, proposed, current) else return :clash
  part = merge_field(was.part, ours.part, theirs.part) else return :clash
  quantity = merge_field(was.quantity, ours.quantity, theirs.quantity) else return :clash
  :agreed(:part(Part { part, quantity }))
}

fn merge_field<T: Equal + Copy + Owned>(base: T, proposed: T, current: T) -> T? {
  if proposed == base or proposed == current {
    current
  } else if current == base {
    proposed
  } else {
    none
  }
}

pub fn Versions.cells(self, path: Str, models: Models) -> List<Cell> {
  var cells = List<Cell>()
  for base in @base.line(path).split(models) {
    for proposed in @proposed.line(path).split(base.models) {
      for current in @current.line(path).split(proposed.models) {
        cells.push(Cell {
          models: current.models,
          base: base.item,
          proposed: proposed.item,
          current: current.item,
        })
      }
    }
  }

  cells
}

// The models in which `side` has changed a line since `base`.
fn changed_by(side: Tree, base: Tree, path: Str) -> Models {
  side.line(path).differences(base.line(path))
}

// The models in which `side` adds a line to an assembly that `other` removes.
fn stranded(side: Tree, other: Tree, base: Tree, path: Str) -> Models {
  added = side.line(path).models().without(base.line(path).models())
  base.with_place_for(path, added).without(other.with_place_for(path, added))
}

// The models in which the two sides can't both have their way with a line.
fn Versions.clashing(self, path: Str) -> Models {
  var found =
    stranded(@proposed, @current, @base, path).union(stranded(@current, @proposed, @base, path))
  both = changed_by(@proposed, @base, path).intersection(changed_by(@current, @base, path))
  for cell in @cells(path, both) {
    if merge_item(cell.base, cell.proposed, cell.current) is :clash {
      found = found.union(cell.models)
    }
  }

  found
}

// Every line that either side has.
fn Versions.paths(self) -> List<Text> {
  @proposed.lines.keys() + @current.lines.keys().filter(path => not @proposed.lines.has(path))
}

// Returns the current tree, with each of the edit's changes to `models` that doesn't clash.
fn Versions.combine(self, models: Models) -> Tree {
  var next = copy @current
  for path in @paths() {
    for cell in @cells(path, models.intersection(changed_by(@proposed, @base, path))) {
      :agreed(item) = merge_item(cell.base, cell.proposed, cell.current) else continue
      next.set(path, cell.models, item)
    }
  }

  next
}

pub data Merged { tree: Tree, in_conflict: Models }

// Merges the edit into `models`, which its condition covers. If any line clashes in a model, that
// model gets none of the edit, since half of an edit may make no sense.
pub fn Versions.merge(self, models: Models) -> Merged {
  var clashing = Models.empty()
  for path in @paths() { clashing = clashing.union(@clashing(path)) }
  Merged { tree: @combine(models.without(clashing)), in_conflict: models.intersection(clashing) }
}

// The models in which a line is an assembly on only one side.
pub fn Versions.reshaped(self, path: Str) -> Models {
  (proposed, current) =
    (@proposed.line(path).assembly_models(), @current.line(path).assembly_models())
  proposed.without(current).union(current.without(proposed))
}

// The lines that the lead has to decide, each with its models. A clash inside an assembly that one
// side removes is a dispute over that whole assembly, so that it's kept or lost in one piece.
pub fn Versions.disputes(self, models: Models) -> Map<Text, Models> {
  var disputes = Map<Text, Models>()
  for path in @paths() {
    var rest = models.intersection(@clashing(path))
    if rest.is_empty() { continue }
    for assembly in tree.ancestors(path) {
      lifted = rest.intersection(@reshaped(assembly))
      add_dispute(edit disputes, assembly, lifted)
      rest = rest.without(lifted)
    }

    add_dispute(edit disputes, path, rest)
  }

  disputes
}

fn add_dispute(edit disputes: Map<Text, Models>, path: Str, models: Models) {
  if not models.is_empty() {
    disputes[path] = models.union(disputes.get(path) else Models.empty())
  }
}

// Merges the edit into `models` in spite of a conflict. Each disputed line or assembly becomes what
// the edit's author drafted, and everything else is merged as usual.
pub fn Versions.overrule(self, models: Models) -> Tree {
  disputes = @disputes(models)
  var next = @combine(models)
  for path in @paths() {
    var taken = disputes.get(path) else Models.empty()
    for assembly in tree.ancestors(path) {
      disputed = disputes.get(assembly) else continue
      taken = taken.union(disputed.intersection(@reshaped(assembly)))
    }

    for piece in @proposed.line(path).split(taken) { next.set(path, piece.models, piece.item) }
  }

  next
}
