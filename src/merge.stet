// Merges an edit with whatever was saved after its author read the list. Each model is merged on
// its own, but models that hold the same items are handled together.
import ./line { Item, Line, Part, Piece }
import ./models { lists, ModelId, Models }
import ./tree { Tree }

// The list as an edit's author saw it, as they mean it to be, and as it is now.
pub data Versions { base: Tree, proposed: Tree, current: Tree }

// Some models, and what one line holds in all of them in each version.
pub data Cell { models: Models, base: Item?, proposed: Item?, current: Item? }

type Outcome = agreed(Item?) | clash

// One side may change a line's part while the other changes its quantity.
fn merge_item(base: Item?, proposed: Item?, current: Item?) -> Outcome {
  claim if result is :agreed(merged) {
    keeps(merged, proposed, base) and keeps(merged, current, base)
  }

  claim if result is :agreed(merged) { comes_from(merged, proposed, current) }
  claim if result is :clash { proposed != base and current != base and proposed != current }

  // It's a clash only if nothing could satisfy both sides.
  claim if result is :clash {
    every merged: Item? {
      not (keeps(merged, proposed, base) and keeps(merged, current, base))
    }
  }

  if proposed == base or proposed == current { return :agreed(current) }
  if current == base { return :agreed(proposed) }
  (some(:part(was)), some(:part(ours)), some(:part(theirs))) =
    (base, proposed, current) else return :clash
  part = merge_field(was.part, ours.part, theirs.part) else return :clash
  quantity = merge_field(was.quantity, ours.quantity, theirs.quantity) else return :clash
  :agreed(:part(Part { part, quantity }))
}

// It makes no difference which of two edits is saved first.
pub proof fn order_is_ignored(base: Item?, one: Item?, other: Item?) {
  claim merge_item(base, one, other) == merge_item(base, other, one)
}

// Whether `merged` has all that `side` changed about a line.
pub spec fn keeps(merged: Item?, side: Item?, base: Item?) -> Bool {
  if side == base or merged == side { return true }
  (some(:part(kept)), some(:part(wanted)), some(:part(was))) =
    (merged, side, base) else return false
  (wanted.part == was.part or kept.part == wanted.part)
    and (wanted.quantity == was.quantity or kept.quantity == wanted.quantity)
}

// Whether one side or the other has each thing about `merged`. So what neither changed stays.
spec fn comes_from(merged: Item?, one: Item?, other: Item?) -> Bool {
  if merged == one or merged == other { return true }
  (some(:part(kept)), some(:part(ours)), some(:part(theirs))) =
    (merged, one, other) else return false
  (kept.part == ours.part or kept.part == theirs.part)
    and (kept.quantity == ours.quantity or kept.quantity == theirs.quantity)
}

fn merge_field<T: Equal + Copy + Owned>(base: T, proposed: T, current: T) -> T? {
  if proposed == base or proposed == current {
    current
  } else if current == base {
    proposed
  } else {
    none
  }
}

spec fn Versions.outcome(self, path: Str, model: ModelId) -> Outcome {
  merge_item(@base.at(path, model), @proposed.at(path, model), @current.at(path, model))
}

// Whether `side` adds a line to an assembly that `other` removes.
spec fn strands(side: Tree, other: Tree, base: Tree, path: Str, model: ModelId) -> Bool {
  base.at(path, model) is none
    and side.at(path, model) is not none
    and base.has_place_for(path, model)
    and not other.has_place_for(path, model)
}

spec fn Versions.clashes(self, path: Str, model: ModelId) -> Bool {
  @outcome(path, model) is :clash
    or strands(@proposed, @current, @base, path, model)
    or strands(@current, @proposed, @base, path, model)
}

spec fn agree_outside(one: Tree, other: Tree, models: Models) -> Bool {
  every path: Text {
    every model: ModelId {
      models.has(model) or one.at(path, model) == other.at(path, model)
    }
  }
}

spec fn affects(side: Tree, base: Tree, model: ModelId) -> Bool {
  any path: Text { side.at(path, model) != base.at(path, model) }
}

// Whether a tree has no line, part or quantity that neither side has.
spec fn Versions.accounts_for(self, merged: Tree) -> Bool {
  every path: Text {
    every model: ModelId {
      comes_from(merged.at(path, model), @proposed.at(path, model), @current.at(path, model))
    }
  }
}

spec fn Versions.is_true_of(self, cell: Cell, path: Str, models: Models) -> Bool {
  every model: ModelId {
    if cell.models.has(model) {
      models.has(model)
        and cell.base == @base.at(path, model)
        and cell.proposed == @proposed.at(path, model)
        and cell.current == @current.at(path, model)
    }
  }
}

spec fn covers(cells: [Cell], pieces: [Piece]) -> Bool {
  every piece in pieces {
    every model: ModelId {
      if piece.models.has(model) {
        any cell in cells { cell.models.has(model) }
      }
    }
  }
}

pub fn Versions.cells(self, path: Str, models: Models) -> List<Cell> {
  claim every cell in result { @is_true_of(cell, path, models) }
  claim every model: ModelId {
    if models.has(model) {
      any cell in result { cell.models.has(model) }
    }
  }

  var cells = List<Cell>()
  bases = @base.line(path).split(models)
  for i, base in bases {
    proposals = @proposed.line(path).split(base.models)
    for j, proposed in proposals {
      invariant covers(cells, bases[..i]) and covers(cells, proposals[..j])

      for current in @current.line(path).split(proposed.models) {
        cells.push(Cell {
          models: current.models,
          base: base.item,
          proposed: proposed.item,
          current: current.item,
        })
      }
    }
  }

  cells
}

// The models in which `side` has changed a line since `base`.
fn changed_by(side: Tree, base: Tree, path: Str) -> Models {
  claim every model: ModelId {
    result.has(model) == (side.at(path, model) != base.at(path, model))
  }

  side.line(path).differences(base.line(path))
}

fn stranded(side: Tree, other: Tree, base: Tree, path: Str) -> Models {
  claim every model: ModelId { result.has(model) == strands(side, other, base, path, model) }

  added = side.line(path).models().without(base.line(path).models())
  base.with_place_for(path, added).without(other.with_place_for(path, added))
}

// The models in which the two sides can't both have their way with a line.
fn Versions.clashing(self, path: Str) -> Models {
  claim every model: ModelId { result.has(model) == @clashes(path, model) }

  @disagreeing(path)
    .union(stranded(@proposed, @current, @base, path))
    .union(stranded(@current, @proposed, @base, path))
}

fn Versions.disagreeing(self, path: Str) -> Models {
  claim every model: ModelId { result.has(model) == (@outcome(path, model) is :clash) }

  both = changed_by(@proposed, @base, path).intersection(changed_by(@current, @base, path))
  cells = @cells(path, both)
  var found = Models.empty()
  for at, cell in cells {
    invariant every model: ModelId {
      found.has(model)
        == (@outcome(path, model) is :clash and any i in 0..at { cells[i].models.has(model) })
    }

    if merge_item(cell.base, cell.proposed, cell.current) is :clash {
      found = found.union(cell.models)
    }
  }

  found
}

// Every line that either side has.
fn Versions.paths(self) -> List<Text> {
  claim every path: Text {
    if @proposed.lines.has(path) or @current.lines.has(path) { result.has(path) }
  }

  @proposed.lines.keys() + @current.lines.keys().filter(path => not @proposed.lines.has(path))
}

spec fn Versions.combined(self, path: Str, model: ModelId, models: Models) -> Item? {
  if models.has(model) and @outcome(path, model) is :agreed(item) {
    item
  } else {
    @current.at(path, model)
  }
}

// Returns the current tree, with each of the edit's changes to `models` that doesn't clash.
fn Versions.combine(self, models: Models) -> Tree {
  claim every path: Text {
    every model: ModelId { result.at(path, model) == @combined(path, model, models) }
  }

  claim result.lists_all_of(@current)

  paths = @paths()
  var next = copy @current
  for at, path in paths {
    invariant every other: Text {
      every model: ModelId {
        next.at(other, model)
          == if paths[..at].has(other) {
            @combined(other, model, models)
          } else {
            @current.at(other, model)
          }
      }
    }

    next.lines[path] = @combine_line(path, models)
  }

  next
}

fn Versions.combine_line(self, path: Str, models: Models) -> Line {
  claim every model: ModelId { result.at(model) == @combined(path, model, models) }

  cells = @cells(path, models.intersection(changed_by(@proposed, @base, path)))
  var next = copy @current.line(path)
  for at, cell in cells {
    invariant every model: ModelId {
      next.at(model)
        == if any i in 0..at { cells[i].models.has(model) } {
          @combined(path, model, models)
        } else {
          @current.at(path, model)
        }
    }

    :agreed(item) = merge_item(cell.base, cell.proposed, cell.current) else continue
    next.set(cell.models, item)
  }

  next
}

// The models in which any line clashes.
fn Versions.all_clashing(self) -> Models {
  claim every model: ModelId {
    result.has(model) == any path: Text { @clashes(path, model) }
  }

  paths = @paths()
  var found = Models.empty()
  for at, path in paths {
    invariant every model: ModelId {
      found.has(model) == any i in 0..at { @clashes(paths[i], model) }
    }

    found = found.union(@clashing(path))
  }

  found
}

pub data Merged { tree: Tree, in_conflict: Models }

// Merges the edit into `models`, which its condition covers. If any line clashes in a model, that
// model gets none of the edit, since half of an edit may make no sense.
pub fn Versions.merge(self, models: Models) -> Merged {
  // Nothing changes in a model that's outside the condition, or in conflict.
  claim every path: Text {
    every model: ModelId {
      if not models.has(model) or result.in_conflict.has(model) {
        result.tree.at(path, model) == @current.at(path, model)
      }
    }
  }

  // Every other model gets all that either side changed.
  claim every path: Text {
    every model: ModelId {
      if models.has(model) and not result.in_conflict.has(model) {
        @outcome(path, model) == :agreed(result.tree.at(path, model))
          and keeps(result.tree.at(path, model), @proposed.at(path, model), @base.at(path, model))
          and keeps(result.tree.at(path, model), @current.at(path, model), @base.at(path, model))
      }
    }
  }

  claim every model: ModelId {
    result.in_conflict.has(model)
      == (models.has(model) and any path: Text { @clashes(path, model) })
  }

  // Nobody waits for the lead over a model that only one side affects.
  claim every model: ModelId {
    if result.in_conflict.has(model) {
      affects(@proposed, @base, model) and affects(@current, @base, model)
    }
  }

  claim @accounts_for(result.tree)
  claim if @proposed.is_nested() and @current.is_nested() { result.tree.is_nested() }
  claim result.tree.lists_all_of(@current)

  clashing = @all_clashing()
  Merged { tree: @combine(models.without(clashing)), in_conflict: models.intersection(clashing) }
}

spec fn Versions.is_reshaped(self, path: Str, model: ModelId) -> Bool {
  line.is_assembly(@proposed.at(path, model)) != line.is_assembly(@current.at(path, model))
}

// The models in which a line is an assembly on only one side.
pub fn Versions.reshaped(self, path: Str) -> Models {
  claim every model: ModelId { result.has(model) == @is_reshaped(path, model) }

  (proposed, current) =
    (@proposed.line(path).assembly_models(), @current.line(path).assembly_models())
  proposed.without(current).union(current.without(proposed))
}

// The outermost of a line's assemblies that only one side has, or else the line itself.
spec fn Versions.decided_with(self, path: Str, model: ModelId) -> Str {
  decreases path.size
  claim result.size <= path.size
  claim result == path or @is_reshaped(result, model)

  assembly = tree.parent(path) else return path
  outer = @decided_with(assembly, model)
  if @is_reshaped(outer, model) { outer } else { path }
}

pub spec fn Versions.is_disputed(self, path: Str, model: ModelId) -> Bool {
  any inner: Text {
    @clashes(inner, model) and @decided_with(inner, model) == path
  }
}

// The lines that the lead has to decide, each with its models. A clash inside an assembly that one
// side removes is a dispute over that whole assembly, so that it's kept or lost in one piece.
pub fn Versions.disputes(self, models: Models) -> Map<Text, Models> {
  claim every path: Text {
    every model: ModelId {
      lists(result, path, model) == (models.has(model) and @is_disputed(path, model))
    }
  }

  paths = @paths()
  var disputes = Map<Text, Models>()
  for at, path in paths {
    invariant every other: Text {
      every model: ModelId {
        lists(disputes, other, model)
          == (models.has(model) and any i in 0..at {
            @clashes(paths[i], model) and @decided_with(paths[i], model) == other
          })
      }
    }

    clashing = models.intersection(@clashing(path))
    if not clashing.is_empty() { @add_clash(edit disputes, path, clashing) }
  }

  disputes
}

fn Versions.add_clash(self, edit disputes: Map<Text, Models>, path: Str, models: Models) {
  claim every other: Text {
    every model: ModelId {
      lists(disputes, other, model)
        == (lists(old disputes, other, model)
          or (models.has(model) and @decided_with(path, model) == other))
    }
  }

  assemblies = tree.ancestors(path)
  var rest = models
  for at, assembly in assemblies {
    spec next = assemblies.get(at) else path

    invariant every model: ModelId {
      rest.has(model) == (models.has(model) and @decided_with(next, model) == next)
    }

    invariant every other: Text {
      every model: ModelId {
        lists(disputes, other, model)
          == (lists(old disputes, other, model)
            or (models.has(model) and not rest.has(model) and @decided_with(next, model) == other))
      }
    }

    lifted = rest.intersection(@reshaped(assembly))
    add_dispute(edit disputes, assembly, lifted)
    rest = rest.without(lifted)
  }

  add_dispute(edit disputes, path, rest)
}

fn add_dispute(edit disputes: Map<Text, Models>, path: Str, models: Models) {
  claim every other: Text {
    every model: ModelId {
      lists(disputes, other, model)
        == (lists(old disputes, other, model) or (other == path and models.has(model)))
    }
  }

  if not models.is_empty() {
    disputes[path] = models.union(disputes.get(path) else Models.empty())
  }
}

spec fn Versions.is_at_stake(self, path: Str, model: ModelId) -> Bool {
  @is_disputed(@decided_with(path, model), model)
}

// The models in which a line is disputed, or is inside an assembly that's disputed whole.
fn Versions.at_stake(self, disputes: Map<Text, Models>, path: Str) -> Models {
  proved require every other: Text {
    every model: ModelId {
      if lists(disputes, other, model) { @decided_with(other, model) == other }
    }
  }

  claim every model: ModelId {
    result.has(model) == lists(disputes, @decided_with(path, model), model)
  }

  assemblies = tree.ancestors(path)
  var taken = Models.empty()
  for at, assembly in assemblies {
    spec next = assemblies.get(at) else path

    invariant every model: ModelId {
      taken.has(model)
        == (@decided_with(next, model) != next
          and lists(disputes, @decided_with(next, model), model))
    }

    disputed = disputes.get(assembly) else continue
    taken = taken.union(disputed.intersection(@reshaped(assembly)))
  }

  taken.union(disputes.get(path) else Models.empty())
}

pub spec fn Versions.overruled(self, path: Str, model: ModelId, models: Models) -> Item? {
  if models.has(model) and @is_at_stake(path, model) {
    @proposed.at(path, model)
  } else {
    @combined(path, model, models)
  }
}

// Merges the edit into `models` in spite of a conflict. Each disputed line or assembly becomes what
// the edit's author drafted, and everything else is merged as usual.
pub fn Versions.overrule(self, models: Models) -> Tree {
  claim agree_outside(result, @current, models)
  claim every path: Text {
    every model: ModelId { result.at(path, model) == @overruled(path, model, models) }
  }

  // The held edit arrives whole, and other edits lose only what's in dispute.
  claim every path: Text {
    every model: ModelId {
      if models.has(model) {
        keeps(result.at(path, model), @proposed.at(path, model), @base.at(path, model))
          and (@is_at_stake(path, model)
            or keeps(result.at(path, model), @current.at(path, model), @base.at(path, model)))
      }
    }
  }

  claim @accounts_for(result)
  claim if @proposed.is_nested() and @current.is_nested() { result.is_nested() }
  claim result.lists_all_of(@current)

  disputes = @disputes(models)
  paths = @paths()
  var next = copy @current
  for at, path in paths {
    invariant every other: Text {
      every model: ModelId {
        next.at(other, model)
          == if paths[..at].has(other) {
            @overruled(other, model, models)
          } else {
            @current.at(other, model)
          }
      }
    }

    next.lines[path] = @overrule_line(disputes, path, models)
  }

  next
}

// What `overrule` makes of one line. `disputes` are those of `models`.
pub fn Versions.overrule_line(
  self,
  disputes: Map<Text, Models>,
  path: Str,
  models: Models,
) -> Line {
  proved require every other: Text {
    every model: ModelId {
      lists(disputes, other, model) == (models.has(model) and @is_disputed(other, model))
    }
  }

  claim every model: ModelId { result.at(model) == @overruled(path, model, models) }

  var next = @combine_line(path, models)
  next.set_from(@proposed.line(path), @at_stake(disputes, path))
  next
}

proof fn decided_once(versions: Versions, path: Str, model: ModelId) {
  about versions.decided_with(path, model)

  decreases path.size

  claim versions.decided_with(versions.decided_with(path, model), model)
    == versions.decided_with(path, model)

  if tree.parent(path) is some(assembly) { decided_once(versions, assembly, model) }
}
