// Finds the edits that a held edit has missed. Its lines aren't in the list while it waits, so what
// other edits ask of them leaves no trace in a merge, and has to be read from those edits' changes.
import ./changes { Change, Replace }
import ./line { has_other_quantity, has_part, Line, PartNumber }
import ./merge { Versions }
import ./models { lists, ModelId, Models }
import ./range { Range }
import ./state { State }
import ./tree

// Whether keeping `proposed` for `models` would add this line to a model.
spec fn adds(versions: Versions, models: Models, path: Str, model: ModelId) -> Bool {
  versions.current.at(path, model) is none and versions.overruled(path, model, models) is not none
}

// Whether it would put a part on a line that doesn't hold it.
spec fn puts(
  versions: Versions,
  models: Models,
  part: PartNumber,
  path: Str,
  model: ModelId,
) -> Bool {
  has_part(versions.overruled(path, model, models), part)
    and not has_part(versions.current.at(path, model), part)
}

// Whether it would change a line's quantity, with no dispute to show that to the lead.
spec fn recounts(versions: Versions, models: Models, path: Str, model: ModelId) -> Bool {
  has_other_quantity(versions.current.at(path, model), versions.overruled(path, model, models))
    and not versions.is_disputed(path, model)
}

spec fn adds_around(versions: Versions, models: Models, path: Str, model: ModelId) -> Bool {
  any root: Text {
    tree.lies_within(path, root) and adds(versions, models, root, model)
  }
}

// Whether it would pass over a change that covers the model.
spec fn passes_over(versions: Versions, models: Models, change: Change, model: ModelId) -> Bool {
  match change {
    :add_assembly(new) => adds_around(versions, models, new.line, model)
    :add_part(new) => adds_around(versions, models, new.line, model)
    :set_quantity(set) =>
      adds_around(versions, models, set.line, model) or recounts(versions, models, set.line, model)
    :remove(removal) => adds_around(versions, models, removal.line, model)
      and not versions.is_disputed(removal.line, model)
    :replace(replacement) => any path: Text {
      puts(versions, models, replacement.part, path, model)
        and tree.lies_within(path, replacement.line else path)
    }
  }
}

// Whether an edit's author couldn't have seen revision `number` in a model: it was saved after
// their `base`, or the model was waiting for it then, and has been given it since.
spec fn came_after(state: State, base: Int, number: Int, model: ModelId) -> Bool {
  base < number or any later in base + 1..state.head() + 1 { state.accepts(later, number, model) }
}

// Whether revision `number` is an edit that a conflict's held edit has missed in a model.
pub spec fn is_missed(
  state: State,
  conflict: Int,
  versions: Versions,
  models: Models,
  number: Int,
  model: ModelId,
) -> Bool {
  opaque
  came_after(state, state.held_edit(conflict).base, number, model)
    and number <= state.head()
    and number != conflict
    and state.revisions.row(number) is some(revision)
    and revision.action is :edit_made(made)
    and revision.models.has(model)
    and any change in made.changes {
      change.covers(state.range(), model) and passes_over(versions, models, change, model)
    }
}

// Whether `despite` has every edit that a conflict's held edit has missed in any of `models`.
pub spec fn are_named(state: State, conflict: Int, models: Models, despite: [Int]) -> Bool {
  opaque
  every number: Int {
    every model: ModelId {
      if is_missed(state, conflict, state.held_versions(conflict), models, number, model) {
        despite.has(number)
      }
    }
  }
}

pub data MissedEdit { revision: Int, models: Models }

// The edits that a conflict's held edit has missed in any of `models`, oldest first. `versions` are
// the held edit's.
pub fn edits(state: State, conflict: Int, versions: Versions, models: Models) -> List<MissedEdit> {
  claim every number: Int {
    every model: ModelId {
      is_missed(state, conflict, versions, models, number, model)
        == any one in result { one.revision == number and one.models.has(model) }
    }
  }

  claim every one in result { not one.models.is_empty() }
  claim every i in 1..result.size { result[i - 1].revision < result[i].revision }

  (range, base) = (state.range(), state.held_edit(conflict).base)
  given = given_since(state, base)
  first = min(base + 1, given.keys().min() else base + 1)
  wanted = scopes_since(state, first - 1)
  effects = effects_of(versions, models, wanted)
  var found = List<MissedEdit>()
  for number in first..state.head() + 1 {
    invariant every one in found { one.revision < number }
    invariant every other: Int {
      every model: ModelId {
        (other < number and is_missed(state, conflict, versions, models, other, model))
          == any one in found { one.revision == other and one.models.has(model) }
      }
    }

    if number == conflict { continue }
    revision = state.revisions.get(number) else continue
    :edit_made(made) = revision.action else continue
    unseen = if number > base {
      revision.models
    } else {
      revision.models.intersection(given.get(number) else continue)
    }

    missing = effects.missing_any(made.changes, range, unseen)
    if not missing.is_empty() { found.push(MissedEdit { revision: number, models: missing }) }
  }

  found
}

// The models that have been given each held edit since `base`.
fn given_since(state: State, base: Int) -> Map<Int, Models> {
  claim every conflict: Int {
    every model: ModelId {
      (result.get(conflict) is some(models) and models.has(model))
        == any later in base + 1..state.head() + 1 { state.accepts(later, conflict, model) }
    }
  }

  var given = Map<Int, Models>()
  accepted = state.accepted_since(base)
  for at, one in accepted {
    invariant every conflict: Int {
      every model: ModelId {
        (given.get(conflict) is some(models) and models.has(model)) == any i in 0..at {
          accepted[i].conflict == conflict and accepted[i].models.has(model)
        }
      }
    }

    given[one.conflict] = one.models.union(given.get(one.conflict) else Models.empty())
  }

  given
}

// Those of `models` that would miss any of these changes, if they were given the held edit.
pub fn models_missing(
  versions: Versions,
  range: Range,
  models: Models,
  listed: [Change],
) -> Models {
  claim every model: ModelId {
    result.has(model)
      == (models.has(model) and any change in listed {
        change.covers(range, model) and passes_over(versions, models, change, model)
      })
  }

  var wanted = Set<Scope>()
  add_scopes(edit wanted, listed)
  effects_of(versions, models, wanted).missing_any(listed, range, models)
}

// A part, and where a replacement looks for it.
data Scope { part: PartNumber, line: Text? }

fn scope_of(replacement: Replace) -> Scope {
  Scope { part: replacement.part, line: replacement.line }
}

spec fn Scope.reaches(self, path: Str) -> Bool { tree.lies_within(path, @line else path) }

// The scopes that have this part in this line.
fn scopes_of(path: Str, part: PartNumber) -> List<Scope> {
  claim every scope: Scope {
    result.has(scope) == (scope.part == part and scope.reaches(path))
  }

  var scopes = tree.roots_of(path).map(root => Scope { part, line: root })
  scopes.push(Scope { part, line: none })
  scopes
}

spec fn has_scopes(scopes: Set<Scope>, listed: [Change]) -> Bool {
  every change in listed {
    if change is :replace(replacement) { scopes.has(scope_of(replacement)) }
  }
}

// The scopes of the replacements that have been saved since `base`.
fn scopes_since(state: State, base: Int) -> Set<Scope> {
  claim every number in base + 1..state.head() + 1 {
    if state.revisions.row(number)?.action is some(:edit_made(made)) {
      has_scopes(result, made.changes)
    }
  }

  var scopes = Set<Scope>()
  for number in base + 1..state.head() + 1 {
    some(:edit_made(made)) = state.revisions.get(number)?.action else continue
    add_scopes(edit scopes, made.changes)
  }

  scopes
}

fn add_scopes(edit scopes: Set<Scope>, listed: [Change]) {
  claim has_scopes(scopes, listed) and every scope in old scopes { scopes.has(scope) }

  for change in listed {
    if change is :replace(replacement) { scopes.add(scope_of(replacement)) }
  }
}

// What keeping `proposed` would do, and in which models. There may be very many changes that it
// could miss, so each is just looked up here.
type Effects {
  added: Map<Text, Models>,      // the lines that it adds
  recounted: Map<Text, Models>,  // the undisputed lines whose quantity it changes
  placed: Map<Scope, Models>,    // the scopes in which it puts a part
  disputed: Map<Text, Models>,   // the disputes that it decides
  versions: ProofOnly<Versions>,
  models: ProofOnly<Models>,
  wanted: ProofOnly<Set<Scope>>,
}
  claim every path: Text {
    every model: ModelId {
      lists(@added, path, model) == adds(@versions, @models, path, model)
        and lists(@recounted, path, model) == recounts(@versions, @models, path, model)
        and lists(@disputed, path, model)
          == (@models.has(model) and @versions.is_disputed(path, model))
    }
  }
  claim every scope: Scope {
    every model: ModelId {
      places(@placed, scope, model)
        == (@wanted.has(scope) and any path: Text {
          scope.reaches(path) and puts(@versions, @models, scope.part, path, model)
        })
    }
  }

spec fn places(placed: Map<Scope, Models>, scope: Scope, model: ModelId) -> Bool {
  placed.get(scope) is some(models) and models.has(model)
}

// This goes a line at a time, since a draft may be too large to have in memory twice.
fn effects_of(versions: Versions, models: Models, wanted: Set<Scope>) -> Effects {
  claim identical(result.versions, versions)
    and result.models == models
    and identical(result.wanted, wanted)

  disputed = versions.disputes(models)
  var added = Map<Text, Models>(), recounted = Map<Text, Models>(), placed = Map<Scope, Models>()
  paths = versions.proposed.lines.keys()
  for at, path in paths {
    invariant every other: Text {
      every model: ModelId {
        lists(added, other, model)
          == (paths[..at].has(other) and adds(versions, models, other, model))
      }
    }

    invariant every other: Text {
      every model: ModelId {
        lists(recounted, other, model)
          == (paths[..at].has(other) and recounts(versions, models, other, model))
      }
    }

    invariant every scope: Scope {
      every model: ModelId {
        places(placed, scope, model)
          == (wanted.has(scope) and any i in 0..at {
            scope.reaches(paths[i]) and puts(versions, models, scope.part, paths[i], model)
          })
      }
    }

    (current, accepted) =
      (versions.current.line(path), versions.overrule_line(disputed, path, models))
    new = accepted.models().without(current.models())
    if not new.is_empty() { added[path] = new }
    changed = current.quantity_differences(accepted).without(disputed.get(path) else Models.empty())
    if not changed.is_empty() { recounted[path] = changed }
    place_parts(edit placed, wanted, path, current, accepted)
  }

  Effects {
    added,
    recounted,
    placed,
    disputed,
    versions: proof_only(versions),
    models: proof_only(models),
    wanted: proof_only(wanted),
  }
}

fn place_parts(
  edit placed: Map<Scope, Models>,
  wanted: Set<Scope>,
  path: Str,
  current: Line,
  accepted: Line,
) {
  claim every scope: Scope {
    every model: ModelId {
      places(placed, scope, model)
        == (places(old placed, scope, model)
          or (wanted.has(scope)
            and scope.reaches(path)
            and has_part(accepted.at(model), scope.part)
            and not has_part(current.at(model), scope.part)))
    }
  }

  for at, variant in accepted.variants {
    invariant every scope: Scope {
      every model: ModelId {
        places(placed, scope, model)
          == (places(old placed, scope, model)
            or (wanted.has(scope)
              and scope.reaches(path)
              and has_part(accepted.at(model), scope.part)
              and not has_part(current.at(model), scope.part)
              and any i in 0..at { accepted.variants[i].models.has(model) }))
      }
    }

    :part(used) = variant.item else continue
    gaining = variant.models.without(current.models_using(used.part))
    if not gaining.is_empty() {
      place(edit placed, wanted, scopes_of(path, used.part), gaining)
    }
  }
}

// A line is in up to 33 scopes, so only those that are `wanted` are kept.
fn place(edit placed: Map<Scope, Models>, wanted: Set<Scope>, scopes: [Scope], models: Models) {
  claim every scope: Scope {
    every model: ModelId {
      places(placed, scope, model)
        == (places(old placed, scope, model)
          or (wanted.has(scope) and scopes.has(scope) and models.has(model)))
    }
  }

  for scope in scopes {
    if wanted.has(scope) {
      placed[scope] = models.union(placed.get(scope) else Models.empty())
    }
  }
}

// Those of an edit's `models` that miss any of its changes.
fn Effects.missing_any(self, listed: [Change], range: Range, models: Models) -> Models {
  proved require has_scopes(@wanted, listed)
  claim every model: ModelId {
    result.has(model)
      == (models.has(model) and any change in listed {
        change.covers(range, model) and passes_over(@versions, @models, change, model)
      })
  }

  var found = Models.empty()
  for change in listed {
    missing = models.intersection(@missing(change))
    if missing.is_empty() { continue }
    found = found.union(change.narrow(range, missing) catch _ {
      panic("a saved change has an unknown option")
    })
  }

  found
}

// The models that miss a change, if it covers them.
fn Effects.missing(self, change: Change) -> Models {
  proved require if change is :replace(replacement) { @wanted.has(scope_of(replacement)) }
  claim every model: ModelId {
    result.has(model) == passes_over(@versions, @models, change, model)
  }

  match change {
    :add_assembly(new) => @added_around(new.line)
    :add_part(new) => @added_around(new.line)
    :set_quantity(set) =>
      @added_around(set.line).union(@recounted.get(set.line) else Models.empty())
    :remove(removal) =>
      @added_around(removal.line).without(@disputed.get(removal.line) else Models.empty())
    :replace(replacement) => @placed.get(scope_of(replacement)) else Models.empty()
  }
}

fn Effects.added_around(self, path: Str) -> Models {
  claim every model: ModelId {
    result.has(model) == adds_around(@versions, @models, path, model)
  }

  var found = Models.empty()
  roots = tree.roots_of(path)
  for at, root in roots {
    invariant every model: ModelId {
      found.has(model) == any other: Text { roots[..at].has(other) and lists(@added, other, model) }
    }

    if @added.get(root) is some(models) { found = found.union(models) }
  }

  found
}
