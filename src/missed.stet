// Finds the edits that a held edit has missed. Its lines aren't in the list while it waits, so what
// other edits ask of them leaves no trace in a merge, and has to be read from those edits' changes.
import ./changes { Change, Replace }
import ./line { PartNumber }
import ./merge { Versions }
import ./models { ModelId, Models }
import ./range { Range }
import ./state { State }
import ./tree

pub data MissedEdit { revision: Int, models: Models }

// The edits that a conflict's held edit has missed in any of `models`, oldest first. `versions` are
// the held edit's.
pub fn edits(state: State, conflict: Int, versions: Versions, models: Models) -> List<MissedEdit> {
  (range, base) = (state.range(), state.held_edit(conflict).1.base)
  arrivals = arrivals_in(versions, models, scopes_since(state, base))
  var found = List<MissedEdit>()
  for number in base + 1..state.head() + 1 {
    if number == conflict { continue }
    revision = state.revisions.get(number) else continue
    :edit_made(made) = revision.action else continue
    missing = arrivals.missing_any(made.changes, range, revision.models)
    if not missing.is_empty() { found.push(MissedEdit { revision: number, models: missing }) }
  }

  found
}

// A part, and where a replacement looks for it.
data Scope { part: PartNumber, line: Text? }

fn scope_of(replacement: Replace) -> Scope {
  Scope { part: replacement.part, line: replacement.line }
}

// The models in which accepting a held edit adds each line, and puts a part in each scope, and
// those in which each line is disputed. There may be very many changes, so each is just looked up
// here.
data Arrivals { added: Map<Text, Models>, placed: Map<Scope, Models>, disputed: Map<Text, Models> }

// Those of an edit's `models` that miss any of its changes.
fn Arrivals.missing_any(self, listed: [Change], range: Range, models: Models) -> Models {
  var found = Models.empty()
  for change in listed {
    missing = models.intersection(@missing(change))
    if missing.is_empty() { continue }
    found = found.union(change.narrow(range, missing) catch _ {
      panic("a saved change has an unknown option")
    })
  }

  found
}

// The models that miss a change, if it covers them.
fn Arrivals.missing(self, change: Change) -> Models {
  match change {
    :add_assembly(new) => @added_around(new.line)
    :add_part(new) => @added_around(new.line)
    :set_quantity(set) => @added_around(set.line)
    :remove(removal) =>
      @added_around(removal.line).without(@disputed.get(removal.line) else Models.empty())
    :replace(replacement) => @placed.get(scope_of(replacement)) else Models.empty()
  }
}

fn Arrivals.added_around(self, path: Str) -> Models {
  var found = Models.empty()
  for root in tree.roots_of(path) {
    if @added.get(root) is some(models) { found = found.union(models) }
  }

  found
}

fn scopes_since(state: State, base: Int) -> Set<Scope> {
  var scopes = Set<Scope>()
  for number in base + 1..state.head() + 1 {
    some(:edit_made(made)) = state.revisions.get(number)?.action else continue
    for change in made.changes {
      if change is :replace(replacement) { scopes.add(scope_of(replacement)) }
    }
  }

  scopes
}

// This goes a line at a time, since a draft may be too large to have in memory twice.
fn arrivals_in(versions: Versions, models: Models, wanted: Set<Scope>) -> Arrivals {
  disputed = versions.disputes(models)
  var added = Map<Text, Models>(), placed = Map<Scope, Models>()
  for path, _ in versions.proposed.lines {
    (current, accepted) =
      (versions.current.line(path), versions.overrule_line(disputed, path, models))
    new = accepted.models().without(current.models())
    if not new.is_empty() { added[path] = new }
    for variant in accepted.variants {
      :part(used) = variant.item else continue
      gaining = variant.models.without(current.models_using(used.part))
      if not gaining.is_empty() {
        place(edit placed, wanted, scopes_of(path, used.part), gaining)
      }
    }
  }

  Arrivals { added, placed, disputed }
}

// A line is in up to 33 scopes, so only those that are `wanted` are kept.
fn place(edit placed: Map<Scope, Models>, wanted: Set<Scope>, scopes: [Scope], models: Models) {
  for scope in scopes {
    if wanted.has(scope) {
      placed[scope] = models.union(placed.get(scope) else Models.empty())
    }
  }
}

fn scopes_of(path: Str, part: PartNumber) -> List<Scope> {
  var scopes = tree.roots_of(path).map(root => Scope { part, line: root })
  scopes.push(Scope { part, line: none })
  scopes
}
