// Finds an edit that a settlement has overtaken: it was drafted while a model waited, the lead has
// since kept `proposed`, and that would have missed the edit if it had been saved just before.
//
// The edit is merged and then looked for, just as it would have been. There may be very many
// settlements to try, so that's done on only the lines that can bear on the answer.
import ./changes { Change }
import ./line { PartNumber }
import ./merge { Versions }
import ./missed
import ./models { Models }
import ./range { Range }
import ./state { Acceptance, Snapshot, State }
import ./tree

// An edit to `models` that's about to be saved.
pub data Pending { base: Int, models: Models, changes: [Change], versions: read Versions }

// Some of the models in which the edit was overtaken, if there are any.
pub fn find(state: State, pending: Pending) -> Models {
  by_conflict = state.accepted_since(pending.base)
    .filter(one => one.conflict <= pending.base and one.models.overlaps(pending.models))
    .group_by(one => one.conflict)

  oldest = by_conflict.keys().map(conflict => state.held_edit(conflict).1.base).min()
    else return Models.empty()
  (range, reach) = (state.range(), reach_of(state, pending, oldest))
  for conflict, accepted in by_conflict {
    found = missed_by(state, range, pending, reach, conflict, accepted)
    if not found.is_empty() { return found }
  }

  Models.empty()
}

// The models that would have missed the edit when they were given a conflict's held one.
fn missed_by(
  state: State,
  range: Range,
  pending: Pending,
  reach: Reach,
  conflict: Int,
  accepted: [Acceptance],
) -> Models {
  var models = Models.empty()
  for one in accepted {
    models = models.union(one.models.intersection(pending.models))
  }

  held = state.held_edit(conflict).1
  paths = reach.paths_with(held.changes)
  base = state.excerpt(paths, [Snapshot { revision: held.base, models }])
  proposed = changes.redraft(base, range, models, held.changes)

  // Replacements may reach every line, and are missed only if the draft has one of their parts.
  if pending.changes.all(change => change is :replace(_))
      and not proposed.lines.any((_, line) => line.uses_any(reach.parts)) {
    return Models.empty()
  }

  just_before = accepted.map(one => Snapshot { revision: one.revision - 1, models: one.models })
  if_saved = Versions {
    base: pending.versions.base.excerpt(paths, models),
    proposed: pending.versions.proposed.excerpt(paths, models),
    current: state.excerpt(paths, just_before),
  }.merge(models)

  missed.models_missing(
    Versions { base, proposed, current: if_saved.tree },
    range,
    models,
    pending.changes,
  )
}

// The lines that can bear on whether an edit is missed. Some do so only if the held edit changes
// them. `parts` are those that the edit replaces.
data Reach {
  always: Set<Text> = Set(),
  if_changed: List<Text> = [],
  parts: Set<PartNumber> = Set(),
}

// No held edit's base is before `oldest`, and each has been accepted. So a line that's stayed the
// same since then is one that none of them changes or restores.
fn reach_of(state: State, pending: Pending, oldest: Int) -> Reach {
  var reach = Reach {}, removals = Set<Text>()
  for change in pending.changes {
    if change.line() is some(path) { add_line(edit reach.always, path) }
    if change is :replace(replacement) { reach.parts.add(replacement.part) }
    if change is :remove(removal) { removals.add(removal.line) }
  }

  for row in state.lines.all() {
    (path, current) = (row.key(), row.value())
    var may_replace = false, was_removed = false, had = Models.empty()
    state.visit_since(path, current, oldest, line => {
      if line.uses_any(reach.parts) { may_replace = true }
      if not had.is_within(line.models()) { was_removed = true }
      had = line.models()
    })

    removes = tree.roots_of(path).any(root => removals.has(root))
    if (removes or may_replace) and current.revision > pending.base {
      // The edit may clash here and be held, or the settlement may have put its part here.
      add_line(edit reach.always, path)
    } else if removes and may_replace {
      // Restoring what the edit removes would bring back a part that it replaces.
      add_line(edit reach.always, path)
    } else if (removes or may_replace or was_removed) and current.revision > oldest {
      // A dispute here could bring back such a part, or the assembly that the line is in.
      reach.if_changed.push(path)
    }
  }

  reach
}

// The lines to try for a held edit that has these changes.
fn Reach.paths_with(self, held: [Change]) -> Set<Text> {
  var paths = copy @always
  for change in held {
    if change.line() is some(path) { add_line(edit paths, path) }
  }

  for path in @if_changed {
    if held.any(change => tree.is_within(path, change.line() else path)) {
      add_line(edit paths, path)
    }
  }

  paths
}

// A line can't be merged without its assemblies.
fn add_line(edit paths: Set<Text>, path: Str) {
  var inner = path
  while paths.add(inner) { inner = tree.parent(inner) else return }
}
