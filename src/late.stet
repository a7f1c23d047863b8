// Finds whether an edit is late: it was drafted while a model waited, the lead has since kept
// `proposed`, and that would have missed the edit if it had been saved just before.
//
// The edit is merged and then looked for, just as it would have been. There may be very many
// settlements to try, so that's done on only the lines that can bear on the answer (reach.stet).
import ./changes { Change }
import ./merge { Versions }
import ./missed
import ./models { Models }
import ./range { Range }
import ./reach { Reach, reach_of }
import ./state { Acceptance, Snapshot, State }

// An edit to `models` that's about to be saved.
pub data Pending { base: Int, models: Models, changes: [Change], versions: read Versions }

// Some of the models for which the edit is late, if there are any.
pub fn find(state: State, pending: Pending) -> Models {
  by_conflict = state.accepted_since(pending.base)
    .filter(one => one.conflict <= pending.base and one.models.overlaps(pending.models))
    .group_by(one => one.conflict)

  oldest = by_conflict.keys().map(conflict => state.held_edit(conflict).base).min()
    else return Models.empty()
  (range, reach) = (state.range(), reach_of(state, pending.base, pending.changes, oldest))
  for conflict, accepted in by_conflict {
    found = missed_by(state, range, pending, reach, conflict, accepted)
    if not found.is_empty() { return found }
  }

  Models.empty()
}

// The models that would have missed the edit when they were given a conflict's held one.
fn missed_by(
  state: State,
  range: Range,
  pending: Pending,
  reach: Reach,
  conflict: Int,
  accepted: [Acceptance],
) -> Models {
  var models = Models.empty()
  for one in accepted {
    models = models.union(one.models.intersection(pending.models))
  }

  held = state.held_edit(conflict)
  paths = reach.paths_with(held.changes)
  base = state.excerpt(paths, [Snapshot { revision: held.base, models }])
  proposed = changes.redraft(base, range, models, held.changes)

  // Replacements may reach every line, and are missed only if the draft has one of their parts.
  if pending.changes.all(change => change is :replace(_))
      and not proposed.lines.any((_, line) => line.uses_any(reach.replaced_parts)) {
    return Models.empty()
  }

  just_before = accepted.map(one => Snapshot { revision: one.revision - 1, models: one.models })
  if_saved = Versions {
    base: pending.versions.base.excerpt(paths, models),
    proposed: pending.versions.proposed.excerpt(paths, models),
    current: state.excerpt(paths, just_before),
  }.merge(models)

  missed.models_missing(
    Versions { base, proposed, current: if_saved.tree },
    range,
    models,
    pending.changes,
  )
}
