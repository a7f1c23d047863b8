// The routes by which the lead engineer reads and settles conflicts.
import error
import format
import json { Json }
import server/http { Created, Reply, Request, Response }
import server/saved_state { Tx }
import server/verbs { Verbs }
import ./inputs { Note, PageWanted, slow_write_limits }
import ./line { Item }
import ./merge { Cell, Versions }
import ./missed
import ./models { ModelId, Models }
import ./range { Condition, Described }
import ./refusals
import ./replies { RevisionView }
import ./roles { Engineer, Lead }
import ./state { Action, database, is_too_long, Revision, Settlement, Side, State, TreeFull }
import ./tree { Tree }

pub fn add_routes(edit router: http.Router<Text>) {
  router.read("GET /conflicts", list_conflicts)
  router.read("GET /conflicts/:id", show_conflict)
  router.with(slow_write_limits, group => group.write("POST /conflicts/:id/settlements", settle))
}

data ConflictSummary is Json { conflict: Int, unsettled: Described }
data ConflictPage is Json { conflicts: List<ConflictSummary>, next: Text? }

fn list_conflicts(_: Engineer, request: Request, wanted: PageWanted) -> ConflictPage {
  database.read(request, state => {
    range = state.range()
    page = state.conflicts.all().page(wanted.from, wanted.limit, (conflict, models) => {
      ConflictSummary { conflict, unsettled: range.described(models) }
    })

    ConflictPage { conflicts: page.items, next: page.next }
  })
}

// What a line holds in some models on each side, or null for no line. `against` lists the revisions
// that made it what it is now.
data Dispute {
  line: Text,
  models: Described,
  base: Item?,
  proposed: Item?,
  current: Item?,
  against: List<Int>,
}

Dispute is Json { writes_null = true }

data MissedView is Json { revision: Int, models: Described }

// `revision` is the latest one, which `current` is from. `next` is the `from` of the next page.
data Disputes {
  revision: Int,
  unsettled: Described,
  missed: List<MissedView>,
  disputes: List<Dispute>,
  next: Text?,
}

data ConflictView is Json { conflict: Int, held_edit: RevisionView, details: format.Flat<Disputes> }

fn show_conflict(_: Engineer, request: Request, id: Int, wanted: PageWanted) -> ConflictView {
  (details, revision, range) = database.read(request, state => {
    (disputes_in(state, id, wanted), state.held_revision(id), state.range())
  })

  held_edit = replies.revision_view(id, revision, range, database.members())
  ConflictView { conflict: id, held_edit, details: format.Flat(details) }
}

// These are worked out against the latest revision, since later edits may have changed them.
fn disputes_in(state: State, conflict: Int, wanted: PageWanted) -> Disputes {
  unsettled = error.found(state.conflicts.get(conflict))
  (range, versions) = (state.range(), state.held_versions(conflict))
  base = state.held_edit(conflict).base
  missed_edits = missed.edits(state, conflict, versions, unsettled)
  disputed = versions.disputes(unsettled)
  paths = disputed.keys().filter(path => path >= wanted.from).sorted()

  var disputes = List<Dispute>()
  for path in paths.first_items(wanted.limit) {
    cells = versions.cells(path, disputed[path])
    against = rivals(state, path, base, cells)
    for at, cell in cells {
      disputes.push(Dispute {
        line: path,
        models: range.described(cell.models),
        base: cell.base,
        proposed: cell.proposed,
        current: cell.current,
        against: against[at],
      })
    }
  }

  Disputes {
    revision: state.head(),
    unsettled: range.described(unsettled),
    missed: missed_edits.map(one => MissedView {
      revision: one.revision,
      models: range.described(one.models),
    }),
    disputes,
    next: paths.get(wanted.limit),
  }
}

// The revisions that each cell is against. If the held edit removes an assembly, those include the
// edits inside it. There may be a cell for every model, so they share one reading of the history.
fn rivals(state: State, path: Text, base: Int, cells: [Cell]) -> List<List<Int>> {
  inside = if cells.all(cell => line.is_assembly(cell.proposed)) {
    List<Text>()
  } else {
    state.lines.all().with_prefix("{path}/").keys()
  }

  (to_line, to_all) = (state.changes_to([path], base), state.changes_to(inside + [path], base))
  cells.map(cell => {
    changed = if line.is_assembly(cell.proposed) { to_line } else { to_all }
    changed.keys().filter(revision => changed[revision].overlaps(cell.models)).sorted()
  })
}

// `base` is the revision at which the lead read the conflict.
data NewSettlement is Json {
  base: Int,
  when: Condition,
  keep: Side,
  despite: List<Int> = [],
  note: Note = "",
}

data Settled is Json { revision: Int, settled: Described, unsettled: Described }

fn settle(lead: Lead, request: Request, id: Int, new: NewSettlement) -> Response {
  database.write(
    request,
    lead.caller,
    (state, tx) => Created(save_settlement(edit state, tx, id, new)).respond(),
  )
}

fn save_settlement(edit state: State, tx: Tx, conflict: Int, new: NewSettlement) -> Settled {
  spec before = old state
  claim if succeeds and before.is_valid() { state.is_valid() }

  // Only the chosen models leave the conflict, and no other conflict changes.
  claim if succeeds {
    every number: Int {
      every model: ModelId {
        state.is_waiting(number, model)
          == (before.is_waiting(number, model)
            and not (number == conflict and before.range().covers(new.when, model)))
      }
    }
  }

  // A model's parts change only if it's settled for the held edit, and then as `overrule` says.
  claim if succeeds {
    every model: ModelId {
      state.has_same_parts(before, model)
        or (new.keep is :proposed
          and before.is_waiting(conflict, model)
          and before.range().covers(new.when, model))
    }
  }

  claim if succeeds and new.keep is :proposed {
    before.conflicts.row(conflict) is some(held)
      and state.holds(
        before.held_versions(conflict).overrule(held.intersection(before.range().select(new.when)))
      )
  }

  // The lead never settles a model whose parts aren't those that they read.
  claim if succeeds and before.is_in_order() {
    every path: Text {
      every model: ModelId {
        if before.is_waiting(conflict, model) and not state.is_waiting(conflict, model) {
          before.at(path, model) == before.at_revision(new.base, path, model)
        }
      }
    }
  }

  // Nor is the held edit accepted for a model unless they name every edit that it missed there.
  claim if succeeds and new.keep is :proposed {
    before.conflicts.row(conflict) is some(held)
      and missed.are_named(
        before,
        conflict,
        held.intersection(before.range().select(new.when)),
        new.despite,
      )
  }

  waiting = error.found(state.conflicts.get(conflict))
  refusals.check_revision(state, new.base)
  range = state.range()
  models = waiting.intersection(refusals.select(range, new.when))
  if models.is_empty() {
    fail error.new(422, "none of those models is in this conflict", code: "no_models")
  }

  // Otherwise the lead could overrule an edit that they've never seen.
  if models.overlaps(state.changed_since(new.base)) {
    fail error.conflict("those models have changed, so read the conflict again", code: "stale")
  }

  next = match new.keep {
    :current => state.latest()
    :proposed => accept(state, conflict, models, new.despite)
  }

  action = Action.settlement(Settlement { conflict, keep: new.keep, despite: new.despite })
  revision = Revision { author: tx.user_id, at: tx.now, note: new.note, models, action }
  _ = state.commit(revision, next) catch TreeFull(_) { fail refusals.tree_full() }
  Settled {
    revision: state.head(),
    settled: range.described(models),
    unsettled: range.described(waiting.without(models)),
  }
}

// The tree that keeping `proposed` gives. It's refused unless the lead names each missed edit.
fn accept(state: State, conflict: Int, models: Models, despite: [Int]) -> Tree {
  spec overruled = state.held_versions(conflict).overrule(models)
  claim if succeeds { identical(result, overruled) }
  claim if succeeds and state.is_valid() { result.is_nested() }
  claim if succeeds {
    every path: Text {
      every model: ModelId {
        (models.has(model) or result.at(path, model) == state.at(path, model))
          and (result.lines.has(path) or state.at(path, model) is none)
      }
    }
  }

  claim succeeds
    == (missed.are_named(state, conflict, models, despite) and not is_too_long(overruled))

  versions = state.held_versions(conflict)
  named = Set.of(despite)
  found = missed.edits(state, conflict, versions, models)
  left_out = found.map(one => one.revision).filter(revision => not named.has(revision))
  prove every one in found {
    any model: ModelId {
      missed.is_missed(state, conflict, versions, models, one.revision, model)
    }
  }

  prove left_out.is_empty() == every one in found { despite.has(one.revision) }
  prove left_out.is_empty() == missed.are_named(state, conflict, models, despite)
  accepted = versions.overrule(models)

  // This refusal comes first, since naming the missed edits wouldn't help.
  refusals.check_room_for(accepted)
  if not left_out.is_empty() { fail refusals.missed(left_out) }
  accepted
}
