// The routes by which engineers read and edit the list.
import error
import json { Json }
import server/http { Created, Reply, Request, Response }
import server/saved_state { Tx }
import server/verbs { Verbs }
import ./changes { Change, Refused }
import ./inputs { Note, PageSize, slow_write_limits }
import ./late { Pending }
import ./line { Item }
import ./merge { keeps, Merged, Versions }
import ./models { ModelId, Models }
import ./range { Condition, Described, UnknownOption }
import ./refusals
import ./roles { Buyer, Engineer }
import ./state { database, Edit, Revision, State, TreeFull }

pub fn add_routes(edit router: http.Router<Text>) {
  router.read("GET /lines", list_lines)
  router.with(slow_write_limits, group => { group.write("POST /edits", make_edit) })
}

data LinesWanted is http.Query { revision: Int?, from: Text = "", limit: PageSize = 200 }

data VariantView is Json { when: Condition, item: Item }
data LineView is Json { line: Text, variants: List<VariantView> }
data LinePage is Json { revision: Int, lines: List<LineView>, next: Text? }

fn list_lines(_: Buyer, request: Request, wanted: LinesWanted) -> LinePage {
  database.read(request, state => {
    revision = wanted.revision else state.head()
    refusals.check_revision(state, revision)
    range = state.range()
    page = state.lines.all().page(wanted.from, wanted.limit, (path, current) => {
      variants = state.line_at(path, current, revision).variants.map(variant => {
        VariantView { when: range.describe(variant.models), item: variant.item }
      })

      if variants.is_empty() { none } else { some(LineView { line: path, variants }) }
    })

    LinePage { revision, lines: page.items, next: page.next }
  })
}

type Changes = List<Change> where 1 <= it.size <= 1_000, "must list 1 to 1,000 changes"

data NewEdit is Json { base: Int, when: Condition, changes: Changes, note: Note = "" }

// If any models are `in_conflict`, the conflict's number is the same as the revision's.
data EditMade is Json { revision: Int, changed: Described, in_conflict: Described }

// The merge is made in the change that saves it, so no other edit can come between the two.
fn make_edit(engineer: Engineer, request: Request, new: NewEdit) -> Response {
  database.write(request, engineer.caller, (state, tx) => {
    made = save_edit(edit state, tx, new) catch e {
      match e {
        UnknownOption(unknown) => fail refusals.unknown_option(unknown)
        Refused(refused) => fail refusals.refused_change(refused)
        TreeFull(_) => fail refusals.tree_full()
        error.Error(other) => fail other
      }
    }

    Created(made).respond()
  })
}

// Whether a model's stored lines have all that the edit changed, and all that others did.
spec fn has_both_sides(state: State, versions: Versions, model: ModelId) -> Bool {
  every path: Text {
    keeps(state.at(path, model), versions.proposed.at(path, model), versions.base.at(path, model))
      and keeps(
        state.at(path, model),
        versions.current.at(path, model),
        versions.base.at(path, model),
      )
  }
}

fn save_edit(edit state: State, tx: Tx, new: NewEdit) -> EditMade {
  spec before = old state
  spec range_before = before.range()
  claim if succeeds and before.is_valid() { state.is_valid() }
  claim if succeeds { state.keeps_rows_of(before) }

  // A model outside the edit's condition keeps its parts, and isn't held up.
  claim if succeeds {
    every model: ModelId {
      if not range_before.covers(new.when, model) {
        state.has_same_parts(before, model)
          and state.is_in_conflict(model) == before.is_in_conflict(model)
      }
    }
  }

  // What's stored is the merge, and each model that it holds back waits for the lead.
  claim if succeeds {
    spec models = range_before.select(new.when)
    spec merged = before.versions(new.base, models, new.changes).merge(models)
    state.holds(merged.tree)
      and state.revisions.row(result.revision) is some(revision)
      and revision.models == models
      and revision.action == :edit_made(Edit {
        base: new.base,
        changes: new.changes,
        in_conflict: merged.in_conflict,
      })
      and every conflict: Int {
        every model: ModelId {
          state.is_waiting(conflict, model)
            == (before.is_waiting(conflict, model)
              or (conflict == result.revision and merged.in_conflict.has(model)))
        }
      }
  }

  // So nobody's edit is lost or half applied.
  claim if succeeds {
    spec versions = before.versions(new.base, range_before.select(new.when), new.changes)
    every model: ModelId {
      if range_before.covers(new.when, model) {
        has_both_sides(state, versions, model)
          or (state.is_waiting(result.revision, model) and state.has_same_parts(before, model))
      }
    }
  }

  refusals.check_revision(state, new.base)
  range = state.range()
  models = range.select(new.when)

  // The base has no lines for those, so the edit would silently pass them by.
  if models.overlaps(state.models_added_since(new.base)) {
    fail error.conflict("the edit covers models that were added after its base", code: "stale")
  }

  merged = merge_or_refuse(state, models, new)
  made = Edit { base: new.base, changes: new.changes, in_conflict: merged.in_conflict }
  revision = Revision {
    author: tx.user_id,
    at: tx.now,
    note: new.note,
    models,
    action: :edit_made(made),
  }

  changed = state.commit(revision, merged.tree)
  EditMade {
    revision: state.head(),
    changed: range.described(changed),
    in_conflict: range.described(merged.in_conflict),
  }
}

// The edit's merge. It's refused if it would overfill the list, or is late.
fn merge_or_refuse(state: State, models: Models, new: NewEdit) -> Merged {
  claim if succeeds {
    identical(result, state.versions(new.base, models, new.changes).merge(models))
  }

  versions = state.versions(new.base, models, new.changes)
  merged = versions.merge(models)

  // This refusal comes first, since a later base wouldn't help.
  refusals.check_room_for(merged.tree)
  check_not_late(state, Pending { base: new.base, models, changes: new.changes, versions })
  merged
}

fn check_not_late(state: State, pending: Pending) {
  late_for = late.find(state, pending)
  refusals.check_none(
    state.range(),
    late_for,
    "was since given a held edit that misses this one",
    "stale",
  )
}
