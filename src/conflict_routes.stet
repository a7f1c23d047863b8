// The routes that describe conflicts to the lead engineer.
import error
import format
import json { Json }
import server/http { Request }
import server/verbs { Verbs }
import ./edit_routes { PageSize }
import ./line { Item }
import ./merge { Cell, Versions }
import ./range { Described }
import ./revision_routes { RevisionView }
import ./roles { Engineer }
import ./state { database, State }

pub fn add_routes(edit router: http.Router<Text>) {
  router.read("GET /conflicts", list_conflicts)
  router.read("GET /conflicts/:id", show_conflict)
}

data PageWanted is http.Query { from: Text = "", limit: PageSize = 200 }

data ConflictSummary is Json { conflict: Int, unsettled: Described }
data ConflictPage is Json { conflicts: List<ConflictSummary>, next: Text? }

fn list_conflicts(_: Engineer, request: Request, wanted: PageWanted) -> ConflictPage {
  database.read(request, state => {
    range = state.range()
    page = state.conflicts.all().page(wanted.from, wanted.limit, (conflict, models) => {
      ConflictSummary { conflict, unsettled: range.described(models) }
    })

    ConflictPage { conflicts: page.items, next: page.next }
  })
}

// What a line holds in some models on each side, or null for no line. `against` lists the revisions
// that made it what it is now.
data Dispute {
  line: Text,
  models: Described,
  base: Item?,
  proposed: Item?,
  current: Item?,
  against: List<Int>,
}

Dispute is Json { writes_null = true }

// `revision` is the latest one, which `current` is from. `next` is the `from` of the next page.
data Disputes { revision: Int, unsettled: Described, disputes: List<Dispute>, next: Text? }
data ConflictView is Json { conflict: Int, held_edit: RevisionView, details: format.Flat<Disputes> }

fn show_conflict(_: Engineer, request: Request, id: Int, wanted: PageWanted) -> ConflictView {
  (details, revision, range) = database.read(request, state => {
    (disputes_in(state, id, wanted), state.held_edit(id).0, state.range())
  })

  held_edit = revision_routes.view(id, revision, range, database.members())
  ConflictView { conflict: id, held_edit, details: format.Flat(details) }
}

// These are worked out against the latest revision, since later edits may have changed them.
fn disputes_in(state: State, conflict: Int, wanted: PageWanted) -> Disputes {
  unsettled = error.found(state.conflicts.get(conflict))
  (range, versions) = (state.range(), state.held_versions(conflict))
  base = state.held_edit(conflict).1.base
  disputed = versions.disputes(unsettled)
  paths = disputed.keys().filter(path => path >= wanted.from).sorted()

  var disputes = List<Dispute>()
  for path in paths.first_items(wanted.limit) {
    for cell in versions.cells(path, disputed[path]) {
      disputes.push(Dispute {
        line: path,
        models: range.described(cell.models),
        base: cell.base,
        proposed: cell.proposed,
        current: cell.current,
        against: rivals(state, path, base, cell),
      })
    }
  }

  Disputes {
    revision: state.head(),
    unsettled: range.described(unsettled),
    disputes,
    next: paths.get(wanted.limit),
  }
}

// If the held edit removes an assembly, it's also against the edits inside it.
fn rivals(state: State, path: Str, base: Int, cell: Cell) -> List<Int> {
  var found = Set.of(state.revisions_of(path, base, cell.models))
  if not line.is_assembly(cell.proposed) {
    for row in state.lines.all().with_prefix("{path}/") {
      if row.value().revision > base {
        found.extend(state.revisions_of(row.key(), base, cell.models))
      }
    }
  }

  found.keys().sorted()
}
