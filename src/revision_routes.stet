// The routes that show who changed the list, and how.
import error
import json { Json }
import server/http { Request }
import server/members { Members }
import server/verbs { Verbs }
import ./changes { Change }
import ./range { Described, Range }
import ./roles { Engineer }
import ./state { database, Revision, Settlement }

pub fn add_routes(edit router: http.Router<Text>) {
  router.read("GET /revisions/:id", show_revision)
}

pub data EditView { base: Int, changes: List<Change>, in_conflict: Described }

pub type ActionView = edit_made(EditView) | settlement(Settlement) | new_models

pub ActionView is Json {
  tag = :member("type")
  edit_made as "edit"
}

pub data RevisionView is Json {
  revision: Int,
  author: Text,
  at: Moment,
  note: Text,
  models: Described,
  action: ActionView,
}

pub fn view(number: Int, revision: Revision, range: Range, people: Members) -> RevisionView {
  author = people.get(revision.author) else panic("members are never removed")
  action: ActionView = match revision.action {
    :edit_made(made) => :edit_made(EditView {
      base: made.base,
      changes: made.changes,
      in_conflict: range.described(made.in_conflict),
    })
    :settlement(settled) => :settlement(settled)
    :new_models => :new_models
  }

  RevisionView {
    revision: number,
    author: author.name,
    at: revision.at,
    note: revision.note,
    models: range.described(revision.models),
    action,
  }
}

fn show_revision(_: Engineer, request: Request, id: Int) -> RevisionView {
  (revision, range) =
    database.read(request, state => (error.found(state.revisions.get(id)), state.range()))
  view(id, revision, range, database.members())
}
