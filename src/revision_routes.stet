// The routes that show who changed the list, and how.
import error
import server/http { Request }
import server/verbs { Verbs }
import ./replies { RevisionView }
import ./roles { Engineer }
import ./state { database }

pub fn add_routes(edit router: http.Router<Text>) {
  router.read("GET /revisions/:id", show_revision)
}

fn show_revision(_: Engineer, request: Request, id: Int) -> RevisionView {
  (revision, range) =
    database.read(request, state => (error.found(state.revisions.get(id)), state.range()))
  replies.revision_view(id, revision, range, database.members())
}
