// The routes by which the lead makes and withdraws releases, and buyers see them.
import error
import json { Json }
import server/http { Created, Reply, Request, Response }
import server/members { Members }
import server/saved_state { Tx }
import server/verbs { Verbs }
import ./inputs { Note, PageWanted, slow_write_limits }
import ./models { ModelId, Models }
import ./range { Condition, Described, Range }
import ./refusals
import ./replies { author_name }
import ./roles { Buyer, Lead }
import ./state { database, Release, State, Withdrawal }

pub fn add_routes(edit router: http.Router<Text>) {
  router.read("GET /releases", list_releases)
  router.read("GET /releases/:id", show_release)
  router.with(slow_write_limits, group => group.write("POST /releases", make_release))
  router.write("POST /releases/:id/withdrawal", withdraw_release)
}

data WithdrawalView is Json { author: Text, at: Moment, note: Text }

data ReleaseView is Json {
  release: Int,
  revision: Int,
  models: Described,
  author: Text,
  at: Moment,
  note: Text,
  withdrawn: WithdrawalView?,
}

fn view(
  number: Int,
  release: Release,
  withdrawal: Withdrawal?,
  range: Range,
  people: Members,
) -> ReleaseView {
  ReleaseView {
    release: number,
    revision: release.revision,
    models: range.described(release.models),
    author: author_name(release.author, people),
    at: release.at,
    note: release.note,
    withdrawn: withdrawal.map(made => WithdrawalView {
      author: author_name(made.author, people),
      at: made.at,
      note: made.note,
    }),
  }
}

fn show_release(_: Buyer, request: Request, id: Int) -> ReleaseView {
  (release, withdrawal, range) = database.read(request, state => {
    (error.found(state.releases.get(id)), state.withdrawals.get(id), state.range())
  })

  view(id, release, withdrawal, range, database.members())
}

data ReleasePage is Json { releases: List<ReleaseView>, next: Text? }

fn list_releases(_: Buyer, request: Request, wanted: PageWanted) -> ReleasePage {
  (page, range) = database.read(request, state => {
    listed = state.releases.all().page(wanted.from, wanted.limit, (number, release) => {
      (number, release, state.withdrawals.get(number))
    })

    (listed, state.range())
  })

  // The members are read last, so that they include every author.
  people = database.members()
  releases = request.compute(() => {
    page.items.map(
      ((number, release, withdrawal)) => view(number, release, withdrawal, range, people)
    )
  })

  ReleasePage { releases, next: page.next }
}

// `base` is the revision at which the lead read the list.
data NewRelease is Json { base: Int, when: Condition, note: Note = "" }

fn make_release(lead: Lead, request: Request, new: NewRelease) -> Response {
  database.write(request, lead.caller, (state, tx) => {
    release = save_release(edit state, tx, new)
    Created(view(state.last_release(), release, none, state.range(), tx.members)).respond()
  })
}

fn save_release(edit state: State, tx: Tx, new: NewRelease) -> Release {
  spec before = old state
  claim if succeeds and before.is_valid() { state.is_valid() }

  // It takes the next number, and fixes the condition's models as they are now.
  claim if succeeds {
    state.releases.row(before.last_release() + 1) == result
      and result.revision == before.head()
      and every model: ModelId {
        result.models.has(model) == before.range().covers(new.when, model)
      }
  }

  // No revision is made, and no line or conflict changes.
  claim identical(state.revisions, before.revisions)
    and identical(state.lines, before.lines)
    and identical(state.conflicts, before.conflicts)

  // Each model has the lines that the lead read, has a part to total, and is in no conflict.
  claim if succeeds {
    every model: ModelId {
      if result.models.has(model) {
        not before.is_in_conflict(model)
          and any path: Text { before.at(path, model) is some(:part(_)) }
      }
    }
  }

  claim if succeeds and before.is_in_order() {
    every path: Text {
      every model: ModelId {
        if result.models.has(model) {
          before.at(path, model) == before.at_revision(new.base, path, model)
        }
      }
    }
  }

  refusals.check_revision(state, new.base)
  range = state.range()
  models = refusals.select(range, new.when)
  if models.is_empty() {
    fail error.new(422, "the release covers no model", code: "no_models")
  }

  // Otherwise the lead could release an edit that they've never seen.
  stale = models.intersection(state.changed_since(new.base))
  refusals.check_none(range, stale, "has changed since the release's base", "stale")
  unsettled = models.intersection(state.unsettled())
  refusals.check_none(range, unsettled, "waits for a conflict to be settled", "unsettled")
  empty = models.without(state.latest().with_parts())
  refusals.check_none(range, empty, "has no parts to total", "empty")

  release = Release {
    author: tx.user_id,
    at: tx.now,
    note: new.note,
    models,
    revision: state.head(),
  }

  state.releases.insert(state.last_release() + 1, release)
  release
}

data NewWithdrawal is Json { note: Note = "" }

fn withdraw_release(
  lead: Lead,
  request: Request,
  id: Int,
  body: http.Body,
  new: http.Later<NewWithdrawal>,
) -> Response {
  // The note is all that there is to send, so the body may be left out with it.
  note = if body.bytes.is_empty() { "" } else { new.read().note }
  database.write(request, lead.caller, (state, tx) => {
    release = error.found(state.releases.get(id))
    withdrawal = save_withdrawal(edit state, tx, id, note)
    Reply.respond(view(id, release, withdrawal, state.range(), tx.members))
  })
}

fn save_withdrawal(edit state: State, tx: Tx, release: Int, note: Str) -> Withdrawal {
  spec before = old state

  // Neither an edit nor a conflict stands in its way, and it changes no model's lines or releases.
  claim succeeds
    == (before.withdrawals.row(release) is none and not before.is_empty_release(release))
  claim if succeeds {
    state.has_just_withdrawn(before, release) and state.withdrawals.row(release) == result
  }

  if state.withdrawals.has(release) {
    fail error.conflict("release {release} is already withdrawn", code: "withdrawn")
  }

  if state.is_empty_release(release) {
    fail error.new(422, "release {release} covers no model", code: "no_models")
  }

  withdrawal = Withdrawal {
    author: tx.user_id,
    at: tx.now,
    note,
    last_release: state.last_release(),
  }

  // The later release's number stands for parts from before the withdrawal, so plans need a new
  // one.
  if state.last_standing() > release {
    state.releases.insert(state.last_release() + 1, Release {
      author: tx.user_id,
      at: tx.now,
      note,
      models: Models.empty(),
      revision: state.head(),
    })
  }

  state.withdrawals.insert(release, withdrawal)
  withdrawal
}
