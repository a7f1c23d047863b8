// The pieces of a reply that several routes share. Refusals are in refusals.stet.
import big { Nat }
import json { Json }
import server/members { Members }
import ./changes { Change }
import ./range { Described, Range }
import ./state { Revision, Settlement }
import ./totals

// The quantity is text, because many JSON readers would round a number that's long.
pub data Total is Json { part: Text, quantity: Text }

pub fn totals_in_order(found: Map<Text, Nat>) -> List<Total> {
  var parts = found.map((part, total) => Total { part, quantity: totals.text(total) })
  parts.sort_by(total => total.part[..])
  parts
}

pub fn author_name(author: Str, people: Members) -> Text {
  people.get(author)?.name else panic("members are never removed")
}

pub data EditView { base: Int, changes: List<Change>, in_conflict: Described }

pub type ActionView = edit_made(EditView) | settlement(Settlement) | new_models

pub ActionView is Json {
  tag = :member("type")
  edit_made as "edit"
}

pub data RevisionView is Json {
  revision: Int,
  author: Text,
  at: Moment,
  note: Text,
  models: Described,
  action: ActionView,
}

pub fn revision_view(
  number: Int,
  revision: Revision,
  range: Range,
  people: Members,
) -> RevisionView {
  action: ActionView = match revision.action {
    :edit_made(made) => :edit_made(EditView {
      base: made.base,
      changes: made.changes,
      in_conflict: range.described(made.in_conflict),
    })
    :settlement(settled) => :settlement(settled)
    :new_models => :new_models
  }

  RevisionView {
    revision: number,
    author: author_name(revision.author, people),
    at: revision.at,
    note: revision.note,
    models: range.described(revision.models),
    action,
  }
}
