// The stored tables, and how a revision is saved in them. The list's past is in history.stet, and
// the rules on every change are in rules.stet. Conflicts and releases each have a part too.
part conflicts, history, releases, rules

import json { Json }
import server/saved_state { Tx }
import server/store
import ./changes { Change }
import ./line { Item, Line }
import ./merge { Versions }
import ./missed
import ./models { ModelId, Models }
import ./range { Model, Range }
import ./roles { Role }
import ./tree { Tree }

// An engineer's changes to the tree as they saw it, which was at revision `base`. They were held
// back from the models that are `in_conflict`.
pub data Edit { base: Int, changes: List<Change>, in_conflict: Models }

pub type Side = current | proposed
pub Side is Json

// The lead's decision on a conflict, for the models of its revision. `despite` is as the lead sent
// it, and names the edits that they know the held one has missed.
pub data Settlement is Json { conflict: Int, keep: Side, despite: List<Int> = [] }

pub type Action = edit_made(Edit) | settlement(Settlement) | new_models

// `models` are those that its condition covers. `author` is a member's id.
pub data Revision { author: Text, at: Moment, note: Text, models: Models, action: Action }

// A line that's been removed from every model keeps its row, since older revisions have it.
pub data CurrentLine { line: Line, revision: Int }

// What a line was before a revision changed it, and the models that it was changed in.
pub data EarlierLine { line: Line, changed: Models }

pub data StoredModel { model: Model, added_in: Int }

// Fixes these models' parts as they were at `revision`. The history has those, so none are copied.
pub data Release { author: Text, at: Moment, note: Text, models: Models, revision: Int }

// The lead's taking back of a release. `last_release` was the latest one just before.
pub data Withdrawal { author: Text, at: Moment, note: Text, last_release: Int }

pub type State {
  pub models: store.Table<Int, StoredModel> = store.Table(),
  pub readonly revisions: store.Table<Int, Revision> = store.Table(),  // numbered from 1
  pub readonly lines: store.Table<Text, CurrentLine> = store.Table(),  // by path
  // by path and revision
  pub readonly history: store.Table<(Text, Int), EarlierLine> = store.Table(),
  // The models that still wait for the lead, by the revision of the edit that was held back.
  pub readonly conflicts: store.Table<Int, Models> = store.Table(),
  pub releases: store.Table<Int, Release> = store.Table(),        // numbered from 1
  pub withdrawals: store.Table<Int, Withdrawal> = store.Table(),  // by release
}

pub State is store.Tables

pub const database = saved_state.Database<State>.new()

// A line counts once for each different item that it holds.
pub const max_lines = 20_000

pub type TreeFull {}

pub fn is_too_long(list: Tree) -> Bool {
  list.lines.map((_, line) => line.variants.size).sum() > max_lines
}

// The number of the latest revision, or 0 before there's one.
pub fn State.head(self) -> Int { @revisions.size() }

pub fn State.range(self) -> Range {
  claim result.models.size == @models.size()

  Range(@models.all().values().map(stored => stored.model))
}

pub fn State.models_added_since(self, revision: Int) -> Models {
  var added = Models.empty()
  for row in @models.all() {
    if row.value().added_in > revision { added.add(row.key()) }
  }

  added
}

// What a line holds in a model, as it's stored now.
pub spec fn State.at(self, path: Str, model: ModelId) -> Item? {
  (try @lines.row(path)).line.at(model)
}

pub spec fn State.holds(self, tree: Tree) -> Bool {
  every path: Text {
    every model: ModelId { @at(path, model) == tree.at(path, model) }
  }
}

pub spec fn State.has_same_parts(self, other: State, model: ModelId) -> Bool {
  every path: Text { @at(path, model) == other.at(path, model) }
}

pub fn State.latest(self) -> Tree {
  claim @holds(result)
  claim if @is_valid() { result.is_nested() }

  var tree = Tree {}
  for row in @lines.all() {
    line = row.value().line
    if not line.variants.is_empty() { tree.lines[row.key()] = line }
  }

  prove @holds(tree)
  prove @held_at(@head(), tree)
  tree
}

// The models whose lines aren't those in `tree`, which has no line that was never stored.
pub fn State.differing_from(self, tree: Tree) -> Models {
  proved require every path: Text { @lines.row(path) is not none or not tree.lines.has(path) }
  claim every model: ModelId {
    result.has(model) == any path: Text { @at(path, model) != tree.at(path, model) }
  }

  var differing = Models.empty()
  for row in @lines.all() {
    invariant every model: ModelId {
      differing.has(model) == any path: Text {
        not _rest.rows_left().has(path) and @at(path, model) != tree.at(path, model)
      }
    }

    differing = differing.union(row.value().line.differences(tree.line(row.key())))
  }

  differing
}

// The three versions to merge for an edit to `models`.
pub fn State.versions(self, base: Int, models: Models, listed: [Change]) -> Versions {
  claim if succeeds { @holds(result.current) }
  claim if succeeds and @is_in_order() { @held_at(base, result.base) }
  claim if succeeds {
    identical(result.proposed, changes.draft(result.base, @range(), models, listed))
  }

  claim if succeeds and @is_valid() { result.proposed.is_nested() and result.current.is_nested() }

  seen = @tree_at(base)
  proposed = changes.draft(seen, @range(), models, listed)
  Versions { base: seen, proposed, current: @latest() }
}

// Saves `next` as a new revision, and returns the models whose lines that changed. `next` has to
// come from the latest tree, which keeps an empty line in the place of one that it removes.
pub fn State.commit(edit self, take revision: Revision, next: Tree) -> Models {
  proved require every path: Text {
    every model: ModelId { next.lines.has(path) or @at(path, model) is none }
  }

  // No route accepts a held edit unless the lead has named each edit that it missed.
  proved require if revision.action is :settlement(settled) and settled.keep is :proposed {
    missed.are_named(self, settled.conflict, revision.models, settled.despite)
  }

  claim if succeeds {
    @holds(next) and @head() == (old self).head() + 1 and @revisions.row(@head()) == old revision
  }

  claim if succeeds and (old self).is_valid() and next.is_nested() { @is_nested() }

  // The past stays as it was.
  claim if succeeds { @keeps_rows_of(old self) }
  claim if succeeds and (old self).is_in_order() {
    @is_in_order() and every earlier: Int {
      every path: Text {
        every model: ModelId {
          earlier >= @head()
            or @at_revision(earlier, path, model) == (old self).at_revision(earlier, path, model)
        }
      }
    }
  }

  claim if succeeds {
    every conflict: Int {
      every model: ModelId {
        @is_waiting(conflict, model) == match (old revision).action {
          :edit_made(made) => (old self).is_waiting(conflict, model)
            or (conflict == @head() and made.in_conflict.has(model))
          :settlement(settled) => (old self).is_waiting(conflict, model)
            and not (conflict == settled.conflict and (old revision).models.has(model))
          :new_models => (old self).is_waiting(conflict, model)
        }
      }
    }
  }

  claim if succeeds {
    every model: ModelId {
      result.has(model) == any path: Text { @at(path, model) != (old self).at(path, model) }
    }
  }

  if is_too_long(next) { fail TreeFull {} }

  number = @head() + 1
  changed = @save_lines(number, next)
  match revision.action {
    :edit_made(made) => if not made.in_conflict.is_empty() {
      @conflicts.insert(number, made.in_conflict)
    }
    :settlement(settled) => {
      waiting = @conflicts.get(settled.conflict) else panic("only an open conflict is settled")
      rest = waiting.without(revision.models)
      if rest.is_empty() {
        @conflicts.remove(settled.conflict)
      } else {
        @conflicts.put(settled.conflict, rest)
      }
    }
    :new_models => {}
  }

  @revisions.insert(number, revision)
  prove @has_filed(old self, number) and @head() == number
  prove every earlier: Int {
    every path: Text {
      every model: ModelId {
        if (old self).is_in_order() and earlier < number {
          @at_revision(earlier, path, model) == (old self).at_revision(earlier, path, model)
        }
      }
    }
  } by {
    past_is_kept(old self, self, earlier, path, model)
  }

  changed
}
