// The stored data, and the rules that every change to it has to pass.
import json { Json }
import server/saved_state { Tx }
import server/store
import ./changes { Change }
import ./line { Item, Line }
import ./merge { Versions }
import ./models { ModelId, Models }
import ./range { Model, Range }
import ./roles { Role }
import ./tree { Tree }

// An engineer's changes to the tree as they saw it, which was at revision `base`. They were held
// back from the models that are `in_conflict`.
pub data Edit { base: Int, changes: List<Change>, in_conflict: Models }

pub type Side = current | proposed
pub Side is Json

// The lead's decision on a conflict, for the models of its revision.
pub data Settlement is Json { conflict: Int, keep: Side }

pub type Action = edit_made(Edit) | settlement(Settlement) | new_models

// `models` are those that its condition covers. `author` is a member's id.
pub data Revision { author: Text, at: Moment, note: Text, models: Models, action: Action }

// A line that's been removed from every model keeps its row, since older revisions have it.
pub data CurrentLine { line: Line, revision: Int }

// What a line was before a revision changed it, and the models that it was changed in.
pub data EarlierLine { line: Line, changed: Models }

pub data StoredModel { model: Model, added_in: Int }

pub type State {
  pub models: store.Table<Int, StoredModel> = store.Table(),
  pub readonly revisions: store.Table<Int, Revision> = store.Table(),  // numbered from 1
  pub readonly lines: store.Table<Text, CurrentLine> = store.Table(),  // by path
  // by path and revision
  pub readonly history: store.Table<(Text, Int), EarlierLine> = store.Table(),
  // The models that still wait for the lead, by the revision of the edit that was held back.
  pub readonly conflicts: store.Table<Int, Models> = store.Table(),
}

pub State is store.Tables

pub const database = saved_state.Database<State>.new()

// A line counts once for each different item that it holds.
pub const max_lines = 20_000

pub type TreeFull {}

// The number of the latest revision, or 0 before there's one.
pub fn State.head(self) -> Int { @revisions.size() }

pub fn State.range(self) -> Range {
  claim result.models.size == @models.size()

  Range(@models.all().values().map(stored => stored.model))
}

pub fn State.models_added_since(self, revision: Int) -> Models {
  var added = Models.empty()
  for row in @models.all() {
    if row.value().added_in > revision { added.add(row.key()) }
  }

  added
}

// What a line holds in a model, as it's stored now.
pub spec fn State.at(self, path: Str, model: ModelId) -> Item? {
  (try @lines.row(path)).line.at(model)
}

pub spec fn State.holds(self, tree: Tree) -> Bool {
  every path: Text {
    every model: ModelId { @at(path, model) == tree.at(path, model) }
  }
}

pub spec fn State.has_same_parts(self, other: State, model: ModelId) -> Bool {
  every path: Text { @at(path, model) == other.at(path, model) }
}

pub fn State.latest(self) -> Tree {
  claim @holds(result)
  claim if @is_valid() { result.is_nested() }

  var tree = Tree {}
  for row in @lines.all() {
    line = row.value().line
    if not line.variants.is_empty() { tree.lines[row.key()] = line }
  }

  prove @holds(tree)
  prove @held_at(@head(), tree)
  tree
}

// What a line held in a model just after a revision: what the next one to change it found there.
pub spec fn State.at_revision(self, revision: Int, path: Str, model: ModelId) -> Item? {
  decreases @head() - revision
  claim if @is_in_order() and (@lines.row(path)?.revision else revision) <= revision {
    result == @at(path, model)
  }

  if revision >= @head() { return @at(path, model) }
  if @history.row((path, revision + 1)) is some(earlier) { return earlier.line.at(model) }
  @at_revision(revision + 1, path, model)
}

pub spec fn State.held_at(self, revision: Int, tree: Tree) -> Bool {
  every path: Text {
    every model: ModelId { @at_revision(revision, path, model) == tree.at(path, model) }
  }
}

// Whether each line's `revision` is the last one that has it in the history.
pub spec fn State.is_in_order(self) -> Bool {
  (every path: Text {
    if @lines.row(path) is some(current) { current.revision <= @head() }
  })
    and every path: Text {
      every number: Int {
        if @history.row((path, number)) is not none {
          @lines.row(path) is some(current) and number <= current.revision
        }
      }
    }
}

// At every revision, each line sits in an assembly that its model has.
spec fn State.is_nested(self) -> Bool {
  every revision: Int {
    every path: Text {
      every model: ModelId {
        if @at_revision(revision, path, model) is not none and tree.parent(path) is some(assembly) {
          line.is_assembly(@at_revision(revision, assembly, model))
        }
      }
    }
  }
}

// What every change keeps true. A model that's yet to be added has no lines.
pub spec fn State.is_valid(self) -> Bool {
  @is_in_order() and @is_nested() and every path: Text {
    every model: ModelId { model < @models.size() or @at(path, model) is none }
  }
}

pub fn State.line_at(self, path: Str, current: CurrentLine, revision: Int) -> Line {
  claim if @is_in_order() and @lines.row(path) == current {
    every model: ModelId { result.at(model) == @at_revision(revision, path, model) }
  }

  if current.revision <= revision { return current.line }
  later = @history.all().under(path).after((path, revision)).limit(1).to_list()
  (key, earlier) = later.first() else panic("a line's change isn't in its history")
  prove key.0 == path and key.1 > revision
  prove every number in revision + 1..key.1 { @history.row((path, number)) is none }
  prove every model: ModelId {
    if @is_in_order() {
      @at_revision(revision, path, model) == @at_revision(key.1 - 1, path, model)
    }
  } by {
    stays_until(self, path, model, revision, key.1 - 1)
  }

  earlier.line
}

// A line stays as it was until the next revision that has it in the history.
proof fn stays_until(state: State, path: Str, model: ModelId, revision: Int, later: Int) {
  require revision <= later <= state.head()
  require every number in revision + 1..later + 1 { state.history.row((path, number)) is none }
  decreases later - revision
  claim state.at_revision(revision, path, model) == state.at_revision(later, path, model)

  if revision < later { stays_until(state, path, model, revision + 1, later) }
}

pub fn State.tree_at(self, revision: Int) -> Tree {
  claim if @is_in_order() { @held_at(revision, result) }

  var tree = Tree {}
  for row in @lines.all() {
    invariant if @is_in_order() {
      every path: Text {
        every model: ModelId {
          tree.at(path, model)
            == if _rest.rows_left().has(path) { none } else { @at_revision(revision, path, model) }
        }
      }
    }

    line = @line_at(row.key(), row.value(), revision)
    if not line.variants.is_empty() { tree.lines[row.key()] = line }
  }

  tree
}

// The models whose lines aren't what they were at a revision.
pub fn State.changed_since(self, revision: Int) -> Models {
  claim if @is_in_order() {
    every model: ModelId {
      result.has(model)
        == any path: Text { @at(path, model) != @at_revision(revision, path, model) }
    }
  }

  var changed = Models.empty()
  for row in @lines.all() {
    invariant if @is_in_order() {
      every model: ModelId {
        changed.has(model) == any path: Text {
          not _rest.rows_left().has(path)
            and @at(path, model) != @at_revision(revision, path, model)
        }
      }
    }

    current = row.value()
    if current.revision <= revision { continue }
    changed = changed.union(current.line.differences(@line_at(row.key(), current, revision)))
  }

  changed
}

// The three versions to merge for an edit to `models`.
pub fn State.versions(self, base: Int, models: Models, listed: [Change]) -> Versions {
  claim if succeeds { @holds(result.current) }
  claim if succeeds and @is_in_order() { @held_at(base, result.base) }
  claim if succeeds {
    identical(result.proposed, changes.draft(result.base, @range(), models, listed))
  }

  claim if succeeds and @is_valid() { result.proposed.is_nested() and result.current.is_nested() }

  seen = @tree_at(base)
  proposed = changes.draft(seen, @range(), models, listed)
  Versions { base: seen, proposed, current: @latest() }
}

// The versions for an edit that was held back. Its draft is made again from the same base.
pub fn State.held_versions(self, conflict: Int) -> Versions {
  spec asked = @held_edit(conflict)
  claim identical(result, @versions(asked.1.base, asked.0.models, asked.1.changes))
  claim @holds(result.current)
  claim if @is_valid() { result.proposed.is_nested() and result.current.is_nested() }

  (revision, made) = @held_edit(conflict)
  @versions(made.base, revision.models, made.changes) catch _ {
    panic("a saved edit can't be drafted")
  }
}

pub fn State.held_edit(self, conflict: Int) -> (Revision, Edit) {
  revision = @revisions.get(conflict) else panic("a conflict has no revision")
  :edit_made(made) = revision.action else panic("a conflict's revision isn't an edit")
  (revision, made)
}

// The revisions after `base` that changed a line in any of `models`.
pub fn State.revisions_of(self, path: Str, base: Int, models: Models) -> List<Int> {
  var found = List<Int>()
  for row in @history.all().under(path).after((path, base)) {
    if row.value().changed.overlaps(models) { found.push(row.key().1) }
  }

  found
}

// The models that are in any unsettled conflict.
pub fn State.unsettled(self) -> Models {
  claim every model: ModelId { result.has(model) == @is_in_conflict(model) }

  var models = Models.empty()
  numbers = @conflicts.all().keys()
  for at, number in numbers {
    invariant every model: ModelId {
      models.has(model) == any i in 0..at { @is_waiting(numbers[i], model) }
    }

    if @conflicts.get(number) is some(waiting) { models = models.union(waiting) }
  }

  models
}

pub spec fn State.is_waiting(self, conflict: Int, model: ModelId) -> Bool {
  @conflicts.row(conflict) is some(waiting) and waiting.has(model)
}

pub spec fn State.is_in_conflict(self, model: ModelId) -> Bool {
  any conflict: Int { @is_waiting(conflict, model) }
}

// The unsettled conflicts that a model is in.
pub fn State.conflicts_of(self, model: ModelId) -> List<Int> {
  claim result.is_empty() == not @is_in_conflict(model)

  @conflicts.all()
    .keys()
    .filter(number => @conflicts.get(number) is some(waiting) and waiting.has(model))
}

// Saves `next` as a new revision, and returns the models whose lines that changed. `next` has to
// come from the latest tree, which keeps an empty line in the place of one that it removes.
pub fn State.commit(edit self, take revision: Revision, next: Tree) -> Models {
  proved require every path: Text {
    every model: ModelId { next.lines.has(path) or @at(path, model) is none }
  }

  claim if succeeds {
    @holds(next) and @head() == (old self).head() + 1 and @revisions.row(@head()) == old revision
  }

  claim if succeeds and (old self).is_valid() and next.is_nested() { @is_nested() }

  // The past stays as it was.
  claim if succeeds and (old self).is_in_order() {
    @is_in_order() and every earlier: Int {
      every path: Text {
        every model: ModelId {
          earlier >= @head()
            or @at_revision(earlier, path, model) == (old self).at_revision(earlier, path, model)
        }
      }
    }
  }

  claim if succeeds {
    every conflict: Int {
      every model: ModelId {
        @is_waiting(conflict, model) == match (old revision).action {
          :edit_made(made) => (old self).is_waiting(conflict, model)
            or (conflict == @head() and made.in_conflict.has(model))
          :settlement(settled) => (old self).is_waiting(conflict, model)
            and not (conflict == settled.conflict and (old revision).models.has(model))
          :new_models => (old self).is_waiting(conflict, model)
        }
      }
    }
  }

  claim if succeeds {
    every model: ModelId {
      result.has(model) == any path: Text { @at(path, model) != (old self).at(path, model) }
    }
  }

  if next.lines.map((_, line) => line.variants.size).sum() > max_lines { fail TreeFull {} }

  number = @head() + 1
  changed = @save_lines(number, next)
  match revision.action {
    :edit_made(made) => if not made.in_conflict.is_empty() {
      @conflicts.insert(number, made.in_conflict)
    }
    :settlement(settled) => {
      waiting = @conflicts.get(settled.conflict) else panic("only an open conflict is settled")
      rest = waiting.without(revision.models)
      if rest.is_empty() {
        @conflicts.remove(settled.conflict)
      } else {
        @conflicts.put(settled.conflict, rest)
      }
    }
    :new_models => {}
  }

  @revisions.insert(number, revision)
  prove @has_filed(old self, number) and @head() == number
  prove every earlier: Int {
    every path: Text {
      every model: ModelId {
        if (old self).is_in_order() and earlier < number {
          @at_revision(earlier, path, model) == (old self).at_revision(earlier, path, model)
        }
      }
    }
  } by {
    past_is_kept(old self, self, earlier, path, model)
  }

  changed
}

// Whether each line that differs from `before` has what it held then in the history, under
// `number`, and the history is otherwise the same.
spec fn State.has_filed(self, before: State, number: Int) -> Bool {
  (every path: Text {
    every other: Int {
      other == number or @history.row((path, other)) == before.history.row((path, other))
    }
  })
    and every path: Text {
      (@lines.row(path) == before.lines.row(path)
          and @history.row((path, number)) == before.history.row((path, number)))
        or (@lines.row(path)?.revision == number
          and @history.row((path, number)) is some(earlier)
          and every model: ModelId { earlier.line.at(model) == before.at(path, model) })
    }
}

proof fn past_is_kept(before: State, after: State, revision: Int, path: Str, model: ModelId) {
  require before.is_in_order(),
    after.head() == before.head() + 1,
    after.has_filed(before, after.head())
  require revision <= before.head()
  decreases before.head() - revision
  claim after.at_revision(revision, path, model) == before.at_revision(revision, path, model)

  if revision < before.head() { past_is_kept(before, after, revision + 1, path, model) }
}

fn State.save_lines(edit self, number: Int, next: Tree) -> Models {
  proved require every path: Text {
    every model: ModelId { next.lines.has(path) or @at(path, model) is none }
  }

  claim @holds(next)
  claim every model: ModelId {
    result.has(model) == any path: Text { next.at(path, model) != (old self).at(path, model) }
  }

  claim @has_filed(old self, number)

  spec entries = next.lines.entry_list()
  spec var done = 0
  var all_changed = Models.empty()
  for path, line in next.lines {
    invariant every other: Text {
      every model: ModelId {
        @at(other, model)
          == if any i in 0..done { entries[i].key == other } {
            next.at(other, model)
          } else {
            (old self).at(other, model)
          }
      }
    }

    invariant every model: ModelId {
      all_changed.has(model) == any i in 0..done {
        next.at(entries[i].key, model) != (old self).at(entries[i].key, model)
      }
    }

    invariant @has_filed(old self, number)
    invariant every i in done..entries.size {
      @lines.row(entries[i].key) == (old self).lines.row(entries[i].key)
    }

    spec done += 1
    earlier = @lines.get(path)?.line else Line.empty()
    changed = line.differences(earlier)
    if changed.is_empty() { continue }
    @history.insert((path, number), EarlierLine { line: earlier, changed })
    @lines.put(path, CurrentLine { line, revision: number })
    all_changed = all_changed.union(changed)
  }

  all_changed
}

fn changed_models(was: CurrentLine?, now: CurrentLine?) -> Models {
  claim every model: ModelId {
    result.has(model) == (was?.line.at(model) != now?.line.at(model))
  }

  (was?.line else Line.empty()).differences(now?.line else Line.empty())
}

pub proof fn new_state_is_valid() { claim State {}.is_valid() }

pub State is saved_state.Stored {
  keeps_members = true

  fn rules(before: State, after: State, edit tx: Tx) {
    if not tx.skips_proof {
      proved require if before.is_valid() { after.is_valid() }
    }

    // A new table won't compile until it's listed here.
    State { models, revisions, lines, history, conflicts } = after
    new_revision = if after.head() > before.head() {
      revisions.get(before.head() + 1)
    } else {
      none
    }

    covered = new_revision?.models else Models.empty()
    within_condition =
      lines.all_changes(before.lines, (_, was, now) => changed_models(was, now).is_within(covered))

    kept_within_condition =
      tx.keeps_rule("an edit never changes a model outside its condition", within_condition)
    proved require kept_within_condition

    held = if new_revision?.action is some(:edit_made(made)) {
      made.in_conflict
    } else {
      Models.empty()
    }

    held_waits = held.is_empty()
      or (held.is_within(conflicts.get(before.head() + 1) else Models.empty())
        and lines.all_changes(
          before.lines,
          (_, was, now) => not changed_models(was, now).overlaps(held),
        ))

    kept_held_waits =
      tx.keeps_rule("a model that an edit is held back from waits, with none of it", held_waits)
    proved require kept_held_waits

    only_held_wait = conflicts.all_changes(before.conflicts, (number, was, now) => {
      added = (now else Models.empty()).without(was else Models.empty())
      added.is_empty()
        or (number == before.head() + 1 and added.is_within(held.intersection(covered)))
    })

    kept_only_held_wait = tx.keeps_rule(
      "a model waits only for an edit that covers it and was held back",
      only_held_wait,
    )
    proved require kept_only_held_wait

    stays_open = conflicts.all_changes(before.conflicts, (number, was, now) => {
      waiting = was else return true
      new_revision?.action is some(:settlement(settled))
        and settled.conflict == number
        and waiting.without(covered).is_within(now else Models.empty())
    })

    kept_stays_open = tx.keeps_rule("a conflict stays until it's settled", stays_open)
    proved require kept_stays_open

    past_is_fixed = models.all_old_rows(before.models, _ => false)
      and revisions.all_old_rows(before.revisions, _ => false)
      and history.all_old_rows(before.history, _ => false)

    kept_past_is_fixed = tx.keeps_rule("models and past revisions never change", past_is_fixed)
    proved require kept_past_is_fixed

    by_engineer = tx.role >= Role.engineer.rank
    tx.guard_rule("only an engineer makes a revision", by_engineer or after.head() == before.head())

    by_lead = tx.role >= Role.lead.rank
    settles = new_revision?.action is some(:settlement(_))
    tx.guard_rule("only a lead settles a conflict", by_lead or not settles)
    tx.guard_rule("only a lead adds models", by_lead or models.size() == before.models.size())
  }
}
