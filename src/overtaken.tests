// Compares `find`, which leaves out lines, with saving the edit on the whole list just before each
// settlement, and asking what the lead would have been told.
import json
import random { Rng }
import tasks
import ./plain
import ./samples
import ./state { Action, Edit, empty_state, Revision, Settlement, StoredModel }

const parts: [Str] = ["P", "Q", "R"]

// Of the four models, only the first two are edited, so that edits often meet.
fn some_models(edit rng: Rng) -> Models {
  if rng.below(3) > 0 { Models.of([0, 1]) } else { Models.of([rng.below(2)]) }
}

// The fields are in JSON, with ' for ".
fn change_of(fields: Str) -> Change { json.decode_strict<Change>("\{{fields}}".replace("'", `"`)) }

fn some_change(edit rng: Rng) -> Change {
  (path, quantity) = (plain.paths[rng.below(plain.paths.size)], 1 + rng.below(3))
  (part, by) = (parts[rng.below(3)], parts[rng.below(3)])
  fields = match rng.below(8) {
    0 => "'op':'add_assembly','line':'{path}','quantity':{quantity}"
    1..=2 => "'op':'add_part','line':'{path}','part':'{part}','quantity':{quantity}"
    3 => "'op':'set_quantity','line':'{path}','quantity':{quantity}"
    4 => "'op':'replace','part':'{part}','by':'{by}'"
    5 => "'op':'replace','part':'{part}','by':'{by}','line':'{path}'"
    else => "'op':'remove','line':'{path}'"
  }

  change_of(fields)
}

// Changes that can be made at `base`.
fn some_changes(edit rng: Rng, state: State, base: Int, models: Models) -> List<Change> {
  var (drafted, listed) = (state.tree_at(base), List<Change>())
  (range, count) = (state.range(), 1 + rng.below(3))
  while listed.size < count {
    change = some_change(edit rng)
    drafted = changes.draft(drafted, range, models, [change]) catch _ { continue }
    listed.push(change)
  }

  listed
}

fn commit(edit state: State, models: Models, action: Action, next: tree.Tree) {
  revision = Revision { author: "ann", at: Moment.epoch(), note: "", models, action }
  _ = state.commit(revision, next)
}

fn save(edit state: State, base: Int, models: Models, listed: [Change]) {
  merged = state.versions(base, models, listed).merge(models)
  made = Edit { base, changes: listed, in_conflict: merged.in_conflict }
  commit(edit state, models, :edit_made(made), merged.tree)
}

fn accept(edit state: State, conflict: Int, models: Models) {
  action = Action.settlement(Settlement { conflict, keep: :proposed })
  commit(edit state, models, action, state.held_versions(conflict).overrule(models))
}

fn full_list() -> State {
  var state = empty_state()
  for id, model in samples.four_models().models {
    state.models.insert(id, StoredModel { model, added_in: 0 })
  }

  save(
    edit state,
    0,
    Models.of([0, 1]),
    [
      `{"op":"add_assembly","line":"a","quantity":1}`,
      `{"op":"add_assembly","line":"a/a","quantity":1}`,
      `{"op":"add_part","line":"a/a/a","part":"P","quantity":1}`,
      `{"op":"add_part","line":"a/a/b","part":"Q","quantity":1}`,
      `{"op":"add_part","line":"a/b","part":"R","quantity":1}`,
      `{"op":"add_part","line":"ab","part":"P","quantity":1}`,
    ][..].map(change => json.decode_strict<Change>(change)),
  )
  state
}

// A settlement that kept `proposed`, and the state just before it.
data Kept { before: State, conflict: Int, models: Models }

fn Kept.would_miss(self, base: Int, models: Models, listed: [Change]) -> Models {
  if not (@conflict <= base <= @before.head()) { return Models.empty() }
  var state = copy @before
  save(edit state, base, models, listed)
  found = missed.edits(state, @conflict, state.held_versions(@conflict), @models)
  found.first_where(one => one.revision == state.head())?.models else Models.empty()
}

// Holds some edits and accepts them all, and then tries edits that were drafted in between.
fn try_late_edits(edit rng: Rng) {
  var state = full_list(), kept = List<Kept>()
  for _ in 0..2 + rng.below(4) {
    (base, models) = (1 + rng.below(state.head()), some_models(edit rng))
    save(edit state, base, models, some_changes(edit rng, state, base, models))
  }

  while state.conflicts.all().keys().first() is some(conflict) {
    waiting = state.conflicts.get(conflict) else panic("it's listed")
    models = waiting.intersection(some_models(edit rng))
    if models.is_empty() { continue }
    kept.push(Kept { before: copy state, conflict, models })
    accept(edit state, conflict, models)
  }

  first = kept.first()?.conflict else return
  for _ in 0..40 {
    (base, models) = (first + rng.below(state.head() - first), some_models(edit rng))
    listed = some_changes(edit rng, state, base, models)
    var expected = Models.empty()
    for one in kept {
      expected = expected.union(one.would_miss(base, models, listed))
    }

    versions = state.versions(base, models, listed)
    found = find(state, Pending { base, models, changes: listed, versions })
    expect found.is_within(expected) and found.is_empty() == expected.is_empty()
  }
}

test "an edit is overtaken just when it would have been missed on the whole list" (seed: u64) {
  set_time_limit(120s)
  var rng = random.new(seed)
  for _ in 0..20 { try_late_edits(edit rng) }
}

// A test counts CPU time in calls and loop passes. The limit is enough to read the list a few times
// over, but not once for each conflict.
test "a late edit takes little work to try, however many conflicts have been settled" {
  set_time_limit(120s)
  var state = full_list()
  both = Models.of([0, 1])
  screws =
    List.filled_by(1_000, i => change_of("'op':'add_part','line':'a/{i}','part':'M4','quantity':1"))
  save(edit state, 1, both, screws)
  save(edit state, 2, both, [change_of("'op':'replace','part':'M4','by':'M5'")])
  for i in 0..40 {
    save(edit state, 2, both, [change_of("'op':'replace','part':'M4','by':'X','line':'a/{i}'")])
  }

  base = state.head()
  for conflict in 4..=base { accept(edit state, conflict, both) }
  listed = [
    change_of(
      each(
        "'op':'set_quantity','line':'a/999','quantity':2",
        "'op':'replace','part':'M5','by':'M6'",
        "'op':'remove','line':'a'",
      )
    ),
  ]

  versions = state.versions(base, both, listed)
  expect tasks.isolated(
    limits: tasks.Limits { cpu: :total(150ms) },
    () => find(state, Pending { base, models: both, changes: listed, versions }).is_empty(),
  )
}
