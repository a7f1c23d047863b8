// Compares `late.find`, which leaves out lines, with saving the edit on the whole list just before
// each settlement, and asking what the lead would have been told.
import random { Rng }
import tasks
import /test/helpers/bodies { add_assembly, add_part, remove_line, replace_part, set_quantity }
import ./changes { Change }
import ./late { find, Pending }
import ./missed
import ./models { Models }
import ./plain
import ./samples { parsed }
import ./states { accept, save }

const parts: [Str] = ["P", "Q", "R"]

// Of the four models, only the first two are edited, so that edits often meet.
fn some_models(edit rng: Rng) -> Models {
  if rng.below(3) > 0 { Models.of([0, 1]) } else { Models.of([rng.below(2)]) }
}

fn some_change(edit rng: Rng) -> Text {
  (path, quantity) = (plain.paths[rng.below(plain.paths.size)], 1 + rng.below(3))
  (part, by) = (parts[rng.below(3)], parts[rng.below(3)])
  match rng.below(8) {
    0 => add_assembly(path, quantity)
    1..=2 => add_part(path, part, quantity)
    3 => set_quantity(path, quantity)
    4 => replace_part(part, by)
    5 => replace_part(part, by, path)
    else => remove_line(path)
  }
}

// Changes that can be made at `base`.
fn some_changes(edit rng: Rng, state: State, base: Int, models: Models) -> List<Change> {
  var (drafted, listed) = (state.tree_at(base), List<Change>())
  (range, count) = (state.range(), 1 + rng.below(3))
  while listed.size < count {
    change = parsed([some_change(edit rng)])[0]
    drafted = changes.draft(drafted, range, models, [change]) catch _ { continue }
    listed.push(change)
  }

  listed
}

fn full_list() -> State {
  var state = states.with_models(samples.four_models().models)
  lines = [
    add_assembly("a", 1),
    add_assembly("a/a", 1),
    add_part("a/a/a", "P", 1),
    add_part("a/a/b", "Q", 1),
    add_part("a/b", "R", 1),
    add_part("ab", "P", 1),
  ]

  save(edit state, 0, Models.of([0, 1]), parsed(lines))
  state
}

// A settlement that kept `proposed`, and the state just before it.
data Kept { before: State, conflict: Int, models: Models }

fn Kept.would_miss(self, base: Int, models: Models, listed: [Change]) -> Models {
  if not (@conflict <= base <= @before.head()) { return Models.empty() }
  var state = copy @before
  save(edit state, base, models, listed)
  found = missed.edits(state, @conflict, state.held_versions(@conflict), @models)
  found.first_where(one => one.revision == state.head())?.models else Models.empty()
}

// Holds some edits and accepts them all, and then tries edits that were drafted in between.
fn try_late_edits(edit rng: Rng) {
  var state = full_list(), kept = List<Kept>()
  for _ in 0..2 + rng.below(4) {
    (base, models) = (1 + rng.below(state.head()), some_models(edit rng))
    save(edit state, base, models, some_changes(edit rng, state, base, models))
  }

  while state.conflicts.all().keys().first() is some(conflict) {
    waiting = state.conflicts.get(conflict) else panic("it's listed")
    models = waiting.intersection(some_models(edit rng))
    if models.is_empty() { continue }
    kept.push(Kept { before: copy state, conflict, models })
    accept(edit state, conflict, models)
  }

  first = kept.first()?.conflict else return
  for _ in 0..40 {
    (base, models) = (first + rng.below(state.head() - first), some_models(edit rng))
    listed = some_changes(edit rng, state, base, models)
    var expected = Models.empty()
    for one in kept {
      expected = expected.union(one.would_miss(base, models, listed))
    }

    versions = state.versions(base, models, listed)
    found = find(state, Pending { base, models, changes: listed, versions })
    expect found.is_within(expected) and found.is_empty() == expected.is_empty()
  }
}

test "an edit is late just when it would have been missed on the whole list" (seed: u64) {
  set_time_limit(120s)
  var rng = random.new(seed)
  for _ in 0..20 { try_late_edits(edit rng) }
}

// A test counts CPU time in calls and loop passes. The limit is enough to read the list a few times
// over, but not once for each conflict.
test "a late edit takes little work to try, however many conflicts have been settled" {
  set_time_limit(120s)
  var state = full_list()
  both = Models.of([0, 1])
  save(edit state, 1, both, parsed(List.filled_by(1_000, i => add_part("a/{i}", "M4", 1))))
  save(edit state, 2, both, parsed([replace_part("M4", "M5")]))
  for i in 0..40 {
    save(edit state, 2, both, parsed([replace_part("M4", "X", "a/{i}")]))
  }

  base = state.head()
  for conflict in 4..=base { accept(edit state, conflict, both) }
  listed = parsed([each(set_quantity("a/999", 2), replace_part("M5", "M6"), remove_line("a"))])
  versions = state.versions(base, both, listed)
  expect tasks.isolated(
    limits: tasks.Limits { cpu: :total(150ms) },
    () => find(state, Pending { base, models: both, changes: listed, versions }).is_empty(),
  )
}
