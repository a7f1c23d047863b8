// These tests break each of `State.rules` on purpose. The routes never do, so nothing else would
// notice if a rule were weakened.
import ./samples { edited, fans, no_fan }
import ./states { commit }

// Other modules can't build a State, since some of its tables are read-only to them.
pub fn empty_state() -> State { State {} }

fn edit_held_from(ids: [ModelId]) -> Action {
  :edit_made(Edit { base: 0, changes: [], in_conflict: Models.of(ids) })
}

// Returns the rule that a change breaks, starting with the sample list, conflict 1 in models 2 and
// 3, and release 1 of model 0.
fn broken_rule(role: Role, change: fn(edit State), is_withdrawn: Bool = false) -> Text? {
  var before = State {}
  before.models.insert(0, StoredModel { model: samples.four_models().models[0], added_in: 0 })
  commit(edit before, Models.of([0, 1, 2, 3]), edit_held_from([2, 3]), fans())
  before.releases.insert(1, release_of([0]))
  if is_withdrawn { withdraw(edit before) }
  var after = copy before, tx = saved_state.fake_tx("ann", Moment.epoch(), role: role.rank)
  change(edit after)
  saved_state.run_rules(before, after, edit tx)
  tx.broken_rule.map(rule => Text(rule.text()))
}

fn remove_fans(edit state: State, condition: [ModelId]) {
  next = edited(fans(), [0, 1], [no_fan])
  commit(edit state, Models.of(condition), edit_held_from([]), next)
}

fn settle(edit state: State, ids: [ModelId]) {
  commit(
    edit state,
    Models.of(ids),
    :settlement(Settlement { conflict: 1, keep: :current }),
    fans(),
  )
}

test "lines change only within a new revision's condition" {
  outside = "an edit never changes a model outside its condition"
  expect broken_rule(:engineer, state => remove_fans(edit state, [0, 1])) is none
  expect broken_rule(:engineer, state => remove_fans(edit state, [0, 2, 3])) == outside
  expect broken_rule(:lead, state => state.lines.remove("heater")) == outside
}

test "a model leaves a conflict only by a settlement that covers it" {
  stays = "a conflict stays until it's settled"
  expect broken_rule(:lead, state => settle(edit state, [2])) is none
  expect broken_rule(:lead, state => state.conflicts.remove(1)) == stays
  expect broken_rule(:lead, state => {
    settle(edit state, [2])
    state.conflicts.remove(1)
  }) == stays
}

// Revision 2 covers models 0 and 1, and removes the fans of `changed`.
fn hold_back(edit state: State, held: [ModelId], changed: [ModelId]) {
  next = edited(fans(), changed, [no_fan])
  commit(edit state, Models.of([0, 1]), edit_held_from(held), next)
}

test "a model that an edit is held back from is stored as waiting, and gets none of it" {
  waits = "a model that an edit is held back from waits, with none of it"
  expect broken_rule(:engineer, state => hold_back(edit state, [1], [0])) is none
  expect broken_rule(:engineer, state => hold_back(edit state, [1], [0, 1])) == waits
  expect broken_rule(:engineer, state => {
    hold_back(edit state, [1], [0])
    state.conflicts.remove(2)
  }) == waits
}

test "no other model is made to wait" {
  only_held = "a model waits only for an edit that covers it and was held back"
  expect broken_rule(:engineer, state => hold_back(edit state, [1, 2], [0])) == only_held
  expect broken_rule(:lead, state => state.conflicts.put(1, Models.of([1, 2, 3]))) == only_held
  (conflict, waiting) = each((2, Models.of([0, 1])), (1, Models.of([1, 2, 3])))
  expect broken_rule(:engineer, state => {
    hold_back(edit state, [1], [0])
    state.conflicts.put(conflict, waiting)
  }) == only_held
}

test "the past never changes" {
  fixed = "models and past revisions never change"
  expect broken_rule(:lead, state => state.models.remove(0)) == fixed
  expect broken_rule(:lead, state => state.revisions.remove(1)) == fixed
  expect broken_rule(:lead, state => state.history.remove(("fan", 1))) == fixed
}

fn release_of(ids: [ModelId], revision: Int = 1) -> Release {
  Release { author: "lee", at: Moment.epoch(), note: "", models: Models.of(ids), revision }
}

test "a release never changes" {
  fixed = "a release never changes"
  expect broken_rule(:lead, state => state.releases.remove(1)) == fixed
  expect broken_rule(:lead, state => state.releases.put(1, release_of([0, 1]))) == fixed
}

test "a release comes after the others, and fixes the latest revision" {
  expect broken_rule(:lead, state => state.releases.insert(2, release_of([0]))) is none
  (number, revision) = each((0, 1), (3, 1), (2, 0), (2, 2))
  expect broken_rule(:lead, state => state.releases.insert(number, release_of([0], revision)))
    == "a release takes the next number, and the latest revision"
}

test "a model in conflict isn't released" {
  expect broken_rule(:lead, state => state.releases.insert(2, release_of([1, 2])))
    == "a model in conflict isn't released"
}

fn withdrawal_after(last_release: Int) -> Withdrawal {
  Withdrawal { author: "lee", at: Moment.epoch(), note: "", last_release }
}

fn withdraw(edit state: State) { state.withdrawals.insert(1, withdrawal_after(1)) }

test "a withdrawal never changes" {
  fixed = "a withdrawal never changes"
  reworded = Withdrawal { ..withdrawal_after(1), note: "reworded" }
  expect broken_rule(:lead, state => state.withdrawals.remove(1), is_withdrawn: true) == fixed
  expect broken_rule(:lead, state => state.withdrawals.put(1, reworded), is_withdrawn: true)
    == fixed
}

test "a withdrawal is of a stored release, and can't be backdated or postdated" {
  expect broken_rule(:lead, state => withdraw(edit state)) is none
  (number, last) = each((0, 1), (2, 1), (1, 0), (1, 2))
  expect broken_rule(:lead, state => state.withdrawals.insert(number, withdrawal_after(last)))
    == "a withdrawal is of a release, and follows the latest"
}

test "a release that's saved with a withdrawal counts as made after it" {
  last = each(1, 2)
  broken = broken_rule(:lead, state => {
    state.releases.insert(2, release_of([]))
    state.withdrawals.insert(1, withdrawal_after(last))
  })

  expect (broken is none) == (last == 1)
}

test "a withdrawal makes no revision" {
  expect broken_rule(:lead, state => {
    withdraw(edit state)
    settle(edit state, [2])
  }) == "a withdrawal makes no revision"
}

test "each kind of change needs its role" {
  model = StoredModel { model: samples.four_models().models[1], added_in: 1 }
  expect broken_rule(:buyer, state => remove_fans(edit state, [0, 1]))
    == "only an engineer makes a revision"
  expect broken_rule(:engineer, state => settle(edit state, [2]))
    == "only a lead settles a conflict"
  expect broken_rule(:engineer, state => state.models.insert(1, model)) == "only a lead adds models"
  expect broken_rule(:engineer, state => state.releases.insert(2, release_of([0])))
    == "only a lead releases models"
  expect broken_rule(:engineer, state => withdraw(edit state)) == "only a lead withdraws a release"
}

test "a list that's too long isn't saved" {
  var state = State {}, next = fans()
  for i in 5..max_lines { next.lines["line{i}"] = next.lines["fan"] }
  commit(edit state, Models.of([0, 1, 2, 3]), edit_held_from([]), next)
  next.lines["last"] = next.lines["fan"]
  expect commit(edit state, Models.of([0, 1, 2, 3]), edit_held_from([]), next) fails TreeFull {}
}
