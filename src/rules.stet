// The rules that every change to the stored data has to pass.
part of state

// At every revision, each line sits in an assembly that its model has.
spec fn State.is_nested(self) -> Bool {
  every revision: Int {
    every path: Text {
      every model: ModelId {
        if @at_revision(revision, path, model) is not none and tree.parent(path) is some(assembly) {
          line.is_assembly(@at_revision(revision, assembly, model))
        }
      }
    }
  }
}

spec fn State.has_released_only_its_past(self) -> Bool {
  every number: Int {
    if @releases.row(number) is some(release) { release.revision <= @head() }
  }
}

// Whether all of `earlier`'s releases, withdrawals and revisions are here as they were, and any
// other withdrawal came after those releases.
pub spec fn State.keeps_past_of(self, earlier: State) -> Bool {
  @head() >= earlier.head()
    and @last_release() >= earlier.last_release()
    and (every number: Int {
      number > earlier.last_release() or @releases.row(number) == earlier.releases.row(number)
    })
    and (every number: Int {
      @withdrawals.row(number) == earlier.withdrawals.row(number)
        or (earlier.withdrawals.row(number) is none
          and @withdrawals.row(number) is some(withdrawal)
          and withdrawal.last_release >= earlier.last_release())
    })
    and every revision: Int {
      every path: Text {
        every model: ModelId {
          revision > earlier.head()
            or @at_revision(revision, path, model) == earlier.at_revision(revision, path, model)
        }
      }
    }
}

// So what holds of each change holds of any number of them.
pub proof fn past_stays_kept(first: State, second: State, third: State) {
  require second.keeps_past_of(first), third.keeps_past_of(second)
  claim third.keeps_past_of(first)
}

// What every change keeps true. A model that's yet to be added has no lines.
pub spec fn State.is_valid(self) -> Bool {
  @is_in_order() and @is_nested() and @has_released_only_its_past() and every path: Text {
    every model: ModelId { model < @models.size() or @at(path, model) is none }
  }
}

// What lets a buyer repeat a plan by naming the `release` that it reported.
//
// A plan reports the latest release that stands. Say that release 2 is withdrawn while 3 stands.
// Plans now pass over 2, but naming 3 doesn't, since 3 was made before the withdrawal. So every
// such withdrawal has to be followed by an empty release that stands, for plans to report instead.
//
// This isn't part of `is_valid`, since earlier versions of the service didn't keep it.
pub spec fn State.keeps_plans_repeatable(self) -> Bool {
  (every number: Int {
    @withdrawals.row(number) is none or @releases.row(number) is not none
  })
    and every number: Int {
      every later: Int {
        if @withdrawals.row(number) is some(withdrawal)
            and number < later <= withdrawal.last_release
            and later >= 1
            and @withdrawals.row(later) is none {
          spec next = withdrawal.last_release + 1
          next <= @last_release() and @is_empty_release(next) and @withdrawals.row(next) is none
        }
      }
    }
}

pub proof fn new_state_is_valid() {
  claim State {}.is_valid() and State {}.keeps_plans_repeatable()
}

fn changed_models(was: CurrentLine?, now: CurrentLine?) -> Models {
  claim every model: ModelId {
    result.has(model) == (was?.line.at(model) != now?.line.at(model))
  }

  (was?.line else Line.empty()).differences(now?.line else Line.empty())
}

pub State is saved_state.Stored {
  keeps_members = true

  fn rules(before: State, after: State, edit tx: Tx) {
    if not tx.skips_proof {
      proved require if before.is_valid() { after.is_valid() }
      proved require if before.is_valid() { after.keeps_past_of(before) }
      proved require if before.keeps_plans_repeatable() { after.keeps_plans_repeatable() }
    }

    // A new table won't compile until it's listed here. Give it rules below.
    State {
      models: _,
      revisions: _,
      lines: _,
      history: _,
      conflicts: _,
      releases: _,
      withdrawals: _,
    } = after

    new_revision = if after.head() > before.head() {
      after.revisions.get(before.head() + 1)
    } else {
      none
    }

    keep_edit_rules(before, after, new_revision, edit tx)
    keep_conflict_rules(before, after, new_revision, edit tx)
    keep_history_rules(before, after, edit tx)
    keep_release_rules(before, after, edit tx)
    keep_withdrawal_rules(before, after, edit tx)
    guard_roles(before, after, new_revision, edit tx)
  }
}

// Edits: which lines a revision may change.
fn keep_edit_rules(before: State, after: State, new_revision: Revision?, edit tx: Tx) {
  covered = new_revision?.models else Models.empty()
  within_condition = after.lines.all_changes(
    before.lines,
    (_, was, now) => changed_models(was, now).is_within(covered),
  )

  kept_within_condition =
    tx.keeps_rule("an edit never changes a model outside its condition", within_condition)
  proved require kept_within_condition
}

// Conflicts: when a model starts to wait, and when it stops.
fn keep_conflict_rules(before: State, after: State, new_revision: Revision?, edit tx: Tx) {
  covered = new_revision?.models else Models.empty()
  held = if new_revision?.action is some(:edit_made(made)) {
    made.in_conflict
  } else {
    Models.empty()
  }

  held_waits = held.is_empty()
    or (held.is_within(after.conflicts.get(before.head() + 1) else Models.empty())
      and after.lines.all_changes(
        before.lines,
        (_, was, now) => not changed_models(was, now).overlaps(held),
      ))

  kept_held_waits =
    tx.keeps_rule("a model that an edit is held back from waits, with none of it", held_waits)
  proved require kept_held_waits

  only_held_wait = after.conflicts.all_changes(before.conflicts, (number, was, now) => {
    added = (now else Models.empty()).without(was else Models.empty())
    added.is_empty()
      or (number == before.head() + 1 and added.is_within(held.intersection(covered)))
  })

  kept_only_held_wait =
    tx.keeps_rule("a model waits only for an edit that covers it and was held back", only_held_wait)
  proved require kept_only_held_wait

  stays_open = after.conflicts.all_changes(before.conflicts, (number, was, now) => {
    waiting = was else return true
    new_revision?.action is some(:settlement(settled))
      and settled.conflict == number
      and waiting.without(covered).is_within(now else Models.empty())
  })

  kept_stays_open = tx.keeps_rule("a conflict stays until it's settled", stays_open)
  proved require kept_stays_open
}

// History: what's been saved is only ever added to.
fn keep_history_rules(before: State, after: State, edit tx: Tx) {
  past_is_fixed = after.models.all_old_rows(before.models, _ => false)
    and after.revisions.all_old_rows(before.revisions, _ => false)
    and after.history.all_old_rows(before.history, _ => false)

  kept_past_is_fixed = tx.keeps_rule("models and past revisions never change", past_is_fixed)
  proved require kept_past_is_fixed
}

// Releases: what a new one may have, and that it then stays so.
fn keep_release_rules(before: State, after: State, edit tx: Tx) {
  releases_are_fixed = after.releases.all_old_rows(before.releases, _ => false)
  kept_releases_are_fixed = tx.keeps_rule("a release never changes", releases_are_fixed)
  proved require kept_releases_are_fixed

  releases_in_order = after.releases.all_changes(before.releases, (number, _, now) => {
    number == before.last_release() + 1 and now?.revision == after.head()
  })

  kept_releases_in_order =
    tx.keeps_rule("a release takes the next number, and the latest revision", releases_in_order)
  proved require kept_releases_in_order

  released_are_settled = after.releases.all_changes(before.releases, (_, _, now) => {
    not (now?.models else Models.empty()).overlaps(after.unsettled())
  })

  kept_released_are_settled =
    tx.keeps_rule("a model in conflict isn't released", released_are_settled)
  proved require kept_released_are_settled
}

// Withdrawals: when one may be saved, and that it then stays so.
fn keep_withdrawal_rules(before: State, after: State, edit tx: Tx) {
  withdrawals_are_fixed = after.withdrawals.all_old_rows(before.withdrawals, _ => false)
  kept_withdrawals_are_fixed = tx.keeps_rule("a withdrawal never changes", withdrawals_are_fixed)
  proved require kept_withdrawals_are_fixed

  withdrawals_in_order = after.withdrawals.all_changes(before.withdrawals, (number, _, now) => {
    before.releases.has(number) and now?.last_release == before.last_release()
  })

  kept_withdrawals_in_order =
    tx.keeps_rule("a withdrawal is of a release, and follows the latest", withdrawals_in_order)
  proved require kept_withdrawals_in_order

  // Without a revision, the rules above let no line or conflict change.
  withdraws_only =
    after.withdrawals.all_changes(before.withdrawals, (_, _, _) => after.head() == before.head())
  kept_withdraws_only = tx.keeps_rule("a withdrawal makes no revision", withdraws_only)
  proved require kept_withdraws_only
}

// Roles: who may save what. Unlike the rules above, these are only checked, and not proved.
fn guard_roles(before: State, after: State, new_revision: Revision?, edit tx: Tx) {
  by_engineer = tx.role >= Role.engineer.rank
  tx.guard_rule("only an engineer makes a revision", by_engineer or after.head() == before.head())

  by_lead = tx.role >= Role.lead.rank
  settles = new_revision?.action is some(:settlement(_))
  tx.guard_rule("only a lead settles a conflict", by_lead or not settles)
  tx.guard_rule("only a lead adds models", by_lead or after.models.size() == before.models.size())
  tx.guard_rule(
    "only a lead releases models",
    by_lead or after.releases.size() == before.releases.size(),
  )
  tx.guard_rule(
    "only a lead withdraws a release",
    by_lead or after.withdrawals.size() == before.withdrawals.size(),
  )
}
