// The rules that are proved of plans, beyond `total`'s own claims. Each function here states one,
// and is numbered as in NOTES.md. The steps that their proofs need are in plan_steps.stet.
part of plans

// Rule 4. A plan's total is the sum of each model's released total times its units. `list_for` may
// give any list in which the build's model is as it was released, such as the one that was exported
// then.
pub proof fn totals_are_exact(
  state: State,
  builds: [Build],
  named: Int?,
  parts: Map<Text, Nat>,
  list_for: fn(Build) -> Tree,
  part: Str,
) {
  require are_released_parts(state, builds, named, parts)
  require every build in builds { is_as_released(state, list_for(build), build.model, named) }

  spec exact = builds.sum(build => build.units * total_of(list_for(build), build.model, part))
  claim amount(parts, part) == exact

  prove every list: Tree {
    if is_totaled_in(state, list, builds, named, parts) { amount(parts, part) == exact }
  } by {
    prove every build in builds {
      total_of(list, build.model, part) == total_of(list_for(build), build.model, part)
    } by {
      totals.same_lines_same_total(list, list_for(build), build.model, part)
    }
  }
}

// Rule 11. The same builds and release always get the same parts. `State.rules` shows that whatever
// is saved keeps the past.
pub proof fn parts_never_change(
  earlier: State,
  later: State,
  builds: [Build],
  last: Int,
  was: Map<Text, Nat>,
  now: Map<Text, Nat>,
  part: Str,
) {
  require earlier.is_valid(), later.keeps_past_of(earlier), last <= earlier.last_release()
  require are_released_parts(earlier, builds, last, was),
    are_released_parts(later, builds, last, now)
  claim amount(now, part) == amount(was, part)

  // Any new release or withdrawal came after `last`, so each model keeps its release.
  prove every build in builds {
    release_for(later, build.model, last) == release_for(earlier, build.model, last)
  }

  same_sources_same_parts(earlier, later, builds, last, was, now, part)
}

// Nor is a plan that was once totaled ever refused.
pub proof fn source_never_changes(earlier: State, later: State, model: ModelId, named: Int) {
  require later.keeps_past_of(earlier), named <= earlier.last_release()
  claim release_for(later, model, named) == release_for(earlier, model, named)
}

// Rule 11. A plan that names no release reports the latest that stands. Naming that gives the same
// parts, whatever is saved in between.
pub proof fn reported_release_keeps_its_parts(
  earlier: State,
  later: State,
  builds: [Build],
  was: Map<Text, Nat>,
  now: Map<Text, Nat>,
  part: Str,
) {
  require earlier.is_valid(), earlier.keeps_plans_repeatable(), later.keeps_past_of(earlier)
  require are_released_parts(earlier, builds, none, was),
    are_released_parts(later, builds, earlier.last_standing(), now)
  claim amount(now, part) == amount(was, part)

  // The two plans took each model from the same release, even then.
  spec reported = earlier.last_standing()
  prove every build in builds {
    release_for(earlier, build.model, reported) == release_for(earlier, build.model, none)
  } by {
    reported_release_has_same_source(earlier, build.model)
  }

  parts_never_change(earlier, later, builds, reported, was, now, part)
}

// Nor does naming it get the plan refused.
pub proof fn reported_release_has_same_source(state: State, model: ModelId) {
  require state.keeps_plans_repeatable()
  claim release_for(state, model, state.last_standing()) == release_for(state, model, none)

  same_search_from_reported(state, model, state.last_release())
}

// Rule 12. A withdrawal changes no plan's parts for models that its release doesn't cover.
pub proof fn withdrawal_keeps_other_parts(
  before: State,
  after: State,
  withdrawn: Int,
  builds: [Build],
  named: Int?,
  was: Map<Text, Nat>,
  now: Map<Text, Nat>,
  part: Str,
) {
  require before.is_valid(),
    after.keeps_past_of(before),
    after.has_just_withdrawn(before, withdrawn)
  require (named else 0) <= before.last_release()
  require before.releases.row(withdrawn) is some(release)
    and every build in builds { not release.models.has(build.model) }
  require are_released_parts(before, builds, named, was),
    are_released_parts(after, builds, named, now)
  claim amount(now, part) == amount(was, part)

  // None of these models was taken from the withdrawn release, so each keeps its own.
  prove every build in builds {
    release_for(after, build.model, named) == release_for(before, build.model, named)
  } by {
    withdrawal_keeps_other_sources(before, after, withdrawn, build.model, named)
  }

  same_sources_same_parts(before, after, builds, named, was, now, part)
}

// Nor does it get a plan of such models refused.
pub proof fn withdrawal_keeps_other_sources(
  before: State,
  after: State,
  withdrawn: Int,
  model: ModelId,
  named: Int?,
) {
  require after.has_just_withdrawn(before, withdrawn)
  require before.releases.row(withdrawn) is some(release) and not release.models.has(model)
  claim release_for(after, model, named) == release_for(before, model, named)
}
