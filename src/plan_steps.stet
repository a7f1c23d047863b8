// Steps in the proofs of plan_rules.stet. None of them is a rule by itself.
part of plans

// While each model keeps its release, the list that was totaled then is still as it was released.
proof fn same_sources_same_parts(
  earlier: State,
  later: State,
  builds: [Build],
  named: Int?,
  was: Map<Text, Nat>,
  now: Map<Text, Nat>,
  part: Str,
) {
  require earlier.is_valid(), later.keeps_past_of(earlier)
  require (named else 0) <= earlier.last_release()
  require every build in builds {
    release_for(later, build.model, named) == release_for(earlier, build.model, named)
  }

  require are_released_parts(earlier, builds, named, was),
    are_released_parts(later, builds, named, now)
  claim amount(now, part) == amount(was, part)

  prove every list: Tree {
    if is_totaled_in(earlier, list, builds, named, was) { amount(now, part) == amount(was, part) }
  } by {
    totals_are_exact(later, builds, named, now, _ => list, part)
  }
}

// One release at a time, the search for a model's source goes the same way whether a plan names the
// reported release or none.
proof fn same_search_from_reported(state: State, model: ModelId, last: Int) {
  require state.keeps_plans_repeatable(), last <= state.last_release()
  decreases last

  spec reported = state.last_standing()
  claim release_up_to(state, model, reported, min(last, reported))
    == release_up_to(state, model, none, last)

  if last >= 1 { same_search_from_reported(state, model, last - 1) }
}
