// A production plan's totals, with each model's parts as they were released.
//
// `named` is the release that a plan asks for, if any. Such a plan sees the releases as they stood
// when that one was made, so that its parts never change. Any other sees them as they stand now.
import big { Integer, Nat }
import ./models { ModelId, Models }
import ./state { Snapshot, snapshots_agree, State }
import ./totals { amount, Build, total_of }
import ./tree { Tree }

pub data Unreleased { model: ModelId }

// Some models that are taken from one release, at the revision that it fixed.
pub data Source { release: Int, snapshot: Snapshot }

spec fn is_passed_over(state: State, number: Int, named: Int?) -> Bool {
  state.withdrawals.row(number) is some(withdrawal)
    and (if named is some(last) { withdrawal.last_release < last } else { true })
}

// The number of the latest release, up to `last`, that covers a model and isn't passed over.
spec fn release_up_to(state: State, model: ModelId, named: Int?, last: Int) -> Int? {
  decreases last
  claim if result is some(number) {
    1 <= number <= last
      and state.releases.row(number) is not none
      and not is_passed_over(state, number, named)
  }

  if last < 1 { return none }
  covers = state.releases.row(last) is some(release) and release.models.has(model)
  if covers and not is_passed_over(state, last, named) { return last }
  release_up_to(state, model, named, last - 1)
}

// The number of the release that a plan takes a model from.
pub spec fn release_for(state: State, model: ModelId, named: Int?) -> Int? {
  release_up_to(state, model, named, named else state.last_release())
}

// Whether that release is now withdrawn.
pub spec fn is_from_withdrawn(state: State, model: ModelId, named: Int?) -> Bool {
  release_for(state, model, named) is some(number) and state.withdrawals.row(number) is not none
}

// The revision at which that release fixed the model.
spec fn revision_for(state: State, model: ModelId, named: Int?) -> Int? {
  (try state.releases.row(try release_for(state, model, named))).revision
}

// Whether a model has in `list` just the lines that it was released with.
spec fn is_as_released(state: State, list: Tree, model: ModelId, named: Int?) -> Bool {
  revision_for(state, model, named) is some(revision) and every path: Text {
    list.at(path, model) == state.at_revision(revision, path, model)
  }
}

// Whether each of `models`, and no other, is listed under its release, and those are in rising
// order.
spec fn are_sources(state: State, sources: [Source], models: Models, named: Int?) -> Bool {
  (every model: ModelId {
    models.has(model) == any source in sources { source.snapshot.models.has(model) }
  })
    and (every source in sources { is_source(state, source, named) })
    and every i in 0..sources.size {
      every j in 0..i { sources[j].release < sources[i].release }
    }
}

spec fn is_source(state: State, source: Source, named: Int?) -> Bool {
  not source.snapshot.models.is_empty()
    and state.releases.row(source.release)?.revision == source.snapshot.revision
    and every model: ModelId {
      if source.snapshot.models.has(model) { release_for(state, model, named) == source.release }
    }
}

// Whether a release still stood when the named one was made, or stands now if none is named.
fn stood(state: State, number: Int, named: Int?) -> Bool {
  withdrawal = state.withdrawals.get(number) else return true
  named is some(last) and last <= withdrawal.last_release
}

// Divides `models` by the release that a plan takes each from. The sources are in rising order.
fn sources_of(state: State, models: Models, named: Int?) -> List<Source> {
  claim succeeds == every model: ModelId {
    not models.has(model) or release_for(state, model, named) is not none
  }

  claim if succeeds { are_sources(state, result, models, named) }

  var sources = List<Source>(), rest = models, number = named else state.last_release()
  while number >= 1 and not rest.is_empty() {
    invariant every model: ModelId {
      models.has(model)
        == (rest.has(model) or any source in sources { source.snapshot.models.has(model) })
    }

    invariant every model: ModelId {
      if rest.has(model) {
        release_for(state, model, named) == release_up_to(state, model, named, number)
      }
    }

    invariant every source in sources {
      is_source(state, source, named) and source.release > number
    }

    invariant every i in 0..sources.size {
      every j in 0..i { sources[j].release > sources[i].release }
    }

    release = state.releases.get(number) else panic("a release is missing")
    covered = if stood(state, number, named) {
      rest.intersection(release.models)
    } else {
      Models.empty()
    }

    if not covered.is_empty() {
      snapshot = Snapshot { revision: release.revision, models: covered }
      sources.push(Source { release: number, snapshot })
    }

    rest = rest.without(covered)
    number -= 1
  }

  if rest.ids().first() is some(model) { fail Unreleased { model } }
  sources.reversed()
}

// The models whose source is now withdrawn.
fn withdrawn_among(state: State, sources: [Source]) -> Models {
  claim every model: ModelId {
    result.has(model) == any source in sources {
      source.snapshot.models.has(model) and state.withdrawals.row(source.release) is not none
    }
  }

  var found = Models.empty()
  for source in sources {
    if state.withdrawals.has(source.release) { found = found.union(source.snapshot.models) }
  }

  found
}

// `edited` has the models whose lines now differ from those used, `unsettled` has those that are in
// a conflict now, and `withdrawn` has those whose source is withdrawn now.
pub data Plan {
  parts: Map<Text, Nat>,
  sources: List<Source>,
  edited: Models,
  unsettled: Models,
  withdrawn: Models,
}

// Whether `parts` are the builds' totals in `list`, where each model is as it was released.
spec fn is_totaled_in(
  state: State,
  list: Tree,
  builds: [Build],
  named: Int?,
  parts: Map<Text, Nat>,
) -> Bool {
  (every build in builds { is_as_released(state, list, build.model, named) }) and every part: Text {
    amount(parts, part) == builds.sum(build => build.units * total_of(list, build.model, part))
  }
}

spec fn are_released_parts(
  state: State,
  builds: [Build],
  named: Int?,
  parts: Map<Text, Nat>,
) -> Bool {
  any list: Tree { is_totaled_in(state, list, builds, named, parts) }
}

spec fn is_planned(builds: [Build], model: ModelId) -> Bool {
  any build in builds { build.model == model }
}

pub fn total(state: State, builds: [Build], named: Int?) -> Plan {
  // No model is ever just left out.
  claim succeeds == every build in builds { release_for(state, build.model, named) is not none }
  claim if succeeds and state.is_in_order() {
    are_released_parts(state, builds, named, result.parts)
  }

  claim if succeeds {
    every _, quantity in result.parts { quantity.value() > 0 }
  }

  claim if succeeds {
    are_sources(state, result.sources, Models.of(builds.map(build => build.model)), named)
  }

  // Nobody orders from a withdrawn release, unless they name one from before its withdrawal.
  claim if succeeds {
    every source in result.sources {
      if state.withdrawals.row(source.release) is some(withdrawal) {
        named is some(last) and last <= withdrawal.last_release
      }
    }
  }

  claim if succeeds {
    every model: ModelId {
      result.unsettled.has(model) == (is_planned(builds, model) and state.is_in_conflict(model))
    }
  }

  claim if succeeds {
    every model: ModelId {
      result.withdrawn.has(model)
        == (is_planned(builds, model) and is_from_withdrawn(state, model, named))
    }
  }

  claim if succeeds and state.is_in_order() {
    every model: ModelId {
      result.edited.has(model)
        == (is_planned(builds, model)
          and revision_for(state, model, named) is some(revision)
          and any path: Text {
            state.at(path, model) != state.at_revision(revision, path, model)
          })
    }
  }

  models = Models.of(builds.map(build => build.model))
  prove every model: ModelId { models.has(model) == is_planned(builds, model) }
  sources = sources_of(state, models, named)
  snapshots = sources.map(source => source.snapshot)
  prove snapshots_agree(snapshots)
  released = state.tree_from(snapshots)
  prove if state.is_in_order() {
    every model: ModelId {
      if models.has(model) { is_as_released(state, released, model, named) }
    }
  }

  parts = totals.total_builds(released, builds)
  prove if state.is_in_order() { is_totaled_in(state, released, builds, named, parts) }
  withdrawn = withdrawn_among(state, sources)
  Plan {
    parts,
    sources,
    edited: state.differing_from(released),
    unsettled: models.intersection(state.unsettled()),
    withdrawn,
  }
}

// A plan's total is the sum of each model's released total times its units. `list_for` may give any
// list in which the build's model is as it was released, such as the one that was exported then.
pub proof fn totals_are_exact(
  state: State,
  builds: [Build],
  named: Int?,
  parts: Map<Text, Nat>,
  list_for: fn(Build) -> Tree,
  part: Str,
) {
  require are_released_parts(state, builds, named, parts)
  require every build in builds { is_as_released(state, list_for(build), build.model, named) }

  spec exact = builds.sum(build => build.units * total_of(list_for(build), build.model, part))
  claim amount(parts, part) == exact

  prove every list: Tree {
    if is_totaled_in(state, list, builds, named, parts) { amount(parts, part) == exact }
  } by {
    prove every build in builds {
      total_of(list, build.model, part) == total_of(list_for(build), build.model, part)
    } by {
      totals.same_lines_same_total(list, list_for(build), build.model, part)
    }
  }
}

// While each model keeps its release, the list that was totaled then is still as it was released.
proof fn same_sources_same_parts(
  earlier: State,
  later: State,
  builds: [Build],
  named: Int?,
  was: Map<Text, Nat>,
  now: Map<Text, Nat>,
  part: Str,
) {
  require earlier.is_valid(), later.keeps_past_of(earlier)
  require (named else 0) <= earlier.last_release()
  require every build in builds {
    release_for(later, build.model, named) == release_for(earlier, build.model, named)
  }

  require are_released_parts(earlier, builds, named, was),
    are_released_parts(later, builds, named, now)
  claim amount(now, part) == amount(was, part)

  prove every list: Tree {
    if is_totaled_in(earlier, list, builds, named, was) { amount(now, part) == amount(was, part) }
  } by {
    totals_are_exact(later, builds, named, now, _ => list, part)
  }
}

// The same builds and release always get the same parts. `State.rules` shows that whatever is saved
// keeps the past.
pub proof fn parts_never_change(
  earlier: State,
  later: State,
  builds: [Build],
  last: Int,
  was: Map<Text, Nat>,
  now: Map<Text, Nat>,
  part: Str,
) {
  require earlier.is_valid(), later.keeps_past_of(earlier), last <= earlier.last_release()
  require are_released_parts(earlier, builds, last, was),
    are_released_parts(later, builds, last, now)
  claim amount(now, part) == amount(was, part)

  // Any new release or withdrawal came after `last`, so each model keeps its release.
  prove every build in builds {
    release_for(later, build.model, last) == release_for(earlier, build.model, last)
  } by {
    source_never_changes(earlier, later, build.model, last, last)
  }

  same_sources_same_parts(earlier, later, builds, last, was, now, part)
}

// Nor is a plan that was once totaled ever refused.
pub proof fn source_never_changes(
  earlier: State,
  later: State,
  model: ModelId,
  named: Int,
  last: Int,
) {
  require later.keeps_past_of(earlier), last <= named <= earlier.last_release()
  decreases last
  claim release_up_to(later, model, named, last) == release_up_to(earlier, model, named, last)

  if last >= 1 { source_never_changes(earlier, later, model, named, last - 1) }
}

// A plan that names no release reports the latest that stands. Naming that gives the same parts,
// whatever is saved in between.
pub proof fn reported_release_keeps_its_parts(
  earlier: State,
  later: State,
  builds: [Build],
  was: Map<Text, Nat>,
  now: Map<Text, Nat>,
  part: Str,
) {
  require earlier.is_valid(), earlier.numbers_its_withdrawals(), later.keeps_past_of(earlier)
  require are_released_parts(earlier, builds, none, was),
    are_released_parts(later, builds, earlier.last_standing(), now)
  claim amount(now, part) == amount(was, part)

  // The two plans took each model from the same release, even then.
  spec reported = earlier.last_standing()
  prove every build in builds {
    release_for(earlier, build.model, reported) == release_for(earlier, build.model, none)
  } by {
    reported_release_has_same_source(earlier, build.model, earlier.last_release())
  }

  parts_never_change(earlier, later, builds, reported, was, now, part)
}

// Nor does naming it get the plan refused.
pub proof fn reported_release_has_same_source(state: State, model: ModelId, last: Int) {
  require state.numbers_its_withdrawals(), last <= state.last_release()
  decreases last

  spec reported = state.last_standing()
  claim release_up_to(state, model, reported, min(last, reported))
    == release_up_to(state, model, none, last)

  if last >= 1 { reported_release_has_same_source(state, model, last - 1) }
}

// A withdrawal changes no plan's parts for models that its release doesn't cover.
pub proof fn others_keep_their_parts(
  before: State,
  after: State,
  withdrawn: Int,
  builds: [Build],
  named: Int?,
  was: Map<Text, Nat>,
  now: Map<Text, Nat>,
  part: Str,
) {
  require before.is_valid(),
    after.keeps_past_of(before),
    after.has_just_withdrawn(before, withdrawn)
  require (named else 0) <= before.last_release()
  require before.releases.row(withdrawn) is some(release)
    and every build in builds { not release.models.has(build.model) }
  require are_released_parts(before, builds, named, was),
    are_released_parts(after, builds, named, now)
  claim amount(now, part) == amount(was, part)

  // None of these models was taken from the withdrawn release, so each keeps its own.
  prove every build in builds {
    release_for(after, build.model, named) == release_for(before, build.model, named)
  } by {
    other_keeps_its_source(
      before,
      after,
      withdrawn,
      build.model,
      named,
      named else before.last_release(),
    )
  }

  same_sources_same_parts(before, after, builds, named, was, now, part)
}

// Nor does it get a plan of such models refused.
pub proof fn other_keeps_its_source(
  before: State,
  after: State,
  withdrawn: Int,
  model: ModelId,
  named: Int?,
  last: Int,
) {
  require after.has_just_withdrawn(before, withdrawn)
  require before.releases.row(withdrawn) is some(release) and not release.models.has(model)
  decreases last
  claim release_up_to(after, model, named, last) == release_up_to(before, model, named, last)

  if last >= 1 {
    other_keeps_its_source(before, after, withdrawn, model, named, last - 1)
  }
}

pub data Difference { part: Text, before: Nat, after: Nat, change: Integer }

// The parts whose totals differ, in order.
pub fn differences(earlier: Map<Text, Nat>, later: Map<Text, Nat>) -> List<Difference> {
  claim every part: Text {
    (amount(earlier, part) != amount(later, part)) == any one in result { one.part == part }
  }

  claim every one in result {
    one.before.value() == amount(earlier, one.part)
      and one.after.value() == amount(later, one.part)
      and one.change.value() == one.after.value() - one.before.value()
  }

  parts = (earlier.keys() + later.keys().filter(part => not earlier.has(part))).sorted()
  prove every part: Text { parts.has(part) == (earlier.has(part) or later.has(part)) }
  var found = List<Difference>()
  for at, part in parts {
    invariant every other: Text {
      (parts[..at].has(other) and amount(earlier, other) != amount(later, other))
        == any one in found { one.part == other }
    }

    (before, after) = (earlier.get(part) else Nat.zero(), later.get(part) else Nat.zero())
    change = after.to_integer().sub(before.to_integer())
    if not change.is_zero() { found.push(Difference { part, before, after, change }) }
  }

  found
}
