// A production plan's totals, with each model's parts as they were released.
//
// `named` is the release that a plan asks for, if any. Such a plan sees the releases as they stood
// when that one was made, so that its parts never change. Any other sees them as they stand now.
//
// plan_rules.stet states the rules that are proved of plans, and plan_steps.stet has their steps.
part plan_rules, plan_steps

import big { Integer, Nat }
import ./models { ModelId, Models }
import ./state { Snapshot, snapshots_agree, State }
import ./totals { amount, Build, total_of }
import ./tree { Tree }

pub data Unreleased { model: ModelId }

// Some models that are taken from one release, at the revision that it fixed.
pub data Source { release: Int, snapshot: Snapshot }

spec fn is_passed_over(state: State, number: Int, named: Int?) -> Bool {
  state.withdrawals.row(number) is some(withdrawal)
    and (if named is some(last) { withdrawal.last_release < last } else { true })
}

// The number of the latest release, up to `last`, that covers a model and isn't passed over.
spec fn release_up_to(state: State, model: ModelId, named: Int?, last: Int) -> Int? {
  decreases last
  claim if result is some(number) {
    1 <= number <= last
      and state.releases.row(number) is not none
      and not is_passed_over(state, number, named)
  }

  if last < 1 { return none }
  covers = state.releases.row(last) is some(release) and release.models.has(model)
  if covers and not is_passed_over(state, last, named) { return last }
  release_up_to(state, model, named, last - 1)
}

// The number of the release that a plan takes a model from.
pub spec fn release_for(state: State, model: ModelId, named: Int?) -> Int? {
  release_up_to(state, model, named, named else state.last_release())
}

// Whether that release is now withdrawn.
pub spec fn is_from_withdrawn(state: State, model: ModelId, named: Int?) -> Bool {
  release_for(state, model, named) is some(number) and state.withdrawals.row(number) is not none
}

// The revision at which that release fixed the model.
spec fn revision_for(state: State, model: ModelId, named: Int?) -> Int? {
  (try state.releases.row(try release_for(state, model, named))).revision
}

// Whether a model has in `list` just the lines that it was released with.
spec fn is_as_released(state: State, list: Tree, model: ModelId, named: Int?) -> Bool {
  revision_for(state, model, named) is some(revision) and every path: Text {
    list.at(path, model) == state.at_revision(revision, path, model)
  }
}

// Whether each of `models`, and no other, is listed under its release, and those are in rising
// order.
spec fn are_sources(state: State, sources: [Source], models: Models, named: Int?) -> Bool {
  (every model: ModelId {
    models.has(model) == any source in sources { source.snapshot.models.has(model) }
  })
    and (every source in sources { is_source(state, source, named) })
    and every i in 0..sources.size {
      every j in 0..i { sources[j].release < sources[i].release }
    }
}

spec fn is_source(state: State, source: Source, named: Int?) -> Bool {
  not source.snapshot.models.is_empty()
    and state.releases.row(source.release)?.revision == source.snapshot.revision
    and every model: ModelId {
      if source.snapshot.models.has(model) { release_for(state, model, named) == source.release }
    }
}

// Whether a release still stood when the named one was made, or stands now if none is named.
fn stood(state: State, number: Int, named: Int?) -> Bool {
  withdrawal = state.withdrawals.get(number) else return true
  named is some(last) and last <= withdrawal.last_release
}

// Divides `models` by the release that a plan takes each from. The sources are in rising order.
fn sources_of(state: State, models: Models, named: Int?) -> List<Source> {
  claim succeeds == every model: ModelId {
    not models.has(model) or release_for(state, model, named) is not none
  }

  claim if succeeds { are_sources(state, result, models, named) }

  var sources = List<Source>(), rest = models, number = named else state.last_release()
  while number >= 1 and not rest.is_empty() {
    invariant every model: ModelId {
      models.has(model)
        == (rest.has(model) or any source in sources { source.snapshot.models.has(model) })
    }

    invariant every model: ModelId {
      if rest.has(model) {
        release_for(state, model, named) == release_up_to(state, model, named, number)
      }
    }

    invariant every source in sources {
      is_source(state, source, named) and source.release > number
    }

    invariant every i in 0..sources.size {
      every j in 0..i { sources[j].release > sources[i].release }
    }

    release = state.releases.get(number) else panic("a release is missing")
    covered = if stood(state, number, named) {
      rest.intersection(release.models)
    } else {
      Models.empty()
    }

    if not covered.is_empty() {
      snapshot = Snapshot { revision: release.revision, models: covered }
      sources.push(Source { release: number, snapshot })
    }

    rest = rest.without(covered)
    number -= 1
  }

  if rest.ids().first() is some(model) { fail Unreleased { model } }
  sources.reversed()
}

// The models whose source is now withdrawn.
fn withdrawn_among(state: State, sources: [Source]) -> Models {
  claim every model: ModelId {
    result.has(model) == any source in sources {
      source.snapshot.models.has(model) and state.withdrawals.row(source.release) is not none
    }
  }

  var found = Models.empty()
  for source in sources {
    if state.withdrawals.has(source.release) { found = found.union(source.snapshot.models) }
  }

  found
}

// `edited` has the models whose lines now differ from those used, `unsettled` has those that are in
// a conflict now, and `withdrawn` has those whose source is withdrawn now.
pub data Plan {
  parts: Map<Text, Nat>,
  sources: List<Source>,
  edited: Models,
  unsettled: Models,
  withdrawn: Models,
}

// Whether `parts` are the builds' totals in `list`, where each model is as it was released.
spec fn is_totaled_in(
  state: State,
  list: Tree,
  builds: [Build],
  named: Int?,
  parts: Map<Text, Nat>,
) -> Bool {
  (every build in builds { is_as_released(state, list, build.model, named) }) and every part: Text {
    amount(parts, part) == builds.sum(build => build.units * total_of(list, build.model, part))
  }
}

spec fn are_released_parts(
  state: State,
  builds: [Build],
  named: Int?,
  parts: Map<Text, Nat>,
) -> Bool {
  any list: Tree { is_totaled_in(state, list, builds, named, parts) }
}

spec fn is_planned(builds: [Build], model: ModelId) -> Bool {
  any build in builds { build.model == model }
}

pub fn total(state: State, builds: [Build], named: Int?) -> Plan {
  // No model is ever just left out.
  claim succeeds == every build in builds { release_for(state, build.model, named) is not none }
  claim if succeeds and state.is_in_order() {
    are_released_parts(state, builds, named, result.parts)
  }

  claim if succeeds {
    every _, quantity in result.parts { quantity.value() > 0 }
  }

  claim if succeeds {
    are_sources(state, result.sources, Models.of(builds.map(build => build.model)), named)
  }

  // Nobody orders from a withdrawn release, unless they name one from before its withdrawal.
  claim if succeeds {
    every source in result.sources {
      if state.withdrawals.row(source.release) is some(withdrawal) {
        named is some(last) and last <= withdrawal.last_release
      }
    }
  }

  claim if succeeds {
    every model: ModelId {
      result.unsettled.has(model) == (is_planned(builds, model) and state.is_in_conflict(model))
    }
  }

  claim if succeeds {
    every model: ModelId {
      result.withdrawn.has(model)
        == (is_planned(builds, model) and is_from_withdrawn(state, model, named))
    }
  }

  claim if succeeds and state.is_in_order() {
    every model: ModelId {
      result.edited.has(model)
        == (is_planned(builds, model)
          and revision_for(state, model, named) is some(revision)
          and any path: Text {
            state.at(path, model) != state.at_revision(revision, path, model)
          })
    }
  }

  models = Models.of(builds.map(build => build.model))
  prove every model: ModelId { models.has(model) == is_planned(builds, model) }
  sources = sources_of(state, models, named)
  snapshots = sources.map(source => source.snapshot)
  prove snapshots_agree(snapshots)
  released = state.tree_from(snapshots)
  prove if state.is_in_order() {
    every model: ModelId {
      if models.has(model) { is_as_released(state, released, model, named) }
    }
  }

  parts = totals.total_builds(released, builds)
  prove if state.is_in_order() { is_totaled_in(state, released, builds, named, parts) }
  withdrawn = withdrawn_among(state, sources)
  Plan {
    parts,
    sources,
    edited: state.differing_from(released),
    unsettled: models.intersection(state.unsettled()),
    withdrawn,
  }
}

pub data Difference { part: Text, before: Nat, after: Nat, change: Integer }

// The parts whose totals differ, in order.
pub fn differences(earlier: Map<Text, Nat>, later: Map<Text, Nat>) -> List<Difference> {
  claim every part: Text {
    (amount(earlier, part) != amount(later, part)) == any one in result { one.part == part }
  }

  claim every one in result {
    one.before.value() == amount(earlier, one.part)
      and one.after.value() == amount(later, one.part)
      and one.change.value() == one.after.value() - one.before.value()
  }

  parts = (earlier.keys() + later.keys().filter(part => not earlier.has(part))).sorted()
  prove every part: Text { parts.has(part) == (earlier.has(part) or later.has(part)) }
  var found = List<Difference>()
  for at, part in parts {
    invariant every other: Text {
      (parts[..at].has(other) and amount(earlier, other) != amount(later, other))
        == any one in found { one.part == other }
    }

    (before, after) = (earlier.get(part) else Nat.zero(), later.get(part) else Nat.zero())
    change = after.to_integer().sub(before.to_integer())
    if not change.is_zero() { found.push(Difference { part, before, after, change }) }
  }

  found
}
