// A production plan's totals, with each model's parts as they were released.
import big { Integer, Nat }
import ./models { ModelId, Models }
import ./state { Source, State }
import ./totals { Build }

pub data Unreleased { model: ModelId }

// Divides `models` by the latest release, up to number `last`, that covers each. The sources are
// in rising order.
fn sources_of(state: State, models: Models, last: Int) -> List<Source> {
  var sources = List<Source>(), rest = models
  for number in reverse 1..=last {
    if rest.is_empty() { break }
    release = state.releases.get(number) else panic("a release is missing")
    covered = rest.intersection(release.models)
    if covered.is_empty() { continue }
    sources.push(Source { release: number, revision: release.revision, models: covered })
    rest = rest.without(covered)
  }

  if rest.ids().first() is some(model) { fail Unreleased { model } }
  sources.reversed()
}

// `edited` has the models whose lines now differ from those used, and `unsettled` has those that
// are in a conflict now.
pub data Plan { parts: Map<Text, Nat>, sources: List<Source>, edited: Models, unsettled: Models }

pub fn total(state: State, builds: [Build], release: Int) -> Plan {
  models = Models.of(builds.map(build => build.model))
  sources = sources_of(state, models, release)
  released = state.tree_from(sources)
  Plan {
    parts: totals.total_builds(released, builds),
    sources,
    edited: state.differing_from(released),
    unsettled: models.intersection(state.unsettled()),
  }
}

pub data Difference { part: Text, before: Nat, after: Nat, change: Integer }

// The parts whose totals differ, in order.
pub fn differences(earlier: Map<Text, Nat>, later: Map<Text, Nat>) -> List<Difference> {
  parts = earlier.keys() + later.keys().filter(part => not earlier.has(part))
  parts.sorted().filter_map(part => {
    (before, after) = (earlier.get(part) else Nat.zero(), later.get(part) else Nat.zero())
    change = after.to_integer().sub(before.to_integer())
    if change.is_zero() { none } else { some(Difference { part, before, after, change }) }
  })
}
