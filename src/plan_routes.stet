// The route by which buyers total a production plan.
import error
import json { Json }
import server/http { Request }
import server/verbs { Verbs }
import ./inputs { max_body }
import ./plans { Difference, Plan, Unreleased }
import ./range { Described, Model, Option, Range }
import ./refusals
import ./replies { Total }
import ./roles { Buyer }
import ./state { database, State }
import ./totals { Build, Units }

// A plan of every model takes a few seconds on the largest list. If each of its 50 releases has
// changed every line, it also takes about 300 MB.
const plan_limits = http.Options { max_body, cpu: 20s, memory: 1 << 30 }

pub fn add_routes(edit router: http.Router<Text>) {
  router.with(plan_limits, group => group.read("POST /plans/totals", total_plan))
}

data BuildWanted is Json { capacity: Option, voltage: Option, finish: Option, units: Units }
type Builds = List<BuildWanted> where 1 <= it.size <= 2_000, "must list 1 to 2,000 builds"

data PlanWanted is Json { builds: Builds, release: Int?, since: Int? }

data SourceView is Json { release: Int, models: Described }

data DifferenceView is Json { part: Text, before: Text, after: Text, change: Text }

data PlanView is Json {
  release: Int,
  complete: Bool,
  parts: List<Total>,
  sources: List<SourceView>,
  edited: Described,
  unsettled: Described,
  withdrawn: Described,
  differences: List<DifferenceView>?,
}

fn total_plan(_: Buyer, request: Request, wanted: PlanWanted) -> PlanView {
  database.read(request, state => plan_view(state, wanted))
}

fn plan_view(state: State, wanted: PlanWanted) -> PlanView {
  claim if succeeds {
    result.complete == every build in wanted.builds {
      spec model = find_build(state.range(), build).model
      not state.is_in_conflict(model) and not plans.is_from_withdrawn(state, model, wanted.release)
    }
  }

  claim if succeeds {
    result.release == (wanted.release else state.last_standing())
  }

  // A buyer is never told that a plan is complete if it lists a source that the lead took back.
  claim if succeeds and result.complete {
    every source in result.sources { state.withdrawals.row(source.release) is none }
  }

  range = state.range()
  builds = wanted.builds.map(build => find_build(range, build))
  check_release(state, wanted.release)
  check_release(state, wanted.since)

  plan = released_plan(state, range, builds, wanted.release)
  differences = wanted.since.map(since => {
    plans.differences(released_plan(state, range, builds, since).parts, plan.parts)
      .map(one => view(one))
  })

  PlanView {
    release: wanted.release else state.last_standing(),
    complete: plan.unsettled.is_empty() and plan.withdrawn.is_empty(),
    parts: replies.totals_in_order(plan.parts),
    sources: plan.sources.map(source => SourceView {
      release: source.release,
      models: range.described(source.snapshot.models),
    }),
    edited: range.described(plan.edited),
    unsettled: range.described(plan.unsettled),
    withdrawn: range.described(plan.withdrawn),
    differences,
  }
}

fn view(difference: Difference) -> DifferenceView {
  sign = if difference.change.negative { "-" } else { "" }
  DifferenceView {
    part: difference.part,
    before: totals.text(difference.before),
    after: totals.text(difference.after),
    change: "{sign}{totals.text(difference.change.magnitude)}",
  }
}

fn find_build(range: Range, wanted: BuildWanted) -> Build {
  claim if succeeds {
    result.units == wanted.units
      and range.models.get(result.model) is some(found)
      and found.capacity == wanted.capacity
      and found.voltage == wanted.voltage
      and found.finish == wanted.finish
  }

  model = Model { capacity: wanted.capacity, voltage: wanted.voltage, finish: wanted.finish }
  id = range.find(model) else fail refusals.unknown_model(model)
  Build { model: id, units: wanted.units }
}

fn check_release(state: State, wanted: Int?) {
  if wanted is some(number) and not state.releases.has(number) {
    fail error.new(422, "there's no release {number}", code: "no_release")
  }
}

fn released_plan(state: State, range: Range, builds: [Build], named: Int?) -> Plan {
  plans.total(state, builds, named) catch Unreleased(missing) {
    fail refusals.unreleased(state, range.models[missing.model], named else state.last_release())
  }
}
