// Has the built server total the largest plan on the largest list: 2,000 builds of 1,024 models
// that all differ, drawn from 50 releases, and compared with an earlier one. Then it
// withdraws the last releases, and totals the plan again.
import json { Json }
import web
import ./helpers/bodies { all_models, new_release, remove_line, replace_part, requoted }
import ./helpers/largest { clause_for, line_at }
import ./helpers/service { Counted, post, send_edit, Total }

data Source is Json { release: Int }
data Difference is Json { part: Text, before: Text, after: Text, change: Text }

data Plan is Json {
  parts: List<Total>,
  sources: List<Source>,
  edited: Counted,
  differences: List<Difference>,
}

// Releases every model, and then each again in one of 50 releases, with a line removed before each.
// Last, it replaces every screw, so that the released lines are all in the history.
fn release_in_turns(api: web.Client, base: Int) {
  _ = post(api, "/releases", new_release(base, all_models))
  var head = base
  for turn in 0..50 {
    head = send_edit(api, head, [remove_line(line_at(1_024 + turn))]).revision
    when = List.filled_by(1_024, i => i).filter(i => i % 50 == turn).map(i => clause_for(i))
    _ = post(api, "/releases", new_release(head, "[{when.join(",")}]"))
  }

  _ = send_edit(api, head, [replace_part("M4", "M5")])
}

// The models whose own release is after the first `standing` of the 50 fall back to release 1.
fn check_plan(api: web.Client, standing: Size) {
  var builds = List<Text>(), before = i128(0), after = i128(0)
  for entry in 0..2_000 {
    (i, units) = (entry % 1_024, 1_000_000 - entry)
    builds.push(
      "\{'capacity':'c{i / 64}','voltage':'v{i / 8 % 8}','finish':'f{i % 8}','units':{units}}"
    )
    each_line = i128(units) * (i + 1) * 3 * (1 << 29)
    before += each_line * 18_945
    after += each_line * if i % 50 < standing { 18_944 - i % 50 } else { 18_945 }
  }

  wanted = requoted("\{'builds':[{builds.join(",")}],'since':1}")
  plan = api.post_json<Plan>("/plans/totals", wanted)
  fall = Difference { part: "M4", before: "{before}", after: "{after}", change: "{after - before}" }
  first: List<Source> = if standing < 50 { [Source { release: 1 }] } else { [] }
  if plan.parts != [Total { part: "M4", quantity: "{after}" }]
      or plan.differences != [fall]
      or plan.sources != first + List.filled_by(standing, turn => Source { release: turn + 2 })
      or plan.edited.count != 1_024 {
    panic("the plan is wrong")
  }
}

fn main() {
  server = service.start()
  api = service.log_in()
  release_in_turns(api, largest.vary_assembly(api, largest.fill(api)))
  check_plan(api, standing: 50)
  for release in 42..=51 {
    _ = post(api, "/releases/{release}/withdrawal", requoted("\{'note':'{"n".repeat(2_000)}'}"))
  }

  check_plan(api, standing: 40)
  service.stop(server)
}
