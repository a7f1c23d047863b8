import server/scenarios { kill, start }
import /test/helpers/bodies { all_models }
import ./plan_scenes { both, differences, send_builds, the_plan, with_release }
import ./samples { set_gas }
import ./scenes {
  export, only_12k, only_9k, parts, refusal, send_edit, send_release, with_three_models,
}

with scenarios

test "a plan is totaled once its models are released" {
  with_three_models(team => {
    expect refusal(the_plan(team)) == "409 unreleased 9k/230V/white"
    made = send_release(team.lead, 2, both)
    expect made.int_at("release") == 1 and made.int_at("revision") == 2
    expect team.buyer.get("/models").int_at("revision") == 2

    plan = the_plan(team)
    expect plan.body
      == `{"release":1,"complete":true,`
        + `"parts":[{"part":"M4","quantity":"1120"},{"part":"R32","quantity":"119"}],`
        + `"sources":[{"release":1,"models":{"count":2,"when":[{"capacity":["9k","12k"]}]}}],`
        + `"edited":{"count":0,"when":[]},"unsettled":{"count":0,"when":[]},`
        + `"withdrawn":{"count":0,"when":[]}}`
    expect send_builds(team.buyer, [("9k", 60), ("12k", 40), ("9k", 40)]).body == plan.body
    expect refusal(send_builds(team.buyer, [("9k", 100), ("12k", 40), ("18k", 1)]))
      == "409 unreleased 18k/230V/white"
  })
}

test "an edit reaches a plan only when its model is released again" {
  with_release(team => {
    _ = send_edit(team.ann, 2, all_models, [
      `{"op":"replace","part":"M4","by":"M5"}`,
      set_gas("0.9"),
    ])
    expect parts(export(team.buyer, "12k")) == "M5 8, R32 0.9"
    expect parts(the_plan(team)) == "M4 1120, R32 119"
      and the_plan(team).json_at("edited.when") == both

    expect refusal(send_release(team.lead, 2, only_12k)) == "409 stale 12k/230V/white"
    expect send_release(team.lead, 3, only_12k).int_at("release") == 2
    plan = the_plan(team)
    expect plan.int_at("release") == 2 and parts(plan) == "M4 800, M5 320, R32 121"
    expect plan.json_at("sources")
      == `[{"release":1,"models":{"count":1,"when":[{"capacity":["9k"]}]}},`
        + `{"release":2,"models":{"count":1,"when":[{"capacity":["12k"]}]}}]`
    expect plan.json_at("edited.when") == only_9k
    expect differences(the_plan(team, "'since':1"))
      == "M4 1120 800 -320, M5 0 320 320, R32 119 121 2"

    kill()
    start([])
    expect parts(the_plan(team, "'release':1")) == "M4 1120, R32 119"
  })
}

test "a plan's totals are exact, however large" {
  with_three_models(team => {
    _ = send_edit(team.ann, 2, all_models, [
      `{"op":"add_assembly","line":"a","quantity":1000000}`,
      `{"op":"add_assembly","line":"a/b","quantity":1000000}`,
      `{"op":"add_part","line":"a/b/wire","part":"W","quantity":999999.999999}`,
    ])
    _ = send_release(team.lead, 3)
    expect parts(send_builds(team.buyer, [("9k", 1_000_000), ("12k", 1)]))
      == "M4 8000008, R32 850000.85, W 1000000999998999999000000"
  })
}

test "a plan is refused if it's malformed, or has an unknown model or release" {
  with_release(team => {
    expect send_builds(team.buyer, []).status() == 400
    for units in ["0", "1.5", "1000001"] {
      build = `{"capacity":"9k","voltage":"230V","finish":"white","units":` + units + "}"
      expect team.buyer.post("/plans/totals", `{"builds":[` + build + "]}").status() == 400
    }

    expect refusal(send_builds(team.buyer, [("9k", 1), ("24k", 1)]))
      == "422 unknown_model 24k/230V/white"
    for number in [-1, 0, 2] {
      expect refusal(the_plan(team, "'release':{number}")) == "422 no_release"
      expect refusal(the_plan(team, "'since':{number}")) == "422 no_release"
    }
  })
}

test "a plan's refusals come in order" {
  with_three_models(team => {
    expect refusal(the_plan(team, "'since':1")) == "422 no_release"
    _ = send_release(team.lead, 2, only_9k)
    expect send_builds(team.buyer, [("24k", 1), ("9k", 0)]).status() == 400
    expect refusal(send_builds(team.buyer, [("12k", 1), ("24k", 1)], "'release':2"))
      == "422 unknown_model 24k/230V/white"
    expect refusal(the_plan(team, "'since':2")) == "422 no_release"
    expect refusal(the_plan(team, "'since':1")) == "409 unreleased 12k/230V/white"
  })
}

test "a part that's no longer used falls to 0, and a fall of any size has its sign" {
  with_release(team => {
    _ = send_edit(team.ann, 2, only_9k, [
      `{"op":"replace","part":"M4","by":"A4"}`,
      set_gas("0.849999"),
    ])
    _ = send_release(team.lead, 3)
    plan = send_builds(team.buyer, [("9k", 1)], "'since':1")
    expect parts(plan) == "A4 8, R32 0.849999"
    expect differences(plan) == "A4 0 8 8, M4 8 0 -8, R32 0.85 0.849999 -0.000001"
  })
}

test "a plan may have 2,000 builds and take 1 MiB, and no more" {
  with_release(team => {
    builds = List.filled(2_001, ("9k"[..], 1_000_000))
    expect send_builds(team.buyer, builds).status() == 400
    expect parts(send_builds(team.buyer, builds[1..])) == "M4 16000000000, R32 1700000000"

    opening = `{"builds":[{"capacity":"9k","voltage":"230V","finish":"white","units":1}`
    expect team.buyer.post("/plans/totals", opening.pad_end((1 << 20) - 1) + "]}").status() == 413
    expect team.buyer.post("/plans/totals", opening.pad_end((1 << 20) - 2) + "]}").status() == 200
  })
}
