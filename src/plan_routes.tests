// The numbered tests are the cases of the tickets that asked for plans, and for withdrawals.
import tasks
import server/scenarios { kill, Reply, start, TestClient }
import /test/helpers/bodies { all_models, remove_line, requoted }
import ./samples { set_gas, set_screws }
import ./scenes {
  export, listed, member, only_12k, only_18k, only_9k, parts, refusal, send_edit, send_release,
  send_settlement, send_withdrawal, Team, with_three_models,
}

with scenarios

// Each build is a capacity and its units. `more` has any other fields.
fn send_builds(buyer: TestClient, builds: [(Str, Int)], more: Str = "") -> Reply {
  entries = builds.map(((capacity, units)) => {
    "\{'capacity':'{capacity}','voltage':'230V','finish':'white','units':{units}}"
  })

  fields = if more.is_empty() { "" } else { ",{more}" }
  buyer.post("/plans/totals", requoted("\{'builds':[{entries.join(",")}]{fields}}"))
}

fn the_plan(team: Team, more: Str = "") -> Reply {
  send_builds(team.buyer, [("9k", 100), ("12k", 40)], more)
}

fn differences(reply: Reply) -> Text {
  listed(reply, "differences", ["part", "before", "after", "change"])
}

const both = `[{"capacity":["9k","12k"]}]`

// Runs a scene that starts with release 1 of every model.
fn with_release(scene: fn(Team)) {
  with_three_models(team => {
    expect send_release(team.lead, 2).int_at("release") == 1
    scene(team)
  })
}

test "1: a plan is totaled once its models are released" {
  with_three_models(team => {
    expect refusal(the_plan(team)) == "409 unreleased 9k/230V/white"
    made = send_release(team.lead, 2, both)
    expect made.int_at("release") == 1 and made.int_at("revision") == 2
    expect team.buyer.get("/models").int_at("revision") == 2

    plan = the_plan(team)
    expect plan.body
      == `{"release":1,"complete":true,`
        + `"parts":[{"part":"M4","quantity":"1120"},{"part":"R32","quantity":"119"}],`
        + `"sources":[{"release":1,"models":{"count":2,"when":[{"capacity":["9k","12k"]}]}}],`
        + `"edited":{"count":0,"when":[]},"unsettled":{"count":0,"when":[]},`
        + `"withdrawn":{"count":0,"when":[]}}`
    expect send_builds(team.buyer, [("9k", 60), ("12k", 40), ("9k", 40)]).body == plan.body
    expect refusal(send_builds(team.buyer, [("9k", 100), ("12k", 40), ("18k", 1)]))
      == "409 unreleased 18k/230V/white"
  })
}

test "2: an edit reaches a plan only when its model is released again" {
  with_release(team => {
    _ = send_edit(team.ann, 2, all_models, [
      `{"op":"replace","part":"M4","by":"M5"}`,
      set_gas("0.9"),
    ])
    expect parts(export(team.buyer, "12k")) == "M5 8, R32 0.9"
    expect parts(the_plan(team)) == "M4 1120, R32 119"
      and the_plan(team).json_at("edited.when") == both

    expect refusal(send_release(team.lead, 2, only_12k)) == "409 stale 12k/230V/white"
    expect send_release(team.lead, 3, only_12k).int_at("release") == 2
    plan = the_plan(team)
    expect plan.int_at("release") == 2 and parts(plan) == "M4 800, M5 320, R32 121"
    expect plan.json_at("sources")
      == `[{"release":1,"models":{"count":1,"when":[{"capacity":["9k"]}]}},`
        + `{"release":2,"models":{"count":1,"when":[{"capacity":["12k"]}]}}]`
    expect plan.json_at("edited.when") == only_9k
    expect differences(the_plan(team, "'since':1"))
      == "M4 1120 800 -320, M5 0 320 320, R32 119 121 2"

    kill()
    start([])
    expect parts(the_plan(team, "'release':1")) == "M4 1120, R32 119"
  })
}

test "3: a model in conflict can't be released, and its plan isn't complete" {
  with_release(team => {
    _ = send_edit(team.ann, 2, only_12k, [set_screws(6)])
    expect send_edit(team.bo, 2, all_models, [set_screws(8)]).json_at("in_conflict.when")
      == only_12k
    expect refusal(send_release(team.lead, 4)) == "409 unsettled 12k/230V/white"
    expect team.buyer.get("/releases").int_at("releases.size") == 1
    held = the_plan(team)
    expect parts(held) == "M4 1120, R32 119" and held.json_at("complete") == "false"
    expect held.json_at("unsettled.when") == only_12k

    expect send_release(team.lead, 4, only_9k).int_at("release") == 2
    alone = send_builds(team.buyer, [("9k", 100)])
    expect parts(alone) == "M4 1600, R32 85" and alone.json_at("complete") == "true"

    expect send_settlement(team.lead, 4, 4, all_models, "proposed").status() == 201
    settled = the_plan(team)
    expect parts(settled) == "M4 1920, R32 119" and settled.json_at("complete") == "true"
    expect settled.json_at("edited.when") == only_12k
  })
}

test "4: an edit from before a release is merged, and doesn't change it" {
  with_release(team => {
    _ = send_edit(team.ann, 2, only_9k, [set_gas("0.8")])
    expect send_release(team.lead, 3).int_at("release") == 2
    late = send_edit(team.bo, 2, all_models, [`{"op":"set_quantity","line":"fan","quantity":3}`])
    expect late.int_at("changed.count") == 3
    expect parts(the_plan(team)) == "M4 1120, R32 114"
    expect differences(the_plan(team, "'since':1")) == "R32 119 114 -5"
    expect the_plan(team, "'since':2").json_at("differences") == "[]"
    expect differences(the_plan(team, "'release':1,'since':2")) == "R32 114 119 5"
  })
}

test "5: a model that's copied from a released one isn't released" {
  with_release(team => {
    larger = `{"capacity":["24k"],"voltage":["230V"],"finish":["white"],"like":{"capacity":"18k"}}`
    expect team.lead.post("/models", larger).int_at("revision") == 3
    expect team.buyer.get("/releases/1").json_at("models")
      == `{"count":3,"when":[{"capacity":["9k","12k","18k"]}]}`
    expect refusal(send_builds(team.buyer, [("24k", 10)])) == "409 unreleased 24k/230V/white"

    expect refusal(send_release(team.lead, 2)) == "409 stale 24k/230V/white"
    expect send_release(team.lead, 3).int_at("release") == 2
    expect parts(send_builds(team.buyer, [("24k", 10)])) == "M4 80, R32 8.5"
    expect refusal(send_builds(team.buyer, [("24k", 10)], "'since':1"))
      == "409 unreleased 24k/230V/white"
  })
}

test "6: a plan's totals are exact, however large" {
  with_three_models(team => {
    _ = send_edit(team.ann, 2, all_models, [
      `{"op":"add_assembly","line":"a","quantity":1000000}`,
      `{"op":"add_assembly","line":"a/b","quantity":1000000}`,
      `{"op":"add_part","line":"a/b/wire","part":"W","quantity":999999.999999}`,
    ])
    _ = send_release(team.lead, 3)
    expect parts(send_builds(team.buyer, [("9k", 1_000_000), ("12k", 1)]))
      == "M4 8000008, R32 850000.85, W 1000000999998999999000000"
  })
}

test "7: only a lead releases a model, and only one that has parts" {
  with_three_models(team => {
    removals = [remove_line("gas"), remove_line("fan/screws")]
    _ = send_edit(team.ann, 2, only_18k, removals)
    expect refusal(send_release(team.lead, 3)) == "409 empty 18k/230V/white"
    expect refusal(send_release(team.lead, 3, "[]")) == "422 no_models"
    for other in [team.ann, team.buyer] { expect send_release(other, 3, only_9k).status() == 403 }

    retrying = team.lead.with_header("idempotency-key", "may")
    for _ in 0..2 {
      expect send_release(retrying, 3, only_9k).int_at("release") == 1
    }

    expect team.buyer.get("/releases/2").status() == 404
    for (reader, status) in [(team.buyer, 200), (member("vi", :visitor), 403)] {
      expect reader.get("/releases/1").status() == status
      expect send_builds(reader, [("9k", 1)]).status() == status
    }
  })
}

test "8: a plan is refused if it's malformed, or has an unknown model or release" {
  with_release(team => {
    expect send_builds(team.buyer, []).status() == 400
    for units in ["0", "1.5", "1000001"] {
      build = `{"capacity":"9k","voltage":"230V","finish":"white","units":` + units + "}"
      expect team.buyer.post("/plans/totals", `{"builds":[` + build + "]}").status() == 400
    }

    expect refusal(send_builds(team.buyer, [("9k", 1), ("24k", 1)]))
      == "422 unknown_model 24k/230V/white"
    for number in [-1, 0, 2] {
      expect refusal(the_plan(team, "'release':{number}")) == "422 no_release"
      expect refusal(the_plan(team, "'since':{number}")) == "422 no_release"
    }
  })
}

test "a plan's refusals come in order" {
  with_three_models(team => {
    expect refusal(the_plan(team, "'since':1")) == "422 no_release"
    _ = send_release(team.lead, 2, only_9k)
    expect send_builds(team.buyer, [("24k", 1), ("9k", 0)]).status() == 400
    expect refusal(send_builds(team.buyer, [("12k", 1), ("24k", 1)], "'release':2"))
      == "422 unknown_model 24k/230V/white"
    expect refusal(the_plan(team, "'since':2")) == "422 no_release"
    expect refusal(the_plan(team, "'since':1")) == "409 unreleased 12k/230V/white"
  })
}

test "a part that's no longer used falls to 0, and a fall of any size has its sign" {
  with_release(team => {
    _ = send_edit(team.ann, 2, only_9k, [
      `{"op":"replace","part":"M4","by":"A4"}`,
      set_gas("0.849999"),
    ])
    _ = send_release(team.lead, 3)
    plan = send_builds(team.buyer, [("9k", 1)], "'since':1")
    expect parts(plan) == "A4 8, R32 0.849999"
    expect differences(plan) == "A4 0 8 8, M4 8 0 -8, R32 0.85 0.849999 -0.000001"
  })
}

test "a plan may have 2,000 builds and take 1 MiB, and no more" {
  with_release(team => {
    builds = List.filled(2_001, ("9k"[..], 1_000_000))
    expect send_builds(team.buyer, builds).status() == 400
    expect parts(send_builds(team.buyer, builds[1..])) == "M4 16000000000, R32 1700000000"

    opening = `{"builds":[{"capacity":"9k","voltage":"230V","finish":"white","units":1}`
    expect team.buyer.post("/plans/totals", opening.pad_end((1 << 20) - 1) + "]}").status() == 413
    expect team.buyer.post("/plans/totals", opening.pad_end((1 << 20) - 2) + "]}").status() == 200
  })
}

// Runs a scene at revision 3. Release 1 has 9k and 12k, and release 2 has all three with 85 of gas.
fn with_slip(scene: fn(Team)) {
  with_three_models(team => {
    _ = send_release(team.lead, 2, both)
    _ = send_edit(team.ann, 2, all_models, [set_gas("85")])
    expect send_release(team.lead, 3).int_at("release") == 2
    scene(team)
  })
}

// A complete plan's reply, as it is once the source of these models is withdrawn.
fn if_withdrawn(plan: Reply, models: Str) -> Text {
  plan.body
    .replace(`"complete":true`, `"complete":false`)
    .replace(`"withdrawn":{"count":0,"when":[]}`, `"withdrawn":` + models)
}

const described_both = `{"count":2,"when":[{"capacity":["9k","12k"]}]}`
const described_9k = `{"count":1,"when":[{"capacity":["9k"]}]}`

const from_first = `[{"release":1,"models":{"count":2,"when":[{"capacity":["9k","12k"]}]}}]`

const from_first_and_third = `[{"release":1,"models":{"count":1,"when":[{"capacity":["9k"]}]}},`
  + `{"release":3,"models":{"count":1,"when":[{"capacity":["12k"]}]}}]`

test "withdrawal 1: a plan falls back to the earlier release, and the list stays as it is" {
  with_slip(team => {
    expect the_plan(team).int_at("release") == 2 and parts(the_plan(team)) == "M4 1120, R32 11900"
    expect send_withdrawal(team.lead, 2).status() == 200
    plan = the_plan(team)
    expect plan.int_at("release") == 1 and parts(plan) == "M4 1120, R32 119"
    expect plan.json_at("complete") == "true" and plan.json_at("sources") == from_first
    expect plan.json_at("edited.when") == both
    expect team.buyer.get("/models").int_at("revision") == 3
    expect parts(export(team.buyer, "12k")) == "M4 8, R32 85"

    kill()
    start([])
    expect the_plan(team).body == plan.body
  })
}

test "withdrawal 2: the release is still shown, and a model that had no other is unreleased" {
  with_slip(team => {
    withdrawn = send_withdrawal(team.lead, 2, `{"note":"gas slip"}`)
    expect withdrawn.int_at("release") == 2 and withdrawn.int_at("revision") == 3
    expect withdrawn.int_at("models.count") == 3
    expect withdrawn.text_at("withdrawn.author") == "lee"
    expect withdrawn.text_at("withdrawn.note") == "gas slip"
    expect team.buyer.get("/releases/2").body == withdrawn.body

    first = team.buyer.get("/releases/1")
    expect team.buyer.get("/releases").json_at("releases") == "[{first.body},{withdrawn.body}]"
    expect not first.contains("withdrawn")
    refused = send_builds(team.buyer, [("18k", 1)])
    expect refusal(refused) == "409 unreleased 18k/230V/white"
    expect refused.text_at("message") == "18k/230V/white: isn't in any release up to 2 that stands"
  })
}

test "withdrawal 3: a later release passes over the withdrawn one" {
  with_slip(team => {
    _ = send_withdrawal(team.lead, 2)
    _ = send_edit(team.ann, 3, only_12k, [set_gas("0.9")])
    expect send_release(team.lead, 4, only_12k).int_at("release") == 3
    plan = the_plan(team)
    expect plan.int_at("release") == 3 and parts(plan) == "M4 1120, R32 121"
    expect plan.json_at("sources") == from_first_and_third
    expect plan.json_at("edited.when") == only_9k
    expect differences(the_plan(team, "'since':1")) == "R32 119 121 2"
    expect the_plan(team, "'release':3").body == plan.body
  })
}

test "withdrawal 4: with every release withdrawn, models wait to be released again" {
  with_slip(team => {
    for release in [2, 1] { expect send_withdrawal(team.lead, release).status() == 200 }
    expect refusal(the_plan(team)) == "409 unreleased 9k/230V/white"
    expect send_release(team.lead, 3).int_at("release") == 3
    expect parts(the_plan(team)) == "M4 1120, R32 11900"
  })
}

test "withdrawal 5: a conflict neither stops a withdrawal nor is changed by it" {
  with_slip(team => {
    _ = send_edit(team.ann, 3, only_12k, [set_screws(6)])
    _ = send_edit(team.bo, 3, all_models, [set_screws(8)])
    conflict = team.lead.get("/conflicts/5")
    expect conflict.json_at("unsettled.when") == only_12k
    expect send_withdrawal(team.lead, 2).status() == 200
    expect team.lead.get("/conflicts/5").body == conflict.body

    plan = the_plan(team)
    expect parts(plan) == "M4 1120, R32 119" and plan.json_at("complete") == "false"
    expect plan.json_at("unsettled.when") == only_12k
  })
}

test "withdrawal 6: only a lead withdraws a release, and only once" {
  with_slip(team => {
    for other in [team.ann, team.buyer] { expect send_withdrawal(other, 2).status() == 403 }
    expect parts(the_plan(team)) == "M4 1120, R32 11900"
    expect send_withdrawal(team.lead, 3).status() == 404

    retrying = team.lead.with_header("idempotency-key", "slip")
    (first, second) = (send_withdrawal(retrying, 2), send_withdrawal(retrying, 2))
    expect first.status() == 200 and second.status() == 200
    expect second.json_at("withdrawn") == first.json_at("withdrawn")
    expect refusal(send_withdrawal(team.lead, 2)) == "409 withdrawn"
  })
}

test "a plan that names a withdrawn release keeps its parts, and `since` shows the correction" {
  with_slip(team => {
    (first, second) = (the_plan(team, "'release':1"), the_plan(team, "'release':2"))
    _ = send_withdrawal(team.lead, 2)
    expect the_plan(team, "'release':2").body == if_withdrawn(second, described_both)
    expect differences(the_plan(team, "'since':2")) == "R32 11900 119 -11781"

    _ = send_withdrawal(team.lead, 1)
    expect the_plan(team, "'release':1").body == if_withdrawn(first, described_both)
    expect the_plan(team, "'release':2").body == if_withdrawn(second, described_both)
  })
}

test "withdrawing an older release changes only its models, and not in a plan that names a later" {
  with_slip(team => {
    _ = send_edit(team.ann, 3, only_12k, [set_gas("0.9")])
    _ = send_release(team.lead, 4, only_12k)
    ordered = the_plan(team)
    expect ordered.int_at("release") == 3 and parts(ordered) == "M4 1120, R32 8536"

    _ = send_withdrawal(team.lead, 2)
    plan = the_plan(team)
    expect plan.int_at("release") == 4 and parts(plan) == "M4 1120, R32 121"
    expect plan.json_at("sources") == from_first_and_third
    expect the_plan(team, "'release':3").body == if_withdrawn(ordered, described_9k)
    expect differences(the_plan(team, "'since':3")) == "R32 8536 121 -8415"

    // The withdrawal's own release repeats the corrected plan, and so does the next.
    _ = send_release(team.lead, 4, only_12k)
    for later in [4, 5] {
      expect parts(the_plan(team, "'release':{later}")) == parts(plan)
    }
  })
}

test "a withdrawn release doesn't come back when the releases after it are withdrawn too" {
  with_slip(team => {
    for _ in 0..2 { _ = send_release(team.lead, 3, only_18k) }
    for release in [2, 4] { _ = send_withdrawal(team.lead, release) }
    plan = the_plan(team)
    expect plan.int_at("release") == 6 and plan.json_at("sources") == from_first
  })
}

test "of two withdrawals that race a release and a plan, one is made, and no named plan changes" {
  with_slip(team => {
    replies = simulate(
      only: [],
      () => tasks.map(["withdraw", "withdraw", "order"], job => match job {
        "withdraw" => send_withdrawal(team.lead, 2)
        else => the_plan(team, "'release':{send_release(team.lead, 3, only_18k).int_at("release")}")
      }),
    )

    expect replies[..2].map(reply => reply.status()).sorted() == [200, 409]
    expect replies.any(reply => reply.body == team.buyer.get("/releases/2").body)
    named = the_plan(team, "'release':3")
    is_slip = parts(replies[2]) == "M4 1120, R32 11900"
    expect replies[2].status() == 200
      and named.body
        == if is_slip { if_withdrawn(replies[2], described_both) } else { replies[2].body }
    expect parts(the_plan(team)) == "M4 1120, R32 119"
  })
}

test "a plan that draws on a withdrawn release says so, and isn't complete" {
  with_three_models(team => {
    _ = send_release(team.lead, 2, both)
    _ = send_edit(team.ann, 2, only_9k, [set_gas("85")])
    expect send_release(team.lead, 3, only_9k).int_at("release") == 2
    ordered = the_plan(team, "'release':2")
    expect parts(ordered) == "M4 1120, R32 8534" and ordered.json_at("complete") == "true"

    _ = send_withdrawal(team.lead, 2)
    named = the_plan(team, "'release':2")
    expect parts(named) == "M4 1120, R32 8534" and named.json_at("complete") == "false"
    expect named.json_at("withdrawn") == described_9k
    expect ordered.int_at("withdrawn.count") == 0

    compared = the_plan(team, "'since':2")
    expect compared.int_at("release") == 1 and parts(compared) == "M4 1120, R32 119"
    expect compared.json_at("complete") == "true" and compared.int_at("withdrawn.count") == 0
    expect differences(compared) == "R32 8534 119 -8415"
  })
}

test "the release that a plan reports after a withdrawal gives the same parts again" {
  with_slip(team => {
    expect send_release(team.lead, 3, only_18k).int_at("release") == 3
    withdrawn = send_withdrawal(member("liv", :lead), 2, `{"note":"gas slip"}`)
    expect withdrawn.body == team.buyer.get("/releases/2").body
    plan = the_plan(team)
    expect parts(plan) == "M4 1120, R32 119" and plan.json_at("complete") == "true"
    expect the_plan(team, "'release':{plan.int_at("release")}").body == plan.body
    expect plan.int_at("release") == 4 and plan.json_at("sources") == from_first
    expect the_plan(team, "'since':4").json_at("differences") == "[]"

    releases = team.buyer.get("/releases")
    expect releases.int_at("releases.size") == 4
    expect releases.json_at("releases.3")
      == `{"release":4,"revision":3,"models":{"count":0,"when":[]},`
        + withdrawn.json_at("withdrawn").trim_prefix("\{")

    earlier = the_plan(team, "'release':3")
    expect parts(earlier) == "M4 1120, R32 11900" and earlier.json_at("complete") == "false"
    _ = send_edit(team.ann, 3, all_models, [set_gas("1.2")])
    expect send_release(team.lead, 4).int_at("release") == 5
    expect differences(the_plan(team, "'since':4")) == "R32 119 168 49"
  })
}

test "a withdrawal makes one release, only while a later one stands, and that stands for good" {
  with_slip(team => {
    _ = send_release(team.lead, 3, only_18k)
    retrying = team.lead.with_header("idempotency-key", "slip")
    for _ in 0..2 { expect send_withdrawal(retrying, 2).status() == 200 }
    kill()
    start([])
    expect team.buyer.get("/releases").int_at("releases.size") == 4
    expect refusal(send_withdrawal(team.lead, 4)) == "422 no_models"

    expect send_release(team.lead, 3, only_18k).int_at("release") == 5
    expect send_withdrawal(team.lead, 5).status() == 200
    expect team.buyer.get("/releases").int_at("releases.size") == 5
    expect the_plan(team).int_at("release") == 4 and parts(the_plan(team)) == "M4 1120, R32 119"

    expect send_withdrawal(team.lead, 3).status() == 200
    expect team.buyer.get("/releases/6").int_at("models.count") == 0
    expect refusal(send_builds(team.buyer, [("18k", 1)])) == "409 unreleased 18k/230V/white"
    named = send_builds(team.buyer, [("18k", 1)], "'release':4")
    expect parts(named) == "M4 8, R32 85" and named.json_at("complete") == "false"
  })
}
