// Withdrawing a release, and what that does to plans.
import tasks
import server/scenarios { kill, Reply, start, wait }
import /test/helpers/bodies { all_models }
import ./plan_scenes { both, differences, send_builds, the_plan }
import ./samples { set_gas, set_screws }
import ./scenes {
  export, member, only_12k, only_18k, only_9k, parts, refusal, send_edit, send_release,
  send_withdrawal, Team, with_three_models,
}

with scenarios

test "a withdrawn release is shown as before, with who withdrew it, when and why" {
  with_three_models(team => {
    (first, second) = (send_release(team.lead, 2), send_release(team.lead, 2, only_9k))
    wait(2h)
    withdrawn = send_withdrawal(member("liv", :lead), 1, `{"note":"too soon"}`)
    at = withdrawn.text_at("withdrawn.at")
    expect withdrawn.status() == 200 and at.starts_with("2027-03-01T11:")
    expect withdrawn.body
      == first.body.trim_suffix("}")
        + `,"withdrawn":{"author":"liv","at":"AT","note":"too soon"}}`.replace("AT", at)

    kill()
    start([])
    expect team.buyer.get("/releases/1").body == withdrawn.body
    third = team.buyer.get("/releases/3")
    expect third.text_at("author") == "liv" and third.text_at("at") == at
    expect team.buyer.get("/releases").json_at("releases")
      == "[{withdrawn.body},{second.body},{third.body}]"
    expect not second.contains("withdrawn")
    expect team.buyer.get("/models").int_at("revision") == 2
  })
}

test "only a release that stands is withdrawn, and its number isn't used again" {
  with_three_models(team => {
    _ = send_release(team.lead, 2)
    for number in [-1, 0, 2] { expect send_withdrawal(team.lead, number).status() == 404 }
    expect send_withdrawal(team.lead, 1, `{"notes":"misspelled"}`).status() == 400

    withdrawn = send_withdrawal(team.lead, 1, each("", `{}`))
    expect withdrawn.text_at("withdrawn.note") == ""
    expect refusal(send_withdrawal(team.lead, 1, `{"note":"again"}`)) == "409 withdrawn"
    expect team.buyer.get("/releases/1").body == withdrawn.body
    expect send_release(team.lead, 2).int_at("release") == 2
  })
}

test "whatever fails, an acknowledged withdrawal is kept, and a retry gets the same reply" {
  with_three_models(team => {
    _ = send_release(team.lead, 2)
    retrying = team.lead.with_header("idempotency-key", "slip")
    reply = simulate(() => send_withdrawal(retrying, 1))
    shown = team.buyer.get("/releases/1")
    retry = send_withdrawal(retrying, 1)
    expect retry.status() == 200 and team.buyer.get("/releases/1").body == retry.body
    if reply.end is :status(200) { expect shown.body == reply.body and retry.body == reply.body }
  })
}

// Runs a scene at revision 3. Release 1 has 9k and 12k, and release 2 has all three with 85 of gas.
fn with_slip(scene: fn(Team)) {
  with_three_models(team => {
    _ = send_release(team.lead, 2, both)
    _ = send_edit(team.ann, 2, all_models, [set_gas("85")])
    expect send_release(team.lead, 3).int_at("release") == 2
    scene(team)
  })
}

// A complete plan's reply, as it is once the source of these models is withdrawn.
fn if_withdrawn(plan: Reply, models: Str) -> Text {
  plan.body
    .replace(`"complete":true`, `"complete":false`)
    .replace(`"withdrawn":{"count":0,"when":[]}`, `"withdrawn":` + models)
}

const described_both = `{"count":2,"when":[{"capacity":["9k","12k"]}]}`
const described_9k = `{"count":1,"when":[{"capacity":["9k"]}]}`

const from_first = `[{"release":1,"models":{"count":2,"when":[{"capacity":["9k","12k"]}]}}]`

const from_first_and_third = `[{"release":1,"models":{"count":1,"when":[{"capacity":["9k"]}]}},`
  + `{"release":3,"models":{"count":1,"when":[{"capacity":["12k"]}]}}]`

test "a plan falls back to the earlier release, and the list stays as it is" {
  with_slip(team => {
    expect the_plan(team).int_at("release") == 2 and parts(the_plan(team)) == "M4 1120, R32 11900"
    expect send_withdrawal(team.lead, 2).status() == 200
    plan = the_plan(team)
    expect plan.int_at("release") == 1 and parts(plan) == "M4 1120, R32 119"
    expect plan.json_at("complete") == "true" and plan.json_at("sources") == from_first
    expect plan.json_at("edited.when") == both
    expect team.buyer.get("/models").int_at("revision") == 3
    expect parts(export(team.buyer, "12k")) == "M4 8, R32 85"

    kill()
    start([])
    expect the_plan(team).body == plan.body
  })
}

test "a withdrawn release is still shown, and a model that had no other is unreleased" {
  with_slip(team => {
    withdrawn = send_withdrawal(team.lead, 2, `{"note":"gas slip"}`)
    expect withdrawn.int_at("release") == 2 and withdrawn.int_at("revision") == 3
    expect withdrawn.int_at("models.count") == 3
    expect withdrawn.text_at("withdrawn.author") == "lee"
    expect withdrawn.text_at("withdrawn.note") == "gas slip"
    expect team.buyer.get("/releases/2").body == withdrawn.body

    first = team.buyer.get("/releases/1")
    expect team.buyer.get("/releases").json_at("releases") == "[{first.body},{withdrawn.body}]"
    expect not first.contains("withdrawn")
    refused = send_builds(team.buyer, [("18k", 1)])
    expect refusal(refused) == "409 unreleased 18k/230V/white"
    expect refused.text_at("message") == "18k/230V/white: isn't in any release up to 2 that stands"
  })
}

test "a later release passes over the withdrawn one" {
  with_slip(team => {
    _ = send_withdrawal(team.lead, 2)
    _ = send_edit(team.ann, 3, only_12k, [set_gas("0.9")])
    expect send_release(team.lead, 4, only_12k).int_at("release") == 3
    plan = the_plan(team)
    expect plan.int_at("release") == 3 and parts(plan) == "M4 1120, R32 121"
    expect plan.json_at("sources") == from_first_and_third
    expect plan.json_at("edited.when") == only_9k
    expect differences(the_plan(team, "'since':1")) == "R32 119 121 2"
    expect the_plan(team, "'release':3").body == plan.body
  })
}

test "with every release withdrawn, models wait to be released again" {
  with_slip(team => {
    for release in [2, 1] { expect send_withdrawal(team.lead, release).status() == 200 }
    expect refusal(the_plan(team)) == "409 unreleased 9k/230V/white"
    expect send_release(team.lead, 3).int_at("release") == 3
    expect parts(the_plan(team)) == "M4 1120, R32 11900"
  })
}

test "a conflict neither stops a withdrawal nor is changed by it" {
  with_slip(team => {
    _ = send_edit(team.ann, 3, only_12k, [set_screws(6)])
    _ = send_edit(team.bo, 3, all_models, [set_screws(8)])
    conflict = team.lead.get("/conflicts/5")
    expect conflict.json_at("unsettled.when") == only_12k
    expect send_withdrawal(team.lead, 2).status() == 200
    expect team.lead.get("/conflicts/5").body == conflict.body

    plan = the_plan(team)
    expect parts(plan) == "M4 1120, R32 119" and plan.json_at("complete") == "false"
    expect plan.json_at("unsettled.when") == only_12k
  })
}

test "only a lead withdraws a release, and only once" {
  with_slip(team => {
    for other in [team.ann, team.buyer] { expect send_withdrawal(other, 2).status() == 403 }
    expect parts(the_plan(team)) == "M4 1120, R32 11900"
    expect send_withdrawal(team.lead, 3).status() == 404

    retrying = team.lead.with_header("idempotency-key", "slip")
    (first, second) = (send_withdrawal(retrying, 2), send_withdrawal(retrying, 2))
    expect first.status() == 200 and second.status() == 200
    expect second.json_at("withdrawn") == first.json_at("withdrawn")
    expect refusal(send_withdrawal(team.lead, 2)) == "409 withdrawn"
  })
}

test "a plan that names a withdrawn release keeps its parts, and `since` shows the correction" {
  with_slip(team => {
    (first, second) = (the_plan(team, "'release':1"), the_plan(team, "'release':2"))
    _ = send_withdrawal(team.lead, 2)
    expect the_plan(team, "'release':2").body == if_withdrawn(second, described_both)
    expect differences(the_plan(team, "'since':2")) == "R32 11900 119 -11781"

    _ = send_withdrawal(team.lead, 1)
    expect the_plan(team, "'release':1").body == if_withdrawn(first, described_both)
    expect the_plan(team, "'release':2").body == if_withdrawn(second, described_both)
  })
}

test "withdrawing an older release changes only its models, and not in a plan that names a later" {
  with_slip(team => {
    _ = send_edit(team.ann, 3, only_12k, [set_gas("0.9")])
    _ = send_release(team.lead, 4, only_12k)
    ordered = the_plan(team)
    expect ordered.int_at("release") == 3 and parts(ordered) == "M4 1120, R32 8536"

    _ = send_withdrawal(team.lead, 2)
    plan = the_plan(team)
    expect plan.int_at("release") == 4 and parts(plan) == "M4 1120, R32 121"
    expect plan.json_at("sources") == from_first_and_third
    expect the_plan(team, "'release':3").body == if_withdrawn(ordered, described_9k)
    expect differences(the_plan(team, "'since':3")) == "R32 8536 121 -8415"

    // The withdrawal's own release repeats the corrected plan, and so does the next.
    _ = send_release(team.lead, 4, only_12k)
    for later in [4, 5] {
      expect parts(the_plan(team, "'release':{later}")) == parts(plan)
    }
  })
}

test "a withdrawn release doesn't come back when the releases after it are withdrawn too" {
  with_slip(team => {
    for _ in 0..2 { _ = send_release(team.lead, 3, only_18k) }
    for release in [2, 4] { _ = send_withdrawal(team.lead, release) }
    plan = the_plan(team)
    expect plan.int_at("release") == 6 and plan.json_at("sources") == from_first
  })
}

test "of two withdrawals that race a release and a plan, one is made, and no named plan changes" {
  with_slip(team => {
    replies = simulate(
      only: [],
      () => tasks.map(["withdraw", "withdraw", "order"], job => match job {
        "withdraw" => send_withdrawal(team.lead, 2)
        else => the_plan(team, "'release':{send_release(team.lead, 3, only_18k).int_at("release")}")
      }),
    )

    expect replies[..2].map(reply => reply.status()).sorted() == [200, 409]
    expect replies.any(reply => reply.body == team.buyer.get("/releases/2").body)
    named = the_plan(team, "'release':3")
    is_slip = parts(replies[2]) == "M4 1120, R32 11900"
    expect replies[2].status() == 200
      and named.body
        == if is_slip { if_withdrawn(replies[2], described_both) } else { replies[2].body }
    expect parts(the_plan(team)) == "M4 1120, R32 119"
  })
}

test "a plan that draws on a withdrawn release says so, and isn't complete" {
  with_three_models(team => {
    _ = send_release(team.lead, 2, both)
    _ = send_edit(team.ann, 2, only_9k, [set_gas("85")])
    expect send_release(team.lead, 3, only_9k).int_at("release") == 2
    ordered = the_plan(team, "'release':2")
    expect parts(ordered) == "M4 1120, R32 8534" and ordered.json_at("complete") == "true"

    _ = send_withdrawal(team.lead, 2)
    named = the_plan(team, "'release':2")
    expect parts(named) == "M4 1120, R32 8534" and named.json_at("complete") == "false"
    expect named.json_at("withdrawn") == described_9k
    expect ordered.int_at("withdrawn.count") == 0

    compared = the_plan(team, "'since':2")
    expect compared.int_at("release") == 1 and parts(compared) == "M4 1120, R32 119"
    expect compared.json_at("complete") == "true" and compared.int_at("withdrawn.count") == 0
    expect differences(compared) == "R32 8534 119 -8415"
  })
}

test "the release that a plan reports after a withdrawal gives the same parts again" {
  with_slip(team => {
    expect send_release(team.lead, 3, only_18k).int_at("release") == 3
    withdrawn = send_withdrawal(member("liv", :lead), 2, `{"note":"gas slip"}`)
    expect withdrawn.body == team.buyer.get("/releases/2").body
    plan = the_plan(team)
    expect parts(plan) == "M4 1120, R32 119" and plan.json_at("complete") == "true"
    expect the_plan(team, "'release':{plan.int_at("release")}").body == plan.body
    expect plan.int_at("release") == 4 and plan.json_at("sources") == from_first
    expect the_plan(team, "'since':4").json_at("differences") == "[]"

    releases = team.buyer.get("/releases")
    expect releases.int_at("releases.size") == 4
    expect releases.json_at("releases.3")
      == `{"release":4,"revision":3,"models":{"count":0,"when":[]},`
        + withdrawn.json_at("withdrawn").trim_prefix("\{")

    earlier = the_plan(team, "'release':3")
    expect parts(earlier) == "M4 1120, R32 11900" and earlier.json_at("complete") == "false"
    _ = send_edit(team.ann, 3, all_models, [set_gas("1.2")])
    expect send_release(team.lead, 4).int_at("release") == 5
    expect differences(the_plan(team, "'since':4")) == "R32 119 168 49"
  })
}

test "a withdrawal makes one release, only while a later one stands, and that stands for good" {
  with_slip(team => {
    _ = send_release(team.lead, 3, only_18k)
    retrying = team.lead.with_header("idempotency-key", "slip")
    for _ in 0..2 { expect send_withdrawal(retrying, 2).status() == 200 }
    kill()
    start([])
    expect team.buyer.get("/releases").int_at("releases.size") == 4
    expect refusal(send_withdrawal(team.lead, 4)) == "422 no_models"

    expect send_release(team.lead, 3, only_18k).int_at("release") == 5
    expect send_withdrawal(team.lead, 5).status() == 200
    expect team.buyer.get("/releases").int_at("releases.size") == 5
    expect the_plan(team).int_at("release") == 4 and parts(the_plan(team)) == "M4 1120, R32 119"

    expect send_withdrawal(team.lead, 3).status() == 200
    expect team.buyer.get("/releases/6").int_at("models.count") == 0
    expect refusal(send_builds(team.buyer, [("18k", 1)])) == "409 unreleased 18k/230V/white"
    named = send_builds(team.buyer, [("18k", 1)], "'release':4")
    expect parts(named) == "M4 8, R32 85" and named.json_at("complete") == "false"
  })
}
