import tasks
import server/scenarios { kill, start, wait }
import /test/helpers/bodies { all_models, remove_line }
import ./plan_scenes { differences, send_builds, the_plan, with_release }
import ./samples { set_gas, set_screws }
import ./scenes {
  add_24k, member, only_12k, only_18k, only_9k, parts, refusal, send_edit, send_release,
  send_settlement, with_three_models,
}

with scenarios

test "buyers read a release as the lead made it, and it makes no revision" {
  with_three_models(team => {
    _ = send_edit(team.ann, 2, only_18k, [set_screws(6)])
    made = team.lead.post("/releases", `{"base":2,"when":[{"capacity":["9k","12k"]}],"note":"May"}`)
    expect made.status() == 201 and made.int_at("release") == 1 and made.int_at("revision") == 3
    expect made.json_at("models") == `{"count":2,"when":[{"capacity":["9k","12k"]}]}`
    expect made.text_at("author") == "lee" and made.text_at("note") == "May"
    expect made.text_at("at").starts_with("2027-03-01T09:")

    kill()
    start([])
    expect team.buyer.get("/releases/1").body == made.body
    expect team.buyer.get("/releases").json_at("releases") == "[{made.body}]"
    expect team.buyer.get("/releases/{each(0, 2)}").status() == 404
    expect team.buyer.get("/models").int_at("revision") == 3
  })
}

test "a model can be released again, and releases come in pages, oldest first" {
  with_three_models(team => {
    expect team.buyer.get("/releases").body == `{"releases":[]}`
    for number in 1..=11 {
      expect send_release(team.lead, 2).int_at("release") == number
    }

    first = team.buyer.get("/releases?limit=9")
    second = team.buyer.get("/releases?limit=9&from={first.text_at("next")}")
    expect first.int_at("releases.size") == 9 and first.int_at("releases.8.release") == 9
    expect second.int_at("releases.size") == 2 and second.int_at("releases.0.release") == 10
    expect not second.contains("next")
  })
}

test "a release's refusals come in order, name a model and save nothing" {
  with_three_models(team => {
    // 9k is left with only an assembly, 12k is in a conflict, and 18k is changed last.
    removals = [remove_line("gas"), remove_line("fan/screws")]
    _ = send_edit(team.ann, 2, only_9k, removals)
    for screws in [6, 8] { _ = send_edit(team.ann, 3, only_12k, [set_screws(screws)]) }
    _ = send_edit(team.ann, 5, only_18k, [set_screws(5)])

    misspelled = `[{"capacity":["9K"]}]`
    expect send_release(team.lead, 7, `[{"size":["9k"]}]`).status() == 400
    for base in [-1, 7] {
      expect refusal(send_release(team.lead, base, misspelled)) == "422 no_revision"
    }

    expect refusal(send_release(team.lead, 5, misspelled)) == "422 unknown_option capacity=9K"
    expect refusal(send_release(team.lead, 5, "[]")) == "422 no_models"
    expect refusal(send_release(team.lead, 5)) == "409 stale 18k/230V/white"
    expect refusal(send_release(team.lead, 6)) == "409 unsettled 12k/230V/white"
    _ = send_settlement(team.lead, 5, 6, all_models, "current")
    empty = send_release(team.lead, 6)
    expect refusal(empty) == "409 empty 9k/230V/white"
    expect empty.text_at("message") == "9k/230V/white: has no parts to total"
    expect team.buyer.get("/releases").int_at("releases.size") == 0
  })
}

test "a change that was undone doesn't make a release stale" {
  with_three_models(team => {
    _ = send_edit(team.ann, 2, all_models, [set_screws(6)])
    _ = send_edit(team.ann, 3, all_models, [set_screws(4)])
    expect send_release(team.lead, 2).int_at("revision") == 4
    expect refusal(send_release(team.lead, 3)) == "409 stale 9k/230V/white"
  })
}

test "a release that races edits is either made before them or refused, and never holds them up" {
  with_three_models(team => {
    _ = send_edit(team.ann, 2, all_models, [set_screws(6)])
    replies = simulate(
      only: [],
      () => tasks.map(["hold", "edit", "release", "release"], job => match job {
        "hold" => send_edit(team.bo, 2, only_12k, [set_screws(8)])
        "edit" => send_edit(team.ann, 3, only_9k, [set_screws(5)])
        else => send_release(team.lead, 3)
      }),
    )

    expect replies[0].int_at("in_conflict.count") == 1 and replies[1].int_at("changed.count") == 1
    var numbers = List<Int>()
    for reply in replies[2..] {
      if reply.status() == 201 {
        expect reply.int_at("revision") == 3
        numbers.push(reply.int_at("release"))
      } else {
        expect ["409 stale 9k/230V/white", "409 unsettled 12k/230V/white"].has(refusal(reply))
      }
    }

    expect numbers.sorted()
      == List.filled_by(team.buyer.get("/releases").int_at("releases.size"), i => i + 1)
  })
}

test "whatever fails, an acknowledged release is kept, and a retry doesn't make it twice" {
  with_three_models(team => {
    releases = [only_9k, only_12k].map(
      when => (team.lead.with_header("idempotency-key", "{when.size}"), when)
    )
    replies = simulate(() => tasks.map(releases, ((by, when)) => send_release(by, 2, when)))
    for i, (by, when) in releases {
      is_acknowledged = replies[i].end is :status(201)
      if is_acknowledged {
        expect team.buyer.get("/releases/{replies[i].int_at("release")}").body == replies[i].body
      }

      retry = send_release(by, 2, when)
      expect retry.status() == 201 and retry.json_at("models.when") == when
      if is_acknowledged { expect retry.body == replies[i].body }
    }

    expect team.buyer.get("/releases").int_at("releases.size") == 2
  })
}

test "a model in conflict can't be released, and its plan isn't complete" {
  with_release(team => {
    _ = send_edit(team.ann, 2, only_12k, [set_screws(6)])
    expect send_edit(team.bo, 2, all_models, [set_screws(8)]).json_at("in_conflict.when")
      == only_12k
    expect refusal(send_release(team.lead, 4)) == "409 unsettled 12k/230V/white"
    expect team.buyer.get("/releases").int_at("releases.size") == 1
    held = the_plan(team)
    expect parts(held) == "M4 1120, R32 119" and held.json_at("complete") == "false"
    expect held.json_at("unsettled.when") == only_12k

    expect send_release(team.lead, 4, only_9k).int_at("release") == 2
    alone = send_builds(team.buyer, [("9k", 100)])
    expect parts(alone) == "M4 1600, R32 85" and alone.json_at("complete") == "true"

    expect send_settlement(team.lead, 4, 4, all_models, "proposed").status() == 201
    settled = the_plan(team)
    expect parts(settled) == "M4 1920, R32 119" and settled.json_at("complete") == "true"
    expect settled.json_at("edited.when") == only_12k
  })
}

test "an edit from before a release is merged, and doesn't change it" {
  with_release(team => {
    _ = send_edit(team.ann, 2, only_9k, [set_gas("0.8")])
    expect send_release(team.lead, 3).int_at("release") == 2
    late = send_edit(team.bo, 2, all_models, [`{"op":"set_quantity","line":"fan","quantity":3}`])
    expect late.int_at("changed.count") == 3
    expect parts(the_plan(team)) == "M4 1120, R32 114"
    expect differences(the_plan(team, "'since':1")) == "R32 119 114 -5"
    expect the_plan(team, "'since':2").json_at("differences") == "[]"
    expect differences(the_plan(team, "'release':1,'since':2")) == "R32 114 119 5"
  })
}

test "a model that's copied from a released one isn't released" {
  with_release(team => {
    expect add_24k(team.lead, like: "18k").int_at("revision") == 3
    expect team.buyer.get("/releases/1").json_at("models")
      == `{"count":3,"when":[{"capacity":["9k","12k","18k"]}]}`
    expect refusal(send_builds(team.buyer, [("24k", 10)])) == "409 unreleased 24k/230V/white"

    expect refusal(send_release(team.lead, 2)) == "409 stale 24k/230V/white"
    expect send_release(team.lead, 3).int_at("release") == 2
    expect parts(send_builds(team.buyer, [("24k", 10)])) == "M4 80, R32 8.5"
    expect refusal(send_builds(team.buyer, [("24k", 10)], "'since':1"))
      == "409 unreleased 24k/230V/white"
  })
}

test "only a lead releases a model, and only one that has parts" {
  with_three_models(team => {
    removals = [remove_line("gas"), remove_line("fan/screws")]
    _ = send_edit(team.ann, 2, only_18k, removals)
    expect refusal(send_release(team.lead, 3)) == "409 empty 18k/230V/white"
    expect refusal(send_release(team.lead, 3, "[]")) == "422 no_models"
    for other in [team.ann, team.buyer] { expect send_release(other, 3, only_9k).status() == 403 }

    retrying = team.lead.with_header("idempotency-key", "may")
    for _ in 0..2 {
      expect send_release(retrying, 3, only_9k).int_at("release") == 1
    }

    expect team.buyer.get("/releases/2").status() == 404
    for (reader, status) in [(team.buyer, 200), (member("vi", :visitor), 403)] {
      expect reader.get("/releases/1").status() == status
      expect send_builds(reader, [("9k", 1)]).status() == status
    }
  })
}
