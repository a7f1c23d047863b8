import tasks
import server/scenarios { kill, start, wait }
import /test/helpers/bodies { all_models, remove_line }
import ./samples { set_screws }
import ./scenes {
  member, only_12k, only_18k, only_9k, refusal, send_edit, send_release, send_settlement,
  send_withdrawal, with_three_models,
}

with scenarios

test "buyers read a release as the lead made it, and it makes no revision" {
  with_three_models(team => {
    _ = send_edit(team.ann, 2, only_18k, [set_screws(6)])
    made = team.lead.post("/releases", `{"base":2,"when":[{"capacity":["9k","12k"]}],"note":"May"}`)
    expect made.status() == 201 and made.int_at("release") == 1 and made.int_at("revision") == 3
    expect made.json_at("models") == `{"count":2,"when":[{"capacity":["9k","12k"]}]}`
    expect made.text_at("author") == "lee" and made.text_at("note") == "May"
    expect made.text_at("at").starts_with("2027-03-01T09:")

    kill()
    start([])
    expect team.buyer.get("/releases/1").body == made.body
    expect team.buyer.get("/releases").json_at("releases") == "[{made.body}]"
    expect team.buyer.get("/releases/{each(0, 2)}").status() == 404
    expect team.buyer.get("/models").int_at("revision") == 3
  })
}

test "a model can be released again, and releases come in pages, oldest first" {
  with_three_models(team => {
    expect team.buyer.get("/releases").body == `{"releases":[]}`
    for number in 1..=11 {
      expect send_release(team.lead, 2).int_at("release") == number
    }

    first = team.buyer.get("/releases?limit=9")
    second = team.buyer.get("/releases?limit=9&from={first.text_at("next")}")
    expect first.int_at("releases.size") == 9 and first.int_at("releases.8.release") == 9
    expect second.int_at("releases.size") == 2 and second.int_at("releases.0.release") == 10
    expect not second.contains("next")
  })
}

test "a release's refusals come in order, name a model and save nothing" {
  with_three_models(team => {
    // 9k is left with only an assembly, 12k is in a conflict, and 18k is changed last.
    removals = [remove_line("gas"), remove_line("fan/screws")]
    _ = send_edit(team.ann, 2, only_9k, removals)
    for screws in [6, 8] { _ = send_edit(team.ann, 3, only_12k, [set_screws(screws)]) }
    _ = send_edit(team.ann, 5, only_18k, [set_screws(5)])

    misspelled = `[{"capacity":["9K"]}]`
    expect send_release(team.lead, 7, `[{"size":["9k"]}]`).status() == 400
    for base in [-1, 7] {
      expect refusal(send_release(team.lead, base, misspelled)) == "422 no_revision"
    }

    expect refusal(send_release(team.lead, 5, misspelled)) == "422 unknown_option capacity=9K"
    expect refusal(send_release(team.lead, 5, "[]")) == "422 no_models"
    expect refusal(send_release(team.lead, 5)) == "409 stale 18k/230V/white"
    expect refusal(send_release(team.lead, 6)) == "409 unsettled 12k/230V/white"
    _ = send_settlement(team.lead, 5, 6, all_models, "current")
    empty = send_release(team.lead, 6)
    expect refusal(empty) == "409 empty 9k/230V/white"
    expect empty.text_at("message") == "9k/230V/white: has no parts to total"
    expect team.buyer.get("/releases").int_at("releases.size") == 0
  })
}

test "a change that was undone doesn't make a release stale" {
  with_three_models(team => {
    _ = send_edit(team.ann, 2, all_models, [set_screws(6)])
    _ = send_edit(team.ann, 3, all_models, [set_screws(4)])
    expect send_release(team.lead, 2).int_at("revision") == 4
    expect refusal(send_release(team.lead, 3)) == "409 stale 9k/230V/white"
  })
}

test "a release that races edits is either made before them or refused, and never holds them up" {
  with_three_models(team => {
    _ = send_edit(team.ann, 2, all_models, [set_screws(6)])
    replies = simulate(
      only: [],
      () => tasks.map(["hold", "edit", "release", "release"], job => match job {
        "hold" => send_edit(team.bo, 2, only_12k, [set_screws(8)])
        "edit" => send_edit(team.ann, 3, only_9k, [set_screws(5)])
        else => send_release(team.lead, 3)
      }),
    )

    expect replies[0].int_at("in_conflict.count") == 1 and replies[1].int_at("changed.count") == 1
    var numbers = List<Int>()
    for reply in replies[2..] {
      if reply.status() == 201 {
        expect reply.int_at("revision") == 3
        numbers.push(reply.int_at("release"))
      } else {
        expect ["409 stale 9k/230V/white", "409 unsettled 12k/230V/white"].has(refusal(reply))
      }
    }

    expect numbers.sorted()
      == List.filled_by(team.buyer.get("/releases").int_at("releases.size"), i => i + 1)
  })
}

test "whatever fails, an acknowledged release is kept, and a retry doesn't make it twice" {
  with_three_models(team => {
    releases = [only_9k, only_12k].map(
      when => (team.lead.with_header("idempotency-key", "{when.size}"), when)
    )
    replies = simulate(() => tasks.map(releases, ((by, when)) => send_release(by, 2, when)))
    for i, (by, when) in releases {
      is_acknowledged = replies[i].end is :status(201)
      if is_acknowledged {
        expect team.buyer.get("/releases/{replies[i].int_at("release")}").body == replies[i].body
      }

      retry = send_release(by, 2, when)
      expect retry.status() == 201 and retry.json_at("models.when") == when
      if is_acknowledged { expect retry.body == replies[i].body }
    }

    expect team.buyer.get("/releases").int_at("releases.size") == 2
  })
}

test "a withdrawn release is shown as before, with who withdrew it, when and why" {
  with_three_models(team => {
    (first, second) = (send_release(team.lead, 2), send_release(team.lead, 2, only_9k))
    wait(2h)
    withdrawn = send_withdrawal(member("liv", :lead), 1, `{"note":"too soon"}`)
    at = withdrawn.text_at("withdrawn.at")
    expect withdrawn.status() == 200 and at.starts_with("2027-03-01T11:")
    expect withdrawn.body
      == first.body.trim_suffix("}")
        + `,"withdrawn":{"author":"liv","at":"AT","note":"too soon"}}`.replace("AT", at)

    kill()
    start([])
    expect team.buyer.get("/releases/1").body == withdrawn.body
    third = team.buyer.get("/releases/3")
    expect third.text_at("author") == "liv" and third.text_at("at") == at
    expect team.buyer.get("/releases").json_at("releases")
      == "[{withdrawn.body},{second.body},{third.body}]"
    expect not second.contains("withdrawn")
    expect team.buyer.get("/models").int_at("revision") == 2
  })
}

test "only a release that stands is withdrawn, and its number isn't used again" {
  with_three_models(team => {
    _ = send_release(team.lead, 2)
    for number in [-1, 0, 2] { expect send_withdrawal(team.lead, number).status() == 404 }
    expect send_withdrawal(team.lead, 1, `{"notes":"misspelled"}`).status() == 400

    withdrawn = send_withdrawal(team.lead, 1, each("", `{}`))
    expect withdrawn.text_at("withdrawn.note") == ""
    expect refusal(send_withdrawal(team.lead, 1, `{"note":"again"}`)) == "409 withdrawn"
    expect team.buyer.get("/releases/1").body == withdrawn.body
    expect send_release(team.lead, 2).int_at("release") == 2
  })
}

test "whatever fails, an acknowledged withdrawal is kept, and a retry gets the same reply" {
  with_three_models(team => {
    _ = send_release(team.lead, 2)
    retrying = team.lead.with_header("idempotency-key", "slip")
    reply = simulate(() => send_withdrawal(retrying, 1))
    shown = team.buyer.get("/releases/1")
    retry = send_withdrawal(retrying, 1)
    expect retry.status() == 200 and team.buyer.get("/releases/1").body == retry.body
    if reply.end is :status(200) { expect shown.body == reply.body and retry.body == reply.body }
  })
}
