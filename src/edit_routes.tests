import tasks
import server/scenarios { kill, start }
import /test/helpers/bodies { add_part, all_models, remove_line }
import ./samples { set_screws }
import ./scenes {
  export, exported_screws, only_115, only_12k, parts, send_edit, with_team, with_three_models,
}

with scenarios

test "an edit's lines are listed with their conditions, now and at earlier revisions" {
  with_team(team => {
    (before, motor) = (team.base, `{"op":"replace","part":"MOTOR","by":"MOTOR-115"}`)
    made = send_edit(team.ann, before, only_115, [motor])
    expect made.status() == 201 and made.int_at("revision") == before + 1
    expect made.json_at("changed") == `{"count":2,"when":[{"voltage":["115V"]}]}`
    expect send_edit(team.ann, before + 1, all_models, [`{"op":"remove","line":"fan"}`]).status()
      == 201

    kill()
    start([])
    expect team.buyer.get("/lines").int_at("lines.size") == 2
    expect team.buyer.get("/lines?revision=0").int_at("lines.size") == 0
    expect team.buyer.get("/lines?revision={before}").json_at("lines.1.variants.0.when")
      == all_models
    line = team.buyer.get("/lines?revision={before + 1}")
    expect line.text_at("lines.1.line") == "fan/motor" and line.int_at("lines.1.variants.size") == 2
    expect line.json_at("lines.1.variants.1.when") == only_115
    expect line.json_at("lines.1.variants.1.item")
      == `{"type":"part","part":"MOTOR-115","quantity":1.000000}`
  })
}

test "lines come in pages" {
  with_team(team => {
    first = team.buyer.get("/lines?limit=3")
    second = team.buyer.get(
      "/lines?limit=3&revision={first.int_at("revision")}&from={first.text_at("next")}"
    )
    expect first.int_at("lines.size") == 3 and second.int_at("lines.size") == 2
    expect second.text_at("lines.0.line") == "heater"
  })
}

test "an edit that's refused saves none of its changes" {
  with_team(team => {
    (listed, removal) = (team.ann.get("/lines").body, `{"op":"remove","line":"fan"}`)
    twice = send_edit(team.ann, team.base, all_models, [removal, removal])
    expect twice.status() == 422 and twice.text_at("error") == "no_line"
    expect twice.text_at("field") == "changes[1]"

    misspelled = send_edit(team.ann, team.base, `[{"voltage":["115v"]}]`, [removal])
    expect misspelled.text_at("error") == "unknown_option"
    expect misspelled.text_at("field") == "voltage=115v"

    // Skipping an axis that it doesn't know would widen the edit to every model.
    expect send_edit(team.ann, team.base, `[{"volts":["115V"]}]`, [removal]).status() == 400
    expect send_edit(team.ann, team.base, `[]`, [removal]).text_at("error") == "no_models"
    for base in [-1, team.base + 1] {
      expect send_edit(team.ann, base, all_models, [removal]).text_at("error") == "no_revision"
    }

    expect send_edit(team.buyer, team.base, all_models, [removal]).status() == 403
    expect team.ann.get("/lines").body == listed
  })
}

test "edits that are sent at once conflict only where they overlap, in any order" {
  with_team(team => {
    edits = [
      (team.ann, only_115, set_screws(6)),
      (team.bo, only_12k, set_screws(8)),
      (team.lead, all_models, Text(`{"op":"set_quantity","line":"fan","quantity":10}`)),
    ]

    replies = simulate(
      only: [],
      () => tasks.map(edits, ((by, when, change)) => send_edit(by, team.base, when, [change])),
    )
    expect replies.map(reply => reply.int_at("in_conflict.count")).sorted() == [0, 0, 1]
    expect exported_screws(team.buyer) == ["60", "40", "held", "83"]
  })
}

test "whatever fails, an acknowledged edit is kept, and a retry doesn't make it twice" {
  with_team(team => {
    edits = [
      (team.ann.with_header("idempotency-key", "a"), only_115, set_screws(6)),
      (team.bo.with_header("idempotency-key", "b"), only_12k, set_screws(8)),
    ]

    replies = simulate(
      () => tasks.map(edits, ((by, when, change)) => send_edit(by, team.base, when, [change]))
    )
    for i, (by, when, change) in edits {
      if replies[i].end is :status(201) {
        expect team.buyer.get("/lines").int_at("revision") >= replies[i].int_at("revision")
      }

      retry = send_edit(by, team.base, when, [change])
      expect retry.status() == 201
      if replies[i].end is :status(201) { expect retry.body == replies[i].body }
    }

    expect team.buyer.get("/lines").int_at("revision") == team.base + 2
    expect exported_screws(team.buyer) == ["12", "8", "held", "19"]
  })
}

test "a move merges with its line's removal, so the line survives in its new place" {
  with_three_models(team => {
    _ = send_edit(team.ann, 2, all_models, [remove_line("fan/screws")])
    moved =
      send_edit(team.bo, 2, all_models, [remove_line("fan/screws"), add_part("screws", "M4", 8)])
    expect moved.int_at("changed.count") == 3 and moved.int_at("in_conflict.count") == 0
    expect parts(export(team.buyer, "9k")) == "M4 8, R32 0.85"
  })
}
