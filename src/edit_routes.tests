import server/scenarios { kill, start }
import ./scenes { all_models, only_115, send_edit, with_team }

with scenarios

test "an edit's lines are listed with their conditions, now and at earlier revisions" {
  with_team(team => {
    (before, motor) = (team.base, `{"op":"replace","part":"MOTOR","by":"MOTOR-115"}`)
    made = send_edit(team.ann, before, only_115, [motor])
    expect made.status() == 201 and made.int_at("revision") == before + 1
    expect made.json_at("changed") == `{"count":2,"when":[{"voltage":["115V"]}]}`
    expect send_edit(team.ann, before + 1, all_models, [`{"op":"remove","line":"fan"}`]).status()
      == 201

    kill()
    start([])
    expect team.buyer.get("/lines").int_at("lines.size") == 2
    expect team.buyer.get("/lines?revision=0").int_at("lines.size") == 0
    expect team.buyer.get("/lines?revision={before}").json_at("lines.1.variants.0.when")
      == all_models
    line = team.buyer.get("/lines?revision={before + 1}")
    expect line.text_at("lines.1.line") == "fan/motor" and line.int_at("lines.1.variants.size") == 2
    expect line.json_at("lines.1.variants.1.when") == only_115
    expect line.json_at("lines.1.variants.1.item")
      == `{"type":"part","part":"MOTOR-115","quantity":1.000000}`
  })
}

test "lines come in pages" {
  with_team(team => {
    first = team.buyer.get("/lines?limit=3")
    second = team.buyer.get(
      "/lines?limit=3&revision={first.int_at("revision")}&from={first.text_at("next")}"
    )
    expect first.int_at("lines.size") == 3 and second.int_at("lines.size") == 2
    expect second.text_at("lines.0.line") == "heater"
  })
}

test "an edit that's refused saves none of its changes" {
  with_team(team => {
    (listed, removal) = (team.ann.get("/lines").body, `{"op":"remove","line":"fan"}`)
    twice = send_edit(team.ann, team.base, all_models, [removal, removal])
    expect twice.status() == 422 and twice.text_at("error") == "no_line"
    expect twice.text_at("field") == "changes[1]"

    misspelled = send_edit(team.ann, team.base, `[{"voltage":["115v"]}]`, [removal])
    expect misspelled.text_at("error") == "unknown_option"
    expect misspelled.text_at("field") == "voltage=115v"

    // Skipping an axis that it doesn't know would widen the edit to every model.
    expect send_edit(team.ann, team.base, `[{"volts":["115V"]}]`, [removal]).status() == 400
    expect send_edit(team.ann, team.base, `[]`, [removal]).text_at("error") == "no_models"
    for base in [-1, team.base + 1] {
      expect send_edit(team.ann, base, all_models, [removal]).text_at("error") == "no_revision"
    }

    expect send_edit(team.buyer, team.base, all_models, [removal]).status() == 403
    expect team.ann.get("/lines").body == listed
  })
}
