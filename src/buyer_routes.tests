import json
import server/scenarios
import /test/helpers/bodies { all_models }
import ./range { Clause, Model }
import ./samples { set_screws }
import ./scenes { exported_screws, only_115, only_12k, send_edit, with_team }

with scenarios

test "a buyer fetches one model's totals" {
  with_team(team => {
    expect team.buyer.get("/models/9k/115V/white/parts").json_at("parts")
      == `[{"part":"M4","quantity":"8"},{"part":"MOTOR","quantity":"2"}]`
    expect team.buyer.get("/models/12k/115V/white/parts").text_at("parts.0.quantity") == "11"
    expect team.buyer.get("/models/12k/115V/black/parts").status() == 404
  })
}

test "a model in conflict can't be exported, while the others can" {
  with_team(team => {
    expect send_edit(team.ann, team.base, only_115, [set_screws(6)]).int_at("in_conflict.count")
      == 0
    second = send_edit(team.bo, team.base, only_12k, [set_screws(8)])
    expect second.json_at("in_conflict.when") == `[{"capacity":["12k"],"voltage":["115V"]}]`
    expect second.json_at("changed.when") == `[{"capacity":["12k"],"voltage":["230V"]}]`
    expect exported_screws(team.buyer) == ["12", "8", "held", "19"]

    provisional = team.buyer.get("/models/12k/115V/white/parts")
    expect provisional.json_at("complete") == "false"
      and provisional.text_at("parts.0.quantity") == "15"
    expect provisional.json_at("conflicts") == "[{second.int_at("revision")}]"
  })
}

test "a preview shows the models that the replacement then changes, and saves nothing" {
  with_team(team => {
    fields = `"part":"M4","by":"M5","line":"heater","when":[{"voltage":["115V"]}]}`
    preview = team.buyer.post("/replacements/preview", "\{" + fields)
    expect preview.json_at("models") == `[{"capacity":"12k","voltage":"115V","finish":"white"}]`

    made = send_edit(team.ann, team.base, all_models, [`{"op":"replace",` + fields])
    expect made.int_at("revision") == team.base + 1
    expect made.json_at("changed") == preview.json_at("affected")
  })
}

test "a preview covers every model by default, and warns of those in conflict" {
  with_team(team => {
    _ = send_edit(team.ann, team.base, only_115, [set_screws(6)])
    _ = send_edit(team.bo, team.base, only_115, [set_screws(8)])
    preview = team.buyer.post("/replacements/preview", `{"part":"M4","by":"M5"}`)
    expect preview.int_at("affected.count") == 4 and preview.json_at("unsettled.when") == only_115
    for idle in [`{"part":"M9","by":"M5"}`, `{"part":"M4","by":"M4"}`] {
      expect team.buyer.post("/replacements/preview", idle).json_at("affected")
        == `{"count":0,"when":[]}`
    }
  })
}

test "a replacement that names its models one by one can be previewed" {
  scenes.with_server(() => {
    lead = scenes.member("lee", :lead)
    range = json.object()
      .put("capacity", List.filled_by(16, i => "{9 + i}000-BTU"))
      .put("voltage", List.filled_by(8, i => "2{i}0V-60Hz"))
      .put("finish", List.filled_by(8, i => "RAL-901{i}-matte"))
    sold = json.parse(lead.post("/models", range.finish()).body).at("models")
    clauses = sold.decode<List<Model>>().map(model => Clause {
      capacity: [model.capacity],
      voltage: [model.voltage],
      finish: [model.finish],
    })

    screws = `{"op":"add_part","line":"screws","part":"M4","quantity":4}`
    expect send_edit(lead, 1, json.encode(clauses), [screws]).status() == 201
    asked = json.object().put("part", "M4").put("by", "M5").put("when", clauses)
    preview = lead.post("/replacements/preview", asked.finish())
    expect preview.status() == 200 and preview.int_at("affected.count") == 1_024
  })
}
