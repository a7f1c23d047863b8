import server/scenarios { kill, start }
import /test/helpers/bodies { all_models }
import ./samples { set_screws }
import ./scenes { member, only_115, send_edit, with_server, with_team }

with scenarios

test "each combination is added once, and survives a crash" {
  with_server(() => {
    lead = member("lee", :lead)
    small = `{"capacity":["9k","12k"],"voltage":["115V","230V"],"finish":["white","white"]}`
    expect lead.post("/models", small).int_at("models.size") == 4
    expect lead.post("/models", small).text_at("error") == "exists"

    // Not every capacity is sold at every voltage.
    large = `{"capacity":["12k","24k"],"voltage":["230V"],"finish":["white"]}`
    expect lead.post("/models", large).json_at("models")
      == `[{"capacity":"24k","voltage":"230V","finish":"white"}]`

    kill()
    start([])
    expect lead.get("/models").int_at("models.size") == 5
  })
}

test "a bad name, an empty list or too many models adds nothing" {
  with_server(() => {
    lead = member("lee", :lead)
    for finish in [`[]`, `[""]`, `["a/b"]`, `[".."]`] {
      body = `{"capacity":["9k"],"voltage":["230V"],"finish":` + finish + "}"
      expect lead.post("/models", body).status() == 400
    }

    eleven = List.filled_by(11, i => "n{i}")
    body = json.object().put("capacity", eleven).put("voltage", eleven).put("finish", eleven)
    expect lead.post("/models", body.finish()).text_at("error") == "range_full"
    expect lead.get("/models").int_at("models.size") == 0
  })
}

const black =
  `{"capacity":["9k","12k"],"voltage":["115V"],"finish":["black"],"like":{"finish":"white"}}`

test "a new model starts as a copy, and is edited apart from then on" {
  with_team(team => {
    expect team.lead.post("/models", black.replace(`{"finish":"white"}`, "null")).text_at("error")
      == "like_needed"
    expect team.lead.post("/models", black.replace("white", "red")).text_at("error")
      == "unknown_model"
    added = team.lead.post("/models", black).int_at("revision")
    expect team.ann.get("/revisions/{added}").json_at("models.when") == `[{"finish":["black"]}]`

    expect send_edit(team.ann, team.base, all_models, [set_screws(6)]).text_at("error") == "stale"
    expect send_edit(team.ann, team.base, `[{"finish":["white"]}]`, [set_screws(6)]).status() == 201
    for (model, screws) in [
      ("9k/115V/black", "8"),
      ("12k/115V/black", "11"),
      ("9k/115V/white", "12"),
    ] {
      expect team.buyer.get("/models/{model}/export").text_at("parts.0.quantity") == screws
    }
  })
}

test "a model in conflict isn't copied, and a conflict doesn't spread to new models" {
  with_team(team => {
    _ = send_edit(team.ann, team.base, only_115, [set_screws(6)])
    id = send_edit(team.bo, team.base, all_models, [set_screws(8)]).int_at("revision")
    expect team.lead.post("/models", black).text_at("error") == "unsettled"
    expect team.lead.post("/models", black.replace("115V", "230V")).status() == 201
    expect scenes.send_settlement(team.lead, id, id, all_models, "proposed").int_at("settled.count")
      == 2
    expect team.buyer.get("/models/9k/230V/black/export").text_at("parts.0.quantity") == "16"
  })
}
