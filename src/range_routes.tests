import server/scenarios { kill, start }
import ./scenes { member, with_server }

with scenarios

test "each combination is added once, and survives a crash" {
  with_server(() => {
    lead = member("lee", :lead)
    small = `{"capacity":["9k","12k"],"voltage":["115V","230V"],"finish":["white","white"]}`
    expect lead.post("/models", small).int_at("models.size") == 4
    expect lead.post("/models", small).text_at("error") == "exists"

    // Not every capacity is sold at every voltage.
    large = `{"capacity":["12k","24k"],"voltage":["230V"],"finish":["white"]}`
    expect lead.post("/models", large).json_at("models")
      == `[{"capacity":"24k","voltage":"230V","finish":"white"}]`

    kill()
    start([])
    expect lead.get("/models").int_at("models.size") == 5
  })
}

test "a bad name, an empty list or too many models adds nothing" {
  with_server(() => {
    lead = member("lee", :lead)
    for finish in [`[]`, `[""]`, `["a/b"]`, `[".."]`] {
      body = `{"capacity":["9k"],"voltage":["230V"],"finish":` + finish + "}"
      expect lead.post("/models", body).status() == 400
    }

    eleven = List.filled_by(11, i => "n{i}")
    body = json.object().put("capacity", eleven).put("voltage", eleven).put("finish", eleven)
    expect lead.post("/models", body.finish()).text_at("error") == "range_full"
    expect lead.get("/models").int_at("models.size") == 0
  })
}
