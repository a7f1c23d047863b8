import server/scenarios
import ./scenes { with_team }

with scenarios

test "a revision shows its author, note, condition and changes" {
  with_team(team => {
    sent = `{"base":BASE,"when":[{"voltage":["115V"]}],"note":"No heat.","changes":[{"op":"remove","line":"heater"}]}`
    number = team.bo.post("/edits", sent.replace("BASE", "{team.base}")).int_at("revision")
    shown = team.ann.get("/revisions/{number}")
    expect shown.text_at("author") == "bo" and shown.text_at("note") == "No heat."
    expect shown.json_at("models.when") == `[{"voltage":["115V"]}]`
    expect shown.text_at("action.type") == "edit" and shown.int_at("action.base") == team.base
    expect shown.json_at("action.changes") == `[{"op":"remove","line":"heater"}]`
    expect team.ann.get("/revisions/{number + 1}").status() == 404
  })
}
