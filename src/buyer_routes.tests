import server/scenarios
import ./scenes { with_team }

with scenarios

test "a buyer fetches one model's totals" {
  with_team(team => {
    expect team.buyer.get("/models/9k/115V/white/parts").json_at("parts")
      == `[{"part":"M4","quantity":"8"},{"part":"MOTOR","quantity":"2"}]`
    expect team.buyer.get("/models/12k/115V/white/parts").text_at("parts.0.quantity") == "11"
    expect team.buyer.get("/models/12k/115V/black/parts").status() == 404
  })
}
