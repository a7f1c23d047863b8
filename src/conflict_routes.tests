import server/scenarios
import ./scenes { all_models, only_115, only_12k, send_edit, set_screws, with_team }

with scenarios

const no_fan = `{"op":"remove","line":"fan"}`

test "a conflict describes its models, both sides and the edits that it's against" {
  with_team(team => {
    first = send_edit(team.ann, team.base, only_115, [set_screws(6)]).int_at("revision")
    id = send_edit(team.bo, team.base, only_12k, [set_screws(8)]).int_at("revision")
    overlap = `{"count":1,"when":[{"capacity":["12k"],"voltage":["115V"]}]}`
    listed = team.lead.get("/conflicts")
    expect listed.int_at("conflicts.size") == 1 and listed.int_at("conflicts.0.conflict") == id
    expect listed.json_at("conflicts.0.unsettled") == overlap

    shown = team.lead.get("/conflicts/{id}")
    expect shown.text_at("held_edit.author") == "bo" and shown.json_at("unsettled") == overlap
    expect shown.int_at("disputes.size") == 1 and shown.text_at("disputes.0.line") == "fan/screws"
    expect shown.json_at("disputes.0.models") == overlap
    expect shown.json_at("disputes.0.base.quantity") == "4.000000"
    expect shown.json_at("disputes.0.current.quantity") == "6.000000"
    expect shown.json_at("disputes.0.proposed.quantity") == "8.000000"
    expect shown.json_at("disputes.0.against") == "[{first}]"
    expect team.lead.get("/conflicts/{first}").status() == 404

    // The lead is shown the list as it is now.
    last = send_edit(team.ann, id, all_models, [no_fan]).int_at("revision")
    later = team.lead.get("/conflicts/{id}")
    expect later.int_at("revision") == last and later.text_at("disputes.0.line") == "fan"
    expect later.json_at("disputes.0.current") == "null"
      and later.json_at("disputes.0.against") == "[{last}]"
  })
}

test "a removal is against the edits inside its assembly, and disputes come in pages" {
  with_team(team => {
    first = send_edit(team.ann, team.base, only_12k, [`{"op":"replace","part":"M4","by":"M5"}`])
      .int_at("revision")
    id = send_edit(team.bo, team.base, all_models, [no_fan, `{"op":"remove","line":"heater"}`])
      .int_at("revision")
    page = team.lead.get("/conflicts/{id}?limit=1")
    expect page.int_at("disputes.size") == 1 and page.text_at("disputes.0.line") == "fan"
    expect page.json_at("disputes.0.proposed") == "null"
      and page.json_at("disputes.0.against") == "[{first}]"
    expect team.lead.get("/conflicts/{id}?from={page.text_at("next")}").text_at("disputes.0.line")
      == "heater"
  })
}
