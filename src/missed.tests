// The edits that a held edit has missed, as the lead meets them.
import json
import server/scenarios { kill, Reply, start, TestClient }
import /test/helpers/bodies {
  add_part, all_models, narrowed, remove_line, replace_part, set_quantity,
}
import ./held_scenes { accept, cutout, element, heater, hold_heater, hold_slip, save }
import ./samples { no_fan, set_gas, set_screws }
import ./scenes {
  export, left_out, only_12k, only_9k, parts, refusal, send_settlement, with_three_models,
  with_two_models,
}

with scenarios

// Revisions 5 and 6 change the heater, and 7 doesn't.
fn edit_around_heater(lead: TestClient) {
  hold_heater(lead)
  save(lead, [cutout])
  save(lead, [replace_part("H1", "H2")])
  save(lead, [set_quantity("fan/blade", 2)])
}

// Each missed edit's revision and models, as in "5 12k".
fn missed_in(page: Reply) -> List<Text> {
  json.parse(page.body).at("missed").items().map(one => {
    when = one.at("models").at("when").item(0)
    "{one.at("revision").int()} {when.at("capacity").item(0).opt_text() else "both"}"
  })
}

test "a held edit is accepted only once the lead has named each edit that it missed" {
  with_two_models(team => {
    lead = team.lead
    edit_around_heater(lead)
    expect left_out(accept(lead, 4, 7)) == [5, 6]
    expect missed_in(lead.get("/conflicts/4")) == ["5 12k", "6 12k"]
    expect lead.get("/conflicts/4?from=z").json_at("missed.0")
      == `{"revision":5,"models":{"count":1,"when":[{"capacity":["12k"]}]}}`
    expect left_out(accept(lead, 4, 7, [5])) == [6]
    expect refusal(export(lead, "12k")) == "409 unsettled"

    expect accept(lead, 4, 7, [3, 5, 6]).int_at("revision") == 8
    expect parts(export(lead, "12k")) == "B1 4, H1 1, M4 16"
    expect lead.get("/revisions/8").json_at("action.despite") == "[3,5,6]"
  })
}

test "missed edits outlast a restart, come after `stale`, and never stop keeping `current`" {
  with_two_models(team => {
    lead = team.lead
    edit_around_heater(lead)
    kill()
    start([])
    expect missed_in(lead.get("/conflicts/4")) == ["5 12k", "6 12k"]
    expect accept(lead, 4, 4).text_at("error") == "stale"
    expect send_settlement(lead, 4, 7, all_models, "current").status() == 201
    expect parts(export(lead, "12k")) == "B1 4, M4 12"
    expect lead.get("/revisions/8").json_at("action.despite") == "[]"
  })
}

test "the lead carries missed edits over, with no wrong export in between" {
  with_two_models(team => {
    lead = team.lead
    edit_around_heater(lead)
    save(lead, [set_screws(8), heater, element, cutout, replace_part("H1", "H2")], only_12k)
    expect refusal(export(lead, "12k")) == "409 unsettled"
    expect send_settlement(lead, 4, 8, all_models, "current").status() == 201
    expect parts(export(lead, "12k")) == "B1 4, C1 1, H2 1, M4 16"
  })
}

test "an edit that's saved after the lead has read the conflict is missed too" {
  with_two_models(team => {
    lead = team.lead
    hold_heater(lead)
    expect missed_in(lead.get("/conflicts/4")).is_empty()
    save(lead, [cutout])
    expect left_out(accept(lead, 4, 4)) == [5]
  })
}

test "restoring a removed assembly misses a replacement that was made inside it" {
  with_two_models(team => {
    lead = team.lead
    save(lead, [replace_part("M4", "M5")])
    save(lead, [no_fan], only_12k)
    save(lead, [set_quantity("fan/blade", 3)], base: 2)
    expect left_out(accept(lead, 5, 5)) == [3]
    expect missed_in(lead.get("/conflicts/5")) == ["3 12k"]
    expect accept(lead, 5, 5, [3]).status() == 201
    expect parts(export(lead, "12k")) == "B1 6, M4 8"
  })
}

test "the removal that's in dispute isn't missed" {
  with_two_models(team => {
    lead = team.lead
    save(lead, [no_fan], only_12k)
    save(lead, [set_quantity("fan/blade", 3)], base: 2)
    expect missed_in(lead.get("/conflicts/4")).is_empty()
    expect accept(lead, 4, 4).status() == 201
    expect parts(export(lead, "12k")) == "B1 6, M4 8"
  })
}

test "a replacement is missed only within its own line and condition" {
  with_two_models(team => {
    lead = team.lead
    save(lead, [set_quantity("fan/blade", 2)])
    bracket = add_part("bracket", "M4", 2)
    save(lead, [set_quantity("fan/blade", 3), bracket], base: 2)
    save(lead, [replace_part("M4", "M5", line: "fan")], only_9k)
    save(lead, [narrowed(replace_part("M4", "M5"), only_12k)])
    expect missed_in(lead.get("/conflicts/4")) == ["6 12k"]
    expect left_out(accept(lead, 4, 6)) == [6]
    expect send_settlement(lead, 4, 6, only_9k, "proposed").status() == 201
    expect parts(export(lead, "9k")) == "B1 6, M4 2, M5 8"
  })
}

test "an edit that's held or dropped is missed as one that's merged is" {
  with_two_models(team => {
    lead = team.lead
    hold_heater(lead)
    save(lead, [set_screws(9), heater, cutout], only_12k, base: 2)
    expect missed_in(lead.get("/conflicts/4")) == ["5 12k"]
    expect missed_in(lead.get("/conflicts/5")) == ["4 12k"]
    expect send_settlement(lead, 5, 5, all_models, "current").status() == 201
    expect left_out(accept(lead, 4, 6)) == [5]
  })
}

test "a correction to a quantity that the held edit changes is missed" {
  with_three_models(team => {
    lead = team.lead
    hold_slip(lead)
    expect missed_in(lead.get("/conflicts/4")).is_empty()
    save(lead, [set_gas("0.85")])
    expect missed_in(lead.get("/conflicts/4")) == ["5 12k"]
    expect left_out(accept(lead, 4, 5)) == [5]
    expect accept(lead, 4, 5, [5]).status() == 201
    expect parts(export(lead, "12k")) == "M4 16, R32 85"
  })
}

test "so is an assembly's, but not one for another model, a disputed line or an unchanged one" {
  with_three_models(team => {
    lead = team.lead
    save(lead, [set_screws(6)], only_12k)
    save(lead, [set_screws(8), set_quantity("fan", 20)], base: 2)
    save(lead, [set_quantity("fan", 2)], only_9k)
    save(lead, [set_screws(7), set_gas("0.9")])
    expect missed_in(lead.get("/conflicts/4")).is_empty()
    save(lead, [set_quantity("fan", 2)])
    expect missed_in(lead.get("/conflicts/4")) == ["7 12k"]

    kill()
    start([])
    expect missed_in(lead.get("/conflicts/4")) == ["7 12k"]
    expect send_settlement(lead, 4, 7, all_models, "current").status() == 201
    expect parts(export(lead, "12k")) == "M4 14, R32 0.9"
  })
}

test "a correction that removes the line and adds it again isn't missed" {
  with_three_models(team => {
    lead = team.lead
    hold_slip(lead)
    save(lead, [remove_line("gas"), add_part("gas", "R32", 0.85)])
    expect missed_in(lead.get("/conflicts/4")).is_empty()
    expect accept(lead, 4, 5).status() == 201
    expect parts(export(lead, "9k")) == "M4 16, R32 0.85"
    expect parts(export(lead, "12k")) == "M4 16, R32 85"
  })
}

// For 12k alone, revision 4 adds a guard to the fan and is held, and revision 5 settles that.
// Revision 6 removes the fan, and revision 7, which was drafted before the settlement, restores it.
fn hold_fan_without_guard(lead: TestClient, keep: Str) {
  guard = add_part("fan/guard", "G1", 1)
  save(lead, [set_gas("0.9")], only_12k)
  save(lead, [set_gas("0.8"), guard], only_12k, base: 2)
  expect send_settlement(lead, 4, 4, all_models, keep).int_at("revision") == 5
  save(lead, [no_fan], only_12k)
  save(lead, [set_screws(6)], only_12k, base: 4)
}

test "an edit that was accepted after the held one's base is missed, under its own revision" {
  with_three_models(team => {
    lead = team.lead
    hold_fan_without_guard(lead, "proposed")
    expect missed_in(lead.get("/conflicts/7")) == ["4 12k"]
    expect left_out(accept(lead, 7, 7)) == [4] and left_out(accept(lead, 7, 7, [5])) == [4]
    expect accept(lead, 7, 7, [4]).status() == 201
    expect parts(export(lead, "12k")) == "M4 12, R32 0.8"
  })
}

test "one that was held before that base, and dropped, isn't missed" {
  with_three_models(team => {
    hold_fan_without_guard(team.lead, "current")
    expect missed_in(team.lead.get("/conflicts/7")).is_empty()
  })
}
