// The edits that a held edit has missed, as the lead meets them.
import json
import tasks
import server/scenarios { kill, Reply, start, TestClient }
import ./scenes {
  all_models, left_out, only_12k, refusal, send_edit, send_settlement, set_gas, set_screws,
  with_server, with_three_models,
}

with scenarios

const only_9k = `[{"capacity":["9k"]}]`
const no_fan = `{"op":"remove","line":"fan"}`
const heater = `{"op":"add_assembly","line":"heater","quantity":1}`
const element = `{"op":"add_part","line":"heater/element","part":"H1","quantity":1}`
const cutout = `{"op":"add_part","line":"heater/cutout","part":"C1","quantity":1}`
const stale_12k = "409 stale 12k/230V/white"

fn set_blades(quantity: Int) -> Text {
  "\{'op':'set_quantity','line':'fan/blade','quantity':{quantity}}"
}

fn set_fans(quantity: Int) -> Text { "\{'op':'set_quantity','line':'fan','quantity':{quantity}}" }

fn swap(part: Str, by: Str, more: Str = "") -> Text {
  "\{'op':'replace','part':'{part}','by':'{by}'{more}}"
}

// Saves the revision after the latest, which is also its base unless one is given. A change's
// JSON may have ' for ", so that it can be interpolated.
fn save(lead: TestClient, changes: [Str], when: Str = all_models, base: Int? = none) {
  head = lead.get("/models").int_at("revision")
  sent = changes.map(change => change.replace("'", `"`))
  expect send_edit(lead, base else head, when, sent).status() == 201
}

// Runs a scene from revision 2, at which the models 9k and 12k each have two fans.
fn with_fans(scene: fn(TestClient)) {
  with_server(() => {
    lead = scenes.log_in("root")
    range = `{"capacity":["9k","12k"],"voltage":["230V"],"finish":["white"]}`
    expect lead.post("/models", range).status() == 201
    save(lead, [
      `{"op":"add_assembly","line":"fan","quantity":2}`,
      `{"op":"add_part","line":"fan/screws","part":"M4","quantity":4}`,
      `{"op":"add_part","line":"fan/blade","part":"B1","quantity":1}`,
    ])

    scene(lead)
  })
}

// Revision 4 adds a heater, and is held for 12k.
fn hold_heater(lead: TestClient) {
  save(lead, [set_screws(6)], only_12k)
  save(lead, [set_screws(8), heater, element], base: 2)
}

// Revisions 5 and 6 change the heater, and 7 doesn't.
fn edit_around_heater(lead: TestClient) {
  hold_heater(lead)
  save(lead, [cutout])
  save(lead, [swap("H1", "H2")])
  save(lead, [set_blades(2)])
}

// Each missed edit's revision and models, as in "5 12k".
fn missed_in(page: Reply) -> List<Text> {
  json.parse(page.body).at("missed").items().map(one => {
    when = one.at("models").at("when").item(0)
    "{one.at("revision").int()} {when.at("capacity").item(0).opt_text() else "both"}"
  })
}

fn accept(lead: TestClient, conflict: Int, base: Int, despite: List<Int>? = none) -> Reply {
  send_settlement(lead, conflict, base, all_models, "proposed", despite)
}

fn exported(lead: TestClient, capacity: Str) -> Text {
  reply = lead.get("/models/{capacity}/230V/white/export")
  if reply.status() == 409 { return "held" }
  parts = json.parse(reply.body).at("parts").items()
  parts.map(total => "{total.at("part").text()} {total.at("quantity").text()}").join(", ")
}

test "a held edit is accepted only once the lead has named each edit that it missed" {
  with_fans(lead => {
    edit_around_heater(lead)
    expect left_out(accept(lead, 4, 7)) == [5, 6]
    expect missed_in(lead.get("/conflicts/4")) == ["5 12k", "6 12k"]
    expect lead.get("/conflicts/4?from=z").json_at("missed.0")
      == `{"revision":5,"models":{"count":1,"when":[{"capacity":["12k"]}]}}`
    expect left_out(accept(lead, 4, 7, [5])) == [6]
    expect exported(lead, "12k") == "held"

    expect accept(lead, 4, 7, [3, 5, 6]).int_at("revision") == 8
    expect exported(lead, "12k") == "B1 4, H1 1, M4 16"
    expect lead.get("/revisions/8").json_at("action.despite") == "[3,5,6]"
  })
}

test "missed edits outlast a restart, come after `stale`, and never stop keeping `current`" {
  with_fans(lead => {
    edit_around_heater(lead)
    kill()
    start([])
    expect missed_in(lead.get("/conflicts/4")) == ["5 12k", "6 12k"]
    expect accept(lead, 4, 4).text_at("error") == "stale"
    expect send_settlement(lead, 4, 7, all_models, "current").status() == 201
    expect exported(lead, "12k") == "B1 4, M4 12"
    expect lead.get("/revisions/8").json_at("action.despite") == "[]"
  })
}

test "the lead carries missed edits over, with no wrong export in between" {
  with_fans(lead => {
    edit_around_heater(lead)
    save(lead, [set_screws(8), heater, element, cutout, swap("H1", "H2")], only_12k)
    expect exported(lead, "12k") == "held"
    expect send_settlement(lead, 4, 8, all_models, "current").status() == 201
    expect exported(lead, "12k") == "B1 4, C1 1, H2 1, M4 16"
  })
}

test "an edit that's saved after the lead has read the conflict is missed too" {
  with_fans(lead => {
    hold_heater(lead)
    expect missed_in(lead.get("/conflicts/4")).is_empty()
    save(lead, [cutout])
    expect left_out(accept(lead, 4, 4)) == [5]
  })
}

test "restoring a removed assembly misses a replacement that was made inside it" {
  with_fans(lead => {
    save(lead, [swap("M4", "M5")])
    save(lead, [no_fan], only_12k)
    save(lead, [set_blades(3)], base: 2)
    expect left_out(accept(lead, 5, 5)) == [3]
    expect missed_in(lead.get("/conflicts/5")) == ["3 12k"]
    expect accept(lead, 5, 5, [3]).status() == 201
    expect exported(lead, "12k") == "B1 6, M4 8"
  })
}

test "the removal that's in dispute isn't missed" {
  with_fans(lead => {
    save(lead, [no_fan], only_12k)
    save(lead, [set_blades(3)], base: 2)
    expect missed_in(lead.get("/conflicts/4")).is_empty()
    expect accept(lead, 4, 4).status() == 201
    expect exported(lead, "12k") == "B1 6, M4 8"
  })
}

test "a replacement is missed only within its own line and condition" {
  with_fans(lead => {
    save(lead, [set_blades(2)])
    bracket = `{"op":"add_part","line":"bracket","part":"M4","quantity":2}`
    save(lead, [set_blades(3), bracket], base: 2)
    save(lead, [swap("M4", "M5", ",'line':'fan'")], only_9k)
    save(lead, [swap("M4", "M5", ",'when':{only_12k}")])
    expect missed_in(lead.get("/conflicts/4")) == ["6 12k"]
    expect left_out(accept(lead, 4, 6)) == [6]
    expect send_settlement(lead, 4, 6, only_9k, "proposed").status() == 201
    expect exported(lead, "9k") == "B1 6, M4 2, M5 8"
  })
}

test "an edit that's held or dropped is missed as one that's merged is" {
  with_fans(lead => {
    hold_heater(lead)
    save(lead, [set_screws(9), heater, cutout], only_12k, base: 2)
    expect missed_in(lead.get("/conflicts/4")) == ["5 12k"]
    expect missed_in(lead.get("/conflicts/5")) == ["4 12k"]
    expect send_settlement(lead, 5, 5, all_models, "current").status() == 201
    expect left_out(accept(lead, 4, 6)) == [5]
  })
}

test "an edit that races a settlement is either named as missed, or refused" {
  with_fans(lead => {
    hold_heater(lead)
    replies = simulate(only: [], () => {
      tasks.map([true, false], settles => {
        if settles { accept(lead, 4, 4) } else { send_edit(lead, 4, all_models, [cutout]) }
      })
    })

    if replies[1].status() == 201 {
      expect replies[1].int_at("revision") == 5
      expect left_out(replies[0]) == [5] and exported(lead, "12k") == "held"
    } else {
      expect replies[0].int_at("revision") == 5 and refusal(replies[1]) == stale_12k
    }
  })
}

// Revision 4 sets the gas to 85 by a slip, and is held for 12k over its screws.
fn hold_slip(lead: TestClient) {
  save(lead, [set_screws(6)], only_12k)
  save(lead, [set_screws(8), set_gas("85")], base: 2)
}

test "a correction to a quantity that the held edit changes is missed" {
  with_three_models(team => {
    lead = team.lead
    hold_slip(lead)
    expect missed_in(lead.get("/conflicts/4")).is_empty()
    save(lead, [set_gas("0.85")])
    expect missed_in(lead.get("/conflicts/4")) == ["5 12k"]
    expect left_out(accept(lead, 4, 5)) == [5]
    expect accept(lead, 4, 5, [5]).status() == 201
    expect exported(lead, "12k") == "M4 16, R32 85"
  })
}

test "so is an assembly's, but not one for another model, a disputed line or an unchanged one" {
  with_three_models(team => {
    lead = team.lead
    save(lead, [set_screws(6)], only_12k)
    save(lead, [set_screws(8), set_fans(20)], base: 2)
    save(lead, [set_fans(2)], only_9k)
    save(lead, [set_screws(7), set_gas("0.9")])
    expect missed_in(lead.get("/conflicts/4")).is_empty()
    save(lead, [set_fans(2)])
    expect missed_in(lead.get("/conflicts/4")) == ["7 12k"]

    kill()
    start([])
    expect missed_in(lead.get("/conflicts/4")) == ["7 12k"]
    expect send_settlement(lead, 4, 7, all_models, "current").status() == 201
    expect exported(lead, "12k") == "M4 14, R32 0.9"
  })
}

// For 12k alone, revision 4 adds a guard to the fan and is held, and revision 5 settles that.
// Revision 6 removes the fan, and revision 7, which was drafted before the settlement, restores it.
fn hold_fan_without_guard(lead: TestClient, keep: Str) {
  guard = `{"op":"add_part","line":"fan/guard","part":"G1","quantity":1}`
  save(lead, [set_gas("0.9")], only_12k)
  save(lead, [set_gas("0.8"), guard], only_12k, base: 2)
  expect send_settlement(lead, 4, 4, all_models, keep).int_at("revision") == 5
  save(lead, [no_fan], only_12k)
  save(lead, [set_screws(6)], only_12k, base: 4)
}

test "an edit that was accepted after the held one's base is missed, under its own revision" {
  with_three_models(team => {
    lead = team.lead
    hold_fan_without_guard(lead, "proposed")
    expect missed_in(lead.get("/conflicts/7")) == ["4 12k"]
    expect left_out(accept(lead, 7, 7)) == [4] and left_out(accept(lead, 7, 7, [5])) == [4]
    expect accept(lead, 7, 7, [4]).status() == 201
    expect exported(lead, "12k") == "M4 12, R32 0.8"
  })
}

test "one that was held before that base, and dropped, isn't missed" {
  with_three_models(team => {
    hold_fan_without_guard(team.lead, "current")
    expect missed_in(team.lead.get("/conflicts/7")).is_empty()
  })
}

test "an edit that's saved just after a settlement is refused, if that would have missed it" {
  with_three_models(team => {
    lead = team.lead
    save(lead, [set_screws(6)], only_12k)
    save(lead, [set_screws(8), heater], base: 2)
    expect accept(lead, 4, 4).int_at("revision") == 5
    expect refusal(send_edit(team.ann, 4, all_models, [cutout])) == stale_12k

    other = send_edit(team.ann, 4, all_models, [set_gas("0.9")])
    expect other.int_at("revision") == 6 and other.int_at("changed.count") == 3
    expect send_edit(team.ann, 5, all_models, [cutout]).int_at("revision") == 7
    expect exported(lead, "12k") == "C1 1, M4 16, R32 0.9"
  })
}

test "so is a correction, but only for a model that was given the slip" {
  with_three_models(team => {
    hold_slip(team.lead)
    expect accept(team.lead, 4, 4).int_at("revision") == 5
    expect refusal(send_edit(team.ann, 4, all_models, [set_gas("0.85")])) == stale_12k
    expect send_edit(team.ann, 4, only_9k, [set_gas("0.85")]).int_at("revision") == 6
  })
}

test "a correction is saved after the lead has kept `current`" {
  with_three_models(team => {
    hold_slip(team.lead)
    expect send_settlement(team.lead, 4, 4, all_models, "current").status() == 201
    save(team.lead, [set_gas("0.85")], base: 4)
    expect exported(team.lead, "12k") == "M4 12, R32 0.85"
  })
}

test "a late edit that would have made a dispute is held, and one that's wrong is told so first" {
  with_three_models(team => {
    hold_slip(team.lead)
    _ = accept(team.lead, 4, 4)
    expect refusal(send_edit(team.ann, 4, all_models, [set_gas("0.85"), cutout]))
      == "422 no_assembly changes[1]"
    expect send_edit(team.ann, 4, all_models, [set_gas("0.86")]).json_at("in_conflict.when")
      == only_12k
  })
}

test "a late edit is refused if a clash elsewhere would have kept it from making a dispute" {
  with_three_models(team => {
    lead = team.lead
    save(lead, [set_fans(3)], only_12k)
    save(lead, [set_fans(4), set_gas("85")], base: 2)
    save(lead, [swap("M4", "M5")])
    expect accept(lead, 4, 5).int_at("revision") == 6
    changes = [set_gas("0.86"), `{"op":"replace","part":"M4","by":"M6"}`]
    expect refusal(send_edit(team.ann, 4, all_models, changes)) == stale_12k
  })
}

test "a late replacement is refused if the settlement restored an assembly that has its part" {
  with_fans(lead => {
    save(lead, [no_fan], only_12k)
    save(lead, [set_blades(3)], base: 2)
    expect accept(lead, 4, 4).int_at("revision") == 5
    expect refusal(send_edit(lead, 4, all_models, [`{"op":"replace","part":"M4","by":"M5"}`]))
      == stale_12k
  })
}
