// Late edits, as an engineer meets them.
import tasks
import server/scenarios
import /test/helpers/bodies { all_models, replace_part, set_quantity }
import ./held_scenes { accept, cutout, heater, hold_heater, hold_slip, save }
import ./samples { no_fan, set_gas, set_screws }
import ./scenes {
  export, left_out, only_12k, only_18k, only_9k, parts, refusal, send_edit, send_settlement,
  with_three_models, with_two_models,
}

with scenarios

const stale_12k = "409 stale 12k/230V/white"

test "an edit that's saved just after a settlement is refused, if that would have missed it" {
  with_three_models(team => {
    lead = team.lead
    save(lead, [set_screws(6)], only_12k)
    save(lead, [set_screws(8), heater], base: 2)
    expect accept(lead, 4, 4).int_at("revision") == 5
    expect refusal(send_edit(team.ann, 4, all_models, [cutout])) == stale_12k

    other = send_edit(team.ann, 4, all_models, [set_gas("0.9")])
    expect other.int_at("revision") == 6 and other.int_at("changed.count") == 3
    expect send_edit(team.ann, 5, all_models, [cutout]).int_at("revision") == 7
    expect parts(export(lead, "12k")) == "C1 1, M4 16, R32 0.9"
  })
}

test "so is a correction, but only for a model that was given the slip" {
  with_three_models(team => {
    hold_slip(team.lead)
    expect accept(team.lead, 4, 4).int_at("revision") == 5
    expect refusal(send_edit(team.ann, 4, all_models, [set_gas("0.85")])) == stale_12k
    expect send_edit(team.ann, 4, only_9k, [set_gas("0.85")]).int_at("revision") == 6
  })
}

test "a correction is late only for the models that the lead kept `proposed` for" {
  with_three_models(team => {
    lead = team.lead
    save(lead, [set_screws(6)], `[{"capacity":["12k","18k"]}]`)
    save(lead, [set_screws(8), set_gas("85")], base: 2)
    expect send_settlement(lead, 4, 4, only_12k, "current").int_at("revision") == 5
    expect send_settlement(lead, 4, 5, only_18k, "proposed").int_at("revision") == 6
    expect refusal(send_edit(team.ann, 4, all_models, [set_gas("0.85")]))
      == "409 stale 18k/230V/white"

    saved = send_edit(team.ann, 4, `[{"capacity":["9k","12k"]}]`, [set_gas("0.85")])
    expect saved.json_at("changed.when") == only_9k
    expect ["9k", "12k", "18k"].map(capacity => parts(export(lead, capacity)))
      == ["M4 16, R32 0.85", "M4 12, R32 0.85", "M4 16, R32 85"]
  })
}

test "a correction is saved after the lead has kept `current`" {
  with_three_models(team => {
    hold_slip(team.lead)
    expect send_settlement(team.lead, 4, 4, all_models, "current").status() == 201
    save(team.lead, [set_gas("0.85")], base: 4)
    expect parts(export(team.lead, "12k")) == "M4 12, R32 0.85"
  })
}

test "a late edit that would have made a dispute is held, and one that's wrong is told so first" {
  with_three_models(team => {
    hold_slip(team.lead)
    _ = accept(team.lead, 4, 4)
    expect refusal(send_edit(team.ann, 4, all_models, [set_gas("0.85"), cutout]))
      == "422 no_assembly changes[1]"
    expect send_edit(team.ann, 4, all_models, [set_gas("0.86")]).json_at("in_conflict.when")
      == only_12k
  })
}

test "a late edit is refused if a clash elsewhere would have kept it from making a dispute" {
  with_three_models(team => {
    lead = team.lead
    save(lead, [set_quantity("fan", 3)], only_12k)
    save(lead, [set_quantity("fan", 4), set_gas("85")], base: 2)
    save(lead, [replace_part("M4", "M5")])
    expect accept(lead, 4, 5).int_at("revision") == 6
    changes = [set_gas("0.86"), replace_part("M4", "M6")]
    expect refusal(send_edit(team.ann, 4, all_models, changes)) == stale_12k
  })
}

test "a late replacement is refused if the settlement restored an assembly that has its part" {
  with_two_models(team => {
    lead = team.lead
    save(lead, [no_fan], only_12k)
    save(lead, [set_quantity("fan/blade", 3)], base: 2)
    expect accept(lead, 4, 4).int_at("revision") == 5
    expect refusal(send_edit(lead, 4, all_models, [replace_part("M4", "M5")])) == stale_12k
  })
}

test "an edit that races a settlement is either named as missed, or refused" {
  with_two_models(team => {
    lead = team.lead
    hold_heater(lead)
    replies = simulate(only: [], () => {
      tasks.map([true, false], settles => {
        if settles { accept(lead, 4, 4) } else { send_edit(lead, 4, all_models, [cutout]) }
      })
    })

    if replies[1].status() == 201 {
      expect replies[1].int_at("revision") == 5
      expect left_out(replies[0]) == [5] and refusal(export(lead, "12k")) == "409 unsettled"
    } else {
      expect replies[0].int_at("revision") == 5 and refusal(replies[1]) == stale_12k
    }
  })
}
