// The refusals that have more than one wording, or that more than one route gives.
import server/scenarios
import /test/helpers/bodies { all_models }
import ./plan_scenes { send_builds, the_plan }
import ./samples { set_gas, set_screws }
import ./scenes {
  add_24k, export, only_12k, only_18k, only_9k, refusal, send_edit, send_release, send_settlement,
  send_withdrawal, with_three_models,
}

with scenarios

test "`unreleased` says which releases were looked in" {
  with_three_models(team => {
    none_made = the_plan(team)
    _ = send_release(team.lead, 2, only_9k)
    none_withdrawn = the_plan(team)
    _ = send_release(team.lead, 2, only_18k)
    _ = send_withdrawal(team.lead, 2)
    for (reply, model, reason) in [
      (none_made, "9k", "hasn't been released"),
      (none_withdrawn, "12k", "isn't in any release up to 1"),
      (the_plan(team), "12k", "isn't in any release up to 2 that stands"),
      (the_plan(team, "'release':1"), "12k", "isn't in any release up to 1 that stands"),
    ] {
      expect refusal(reply) == "409 unreleased {model}/230V/white"
      expect reply.text_at("message") == "{model}/230V/white: {reason}"
    }
  })
}

test "an unknown model is named as it was asked for, and has no export" {
  with_three_models(team => {
    expect refusal(add_24k(team.lead, like: "7k")) == "422 unknown_model like=7k/230V/white"
    expect refusal(send_builds(team.buyer, [("7k", 1)])) == "422 unknown_model 7k/230V/white"
    expect export(team.buyer, "7k").status() == 404
  })
}

test "a stale release names a model, unlike a stale settlement or an edit to newer models" {
  with_three_models(team => {
    _ = send_edit(team.ann, 2, only_12k, [set_screws(6)])
    expect send_edit(team.bo, 2, all_models, [set_screws(8)]).json_at("in_conflict.when")
      == only_12k
    expect refusal(send_settlement(team.lead, 4, 2, all_models, "current")) == "409 stale"
    expect refusal(send_release(team.lead, 2, only_12k)) == "409 stale 12k/230V/white"
    expect add_24k(team.lead, like: "9k").int_at("revision") == 5
    expect refusal(send_edit(team.ann, 4, all_models, [set_gas("1")])) == "409 stale"
  })
}
