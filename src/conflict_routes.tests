import tasks
import server/scenarios
import /test/helpers/bodies {
  add_assembly, add_part, all_models, narrowed, remove_line, replace_part, requoted, set_quantity,
}
import ./range { Model }
import ./samples { no_fan, parsed, set_screws }
import ./scenes {
  exported_screws, log_in, only_115, only_12k, only_9k, send_edit, send_settlement, Team, with_team,
  with_three_models,
}
import ./state { Edit }
import ./states { commit, save }

with scenarios

test "a conflict describes its models, both sides and the edits that it's against" {
  with_team(team => {
    first = send_edit(team.ann, team.base, only_115, [set_screws(6)]).int_at("revision")
    id = send_edit(team.bo, team.base, only_12k, [set_screws(8)]).int_at("revision")
    overlap = `{"count":1,"when":[{"capacity":["12k"],"voltage":["115V"]}]}`
    listed = team.lead.get("/conflicts")
    expect listed.int_at("conflicts.size") == 1 and listed.int_at("conflicts.0.conflict") == id
    expect listed.json_at("conflicts.0.unsettled") == overlap

    shown = team.lead.get("/conflicts/{id}")
    expect shown.text_at("held_edit.author") == "bo" and shown.json_at("unsettled") == overlap
    expect shown.int_at("disputes.size") == 1 and shown.text_at("disputes.0.line") == "fan/screws"
    expect shown.json_at("disputes.0.models") == overlap
    expect shown.json_at("disputes.0.base.quantity") == "4.000000"
    expect shown.json_at("disputes.0.current.quantity") == "6.000000"
    expect shown.json_at("disputes.0.proposed.quantity") == "8.000000"
    expect shown.json_at("disputes.0.against") == "[{first}]"
    expect team.lead.get("/conflicts/{first}").status() == 404

    // The lead is shown the list as it is now.
    last = send_edit(team.ann, id, all_models, [no_fan]).int_at("revision")
    later = team.lead.get("/conflicts/{id}")
    expect later.int_at("revision") == last and later.text_at("disputes.0.line") == "fan"
    expect later.json_at("disputes.0.current") == "null"
      and later.json_at("disputes.0.against") == "[{last}]"
  })
}

test "a removal is against the edits inside its assembly, and disputes come in pages" {
  with_team(team => {
    first = send_edit(team.ann, team.base, only_12k, [`{"op":"replace","part":"M4","by":"M5"}`])
      .int_at("revision")
    id = send_edit(team.bo, team.base, all_models, [no_fan, `{"op":"remove","line":"heater"}`])
      .int_at("revision")
    page = team.lead.get("/conflicts/{id}?limit=1")
    expect page.int_at("disputes.size") == 1 and page.text_at("disputes.0.line") == "fan"
    expect page.json_at("disputes.0.proposed") == "null"
      and page.json_at("disputes.0.against") == "[{first}]"
    expect team.lead.get("/conflicts/{id}?from={page.text_at("next")}").text_at("disputes.0.line")
      == "heater"
  })
}

test "conflicts come in pages" {
  with_three_models(team => {
    for screws in 6..=9 { _ = send_edit(team.ann, 2, only_12k, [set_screws(screws)]) }
    first = team.lead.get("/conflicts?limit=2")
    expect first.int_at("conflicts.size") == 2
    expect first.int_at("conflicts.0.conflict") == 4 and first.int_at("conflicts.1.conflict") == 5

    second = team.lead.get("/conflicts?limit=2&from={first.text_at("next")}")
    expect second.int_at("conflicts.size") == 1 and second.int_at("conflicts.0.conflict") == 6
    expect not second.contains("next")
  })
}

// Ann's six screws are saved, and Bo's eight are held back from both 115V models.
fn start_conflict(team: Team) -> Int {
  expect send_edit(team.ann, team.base, only_115, [set_screws(6)]).status() == 201
  send_edit(team.bo, team.base, all_models, [set_screws(8)]).int_at("revision")
}

test "the lead settles a conflict a few models at a time, and each can then be exported" {
  with_team(team => {
    id = start_conflict(team)
    expect send_settlement(team.bo, id, id, all_models, "proposed").status() == 403
    expect exported_screws(team.buyer) == ["held", "16", "held", "19"]

    first = send_settlement(team.lead, id, id, only_12k, "proposed")
    expect first.json_at("unsettled.when") == `[{"capacity":["9k"],"voltage":["115V"]}]`
    expect exported_screws(team.buyer) == ["held", "16", "19", "19"]
    expect send_settlement(team.lead, id, id, only_12k, "current").text_at("error") == "no_models"
    expect team.bo.get("/revisions/{id + 1}").text_at("action.keep") == "proposed"

    expect send_settlement(team.lead, id, id, all_models, "current").int_at("settled.count") == 1
    expect exported_screws(team.buyer) == ["12", "16", "19", "19"]
    expect team.lead.get("/conflicts").int_at("conflicts.size") == 0
    expect send_settlement(team.lead, id, id, all_models, "current").status() == 404
  })
}

test "an admin can edit, settle and export, as the roles below can" {
  with_team(team => {
    admin = log_in("root")
    id = start_conflict(Team { ..team, ann: admin, bo: admin })
    expect admin.get("/conflicts/{id}").text_at("held_edit.author") == "root"
    expect send_settlement(admin, id, id, only_12k, "proposed").status() == 201
    expect send_settlement(admin, id, id, only_9k, "current").status() == 201
    expect exported_screws(admin) == ["12", "16", "19", "19"]
  })
}

test "a settlement can't overrule an edit that the lead hasn't seen" {
  with_team(team => {
    id = start_conflict(team)
    later = send_edit(team.ann, id, only_12k, [set_screws(7)]).int_at("revision")
    expect send_settlement(team.lead, id, id, all_models, "proposed").text_at("error") == "stale"
    expect send_settlement(team.lead, id, id, only_9k, "proposed").status() == 201
    expect send_settlement(team.lead, id, later, all_models, "current").status() == 201
    expect exported_screws(team.buyer) == ["16", "16", "17", "17"]
  })
}

test "a model in two conflicts waits for both" {
  with_team(team => {
    first = start_conflict(team)
    second = send_edit(team.lead, team.base, only_115, [set_screws(9)]).int_at("revision")
    expect send_settlement(team.lead, second, second, all_models, "proposed").status() == 201
    expect exported_screws(team.buyer) == ["held", "16", "held", "19"]
    expect send_settlement(team.lead, first, second + 1, all_models, "current").status() == 201
    expect exported_screws(team.buyer) == ["18", "16", "21", "19"]
  })
}

test "of two settlements that are sent at once, only one is made" {
  with_team(team => {
    id = start_conflict(team)
    statuses = simulate(only: [], () => {
      tasks.map(
        ["current", "proposed"],
        keep => send_settlement(team.lead, id, id, all_models, keep).status(),
      )
    })

    expect statuses.sorted() == [201, 404]
    expect exported_screws(team.buyer)[0] == if statuses[0] == 201 { "12" } else { "16" }
  })
}

const many_models = 256
const everywhere = Models.of(List.filled_by(many_models, id => ModelId(id)))

// An assembly of 1,000 lines, in which `varied` has a different quantity in each model.
fn varied_list(varied: Str) -> State {
  var state = states.with_models(List.filled_by(many_models, id => {
    Model { capacity: "c{id}", voltage: "230V", finish: "white" }
  }))

  contents = List.filled_by(1_000, i => add_part("fan/{i}", "M0", 1))
  counts = List.filled_by(many_models, id => {
    narrowed(set_quantity(varied, id + 1), requoted("[\{'capacity':['c{id}']}]"))
  })

  save(edit state, 0, everywhere, parsed([add_assembly("fan", 1)]))
  save(edit state, 1, everywhere, parsed(contents))
  save(edit state, 2, everywhere, parsed(counts))
  state
}

// A test counts CPU time in calls and loop passes, so it's the same on any machine. The limit is
// enough to read the list and its history a few times over, but not once for each model.
test "a conflict takes little work to show, whatever differs between its models" {
  set_time_limit(120s)
  var state = varied_list(each("fan", "fan/0"))
  (base, against) = (state.head(), List.filled_by(20, i => state.head() + 1 + i))
  for i in 0..against.size {
    save(edit state, base + i, everywhere, parsed([replace_part("M{i}", "M{i + 1}")]))
  }

  held = each(remove_line("fan"), remove_line("fan/0"), replace_part("M0", "X"))
  save(edit state, base, everywhere, parsed([held]))
  shown = tasks.isolated(
    limits: tasks.Limits { cpu: :total(1s) },
    () => disputes_in(state, state.head(), PageWanted { limit: 1 }).disputes,
  )

  expect shown.sum(dispute => dispute.models.count) == many_models
  expect shown.all(dispute => dispute.against == against)
}

// Holds an edit that would restore the assembly, which has been removed since `base`.
fn hold_restoring(edit state: State, base: Int) -> Int {
  save(edit state, state.head(), everywhere, parsed([no_fan]))
  save(edit state, base, everywhere, parsed([set_quantity("fan/0", 999)]))
  state.head()
}

// The limit is enough to read the lines and the changes a few times over, but not the lines once
// for each change.
test "missed edits take little work to find, however many changes they have" {
  set_time_limit(120s)
  var state = varied_list("fan/0")
  base = state.head()
  swaps = List.filled_by(1_000, i => replace_part("M0", "M0", "fan/{i}"))
  counts = List.filled_by(1_000, i => set_quantity("fan/{i}", 1))
  made = Edit { base, changes: parsed(swaps + counts), in_conflict: Models.empty() }
  for _ in 0..10 {
    commit(edit state, everywhere, :edit_made(made), state.latest())
  }

  conflict = hold_restoring(edit state, base)
  shown = tasks.isolated(
    limits: tasks.Limits { cpu: :total(1s) },
    () => disputes_in(state, conflict, PageWanted { limit: 1 }).missed,
  )

  expect shown.map(one => one.revision) == List.filled_by(10, i => base + 1 + i)
  expect shown.all(one => one.models.count == many_models)
}

fn refusal_to_accept(state: State, conflict: Int) -> Text? {
  _ = accept(state, conflict, state.range().all, []) catch e { return e.client_code() }
  none
}

test "a list that would be too long is refused before a missed edit is" {
  set_time_limit(120s)
  var state = varied_list("fan/0")
  base = state.head()
  save(edit state, base, everywhere, parsed([set_quantity("fan/1", 2)]))
  conflict = hold_restoring(edit state, base)
  expect refusal_to_accept(state, conflict) == "missed"

  save(
    edit state,
    conflict,
    everywhere,
    parsed(List.filled_by(19_000, i => add_part("{i}", "M0", 1))),
  )
  expect refusal_to_accept(state, conflict) == "list_full"
}

test "a refusal names every missed edit, however many there are" {
  message = refusals.missed(List.filled_by(10_000, i => i)).public_message()
  expect message.ends_with(List.filled_by(10_000, i => "{i}").join(", "))
}
