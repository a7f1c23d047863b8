// Helpers for the tests that run the real server, on a simulated network, disk and clock.
import json
import server/scenarios { Reply, TestClient, anonymous, as_user }
import ./main
import ./roles { Role }
import ./samples

pub fn with_server(scene: fn()) {
  scenarios.run(main.main, settings: ["ADMIN_NAME=root", "ADMIN_PASSWORD=root password"], scene)
}

pub fn log_in(name: Str) -> TestClient {
  as_user(name)
    .with_login(anonymous().post("/login", "name={name}&password={name}+password", :form))
}

// Has someone join, and the admin give them a role.
pub fn member(name: Str, role: Role) -> TestClient {
  joined = anonymous().post("/join", "name={name}&password={name}+password", :form)
  body = json.object().put("role", role.name).finish()
  expect log_in("root").put("/members/{joined.text_at("id")}/role", body).status() == 204
  as_user(name).with_login(joined)
}

pub const all_models = `[{}]`
pub const only_115 = `[{"voltage":["115V"]}]`

pub fn send_edit(engineer: TestClient, base: Int, when: Str, changes: [Text]) -> Reply {
  engineer.post("/edits", "\{\"base\":{base},\"when\":{when},\"changes\":[{changes.join(",")}]}")
}

// Ann and Bo are engineers. `base` is the revision that the scene starts at.
pub data Team { lead: TestClient, ann: TestClient, bo: TestClient, buyer: TestClient, base: Int }

// Runs a scene on a server that has the four models and the list in samples.tests.
pub fn with_team(scene: fn(Team)) {
  with_server(() => {
    (lead, ann) = (member("lee", :lead), member("ann", :engineer))
    range = `{"capacity":["9k","12k"],"voltage":["115V","230V"],"finish":["white"]}`
    expect lead.post("/models", range).status() == 201
    empty = ann.get("/lines").int_at("revision")
    base = send_edit(ann, empty, all_models, samples.fan_changes).int_at("revision")
    scene(Team { lead, ann, bo: member("bo", :engineer), buyer: member("bea", :buyer), base })
  })
}

// Runs a scene at revision 2, where 9k, 12k and 18k each have two fans with four screws, and gas.
pub fn with_three_models(scene: fn(Team)) {
  with_server(() => {
    (lead, ann) = (member("lee", :lead), member("ann", :engineer))
    range = `{"capacity":["9k","12k","18k"],"voltage":["230V"],"finish":["white"]}`
    expect lead.post("/models", range).status() == 201
    base = send_edit(ann, 1, all_models, [
      `{"op":"add_assembly","line":"fan","quantity":2}`,
      `{"op":"add_part","line":"fan/screws","part":"M4","quantity":4}`,
      `{"op":"add_part","line":"gas","part":"R32","quantity":0.85}`,
    ]).int_at("revision")
    scene(Team { lead, ann, bo: member("bo", :engineer), buyer: member("bea", :buyer), base })
  })
}

pub const only_9k = `[{"capacity":["9k"]}]`
pub const only_12k = `[{"capacity":["12k"]}]`
pub const only_18k = `[{"capacity":["18k"]}]`

// The four models' paths, in the order of their ids.
pub const model_paths = [
  "/models/9k/115V/white", "/models/9k/230V/white", "/models/12k/115V/white",
  "/models/12k/230V/white",
]

pub fn set_screws(quantity: Int) -> Text {
  json.object()
    .put("op", "set_quantity")
    .put("line", "fan/screws")
    .put("quantity", quantity)
    .finish()
}

pub fn set_gas(quantity: Str) -> Text {
  `{"op":"set_quantity","line":"gas","quantity":` + quantity + "}"
}

// Each model's total of its first part, which is its screws, or "held" if it can't be exported.
pub fn exported_screws(buyer: TestClient) -> List<Text> {
  model_paths[..].map(path => {
    reply = buyer.get("{path}/export")
    if reply.status() == 409 { return "held" }
    expect reply.json_at("complete") == "true"
    reply.text_at("parts.0.quantity")
  })
}

pub fn send_settlement(
  lead: TestClient,
  conflict: Int,
  base: Int,
  when: Str,
  keep: Str,
  despite: List<Int>? = none,
) -> Reply {
  named = despite.map(revisions => ",\"despite\":{json.encode(revisions)}") else ""
  lead.post(
    "/conflicts/{conflict}/settlements",
    "\{\"base\":{base},\"when\":{when},\"keep\":\"{keep}\"{named}}",
  )
}

// The missed edits that a settlement was refused for.
pub fn left_out(refusal: Reply) -> List<Int> {
  expect refusal.status() == 409 and refusal.text_at("error") == "missed"
  refusal.text_at("message").words().filter_map(word => word.trim_suffix(",").to_int())
}

pub fn send_release(lead: TestClient, base: Int, when: Str = all_models) -> Reply {
  lead.post("/releases", "\{\"base\":{base},\"when\":{when}}")
}

pub fn send_withdrawal(lead: TestClient, release: Int, body: Str = `{}`) -> Reply {
  lead.post("/releases/{release}/withdrawal", body)
}

// A refusal's status and code, and what it names, as in "409 stale 12k/230V/white".
pub fn refusal(reply: Reply) -> Text {
  named = json.parse(reply.body).at("field").opt_text().map(field => " {field}") else ""
  "{reply.status()} {reply.text_at("error")}{named}"
}
