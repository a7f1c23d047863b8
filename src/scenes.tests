// Helpers for the tests that run the real server, on a simulated network, disk and clock.
import json
import server/scenarios { Reply, TestClient, anonymous, as_user }
import /test/helpers/bodies { add_assembly, add_part, all_models, requoted }
import ./main
import ./roles { Role }
import ./samples

pub fn with_server(scene: fn()) {
  scenarios.run(main.main, settings: ["ADMIN_NAME=root", "ADMIN_PASSWORD=root password"], scene)
}

pub fn log_in(name: Str) -> TestClient {
  as_user(name)
    .with_login(anonymous().post("/login", "name={name}&password={name}+password", :form))
}

// Has someone join, and the admin give them a role.
pub fn member(name: Str, role: Role) -> TestClient {
  joined = anonymous().post("/join", "name={name}&password={name}+password", :form)
  body = json.object().put("role", role.name).finish()
  expect log_in("root").put("/members/{joined.text_at("id")}/role", body).status() == 204
  as_user(name).with_login(joined)
}

pub const only_115 = `[{"voltage":["115V"]}]`
pub const only_9k = `[{"capacity":["9k"]}]`
pub const only_12k = `[{"capacity":["12k"]}]`
pub const only_18k = `[{"capacity":["18k"]}]`

pub fn send_edit(engineer: TestClient, base: Int, when: Str, changes: [Text]) -> Reply {
  engineer.post("/edits", bodies.new_edit(base, when, changes))
}

// Ann and Bo are engineers. `base` is the revision that the scene starts at.
pub data Team { lead: TestClient, ann: TestClient, bo: TestClient, buyer: TestClient, base: Int }

// Runs a scene in which revision 1 has added a range of models, and revision 2 their lines.
fn with_list(range: Str, lines: [Text], scene: fn(Team)) {
  with_server(() => {
    (lead, ann) = (member("lee", :lead), member("ann", :engineer))
    expect lead.post("/models", range).status() == 201
    empty = ann.get("/lines").int_at("revision")
    base = send_edit(ann, empty, all_models, lines).int_at("revision")
    scene(Team { lead, ann, bo: member("bo", :engineer), buyer: member("bea", :buyer), base })
  })
}

pub const four_models = `{"capacity":["9k","12k"],"voltage":["115V","230V"],"finish":["white"]}`

// The four models have the list in samples.tests.
pub fn with_team(scene: fn(Team)) { with_list(four_models, samples.fan_changes, scene) }

const two_fans: List<Text> = [add_assembly("fan", 2), add_part("fan/screws", "M4", 4)]

// The models 9k and 12k each have two fans, with four screws and a blade.
pub fn with_two_models(scene: fn(Team)) {
  range = `{"capacity":["9k","12k"],"voltage":["230V"],"finish":["white"]}`
  with_list(range, two_fans + [add_part("fan/blade", "B1", 1)], scene)
}

// The models 9k, 12k and 18k each have two fans with four screws, and gas.
pub fn with_three_models(scene: fn(Team)) {
  range = `{"capacity":["9k","12k","18k"],"voltage":["230V"],"finish":["white"]}`
  with_list(range, two_fans + [add_part("gas", "R32", 0.85)], scene)
}

// Asks for the model 24k, as a copy of another capacity.
pub fn add_24k(lead: TestClient, like: Str) -> Reply {
  model = `"capacity":["24k"],"voltage":["230V"],"finish":["white"]`
  lead.post("/models", requoted("\{{model},'like':\{'capacity':'{like}'}}"))
}

// The four models' paths, in the order of their ids.
pub const model_paths = [
  "/models/9k/115V/white", "/models/9k/230V/white", "/models/12k/115V/white",
  "/models/12k/230V/white",
]

// These fields of each item in a reply's list, as in "M4 8, R32 0.85".
pub fn listed(reply: Reply, list: Str, fields: [Str]) -> Text {
  json.parse(reply.body)
    .at(list)
    .items()
    .map(item => fields.map(name => item.at(name).text()).join(" "))
    .join(", ")
}

// The totals in an export or a plan.
pub fn parts(reply: Reply) -> Text { listed(reply, "parts", ["part", "quantity"]) }

// The export of the white model at 230V.
pub fn export(buyer: TestClient, capacity: Str) -> Reply {
  buyer.get("/models/{capacity}/230V/white/export")
}

// Each model's total of its first part, which is its screws, or "held" if it can't be exported.
pub fn exported_screws(buyer: TestClient) -> List<Text> {
  model_paths[..].map(path => {
    reply = buyer.get("{path}/export")
    if reply.status() == 409 { return "held" }
    expect reply.json_at("complete") == "true"
    reply.text_at("parts.0.quantity")
  })
}

pub fn send_settlement(
  lead: TestClient,
  conflict: Int,
  base: Int,
  when: Str,
  keep: Str,
  despite: List<Int>? = none,
) -> Reply {
  lead.post("/conflicts/{conflict}/settlements", bodies.new_settlement(base, when, keep, despite))
}

// The missed edits that a settlement was refused for.
pub fn left_out(refusal: Reply) -> List<Int> {
  expect refusal.status() == 409 and refusal.text_at("error") == "missed"
  refusal.text_at("message").words().filter_map(word => word.trim_suffix(",").to_int())
}

pub fn send_release(lead: TestClient, base: Int, when: Str = all_models) -> Reply {
  lead.post("/releases", bodies.new_release(base, when))
}

pub fn send_withdrawal(lead: TestClient, release: Int, body: Str = `{}`) -> Reply {
  lead.post("/releases/{release}/withdrawal", body)
}

// A refusal's status and code, and what it names, as in "409 stale 12k/230V/white".
pub fn refusal(reply: Reply) -> Text {
  named = json.parse(reply.body).at("field").opt_text().map(field => " {field}") else ""
  "{reply.status()} {reply.text_at("error")}{named}"
}
