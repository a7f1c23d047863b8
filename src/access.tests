// These find each route by themselves, including any that's added later.
import server/access_test { Customer }
import server/request_search
import server/scenarios
import ./scenes {
  four_models, log_in, member, send_edit, send_release, send_withdrawal, with_server,
}

fn with_range(scene: fn()) {
  with_server(() => {
    expect log_in("root").post("/models", four_models).status() == 201
    scene()
  })
}

// Everyone shares one list, so each "customer" is a team that adds models and lines to it. It
// leaves a conflict open, and sends each route a request that works.
fn set_up_team(name: Str) -> Customer {
  (lead, engineer) = (member("{name}-lead", :lead), member("{name}-engineer", :engineer))
  (buyer, visitor) = (member("{name}-buyer", :buyer), member("{name}-visitor", :visitor))
  range = `{"capacity":["9k","12k"],"voltage":["115V","230V"],"finish":["NAME"],"like":{"finish":"white"}}`
  expect lead.post("/models", range.replace("NAME", name)).status() == 201
  more = `{"capacity":["24k"],"voltage":["230V"],"finish":["NAME-a","NAME-b"],"note":"larger",`
    + `"like":{"capacity":"12k","voltage":"115V","finish":"white"}}`
  base = lead.post("/models", more.replace("NAME", name)).int_at("revision")

  own = `[{"finish":["NAME"]}]`.replace("NAME", name)
  add = `{"op":"add_part","line":"motor","part":"MOTOR","quantity":1}`
  _ = send_edit(engineer, base, own.replace("}", `,"voltage":["115V"]}`), [add])
  changes: List<Text> = [
    add,
    `{"op":"set_quantity","line":"motor","quantity":2}`,
    `{"op":"replace","part":"MOTOR","by":"M2"}`,
    `{"op":"add_assembly","line":"fan","quantity":2}`,
    `{"op":"remove","line":"fan"}`,
  ]

  conflict = send_edit(engineer, base, own, changes).int_at("revision")
  settlement = `{"base":BASE,"when":[{"capacity":["12k"],"voltage":["115V","230V"]}],`
    + `"keep":"proposed","despite":[1,2],"note":"agreed"}`
  expect lead.post("/conflicts/{conflict}/settlements", settlement.replace("BASE", "{conflict}"))
      .status()
    == 201
  larger = `[{"finish":["NAME-a","NAME-b"]},{"capacity":["24k","9k"],"voltage":["115V","230V"],"finish":["NAME-a"]}]`.replace(
    "NAME",
    name,
  )
  ready = send_edit(engineer, conflict, larger, [add]).int_at("revision")
  released = lead.post("/releases", "\{\"base\":{ready},\"when\":{larger},\"note\":\"ready\"}")
  for path in [
    "/releases/{released.int_at("release")}",
    "/models/12k/115V/{name}/parts",
    "/models/12k/115V/{name}/export",
    "/conflicts/{conflict}",
    "/revisions/{conflict}",
  ] {
    expect engineer.get(path).status() == 200
  }

  expect buyer.post("/replacements/preview", `{"part":"MOTOR","by":"M2"}`).status() == 200
  build = `{"capacity":"24k","voltage":"230V","finish":"NAME-a","units":5}`.replace("NAME", name)
  number = released.int_at("release")
  plan = "\{\"builds\":[{build},{build}],\"release\":{number},\"since\":{number}}"
  expect buyer.post("/plans/totals", plan).status() == 200
  mistaken = send_release(lead, ready, larger).int_at("release")
  expect send_withdrawal(lead, mistaken, `{"note":"a slip"}`).status() == 200
  password = `{"old_password":"NAME-spare password","new_password":"another password"}`
  expect member("{name}-spare", :buyer).post("/password", password.replace("NAME", name)).status()
    == 200

  Customer {
    people: [lead, engineer, buyer, visitor],
    staff: [log_in("root")],
    staff_only: ["/members/*"],
    refused: [
      (engineer, "POST /models"),
      (engineer, "POST /conflicts/*"),
      (engineer, "POST /releases"),
      (engineer, "POST /releases/*"),
      (buyer, "POST /* except /replacements/* /plans/* /join /login /logout /password"),
      (buyer, "/conflicts/*"),
      (buyer, "/revisions/*"),
      (visitor, "/* except /join /login /logout /password /healthz"),
    ],
  }
}

test "each route refuses the roles that may not use it" with scenarios {
  set_time_limit(5m)
  access_test.run(with_range, set_up_team, [:shared("/*")])
}

test "no sequence of requests breaks a rule or causes a panic" (seed: request_search.Seed)
    with scenarios {
  set_time_limit(5m)
  request_search.run(with_range, seed, set_up_team)
}
