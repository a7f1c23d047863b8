// Helpers for the scenes that total a plan.
import server/scenarios { Reply, TestClient }
import /test/helpers/bodies { requoted }
import ./scenes { listed, send_release, Team, with_three_models }

// Each build is a capacity and its units. `more` has any other fields, with ' for ".
pub fn send_builds(buyer: TestClient, builds: [(Str, Int)], more: Str = "") -> Reply {
  entries = builds.map(((capacity, units)) => {
    "\{'capacity':'{capacity}','voltage':'230V','finish':'white','units':{units}}"
  })

  fields = if more.is_empty() { "" } else { ",{more}" }
  buyer.post("/plans/totals", requoted("\{'builds':[{entries.join(",")}]{fields}}"))
}

pub fn the_plan(team: Team, more: Str = "") -> Reply {
  send_builds(team.buyer, [("9k", 100), ("12k", 40)], more)
}

pub fn differences(reply: Reply) -> Text {
  listed(reply, "differences", ["part", "before", "after", "change"])
}

pub const both = `[{"capacity":["9k","12k"]}]`

// Runs a scene that starts with release 1 of every model.
pub fn with_release(scene: fn(Team)) {
  with_three_models(team => {
    expect send_release(team.lead, 2).int_at("release") == 1
    scene(team)
  })
}
