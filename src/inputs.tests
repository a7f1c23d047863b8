// The limits on what a request may send, on each route that shares them.
import server/scenarios
import /test/helpers/bodies { all_models, requoted }
import ./samples { set_screws }
import ./scenes { only_115, only_12k, send_edit, with_team, with_three_models }

with scenarios

test "every route with pages takes a limit of 1 to 200" {
  with_three_models(team => {
    for screws in 6..=9 { _ = send_edit(team.ann, 2, only_12k, [set_screws(screws)]) }
    for path in ["/lines", "/conflicts", "/conflicts/4", "/releases"] {
      for (limit, status) in [(0, 400), (1, 200), (200, 200), (201, 400)] {
        expect team.lead.get("{path}?limit={limit}").status() == status
      }
    }
  })
}

test "every route with a note takes 2,000 bytes of it, and no more" {
  with_three_models(team => {
    _ = send_edit(team.ann, 2, only_12k, [set_screws(6)])
    _ = send_edit(team.bo, 2, all_models, [set_screws(8)])
    larger = `"capacity":["24k"],"voltage":["230V"],"finish":["white"],"like":{"capacity":"9k"},`
    gas = `"base":5,"when":[{}],"changes":[{"op":"set_quantity","line":"gas","quantity":1}],`
    for (path, fields, status) in [
      ("/conflicts/4/settlements", `"base":4,"when":[{}],"keep":"current",`, 201),
      ("/edits", gas, 201),
      ("/models", larger, 201),
      ("/releases", `"base":7,"when":[{}],`, 201),
      ("/releases/1/withdrawal", "", 200),
    ] {
      replies = ["x".repeat(2_001), "é".repeat(1_001), "é".repeat(1_000)].map(note => {
        team.lead.post(path, requoted("\{{fields}'note':'{note}'}"))
      })

      expect replies[..2].all(reply => reply.status() == 400 and reply.text_at("field") == "note")
      expect replies[2].status() == status
    }
  })
}

test "each route that takes a condition has the same room for it" {
  (path, fields, status) = each(
    ("/edits", `"base":4,"changes":[{"op":"remove","line":"fan"}]`, 201),
    ("/conflicts/4/settlements", `"base":4,"keep":"current"`, 201),
    ("/releases", `"base":4`, 409),
    ("/replacements/preview", `"part":"M4","by":"M5"`, 200),
  )

  with_team(team => {
    for screws in [6, 8] {
      _ = send_edit(team.ann, team.base, only_115, [set_screws(screws)])
    }

    opening = "\{{fields},\"when\":[\{}"
    expect team.lead.post(path, opening.pad_end((1 << 20) - 1) + "]}").status() == 413
    expect team.lead.post(path, opening.pad_end((1 << 20) - 2) + "]}").status() == status
  })
}
