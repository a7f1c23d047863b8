// Has the built server accept 30 held edits on the largest list, and then sends it edits that were
// drafted while those waited.
import json { Json }
import web
import ./helpers/bodies { add_part, all_models, remove_line, set_quantity }
import ./helpers/largest { line_at, outermost }
import ./helpers/service { accept, send_edit }

data Refusal is Json { error: Text }

const held_count = 30

fn check_refused(api: web.Client, base: Int, changes: [Text], code: Str) {
  body = bodies.new_edit(base, all_models, changes)
  request = web.Request { method: "POST", body: :bytes("application/json", copy body.bytes) }
  :response(reply) = api.send("/edits", request) else panic("an edit got no reply")
  if reply.status != 409 or json.decode<Refusal>(reply.body).error != code {
    panic("a late edit wasn't refused as it should be")
  }
}

fn main() {
  server = service.start()
  api = service.log_in()
  filled = largest.fill(api)

  // Each held edit clashes over one line, and has a slip in another.
  first =
    send_edit(api, filled, List.filled_by(held_count, i => set_quantity(line_at(i), 2))).revision
  for i in 0..held_count {
    (clash, slip) = (set_quantity(line_at(i), 3), set_quantity(line_at(held_count + i), 15))
    _ = send_edit(api, filled, [clash, slip])
  }

  base = first + held_count
  for i in 0..held_count { _ = accept(api, first + 1 + i, base + i) }

  // The last slip is corrected, along with 998 other lines. The list has no room for a new one.
  others = List.filled_by(998, i => set_quantity(line_at(1_000 + i), 2))
  corrections = others + [set_quantity(line_at(2 * held_count - 1), 1.5)]
  extra = add_part("extra", "M4", 1)
  check_refused(api, base, corrections + [extra], "list_full")
  check_refused(api, base, corrections, "stale")

  merged = send_edit(api, base, others)
  held = send_edit(api, base, [remove_line(outermost)])
  if merged.in_conflict?.count != 0 or held.in_conflict?.count != 1_024 {
    panic("a late edit wasn't merged or held as it should be")
  }

  service.stop(server)
}
