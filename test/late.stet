// Has the built server accept 30 held edits on the largest list, and then sends it edits that were
// drafted while those waited.
import exec
import json { Json }
import web
import ./run { post, requoted, send_edit }

data Refusal is Json { error: Text }

const held_count = 30

fn line_at(i: Int) -> Text { "{"assembly-number/".repeat(31)}{i}" }

fn set_count(i: Int, quantity: Str) -> Text {
  "\{'op':'set_quantity','line':'{line_at(i)}','quantity':{quantity}}"
}

fn check_refused(api: web.Client, base: Int, changes: [Text], code: Str) {
  body = json.encode(requoted("\{'base':{base},'when':[\{}],'changes':[{changes.join(",")}]}"))
  request = web.Request { method: "POST", body: :bytes("application/json", copy body.bytes) }
  :response(reply) = api.send("/edits", request) else panic("an edit got no reply")
  if reply.status != 409 or json.decode<Refusal>(reply.body).error != code {
    panic("a late edit wasn't refused as it should be")
  }
}

fn main() {
  server = run.start()
  api = run.log_in()
  filled = run.fill(api)

  // Each held edit clashes over one line, and has a slip in another.
  first = send_edit(api, filled, "\{}", List.filled_by(held_count, i => set_count(i, "2"))).revision
  for i in 0..held_count {
    _ = send_edit(api, filled, "\{}", [set_count(i, "3"), set_count(held_count + i, "15")])
  }

  base = first + held_count
  for i in 0..held_count {
    settlement = "\{'base':{base + i},'when':[\{}],'keep':'proposed'}"
    _ = post(api, "/conflicts/{first + 1 + i}/settlements", settlement)
  }

  // The last slip is corrected, along with 998 other lines. The list has no room for a new one.
  others = List.filled_by(998, i => set_count(1_000 + i, "2"))
  corrections = others + [set_count(2 * held_count - 1, "1.5")]
  extra = "\{'op':'add_part','line':'extra','part':'M4','quantity':1}"
  check_refused(api, base, corrections + [extra], "list_full")
  check_refused(api, base, corrections, "stale")

  merged = send_edit(api, base, "\{}", others)
  held = send_edit(api, base, "\{}", ["\{'op':'remove','line':'assembly-number'}"])
  if merged.in_conflict?.count != 0 or held.in_conflict?.count != 1_024 {
    panic("a late edit wasn't merged or held as it should be")
  }

  if exec.stop(server, :term, 10s) is not :exited(0) { panic("the server didn't stop cleanly") }
}
