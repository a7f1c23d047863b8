// Runs the built server at its limits: 1,024 models, 20,000 lines nested 32 deep, edits of 1,000
// changes, and a conflict over most of the lines. Then kills it, and checks what it kept. Last, it
// restores the whole list despite the edits that it missed, and reads a conflict that's different
// in every model.
import exec
import json { Json }
import web
import ./helpers/bodies { remove_line, replace_part, set_quantity }
import ./helpers/largest { line_at, outermost }
import ./helpers/service { accept, Counted, post, send_edit, send_in_batches, Total }

data Exported is Json { parts: List<Total> }
data Dispute is Json { against: List<Int> }
data Missed is Json { revision: Int, models: Counted }
data Conflict is Json { disputes: List<Dispute>, missed: List<Missed> }

// Thousands of screws are replaced one by one, and the whole list is removed. A held edit then
// restores it, with the same totals as at `base`.
fn check_missed_edits(api: web.Client, base: Int) -> Int {
  swaps = List.filled_by(3_000, i => replace_part("M6", "N{i}", line_at(i)))
  _ = send_edit(api, send_in_batches(api, base, swaps), [remove_line(outermost)])

  held = send_edit(api, base, List.filled_by(2, i => set_quantity(line_at(i), i + 1))).revision
  missed = api.get_json<Conflict>("/conflicts/{held}").missed
  despite = missed.map(one => one.revision)
  if despite != [base + 1, base + 2, base + 3] or missed.any(one => one.models.count != 1_024) {
    panic("the missed edits are wrong")
  }

  settled = accept(api, held, held, despite)
  check_export(api, "c0", "M6")
  settled
}

// One engineer removes that assembly, while others replace all that's in it.
fn check_varied_conflict(api: web.Client, head: Int) {
  base = largest.vary_assembly(api, head)
  for i in 0..3 {
    _ = send_edit(api, base + i, [replace_part("M{6 + i}", "M{7 + i}")])
  }

  held = send_edit(api, base, [remove_line(outermost)])
  disputes = api.get_json<Conflict>("/conflicts/{held.revision}").disputes
  if disputes.size != 1_024 or disputes.any(it => it.against != [base + 1, base + 2, base + 3]) {
    panic("the conflict is described wrongly")
  }
}

fn check_export(api: web.Client, capacity: Str, part: Str) {
  wanted = Total { part, quantity: "{19_969 * 3 * (1 << 30)}" }
  if api.get_json<Exported>("/models/{capacity}/v7/f7/export").parts != [wanted] {
    panic("the totals are wrong")
  }
}

fn main() {
  var server = service.start()
  api = service.log_in()
  base = largest.fill(api)
  check_export(api, "c15", "M4")
  _ = send_edit(api, base, [replace_part("M4", "M5")])
  held = send_edit(api, base, [replace_part("M4", "M6")])
  if held.in_conflict?.count != 1_024 { panic("the conflict is missing") }
  _ = api.get_json<json.RawJson>("/conflicts/{held.revision}")
  _ = api.get_json<json.RawJson>("/lines?revision={base}")
  _ = post(api, "/replacements/preview", `{"part":"M5","by":"M7"}`)

  _ = exec.stop(server, :kill, 0s)
  server = service.start()
  if api.send("/models/c0/v7/f7/export", web.Request {}).status() != 409 {
    panic("a model in conflict was exported")
  }

  settled = accept(api, held.revision, held.revision)
  check_export(api, "c0", "M6")
  check_varied_conflict(api, check_missed_edits(api, settled))
  service.stop(server)
}
