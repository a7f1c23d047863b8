// Runs the built server at its limits: 1,024 models, 20,000 lines nested 32 deep, edits of 1,000
// changes, and a conflict over most of the lines. Then kills it, and checks what it kept. Last, it
// restores the whole list despite the edits that it missed, and reads a conflict that's different
// in every model.
import exec
import json { Json }
import settings
import web

data Joined is Json { token: Text }
pub data Counted is Json { count: Int }
pub data Saved is Json { revision: Int, in_conflict: Counted? }
pub data Total is Json { part: Text, quantity: Text }
data Exported is Json { parts: List<Total> }
data Dispute is Json { against: List<Int> }
data Missed is Json { revision: Int, models: Counted }
data Conflict is Json { disputes: List<Dispute>, missed: List<Missed> }

// JSON is written with ' for " here, so that it can be interpolated.
pub fn requoted(body: Str) -> json.RawJson { json.decode<json.RawJson>(body.replace("'", `"`)) }

pub fn post(api: web.Client, path: Url, body: Str) -> Saved {
  api.post_json<Saved>(path, json.encode(requoted(body)))
}

pub fn send_edit(api: web.Client, base: Int, when: Str, changes: [Text]) -> Saved {
  post(api, "/edits", "\{'base':{base},'when':[{when}],'changes':[{changes.join(",")}]}")
}

fn names(prefix: Str, count: Size) -> Text { List.filled_by(count, i => "'{prefix}{i}'").join(",") }

// Returns the revision that has 31 nested assemblies of 2 each, with 19,969 lines of 1.5 screws in
// the innermost.
pub fn fill(api: web.Client) -> Int {
  range = "\{'capacity':[{names("c", 16)}],'voltage':[{names("v", 8)}],'finish':[{names("f", 8)}]}"
  var revision = post(api, "/models", range).revision, path = "", changes = List<Text>()
  for _ in 0..31 {
    path.add("assembly-number")
    changes.push("\{'op':'add_assembly','line':'{path}','quantity':2}")
    path.add("/")
  }

  for i in 0..19_969 {
    changes.push("\{'op':'add_part','line':'{path}{i}','part':'M4','quantity':1.5}")
  }

  for batch in changes.chunks(1_000) { revision = send_edit(api, revision, "\{}", batch).revision }
  revision
}

pub fn replace_screws(by: Str, part: Str = "M4") -> Text {
  "\{'op':'replace','part':'{part}','by':'{by}'}"
}

// Thousands of screws are replaced one by one, and the whole list is removed. A held edit then
// restores it, with the same totals as at `base`.
fn check_missed_edits(api: web.Client, base: Int) -> Int {
  innermost = "assembly-number/".repeat(31)
  swaps =
    List.filled_by(3_000, i => "\{'op':'replace','part':'M6','by':'N{i}','line':'{innermost}{i}'}")
  var head = base
  for batch in swaps.chunks(1_000) { head = send_edit(api, head, "\{}", batch).revision }
  _ = send_edit(api, head, "\{}", ["\{'op':'remove','line':'assembly-number'}"])

  counts =
    List.filled_by(2, i => "\{'op':'set_quantity','line':'{innermost}{i}','quantity':{i + 1}}")
  held = send_edit(api, base, "\{}", counts).revision
  missed = api.get_json<Conflict>("/conflicts/{held}").missed
  despite = missed.map(one => one.revision)
  if despite != [base + 1, base + 2, base + 3] or missed.any(one => one.models.count != 1_024) {
    panic("the missed edits are wrong")
  }

  settlement = "\{'base':{held},'when':[\{}],'keep':'proposed','despite':{json.encode(despite)}}"
  settled = post(api, "/conflicts/{held}/settlements", settlement)
  check_export(api, "c0", "M6")
  settled.revision
}

pub fn clause_for(i: Int) -> Text {
  "\{'capacity':['c{i / 64}'],'voltage':['v{i / 8 % 8}'],'finish':['f{i % 8}']}"
}

// Gives each model its own count of the outermost assembly, after making room for that many lines.
pub fn vary_assembly(api: web.Client, base: Int) -> Int {
  innermost = "assembly-number/".repeat(31)
  var changes = List.filled_by(1_024, i => "\{'op':'remove','line':'{innermost}{i}'}")
  for i in 0..1_024 {
    model = clause_for(i)
    changes.push(
      "\{'op':'set_quantity','line':'assembly-number','quantity':{i + 1},'when':[{model}]}"
    )
  }

  var revision = base
  for batch in changes.chunks(1_000) { revision = send_edit(api, revision, "\{}", batch).revision }
  revision
}

// One engineer removes that assembly, while others replace all that's in it.
fn check_varied_conflict(api: web.Client, head: Int) {
  base = vary_assembly(api, head)
  for i in 0..3 {
    _ = send_edit(api, base + i, "\{}", [replace_screws("M{7 + i}", "M{6 + i}")])
  }

  held = send_edit(api, base, "\{}", ["\{'op':'remove','line':'assembly-number'}"])
  disputes = api.get_json<Conflict>("/conflicts/{held.revision}").disputes
  if disputes.size != 1_024 or disputes.any(it => it.against != [base + 1, base + 2, base + 3]) {
    panic("the conflict is described wrongly")
  }
}

fn check_export(api: web.Client, capacity: Str, part: Str) {
  wanted = Total { part, quantity: "{19_969 * 3 * (1 << 30)}" }
  if api.get_json<Exported>("/models/{capacity}/v7/f7/export").parts != [wanted] {
    panic("the totals are wrong")
  }
}

// Starts the server, and waits until it says that it's ready.
pub fn start() -> exec.Child {
  program = settings.program("PROGRAM") else panic("PROGRAM isn't set")
  admin = [
    exec.EnvVar { name: "ADMIN_NAME", value: "root" },
    exec.EnvVar { name: "ADMIN_PASSWORD", value: "a long password" },
  ]

  options = exec.Start {
    output: :pipe,
    error: :inherit,
    settings: admin,
    overrides: exec.any_environment(),
  }

  :started(server) = exec.start(program, options) else panic("the server didn't start")
  if Exec.stream(server, :output)?.next() is none { panic("the server didn't start") }
  server
}

pub fn log_in() -> web.Client {
  url = settings.url("URL") else panic("URL isn't set")
  var api = web.Client { site: web.site(url), timeout: 60s }
  token = api.post_json<Joined>("/login", `{"name":"root","password":"a long password"}`).token
  api.auth = web.bearer_from_secret(copy token, url)
  api
}

fn main() {
  var server = start()
  api = log_in()
  base = fill(api)
  check_export(api, "c15", "M4")
  _ = send_edit(api, base, "\{}", [replace_screws("M5")])
  held = send_edit(api, base, "\{}", [replace_screws("M6")])
  if held.in_conflict?.count != 1_024 { panic("the conflict is missing") }
  _ = api.get_json<json.RawJson>("/conflicts/{held.revision}")
  _ = api.get_json<json.RawJson>("/lines?revision={base}")
  _ = post(api, "/replacements/preview", "\{'part':'M5','by':'M7'}")

  _ = exec.stop(server, :kill, 0s)
  server = start()
  if api.send("/models/c0/v7/f7/export", web.Request {}).status() != 409 {
    panic("a model in conflict was exported")
  }

  settled = post(
    api,
    "/conflicts/{held.revision}/settlements",
    "\{'base':{held.revision},'when':[\{}],'keep':'proposed'}",
  )
  check_export(api, "c0", "M6")
  check_varied_conflict(api, check_missed_edits(api, settled.revision))
  if exec.stop(server, :term, 10s) is not :exited(0) { panic("the server didn't stop cleanly") }
}
