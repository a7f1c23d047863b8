// Starts and stops the built server, and sends it requests as its admin.
import exec
import json { Json }
import settings
import web
import ./bodies { all_models }

data Joined is Json { token: Text }
pub data Counted is Json { count: Int }
pub data Saved is Json { revision: Int, in_conflict: Counted? }
pub data Total is Json { part: Text, quantity: Text }

// Starts the server, and waits until it says that it's ready.
pub fn start() -> exec.Child {
  program = settings.program("PROGRAM") else panic("PROGRAM isn't set")
  admin = [
    exec.EnvVar { name: "ADMIN_NAME", value: "root" },
    exec.EnvVar { name: "ADMIN_PASSWORD", value: "a long password" },
  ]

  options = exec.Start {
    output: :pipe,
    error: :inherit,
    settings: admin,
    overrides: exec.any_environment(),
  }

  :started(server) = exec.start(program, options) else panic("the server didn't start")
  if Exec.stream(server, :output)?.next() is none { panic("the server didn't start") }
  server
}

pub fn stop(take server: exec.Child) {
  if exec.stop(server, :term, 10s) is not :exited(0) { panic("the server didn't stop cleanly") }
}

pub fn log_in() -> web.Client {
  url = settings.url("URL") else panic("URL isn't set")
  var api = web.Client { site: web.site(url), timeout: 60s }
  token = api.post_json<Joined>("/login", `{"name":"root","password":"a long password"}`).token
  api.auth = web.bearer_from_secret(copy token, url)
  api
}

pub fn post(api: web.Client, path: Url, body: Str) -> Saved { api.post_json<Saved>(path, body) }

// Sends an edit for every model.
pub fn send_edit(api: web.Client, base: Int, changes: [Text]) -> Saved {
  post(api, "/edits", bodies.new_edit(base, all_models, changes))
}

// Makes more changes than one edit can have, and returns the last revision.
pub fn send_in_batches(api: web.Client, base: Int, changes: [Text]) -> Int {
  var revision = base
  for batch in changes.chunks(1_000) { revision = send_edit(api, revision, batch).revision }
  revision
}

// Keeps `proposed` for every model, and returns the settlement's revision.
pub fn accept(api: web.Client, conflict: Int, base: Int, despite: List<Int>? = none) -> Int {
  settlement = bodies.new_settlement(base, all_models, "proposed", despite)
  post(api, "/conflicts/{conflict}/settlements", settlement).revision
}
