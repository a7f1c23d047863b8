// Compares the whole server with plain.tests, over long runs of stale edits, settlements,
// releases and withdrawals.
import json
import random { Rng }
import server/scenarios { kill, Reply, start, TestClient }
import /test/helpers/bodies {
  add_assembly, add_part, remove_line, replace_part, requoted, set_quantity,
}
import ./line { Amount }
import ./plain { axes, catalog, Clause, Entry, Sheet, Step, Swap }
import ./scenes {
  four_models, member, refusal, send_edit, send_release, send_settlement, send_withdrawal,
  with_server,
}

const parts: [Str] = ["P", "Q", "R"]

data Held { conflict: Int, model: Int, base: Int, ours: Sheet }

// A held edit, and the settlement that gave it to its model.
data Accepted { held: Held, revision: Int }

// A step of a saved edit, for a model that both its own condition and the edit's cover.
data Asked { revision: Int, model: Int, step: Step }

// A plan's builds in JSON, and the release and the parts that its reply had.
data Order { builds: Text, release: Int, parts: Text }

// A model is its position in the catalog. `revisions` has each one's sheet at each revision, and
// `added_in` has those that are sold. Each of `releases` has a copy of its models' sheets, and
// each of `withdrawn_at` has a copy of `withdrawn` from when that release was made.
data World {
  revisions: List<List<Sheet>>,
  added_in: Map<Int, Int>,
  held: List<Held> = [],
  accepted: List<Accepted> = [],
  asked: List<Asked> = [],
  releases: List<Map<Int, Sheet>> = [],
  withdrawn: List<Int> = [],
  withdrawn_at: List<List<Int>> = [],
  orders: List<Order> = [],
  draw_step: fn(edit Rng) -> Step,
}

fn World.head(self) -> Int { @revisions.size - 1 }

fn World.sold(self) -> List<Int> { @added_in.keys().sorted() }

fn World.some_model(self, edit rng: Rng) -> Int { @sold()[rng.below(@added_in.size)] }

fn World.is_held(self, model: Int) -> Bool { @held.any(held => held.model == model) }

fn World.waiting_in(self, conflict: Int) -> List<Int> {
  @held.filter(held => held.conflict == conflict).map(held => held.model)
}

fn World.select(self, condition: [Clause]) -> List<Int> {
  @sold().filter(id => plain.covers(condition, id))
}

// The models that a condition in a reply covers.
fn World.covered_by(self, condition: json.Node) -> List<Int> {
  @select(condition.decode<List<Clause>>())
}

fn World.described_by(self, described: json.Node) -> List<Int> {
  ids = @covered_by(described.at("when"))
  expect described.at("count").int() == ids.size
  ids
}

// Most of these cover several models, and a few cover none.
fn World.some_condition(self, edit rng: Rng) -> List<Clause> {
  var condition = List<Clause>()
  for _ in 0..1 + rng.below(3) {
    var clause = Clause()
    for axis, name in axes {
      if rng.below(2) == 0 { continue }
      for _ in 0..1 + rng.below(2) {
        clause.get_or_insert(name, []).push(catalog[@some_model(edit rng)][axis])
      }
    }

    condition.push(clause)
  }

  condition
}

fn some_path(edit rng: Rng) -> Text { plain.paths[rng.below(plain.paths.size)] }

fn some_swap(edit rng: Rng) -> Swap {
  line = if rng.below(2) == 0 { some(some_path(edit rng)) } else { none }
  Swap { part: parts[rng.below(3)], by: parts[rng.below(3)], line }
}

fn some_step(edit rng: Rng) -> Step {
  (path, part, whole) = (some_path(edit rng), parts[rng.below(3)], (1 + rng.below(3)) * plain.one)
  quantity = if rng.below(4) > 0 { whole } else { [1, 100_000, 2_333_333][rng.below(3)] }
  match rng.below(10) {
    0..=2 => :add(path, Entry { part: "", quantity: whole })
    3..=4 => :add(path, Entry { part, quantity })
    5..=6 => :set_quantity(path, quantity)
    7..=8 => :replace(some_swap(edit rng))
    else => :remove(path)
  }
}

// Most of these keep the list full, and set one of three quantities, so edits often meet, undo one
// another and put back what a line had.
fn some_crowded_step(edit rng: Rng) -> Step {
  (path, quantity) = (some_path(edit rng), (1 + rng.below(3)) * plain.one)
  is_assembly = plain.paths.any(inner => inner.starts_with("{path}/")) == (rng.below(8) > 0)
  match rng.below(12) {
    0..=4 =>
      :add(path, Entry { part: if is_assembly { "" } else { parts[rng.below(3)] }, quantity })
    5..=8 => :set_quantity(path, quantity)
    9..=10 => :replace(some_swap(edit rng))
    else => :remove(path)
  }
}

fn object_of(fields: Str, when: List<Clause>?) -> Text {
  narrowing = when.map(condition => ",'when':{json.encode(condition)}") else ""
  requoted("\{{fields}{narrowing}}")
}

fn swap_fields(swap: Swap) -> Text {
  "'part':'{swap.part}','by':'{swap.by}'" + (swap.line.map(path => ",'line':'{path}'") else "")
}

fn change_for(step: Step, when: List<Clause>?) -> Text {
  change = match step {
    :add(path, entry) if entry.part == "" => add_assembly(path, plain.decimal(entry.quantity))
    :add(path, entry) => add_part(path, entry.part, plain.decimal(entry.quantity))
    :set_quantity(path, quantity) => set_quantity(path, plain.decimal(quantity))
    :replace(swap) => replace_part(swap.part, swap.by, swap.line)
    :remove(path) => remove_line(path)
  }

  if when is some(condition) { bodies.narrowed(change, json.encode(condition)) } else { change }
}

fn entry_in(item: json.Node) -> Entry? {
  if not item.has_value() { return none }
  Entry {
    part: item.at("part").opt_text() else "",
    quantity: item.at("quantity").decode<Amount>().units,
  }
}

fn World.some_narrowing(self, edit rng: Rng) -> List<Clause>? {
  if rng.below(3) > 0 { @some_condition(edit rng) } else { none }
}

fn World.try_edit(edit self, edit rng: Rng, engineer: TestClient) {
  (base, when) = (max(1, @head() - rng.below(6)), @some_condition(edit rng))
  ids = @select(when)
  var ours = copy @revisions[base], sent = List<Text>(), first_refused: Int? = none
  var asked = List<Asked>()
  for _ in 0..1 + rng.below(6) {
    (step, narrowed) = (@draw_step(edit rng), @some_narrowing(edit rng))
    var tried = copy ours, effects = List<plain.Effect>()
    for id in ids {
      if plain.covers(narrowed else when, id) { effects.push(plain.apply(edit tried[id], step)) }
    }

    // Most changes that can't be made are left out, so that most edits are saved.
    is_valid = effects.has(:made) and not effects.has(:refused)
    if not is_valid and rng.below(20) > 0 { continue }
    if not is_valid and first_refused is none { first_refused = sent.size }
    sent.push(change_for(step, narrowed))
    ours = tried
    for model in ids.filter(id => plain.covers(narrowed else when, id)) {
      asked.push(Asked { revision: @head() + 1, model, step })
    }
  }

  if sent.is_empty() { return }
  reply = send_edit(engineer, base, json.encode(when), sent)
  if ids.any(id => @added_in[id] > base) {
    expect refusal(reply) == "409 stale"
    return
  }

  if first_refused is some(index) {
    expect reply.status() == 422 and reply.text_at("field") == "changes[{index}]"
    return
  }

  late = ids.filter(id => @is_late(id, base, ours[id], asked))
  if not late.is_empty() { return expect_refusal(reply, "409 stale", late) }

  expect reply.status() == 201
  var next = copy @revisions[@head()], in_conflict = List<Int>()
  for id in ids {
    next[id] = plain.merge(@revisions[base][id], ours[id], next[id]) else {
      in_conflict.push(id)
      @held.push(Held { conflict: @head() + 1, model: id, base, ours: ours[id] })
      continue
    }
  }

  answer = json.parse(reply.body)
  expect @described_by(answer.at("in_conflict")) == in_conflict
  expect @described_by(answer.at("changed"))
    == ids.filter(id => next[id] != @revisions[@head()][id])
  @revisions.push(next)
  @asked.append(asked)
}

// The edits that a model was waiting for at `base`, and has been given since.
fn World.given_since(self, base: Int, model: Int) -> List<Accepted> {
  @accepted.filter(one => one.held.model == model and one.held.conflict <= base < one.revision)
}

// Whether a new edit would have been missed for a model, if it had been saved just before one of
// those was accepted.
fn World.is_late(self, model: Int, base: Int, ours: Sheet, steps: [Asked]) -> Bool {
  @given_since(base, model).any(one => {
    before = @revisions[one.revision - 1][model]
    saved = plain.merge(@revisions[base][model], ours, before) else copy before
    held_base = @revisions[one.held.base][model]
    steps.any(asked => {
      asked.model == model and plain.has_missed(asked.step, held_base, one.held.ours, saved)
    })
  })
}

// Each edit that a conflict's held edit has missed in any of these models, in order, with those.
fn World.missed(self, conflict: Int, ids: [Int]) -> List<(Int, List<Int>)> {
  var found = Map<Int, List<Int>>()
  for held in @held.filter(held => held.conflict == conflict and ids.has(held.model)) {
    (base, now) = (@revisions[held.base][held.model], @revisions[@head()][held.model])
    given = @given_since(held.base, held.model).map(one => one.held.conflict)
    for asked in @asked {
      if asked.model == held.model
          and (asked.revision > held.base or given.has(asked.revision))
          and asked.revision != conflict
          and plain.has_missed(asked.step, base, held.ours, now) {
        found.get_or_insert(asked.revision, []).push_unique(held.model)
      }
    }
  }

  found.keys().sorted().map(revision => (revision, found[revision]))
}

fn World.check_conflict(self, conflict: Int, lead: TestClient) {
  (shown, now) = (json.parse(lead.get("/conflicts/{conflict}").body), @revisions[@head()])
  expect @described_by(shown.at("unsettled")) == @waiting_in(conflict)
  waiting = @held.filter(held => held.conflict == conflict)

  var listed = List<(Text, Int)>()
  for dispute in shown.at("disputes").items() {
    (path, ids) = (dispute.at("line").text(), @described_by(dispute.at("models")))
    var against = Set<Int>()
    for id in ids {
      held = waiting.first_where(one => one.model == id) else panic("a model isn't in the conflict")
      expect entry_in(dispute.at("base")) == @revisions[held.base][id].get(path)
      expect entry_in(dispute.at("proposed")) == held.ours.get(path)
      expect entry_in(dispute.at("current")) == now[id].get(path)
      against.extend(@rivals(held, path))
      listed.push((path, id))
    }

    expect dispute.at("against").decode<List<Int>>() == against.keys().sorted()
  }

  var disputed = List<(Text, Int)>()
  for held in waiting {
    for path in plain.paths {
      if plain.is_disputed(path, @revisions[held.base][held.model], held.ours, now[held.model]) {
        disputed.push((path, held.model))
      }
    }
  }

  expect listed.sorted() == disputed.sorted()
  missed = @missed(conflict, @waiting_in(conflict))
  expect shown.at("missed")
      .items()
      .map(one => (one.at("revision").int(), @described_by(one.at("models"))))
    == missed
}

// The revisions that have changed a line, or what's in it if the held edit has no assembly there.
fn World.rivals(self, held: Held, root: Str) -> List<Int> {
  is_kept = held.ours.get(root)?.part == ""
  paths =
    plain.paths.filter(path => if is_kept { path == root } else { plain.is_inside(path, root) })
  var found = List<Int>()
  for number in held.base + 1..=@head() {
    (was, now) = (@revisions[number - 1][held.model], @revisions[number][held.model])
    if paths.any(path => was.get(path) != now.get(path)) { found.push(number) }
  }

  found
}

fn World.settle(edit self, edit rng: Rng, lead: TestClient) {
  if @held.is_empty() { return }
  chosen = copy @held[rng.below(@held.size)]
  @check_conflict(chosen.conflict, lead)
  (when, keep) = (@some_condition(edit rng), if rng.below(4) > 0 { "proposed" } else { "current" })
  ids = @waiting_in(chosen.conflict).filter(id => plain.covers(when, id))
  base = if rng.below(3) > 0 { @head() } else { max(0, @head() - rng.below(4)) }
  is_stale = ids.any(id => @revisions[base][id] != @revisions[@head()][id])
  missed = @missed(chosen.conflict, ids).map(one => one.0)

  // The lead first names some of the missed edits, and a number that may be anything.
  named = missed.filter(_ => rng.below(2) == 0) + [rng.below(@head() + 3) - 1]
  unnamed = missed.filter(revision => not named.has(revision))
  var reply = send_settlement(lead, chosen.conflict, base, json.encode(when), keep, named)
  if keep == "proposed" and not is_stale and not unnamed.is_empty() {
    expect scenes.left_out(reply) == unnamed
    reply = send_settlement(lead, chosen.conflict, base, json.encode(when), keep, missed)
  }

  if ids.is_empty() or is_stale {
    expect refusal(reply) == if ids.is_empty() { "422 no_models" } else { "409 stale" }
    return
  }

  expect reply.status() == 201
  var next = copy @revisions[@head()]
  for held in @held {
    if held.conflict == chosen.conflict and ids.has(held.model) and keep == "proposed" {
      next[held.model] =
        plain.overrule(@revisions[held.base][held.model], held.ours, next[held.model])
      @accepted.push(Accepted { held, revision: @head() + 1 })
    }
  }

  @held.retain(held => not (held.conflict == chosen.conflict and ids.has(held.model)))
  @revisions.push(next)
  answer = json.parse(reply.body)
  expect @described_by(answer.at("settled")) == ids
  expect @described_by(answer.at("unsettled")) == @waiting_in(chosen.conflict)
}

// Asks for a capacity and a finish, at one voltage or both, as copies of other models.
fn World.add_models(edit self, edit rng: Rng, lead: TestClient) {
  (wanted, source) = (catalog[rng.below(catalog.size)], catalog[@some_model(edit rng)])
  voltages: List<Text> = if rng.below(2) == 0 { ["115V", "230V"] } else { [wanted[1]] }
  var like = Map<Text, Text>()
  for axis, name in axes {
    if rng.below(3) > 0 { like[name] = source[axis] }
  }

  var next = copy @revisions[@head()], added = List<Int>(), refusals = List<Text>()
  for id, model in catalog {
    is_wanted = model[0] == wanted[0] and voltages.has(model[1]) and model[2] == wanted[2]
    if not is_wanted or @added_in.has(id) { continue }
    added.push(id)
    original = [0, 1, 2].map(axis => Text(like.get(axes[axis]) else model[axis])).join("/")
    match @sold().find_where(from => catalog[from].join("/") == original) {
      none => refusals.push("422 unknown_model like={original}")
      some(at) if @is_held(@sold()[at]) => refusals.push("409 unsettled")
      some(at) => next[id] = @revisions[@head()][@sold()[at]]
    }
  }

  body = json.object()
    .put("capacity", [wanted[0]])
    .put("voltage", voltages)
    .put("finish", [wanted[2]])
    .put("like", like)
  reply = lead.post("/models", body.finish())
  if added.is_empty() { refusals.push("409 exists") }
  if refusals.first() is some(first) {
    expect refusal(reply) == first
    return
  }

  expect reply.status() == 201
  @revisions.push(next)
  for id in added { @added_in[id] = @head() }
}

// The reply may name any of the models that are at fault.
fn expect_refusal(reply: Reply, expected: Str, at_fault: [Int]) {
  expect at_fault.map(id => "{expected} {catalog[id].join("/")}").has(refusal(reply))
}

fn World.release(edit self, edit rng: Rng, lead: TestClient) {
  (base, now) = (max(0, @head() - rng.below(3)), @revisions[@head()])

  // A random condition seldom covers only models that are ready, so most are chosen from those.
  ready = @sold().filter(id => not @is_held(id) and plain.has_parts(now[id]) and rng.below(3) > 0)
  when = if rng.below(3) == 0 {
    @some_condition(edit rng)
  } else {
    ready.map(
      id => Map.of([0, 1, 2], axis => (Text(axes[axis]), List.filled(1, Text(catalog[id][axis]))))
    )
  }

  (ids, reply) = (@select(when), send_release(lead, base, json.encode(when)))
  if ids.is_empty() {
    expect refusal(reply) == "422 no_models"
    return
  }

  for (expected, at_fault) in [
    ("409 stale", ids.filter(id => now[id] != @revisions[base][id])),
    ("409 unsettled", ids.filter(id => @is_held(id))),
    ("409 empty", ids.filter(id => not plain.has_parts(now[id]))),
  ] {
    if not at_fault.is_empty() { return expect_refusal(reply, expected, at_fault) }
  }

  expect reply.int_at("release") == @releases.size + 1 and reply.int_at("revision") == @head()
  expect @described_by(json.parse(reply.body).at("models")) == ids
  @releases.push(Map.of(ids, id => (id, copy now[id])))
  @withdrawn_at.push(@withdrawn)
}

// Asks to withdraw a recent release, or the next one. No order's parts may change.
fn World.withdraw(edit self, edit rng: Rng, lead: TestClient) {
  number = @releases.size + 1 - rng.below(6)
  reply = send_withdrawal(lead, number)
  if not (1 <= number <= @releases.size) {
    expect reply.status() == 404
  } else if @withdrawn.has(number) {
    expect refusal(reply) == "409 withdrawn"
  } else if @releases[number - 1].is_empty() {
    expect refusal(reply) == "422 no_models"
  } else {
    expect reply.status() == 200 and reply.int_at("release") == number
    @withdrawn.push(number)
    if @standing(none).any(later => later > number) {
      @releases.push(Map())
      @withdrawn_at.push(@withdrawn)
    }
  }

  for order in @orders.last_items(5) { order.check(lead) }
}

// The release that a plan reported stands for its parts, as `release` and as `since`.
fn Order.check(self, buyer: TestClient) {
  fields = "'builds':{@builds},'release':{@release},'since':{@release}"
  again = buyer.post("/plans/totals", object_of(fields, none))
  expect again.json_at("parts") == @parts and again.json_at("differences") == "[]"
}

// The numbers of the releases that stood when the named one was made, or else that stand now.
fn World.standing(self, named: Int?) -> List<Int> {
  withdrawn = named.map(number => copy @withdrawn_at[number - 1]) else copy @withdrawn
  List.filled_by(named else @releases.size, i => i + 1).filter(number => not withdrawn.has(number))
}

// The latest of those that has a model, or 0 if none does.
fn World.source(self, model: Int, named: Int?) -> Int {
  @standing(named).filter(number => @releases[number - 1].has(model)).max() else 0
}

fn World.released(self, model: Int, named: Int?) -> Sheet {
  @releases[@source(model, named) - 1][model]
}

// Each build is a model and its units.
fn World.planned(self, builds: [(Int, Int)], named: Int?, part: Str) -> Int {
  builds.sum(((model, units)) => units * plain.total(@released(model, named), part))
}

fn World.some_release(self, edit rng: Rng) -> Int? {
  if @releases.is_empty() or rng.below(3) == 0 { none } else { 1 + rng.below(@releases.size) }
}

fn World.check_plan(edit self, edit rng: Rng, buyer: TestClient) {
  (asked, since) = (@some_release(edit rng), @some_release(edit rng))
  var builds = List<(Int, Int)>(), unreleased = List<Int>()
  for _ in 0..1 + rng.below(8) {
    // Most models that would be refused are left out, so that most plans are totaled.
    model = @some_model(edit rng)
    is_released = @source(model, asked) > 0 and @source(model, since else asked) > 0
    if not is_released and rng.below(10) > 0 { continue }
    if not is_released { unreleased.push(model) }
    builds.push((model, 1 + rng.below(1_000_000)))
  }

  if builds.is_empty() { return }
  listed = builds.map(((model, units)) => {
    [capacity, voltage, finish] = catalog[model]
    "\{'capacity':'{capacity}','voltage':'{voltage}','finish':'{finish}','units':{units}}"
  })

  numbers = "'release':{json.encode(asked)},'since':{json.encode(since)}"
  request = object_of("'builds':[{listed.join(",")}],{numbers}", none)
  reply = buyer.post("/plans/totals", request)
  if not unreleased.is_empty() { return expect_refusal(reply, "409 unreleased", unreleased) }

  (plan, ids) = (json.parse(reply.body), @sold().filter(id => builds.any(build => build.0 == id)))
  expect plan.at("release").int() == (asked else @standing(none).max())
  expect plan.at("sources")
      .items()
      .map(one => (one.at("release").int(), @described_by(one.at("models"))))
    == Set.of(ids.map(id => @source(id, asked)))
      .keys()
      .sorted()
      .map(number => (number, ids.filter(id => @source(id, asked) == number)))
  expect @described_by(plan.at("edited"))
    == ids.filter(id => @released(id, asked) != @revisions[@head()][id])
  expect @described_by(plan.at("unsettled")) == ids.filter(id => @is_held(id))
  withdrawn = ids.filter(id => @withdrawn.has(@source(id, asked)))
  expect @described_by(plan.at("withdrawn")) == withdrawn
  expect plan.at("complete").bool() == (withdrawn.is_empty() and not ids.any(id => @is_held(id)))

  var totals = List<Text>(), differences = List<Text>()
  for part in parts {
    (before, after) = (@planned(builds, since else asked, part), @planned(builds, asked, part))
    if after > 0 {
      totals.push(object_of("'part':'{part}','quantity':'{plain.decimal(after)}'", none))
    }

    if after == before { continue }
    amounts = "'before':'{plain.decimal(before)}','after':'{plain.decimal(after)}'"
    differences.push(
      object_of("'part':'{part}',{amounts},'change':'{plain.decimal(after - before)}'", none)
    )
  }

  expect reply.json_at("parts") == "[{totals.join(",")}]"
  order = Order {
    builds: "[{listed.join(",")}]",
    release: reply.int_at("release"),
    parts: reply.json_at("parts"),
  }

  order.check(buyer)
  @orders.push(order)

  expect plan.at("differences").has_value() == (since is not none)
  if since is not none {
    expect reply.json_at("differences") == "[{differences.join(",")}]"
  }
}

fn World.sheets_in(self, listed: Reply) -> List<Sheet> {
  var sheets = List.filled(catalog.size, Sheet())
  page = json.parse(listed.body)
  for line in page.at("lines").items() {
    for variant in line.at("variants").items() {
      entry = entry_in(variant.at("item")) else panic("a variant has no item")
      for id in @covered_by(variant.at("when")) {
        expect not sheets[id].has(line.at("line").text())
        sheets[id][line.at("line").text()] = entry
      }
    }
  }

  sheets
}

fn World.check_preview(self, edit rng: Rng, buyer: TestClient) {
  (swap, when) = (some_swap(edit rng), @some_narrowing(edit rng))
  covered = @select(when else [Clause()])
  affected = covered.filter(id => {
    var sheet = copy @revisions[@head()][id]
    _ = plain.apply(edit sheet, :replace(swap))
    sheet != @revisions[@head()][id]
  })

  preview = json.parse(buyer.post("/replacements/preview", object_of(swap_fields(swap), when)).body)
  expect @described_by(preview.at("affected")) == affected
  expect @described_by(preview.at("unsettled")) == covered.filter(id => @is_held(id))
  listed = preview.at("models").decode<List<Map<Text, Text>>>()
  expect listed.map(model => axes.map(axis => model[axis]).join("/")).sorted()
    == affected.map(id => catalog[id].join("/")).sorted()
}

fn World.check(self, edit rng: Rng, buyer: TestClient) {
  for revision in [@head(), rng.below(@head())] {
    expect @sheets_in(buyer.get("/lines?revision={revision}")) == @revisions[revision]
  }

  id = @some_model(edit rng)
  path = "/models/{catalog[id].join("/")}"
  (listed, exported) = (buyer.get("{path}/parts"), buyer.get("{path}/export"))
  conflicts = @held.filter(held => held.model == id).map(held => held.conflict)
  expect listed.json_at("conflicts") == json.encode(conflicts)
  expect listed.json_at("complete") == "{conflicts.is_empty()}"
  expect exported.status() == if conflicts.is_empty() { 200 } else { 409 }
  if conflicts.is_empty() { expect exported.body == listed.body }

  totals = parts.filter_map(part => {
    total = plain.total(@revisions[@head()][id], part)
    if total > 0 {
      some(Text(json.object().put("part", part).put("quantity", plain.decimal(total)).finish()))
    } else {
      none
    }
  })

  expect listed.json_at("parts") == "[{totals.join(",")}]"
}

// Adds the first four models.
fn start_world(lead: TestClient, take draw_step: fn(edit Rng) -> Step) -> World {
  expect lead.post("/models", four_models).status() == 201
  World {
    revisions: List.filled(2, List.filled(catalog.size, Sheet())),
    added_in: Map.of([0, 1, 2, 3], id => (id, 1)),
    draw_step,
  }
}

test "the server agrees with a plain list for each model" (seed: u64) with scenarios {
  set_time_limit(120s)
  with_server(() => {
    lead = member("lee", :lead)
    var rng = random.new(seed), world = start_world(lead, some_step)

    for _ in 0..150 {
      match rng.below(100) {
        0 => {
          kill()
          start([])
        }
        1..=35 => world.settle(edit rng, lead)
        36..=39 => world.add_models(edit rng, lead)
        else => world.try_edit(edit rng, lead)
      }

      world.check(edit rng, lead)
      if rng.below(3) == 0 { world.check_preview(edit rng, lead) }
      if rng.below(3) == 0 { world.release(edit rng, lead) }
      if rng.below(8) == 0 { world.withdraw(edit rng, lead) }
      if rng.below(2) == 0 { world.check_plan(edit rng, lead) }
    }
  })
}

test "it agrees on what's missed when edits and settlements crowd together" (seed: u64)
    with scenarios {
  set_time_limit(120s)
  with_server(() => {
    lead = member("lee", :lead)
    var rng = random.new(seed), world = start_world(lead, some_crowded_step)
    for _ in 0..400 {
      if rng.below(2) == 0 { world.settle(edit rng, lead) } else { world.try_edit(edit rng, lead) }
    }

    world.check(edit rng, lead)
  })
}
