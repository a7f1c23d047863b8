// Compares the whole server with plain.tests, over long runs of stale edits and settlements.
import json
import random { Rng }
import server/scenarios { kill, Reply, start }
import ./plain { Entry, Sheet, Step }
import ./scenes { member, model_paths, send_edit, send_settlement, with_server }

const parts: [Str] = ["P", "Q", "R"]

// A model's id is twice its capacity's position, plus its voltage's.
const capacities: [Str] = ["9k", "12k"]
const voltages: [Str] = ["115V", "230V"]

fn condition_for(ids: [Int]) -> Text {
  clauses = ids.map(
    id => json.object()
      .put("capacity", [capacities[id / 2]])
      .put("voltage", [voltages[id % 2]])
      .finish()
  )
  "[{clauses.map(clause => Text(clause)).join(",")}]"
}

fn covered_by(condition: json.Node) -> List<Int> {
  var ids = List<Int>()
  for id in 0..4 {
    for clause in condition.items() {
      if allows(clause, "capacity", capacities[id / 2])
          and allows(clause, "voltage", voltages[id % 2]) {
        ids.push_unique(id)
      }
    }
  }

  ids
}

fn allows(clause: json.Node, axis: Str, option: Str) -> Bool {
  if not clause.at(axis).has_value() { return true }
  for item in clause.at(axis).items() {
    if item.text() == option { return true }
  }

  false
}

fn some_models(edit rng: Rng) -> List<Int> { [0, 1, 2, 3].filter(_ => rng.below(4) > 0) }

fn some_step(edit rng: Rng) -> Step {
  path = plain.paths[rng.below(plain.paths.size)]
  (part, quantity) = (parts[rng.below(3)], 1 + rng.below(3))
  match rng.below(9) {
    0..=2 => :add(path, Entry { part: "", quantity })
    3..=4 => :add(path, Entry { part, quantity })
    5..=6 => :set_quantity(path, quantity)
    7 => :replace(part, parts[rng.below(3)])
    else => :remove(path)
  }
}

fn change_for(step: Step, ids: [Int]) -> Text {
  fields = match step {
    :add(path, entry) if entry.part == "" =>
      "add_assembly','line':'{path}','quantity':{entry.quantity}"
    :add(path, entry) =>
      "add_part','line':'{path}','part':'{entry.part}','quantity':{entry.quantity}"
    :set_quantity(path, quantity) => "set_quantity','line':'{path}','quantity':{quantity}"
    :replace(part, by) => "replace','part':'{part}','by':'{by}'"
    :remove(path) => "remove','line':'{path}'"
  }

  "\{'op':'{fields},'when':{condition_for(ids)}}".replace("'", `"`)
}

data Held { conflict: Int, model: Int, base: Sheet, ours: Sheet }

// `revisions` has each model's sheet at each revision.
data World { revisions: List<List<Sheet>>, held: List<Held> = [] }

fn World.head(self) -> Int { @revisions.size - 1 }

fn World.try_edit(edit self, edit rng: Rng, engineer: scenarios.TestClient) {
  (base, ids) = (max(1, @head() - rng.below(6)), some_models(edit rng))
  var ours = copy @revisions[base], sent = List<Text>(), is_refused = false
  for _ in 0..1 + rng.below(6) {
    (step, narrowed) = (some_step(edit rng), some_models(edit rng))
    var tried = copy ours, effects = List<plain.Effect>()
    for id in ids {
      if narrowed.has(id) { effects.push(plain.apply(edit tried[id], step)) }
    }

    // Most changes that can't be made are left out, so that most edits are saved.
    is_valid = effects.has(:made) and not effects.has(:refused)
    if not is_valid and rng.below(20) > 0 { continue }
    is_refused = is_refused or not is_valid
    sent.push(change_for(step, narrowed))
    ours = tried
  }

  if sent.is_empty() { return }
  reply = send_edit(engineer, base, condition_for(ids), sent.map(change => change[..]))
  expect reply.status() == if is_refused { 422 } else { 201 }
  if is_refused { return }

  var next = copy @revisions[@head()], in_conflict = List<Int>()
  for id in ids {
    next[id] = plain.merge(@revisions[base][id], ours[id], next[id]) else {
      in_conflict.push(id)
      @held.push(Held {
        conflict: @head() + 1,
        model: id,
        base: @revisions[base][id],
        ours: ours[id],
      })

      continue
    }
  }

  answer = json.parse(reply.body)
  expect covered_by(answer.at("in_conflict").at("when")) == in_conflict
  expect covered_by(answer.at("changed").at("when"))
    == ids.filter(id => next[id] != @revisions[@head()][id])
  @revisions.push(next)
}

fn World.settle(edit self, edit rng: Rng, lead: scenarios.TestClient) {
  if @held.is_empty() { return }
  chosen = copy @held[rng.below(@held.size)]
  (ids, keep) =
    (some_models(edit rng) + [chosen.model], if rng.below(4) > 0 { "proposed" } else { "current" })
  expect send_settlement(lead, chosen.conflict, @head(), condition_for(ids), keep).status() == 201

  var next = copy @revisions[@head()]
  for held in @held {
    if held.conflict == chosen.conflict and ids.has(held.model) and keep == "proposed" {
      next[held.model] = plain.overrule(held.base, held.ours, next[held.model])
    }
  }

  @held.retain(held => not (held.conflict == chosen.conflict and ids.has(held.model)))
  @revisions.push(next)
}

fn sheets_in(listed: Reply) -> List<Sheet> {
  var sheets = List.filled(4, Sheet())
  page = json.parse(listed.body)
  for line in page.at("lines").items() {
    for variant in line.at("variants").items() {
      item = variant.at("item")
      quantity = item.at("quantity").float().to_int() else panic("a quantity is too large")
      for id in covered_by(variant.at("when")) {
        expect not sheets[id].has(line.at("line").text())
        sheets[id][line.at("line").text()] = Entry {
          part: item.at("part").opt_text() else "",
          quantity,
        }
      }
    }
  }

  sheets
}

fn World.check(self, edit rng: Rng, buyer: scenarios.TestClient) {
  for revision in [@head(), rng.below(@head())] {
    expect sheets_in(buyer.get("/lines?revision={revision}")) == @revisions[revision]
  }

  id = rng.below(4)
  exported = buyer.get("{model_paths[id]}/export")
  expect exported.status() == if @held.any(held => held.model == id) { 409 } else { 200 }
  if exported.status() != 200 { return }
  totals = parts.filter_map(part => {
    total = plain.total(@revisions[@head()][id], part)
    if total > 0 {
      some(Text(json.object().put("part", part).put("quantity", "{total}").finish()))
    } else {
      none
    }
  })

  expect exported.json_at("parts") == "[{totals.join(",")}]"
}

test "the server agrees with a plain list for each model" (seed: u64) with scenarios {
  set_time_limit(120s)
  with_server(() => {
    lead = member("lee", :lead)
    expect lead.post(
      "/models",
      `{"capacity":["9k","12k"],"voltage":["115V","230V"],"finish":["white"]}`,
    ).status() == 201
    var rng = random.new(seed), world = World { revisions: List.filled(2, List.filled(4, Sheet())) }
    for _ in 0..150 {
      match rng.below(100) {
        0 => {
          kill()
          start([])
        }
        1..=35 => world.settle(edit rng, lead)
        else => world.try_edit(edit rng, lead)
      }

      world.check(edit rng, lead)
    }
  })
}
