// The routes by which buyers learn what a model needs.
import error
import json { Json }
import server/http { Request }
import server/verbs { Verbs }
import ./changes { Replace }
import ./inputs { max_body }
import ./models { ModelId }
import ./range { Described, Model, Option }
import ./refusals
import ./replies { Total }
import ./roles { Buyer }
import ./state { database, State }
import ./totals

pub fn add_routes(edit router: http.Router<Text>) {
  router.read("GET /models/:capacity/:voltage/:finish/parts", show_parts)
  router.read("GET /models/:capacity/:voltage/:finish/export", export_parts)
  router.with(http.Options { max_body }, group => {
    group.read("POST /replacements/preview", preview_replacement)
  })
}

// While a model has `conflicts`, its parts are only provisional.
data PartsList is Json {
  model: Model,
  revision: Int,
  complete: Bool,
  conflicts: List<Int>,
  parts: List<Total>,
}

fn model_id(state: State, model: Model) -> ModelId {
  claim succeeds == state.range().models.has(model)
  claim if succeeds { state.range().models.get(result) == model }

  error.found(state.range().find(model))
}

fn parts_list(state: State, id: ModelId) -> PartsList {
  claim result.complete == not state.is_in_conflict(id)
  claim result.complete == result.conflicts.is_empty()

  model = state.range().models[id]
  parts = replies.totals_in_order(totals.total_parts(state.latest(), id))
  conflicts = state.conflicts_of(id)
  PartsList { model, revision: state.head(), complete: conflicts.is_empty(), conflicts, parts }
}

fn complete_parts_list(state: State, id: ModelId) -> PartsList {
  claim fails == state.is_in_conflict(id)
  claim if succeeds { result.complete }

  listed = parts_list(state, id)
  if listed.conflicts.first() is some(number) {
    fail error.conflict("this model waits for conflict {number} to be settled", code: "unsettled")
  }

  listed
}

fn show_parts(
  _: Buyer,
  request: Request,
  capacity: Option,
  voltage: Option,
  finish: Option,
) -> PartsList {
  database.read(request, state => parts_list(state, model_id(state, Model {
    capacity,
    voltage,
    finish,
  })))
}

fn export_parts(
  _: Buyer,
  request: Request,
  capacity: Option,
  voltage: Option,
  finish: Option,
) -> PartsList {
  claim if succeeds { result.complete }

  database.read(request, state => complete_parts_list(state, model_id(state, Model {
    capacity,
    voltage,
    finish,
  })))
}

// `affected` describes the same models that `models` lists. The answer may yet change for those
// that are `unsettled`, since they have an edit waiting.
data Preview is Json {
  revision: Int,
  affected: Described,
  models: List<Model>,
  unsettled: Described,
}

fn preview_replacement(_: Buyer, request: Request, replacement: Replace) -> Preview {
  database.read(request, state => {
    range = state.range()
    covered = if replacement.when is some(when) { refusals.select(range, when) } else { range.all }
    affected = changes.affected_by(state.latest(), covered, replacement)
    Preview {
      revision: state.head(),
      affected: range.described(affected),
      models: affected.ids().map(id => range.models[id]),
      unsettled: range.described(covered.intersection(state.unsettled())),
    }
  })
}
