// The routes for the range of models.
import error
import json { Json }
import server/http { Created, Reply, Request, Response }
import server/verbs { Verbs }
import ./models { max_models, ModelId }
import ./range { Model, Options }
import ./roles { Buyer, Lead }
import ./state { database }

pub fn add_routes(edit router: http.Router<Text>) {
  router.read("GET /models", list_models)
  router.write("POST /models", add_models)
}

data ModelList is Json { models: List<Model> }

fn list_models(_: Buyer, request: Request) -> ModelList {
  database.read(request, state => ModelList { models: state.models.all().values() })
}

// Stands for every combination of these options.
data NewModels is Json { capacity: Options, voltage: Options, finish: Options }

fn add_models(lead: Lead, request: Request, new: NewModels) -> Response {
  database.write(request, lead.caller, (state, _) => {
    var known = Set.of(state.models.all().values()), added = List<Model>()
    for capacity in Set.of(new.capacity) {
      for voltage in Set.of(new.voltage) {
        for finish in Set.of(new.finish) {
          model = Model { capacity, voltage, finish }
          if not known.add(model) { continue }
          id = ModelId.of(state.models.size())
            else fail error.conflict("a range has at most {max_models} models", code: "range_full")
          state.models.insert(id, model)
          added.push(model)
        }
      }
    }

    if added.is_empty() {
      fail error.conflict("those models are all in the range", code: "exists")
    }

    Created(ModelList { models: added }).respond()
  })
}
