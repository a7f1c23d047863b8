// The routes for the range of models.
import error
import json { Json }
import server/http { Created, Reply, Request, Response }
import server/saved_state { Tx }
import server/verbs { Verbs }
import ./inputs { Note, slow_write_limits }
import ./models { max_models, ModelId, Models }
import ./range { Model, Option, Options, Range }
import ./refusals
import ./roles { Buyer, Lead }
import ./state { database, Revision, State, StoredModel, TreeFull }

pub fn add_routes(edit router: http.Router<Text>) {
  router.read("GET /models", list_models)
  router.with(slow_write_limits, group => group.write("POST /models", add_models))
}

data ModelList is Json { revision: Int, models: List<Model> }

fn list_models(_: Buyer, request: Request) -> ModelList {
  database.read(request, state => ModelList {
    revision: state.head(),
    models: state.range().models,
  })
}

// A new model starts with the lines of the one that has these options, and otherwise its own.
data Likeness is Json { capacity: Option?, voltage: Option?, finish: Option? }

// Stands for every combination of these options.
data NewModels is Json {
  capacity: Options,
  voltage: Options,
  finish: Options,
  like: Likeness?,
  note: Note = "",
}

fn add_models(lead: Lead, request: Request, new: NewModels) -> Response {
  database.write(
    request,
    lead.caller,
    (state, tx) => Created(save_models(edit state, tx, new)).respond(),
  )
}

spec fn is_copy_of(state: State, before: State, model: ModelId, from: ModelId) -> Bool {
  opaque
  from < before.models.size()
    and not before.is_in_conflict(from)
    and every path: Text { state.at(path, model) == before.at(path, from) }
}

fn save_models(edit state: State, tx: Tx, new: NewModels) -> ModelList {
  claim if succeeds and (old state).is_valid() { state.is_valid() }

  // No model that was already sold changes, and the revision covers all that does.
  claim if succeeds {
    state.revisions.row(state.head()) is some(revision) and every model: ModelId {
      state.has_same_parts(old state, model)
        or (model >= (old state).models.size() and revision.models.has(model))
    }
  }

  // A new model has just the lines of an older one that isn't in conflict.
  claim if succeeds and (old state).is_valid() and new.like is not none {
    every model: ModelId {
      if (old state).models.size() <= model < state.models.size() {
        any from: ModelId { is_copy_of(state, old state, model, from) }
      }
    }
  }

  (range, unsettled) = (state.range(), state.unsettled())
  added = missing_combinations(range, new)
  if added.is_empty() {
    fail error.conflict("those models are all in the range", code: "exists")
  }

  var next = state.latest()
  var models = Models.empty()
  var copies = List<(ModelId, ModelId)>()
  for at, model in added {
    invariant state.models.size() == range.models.size + at
    invariant every id: Int {
      (old state).models.row(id) is none
        or identical(state.models.row(id), (old state).models.row(id))
    }

    invariant every id: ModelId {
      models.has(id) == (range.models.size <= id < range.models.size + at)
    }

    invariant copies.size == if new.like is none { 0 } else { at }
    invariant every i in 0..copies.size {
      copies[i].0 < range.models.size
        and not unsettled.has(copies[i].0)
        and copies[i].1 == range.models.size + i
    }

    id = ModelId(state.models.size())
    state.models.insert(id, StoredModel { model, added_in: state.head() + 1 })
    models.add(id)
    if new.like is some(like) { copies.push((original(range, unsettled, model, like), id)) }
  }

  // A model with no lines would be exported as complete.
  if copies.is_empty() and not next.lines.is_empty() {
    fail error.new(422, "say which models the new ones are `like`", code: "like_needed")
  }

  next.copy_between(copies)
  revision = Revision {
    author: tx.user_id,
    at: tx.now,
    note: new.note,
    models,
    action: :new_models,
  }

  _ = state.commit(revision, next) catch TreeFull(_) { panic("copying a model adds no variants") }
  prove every i in 0..copies.size {
    if (old state).is_valid() { is_copy_of(state, old state, copies[i].1, copies[i].0) }
  }

  prove every model: ModelId {
    if range.models.size <= model < range.models.size + copies.size {
      copies[model - range.models.size].1 == model
    }
  }

  ModelList { revision: state.head(), models: added }
}

fn missing_combinations(range: Range, new: NewModels) -> List<Model> {
  (known, voltages, finishes) = (Set.of(range.models), Set.of(new.voltage), Set.of(new.finish))
  var missing = List<Model>()
  for capacity in Set.of(new.capacity) {
    for voltage in voltages {
      for finish in finishes {
        model = Model { capacity, voltage, finish }
        if not known.has(model) { missing.push(model) }
        if known.size + missing.size > max_models {
          fail error.conflict("a range has at most {max_models} models", code: "range_full")
        }
      }
    }
  }

  missing
}

// The model that a new one is copied from.
fn original(range: Range, unsettled: Models, model: Model, like: Likeness) -> ModelId {
  wanted = Model {
    capacity: like.capacity else model.capacity,
    voltage: like.voltage else model.voltage,
    finish: like.finish else model.finish,
  }

  id = range.find(wanted) else fail refusals.unknown_model(wanted, prefix: "like=")

  // The copy would have the disputed parts, and no conflict to stop its export.
  if unsettled.has(id) {
    fail error.conflict("a model in conflict can't be copied", code: "unsettled")
  }

  id
}
