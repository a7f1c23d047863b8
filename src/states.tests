// Helpers for the tests that build stored data directly, with no server.
import ./changes { Change }
import ./models { Models }
import ./range { Model }
import ./state { Action, Edit, empty_state, Revision, Settlement, State, StoredModel }
import ./tree { Tree }

pub fn with_models(sold: [Model]) -> State {
  var state = empty_state()
  for id, model in sold { state.models.insert(id, StoredModel { model, added_in: 0 }) }
  state
}

// Saves `next` as a revision, whether or not it's what the action would give.
pub fn commit(edit state: State, models: Models, action: Action, next: Tree) {
  revision = Revision { author: "ann", at: Moment.epoch(), note: "", models, action }
  _ = state.commit(revision, next)
}

// Merges and saves an edit. Unlike the route, it doesn't refuse a late one.
pub fn save(edit state: State, base: Int, models: Models, listed: [Change]) {
  merged = state.versions(base, models, listed).merge(models)
  made = Edit { base, changes: listed, in_conflict: merged.in_conflict }
  commit(edit state, models, :edit_made(made), merged.tree)
}

// Keeps `proposed`, whatever the held edit has missed.
pub fn accept(edit state: State, conflict: Int, models: Models) {
  action = Action.settlement(Settlement { conflict, keep: :proposed })
  commit(edit state, models, action, state.held_versions(conflict).overrule(models))
}
