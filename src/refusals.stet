// The replies for what the rest of the program refuses.
import error { Error, Sentence }
import ./changes { Refused }
import ./models { Models }
import ./range { Clause, Model, Range, UnknownOption }
import ./state { is_too_long, max_lines, State }
import ./tree { Tree }

pub fn check_revision(state: State, revision: Int) {
  if not (0 <= revision <= state.head()) {
    fail error.new(422, "there's no revision {revision}", code: "no_revision")
  }
}

pub fn select(range: Range, condition: [Clause]) -> Models {
  range.select(condition) catch unknown { fail unknown_option(unknown) }
}

pub fn unknown_option(unknown: UnknownOption) -> Error {
  refusal = error.new(422, "no model has this {unknown.axis}", code: "unknown_option")
  error.with_field(refusal, "{unknown.axis.name}={unknown.option}")
}

fn name_of(model: Model) -> Text { "{model.capacity}/{model.voltage}/{model.finish}" }

fn naming(refusal: Error, model: Model) -> Error { error.with_field(refusal, name_of(model)) }

// `prefix` goes before the model's name in the reply's `field`, to say where it was asked for.
pub fn unknown_model(model: Model, prefix: Str = "") -> Error {
  refusal = error.new(422, "isn't in the range", code: "unknown_model")
  error.with_field(refusal, "{prefix}{name_of(model)}")
}

// For a model that a plan can't take from any release up to `last`.
pub fn unreleased(state: State, model: Model, last: Int) -> Error {
  reason: Sentence = if last == 0 {
    // There's no release yet, so there's no number to give.
    "hasn't been released"
  } else if state.withdrawals.size() == 0 {
    // A later release may have the model, so this says how far the plan looked.
    "isn't in any release up to {last}"
  } else {
    // A withdrawn release is still listed, so the buyer may see the model in one.
    "isn't in any release up to {last} that stands"
  }

  naming(error.conflict(reason, code: "unreleased"), model)
}

// If there are any such models, fails with a 409 that names the first.
pub fn check_none(range: Range, models: Models, reason: Sentence, code: Sentence) {
  claim succeeds == models.is_empty()

  id = models.ids().first() else return
  fail naming(error.conflict(reason, code), range.models[id])
}

pub fn refused_change(refused: Refused) -> Error {
  refusal = error.new(422, "{refused.reason.text}", code: "{refused.reason}")
  error.with_field(refusal, "changes[{refused.index}]")
}

pub fn tree_full() -> Error {
  error.conflict("the list can have at most {max_lines} lines", code: "list_full")
}

pub fn check_room_for(list: Tree) {
  if is_too_long(list) { fail tree_full() }
}

pub fn missed(revisions: [Int]) -> Error {
  error.conflict("`despite` leaves out these missed edits: {listed(revisions)}", code: "missed")
}

// A Sentence can't be added to, so this joins halves, to keep the copying short.
fn listed(numbers: [Int]) -> Sentence {
  decreases numbers.size

  match numbers {
    [] => ""
    [only] => "{only}"
    else => "{listed(numbers[..numbers.size / 2])}, {listed(numbers[numbers.size / 2..])}"
  }
}
