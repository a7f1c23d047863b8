// The range of models that are sold, and the conditions that choose among them.
import json { Json }
import ./models { max_models, ModelId, Models }

const name_bytes = ascii_set_where(c => c is 'a'..='z' | 'A'..='Z' | '0'..='9' | '-' | '_' | '.')

// Names go in URLs and in lines' paths, so they have nothing that needs an escape.
pub fn is_name(text: Str) -> Bool {
  1 <= text.size <= 64 and text[0] != '.' and text.skip(0, name_bytes) == text.size
}

// One capacity, voltage or finish, such as "12k", "230V" or "white".
pub type Option = Text
  where is_name(it), "must be 1 to 64 letters, digits, '-', '_' or '.', and not begin with '.'"

pub type Options = List<Option> where not it.is_empty(), "can't be empty"

pub data Model is Json { capacity: Option, voltage: Option, finish: Option }

pub type Axis = capacity | voltage | finish

fn Model.option(self, axis: Axis) -> Option {
  match axis {
    :capacity => @capacity
    :voltage => @voltage
    :finish => @finish
  }
}

// A clause covers the models that have one of the listed options on each axis that it names. A null
// is refused, so that a client's unset variable can't widen an edit to every model.
pub data Clause { capacity: Options? = none, voltage: Options? = none, finish: Options? = none }
pub Clause is Json { null_is_none = false }

// A condition covers the models that any of its clauses does, so `[{}]` is every model.
pub type Condition = List<Clause>

fn Clause.options(self, axis: Axis) -> Options? {
  match axis {
    :capacity => @capacity
    :voltage => @voltage
    :finish => @finish
  }
}

fn Clause.set_options(edit self, axis: Axis, take options: Options?) {
  match axis {
    :capacity => @capacity = options
    :voltage => @voltage = options
    :finish => @finish = options
  }
}

pub data UnknownOption { axis: Axis, option: Option }

pub type Range {
  pub readonly models: List<Model>,  // by id
  pub readonly all: Models,
  having: [Map<Option, Models>; 3],  // for each axis, the models that have each option
}

pub fn Range.new(take models: List<Model>) -> Range {
  require models.size <= max_models

  var all = Models.empty(), having = [Map<Option, Models>(), Map(), Map()]
  for id, model in models {
    all.add(id)
    for axis in Axis.all {
      having[Int(axis)].get_or_insert(model.option(axis), Models.empty()).add(id)
    }
  }

  Range { models, all, having }
}

pub fn Range.find(self, model: Model) -> ModelId? { ModelId(try @models.find(model)) }

// An option that no model has is refused, since it's most likely misspelled.
pub fn Range.select(self, condition: [Clause]) -> Models {
  var selected = Models.empty()
  for clause in condition {
    for axis in Axis.all {
      for option in clause.options(axis) else continue {
        if not @having[Int(axis)].has(option) { fail UnknownOption { axis, option } }
      }
    }

    selected = selected.union(@covered_by(clause))
  }

  selected
}

fn Range.covered_by(self, clause: Clause, ignoring: Axis? = none) -> Models {
  var covered = @all
  for axis in Axis.all {
    if ignoring == axis { continue }
    options = clause.options(axis) else continue
    var listed = Models.empty()
    for option in options { listed = listed.union(@having[Int(axis)][option]) }
    covered = covered.intersection(listed)
  }

  covered
}

// Returns a short condition that covers exactly these models, though not always the shortest.
pub fn Range.describe(self, set: Models) -> Condition {
  var condition = List<Clause>(), covered = Models.empty()
  for id in set.ids() {
    if covered.has(id) { continue }
    clause = @widest_clause(@models[id], set)
    covered = covered.union(@covered_by(clause))
    condition.push(clause)
  }

  condition
}

// A set of models, as a reply shows it.
pub data Described is Json { count: Int, when: Condition }

pub fn Range.described(self, set: Models) -> Described {
  Described { count: set.ids().size, when: @describe(set) }
}

// Starts with the clause for one model, and widens it for as long as it stays within `set`.
fn Range.widest_clause(self, model: Model, set: Models) -> Clause {
  var clause = Clause {
    capacity: [model.capacity],
    voltage: [model.voltage],
    finish: [model.finish],
  }

  // Leaving an axis out is the best way to shorten it, so that's tried on each axis first.
  for axis in Axis.all {
    if @covered_by(clause, ignoring: axis).is_within(set) { clause.set_options(axis, none) }
  }

  for axis in Axis.all {
    if clause.options(axis) is none { continue }
    candidates = @covered_by(clause, ignoring: axis)
    var options = List<Option>()
    for option, having in @having[Int(axis)] {
      added = having.intersection(candidates)
      if not added.is_empty() and added.is_within(set) { options.push(option) }
    }

    clause.set_options(axis, options)
  }

  clause
}
