// The range of models that are sold, and the conditions that choose among them.
import json { Json }
import ./models { max_models, ModelId, Models }

const name_bytes = ascii_set_where(c => c is 'a'..='z' | 'A'..='Z' | '0'..='9' | '-' | '_' | '.')

// Names go in URLs and in lines' paths, so they have nothing that needs an escape.
pub fn is_name(text: Str) -> Bool {
  1 <= text.size <= 64 and text[0] != '.' and text.skip(0, name_bytes) == text.size
}

// One capacity, voltage or finish, such as "12k", "230V" or "white".
pub type Option = Text
  where is_name(it), "must be 1 to 64 letters, digits, '-', '_' or '.', and not begin with '.'"

pub type Options = List<Option> where not it.is_empty(), "can't be empty"

pub data Model is Json { capacity: Option, voltage: Option, finish: Option }

pub type Axis = capacity | voltage | finish

fn Model.option(self, axis: Axis) -> Option {
  match axis {
    :capacity => @capacity
    :voltage => @voltage
    :finish => @finish
  }
}

// A clause covers the models that have one of the listed options on each axis that it names. A null
// is refused, so that a client's unset variable can't widen an edit to every model.
pub data Clause { capacity: Options? = none, voltage: Options? = none, finish: Options? = none }
pub Clause is Json { null_is_none = false }

// A condition covers the models that any of its clauses does, so `[{}]` is every model.
pub type Condition = List<Clause>

spec fn allows(options: Options?, option: Option) -> Bool {
  listed = options else return true
  listed.has(option)
}

spec fn Clause.covers(self, model: Model) -> Bool {
  allows(@capacity, model.capacity)
    and allows(@voltage, model.voltage)
    and allows(@finish, model.finish)
}

fn Clause.options(self, axis: Axis) -> Options? {
  match axis {
    :capacity => @capacity
    :voltage => @voltage
    :finish => @finish
  }
}

fn Clause.set_options(edit self, axis: Axis, take options: Options?) {
  match axis {
    :capacity => @capacity = options
    :voltage => @voltage = options
    :finish => @finish = options
  }
}

pub data UnknownOption { axis: Axis, option: Option }

pub type Range {
  pub readonly models: List<Model>,  // by id
  pub readonly all: Models,
  having: [Map<Option, Models>; 3],  // for each axis, the models that have each option
}
  claim @models.size <= max_models
  claim every id: ModelId { @all.has(id) == (id < @models.size) }
  claim every axis: Axis { is_index(@having[Int(axis)], axis, @models) }

spec fn is_index(having: Map<Option, Models>, axis: Axis, models: [Model]) -> Bool {
  (every model in models { having.has(model.option(axis)) }) and every option, set in having {
    (any model in models { model.option(axis) == option }) and every id: ModelId {
      set.has(id) == (id < models.size and models[id].option(axis) == option)
    }
  }
}

pub fn Range.new(take models: List<Model>) -> Range {
  require models.size <= max_models
  claim result.models == old models

  var all = Models.empty()
  for id in 0..models.size { all.add(id) }

  having = [index(models, :capacity), index(models, :voltage), index(models, :finish)]
  Range { models, all, having }
}

fn index(models: [Model], axis: Axis) -> Map<Option, Models> {
  require models.size <= max_models
  claim is_index(result, axis, models)

  var having = Map<Option, Models>()
  for id, model in models {
    invariant is_index(having, axis, models[..id])

    having.get_or_insert(model.option(axis), Models.empty()).add(id)
  }

  having
}

pub fn Range.find(self, model: Model) -> ModelId? {
  claim (result is not none) == @models.has(model)
  claim if result is some(id) { @models.get(id) == model }

  ModelId(try @models.find(model))
}

// What a condition means.
pub spec fn Range.covers(self, condition: [Clause], id: ModelId) -> Bool {
  id < @models.size and any clause in condition { clause.covers(@models[id]) }
}

spec fn Range.knows(self, clause: Clause, axis: Axis) -> Bool {
  options = clause.options(axis) else return true
  every option in options {
    any model in @models { model.option(axis) == option }
  }
}

// An option that no model has is refused, since it's most likely misspelled.
pub fn Range.select(self, condition: [Clause]) -> Models {
  claim if succeeds {
    every id: ModelId { result.has(id) == @covers(condition, id) }
  }

  claim succeeds == every clause in condition {
    every axis: Axis { @knows(clause, axis) }
  }

  var selected = Models.empty()
  for clause in condition {
    for axis in Axis.all { @check_options(clause, axis) }
    selected = selected.union(@covered_by(clause))
  }

  selected
}

fn Range.check_options(self, clause: Clause, axis: Axis) {
  claim succeeds == @knows(clause, axis)

  for option in clause.options(axis) else return {
    if not @having[Int(axis)].has(option) { fail UnknownOption { axis, option } }
  }
}

fn Range.covered_by(self, clause: Clause, ignoring: Axis? = none) -> Models {
  claim every id: ModelId {
    result.has(id)
      == (id < @models.size
        and (ignoring == :capacity or allows(clause.capacity, @models[id].capacity))
        and (ignoring == :voltage or allows(clause.voltage, @models[id].voltage))
        and (ignoring == :finish or allows(clause.finish, @models[id].finish)))
  }

  var covered = @all
  for axis in Axis.all {
    if ignoring == axis { continue }
    options = clause.options(axis) else continue
    covered = covered.intersection(@having_any(axis, options))
  }

  covered
}

fn Range.having_any(self, axis: Axis, options: [Option]) -> Models {
  claim every id: ModelId {
    result.has(id) == (id < @models.size and options.has(@models[id].option(axis)))
  }

  var listed = Models.empty()
  for at, option in options {
    invariant every id: ModelId {
      listed.has(id) == (id < @models.size and options[..at].has(@models[id].option(axis)))
    }

    listed = listed.union(@having[Int(axis)][option])
  }

  listed
}

// Returns a short condition that covers exactly these models, though not always the shortest.
pub fn Range.describe(self, set: Models) -> Condition {
  claim if @has_no_twins() {
    every id: ModelId { @covers(result, id) == set.has(id) }
  }

  var condition = List<Clause>(), covered = Models.empty()
  ids = set.ids()
  for at, id in ids {
    invariant every other: ModelId { covered.has(other) == @covers(condition, other) }
    invariant if @has_no_twins() {
      covered.is_within(set) and every i in 0..at { covered.has(ids[i]) }
    }

    if covered.has(id) { continue }
    clause = @widest_clause(@models[id], set)
    covered = covered.union(@covered_by(clause))
    condition.push(clause)
  }

  condition
}

// A set of models, as a reply shows it.
pub data Described is Json { count: Int, when: Condition }

pub fn Range.described(self, set: Models) -> Described {
  Described { count: set.ids().size, when: @describe(set) }
}

spec fn Range.has_no_twins(self) -> Bool {
  every i in 0..@models.size {
    every j in 0..i { @models[i] != @models[j] }
  }
}

spec fn Range.stands_for(self, model: Model, set: Models) -> Bool {
  @models.has(model) and every id: ModelId { set.has(id) or @models.get(id) != model }
}

spec fn Range.stays_within(self, clause: Clause, set: Models) -> Bool {
  every id: ModelId {
    set.has(id) or not (id < @models.size and clause.covers(@models[id]))
  }
}

// Starts with the clause for one model, and widens it for as long as it stays within `set`.
fn Range.widest_clause(self, model: Model, set: Models) -> Clause {
  claim if @stands_for(model, set) { result.covers(model) and @stays_within(result, set) }

  var clause = Clause {
    capacity: [model.capacity],
    voltage: [model.voltage],
    finish: [model.finish],
  }

  // Leaving an axis out is the best way to shorten it, so that's tried on each axis first.
  for axis in Axis.all {
    invariant if @stands_for(model, set) { clause.covers(model) and @stays_within(clause, set) }

    if @covered_by(clause, ignoring: axis).is_within(set) { clause.set_options(axis, none) }
  }

  for axis in Axis.all {
    invariant if @stands_for(model, set) { clause.covers(model) and @stays_within(clause, set) }

    if clause.options(axis) is none { continue }
    candidates = @covered_by(clause, ignoring: axis)
    prove if @stands_for(model, set) and @find(model) is some(id) {
      candidates.has(id) and @having[Int(axis)][model.option(axis)].has(id)
    }

    prove if @stands_for(model, set) {
      @is_option_within(axis, model.option(axis), candidates, set)
    }

    clause.set_options(axis, @options_within(axis, candidates, set))
  }

  clause
}

// The options that some of `candidates` have, and that none of those outside `set` does.
fn Range.options_within(self, axis: Axis, candidates: Models, set: Models) -> List<Option> {
  claim every option: Option {
    result.has(option) == @is_option_within(axis, option, candidates, set)
  }

  var options = List<Option>()
  for option, having in @having[Int(axis)] {
    added = having.intersection(candidates)
    if not added.is_empty() and added.is_within(set) { options.push(option) }
  }

  options
}

spec fn Range.is_option_within(
  self,
  axis: Axis,
  option: Option,
  candidates: Models,
  set: Models,
) -> Bool {
  having = @having[Int(axis)].get(option) else return false
  having.overlaps(candidates) and having.intersection(candidates).is_within(set)
}
