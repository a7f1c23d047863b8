// Reads the stored conflicts: which models wait, the edits that are held for them, and the
// settlements that have accepted those edits.
part of state

// The models that are in any unsettled conflict.
pub fn State.unsettled(self) -> Models {
  claim every model: ModelId { result.has(model) == @is_in_conflict(model) }

  var models = Models.empty()
  numbers = @conflicts.all().keys()
  for at, number in numbers {
    invariant every model: ModelId {
      models.has(model) == any i in 0..at { @is_waiting(numbers[i], model) }
    }

    if @conflicts.get(number) is some(waiting) { models = models.union(waiting) }
  }

  models
}

pub spec fn State.is_waiting(self, conflict: Int, model: ModelId) -> Bool {
  @conflicts.row(conflict) is some(waiting) and waiting.has(model)
}

pub spec fn State.is_in_conflict(self, model: ModelId) -> Bool {
  any conflict: Int { @is_waiting(conflict, model) }
}

// The unsettled conflicts that a model is in.
pub fn State.conflicts_of(self, model: ModelId) -> List<Int> {
  claim result.is_empty() == not @is_in_conflict(model)

  @conflicts.all()
    .keys()
    .filter(number => @conflicts.get(number) is some(waiting) and waiting.has(model))
}

// The revision that saved a conflict's held edit.
pub fn State.held_revision(self, conflict: Int) -> Revision {
  @revisions.get(conflict) else panic("a conflict has no revision")
}

// What a held edit asked for. `models` are all that its condition covers, whether or not they wait.
pub data HeldEdit { base: Int, models: Models, changes: List<Change> }

pub fn State.held_edit(self, conflict: Int) -> HeldEdit {
  revision = @held_revision(conflict)
  :edit_made(made) = revision.action else panic("a conflict's revision isn't an edit")
  HeldEdit { base: made.base, models: revision.models, changes: made.changes }
}

// The versions for an edit that was held back. Its draft is made again from the same base.
pub fn State.held_versions(self, conflict: Int) -> Versions {
  spec asked = @held_edit(conflict)
  claim identical(result, @versions(asked.base, asked.models, asked.changes))
  claim @holds(result.current)
  claim if @is_valid() { result.proposed.is_nested() and result.current.is_nested() }

  held = @held_edit(conflict)
  @versions(held.base, held.models, held.changes) catch _ { panic("a saved edit can't be drafted") }
}

// Whether a revision is the settlement that gave a model a conflict's held edit.
pub spec fn State.accepts(self, revision: Int, conflict: Int, model: ModelId) -> Bool {
  @revisions.row(revision) is some(made)
    and made.action is :settlement(settled)
    and settled.conflict == conflict
    and settled.keep is :proposed
    and made.models.has(model)
}

// A settlement that gave some models a conflict's held edit.
pub data Acceptance { revision: Int, conflict: Int, models: Models }

// Whether `found` has just the acceptances after `base`, up to `last`.
spec fn State.are_accepted(self, found: [Acceptance], base: Int, last: Int) -> Bool {
  (every one in found {
    base < one.revision <= last and every model: ModelId {
      one.models.has(model) == @accepts(one.revision, one.conflict, model)
    }
  })
    and every number in base + 1..last + 1 {
      every conflict: Int {
        every model: ModelId {
          if @accepts(number, conflict, model) {
            any one in found { one.revision == number and one.conflict == conflict }
          }
        }
      }
    }
}

// The acceptances that were saved after `base`, oldest first.
pub fn State.accepted_since(self, base: Int) -> List<Acceptance> {
  claim @are_accepted(result, base, @head())

  var found = List<Acceptance>()
  for number in base + 1..@head() + 1 {
    invariant @are_accepted(found, base, number - 1)

    revision = @revisions.get(number) else continue
    if revision.action is :settlement(settled) and settled.keep is :proposed {
      found.push(Acceptance {
        revision: number,
        conflict: settled.conflict,
        models: revision.models,
      })
    }
  }

  found
}
