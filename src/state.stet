// The stored data, and the rules that every change to it has to pass.
import server/saved_state { Tx }
import server/store
import ./range { Model }
import ./roles { Role }

pub type State { pub models: store.Table<Int, Model> = store.Table() }
pub State is store.Tables

pub const database = saved_state.Database<State>.new()

pub State is saved_state.Stored {
  keeps_members = true

  fn rules(before: State, after: State, edit tx: Tx) {
    // A new table won't compile until it's listed here.
    State { models } = after

    tx.guard_rule("a model keeps its id", models.all_old_rows(before.models, _ => false))

    by_lead = tx.role >= Role.lead.rank
    tx.guard_rule("only a lead adds models", by_lead or models.size() == before.models.size())
  }
}
