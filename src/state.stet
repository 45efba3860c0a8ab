// The stored data.
import server/saved_state
import server/store
import ./plans { Plan }
import ./words { Name }

pub type State { plans: store.Table<Name, Plan> = store.Table() }

pub State is store.Tables

pub const database = saved_state.Database<State>.new()

pub State is saved_state.Stored {
  fn rules(_before: State, _after: State, edit _tx: saved_state.Tx) {}
}

pub fn State.define_plan(edit self, name: Name, take plan: Plan) { @plans.put(name, plan) }
