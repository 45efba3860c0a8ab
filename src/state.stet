// The stored data.
import server/saved_state
import server/store
import ./orders { Order }
import ./plans { Plan }
import ./rejection { Rejection }
import ./words { Details, Name }

pub type State {
  plans: store.Table<Name, Plan> = store.Table(),
  orders: store.Table<Name, Order> = store.Table(),
  orders_placed: Int = 0,
}

pub State is store.Tables

pub const database = saved_state.Database<State>.new()

pub State is saved_state.Stored {
  fn rules(_before: State, _after: State, edit _tx: saved_state.Tx) {}
}

pub fn State.define_plan(edit self, name: Name, take plan: Plan) { @plans.put(name, plan) }

// Placing the same order again does nothing, so it's safe to retry after a lost reply.
pub fn State.place_order(edit self, id: Name, plan_name: Name, details: Details) {
  if @orders.get(id) is some(existing) {
    if existing.plan != plan_name or existing.details != details { fail Rejection.order_exists }
    return
  }

  plan = @plans.get(plan_name) else fail Rejection.unknown_plan
  @orders_placed += 1
  @orders.insert(id, Order(@orders_placed, plan_name, plan, details))
}

pub fn State.order(self, id: Name) -> Order { @orders.get(id) else fail Rejection.unknown_order }
