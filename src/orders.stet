// One order, and the rules for changing it. Other modules can't write its fields.
import server/store
import ./plans { Plan }
import ./steps { Step }
import ./words { Details, Name }

// An order has its own copy of the steps, so redefining a plan doesn't affect it.
pub type Order {
  pub readonly number: Int,  // Counts the orders as they're placed.
  pub readonly plan: Name,
  pub readonly details: Details,
  pub readonly steps: List<Step>,
}

pub Order is store.Row

pub fn Order.new(number: Int, plan_name: Name, plan: Plan, details: Details) -> Order {
  steps = plan.entries.map(entry => Step { definition: entry.definition, needs: entry.needs })
  Order { number, plan: plan_name, details, steps }
}
