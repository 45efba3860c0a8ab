// Tells staff how far an order has got.
import ./orders { Order }
import ./steps { Step }

// The reply to STATUS, which has a line for the order and then one for each step.
pub fn status(order: Order) -> Text {
  lines = order.steps.map(step => step_line(step))
  "OK {lines.size} running\n" + lines.join("\n")
}

fn step_line(step: Step) -> Text { "{step.definition.name} {step.definition.service} not_sent" }
