// Tells staff how far an order has got.
import ./orders { Order }
import ./steps { Step }

// The reply to STATUS, which has a line for the order and then one for each step.
pub fn status(order: Order) -> Text {
  lines = order.steps.map(step => step_line(step))
  "OK {lines.size} {order.phase().name}\n" + lines.join("\n")
}

fn step_line(step: Step) -> Text {
  line = "{step.definition.name} {step.definition.service} {outcome(step).name}"
  if step.note.is_empty() { line } else { "{line} {step.note}" }
}

type Outcome = not_sent | sent | unknown | done | refused

fn outcome(step: Step) -> Outcome {
  if not step.was_handed_out() { return :not_sent }
  if step.is_confirmed() { return :done }
  if not step.may_have_happened() { return :refused }
  if step.deadline is not none and step.undo_attempts == 0 { :sent } else { :unknown }
}
