// Tells staff how far an order has got, or how far it has unwound.
import ./orders { Order, Stop }
import ./steps { Step }
import ./words { Name }

// What became of a step's DO.
type Outcome = not_sent | sent | unknown | done | refused

// What became of its UNDO, if it may have happened and the order has stopped.
type Unwinding = to_undo | undo_sent | undo_refused | undone | kept

// The reply to STATUS, which has a line for the order and then one for each step.
pub fn status(order: Order) -> Text {
  is_kept = order.kept_steps()
  unwindings = List.filled_by(order.steps.size, at => {
    if order.stop is none { none } else { unwinding(order.steps[at], is_kept[at]) }
  })

  var text = "OK {order.steps.size} {order.phase().name}"
  if order.stop is some(stop) { text.add(" {reason(stop)} {totals(unwindings)}") }
  for at, step in order.steps { text.add("\n{step_line(step, unwindings[at])}") }

  text
}

// The reply to ORDERS.
pub fn listing(ids: [Name]) -> Text {
  var text = "OK {ids.size}"
  for id in ids { text.add("\n{id}") }

  text
}

fn reason(stop: Stop) -> Text {
  match stop {
    :canceled => "canceled"
    :refused(step) => "refused:{step}"
    :unanswered(step) => "unanswered:{step}"
  }
}

fn totals(unwindings: [Unwinding?]) -> Text {
  undone = unwindings.count(state => state is some(:undone))
  left = unwindings.count(state => state is some(:to_undo | :undo_sent | :undo_refused))
  kept = unwindings.count(state => state is some(:kept))
  "undone={undone} left={left} kept={kept}"
}

fn step_line(step: Step, state: Unwinding?) -> Text {
  line =
    "{step.definition.name} {step.definition.service} {outcome(step).name} {state?.name else "-"}"
  if step.note.is_empty() { line } else { "{line} {step.note}" }
}

fn outcome(step: Step) -> Outcome {
  if not step.was_handed_out() { return :not_sent }
  if step.is_confirmed() { return :done }
  if not step.may_have_happened() { return :refused }
  if step.deadline is not none and step.undo_attempts == 0 { :sent } else { :unknown }
}

fn unwinding(step: Step, is_kept: Bool) -> Unwinding? {
  if not step.may_have_happened() { return none }
  if is_kept { return :kept }
  match step.undo_answer {
    some(:confirmed) => :undone
    some(:refused) => :undo_refused
    none => if step.undo_attempts > 0 { :undo_sent } else { :to_undo }
  }
}
