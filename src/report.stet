// Tells staff how far an order has got, or how far it has unwound.
import ./orders { has_to_stay, Order, Stop }
import ./steps { Step }
import ./words { Name }

// What became of a step's DO.
type Outcome = not_sent | sent | unknown | done | refused | deferred

// What became of its UNDO, if it may have happened and the order has stopped.
type Unwinding = to_undo | undo_sent | undo_refused | undone | kept

// How far an order has unwound, step by step and in total.
data Progress { steps: List<Unwinding?>, undone: Size, left: Size, kept: Size }

// The reply to STATUS, which has a line for the order and then one for each step.
pub fn status(order: Order) -> Text {
  Progress { steps, undone, left, kept } = progress(order)
  var text = "OK {order.steps.size} {order.phase().name}"
  if order.stop is some(stop) {
    text.add(" {reason(stop)} undone={undone} left={left} kept={kept}")
  }

  for at, step in order.steps { text.add("\n{step_line(step, steps[at])}") }

  text
}

fn progress(order: Order) -> Progress {
  spec positions = range_list(0, order.steps.size)
  claim result.steps.size == order.steps.size
  claim if order.stop is none {
    every state in result.steps { state is none }
  }

  claim if order.stop is not none {
    every at, step in order.steps {
      describes(result.steps[at], step, has_to_stay(order.steps, at))
    }
  }

  claim if order.stop is not none {
    result.undone == order.steps.count(step => step.is_undone())
      and result.kept == positions.count(at => has_to_stay(order.steps, at))
      and result.left + result.kept == order.steps.count(step => step.may_be_in_effect())
  }

  // Staff are never told that an order is settled while there's still something to undo.
  claim (order.phase() is :unwound)
    == (order.stop is not none and result.left == 0 and result.kept == 0)
  claim if order.phase() is :partly_unwound { result.left == 0 and result.kept > 0 }

  prove if order.phase() is :partly_unwound {
    every at, step in order.steps { step.may_be_in_effect() == has_to_stay(order.steps, at) }
  } by {
    orders.idle_leaves_only_kept(order, 0)
  }

  prove every at, step in order.steps {
    if has_to_stay(order.steps, at) { step.may_be_in_effect() }
  } by {
    orders.kept_is_never_undone(order, at)
  }

  is_kept = order.kept_steps()
  steps = List.filled_by(order.steps.size, at => {
    if order.stop is none { none } else { unwinding(order.steps[at], is_kept[at]) }
  })

  prove if order.stop is not none {
    every at, state in steps { (state is some(:kept)) == has_to_stay(order.steps, at) }
  }

  Progress {
    undone: steps.count(state => state is some(:undone)),
    left: steps.count(state => state is some(:to_undo | :undo_sent | :undo_refused)),
    kept: steps.count(state => state is some(:kept)),
    steps,
  }
}

// What each word tells staff about a step of an order that has stopped.
spec fn describes(state: Unwinding?, step: Step, must_stay: Bool) -> Bool {
  is_left = step.may_be_in_effect() and not must_stay
  match state {
    none => not step.may_have_happened() and not must_stay
    some(:kept) => must_stay and step.may_be_in_effect()
    some(:undone) => step.is_undone() and not must_stay
    some(:to_undo) => is_left and step.undo_attempts == 0
    some(:undo_sent) => is_left and step.undo_attempts > 0 and step.undo_answer is none
    some(:undo_refused) => is_left and step.undo_answer is some(:refused)
  }
}

// The reply to ORDERS.
pub fn listing(ids: [Name]) -> Text {
  var text = "OK {ids.size}"
  for id in ids { text.add("\n{id}") }

  text
}

// The reply to VERDICTS.
pub fn verdicts(order: Order) -> Text {
  var text = "OK {order.settlements.size}"
  for given in order.settlements {
    text.add("\n{given.step} {given.verdict.name} {as_one_word(given.staff_name)} {given.reason}")
  }

  text
}

// Otherwise a verdict from "Ann Lee" would read as one from "Ann", whose reason begins with "Lee".
fn as_one_word(name: Str) -> Text {
  var word = ""
  for c in name.chars {
    needs_escape = c.is_space() or c.is_unsafe_to_print() or c == '%'
    if needs_escape { word.add("{c}".percent_encode()) } else { word.push_char(c) }
  }

  word
}

fn reason(stop: Stop) -> Text {
  match stop {
    :canceled => "canceled"
    :refused(step) => "refused:{step}"
    :unanswered(step) => "unanswered:{step}"
  }
}

fn step_line(step: Step, state: Unwinding?) -> Text {
  line =
    "{step.definition.name} {step.definition.service} {outcome(step).name} {state?.name else "-"}"
  if step.note.is_empty() { line } else { "{line} {step.note}" }
}

fn outcome(step: Step) -> Outcome {
  claim (result is :not_sent) == step.attempts.is_empty()
  claim (result is :done) == (step.was_handed_out() and step.is_confirmed())
  claim (result is :deferred)
    == (step.attempts.last() is some(some(:deferred)) and not step.is_confirmed())

  // A step is never reported as refused while one of its attempts has no answer.
  claim (result is :sent | :unknown)
    == (step.attempts.has(none) and not step.is_confirmed() and result is not :deferred)
  claim if result is :sent | :unknown {
    (result is :sent) == (step.deadline is not none and step.undo_attempts == 0)
  }

  if not step.was_handed_out() { return :not_sent }
  if step.is_confirmed() { return :done }
  if step.is_deferred() { return :deferred }
  if not step.may_have_happened() { return :refused }
  if step.is_still_out() { :sent } else { :unknown }
}

fn unwinding(step: Step, is_kept: Bool) -> Unwinding? {
  if not step.may_have_happened() { return none }
  if is_kept { return :kept }
  if step.is_undone() { return :undone }
  if step.undo_answer is some(:refused) { return :undo_refused }
  if step.undo_attempts > 0 { :undo_sent } else { :to_undo }
}
