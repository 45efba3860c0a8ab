// One order, and the rules for changing it. Other modules can't write its fields.
import server/store
import ./messages { Action, Answer, MessageId }
import ./plans { Plan }
import ./rejection { Rejection }
import ./steps { Step }
import ./words { Details, Name, Note }

// An order has its own copy of the steps, so redefining a plan doesn't affect it.
pub type Order {
  pub readonly number: Int,  // Counts the orders as they're placed.
  pub readonly plan: Name,
  pub readonly details: Details,
  pub readonly steps: List<Step>,
}

pub Order is store.Row

pub fn Order.new(number: Int, plan_name: Name, plan: Plan, details: Details) -> Order {
  steps = plan.entries.map(entry => Step { definition: entry.definition, needs: entry.needs })
  Order { number, plan: plan_name, details, steps }
}

// ## Handing out messages

// Returns the message that's waiting for the step at this position, if there is one.
pub fn Order.offer(self, at: Size) -> Action? {
  if @is_ready_to_perform(at) { :perform } else { none }
}

fn Order.is_ready_to_perform(self, at: Size) -> Bool {
  step = @steps[at]
  not step.was_handed_out() and step.needs.all(need => @steps[need].is_confirmed())
}

pub fn Order.first_offer_to(self, service: Name) -> Size? {
  for at, step in @steps {
    if step.definition.service == service and @offer(at) is not none { return at }
  }

  none
}

// Records that a step's message has been handed out, and returns its action and its attempt.
pub fn Order.hand_out(edit self, at: Size) -> (Action, Int) {
  action = @offer(at) else panic("only a message that's on offer is handed out")
  @steps[at].attempts.push(none)
  (action, @steps[at].attempts.size)
}

// ## Answers

// Sending the same answer again does nothing, so it's safe to retry after a lost reply.
pub fn Order.record_answer(edit self, service: Name, id: MessageId, answer: Answer, note: Note) {
  at = @steps.find_where(step => step.definition.name == id.step) else fail Rejection.unknown_step
  edit step = @steps[at]
  if step.definition.service != service { fail Rejection.denied }
  if not 1 <= id.attempt <= step.attempts.size { fail Rejection.not_sent }
  if step.attempts[id.attempt - 1] == answer { return }

  step.attempts[id.attempt - 1] = answer
  step.note = note
}

// ## Progress

pub type Phase = running | completed

pub fn Order.phase(self) -> Phase {
  if @steps.all(step => step.is_confirmed()) { :completed } else { :running }
}
