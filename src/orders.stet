// One order, and the rules for changing it. Other modules can't write its fields.
part guarantees

import server/store
import ./messages { Action, Answer, MessageId, Response }
import ./plans { Plan }
import ./rejection { Rejection }
import ./steps { Step }
import ./verdicts { Settlement, Verdict }
import ./words { Details, Name, Note }

const max_grace = 5m

// Why an order stopped going forward.
pub type Stop = canceled | refused(step: Name) | unanswered(step: Name)

// An order has its own copy of the steps, so redefining a plan doesn't affect it.
pub type Order {
  pub readonly place: Int,  // Its place in line. Lower places are served first.
  pub readonly plan: Name,
  pub readonly details: Details,
  pub readonly steps: List<Step>,
  pub readonly stop: Stop? = none,
  pub readonly settlements: List<Settlement> = [],  // Oldest first.
}
  // ## What was ordered
  // A step only relies on earlier ones.
  claim every at, step in @steps {
    every need in step.needs { need < at }
  }

  // A step needs exactly the steps that staff named.
  claim every step in @steps {
    step.needs.size == step.definition.after.size
      and every i, need in step.needs { @steps[need].definition.name == step.definition.after[i] }
  }

  // A name stands for one step.
  // allow(slow-guard): a plan has at most 64 steps.
  claim every at, step in @steps {
    every earlier in 0..at { @steps[earlier].definition.name != step.definition.name }
  }

  // What was ordered stays the same for the life of the order.
  claim every method {
    @place == old @place
      and @plan == old @plan
      and @details == old @details
      and @steps.size == old @steps.size
      and every at, step in old @steps {
        @steps[at].definition == step.definition and @steps[at].needs == step.needs
      }
  }

  // ## Handing out

  // A step is handed out only after the steps that it relies on are confirmed.
  claim every step in @steps {
    if step.was_handed_out() {
      every need in step.needs { @steps[need].is_confirmed() }
    }
  }

  // No step gets more DOs than staff allowed. An order that's going forward has one left for each
  // step that it would offer.
  claim every step in @steps {
    step.attempts.size <= step.definition.max_attempts
      and if @stop is none and step.deadline is none and not step.is_confirmed() {
        step.attempts.size < step.definition.max_attempts
      }
  }

  // Only a hand-out adds an attempt.
  claim every method except [hand_out] {
    every at, step in old @steps {
      @steps[at].attempts.size == step.attempts.size
        and @steps[at].undo_attempts == step.undo_attempts
    }
  }

  // ## Places in line

  // Every DO, and each step's first UNDO, has its order's place in line.
  claim every step in @steps { step.undo_attempts > 0 or step.sent_back_to is none }

  // Only a hand-out moves a step in line.
  claim every method except [hand_out] {
    every at, step in old @steps { @steps[at].sent_back_to == step.sent_back_to }
  }

  // ## Answers

  // Only a service answers a message. Time passing, a cancellation or a verdict clears no answer.
  claim every method except [record_answer, answer_perform, answer_undo] {
    every at, step in old @steps {
      @steps[at].undo_answer == step.undo_answer and @steps[at].attempts.starts_with(step.attempts)
    }
  }

  // The answer to a DO never changes once it's recorded, and a step that's undone stays undone.
  claim every method {
    every at, step in old @steps {
      (@steps[at].undo_answer is some(:confirmed) or step.undo_answer is not some(:confirmed))
        and every i, answer in step.attempts { answer is none or @steps[at].attempts[i] == answer }
    }
  }

  // A note is never erased, though a later one can take its place.
  claim every method {
    every at, step in old @steps { step.note.is_empty() or not @steps[at].note.is_empty() }
  }

  // ## Deadlines

  // A deadline only runs for a DO that has no answer, or for an UNDO that isn't confirmed.
  claim every step in @steps {
    if step.deadline is not none {
      if step.undo_attempts == 0 {
        step.attempts.last() is some(none)
      } else {
        not step.is_undone()
      }
    }
  }

  // Only a hand-out starts a deadline, and only the grace after a start puts one off.
  claim every method except [hand_out, give_grace] {
    every at, step in old @steps {
      @steps[at].deadline is none or @steps[at].deadline == step.deadline
    }
  }

  // ## Pauses

  // Only a DO is deferred, and a pause only follows the deferral of the latest.
  claim every step in @steps {
    step.undo_answer is not some(:deferred)
      and (step.paused_until is none or step.attempts.last() is some(some(:deferred)))
  }

  // Only an answer starts a pause, and only its time ends one. A grace leaves it alone.
  claim every method except [record_answer, answer_perform, end_pauses] {
    every at, step in old @steps { @steps[at].paused_until == step.paused_until }
  }

  // No DO is handed out for a step during its pause.
  claim every method {
    every at, step in old @steps {
      step.paused_until is none or @steps[at].attempts.size == step.attempts.size
    }
  }

  // ## Stopping

  // An order only stops for a good reason, and gives that reason.
  claim every method {
    if old @stop is none and @stop is some(stop) { is_reason_to_stop(self, stop) }
  }

  // An order is only called canceled if it was.
  claim every method except [cancel] { @stop == old @stop or @stop is not some(:canceled) }

  // No order is both canceled and shipped, whichever was asked for first.
  claim if @stop is some(:canceled) {
    every step in @steps {
      not (step.definition.is_irreversible and step.was_handed_out())
    }
  }

  // An order that has stopped stays stopped, and no more DOs are handed out.
  claim every method {
    if old @stop is not none {
      @stop == old @stop
        and every at, step in old @steps { @steps[at].attempts.size == step.attempts.size }
    }
  }

  // ## Undoing

  // Nothing is undone while the order goes forward, or if it can't be, or if it surely didn't
  // happen.
  claim every step in @steps {
    if step.undo_attempts > 0 {
      @stop is not none and not step.definition.is_irreversible and step.may_have_happened()
    } else {
      step.undo_answer is none
    }
  }

  // A step is undone only after the steps that relied on it are undone.
  claim every step in @steps {
    if step.may_be_in_effect() {
      every need in step.needs {
        @steps[need].undo_attempts == 0 and not @steps[need].is_undone()
      }
    }
  }

  // A step that's undone never turns into one that didn't happen.
  claim every step in @steps { step.may_have_happened() or not step.is_undone() }

  // ## Verdicts

  // Only staff give verdicts.
  claim every method except [settle] {
    @settlements == old @settlements
      and every at, step in old @steps { @steps[at].verdicts == step.verdicts }
  }

  // Staff only settle a step that was handed out, and only undo or keep it once the order has
  // stopped.
  claim every step in @steps {
    (step.verdicts.is_empty() or step.was_handed_out())
      and if step.verdicts.has(:undone) or step.verdicts.has(:kept) {
        @stop is not none and step.deadline is none
      }
  }

  // Every verdict stays on record, unaltered.
  claim every method {
    @settlements.starts_with(old @settlements)
      and every at, step in old @steps { @steps[at].verdicts.starts_with(step.verdicts) }
  }

  // Once staff have settled a step as undone or kept, no more messages are handed out for it.
  claim every method {
    every at, step in old @steps {
      if step.verdicts.has(:undone) or step.verdicts.has(:kept) {
        @steps[at].attempts.size == step.attempts.size
          and @steps[at].undo_attempts == step.undo_attempts
      }
    }
  }

  // ## Ending

  // Nothing changes an order that's final, so it needs no room to grow.
  claim every method {
    if (old self).is_final() { self == old self }
  }

// Earlier builds saved the place as the order's number, and their data still has to open.
pub Order is store.Row { place as "number" }

// The step that's blamed isn't confirmed. Its latest DO was refused, or was the last that staff
// allowed and is no longer awaited.
spec fn is_reason_to_stop(order: Order, stop: Stop) -> Bool {
  match stop {
    :canceled => true
    :refused(name) => any step in order.steps {
      step.definition.name == name
        and not step.is_confirmed()
        and step.attempts.last() is some(some(:refused))
    }
    :unanswered(name) => any step in order.steps {
      step.definition.name == name
        and not step.is_confirmed()
        and step.attempts.size == step.definition.max_attempts
        and step.attempts.last() is some(none)
        and step.deadline is none
    }
  }
}

pub fn Order.new(place: Int, plan_name: Name, plan: Plan, details: Details) -> Order {
  claim result.place == place and result.plan == plan_name and result.details == details
  claim result.stop is none and result.steps.size == plan.entries.size
  claim result.settlements.is_empty()
  claim every at, step in result.steps {
    step.definition == plan.entries[at].definition
      and not step.was_handed_out()
      and step.deadline is none
      and step.paused_until is none
  }

  steps = plan.entries.map(entry => Step { definition: entry.definition, needs: entry.needs })
  Order { place, plan: plan_name, details, steps }
}

// ## Handing out messages

// Returns the message that's waiting for the step at this position, if there is one.
pub fn Order.offer(self, at: Size) -> Action? {
  claim (result is not none) == is_on_offer(self, at)
  claim if result is some(action) { (action is :undo) == (@stop is not none) }

  if @steps[at].deadline is not none { return none }
  if @stop is none and @is_ready_to_perform(at) { return :perform }
  if @stop is not none and @is_ready_to_undo(at) { return :undo }
  none
}

fn Order.is_ready_to_perform(self, at: Size) -> Bool {
  step = @steps[at]
  not step.is_confirmed()
    and step.paused_until is none
    and step.needs.all(need => @steps[need].is_confirmed())
}

fn Order.is_ready_to_undo(self, at: Size) -> Bool {
  step = @steps[at]
  step.may_be_in_effect() and not step.is_permanent() and not @is_relied_on(at)
}

fn Order.is_relied_on(self, at: Size) -> Bool {
  @steps.any(later => later.needs.has(at) and later.may_be_in_effect())
}

// Where the step at this position stands in its service's line.
pub fn Order.place_of(self, at: Size) -> Int { @steps[at].sent_back_to else @place }

// Of the steps that have a message on offer to the service, returns the first in line.
pub fn Order.first_offer_to(self, service: Name) -> Size? {
  claim if result is some(at) {
    @steps[at].definition.service == service and @offer(at) is not none
  }

  claim if result is none {
    every at, step in @steps { step.definition.service != service or @offer(at) is none }
  }

  claim if result is some(at) {
    every other, step in @steps {
      if step.definition.service == service and is_on_offer(self, other) {
        @place_of(at) <= @place_of(other)
      }
    }
  }

  var first: Size? = none
  for at, step in @steps {
    if first is some(earlier) and @place_of(earlier) <= @place_of(at) { continue }
    if step.definition.service == service and @offer(at) is not none { first = at }
  }

  first
}

// Records that a step's message has been handed out, and returns its action and its attempt. An
// UNDO sends the step's next one to `back_of_line`.
pub fn Order.hand_out(edit self, at: Size, now: Moment, back_of_line: Int) -> (Action, Int) {
  claim result.0 == (old self).offer(at)

  // A DO counts as having no answer from the moment that it's handed out.
  spec before = old @steps[at]
  claim match result.0 {
    :perform => @steps[at].attempts == before.attempts + [none]
      and @steps[at].undo_attempts == before.undo_attempts
      and result.1 == @steps[at].attempts.size
    :undo => @steps[at].undo_attempts == before.undo_attempts + 1
      and @steps[at].attempts == before.attempts
      and result.1 == @steps[at].undo_attempts
  }

  claim @place_of(at) == if result.0 is :undo { back_of_line } else { @place }
  claim @steps[at].deadline == now + Duration.from_seconds(before.definition.timeout)
  claim @stop == old @stop
    and every other, step in old @steps { other == at or @steps[other] == step }

  action = @offer(at) else panic("only a message that's on offer is handed out")
  edit step = @steps[at]
  step.deadline = now + Duration.from_seconds(step.definition.timeout)
  match action {
    :perform => {
      step.attempts.push(none)
      (action, step.attempts.size)
    }
    :undo => {
      step.undo_attempts += 1
      step.sent_back_to = back_of_line
      (action, step.undo_attempts)
    }
  }
}

// ## Answers

// Sending the same answer again does nothing, so it's safe to retry after a lost reply.
pub fn Order.record_answer(
  edit self,
  service: Name,
  id: MessageId,
  response: Response,
  note: Note,
  now: Moment,
) {
  spec answer = response.answer()
  claim if fails { identical(self, old self) }

  // An answer only changes the step that it names, and only if that's the service's own.
  claim every at, step in old @steps {
    if step.definition.service != service or step.definition.name != id.step { @steps[at] == step }
  }

  claim succeeds == any step in old @steps {
    step.definition.name == id.step
      and step.definition.service == service
      and can_answer(step, id, answer)
  }

  claim if succeeds {
    every at, step in old @steps {
      if step.definition.name == id.step { records(step, @steps[at], id, answer) }
    }
  }

  // If the latest DO is refused and no other was confirmed, the order stops.
  claim if succeeds {
    every at, step in old @steps {
      is_over = ends_wait(step, id, answer)
      stops = is_over and answer is :refused and old @stop is none and not @steps[at].is_confirmed()
      if step.definition.name == id.step {
        @steps[at].deadline == (if is_over { none } else { step.deadline })
          and @stop == (if stops { some(Stop.refused(id.step)) } else { old @stop })
      }
    }
  }

  // A deferral never stops an order.
  claim if response is :deferred(_) { @stop == old @stop }

  claim if succeeds {
    every at, step in old @steps {
      if step.definition.name == id.step {
        @steps[at].paused_until == pause_after(old self, step, id, response, now)
      }
    }
  }

  at = @steps.find_where(step => step.definition.name == id.step) else fail Rejection.unknown_step
  if @steps[at].definition.service != service { fail Rejection.denied }
  match id.action {
    :perform => @answer_perform(at, id.attempt, response, note, now)
    :undo => @answer_undo(at, id.attempt, response.answer(), note)
  }
}

// The message has been handed out, and the answer repeats an earlier one or can still count.
pub spec fn can_answer(step: Step, id: MessageId, answer: Answer) -> Bool {
  match id.action {
    :perform => match step.attempts.get(id.attempt - 1) {
      some(some(earlier)) => earlier == answer
      some(none) => step.undo_attempts == 0
        and not step.is_undone()
        and (answer is not :deferred or id.attempt < step.definition.max_attempts)
      none => false
    }
    :undo => 1 <= id.attempt <= step.undo_attempts
      and (answer is :confirmed or (answer is :refused and not step.is_undone()))
  }
}

// The message that was named now has the answer that was given, and no other's answer has changed.
// A step's UNDOs share one answer, and after a verdict of `undone` a confirmation is only a repeat.
pub spec fn records(before: Step, after: Step, id: MessageId, answer: Answer) -> Bool {
  answers_undo = id.action is :undo and not before.verdicts.has(:undone)
  after.undo_answer == (if answers_undo { some(answer) } else { before.undo_answer })
    and after.attempts.size == before.attempts.size
    and every i, earlier in before.attempts {
      is_named = id.action is :perform and id.attempt == i + 1
      after.attempts[i] == if is_named { some(answer) } else { earlier }
    }
}

// A step's deadline ends with the first answer to its latest DO, or with a confirmed UNDO.
spec fn ends_wait(step: Step, id: MessageId, answer: Answer) -> Bool {
  match id.action {
    :perform => id.attempt == step.attempts.size and step.attempts.last() is some(none)
    :undo => answer is :confirmed
  }
}

// The first answer to a step's latest DO starts a pause if it's a deferral, the order is running
// and the step isn't confirmed. No other answer moves one.
pub spec fn pause_after(
  order: Order,
  step: Step,
  id: MessageId,
  response: Response,
  now: Moment,
) -> Moment? {
  :deferred(pause) = response else return step.paused_until
  starts = ends_wait(step, id, :deferred) and order.stop is none and not step.is_confirmed()
  if starts { now + Duration.from_seconds(pause) } else { step.paused_until }
}

fn Order.answer_perform(
  edit self,
  at: Size,
  attempt: Int,
  response: Response,
  note: Note,
  now: Moment,
) {
  answer = response.answer()
  edit step = @steps[at]
  if not 1 <= attempt <= step.attempts.size { fail Rejection.not_sent }
  if step.attempts[attempt - 1] is some(earlier) {
    if earlier != answer { fail Rejection.already_answered }
    return
  }

  // The undo can't be called back, so the step has to go on counting as possibly done.
  if step.undo_attempts > 0 or step.is_undone() { fail Rejection.too_late }
  if answer is :deferred and attempt == step.definition.max_attempts { fail Rejection.last_attempt }

  step.attempts[attempt - 1] = answer
  step.update_note(note)

  // A later attempt may still be under way, and an undo mustn't overtake it.
  if attempt < step.attempts.size { return }

  step.deadline = none
  if step.is_confirmed() or @stop is not none { return }
  if response is :deferred(pause) {
    step.paused_until = now + Duration.from_seconds(pause)
  } else {
    @stop = :refused(step.definition.name)
  }
}

fn Order.answer_undo(edit self, at: Size, attempt: Int, answer: Answer, note: Note) {
  edit step = @steps[at]
  if answer is :deferred { fail Rejection.malformed }
  if not 1 <= attempt <= step.undo_attempts { fail Rejection.not_sent }
  if step.is_undone() {
    if answer is :refused { fail Rejection.already_answered }
    return
  }

  step.undo_answer = answer
  step.update_note(note)

  // After a refusal the deadline stays, so that there's a pause before the next attempt.
  if answer is :confirmed { step.deadline = none }
}

// ## Deadlines

// When the next of its deadlines or pauses ends.
pub fn Order.next_due(self) -> Moment? {
  claim every step in @steps {
    if step.deadline is some(deadline) { result is some(first) and first <= deadline }
  }

  claim every step in @steps {
    if running_pause(self, step) is some(end) { result is some(first) and first <= end }
  }

  claim result is none or any step in @steps {
    step.deadline == result or running_pause(self, step) == result
  }

  @steps.filter_map(step => step.deadline else @end_of_pause(step)).min()
}

// Gives each message that's out time to be answered after the server's start. One that was handed
// out since then already has that long, so it's left alone.
pub fn Order.give_grace(edit self, started_at: Moment) {
  claim @stop == old @stop
  claim every at, step in old @steps {
    @steps[at] == Step { ..step, deadline: deadline_with_grace(step, started_at) }
  }

  for edit step in @steps {
    deadline = step.deadline else continue
    grace = min(Duration.from_seconds(step.definition.timeout), max_grace)
    step.deadline = max(deadline, started_at + grace)
  }
}

// A grace is five minutes from the start, or the step's timeout if that's shorter. A message times
// out at its own deadline or at the end of its grace, whichever is later.
pub spec fn deadline_with_grace(step: Step, started_at: Moment) -> Moment? {
  deadline = try step.deadline
  end_of_grace = started_at + Duration.from_seconds(min(step.definition.timeout, 300))
  if deadline < end_of_grace { end_of_grace } else { deadline }
}

// Stops waiting for the answers that are overdue, which puts their steps back on offer. If a step
// is out of attempts, the order fails.
pub fn Order.expire(edit self, now: Moment) {
  claim every at, step in old @steps {
    @steps[at] == if is_overdue(step, now) { Step { ..step, deadline: none } } else { step }
  }

  claim (@stop is not none)
    == (old @stop is not none or any step in old @steps {
      is_overdue(step, now)
        and not step.is_confirmed()
        and step.attempts.size == step.definition.max_attempts
    })

  for edit step in @steps {
    deadline = step.deadline else continue
    if now < deadline { continue }

    step.deadline = none
    is_out_of_attempts = step.attempts.size >= step.definition.max_attempts
    if @stop is none and is_out_of_attempts and not step.is_confirmed() {
      @stop = :unanswered(step.definition.name)
    }
  }
}

pub spec fn is_overdue(step: Step, now: Moment) -> Bool {
  step.deadline is some(deadline) and deadline <= now
}

// ## Pauses

// A pause only holds back a DO, so it's over once the order has stopped or the step is confirmed.
fn Order.end_of_pause(self, step: Step) -> Moment? {
  if @stop is none and not step.is_confirmed() { step.paused_until } else { none }
}

// Puts the steps whose pauses have run out back on offer.
pub fn Order.end_pauses(edit self, now: Moment) {
  claim @stop == old @stop
  claim every at, step in old @steps {
    @steps[at]
      == if has_run_out(old self, step, now) { Step { ..step, paused_until: none } } else { step }
  }

  // A running order goes on once the pause ends.
  claim every at, step in old @steps {
    if has_run_out(old self, step, now) { is_on_offer(self, at) }
  }

  for at in 0..@steps.size {
    if @end_of_pause(@steps[at]) is some(end) and end <= now { @steps[at].paused_until = none }
  }
}

pub spec fn has_run_out(order: Order, step: Step, now: Moment) -> Bool {
  running_pause(order, step) is some(end) and end <= now
}

// ## Canceling

// An order that has already stopped keeps its first reason.
pub fn Order.cancel(edit self) {
  claim fails
    == any step in old @steps { step.definition.is_irreversible and step.attempts.size > 0 }
  claim if succeeds { @stop is not none } else { identical(self, old self) }
  claim @steps == old @steps
  claim @stop == if succeeds and old @stop is none { some(Stop.canceled) } else { old @stop }

  if @steps.any(step => step.definition.is_irreversible and step.was_handed_out()) {
    fail Rejection.irreversible
  }

  if @stop is none { @stop = :canceled }
}

// ## Verdicts

// Giving the same verdict again does nothing, so it's safe to retry after a lost reply.
pub fn Order.settle(edit self, settlement: Settlement) {
  claim succeeds == can_settle(old self, settlement.step, settlement.verdict)
  claim if succeeds { is_settled(old self, self, settlement) } else { identical(self, old self) }

  at = @step_to_settle(settlement.step, settlement.verdict) else return
  edit step = @steps[at]
  step.verdicts.push(settlement.verdict)

  // A DO that's out keeps its deadline, so that an undo can't overtake it.
  if settlement.verdict is not :done { step.deadline = none }
  @settlements.push(settlement)
}

// The order has such a step, and the verdict is a repeat or is one that the step is ready for.
pub spec fn can_settle(order: Order, name: Name, verdict: Verdict) -> Bool {
  any at, step in order.steps {
    step.definition.name == name and (is_repeat(step, verdict) or is_ready_for(order, at, verdict))
  }
}

// A step that's undone takes no other verdict, so any other that it has came first.
spec fn is_repeat(step: Step, verdict: Verdict) -> Bool {
  step.verdicts.has(verdict) and not (verdict is :done | :kept and step.is_undone())
}

spec fn is_ready_for(order: Order, at: Int, verdict: Verdict) -> Bool {
  step = order.steps.get(at) else return false
  can_close = order.stop is not none
    and step.may_be_in_effect()
    and (step.deadline is none or step.undo_attempts > 0)
  match verdict {
    :done => step.attempts.has(none)
      and not step.is_confirmed()
      and not step.is_undone()
      and step.undo_attempts == 0
    :undone => can_close
      and every later in order.steps { not (later.needs.has(at) and later.may_be_in_effect()) }
    :kept => can_close
  }
}

// Unless it's a repeat, the verdict is last on the record and the step that it names has it.
// Nothing else has changed, except that `undone` and `kept` end that step's deadline.
pub spec fn is_settled(before: Order, after: Order, settlement: Settlement) -> Bool {
  after.stop == before.stop and every at, step in before.steps {
    if step.definition.name != settlement.step {
      after.steps.get(at) == step
    } else if is_repeat(step, settlement.verdict) {
      after == before
    } else {
      deadline = if settlement.verdict is :done { step.deadline } else { none }
      after.settlements == before.settlements + [settlement]
        and after.steps.get(at) is some(settled)
        and settled.verdicts == step.verdicts + [settlement.verdict]
        and settled == Step { ..step, deadline, verdicts: settled.verdicts }
    }
  }
}

// Returns the step's position, or none if the verdict is a repeat. Fails if it can't be given.
pub fn Order.step_to_settle(self, name: Name, verdict: Verdict) -> Size? {
  at = @steps.find_where(step => step.definition.name == name) else fail Rejection.unknown_step
  step = @steps[at]
  if step.verdicts.has(verdict) and (verdict is :undone or not step.is_undone()) { return none }

  if not step.may_be_in_effect() { fail Rejection.cannot_settle }
  if verdict is :done {
    if step.is_confirmed() or step.undo_attempts > 0 { fail Rejection.cannot_settle }
    return at
  }

  if @stop is none { fail Rejection.cannot_settle }
  if step.is_still_out() { fail Rejection.still_out }
  if verdict is :undone and @is_relied_on(at) { fail Rejection.relied_on }
  at
}

// ## Progress

pub type Phase =
  | running
  | completed
  | unwinding
  | unwound
  | partly_unwound  // All that's left is irreversible or kept steps, and those that they relied on.

// Which orders staff want listed. One that's stuck is in its phase too.
pub type Filter = in_phase(Phase) | stuck

pub fn Order.phase(self) -> Phase {
  claim (result is :completed) == (@stop is none and every step in @steps { step.is_confirmed() })
  claim (result is :running | :completed) == (@stop is none)
  claim if result is :partly_unwound { @stop is not none and is_idle(self) }
  claim if result is :unwinding { not is_idle(self) }

  // A step with an unknown outcome is treated as possibly done.
  claim (result is :unwound)
    == (@stop is not none and every step in @steps {
      step.undo_answer is some(:confirmed)
        or step.verdicts.has(:undone)
        or (not step.verdicts.has(:done)
          and every answer in step.attempts { answer is some(:refused | :deferred) })
    })

  if @stop is none {
    return if @steps.all(step => step.is_confirmed()) { :completed } else { :running }
  }

  if not @steps.any(step => step.may_be_in_effect()) { return :unwound }
  if @is_active() { :unwinding } else { :partly_unwound }
}

pub fn Order.is_stuck(self) -> Bool { @stop is not none and @steps.any(step => step.is_stuck()) }

// Whether nothing can change the order any more. A completed one may yet be canceled, or get a late
// answer.
pub fn Order.is_final(self) -> Bool {
  match @phase() {
    :unwound => true
    :completed => @steps.any(step => step.definition.is_irreversible)
      and not @steps.any(step => step.attempts.has(none))
    :running | :unwinding | :partly_unwound => false
  }
}

// Whether a message is on offer, or a deadline or a pause is running.
fn Order.is_active(self) -> Bool {
  claim result == not is_idle(self)

  for at, step in @steps {
    if step.deadline is not none or @end_of_pause(step) is not none or @offer(at) is not none {
      return true
    }
  }

  false
}

// Says of each step whether it has to stay in effect, because it's irreversible or staff have kept
// it, or because a step that has to stay relied on it.
pub fn Order.kept_steps(self) -> List<Bool> {
  claim result.size == @steps.size
  claim every at in 0..@steps.size { result[at] == has_to_stay(@steps, at) }

  var is_kept = @steps.map(step => step.is_permanent() and step.may_be_in_effect())
  for at, step in reverse @steps {
    invariant every i in 0..@steps.size {
      is_kept[i]
        == (is_pin(@steps[i]) or any later in at..@steps.size {
          @steps[later].needs.has(i) and has_to_stay(@steps, later)
        })
    }

    if not is_kept[at] { continue }
    spec before = is_kept
    for done, need in step.needs {
      invariant every i in 0..before.size { is_kept[i] == (before[i] or step.needs[..done].has(i)) }

      is_kept[need] = true
    }
  }

  is_kept
}
