// A slow, plain version of the server, which scenes/random_runs.tests compares with the real one.
// It follows README.md and NOTES.md, and imports none of the server's code, so that one slip can't
// change both. Time passes in whole turns, and the grace after a start is much shorter than one. A
// pause ends with the turn that it began in.

pub data Step {
  name: Text,
  service: Text,
  relies_on: Set<Text>,  // Directly or through other steps.
  is_irreversible: Bool,
  timeout: Int,
  max_attempts: Int,
  answers: List<Text> = [],  // "CONFIRM", "REFUSE", "DEFER" or "" for each DO.
  undos: Int = 0,
  undo_answer: Text = "",
  has_failed_undo: Bool = false,  // One was refused, or timed out.
  turns_left: Int = 0,            // Until the latest message's own deadline.
  has_grace: Bool = false,
  is_paused: Bool = false,
  note: Text = "",
  verdicts: Set<Text> = Set(),
  repeatable: Set<Text> = Set(),  // The verdicts that it hasn't been undone after.
}

pub data Order {
  id: Text,
  plan: Text,
  steps: List<Step>,
  reason: Text? = none,
  record: List<Text> = [],
}

pub data Message { action: Text, order: Text, step: Text, attempt: Int, service: Text }

// The positions of an order and of one of its steps.
pub data InLine { order: Size, step: Size }

pub data Model {
  plans: Map<Text, List<Step>> = Map(),
  orders: List<Order> = [],
  line: List<InLine> = [],  // Every step, whether or not it has a message on offer.
  without_token: Text? = none,
}

pub fn Message.id(self) -> Text { "{@action} {@order} {@step} {@attempt}" }

fn Step.is_done(self) -> Bool { @answers.has("CONFIRM") or @verdicts.has("done") }

fn Step.is_undone(self) -> Bool { @undo_answer == "CONFIRM" or @verdicts.has("undone") }

fn Step.is_possibly_done(self) -> Bool { @is_done() or @answers.has("") }

fn Step.is_standing(self) -> Bool { @is_possibly_done() and not @is_undone() }

// A deferral says nothing about an earlier attempt.
fn Step.is_unknown(self) -> Bool {
  @outcome() == "unknown" or (@outcome() == "deferred" and @answers.has(""))
}

fn Step.is_awaited(self) -> Bool { @turns_left > 0 or @has_grace }

fn Step.stop_waiting(edit self) {
  @turns_left = 0
  @has_grace = false
}

pub fn Model.has_token(self, service: Str) -> Bool { @without_token != service }

// ## Requests, each of which returns the reply that the server should give

pub fn Model.define(edit self, plan: Str, steps: List<Step>) -> Text {
  if not steps.all(step => @has_token(step.service)) { return "ERR unknown_service" }
  @plans[plan] = steps
  "OK"
}

pub fn Model.place(edit self, id: Str, plan: Str) -> Text {
  if @orders.first_where(order => order.id == id) is some(order) {
    return if order.plan == plan { "OK" } else { "ERR order_exists" }
  }

  steps = @plans.get(plan) else return "ERR unknown_plan"
  if not steps.all(step => @has_token(step.service)) { return "ERR unknown_service" }
  for step in 0..steps.size { @line.push(InLine { order: @orders.size, step }) }
  @orders.push(Order { id, plan, steps })
  "OK"
}

pub fn Model.cancel(edit self, id: Str) -> Text {
  edit order = @orders.first_where(order => order.id == id) else return "ERR unknown_order"
  if order.steps.any(step => step.is_irreversible and step.answers.size > 0) {
    return "ERR irreversible"
  }

  order.stop("canceled")
  "OK"
}

pub fn Model.settle(edit self, id: Str, name: Str, verdict: Str, sender: Str, reason: Str) -> Text {
  edit order = @orders.first_where(order => order.id == id) else return "ERR unknown_order"
  is_relied_on = order.steps.any(other => other.is_standing() and other.relies_on.has(name))
  edit step = order.steps.first_where(step => step.name == name) else return "ERR unknown_step"
  if step.repeatable.has(verdict) { return "OK" }

  if verdict == "done" {
    is_in_doubt = step.outcome() == "sent" or step.is_unknown()
    if not is_in_doubt or step.is_undone() or step.undos > 0 { return "ERR cannot_settle" }
  } else {
    if order.reason is none or not step.is_standing() { return "ERR cannot_settle" }
    if step.undos == 0 and step.is_awaited() { return "ERR still_out" }
    if verdict == "undone" and is_relied_on { return "ERR relied_on" }
    step.stop_waiting()
  }

  if verdict == "undone" { step.repeatable = Set() }
  step.repeatable.add(verdict)
  step.verdicts.add(verdict)
  order.record.push("{name} {verdict} {sender} {reason}")
  "OK"
}

pub fn Model.next(edit self, service: Str) -> Message? {
  at = try @line.find_where(entry => {
    step = @orders[entry.order].steps[entry.step]
    step.service == service and @orders[entry.order].is_on_offer(step)
  })

  first = @line[at]
  edit order = @orders[first.order]
  edit step = order.steps[first.step]
  step.turns_left = step.timeout
  (action, attempt) = if order.reason is none {
    step.answers.push("")
    ("DO", step.answers.size)
  } else {
    step.undos += 1
    @line.push(@line.remove(at))
    ("UNDO", step.undos)
  }

  Message { action, order: order.id, step: step.name, attempt, service }
}

// `message` is one that `next` returned.
pub fn Model.answer(edit self, service: Str, message: Message, answer: Str, note: Str) -> Text {
  if answer == "DEFER" and message.action == "UNDO" { return "ERR malformed" }
  if service != message.service { return "ERR denied" }
  edit order = @orders.first_where(order => order.id == message.order) else panic("it was sent")
  edit step = order.steps.first_where(step => step.name == message.step) else panic("it was sent")
  if message.action == "UNDO" {
    if step.is_undone() {
      return if answer == "CONFIRM" { "OK" } else { "ERR already_answered" }
    }

    step.undo_answer = answer
    if note != "" { step.note = note }
    if answer == "CONFIRM" {
      step.stop_waiting()
      step.repeatable = Set()
    } else {
      step.has_failed_undo = true
    }

    return "OK"
  }

  earlier = step.answers[message.attempt - 1]
  if earlier != "" {
    return if earlier == answer { "OK" } else { "ERR already_answered" }
  }

  if step.undos > 0 or step.verdicts.has("undone") { return "ERR too_late" }
  if answer == "DEFER" and message.attempt == step.max_attempts { return "ERR last_attempt" }

  step.answers[message.attempt - 1] = answer
  if note != "" { step.note = note }
  if message.attempt == step.answers.size {
    step.stop_waiting()
    step.is_paused = answer == "DEFER" and order.reason is none and not step.is_done()
    if answer == "REFUSE" and not step.is_done() { order.stop("refused:{message.step}") }
  }

  "OK"
}

fn Order.stop(edit self, reason: Text) {
  if @reason is none { @reason = reason }
}

fn Order.is_on_offer(self, step: Step) -> Bool {
  if step.is_awaited() { return false }
  if @reason is none {
    return not step.is_done()
      and not step.is_paused
      and @steps.all(other => other.is_done() or not step.relies_on.has(other.name))
  }

  step.is_standing()
    and not step.is_irreversible
    and not step.verdicts.has("kept")
    and not @steps.any(other => other.is_standing() and other.relies_on.has(step.name))
}

// ## Time

pub fn Model.restart(edit self, turns_down: Int, without_token: Text?) {
  @without_token = without_token
  for edit order in @orders {
    for edit step in order.steps {
      step.has_grace = step.is_awaited()
      step.turns_left = max(step.turns_left - turns_down, 0)
      if turns_down > 0 { step.is_paused = false }
    }
  }
}

// The server stays up for this many turns, and at least until the grace is over.
pub fn Model.pass(edit self, turns: Int) {
  for edit order in @orders {
    for edit step in order.steps {
      had_undo_out = step.undos > 0 and step.is_awaited()
      step.has_grace = false
      step.turns_left = max(step.turns_left - turns, 0)
      if turns > 0 { step.is_paused = false }
      if had_undo_out and not step.is_awaited() { step.has_failed_undo = true }
    }

    given_up = order.steps.first_where(step => {
      not step.is_awaited() and step.answers.size == step.max_attempts and not step.is_done()
    })

    if given_up is some(step) { order.stop("unanswered:{step.name}") }
  }
}

// ## Reports

// `word` is a phase, or "stuck".
pub fn Model.listing(self, word: Str) -> Text {
  listed = @orders.filter(order => order.phase() == word or (word == "stuck" and order.is_stuck()))
  ids = listed.map(order => order.id).sorted()
  (["OK {ids.size}"] + ids).join("\n")
}

fn Order.is_stuck(self) -> Bool {
  @reason is not none and @steps.any(step => {
    step.is_standing()
      and not step.verdicts.has("kept")
      and (step.has_failed_undo or (step.is_irreversible and step.is_unknown()))
  })
}

pub fn Order.verdicts(self) -> Text { (["OK {@record.size}"] + @record).join("\n") }

pub fn Order.status(self) -> Text {
  var head = "OK {@steps.size} {@phase()}"
  if @reason is some(reason) {
    head.add(" {reason} undone={@count("undone")} left={@count_left()} kept={@count("kept")}")
  }

  lines = @steps.map(step => {
    Text("{step.name} {step.service} {step.outcome()} {@undo_word(step)} {step.note}".trim_end())
  })

  ([head] + lines).join("\n")
}

pub fn Order.phase(self) -> Text {
  if @reason is none {
    return if @steps.all(step => step.is_done()) { "completed" } else { "running" }
  }

  if @count_left() > 0 or @steps.any(step => step.is_awaited()) { return "unwinding" }
  if @count("kept") > 0 { "partly_unwound" } else { "unwound" }
}

fn Order.count(self, word: Str) -> Int { @steps.count(step => @undo_word(step) == word) }

fn Order.count_left(self) -> Int {
  @count("to_undo") + @count("undo_sent") + @count("undo_refused")
}

fn Step.outcome(self) -> Text {
  if @answers.is_empty() { return "not_sent" }
  if @is_done() { return "done" }
  if @answers.last() == "DEFER" { return "deferred" }
  if not @answers.has("") { return "refused" }
  if @is_awaited() and @undos == 0 { "sent" } else { "unknown" }
}

fn Order.undo_word(self, step: Step) -> Text {
  if @reason is none or not step.is_possibly_done() { return "-" }
  if step.is_undone() { return "undone" }
  pins = @steps.filter(other => {
    (other.is_irreversible or other.verdicts.has("kept")) and other.is_standing()
  })

  if pins.any(pin => pin.name == step.name or pin.relies_on.has(step.name)) { return "kept" }
  match step.undo_answer {
    "REFUSE" => "undo_refused"
    else => if step.undos > 0 { "undo_sent" } else { "to_undo" }
  }
}
