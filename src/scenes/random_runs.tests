// Random runs of the whole server, whose every reply is compared with that of src/model.tests.
import server/scenarios { close, move_clock, wait }
import ../model { Model }
import ./helpers {
  Ending, listen, send, send_afresh, services, sign_in, start_again, stop_by, with_server,
}

with scenarios

// The ids aren't in the order that they're likely to be placed in.
const order_ids: List<Text> = ["b", "ab", "a"]

// A run's requests take far less than a grace, and all of its graces far less than a turn. So each
// only ends when an event says so.
const turn_seconds = 100_000
const pause_seconds = 86_400  // This outlasts the graces too, but not a turn.

type OneOfThree = Int where 0 <= it < 3
type OneOrTwo = Int where 1 <= it <= 2
type OneToThree = Int where 1 <= it <= 3

// `after` is counted round the steps that come earlier.
data Shape {
  service: OneOfThree,
  after: List<OneOfThree>,
  is_irreversible: Bool,
  timeout: OneOrTwo,
  attempts: OneToThree,
}

type Shapes = List<Shape> where 1 <= it.size <= 4
type Verb = confirm | refuse | defer
type Verdict = done | undone | kept

// `step` is counted round the order's steps.
data Ruling { step: u8, verdict: Verdict, is_from_bob: Bool }

// `back` counts back from the latest message that was handed out.
type Event =
  | define(plan: OneOrTwo, steps: Shapes)
  | place(order: OneOfThree, plan: OneOrTwo)
  | cancel(order: OneOfThree)
  | give_verdict(order: OneOfThree, ruling: Ruling)
  | call_in(service: OneOfThree)
  | finish(service: OneOfThree)  // Calls in and confirms at once, so that runs get deep.
  | answer(back: u8, verb: Verb)
  | answer_as(service: OneOfThree, back: u8, verb: Verb)
  | wait_in_line(service: OneOfThree)
  | pass_a_turn
  | pass_the_grace
  | restart(ending: Ending, passes_a_turn: Bool)
  | restart_without(service: OneOfThree)  // It has no token until the next restart.

type Events = List<Event> where it.size <= 40

data Run {
  model: Model = Model {},
  handed_out: List<model.Message> = [],
  waiting_for: Text? = none,  // The service that the connection "waiter" is in line for.
  answers_sent: Int = 0,
  verdicts_sent: Int = 0,
}

fn Run.define(edit self, plan: Text, shapes: Shapes) {
  var steps = List<model.Step>(), written = List<Text>()
  for at, shape in shapes {
    needs = if at == 0 { [] } else { shape.after.map(slot => steps[slot % at]) }
    var relies_on = Set.of(needs.map(need => need.name))
    for need in needs { relies_on.add_all(need.relies_on) }

    (name, service) = ("s{at}", services[shape.service])
    var text =
      "{name} by {service} timeout {shape.timeout * turn_seconds} attempts {shape.attempts}"
    if not needs.is_empty() { text.add(" after {needs.map(need => need.name).join(",")}") }
    if shape.is_irreversible { text.add(" irreversible") }
    written.push(text)
    steps.push(model.Step {
      name,
      service,
      relies_on,
      is_irreversible: shape.is_irreversible,
      timeout: shape.timeout,
      max_attempts: shape.attempts,
    })
  }

  expect send("staff", "PLAN {plan} {written.join("; ")}") == @model.define(plan, steps)
}

fn Run.place(edit self, id: Str, plan: Str) {
  expect send("staff", "ORDER {id} {plan} For {id}") == @model.place(id, plan)
}

fn Run.give_verdict(edit self, id: Str, ruling: Ruling) {
  step_count = @model.orders.first_where(order => order.id == id)?.steps.size else 1
  @verdicts_sent += 1
  (step, reason) = ("s{Int(ruling.step) % step_count}", "reason {@verdicts_sent}")
  request = "SETTLE {id} {step} {ruling.verdict.name} {reason}"
  (sender, reply) = if ruling.is_from_bob {
    ("bob", send_afresh("bob", request))
  } else {
    ("ann", send("staff", request))
  }

  expect reply == @model.settle(id, step, ruling.verdict.name, sender, reason)
}

// Returns the line that the service should be sent next, if it has a message on offer.
fn Run.take_message(edit self, service: Str) -> Text? {
  message = try @model.next(service)
  @handed_out.push(message)
  "{message.id()} For {message.order}"
}

// Returns whether there was a message.
fn Run.call_in(edit self, service: Str) -> Bool {
  if not @model.has_token(service) { return false }
  expected = @take_message(service)
  expect send(service, "NEXT") == (expected else "NONE")
  expected is not none
}

fn Run.finish(edit self, service: Str) -> Bool {
  has_message = @call_in(service)
  if has_message { @answer(0, :confirm) }
  has_message
}

// The answer comes from the message's own service, unless `sender` is given.
fn Run.answer(edit self, back: Int, verb: Verb, sender: Text? = none) {
  if @handed_out.is_empty() { return }
  message = @handed_out.reversed()[back % @handed_out.size]
  @answers_sent += 1
  (service, word) = (sender else message.service, verb.name.upper_ascii())
  if not @model.has_token(service) { return }
  note: Text = if @answers_sent % 3 == 0 { "" } else { "n{@answers_sent}" }
  seconds: Text = if verb is :defer { "{pause_seconds} " } else { "" }
  expect send(service, "{word} {message.id()} {seconds}{note}")
    == @model.answer(service, message, word, note)
}

fn Run.wait_in_line(edit self, service: Text) {
  if not @model.has_token(service) { return }
  @leave_the_line()
  sign_in("waiter", service)
  @waiting_for = service
  @check_waiter("NEXT 3600\n")
}

fn Run.check_waiter(edit self, after_sending: Str = "") {
  service = @waiting_for else return
  expected = @take_message(service)
  expect listen("waiter", after_sending) == (expected else "")
  if expected is not none { @leave_the_line() }
}

fn Run.leave_the_line(edit self) {
  if @waiting_for.take() is not none { close("waiter") }
}

// Orders expire one by one, so a worker that stayed in line could rightly get any one's message.
fn Run.pass(edit self, turns: Int) {
  @leave_the_line()
  move_clock(max(Duration.from_seconds(turns * turn_seconds), 5m))
  wait(3s)
  @model.pass(turns)
}

fn Run.restart(edit self, ending: Ending, passes_a_turn: Bool = false, without: Text? = none) {
  @leave_the_line()
  stop_by(ending)
  turns_down = if passes_a_turn { 1 } else { 0 }
  move_clock(Duration.from_seconds(turns_down * turn_seconds))
  @model.restart(turns_down, without)
  start_again(with_tokens: services.filter(service => @model.has_token(service)))
}

fn Run.apply(edit self, event: Event) {
  match event {
    :define(plan, shapes) => @define("p{plan}", shapes)
    :place(order, plan) => @place(order_ids[order], "p{plan}")
    :cancel(order) =>
      expect send("staff", "CANCEL {order_ids[order]}") == @model.cancel(order_ids[order])
    :give_verdict(order, ruling) => @give_verdict(order_ids[order], ruling)
    :call_in(service) => _ = @call_in(services[service])
    :finish(service) => _ = @finish(services[service])
    :answer(back, verb) => @answer(back, verb)
    :answer_as(service, back, verb) => @answer(back, verb, services[service])
    :wait_in_line(service) => @wait_in_line(services[service])
    :pass_a_turn => @pass(turns: 1)
    :pass_the_grace => @pass(turns: 0)
    :restart(ending, passes_a_turn) => @restart(ending, passes_a_turn)
    :restart_without(service) => @restart(:shutdown, without: services[service])
  }

  @check_waiter()
  @check_statuses()
}

fn Run.check_statuses(self) {
  for order in @model.orders { expect send("staff", "STATUS {order.id}") == order.status() }
  expect send("staff", "ORDERS stuck") == @model.listing("stuck")
}

fn Run.check_listings(self) {
  for order in @model.orders {
    expect send("staff", "VERDICTS {order.id}") == order.verdicts()
  }

  for phase in ["running", "completed", "unwinding", "unwound", "partly_unwound"] {
    expect send("staff", "ORDERS {phase}") == @model.listing(phase)
  }
}

// Lets every deadline and pause end, and has the services confirm all that they're offered.
fn Run.finish_everything(edit self) {
  if @model.without_token is not none { @restart(:shutdown) }
  for _ in 0..2 { @pass(turns: 1) }
  while services[..3].any(service => @finish(service)) { @check_statuses() }
}

fn Run.check_the_ending(edit self) {
  @check_listings()

  @finish_everything()
  @check_statuses()
  @check_listings()
  for phase in ["running", "unwinding"] { expect send("staff", "ORDERS {phase}") == "OK 0" }
}

test "several orders and services get the model's replies, through deadlines and restarts" (
  plan: Shapes,
  head_start: List<OneOfThree>,
  events: Events,
) {
  with_server(() => {
    var run = Run {}
    run.define("p1", plan)
    for id in order_ids[..2] { run.place(id, "p1") }
    for service in head_start.first_items(6) { _ = run.finish(services[service]) }
    for event in events { run.apply(event) }
    run.check_the_ending()
  })
}

// A verdict, and what happens before the next.
data Round { ruling: Ruling, calls_in: Bool, answer: (u8, Verb)?, passes_a_turn: Bool }
type Rounds = List<Round> where 4 <= it.size <= 12

// Few of the verdicts above meet a step that they're for, so this has one order and one service.
test "an order that staff keep settling gets the model's replies" (
  plan: Shapes,
  head_start: OneOfThree,
  canceled_in: OneOfThree,
  rounds: Rounds,
) {
  with_server(() => {
    var run = Run {}
    run.define("p1", plan.map(shape => Shape { ..shape, service: 0 }))
    run.place(order_ids[0], "p1")
    for _ in 0..head_start { run.apply(:finish(0)) }
    run.apply(:call_in(0))
    for number, round in rounds {
      if number == canceled_in { run.apply(:cancel(0)) }
      run.apply(:give_verdict(0, round.ruling))
      if round.calls_in { run.apply(:call_in(0)) }
      if round.answer is some((back, verb)) { run.apply(:answer(back, verb)) }
      if round.passes_a_turn { run.apply(:pass_a_turn) }
    }

    run.check_the_ending()
  })
}

// A worker calls in, may leave its message to time out, and answers one of the last three.
data Call { times_out: Bool, back: OneOfThree, verb: Verb, then: Event? }
type Calls = List<Call> where 4 <= it.size <= 10

// Few of the deferrals above meet a DO that can take one, so here most answers are deferrals.
test "orders whose service keeps deferring get the model's replies" (plan: Shapes, calls: Calls) {
  with_server(() => {
    var run = Run {}
    run.define("p1", plan.map(shape => Shape { ..shape, service: 0, timeout: 1, attempts: 3 }))
    for id in order_ids[..2] { run.place(id, "p1") }
    for call in calls {
      run.apply(:call_in(0))
      if call.times_out { run.apply(:pass_a_turn) } else { run.apply(:answer(0, :defer)) }
      run.apply(:answer(u8(call.back), call.verb))
      if call.then is some(event) { run.apply(event) }
    }

    run.check_the_ending()
  })
}
