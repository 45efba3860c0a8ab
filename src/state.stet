// The stored data.
import server/jobs
import server/saved_state
import server/store
import ./messages { Message, MessageId, Response }
import ./orders { Filter, Order, Phase }
import ./plans { Plan }
import ./rejection { Rejection }
import ./room
import ./steps { Step }
import ./verdicts { Settlement }
import ./words { Details, Name, Note }

const page_size = 1_000

data OrderIndexes {
  // The services that have a message waiting, each with that message's place in line.
  offers: store.Index<(Name, Int)>,
  offered_to: store.Index<Name>,  // The same services, each with its number of messages.
  next_due: store.Due,            // When each order's next deadline or pause ends.
  phases: store.Index<Text>,      // Each entry's amount is the order's room to grow.
  stuck: store.Index<Bool>,       // Only the orders that are stuck have an entry.
  large: store.Index<Bool>,       // Only the large orders have an entry.
}

OrderIndexes is store.Indexes<Name, Order> {
  fn add_keys(edit self, id: Name, order: Order) {
    claim every service: Name {
      @offered_to.has(service) == (old @offered_to.has(service) or has_offer_for(order, service))
    }

    claim every service: Name, place: Int {
      @offers.has((service, place))
        == (old @offers.has((service, place))
          or holds_place_before(order, order.steps.size, service, place))
    }

    claim if order.next_due() is some(time) { @next_due.index.has(time) }

    @phases.add_amount(order.phase().name, room.to_grow(id, order))
    @next_due.add(order.next_due())
    if order.is_stuck() { @stuck.add(true) }
    if room.is_large(order) { @large.add(true) }
    for at, step in order.steps {
      invariant every service: Name {
        @offered_to.has(service)
          == (old @offered_to.has(service) or has_offer_before(order, at, service))
      }

      invariant every service: Name, place: Int {
        @offers.has((service, place))
          == (old @offers.has((service, place)) or holds_place_before(order, at, service, place))
      }

      if order.offer(at) is none { continue }
      @offers.add((step.definition.service, order.place_of(at)))
      @offered_to.add_amount(step.definition.service, 1)
    }
  }
}

pub spec fn has_offer_for(order: Order, service: Name) -> Bool {
  has_offer_before(order, order.steps.size, service)
}

spec fn has_offer_before(order: Order, end: Int, service: Name) -> Bool {
  any at, step in order.steps {
    at < end and step.definition.service == service and orders.is_on_offer(order, at)
  }
}

// One of the steps before `end` has a message on offer at this place in the service's line.
spec fn holds_place_before(order: Order, end: Int, service: Name, place: Int) -> Bool {
  any at, step in order.steps {
    at < end
      and step.definition.service == service
      and orders.is_on_offer(order, at)
      and order.place_of(at) == place
  }
}

pub type State {
  plans: store.Table<Name, Plan> = store.Table(),
  orders: store.Table<Name, Order, store.InMemory, OrderIndexes> = store.Table(),
  last_place: Int = 0,  // Each new order, and each UNDO that's sent back, takes the next in line.
}

// Before UNDOs were sent back, only orders took places, so this was a count of them. It keeps that
// name on disk, so that earlier data opens and the places carry on from it.
pub State is store.Tables { last_place as "orders_placed" }

// No step is past the last place, so whatever takes the next one goes behind all the others.
spec fn State.is_valid(self) -> Bool {
  every id: Name {
    if @orders.row(id) is some(order) {
      every step in order.steps { (step.sent_back_to else order.place) <= @last_place }
    }
  }
}

pub proof fn new_state_is_valid() { claim State {}.is_valid() }

pub const database = saved_state.Database<State>.new()

pub State is saved_state.Stored {
  // This runs after every change, and nothing is saved if the rule is broken.
  fn rules(before: State, after: State, edit tx: saved_state.Tx) {
    keeps_history = after.orders.all_changes(before.orders, (_, earlier, later) => {
      was = earlier else return true
      later is some(now) and remembers(now, was)
    })

    kept_history =
      tx.keeps_rule("an order never forgets its steps or what became of them", keeps_history)
    proved require kept_history
    if not tx.skips_proof {
      proved require if before.is_valid() { after.is_valid() }
    }
  }
}

fn remembers(now: Order, was: Order) -> Bool {
  (was.stop is none or now.stop == was.stop)
    and now.place == was.place
    and now.plan == was.plan
    and now.details == was.details
    and now.settlements.starts_with(was.settlements)
    and now.steps.size == was.steps.size
    and every at, step in was.steps { remembers_step(now.steps[at], step) }
}

fn remembers_step(now: Step, was: Step) -> Bool {
  now.definition == was.definition
    and now.needs == was.needs
    and now.undo_attempts >= was.undo_attempts
    and (now.is_undone() or not was.is_undone())
    and now.verdicts.starts_with(was.verdicts)
    and now.attempts.size >= was.attempts.size
    and every at, answer in was.attempts { answer is none or now.attempts[at] == answer }
}

// ## Staff

pub fn State.define_plan(edit self, name: Name, take plan: Plan) {
  claim @plans.row(name) == plan and @plans.differs_only_at(old @plans, name)

  @plans.put(name, plan)
}

// Placing the same order again does nothing, so it's safe to retry after a lost reply.
pub fn State.place_order(
  edit self,
  id: Name,
  plan_name: Name,
  details: Details,
  with_tokens: Set<Name>,
) {
  claim succeeds == match old @orders.row(id) {
    some(existing) => existing.plan == plan_name and existing.details == details
    none => @plans.row(plan_name) is some(plan)
      and every entry in plan.entries { with_tokens.has(entry.definition.service) }
  }

  // A new order gets the steps that its plan has at that moment.
  claim if succeeds and old @orders.row(id) is none {
    @plans.row(plan_name) is some(plan)
      and @orders.row(id) == Order(old @last_place + 1, plan_name, plan, details)
  } else {
    @orders.row(id) == old @orders.row(id)
  }

  claim @orders.differs_only_at(old @orders, id)
  claim if fails { identical(self, old self) }

  if @orders.get(id) is some(existing) {
    if existing.plan != plan_name or existing.details != details { fail Rejection.order_exists }
    return
  }

  plan = @plans.get(plan_name) else fail Rejection.unknown_plan
  plan.check_services(with_tokens)
  @last_place += 1
  @orders.insert(id, Order(@last_place, plan_name, plan, details))
}

pub fn State.cancel(edit self, id: Name) {
  claim @orders.differs_only_at(old @orders, id)
  claim succeeds
    == (old @orders.row(id) is some(order) and every step in order.steps {
      not (step.definition.is_irreversible and step.attempts.size > 0)
    })

  claim if succeeds { @orders.row(id) is some(order) and order.stop is not none }

  @edit_order(id, order => order.cancel())
}

pub fn State.settle(edit self, id: Name, settlement: Settlement) {
  claim @orders.differs_only_at(old @orders, id)
  claim succeeds
    == (old @orders.row(id) is some(order)
      and orders.can_settle(order, settlement.step, settlement.verdict))
  claim if succeeds {
    old @orders.row(id) is some(before)
      and @orders.row(id) is some(after)
      and orders.is_settled(before, after, settlement)
  }

  @edit_order(id, order => order.settle(settlement))
}

pub fn State.plan(self, name: Name) -> Plan? { @plans.get(name) }

// An order that has no plan is rejected, so it takes no room.
pub fn State.room_to_order(self, plan: Name) -> Size { @plans.read(plan, room.to_add) else 0 }

pub fn State.order(self, id: Name) -> Order { @orders.get(id) else fail Rejection.unknown_order }

pub fn State.has_order(self, id: Name) -> Bool { @orders.has(id) }

// The memory that has to stay free, so that every order can still finish and unwind.
pub fn State.room_to_grow(self) -> Int {
  Phase.all.sum(phase => @orders.sum_by(it => it.phases, phase.name))
}

pub fn State.has_large_orders(self) -> Bool { @orders.count_by(it => it.large, true) > 0 }

// Returns one page of ids, in ascending order.
pub fn State.list_orders(self, filter: Filter, after: Name?) -> List<Name> {
  ids = match filter {
    :in_phase(phase) => @orders.all_with_key(it => it.phases, phase.name)
    :stuck => @orders.all_with_key(it => it.stuck, true)
  }

  ids.after(after).limit(page_size).keys()
}

// ## Services

// How many orders have a message waiting for the service.
fn State.count_orders_for(self, service: Name) -> Size {
  claim (result > 0) == any _, order in @orders.contents() { has_offer_for(order, service) }

  @orders.count_by(it => it.offered_to, service)
}

pub fn State.count_messages_for(self, service: Name) -> Size {
  @orders.sum_by(it => it.offered_to, service)
}

// Hands out the first message in the service's line that's on offer.
pub fn State.take_message(edit self, service: Name, now: Moment) -> Message? {
  claim (result is none)
    == every _, order in old @orders.contents() { not has_offer_for(order, service) }
  claim if result is none { identical(self, old self) }
  claim if result is some(message) {
    @orders.differs_only_at(old @orders, message.id.order)
      and old @orders.row(message.id.order) is some(before)
      and @orders.row(message.id.order) is some(after)
      and is_handed_out(message, service, before, after, now, old @last_place + 1)
  }

  if @count_orders_for(service) == 0 { return none }
  front = @orders.all_by(it => it.offers).under(service).limit(1).keys()
  id = front.first() else panic("both indexes have the same services")
  var order = @orders.get(id) else panic("the index only has orders that exist")
  at = order.first_offer_to(service) else panic("the index says that there's an offer")
  (action, attempt) = order.hand_out(at, now, @last_place + 1)
  if action is :undo { @last_place += 1 }
  step = order.steps[at].definition.name
  message = Message { id: MessageId { action, order: id, step, attempt }, details: order.details }
  @orders.put(id, order)
  message
}

// The message is one of the service's own that was on offer, and the order now counts it. Its
// service has the step's whole timeout to answer, an UNDO has sent its step to the back of the
// line, and nothing else about the order has changed.
pub spec fn is_handed_out(
  message: Message,
  service: Name,
  before: Order,
  after: Order,
  now: Moment,
  back_of_line: Int,
) -> Bool {
  message.details == before.details and after.stop == before.stop and any at, step in before.steps {
    step.definition.name == message.id.step
      and step.definition.service == service
      and orders.is_on_offer(before, at)
      and (message.id.action is :undo) == (before.stop is not none)
      and after.steps.get(at) is some(sent)
      and sent.deadline == now + Duration.from_seconds(step.definition.timeout)
      and (every other, was in before.steps { other == at or after.steps.get(other) == was })
      and match message.id.action {
        :perform =>
          sent.attempts == step.attempts + [none] and message.id.attempt == sent.attempts.size
        :undo => sent.undo_attempts == step.undo_attempts + 1
          and message.id.attempt == sent.undo_attempts
          and sent.sent_back_to is some(place)
          and place == back_of_line
      }
  }
}

pub fn State.record_answer(
  edit self,
  service: Name,
  id: MessageId,
  response: Response,
  note: Note,
  now: Moment,
) {
  claim @orders.differs_only_at(old @orders, id.order)
  claim succeeds
    == (old @orders.row(id.order) is some(order) and any step in order.steps {
      step.definition.name == id.step
        and step.definition.service == service
        and orders.can_answer(step, id, response.answer())
    })

  claim if succeeds {
    old @orders.row(id.order) is some(before)
      and @orders.row(id.order) is some(after)
      and every at, step in before.steps {
        if step.definition.name == id.step {
          orders.records(step, after.steps[at], id, response.answer())
            and after.steps[at].paused_until == orders.pause_after(before, step, id, response, now)
        } else {
          after.steps[at] == step
        }
      }
  }

  // A deferral never stops an order.
  claim if response is :deferred(_) {
    @orders.row(id.order)?.stop == (old @orders.row(id.order))?.stop
  }

  @edit_order(id.order, order => order.record_answer(service, id, response, note, now))
}

fn State.edit_order(edit self, id: Name, make_edit: fn(edit Order) fails Rejection) {
  if not @orders.update(id, make_edit) { fail Rejection.unknown_order }
}

// ## Deadlines and pauses

// When the next deadline or pause ends, of any order's.
pub fn State.next_due(self) -> Moment? {
  @orders.all_by(it => it.next_due.index).limit(1).values().first()?.next_due()
}

// Runs from when the server begins to listen until it stops.
pub fn end_deadlines_and_pauses() {
  (first_date, first_tick) = (Clock.now(), Clock.monotonic())
  jobs.when_due(
    database,
    state => state.orders.times(it => it.next_due),
    (state, tx, id) => {
      // If the clock is set back, the start goes back too, or later hand-outs would get a grace.
      uptime = Clock.monotonic() - first_tick
      started_at = min(first_date, Clock.now() - uptime)
      end_what_is_due(edit state, edit tx, id, started_at)
    },
  )
}

// An order's grace is only saved once a deadline or a pause of its own is due. So a start has
// nothing to write, however many messages are out, and even if the disk is full.
fn end_what_is_due(edit state: State, edit tx: saved_state.Tx, id: Name, started_at: Moment) {
  // Afterward, none of the order's deadlines is overdue.
  claim state.orders.row(id) is some(order)
    and every step in order.steps { not orders.is_overdue(step, tx.now) }

  // No service loses time that it still had to answer in, and none gets more than its grace. A
  // pause ends at its own time, whenever the server started.
  claim old state.orders.row(id) is some(before)
    and state.orders.row(id) is some(after)
    and every at, step in before.steps {
      deadline = orders.deadline_with_grace(step, started_at)
      is_running = deadline is some(end) and tx.now < end
      paused_until = if orders.has_run_out(after, step, tx.now) { none } else { step.paused_until }
      after.steps[at]
        == Step { ..step, deadline: if is_running { deadline } else { none }, paused_until }
    }

  // A running order goes on once a pause ends.
  claim old state.orders.row(id) is some(before)
    and state.orders.row(id) is some(after)
    and every at, step in before.steps {
      if orders.has_run_out(after, step, tx.now) { orders.is_on_offer(after, at) }
    }

  // The order only fails if a message has timed out.
  claim old state.orders.row(id) is some(before)
    and state.orders.row(id) is some(after)
    and (after.stop == before.stop or any step in before.steps {
      orders.deadline_with_grace(step, started_at) is some(end) and end <= tx.now
    })

  tx.allow_when_full()
  is_there = state.orders.update(id, order => {
    order.give_grace(started_at)
    order.expire(tx.now)
    order.end_pauses(tx.now)
  })

  if not is_there { panic("a row that's due is there") }
}
