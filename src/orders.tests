// Runs random plans against services that are slow, fail and lose messages. The services keep their
// own record of what they really did, and the rules are judged by that and not by the order's.
import ./plans { Definition }

type Slot = Int where 0 <= it < 5
type Attempts = Int where 1 <= it <= 3

// `after` and the slots in an Event are counted round the steps or messages that there are.
data Shape { after: List<Slot>, is_irreversible: Bool, attempts: Attempts }

type Event =
  | call_in(step: Slot)
  | work(message: Slot, response: Response, is_reply_lost: Bool)
  | finish(step: Slot)  // Calls in and confirms at once, so that runs get deep into a plan.
  | half_a_timeout
  | cancel

data Delivery { at: Size, action: Action, attempt: Int }

data World {
  order: Order,
  relies_on: List<Set<Size>>,  // Directly or through other steps.
  irreversible: Set<Size>,
  now: Moment = Moment.epoch(),
  unread: List<Delivery> = [],  // Handed out, and not yet acted on.
  handed_out: Set<Size> = Set(),
  confirmed: Set<Size> = Set(),
  in_effect: Set<Size> = Set(),
  undone: Set<Size> = Set(),
  is_canceled: Bool = false,
}

fn World.new(shapes: [Shape]) -> World {
  var definitions = List<Definition>(), relies_on = List<Set<Size>>(), irreversible = Set<Size>()
  for at, shape in shapes {
    needs: List<Size> = if at == 0 { [] } else { shape.after.map(slot => slot % at) }
    var all_needs = Set.of(needs)
    for need in needs { all_needs.add_all(relies_on[need]) }

    relies_on.push(all_needs)
    if shape.is_irreversible { irreversible.add(at) }
    definitions.push(Definition {
      name: "s{at}",
      service: "worker",
      after: needs.map(need => Name("s{need}")),
      is_irreversible: shape.is_irreversible,
      max_attempts: shape.attempts,
    })
  }

  World { order: Order(1, "plan", Plan(definitions), ""), relies_on, irreversible }
}

fn World.call_in(edit self, at: Size) -> Bool {
  if @order.offer(at) is none { return false }
  (action, attempt) = @order.hand_out(at, @now, back_of_line: 2)
  match action {
    :perform => {
      expect @confirmed.has_all(@relies_on[at]) and not @is_canceled and @undone.is_empty()
      @handed_out.add(at)
    }
    :undo => {
      expect @handed_out.has(at) and not @irreversible.has(at)
      for later in @possibly_in_effect() { expect not @relies_on[later].has(at) }
    }
  }

  @unread.push(Delivery { at, action, attempt })
  true
}

fn World.possibly_in_effect(self) -> List<Size> {
  under_way = @unread.filter(it => it.action is :perform and not @undone.has(it.at))
  @in_effect.keys() + under_way.map(it => it.at)
}

// As README.md asks of a service, it refuses a DO that it gets to after the step's UNDO.
fn World.work(edit self, message: Size, wanted: Response, is_reply_lost: Bool) {
  Delivery { at, action, attempt } = @unread.remove(message)
  response: Response = if action is :perform and @undone.has(at) { :refused } else { wanted }
  match (action, response) {
    (:perform, :confirmed) => {
      @in_effect.add(at)
      @confirmed.add(at)
    }
    (:undo, :confirmed) => {
      @in_effect.swap_remove(at)
      @undone.add(at)
    }
    (_, :refused | :deferred(_)) => {}
  }

  if is_reply_lost { return }
  id = MessageId { action, order: "7", step: "s{at}", attempt }
  @order.record_answer("worker", id, response, "", @now) catch reason {
    match (action, response) {
      (:undo, :deferred(_)) => expect reason is :malformed
      (:undo, _) => expect reason is :already_answered
      (:perform, :deferred(_)) if reason is :last_attempt =>
        expect attempt == @order.steps[at].definition.max_attempts
      (:perform, _) => expect reason is :too_late
    }
  }
}

fn World.finish(edit self, at: Size) {
  if @call_in(at) { @work(@unread.size - 1, :confirmed, false) }
}

fn World.pass(edit self, time: Duration) {
  @now += time
  if @order.next_due() is some(due) and due <= @now {
    @order.expire(@now)
    @order.end_pauses(@now)
  }
}

fn World.cancel(edit self) {
  if @handed_out.has_any(@irreversible) {
    expect @order.cancel() fails :irreversible
  } else {
    @order.cancel()
    @is_canceled = true
  }
}

fn World.run(edit self, event: Event) {
  match event {
    :call_in(slot) => _ = @call_in(slot % @order.steps.size)
    :finish(slot) => @finish(slot % @order.steps.size)
    :work(slot, response, is_reply_lost) => if not @unread.is_empty() {
      @work(slot % @unread.size, response, is_reply_lost)
    }
    :half_a_timeout => @pass(30s)
    :cancel => @cancel()
  }

  @check_phase()
}

fn World.check_phase(self) {
  match @order.phase() {
    :completed => expect @in_effect.size == @order.steps.size and not @is_canceled
    :unwound => expect @possibly_in_effect().is_empty()
    :partly_unwound => {
      expect not @is_canceled
      pins = @handed_out.intersection(@irreversible)
      for at in @possibly_in_effect() {
        expect pins.any(pin => pin == at or @relies_on[pin].has(at))
      }
    }
    :running => expect not @is_canceled
    :unwinding => {}
  }
}

test "whatever the services do, the rules hold, and the order settles once they behave" (
  first: Shape,
  more: List<Shape>,
  head_start: Slot,
  events: List<Event>,
) {
  var world = World([first] + more.first_items(4))
  for at in 0..min(head_start, world.order.steps.size) { world.finish(at) }
  for event in events { world.run(event) }

  // The longest pause is a day.
  if world.order.steps.any(step => step.paused_until is not none) { world.pass(24h) }

  // Each round finishes a step or fails the order, so this is enough to go forward and then back.
  for _ in 0..=2 * world.order.steps.size {
    world.pass(60s)
    already_unread = world.unread.size
    for at in 0..world.order.steps.size { _ = world.call_in(at) }
    while world.unread.size > already_unread { world.work(already_unread, :confirmed, false) }
  }

  world.check_phase()
  expect world.order.phase() is :completed | :unwound | :partly_unwound
}
