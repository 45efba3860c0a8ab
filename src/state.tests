const only_keys: Set<Name> = Set.of([Name("keys")])

fn state_with_plan() -> State {
  var state = State {}
  state.define_plan("basic", Plan([plans.Definition { name: "code", service: "keys" }]))
  state
}

test "a page has 1,000 orders, and the next begins after its last" {
  var state = state_with_plan()
  for number in 0..=1_000 {
    state.place_order(number.zero_pad(4), "basic", "", only_keys)
  }

  page = state.list_orders(:in_phase(:running), none)
  expect page.size == 1_000 and page.last() == "0999"
  expect state.list_orders(:in_phase(:running), "0999") == ["1000"]
}

test "stuck orders are sorted and paged too" {
  var state = state_with_plan()
  for number in reverse 0..=1_000 {
    state.orders.put(number.zero_pad(4), History { undo: :refused }.order())
  }

  state.place_order("0500-running", "basic", "", only_keys)
  expect state.list_orders(:stuck, none)
    == List.filled_by(1_000, number => Name(number.zero_pad(4)))
  expect state.list_orders(:stuck, "0999") == ["1000"]
}

test "memory is set aside for an order until nothing can change it" {
  (is_irreversible, attempts) = (each(true, false), each(1, 2))
  var state = State {}
  state.define_plan("p", Plan([
    plans.Definition { name: "code", service: "keys", is_irreversible },
  ]))
  state.place_order("7", "p", "", only_keys)
  expect state.room_to_grow() > 256

  for attempt in 1..=attempts {
    state.edit_order("7", order => order.expire(Moment.epoch() + 1h))
    message = state.take_message("keys", Moment.epoch()) else panic("it's on offer")
    if attempt == attempts {
      state.record_answer("keys", message.id, :confirmed, "", Moment.epoch())
    }
  }

  // It's completed, but it may be canceled, or its first attempt may be answered.
  expect (state.room_to_grow() > 256) == (not is_irreversible or attempts == 2)
  if is_irreversible and attempts == 1 { expect state.room_to_grow() == 0 }
}

test "no memory is set aside for an order that has unwound" {
  var state = state_with_plan()
  state.place_order("7", "basic", "", only_keys)
  state.cancel("7")
  expect state.room_to_grow() == 0
}

// Returns whether the rules allow this edit, when order "begun" has a step out and order "canceled"
// has stopped.
fn is_allowed(make_edit: fn(edit State) fails Rejection) -> Bool {
  var before = state_with_plan()
  for id in ["begun", "canceled", "fresh"] { before.place_order(id, "basic", "", only_keys) }
  _ = before.take_message("keys", Moment.epoch())
  before.cancel("canceled")
  passes_rules(before, make_edit)
}

fn passes_rules(before: State, make_edit: fn(edit State) fails Rejection) -> Bool {
  var after = copy before, tx = saved_state.fake_tx("", Moment.epoch())
  make_edit(edit after)
  saved_state.run_rules(before, after, edit tx)
  tx.broken_rule is none
}

test "an order can't be removed or started over" {
  id: Name = each("begun", "canceled")
  expect is_allowed(state => state.cancel(id))
  expect not is_allowed(state => state.orders.remove(id))
  expect not is_allowed(state => state.orders.put(id, state.order("fresh")))
}

// A change can only break the rule by saving another version of an order, so this makes two.
test "a saved answer, undo, verdict, step or detail can't be swapped for another" {
  (saved, swapped) = each(
    (History { answer: :confirmed }, History { answer: :refused }),
    (History { answer: :refused }, History { answer: :confirmed }),
    (History { answer: :confirmed }, History {}),
    (History { answer: :deferred(5) }, History { answer: :refused }),
    (History { undo: :confirmed }, History { undo: :refused }),
    (History { undo: :refused }, History {}),
    (History { settled_by: "ann" }, History { settled_by: "bob" }),
    (History { settled_by: "ann" }, History {}),
    (History {}, History { timeout: 5 }),
    (History {}, History { details: "For Kim" }),
  )
  expect not can_replace(saved, swapped)
}

test "an attempt can get its answer, and an undo that was refused can be confirmed" {
  expect can_replace(
    History {},
    History { answer: each(Response.confirmed, Response.refused, Response.deferred(5)) },
  )
  expect can_replace(History { undo: :refused }, History { undo: :confirmed })
}

// An order whose only step was handed out before it was canceled.
data History {
  details: Details = "For Sam",
  timeout: plans.TimeoutSeconds = 60,
  answer: Response? = none,
  undo: Response? = none,
  settled_by: Text? = none,
}

fn History.order(self) -> Order {
  plan = Plan([plans.Definition { name: "code", service: "keys", timeout: @timeout }])
  id = MessageId { action: :perform, order: "7", step: "code", attempt: 1 }
  var order = Order(1, "basic", plan, @details)
  _ = order.hand_out(0, Moment.epoch(), back_of_line: 2)
  order.cancel()
  if @settled_by is some(staff_name) {
    order.settle(Settlement { step: "code", verdict: :done, staff_name, reason: "phoned" })
  }

  if @answer is some(answer) { order.record_answer("keys", id, answer, "", Moment.epoch()) }
  if @undo is some(answer) {
    order.expire(Moment.epoch() + 1h)
    _ = order.hand_out(0, Moment.epoch() + 1h, back_of_line: 2)
    order.record_answer("keys", MessageId { ..id, action: :undo }, answer, "", Moment.epoch() + 1h)
  }

  order
}

fn can_replace(saved: History, replacement: History) -> Bool {
  var before = State {}
  before.orders.put("7", saved.order())
  passes_rules(before, state => state.orders.put("7", replacement.order()))
}
