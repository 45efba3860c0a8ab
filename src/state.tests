fn state_with_plan() -> State {
  var state = State {}
  state.define_plan("basic", Plan([plans.Definition { name: "code", service: "keys" }]))
  state
}

test "a page has 1,000 orders, and the next begins after its last" {
  var state = state_with_plan()
  for number in 0..=1_000 { state.place_order(number.zero_pad(4), "basic", "") }

  page = state.orders_in(:running, none)
  expect page.size == 1_000 and page.last() == "0999"
  expect state.orders_in(:running, "0999") == ["1000"]
}

// Returns whether the rules allow this edit, when order "begun" has a step out and order "canceled"
// has stopped.
fn is_allowed(make_edit: fn(edit State) fails Rejection) -> Bool {
  var before = state_with_plan()
  for id in ["begun", "canceled", "fresh"] { before.place_order(id, "basic", "") }
  _ = before.take_message("keys", Moment.epoch())
  before.cancel("canceled")

  var after = copy before, tx = saved_state.fake_tx("", Moment.epoch())
  make_edit(edit after)
  saved_state.run_rules(before, after, edit tx)
  tx.broken_rule is none
}

test "an order can't be removed or started over" {
  id: Name = each("begun", "canceled")
  expect is_allowed(state => state.cancel(id))
  expect not is_allowed(state => state.orders.remove(id))
  expect not is_allowed(state => state.orders.put(id, state.order("fresh")))
}
