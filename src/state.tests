fn state_with_plan() -> State {
  var state = State {}
  state.define_plan("basic", Plan([plans.Definition { name: "code", service: "keys" }]))
  state
}

test "a page has 1,000 orders, and the next begins after its last" {
  var state = state_with_plan()
  for number in 0..=1_000 { state.place_order(number.zero_pad(4), "basic", "") }

  page = state.orders_in(:running, none)
  expect page.size == 1_000 and page.last() == "0999"
  expect state.orders_in(:running, "0999") == ["1000"]
}
