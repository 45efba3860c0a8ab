// The second step names the first this many times.
fn plan_with(names: Size) -> Plan {
  Plan([
    Definition { name: "a", service: "keys" },
    Definition { name: "b", service: "keys", after: List.filled(names, Name("a")) },
  ])
}

test "an order has about 1 KB set aside for each step" {
  expect to_grow("7", Order(1, "p", plan_with(names: 1), "")) == 2 * 940
}

test "a new order needs 16 KB, 3 KB for each step, and more for each name after `after`" {
  expect to_add(plan_with(names: 0)) == 22_528
  expect to_add(plan_with(names: 1_000)) == 22_528 + 147_000
}

test "an order is very large once it has some 300 names after `after`" {
  expect not is_large(Order(1, "p", plan_with(names: 334), ""))
  expect is_large(Order(1, "p", plan_with(names: 335), ""))
}
