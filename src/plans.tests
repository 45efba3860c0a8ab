fn step(name: Name, after: List<Name> = []) -> Definition {
  Definition { name, service: "printer", after }
}

test "a step relies on the earlier steps that it names" {
  plan = Plan([step("a"), step("b"), step("c", ["b", "a"])])
  expect plan.entries.map(entry => entry.needs) == [[], [], [1, 0]]
}

test "a step can't rely on itself, on a later step or on one that isn't there" {
  expect Plan([step("a", [each("a", "b", "c")]), step("b")]) fails :unknown_step
}

test "two steps can't share a name" {
  expect Plan([step("a"), step("b"), step("a")]) fails :duplicate_step
}

test "a plan has 1 to 64 steps" {
  steps = List.filled_by(65, i => step("s{i}"))
  expect Plan(steps[..64]).entries.size == 64
  expect Plan(steps) fails :too_many_steps
  expect Plan([]) fails :malformed
}
