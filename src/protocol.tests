test "a step's options come in any order" {
  expected = Definition { name: "c", service: "s", after: ["a", "b"], is_irreversible: true }
  expect parse_definition("c by s after a,b irreversible") == expected
  expect parse_definition("  c  by s irreversible after a,b ") == expected
}

test "a plan that's misspelled is rejected" {
  steps = each("", "a", "a by", "a for s", "a by s;", "a/b by s", "a by s final", "a by s after")
  expect parse("PLAN deluxe {steps}") fails :malformed
}

test "an option can't be given twice" {
  expect parse("PLAN deluxe a by s; b by s; c by s after a after b") fails :malformed
}

test "a name has at most 64 bytes" {
  expect parse_name("a".repeat(64)).size == 64
  expect parse_name("a".repeat(65)) fails :malformed
}

test "no line makes the parser panic" (line: List<u8>) {
  _ = parse(concat([each("", "PLAN p ", "PLAN p a by s "), line])) catch _ { return }
}
