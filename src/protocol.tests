test "a step's options come in any order" {
  expected = Definition { name: "c", service: "s", after: ["a", "b"], is_irreversible: true }
  expect parse_definition("c by s after a,b irreversible") == expected
  expect parse_definition("  c  by s irreversible after a,b ") == expected
}

test "a plan that's misspelled is rejected" {
  steps = each("", "a", "a by", "a for s", "a by s;", "a/b by s", "a by s final", "a by s after")
  expect parse("PLAN deluxe {steps}") fails :malformed
}

test "a step's timeout is from a second to a year, and it has 1 to 100 attempts" {
  expect parse_definition("a by s timeout 31536000 attempts 100")
    == Definition { name: "a", service: "s", timeout: 31_536_000, max_attempts: 100 }
  option = each("timeout 0", "timeout 31536001", "timeout 5s", "attempts 0", "attempts 101")
  expect parse_definition("a by s {option}") fails :malformed
}

test "an option can't be given twice" {
  expect parse("PLAN deluxe a by s; b by s; c by s after a after b") fails :malformed
}

test "a name has at most 64 bytes" {
  expect parse_name("a".repeat(64)).size == 64
  expect parse_name("a".repeat(65)) fails :malformed
}

test "an order's details are the rest of the line" {
  expect parse("ORDER 7 deluxe For Zoë,  with love ")
    == :staff(:place_order("7", "deluxe", "For Zoë,  with love"))
  expect parse("ORDER 7 deluxe") == :staff(:place_order("7", "deluxe", ""))
}

test "details have at most 4,096 bytes, and can't hold a line of their own" {
  expect parse("ORDER 7 deluxe {"a".repeat(4_096)}") is :staff(:place_order(_, _, _))
  expect parse("ORDER 7 deluxe {"a".repeat(4_097)}") fails :malformed
  expect parse("ORDER 7 deluxe a\rUNDO 8 book 1") fails :malformed
}

test "an answer names its message in full, and has a note of at most 256 bytes" {
  id = MessageId { action: :perform, order: "7", step: "book", attempt: 1 }
  note = Note.of("a".repeat(256)) else panic("it fits")
  expect parse("CONFIRM DO 7 book 1 {note}") == :service(:answer(id, :confirmed, note))
  expect parse("CONFIRM DO 7 book 1 {note}a") fails :malformed
  bad_id = each("7 book 1", "DO 7 book", "DO 7 book -1", "DO 7 book 99999999999999999999")
  expect parse("CONFIRM {bad_id}") fails :malformed
}

test "a command takes no more words than it needs" { expect parse("STATUS 7 8") fails :malformed }

test "no line makes the parser panic" (line: List<u8>) {
  _ = parse(concat([
    each("", "PLAN p ", "PLAN p a by s ", "ORDER 7 p ", "CONFIRM DO "),
    line,
  ])) catch _ {
    return
  }
}
