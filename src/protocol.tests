import random

test "a step's options come in any order" {
  expected = Definition { name: "c", service: "s", after: ["a", "b"], is_irreversible: true }
  expect parse_definition("c by s after a,b irreversible") == expected
  expect parse_definition("  c  by s irreversible after a,b ") == expected
}

// A step as staff might write it. `after` is counted round the steps that come earlier.
data Draft {
  service: Name,
  after: List<u8>,
  is_irreversible: Bool,
  timeout: TimeoutSeconds?,
  attempts: AttemptLimit?,
}

fn Draft.needs(self, at: Size) -> List<Size> {
  if at == 0 { [] } else { @after.map(slot => Int(slot) % at) }
}

fn Draft.text(self, at: Size, edit rng: random.Rng) -> Text {
  after = @needs(at).map(need => "s{need}")
  var options = List<Text>()
  if not after.is_empty() { options.push("after {after.join(",")}") }
  if @is_irreversible { options.push("irreversible") }
  if @timeout is some(seconds) { options.push("timeout {seconds}") }
  if @attempts is some(count) { options.push("attempts {count}") }
  rng.shuffle(edit options)
  "s{at} by {@service} {options.join(" ")}"
}

test "an order's steps are what staff wrote in the plan" (
  first: Draft,
  more: List<Draft>,
  seed: u64,
) {
  drafts = [first] + more.first_items(63)
  var rng = random.new(seed), written = List<Text>()
  for at, draft in drafts { written.push(draft.text(at, edit rng)) }

  :staff(:define_plan(name, plan)) = parse("PLAN p {written.join(";")}") else panic("it's a plan")
  steps = orders.Order(1, name, plan, "").steps
  expect name == "p" and steps.size == drafts.size
  for at, draft in drafts {
    definition = steps[at].definition
    expect (definition.name, definition.service) == ("s{at}", draft.service)
    expect steps[at].needs == draft.needs(at)
    expect definition.is_irreversible == draft.is_irreversible
    expect definition.timeout == (draft.timeout else 60)
    expect definition.max_attempts == (draft.attempts else 3)
  }
}

test "a plan that's misspelled is rejected" {
  steps = each("", "a", "a by", "a for s", "a by s;", "a/b by s", "a by s final", "a by s after")
  expect parse("PLAN deluxe {steps}") fails :malformed
}

test "a step's timeout is from a second to a year, and it has 1 to 100 attempts" {
  expect parse_definition("a by s timeout 31536000 attempts 100")
    == Definition { name: "a", service: "s", timeout: 31_536_000, max_attempts: 100 }
  option = each("timeout 0", "timeout 31536001", "timeout 5s", "attempts 0", "attempts 101")
  expect parse_definition("a by s {option}") fails :malformed
}

test "an option can't be given twice" {
  expect parse("PLAN deluxe a by s; b by s; c by s after a after b") fails :malformed
}

test "a name has at most 64 bytes" {
  expect parse_name("a".repeat(64)).size == 64
  expect parse_name("a".repeat(65)) fails :malformed
}

test "an order's details are the rest of the line" {
  expect parse("ORDER 7 deluxe For Zoë,  with love ")
    == :staff(:place_order("7", "deluxe", "For Zoë,  with love"))
  expect parse("ORDER 7 deluxe") == :staff(:place_order("7", "deluxe", ""))
}

test "details have at most 4,096 bytes, and can't hold a line of their own" {
  expect parse("ORDER 7 deluxe {"a".repeat(4_096)}") is :staff(:place_order(_, _, _))
  expect parse("ORDER 7 deluxe {"a".repeat(4_097)}") fails :malformed
  expect parse("ORDER 7 deluxe a\rUNDO 8 book 1") fails :malformed
}

test "details and notes can't hold control characters, or marks that change the direction of text" {
  unsafe = each("\u{0}", "\u{1b}", "\u{85}", "\u{202e}", "\u{2066}")
  expect parse("{each("ORDER 7 deluxe", "CONFIRM DO 7 book 1")} a{unsafe}b") fails :malformed
}

test "an answer names its message in full, and has a note of at most 256 bytes" {
  id = MessageId { action: :perform, order: "7", step: "book", attempt: 1 }
  note = Note.of("a".repeat(256)) else panic("it fits")
  expect parse("CONFIRM DO 7 book 1 {note}") == :service(:answer(id, :confirmed, note))
  expect parse("CONFIRM DO 7 book 1 {note}a") fails :malformed
  bad_id = each("7 book 1", "DO 7 book", "DO 7 book -1", "DO 7 book 99999999999999999999")
  expect parse("CONFIRM {bad_id}") fails :malformed
}

test "a deferral is for a DO, and has 1 to 86,400 seconds before its note" {
  id = MessageId { action: :perform, order: "7", step: "book", attempt: 1 }
  expect parse("DEFER DO 7 book 1 1") == :service(:answer(id, :deferred(1), ""))
  expect parse("DEFER DO 7 book 1 86400 5 left")
    == :service(:answer(id, :deferred(86_400), "5 left"))
  seconds = each("", "0", "86401", "-1", "5s", "soon", "5 {"a".repeat(257)}")
  expect parse("DEFER DO 7 book 1 {seconds}") fails :malformed
  expect parse("DEFER UNDO 7 book 1 5") fails :malformed
}

test "a verdict needs a reason, which has a note's limits" {
  reason = Note.of("a".repeat(256)) else panic("it fits")
  expect parse("SETTLE 7 code done {reason}") == :staff(:settle("7", "code", :done, reason))
  expect parse("SETTLE 7 code done {reason}a") fails :malformed
  rest = each("done", "done  ", "done \t", "skipped x", "done a\rb", "done a\u{202e}b")
  expect parse("SETTLE 7 code {rest}") fails :malformed
}

test "a command takes no more words than it needs" { expect parse("STATUS 7 8") fails :malformed }

test "a line that isn't UTF-8 is still an answer if it begins with an answer's word" {
  expect has_answer(concat(["CONFIRM ", [0xFF], "\n"]))
  expect not has_answer(concat(["CONFIRM", [0xFF], "\n"]))
}

test "no line makes the parser panic" (line: List<u8>) {
  _ = parse(concat([
    each(
      "",
      "PLAN p ",
      "PLAN p a by s ",
      "ORDER 7 p ",
      "CONFIRM DO ",
      "DEFER DO 7 book 1 ",
      "SETTLE 7 code done ",
    ),
    line,
  ])) catch _ {
    return
  }
}
