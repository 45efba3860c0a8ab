// Parses a line into a request. README.md lists the commands.
import ./messages { Action, Answer, MessageId, PauseSeconds, Response }
import ./orders { Filter, Phase }
import ./plans { AttemptLimit, Definition, Plan, TimeoutSeconds }
import ./rejection { Rejection }
import ./verdicts { Verdict }
import ./words { Details, Name, Note }

pub const max_line_size = 16_384

pub type WaitSeconds = Int where 0 <= it <= 3_600

pub type Request = staff(StaffRequest) | service(ServiceRequest)

pub type StaffRequest =
  | define_plan(name: Name, plan: Plan)
  | place_order(id: Name, plan: Name, details: Details)
  | cancel(id: Name)
  | settle(id: Name, step: Name, verdict: Verdict, reason: Note)
  | status(id: Name)
  | verdicts(id: Name)
  | list(filter: Filter, after: Name?)

pub type ServiceRequest =
  | next(wait: WaitSeconds)
  | answer(id: MessageId, response: Response, note: Note)

pub fn parse(line: [u8]) -> Request {
  var words = Words { rest: line.utf8() else fail Rejection.malformed }
  command = words.next()
  request: Request = match command {
    "PLAN" => :staff(:define_plan(words.name(), parse_plan(words.take_rest())))
    "ORDER" => :staff(:place_order(words.name(), words.name(), words.details()))
    "CANCEL" => :staff(:cancel(words.name()))
    "SETTLE" => :staff(:settle(words.name(), words.name(), words.verdict(), words.reason()))
    "STATUS" => :staff(:status(words.name()))
    "VERDICTS" => :staff(:verdicts(words.name()))
    "ORDERS" => :staff(:list(words.filter(), if words.is_empty() { none } else { words.name() }))
    "NEXT" => :service(:next(if words.is_empty() { 0 } else { words.wait() }))
    else => :service(words.answer(answer_for(command) else fail Rejection.unknown_command))
  }

  if not words.is_empty() { fail Rejection.malformed }
  request
}

table answer_for(command: [u8]) -> Answer? {
  "CONFIRM" => :confirmed
  "REFUSE"  => :refused
  "DEFER"   => :deferred
  else      => none
}

// Whether a whole line of the input begins with an answer's word, whatever the rest of it says.
pub fn has_answer(input: [u8]) -> Bool {
  end = input.find_last('\n') else return false
  input[..end].split('\n').any(line => {
    answer_for(first_word(line.strip_suffix("\r") else line)) is not none
  })
}

// Reads steps such as "book by printer; ship by warehouse after book irreversible".
fn parse_plan(text: Str) -> Plan {
  Plan(text.split(';').list().map(step => parse_definition(step)))
}

fn parse_definition(text: Str) -> Definition {
  var words = Words { rest: text }
  name = words.name()
  if words.next() != "by" { fail Rejection.malformed }

  var definition = Definition { name, service: words.name() }, seen = Set<Text>()
  while not words.is_empty() {
    option = words.next()
    if not seen.add(option) { fail Rejection.malformed }
    match option {
      "after" => definition.after = words.next().split(',').list().map(word => parse_name(word))
      "irreversible" => definition.is_irreversible = true
      "timeout" =>
        definition.timeout = TimeoutSeconds.of(words.number()) else fail Rejection.malformed
      "attempts" =>
        definition.max_attempts = AttemptLimit.of(words.number()) else fail Rejection.malformed
      else => fail Rejection.malformed
    }
  }

  definition
}

fn parse_name(word: Str) -> Name { Name.of(word) else fail Rejection.malformed }

// Any white space can come before a word, but only a space ends one. This takes bytes because
// `has_answer` looks at thousands of lines, which needn't be UTF-8.
fn first_word(text: [u8]) -> [u8] { text.trim_start().cut(' ').0 }

// The part of a line that hasn't been read yet.
type Words { rest: Str }

fn Words.is_empty(self) -> Bool { @rest.is_blank() }

// Returns "" at the end of the line.
fn Words.next(edit self) -> Text {
  text = @rest.trim_start()
  end = first_word(text).size
  @rest = text[end..]
  text[..end]
}

fn Words.take_rest(edit self) -> Text { replace(edit @rest, "").trim() }

fn Words.name(edit self) -> Name { parse_name(@next()) }

fn Words.details(edit self) -> Details { Details.of(@take_rest()) else fail Rejection.malformed }

fn Words.note(edit self) -> Note { Note.of(@take_rest()) else fail Rejection.malformed }

fn Words.verdict(edit self) -> Verdict { Verdict.from_name(@next()) else fail Rejection.malformed }

fn Words.reason(edit self) -> Note {
  if @is_empty() { fail Rejection.malformed }
  @note()
}

fn Words.number(edit self) -> Int { @next().parse_digits(10) else fail Rejection.malformed }

fn Words.wait(edit self) -> WaitSeconds { WaitSeconds.of(@number()) else fail Rejection.malformed }

fn Words.filter(edit self) -> Filter {
  word = @next()
  if word == "stuck" { return :stuck }
  :in_phase(Phase.from_name(word) else fail Rejection.malformed)
}

fn Words.message_id(edit self) -> MessageId {
  word = @next()
  action = Action.all.first_where(action => action.word == word) else fail Rejection.malformed
  MessageId { action, order: @name(), step: @name(), attempt: @number() }
}

fn Words.pause(edit self) -> PauseSeconds {
  PauseSeconds.of(@number()) else fail Rejection.malformed
}

fn Words.answer(edit self, answer: Answer) -> ServiceRequest {
  id = @message_id()
  response: Response = match answer {
    :confirmed => :confirmed
    :refused => :refused
    :deferred if id.action is :undo => fail Rejection.malformed
    :deferred => :deferred(@pause())
  }

  :answer(id, response, @note())
}
