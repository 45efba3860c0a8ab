// What the scenes share. A scene is a test that runs the real main on a simulated network, disk and
// clock. A helper that only one file needs is in that file, ahead of the tests that use it.
import server/scenarios {
  checkpoint, close, kill, power_loss, send_sigterm, start, wait, write_bytes,
}
import ../main

pub const deluxe = "PLAN deluxe book by printer; code by keys; engrave by engraver after book; "
  + "ship by warehouse after engrave,code irreversible"

// "print" begins another service's name, so an index that matched by prefix would mix them up.
pub const services: List<Text> = ["printer", "print", "keys", "engraver", "warehouse"]

// ## Signing in and sending

pub fn token_of(name: Str) -> Text { "{name}-0123456789abcdef" }

// Sends a request on the named connection, which stays open. Returns the reply, which is empty if
// there wasn't one.
pub fn send(connection: Str, request: Str) -> Text {
  write_bytes(connection, "{request}\n", 10s).bytes().utf8_lossy().trim_end()
}

// Returns what arrives on the connection in the next fifth of a second.
pub fn listen(connection: Str, after_sending: Str = "") -> Text {
  write_bytes(connection, after_sending, 200ms).bytes().utf8_lossy().trim_end()
}

pub fn sign_in(connection: Str, name: Str) {
  role = if name is "staff" | "bob" { "STAFF" } else { "SERVICE" }
  expect send(connection, "AUTH {role} {token_of(name)}") == "OK"
}

// Opens a new connection, since a fault may have ended the usual one.
pub fn send_afresh(name: Str, request: Str) -> Text {
  sign_in("{name}-again", name)
  reply = send("{name}-again", request)
  close("{name}-again")
  reply
}

fn sign_everyone_in(with_tokens: [Text] = services) {
  sign_in("staff", "staff")
  for service in with_tokens { sign_in(service, service) }
}

fn reconnect_everyone(with_tokens: [Text] = services) {
  for name in ["staff"] + with_tokens { close(name) }
  sign_everyone_in(with_tokens)
}

// ## Starting and stopping the server

fn tokens_for(names: [Text]) -> Text {
  "SERVICE_TOKENS=" + names.map(name => "{name}:{token_of(name)}").join(",")
}

// Starts the server, with a connection that's signed in for "staff", who is ann, and for each
// service.
pub fn with_server(scenario: fn()) {
  staff_tokens = "STAFF_TOKENS=ann:{token_of("staff")},bob:{token_of("bob")}"
  service_tokens = tokens_for(services)
  scenarios.run(
    main.main,
    settings: ["--listen", "127.0.0.1:8090", staff_tokens, service_tokens],
    () => {
      sign_everyone_in()
      scenario()
    },
  )
}

// The same, with the deluxe plan defined, and order 7 placed on it.
pub fn with_order(scenario: fn()) {
  with_server(() => {
    expect send("staff", deluxe) == "OK"
    expect send("staff", "ORDER 7 deluxe For Sam") == "OK"
    scenario()
  })
}

pub fn start_again(with_tokens: [Text] = services) {
  start([tokens_for(with_tokens)])
  reconnect_everyone(with_tokens)
}

pub type Ending = kill | power_loss | shutdown

pub fn stop_by(ending: Ending) {
  match ending {
    :kill => kill()
    :power_loss => power_loss()
    :shutdown => send_sigterm()
  }
}

// ## Time

pub fn server_time() -> Moment { Moment.from_ms(checkpoint().at) }

// After a long wait, everyone needs a new connection, since the server closes silent ones.
pub fn wait_until(time: Moment) {
  if time - server_time() > 4m {
    wait(time - server_time() - 1s)
    reconnect_everyone()
  }

  if time > server_time() { wait(time - server_time()) }
}

// These fall on both sides of the five minutes that a grace can last.
pub type Seconds = Int where 1 <= it <= 900
pub type Percent = Int where 0 <= it <= 100

// It begins when `after` percent of the time that was left to answer has gone.
pub data Outage { after: Percent, ending: Ending, lasts: Seconds }
pub type Outages = List<Outage> where it.size <= 3

// ## Workers

pub fn begin_waiting(connection: Str) { expect listen(connection, "NEXT 100\n") == "" }

pub fn expect_no_messages() {
  for service in services { expect send(service, "NEXT") == "NONE" }
}

// ## Order 7, which most scenes follow

pub fn place_order_of(steps: Str) {
  expect send("staff", "PLAN p {steps}") == "OK"
  expect send("staff", "ORDER 7 p For Sam") == "OK"
}

// Has the service take its next message, which has to be this one of order 7's.
pub fn receive(service: Str, message: Str) { expect send(service, "NEXT") == "{message} For Sam" }

pub fn confirm(service: Str, message: Str) {
  receive(service, message)
  expect send(service, "CONFIRM {message}") == "OK"
}

pub fn refuse(service: Str, message: Str) {
  receive(service, message)
  expect send(service, "REFUSE {message}") == "OK"
}

pub fn confirm_all_but_shipping() {
  confirm("printer", "DO 7 book 1")
  confirm("keys", "DO 7 code 1")
  confirm("engraver", "DO 7 engrave 1")
}

// Places the order with `ship` after the other steps, and confirms those. Then it fails, because
// the only attempt at shipping times out.
pub fn lose_the_parcel(
  other_steps: Str = "book by printer; code by keys",
  shipping_relies_on: Str = "book,code",
) {
  shipping = "ship by warehouse after {shipping_relies_on} irreversible timeout 2 attempts 1"
  place_order_of("{other_steps}; {shipping}")
  for step in other_steps.split(';') {
    [name, "by", service, ..] = step.words().list() else panic("that's how a step begins")
    confirm(service, "DO 7 {name} 1")
  }

  receive("warehouse", "DO 7 ship 1")
  wait(3s)
}

pub fn settle(step_verdict_and_reason: Str) -> Text {
  send("staff", "SETTLE 7 {step_verdict_and_reason}")
}

// The first line of order 7's status.
pub fn summary() -> Text { send("staff", "STATUS 7").cut('\n').0 }

// ## Data from earlier builds

// Saved by a build that didn't send undos back. On `code by keys timeout 1`, order a was confirmed
// and canceled, b was placed, and then a's first UNDO was handed out and timed out.
pub const data_before_places = embed "../../test/before-places/"

// Saved by a build that had no verdicts. Each order has one step, by keys. The first UNDO of `code`
// is awaited in order "out", was refused in "refused", and timed out in "silent". The DO of the
// irreversible `ship` timed out in "lost".
pub const data_before_verdicts = embed "../../test/before-verdicts/"

pub fn start_again_on(files: [(Str, [u8])]) {
  kill()
  for (name, contents) in files { scenarios.write_file("data/{name}", contents) }
  start_again()
}
