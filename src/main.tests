// These tests run the real main on a simulated network, disk and clock.
import server/scenarios { set_disk_fault, write_bytes }

with scenarios

const deluxe = "PLAN deluxe book by printer; code by keys; engrave by engraver after book; "
  + "ship by warehouse after engrave,code irreversible"

fn with_server(scenario: fn()) {
  scenarios.run(main, settings: ["--listen", "127.0.0.1:8090"], scenario)
}

// Sends a request on the named connection, which stays open. Returns the reply, which is empty if
// there wasn't one.
fn send(connection: Str, request: Str) -> Text {
  write_bytes(connection, "{request}\n", 10s).bytes().utf8_lossy().trim_end()
}

// ## Connections

test "a line that isn't a command closes the connection, and the lines after it aren't run" {
  with_server(() => {
    reply = write_bytes("staff", "HELLO\n{deluxe}\n", 1s)
    expect reply.bytes() == "ERR unknown_command\n" and reply.is_closed()
  })
}

test "a line that's too long closes the connection" {
  with_server(() => {
    reply = write_bytes("staff", "PLAN {"a".repeat(16_384)}\n", 1s)
    expect reply.bytes() == "ERR too_long\n" and reply.is_closed()
  })
}

// ## Plans

test "staff define a plan, and are told what's wrong with a bad one" {
  with_server(() => {
    expect send("staff", "PLAN deluxe ship by warehouse after book") == "ERR unknown_step"
    expect send("staff", deluxe) == "OK"
  })
}

test "a plan that can't be saved isn't acknowledged" {
  with_server(() => {
    set_disk_fault(:full)
    expect send("staff", deluxe) == "ERR try_later"
    set_disk_fault(:ok)
    expect send("staff", deluxe) == "OK"
  })
}
