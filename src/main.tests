// Starting the server, connecting and signing in. These run the real main on a simulated network,
// disk and clock, as do the tests in scenes/, which has a file for each other subject.
import json
import server/scenarios {
  checkpoint, close, count_writes_containing, kill, run_command, start, wait, write_bytes,
}
import ./scenes/helpers {
  confirm, deluxe, receive, send, send_afresh, sign_in, token_of, with_order, with_server,
}

with scenarios

// ## Starting

test "a second server on the same data exits with code 3, and the first carries on" {
  with_server(() => {
    expect send("staff", "PLAN p a by keys") == "OK"
    second = run_command("--listen 127.0.0.1:8091")
    expect second.exit_code == 3 and not (second.stdout + second.stderr).contains("listening")
    expect send("staff", "ORDER 1 p") == "OK"
  })
}

// ## Connections

test "a line can end in a carriage return too, and one that isn't UTF-8 is only rejected" {
  with_server(() => {
    for request in ["PLAN p a by keys\r", "ORDER 1 p For Sam\r"] {
      expect send("staff", request) == "OK"
    }

    reply = write_bytes("staff", concat(["ORDER 2 p ", [0xFF], "\n"]), 1s)
    expect reply.bytes() == "ERR malformed\n" and not reply.is_closed()
    expect send("staff", "STATUS 2") == "ERR unknown_order"
    expect write_bytes("keys", "NEXT\r\n", 1s).bytes() == "DO 1 a 1 For Sam\n"
  })
}

test "an empty line isn't a command, and nor is one in lower case" {
  (sender, line) = each(("keys", ""), ("staff", "status 1"))
  with_server(() => {
    for request in ["PLAN p a by keys", "ORDER 1 p For Sam"] {
      expect send("staff", request) == "OK"
    }

    reply = write_bytes(sender, "{line}\n", 1s)
    expect reply.bytes() == "ERR unknown_command\n" and reply.is_closed()
  })
}

test "a line that isn't a command closes the connection, and the lines after it aren't run" {
  with_server(() => {
    reply = write_bytes("staff", "HELLO\n{deluxe}\n", 1s)
    expect reply.bytes() == "ERR unknown_command\n" and reply.is_closed()
  })
}

test "a line that's too long closes the connection" {
  with_server(() => {
    reply = write_bytes("staff", "PLAN {"a".repeat(16_384)}\n", 1s)
    expect reply.bytes() == "ERR too_long\n" and reply.is_closed()
  })
}

test "a connection is closed after five minutes of silence" {
  with_server(() => {
    wait(290s)
    expect send("staff", "ORDERS running") == "OK 0"
    wait(20s)
    expect write_bytes("printer", "", 1s).is_closed()
    expect send("staff", "ORDERS running") == "OK 0"
  })
}

// ## Access

test "a client that doesn't begin with a token for its role is turned away" {
  first_line = each(
    deluxe[..],
    "AUTH STAFF",
    "AUTH STAFF guess",
    "AUTH STAFF staff-0123456789abcde",
    "AUTH STAFF staff-0123456789abcdef0",
    "AUTH STAFF STAFF-0123456789ABCDEF",
    "AUTH STAFF ann",
    "AUTH SERVICE printer",
    "AUTH STAFF printer-0123456789abcdef",
    "AUTH SERVICE staff-0123456789abcdef",
  )
  with_server(() => {
    reply = write_bytes("stranger", "{first_line}\n{deluxe}\n", 1s)
    expect reply.bytes() == "ERR denied\n" and reply.is_closed()
  })
}

test "a token is never logged, saved or sent back, even if it's used in the wrong place" {
  with_server(() => {
    since = checkpoint()
    sign_in("second", "printer")
    expect send("stranger", "AUTH STAFF {token_of("printer")}") == "ERR denied"
    expect send("second", "AUTH STAFF {token_of("staff")}") == "ERR unknown_command"
    for request in [deluxe[..], "ORDER 7 deluxe For Sam"] { expect send("staff", request) == "OK" }
    confirm("printer", "DO 7 book 1")

    secret = token_of("")
    expect not since.was_logged(secret) and not since.output().contains(secret)
    expect count_writes_containing(secret) == 0 and count_writes_containing("For Sam") > 0
  })
}

test "a service can't do what staff do" {
  with_order(() => {
    for request in [deluxe[..], "ORDER 8 deluxe", "CANCEL 7", "STATUS 7", "ORDERS running"] {
      expect send("printer", request) == "ERR denied"
    }
  })
}

test "only a step's own service takes or answers its messages" {
  with_order(() => {
    expect send("staff", "NEXT") == "ERR denied"
    receive("printer", "DO 7 book 1")
    for other in ["staff", "keys"] { expect send(other, "CONFIRM DO 7 book 1") == "ERR denied" }
    expect send("engraver", "NEXT") == "NONE"
  })
}

test "a service can have two tokens, and either answers a message that the other took" {
  with_server(() => {
    start(["SERVICE_TOKENS=keys:old-0123456789abcdef,keys:new-0123456789abcdef"])
    expect send("first", "AUTH SERVICE old-0123456789abcdef") == "OK"
    expect send("second", "AUTH SERVICE new-0123456789abcdef") == "OK"
    for request in ["PLAN p a by keys", "ORDER 1 p"] {
      expect send_afresh("staff", request) == "OK"
    }

    expect send("first", "NEXT") == "DO 1 a 1" and send("second", "NEXT") == "NONE"
    expect send("second", "CONFIRM DO 1 a 1") == "OK"
    expect send_afresh("staff", "STATUS 1") == "OK 1 completed\na keys done -"
  })
}

test "the server doesn't start if a service has a staff token, or a name that no plan could use" {
  tokens = each("printer:staff-0123456789abcdef", "print/er:printer-0123456789abcdef")
  with_server(() => {
    kill()
    since = checkpoint()
    start(["SERVICE_TOKENS={tokens}"])
    expect since.exit_codes() == [2]
  })
}

test "a token is the rest of the line, so it can have spaces in it" {
  with_server(() => {
    start([
      "SERVICE_TOKENS=printer:correct horse battery staple",
      "STAFF_TOKENS=ann:two  spaces in this token",
    ])
    for request in ["AUTH STAFF two  spaces in this token", "PLAN p b by printer", "ORDER 1 p"] {
      expect send("ann", request) == "OK"
    }

    expect send("worker", "AUTH SERVICE correct horse battery staple") == "OK"
    expect send("worker", "NEXT") == "DO 1 b 1"
    expect send("other", "AUTH SERVICE correct horse battery staple ") == "OK"

    for line in [
      "AUTH SERVICE correct"[..],
      "AUTH SERVICE correct horse battery staple too",
      "AUTH STAFF correct horse battery staple",
      "AUTH STAFF two spaces in this token",
    ] {
      expect send("stranger", line) == "ERR denied"
      close("stranger")
    }
  })
}

test "the server doesn't start with a token that's too long to be sent" {
  with_server(() => {
    kill()
    since = checkpoint()
    start(["SERVICE_TOKENS=printer:{"t".repeat(16_380)}"])
    expect since.exit_codes() == [2]
    expect since.was_logged("SERVICE_TOKENS") and not since.was_logged("tttttttt")
  })
}

// A piece of a token. `fits_a_list` says whether it can be written in `name:token` form.
table Piece       | text: Str | is_allowed: Bool | fits_a_list: Bool {
  word            | "STAFF"   | true             | true
  space           | " "       | true             | true
  colon           | ":"       | true             | true
  backslash       | "\\"      | true             | true
  accent          | "é"       | true             | true
  wide_space      | "\u{a0}"  | true             | true
  comma           | ","       | true             | false
  quote           | "\""      | true             | false
  tab             | "\t"      | false            | true
  line_feed       | "\n"      | false            | true
  carriage_return | "\r"      | false            | true
}

// How far past the longest line that can be sent a token's AUTH is made to run.
type Excess = Int where -2 <= it <= 2

test "every token that the server starts with signs in, and only one that couldn't is refused" (
  pieces: List<Piece>,
  excess: Excess?,
  is_staff: Bool,
  prefers_json: Bool,
) {
  (role, setting) = if is_staff { ("STAFF", "STAFF_TOKENS") } else { ("SERVICE", "SERVICE_TOKENS") }
  ending = pieces.first_items(4)
  var token: Text = "secret-0123456789" + ending.map(piece => piece.text).join("")
  if excess is some(bytes) {
    token = "t".repeat(16_384 + bytes - "AUTH {role} {token}".size) + token
  }

  other = token_of("other")
  value = if prefers_json or not ending.all(piece => piece.fits_a_list) {
    json.encode(Map.of_pairs([(other, "other"), (token, "printer")]))
  } else {
    "other:{other},printer:{token}"
  }

  can_be_sent = ending.all(piece => piece.is_allowed)
    and token == token.trim()
    and "AUTH {role} {token}".size <= 16_384

  with_server(() => {
    kill()
    since = checkpoint()
    start(["{setting}={value}"])
    if can_be_sent or since.exit_codes().is_empty() {
      expect send("new", "AUTH {role} {token}") == "OK"
    } else {
      expect since.exit_codes() == [2] and since.was_logged(setting)
    }

    expect not since.was_logged("secret-")
  })
}

test "the words of an AUTH can have any white space around them" {
  gap = each("  ", "\t", " \r\u{c}")
  with_server(() => {
    expect send("new", "{gap}AUTH{gap}SERVICE{gap}{token_of("keys")}{gap}") == "OK"
  })
}
