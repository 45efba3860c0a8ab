// Orders that are stuck, and the verdicts that staff settle them with.
import tasks
import server/scenarios { kill, power_loss, set_disk_fault, start, wait }
import ./helpers {
  begin_waiting, confirm, data_before_verdicts, expect_no_messages, listen, lose_the_parcel,
  place_order_of, receive, refuse, send, send_afresh, settle, sign_in, start_again, start_again_on,
  summary, token_of, with_order, with_server,
}

with scenarios

// ## Stuck orders

// Keys refuses to undo the code of a canceled order, which holds up the book.
fn redeem_the_code() {
  place_order_of("book by printer; code by keys after book timeout 2")
  confirm("printer", "DO 7 book 1")
  confirm("keys", "DO 7 code 1")
  expect send("staff", "CANCEL 7") == "OK"
  receive("keys", "UNDO 7 code 1")
  expect send("staff", "ORDERS stuck") == "OK 0"
  expect send("keys", "REFUSE UNDO 7 code 1 redeemed") == "OK"
}

test "an order is stuck from when an undo is refused until one is confirmed" {
  with_server(() => {
    redeem_the_code()
    for list in ["stuck", "unwinding", "stuck 6"] {
      expect send("staff", "ORDERS {list}") == "OK 1\n7"
    }

    expect send("staff", "ORDERS stuck 7") == "OK 0"
    expect send("keys", "ORDERS stuck") == "ERR denied"

    wait(3s)
    receive("keys", "UNDO 7 code 2")
    expect send("staff", "ORDERS stuck") == "OK 1\n7"
    expect send("keys", "CONFIRM UNDO 7 code 2") == "OK"
    expect send("staff", "ORDERS stuck") == "OK 0"
  })
}

test "an order is stuck while nobody knows what became of its irreversible step" {
  answer = each("CONFIRM", "REFUSE")
  with_server(() => {
    lose_the_parcel()
    expect send("staff", "ORDERS stuck") == "OK 1\n7"
    expect send("warehouse", "{answer} DO 7 ship 1") == "OK"
    expect send("staff", "ORDERS stuck") == "OK 0"
  })
}

test "an order isn't stuck while it's running, or while its irreversible step is still out" {
  with_server(() => {
    place_order_of("code by keys; ship by warehouse irreversible timeout 2")
    receive("warehouse", "DO 7 ship 1")
    wait(3s)
    expect send("staff", "ORDERS stuck") == "OK 0"
    receive("warehouse", "DO 7 ship 2")
    refuse("keys", "DO 7 code 1")
    expect send("staff", "ORDERS stuck") == "OK 0"
    wait(3s)
    expect send("staff", "ORDERS stuck") == "OK 1\n7"
  })
}

test "staff can deal with the stuck orders in an earlier build's data" {
  with_server(() => {
    start_again_on(data_before_verdicts)
    expect send("staff", "ORDERS stuck") == "OK 3\nlost\nrefused\nsilent"
    expect send("staff", "VERDICTS lost") == "OK 0"
    expect send("staff", "SETTLE lost ship done phoned") == "OK"
    expect send("staff", "SETTLE silent code undone revoked") == "OK"
    expect send("staff", "SETTLE refused code kept goodwill") == "OK"

    kill()
    start_again()
    expect send("staff", "ORDERS stuck") == "OK 0"
    expect send("staff", "VERDICTS refused") == "OK 1\ncode kept ann goodwill"
  })
}

// ## Verdicts

test "a verdict has to come from staff, and be about a step that was handed out" {
  with_server(() => {
    place_order_of("code by keys")
    expect settle("code done x") == "ERR cannot_settle"
    expect settle("code done") == "ERR malformed" and settle("code skipped x") == "ERR malformed"
    expect settle("code done {"x".repeat(257)}") == "ERR malformed"
    expect send("staff", "SETTLE 8 code done x") == "ERR unknown_order"
    expect send("staff", "VERDICTS 8") == "ERR unknown_order"
    expect settle("book done x") == "ERR unknown_step"
    for request in ["SETTLE 7 code done x", "VERDICTS 7", "ORDERS stuck"] {
      expect send("keys", request) == "ERR denied"
    }

    expect send("staff", "VERDICTS 7") == "OK 0"
  })
}

test "an order goes on from a step that's settled as done, whatever its service answers later" {
  times_out = each(true, false)
  with_server(() => {
    place_order_of("ship by warehouse irreversible timeout 2 attempts 1; code by keys after ship")
    receive("warehouse", "DO 7 ship 1")
    begin_waiting("keys")
    expect settle("ship done phoned") == "OK"
    expect listen("keys") == "DO 7 code 1 For Sam"

    if times_out { wait(3s) }
    expect send("staff", "STATUS 7") == "OK 2 running\nship warehouse done -\ncode keys sent -"
    expect send("warehouse", "REFUSE DO 7 ship 1") == "OK"
    expect send("keys", "CONFIRM DO 7 code 1") == "OK"
    expect send("staff", "STATUS 7") == "OK 2 completed\nship warehouse done -\ncode keys done -"

    expect send_afresh("bob", "SETTLE 7 ship done again") == "OK"
    expect settle("code done x") == "ERR cannot_settle"
    expect send("staff", "VERDICTS 7") == "OK 1\nship done ann phoned"
  })
}

test "the undo of a step that's settled as done still waits for the DO that's out" {
  with_server(() => {
    place_order_of("code by keys timeout 2")
    receive("keys", "DO 7 code 1")
    expect settle("code done phoned") == "OK" and summary() == "OK 1 completed"
    expect send("staff", "CANCEL 7") == "OK"
    expect_no_messages()

    wait(3s)
    receive("keys", "UNDO 7 code 1")
    expect settle("code done phoned") == "OK"
    expect send("keys", "CONFIRM UNDO 7 code 1") == "OK"
    expect settle("code done phoned") == "ERR cannot_settle"
  })
}

test "the unwinding goes on from a step that's settled as undone" {
  with_server(() => {
    redeem_the_code()
    expect settle("book undone pulped") == "ERR relied_on"
    begin_waiting("printer")
    expect settle("code undone revoked by hand") == "OK"
    expect listen("printer") == "UNDO 7 book 1 For Sam"
    expect send("staff", "STATUS 7") == """
      OK 2 unwinding canceled undone=1 left=1 kept=0
      book printer done undo_sent
      code keys done undone redeemed
      """
    expect send("keys", "REFUSE UNDO 7 code 1") == "ERR already_answered"

    kill()
    start_again()
    expect send("staff", "VERDICTS 7") == "OK 1\ncode undone ann revoked by hand"
  })
}

test "an irreversible step can be settled as done, and later as undone" {
  with_server(() => {
    lose_the_parcel()
    expect settle("ship done tracking 99") == "OK"
    expect send("staff", "STATUS 7") == """
      OK 3 partly_unwound unanswered:ship undone=0 left=0 kept=3
      book printer done kept
      code keys done kept
      ship warehouse done kept
      """
    expect send("staff", "ORDERS stuck") == "OK 0"

    expect settle("ship undone came back") == "OK"
    confirm("printer", "UNDO 7 book 1")
    confirm("keys", "UNDO 7 code 1")
    expect summary() == "OK 3 unwound unanswered:ship undone=3 left=0 kept=0"
  })
}

test "a step that's never answered can't be written off while its DO is still out" {
  with_server(() => {
    place_order_of("book by printer timeout 2")
    receive("printer", "DO 7 book 1")
    expect settle("book undone x") == "ERR cannot_settle"
    expect send("staff", "CANCEL 7") == "OK"
    for verdict in ["undone", "kept"] { expect settle("book {verdict} x") == "ERR still_out" }

    wait(3s)
    receive("printer", "UNDO 7 book 1")
    expect settle("book done x") == "ERR cannot_settle"
    expect send("staff", "ORDERS stuck") == "OK 0"
    wait(3s)
    expect send("staff", "ORDERS stuck") == "OK 1\n7"

    expect settle("book undone x") == "OK"
    expect send("staff", "STATUS 7")
      == "OK 1 unwound canceled undone=1 left=0 kept=0\nbook printer unknown undone"
    expect_no_messages()
  })
}

test "a step that's settled as kept gets no more undos, but a late confirmation of one counts" {
  with_server(() => {
    redeem_the_code()
    expect settle("code kept customer has it") == "OK"
    expect send("staff", "STATUS 7") == """
      OK 2 partly_unwound canceled undone=0 left=0 kept=2
      book printer done kept
      code keys done kept redeemed
      """
    expect send("staff", "ORDERS stuck") == "OK 0" and send("staff", "CANCEL 7") == "OK"
    wait(3s)
    expect_no_messages()
    expect send_afresh("bob", "SETTLE 7 code kept again") == "OK"

    expect send("keys", "CONFIRM UNDO 7 code 1") == "OK"
    receive("printer", "UNDO 7 book 1")
    expect settle("code kept again") == "ERR cannot_settle"
    expect send("staff", "VERDICTS 7") == "OK 1\ncode kept ann customer has it"
  })
}

test "a kept step that turns out never to have happened no longer keeps anything" {
  with_order(() => {
    confirm("printer", "DO 7 book 1")
    receive("engraver", "DO 7 engrave 1")
    expect send("staff", "CANCEL 7") == "OK"
    wait(61s)
    expect settle("engrave kept x") == "OK"
    expect_no_messages()

    expect send("engraver", "REFUSE DO 7 engrave 1") == "OK"
    confirm("printer", "UNDO 7 book 1")
    expect summary() == "OK 4 unwound canceled undone=1 left=0 kept=0"
    expect settle("engrave kept x") == "OK" and settle("engrave done x") == "ERR cannot_settle"
  })
}

test "a step that staff have kept stays when the irreversible step that relied on it is undone" {
  with_server(() => {
    lose_the_parcel()
    expect settle("code kept goodwill") == "OK"
    expect send_afresh("bob", "SETTLE 7 ship undone never left") == "OK"
    expect send("staff", "STATUS 7") == """
      OK 3 unwinding unanswered:ship undone=1 left=1 kept=1
      book printer done to_undo
      code keys done kept
      ship warehouse unknown undone
      """
    expect send("warehouse", "NEXT") == "NONE"
    expect send("warehouse", "CONFIRM DO 7 ship 1") == "ERR too_late"
    expect send("warehouse", "CONFIRM UNDO 7 ship 1") == "ERR not_sent"
    expect send("staff", "CANCEL 7") == "ERR irreversible"
    expect send("staff", "VERDICTS 7") == "OK 2\ncode kept ann goodwill\nship undone bob never left"
  })
}

test "keeping a step keeps all that it relies on, and not the steps that relied on it" {
  with_server(() => {
    place_order_of("a by keys; b by keys after a; c by keys after b")
    for step in ["a", "b", "c"] { confirm("keys", "DO 7 {step} 1") }
    expect send("staff", "CANCEL 7") == "OK"
    expect settle("b kept x") == "OK"
    confirm("keys", "UNDO 7 c 1")
    expect_no_messages()
    expect send("staff", "STATUS 7") == """
      OK 3 partly_unwound canceled undone=1 left=0 kept=2
      a keys done kept
      b keys done kept
      c keys done undone
      """

    expect settle("a undone x") == "ERR relied_on" and settle("c undone x") == "ERR cannot_settle"
    for _ in 0..2 { expect settle("b undone y") == "OK" }
    receive("keys", "UNDO 7 a 1")
    expect send("staff", "VERDICTS 7") == "OK 2\nb kept ann x\nb undone ann y"
  })
}

test "a DO that has a grace is still out" {
  with_server(() => {
    place_order_of("code by keys timeout 3")
    receive("keys", "DO 7 code 1")
    expect send("staff", "CANCEL 7") == "OK"
    kill()
    wait(4s)
    start_again()
    expect settle("code undone x") == "ERR still_out"
    wait(4s)
    expect settle("code undone x") == "OK"
  })
}

test "when two of the staff give a verdict as a worker calls in, one is recorded and the undos end" {
  verdict = each("undone", "kept")
  with_server(() => {
    redeem_the_code()
    wait(3s)
    sign_in("bob", "bob")
    requests: List<(Text, Text)> = [
      ("staff", "SETTLE 7 code {verdict} says ann"),
      ("bob", "SETTLE 7 code {verdict} says bob"),
      ("keys", "NEXT"),
    ]
    replies = simulate(only: [], () => tasks.map(requests, ((name, line)) => send(name, line)))
    expect replies == ["OK", "OK", "NONE"] or replies == ["OK", "OK", "UNDO 7 code 2 For Sam"]

    record = send("staff", "VERDICTS 7")
    expect ["ann", "bob"].any(name => record == "OK 1\ncode {verdict} {name} says {name}")
    wait(3s)
    expect send("keys", "NEXT") == "NONE"
  })
}

test "when a verdict of done races with a refusal, exactly one of them wins" {
  with_server(() => {
    place_order_of("code by keys")
    receive("keys", "DO 7 code 1")
    (settled, refused) = simulate(only: [], () => {
      tasks.all(() => settle("code done phoned"), () => send("keys", "REFUSE DO 7 code 1"))
    })

    outcome = (settled, refused, summary())
    expect outcome == ("OK", "OK", "OK 1 completed")
      or outcome == ("ERR cannot_settle", "OK", "OK 1 unwound refused:code undone=0 left=0 kept=0")
  })
}

test "whatever fails, a verdict is saved along with its effect, and sending it again adds no other" {
  with_server(() => {
    redeem_the_code()
    reply = simulate(() => settle("code undone revoked"))
    power_loss()
    start([])
    if reply != "OK" {
      expect send_afresh("staff", "SETTLE 7 code undone revoked") == "OK"
    }

    expect send_afresh("staff", "VERDICTS 7") == "OK 1\ncode undone ann revoked"
    expect send_afresh("printer", "NEXT") == "UNDO 7 book 1 For Sam"
  })
}

test "a verdict that can't be saved changes nothing" {
  with_server(() => {
    lose_the_parcel()
    expect settle("code kept goodwill") == "OK"
    set_disk_fault(:full)
    expect settle("ship undone never left") == "ERR try_later"
    expect send("staff", "VERDICTS 7") == "OK 1\ncode kept ann goodwill"
    expect send("staff", "ORDERS stuck") == "OK 1\n7"

    set_disk_fault(:ok)
    expect settle("ship undone never left") == "OK"
  })
}

test "a staff token can have any name, which is shown as one word" {
  (name, shown) = each(
    ("zoë@example.com", "zoë@example.com"),
    ("Ann Lee", "Ann%20Lee"),
    ("Ann%20Lee", "Ann%2520Lee"),
    ("a\u{202e}b", "a%E2%80%AEb"),
  )
  with_order(() => {
    receive("keys", "DO 7 code 1")
    kill()
    start(["STAFF_TOKENS={name}:{token_of("staff")}"])
    expect send_afresh("staff", "SETTLE 7 code done 100% sure") == "OK"
    expect send_afresh("staff", "VERDICTS 7") == "OK 1\ncode done {shown} 100% sure"
  })
}
