// Orders that fail or are canceled, and what staff are told of them.
import tasks
import server/scenarios { wait }
import ./helpers {
  confirm, confirm_all_but_shipping, expect_no_messages, lose_the_parcel, place_order_of, receive,
  refuse, send, summary, with_order, with_server,
}

with scenarios

// ## Undoing steps

test "after a refusal, each step is undone once the steps that relied on it are" {
  with_order(() => {
    confirm_all_but_shipping()
    refuse("warehouse", "DO 7 ship 1")
    receive("engraver", "UNDO 7 engrave 1")
    confirm("keys", "UNDO 7 code 1")
    expect_no_messages()

    expect send("engraver", "CONFIRM UNDO 7 engrave 1") == "OK"
    expect summary() == "OK 4 unwinding refused:ship undone=2 left=1 kept=0"
    confirm("printer", "UNDO 7 book 1")
    expect summary() == "OK 4 unwound refused:ship undone=3 left=0 kept=0"
    expect_no_messages()
  })
}

test "a step that's out when the order fails is only undone after its answer, and if it needs it" {
  was_done = each(true, false)
  with_order(() => {
    receive("printer", "DO 7 book 1")
    refuse("keys", "DO 7 code 1")
    expect_no_messages()
    expect summary() == "OK 4 unwinding refused:code undone=0 left=1 kept=0"

    expect send("printer", "{if was_done { "CONFIRM" } else { "REFUSE" }} DO 7 book 1") == "OK"
    if was_done { confirm("printer", "UNDO 7 book 1") }
    expect_no_messages()
    expect summary()
      == "OK 4 unwound refused:code undone={if was_done { 1 } else { 0 }} left=0 kept=0"
  })
}

test "an undo that's refused is offered again after a pause, and holds up the steps that it relied on" {
  with_order(() => {
    confirm("printer", "DO 7 book 1")
    confirm("engraver", "DO 7 engrave 1")
    refuse("keys", "DO 7 code 1")
    refuse("engraver", "UNDO 7 engrave 1")
    expect_no_messages()

    wait(61s)
    expect send("printer", "NEXT") == "NONE"
    confirm("engraver", "UNDO 7 engrave 2")
    receive("printer", "UNDO 7 book 1")
  })
}

test "an answer can't be taken back" {
  with_order(() => {
    confirm("printer", "DO 7 book 1")
    expect send("printer", "REFUSE DO 7 book 1") == "ERR already_answered"
    refuse("keys", "DO 7 code 1")
    expect send("keys", "CONFIRM DO 7 code 1") == "ERR already_answered"

    expect send("printer", "CONFIRM UNDO 7 book 1") == "ERR not_sent"
    confirm("printer", "UNDO 7 book 1")
    expect send("printer", "CONFIRM UNDO 7 book 1") == "OK"
    expect send("printer", "REFUSE UNDO 7 book 1") == "ERR already_answered"
  })
}

// ## Unknown outcomes

test "a step that's never answered is tried three times, and then undone as possibly done" {
  with_order(() => {
    for attempt in 1..=3 {
      receive("printer", "DO 7 book {attempt}")
      wait(55s)
      expect send("printer", "NEXT") == "NONE"
      expect summary() == "OK 4 running"
      wait(6s)
    }

    expect send("staff", "STATUS 7").contains("book printer unknown")
    confirm("printer", "UNDO 7 book 1")
    expect summary() == "OK 4 unwound unanswered:book undone=1 left=0 kept=0"
  })
}

test "a refusal doesn't clear an earlier attempt that got no answer" {
  with_order(() => {
    receive("printer", "DO 7 book 1")
    wait(61s)
    refuse("printer", "DO 7 book 2")
    receive("printer", "UNDO 7 book 1")
    expect send("printer", "REFUSE DO 7 book 1") == "ERR too_late"
    expect summary() == "OK 4 unwinding refused:book undone=0 left=1 kept=0"
  })
}

test "a refusal doesn't fail the order if a later attempt is out, or another was confirmed" {
  (first, second) = each(("REFUSE", "CONFIRM"), ("CONFIRM", "REFUSE"))
  with_order(() => {
    receive("printer", "DO 7 book 1")
    wait(61s)
    receive("printer", "DO 7 book 2")
    for answer in ["{first} DO 7 book 1", "{second} DO 7 book 2"] {
      expect send("printer", answer) == "OK"
      expect summary() == "OK 4 running" and send("printer", "NEXT") == "NONE"
    }

    receive("engraver", "DO 7 engrave 1")
  })
}

test "a late confirmation counts, but an undo still waits for the attempt that's out" {
  with_order(() => {
    receive("printer", "DO 7 book 1")
    wait(61s)
    receive("printer", "DO 7 book 2")
    expect send("printer", "CONFIRM DO 7 book 1") == "OK"
    confirm("engraver", "DO 7 engrave 1")

    expect send("staff", "CANCEL 7") == "OK"
    confirm("engraver", "UNDO 7 engrave 1")
    expect_no_messages()
    wait(61s)
    receive("printer", "UNDO 7 book 1")
  })
}

test "an undo that gets no answer is offered again, past the step's limit on attempts" {
  with_server(() => {
    place_order_of("code by keys timeout 5 attempts 1")
    for message in ["DO 7 code 1", "UNDO 7 code 1", "UNDO 7 code 2", "UNDO 7 code 3"] {
      receive("keys", message)
      wait(6s)
    }

    expect send("keys", "CONFIRM UNDO 7 code 1") == "OK"
    expect summary() == "OK 1 unwound unanswered:code undone=1 left=0 kept=0"
  })
}

test "when a confirmation races with the last deadline, the step is done either way" {
  with_server(() => {
    place_order_of("code by keys timeout 2 attempts 1")
    receive("keys", "DO 7 code 1")
    wait(each(1_800ms, 1_900ms, 2_000ms))
    expect simulate(only: [], () => send("keys", "CONFIRM DO 7 code 1")) == "OK"
    wait(5s)
    outcome = (send("staff", "STATUS 7"), send("keys", "NEXT"))
    expect outcome == ("OK 1 completed\ncode keys done -", "NONE")
      or outcome
        == (
          "OK 1 unwinding unanswered:code undone=0 left=1 kept=0\ncode keys done to_undo",
          "UNDO 7 code 1 For Sam",
        )
  })
}

// ## Canceling

test "an order that's canceled before it begins has nothing to undo, and a retry doesn't revive it" {
  with_order(() => {
    expect send("staff", "CANCEL 8") == "ERR unknown_order"
    for _ in 0..2 { expect send("staff", "CANCEL 7") == "OK" }
    expect send("staff", "ORDER 7 deluxe For Sam") == "OK"
    expect summary() == "OK 4 unwound canceled undone=0 left=0 kept=0"
    expect_no_messages()
  })
}

test "an order can be canceled while its irreversible step is only on offer" {
  with_order(() => {
    confirm_all_but_shipping()
    expect send("staff", "CANCEL 7") == "OK"
    expect send("warehouse", "NEXT") == "NONE"
    receive("engraver", "UNDO 7 engrave 1")
  })
}

test "once an irreversible step is handed out, cancellation is refused, whatever the answer" {
  answer = each("CONFIRM", "REFUSE")
  with_order(() => {
    confirm_all_but_shipping()
    receive("warehouse", "DO 7 ship 1")
    expect send("staff", "CANCEL 7") == "ERR irreversible"
    expect_no_messages()

    expect send("warehouse", "{answer} DO 7 ship 1") == "OK"
    expect send("staff", "CANCEL 7") == "ERR irreversible"
  })
}

test "a completed order can be canceled if all of it can be undone" {
  with_server(() => {
    place_order_of("code by keys")
    confirm("keys", "DO 7 code 1")
    expect summary() == "OK 1 completed"
    expect send("staff", "CANCEL 7") == "OK"
    receive("keys", "UNDO 7 code 1")
  })
}

test "when a cancellation races with shipping, exactly one of them wins" {
  with_order(() => {
    confirm_all_but_shipping()
    replies = simulate(only: [], () => {
      tasks.all(() => send("staff", "CANCEL 7"), () => send("warehouse", "NEXT"))
    })

    expect replies == ("OK", "NONE") or replies == ("ERR irreversible", "DO 7 ship 1 For Sam")
  })
}

// ## Reports

test "the report shows how far each step has unwound, and what holds it up" {
  with_order(() => {
    confirm_all_but_shipping()
    receive("warehouse", "DO 7 ship 1")
    expect send("warehouse", "REFUSE DO 7 ship 1 no such street") == "OK"
    receive("keys", "UNDO 7 code 1")
    receive("engraver", "UNDO 7 engrave 1")
    expect send("engraver", "REFUSE UNDO 7 engrave 1 the laser is down") == "OK"
    expect send("staff", "STATUS 7") == """
      OK 4 unwinding refused:ship undone=0 left=3 kept=0
      book printer done to_undo
      code keys done undo_sent
      engrave engraver done undo_refused the laser is down
      ship warehouse refused - no such street
      """
  })
}

test "an answer that has no note leaves the step's latest note for staff" {
  with_order(() => {
    receive("printer", "DO 7 book 1")
    expect send("printer", "CONFIRM DO 7 book 1 copy 17 of 500") == "OK"
    expect send("staff", "CANCEL 7") == "OK"
    refuse("printer", "UNDO 7 book 1")
    expect send("staff", "STATUS 7").lines()[1] == "book printer done undo_refused copy 17 of 500"
  })
}

test "a note outlasts the confirmation of a second attempt that has none" {
  with_order(() => {
    receive("printer", "DO 7 book 1")
    wait(61s)
    receive("printer", "DO 7 book 2")
    expect send("printer", "CONFIRM DO 7 book 1 copy 17 of 500") == "OK"
    expect send("printer", "CONFIRM DO 7 book 2") == "OK"
    expect send("staff", "STATUS 7").lines()[1] == "book printer done - copy 17 of 500"
  })
}

// Leaves order 7 as far unwound as it can be, while nobody knows whether it was shipped.
fn lose_the_parcel_and_undo_the_code() {
  lose_the_parcel(
    other_steps: "book by printer; code by keys; engrave by engraver after book",
    shipping_relies_on: "engrave",
  )
  expect summary() == "OK 4 unwinding unanswered:ship undone=0 left=1 kept=3"
  confirm("keys", "UNDO 7 code 1")
}

test "an irreversible step that may have happened is kept, with all that it relied on" {
  with_server(() => {
    lose_the_parcel_and_undo_the_code()
    expect_no_messages()
    expect send("staff", "STATUS 7") == """
      OK 4 partly_unwound unanswered:ship undone=1 left=0 kept=3
      book printer done kept
      code keys done undone
      engrave engraver done kept
      ship warehouse unknown kept
      """
  })
}

test "unwinding goes on if an irreversible step turns out not to have happened" {
  with_server(() => {
    lose_the_parcel_and_undo_the_code()
    expect send("warehouse", "REFUSE DO 7 ship 1") == "OK"
    confirm("engraver", "UNDO 7 engrave 1")
    confirm("printer", "UNDO 7 book 1")
    expect summary() == "OK 4 unwound unanswered:ship undone=3 left=0 kept=0"
  })
}

test "staff can find the orders that are in a phase" {
  with_server(() => {
    lose_the_parcel_and_undo_the_code()
    for id in ["c", "a", "b"] { expect send("staff", "ORDER {id} p") == "OK" }
    expect send("staff", "ORDERS partly_unwound") == "OK 1\n7"
    expect send("staff", "ORDERS running") == "OK 3\na\nb\nc"
    expect send("staff", "ORDERS running a") == "OK 2\nb\nc"
    expect send("staff", "ORDERS unwinding") == "OK 0"
    expect send("staff", "ORDERS lost") == "ERR malformed"
  })
}

test "a list is in the order of its ids' bytes, and can begin after an id that no order has" {
  with_server(() => {
    expect send("staff", "PLAN p a by keys") == "OK"
    for id in ["9", "b", "10", "B"] { expect send("staff", "ORDER {id} p") == "OK" }
    expect send("staff", "ORDERS running") == "OK 4\n10\n9\nB\nb"
    expect send("staff", "ORDERS running 5") == "OK 3\n9\nB\nb"
    for request in ["ORDERS running 9 b", "ORDERS"] {
      expect send("staff", request) == "ERR malformed"
    }
  })
}
