// Steps that their services defer, and the pauses that follow.
import tasks
import server/scenarios { kill, move_clock, power_loss, start, wait }
import ./helpers {
  begin_waiting, confirm, data_before_places, expect_no_messages, listen, Outages, place_order_of,
  receive, refuse, Seconds, send, send_afresh, server_time, settle, sign_in, start_again,
  start_again_on, stop_by, summary, wait_until, with_server,
}

with scenarios

// The book is confirmed, and the engraver has taken its DO.
fn begin_engraving(options: Str = "") {
  place_order_of("book by printer; engrave by engraver after book {options}")
  confirm("printer", "DO 7 book 1")
  receive("engraver", "DO 7 engrave 1")
}

fn defer(attempt_seconds_and_note: Str) -> Text {
  send("engraver", "DEFER DO 7 engrave {attempt_seconds_and_note}")
}

test "a deferred step is offered as its next attempt once its pause has ended" {
  with_server(() => {
    begin_engraving()
    deferred_at = server_time()
    expect defer("1 2 laser is down") == "OK" and send("engraver", "NEXT") == "NONE"
    expect send("staff", "STATUS 7")
      == "OK 2 running\nbook printer done -\nengrave engraver deferred - laser is down"

    expect listen("engraver", "NEXT 30\n") == ""
    wait_until(deferred_at + 1_700ms)
    expect listen("engraver") == ""
    wait_until(deferred_at + 2s)
    expect listen("engraver") == "DO 7 engrave 2 For Sam"
    expect send("engraver", "CONFIRM DO 7 engrave 2") == "OK"
    expect send("staff", "STATUS 7")
      == "OK 2 completed\nbook printer done -\nengrave engraver done - laser is down"
  })
}

test "workers that wait get their messages as the pauses end, whenever they called in" {
  head_start = each(0ms, 300ms, 600ms)
  with_server(() => {
    place_order_of("engrave by engraver; code by keys")
    receive("engraver", "DO 7 engrave 1")
    receive("keys", "DO 7 code 1")
    for service in ["engraver", "keys"] {
      sign_in("other-{service}", service)
      begin_waiting("other-{service}")
    }

    wait(head_start)
    deferred_at = server_time()
    expect defer("1 1") == "OK" and send("keys", "DEFER DO 7 code 1 2") == "OK"
    wait_until(deferred_at + 1s)
    expect listen("other-engraver") == "DO 7 engrave 2 For Sam" and listen("other-keys") == ""
    wait_until(deferred_at + 2s)
    expect listen("other-keys") == "DO 7 code 2 For Sam"
  })
}

test "a deferred step gets no undo, and those that it relied on don't wait for its pause" {
  with_server(() => {
    begin_engraving()
    expect defer("1 600") == "OK" and send("staff", "CANCEL 7") == "OK"
    confirm("printer", "UNDO 7 book 1")
    expect_no_messages()
    expect send("staff", "STATUS 7") == """
      OK 2 unwound canceled undone=1 left=0 kept=0
      book printer done undone
      engrave engraver deferred -
      """
  })
}

test "a deferral starts no pause if the order has stopped, and the unwinding goes on at once" {
  with_server(() => {
    begin_engraving()
    expect send("staff", "CANCEL 7") == "OK"
    begin_waiting("printer")
    expect defer("1 2") == "OK"
    expect listen("printer") == "UNDO 7 book 1 For Sam"
    wait(3s)
    expect_no_messages()
  })
}

test "a deferral is final, and the last attempt can't have one" {
  with_server(() => {
    place_order_of("engrave by engraver attempts 2")
    receive("engraver", "DO 7 engrave 1")
    expect defer("1 2") == "OK" and defer("1 600 again") == "OK"
    for word in ["CONFIRM", "REFUSE"] {
      expect send("engraver", "{word} DO 7 engrave 1") == "ERR already_answered"
    }

    wait(3s)
    receive("engraver", "DO 7 engrave 2")
    expect defer("2 2 still down") == "ERR last_attempt"
    expect send("staff", "STATUS 7") == "OK 1 running\nengrave engraver sent -"
    expect send("engraver", "REFUSE DO 7 engrave 2") == "OK"
    expect send("staff", "STATUS 7")
      == "OK 1 unwound refused:engrave undone=0 left=0 kept=0\nengrave engraver refused -"
  })
}

test "pauses outlast a restart, and a step comes back in its order's place in line" {
  with_server(() => {
    expect send("staff", "PLAN p engrave by engraver") == "OK"
    for id in 1..=3 { expect send("staff", "ORDER {id} p") == "OK" }
    for id in 1..=2 { expect send("engraver", "NEXT") == "DO {id} engrave 1" }
    expect send("engraver", "DEFER DO 1 engrave 1 600") == "OK"
    expect send("engraver", "DEFER DO 2 engrave 1 2") == "OK"
    kill()
    start_again()
    wait(3s)
    replies = List.filled_by(3, _ => send("engraver", "NEXT"))
    expect replies == ["DO 2 engrave 2", "DO 3 engrave 1", "NONE"]
  })
}

test "a late deferral takes the step off offer, and shows that it wasn't done" {
  with_server(() => {
    place_order_of("engrave by engraver timeout 2")
    receive("engraver", "DO 7 engrave 1")
    wait(3s)
    expect defer("1 600") == "OK"
    wait(3s)
    expect_no_messages()
    expect send("staff", "STATUS 7") == "OK 1 running\nengrave engraver deferred -"
    expect settle("engrave done x") == "ERR cannot_settle"
  })
}

test "a deferral has to be well formed, and be for an unanswered DO of its sender's" {
  with_server(() => {
    begin_engraving()
    for rest in ["1", "1 0", "1 86401"] { expect defer(rest) == "ERR malformed" }
    expect send("engraver", "DEFER UNDO 7 engrave 1 5") == "ERR malformed"
    expect defer("2 5") == "ERR not_sent"
    for other in ["printer", "staff"] {
      expect send(other, "DEFER DO 7 engrave 1 5") == "ERR denied"
    }

    expect send("printer", "DEFER DO 7 book 1 5") == "ERR already_answered"
    expect defer("1 86400") == "OK"
  })
}

test "a deferral gets a refusal's errors ahead of last_attempt, which a stopped order gets too" {
  with_server(() => {
    begin_engraving("attempts 1")
    expect send("engraver", "DEFER DO 8 engrave 1 5") == "ERR unknown_order"
    expect send("engraver", "DEFER DO 7 poster 1 5") == "ERR unknown_step"
    expect send("staff", "CANCEL 7") == "OK" and defer("1 5") == "ERR last_attempt"
    expect_no_messages()

    wait(61s)
    receive("engraver", "UNDO 7 engrave 1")
    expect defer("1 5") == "ERR too_late"
  })
}

// The engraver's first DO has timed out, and it has taken the second.
fn engrave_again(options: Str = "") {
  begin_engraving(options)
  wait(61s)
  receive("engraver", "DO 7 engrave 2")
}

test "a deferral doesn't clear an earlier attempt that got no answer, so the step is undone at once" {
  with_server(() => {
    engrave_again()
    expect defer("2 600") == "OK" and send("staff", "CANCEL 7") == "OK"
    expect send("staff", "STATUS 7") == """
      OK 2 unwinding canceled undone=0 left=2 kept=0
      book printer done to_undo
      engrave engraver deferred to_undo
      """
    expect send("printer", "NEXT") == "NONE"
    confirm("engraver", "UNDO 7 engrave 1")
    confirm("printer", "UNDO 7 book 1")
    expect summary() == "OK 2 unwound canceled undone=2 left=0 kept=0"
  })
}

test "a deferred step that's irreversible is only kept, and stuck, while an attempt has no answer" {
  with_server(() => {
    engrave_again("irreversible; code by keys")
    expect defer("2 600") == "OK" and send("staff", "CANCEL 7") == "ERR irreversible"
    refuse("keys", "DO 7 code 1")
    expect summary() == "OK 3 partly_unwound refused:code undone=0 left=0 kept=2"
    expect send("staff", "ORDERS stuck") == "OK 1\n7"

    expect defer("1 600") == "OK" and send("staff", "ORDERS stuck") == "OK 0"
    confirm("printer", "UNDO 7 book 1")
    expect summary() == "OK 3 unwound refused:code undone=1 left=0 kept=0"
    expect send("staff", "CANCEL 7") == "ERR irreversible"
  })
}

test "a step that's confirmed, before its deferral or after, has no pause and is undone as usual" {
  (sender, request) =
    each(("engraver", "CONFIRM DO 7 engrave 1"), ("staff", "SETTLE 7 engrave done x"))
  is_deferred_first = each(true, false)
  with_server(() => {
    engrave_again()
    if is_deferred_first { expect defer("2 600") == "OK" }
    expect send(sender, request) == "OK" and defer("2 600") == "OK"
    expect send("staff", "STATUS 7")
      == "OK 2 completed\nbook printer done -\nengrave engraver done -"
    expect send("staff", "CANCEL 7") == "OK"
    receive("engraver", "UNDO 7 engrave 1")
  })
}

test "the deferral of an earlier attempt is only recorded" {
  with_server(() => {
    engrave_again()
    expect defer("1 600 was down") == "OK" and send("engraver", "NEXT") == "NONE"
    expect send("staff", "STATUS 7").lines()[2] == "engrave engraver sent - was down"
    wait(61s)
    receive("engraver", "DO 7 engrave 3")
  })
}

test "a late refusal or deferral of an earlier attempt leaves a pause as it is" {
  answer = each("REFUSE DO 7 engrave 1", "DEFER DO 7 engrave 1 1", "DEFER DO 7 engrave 1 600")
  with_server(() => {
    engrave_again()
    expect defer("2 10") == "OK" and send("engraver", answer) == "OK"
    wait(9s)
    expect_no_messages()
    wait(2s)
    receive("engraver", "DO 7 engrave 3")
  })
}

test "one step's pause holds up no other step, and no other's deadline" {
  with_server(() => {
    begin_engraving("; code by keys timeout 2 attempts 2")
    expect defer("1 600") == "OK"
    for attempt in 1..=2 {
      receive("keys", "DO 7 code {attempt}")
      wait(3s)
      expect send("engraver", "NEXT") == "NONE"
    }

    expect summary() == "OK 3 unwinding unanswered:code undone=0 left=2 kept=0"
    receive("printer", "UNDO 7 book 1")
  })
}

test "the end of a pause takes nothing from another step's grace" {
  with_server(() => {
    begin_engraving("; code by keys timeout 10 attempts 1")
    receive("keys", "DO 7 code 1")
    expect defer("1 5") == "OK"
    kill()
    wait(20s)
    started_at = server_time()
    start_again()
    receive("engraver", "DO 7 engrave 2")
    wait_until(started_at + 9s)
    expect summary() == "OK 3 running"
    wait(2s)
    expect summary().starts_with("OK 3 unwinding unanswered:code")
  })
}

test "through any outages, a pause lasts for just as long as its service asked" (
  pause: Seconds,
  outages: Outages,
) {
  with_server(() => {
    begin_engraving()
    due = server_time() + Duration.from_seconds(pause)
    expect defer("1 {pause}") == "OK"
    for outage in outages {
      wait_until(server_time() + (due - 100ms - server_time()) * outage.after / 100)
      stop_by(outage.ending)
      move_clock(Duration.from_seconds(outage.lasts))
      start_again()
    }

    if server_time() < due - 200ms {
      wait_until(due - 200ms)
      expect send("engraver", "NEXT") == "NONE"
    }

    wait_until(due + 200ms)
    receive("engraver", "DO 7 engrave 2")
  })
}

test "an order in an earlier build's data can be deferred" {
  with_server(() => {
    start_again_on(data_before_places)
    expect send("staff", "SETTLE a code kept x") == "OK"
    expect send("keys", "NEXT") == "DO b code 1" and send("keys", "DEFER DO b code 1 10") == "OK"

    kill()
    start_again()
    expect send("staff", "STATUS b") == "OK 1 running\ncode keys deferred -"
    expect send("keys", "NEXT") == "NONE"
    wait(11s)
    expect send("keys", "NEXT") == "DO b code 2"
  })
}

test "when a late deferral races with a worker that calls in, there's a pause or a new attempt" {
  with_server(() => {
    begin_engraving()
    wait(61s)
    sign_in("other", "engraver")
    (deferred, message) =
      simulate(only: [], () => { tasks.all(() => defer("1 600"), () => send("other", "NEXT")) })

    outcome = (deferred, message, send("staff", "STATUS 7").cut_last('\n').1)
    expect outcome == ("OK", "NONE", "engrave engraver deferred -")
      or outcome == ("OK", "DO 7 engrave 2 For Sam", "engrave engraver sent -")
  })
}

test "when a deferral races with a cancellation, the unwinding doesn't wait" {
  with_server(() => {
    begin_engraving()
    replies =
      simulate(only: [], () => tasks.all(() => defer("1 600"), () => send("staff", "CANCEL 7")))
    expect replies == ("OK", "OK")
    confirm("printer", "UNDO 7 book 1")
    expect summary() == "OK 2 unwound canceled undone=1 left=0 kept=0"
  })
}

test "whatever fails, a deferral is saved along with its pause" {
  with_server(() => {
    begin_engraving()
    reply = simulate(() => defer("1 3600"))
    power_loss()
    start([])
    if reply != "OK" {
      expect send_afresh("engraver", "DEFER DO 7 engrave 1 3600") == "OK"
    }

    wait(2m)
    expect send_afresh("engraver", "NEXT") == "NONE"
    move_clock(1h)
    wait(3s)
    expect send_afresh("engraver", "NEXT") == "DO 7 engrave 2 For Sam"
  })
}

test "whatever fails as a pause ends, the order goes on" {
  with_server(() => {
    begin_engraving()
    expect defer("1 2") == "OK"
    simulate(() => wait(3s))
    wait(2m)
    expect send_afresh("engraver", "NEXT") == "DO 7 engrave 2 For Sam"
  })
}
