// The grace that a start gives to each message that was out.
import server/scenarios { kill, move_clock, send_sigterm, set_disk_fault, start, wait }
import ./helpers {
  confirm, expect_no_messages, listen, Outages, place_order_of, receive, refuse, Seconds, send,
  send_afresh, server_time, start_again, stop_by, summary, wait_until, with_server,
}

with scenarios

// The server is down when the deadline of the only attempt at shipping passes. Returns when it
// started again.
fn miss_the_shipping_deadline() -> Moment {
  place_order_of("code by keys; ship by warehouse irreversible timeout 3 attempts 1")
  confirm("keys", "DO 7 code 1")
  receive("warehouse", "DO 7 ship 1")
  kill()
  wait(4s)
  started_at = server_time()
  start_again()
  started_at
}

test "a parcel that shipped while the server was down can be confirmed once it's back" {
  with_server(() => {
    wait_until(miss_the_shipping_deadline() + 1s)
    expect send("staff", "STATUS 7") == "OK 2 running\ncode keys done -\nship warehouse sent -"
    expect send("staff", "CANCEL 7") == "ERR irreversible"
    expect send("warehouse", "CONFIRM DO 7 ship 1") == "OK"
    expect summary() == "OK 2 completed"
    expect_no_messages()
  })
}

test "a service that stays silent through its grace times out, and a restart doesn't take that back" {
  with_server(() => {
    started_at = miss_the_shipping_deadline()
    wait_until(started_at + 2s)
    expect summary() == "OK 2 running"

    failed = """
      OK 2 unwinding unanswered:ship undone=0 left=1 kept=1
      code keys done to_undo
      ship warehouse unknown kept
      """
    wait_until(started_at + 4s)
    expect send("staff", "STATUS 7") == failed
    kill()
    start_again()
    expect send("staff", "STATUS 7") == failed
  })
}

test "a grace lasts five minutes at most, so it doesn't move a distant deadline" {
  (back_after, fails_after) = each((20m, 60m), (58m, 63m), (180m, 185m))
  with_server(() => {
    place_order_of("code by keys timeout 3600 attempts 1")
    noon = server_time()
    receive("keys", "DO 7 code 1")
    wait_until(noon + 10m)
    kill()
    move_clock(back_after - 10m)
    start_again()

    wait_until(noon + fails_after - 1s)
    expect summary() == "OK 1 running"
    wait(2s)
    expect summary() == "OK 1 unwinding unanswered:code undone=0 left=1 kept=0"
  })
}

test "an undo that was out, even one that was refused, isn't offered again during its grace" {
  is_refused = each(false, true)
  with_server(() => {
    place_order_of("code by keys timeout 3")
    confirm("keys", "DO 7 code 1")
    expect send("staff", "CANCEL 7") == "OK"
    if is_refused { refuse("keys", "UNDO 7 code 1") } else { receive("keys", "UNDO 7 code 1") }
    kill()
    wait(4s)
    started_at = server_time()
    start_again()

    wait_until(started_at + 1s)
    expect send("keys", "NEXT") == "NONE"
    wait_until(started_at + 4s)
    receive("keys", "UNDO 7 code 2")
  })
}

test "a deadline that passes while a slow client holds up a shutdown doesn't fail the order" {
  with_server(() => {
    place_order_of("code by keys timeout 2 attempts 1")
    receive("keys", "DO 7 code 1")
    expect listen("staff", "STAT") == ""
    stopped_at = server_time()
    send_sigterm()
    expect server_time() - stopped_at > 2s

    start_again()
    expect send("keys", "CONFIRM DO 7 code 1") == "OK"
    expect summary() == "OK 1 completed"
  })
}

test "a server that starts on a full disk answers staff, and the grace counts from that start" {
  with_server(() => {
    place_order_of("code by keys timeout 100 attempts 1")
    receive("keys", "DO 7 code 1")
    kill()
    move_clock(1h)
    set_disk_fault(:full)
    started_at = server_time()
    start_again()
    wait(20s)
    expect summary() == "OK 1 running"

    set_disk_fault(:ok)
    wait_until(started_at + 99s)
    expect summary() == "OK 1 running"
    wait(2s)
    expect summary() == "OK 1 unwinding unanswered:code undone=0 left=1 kept=0"
  })
}

test "a server that's up but can't save gives no grace, unless it restarts before the timeout is saved" {
  restarts = each(false, true)
  with_server(() => {
    place_order_of("code by keys timeout 100 attempts 1")
    receive("keys", "DO 7 code 1")
    set_disk_fault(:full)
    expect send("keys", "CONFIRM DO 7 code 1") == "ERR try_later"
    wait(101s)

    if restarts { kill() }
    set_disk_fault(:ok)
    if restarts { start_again() }
    wait(70s)
    expect send("keys", "NEXT") == if restarts { "NONE" } else { "UNDO 7 code 1 For Sam" }
  })
}

test "a message that's handed out after the start gets no grace, even if the clock was set back" {
  with_server(() => {
    place_order_of("code by keys timeout 5")
    move_clock(each(-1h, -2m))
    receive("keys", "DO 7 code 1")
    wait(6s)
    receive("keys", "DO 7 code 2")
  })
}

test "whatever fails as a grace is saved, the service can still answer" {
  with_server(() => {
    place_order_of("code by keys timeout 3600 attempts 1")
    receive("keys", "DO 7 code 1")
    kill()
    move_clock(2h)
    simulate(() => {
      start([])
      wait(2s)
    })

    expect send_afresh("keys", "CONFIRM DO 7 code 1") == "OK"
    expect send_afresh("staff", "STATUS 7") == "OK 1 completed\ncode keys done -"
  })
}

test "through any outages, a service has its whole timeout and its whole grace, and no longer" (
  timeout: Seconds,
  is_undo: Bool,
  outages: Outages,
) {
  with_server(() => {
    place_order_of("code by keys timeout {timeout}")
    if is_undo {
      confirm("keys", "DO 7 code 1")
      expect send("staff", "CANCEL 7") == "OK"
    }

    action = if is_undo { "UNDO" } else { "DO" }
    var due = server_time() + Duration.from_seconds(timeout)
    receive("keys", "{action} 7 code 1")
    status = send("staff", "STATUS 7")
    for outage in outages {
      wait_until(server_time() + (due - 100ms - server_time()) * outage.after / 100)
      stop_by(outage.ending)
      move_clock(Duration.from_seconds(outage.lasts))
      due = max(due, server_time() + Duration.from_seconds(min(timeout, 300)))
      start_again()
    }

    wait_until(due - 200ms)
    expect send("staff", "STATUS 7") == status and send("keys", "NEXT") == "NONE"
    wait_until(due + 200ms)
    receive("keys", "{action} 7 code 2")
  })
}
