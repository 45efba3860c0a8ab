// Crashes, power failures and disks that take no writes.
import tasks
import server/scenarios { main_host, move_clock, power_loss, set_disk_fault, start, wait }
import ./helpers {
  confirm, confirm_all_but_shipping, expect_no_messages, place_order_of, receive, send, send_afresh,
  start_again, with_order, with_server,
}

with scenarios

test "after a power failure, a step that was out is still possibly done, and its deadline runs" {
  with_order(() => {
    receive("printer", "DO 7 book 1")
    expect send("staff", "CANCEL 7") == "OK"
    power_loss()
    start_again()
    expect_no_messages()

    wait(61s)
    receive("printer", "UNDO 7 book 1")
    expect send("staff", "ORDER 8 deluxe") == "OK"
  })
}

test "while the disk takes no writes, nothing changes, and afterward an order goes on" {
  with_order(() => {
    confirm("printer", "DO 7 book 1")
    set_disk_fault(:full)
    expect send("staff", "ORDER 8 deluxe") == "ERR try_later"
    expect send("staff", "CANCEL 7") == "ERR try_later"
    expect send("engraver", "NEXT") == "ERR try_later"
    expect send("staff", "ORDERS running") == "OK 1\n7"

    set_disk_fault(:ok)
    receive("engraver", "DO 7 engrave 1")
  })
}

test "on a disk that's nearly full, new orders are refused first, and nothing is lost" {
  with_order(() => {
    confirm("printer", "DO 7 book 1")
    main_host().edit_disk(disk => { disk.free_bytes = 100_000 })
    var placed = 0
    while send("staff", "ORDER big{placed} deluxe {"d".repeat(4_096)}") == "OK" { placed += 1 }
    expect send("staff", "ORDER big{placed} deluxe {"d".repeat(4_096)}") == "ERR try_later"

    expect send("staff", "CANCEL 7") == "OK"
    confirm("printer", "UNDO 7 book 1")

    power_loss()
    main_host().edit_disk(disk => { disk.free_bytes = 100_000_000 })
    start([])
    expect send_afresh("staff", "STATUS 7").starts_with("OK 4 unwound")
    expect send_afresh("staff", "ORDERS running").starts_with("OK {placed}\n")
    expect send_afresh("staff", "ORDER 8 deluxe") == "OK"
  })
}

test "a message isn't sent if its hand-out can't be saved" {
  with_order(() => {
    set_disk_fault(:error)
    expect send("printer", "NEXT") == "ERR maybe_saved"
  })
}

// `simulate` runs this many times, with a crash, a power loss or a bad disk at each write in turn.
test "whatever fails, an order is never both shipped and canceled" {
  with_order(() => {
    confirm_all_but_shipping()
    (message, canceled) = simulate(() => {
      tasks.all(() => send("warehouse", "NEXT"), () => send("staff", "CANCEL 7"))
    })

    was_shipped = message == "DO 7 ship 1 For Sam"
    expect not (was_shipped and canceled == "OK")
    if was_shipped {
      expect send_afresh("staff", "CANCEL 7") == "ERR irreversible"
    }

    if canceled == "OK" { expect send_afresh("warehouse", "NEXT") == "NONE" }
  })
}

test "whatever fails, a refusal that's sent again leads to the undo" {
  with_order(() => {
    confirm("printer", "DO 7 book 1")
    receive("engraver", "DO 7 engrave 1")
    reply = simulate(() => send("engraver", "REFUSE DO 7 engrave 1"))

    if reply != "OK" {
      expect send_afresh("engraver", "REFUSE DO 7 engrave 1") == "OK"
    }

    expect send_afresh("printer", "NEXT") == "UNDO 7 book 1 For Sam"
  })
}

test "whatever fails, a plan, an order or a confirmation that was acknowledged is kept" {
  with_order(() => {
    receive("printer", "DO 7 book 1")
    (defined, placed, confirmed) = simulate(() => {
      (
        send("staff", "PLAN basic code by keys"),
        send("staff", "ORDER 8 deluxe"),
        send("printer", "CONFIRM DO 7 book 1"),
      )
    })

    power_loss()
    start([])
    if defined == "OK" { expect send_afresh("staff", "ORDER 9 basic") == "OK" }
    if placed == "OK" {
      expect send_afresh("staff", "STATUS 8").starts_with("OK 4 running")
    }

    if confirmed == "OK" {
      expect send_afresh("engraver", "NEXT") == "DO 7 engrave 1 For Sam"
    }
  })
}

test "whatever fails, a step that a service was sent is undone if the order is canceled" {
  with_order(() => {
    message = simulate(() => send("printer", "NEXT"))
    power_loss()
    start([])
    expect send_afresh("staff", "CANCEL 7") == "OK"
    move_clock(2m)
    wait(3s)

    // A hand-out may be saved and its message lost, so an UNDO can come without a DO.
    if message == "DO 7 book 1 For Sam" {
      expect send_afresh("printer", "NEXT") == "UNDO 7 book 1 For Sam"
    }
  })
}

test "whatever fails as a deadline passes, the step is undone" {
  with_server(() => {
    place_order_of("code by keys timeout 2 attempts 1")
    receive("keys", "DO 7 code 1")
    simulate(() => wait(3s))
    wait(2m)
    expect send_afresh("keys", "NEXT") == "UNDO 7 code 1 For Sam"
  })
}
