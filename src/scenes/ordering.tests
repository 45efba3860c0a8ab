// Defining plans, placing orders on them, and doing their steps.
import tasks
import server/scenarios { set_disk_fault }
import ./helpers {
  confirm, deluxe, expect_no_messages, receive, send, sign_in, start_again, summary, with_order,
  with_server,
}

with scenarios

// ## Plans

test "staff define a plan, and are told what's wrong with a bad one" {
  with_server(() => {
    expect send("staff", "PLAN deluxe ship by warehouse after book") == "ERR unknown_step"
    expect send("staff", "PLAN deluxe ship by wearhouse") == "ERR unknown_service"
    expect send("staff", deluxe) == "OK"
  })
}

test "a plan that can't be saved isn't acknowledged" {
  with_server(() => {
    set_disk_fault(:full)
    expect send("staff", deluxe) == "ERR try_later"
    set_disk_fault(:ok)
    expect send("staff", deluxe) == "OK"
  })
}

// ## Placing orders

test "an order keeps the steps that its plan had when it was placed" {
  with_order(() => {
    expect send("staff", "PLAN deluxe code by keys") == "OK"
    expect send("staff", "ORDER 8 deluxe") == "OK"
    expect send("staff", "STATUS 8") == "OK 1 running\ncode keys not_sent -"
    expect send("staff", "STATUS 7") == """
      OK 4 running
      book printer not_sent -
      code keys not_sent -
      engrave engraver not_sent -
      ship warehouse not_sent -
      """
  })
}

test "an order can be sent again, but its id can't be used for another" {
  with_order(() => {
    expect send("staff", "PLAN basic code by keys") == "OK"
    expect send("staff", "ORDER 7 deluxe For Sam") == "OK"
    expect send("staff", "ORDER 7 deluxe For Kim") == "ERR order_exists"
    expect send("staff", "ORDER 7 basic For Sam") == "ERR order_exists"
  })
}

test "an order needs a plan" {
  with_server(() => {
    expect send("staff", "ORDER 8 deluxe") == "ERR unknown_plan"
    expect send("staff", "STATUS 8") == "ERR unknown_order"
  })
}

test "a new order is refused while one of its services has no token, and the others go on waiting" {
  with_server(() => {
    expect send("staff", "PLAN p code by keys; engrave by engraver after code") == "OK"
    expect send("staff", "ORDER 1 p") == "OK"

    start_again(with_tokens: ["keys"])
    expect send("staff", "ORDER 2 p") == "ERR unknown_service"
    expect send("staff", "STATUS 2") == "ERR unknown_order"
    expect send("staff", "ORDER 1 p") == "OK"
    expect send("staff", "ORDER 1 p other") == "ERR order_exists"
    expect send("keys", "NEXT") == "DO 1 code 1" and send("keys", "CONFIRM DO 1 code 1") == "OK"
    expect send("keys", "NEXT") == "NONE"

    start_again()
    expect send("staff", "ORDER 2 p") == "OK"
    expect send("engraver", "NEXT") == "DO 1 engrave 1"
  })
}

// ## Doing steps

test "steps run side by side, and each waits for the ones that it relies on" {
  with_order(() => {
    receive("printer", "DO 7 book 1")
    receive("keys", "DO 7 code 1")
    expect_no_messages()

    expect send("printer", "CONFIRM DO 7 book 1 copy 17 of 500") == "OK"
    confirm("engraver", "DO 7 engrave 1")
    expect_no_messages()
    expect send("staff", "STATUS 7") == """
      OK 4 running
      book printer done - copy 17 of 500
      code keys sent -
      engrave engraver done -
      ship warehouse not_sent -
      """

    expect send("keys", "CONFIRM DO 7 code 1") == "OK"
    confirm("warehouse", "DO 7 ship 1")
    expect summary() == "OK 4 completed"
    expect_no_messages()
  })
}

test "a service gets the oldest order's messages first, however many it has there" {
  with_server(() => {
    expect send("staff", "PLAN codes game by keys; music by keys") == "OK"
    for id in ["z", "a"] { expect send("staff", "ORDER {id} codes") == "OK" }
    replies = List.filled_by(5, _ => send("keys", "NEXT"))
    expect replies == ["DO z game 1", "DO z music 1", "DO a game 1", "DO a music 1", "NONE"]
  })
}

test "a plan, a step or an order can be named with one of the protocol's own words" {
  with_server(() => {
    expect send("staff", "PLAN stuck by by keys; after by keys after by") == "OK"
    expect send("staff", "ORDER stuck stuck") == "OK"
    expect send("keys", "NEXT") == "DO stuck by 1" and send("keys", "NEXT") == "NONE"
    expect send("keys", "CONFIRM DO stuck by 1") == "OK"
    expect send("keys", "NEXT") == "DO stuck after 1"

    expect send("staff", "ORDERS running") == "OK 1\nstuck"
    for list in ["stuck", "running stuck"] { expect send("staff", "ORDERS {list}") == "OK 0" }
  })
}

test "an answer can be repeated, but can't come before its message" {
  with_order(() => {
    expect send("printer", "CONFIRM DO 7 book 1") == "ERR not_sent"
    confirm("printer", "DO 7 book 1")
    expect send("printer", "CONFIRM DO 7 book 1") == "OK"
    expect send("printer", "CONFIRM DO 7 book 0") == "ERR not_sent"
    expect send("printer", "CONFIRM DO 7 book 2") == "ERR not_sent"
    expect send("printer", "CONFIRM DO 7 poster 1") == "ERR unknown_step"
    expect send("printer", "CONFIRM DO 8 book 1") == "ERR unknown_order"
  })
}

test "when two workers of a service call in at once, only one gets the message" {
  with_order(() => {
    sign_in("other", "printer")
    replies = simulate(only: [], () => tasks.map(["printer", "other"], name => send(name, "NEXT")))
    expect replies.sorted() == ["DO 7 book 1 For Sam", "NONE"]
  })
}
