// Workers that wait for a message, or send requests without waiting for the replies.
import server/scenarios {
  checkpoint, close, send_sigterm, set_disk_fault, wait, write_bytes, write_bytes_until,
}
import ./helpers {
  begin_waiting, deluxe, listen, receive, send, send_afresh, sign_in, token_of, with_order,
  with_server,
}

with scenarios

// ## Waiting for a message

test "a worker that waits gets a message as soon as an order, an answer or a cancellation makes one" {
  with_order(() => {
    receive("printer", "DO 7 book 1")
    begin_waiting("engraver")
    expect send("printer", "CONFIRM DO 7 book 1") == "OK"
    expect listen("engraver") == "DO 7 engrave 1 For Sam"

    expect send("engraver", "CONFIRM DO 7 engrave 1") == "OK"
    begin_waiting("engraver")
    expect send("staff", "CANCEL 7") == "OK"
    expect listen("engraver") == "UNDO 7 engrave 1 For Sam"

    begin_waiting("keys")
    expect send("staff", "ORDER 8 deluxe") == "OK"
    expect listen("keys") == "DO 8 code 1"
  })
}

test "a worker that waits gets a message whose deadline has passed, or else NONE" {
  with_order(() => {
    receive("printer", "DO 7 book 1")
    for service in ["printer", "engraver"] { begin_waiting(service) }
    wait(62s)
    expect listen("printer") == "DO 7 book 2 For Sam"
    expect listen("engraver") == ""
    wait(40s)
    expect listen("engraver") == "NONE"
    expect send("engraver", "NEXT 3601") == "ERR malformed"
  })
}

test "workers are served in the order that they called in, and one that has left is passed over" {
  with_server(() => {
    expect send("staff", deluxe) == "OK"
    for worker in ["gone", "first", "second"] {
      sign_in(worker, "printer")
      begin_waiting(worker)
    }

    close("gone")
    expect send("staff", "ORDER 7 deluxe") == "OK"
    expect listen("first") == "DO 7 book 1" and listen("second") == ""
  })
}

test "a shutdown doesn't wait for a worker that's waiting" {
  with_server(() => {
    begin_waiting("printer")
    since = checkpoint()
    send_sigterm()
    expect since.exit_codes() == [0] and checkpoint().at - since.at < 2_000
    expect listen("printer") == "NONE"
  })
}

// ## Answers behind a NEXT

test "an answer that's sent behind a waiting NEXT is in time" {
  with_server(() => {
    expect send("staff", "PLAN p a by keys timeout 2 attempts 1") == "OK"
    expect send("staff", "ORDER 1 p") == "OK" and send("keys", "NEXT") == "DO 1 a 1"
    expect write_bytes("keys", "NEXT 5\n", 100ms).bytes().is_empty()
    expect listen("keys", "CONFIRM DO 1 a 1\n") == "NONE\nOK"
    wait(3s)
    expect send("staff", "STATUS 1") == "OK 1 completed\na keys done -"
  })
}

test "any answer ends the wait of each NEXT ahead of it, and another NEXT doesn't" {
  with_server(() => {
    expect send("staff", "PLAN p a by keys") == "OK"
    for id in [1, 2] { expect send("staff", "ORDER {id} p") == "OK" }
    expect send("keys", "NEXT") == "DO 1 a 1"
    expect listen("keys", "NEXT 30\nNEXT 30\nDEFER DO 1 a 1 600\n") == "DO 2 a 1\nNONE\nOK"
    expect listen("keys", "NEXT 30\nREFUSE DO 9 a 1\n") == "NONE\nERR unknown_order"

    since = checkpoint()
    expect send("keys", "NEXT 2\nNEXT 2") == "NONE"
    expect 2_000 <= checkpoint().at - since.at < 2_300
    expect write_bytes("keys", "", 10s).bytes() == "NONE\n"
    expect 4_000 <= checkpoint().at - since.at < 4_300
  })
}

test "a tab can end a word of an AUTH but not of an answer, so such a line doesn't end a wait" {
  with_server(() => {
    expect send("worker", "AUTH\tSERVICE\t{token_of("keys")}") == "OK"
    since = checkpoint()
    reply = write_bytes("worker", "NEXT 2\nCONFIRM\tDO 1 a 1\n", 10s)
    expect 2_000 <= checkpoint().at - since.at < 2_300
    expect reply.bytes() == "NONE\nERR unknown_command\n" and reply.is_closed()
  })
}

// What a worker can send, and its reply. A NEXT gets that if there's no message.
table Line      | text: Str                | reply: Str          | is_answer: Bool {
  next_at_once  | "NEXT"                   | "NONE"              | false
  next_for_long | "NEXT 3600"              | "NONE"              | false
  confirmation  | "CONFIRM DO none a 1"    | "ERR unknown_order" | true
  refusal       | "  REFUSE UNDO none a 1" | "ERR unknown_order" | true
  deferral      | "DEFER DO none a 1 5"    | "ERR unknown_order" | true
  bare_word     | "CONFIRM\r"              | "ERR malformed"     | true
  later_word    | "NEXT CONFIRM"           | "ERR malformed"     | false
  staff_request | "STATUS REFUSE"          | "ERR denied"        | false
}

// The worker stays silent for `seconds` after sending the line, but before sending its ending.
type Move = send(List<Line>) | send_slowly(line: Line, seconds: u8) | place_order
type Moves = List<Move> where it.size <= 12

// What a worker has sent and had no reply to, and the orders whose DOs are on offer to it.
data Pipeline { lines: Deque<Line> = Deque(), offers: Deque<Int> = Deque() }

// Returns the replies that are due. Only a long NEXT with no answer behind it may hold any up.
fn Pipeline.take_replies(edit self) -> Text {
  var replies = List<Text>()
  while @lines.first() is some(line) {
    if line is :next_at_once | :next_for_long and @offers.pop_front() is some(id) {
      replies.push("DO {id} a 1")
    } else if line is :next_for_long and not @lines.any(other => other.is_answer) {
      break
    } else {
      replies.push(line.reply)
    }

    @lines.pop_front()
  }

  replies.join("\n")
}

test "whatever a worker sends, and however slowly, only a NEXT with no answer behind it waits" (
  moves: Moves,
) {
  with_server(() => {
    expect send("staff", "PLAN p a by keys timeout 100000") == "OK"
    var pipeline = Pipeline {}
    for number, move in [Move.send([:next_for_long])] + moves {
      var ending = ""
      match move {
        :send(lines) => for line in lines.first_items(5) {
          ending.add("{line.text}\n")
          pipeline.lines.push_back(line)
        }
        :send_slowly(line, seconds) => {
          expect listen("keys", line.text) == ""

          // Unless a NEXT is waiting, a line has to arrive within 30 seconds.
          if not pipeline.lines.is_empty() { wait(Duration.from_seconds(seconds), jumps: 2) }
          ending = "\n"
          pipeline.lines.push_back(line)
        }
        :place_order => {
          expect send_afresh("staff", "ORDER {number} p") == "OK"
          pipeline.offers.push_back(number)
        }
      }

      expect listen("keys", ending) == pipeline.take_replies()
    }
  })
}

test "a worker keeps its turn whatever else it sends, and gives it up for an answer" {
  with_order(() => {
    receive("printer", "DO 7 book 1")
    for worker in ["answering", "first", "second"] {
      sign_in(worker, "printer")
      begin_waiting(worker)
    }

    expect listen("first", "NEXT 100\nCONFIRM DO 7 bo") == ""
    expect listen("answering", "CONFIRM DO 7 book 1\nNEXT 100\n") == "NONE\nOK"
    for id, worker in ["first", "second", "answering", "first"] {
      expect send("staff", "ORDER {id} deluxe") == "OK"
      expect listen(worker) == "DO {id} book 1"
    }
  })
}

test "an answer counts even if its worker leaves at once, and a NEXT behind it takes nothing" {
  with_order(() => {
    receive("printer", "DO 7 book 1")
    begin_waiting("printer")
    _ = write_bytes("printer", "CONFIRM DO 7 book 1\nNEXT 100\n", 0s)
    close("printer")
    expect send("engraver", "NEXT 1") == "DO 7 engrave 1 For Sam"
    expect send("staff", "ORDER 8 deluxe") == "OK"
    expect send_afresh("printer", "NEXT") == "DO 8 book 1"
  })
}

test "an answer is seen if it ends within 64 KB of the NEXT" {
  with_order(() => {
    receive("printer", "DO 7 book 1")
    begin_waiting("printer")
    requests = ["NEXT 100", "NEXT 100", "NEXT 100", "CONFIRM DO 7 book 1"]
    padded = requests.map(request => request.pad_end(16_383) + "\n").join("")
    expect listen("printer", padded) == "NONE\nNONE\nNONE\nNONE\nOK"
  })
}

test "on a slow disk, an answer isn't held up while the workers ahead of its NEXT take their turns" {
  with_order(() => {
    receive("printer", "DO 7 book 1")
    steps = List.filled_by(9, at => "s{at} by printer")
    expect send("staff", "PLAN wide {steps.join(";")}") == "OK"
    workers = List.filled_by(8, at => "worker{at}")
    for worker in workers { sign_in(worker, "printer") }
    for worker in workers + ["printer"] { begin_waiting(worker) }

    set_disk_fault(:slow(200ms))
    expect send("staff", "ORDER 8 wide") == "OK"
    reply = write_bytes_until(
      "printer",
      "CONFIRM DO 7 book 1\n",
      900ms,
      it => it.bytes().ends_with("OK\n"),
    )
    expect reply.bytes() == "DO 8 s8 1\nOK\n"
    for at, worker in workers { expect listen(worker) == "DO 8 s{at} 1" }
  })
}

// ## Batches

// Sends the requests in one write. Returns the replies, each with when it was read, in ms from
// then.
fn time_replies(connection: Str, requests: [Text]) -> List<(Text, Int)> {
  since = checkpoint()
  var unsent = requests.join("\n") + "\n", replies = List<(Text, Int)>()
  while replies.size < requests.size {
    arrived = write_bytes(connection, replace(edit unsent, ""), 100ms).bytes().utf8_lossy()
    at = checkpoint().at - since.at
    expect at < 60_000
    for line in arrived.lines() { replies.push((line, at)) }
  }

  replies
}

test "on a slow disk, a batch of 800 NEXTs gets each DO as it's handed out" {
  set_time_limit(120s)
  with_server(() => {
    expect send("staff", "PLAN p a by keys") == "OK"
    orders = time_replies("staff", List.filled_by(800, at => "ORDER {at + 1} p"))
    expect orders.all(((reply, _)) => reply == "OK")

    set_disk_fault(:slow(10ms))
    var before = 0
    for at, (reply, time) in time_replies("keys", List.filled(800, "NEXT")) {
      expect reply == "DO {at + 1} a 1" and time - before < 500
      before = time
    }
  })
}

type Batched = next | next_and_wait | confirmation | mistake
type Batch = List<Batched> where 1 <= it.size <= 6

test "whatever is behind it in a batch, a DO or an UNDO is sent as soon as it's saved" (
  batch: Batch,
  are_undos: Bool,
) {
  with_server(() => {
    expect send("staff", "PLAN p a by keys; b by keys") == "OK"
    for id in 0..batch.size {
      expect send("staff", "ORDER {id} p") == "OK"
      for step in ["a", "b"] { expect send("keys", "NEXT") == "DO {id} {step} 1" }
    }

    // Each order is left with step a to confirm, and a message on offer.
    for id in 0..batch.size {
      if are_undos {
        expect send("keys", "CONFIRM DO {id} b 1") == "OK" and send("staff", "CANCEL {id}") == "OK"
      } else {
        expect send("keys", "DEFER DO {id} b 1 1") == "OK"
      }
    }

    wait(2s)
    var requests = List<Text>()
    for id, request in batch {
      requests.push(match request {
        :next => "NEXT"
        :next_and_wait => "NEXT 5"
        :confirmation => "CONFIRM DO {id} a 1"
        :mistake => "NEXT week"
      })
    }

    set_disk_fault(:slow(1s), optional: true)
    var saves = 0
    for at, (reply, time) in time_replies("keys", requests) {
      if batch[at] is not :mistake { saves += 1 }
      if batch[at] is :next | :next_and_wait {
        expect reply.starts_with(if are_undos { "UNDO " } else { "DO " })
        expect time < 1_000 * saves + 500
      }
    }
  })
}
