// Places in line, which decide the message that a service gets next.
import server/scenarios { power_loss, wait }
import ./helpers { data_before_places, send, start_again, start_again_on, with_server }

with scenarios

// The plan is p, and all of its steps are keys's.
fn complete_and_cancel(ids: [Text], steps: [Text]) {
  for id in ids {
    expect send("staff", "ORDER {id} p") == "OK"
    for step in steps {
      expect send("keys", "NEXT") == "DO {id} {step} 1"
      expect send("keys", "CONFIRM DO {id} {step} 1") == "OK"
    }
  }

  for id in ids { expect send("staff", "CANCEL {id}") == "OK" }
}

test "an undo that was handed out goes behind the orders placed by then, and ahead of later ones" {
  restarts = each(false, true)
  with_server(() => {
    expect send("staff", "PLAN p code by keys timeout 1") == "OK"
    complete_and_cancel(["a", "b"], ["code"])
    expect send("staff", "ORDER c p") == "OK"
    for message in ["UNDO a code 1", "UNDO b code 1"] {
      expect send("keys", "NEXT") == message and send("keys", "REFUSE {message}") == "OK"
    }

    expect send("staff", "ORDER d p") == "OK"
    wait(2s)
    if restarts {
      power_loss()
      start_again()
    }

    replies = List.filled_by(4, _ => send("keys", "NEXT"))
    expect replies == ["DO c code 1", "UNDO a code 2", "UNDO b code 2", "DO d code 1"]
  })
}

test "a step's first undo keeps its order's place, even if another step has been sent back" {
  with_server(() => {
    expect send("staff", "PLAN p x by keys timeout 1; y by keys timeout 1") == "OK"
    complete_and_cancel(["a"], ["x", "y"])
    expect send("staff", "ORDER b p") == "OK"
    expect send("keys", "NEXT") == "UNDO a x 1"
    wait(2s)
    replies = List.filled_by(4, _ => send("keys", "NEXT"))
    expect replies == ["UNDO a y 1", "DO b x 1", "DO b y 1", "UNDO a x 2"]
  })
}

test "thirty undos that keep being refused don't keep a new order waiting" {
  with_server(() => {
    expect send("staff", "PLAN p code by keys timeout 1") == "OK"
    ids = List.filled_by(30, number => "stuck{number}")
    complete_and_cancel(ids, ["code"])
    expect send("staff", "ORDER new p") == "OK"
    for id in ids {
      expect send("keys", "NEXT") == "UNDO {id} code 1"
      wait(50ms)
      expect send("keys", "REFUSE UNDO {id} code 1") == "OK"
    }

    expect send("keys", "NEXT") == "DO new code 1"
  })
}

test "in an earlier build's data, an undo keeps its order's place until it's next handed out" {
  with_server(() => {
    start_again_on(data_before_places)
    expect send("keys", "NEXT") == "UNDO a code 2"

    expect send("staff", "ORDER c p") == "OK"
    wait(2s)
    replies = List.filled_by(3, _ => send("keys", "NEXT"))
    expect replies == ["DO b code 1", "UNDO a code 3", "DO c code 1"]
  })
}

type Few = Int where 1 <= it <= 3
type Arrivals = List<Bool> where it.size <= 30

// The worker is slower than the timeout, so every undo is on offer again at each of its calls.
// `arrivals` says whether a new order is placed before each call.
test "however undos fail and orders arrive, a message only waits for those that were there before it" (
  stuck_orders: Few,
  stuck_steps: Few,
  is_refused: Bool,
  arrivals: Arrivals,
) {
  with_server(() => {
    ids = List.filled_by(stuck_orders, number => "stuck{number}")
    steps = List.filled_by(stuck_steps, number => "s{number}")
    expect send("staff", "PLAN p {steps.map(it => "{it} by keys timeout 1").join(";")}") == "OK"
    expect send("staff", "PLAN basic code by keys") == "OK"
    complete_and_cancel(ids, steps)

    // For each message, the call that has to get it, at the latest.
    var last_chance = Map<Text, Int>()
    for id in ids {
      for step in steps {
        last_chance["UNDO {id} {step}"] = stuck_orders * stuck_steps - 1
      }
    }

    for call, has_arrival in arrivals {
      if has_arrival {
        expect send("staff", "ORDER new{call} basic") == "OK"
        last_chance["DO new{call} code"] = call + last_chance.size
      }

      reply = send("keys", "NEXT")
      message = reply.cut_last(' ').0
      expect last_chance.swap_remove(message) is not none
      expect last_chance.all((_, latest) => call < latest)
      if message.starts_with("DO") {
        expect send("keys", "CONFIRM {reply}") == "OK"
      } else {
        if is_refused { expect send("keys", "REFUSE {reply}") == "OK" }
        last_chance[message] = call + 1 + last_chance.size
        wait(2s)
      }
    }
  })
}
