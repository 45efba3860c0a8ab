# Collector Edition Undo Queue

A game publisher's collector's edition has a numbered art book, a download code, engraving and
shipping, and a separate service handles each. If one of them fails, or the order is canceled, the
others may already have done their part, and that has to be undone.

This TCP server keeps track of it. Staff define a *plan*, which says what the steps are, what each
relies on and which can't be undone, and then they place orders on it. Each service's *workers* call
in for their messages, and confirm, refuse or defer them. If an order fails or is canceled, the
server *unwinds* it, by asking for each step that may have happened to be undone, in reverse order.

The rules for doing and undoing steps are proved. Timing, the protocol, the use of memory and
recovery from a crash are only tested. [What's proved](#whats-proved) has the details.

## An order that fails
Build the server and start it, with a `name:token` pair for each staff member and each service.

    stet build
    export STAFF_TOKENS=ann:ann-0123456789abcdef
    export SERVICE_TOKENS=printer:printer-0123456789abcdef,keys:keys-0123456789abcdef,engraver:engraver-0123456789abcdef,warehouse:warehouse-0123456789abcdef
    tmp/main --listen 127.0.0.1:7000 --data data

A client opens a TCP connection, signs in with its token, and sends a line for each request. Once
the server says that it's listening, run `bash` in a second terminal and paste in this small client.
It connects for each request, and prints the reply.

    send() (
      exec 3<>/dev/tcp/127.0.0.1/7000
      echo "AUTH $1" >&3
      read -r reply <&3
      [ "$reply" = OK ] || { echo "$reply"; exit 1; }
      echo "$2" >&3
      while read -r -t 1 reply <&3; do echo "$reply"; done
    )
    staff() { send "STAFF ann-0123456789abcdef" "$1"; }
    worker() { send "SERVICE $1-0123456789abcdef" "$2"; }

Staff define the plan, and place order 1001 on it.

    $ staff 'PLAN deluxe book by printer; code by keys; engrave by engraver after book; ship by warehouse after engrave,code irreversible'
    OK
    $ staff 'ORDER 1001 deluxe For Sam'
    OK

The book is printed and engraved, but there are no codes left. A worker has a minute to answer each
message. The `1` in these says that each is the step's first attempt.

    $ worker printer 'NEXT'
    DO 1001 book 1 For Sam
    $ worker printer 'CONFIRM DO 1001 book 1 copy 17 of 500'
    OK
    $ worker engraver 'NEXT'
    DO 1001 engrave 1 For Sam
    $ worker engraver 'CONFIRM DO 1001 engrave 1'
    OK
    $ worker keys 'NEXT'
    DO 1001 code 1 For Sam
    $ worker keys 'REFUSE DO 1001 code 1 out of codes'
    OK

That refusal fails the order, so it unwinds. The engraving relied on the book, so the printer gets
nothing until the engraving is undone.

    $ worker printer 'NEXT'
    NONE
    $ worker engraver 'NEXT'
    UNDO 1001 engrave 1 For Sam
    $ worker engraver 'CONFIRM UNDO 1001 engrave 1'
    OK
    $ worker printer 'NEXT'
    UNDO 1001 book 1 For Sam
    $ worker printer 'CONFIRM UNDO 1001 book 1'
    OK
    $ staff 'STATUS 1001'
    OK 4 unwound refused:code undone=2 left=0 kept=0
    book printer done undone copy 17 of 500
    code keys refused - out of codes
    engrave engraver done undone
    ship warehouse not_sent -

Stop the server with Ctrl-C. The order stays in the folder `data`, so remove that to start over.

## The protocol
A request is one line of UTF-8, of up to 16 KB. The first is `AUTH STAFF token` or
`AUTH SERVICE token`. The token is the rest of the line, without the spaces at either end, and any
inside it have to match exactly. A name has 1 to 64 letters, digits, `-`, `_` or `.`. Every change is
on disk before it's acknowledged.

| Staff send | To |
|-|-|
| `PLAN name step; step; …` | Define a plan of up to 64 steps, or replace it for later orders |
| `ORDER id plan [details]` | Place an order. Each of its messages carries the details, of up to 4,096 bytes |
| `CANCEL id` | Unwind an order, even a completed one, unless an irreversible step has been handed out |
| `STATUS id` | Get `OK n phase`, and a line for each of the n steps |
| `ORDERS phase [id]` | Get `OK n`, and the first n ids in that phase (after `id`), at most 1,000 |
| `ORDERS stuck [id]` | Get the same for the orders that are stuck |
| `SETTLE id step verdict reason` | Say what really became of a step. The reason has 1 to 256 bytes |
| `VERDICTS id` | Get `OK n`, and the order's n verdicts, oldest first, as `step verdict name reason`. The name goes with the sender's token |

A step is `name by service`, and then any of these:
- `after a,b`: it relies on those steps, which come earlier in the plan. Steps that don't rely on
  each other run side by side.
- `irreversible`: it can't be undone.
- `timeout 60`: the seconds that its service has to answer, up to a year. 60 is the default.
- `attempts 3`: how many DOs it can get, up to 100. The order fails if the last times out and none
  was confirmed. 3 is the default.

A `PLAN` or a new `ORDER` gets `ERR unknown_service` if one of the plan's services has no token.
Nothing is saved, so the order's id stays free. Orders that were already placed go on waiting.

| A service sends | To |
|-|-|
| `NEXT [seconds]` | Get `DO order step attempt details`, the same with `UNDO`, or `NONE`. It waits for as long as you say, up to an hour, unless an answer comes behind it. Workers that wait are served in turn |
| `CONFIRM DO order step attempt [note]` | Say that it's done, by repeating the message's first four words. The note is for staff, and has up to 256 bytes |
| `REFUSE DO order step attempt [note]` | Say that this attempt did nothing. That fails the order |
| `DEFER DO order step attempt seconds [note]` | Say that this attempt did nothing, and ask for the step again in 1 to 86,400 seconds |
| `CONFIRM UNDO …`, `REFUSE UNDO …` | Answer an UNDO. It's offered again after each timeout, until staff settle the step or any of its UNDOs is confirmed, even one that was refused |

**What a service has to do.** A message can come more than once, so act once for each order and
step. An UNDO can come for a step that you never saw, so confirm that too. Remember each UNDO, and
don't carry out a DO for that step afterward, since a slow worker may still be holding one.

**Unknown outcomes.** If a service takes a DO and doesn't answer in time, the step's outcome is
unknown, and it's offered again while it has attempts left. It counts as possibly done unless every
attempt was refused or deferred.

**Irreversible steps.** If an order fails after one may have happened, that step gets no UNDO, and
nor do the steps that it relied on. Every other step is undone, and the order ends as
`partly_unwound`. So to keep a step whenever shipping goes ahead, have shipping rely on it.

**Sending without waiting for replies.** Replies keep the order of their requests, and a DO or an
UNDO is sent as soon as its hand-out is saved. A `NEXT` stops waiting once an answer has arrived
behind it on its connection, even behind other `NEXT`s. It gets a message if there's one for it, and
otherwise `NONE`. An answer here is a whole line whose first word is `CONFIRM`, `REFUSE` or `DEFER`,
even if it's then rejected. **The answer has to end within 64 KB of the `NEXT`,** which is some 8,000
lines of `NEXT 30`, or it may not be seen. Each `NEXT` ahead of it that gets a message still takes one
save.

**Deferring a step.** A deferral ends the DO's deadline and starts a pause, and the order keeps
running. Then the step is offered as its next attempt, so the last attempt that the plan allows gets
`ERR last_attempt`, unless one of a refusal's errors applies.
- There's no pause if the order has stopped or the step is confirmed. If a later attempt has been
  handed out, the answer and its note are only recorded.
- It's final. A repeat gets `OK` and changes nothing, whatever its seconds.
- If the order stops, nothing waits for the pause, and the step gets no UNDO. **But if an earlier
  attempt has no answer, the step is still possibly done.** It shows as `deferred`, and is undone,
  kept, stuck or settled as if it were `unknown`.

**Which message comes next.** Each service has a line, with the oldest order first. Handing out an
UNDO sends that step's next UNDO to the back, as if it belonged to an order placed at that moment.
It's only offered once the timeout has ended, and holds nothing up until then. Every DO, and each
step's first UNDO, keeps its order's place. Places survive a restart.

**Restarts.** Each start gives a grace to every DO and UNDO whose deadline was still running when
the server stopped. It's five minutes from when the server begins to listen, or the step's timeout
if that's shorter. The message times out at its own deadline or at the end of its grace, whichever
is later. Until then it's out as usual, so it isn't offered again, and no attempt is added or given
back. A timeout that took effect before the stop stands. A restart neither lengthens nor shortens a
pause.

**Reading a status.** The phase is `running`, `completed`, `unwinding`, `unwound` or
`partly_unwound`, which means that a step that's irreversible, or that staff have kept, may be in
effect and all that can be undone has been. The last three are followed by the reason (`canceled`,
`refused:step` or `unanswered:step`) and the counts. A step's line has its name, its service, its
outcome (`not_sent`, `sent`, `unknown`, `done`, `refused` or `deferred`), its undo (`-`, `to_undo`,
`undo_sent`, `undo_refused`, `undone` or `kept`) and its latest note. A step is `deferred` from its
latest DO's deferral until its next DO, unless it's `done`.

**Errors.** An error is `ERR word`, and src/rejection.stet explains most of the words. `try_later`
can also mean that the server has no room or can't write, `busy` that it has too many connections,
and `too_long` that the line was. None of those changes anything. After `ERR maybe_saved`, or no
reply, the request may have taken effect, and it's safe to send it again. A message that was lost on
its way to a worker counts as an unanswered attempt.

## Settling a stuck order
An order is stuck if it has stopped and has a step that may be in effect, has no `kept` verdict, and
either has had an UNDO refused or time out, or is irreversible with the outcome `unknown`. It stays
in its phase's list too.

**The server takes staff's word, and tells the step's service nothing.** A verdict doesn't call back
a message that a worker already holds, so check with the service first. It can't be taken back.

| Verdict | It's for | What follows |
|-|-|-|
| `done`: the service did carry it out | A step that's `sent` or `unknown`, isn't undone and has had no UNDO | It counts as confirmed, whatever its service answers later. A running order goes on. A DO that's out keeps its deadline, which only delays undoing or keeping the step |
| `undone`: it's no longer in effect, or never was | A step of a stopped order that may be in effect, even an irreversible or kept one | It counts as undone, and the unwinding goes on. Later answers are treated as after a confirmed UNDO |
| `kept`: it's staying in effect | The same steps as `undone` | It gets no more UNDOs, and it and all that it relies on show as `kept`, even in a canceled order. It no longer keeps anything if a late answer confirms an UNDO, or shows that it never happened |

`undone` and `kept` end an UNDO's deadline. No verdict changes the step's note, the order's reason
for stopping, or whether `CANCEL` is accepted.

A verdict that the step already has gets `OK` and changes nothing, unless the step was undone after
it. Otherwise the error is the first of these that applies:
- `unknown_order` or `unknown_step`.
- `cannot_settle`: the verdict isn't for such a step.
- `still_out`: it's `undone` or `kept`, and the deadline of the step's latest DO is running.
- `relied_on`: it's `undone`, and a step that relied on this one may be in effect.

## Running it for real
There's no TLS, so keep the server on a private network.

**Tokens.** Use long random ones. The server won't start with one that could never sign in, because
it has a control character, has a space at either end, or is over 16,371 bytes (16,373 for staff).

**Exit codes.** The server exits with 0 after a clean stop, 2 for a bad setting, 3 if its data is in
use by another server, 4 if the data is damaged, and 1 for any other failure.

**Memory.** The limit is `STET_MEMORY` (as in `2G`), or else all that the machine has. Orders are kept
for good, in memory as well as on disk, so a server that runs for long enough fills up. 100,000 like
the one above took about 40 MB. New plans, orders and verdicts get `ERR try_later` once they'd bring
the data, and all that's set aside, to 70% of the limit. So a full server still hands out its
messages, and saves answers, timeouts and cancellations. The figures below come from src/room.stet.

| Set aside for | How much |
|-|-|
| An order that can still change, such as a completed one that could be canceled | About 1 KB for each step |
| Connections, whether or not they're open | 160 KB each. One is allowed for each 768 KB of the limit, if there are enough file descriptors, and the next gets `ERR busy` |
| Working on the largest order | 2 MB |
| The program's code, if the limit is under 48 MB | 6 MB, less an eighth of the limit |

So 48 MB allows 64 connections and leaves 21.6 MB for plans and orders, and 1 GB allows 1,365 and
leaves about 500 MB. For each 12 MB of the limit, one reply to `ORDERS` or `VERDICTS` is sent at a time,
and the others wait. Changes to saved orders take turns in the same way once any order is very large,
with some 300 names after `after` in all, or 16 KB of verdicts.

Data that was saved under a higher limit, or by a build that set less aside, may already be past
these figures. If so, raise the limit, or a very large order may not have room to finish.

**Known limits**
- **A log that's cut short after a kill loses orders.** The server takes the damage to its data for a
  torn write, so it starts without those orders, and only logs a line. After a clean stop, it
  refuses to start on such a log.
- **Deadlines, graces and pauses go by the machine's clock.** One that jumps forward can take away a
  grace, and one that jumps back can stretch a pause.
- **A server that's up but can't save gives no grace.** Its deadlines keep running while it turns
  answers away, so a disk that stays full past a step's last deadline can fail a good order.

## What's proved
These hold for every plan, and for any sequence of hand-outs, answers, timeouts, graces, pauses,
cancellations and verdicts. They go by what services and staff have told the server, and wherever
they say confirmed or undone, a verdict counts.

The proofs are about what the rules decide and what's saved. All of them share these gaps:
- **They don't say that a change can be saved.** On a server that's short of memory or can't write,
  whatever is called accepted below can get `ERR try_later`, and a deadline or a pause can end late.
  An answer that's turned away doesn't count, so a good order can fail. That enough memory is set
  aside to prevent this is only tested.
- **Timing is only tested.** A deadline or a pause ends when a background job gets to it, which can
  take seconds after an outage. Later orders can be served meanwhile. No proof says that the job runs
  on time, or that the rules are given the right time for a hand-out, a deferral or the server's start.
- **Requests and replies are only tested:** that a valid request reaches the rules with its own
  arguments, and that the client is sent the right reply.
- They don't rule out a panic, and they assume that the store works as its authors say.

**Plans** (plans.stet, orders.stet, state.stet)
- A plan is well formed exactly when it has 1 to 64 steps, each with its own name and after the steps
  that it names. A new order gets the saved plan's steps and options, and each step relies on just
  the ones that it names. None of that changes for the life of the order.
- A new order is accepted exactly when its plan exists and each of that plan's services has a token.
  One that's refused changes nothing.
- *Only tested:* knowing which services have tokens, refusing a `PLAN` that names one without, and
  that a saved plan stays as it is until staff replace it.

**Doing and undoing** (orders.stet, guarantees.stet)
- A step is handed out only after the steps that it relies on are confirmed, and never after the
  order has failed or been canceled.
- No UNDO is offered for a step while a step that relied on it, through any chain, may be in effect.
  None is offered for an irreversible step, or for one that surely didn't happen.
- Cancellation is refused exactly when an irreversible step has been handed out, and none is ever
  handed out for a canceled order.

**Answers** (orders.stet, state.stet)
- An answer is accepted exactly when it's from the step's own service, is to a message that was
  handed out, doesn't contradict a final answer, isn't too late, and doesn't defer an UNDO or the
  last attempt. It's recorded as given, for that message, and changes no other step. A step's UNDOs
  share one answer, and confirming one after a verdict of `undone` is only a repeat.
- A DO's answer is final, and so is a confirmed UNDO. A DO counts as possibly done from the moment
  that it's handed out, and only its own service's answers, or a verdict of `undone`, can clear it.
- A step that has a note is never left without one.
- *Only tested:* which error a rejected answer gets, and that the note is the latest one.

**Deferrals** (orders.stet, state.stet)
- A deferral never stops an order, though its DO still counts as one of the step's attempts.
- It starts a pause of its seconds exactly when it's the first answer to the step's latest DO, the
  order is running and the step isn't confirmed. No other answer moves a pause, and nor does a grace.
- No DO is offered or handed out for a step during its pause, and a pause holds up no UNDO.
- The background job can find each running order's earliest pause, and ends just the pauses whose
  time has come. Each of those steps is then on offer, unless the order has stopped.
- *Only tested:* that a repeat leaves the note alone.

**Verdicts** (orders.stet, guarantees.stet, state.stet, commands.stet)
- A verdict is accepted exactly when it's a repeat, or when none of the errors under "Settling a stuck
  order" applies. A repeat leaves the order as it was. Any other goes last on the record, and changes
  only its own step's verdicts and, for `undone` and `kept`, that step's deadline.
- No verdict gets a step undone while a step that relied on it, through any chain, may be in effect.
- Once a step is settled as undone or kept, no more messages are handed out for it.
- Every verdict stays on record, unaltered, under the name that its sender signed in with.
- *Only tested:* which error a rejected verdict gets, the reply to `VERDICTS`, and which orders are
  stuck.

**Deadlines and failures** (orders.stet, guarantees.stet, state.stet)
- An order has a message on offer, or a deadline or a pause running, until it's completed, or until
  all that's left of it has to be kept. Of a canceled order, nothing is left unless staff keep a step.
- A hand-out starts a deadline of the step's timeout. Only a grace puts that off, and it changes
  nothing else. The background job can find each order's earliest deadline, and times out just the
  messages whose deadline and grace have both ended.
- No step gets more DOs than its `attempts`. An order stops exactly when it's canceled, or when a
  step that isn't confirmed has its latest DO refused or its last one expire. Its reason names such
  a step.
- No proof says that an order ends, since a service may never call in.

**Messages** (orders.stet, state.stet)
- A service is only handed one of its own messages that's on offer, with that order's details and
  the right attempt, and the order counts it. Looking for a message finds none only if no order has
  one for that service.
- A new order, or a step whose UNDO is handed out, gets a place behind every other in line. Until
  its first UNDO is handed out, a step has its order's place. For data that an earlier build saved, this
  assumes that no order's place is above the count of orders placed.
- *Checked on every call:* that the index finds the order that it has counted.
- *Only tested:* that the first in line is served first, so that every message gets its turn, and
  that `NEXT` looks for a message whenever there is one, which includes waking the workers that wait.
  So are serving those workers in turn, ending a wait for an answer, and sending a message at once.

**Status** (orders.stet, guarantees.stet, report.stet)
- An order that hasn't stopped is `completed` if all of its steps are confirmed, and otherwise
  `running`. One that has stopped is never either of those.
- An order is `unwound` exactly when it has stopped and each step was never handed out, had all of
  its attempts refused or deferred with no verdict of `done`, or is undone. One that's
  `partly_unwound` has nothing left to undo, and something kept.
- In a stopped order, the `kept` steps are exactly those that may be in effect and are irreversible
  or settled as `kept`, and all that they rely on. `undone`, `kept` and `left` count the steps that
  are undone, kept, and otherwise possibly in effect.
- Each step's outcome and undo agree with its record. A step that shows as `refused` has no
  unanswered attempt, but one that shows as `deferred` may have.
- *Only tested:* putting those values into text, and `ORDERS`.

**Access** (main.stet, talk.stet, access.stet, commands.stet)
- A request runs as the client that signed in on its connection, with the role and the name that a
  token was found under. Only staff define, place, cancel, settle or list orders, or get their
  status or verdicts, and a service takes and answers messages only under its own name. Nothing else
  changes the store, except for deadlines and pauses.
- *Only tested:* reading the tokens at startup, that each can sign in, that the token that's checked
  is the one that was sent, and that no token is logged, saved or sent back.

**Saving** (state.stet, commands.stet, waiting.stet)
- No change removes a saved order, alters what was ordered, a final answer or a verdict, or forgets
  a hand-out or that the order has stopped. That's also checked on every change.
- A request that changes something only succeeds after the store has saved a change, and a message
  is only taken for a worker if the store has saved its hand-out.
- *Only tested:* that what was saved is there after a crash or a power failure.

## What's tested
`stet prove --thorough` proves the claims, and `stet test --thorough --scripts` runs these tests.

Most are *scenes*, which run the real server on a simulated network, disk and clock. They race clients
against each other and against a deadline, cut the power at each write, and time graces and pauses
through random outages. They also draw tokens, batches of requests on a slow disk, and what a worker
sends behind a waiting `NEXT`.
- **src/main.tests** has the scenes of starting, connecting and signing in.
- **src/scenes/** has a file each for ordering, waiting, places in line, unwinding, settling,
  deferring, graces and crashes. What they share is in **helpers.tests**. Some start on
  **test/before-places** or **test/before-verdicts**, which are data folders from earlier builds.
- **src/scenes/random_runs.tests** has up to three orders and three services, with deferrals, verdicts
  and restarts that may take a token away. It compares each reply, status and list of stuck orders
  with the plain version of the server in **src/model.tests**.

The other .tests files in src/ each test the module of the same name. **orders.tests** runs one order
against unreliable services, without verdicts, and judges it by what they really did.

The scripts run the built server, for what a simulation can't show. They share **test/harness.py**.
- **test/run.py** has the checks with memory to spare. It tries the largest order, the most verdicts,
  many workers, an answer behind 8,190 `NEXT`s and too many connections, and it times `ORDERS stuck`
  among 100,000 orders.
- **test/full_server_orders.py** fills the memory with plans, orders or verdicts. It checks which
  requests are refused, and has every order finish or unwind, through refused undos, pauses and kills.
- **test/full_server_clients.py** has a full server finish the largest orders with every connection in
  use, by workers that work or wait, staff who don't read their replies, or clerks who race for the
  last of the memory.
- **slow/most_deferrals.py** defers each step of the largest orders 99 times. That takes minutes, so
  it's run by hand.

No test covers slowing down a public address that guesses short tokens, a log that's cut short by
more than a torn write, or the exit codes 1 and 4.

## How it's built
The code is in src/, and **main.stet** reads the settings and starts the server.
- **orders.stet** has the rules for one order, over **steps.stet**, **plans.stet** and
  **verdicts.stet**. **guarantees.stet** proves what follows from them.
- **state.stet** has the saved tables and their indexes, and the job that ends deadlines and pauses.
- **talk.stet** handles a connection, with **access.stet** to sign in, **protocol.stet** to parse,
  **commands.stet** to act and **report.stet** to write a status or a list.
- **changes.stet** saves a request's change. It says which requests need room, which changes take
  turns and which may use the store's reserve. **room.stet** shares out the memory, and has its figures.
- **waiting.stet** carries out a `NEXT`. **worker_lines.stet** keeps the waiting workers in line,
  **read_ahead.stet** watches their connections for an answer, and **wakeups.stet** wakes them when a
  deadline or a pause ends.
- **messages.stet**, **words.stet** and **rejection.stet** have the types for messages and answers,
  for the text that clients send, and for errors.
