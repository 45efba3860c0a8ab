# Reviews
Bugs 1, 2, 4 and 5 have since been fixed, as has the answer that waits behind a `NEXT`. The owner has
decided that the rest stays as it is.

## 2027-01-08, of a4aceb9
Everything here was seen on the built server.

### Bugs, worst first
**1. A full server with many waiting workers turns away its orders' answers, and good orders fail.**
- *Input.* Start with `STET_MEMORY=48M`.
  1. Send `PLAN q s0 by printer timeout 2; …; s63 by printer timeout 2`, and `ORDER q q` with 4,096
     bytes of details.
  2. Send `PLAN p a by keys irreversible`. Place orders on it with 4,000 bytes of details, and
     confirm each before the next, until one gets `ERR try_later`. That takes about 6,860.
  3. Sign in 381 engravers, which is all that the server admits beside staff, keys and the printer.
     Each sends `NEXT 600`.
  4. The printer takes each message, and confirms it at once with a note of 256 bytes.
- *Right answer.* Each confirmation gets `OK`, and `q` completes. NOTES.md says that a server that's
  short of memory "lets its orders finish or unwind".
- *What it did.* In three runs it handed out all 64 DOs, and 62 to 64 of the confirmations got
  `ERR try_later`. So did `CANCEL q`, until the engravers left. The steps stayed `sent` past their
  deadlines.
- *With 360 engravers* it saved the timeouts, but still turned away nearly all the answers. So it
  handed the steps out three times, **failed the order as `unanswered:s0`**, sent UNDOs, and turned
  away most of their confirmations too. It failed the order with `256M` and 2,045 engravers as well.
- *Other sizes.* Five orders of 16 steps with short details also had answers turned away, and so did
  five of 4 steps with the longest details. It happens to `DEFER` too, and at the default timeout. It
  didn't happen with 330 engravers, or with short details and short notes.

**2. A token with a space in it is accepted at startup, but can never sign in.**
- *Input.* Start with `SERVICE_TOKENS='printer:correct horse battery staple'`, and send
  `AUTH SERVICE correct horse battery staple`. Staff send `PLAN p b by printer` and `ORDER 1 p`.
- *Right answer.* The printer signs in, or else the server refuses the setting. README.md doesn't
  rule out spaces, and rule 12 is there to keep out orders whose service can't call in.
- *What it did.* It started with no warning about the token, and the printer got `ERR denied`. The
  plan and the order got `OK`, so the order is `running` with a message that nobody can take.

**3. Just after a start, a step whose pause has ended can lose its place in line.** This is minor,
since it rights itself within seconds.
- *Input.* On `PLAN p e by engraver timeout 600`, place 201 orders and take their DOs. Defer each for
  3 seconds, the oldest order's last. Kill the server, start it 5 seconds later, and send `NEXT`s as
  soon as it listens.
- *Right answer.* The oldest order's DO comes first. The ticket says that the step is offered "in its
  order's place in line", and that a restart doesn't lengthen a pause.
- *What it did.* That DO came 10th. With 100,000 of the engraver's pauses ending in the outage, a
  printer whose own pause had ended 5 seconds before the start got a later order's DO, then `NONE`,
  and its deferred step 2 seconds after that. A later order also went ahead of a single pause that
  ended while the server couldn't write.

### For the owner to decide
The ticket, README.md or NOTES.md allows each of these, but each could hurt a user.
- **An order whose shipping was deferred can't be stopped during the pause.** After
  `DEFER DO 2 ship 1 86400`, nothing has shipped. But `CANCEL` gets `irreversible`, each verdict gets
  `cannot_settle`, and the warehouse's `REFUSE` gets `already_answered`.
- **Deferrals use up attempts.** With the default of three, two deferrals and one missed answer fail
  the order. An engraver that stops at `ERR last_attempt` is reported as `unanswered` and `unknown`.
- **`deferred` can hide a step that's possibly done,** if an earlier attempt timed out. It gets an
  UNDO, against the ticket but as SPEC.md asks. This is the open question in NOTES.md.
- **A parcel can ship with its code withdrawn.** If `ship` doesn't rely on `code`, and is confirmed
  just after its last deadline, the order still fails and `code` gets an UNDO.
- **A server that can't write fails good orders.** A confirmation that came in time got `try_later`,
  and the order then stopped as `unanswered`.
- **A full server refuses verdicts,** so its stuck orders can't be settled. Completed orders that
  could be canceled are enough to fill it: 31,600 of one step each, in 48 MB.
- **An UNDO for a service that has lost its token waits for good,** and isn't in `ORDERS stuck`.
- **A later note replaces the one that staff need.** `REFUSE UNDO … press is down` erased
  "copy 17 of 500".
- **One service can take every connection,** and staff then get `ERR busy`.
- **A server that keeps restarting never times a message out.**
- **Tokens can be guessed quickly,** at 8,500 tries a second on loopback.

Two more come from the server library, and neither page mentions them:
- A log that's cut in half after a kill is taken for a torn write. The server started without 19 of
  its 20 orders, and only logged that it had removed 27 bytes. After a clean stop, it refuses to start.
- On a full server, about 400 strangers that each sent 16,000 bytes with no line ending got a signed-in
  staff connection reset.

### Tried, with no fault found
- 4,500 random orders with 16 workers that defer, refuse, go silent and answer late, through
  cancellations, kills and shutdowns. Judged by what the workers really did, no message came twice,
  before its time or during a pause, and every order ended in a true phase.
- The edges of `DEFER`'s numbers, keywords as names, odd Unicode, details that look like commands,
  pipelining, 16 clerks sending the same orders, and 800 workers calling in at once.
- A plan in which each of 64 steps relies on all before it, and one that names a step 8,000 times.
- A log that's emptied, removed or has a flipped bit, a folder that's replaced while in use or reached
  through a link, a second server on the same data, and a process that's frozen past a deadline.

## 2027-01-08, a second review, of 162b8a3
The code is the same as above, so this looks elsewhere. Everything was seen on the built server.
Disk errors, a slow disk and clock changes were faked in that one process's system calls.

### Bugs, worst first
Both need unusual input.

**4. A batch of `NEXT`s can get its DOs after their deadlines, so good orders fail.**
- *Input.* Send `PLAN p s0 by keys timeout 1 attempts 1; …; s63 by keys timeout 1 attempts 1`, and
  place 200 orders. Each of 32 workers sends 400 `NEXT` lines in one write, and confirms each message
  as it reads it, on a second connection.
- *Right answer.* A DO reaches its worker with about its whole timeout left. README.md calls that
  "the seconds that its service has to answer", and doesn't rule out batches, which its own tests use.
- *What it did.* In three runs, the workers waited 0.9 to 1.3 seconds for their first reply, with
  the deadlines already running. **No order completed,** and 163 to 186 had failed as `unanswered` by
  the end of the batches. With batches of 1 or 20, the first reply took 60 ms at most, and all 200
  completed. They also did at the default timeout.
- *One worker is enough on a slow disk.* With 10 ms added to each sync, 800 orders of one step with
  `timeout 5 attempts 1`, and 800 `NEXT`s, the first reply took 13.5 seconds. By then 307 orders had
  failed, and the same batch held 306 of their UNDOs.

**5. A server that has just filled up with very large orders resets its workers' connections.** This
is minor, since the plan is contrived, and it cleared once the clerks stopped.
- *Input.* Start with `STET_MEMORY=48M`. Send `PLAN p a by keys; b by keys after a,a,…,a`, with 8,000
  `a`s, and `ORDER first p`. Then 16 clerks place orders on it until each is turned away, and leave.
  At once, keys sends `NEXT`, and staff send `CANCEL first`.
- *Right answer.* `DO first a 1` and `OK`, since NOTES.md says that a full server lets its orders
  finish or unwind. At worst, README.md allows `ERR try_later`.
- *What it did.* In five runs of five, it reset both connections with no reply, and it logs
  `task stopped: Memory`. A small order behind `first` was held up too. `NEXT` worked 3 seconds later,
  though one `CANCEL` was still reset. Unlike bug 1, this needs no waiting workers. It didn't happen
  with one or two clerks, with 4,000 `a`s, or at `96M`.

### For the owner to decide
Nothing rules these out, but each could hurt a user.
- **A parcel that shipped can be reported as `unwound`, though the warehouse said so.** After a
  mistaken `SETTLE 1 ship undone never left`, `CONFIRM DO 1 ship 1 tracking 99` gets `too_late`. It's
  in no status, list or log, and the book is undone.
- **A step that's done twice leaves no sign.** An irreversible step has three attempts by default.
  The warehouse confirmed two, with different tracking numbers, and the status shows only the second.
- **A lost DO with a long timeout holds up a cancellation for all of it.** An engraver sent `NEXT`
  and hung up, on a step with a week's timeout. After `CANCEL`, no UNDO is offered, `undone` and `kept`
  get `still_out`, and the order isn't in `ORDERS stuck`.
- **An answer waits behind a `NEXT` on the same connection.** With `timeout 2 attempts 1`, a worker
  took a DO, sent `NEXT 5`, and confirmed 0.1 seconds later. The order failed as `unanswered`, the
  `NEXT` got the UNDO, and the confirmation got `too_late`. README.md doesn't warn of this.
- **A clock that's put forward just after a start takes away the grace,** as when a machine boots
  and then sets its time. A jump of ten minutes failed an order two seconds into its minute of grace.
  A jump back of 30 seconds stretched a pause of 3 seconds to 33, though it began after the jump.
- **Placing a canceled order again gets `OK` and does nothing,** even if its plan has been replaced
  since. Staff who cancel an order to mend its plan could think that it's running again.
- **Pasted details can be refused for a reason that staff can't see.** A Hebrew name that ends in an
  invisible right-to-left mark just gets `malformed`.

### Tried, with no fault found
- 3,000 random orders with 16 unreliable workers, and four clerks giving random verdicts, through 24
  kills and shutdowns. The record held exactly the 4,093 verdicts that got `OK`, no message came
  twice, all that a kept step relied on was kept, and every order ended.
- A disk that's full for up to 140 seconds, and writes or syncs that fail. A failed sync got
  `maybe_saved`, nothing that got `try_later` was saved, and work went on within a second of the cure.
- Filling 48 MB with up to 340,000 orders, in five ordinary or dense shapes, and restarting at that
  limit. Also 370 clerks racing for the last of the memory, which let in more orders than one clerk
  gets (131 against 77), though they all finished.
- A full server's data from the build before `DEFER`, and a deploy by `STET_TAKE_OVER` under load.
- 64 waiting workers woken in turn by one order, a `NEXT` that outlasts the five idle minutes, lines
  at the size limit with either ending, huge attempt numbers, and a dozen odd settings for tokens.
