# Notes

## Open questions
None.

## Rules that must always hold
Wherever a rule on this page says confirmed or undone, a verdict from staff counts.

1. No service is asked to do a step before the steps that it relies on are confirmed, or after the
   order has failed or been canceled.
2. A step is undone only after the steps that relied on it are undone.
3. A step with an unknown outcome is treated as possibly done. An order isn't reported as unwound
   while any of it may still be in effect.
4. Once an irreversible step is handed out, cancellation is refused. Nobody is asked to undo one.
5. No order is left hanging. Until it has gone as far as it can, a message is on offer, or a
   deadline or a pause is running.
6. A crash loses nothing that the server has acknowledged or handed out.
7. Only staff define, place, cancel, settle and look at orders, and a service takes and answers only
   its own messages.
8. An order keeps the steps that its plan had when it was placed. The answer to a DO never changes,
   and a step that's undone stays undone.
9. An order stops only for a cancellation, a refusal or a step's last unanswered attempt.
10. After a start, a service has its whole grace to answer a message that was out, and one that
    stays silent still times out. Nothing else puts off a deadline.
11. Undos that keep failing never keep another message on offer from its turn, and later orders
    never keep such an undo from its own.
12. A new order is accepted only if each of its services has a token.
13. No verdict gets a step undone while a step that relied on it may be in effect.
14. Once staff have settled a step as undone or kept, its service is never handed another message
    for it.
15. Every verdict stays on record, unaltered, under the name of the staff member who gave it.
16. A step isn't offered as a DO during its pause, and a running order goes on once the pause ends.
17. A deferral never stops an order.
18. A server that's short of memory lets the orders that it has accepted finish or unwind, however
    many clients it has let in. No signed-in client loses its connection because clerks filled it.
19. A message is sent as soon as it's handed out, and a waiting `NEXT` holds up no answer.
20. Every token that the server starts with can sign in.

## Other rules that a user would notice
- Messages that share their order's place in line come in the plan's order.
- A service's waiting workers are served in turn. One whose wait is over gives those ahead of it up
  to a second to take their messages, in case one is left for it.
- In data saved before UNDOs were sent back, one keeps its order's place until it's next handed out.
- A message waits without a deadline for its service to call in, even if the service's token has
  been removed. Its order stays `running` or `unwinding` meanwhile.
- An outcome is unknown when a service took a message and didn't answer in time. The step is offered
  again, and the order fails once it's out of attempts. A refusal or a deferral only speaks for its
  own attempt, so a step is possibly done unless every attempt was refused or deferred.
- A pause is over as soon as its order stops, or its step is confirmed by a late answer or a verdict.
- "In reverse order" means the reverse of the order that the plan requires, so steps that don't rely
  on each other are undone side by side.
- If an order fails after an irreversible step may have happened, that step gets no UNDO, so nor
  do the steps that it relied on. Every other step is undone, and the order ends as
  `partly_unwound` for staff to sort out. To keep a step whenever shipping goes ahead, have shipping
  rely on it.
- An undo that's refused is offered again until it's confirmed or staff settle the step, and the
  steps that it relied on wait. Its order stays in `ORDERS stuck` while the next UNDO is out.
- A step that's settled as `done` still has its service's answers and notes recorded, so an answer
  to its latest DO ends that deadline, and can't be taken back. While that deadline runs, a stopped
  order is `unwinding`, even if the step is irreversible and nothing is left to undo.
- `done` gets `cannot_settle` for a step that only its service has confirmed. A repeat of `kept`
  gets `OK` even after late answers have shown that the step never happened.
- A staff token's name may have spaces, and is saved as it is. `VERDICTS` percent-encodes its
  spaces, unprintable characters and `%`, so Ann Lee shows as `Ann%20Lee`.
- A completed order can be canceled if it has no irreversible step.
- A step's UNDO waits until its latest DO is answered or has timed out.
- A late answer to a DO counts until the step's UNDO is handed out, or it's settled as undone. After
  that it gets `too_late`.
- A refusal doesn't fail the order if a later attempt has been handed out, or another was confirmed.
- A step's UNDOs share one answer. Confirming any of them undoes it, even one that was refused.
- An irreversible step shows as `kept` while its DO is still out. If that's refused or deferred,
  the steps that it relied on are undone after all.
- An order that has stopped never goes forward again, even if the missing confirmation arrives, and
  it keeps its first reason.
- Cancellation is refused even if the irreversible step's service has since refused or deferred it.
- Deadlines, graces and pauses go by the machine's clock.
- Each start gives a new grace, so a message doesn't time out while the server keeps restarting
  within it.
- A refused UNDO's deadline is still running, so it gets a grace too. So does a deadline that passed
  before the stop, if the server hadn't yet saved the timeout.
- Orders are kept for good, so a server that runs for long enough stops taking new ones until it has
  more memory.
- An order's id is never free again. Sending the same order again gets `OK` and changes nothing.
- Memory is set aside for each order that can still change, which includes a completed one that
  could be canceled. Near the limit, a plan, order or verdict can be refused only because others are
  being saved, and be accepted a moment later.
- Staff who don't read a long list keep its turn for up to a minute, so enough of them hold up
  everyone's `ORDERS` and `VERDICTS`.
- On a full disk, new plans, orders and verdicts are refused first. Other changes use a small
  reserve, and then get `try_later` too, until there's space.
- A `SETTLE` that's a repeat, or that would be rejected anyway, gets its usual reply even from a
  server that's short of memory.
- A plan or a new order that names a service with no token gets `unknown_service` even from a server
  that's short of memory.
- A token of under 16 bytes only gets a warning at startup. Only guesses that short, from a public
  address, are slowed down, so long random tokens are the only defence.
- A token such as `HTTP/1.1` makes its `AUTH` look like a web browser's request, which is closed with
  no reply. It signs in if the line begins with a space.
- Staff and services share one pool of connections, so either can leave the other with `busy`.
- A step shows one note. A later one takes its place, but an answer without a note leaves it, and
  so does the repeat of a final answer.
- Details and notes can't hold control characters or marks that change the direction of text.
- The server closes a connection after a failed sign-in, an unknown command, a line that's too long,
  or five minutes of silence between requests.
