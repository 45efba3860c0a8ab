# Notes

## Rules that must always hold
Wherever a rule on this page says confirmed or undone, a verdict from staff counts.

1. No service is asked to do a step before the steps that it relies on are confirmed, during the
   step's pause, or after the order has failed or been canceled.
2. A step is undone, by its service or by a verdict, only once no step that relied on it may be in
   effect.
3. A step with an unknown outcome is treated as possibly done. An order isn't reported as unwound
   while any of it may still be in effect.
4. Once an irreversible step is handed out, cancellation is refused, whatever its service answers.
5. No service is asked to undo an irreversible step, or is handed any message for a step that staff
   have settled as undone or kept.
6. No order is left hanging. Until it has gone as far as it can, a message is on offer, or a
   deadline or a pause is running. A running order goes on once a pause ends.
7. An order stops only for a cancellation, a refusal or a step's last unanswered attempt, and never
   for a deferral. It then keeps that reason, and never goes forward again.
8. An order keeps the steps that its plan had when it was placed. The answer to a DO never changes,
   a step that's undone stays undone, and every verdict stays on record, unaltered, under the name
   of the staff member who gave it.
9. A crash loses nothing that the server has acknowledged or handed out.
10. After a start, a service has its whole grace to answer a message that was out, and one that
    stays silent still times out. Nothing else puts off a deadline.
11. Undos that keep failing never keep another message on offer from its turn, and later orders
    never keep such an undo from its own.
12. A message is sent as soon as it's handed out, and a waiting `NEXT` holds up no answer.
13. Only staff define, place, cancel, settle and look at orders, and a service takes and answers
    only its own messages.
14. A new order is accepted only if each of its services has a token, and every token that the
    server starts with can sign in.
15. A server that's short of memory lets the orders that it has accepted finish or unwind, however
    many clients it has let in. No signed-in client loses its connection because clerks filled it.

## Other rules that a user would notice
These are the ones that neither SPEC.md nor README.md gives.

- **Ids.** An order's id is never free again. Sending the same order again gets `OK` and changes
  nothing.
- **Places in line.** Messages that share their order's place come in the plan's order. In data
  saved before UNDOs were sent back, one keeps its order's place until it's next handed out.
- **Waiting for a worker.** A message waits without a deadline for its service to call in, even if
  the service's token has been removed. Its order stays `running` or `unwinding` meanwhile.
- **Waiting for a message.** A worker whose wait is over gives those ahead of it up to a second to
  take their messages, in case one is left for it.
- **Late answers.** An answer to a DO only speaks for its own attempt, and counts until the step's
  UNDO is handed out or the step is settled as undone. After that it gets `too_late`. A refusal
  doesn't fail the order if a later attempt has been handed out, or another was confirmed. A step
  that's settled as `done` still has its service's answers and notes recorded, and they're final.
- **Pauses.** A pause is over as soon as its step is confirmed.
- **Reverse order.** This means the reverse of the order that the plan requires, so steps that don't
  rely on each other are undone side by side.
- **A DO that's still out.** A step's UNDO waits until its latest DO is answered or has timed out,
  even if the step is settled as `done`. A stopped order is `unwinding` until then, even if nothing
  is left to undo. An irreversible step shows as `kept` meanwhile, and if it turns out not to have
  happened, the steps that it relied on are undone after all.
- **Stuck orders.** An order stays in `ORDERS stuck` while the next UNDO is out.
- **Graces.** Each start gives a new one, so a message doesn't time out while the server keeps
  restarting within it. A refused UNDO's deadline is still running, so it gets a grace too. So does
  a deadline that passed before the stop, if the server hadn't yet saved the timeout.
- **A full memory.** An `ORDER` whose id is taken, a `SETTLE` that's a repeat or would be rejected,
  and a plan or an order that names a service with no token all get their usual replies, and not
  `try_later`. Near the limit, a plan, order or verdict can be refused only because others are being
  saved, and be accepted a moment later.
- **A full disk.** New plans, orders and verdicts are refused first. Other changes use a small
  reserve, and then get `try_later` too, until there's space.
- **Tokens.** One of under 16 bytes only gets a warning at startup. Only guesses that short, from a
  public address, are slowed down, so long random tokens are the only defence. One such as
  `HTTP/1.1` makes its `AUTH` look like a web browser's request, which is closed with no reply, so
  it only signs in if the line begins with a space.
- **Staff names.** One may have spaces, and is saved as it is. `VERDICTS` percent-encodes its spaces,
  unprintable characters and `%`, so Ann Lee shows as `Ann%20Lee`.
- **Details and notes.** They can't hold control characters or marks that change the direction of
  text. An answer without a note leaves the step's note, and so does the repeat of a final answer.
- **Sharing the server.** Staff and services have one pool of connections, so either can leave the
  other with `busy`. Staff who don't read a long list keep its turn for up to a minute, so enough of
  them hold up everyone's `ORDERS` and `VERDICTS`.
- **Closing a connection.** The server does so after a failed sign-in, an unknown command, a line
  that's too long, or five minutes of silence between requests.
