// The one way that a request changes the store, and how each kind fares when memory or disk is
// short. What adds data is refused first, so that the orders already accepted can finish or unwind.
import server/rules
import ./protocol { StaffRequest }
import ./rejection { Rejection }
import ./room { Admission }
import ./state { database, State }
import ./words { Name }

// ## Which requests need room

// Fails if the request would add data that there's no room for. Keep the result until its change
// has ended.
pub fn admit(request: StaffRequest, with_tokens: Set<Name>) -> Admission? {
  size = try room_needed(request)
  admission = room.admit(size, database.state().room_to_grow())
  if admission is none and is_new(request, with_tokens) { fail room.shortage() }
  admission
}

// A cancellation, like all that a service sends, uses the room that was set aside for its order.
fn room_needed(request: StaffRequest) -> Size? {
  match request {
    :define_plan(_, plan) => room.to_add(plan)
    :place_order(_, plan, _) => database.state().room_to_order(plan)
    :settle(_, _, _, _) => room.to_add_verdict
    :cancel(_) | :status(_) | :verdicts(_) | :list(_, _) => none
  }
}

// Returns false if the order's id is taken or the verdict is a repeat. It fails for a service with
// no token or a verdict that can't be given, so that staff aren't told to try those later.
fn is_new(request: StaffRequest, with_tokens: Set<Name>) -> Bool {
  match request {
    :define_plan(_, plan) => {
      plan.check_services(with_tokens)
      true
    }
    :place_order(id, plan, _) => {
      if database.state().has_order(id) { return false }
      if database.state().plan(plan) is some(found) { found.check_services(with_tokens) }
      true
    }
    :settle(id, step, verdict, _) =>
      database.state().order(id).step_to_settle(step, verdict) is not none
    :cancel(_) | :status(_) | :verdicts(_) | :list(_, _) => false
  }
}

// ## Which take turns, and which may use the store's reserve

// A change to a saved order keeps a copy of it until it's on disk, so those take turns while any
// order is very large. A new plan or order needn't, since it was given room for its own size.
//
// The store keeps some memory and disk in reserve. That's for the changes that an order can't
// finish or unwind without, which include the end of a deadline or a pause (state.stet).
pub table Kind | takes_turns: Bool | may_use_reserve: Bool {
  plan         | false             | false
  order        | false             | false
  verdict      | true              | false
  cancellation | true              | true
  hand_out     | true              | true
  answer       | true              | true
}

// Returns once the change is on disk.
pub fn save<R: Copy + Owned>(
  kind: Kind,
  apply: pure fn(edit State, Moment) -> R fails Rejection uses nothing,
) -> R {
  if kind.takes_turns and database.state().has_large_orders() {
    room.in_turn_to_change(() => save_now(kind, apply))
  } else {
    save_now(kind, apply)
  }
}

fn save_now<R: Copy + Owned>(
  kind: Kind,
  apply: pure fn(edit State, Moment) -> R fails Rejection uses nothing,
) -> R {
  database.change(rules.no_caller(), (state, tx) => {
    if kind.may_use_reserve { tx.allow_when_full() }
    apply(edit state, tx.now)
  })
}
