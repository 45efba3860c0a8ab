// The one way that a request changes the store, and how each kind fares when memory or disk is
// short. What adds data is refused first, so that the orders already accepted can finish or unwind.
import server/rules
import ./rejection { Rejection }
import ./room
import ./state { database, State }

// A change to a saved order keeps a copy of it until it's on disk, so those take turns while any
// order is very large. A new plan or order needn't, since it was given room for its own size.
//
// The store keeps some memory and disk in reserve. That's for the changes that an order can't
// finish or unwind without, which include the end of a deadline or a pause (state.stet).
pub table Kind | takes_turns: Bool | may_use_reserve: Bool {
  plan         | false             | false
  order        | false             | false
  verdict      | true              | false
  cancellation | true              | true
  hand_out     | true              | true
  answer       | true              | true
}

// Returns once the change is on disk.
pub fn save<R: Copy + Owned>(
  kind: Kind,
  apply: pure fn(edit State, Moment) -> R fails Rejection uses nothing,
) -> R {
  if kind.takes_turns and database.state().has_large_orders() {
    room.in_turn_to_change(() => save_now(kind, apply))
  } else {
    save_now(kind, apply)
  }
}

fn save_now<R: Copy + Owned>(
  kind: Kind,
  apply: pure fn(edit State, Moment) -> R fails Rejection uses nothing,
) -> R {
  database.change(rules.no_caller(), (state, tx) => {
    if kind.may_use_reserve { tx.allow_when_full() }
    apply(edit state, tx.now)
  })
}
