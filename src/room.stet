// Shares out the memory, so that the orders that have been accepted can always finish or unwind.
// Every figure for memory in README.md follows from this file. The sizes are generous estimates, in
// bytes, and only the full_server scripts in test/ show that they're enough.
//
// New data may fill 70% of the limit, less all that's set aside. Past 75%, the runtime kills
// requests and the store refuses answers.
import error
import runtime
import system
import server/config
import server/slots
import ./orders { Order }
import ./plans { Definition, Plan }
import ./words { max_note_size, Name }

// ## What plans, orders and verdicts take

// A large row can take twice its size in memory, and there's one more copy while it's being saved.
const copies_at_rest = 2
const copies_while_saving = 3

// A new order apart from its steps. Most of it is for the copies of the longest details.
const new_order_size = 16 << 10

// A new step apart from its `after`. Up to 2.2 KB of it is the step's room to grow.
const new_step_size = 3 << 10

// The copies of a new verdict that has the longest reason and staff name.
pub const to_add_verdict = 2 << 10

// What each name after `after` takes besides its letters: its Text, and its step's position.
const need_overhead = 48

// What a verdict takes besides its reason and its staff name: its record, and its step's name.
const verdict_overhead = 160

// A step's deadline, its pause, its counts, its place in line, its name as a reason to stop, its
// order's entry among the stuck ones, and the store's own use.
const step_overhead = 192

const answer_size = 4        // The answer to one DO, on record.
const entries_per_offer = 2  // Two indexes have a message's service and its order's id.

// An order is very large once its `after`s and its verdicts take more than this. That's some 300
// names after `after`.
const large_order_size = 16 << 10

// The room to save this plan, or an order on it.
pub fn to_add(plan: Plan) -> Size {
  new_order_size + plan.entries.sum(entry => {
    new_step_size + copies_while_saving * size_of_needs(entry.definition)
  })
}

// The room for all that an order may still add, with its entries in the indexes. It's about 1 KB
// for each step.
pub fn to_grow(id: Name, order: Order) -> Size {
  if order.is_final() { return 0 }
  growth = order.steps.sum(step => {
    answers = max_note_size - step.note.size + answer_size * step.definition.max_attempts
    offers = entries_per_offer * (id.size + step.definition.service.size)
    answers + offers + step_overhead
  })

  copies_at_rest * growth
}

// Whether a copy of the order takes more memory than a connection has for it.
pub fn is_large(order: Order) -> Bool {
  needs = order.steps.sum(step => size_of_needs(step.definition))
  verdicts =
    order.settlements.sum(given => given.staff_name.size + given.reason.size + verdict_overhead)
  needs + verdicts > large_order_size
}

// `after` can repeat a name, so only the length of a line limits this, to about 400 KB.
fn size_of_needs(definition: Definition) -> Size {
  definition.after.sum(name => name.size + need_overhead)
}

// ## Connections

// One connection is let in for each this many bytes of the limit.
const limit_per_connection = 768 << 10

// What's set aside for each, whether or not it's open: its task, the input that it has read ahead,
// its replies, and an ordinary change.
const connection_size = 160 << 10

// The listener lets in as many connections as fit in half of the limit, which is more than can be
// set aside for them. So it's told this size, and not the real one.
pub const connection_size_for_listener = limit_per_connection / 2

// ## Admitting new data

// Copies of the largest order, for the one request at a time that's working on it.
const working_size = 2 << 20

// The program's own code counts toward the limit, beyond an eighth of it.
const code_size = 6 << 20

pub shared port Room = Budget { set_aside, add, remove }

// `admitted` has the size of each plan, order or verdict that's been let in but isn't saved yet.
pub type Budget { max_connections: Int, admitted: List<Size> = [] }

// Keep this until the change has ended, so that others can't be given the same memory.
pub unique type Admission { size: Size } cleanup Room.remove(size)

pub fn new(max_connections: Int) -> Budget { Budget { max_connections } }

fn Budget.set_aside(self) -> Int {
  // Each counts as the largest, since an order may get a plan that was admitted just before it.
  being_saved = @admitted.size * (@admitted.max() else 0)
  @max_connections * connection_size + working_size + being_saved
}

fn Budget.add(edit self, size: Size) -> Admission {
  @admitted.push(size)
  Admission { size }
}

fn Budget.remove(edit self, size: Size) {
  _ = @admitted.swap_remove(@admitted.find(size) else panic("an admission is only removed once"))
}

// A new plan, order or verdict mustn't take the memory that the orders will need as they're
// answered, or that their workers will need to call in. Returns none if it would. `room_to_grow`
// is the total for all of the orders.
pub fn admit(size: Size, room_to_grow: Int) -> Admission? {
  admission = Room.add(size)
  needed = room_to_grow + Room.set_aside() + room_for_code()
  if config.has_memory_for_growth(needed) { admission } else { none }
}

fn room_for_code() -> Int {
  limit = runtime.read(:memory_limit) else return 0
  max(code_size - limit / 8, 0)
}

pub fn shortage() -> error.Error {
  error.new(507, "the memory that's left is set aside for clients and their orders")
}

// ## Taking turns

// There's a slot for each this many bytes of the limit. Each takes up to about 500 KB, so together
// they fit between the 70% that new orders can fill and the 75% at which requests are killed.
const limit_per_slot = 12 << 20

// A connection only has room for a copy of an ordinary order, so a larger one takes a slot.
pub fn in_turn_to_change<R, E>(change: fn() -> R fails E | error.Error) -> R fails E | error.Error {
  in_slot("changes", change)
}

// A list can take more memory than a connection has for it, and keeps it until the client has read
// it. So `reply` has to both build it and send it.
pub fn in_turn_to_list<R, E>(reply: fn() -> R fails E | error.Error) -> R fails E | error.Error {
  in_slot("lists", reply)
}

fn in_slot<R, E>(kind: Str, work: fn() -> R fails E | error.Error) -> R fails E | error.Error {
  slots.run_when_free(kind, slot_count, forever, work)
    else fail error.new(503, "the server is stopping")
}

fn slot_count() -> Int? {
  limit = runtime.read(:memory_limit) else return system.no_limit
  max(limit / limit_per_slot, 1)
}
