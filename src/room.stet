// Shares out the memory, so that the orders that have been accepted can always finish or unwind.
// README.md has the figures. Past 75% of the limit, the runtime kills requests and the store
// refuses answers.
import error
import runtime
import system
import server/config
import server/slots
import ./state { database }

// A connection's task, the input that it has read ahead, its replies, and an ordinary change.
const connection_size = 160 << 10

// Copies of the largest order, for the one request at a time that's working on it.
const working_size = 2 << 20

// The program's own code counts toward the limit, beyond an eighth of it.
const code_size = 6 << 20

// There's a slot for each this many bytes of the limit. Each takes up to about 500 KB, so together
// they fit between the 70% that new orders can fill and the 75% at which requests are killed.
const limit_per_slot = 12 << 20

pub shared port Room = Budget { set_aside, add, remove }

// `admitted` has the size of each plan, order or verdict that's been let in but isn't saved yet.
pub type Budget { max_connections: Int, admitted: List<Size> = [] }

// Keep this until the change has ended, so that others can't be given the same memory.
pub unique type Admission { size: Size } cleanup Room.remove(size)

pub fn new(max_connections: Int) -> Budget { Budget { max_connections } }

fn Budget.set_aside(self) -> Int {
  // Each counts as the largest, since an order may get a plan that was admitted just before it.
  being_saved = @admitted.size * (@admitted.max() else 0)
  @max_connections * connection_size + working_size + being_saved
}

fn Budget.add(edit self, size: Size) -> Admission {
  @admitted.push(size)
  Admission { size }
}

fn Budget.remove(edit self, size: Size) {
  _ = @admitted.swap_remove(@admitted.find(size) else panic("an admission is only removed once"))
}

// A new plan, order or verdict mustn't take the memory that the orders will need as they're
// answered, or that their workers will need to call in. Returns none if it would.
pub fn admit(size: Size) -> Admission? {
  admission = Room.add(size)
  needed = database.state().reserved_bytes() + Room.set_aside() + room_for_code()
  if config.has_memory_for_growth(needed) { admission } else { none }
}

fn room_for_code() -> Int {
  limit = runtime.read(:memory_limit) else return 0
  max(code_size - limit / 8, 0)
}

pub fn shortage() -> error.Error {
  error.new(507, "the memory that's left is set aside for clients and their orders")
}

// A connection only has room for a copy of an ordinary order, so a larger one takes a slot.
pub fn in_turn_to_change<R, E>(change: fn() -> R fails E | error.Error) -> R fails E | error.Error {
  in_slot("changes", change)
}

// A list can take more memory than a connection has for it, and keeps it until the client has read
// it. So `reply` has to both build it and send it.
pub fn in_turn_to_list<R, E>(reply: fn() -> R fails E | error.Error) -> R fails E | error.Error {
  in_slot("lists", reply)
}

fn in_slot<R, E>(kind: Str, work: fn() -> R fails E | error.Error) -> R fails E | error.Error {
  slots.run_when_free(kind, slot_count, forever, work)
    else fail error.new(503, "the server is stopping")
}

fn slot_count() -> Int? {
  limit = runtime.read(:memory_limit) else return system.no_limit
  max(limit / limit_per_slot, 1)
}
