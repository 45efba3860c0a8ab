// Shares out the memory, so that the orders that have been accepted can always finish or unwind.
// README.md has the figures. Past 75% of the limit, the runtime kills requests and the store
// refuses answers.
import error
import server/config
import ./state { database }

// A connection's task, the input that it has read ahead, its replies, and an ordinary change.
const connection_size = 160 << 10

// Copies of the largest order, for the one request at a time that's working on it.
const working_size = 2 << 20

pub shared port Room = Budget { set_aside }

pub type Budget { max_connections: Int }

pub fn new(max_connections: Int) -> Budget { Budget { max_connections } }

fn Budget.set_aside(self) -> Int { @max_connections * connection_size + working_size }

// A new plan, order or verdict mustn't take the memory that the orders will need as they're
// answered, or that their workers will need to call in.
pub fn check() {
  if not config.has_memory_for_growth(database.state().reserved_bytes() + Room.set_aside()) {
    fail error.new(507, "the memory that's left is set aside for clients and their orders")
  }
}
