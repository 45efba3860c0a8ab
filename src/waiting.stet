// The workers that are waiting for a message. Each service has one line, first come, first served.
//
// This doesn't use server/waiters, because nothing that a client sends can end one of its waits.
import net
import tasks
import server/listener
import server/saved_state
import ./changes
import ./messages { Message }
import ./protocol
import ./state { database, State }
import ./words { Name }

const shortest_sleep = 20ms  // Time for the job to save what has just come due.
const longest_sleep = 500ms  // Less than any timeout or pause, so that a new one is seen in time.
const longest_wait = 1s  // Nothing wakes a worker for a shutdown, so it looks this often.
const max_overtime = 1s  // How long a worker whose wait is over gives the workers ahead of it.
const max_read_ahead = 65_536  // Bytes behind a NEXT that are searched for an answer.

pub shared port Waiting = Lines { join, remove, wake, position_of }

// A worker is known by the key that wakes it. It stays in line until its hand-out is saved.
pub type Lines { workers: Map<Name, List<tasks.Notify>> = Map() }

// However a NEXT ends, its worker leaves the line.
unique type Place { service: Name, key: tasks.Notify } cleanup leave(service, key)

const line_moved = tasks.Notify.new()

pub fn new() -> Lines { Lines {} }

fn Lines.join(edit self, service: Name) -> Place {
  key = tasks.Notify.new()
  @workers.get_or_insert(service, []).push(key)
  Place { service, key }
}

fn Lines.remove(edit self, service: Name, key: tasks.Notify) {
  @workers.get_or_insert(service, []).retain(other => other != key)
}

fn Lines.wake(self, service: Name, count: Size) {
  line = @workers.get(service) else return
  for key in line.first_items(count) { key.wake_all() }
}

fn Lines.position_of(self, service: Name, key: tasks.Notify) -> Size {
  @workers.get(service)?.find(key) else panic("a worker that has a place is in line")
}

fn leave(service: Name, key: tasks.Notify) {
  Waiting.remove(service, key)
  wake_line(service)
}

fn on_offer(service: Name) -> Size { database.state().count_messages_for(service) }

// Whether there's a message for this worker, and for each that's ahead of it.
fn Place.has_turn(self) -> Bool { Waiting.position_of(@service, @key) < on_offer(@service) }

fn wake_line(service: Name) {
  Waiting.wake(service, on_offer(service))
  line_moved.wake_all()
}

// Call this after a change that may have put one of the order's messages on offer.
pub fn wake_workers(order_id: Name) {
  for step in database.state().order(order_id).steps { wake_line(step.definition.service) }
}

// The job that ends deadlines and pauses can't wake workers, so this runs beside it and does.
// Without it, they'd notice by themselves, up to a second later. It doesn't use `database.watch`,
// which slows down every save and takes memory that a full server doesn't have.
pub fn wake_workers_when_due(services: Set<Name>) {
  while tasks.sleep(time_to_next_look()) is :woke {
    for service in services { wake_line(service) }
  }
}

fn time_to_next_look() -> Duration {
  due = database.state().next_due() else return longest_sleep
  min(max(due - Clock.now(), shortest_sleep), longest_sleep)
}

// Returns none if there's no message by the time that the wait is over.
pub fn next_message(
  edit connection: listener.Connection,
  service: Name,
  timeout: Duration,
) -> Message? {
  ends_at = Clock.monotonic() + timeout

  // The earlier replies mustn't wait too. They go first, so that a slow reader can't stall the
  // line.
  if timeout > 0s { connection.flush() }
  place = Waiting.join(service)
  while place.has_turn() or wait_for_turn(edit connection, place, ends_at) {
    if take_message(service) is some(message) { return message }

    // A change that's still being saved has taken it off offer.
    if tasks.sleep(1ms) is not :woke { break }
  }

  none
}

// The wait is over at `ends_at`, once an answer has arrived, or once the server is stopping.
fn wait_for_turn(
  edit connection: listener.Connection,
  place: Place,
  ends_at: MonotonicTime,
) -> Bool {
  while Clock.monotonic() < ends_at and not listener.is_draining() and not tasks.is_canceled() {
    if finds_answer(edit connection, place) { break }
    if place.has_turn() { return true }
    wait_for_news(edit connection, place, min(ends_at - Clock.monotonic(), longest_wait))
  }

  // The workers ahead may already have their messages, so what's on offer may yet be this one's.
  _ = line_moved.wait_until(max_overtime, () => place.has_turn() or on_offer(place.service) == 0)
  place.has_turn()
}

// Looks through what has arrived behind the NEXT, and leaves it for later reads. If there's no
// answer and the client has left, this fails, so that no message is handed to it.
fn finds_answer(edit connection: listener.Connection, place: Place) -> Bool {
  while not protocol.has_answer(connection.buffered()) {
    if not has_room_to_read(connection) or Net.peek(connection.socket) is :quiet { return false }

    // Unlike `fill_buffer`, this doesn't count the wait against the time that a request may take to
    // arrive. It only reports a close once, so that's told by there being no more input.
    size = connection.buffered_size()
    _ = connection.wait_for(place.key, 0s, () => false)
    if connection.buffered_size() == size { fail listener.EndReason.closed }
  }

  true
}

fn has_room_to_read(connection: listener.Connection) -> Bool {
  connection.buffered_size() < max_read_ahead
}

// Waits for the worker to be woken, or for its client to send something or leave. The connection's
// own waits either ignore input, or mistake queued requests for a slow one and time out.
fn wait_for_news(edit connection: listener.Connection, place: Place, timeout: Duration) {
  if has_room_to_read(connection) {
    _ = tasks.cancel_on_wake(place.key, () => {
      tasks.limit_waits(timeout, () => Net.wait_for_any([connection.socket], []))
    })
  } else if connection.wait_for(place.key, timeout, () => place.has_turn()) is :peer_closed {
    fail listener.EndReason.closed
  }
}

// The hand-out is saved before it's sent, so a crash can't hide a step that may have happened.
fn take_message(service: Name) -> Message? {
  claim if succeeds and result is some(message) {
    any saved_state.Database<State>.change<Message?>(_, _) returned saved { saved == message }
  }

  changes.save(:hand_out, (state, now) => state.take_message(service, now))
}
