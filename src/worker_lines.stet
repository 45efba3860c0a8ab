// The workers that are waiting for a message. Each service has one line, first come, first served.
//
// This doesn't use server/waiters, because nothing that a client sends can end one of its waits.
import tasks
import ./state { database }
import ./words { Name }

pub shared port WorkerLines = Lines { join, remove, wake, position_of }

// A worker is known by the key that wakes it. It stays in line until its hand-out is saved.
pub type Lines { workers: Map<Name, List<tasks.Notify>> = Map() }

// However a NEXT ends, its worker leaves the line.
pub unique type Worker { service: Name, pub readonly key: tasks.Notify } cleanup leave(service, key)

const line_moved = tasks.Notify.new()

pub fn new() -> Lines { Lines {} }

fn Lines.join(edit self, service: Name) -> Worker {
  key = tasks.Notify.new()
  @workers.get_or_insert(service, []).push(key)
  Worker { service, key }
}

fn Lines.remove(edit self, service: Name, key: tasks.Notify) {
  @workers.get_or_insert(service, []).retain(other => other != key)
}

fn Lines.wake(self, service: Name, count: Size) {
  line = @workers.get(service) else return
  for key in line.first_items(count) { key.wake_all() }
}

fn Lines.position_of(self, service: Name, key: tasks.Notify) -> Size {
  @workers.get(service)?.find(key) else panic("a worker is in line until it's dropped")
}

fn leave(service: Name, key: tasks.Notify) {
  WorkerLines.remove(service, key)
  wake_line(service)
}

fn on_offer(service: Name) -> Size { database.state().count_messages_for(service) }

// Whether there's a message for this worker, and for each that's ahead of it.
pub fn Worker.has_turn(self) -> Bool {
  WorkerLines.position_of(@service, @key) < on_offer(@service)
}

// Waits until it's this worker's turn, or those ahead of it have taken every message.
pub fn Worker.wait_for_those_ahead(self, timeout: Duration) {
  _ = line_moved.wait_until(timeout, () => @has_turn() or on_offer(@service) == 0)
}

// Wakes as many of the service's workers as it has messages on offer.
pub fn wake_line(service: Name) {
  WorkerLines.wake(service, on_offer(service))
  line_moved.wake_all()
}

// Call this after a change that may have put one of the order's messages on offer.
pub fn wake_workers(order_id: Name) {
  for step in database.state().order(order_id).steps { wake_line(step.definition.service) }
}
