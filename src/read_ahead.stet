// Watches a waiting worker's connection, for an answer that arrives behind its NEXT.
import net
import tasks
import server/listener
import ./protocol
import ./worker_lines { Worker }

const max_read_ahead = 65_536  // Bytes behind a NEXT that are searched for an answer.

// Looks through what has arrived behind the NEXT, and leaves it for later reads. If there's no
// answer and the client has left, this fails, so that no message is handed to it.
pub fn finds_answer(edit connection: listener.Connection, worker: Worker) -> Bool {
  while not protocol.has_answer(connection.buffered()) {
    if not has_room_to_read(connection) or Net.peek(connection.socket) is :quiet { return false }

    // Unlike `fill_buffer`, this doesn't count the wait against the time that a request may take to
    // arrive. It only reports a close once, so that's told by there being no more input.
    size = connection.buffered_size()
    _ = connection.wait_for(worker.key, 0s, () => false)
    if connection.buffered_size() == size { fail listener.EndReason.closed }
  }

  true
}

fn has_room_to_read(connection: listener.Connection) -> Bool {
  connection.buffered_size() < max_read_ahead
}

// Waits for the worker to be woken, or for its client to send something or leave. The connection's
// own waits either ignore input, or mistake queued requests for a slow one and time out.
pub fn wait_for_news(edit connection: listener.Connection, worker: Worker, timeout: Duration) {
  if has_room_to_read(connection) {
    _ = tasks.cancel_on_wake(worker.key, () => {
      tasks.limit_waits(timeout, () => Net.wait_for_any([connection.socket], []))
    })
  } else if connection.wait_for(worker.key, timeout, () => worker.has_turn()) is :peer_closed {
    fail listener.EndReason.closed
  }
}
