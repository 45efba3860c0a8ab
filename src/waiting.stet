// Carries out a NEXT: the worker joins its service's line, waits for its turn, and takes a message.
import tasks
import server/listener
import server/saved_state
import ./changes
import ./messages { Message }
import ./read_ahead { finds_answer, wait_for_news }
import ./state { State }
import ./words { Name }
import ./worker_lines { Worker, WorkerLines }

const shutdown_check_interval = 1s  // Nothing wakes a worker for a shutdown, so it has to look.
const max_overtime = 1s             // How long a worker whose wait is over gives those ahead of it.

// Returns none if there's no message by the time that the wait is over.
pub fn next_message(
  edit connection: listener.Connection,
  service: Name,
  timeout: Duration,
) -> Message? {
  ends_at = Clock.monotonic() + timeout

  // The earlier replies mustn't wait too. They go first, so that a slow reader can't stall the
  // line.
  if timeout > 0s { connection.flush() }
  worker = WorkerLines.join(service)
  while worker.has_turn() or wait_for_turn(edit connection, worker, ends_at) {
    if take_message(service) is some(message) { return message }

    // A change that's still being saved has taken it off offer.
    if tasks.sleep(1ms) is not :woke { break }
  }

  none
}

// The wait is over at `ends_at`, once an answer has arrived, or once the server is stopping.
fn wait_for_turn(
  edit connection: listener.Connection,
  worker: Worker,
  ends_at: MonotonicTime,
) -> Bool {
  while Clock.monotonic() < ends_at and not listener.is_draining() and not tasks.is_canceled() {
    if finds_answer(edit connection, worker) { break }
    if worker.has_turn() { return true }
    time_left = ends_at - Clock.monotonic()
    wait_for_news(edit connection, worker, min(time_left, shutdown_check_interval))
  }

  // The workers ahead may already have their messages, so what's on offer may yet be this one's.
  worker.wait_for_those_ahead(max_overtime)
  worker.has_turn()
}

// The hand-out is saved before it's sent, so a crash can't hide a step that may have happened.
fn take_message(service: Name) -> Message? {
  claim if succeeds and result is some(message) {
    any saved_state.Database<State>.change<Message?>(_, _) returned saved { saved == message }
  }

  changes.save(:hand_out, (state, now) => state.take_message(service, now))
}
