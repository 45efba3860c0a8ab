// The workers that are waiting for a message. Each service has one line, first come, first served.
import error
import tasks
import server/listener
import server/rules
import server/saved_state
import server/waiters
import ./messages { Message }
import ./room
import ./state { database, State }
import ./words { Name }

const shortest_sleep = 20ms  // Time for the job to save what has just come due.
const longest_sleep = 500ms  // Less than any timeout or pause, so that a new one is seen in time.

pub shared port Waiting = Lines { wake, answer }

pub type Lines { workers: waiters.Waiters = waiters.Waiters.new() }

pub fn new() -> Lines { Lines {} }

fn Lines.wake(edit self, service: Name, available: Size) { @workers.wake(service, available) }

fn Lines.answer(edit self, query: waiters.Query, available: Size) -> waiters.Reply {
  @workers.answer(query, _ => available)
}

// Call this after a change that may have put one of the order's messages on offer.
pub fn wake_workers(order_id: Name) {
  state = database.state()
  for step in state.order(order_id).steps {
    service = step.definition.service
    Waiting.wake(service, state.count_orders_for(service))
  }
}

// The job that ends deadlines and pauses can't wake workers, so this runs beside it and does.
// Without it, they'd notice by themselves, up to a second later. It doesn't use `database.watch`,
// which slows down every save and takes memory that a full server doesn't have.
pub fn wake_workers_when_due(services: Set<Name>) {
  while tasks.sleep(time_to_next_look()) is :woke {
    for service in services {
      Waiting.wake(service, database.state().count_orders_for(service))
    }
  }
}

fn time_to_next_look() -> Duration {
  due = database.state().next_due() else return longest_sleep
  min(max(due - Clock.now(), shortest_sleep), longest_sleep)
}

type Taken = message(Message) | failure(error.Error)

// Returns none if there's no message in time, or if the server is stopping.
pub fn next_message(
  edit connection: listener.Connection,
  service: Name,
  timeout: Duration,
) -> Message? {
  taken = try waiters.wait_in_queue(
    edit connection,
    [service],
    timeout,
    waiters.WaitOptions {},
    query => Waiting.answer(query, database.state().count_orders_for(service)),
    _ => take_message(service),
  )

  match taken {
    :message(message) => message
    :failure(failure) => fail failure
  }
}

// The hand-out is saved before it's sent, so a crash can't hide a step that may have happened.
fn take_message(service: Name) -> Taken? {
  claim if result is some(:message(message)) {
    any saved_state.Database<State>.change<Message?>(_, _) returned saved { saved == message }
  }

  message = room.for_change(() => database.change(rules.no_caller(), (state, tx) => {
    tx.allow_when_full()
    state.take_message(service, tx.now)
  })) catch failure {
    return :failure(failure)
  }

  :message(try message)
}
