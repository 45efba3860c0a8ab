// The workers that are waiting for a message. Each service has one line, first come, first served.
import error
import server/listener
import server/rules
import server/saved_state
import server/waiters
import ./messages { Message }
import ./state { database, State }
import ./words { Name }

pub shared port Waiting = Lines { wake, answer }

pub type Lines { workers: waiters.Waiters = waiters.Waiters.new() }

pub fn new() -> Lines { Lines {} }

fn Lines.wake(edit self, service: Name, available: Size) { @workers.wake(service, available) }

fn Lines.answer(edit self, query: waiters.Query, available: Size) -> waiters.Reply {
  @workers.answer(query, _ => available)
}

// Call this after a change that may have put one of the order's messages on offer. A deadline
// can't, so workers notice its effects by themselves, up to a second later.
pub fn wake_workers(order_id: Name) {
  state = database.state()
  for step in state.order(order_id).steps {
    service = step.definition.service
    Waiting.wake(service, state.count_orders_for(service))
  }
}

type Taken = message(Message) | failure(error.Error)

// Returns none if there's no message in time, or if the server is stopping.
pub fn next_message(
  edit connection: listener.Connection,
  service: Name,
  timeout: Duration,
) -> Message? {
  taken = try waiters.wait_in_queue(
    edit connection,
    [service],
    timeout,
    waiters.WaitOptions {},
    query => Waiting.answer(query, database.state().count_orders_for(service)),
    _ => take_message(service),
  )

  match taken {
    :message(message) => message
    :failure(failure) => fail failure
  }
}

// The hand-out is saved before it's sent, so a crash can't hide a step that may have happened.
fn take_message(service: Name) -> Taken? {
  claim if result is some(:message(message)) {
    any saved_state.Database<State>.change<Message?>(_, _) returned saved { saved == message }
  }

  message = database.change(rules.no_caller(), (state, tx) => {
    tx.allow_when_full()
    state.take_message(service, tx.now)
  }) catch failure {
    return :failure(failure)
  }

  :message(try message)
}
