// The job that wakes workers when a deadline or a pause ends. The job that ends those can't, so
// this runs beside it. Without it, workers would notice by themselves, up to a second later.
//
// It doesn't use `database.watch`, which slows down every save and takes memory that a full server
// doesn't have.
import tasks
import ./state { database }
import ./words { Name }
import ./worker_lines

const shortest_sleep = 20ms  // Time for the other job to save what has just come due.
const longest_sleep = 500ms  // Less than any timeout or pause, so that a new one is seen in time.

pub fn wake_workers_when_due(services: Set<Name>) {
  while tasks.sleep(time_to_next_look()) is :woke {
    for service in services { worker_lines.wake_line(service) }
  }
}

fn time_to_next_look() -> Duration {
  due = database.state().next_due() else return longest_sleep
  min(max(due - Clock.now(), shortest_sleep), longest_sleep)
}
