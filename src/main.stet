// undo-queue --listen HOST:PORT [--data DIR]
//
// Sends the steps of an order to services, and undoes them if it fails. README.md has the protocol.
import cli
import net
import system
import tasks
import server/listener
import server/saved_state
import ./access { Accounts }
import ./commands
import ./orders { Order }
import ./room { Room }
import ./state { database, end_deadlines_and_pauses }
import ./talk
import ./wakeups
import ./worker_lines { WorkerLines }

// Nothing changes the store but a signed-in client's request, or the end of a deadline or a pause.
claim never uses saved_state.Database.change except [commands.run, end_deadlines_and_pauses]
claim never uses commands.run except [talk.handle_connection]

// Time passing doesn't cancel an order, hand out a message, answer for a service or give a verdict.
claim never uses Order.cancel except [commands.run]
claim never uses Order.hand_out except [commands.run]
claim never uses Order.record_answer except [commands.run]
claim never uses Order.settle except [commands.run]

// No request puts off a deadline, times a message out without its grace, or cuts a pause short.
claim never uses Order.give_grace except [end_deadlines_and_pauses]
claim never uses Order.expire except [end_deadlines_and_pauses]
claim never uses Order.end_pauses except [end_deadlines_and_pauses]

data Options is cli.Cli {
  listen: net.Address,  // where staff and services connect
  data: cli.File?,      // the folder that holds the plans and orders (data by default)
}

fn serve(address: net.Address, accounts: Accounts) {
  has_listened = listener.serve(
    address.host,
    address.port,
    talk.options,
    port => Console.line("listening on {address.line_with_port(port)}"),
    connection => talk.handle_connection(edit connection, accounts),
    talk.send_goodbye,
    background: () => {
      _ = tasks.all(
        end_deadlines_and_pauses,
        () => wakeups.wake_workers_when_due(accounts.service_names),
      )
    },
  )
  if not has_listened { tasks.quit(1) }
}

// The exit code is 2 for a bad setting, 3 if the data is in use, 4 if it's damaged, and 1 for any
// other failure.
fn main() {
  system.private_file_modes()
  options = cli.read<Options>("undo-queue")
  accounts = Accounts.from_env()
  folder: Path = options.data?.path() else "data"
  with saved_state.Store = database.open_in(folder),
      WorkerLines = worker_lines.new(),
      Room = room.new(talk.options.effective_max_connections()) {
    database.upkeep().run(() => serve(options.listen, accounts))
  }
}
