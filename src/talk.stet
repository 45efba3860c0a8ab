// Handles one connection: it signs the client in, and then replies to each line.
import error
import net
import server/listener
import ./access { Accounts, Caller }
import ./commands
import ./protocol { max_line_size, Request }
import ./rejection { Rejection }
import ./room

pub const options: listener.Options = listener.Options {
  idle_timeout: 5m,
  request_read_timeout: 30s,
  shutdown_timeout: 4s,
  files_per_connection: 0,
  memory_per_connection: room.connection_size_for_listener,
}

pub fn handle_connection(edit connection: listener.Connection, accounts: Accounts) {
  // Every request is run as the client that signed in on this connection.
  claim before commands.run(_, _, caller, _) {
    last Accounts.sign_in returned signed_in and signed_in == caller
  }

  connection.mark_idle()
  first_line = connection.read_line(max_line_size)
  caller = accounts.sign_in(connection.socket, first_line) catch reason {
    return connection.send("ERR {reason.name}\n")
  }

  connection.send("OK\n")
  loop {
    connection.mark_idle()
    line = connection.read_line(max_line_size)
    respond(edit connection, accounts, caller, line) catch e {
      reply = match e {
        // The client may be speaking another protocol, so its later lines mustn't run as commands.
        Rejection(:unknown_command) => return connection.send("ERR unknown_command\n")
        Rejection(reason) => "ERR {reason.name}"
        listener.EndReason(reason) => fail reason
        error.Error(failure) => {
          Log.line("can't save a change: {failure}")
          if failure.had_no_effect() { "ERR try_later" } else { "ERR maybe_saved" }
        }
      }

      connection.send("{reply}\n")
    }
  }
}

fn respond(edit connection: listener.Connection, accounts: Accounts, caller: Caller, line: [u8]) {
  request = protocol.parse(line)
  if request is :staff(:verdicts(_) | :list(_, _)) {
    room.in_turn_to_list(() => run_and_reply(edit connection, accounts, caller, request))
  } else {
    run_and_reply(edit connection, accounts, caller, request)
  }
}

fn run_and_reply(
  edit connection: listener.Connection,
  accounts: Accounts,
  caller: Caller,
  request: Request,
) {
  // `send` holds a reply back while more requests are queued, but a message's deadline is running.
  claim if succeeds {
    after commands.run returned :message(_) { listener.Connection.flush returned _ }
  }

  match commands.run(edit connection, accounts, caller, request) {
    :text(text) => connection.send("{text}\n")
    :message(message) => {
      connection.send("{message.line()}\n")
      connection.flush()
    }
  }
}

pub fn send_goodbye(socket: net.Conn, reason: listener.EndReason) {
  match reason {
    :full => _ = Net.write(socket, "ERR busy\n")
    :too_long => _ = Net.write(socket, "ERR too_long\n")
    :draining | :idle | :stopped(_) | :closed | :aborted => {}
  }
}
