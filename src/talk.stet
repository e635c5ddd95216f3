// The two ends of a connection: its sign-in, and the last thing that it's told.
import net
import tasks
import server/auth_throttle
import server/config
import server/listener
import ./client
import ./names { Name }
import ./operator
import ./refusal { Refusal }
import ./state { database }
import ./wire

pub const options: listener.Options = listener.Options {
  idle_timeout: 10s,  // This is the time to sign in. Each kind of client then sets its own.
  request_read_timeout: 30s,
  shutdown_timeout: 4s,
  queues_new_callers: false,  // A sign-in is quick, and mustn't wait for a busy tenant's work.
  files_per_connection: 0,
  memory_per_connection: 512 << 10,  // It may hold a batch of copies, and a request.
  limits: tasks.Limits { cpu: :per_slice(10s) },
}

pub fn handle_connection(edit connection: listener.Connection, operators: config.Tokens) {
  sign_in_and_serve(edit connection, operators) catch Refusal(refusal) {
    connection.send(refusal.goodbye())
  }
}

fn sign_in_and_serve(edit connection: listener.Connection, operators: config.Tokens) {
  connection.mark_idle()
  line = connection.read_line(wire.max_line_size)
  match wire.words(line)[..] {
    ["LOGIN", tenant, secret] => {
      source = auth_throttle.from_conn(connection.socket).unless_long_token_text(secret)
      pass = admitted(
        auth_throttle.attempt(
          source,
          () => database.state().keyring.sign_in(try Name.of(tenant), secret),
        )
      )
      client.serve(edit connection, pass, options.effective_max_connections())
    }
    ["OPERATOR", token] => {
      _ = admitted(auth_throttle.verify_token_text(connection.socket, token, operators))
      connection.send("OK\n")
      operator.serve(edit connection)
    }
    else => fail Refusal.denied
  }
}

fn admitted<T: Copy + Owned>(outcome: auth_throttle.Outcome<T>) -> T {
  match outcome {
    :valid(who) => who
    :invalid => fail Refusal.denied
    :try_later => fail Refusal.unavailable
  }
}

pub fn send_goodbye(socket: net.Conn, reason: listener.EndReason) {
  match reason {
    :full => _ = Net.write(socket, "BYE full\n")
    :idle => _ = Net.write(socket, "BYE idle\n")
    :draining => _ = Net.write(socket, "BYE stopping\n")
    :too_long => _ = Net.write(socket, "BYE too_long\n")
    :stopped(_) | :closed | :aborted => {}
  }
}
