// The connection of a client that has signed in to a tenant.
import server/listener
import ./keyring { Pass }
import ./refusal { Refusal }
import ./state { database }
import ./wire

pub fn serve(edit connection: listener.Connection, pass: Pass) {
  connection.idle_timeout = forever  // A client may only listen. TCP keepalive drops a dead one.
  connection.send("OK\n")
  loop {
    news = database.watch(state => not state.keyring.is_current(pass)) catch _ {
      fail listener.EndReason.aborted
    }

    connection.mark_idle()
    line = connection.read_line_or(wire.max_line_size, news.key, () => news.is_due())
    if not database.state().keyring.is_current(pass) { fail Refusal.revoked }
    match wire.words(line else continue)[..] {
      ["PING"] => connection.send("OK\n")
      else => fail Refusal.unknown
    }
  }
}
