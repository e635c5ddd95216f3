// The connection of a client that has signed in to a tenant.
import server/listener
import ./keyring { Pass }
import ./names { ClientId }
import ./refusal { Refusal }
import ./requests { Request }
import ./roster
import ./state { change, database, State }
import ./wire

type Session { client: ClientId, pass: Pass }

pub fn serve(edit connection: listener.Connection, pass: Pass) {
  presence = roster.arrive(pass.tenant)
  session = Session { client: presence.client, pass }
  connection.idle_timeout = forever  // A client may only listen. TCP keepalive drops a dead one.
  connection.send("OK\n")
  loop {
    news = database.watch(state => not state.keyring.is_current(pass)) catch _ {
      fail listener.EndReason.aborted
    }

    connection.mark_idle()
    line = connection.read_line_or(wire.max_line_size, news.key, () => news.is_due())
    session.check_key(database.state())
    reply = session.respond(requests.parse(line else continue)) catch Refusal(refusal) {
      if refusal.ends_connection() { fail refusal }
      refusal.reply()
    }

    connection.send(reply)
  }
}

fn Session.check_key(self, state: State) {
  if not state.keyring.is_current(@pass) { fail Refusal.revoked }
}

// Every change for a client goes through here, so that none is made after its key is revoked.
fn Session.change<T: Copy + Owned>(
  self,
  apply: pure fn(edit State) -> T fails Refusal uses nothing,
) -> T {
  change((state, _) => {
    @check_key(state)
    apply(edit state)
  })
}

fn Session.respond(self, request: Request) -> Text {
  match request {
    :ping => {}
    :subscribe(pattern) => @change(state => state.subscriptions.add(@client, pattern))
    :unsubscribe(pattern) => @change(state => state.subscriptions.remove(@client, pattern))
  }

  "OK\n"
}
