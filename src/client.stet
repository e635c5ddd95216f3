// The connection of a client that has signed in to a tenant. Only its own task writes to its
// socket, alternating between the copies in its outbox and the replies to its requests.
import tasks
import server/listener
import ./accounts { Budget }
import ./agreements
import ./broker
import ./budgets
import ./headroom { Headroom }
import ./keyring { Pass }
import ./memory
import ./messages { Item }
import ./names { Name }
import ./pace { Pace }
import ./refusal { Refusal }
import ./requests { Publication, Request }
import ./roster
import ./sessions { Session }
import ./state { database, State }
import ./turns
import ./wire

const retry_delay = 1s
const write_size = 64 << 10

// How long a client whose key has ended gets to read what's been charged for, and its goodbye.
const revocation_grace = 2s

// A run of publishes ends at this many, if it hasn't run out of time.
const max_run_size = 100

pub fn serve(edit connection: listener.Connection, pass: Pass, slots: Int) {
  // A client is shown only its own tenant's agreements, budgets and usage.
  claim before agreements.Agreements.listed(_, tenant) { tenant == pass.tenant }
  claim before budgets.Budgets.listed(_, _, tenant) { tenant == pass.tenant }
  claim before accounts.Accounts.statement(_, tenant) { tenant == pass.tenant }

  presence = roster.arrive(pass.tenant)
  session = Session(presence.client, pass)
  memory_limit = memory.limit()
  session.change_with_reserve((state, client) => state.outboxes.open(client, slots, memory_limit))
  connection.idle_timeout = forever  // A client may only listen. TCP keepalive drops a dead one.
  connection.send("OK\n")

  // A client that doesn't read can keep its own task from noticing a revocation.
  tasks.cancel_when(() => converse(session, edit connection), () => outlast_key(pass))
}

fn converse(session: Session, edit connection: listener.Connection) {
  var pace = Pace()
  loop {
    can_deliver = deliver(session, edit connection, edit pace)
    if has_had_last_copy(session, database.state()) { fail Refusal.slow }
    event = wait_for_work(session, edit connection, can_deliver)

    // No wait may come between this and an answer, or a client could stall there past a revocation.
    session.check_key(database.state())
    if event is :input { answer(session, edit connection) }
  }
}

// Returns once the key has ended and its grace is over, or when it's canceled.
fn outlast_key(pass: Pass) {
  while database.state().keyring.is_current(pass) {
    news = database.watch(state => not state.keyring.is_current(pass)) catch _ { return }
    if not news.key.wait_until(() => news.is_due()) { return }
  }

  _ = tasks.sleep(revocation_grace)
}

// Waits for a request, the end of the client's key, or the time to deliver.
fn wait_for_work(
  session: Session,
  edit connection: listener.Connection,
  can_deliver: Bool,
) -> listener.InputWaitResult {
  news = database.watch(state => {
    not state.keyring.is_current(session.pass)
      or (can_deliver and state.outboxes.has_waiting(session.client))
  }) catch _ {
    fail listener.EndReason.aborted
  }

  connection.mark_idle()
  timeout = if can_deliver { forever } else { retry_delay }
  connection.wait_for_more_input_or(news.key, timeout, () => news.is_due())
}

// ## Copies

// Sends the next batch of copies, once the charge for them is on disk. Returns false if that can't
// be saved just now, in which case they go on waiting.
fn deliver(session: Session, edit connection: listener.Connection, edit pace: Pace) -> Bool {
  claim before Session.change_with_reserve { last headroom.has_room returned true }
  claim if succeeds and not result { Headroom.note_write(was_saved: false) called }

  if not database.state().outboxes.has_waiting(session.client) { return true }
  if not headroom.has_room(() => make_trial_write(session)) { return false }
  batch = session.change_with_reserve(
    (state, client) => broker.hand_over(edit state, client, pace)
  ) catch Refusal(:unavailable) {
    Headroom.note_write(was_saved: false)  // A trial is cheaper to repeat than a large batch.
    return false
  }

  started = Clock.monotonic()
  send_copies(edit connection, batch)
  pace.record(batch.sum(item => item.weight()), Clock.monotonic() - started)
  true
}

fn make_trial_write(session: Session) -> Bool {
  session.change(
    (state, client) => state.accounts.write_as_trial(client.tenant)
  ) catch Refusal(:unavailable) {
    return false
  }

  true
}

fn has_had_last_copy(session: Session, state: State) -> Bool {
  state.outboxes.is_slow(session.client) and not state.outboxes.has_waiting(session.client)
}

// A batch can be megabytes, which other clients share until it's encoded, so that's done in pieces.
fn send_copies(edit connection: listener.Connection, batch: [Item]) {
  var bytes = List<u8>()
  for item in batch {
    wire.encode(item, edit bytes)
    if bytes.size >= write_size {
      connection.send(bytes)
      bytes.clear()
    }
  }

  connection.send(bytes)
  connection.flush()
}

// ## Requests

// Answers the next request, if all of it has arrived.
fn answer(session: Session, edit connection: listener.Connection) {
  frame = requests.read_frame(connection.buffered()) else return
  connection.skip(frame.size)
  respond(session, edit connection, frame.request) catch Refusal(refusal) {
    if refusal.ends_connection() { fail refusal }
    connection.send(refusal.reply())
  }
}

fn respond(session: Session, edit connection: listener.Connection, request: Request) {
  match request {
    :ping => {}
    :subscribe(pattern) =>
      session.change((state, client) => state.subscriptions.add(client, pattern))
    :unsubscribe(pattern) =>
      session.change_with_reserve((state, client) => state.subscriptions.remove(client, pattern))
    :publish(publication) => {
      replies = publish_run(session, edit connection, publication)
      return connection.send(replies)
    }
    :add_export(to, pattern) => session.change((state, client) => {
      state.accounts.check_exists(to)
      state.agreements.add_export(client.tenant, to, pattern)
    })
    :remove_export(to, pattern) => session.change_with_reserve(
      (state, client) => state.agreements.remove_export(client.tenant, to, pattern)
    )
    :add_import(from, renaming) => session.change((state, client) => {
      state.accounts.check_exists(from)
      state.agreements.add_import(client.tenant, from, renaming)
    })
    :remove_import(from, renaming) => session.change_with_reserve(
      (state, client) => state.agreements.remove_import(client.tenant, from, renaming)
    )
    :set_budget(kind, partner, wanted) => {
      limit = session.change((state, client) => {
        state.budgets.set(state.accounts, Budget { payer: client.tenant, kind, partner }, wanted)
      })

      return connection.send("OK {limit}\n")
    }
    :remove_cap(partner) =>
      session.change((state, client) => state.budgets.remove_cap(client.tenant, partner))
    :budgets => return list(
      session,
      edit connection,
      (state, tenant) => state.budgets.listed(state.accounts, tenant),
    )
    :agreements =>
      return list(session, edit connection, (state, tenant) => state.agreements.listed(tenant))
    :usage =>
      return list(session, edit connection, (state, tenant) => state.accounts.statement(tenant))
    :invalid(refusal) => fail refusal
  }

  connection.send("OK\n")
}

// The lines of one of a tenant's listings.
type Lines = pure fn(State, Name) -> List<Text> fails Refusal

fn list(session: Session, edit connection: listener.Connection, lines: Lines) {
  listing = roster.watch_for_hang_up(session.client, connection.socket, () => {
    turns.list(session, () => {
      state = database.state()
      session.check_key(state)  // It may have ended while this was in line.
      lines(state, session.client.tenant)
    })
  })

  connection.send(listing.text)
}

// Makes a publish, along with those that have arrived right behind it, and returns their replies.
// They share one change, or each would wait for the disk to charge for the one before.
fn publish_run(session: Session, edit connection: listener.Connection, first: Publication) -> Text {
  following = requests.read_publications(connection.buffered(), max_run_size - 1)
  run = [first] + following.map(((publication, _)) => publication)
  replies = roster.watch_for_hang_up(
    session.client,
    connection.socket,
    () => turns.publish(session, run, reply_to_publish),
  )
  connection.skip(following[..replies.size - 1].sum(((_, size)) => size))
  replies.join("")
}

fn reply_to_publish(edit state: State, from: Name, publication: Publication) -> Text {
  copies = broker.publish(edit state, from, publication) catch refusal { return refusal.reply() }
  "OK {copies}\n"
}
