// The connection of a client that has signed in to a tenant. Only its own task writes to its
// socket, taking turns between the copies in its outbox and the replies to its requests.
import tasks
import server/listener
import server/marks
import ./accounts { Budget }
import ./agreements
import ./broker
import ./budgets
import ./headroom { Headroom }
import ./keyring { Pass }
import ./listings
import ./memory
import ./messages { Item }
import ./names { ClientId, Name }
import ./pace { Pace }
import ./refusal { Refusal }
import ./requests { Publication, Request }
import ./roster
import ./state { change, database, State }
import ./turns { max_run_time, Tickets }
import ./wire

const retry_delay = 1s
const write_size = 64 << 10

// How long a client whose key has ended gets to read what's been charged for, and its goodbye.
const revocation_grace = 2s

// A run of publishes ends at this many, if it hasn't run out of time.
const max_run_size = 100

type Session { client: ClientId, pass: Pass }
  claim @client.tenant == @pass.tenant

pub fn serve(edit connection: listener.Connection, pass: Pass, slots: Int) {
  // A client is shown only its own tenant's agreements, budgets and usage.
  claim before agreements.Agreements.listed(_, tenant) { tenant == pass.tenant }
  claim before budgets.Budgets.listed(_, _, tenant) { tenant == pass.tenant }
  claim before accounts.Accounts.statement(_, tenant) { tenant == pass.tenant }

  presence = roster.arrive(pass.tenant)
  session = Session { client: presence.client, pass }
  memory_limit = memory.limit()
  session.change_with_reserve((state, client) => state.outboxes.open(client, slots, memory_limit))
  connection.idle_timeout = forever  // A client may only listen. TCP keepalive drops a dead one.
  connection.send("OK\n")

  // A client that doesn't read can keep its own task from noticing a revocation.
  tasks.cancel_when(() => session.converse(edit connection), () => outlast_key(pass))
}

fn Session.converse(self, edit connection: listener.Connection) {
  var pace = Pace()
  loop {
    can_deliver = @deliver(edit connection, edit pace)
    if @has_had_last_copy(database.state()) { fail Refusal.slow }
    event = @wait(edit connection, can_deliver)

    // No wait may come between this and an answer, or a client could stall there past a revocation.
    @check_key(database.state())
    if event is :input { @answer(edit connection) }
  }
}

// Returns once the key has ended and its grace is over, or when it's canceled.
fn outlast_key(pass: Pass) {
  while database.state().keyring.is_current(pass) {
    news = database.watch(state => not state.keyring.is_current(pass)) catch _ { return }
    if not news.key.wait_until(() => news.is_due()) { return }
  }

  _ = tasks.sleep(revocation_grace)
}

fn Session.check_key(self, state: State) {
  if not state.keyring.is_current(@pass) { fail Refusal.revoked }
}

// What a change does, given the client whose key has just been checked.
type ClientEdit<T> = pure fn(edit State, ClientId) -> T fails Refusal allowing marks.InTx

// A change may wait its turn behind a revocation, so the key is checked inside it.
fn Session.change<T: Copy + Owned>(self, apply: ClientEdit<T>) -> T {
  claim if succeeds { keyring.Keyring.is_current(pass: @pass) returned true }

  change((state, _) => {
    @check_key(state)
    apply(edit state, @client)
  })
}

// For a change that has to work even when memory or disk is short: one that takes something away,
// or the sign-in that has to come before that. A hand-over uses it for the sake of memory alone.
fn Session.change_with_reserve<T: Copy + Owned>(self, apply: ClientEdit<T>) -> T {
  claim if succeeds { keyring.Keyring.is_current(pass: @pass) returned true }

  change((state, tx) => {
    tx.allow_when_full()
    @check_key(state)
    apply(edit state, @client)
  })
}

// Waits for a request, the end of the client's key, or the time to deliver.
fn Session.wait(
  self,
  edit connection: listener.Connection,
  can_deliver: Bool,
) -> listener.InputWaitResult {
  news = database.watch(state => {
    not state.keyring.is_current(@pass) or (can_deliver and state.outboxes.has_waiting(@client))
  }) catch _ {
    fail listener.EndReason.aborted
  }

  connection.mark_idle()
  timeout = if can_deliver { forever } else { retry_delay }
  connection.wait_for_more_input_or(news.key, timeout, () => news.is_due())
}

// ## Copies

// Sends the next batch of copies, once the charge for them is on disk. Returns false if that can't
// be saved just now, in which case they go on waiting.
fn Session.deliver(self, edit connection: listener.Connection, edit pace: Pace) -> Bool {
  claim before Session.change_with_reserve { last headroom.has_room returned true }
  claim if succeeds and not result { Headroom.note_write(was_saved: false) called }

  if not database.state().outboxes.has_waiting(@client) { return true }
  if not headroom.has_room(() => @make_trial_write()) { return false }
  batch = @change_with_reserve(
    (state, client) => broker.hand_over(edit state, client, pace)
  ) catch Refusal(:unavailable) {
    Headroom.note_write(was_saved: false)  // A trial is cheaper to repeat than a large batch.
    return false
  }

  started = Clock.monotonic()
  send_copies(edit connection, batch)
  pace.record(batch.sum(item => item.weight()), Clock.monotonic() - started)
  true
}

fn Session.make_trial_write(self) -> Bool {
  @change(
    (state, client) => state.accounts.write_as_trial(client.tenant)
  ) catch Refusal(:unavailable) {
    return false
  }

  true
}

fn Session.has_had_last_copy(self, state: State) -> Bool {
  state.outboxes.is_slow(@client) and not state.outboxes.has_waiting(@client)
}

// A batch can be megabytes, which other clients share until it's encoded, so that's done in pieces.
fn send_copies(edit connection: listener.Connection, batch: [Item]) {
  var bytes = List<u8>()
  for item in batch {
    wire.encode(item, edit bytes)
    if bytes.size >= write_size {
      connection.send(bytes)
      bytes.clear()
    }
  }

  connection.send(bytes)
  connection.flush()
}

// ## Requests

// Answers the next request, if all of it has arrived.
fn Session.answer(self, edit connection: listener.Connection) {
  frame = requests.read_frame(connection.buffered()) else return
  connection.skip(frame.size)
  @respond(edit connection, frame.request) catch Refusal(refusal) {
    if refusal.ends_connection() { fail refusal }
    connection.send(refusal.reply())
  }
}

fn Session.respond(self, edit connection: listener.Connection, request: Request) {
  match request {
    :ping => {}
    :subscribe(pattern) => @change((state, client) => state.subscriptions.add(client, pattern))
    :unsubscribe(pattern) =>
      @change_with_reserve((state, client) => state.subscriptions.remove(client, pattern))
    :publish(publication) => {
      replies = @publish_run(edit connection, publication)
      return connection.send(replies)
    }
    :add_export(to, pattern) => @change((state, client) => {
      state.accounts.check_exists(to)
      state.agreements.add_export(client.tenant, to, pattern)
    })
    :remove_export(to, pattern) => @change_with_reserve(
      (state, client) => state.agreements.remove_export(client.tenant, to, pattern)
    )
    :add_import(from, renaming) => @change((state, client) => {
      state.accounts.check_exists(from)
      state.agreements.add_import(client.tenant, from, renaming)
    })
    :remove_import(from, renaming) => @change_with_reserve(
      (state, client) => state.agreements.remove_import(client.tenant, from, renaming)
    )
    :set_budget(kind, partner, wanted) => {
      limit = @change((state, client) => {
        state.budgets.set(state.accounts, Budget { payer: client.tenant, kind, partner }, wanted)
      })

      return connection.send("OK {limit}\n")
    }
    :remove_cap(partner) =>
      @change((state, client) => state.budgets.remove_cap(client.tenant, partner))
    :budgets =>
      return @list(edit connection, (state, tenant) => state.budgets.listed(state.accounts, tenant))
    :agreements => return @list(edit connection, (state, tenant) => state.agreements.listed(tenant))
    :usage => return @list(edit connection, (state, tenant) => state.accounts.statement(tenant))
    :invalid(refusal) => fail refusal
  }

  connection.send("OK\n")
}

// The lines of one of a tenant's listings.
type Lines = pure fn(State, Name) -> List<Text> fails Refusal

fn Session.list(self, edit connection: listener.Connection, lines: Lines) {
  listing = roster.watch_for_hang_up(@client, connection.socket, () => {
    listings.build(
      @client.tenant,
      time => @spend(time),
      () => {
        state = database.state()
        @check_key(state)  // It may have ended while this was in line.
        lines(state, @client.tenant)
      },
    )
  })

  connection.send(listing.text)
}

// Counts a listing's time. A listing changes nothing, so it's given even if the store can't count
// its time.
fn Session.spend(self, time: Duration) {
  turns.take_turn(@client.tenant, () => {
    some(@change_with_reserve((state, client) => state.turns.spend(client.tenant, time)))
  }) catch _ {}
}

// Makes a publish, along with those that have arrived right behind it, and returns their replies.
// They share one change, or each would wait for the disk to charge for the one before.
fn Session.publish_run(self, edit connection: listener.Connection, first: Publication) -> Text {
  following = requests.read_publications(connection.buffered(), max_run_size - 1)
  run = [first] + following.map(((publication, _)) => publication)
  replies = roster.watch_for_hang_up(
    @client,
    connection.socket,
    () => turns.take_turn(@client.tenant, () => @try_to_publish(run)),
  )
  connection.skip(following[..replies.size - 1].sum(((_, size)) => size))
  replies.join("")
}

// Returns the replies to as much of the run as there was time for, or none if the tenant had a
// whole turn while this was in line.
fn Session.try_to_publish(self, run: [Publication]) -> List<Text>? {
  spent_earlier = database.state().turns.spent_by(@client.tenant)
  (ticket, joined) = (Tickets.next(@client.tenant), Clock.monotonic())
  @change((state, client) => {
    started = Clock.monotonic()
    state.turns.check_in(client.tenant, ticket, spent_earlier, started - joined)
    if state.turns.is_over(client.tenant, spent_earlier) { return none }
    var replies = List<Text>()
    for publication in run {
      replies.push(reply_to_publish(edit state, client.tenant, publication))
      if Clock.monotonic() - started > max_run_time { break }
    }

    state.turns.spend(client.tenant, Clock.monotonic() - started)
    some(replies)
  })
}

fn reply_to_publish(edit state: State, from: Name, publication: Publication) -> Text {
  copies = broker.publish(edit state, from, publication) catch refusal { return refusal.reply() }
  "OK {copies}\n"
}
