// Tenants take turns at the two kinds of request that can be slow: publishes and listings. The
// broker does one thing at a time, so a tenant with one of those in line on each of its connections
// could hold up everyone else for minutes.
//
// The time that they take is recorded by changes to the store. A publish that finds that its tenant
// has had a whole turn while it was in the store's line goes to the back. A listing isn't a change,
// so after a few of them the next has to wait in that line too, to record their time.
import tasks
import server/listener
import server/marks
import server/slots
import server/store
import ./listings { Listing }
import ./names { Name }
import ./requests { Publication }
import ./sessions { Session }
import ./state { database, State }

const turn_time = 50ms

// Others wait while a run of a tenant's publishes or listings is made, so it ends after this long.
const max_run_time = 2ms

// ## Publishes

// Makes one publish for a tenant, and returns the reply to it.
type Publish = pure fn(edit State, Name, Publication) -> Text allowing marks.InTx

// Makes as much of a run of publishes as there's time for, which is at least its first, in one
// change. Returns their replies.
pub fn publish(session: Session, run: [Publication], publish_one: Publish) -> List<Text> {
  take_turn(session.client.tenant, () => try_to_publish(session, run, publish_one))
}

// Returns none if the tenant had a whole turn while this was in line.
fn try_to_publish(session: Session, run: [Publication], publish_one: Publish) -> List<Text>? {
  spent_earlier = database.state().turns.spent_by(session.client.tenant)
  (ticket, joined) = (Tickets.next(session.client.tenant), Clock.monotonic())
  session.change((state, client) => {
    started = Clock.monotonic()
    state.turns.check_in(client.tenant, ticket, spent_earlier, started - joined)
    if state.turns.is_over(client.tenant, spent_earlier) { return none }
    var replies = List<Text>()
    for publication in run {
      replies.push(publish_one(edit state, client.tenant, publication))
      if Clock.monotonic() - started > max_run_time { break }
    }

    state.turns.spend(client.tenant, Clock.monotonic() - started)
    some(replies)
  })
}

// The store can't number the tickets, since it would forget the ones that matter.
pub shared port Tickets = Dispenser { next }
pub type Dispenser { issued: Map<Name, Int> = Map() }

default Tickets = Dispenser {}

pub fn Dispenser.next(edit self, tenant: Name) -> Int {
  edit issued = @issued.get_or_insert(tenant, 0)
  issued += 1
  issued
}

// ## Listings

// Builds one of a tenant's listings, when its turn comes.
pub fn list<E>(session: Session, lines: fn() -> List<Text> fails E) -> Listing {
  tenant = session.client.tenant
  one_at_a_time(tenant, time => record_time(session, time), () => listings.build(tenant, lines))
}

// Builds a tenant's listings in the order that they were asked for, and passes the time that they
// take to `record`.
fn one_at_a_time<T: Owned, E>(tenant: Name, record: fn(Duration), build: fn() -> T fails E) -> T {
  slots.run_when_free(tenant, () => 1, forever, () => {
    if ListingTimes.take_due(tenant, Clock.monotonic()) is some(time) { record(time) }

    started = Clock.monotonic()
    built = build()
    ListingTimes.add(tenant, started, Clock.monotonic())
    built
  }) else fail listener.EndReason.aborted
}

// A listing changes nothing, so it's given even if the store can't record its time.
fn record_time(session: Session, time: Duration) {
  take_turn(session.client.tenant, () => {
    some(session.change_with_reserve((state, client) => state.turns.spend(client.tenant, time)))
  }) catch _ {}
}

// `time` is what a tenant's listings have taken that has yet to be recorded.
data Tab { time: Duration, last_built: MonotonicTime }

pub shared port ListingTimes = Tabs { add, take_due }
pub type Tabs { tabs: Map<Name, Tab> = Map() }

default ListingTimes = Tabs {}

pub fn Tabs.add(edit self, tenant: Name, started: MonotonicTime, ended: MonotonicTime) {
  edit tab = @tabs.get_or_insert(tenant, Tab { time: 0s, last_built: ended })
  tab = Tab { time: tab.time + (ended - started), last_built: ended }
}

// Returns the time that has to be recorded before the tenant's next listing, if any. That waits for
// the store, so a few quick listings are spared it, and so is one that comes after a pause.
pub fn Tabs.take_due(edit self, tenant: Name, now: MonotonicTime) -> Duration? {
  edit tab = try @tabs.get(tenant)
  if tab.time < max_run_time or now - tab.last_built >= turn_time { return none }
  replace(edit tab.time, 0s)
}

// ## The time that's recorded

// The time that a tenant's publishes and listings have taken since the broker started, and the last
// publish to record it.
data Record { spent: Duration = 0s, last_ticket: Int = 0 }

pub type Turns { records: store.Table<Name, Record, store.Unsaved> = store.Table() }

pub Turns is store.Tables

pub fn Turns.new() -> Turns { Turns {} }

fn Turns.of(self, tenant: Name) -> Record { @records.get(tenant) else Record {} }

fn Turns.spent_by(self, tenant: Name) -> Duration { @of(tenant).spent }

fn Turns.spend(edit self, tenant: Name, time: Duration) {
  record = @of(tenant)
  @records.put(tenant, Record { ..record, spent: record.spent + time })
}

// A change that's refused or stopped is thrown away, and its time with it. So each of a tenant's
// publishes has a numbered ticket, and one that finds no record of the last takes it that all its
// wait in line was its own tenant's doing. The tenant had spent `earlier` when that wait began.
pub fn Turns.check_in(edit self, tenant: Name, ticket: Int, earlier: Duration, waited: Duration) {
  record = @of(tenant)
  is_whole = record.last_ticket == ticket - 1
  spent = if is_whole { record.spent } else { max(record.spent, earlier + waited) }
  @records.put(tenant, Record { spent, last_ticket: ticket })
}

// Whether the tenant has had a whole turn since it had spent `earlier`.
pub fn Turns.is_over(self, tenant: Name, earlier: Duration) -> Bool {
  @spent_by(tenant) - earlier >= turn_time
}

// ## Going to the back

const all_served = tasks.Notify.new()

// The store lets a change that arrives between two others skip its line, so one that has missed its
// turn stands aside until the rest have had time to miss theirs.
const stand_aside_time = 10ms

// How many of each tenant's clients have been sent to the back, and have yet to be served.
pub shared port SentBack = Tally { add, remove, has }
pub type Tally { counts: Map<Name, Size> = Map() }

default SentBack = Tally {}

pub unique type Place { tenant: Name } cleanup SentBack.remove(tenant)

pub fn Tally.add(edit self, tenant: Name) -> Place {
  @counts.get_or_insert(tenant, 0) += 1
  Place { tenant }
}

pub fn Tally.remove(edit self, tenant: Name) {
  @counts.get_or_insert(tenant, 0) -= 1
  if not @has(tenant) { all_served.derive_from_text(tenant).wake_all() }
}

pub fn Tally.has(self, tenant: Name) -> Bool { (@counts.get(tenant) else 0) > 0 }

// Repeats `attempt` for as long as it returns none, which means that it missed its tenant's turn.
// The tenant's later attempts wait for it, or a busy client could take every one of those turns.
fn take_turn<T: Owned, E>(tenant: Name, attempt: fn() -> T? fails E) -> T {
  _ = all_served.derive_from_text(tenant).wait_until(() => not SentBack.has(tenant))
  if attempt() is some(outcome) { return outcome }

  _place = SentBack.add(tenant)
  loop {
    _ = tasks.sleep(stand_aside_time)
    if attempt() is some(outcome) { return outcome }
  }
}
