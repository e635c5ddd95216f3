// Changes are made one at a time, so a tenant with a slow publish in line on each of its
// connections could hold up everyone else for minutes. Its turn ends after a while, and those of
// its publishes that are still in line then go to the back.
import tasks
import server/store
import ./names { Name }

pub const turn_time = 50ms

// Others wait while a run of a tenant's publishes or listings is made, so it ends after this long.
pub const max_run_time = 2ms

// The time that a tenant's publishes and listings have taken since the broker started, and the last
// publish to record it.
data Record { spent: Duration = 0s, last_ticket: Int = 0 }

pub type Turns { records: store.Table<Name, Record, store.Unsaved> = store.Table() }

pub Turns is store.Tables

pub fn Turns.new() -> Turns { Turns {} }

fn Turns.of(self, tenant: Name) -> Record { @records.get(tenant) else Record {} }

pub fn Turns.spent_by(self, tenant: Name) -> Duration { @of(tenant).spent }

pub fn Turns.spend(edit self, tenant: Name, time: Duration) {
  record = @of(tenant)
  @records.put(tenant, Record { ..record, spent: record.spent + time })
}

// A change that's refused or stopped is thrown away, and its time with it. So each of a tenant's
// publishes has a numbered ticket, and one that finds no record of the last takes it that all its
// wait in line was its own tenant's doing. The tenant had spent `earlier` when that wait began.
pub fn Turns.check_in(edit self, tenant: Name, ticket: Int, earlier: Duration, waited: Duration) {
  record = @of(tenant)
  is_whole = record.last_ticket == ticket - 1
  spent = if is_whole { record.spent } else { max(record.spent, earlier + waited) }
  @records.put(tenant, Record { spent, last_ticket: ticket })
}

// Whether the tenant has had a whole turn since it had spent `earlier`.
pub fn Turns.is_over(self, tenant: Name, earlier: Duration) -> Bool {
  @spent_by(tenant) - earlier >= turn_time
}

// The store can't number the tickets, since it would forget the ones that matter.
pub shared port Tickets = Dispenser { next }
pub type Dispenser { issued: Map<Name, Int> = Map() }

default Tickets = Dispenser {}

pub fn Dispenser.next(edit self, tenant: Name) -> Int {
  edit issued = @issued.get_or_insert(tenant, 0)
  issued += 1
  issued
}

// ## Going to the back

const all_served = tasks.Notify.new()

// The store lets a change that arrives between two others skip its line, so one that has missed its
// turn stands aside until the rest have had time to miss theirs.
const stand_aside_time = 10ms

// How many of each tenant's clients have been sent to the back, and have yet to be served.
pub shared port SentBack = Tally { add, remove, has }
pub type Tally { counts: Map<Name, Size> = Map() }

default SentBack = Tally {}

pub unique type Place { tenant: Name } cleanup SentBack.remove(tenant)

pub fn Tally.add(edit self, tenant: Name) -> Place {
  @counts.get_or_insert(tenant, 0) += 1
  Place { tenant }
}

pub fn Tally.remove(edit self, tenant: Name) {
  @counts.get_or_insert(tenant, 0) -= 1
  if not @has(tenant) { all_served.derive_from_text(tenant).wake_all() }
}

pub fn Tally.has(self, tenant: Name) -> Bool { (@counts.get(tenant) else 0) > 0 }

// Repeats `attempt` for as long as it returns none, which means that it missed its tenant's turn.
// The tenant's later attempts wait for it, or a busy client could take every one of those turns.
pub fn take_turn<T: Owned, E>(tenant: Name, attempt: fn() -> T? fails E) -> T {
  _ = all_served.derive_from_text(tenant).wait_until(() => not SentBack.has(tenant))
  if attempt() is some(outcome) { return outcome }

  _place = SentBack.add(tenant)
  loop {
    _ = tasks.sleep(stand_aside_time)
    if attempt() is some(outcome) { return outcome }
  }
}
