// Changes are made one at a time, so a tenant with a slow publish in line on each of its
// connections could hold up everyone else for minutes. Its turn ends after a while, and those of
// its publishes that are still in line then go to the back.
import server/store
import ./names { Name }

const turn_time = 50ms

// The time that each tenant's publishes have taken since the broker started.
pub type Turns { spent: store.Table<Name, Duration, store.Unsaved> = store.Table() }

pub Turns is store.Tables

pub fn Turns.new() -> Turns { Turns {} }

pub fn Turns.spent_by(self, tenant: Name) -> Duration { @spent.get(tenant) else 0s }

pub fn Turns.spend(edit self, tenant: Name, time: Duration) {
  @spent.put(tenant, @spent_by(tenant) + time)
}

// Whether the tenant has had a whole turn since it had spent `earlier`.
pub fn Turns.is_over(self, tenant: Name, earlier: Duration) -> Bool {
  @spent_by(tenant) - earlier >= turn_time
}
