// A listing can be megabytes. It takes milliseconds to build, so a tenant's listings take turns,
// and it stays in memory until its client has read it, so a tenant may have only so much of them
// unread.
import server/listener
import server/slots
import ./names { Name }
import ./refusal { Refusal }
import ./turns { max_run_time, turn_time }
import ./wire

const parts_of_memory = 64

// `time` is what a tenant's listings have taken that its turn has yet to count.
data Tab { unread: Size = 0, time: Duration = 0s, last_built: MonotonicTime? = none }

pub shared port Listings = Ledger { has_room, take_time, add, remove }
pub type Ledger { max_unread: Size, tabs: Map<Name, Tab> = Map() }

pub fn new(memory: Size) -> Ledger { Ledger { max_unread: memory / parts_of_memory } }

// It doesn't ask how large the next one is, so a listing that's asked for alone always has room.
pub fn Ledger.has_room(self, tenant: Name) -> Bool {
  (@tabs.get(tenant)?.unread else 0) <= @max_unread
}

// Returns the time that has to be counted before the tenant's next listing, if any. That waits for
// the store, so a few quick listings are spared it, and so is one that comes after a pause.
pub fn Ledger.take_time(edit self, tenant: Name, now: MonotonicTime) -> Duration? {
  edit tab = try @tabs.get(tenant)
  if tab.time < max_run_time or now - (try tab.last_built) >= turn_time { return none }
  replace(edit tab.time, 0s)
}

pub fn Ledger.add(edit self, tenant: Name, size: Size, time: Duration, now: MonotonicTime) {
  edit tab = @tabs.get_or_insert(tenant, Tab {})
  tab = Tab { unread: tab.unread + size, time: tab.time + time, last_built: now }
}

pub fn Ledger.remove(edit self, tenant: Name, size: Size) {
  @tabs.get_or_insert(tenant, Tab {}).unread -= size
}

// A reply that counts as unread for as long as it's kept.
pub unique type Listing { pub readonly text: Text, tenant: Name, size: Size }
  cleanup Listings.remove(tenant, size)

// Builds a tenant's listings one at a time, in the order that they were asked for. `spend` counts
// time toward its turn by a change, so the next of them waits for whoever is in the store's line.
pub fn build<E>(tenant: Name, spend: fn(Duration), lines: fn() -> List<Text> fails E) -> Listing {
  slots.run_when_free(tenant, () => 1, forever, () => {
    if Listings.take_time(tenant, Clock.monotonic()) is some(time) { spend(time) }
    if not Listings.has_room(tenant) { fail Refusal.unavailable }

    started = Clock.monotonic()
    text = wire.listing(lines())
    (size, now) = (text.size, Clock.monotonic())
    Listings.add(tenant, size, now - started, now)
    Listing { text, tenant, size }
  }) else fail listener.EndReason.aborted
}
