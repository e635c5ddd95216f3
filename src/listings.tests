import sim
import tasks

with Listings = new(memory: 256 << 20)

fn listing_of(tenant: Name, size: Int) -> Listing {
  build(tenant, _ => {}, () => ["x".repeat(size - "OK 1\n\n".size)])
}

test "a tenant's listings are refused while over a 64th of the memory is unread, and only its own" {
  first = listing_of("acme", 4 << 20)
  second = listing_of("acme", 7)
  expect listing_of("acme", 7) fails :unavailable
  expect listing_of("bolt", 7).text == "OK 1\nx\n"

  _ = take second
  expect listing_of("acme", 7).text == "OK 1\nx\n"
  _ = take first
}

test "a listing that's asked for alone is given, however large" {
  for _ in 0..2 { expect listing_of("acme", 5 << 20).text.size == 5 << 20 }
}

// What has happened, in order.
shared port Events = Diary { note, all }
type Diary { entries: List<Text> = [] }

fn Diary.note(edit self, entry: Str) { @entries.push(entry) }

fn Diary.all(self) -> Text { @entries.join(", ") }

// Building takes no time in a test, so this sleeps in its place.
fn ask(tenant: Name, time: Duration) {
  _ = build(
    tenant,
    spent => Events.note("{tenant} spent {spent}"),
    () => {
      _ = tasks.sleep(time)
      Events.note(tenant)
      []
    },
  )
}

test "a tenant's listings go one at a time, each after the last one's time is counted"
    with Events = Diary {} {
  sim.set_max_delay(0ms)
  tenants: List<Name> = ["acme", "acme", "acme", "bolt"]
  _ = tasks.map(tenants, tenant => ask(tenant, if tenant == "acme" { 5ms } else { 7ms }))
  expect Events.all() == "acme, acme spent 5ms, bolt, acme, acme spent 5ms, acme"
}

test "a quick listing, or one after a pause, doesn't wait for the store, and its time counts later"
    with Events = Diary {} {
  sim.set_max_delay(0ms)
  for _ in 0..2 { ask("acme", 1ms) }
  _ = tasks.sleep(50ms)
  for _ in 0..2 { ask("acme", 5ms) }
  expect Events.all() == "acme, acme, acme, acme spent 7ms, acme"
}
