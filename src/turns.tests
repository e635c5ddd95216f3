import sim

test "a turn is 50 ms of a tenant's own time" {
  var turns = Turns()
  turns.spend("acme", 1h)
  earlier = turns.spent_by("acme")
  turns.spend("bolt", 1s)
  turns.spend("acme", 49ms)
  expect not turns.is_over("acme", earlier)
  turns.spend("acme", 1ms)
  expect turns.is_over("acme", earlier)
}

data Attempt { length: u8, is_refused: Bool }

test "a line of one tenant's publishes gets just its turn, whichever of them are refused" (
  line: List<Attempt>,
) {
  var turns = Turns(), waited = 0s
  for at, attempt in line {
    var draft = copy turns
    draft.check_in("acme", ticket: at + 1, earlier: 0s, waited: waited)
    is_over = draft.is_over("acme", 0s)
    expect is_over == (waited >= 50ms)
    if not is_over {
      time = 250us * Int(attempt.length)
      draft.spend("acme", time)
      waited += time
    }

    if not attempt.is_refused { turns = draft }
  }
}

// Arrives after `delay`, and misses that many turns of a second each. Returns when it was served.
fn served_after(tenant: Name, delay: Duration, misses: Int) -> Duration {
  started = Clock.monotonic()
  _ = tasks.sleep(delay)
  var attempts = 0
  take_turn(tenant, () => {
    _ = tasks.sleep(1s)
    attempts += 1
    if attempts > misses { some(Clock.monotonic() - started) } else { none }
  })
}

test "clients that missed a turn go before their own tenant's later ones, and hold up no others" {
  clients: List<(Name, Duration, Int)> = [
    ("acme", 0s, 2),
    ("acme", 0s, 4),
    ("acme", 1.5s, 0),
    ("bolt", 1.5s, 0),
  ]
  expect tasks.map(clients, ((tenant, delay, misses)) => served_after(tenant, delay, misses))
    == [3.02s, 5.04s, 6.04s, 2.5s]
}

// What has happened, in order.
shared port Events = Diary { note, all }
type Diary { entries: List<Text> = [] }

fn Diary.note(edit self, entry: Str) { @entries.push(entry) }

fn Diary.all(self) -> Text { @entries.join(", ") }

// Building takes no time in a test, so this sleeps in its place.
fn ask(tenant: Name, time: Duration) {
  one_at_a_time(
    tenant,
    spent => Events.note("{tenant} spent {spent}"),
    () => {
      _ = tasks.sleep(time)
      Events.note(tenant)
    },
  )
}

test "a tenant's listings go one at a time, each after the last one's time is counted"
    with Events = Diary {} {
  sim.set_max_delay(0ms)
  tenants: List<Name> = ["acme", "acme", "acme", "bolt"]
  _ = tasks.map(tenants, tenant => ask(tenant, if tenant == "acme" { 5ms } else { 7ms }))
  expect Events.all() == "acme, acme spent 5ms, bolt, acme, acme spent 5ms, acme"
}

test "a quick listing, or one after a pause, doesn't wait for the store, and its time counts later"
    with Events = Diary {} {
  sim.set_max_delay(0ms)
  for _ in 0..2 { ask("acme", 1ms) }
  _ = tasks.sleep(50ms)
  for _ in 0..2 { ask("acme", 5ms) }
  expect Events.all() == "acme, acme, acme, acme spent 7ms, acme"
}
