test "a turn is 50 ms of a tenant's own time" {
  var turns = Turns()
  turns.spend("acme", 1h)
  earlier = turns.spent_by("acme")
  turns.spend("bolt", 1s)
  turns.spend("acme", 49ms)
  expect not turns.is_over("acme", earlier)
  turns.spend("acme", 1ms)
  expect turns.is_over("acme", earlier)
}

data Attempt { length: u8, is_refused: Bool }

test "a line of one tenant's publishes gets just its turn, whichever of them are refused" (
  line: List<Attempt>,
) {
  var turns = Turns(), waited = 0s
  for at, attempt in line {
    var draft = copy turns
    draft.check_in("acme", ticket: at + 1, earlier: 0s, waited: waited)
    is_over = draft.is_over("acme", 0s)
    expect is_over == (waited >= 50ms)
    if not is_over {
      time = 250us * Int(attempt.length)
      draft.spend("acme", time)
      waited += time
    }

    if not attempt.is_refused { turns = draft }
  }
}

// Arrives after `delay`, and misses that many turns of a second each. Returns when it was served.
fn served_after(tenant: Name, delay: Duration, misses: Int) -> Duration {
  started = Clock.monotonic()
  _ = tasks.sleep(delay)
  var attempts = 0
  take_turn(tenant, () => {
    _ = tasks.sleep(1s)
    attempts += 1
    if attempts > misses { some(Clock.monotonic() - started) } else { none }
  })
}

test "clients that missed a turn go before their own tenant's later ones, and hold up no others" {
  clients: List<(Name, Duration, Int)> = [
    ("acme", 0s, 2),
    ("acme", 0s, 4),
    ("acme", 1.5s, 0),
    ("bolt", 1.5s, 0),
  ]
  expect tasks.map(clients, ((tenant, delay, misses)) => served_after(tenant, delay, misses))
    == [3.02s, 5.04s, 6.04s, 2.5s]
}
