// Each rule refuses a change that breaks it.
import server/saved_state { fake_tx, run_rules }
import ./messages { Message }
import ./names { ClientId }
import ./pace { Pace }

fn keeps_rules(before: State, after: State) -> Bool {
  var tx = fake_tx("", Moment.epoch())
  run_rules(before, after, edit tx)
  tx.broken_rule is none
}

test "a copy can't be made or dropped without its hold, and usage can't be forgotten" {
  client = ClientId { tenant: "acme", number: 1 }
  message = Frozen.of(Message(1, "acme", ["a"], Frozen.of([])))
  var start = State {}
  start.accounts.open("acme")
  _ = start.accounts.set_allowance("acme", 1)
  start.outboxes.open(client, slots: 2_000)

  var published = copy start
  published.outboxes.push(client, :message(message))
  expect not keeps_rules(start, published)
  published.accounts.hold("acme", 1)
  expect keeps_rules(start, published)

  var delivered = copy published
  _ = delivered.outboxes.take_batch(client, Pace())
  expect not keeps_rules(published, delivered)
  delivered.accounts.charge("acme", "acme", 1)
  expect keeps_rules(published, delivered)

  expect not keeps_rules(delivered, start)
  expect not keeps_rules(start, State {})
}
