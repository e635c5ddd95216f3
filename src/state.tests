// Each rule refuses a change that breaks it.
import server/saved_state { fake_tx, run_rules }
import ./accounts { Budget }
import ./messages { Message }
import ./names { ClientId }
import ./pace { Pace }

fn keeps_rules(before: State, after: State) -> Bool {
  var tx = fake_tx("", Moment.epoch())
  run_rules(before, after, edit tx)
  tx.broken_rule is none
}

test "a copy can't be made or dropped without its hold, and usage can't be forgotten" {
  client = ClientId { tenant: "acme", number: 1 }
  message = Frozen.of(Message(1, "acme", "acme", ["a"], Frozen.of([])))
  budget = Budget { payer: "acme", kind: :cap, partner: "acme" }
  var start = State {}
  start.accounts.open("acme")
  _ = start.accounts.set_allowance("acme", 1)
  start.outboxes.open(client, slots: 2_000)

  var published = copy start
  published.outboxes.push(client, :message(message, :cap))
  expect not keeps_rules(start, published)
  published.accounts.hold(Map.of_pairs([(budget, 1)]))
  expect keeps_rules(start, published)

  var delivered = copy published
  _ = delivered.outboxes.take_batch(client, Pace())
  expect not keeps_rules(published, delivered)
  delivered.accounts.charge(Map.of_pairs([(budget, 1)]))
  expect keeps_rules(published, delivered)

  expect not keeps_rules(delivered, start)
  expect not keeps_rules(start, State {})
}

test "a covered copy has to be held by its receiver, and a gap by nobody" {
  client = ClientId { tenant: "bolt", number: 1 }
  var start = State {}
  for tenant in ["acme", "bolt"] {
    start.accounts.open(tenant)
    _ = start.accounts.set_allowance(tenant, 1)
  }

  start.outboxes.open(client, slots: 2_000)
  var published = copy start
  published.outboxes.push(client, :gap("acme"))
  expect keeps_rules(start, published)

  message = Frozen.of(Message(1, "acme", "bolt", ["a"], Frozen.of([])))
  published.outboxes.push(client, :message(message, :cover))
  budget = each(
    Budget { payer: "acme", kind: :cap, partner: "bolt" },
    Budget { payer: "bolt", kind: :cover, partner: "acme" },
  )
  published.accounts.hold(Map.of_pairs([(budget, 1)]))
  expect keeps_rules(start, published) == (budget.payer == "bolt")
}

test "a period's usage can be billed, but not in part, twice or in advance, and then stays billed" {
  was = Account { allowance: 9, used: 3, earlier: 4 }
  for (used, earlier, is_kept) in [
    (0, 7, true),
    (5, 4, true),
    (0, 4, false),
    (1, 6, false),
    (3, 7, false),
    (0, 8, false),
    (7, 0, false),
  ] {
    now = Account { ..was, used, earlier }
    expect (ever_used(was) <= ever_used(now) and keeps_or_closes_period(was, now)) == is_kept
  }
}

test "a renewal keeps the rules, and can't be undone" {
  counts = Map.of_pairs([(Budget { payer: "acme", kind: :cap, partner: "acme" }, Size(1))])
  var start = State {}
  start.accounts.open("acme")
  _ = start.accounts.set_allowance("acme", 1)
  start.accounts.hold(counts)
  start.accounts.charge(counts)

  var renewed = copy start
  _ = renewed.accounts.renew("acme", 1)
  expect keeps_rules(start, renewed) and not keeps_rules(renewed, start)
}
