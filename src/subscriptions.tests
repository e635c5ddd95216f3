import ./topics { pattern, topic }

fn client(tenant: Name, number: Int) -> ClientId { ClientId { tenant, number } }

test "a topic finds each of its tenant's subscribers once" {
  var all = Subscriptions()
  for (number, text) in [(1, "a.b"), (1, "a.*"), (2, "*.b"), (3, ">"), (4, "a.>"), (5, "a")] {
    all.add(client("acme", number), pattern(text))
  }

  all.add(client("bolt", 6), pattern(">"))
  all.add(client("acme-2", 7), pattern("a.b"))
  expect all.subscribers("acme", topic("a.b")).sorted() == [1, 2, 3, 4]
  expect all.subscribers("acme", topic("a")).sorted() == [3, 5]

  all.remove(client("acme", 1), pattern("a.*"))
  expect all.remove_batch(client("acme", 3))
  expect all.subscribers("acme", topic("a.b")).sorted() == [1, 2, 4]
  expect all.subscribers("acme", topic("a.c")) == [4]
}

test "a tenant's quota of subscriptions is its own" {
  var all = Subscriptions()
  for number in 0..10_000 { all.add(client("acme", number), pattern("a")) }

  expect all.add(client("acme", 0), pattern("b")) fails :many
  all.add(client("acme", 0), pattern("a"))
  all.add(client("bolt", 0), pattern("b"))
  expect all.remove_batch(client("acme", 1))
  all.add(client("acme", 0), pattern("b"))
}
