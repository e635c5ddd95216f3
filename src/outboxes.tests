fn client(tenant: Name, number: Int) -> ClientId { ClientId { tenant, number } }

fn message(topic: Str, size: Size) -> Frozen<Message> {
  Frozen.of(Message("acme", [topic], Frozen.of(List.filled(size, u8(0)))))
}

test "copies are taken in order, a batch at a time" {
  var all = Outboxes()
  ann = client("acme", 1)
  all.open(ann, slots: 2_000)
  for topic in ["a", "b", "c", "d", "e", "f"] { all.push(ann, message(topic, 65_536)) }

  expect all.take_batch(ann, Pace()).map(taken => taken.topic_text) == ["a", "b", "c", "d"]
  expect all.has_waiting(ann)
  expect not all.close_if_empty(ann)
  expect all.drop_batch(ann).map(dropped => dropped.topic_text) == ["e", "f"]
  expect all.close_if_empty(ann)
  expect all.drop_batch(ann).is_empty()
  expect all.copies.size() == 0 and all.backlog_of("acme").waiting == 0
}

test "a client that's behind is handed half of what's waiting" {
  var all = Outboxes()
  ann = client("acme", 1)
  all.open(ann, slots: 2_000)
  for _ in 0..64 { all.push(ann, message("a", 65_536)) }
  for size in [32, 16, 8, 4, 4, 0] { expect all.take_batch(ann, Pace()).size == size }
}

test "a tenant with too much waiting loses only its own clients that are behind" {
  var all = Outboxes()
  large = message("a", 65_536)
  for number in 0..20 {
    all.open(client("acme", number), slots: 2_000)
    for _ in 0..200 { all.push(client("acme", number), large) }
    expect not all.is_cut_off(client("acme", number))
  }

  for _ in 0..5 {
    for number in 0..20 { all.push(client("acme", number), large) }
  }

  expect all.is_cut_off(client("acme", 0))

  (prompt, outsider) = (client("acme", 20), client("bolt", 21))
  for newcomer in [prompt, outsider] { all.open(newcomer, slots: 2_000) }
  all.push(prompt, large)
  for _ in 0..200 { all.push(outsider, large) }
  expect not all.is_cut_off(prompt) and not all.is_cut_off(outsider)
}

test "a tenant's share is a sixteenth of the memory, and a crowd has less room to catch up in" {
  var all = Outboxes()
  (clients, allowed) = each((2, 3), (64, 3), (100, 2), (224, 1))
  for number in 0..clients {
    all.open(client("acme", number), slots: 256, memory: 256 << 20)
  }

  // 255 of these fit in 16 MiB.
  for _ in 0..255 { all.push(client("acme", 0), message("a", 65_536)) }
  expect not all.is_cut_off(client("acme", 0))
  all.push(client("acme", 0), message("a", 65_536))
  expect all.is_cut_off(client("acme", 0))

  for _ in 0..allowed { all.push(client("acme", 1), message("a", 65_536)) }
  expect not all.is_cut_off(client("acme", 1))
  all.push(client("acme", 1), message("a", 65_536))
  expect all.is_cut_off(client("acme", 1))
}

test "a tenant's quota of connections is its own" {
  var all = Outboxes()
  for number in 0..1_000 { all.open(client("acme", number), slots: 2_000) }

  expect all.open(client("acme", 1_000), slots: 2_000) fails :many
  all.open(client("bolt", 1_001), slots: 2_000)
  expect all.close_if_empty(client("acme", 0))
  all.open(client("acme", 1_002), slots: 2_000)
}
