import ./messages { Message }

fn client(tenant: Name, number: Int) -> ClientId { ClientId { tenant, number } }

fn largest_payload() -> Frozen<List<u8>> { Frozen.of(List.filled(65_536, u8(0))) }

// The message of a new publish. It counts as a payload of its own, which saves a test the memory.
fn Outboxes.message(self, payload: Frozen<List<u8>>, topic: Str = "a") -> Item {
  number = max(@backlogs.next_number("acme"), @backlogs.next_number("bolt"))
  :message(Frozen.of(Message(number, "acme", "acme", [topic], payload)), :cap)
}

fn label(item: Item) -> Text {
  match item {
    :message(message, _) => message.topic_text
    :gap(from) => "gap {from}"
  }
}

test "copies are taken in order, a batch at a time" {
  var all = Outboxes()
  large = largest_payload()
  ann = client("acme", 1)
  all.open(ann, slots: 2_000)
  for topic in ["a", "b", "c", "d", "e", "f"] { all.push(ann, all.message(large, topic)) }

  expect all.take_batch(ann, Pace()).map(label) == ["a", "b", "c", "d"]
  expect all.has_waiting(ann)
  expect not all.close_if_empty(ann)
  expect all.drop_batch(ann).map(label) == ["e", "f"]
  expect all.close_if_empty(ann)
  expect all.drop_batch(ann).is_empty()
  expect all.copies.size() == 0
    and all.backlogs.of("acme").waiting == 0
    and all.backlogs.payloads.is_empty()
}

test "a departure's step drops 1,024 copies, whatever their size" {
  var all = Outboxes()
  payload = Frozen.of(List.filled(each(0, 20_000), u8(0)))
  ann = client("acme", 1)
  all.open(ann, slots: 2_000)
  for _ in 0..1_500 { all.push(ann, all.message(payload)) }
  for size in [1_024, 476, 0] { expect all.drop_batch(ann).size == size }
}

test "a client that's behind is handed half of what's waiting" {
  var all = Outboxes()
  large = largest_payload()
  ann = client("acme", 1)
  all.open(ann, slots: 2_000)
  for _ in 0..64 { all.push(ann, all.message(large)) }
  for size in [32, 16, 8, 4, 4, 0] { expect all.take_batch(ann, Pace()).size == size }
}

test "a tenant with too much waiting loses only its own clients that are behind" {
  var all = Outboxes()
  large = largest_payload()
  for number in 0..20 {
    all.open(client("acme", number), slots: 2_000)
    for _ in 0..200 { all.push(client("acme", number), all.message(large)) }
    expect not all.is_cut_off(client("acme", number))
  }

  for _ in 0..5 {
    for number in 0..20 { all.push(client("acme", number), all.message(large)) }
  }

  expect all.is_cut_off(client("acme", 0))

  (prompt, outsider) = (client("acme", 20), client("bolt", 21))
  for newcomer in [prompt, outsider] { all.open(newcomer, slots: 2_000) }
  all.push(prompt, all.message(large))
  for _ in 0..200 { all.push(outsider, all.message(large)) }
  expect not all.is_cut_off(prompt) and not all.is_cut_off(outsider)
}

test "a tenant's share is a sixteenth of the memory, and a crowd has less room to catch up in" {
  var all = Outboxes()
  large = largest_payload()
  (clients, allowed) = each((2, 3), (64, 3), (100, 2), (224, 1))
  for number in 0..clients {
    all.open(client("acme", number), slots: 256, memory: 256 << 20)
  }

  // 255 of these fit in 16 MiB.
  for _ in 0..255 { all.push(client("acme", 0), all.message(large)) }
  expect not all.is_cut_off(client("acme", 0))
  all.push(client("acme", 0), all.message(large))
  expect all.is_cut_off(client("acme", 0))

  for _ in 0..allowed { all.push(client("acme", 1), all.message(large)) }
  expect not all.is_cut_off(client("acme", 1))
  all.push(client("acme", 1), all.message(large))
  expect all.is_cut_off(client("acme", 1))
}

test "a payload counts once for its tenant, until its last copy is handed over or dropped" {
  var all = Outboxes()
  large = largest_payload()
  shared = all.message(large)
  for receiver in [client("acme", 0), client("acme", 1), client("bolt", 2)] {
    all.open(receiver, slots: 2_000)
    all.push(receiver, shared)
  }

  expect all.backlogs.of("acme").waiting == 65_536 + 2 * 257
  for (number, left) in [(0, 65_536 + 257), (1, 0)] {
    taker = client("acme", number)
    _ = if each(true, false) { all.take_batch(taker, Pace()) } else { all.drop_batch(taker) }
    expect all.backlogs.of("acme").waiting == left
  }

  expect all.backlogs.of("bolt").waiting == 65_536 + 257
}

test "clients that stall on large batches keep about one share in memory between them" {
  var all = Outboxes()
  large = largest_payload()
  clients = List.filled_by(50, number => client("acme", number))
  for stalled in clients { all.open(stalled, slots: 256, memory: 256 << 20) }

  // Each is handed 4 MiB of its own, and is left waiting for one payload under 64 names.
  var handed = 0
  for stalled in clients {
    for _ in 0..64 { all.push(stalled, all.message(large)) }
    shared = all.message(large)
    for _ in 0..64 { all.push(stalled, shared) }
    handed += all.take_batch(stalled, Pace()).sum(taken => taken.weight())
  }

  expect 16 << 20 <= handed <= (16 << 20) + 50 * (256 << 10) + 50 * 65_793

  // The room comes back as they go on reading, or leave.
  for stalled in clients {
    if stalled.number % 2 == 0 { _ = all.drop_batch(stalled) }
    while stalled.number % 2 == 1 and all.has_waiting(stalled) {
      _ = all.take_batch(stalled, Pace())
    }
  }

  expect all.backlogs.of("acme").large_batches == 0
}

test "a tenant's quota of connections is its own" {
  var all = Outboxes()
  for number in 0..1_000 { all.open(client("acme", number), slots: 2_000) }

  expect all.open(client("acme", 1_000), slots: 2_000) fails :many
  all.open(client("bolt", 1_001), slots: 2_000)
  expect all.close_if_empty(client("acme", 0))
  all.open(client("acme", 1_002), slots: 2_000)
}

test "a client gets one gap for each run of misses from a publisher, even one that it has been sent" {
  var all = Outboxes()
  (bo, bea) = (client("bolt", 1), client("bolt", 2))
  for receiver in [bo, bea] { all.open(receiver, slots: 2_000) }
  all.push(bo, :gap("acme"))
  all.push(bo, :gap("cog"))
  all.push(bo, :gap("acme"))
  expect all.take_batch(bo, Pace()).map(label) == ["gap acme", "gap cog"]

  all.push(bo, :gap("acme"))
  expect not all.has_waiting(bo)
  all.push(bo, all.message(largest_payload()))
  for receiver in [bo, bea] {
    for from in ["cog", "acme"] { all.push(receiver, :gap(from)) }
  }

  expect all.take_batch(bo, Pace()).map(label) == ["a", "gap acme"]
  expect all.take_batch(bea, Pace()).map(label) == ["gap cog", "gap acme"]
  expect all.backlogs.of("bolt").waiting == 0
}

test "gaps count toward backlogs, and are all forgotten when their client leaves" {
  var all = Outboxes()
  bo = client("bolt", 1)
  all.open(bo, slots: 2_000, memory: 16 * 200 * 256)
  for n in 0..200 { all.push(bo, :gap("t{n}")) }
  expect not all.is_cut_off(bo)
  all.push(bo, :gap("more"))
  expect all.is_cut_off(bo)

  while not all.close_if_empty(bo) { _ = all.drop_batch(bo) }
  expect all.open_gaps.is_empty() and all.backlogs.of("bolt").waiting == 0
}
