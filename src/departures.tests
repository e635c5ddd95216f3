data Leaver { tenant: u8, steps: u8 }

test "every client is cleared up, and no tenant gets two steps while another waits for one" (
  leavers: List<Leaver>,
) {
  var pending = Departures(), steps_left = Map<ClientId, Int>()
  for number, leaver in leavers {
    client = ClientId { tenant: "t{leaver.tenant % 20}", number }
    pending.add(client)
    steps_left[client] = 1 + leaver.steps % 10
  }

  var taken = Map<Name, Int>()
  while not pending.is_empty() {
    round = pending.next_round()
    expect 0 < round.size <= 16
    for client in round {
      own = taken.get(client.tenant) else 0
      expect steps_left.all((other, left) => left <= 0 or (taken.get(other.tenant) else 0) >= own)
      taken[client.tenant] = own + 1
      steps_left.get_or_insert(client, 0) -= 1
    }

    for client in round {
      if (steps_left.get(client) else 0) <= 0 { pending.remove(client) }
    }
  }

  expect steps_left.all((_, left) => left <= 0)
}

test "one client gets as many steps as another tenant's crowd, whose clients take turns" {
  var pending = Departures()
  for number in 0..100 { pending.add(ClientId { tenant: "hog", number }) }
  pending.add(ClientId { tenant: "quiet", number: 100 })
  expect pending.next_round().map(client => client.number)
    == [0, 100, 1, 100, 2, 100, 3, 100, 4, 100, 5, 100, 6, 100, 7, 100]
}
