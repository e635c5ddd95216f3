// The life of a copy: it's made by a publish, and then handed over or dropped.
import ./names { ClientId, Name }
import ./outboxes { Message }
import ./requests { Publication }
import ./state { State }
import ./topics

// Returns the number of copies that it made.
pub fn publish(edit state: State, from: Name, publication: Publication) -> Int {
  topic = topics.join(publication.topic)
  message = Frozen.of(Message { from, topic, payload: publication.payload })
  numbers = state.subscriptions.subscribers(from, publication.topic)
    .filter(number => not state.outboxes.is_cut_off(ClientId { tenant: from, number }))
  state.accounts.hold(from, numbers.size)
  for number in numbers {
    state.outboxes.push(ClientId { tenant: from, number }, message)
  }

  numbers.size
}

// Returns the next copies to send to a client, and charges their publishers for them.
pub fn hand_over(edit state: State, client: ClientId) -> List<Frozen<Message>> {
  batch = state.outboxes.take_batch(client)
  for payer, copies in count_by_payer(batch) { state.accounts.charge(payer, client.tenant, copies) }
  batch
}

// Forgets a client whose connection has ended. Nobody pays for the copies that it never got. It's
// safe to repeat.
pub fn leave(edit state: State, client: ClientId) {
  state.subscriptions.remove_all(client)
  dropped = state.outboxes.close(client)
  for payer, copies in count_by_payer(dropped) { state.accounts.release(payer, copies) }
}

fn count_by_payer(messages: [Frozen<Message>]) -> Map<Name, Size> {
  var counts = Map<Name, Size>()
  for message in messages { counts.get_or_insert(message.from, 0) += 1 }
  counts
}
