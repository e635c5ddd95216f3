// The life of a copy: it's made by a publish, and then handed over or dropped.
import ./names { ClientId, Name }
import ./outboxes { Message }
import ./requests { Publication }
import ./state { State }
import ./topics

// Returns the number of copies that it made.
pub fn publish(edit state: State, from: Name, publication: Publication) -> Int {
  topic = topics.join(publication.topic)
  message = Frozen.of(Message { from, topic, payload: publication.payload })
  numbers = state.subscriptions.subscribers(from, publication.topic)
  for number in numbers {
    state.outboxes.push(ClientId { tenant: from, number }, message)
  }

  numbers.size
}

// Returns the next copies to send to a client.
pub fn hand_over(edit state: State, client: ClientId) -> List<Frozen<Message>> {
  state.outboxes.take_batch(client)
}

// Forgets a client whose connection has ended. It's safe to repeat.
pub fn leave(edit state: State, client: ClientId) {
  state.subscriptions.remove_all(client)
  state.outboxes.close(client)
}
