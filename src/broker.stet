// The life of a copy: it's made by a publish, and then handed over or dropped.
import ./names { ClientId, Name }
import ./outboxes { CopyKey, Message }
import ./requests { Publication }
import ./state { State }

// A copy that a publish is about to make.
data Delivery { client: ClientId, message: Frozen<Message> }

// Whether `message` is a true copy of a publication, under a name that the tenant `to` may see it
// by.
spec fn may_receive(
  state: State,
  from: Name,
  publication: Publication,
  to: Name,
  message: Message,
) -> Bool {
  message.from == from
    and message.payload == publication.payload
    and state.agreements.allow(from, publication.topic, to, message.topic)
}

// Returns the number of copies that it made.
pub fn publish(edit state: State, from: Name, publication: Publication) -> Size {
  // **Privacy.** Each new copy stays in its tenant, or crosses by a current export and import.
  claim every key: CopyKey {
    identical(state.outboxes.copies.row(key), (old state).outboxes.copies.row(key))
      or (state.outboxes.copies.row(key) is some(message)
        and may_receive(old state, from, publication, key.0, message))
  }

  // **Allowance.** It's refused exactly when its copies don't all fit, and then it changes nothing.
  spec wanted = plan(old state, from, publication).size
  claim succeeds == (old state).accounts.can_afford(from, wanted)
  claim if fails { identical(state, old state) }

  // It makes as many copies as it says, and holds that much of the publisher's allowance.
  claim if succeeds {
    result == wanted
      and state.outboxes.copies.size() == (old state).outboxes.copies.size() + result
      and state.accounts.held_by(from) == (old state).accounts.held_by(from) + result
      and state.accounts.can_afford(from, 0)
  }

  deliveries = plan(state, from, publication)
  state.accounts.hold(from, deliveries.size)
  for delivery in deliveries { state.outboxes.push(delivery.client, delivery.message) }
  deliveries.size
}

fn plan(state: State, from: Name, publication: Publication) -> List<Delivery> {
  claim every delivery in result {
    may_receive(state, from, publication, delivery.client.tenant, delivery.message)
  }

  var deliveries = List<Delivery>()
  for address in state.agreements.addresses(from, publication.topic) {
    message = Frozen.of(Message { from, topic: address.topic, payload: publication.payload })
    for number in state.subscriptions.subscribers(address.tenant, address.topic) {
      client = ClientId { tenant: address.tenant, number }
      if not state.outboxes.is_cut_off(client) { deliveries.push(Delivery { client, message }) }
    }
  }

  deliveries
}

// Returns the next copies to send to a client, and charges their publishers for them.
pub fn hand_over(edit state: State, client: ClientId) -> List<Frozen<Message>> {
  // **Usage.** Each tenant is charged for just those of the copies that it published, out of its
  // hold.
  claim every tenant: Name {
    copies = result.count(message => message.from == tenant)
    state.accounts.used_by(tenant) == (old state).accounts.used_by(tenant) + copies
      and state.accounts.held_by(tenant) == (old state).accounts.held_by(tenant) - copies
  }

  // A client is handed only what was made for it.
  claim every message in result { (old state).outboxes.is_waiting(client, message) }

  batch = state.outboxes.take_batch(client)
  for payer, copies in count_by_payer(batch) { state.accounts.charge(payer, client.tenant, copies) }
  batch
}

// Forgets a client whose connection has ended. Nobody pays for the copies that it never got. It's
// safe to repeat.
pub fn leave(edit state: State, client: ClientId) {
  claim identical(state.accounts.tenants, (old state).accounts.tenants)

  state.subscriptions.remove_all(client)
  dropped = state.outboxes.close(client)
  for payer, copies in count_by_payer(dropped) { state.accounts.release(payer, copies) }
}

fn count_by_payer(messages: [Frozen<Message>]) -> Map<Name, Size> {
  claim every payer: Name {
    (result.get(payer) else 0) == messages.count(message => message.from == payer)
  }

  var counts = Map<Name, Size>()
  for message in messages { counts.get_or_insert(message.from, 0) += 1 }
  counts
}
