// The life of a copy: it's made by a publish, and then handed over or dropped.
import ./accounts { CopyCounts, Budget, total_for }
import ./agreements { Address }
import ./messages { Item, Message }
import ./names { ClientId, Name }
import ./outboxes { CopyKey, is_for, stops_at_weight }
import ./pace { Pace }
import ./refusal { Refusal }
import ./requests { Publication }
import ./settling { count_for, Delivery, is_among, kind_for, post, settle }
import ./state { State }
import ./topics { Topic }

// Whether `message` is a true copy of a publication, under a name that the tenant `to` may see it
// by.
spec fn may_receive(
  state: State,
  from: Name,
  publication: Publication,
  to: Name,
  message: Message,
) -> Bool {
  message.from == from
    and message.to == to
    and message.payload == publication.payload
    and state.agreements.allow(from, publication.topic, to, message.topic)
}

// Whether a client is due a copy of a publish on `topic`, under `name`: the name is agreed, and
// the client has subscribed to it and is keeping up.
spec fn is_due(state: State, from: Name, topic: [Text], client: ClientId, name: [Text]) -> Bool {
  state.agreements.allow(from, topic, client.tenant, name)
    and state.subscriptions.wants(client.tenant, client.number, name)
    and state.outboxes.takes_copies(client)
}

// Whether a copy with this name has been put at `key` since `before`.
spec fn is_new(before: State, after: State, key: CopyKey, name: [Text]) -> Bool {
  before.outboxes.copies.row(key) is none
    and after.outboxes.copies.row(key) is some(:message(message, _))
    and message.topic == name
}

// Whether a gap has been put at `key` since `before`.
spec fn is_new_gap(before: State, after: State, key: CopyKey) -> Bool {
  before.outboxes.copies.row(key) is none and after.outboxes.copies.row(key) is some(:gap(_))
}

// Whether every key, agreement, cap and cover is as it was, so that none that's withdrawn has come
// back.
spec fn keeps_grants(before: State, after: State) -> Bool {
  identical(after.keyring, before.keyring)
    and identical(after.agreements, before.agreements)
    and identical(after.budgets, before.budgets)
}

// Whether each tenant's hold, and each budget's, has moved in step with its copies that are
// waiting.
spec fn holds_follow_copies(before: State, after: State) -> Bool {
  (every payer: Name {
    after.accounts.held_by(payer) - before.accounts.held_by(payer)
      == after.outboxes.gained(before.outboxes, payer)
  })
    and every budget: Budget {
      after.accounts.held_under(budget) - before.accounts.held_under(budget)
        == after.outboxes.gained_under(before.outboxes, budget)
    }
}

// Returns the number of copies that it made.
pub fn publish(edit state: State, from: Name, publication: Publication) -> Size {
  // **Privacy.** Each new copy stays in its tenant, or crosses by a current export and import.
  // A gap names the publisher.
  claim every key: CopyKey {
    identical(state.outboxes.copies.row(key), (old state).outboxes.copies.row(key))
      or ((old state).outboxes.copies.row(key) is none
        and state.outboxes.copies.row(key) is some(:message(message, _))
        and may_receive(old state, from, publication, key.0, message))
      or ((old state).outboxes.copies.row(key) is none
        and state.outboxes.copies.row(key) is some(:gap(named))
        and named == from)
  }

  // **Delivery.** Only a client that's due a copy gets one.
  claim every key: CopyKey {
    every name: Topic {
      if is_new(old state, state, key, name) {
        is_due(old state, from, publication.topic, ClientId { tenant: key.0, number: key.1 }, name)
      }
    }
  }

  // Every client that's due a copy gets it, if someone pays for its tenant's.
  spec due = plan(old state, from, publication)
  claim if succeeds {
    every client: ClientId {
      every name: Topic {
        if is_due(old state, from, publication.topic, client, name)
            and kind_for(old state, from, due, client.tenant) is not none {
          any key: CopyKey { is_for(key, client) and is_new(old state, state, key, name) }
        }
      }
    }
  }

  // None gets it twice.
  claim every key: CopyKey {
    every other: CopyKey {
      every name: Topic {
        if is_new(old state, state, key, name) and is_new(old state, state, other, name) {
          key == other or (key.0, key.1) != (other.0, other.1)
        }
      }
    }
  }

  // **Who pays.** All of a tenant's copies go under the one budget that the rule gives.
  claim every key: CopyKey {
    if (old state).outboxes.copies.row(key) is none
        and state.outboxes.copies.row(key) is some(:message(_, kind)) {
      kind_for(old state, from, due, key.0) == kind
    }
  }

  // **Gaps.** A client gets one exactly when nobody pays for its copies, and that starts a run.
  claim if succeeds {
    every client: ClientId {
      (any key: CopyKey { is_for(key, client) and is_new_gap(old state, state, key) })
        == (is_among(due, client)
          and kind_for(old state, from, due, client.tenant) is none
          and not (old state).outboxes.is_in_gap(client, from))
    }
  }

  claim every key: CopyKey {
    every other: CopyKey {
      if is_new_gap(old state, state, key) and is_new_gap(old state, state, other) {
        key == other or (key.0, key.1) != (other.0, other.1)
      }
    }
  }

  // A run starts with a miss, and ends only with a copy from the same publisher.
  claim if succeeds {
    every client: ClientId {
      every publisher: Name {
        state.outboxes.is_in_gap(client, publisher)
          == if publisher == from and is_among(due, client) {
            kind_for(old state, from, due, client.tenant) is none
          } else {
            (old state).outboxes.is_in_gap(client, publisher)
          }
      }
    }
  }

  // **Allowance.** It's refused exactly when the copies that fall to the publisher don't all fit,
  // and then it changes nothing.
  spec own = due.count(delivery => kind_for(old state, from, due, delivery.client.tenant) == :cap)
  claim succeeds == (old state).accounts.can_afford(from, own)
  claim if fails { identical(state, old state) }

  // It makes as many copies as it says, and holds the publisher's part of them from its allowance.
  claim if succeeds {
    result
        == due.count(delivery => kind_for(old state, from, due, delivery.client.tenant) is not none)
      and state.outboxes.copy_count() == (old state).outboxes.copy_count() + result
      and state.accounts.held_by(from) == (old state).accounts.held_by(from) + own
      and state.accounts.can_afford(from, 0)
  }

  // Another tenant holds just the copies to it that it covers, and nothing is charged yet.
  claim state.accounts.differ_only_in_holds((old state).accounts)
  claim every other: Name {
    is_covering = succeeds and kind_for(old state, from, due, other) == :cover
    covered = if is_covering { count_for(due, other) } else { 0 }
    other == from or state.accounts.held_by(other) == (old state).accounts.held_by(other) + covered
  }

  // Those count as spent under the publisher's cap, or the partner's cover.
  claim if succeeds {
    every to: Name {
      if kind_for(old state, from, due, to) is some(kind) {
        budget = if kind is :cap {
          Budget { payer: from, kind, partner: to }
        } else {
          Budget { payer: to, kind, partner: from }
        }

        state.accounts.held_under(budget)
          == (old state).accounts.held_under(budget) + count_for(due, to)
      }
    }
  }

  claim holds_follow_copies(old state, state)
  claim keeps_grants(old state, state) and identical(state.subscriptions, (old state).subscriptions)

  // It takes nobody past a cap or a cover.
  claim if (old state).budgets.are_kept((old state).accounts) {
    state.budgets.are_kept(state.accounts)
  }

  deliveries = plan(state, from, publication)
  items = settle(state, from, deliveries)
  if not state.accounts.has_room(from, items.count(item => item is :message(_, :cap))) {
    fail Refusal.allowance
  }

  state.accounts.hold(count_by_budget(items))
  post(edit state.outboxes, from, deliveries, items)
  items.count(item => item is :message(_, _))
}

fn plan(state: State, from: Name, publication: Publication) -> List<Delivery> {
  claim every delivery in result {
    may_receive(state, from, publication, delivery.client.tenant, delivery.message)
  }

  // It has one delivery for each copy that's due, and no others.
  claim every delivery in result {
    is_due(state, from, publication.topic, delivery.client, delivery.message.topic)
  }

  claim every client: ClientId {
    every name: Topic {
      if is_due(state, from, publication.topic, client, name) { has_copy(result, client, name) }
    }
  }

  claim result.all_distinct(delivery => (delivery.client, delivery.message.topic))

  var deliveries = List<Delivery>()
  addresses = state.agreements.addresses(from, publication.topic)
  for done, address in addresses {
    invariant every delivery in deliveries {
      addresses[..done].has(Address {
        tenant: delivery.client.tenant,
        topic: delivery.message.topic,
      })
    }

    invariant every earlier in addresses[..done] {
      every client: ClientId {
        if client.tenant == earlier.tenant
            and is_due(state, from, publication.topic, client, earlier.topic) {
          has_copy(deliveries, client, earlier.topic)
        }
      }
    }

    number = state.outboxes.backlogs.next_number(address.tenant)
    message = Frozen.of(Message(number, from, address.tenant, address.topic, publication.payload))
    deliveries.append(deliveries_at(state, address.tenant, address.topic, message))
  }

  deliveries
}

// One delivery of the message for each of the tenant's clients that's to get it.
fn deliveries_at(
  state: State,
  tenant: Name,
  topic: Topic,
  message: Frozen<Message>,
) -> List<Delivery> {
  proved require topic == message.topic

  claim every delivery in result {
    identical(delivery.message, message)
      and delivery.client.tenant == tenant
      and state.subscriptions.wants(tenant, delivery.client.number, message.topic)
      and state.outboxes.takes_copies(delivery.client)
  }

  claim every client: ClientId {
    if client.tenant == tenant
        and state.subscriptions.wants(tenant, client.number, message.topic)
        and state.outboxes.takes_copies(client) {
      has_copy(result, client, message.topic)
    }
  }

  claim result.all_distinct(delivery => delivery.client)

  var deliveries = List<Delivery>()
  numbers = state.subscriptions.subscribers(tenant, topic)
  for done, number in numbers {
    invariant every delivery in deliveries { numbers[..done].has(delivery.client.number) }
    invariant every client: ClientId {
      if client.tenant == tenant
          and numbers[..done].has(client.number)
          and state.outboxes.takes_copies(client) {
        has_copy(deliveries, client, message.topic)
      }
    }

    client = ClientId { tenant, number }
    if not state.outboxes.is_cut_off(client) { deliveries.push(Delivery { client, message }) }
  }

  deliveries
}

spec fn has_copy(deliveries: [Delivery], client: ClientId, name: [Text]) -> Bool {
  any delivery in deliveries { delivery.client == client and delivery.message.topic == name }
}

// Returns the next copies to send to a client, and charges their payers for them.
pub fn hand_over(edit state: State, client: ClientId, pace: Pace) -> List<Item> {
  // **Usage.** Each tenant is charged for just those of the copies that fell to it, out of its
  // hold.
  claim every tenant: Name {
    copies = result.count(item => item.is_paid_by(tenant))
    state.accounts.used_by(tenant) == (old state).accounts.used_by(tenant) + copies
      and state.accounts.held_by(tenant) == (old state).accounts.held_by(tenant) - copies
  }

  // The charge is recorded under each copy's own budget.
  claim every budget: Budget {
    copies = result.count(item => item.budget() == budget)
    state.accounts.used_under(budget) == (old state).accounts.used_under(budget) + copies
      and state.accounts.held_under(budget) == (old state).accounts.held_under(budget) - copies
  }

  // It falls in the payer's current period.
  claim state.accounts.keeps_closed_periods((old state).accounts)

  // That's a budget for copies to this client's tenant. State.rules shows that the condition holds.
  claim if (old state).outboxes.are_addressed() {
    every item in result {
      if item is :message(message, _) { message.to == client.tenant }
    }
  }

  // A client is handed only what was made for it.
  claim every item in result { (old state).outboxes.is_waiting(client, item) }

  // It's handed something whenever a copy is waiting.
  claim if (old state).outboxes.has_any_for(client) { result.size > 0 }

  // A batch can be lost once it's charged for, so it stops at 256 KiB, or at half of the client's
  // backlog if that's more.
  claim stops_at_weight(result, max(256 << 10, (old state).outboxes.weight_for(client) / 2))

  // Sending a gap doesn't end its run of misses.
  claim every other: ClientId { state.outboxes.keeps_runs((old state).outboxes, other) }

  // As many copies stop waiting as are handed over. They're its oldest, and nobody else's.
  claim state.outboxes.copies.size() == (old state).outboxes.copies.size() - result.size
  claim state.outboxes.lost_only_oldest((old state).outboxes, client)

  claim holds_follow_copies(old state, state)
  claim keeps_grants(old state, state) and identical(state.subscriptions, (old state).subscriptions)

  batch = state.outboxes.take_batch(client, pace)
  state.accounts.charge(count_by_budget(batch))
  batch
}

// Takes a step in clearing up a departed client, and returns whether that's now done. Nobody pays
// for the copies that it never got. It's safe to repeat. roster.stet has the stages before this.
pub fn clear_up(edit state: State, client: ClientId) -> Bool {
  claim state.accounts.differ_only_in_holds((old state).accounts)
  claim every tenant: Name {
    state.accounts.held_by(tenant) <= (old state).accounts.held_by(tenant)
  }

  // No more copies are made for it, and in the end it has no subscriptions, copies or gaps.
  claim not state.outboxes.takes_copies(client)
  claim result == (state.subscriptions.has_none(client) and state.outboxes.has_nothing_of(client))

  // Every other client keeps its own.
  claim every other: ClientId {
    other == client or state.outboxes.keeps_runs((old state).outboxes, other)
  }

  claim state.subscriptions.keeps_others((old state).subscriptions, client)
  claim state.outboxes.lost_only_oldest((old state).outboxes, client)

  claim holds_follow_copies(old state, state)
  claim keeps_grants(old state, state)

  // It's a small change, since a large one can't be made while memory is short.
  claim state.outboxes.copies.size() >= (old state).outboxes.copies.size() - 1_024
  claim state.subscriptions.size() >= (old state).subscriptions.size() - 50

  dropped = state.outboxes.drop_batch(client)
  state.accounts.release(count_by_budget(dropped))

  // A publish looks up the outbox of each subscriber, so that has to go last.
  is_unsubscribed = state.subscriptions.remove_batch(client)
  is_unsubscribed and state.outboxes.close_if_empty(client)
}

fn count_by_budget(items: [Item]) -> CopyCounts {
  claim every budget: Budget {
    (result.get(budget) else 0) == items.count(item => item.budget() == budget)
  }

  claim every payer: Name {
    total_for(payer, result) == items.count(item => item.is_paid_by(payer))
  }

  var counts = Map<Budget, Size>()
  for item in items {
    if item.budget() is some(budget) { counts.get_or_insert(budget, 0) += 1 }
  }

  counts
}
