// Turns the copies that a publish is due to make into what its subscribers get: those copies, each
// with its payer, or else a gap.
import ./accounts { Budget, Kind }
import ./messages { Item, Message }
import ./names { ClientId, Name }
import ./outboxes { CopyKey, is_for, Outboxes }
import ./state { State }

// A copy that a publish will make, if someone pays for it.
pub data Delivery { client: ClientId, message: Frozen<Message> }

pub spec fn count_for(deliveries: [Delivery], to: Name) -> Int {
  deliveries.count(delivery => delivery.client.tenant == to)
}

pub spec fn is_among(deliveries: [Delivery], client: ClientId) -> Bool {
  any delivery in deliveries { delivery.client == client }
}

// The kind of budget that's to pay for the tenant `to`'s part of the copies that are due, if any.
pub spec fn kind_for(state: State, from: Name, due: [Delivery], to: Name) -> Kind? {
  state.budgets.kind_due(state.accounts, from, to, count_for(due, to))
}

// Decides who pays, and returns what each delivery comes to: a copy, or a gap if nobody will.
pub fn settle(state: State, from: Name, deliveries: [Delivery]) -> List<Item> {
  proved require every delivery in deliveries {
    delivery.message.from == from and delivery.message.to == delivery.client.tenant
  }

  claim result.size == deliveries.size and every at, delivery in deliveries {
    identical(
      result[at],
      item_for(delivery, kind_for(state, from, deliveries, delivery.client.tenant)),
    )
  }

  // These say how many each tenant pays for.
  spec own =
    deliveries.count(delivery => kind_for(state, from, deliveries, delivery.client.tenant) == :cap)
  claim result.count(item => item is :message(_, :cap)) == own
  claim result.count(item => item is :message(_, _)) == deliveries.count(
    delivery => kind_for(state, from, deliveries, delivery.client.tenant) is not none
  )
  claim result.count(item => item.is_paid_by(from)) == own
  claim every other: Name {
    other == from
      or result.count(item => item.is_paid_by(other))
        == if kind_for(state, from, deliveries, other) == :cover {
          count_for(deliveries, other)
        } else {
          0
        }
  }

  // They fit every cap and cover.
  claim every budget: Budget {
    copies = result.count(item => item.budget() == budget)
    copies == 0
      or budget.partner == budget.payer
      or state.budgets.can_afford(state.accounts, budget, copies)
  }

  var counts = Map<Name, Size>(), kinds = Map<Name, Kind>()
  for done, delivery in deliveries {
    invariant every to: Name { (counts.get(to) else 0) == count_for(deliveries[..done], to) }

    counts.get_or_insert(delivery.client.tenant, 0) += 1
  }

  for to, copies in counts {
    invariant every tenant: Name {
      kinds.get(tenant)
        == if counts.has(tenant) and not _rest.has(tenant) {
          kind_for(state, from, deliveries, tenant)
        } else {
          none
        }
    }

    if state.budgets.choose(state.accounts, from, to, copies) is some(kind) { kinds[to] = kind }
  }

  prove every delivery in deliveries {
    kinds.get(delivery.client.tenant) == kind_for(state, from, deliveries, delivery.client.tenant)
  }

  deliveries.map(delivery => item_for(delivery, kinds.get(delivery.client.tenant)))
}

fn item_for(delivery: Delivery, kind: Kind?) -> Item {
  :message(delivery.message, kind else return :gap(delivery.message.from))
}

// Puts each item in its delivery's outbox.
pub fn post(edit boxes: Outboxes, from: Name, deliveries: [Delivery], items: [Item]) {
  proved require items.size == deliveries.size and every item in items { item.from() == from }
  proved require every at, delivery in deliveries {
    if items[at] is :message(message, _) { identical(message, delivery.message) }
  }

  proved require deliveries.all_distinct(delivery => (delivery.client, delivery.message.topic))
  proved require every i in 0..items.size {
    every j in 0..items.size {
      if deliveries[i].client == deliveries[j].client {
        (items[i] is :gap(_)) == (items[j] is :gap(_))
      }
    }
  }

  claim adds_only(old boxes, boxes, deliveries, items, items.size)
  claim adds_all(old boxes, boxes, deliveries, items, items.size)
  claim adds_none_twice(old boxes, boxes)
  claim tracks_runs(old boxes, boxes, deliveries, items, items.size)
  claim boxes.copy_count() == (old boxes).copy_count() + items.count(item => item is :message(_, _))
  claim every payer: Name {
    boxes.gained(old boxes, payer) == items.count(item => item.is_paid_by(payer))
  }

  claim every budget: Budget {
    boxes.gained_under(old boxes, budget) == items.count(item => item.budget() == budget)
  }

  for done, item in items {
    invariant adds_only(old boxes, boxes, deliveries, items, done)
    invariant adds_all(old boxes, boxes, deliveries, items, done)
    invariant adds_none_twice(old boxes, boxes)
    invariant tracks_runs(old boxes, boxes, deliveries, items, done)
    invariant boxes.copy_count()
      == (old boxes).copy_count() + items[..done].count(it => it is :message(_, _))

    boxes.push(deliveries[done].client, item)
  }
}

// ## What has been posted, after the first `done` items

spec fn repeats_gap(before: Outboxes, client: ClientId, item: Item) -> Bool {
  item is :gap(from) and before.is_in_gap(client, from)
}

spec fn was_put(
  before: Outboxes,
  after: Outboxes,
  key: CopyKey,
  client: ClientId,
  item: Item,
) -> Bool {
  is_for(key, client)
    and before.copies.row(key) is none
    and identical(after.copies.row(key), some(item))
}

// Whether nothing has changed but for those items.
spec fn adds_only(
  before: Outboxes,
  after: Outboxes,
  deliveries: [Delivery],
  items: [Item],
  done: Int,
) -> Bool {
  0 <= done <= items.size == deliveries.size and every key: CopyKey {
    identical(after.copies.row(key), before.copies.row(key)) or any at in 0..done {
      was_put(before, after, key, deliveries[at].client, items[at])
        and not repeats_gap(before, deliveries[at].client, items[at])
    }
  }
}

// Whether each of them is there, unless it would repeat a gap.
spec fn adds_all(
  before: Outboxes,
  after: Outboxes,
  deliveries: [Delivery],
  items: [Item],
  done: Int,
) -> Bool {
  0 <= done <= items.size == deliveries.size and every at in 0..done {
    repeats_gap(before, deliveries[at].client, items[at]) or any key: CopyKey {
      was_put(before, after, key, deliveries[at].client, items[at])
    }
  }
}

// Whether no client has two new gaps, or two new copies with one name.
spec fn adds_none_twice(before: Outboxes, after: Outboxes) -> Bool {
  every key: CopyKey {
    every other: CopyKey {
      if key != other
          and (key.0, key.1) == (other.0, other.1)
          and before.copies.row(key) is none
          and before.copies.row(other) is none {
        match (after.copies.row(key), after.copies.row(other)) {
          (some(:message(one, _)), some(:message(two, _))) => one.topic != two.topic
          (some(:gap(_)), some(:gap(_))) => false
          else => true
        }
      }
    }
  }
}

// Whether each gap has opened a run of misses and each copy has ended one, and no others have
// changed.
spec fn tracks_runs(
  before: Outboxes,
  after: Outboxes,
  deliveries: [Delivery],
  items: [Item],
  done: Int,
) -> Bool {
  0 <= done <= items.size == deliveries.size
    and (every at in 0..done {
      after.is_in_gap(deliveries[at].client, items[at].from()) == (items[at] is :gap(_))
    })
    and every client: ClientId {
      every from: Name {
        after.is_in_gap(client, from) == before.is_in_gap(client, from)
          or any at in 0..done { deliveries[at].client == client and items[at].from() == from }
      }
    }
}
