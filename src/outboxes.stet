// Each client's queue of the copies that are waiting for it, and the gaps among them. It all ends
// with the process, so it isn't saved. As items come and go, it keeps backlogs.stet and gaps.stet
// in step.
import server/store
import ./accounts { Budget }
import ./admission
import ./backlogs { Backlogs }
import ./gaps { OpenGaps }
import ./memory { assumed_limit }
import ./messages { Item }
import ./names { ClientId, Name }
import ./pace { Pace }

// How many of a departed client's copies are dropped in one step. A large copy takes no longer to
// drop than a small one.
const copies_per_step = 1_024

// Why an outbox gets no more copies. A slow client is sent those that it has, and then told. One
// that's gone has hung up or departed, as roster.stet explains.
type CutOff = slow | gone

data Outbox {
  next_serial: Int = 0,
  backlog: Size = 0,
  large_batch: Size = 0,  // The weight of its last batch, if that was more than usual.
  cut_off: CutOff? = none,
}

// Where a batch ends: with the item that brings it to this weight, or at this many items.
type Limit = weight(Positive) | count(Positive)
type Positive = Int where it > 0

// The tenant that a copy is for, the number of its client there, and its place in that one's line.
pub type CopyKey = (Name, Int, Int)

pub type Outboxes {
  clients: store.Table<(Name, Int), Outbox, store.Unsaved> = store.Table(),
  pub readonly copies: store.Table<CopyKey, Item, store.Unsaved> = store.Table(),
  pub readonly backlogs: Backlogs = Backlogs(),
  open_gaps: OpenGaps = OpenGaps(),
}

pub Outboxes is store.Tables

pub fn Outboxes.new() -> Outboxes { Outboxes {} }

fn key_of(client: ClientId) -> (Name, Int) { (client.tenant, client.number) }

fn Outboxes.of(self, client: ClientId) -> Outbox {
  @clients.get(key_of(client)) else panic("a client has an outbox until it's cleared up")
}

// ## Terms for claims

pub spec fn is_for(key: CopyKey, client: ClientId) -> Bool {
  key.0 == client.tenant and key.1 == client.number
}

// Whether the client is connected, and hasn't been cut off.
pub spec fn Outboxes.takes_copies(self, client: ClientId) -> Bool {
  @clients.row((client.tenant, client.number)) is some(outbox) and outbox.cut_off is none
}

// Where the client's next copy will go.
pub spec fn Outboxes.next_key(self, client: ClientId) -> CopyKey {
  (client.tenant, client.number, @clients.row((client.tenant, client.number))?.next_serial else 0)
}

spec fn Outboxes.is_at(self, client: ClientId, key: CopyKey, item: Item) -> Bool {
  is_for(key, client) and identical(@copies.row(key), some(item))
}

// Whether the item is in the client's own outbox.
pub spec fn Outboxes.is_waiting(self, client: ClientId, item: Item) -> Bool {
  any key: CopyKey { @is_at(client, key, item) }
}

pub spec fn Outboxes.has_any_for(self, client: ClientId) -> Bool {
  any key: CopyKey { is_for(key, client) and @copies.row(key) is not none }
}

pub spec fn Outboxes.has_nothing_of(self, client: ClientId) -> Bool {
  not @has_any_for(client) and every from: Name { not @is_in_gap(client, from) }
}

// Whether each waiting copy names the tenant that it's waiting in, which its budget depends on.
pub spec fn Outboxes.are_addressed(self) -> Bool {
  every key: CopyKey {
    if @copies.row(key) is some(:message(message, _)) { message.to == key.0 }
  }
}

// Whether the only copies that have changed since `before` are this client's oldest, which are
// gone.
pub spec fn Outboxes.lost_only_oldest(self, before: Outboxes, client: ClientId) -> Bool {
  every key: CopyKey {
    identical(@copies.row(key), before.copies.row(key))
      or (is_for(key, client) and @has_none_through(client, key.2))
  }
}

spec fn Outboxes.has_none_through(self, client: ClientId, serial: Int) -> Bool {
  every key: CopyKey {
    if is_for(key, client) and key.2 <= serial { @copies.row(key) is none }
  }
}

// How many copies are waiting, without the gaps.
pub spec fn Outboxes.copy_count(self) -> Int {
  @copies.sum(item => if item is :gap(_) { 0 } else { 1 })
}

// How many more of the payer's copies are waiting than `before`.
pub spec fn Outboxes.gained(self, before: Outboxes, payer: Name) -> Int {
  @copies.sum(item => if item.is_paid_by(payer) { 1 } else { 0 })
    - before.copies.sum(item => if item.is_paid_by(payer) { 1 } else { 0 })
}

// The same, for the copies under one budget.
pub spec fn Outboxes.gained_under(self, before: Outboxes, budget: Budget) -> Int {
  @copies.sum(item => if item.budget() == budget { 1 } else { 0 })
    - before.copies.sum(item => if item.budget() == budget { 1 } else { 0 })
}

// Whether the client has been given a gap from this publisher, and no copy since.
pub spec fn Outboxes.is_in_gap(self, client: ClientId, from: Name) -> Bool {
  @open_gaps.is_open(client, from)
}

// Whether the client's runs of misses are just those that were open `before`.
pub spec fn Outboxes.keeps_runs(self, before: Outboxes, client: ClientId) -> Bool {
  every from: Name { @is_in_gap(client, from) == before.is_in_gap(client, from) }
}

// Whether a batch's items before its last weigh less than `enough`. None weighs under 256, so that
// limits their number too.
pub spec fn stops_at_weight(items: [Item], enough: Int) -> Bool {
  items.size == 0
    or (items[..items.size - 1].sum(item => item.weight()) < enough
      and 256 * (items.size - 1) < enough)
}

spec fn is_within(items: [Item], limit: Limit) -> Bool {
  match limit {
    :weight(enough) => stops_at_weight(items, enough)
    :count(most) => items.size <= most
  }
}

pub spec fn Outboxes.weight_for(self, client: ClientId) -> Int {
  @clients.row((client.tenant, client.number))?.backlog else 0
}

// ## Opening and closing an outbox

// `slots` is the number of connections that the broker has room for, and `memory` is its limit.
pub fn Outboxes.open(edit self, client: ClientId, slots: Int, memory: Size = assumed_limit) {
  // Four slots are always left for operators, and an eighth for tenants that have few clients.
  spec had = (old @clients).count_under(client.tenant)
  claim if succeeds { @clients.size() <= slots - 4 }
  claim if succeeds and had >= 8 { @clients.size() <= slots - slots / 8 }

  // Until then, only the tenant's own quota keeps a client out.
  claim if (old @clients).size() < slots - max(4, slots / 8) { succeeds == (had < 1_000) }

  admission.check_room(slots, taken: @clients.size(), own: @clients.count_under(client.tenant))
  @clients.insert(key_of(client), Outbox {})
  @backlogs.open(client.tenant, memory)
}

// No more copies are made for a client that has hung up or departed. It's safe to repeat.
pub fn Outboxes.cut_off(edit self, client: ClientId) {
  claim not @takes_copies(client)
  claim identical(@copies, old @copies) and identical(@open_gaps, old @open_gaps)
  claim every other: ClientId {
    other == client or @takes_copies(other) == (old self).takes_copies(other)
  }

  outbox = @clients.get(key_of(client)) else return
  if outbox.cut_off is none {
    @clients.put(key_of(client), Outbox { ..outbox, cut_off: :gone })
  }
}

pub fn Outboxes.is_cut_off(self, client: ClientId) -> Bool { @of(client).cut_off is not none }

pub fn Outboxes.is_slow(self, client: ClientId) -> Bool { @of(client).cut_off == :slow }

pub fn Outboxes.close_if_empty(edit self, client: ClientId) -> Bool {
  claim result == @has_nothing_of(client)
  claim if result { @clients.row(key_of(client)) is none } else { identical(self, old self) }

  if @copies.count_under(key_of(client)) > 0 or @open_gaps.has_any_for(client) { return false }
  @clients.remove(key_of(client))
  true
}

// ## The queue

pub fn Outboxes.has_waiting(self, client: ClientId) -> Bool { @of(client).backlog > 0 }

// Puts an item at the end of the client's line. One gap stands for a whole run of misses.
pub fn Outboxes.push(edit self, client: ClientId, item: Item) {
  // It adds just this item for this client, unless that repeats a gap, and leaves the others alone.
  spec key = (old self).next_key(client)
  claim if item is :gap(from) and (old self).is_in_gap(client, from) {
    identical(self, old self)
  } else {
    @copies.size() == (old @copies).size() + 1
      and (old @copies).row(key) is none
      and identical(@copies.row(key), some(item))
      and @copies.differs_only_at(old @copies, key)
  }

  claim every payer: Name {
    @gained(old self, payer) == if item.is_paid_by(payer) { 1 } else { 0 }
  }

  claim every budget: Budget {
    @gained_under(old self, budget) == if item.budget() == budget { 1 } else { 0 }
  }

  claim @copy_count() == (old self).copy_count() + if item is :gap(_) { 0 } else { 1 }
  claim every other: ClientId {
    every from: Name {
      @is_in_gap(other, from)
        == if other == client and from == item.from() {
          item is :gap(_)
        } else {
          (old self).is_in_gap(other, from)
        }
    }
  }

  match item {
    :gap(from) => if not @open_gaps.start(client, from) { return }
    :message(message, _) => @open_gaps.end(client, message.from)
  }

  var outbox = @of(client)
  @copies.insert((client.tenant, client.number, outbox.next_serial), item)
  outbox.next_serial += 1
  outbox.backlog += item.weight()
  backlog = @backlogs.add(client.tenant, item)
  if backlog.is_too_far_behind(outbox.backlog, () => @clients.count_under(client.tenant)) {
    outbox.cut_off = :slow
  }

  @clients.put(key_of(client), outbox)
}

// Removes the client's oldest copies, and returns them in order.
pub fn Outboxes.take_batch(edit self, client: ClientId, pace: Pace) -> List<Item> {
  // It stops at 256 KiB, or at half of what was waiting if that's more.
  claim stops_at_weight(result, max(256 << 10, (old self).weight_for(client) / 2))

  (outbox, backlog) = (@of(client), @backlogs.of(client.tenant))
  large = backlog.large_batch(outbox.backlog, outbox.large_batch, pace)
  usual = backlog.usual_batch(@clients.count_under(client.tenant))
  @set_large_batch(client, if large > usual { large } else { 0 })
  @take_oldest(client, :weight(max(usual, large)))
}

// Cuts off a departed client, and removes and returns some of its copies. It's safe to repeat.
pub fn Outboxes.drop_batch(edit self, client: ClientId) -> List<Item> {
  claim not @takes_copies(client)
  claim every other: ClientId { other == client or @keeps_runs(old self, other) }
  claim @lost_only_oldest(old self, client) and @copies.size() >= (old @copies).size() - 1_024
  claim every payer: Name {
    @gained(old self, payer) == -result.count(item => item.is_paid_by(payer))
  }

  claim every budget: Budget {
    @gained_under(old self, budget) == -result.count(item => item.budget() == budget)
  }

  if not @clients.has(key_of(client)) { return [] }
  @cut_off(client)
  @set_large_batch(client, 0)
  @open_gaps.forget_some(client)
  @take_oldest(client, :count(copies_per_step))
}

// A large batch leaves copies waiting, so once it's written there's always a next, or a departure.
fn Outboxes.set_large_batch(edit self, client: ClientId, weight: Size) {
  outbox = @of(client)
  if weight == outbox.large_batch { return }
  @clients.put(key_of(client), Outbox { ..outbox, large_batch: weight })
  @backlogs.replace_large_batch(client.tenant, outbox.large_batch, weight)
}

fn Outboxes.take_oldest(edit self, client: ClientId, limit: Limit) -> List<Item> {
  claim every item in result { (old self).is_waiting(client, item) }
  claim if (old self).has_any_for(client) { result.size > 0 }
  claim is_within(result, limit)
  claim @lost_only_oldest(old self, client)
  claim @copies.size() == (old @copies).size() - result.size
  claim every payer: Name {
    @gained(old self, payer) == -result.count(item => item.is_paid_by(payer))
  }

  claim every budget: Budget {
    @gained_under(old self, budget) == -result.count(item => item.budget() == budget)
  }

  rows = @oldest(client, limit)
  for done, (key, _) in rows {
    invariant @copies.size() == (old @copies).size() - done

    // Each payer's waiting copies go down by just those that are taken.
    invariant every payer: Name {
      @gained(old self, payer) == -rows[..done].count(row => row.1.is_paid_by(payer))
    }

    // So do each budget's.
    invariant every budget: Budget {
      @gained_under(old self, budget) == -rows[..done].count(row => row.1.budget() == budget)
    }

    invariant every other: CopyKey {
      if any taken in rows[..done] { taken.0 == other } {
        @copies.row(other) is none
      } else {
        identical(@copies.row(other), (old @copies).row(other))
      }
    }

    @copies.remove(key)
  }

  taken = rows.map(((_, item)) => item)
  weight = taken.sum(item => item.weight())
  outbox = @of(client)
  @clients.put(key_of(client), Outbox { ..outbox, backlog: outbox.backlog - weight })
  @backlogs.remove(client.tenant, taken)
  taken
}

// The client's oldest items, up to the limit.
fn Outboxes.oldest(self, client: ClientId, limit: Limit) -> List<(CopyKey, Item)> {
  claim every row in result { @is_at(client, row.0, row.1) }
  claim if @has_any_for(client) { result.size > 0 }
  claim is_within(result.map(row => row.1), limit)

  // They're in order, and none is skipped.
  claim every j in 0..result.size {
    every i in 0..j { result[i].0.2 < result[j].0.2 }
  }

  claim every row in result {
    every key: CopyKey {
      if is_for(key, client) and key.2 <= row.0.2 and @copies.row(key) is not none {
        any other in result { other.0 == key }
      }
    }
  }

  var rows = List<(CopyKey, Item)>(), weight = 0
  for row in @copies.all().under(key_of(client)) {
    invariant weight == rows.map(taken => taken.1).sum(item => item.weight())
    invariant weight >= 256 * rows.size
    invariant is_within(rows.map(taken => taken.1), limit)
    invariant every taken in rows { @is_at(client, taken.0, taken.1) }
    invariant every taken in rows {
      every key: CopyKey {
        if _rest.rows_left().has(key) { taken.0 < key }
      }
    }

    invariant every key: CopyKey {
      if is_for(key, client) and @copies.row(key) is not none {
        _rest.rows_left().has(key) or any taken in rows { taken.0 == key }
      }
    }

    prove is_for(row.key(), client)
    prove every taken in rows { taken.0.2 < row.key().2 }
    match limit {
      :weight(enough) => if weight >= enough { break }
      :count(most) => if rows.size >= most { break }
    }

    weight += row.value().weight()
    rows.push((row.key(), row.value()))
  }

  rows
}
