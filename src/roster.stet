// Numbers the clients, and deals with each one that goes. That has these stages:
// 1. It *hangs up*, which is to close at least its sending side. It may still be owed replies.
// 2. It *departs*, when its connection's task ends. That may come without a hang-up being seen.
// 3. After either of those it's *cut off*, as a slow client is, so no more copies are made for it.
// 4. Once it has departed it's *cleared up*: its copies, gaps and subscriptions are dropped, in
//    steps.
// The last two take changes to the store, which may fail, so a task of their own keeps trying.
import tasks
import server/rules
import ./broker
import ./departures { Departures }
import ./names { ClientId, Name }
import ./state { database, State }

// A change has to be small to be made while memory is short.
const cut_offs_per_change = 1_000
const retry_delay = 1s

const news_arrived = tasks.Notify.new()

// A client that has hung up may still have requests to be answered. One that has departed hasn't.
pub data News { hung_up: List<ClientId> = [], departed: List<ClientId> = [] }

pub shared port Roster = Register { next_number, note_hang_up, note_departure, has_news, take_news }
pub type Register { last_number: Int = 0, news: News = News {} }

pub fn new() -> Register { Register {} }

pub fn Register.next_number(edit self) -> Int {
  @last_number += 1
  @last_number
}

pub fn Register.note_hang_up(edit self, client: ClientId) {
  @news.hung_up.push(client)
  news_arrived.wake_all()
}

pub fn Register.note_departure(edit self, client: ClientId) {
  @note_hang_up(client)
  @news.departed.push(client)
}

pub fn Register.has_news(self) -> Bool { not @news.hung_up.is_empty() }

pub fn Register.take_news(edit self) -> News { replace(edit @news, News {}) }

// A connection's task owns one of these. However that ends, even in a panic, the cleanup runs.
pub unique type Presence { pub readonly client: ClientId } cleanup Roster.note_departure(client)

pub fn arrive(tenant: Name) -> Presence {
  Presence { client: ClientId { tenant, number: Roster.next_number() } }
}

// Runs until it's canceled. Each round cuts off every client that has hung up, so that none counts
// toward a publish while it waits to be cleared up, and takes a few steps in clearing up.
pub fn clear_departures() {
  var uncut = List<ClientId>(), pending = Departures()
  while news_arrived.wait_until(
    () => Roster.has_news() or uncut.size > 0 or not pending.is_empty()
  ) {
    news = Roster.take_news()
    uncut.extend(news.hung_up)
    for client in news.departed { pending.add(client) }

    round = pending.next_round()
    (_, outcomes) = tasks.all(
      () => cut_off(edit uncut),
      () => tasks.map(
        round,
        client => try_to_change((state) => broker.clear_up(edit state, client)),
      ),
    )
    for at, client in round {
      if outcomes[at] == true { pending.remove(client) }
    }

    is_stuck = if round.is_empty() { uncut.size > 0 } else { outcomes.all(it => it is none) }
    if tasks.sleep(if is_stuck { retry_delay } else { 0s }) is not :woke { return }
  }
}

// Leaves in the list just the clients that it couldn't cut off.
fn cut_off(edit clients: List<ClientId>) {
  while not clients.is_empty() {
    batch = clients.first_items(cut_offs_per_change)
    _ = try_to_change(state => for client in batch { state.outboxes.cut_off(client) }) else return
    clients.remove_range(0, batch.size)
  }
}

// Returns none if the change failed. It's isolated, so that being stopped for lack of memory is
// just another failure, and no departure is forgotten.
fn try_to_change<T: Copy + Owned>(apply: pure fn(edit State) -> T) -> T? {
  tasks.isolated(() => database.change(rules.no_caller(), (state, tx) => {
    tx.allow_when_full()
    some(apply(edit state))
  })) catch _ {
    none
  }
}
