// Numbers the clients, and deals with each one that goes. That has these stages:
// 1. It *hangs up*, which is to close at least its sending side. It may still be owed replies.
// 2. It *departs*, when its connection's task ends. That may come without a hang-up being seen.
// 3. After either of those it's *cut off*, as a slow client is, so no more copies are made for it.
// 4. Once it has departed it's *cleared up*: its copies, gaps and subscriptions are dropped, in
//    steps.
// The last two take changes to the store, which may fail, so a task of their own keeps trying.
import net
import tasks
import server/rules
import ./broker
import ./departures { Departures }
import ./names { ClientId, Name }
import ./state { database, State }

// A change has to be small to be made while memory is short.
const cut_offs_per_change = 1_000
const retry_delay = 1s

// How long a request may wait in line before the broker looks to see if its client has hung up.
const unwatched_wait = 100ms

const news_arrived = tasks.Notify.new()

pub type News = hung_up(ClientId) | departed(ClientId)

pub shared port Roster = Register { next_number, note, has_news, take_news }
pub type Register { last_number: Int = 0, news: List<News> = [] }

pub fn new() -> Register { Register {} }

pub fn Register.next_number(edit self) -> Int {
  @last_number += 1
  @last_number
}

pub fn Register.note(edit self, news: News) {
  @news.push(news)
  news_arrived.wake_all()
}

pub fn Register.has_news(self) -> Bool { not @news.is_empty() }

pub fn Register.take_news(edit self) -> List<News> { replace(edit @news, []) }

// A connection's task owns one of these. However that ends, even in a panic, the cleanup runs.
pub unique type Presence { pub readonly client: ClientId } cleanup Roster.note(:departed(client))

pub fn arrive(tenant: Name) -> Presence {
  Presence { client: ClientId { tenant, number: Roster.next_number() } }
}

// Runs `wait`, which may take seconds, and doesn't read from the connection. If the client hangs up
// meanwhile it stops counting as a subscriber. It may only have stopped sending, so it's answered.
pub fn watch_for_hang_up<T: Owned, E>(
  client: ClientId,
  socket: net.ConnId,
  wait: fn() -> T fails E,
) -> T {
  tasks.cancel_when(wait, () => {
    if tasks.sleep(unwatched_wait) is :woke and Net.wait_for_close(socket) is :closed {
      Roster.note(:hung_up(client))
    }

    // Returning would cancel `wait`, and the answer with it. This is canceled when that ends.
    _ = tasks.sleep(forever)
  })
}

// ## Cutting off and clearing up

// Runs until it's canceled.
pub fn clear_departures() {
  var chores = Chores {}
  while news_arrived.wait_until(() => Roster.has_news() or not chores.are_done()) {
    for news in Roster.take_news() { chores.add(news) }
    made_progress = chores.do_round()

    // While there are chores, the wait above returns at once. So a sleep of no time is what lets
    // other tasks run between rounds, and it notices a cancel.
    if tasks.sleep(if made_progress { 0s } else { retry_delay }) is not :woke { return }
  }
}

type Chores { to_cut_off: List<ClientId> = [], to_clear_up: Departures = Departures() }

fn Chores.are_done(self) -> Bool { @to_cut_off.is_empty() and @to_clear_up.is_empty() }

fn Chores.add(edit self, news: News) {
  match news {
    :hung_up(client) => @to_cut_off.push(client)
    :departed(client) => {
      @to_cut_off.push(client)
      @to_clear_up.add(client)
    }
  }
}

// Cuts off all the clients that are due for it, so that none counts toward a publish while it waits
// to be cleared up, and takes a few steps in clearing up. Returns false if every step failed or, in
// a round that has none, if cutting off did.
fn Chores.do_round(edit self) -> Bool {
  clients = @to_clear_up.next_round()
  (_, steps) = tasks.all(() => cut_off(edit @to_cut_off), () => tasks.map(clients, take_step))
  for at, client in clients {
    if steps[at] is :finished { @to_clear_up.remove(client) }
  }

  if steps.is_empty() { @to_cut_off.is_empty() } else { steps.any(step => step is not :failed) }
}

// How a step in clearing up a client ended.
type Step = finished | more_to_do | failed

fn take_step(client: ClientId) -> Step {
  is_finished = try_to_change(state => broker.clear_up(edit state, client)) else return :failed
  if is_finished { :finished } else { :more_to_do }
}

// Keeps in the list just the clients that it couldn't cut off.
fn cut_off(edit clients: List<ClientId>) {
  while not clients.is_empty() {
    batch = clients.first_items(cut_offs_per_change)
    _ = try_to_change(state => for client in batch { state.outboxes.cut_off(client) }) else return
    clients.remove_range(0, batch.size)
  }
}

// Returns none if the change failed. It's isolated, so that being stopped for lack of memory is
// just another failure, and no departure is forgotten.
fn try_to_change<T: Copy + Owned>(apply: pure fn(edit State) -> T) -> T? {
  tasks.isolated(() => database.change(rules.no_caller(), (state, tx) => {
    tx.allow_when_full()
    some(apply(edit state))
  })) catch _ {
    none
  }
}
