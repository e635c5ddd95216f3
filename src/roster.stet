// Numbers the clients, and clears up after each one that has gone. Clearing up is a change to the
// store, which may fail, so a task of its own keeps trying until it's done.
import tasks
import server/rules
import ./broker
import ./names { ClientId, Name }
import ./state { database }

const client_left = tasks.Notify.new()

pub shared port Roster = Register { next_number, note_departure, next_departure }
pub type Register { last_number: Int = 0, departures: Deque<ClientId> = Deque() }

pub fn new() -> Register { Register {} }

pub fn Register.next_number(edit self) -> Int {
  @last_number += 1
  @last_number
}

pub fn Register.note_departure(edit self, client: ClientId) {
  @departures.push_back(client)
  client_left.wake_all()
}

pub fn Register.next_departure(edit self) -> ClientId? { @departures.pop_front() }

// A connection's task owns one of these. However that ends, even in a panic, the cleanup runs.
pub unique type Presence { pub readonly client: ClientId } cleanup Roster.note_departure(client)

pub fn arrive(tenant: Name) -> Presence {
  Presence { client: ClientId { tenant, number: Roster.next_number() } }
}

// Runs until it's canceled.
pub fn clear_departures() {
  tasks.workers(
    max_tasks: 16,
    () => client_left.wait_for_item(() => Roster.next_departure()),
    client => clear(client),
  )
}

fn clear(client: ClientId) {
  loop {
    match try_to_clear(client) {
      :done => return
      :more_left => {}
      :failed => if tasks.sleep(1s) is not :woke { return }
    }
  }
}

type Progress = done | more_left | failed

fn try_to_clear(client: ClientId) -> Progress {
  is_gone = database.change(rules.no_caller(), (state, tx) => {
    tx.allow_when_full()
    broker.leave(edit state, client)
  }) catch _ {
    return :failed
  }

  if is_gone { :done } else { :more_left }
}
