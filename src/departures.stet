// The clients that have departed and have yet to be cleared up. That can take many steps each, so
// the steps go to each tenant in turn, and a tenant's go to each of its clients in turn.
import ./names { ClientId, Name }

// How many steps may be in the store's line at once.
const max_round_size = 16

// The numbers of each tenant's clients, and those tenants, in the order of their next steps.
pub type Departures {
  numbers: Map<Name, Deque<Int>> = Map(),
  tenants: Deque<Name> = Deque(),
  size: Size = 0,
}

pub fn Departures.new() -> Departures { Departures {} }

pub fn Departures.is_empty(self) -> Bool { @size == 0 }

pub fn Departures.add(edit self, client: ClientId) {
  if not @numbers.has(client.tenant) { @tenants.push_back(client.tenant) }
  @numbers.get_or_insert(client.tenant, Deque()).push_back(client.number)
  @size += 1
}

// It's safe to repeat.
pub fn Departures.remove(edit self, client: ClientId) {
  edit line = @numbers.get(client.tenant) else return
  had = line.size
  line.retain(number => number != client.number)
  @size -= had - line.size
  if line.is_empty() {
    @numbers.swap_remove(client.tenant)
    @tenants.retain(tenant => tenant != client.tenant)
  }
}

// Returns the client for each of the next few steps. A tenant that has one client gets as many
// steps as one that has a thousand, so a client may come up more than once.
pub fn Departures.next_round(edit self) -> List<ClientId> {
  var round = List<ClientId>()
  for _ in 0..min(max_round_size, @size) {
    tenant = rotate(edit @tenants)
    edit line = @numbers.get(tenant) else panic("each tenant here has a line")
    round.push(ClientId { tenant, number: rotate(edit line) })
  }

  round
}

// Sends the first in line to the back, and returns it.
fn rotate<T: Copy + Owned>(edit line: Deque<T>) -> T {
  first = line.pop_front() else panic("no line is empty")
  line.push_back(first)
  first
}
