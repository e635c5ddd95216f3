// The copies that are waiting for each client. It all ends with the process, so it isn't saved.
import server/store
import ./names { ClientId, Name }
import ./refusal { Refusal }

pub const max_clients_per_tenant = 1_000

// A client is handed about this much at a time.
const batch_weight = 1 << 20

// A message as one tenant sees it. All of that tenant's copies share it.
pub data Message { from: Name, topic: Text, payload: Frozen<List<u8>> }

// Roughly the memory that a copy would take if it shared nothing.
fn Message.weight(self) -> Int { 256 + @topic.size + @payload.size }

data Outbox { next_serial: Int = 0 }

pub type Outboxes {
  // These are found by the tenant, the client's number, and the copy's place in line.
  clients: store.Table<(Name, Int), Outbox, store.Unsaved> = store.Table(),
  pub readonly copies: store.Table<(Name, Int, Int), Frozen<Message>, store.Unsaved> =
    store.Table(),
}

pub Outboxes is store.Tables

pub fn Outboxes.new() -> Outboxes { Outboxes {} }

fn key_of(client: ClientId) -> (Name, Int) { (client.tenant, client.number) }

fn Outboxes.of(self, client: ClientId) -> Outbox {
  @clients.get(key_of(client)) else panic("a client has an outbox until it leaves")
}

pub fn Outboxes.open(edit self, client: ClientId) {
  if @clients.count_under(client.tenant) >= max_clients_per_tenant { fail Refusal.many }
  @clients.insert(key_of(client), Outbox {})
}

// Returns the copies that were still waiting. It's safe to repeat.
pub fn Outboxes.close(edit self, client: ClientId) -> List<Frozen<Message>> {
  dropped = @copies.all().under(key_of(client)).values()
  for key in @copies.all().under(key_of(client)).keys() { @copies.remove(key) }
  @clients.remove(key_of(client))
  dropped
}

pub fn Outboxes.has_waiting(self, client: ClientId) -> Bool {
  @copies.all().under(key_of(client)).limit(1).keys().size > 0
}

pub fn Outboxes.push(edit self, client: ClientId, message: Frozen<Message>) {
  var outbox = @of(client)
  @copies.insert((client.tenant, client.number, outbox.next_serial), message)
  outbox.next_serial += 1
  @clients.put(key_of(client), outbox)
}

// Removes the client's oldest copies, and returns them in order.
pub fn Outboxes.take_batch(edit self, client: ClientId) -> List<Frozen<Message>> {
  var keys = List<(Name, Int, Int)>(), batch = List<Frozen<Message>>(), weight = 0
  for row in @copies.all().under(key_of(client)) {
    if weight >= batch_weight { break }
    weight += row.value().weight()
    keys.push(row.key())
    batch.push(row.value())
  }

  for key in keys { @copies.remove(key) }
  batch
}
