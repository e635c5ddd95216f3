// Weighs what's waiting for each tenant against its share of the memory. That decides when one of
// its clients is too far behind, and how large their batches are.
import server/store
import ./messages { Item }
import ./names { Name }
import ./pace { Pace }
import ./shared_payloads { SharedPayloads }

// A client that's keeping up is handed at most about this much at a time. A batch is the most that
// can be charged for and then lost, in a crash or in a write that fails.
const batch_weight = 256 << 10

// How much may wait for one client, and what part of the memory for all of a tenant's.
const max_client_backlog = 32 << 20
const shares_in_memory = 16

type Weight = Int where it > 0

// A tenant's share of the memory, and its clients' totals. A payload counts once in `waiting`,
// however many of them are waiting for it.
pub data Backlog { share: Size, waiting: Size = 0, large_batches: Size = 0, last_number: Size = 0 }

// ## Limits

// How much can wait for a client that's keeping up. Each of a tenant's clients can have that much
// waiting and as much again in a batch, so in a crowd it's less, or they'd outweigh its share.
pub fn Backlog.usual_batch(self, clients: Int) -> Weight { min(batch_weight, @share / clients) }

// Each batch waits for the disk, so a client that's behind gets larger ones, or the broker itself
// would keep it from catching up. A client may stall with its batch still in memory, where no
// backlog counts it, so a tenant's large batches have a share of their own. This one would take the
// place of the client's `last`.
pub fn Backlog.large_batch(self, client_backlog: Size, last: Size, pace: Pace) -> Int {
  room = @share - @large_batches + last
  min(client_backlog / 2, min(pace.batch_limit(), room))
}

// Once a tenant has more than its share waiting, only its clients that are keeping up may stay.
// This is asked for every copy, so they're counted only then.
pub fn Backlog.is_too_far_behind(self, client_backlog: Size, count_clients: fn() -> Int) -> Bool {
  client_backlog
    > if @waiting > @share { @usual_batch(count_clients()) } else { max_client_backlog }
}

// ## Keeping count

pub type Backlogs {
  tenants: store.Table<Name, Backlog, store.Unsaved> = store.Table(),
  pub readonly payloads: SharedPayloads = SharedPayloads(),
}

pub Backlogs is store.Tables

pub fn Backlogs.new() -> Backlogs { Backlogs {} }

// `memory` is the broker's limit. It's safe to repeat.
pub fn Backlogs.open(edit self, tenant: Name, memory: Size) {
  if not @tenants.has(tenant) {
    @tenants.insert(tenant, Backlog { share: memory / shares_in_memory })
  }
}

pub fn Backlogs.of(self, tenant: Name) -> Backlog {
  @tenants.get(tenant) else panic("a tenant has a backlog from its first sign-in")
}

fn Backlogs.to_edit(edit self, tenant: Name) -> edit Backlog {
  @tenants.get_to_edit(tenant) else panic("a tenant has a backlog from its first sign-in")
}

// The number for a tenant's next message. All its copies have to be added before any is removed.
pub fn Backlogs.next_number(self, tenant: Name) -> Size {
  (@tenants.get(tenant)?.last_number else 0) + 1
}

// Adds an item to its tenant's backlog, and returns that.
pub fn Backlogs.add(edit self, tenant: Name, item: Item) -> Backlog {
  var backlog = @of(tenant)
  match item {
    :gap(_) => backlog.waiting += item.weight()
    :message(message, _) if message.number > backlog.last_number => {
      backlog.last_number = message.number
      backlog.waiting += message.weight()
    }
    :message(message, _) => {
      @payloads.add_copy(tenant, message.number)
      backlog.waiting += message.overhead()
    }
  }

  @tenants.put(tenant, backlog)
  backlog
}

pub fn Backlogs.remove(edit self, tenant: Name, items: [Item]) {
  var freed = 0
  for item in items {
    if item is :message(message, _) and @payloads.remove_copy(tenant, message.number) {
      freed += message.overhead()
    } else {
      freed += item.weight()
    }
  }

  @to_edit(tenant).waiting -= freed
}

pub fn Backlogs.replace_large_batch(edit self, tenant: Name, last: Size, next: Size) {
  @to_edit(tenant).large_batches += next - last
}
