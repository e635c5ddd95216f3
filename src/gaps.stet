// Which clients are in a run of misses, and from which publishers. A run starts with a gap, whether
// or not that has been sent yet, and ends with the next copy from the same publisher.
import server/store
import ./names { ClientId, Name }

// How many of a departed client's runs are forgotten in one step.
const runs_per_step = 50

// A row's key is the client's tenant, its number and the publisher.
pub type OpenGaps { rows: store.Table<(Name, Int, Name), Bool, store.Unsaved> = store.Table() }

pub OpenGaps is store.Tables

pub fn OpenGaps.new() -> OpenGaps { OpenGaps {} }

// ## Terms for claims

pub spec fn OpenGaps.is_open(self, client: ClientId, from: Name) -> Bool {
  @rows.row((client.tenant, client.number, from)) is not none
}

// ## Tracking them

pub fn OpenGaps.is_empty(self) -> Bool { @rows.size() == 0 }

pub fn OpenGaps.has_any_for(self, client: ClientId) -> Bool {
  @rows.count_under((client.tenant, client.number)) > 0
}

// Returns false if that run had already started.
pub fn OpenGaps.start(edit self, client: ClientId, from: Name) -> Bool {
  key = (client.tenant, client.number, from)
  if @rows.has(key) { return false }
  @rows.insert(key, true)
  true
}

// There's usually no run to end, and then a copy is spared the search.
pub fn OpenGaps.end(edit self, client: ClientId, from: Name) {
  if not @is_empty() { @rows.remove((client.tenant, client.number, from)) }
}

pub fn OpenGaps.forget_some(edit self, client: ClientId) {
  claim every other: ClientId {
    every from: Name {
      other == client or @is_open(other, from) == (old self).is_open(other, from)
    }
  }

  keys = @rows.all().under((client.tenant, client.number)).limit(runs_per_step).keys()
  prove every key in keys { key.0 == client.tenant and key.1 == client.number }
  for key in keys { @rows.remove(key) }
}
