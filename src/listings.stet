// A listing can be megabytes, and it stays in memory until its client has read it. So a tenant may
// have only so much of them unread.
import ./names { Name }
import ./refusal { Refusal }
import ./wire

const parts_of_memory = 64

pub shared port Listings = Ledger { has_room, add, remove }
pub type Ledger { max_unread: Size, unread: Map<Name, Size> = Map() }

pub fn new(memory: Size) -> Ledger { Ledger { max_unread: memory / parts_of_memory } }

// It doesn't ask how large the next one is, so a listing that's asked for alone always has room.
pub fn Ledger.has_room(self, tenant: Name) -> Bool { (@unread.get(tenant) else 0) <= @max_unread }

pub fn Ledger.add(edit self, tenant: Name, size: Size) { @unread.get_or_insert(tenant, 0) += size }

pub fn Ledger.remove(edit self, tenant: Name, size: Size) {
  @unread.get_or_insert(tenant, 0) -= size
}

// A reply that counts as unread for as long as it's kept.
pub unique type Listing { pub readonly text: Text, tenant: Name, size: Size }
  cleanup Listings.remove(tenant, size)

pub fn build<E>(tenant: Name, lines: fn() -> List<Text> fails E) -> Listing {
  if not Listings.has_room(tenant) { fail Refusal.unavailable }

  text = wire.listing(lines())
  size = text.size
  Listings.add(tenant, size)
  Listing { text, tenant, size }
}
