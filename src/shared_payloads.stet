// Which payloads are shared by several of a tenant's waiting copies, so that its backlog can count
// each one once. For each message, it has the number of copies that are waiting beyond the first.
import server/store
import ./names { Name }

// A change pays for each row that it writes, and a batch's numbers are close, so they share rows.
const per_row = 32

pub type SharedPayloads {
  rows: store.Table<(Name, Int), [u32; per_row], store.Unsaved> = store.Table(),
}

pub SharedPayloads is store.Tables

pub fn SharedPayloads.new() -> SharedPayloads { SharedPayloads {} }

pub fn SharedPayloads.is_empty(self) -> Bool { @rows.size() == 0 }

// Counts a further copy of a message that already has one waiting.
pub fn SharedPayloads.add_copy(edit self, tenant: Name, number: Size) {
  key = (tenant, number / per_row)
  var row = @rows.get(key) else [0; per_row]
  row[number % per_row] += 1
  @rows.put(key, row)
}

// Returns whether another copy of the message is still waiting.
pub fn SharedPayloads.remove_copy(edit self, tenant: Name, number: Size) -> Bool {
  key = (tenant, number / per_row)
  var row = @rows.get(key) else return false
  if row[number % per_row] == 0 { return false }
  row[number % per_row] -= 1
  if row == [0; per_row] { @rows.remove(key) } else { @rows.put(key, row) }
  true
}
