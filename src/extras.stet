// How many copies of each message are waiting in each tenant, beyond its first.
import server/store
import ./names { Name }

// A change pays for each row that it writes, and a batch's numbers are close, so they share rows.
const per_row = 32

pub type Extras { rows: store.Table<(Name, Int), [u32; per_row], store.Unsaved> = store.Table() }

pub Extras is store.Tables

pub fn Extras.new() -> Extras { Extras {} }

pub fn Extras.is_empty(self) -> Bool { @rows.size() == 0 }

pub fn Extras.add(edit self, tenant: Name, number: Size) {
  key = (tenant, number / per_row)
  var row = @rows.get(key) else [0; per_row]
  row[number % per_row] += 1
  @rows.put(key, row)
}

// Returns false if there was none, so the copy that's going is the last.
pub fn Extras.remove(edit self, tenant: Name, number: Size) -> Bool {
  key = (tenant, number / per_row)
  var row = @rows.get(key) else return false
  if row[number % per_row] == 0 { return false }
  row[number % per_row] -= 1
  if row == [0; per_row] { @rows.remove(key) } else { @rows.put(key, row) }
  true
}
