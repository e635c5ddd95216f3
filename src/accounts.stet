// The tenants, and how many copies each of them is allowed.
import server/store
import ./names { Name }
import ./refusal { Refusal }

// A number of copies.
pub type Count = Int where 0 <= it <= 1_000_000_000_000_000_000

data Account { allowance: Count = 0 }

// A tenant is never removed, so its name can't pass to another customer.
pub type Accounts { tenants: store.Table<Name, Account> = store.Table() }

pub Accounts is store.Tables

pub fn Accounts.new() -> Accounts { Accounts {} }

pub fn Accounts.names(self) -> List<Name> { @tenants.all().keys() }

pub fn Accounts.check_exists(self, tenant: Name) {
  if not @tenants.has(tenant) { fail Refusal.missing }
}

pub fn Accounts.open(edit self, tenant: Name) {
  if @tenants.has(tenant) { fail Refusal.exists }
  @tenants.insert(tenant, Account {})
}

pub fn Accounts.set_allowance(edit self, tenant: Name, allowance: Count) -> Count {
  account = @tenants.get(tenant) else fail Refusal.missing
  @tenants.put(tenant, Account { ..account, allowance })
  allowance
}
