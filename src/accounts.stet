// The tenants, and their allowances. A publish *holds* part of its tenant's allowance, one for each
// copy. That becomes *used* when the copy is handed over, or is released if the copy is dropped.
import server/store
import ./names { Name }
import ./refusal { Refusal }

// A number of copies.
pub type Count = Int where 0 <= it <= 1_000_000_000_000_000_000

pub data Account { allowance: Count = 0, used: Count = 0 }

pub type Accounts {
  // A tenant is never removed, so its name can't pass to another customer.
  pub readonly tenants: store.Table<Name, Account> = store.Table(),
  // The copies that these stand for are lost at a restart, so they aren't saved either.
  pub readonly holds: store.Table<Name, Count, store.Unsaved> = store.Table(),
  // What each tenant has used, by the tenant that got the copies.
  receipts: store.Table<(Name, Name), Count> = store.Table(),
}

pub Accounts is store.Tables

pub fn Accounts.new() -> Accounts { Accounts {} }

// ## Terms for claims

pub spec fn Accounts.allowance_of(self, tenant: Name) -> Int {
  @tenants.row(tenant)?.allowance else 0
}

pub spec fn Accounts.used_by(self, tenant: Name) -> Int { @tenants.row(tenant)?.used else 0 }

pub spec fn Accounts.held_by(self, tenant: Name) -> Int { @holds.row(tenant) else 0 }

// How many of the payer's used copies went to the receiver.
pub spec fn Accounts.sent(self, payer: Name, receiver: Name) -> Int {
  @receipts.row((payer, receiver)) else 0
}

pub spec fn Accounts.can_afford(self, tenant: Name, copies: Int) -> Bool {
  @used_by(tenant) + @held_by(tenant) + copies <= @allowance_of(tenant)
}

pub spec fn Accounts.are_within_allowances(self) -> Bool {
  every tenant: Name { @can_afford(tenant, 0) }
}

// Whether every allowance, total and receipt is as it was `before`.
pub spec fn Accounts.differ_only_in_holds(self, before: Accounts) -> Bool {
  identical(@tenants, before.tenants) and identical(@receipts, before.receipts)
}

// ## Reading

pub fn Accounts.names(self) -> List<Name> { @tenants.all().keys() }

pub fn Accounts.check_exists(self, tenant: Name) {
  if not @tenants.has(tenant) { fail Refusal.missing }
}

fn Accounts.of(self, tenant: Name) -> Account {
  @tenants.get(tenant) else panic("a tenant is never removed")
}

fn Accounts.held(self, tenant: Name) -> Count { @holds.get(tenant) else 0 }

// How many more copies the tenant may make.
fn Accounts.remaining(self, tenant: Name) -> Int {
  account = @of(tenant)
  account.allowance - account.used - @held(tenant)
}

// The lines of the reply to USAGE.
pub fn Accounts.statement(self, tenant: Name) -> List<Text> {
  // It gives the tenant's own totals, and tells of nobody else's copies.
  claim succeeds == (@tenants.row(tenant) is not none)
  claim if succeeds {
    result.size >= 3
      and result[0] == "allowance {@allowance_of(tenant)}"
      and result[1] == "used {@used_by(tenant)}"
      and result[2] == "held {@held_by(tenant)}"
      and every line in result[3..] {
        any to: Name { line == "to {to} {@sent(tenant, to)}" }
      }
  }

  account = @tenants.get(tenant) else fail Refusal.missing
  var lines: List<Text> = [
    "allowance {account.allowance}",
    "used {account.used}",
    "held {@held(tenant)}",
  ]
  for row in @receipts.all().under(tenant) { lines.push("to {row.key().1} {row.value()}") }
  lines
}

// ## The operator's changes

pub fn Accounts.open(edit self, tenant: Name) {
  // It adds the tenant exactly when the name is free, so no name passes to another customer.
  claim succeeds == ((old @tenants).row(tenant) is none)
  claim @tenants.row(tenant) is not none
  claim every other: Name { @used_by(other) == (old self).used_by(other) }
  claim every other: Name { @allowance_of(other) == (old self).allowance_of(other) }

  if @tenants.has(tenant) { fail Refusal.exists }
  @tenants.insert(tenant, Account {})
}

// What's used or held can't be taken back, so asking for less than that leaves the tenant with
// nothing more to spend. Returns the new allowance.
pub fn Accounts.set_allowance(edit self, tenant: Name, wanted: Count) -> Count {
  claim if succeeds { result == @allowance_of(tenant) and @can_afford(tenant, 0) }
  claim every other: Name { @used_by(other) == (old self).used_by(other) }
  claim if succeeds { result == max(wanted, @used_by(tenant) + @held_by(tenant)) }
  claim every other: Name {
    other == tenant or @allowance_of(other) == (old self).allowance_of(other)
  }

  account = @tenants.get(tenant) else fail Refusal.missing
  allowance = max(wanted, account.used + @held(tenant))
  @tenants.put(tenant, Account { ..account, allowance })
  allowance
}

// ## Paying for copies

pub fn Accounts.hold(edit self, payer: Name, copies: Size) {
  claim succeeds == (old self).can_afford(payer, copies)
  claim if fails { identical(self, old self) }
  claim @differ_only_in_holds(old self)
  claim every tenant: Name {
    @held_by(tenant)
      == (old self).held_by(tenant) + if succeeds and tenant == payer { copies } else { 0 }
  }

  if copies > @remaining(payer) { fail Refusal.allowance }
  @holds.put(payer, @held(payer) + copies)
}

// Writes the tenant's account as it is, which takes disk space but no memory.
pub fn Accounts.save_again(edit self, tenant: Name) {
  claim every name: Name { @tenants.row(name) == (old @tenants).row(name) }

  @tenants.put(tenant, @of(tenant))
}

pub fn Accounts.release(edit self, payer: Name, copies: Size) {
  @holds.put(payer, @held(payer) - copies)
}

pub fn Accounts.charge(edit self, payer: Name, receiver: Name, copies: Size) {
  // The copies move from the payer's hold to its usage, and nobody else's account changes.
  claim every tenant: Name {
    moved = if tenant == payer { copies } else { 0 }
    @used_by(tenant) == (old self).used_by(tenant) + moved
      and @held_by(tenant) == (old self).held_by(tenant) - moved
      and @allowance_of(tenant) == (old self).allowance_of(tenant)
  }

  claim every from: Name {
    every to: Name {
      @sent(from, to)
        == (old self).sent(from, to) + if from == payer and to == receiver { copies } else { 0 }
    }
  }

  @release(payer, copies)
  account = @of(payer)
  @tenants.put(payer, Account { ..account, used: account.used + copies })
  @receipts.put((payer, receiver), (@receipts.get((payer, receiver)) else 0) + copies)
}
