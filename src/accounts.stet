// The tenants, and their allowances. A publish *holds* part of each payer's allowance, one for each
// copy. That becomes *used* when the copy is handed over, or is released if the copy is dropped.
// An allowance is for one period. When that closes, what it used is added to *earlier*, and its
// statement is kept as the tenant's *bill*.
import server/store
import ./names { Name }
import ./refusal { Refusal }

// A number of copies.
pub type Count = Int where 0 <= it <= 1_000_000_000_000_000_000

// `allowance` and `used` are the current period's, and `earlier` is what all the closed ones used.
pub data Account { allowance: Count = 0, used: Count = 0, earlier: Count = 0 }

// A copy is paid for under its publisher's cap for the receiver, even if that has no limit, or else
// under its receiver's cover for the publisher. A tenant's copies to itself count as the first
// kind.
pub type Kind = cap | cover
pub data Budget { payer: Name, kind: Kind, partner: Name }

// A number of copies under each of several budgets.
pub type CopyCounts = Map<Budget, Size>

// A number of copies for each budget of one kind, found by its payer and then its partner.
type Tally = store.Table<(Name, Name), Count>

// A budget doesn't renew, so its `receipts` count what it has used in all periods. `earlier` is how
// much of that is from the closed ones.
type Measure = receipts | earlier

pub type Accounts {
  // A tenant is never removed, so its name can't pass to another customer.
  pub readonly tenants: store.Table<Name, Account> = store.Table(),
  // What's held by each tenant, and under each budget. Those copies are lost at a restart, so these
  // aren't saved either.
  pub readonly holds: store.Table<Name, Count, store.Unsaved> = store.Table(),
  budget_holds: store.Table<(Name, Name, Int), Count, store.Unsaved> = store.Table(),
  // Saved data has a table for each kind and measure. `tally` chooses among them.
  cap_receipts: Tally = store.Table(),
  cover_receipts: Tally = store.Table(),
  cap_earlier: Tally = store.Table(),
  cover_earlier: Tally = store.Table(),
  // The statement of each tenant's latest closed period.
  bills: store.Table<Name, List<Text>> = store.Table(),
}

// These were saved under other names first.
pub Accounts is store.Tables {
  cap_receipts as "receipts"
  cap_earlier as "cap_billed"
  cover_earlier as "cover_billed"
  bills as "closings"
}

pub fn Accounts.new() -> Accounts { Accounts {} }

fn Accounts.tally(self, kind: Kind, measure: Measure) -> edit Tally {
  match (kind, measure) {
    (:cap, :receipts) => @cap_receipts
    (:cap, :earlier) => @cap_earlier
    (:cover, :receipts) => @cover_receipts
    (:cover, :earlier) => @cover_earlier
  }
}

fn Budget.tally_key(self) -> (Name, Name) { (@payer, @partner) }

fn Budget.hold_key(self) -> (Name, Name, Int) { (@payer, @partner, Int(@kind)) }

// ## Terms for claims

pub spec fn Accounts.allowance_of(self, tenant: Name) -> Int {
  @tenants.row(tenant)?.allowance else 0
}

pub spec fn Accounts.used_by(self, tenant: Name) -> Int { @tenants.row(tenant)?.used else 0 }

pub spec fn Accounts.earlier_of(self, tenant: Name) -> Int { @tenants.row(tenant)?.earlier else 0 }

pub spec fn Accounts.bill_of(self, tenant: Name) -> List<Text>? { @bills.row(tenant) }

pub spec fn Accounts.held_by(self, tenant: Name) -> Int { @holds.row(tenant) else 0 }

// This finds the table for itself, so that a slip in `tally` would show.
spec fn Accounts.measured(self, budget: Budget, measure: Measure) -> Int {
  key = (budget.payer, budget.partner)
  match (budget.kind, measure) {
    (:cap, :receipts) => @cap_receipts.row(key) else 0
    (:cap, :earlier) => @cap_earlier.row(key) else 0
    (:cover, :receipts) => @cover_receipts.row(key) else 0
    (:cover, :earlier) => @cover_earlier.row(key) else 0
  }
}

pub spec fn Accounts.used_under(self, budget: Budget) -> Int { @measured(budget, :receipts) }

pub spec fn Accounts.earlier_under(self, budget: Budget) -> Int { @measured(budget, :earlier) }

pub spec fn Accounts.this_period_under(self, budget: Budget) -> Int {
  @used_under(budget) - @earlier_under(budget)
}

pub spec fn Accounts.held_under(self, budget: Budget) -> Int {
  @budget_holds.row((budget.payer, budget.partner, Int(budget.kind))) else 0
}

pub spec fn Accounts.spent_under(self, budget: Budget) -> Int {
  @used_under(budget) + @held_under(budget)
}

pub spec fn total_for(payer: Name, counts: CopyCounts) -> Int {
  counts.entry_list().sum(entry => if entry.key.payer == payer { entry.value } else { 0 })
}

pub spec fn Accounts.can_afford(self, tenant: Name, copies: Int) -> Bool {
  @used_by(tenant) + @held_by(tenant) + copies <= @allowance_of(tenant)
}

pub spec fn Accounts.are_within_allowances(self) -> Bool {
  every tenant: Name { @can_afford(tenant, 0) }
}

pub spec fn Accounts.earlier_was_all_used(self) -> Bool {
  every budget: Budget { @earlier_under(budget) <= @used_under(budget) }
}

// Whether every allowance, total and receipt is as it was `before`.
pub spec fn Accounts.differ_only_in_holds(self, before: Accounts) -> Bool {
  identical(@tenants, before.tenants)
    and identical(@cap_receipts, before.cap_receipts)
    and identical(@cover_receipts, before.cover_receipts)
    and @keeps_closed_periods(before)
}

// Whether the closed periods are as they were `before`.
pub spec fn Accounts.keeps_closed_periods(self, before: Accounts) -> Bool {
  (every tenant: Name { @earlier_of(tenant) == before.earlier_of(tenant) })
    and identical(@cap_earlier, before.cap_earlier)
    and identical(@cover_earlier, before.cover_earlier)
    and identical(@bills, before.bills)
}

// Whether a tenant's closed periods and its bill are as they were `before`, or else the period that
// was open then has closed, and its whole statement is the bill.
pub spec fn Accounts.bills_each_period(self, before: Accounts, tenant: Name) -> Bool {
  (@earlier_of(tenant) == before.earlier_of(tenant)
      and identical(@bill_of(tenant), before.bill_of(tenant)))
    or (@earlier_of(tenant) == before.earlier_of(tenant) + before.used_by(tenant)
      and @bill_of(tenant) is some(lines)
      and before.is_statement(tenant, lines))
}

// Whether these are a tenant's own totals for its current period, with a line for each partner that
// it has paid for in that period. They tell of nobody else's copies.
spec fn Accounts.is_statement(self, tenant: Name, lines: [Text]) -> Bool {
  end = if @earlier_of(tenant) > 0 { lines.size - 1 } else { lines.size }
  end >= 3
    and lines[0] == "allowance {@allowance_of(tenant)}"
    and lines[1] == "used {@used_by(tenant)}"
    and lines[2] == "held {@held_by(tenant)}"
    and (end == lines.size or lines[end] == "earlier {@earlier_of(tenant)}")
    and every at in 3..end { @is_partner_line(tenant, lines[at]) }
    and every partner: Name {
      to = @this_period_under(Budget { payer: tenant, kind: :cap, partner })
      from = @this_period_under(Budget { payer: tenant, kind: :cover, partner })
      (to <= 0 or lines.has("to {partner} {to}"))
        and (from <= 0 or lines.has("from {partner} {from}"))
    }
}

spec fn Accounts.is_partner_line(self, tenant: Name, line: Text) -> Bool {
  any partner: Name {
    line == "to {partner} {@this_period_under(Budget { payer: tenant, kind: :cap, partner })}"
      or line
        == "from {partner} {@this_period_under(Budget { payer: tenant, kind: :cover, partner })}"
  }
}

// ## Reading

pub fn Accounts.names(self) -> List<Name> { @tenants.all().keys() }

pub fn Accounts.check_exists(self, tenant: Name) {
  if not @tenants.has(tenant) { fail Refusal.missing }
}

fn Accounts.of(self, tenant: Name) -> Account {
  @tenants.get(tenant) else panic("a tenant is never removed")
}

fn Accounts.held(self, tenant: Name) -> Count { @holds.get(tenant) else 0 }

// Whether the tenant's allowance has room for this many more copies.
pub fn Accounts.has_room(self, tenant: Name, copies: Size) -> Bool {
  claim result == @can_afford(tenant, copies)

  account = @of(tenant)
  account.used + @held(tenant) + copies <= account.allowance
}

// What's used and held under a budget.
pub fn Accounts.spent(self, budget: Budget) -> Int {
  claim result == @spent_under(budget)

  used = @tally(budget.kind, :receipts).get(budget.tally_key()) else 0
  used + (@budget_holds.get(budget.hold_key()) else 0)
}

// The lines of the reply to USAGE.
pub fn Accounts.statement(self, tenant: Name) -> List<Text> {
  claim succeeds == (@tenants.row(tenant) is not none)
  claim if succeeds { @is_statement(tenant, result) }

  account = @tenants.get(tenant) else fail Refusal.missing
  var lines: List<Text> = [
    "allowance {account.allowance}",
    "used {account.used}",
    "held {@held(tenant)}",
  ]
  lines.append(@partner_lines(tenant, :cap, "to"))
  lines.append(@partner_lines(tenant, :cover, "from"))
  if account.earlier > 0 { lines.push("earlier {account.earlier}") }
  lines
}

// The lines of the reply to BILL.
pub fn Accounts.bill(self, tenant: Name) -> List<Text> {
  claim if succeeds { @bill_of(tenant) == result } else { @bill_of(tenant) is none }

  @bills.get(tenant) else fail Refusal.missing
}

// A line for each partner that has cost the payer something under this kind of budget, in its
// current period.
fn Accounts.partner_lines(self, payer: Name, kind: Kind, word: Str) -> List<Text> {
  claim every line in result {
    any partner: Name {
      line == "{word} {partner} {@this_period_under(Budget { payer, kind, partner })}"
    }
  }

  claim every partner: Name {
    copies = @this_period_under(Budget { payer, kind, partner })
    copies <= 0 or result.has("{word} {partner} {copies}")
  }

  var lines = List<Text>()
  for row in @tally(kind, :receipts).all().under(payer) {
    invariant every partner: Name {
      due = @this_period_under(Budget { payer, kind, partner })
      due <= 0 or _rest.rows_left().has((payer, partner)) or lines.has("{word} {partner} {due}")
    }

    copies = row.value() - (@tally(kind, :earlier).get(row.key()) else 0)
    if copies > 0 { lines.push("{word} {row.key().1} {copies}") }
  }

  lines
}

// ## The operator's changes

pub fn Accounts.open(edit self, tenant: Name) {
  // It adds the tenant exactly when the name is free, so no name passes to another customer.
  claim succeeds == ((old @tenants).row(tenant) is none)
  claim @tenants.row(tenant) is not none
  claim every other: Name { @used_by(other) == (old self).used_by(other) }
  claim every other: Name { @allowance_of(other) == (old self).allowance_of(other) }

  if @tenants.has(tenant) { fail Refusal.exists }
  @tenants.insert(tenant, Account {})
}

// What's used or held can't be taken back, so asking for less than that leaves the tenant with
// nothing more to spend. Returns the new allowance.
pub fn Accounts.set_allowance(edit self, tenant: Name, wanted: Count) -> Count {
  claim if succeeds { result == @allowance_of(tenant) and @can_afford(tenant, 0) }
  claim every other: Name { @used_by(other) == (old self).used_by(other) }
  claim if succeeds { result == max(wanted, @used_by(tenant) + @held_by(tenant)) }
  claim every other: Name {
    other == tenant or @allowance_of(other) == (old self).allowance_of(other)
  }

  account = @tenants.get(tenant) else fail Refusal.missing
  allowance = max(wanted, account.used + @held(tenant))
  @tenants.put(tenant, Account { ..account, allowance })
  allowance
}

// Closes the tenant's period and starts its next. Returns the closed one's bill, and keeps it.
pub fn Accounts.renew(edit self, tenant: Name, wanted: Count) -> List<Text> {
  claim succeeds == ((old @tenants).row(tenant) is not none)
  claim if fails { identical(self, old self) }

  // What the reply shows as used is now earlier, and the new period starts from nothing.
  claim if succeeds {
    (old self).is_statement(tenant, result)
      and @earlier_of(tenant) == (old self).earlier_of(tenant) + (old self).used_by(tenant)
      and @used_by(tenant) == 0
      and @allowance_of(tenant) == max(wanted, @held_by(tenant))
  }

  claim if succeeds { identical(@bill_of(tenant), some(result)) }
  claim @bills.differs_only_at(old @bills, tenant)

  claim every budget: Budget {
    if succeeds and budget.payer == tenant {
      if (old self).earlier_was_all_used() { @this_period_under(budget) == 0 }
    } else {
      @earlier_under(budget) == (old self).earlier_under(budget)
    }
  }

  // No other account changes, waiting copies stay held, and no cap or cover gets any room back.
  claim every other: Name {
    other == tenant or @tenants.row(other) == (old @tenants).row(other)
  }

  claim every other: Name { @held_by(other) == (old self).held_by(other) }
  claim every budget: Budget {
    @used_under(budget) == (old self).used_under(budget)
      and @held_under(budget) == (old self).held_under(budget)
  }

  bill = @statement(tenant)
  account = @of(tenant)
  allowance = max(wanted, @held(tenant))
  @tenants.put(tenant, Account { allowance, used: 0, earlier: account.earlier + account.used })
  count_as_earlier(@cap_receipts, edit @cap_earlier, tenant)
  count_as_earlier(@cover_receipts, edit @cover_earlier, tenant)
  @bills.put(tenant, bill)
  bill
}

fn count_as_earlier(receipts: Tally, edit earlier: Tally, payer: Name) {
  claim every key: (Name, Name) {
    earlier.row(key)
      == if key.0 == payer and receipts.row(key) is not none {
        receipts.row(key)
      } else {
        (old earlier).row(key)
      }
  }

  for row in receipts.all().under(payer) {
    invariant every key: (Name, Name) {
      is_done = key.0 == payer and receipts.row(key) is not none and not _rest.rows_left().has(key)
      earlier.row(key) == if is_done { receipts.row(key) } else { (old earlier).row(key) }
    }

    if earlier.get(row.key()) != row.value() { earlier.put(row.key(), row.value()) }
  }
}

// ## Paying for copies

// The caller has found room for them.
pub fn Accounts.hold(edit self, counts: CopyCounts) {
  claim @differ_only_in_holds(old self)
  claim every tenant: Name {
    @held_by(tenant) == (old self).held_by(tenant) + total_for(tenant, counts)
  }

  claim every budget: Budget {
    @held_under(budget) == (old self).held_under(budget) + (counts.get(budget) else 0)
  }

  for budget, copies in counts { @move_hold(budget, copies) }
}

pub fn Accounts.release(edit self, counts: CopyCounts) {
  claim @differ_only_in_holds(old self)
  claim every tenant: Name {
    @held_by(tenant) == (old self).held_by(tenant) - total_for(tenant, counts)
  }

  claim every budget: Budget {
    @held_under(budget) == (old self).held_under(budget) - (counts.get(budget) else 0)
  }

  for budget, copies in counts { @move_hold(budget, -copies) }
}

pub fn Accounts.charge(edit self, counts: CopyCounts) {
  // The copies move from each payer's hold to its usage, and nobody else's account changes.
  claim @keeps_closed_periods(old self)
  claim every tenant: Name {
    @used_by(tenant) == (old self).used_by(tenant) + total_for(tenant, counts)
      and @held_by(tenant) == (old self).held_by(tenant) - total_for(tenant, counts)
      and @allowance_of(tenant) == (old self).allowance_of(tenant)
  }

  claim every budget: Budget {
    @used_under(budget) == (old self).used_under(budget) + (counts.get(budget) else 0)
      and @held_under(budget) == (old self).held_under(budget) - (counts.get(budget) else 0)
  }

  @release(counts)
  for budget, copies in counts {
    invariant every tenant: Name {
      @used_by(tenant)
          == (old self).used_by(tenant)
            + total_for(tenant, counts)
            - _rest.entry_list()
              .sum(entry => if entry.key.payer == tenant { entry.value } else { 0 })
        and @allowance_of(tenant) == (old self).allowance_of(tenant)
    }

    invariant every other: Budget {
      @used_under(other)
        == (old self).used_under(other)
          + if _rest.has(other) { 0 } else { counts.get(other) else 0 }
    }

    @add_usage(budget, copies)
  }
}

fn Accounts.add_usage(edit self, budget: Budget, copies: Size) {
  claim @keeps_closed_periods(old self)
  claim every tenant: Name {
    @used_by(tenant) == (old self).used_by(tenant) + if tenant == budget.payer { copies } else { 0 }
      and @allowance_of(tenant) == (old self).allowance_of(tenant)
  }

  claim every other: Budget {
    @used_under(other) == (old self).used_under(other) + if other == budget { copies } else { 0 }
  }

  account = @of(budget.payer)
  @tenants.put(budget.payer, Account { ..account, used: account.used + copies })
  edit receipts = @tally(budget.kind, :receipts)
  receipts.put(budget.tally_key(), (receipts.get(budget.tally_key()) else 0) + copies)
}

fn Accounts.move_hold(edit self, budget: Budget, copies: Int) {
  claim every tenant: Name {
    @held_by(tenant) == (old self).held_by(tenant) + if tenant == budget.payer { copies } else { 0 }
  }

  claim every other: Budget {
    @held_under(other) == (old self).held_under(other) + if other == budget { copies } else { 0 }
  }

  @holds.put(budget.payer, @held(budget.payer) + copies)
  @budget_holds.put(budget.hold_key(), (@budget_holds.get(budget.hold_key()) else 0) + copies)
}

// ## The disk's trial write

// Writes the tenant's account as it is, which takes disk space but no memory. Whether the store
// accepts that tells headroom.stet whether there's room to charge for a batch.
pub fn Accounts.write_as_trial(edit self, tenant: Name) {
  claim every name: Name { @tenants.row(name) == (old @tenants).row(name) }

  @tenants.put(tenant, @of(tenant))
}
