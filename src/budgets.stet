// Each tenant's caps and covers: the most that it will ever pay for its copies to a partner, and
// for a partner's copies to it. What's been spent under them is in its account.
import server/store
import ./accounts { Accounts, Budget, Count, Kind }
import ./names { Name }
import ./refusal { Refusal }

// Both are found by the tenant that pays, and then by its partner.
pub type Budgets {
  // A cap that's removed keeps its row, since the store would let a change that frees one use a
  // full disk's reserve, which is for withdrawals.
  caps: store.Table<(Name, Name), Count?> = store.Table(),
  covers: store.Table<(Name, Name), Count> = store.Table(),
}

pub Budgets is store.Tables

pub fn Budgets.new() -> Budgets { Budgets {} }

fn Budgets.cap(self, payer: Name, partner: Name) -> Count? { try @caps.get((payer, partner)) }

// ## Terms for claims

// Without a cap there's no limit, and a cover starts at 0.
pub spec fn Budgets.limit_of(self, budget: Budget) -> Count? {
  key = (budget.payer, budget.partner)
  if budget.kind is :cap { @caps.row(key) else none } else { some(@covers.row(key) else 0) }
}

// Whether all the limits but this one are as they were, whichever tenant they belong to.
spec fn Budgets.keeps_others(self, before: Budgets, budget: Budget) -> Bool {
  every other: Budget {
    other == budget or @limit_of(other) == before.limit_of(other)
  }
}

pub spec fn Budgets.can_afford(self, accounts: Accounts, budget: Budget, copies: Int) -> Bool {
  @limit_of(budget) is not some(limit) or accounts.spent_under(budget) + copies <= limit
}

// Whether no partner has cost any tenant more than its cap or its cover, even counting holds.
pub spec fn Budgets.are_kept(self, accounts: Accounts) -> Bool {
  every budget: Budget {
    budget.partner == budget.payer or @can_afford(accounts, budget, 0)
  }
}

// The kind of budget that's to pay for all the copies that one publish would make for `to`, if any.
pub spec fn Budgets.kind_due(self, accounts: Accounts, from: Name, to: Name, copies: Int) -> Kind? {
  if to == from or @can_afford(accounts, Budget { payer: from, kind: :cap, partner: to }, copies) {
    :cap
  } else if @can_afford(accounts, Budget { payer: to, kind: :cover, partner: from }, copies)
      and accounts.can_afford(to, copies) {
    :cover
  } else {
    none
  }
}

// ## Who pays

// The publisher's own allowance has no say here, so a cover can't rescue a publish that's over it.
pub fn Budgets.choose(self, accounts: Accounts, from: Name, to: Name, copies: Size) -> Kind? {
  claim result == @kind_due(accounts, from, to, copies)

  if to == from { return :cap }
  cap = @cap(from, to) else return :cap
  if accounts.spent(Budget { payer: from, kind: :cap, partner: to }) + copies <= cap { return :cap }

  cover = @covers.get((to, from)) else 0
  fits_cover = accounts.spent(Budget { payer: to, kind: :cover, partner: from }) + copies <= cover
  if fits_cover and accounts.has_room(to, copies) { :cover } else { none }
}

// ## Setting and listing them

// What's spent can't be taken back, so the limit is never below that. Returns the new limit.
pub fn Budgets.set(edit self, accounts: Accounts, budget: Budget, wanted: Count) -> Count {
  claim succeeds
    == (budget.partner != budget.payer and accounts.tenants.row(budget.partner) is not none)
  claim if succeeds {
    result == max(wanted, accounts.spent_under(budget)) and @limit_of(budget) == result
  } else {
    identical(self, old self)
  }

  claim @keeps_others(old self, budget)

  accounts.check_exists(budget.partner)
  if budget.partner == budget.payer { fail Refusal.bad }
  limit = max(wanted, accounts.spent(budget))
  match budget.kind {
    :cap => @caps.put((budget.payer, budget.partner), limit)
    :cover => @covers.put((budget.payer, budget.partner), limit)
  }

  limit
}

pub fn Budgets.remove_cap(edit self, payer: Name, partner: Name) {
  spec budget = Budget { payer, kind: :cap, partner }
  claim succeeds == ((old self).limit_of(budget) is not none)
  claim @limit_of(budget) is none and @keeps_others(old self, budget)

  if @cap(payer, partner) is none { fail Refusal.missing }
  @caps.put((payer, partner), none)
}

// The lines of the reply to BUDGETS.
pub fn Budgets.listed(self, accounts: Accounts, payer: Name) -> List<Text> {
  // No line tells of another tenant's budgets.
  claim every line in result {
    any budget: Budget {
      budget.payer == payer and @is_line_of(accounts, budget, line)
    }
  }

  var lines = List<Text>()
  for row in @caps.all().under(payer) {
    budget = Budget { payer, kind: :cap, partner: row.key().1 }
    if row.value() is some(limit) { lines.push(line_for(budget, limit, accounts.spent(budget))) }
  }

  for row in @covers.all().under(payer) {
    budget = Budget { payer, kind: :cover, partner: row.key().1 }
    if row.value() > 0 {
      lines.push(line_for(budget, row.value(), accounts.spent(budget)))
    }
  }

  lines
}

fn line_for(budget: Budget, limit: Int, spent: Int) -> Text {
  "{budget.kind.name} {budget.partner} {limit} {spent}"
}

spec fn Budgets.is_line_of(self, accounts: Accounts, budget: Budget, line: Text) -> Bool {
  @limit_of(budget) is some(limit) and line == line_for(budget, limit, accounts.spent_under(budget))
}
