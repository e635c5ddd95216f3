// All that the broker knows, as one value in the store.
import error
import server/listener
import server/rules
import server/saved_state
import server/store
import ./accounts { Account, Accounts, Budget }
import ./agreements { Agreements }
import ./budgets { Budgets }
import ./keyring { Keyring }
import ./names { Name }
import ./outboxes { Outboxes }
import ./refusal { Refusal }
import ./subscriptions { Subscriptions }
import ./turns { Turns }

pub type State {
  pub accounts: Accounts = Accounts(),
  pub keyring: Keyring = Keyring(),
  pub agreements: Agreements = Agreements(),
  pub budgets: Budgets = Budgets(),
  pub subscriptions: Subscriptions = Subscriptions(),
  pub outboxes: Outboxes = Outboxes(),
  pub turns: Turns = Turns(),
}

pub State is store.Tables

pub State is saved_state.Stored {
  // This runs after every change, and nothing is kept if a rule is broken.
  fn rules(before: State, after: State, edit tx: saved_state.Tx) {
    (tenants, holds) = (after.accounts.tenants, after.accounts.holds)
    is_covered = tenants.all_changes(before.accounts.tenants, (name, _, _) => after.covers(name))
      and holds.all_changes(before.accounts.holds, (name, _, _) => after.covers(name))
    tx.guard_rule("a tenant's allowance covers all that it has used and holds", is_covered)

    only_grows = tenants.all_changes(
      before.accounts.tenants,
      (_, was, now) => ever_used(was) <= ever_used(now),
    )
    kept_only_grows = tx.keeps_rule("usage never goes down", only_grows)
    proved require kept_only_grows

    closes_whole = tenants.all_changes(
      before.accounts.tenants,
      (_, was, now) => keeps_or_closes_period(was else Account {}, now else Account {}),
    )
    kept_closes_whole = tx.keeps_rule("a period is billed whole, and once", closes_whole)
    proved require kept_closes_whole

    holds_add_up = after.outboxes.copies.totals_match(
      before.outboxes.copies,
      key: item => if item is :message(message, :cover) { message.to } else { item.from() },
      amount: item => if item is :gap(_) { 0 } else { 1 },
      totals: holds,
      totals_before: before.accounts.holds,
      total: held => held,
    )
    tx.guard_rule("a tenant holds one for each waiting copy that it pays for", holds_add_up)

    // The first rule is proved too, from a state that keeps it, as a new one does.
    if not tx.skips_proof {
      proved require if before.accounts.are_within_allowances() {
        after.accounts.are_within_allowances()
      }

      // Whatever a partner does, it never costs a tenant more than its cap or its cover.
      proved require if before.budgets.are_kept(before.accounts) {
        after.budgets.are_kept(after.accounts)
      }

      // Nor does any change, such as a renewal, forget what's been paid under one.
      proved require every budget: Budget {
        before.accounts.used_under(budget) <= after.accounts.used_under(budget)
      }

      // No copy counts toward a closed period before it goes out, or toward two.
      proved require if before.accounts.earlier_was_all_used() {
        after.accounts.earlier_was_all_used()
      }

      // No period closes without its bill being kept, and nothing else replaces that.
      proved require every tenant: Name {
        after.accounts.bills_each_period(before.accounts, tenant)
      }

      proved require if before.outboxes.are_addressed() { after.outboxes.are_addressed() }
    }
  }
}

pub proof fn starts_within_allowances() { claim State {}.accounts.are_within_allowances() }

pub proof fn starts_within_budgets() { claim State {}.budgets.are_kept(State {}.accounts) }

pub proof fn starts_with_nothing_earlier() { claim State {}.accounts.earlier_was_all_used() }

pub proof fn starts_addressed() { claim State {}.outboxes.are_addressed() }

fn State.covers(self, tenant: Name) -> Bool {
  @accounts.tenants.get(tenant) is some(account)
    and account.used + (@accounts.holds.get(tenant) else 0) <= account.allowance
}

fn ever_used(account: Account?) -> Int { (account?.earlier else 0) + (account?.used else 0) }

fn keeps_or_closes_period(was: Account, now: Account) -> Bool {
  now.earlier == was.earlier or (now.earlier == was.earlier + was.used and now.used == 0)
}

pub const database = saved_state.Database<State>.new()

// Makes a change for a connection, and returns once it's on disk. If the store can't tell whether
// it was saved, then no reply would be true, so the connection ends without one.
pub fn change<T: Copy + Owned>(apply: saved_state.Edit<State, T, Refusal>) -> T {
  database.change(rules.no_caller(), apply) catch error.Error(failure) {
    if failure.had_no_effect() { fail Refusal.unavailable }
    fail listener.EndReason.aborted
  }
}
