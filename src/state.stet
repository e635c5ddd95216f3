// All that the broker knows, as one value in the store.
import error
import server/listener
import server/rules
import server/saved_state
import server/store
import ./accounts { Accounts }
import ./keyring { Keyring }
import ./outboxes { Outboxes }
import ./refusal { Refusal }
import ./subscriptions { Subscriptions }

pub type State {
  pub accounts: Accounts = Accounts(),
  pub keyring: Keyring = Keyring(),
  pub subscriptions: Subscriptions = Subscriptions(),
  pub outboxes: Outboxes = Outboxes(),
}

pub State is store.Tables

pub State is saved_state.Stored {
  fn rules(_before: State, _after: State, edit _tx: saved_state.Tx) {}
}

pub const database = saved_state.Database<State>.new()

// Makes a change for a connection, and returns once it's on disk. If the store can't tell whether
// it was saved, then no reply would be true, so the connection ends without one.
pub fn change<T: Copy + Owned>(apply: saved_state.Edit<State, T, Refusal>) -> T {
  database.change(rules.no_caller(), apply) catch error.Error(failure) {
    if failure.had_no_effect() { fail Refusal.unavailable }
    fail listener.EndReason.aborted
  }
}
