// broker --listen HOST:PORT [--data DIR]
//
// A message broker that many tenants share. OPERATOR_TOKENS has the operators' `name:token` pairs.
// README.md describes the protocol.
import cli
import net
import system
import tasks
import server/auth_throttle
import server/config
import server/listener
import server/rate
import server/saved_state
import ./accounts
import ./agreements { Agreements }
import ./broker
import ./budgets { Budgets }
import ./client
import ./headroom { Headroom }
import ./keyring
import ./listings { Listings }
import ./memory
import ./names { Name }
import ./operator
import ./outboxes
import ./roster { Roster }
import ./sessions
import ./state { database }
import ./subscriptions { Subscriptions }
import ./talk
import ./tokens
import ./turns { Turns }
import ./wire

// Every copy is made by `publish` and charged by `hand_over`, so their claims cover them all.
claim never uses outboxes.Outboxes.push except [broker.publish]
claim never uses outboxes.Outboxes.take_batch except [broker.hand_over]
claim never uses accounts.Accounts.charge except [broker.hand_over]

// Only a publish holds allowance, and only clearing up drops copies or ends subscriptions unasked.
claim never uses accounts.Accounts.hold except [broker.publish]
claim never uses accounts.Accounts.release except [accounts.Accounts.charge, broker.clear_up]
claim never uses outboxes.Outboxes.drop_batch except [broker.clear_up]
claim never uses Subscriptions.remove_batch except [broker.clear_up]
claim never uses broker.clear_up except [roster.clear_departures]
claim never uses outboxes.Outboxes.cut_off except [roster.clear_departures]

// Tenants, allowances, periods and keys are changed only by the operator's commands.
claim never uses accounts.Accounts.open except [operator.serve]
claim never uses accounts.Accounts.set_allowance except [operator.serve]
claim never uses accounts.Accounts.renew except [operator.serve]
claim never uses keyring.Keyring.issue except [operator.serve]
claim never uses keyring.Keyring.revoke except [operator.serve]

// Those are run only for a connection that has itself given an operator's token.
claim before operator.serve(_) inside talk.handle_connection {
  last auth_throttle.verify_token_text returned :valid(_)
}

// A change of any kind, even one that isn't named below, is a client's, the operator's or a
// departure. A client's checks its key first.
claim never uses saved_state.Database.change except [state.change, roster.try_to_change]

claim never uses state.change except [
  sessions.Session.change,
  sessions.Session.change_with_reserve,
  operator.serve,
]

// Whether one of this tenant's keys has been found to be current.
spec fn has_key_of(tenant: Name) -> Bool {
  any keyring.Keyring.is_current(_, pass) returned true { pass.tenant == tenant }
}

// Whatever is done in a tenant's name follows a check of its key, inside the same change.
claim before outboxes.Outboxes.open(_, client, _, _) inside state.change {
  has_key_of(client.tenant)
}

claim before broker.publish(_, from, _) inside state.change { has_key_of(from) }
claim before broker.hand_over(_, client, _) inside state.change { has_key_of(client.tenant) }
claim before Subscriptions.add(_, client, _) inside state.change { has_key_of(client.tenant) }
claim before Subscriptions.remove(_, client, _) inside state.change { has_key_of(client.tenant) }
claim before Agreements.add_export(_, from, _, _) inside state.change { has_key_of(from) }
claim before Agreements.remove_export(_, from, _, _) inside state.change { has_key_of(from) }
claim before Agreements.add_import(_, to, _, _) inside state.change { has_key_of(to) }
claim before Agreements.remove_import(_, to, _, _) inside state.change { has_key_of(to) }
claim before Budgets.set(_, _, budget, _) inside state.change { has_key_of(budget.payer) }
claim before Budgets.remove_cap(_, payer, _) inside state.change { has_key_of(payer) }

// A tenant publishes only in its turn, counting any time that its earlier publishes couldn't
// record.
claim before broker.publish(_, from, _) inside state.change {
  Turns.check_in(tenant: from) called and Turns.is_over(tenant: from) returned false
}

// Whether this change has asked for the store's reserve, so that it works when memory or disk is
// short.
spec fn may_use_reserve() -> Bool { saved_state.Tx.allow_when_full called }

// Every change that takes something away asks for it, and so does the sign-in that comes first.
claim before outboxes.Outboxes.open inside state.change { may_use_reserve() }
claim before keyring.Keyring.revoke inside state.change { may_use_reserve() }
claim before accounts.Accounts.set_allowance inside state.change { may_use_reserve() }
claim before Agreements.remove_export inside state.change { may_use_reserve() }
claim before Agreements.remove_import inside state.change { may_use_reserve() }
claim before Subscriptions.remove inside state.change { may_use_reserve() }
claim before broker.hand_over inside state.change { may_use_reserve() }
claim before broker.clear_up inside roster.try_to_change { may_use_reserve() }
claim before outboxes.Outboxes.cut_off inside roster.try_to_change { may_use_reserve() }

// The disk's reserve is left for withdrawals, so every hand-over is made where room is checked.
claim never uses broker.hand_over except [client.deliver]

// A tenant's listing of any kind counts toward what that tenant has unread, and takes its turn.
claim never uses wire.listing except [listings.build, operator.serve]
claim never uses listings.build except [turns.list]

data Options is cli.Cli {
  listen: net.Address,  // where clients connect
  data: cli.File?,      // the folder that holds the broker's records (data by default)
}

fn run_listener(address: net.Address, operators: config.Tokens) {
  has_listened = listener.serve(
    address.host,
    address.port,
    talk.options,
    port => Console.line("listening on {address.line_with_port(port)}"),
    connection => talk.handle_connection(edit connection, operators),
    talk.send_goodbye,
    background: roster.clear_departures,
  )
  if not has_listened { tasks.quit(1) }
}

// The exit code is 2 for a bad setting, 3 if the data is in use, 4 if it's damaged, and 1 for any
// other failure.
fn main() {
  system.private_file_modes()  // so that this machine's other users can't read what it saves
  options = cli.read<Options>("broker")
  operators = tokens.read()
  data: Path = options.data?.path() else "data"
  with saved_state.Store = database.open_in(data),
      rate.Rates = rate.Meter.new(),
      Headroom = headroom.new(data),
      Listings = listings.new(memory.limit()),
      Roster = roster.new() {
    database.upkeep().run(() => run_listener(options.listen, operators))
  }
}
