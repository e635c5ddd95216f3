// The connection of an operator, who looks after the tenants.
import server/listener
import ./accounts { Count }
import ./keyring
import ./names { Name }
import ./refusal { Refusal }
import ./state { change, database }
import ./wire { listing, parse_count, parse_name }

pub fn serve(edit connection: listener.Connection) {
  connection.idle_timeout = 10m
  loop {
    connection.mark_idle()
    line = connection.read_line(wire.max_line_size)
    reply = respond(wire.words(line)) catch Refusal(refusal) {
      if refusal.ends_connection() { fail refusal }
      refusal.reply()
    }

    connection.send(reply)
    connection.flush()  // The next request may end the connection, and this reply mustn't be lost.
  }
}

fn respond(words: [Str]) -> Text {
  match words {
    ["TENANT", name] => {
      tenant = parse_name(name)
      change((state, _) => state.accounts.open(tenant))
      "OK\n"
    }
    ["TENANTS"] => listing(database.state().accounts.names().map(name => "{name}"))
    ["ALLOW", name, copies] => "OK {set_allowance(parse_name(name), parse_count(copies))}\n"
    ["RENEW", name, copies] => listing(renew(parse_name(name), parse_count(copies)))
    ["BILL", name] => listing(database.state().accounts.bill(parse_name(name)))
    ["USAGE", name] => listing(database.state().accounts.statement(parse_name(name)))
    ["KEY", name, label] => "OK {issue_key(parse_name(name), parse_name(label))}\n"
    ["KEYS", name] => listing(key_labels(parse_name(name)))
    ["REVOKE", name, label] => {
      revoke_key(parse_name(name), parse_name(label))
      "OK\n"
    }
    ["TENANT" | "TENANTS" | "ALLOW" | "RENEW" | "BILL" | "USAGE" | "KEY" | "KEYS" | "REVOKE", ..] =>
      fail Refusal.bad
    else => fail Refusal.unknown
  }
}

// Returns the new allowance.
fn set_allowance(tenant: Name, wanted: Count) -> Count {
  change((state, tx) => {
    tx.allow_when_full()
    state.accounts.set_allowance(tenant, wanted)
  })
}

// Returns the closed period's bill.
fn renew(tenant: Name, wanted: Count) -> List<Text> {
  change((state, _) => state.accounts.renew(tenant, wanted))
}

// Returns the key's secret, which can't be had again.
fn issue_key(tenant: Name, label: Name) -> Text {
  secret = keyring.new_secret()
  change((state, _) => {
    state.accounts.check_exists(tenant)
    state.keyring.issue(tenant, label, secret)
  })

  secret.text
}

fn key_labels(tenant: Name) -> List<Text> {
  state = database.state()
  state.accounts.check_exists(tenant)
  state.keyring.labels(tenant).map(label => "{label}")
}

fn revoke_key(tenant: Name, label: Name) {
  change((state, tx) => {
    tx.allow_when_full()
    state.keyring.revoke(tenant, label)
  })
}
