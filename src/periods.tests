// Billing periods, against the real main.
import server/scenarios { power_loss, start }
import ./scene {
  add_tenant, confirm, message, publication, publish, receive, send, send_last, sign_in_operator,
  usage, with_broker,
}

with scenarios

// Adds the shop, with a connection of the same name, and "sam", who subscribes to `o`.
fn open_shop(allowance: Int) {
  add_tenant("shop", allowance, ["shop", "sam"])
  confirm("sam", "SUB o")
}

// Adds bolt, with a connection of the same name, and "bo", who subscribes to the shop's `o`.
fn share_with_bolt(allowance: Int) {
  add_tenant("bolt", allowance, ["bolt", "bo"])
  confirm("shop", "EXPORT bolt o")
  confirm("bolt", "IMPORT shop o o")
  confirm("bo", "SUB o")
}

// Sends a request for a listing, and returns that on one line.
fn listed(connection: Str, request: Str) -> Text {
  lines = send(connection, request).lines().map(line => copy line)
  expect lines[0] == "OK {lines.size - 1}"
  lines[1..].join(", ")
}

fn renew(tenant: Str, copies: Int) -> Text { listed("operator", "RENEW {tenant} {copies}") }

// Has the shop publish this many times, and expects each to make that many copies.
fn order(times: Int, copies: Int = 1) {
  for _ in 0..times { expect publish("shop", "o", "x") == "OK {copies}\n" }
}

fn orders(count: Int) -> Text { message("shop", "o", "x").repeat(count) }

fn expect_allowance_spent() { expect publish("shop", "o", "x") == "ERR allowance\n" }

test "a renewal lists the closed period, and the next starts at 0 on the same connections" {
  with_broker(() => {
    open_shop(5)
    order(5)
    expect_allowance_spent()
    expect receive("sam") == orders(5)

    expect renew("shop", 3) == "allowance 5, used 5, held 0, to shop 5"
    for (connection, request) in [("operator", "USAGE shop"), ("shop", "USAGE")] {
      expect listed(connection, request) == "allowance 3, used 0, held 0, earlier 5"
    }

    order(3)
    expect_allowance_spent()
    expect receive("sam") == orders(3)
  })
}

test "a period has lines only for its own partners, and the earlier ones add up" {
  with_broker(() => {
    open_shop(5)
    share_with_bolt(0)
    order(2, copies: 2)
    expect renew("shop", 5) == "allowance 5, used 4, held 0, to bolt 2, to shop 2"

    expect receive("bo") == orders(2)
    confirm("bo", "UNSUB o")
    order(5)
    expect_allowance_spent()
    expect renew("shop", 0) == "allowance 5, used 5, held 0, to shop 5, earlier 4"
    expect usage("shop") == "allowance 0, used 0, held 0, earlier 9"
  })
}

test "ALLOW goes by what's used in the current period" {
  with_broker(() => {
    open_shop(5)
    order(4)
    _ = renew("shop", 10)
    order(2)
    expect send("operator", "ALLOW shop 0") == "OK 2\n"
    expect send("operator", "ALLOW shop 3") == "OK 3\n"
    order(1)
    expect_allowance_spent()
  })
}

test "copies that are waiting stay held, and count in the period in which they go out" {
  set_time_limit(120s)
  with_broker(() => {
    open_shop(1_000)
    payloads = List.filled_by(300, n => n.zero_pad(3) + "x".repeat(59_997))
    for payload in payloads { expect publish("shop", "o", payload) == "OK 1\n" }
    expect renew("shop", 0) == "allowance 1000, used 2, held 298, to shop 2"
    expect_allowance_spent()

    expect receive("sam") == payloads.map(payload => message("shop", "o", payload)).join("")
    expect usage("shop") == "allowance 298, used 298, held 0, to shop 298, earlier 2"
  })
}

test "a renewal survives a crash" {
  with_broker(() => {
    open_shop(5)
    order(3)
    _ = renew("shop", 4)
    order(1)

    power_loss()
    start([])
    sign_in_operator("again")
    expect usage("shop", operator: "again") == "allowance 4, used 1, held 0, to shop 1, earlier 3"
  })
}

test "a renewal needs the operator, a tenant that exists, and a number that ALLOW would take" {
  with_broker(() => {
    open_shop(5)
    expect send("operator", "RENEW nobody 5") == "ERR missing\n"
    for arguments in ["shop", "shop -1", "Shop 5", "shop 5 5", "shop 1000000000000000001"] {
      expect send("operator", "RENEW {arguments}") == "ERR bad\n"
    }

    expect send_last("shop", "RENEW shop 9") == "BYE unknown\n"
    expect renew("shop", 7) == "allowance 5, used 0, held 0"
    expect usage("shop") == "allowance 7, used 0, held 0"

    _ = renew("shop", 1_000_000_000_000_000_000)
    expect usage("shop") == "allowance 1000000000000000000, used 0, held 0"
  })
}

test "a renewal doesn't refill a cap or a cover, or touch the partner's usage" {
  with_broker(() => {
    add_tenant("shop", 100, ["shop"])
    share_with_bolt(2)
    expect send("shop", "CAP bolt 2") == "OK 2\n" and send("bolt", "COVER shop 3") == "OK 3\n"
    order(4)
    order(1, copies: 0)
    expect receive("bo") == orders(4) + "GAP shop\n"

    expect renew("shop", 100) == "allowance 100, used 2, held 0, to bolt 2"
    expect usage("bolt") == "allowance 2, used 2, held 0, from shop 2"
    order(1, copies: 0)
    expect receive("bo") == ""

    // Bolt's allowance is what ran out, and its cover has room for just one more.
    expect renew("bolt", 100) == "allowance 2, used 2, held 0, from shop 2"
    order(1)
    order(1, copies: 0)
    expect receive("bo") == orders(1) + "GAP shop\n"
    expect usage("shop") == "allowance 100, used 0, held 0, earlier 2"
    expect usage("bolt") == "allowance 100, used 1, held 0, from shop 1, earlier 2"
    expect listed("shop", "BUDGETS") == "cap bolt 2 2"
    expect listed("bolt", "BUDGETS") == "cover shop 3 3"
    expect send("shop", "CAP bolt 0") == "OK 2\n" and send("bolt", "COVER shop 0") == "OK 3\n"
  })
}
