// Billing periods, against the real main.
import runtime
import tasks
import server/scenarios { close, set_disk_fault, wait, write_bytes }
import ./scene {
  add_tenant, bill_of, budgets, confirm, crash_and_restart, expect_reserve_untouched, fill_disk,
  free_disk, listed, message, publish, receive, renew, send, send_last, set, sign_in,
  sign_in_operator, usage, with_broker,
}
import ./shop { gap, join, order, orders, share_with }

with scenarios

// Sends a RENEW for the shop, and hangs up before the reply. The operator then signs in again.
fn renew_unheard(copies: Int) {
  set_disk_fault(:slow(1s))
  expect write_bytes("operator", "RENEW shop {copies}\n", 100ms).bytes().is_empty()
  close("operator")
  set_disk_fault(:ok)
  wait(5s)
  sign_in_operator("operator")
}

fn expect_allowance_spent() { expect publish("shop", "o", "x") == "ERR allowance\n" }

test "a renewal lists the closed period, and the next starts at 0 on the same connections" {
  with_broker(() => {
    join("shop", 5, ["sam"])
    order([1, 2, 3, 4, 5])
    expect_allowance_spent()
    expect receive("sam") == orders([1, 2, 3, 4, 5])

    expect renew("shop", 3) == "allowance 5, used 5, held 0, to shop 5"
    for (connection, request) in [("operator", "USAGE shop"), ("shop", "USAGE")] {
      expect listed(connection, request) == "allowance 3, used 0, held 0, earlier 5"
    }

    order([6, 7, 8])
    expect_allowance_spent()
    expect receive("sam") == orders([6, 7, 8])
  })
}

test "a period has lines only for its own partners, and the earlier ones add up" {
  with_broker(() => {
    join("shop", 5, ["sam"])
    join("bolt", 0, ["bo"])
    share_with("bolt")
    order([1, 2], copies: 2)
    expect renew("shop", 5) == "allowance 5, used 4, held 0, to bolt 2, to shop 2"

    expect receive("bo") == orders([1, 2])
    confirm("bo", "UNSUB o")
    order([3, 4, 5, 6, 7])
    expect_allowance_spent()
    expect renew("shop", 0) == "allowance 5, used 5, held 0, to shop 5, earlier 4"
    expect usage("shop") == "allowance 0, used 0, held 0, earlier 9"
  })
}

test "ALLOW goes by what's used in the current period" {
  with_broker(() => {
    join("shop", 5, ["sam"])
    order([1, 2, 3, 4])
    _ = renew("shop", 10)
    order([5, 6])
    expect send("operator", "ALLOW shop 0") == "OK 2\n"
    expect send("operator", "ALLOW shop 3") == "OK 3\n"
    order([7])
    expect_allowance_spent()
  })
}

test "copies that are waiting stay held, and count in the period in which they go out" {
  set_time_limit(120s)
  with_broker(() => {
    join("shop", 1_000, ["sam"])
    payloads = List.filled_by(300, n => n.zero_pad(3) + "x".repeat(59_997))
    for payload in payloads { expect publish("shop", "o", payload) == "OK 1\n" }
    expect renew("shop", 0) == "allowance 1000, used 2, held 298, to shop 2"
    expect_allowance_spent()

    expect receive("sam") == payloads.map(payload => message("shop", "o", payload)).join("")
    expect usage("shop") == "allowance 298, used 298, held 0, to shop 298, earlier 2"
  })
}

test "an allowance that held copies kept high can still be spent once they're dropped" {
  with_broker(() => {
    join("shop", 1_000, ["stalled"])
    for _ in 0..100 { expect publish("shop", "o", "x".repeat(60_000)) == "OK 1\n" }
    bill = "allowance 1000, used 2, held 98, to shop 2"
    expect renew("shop", 0) == bill

    close("stalled")
    wait(1s)
    expect usage("shop") == "allowance 98, used 0, held 0, earlier 2"
    expect bill_of("shop") == bill

    sign_in("sam", "shop", scene.issue_key("shop", "spare"))
    confirm("sam", "SUB o")
    order(List.filled_by(98, n => n))
    expect_allowance_spent()
  })
}

test "a renewal survives a crash" {
  with_broker(() => {
    join("shop", 5, ["sam"])
    order([1, 2, 3])
    _ = renew("shop", 4)
    order([4])

    crash_and_restart()
    expect usage("shop") == "allowance 4, used 1, held 0, to shop 1, earlier 3"
  })
}

test "a renewal needs the operator, a tenant that exists, and a number that ALLOW would take" {
  with_broker(() => {
    join("shop", 5, ["sam"])
    expect send("operator", "RENEW nobody 5") == "ERR missing\n"
    for arguments in ["shop", "shop -1", "Shop 5", "shop 5 5", "shop 1000000000000000001"] {
      expect send("operator", "RENEW {arguments}") == "ERR bad\n"
    }

    expect send_last("shop", "RENEW shop 9") == "BYE unknown\n"
    expect renew("shop", 7) == "allowance 5, used 0, held 0"
    expect usage("shop") == "allowance 7, used 0, held 0"

    _ = renew("shop", 1_000_000_000_000_000_000)
    expect usage("shop") == "allowance 1000000000000000000, used 0, held 0"
  })
}

test "a renewal doesn't refill a cap or a cover, or touch the partner's usage" {
  with_broker(() => {
    join("shop", 100, [])
    join("bolt", 2, ["bo"])
    share_with("bolt")
    set("shop", "CAP bolt 2", 2)
    set("bolt", "COVER shop 3", 3)
    order([1, 2, 3, 4])
    order([5], copies: 0)
    expect receive("bo") == orders([1, 2, 3, 4]) + gap

    expect renew("shop", 100) == "allowance 100, used 2, held 0, to bolt 2"
    expect usage("bolt") == "allowance 2, used 2, held 0, from shop 2"
    order([6], copies: 0)
    expect receive("bo") == ""

    // Bolt's allowance is what ran out, and its cover has room for just one more.
    expect renew("bolt", 100) == "allowance 2, used 2, held 0, from shop 2"
    order([7])
    order([8], copies: 0)
    expect receive("bo") == orders([7]) + gap
    expect usage("shop") == "allowance 100, used 0, held 0, earlier 2"
    expect usage("bolt") == "allowance 100, used 1, held 0, from shop 1, earlier 2"
    expect budgets("shop") == "cap bolt 2 2"
    expect budgets("bolt") == "cover shop 3 3"
    set("shop", "CAP bolt 0", 2)
    set("bolt", "COVER shop 0", 3)
  })
}

test "a waiting copy that its receiver covers is held over too, and is never billed if it's dropped" {
  with_broker(() => {
    join("shop", 100, [])
    join("bolt", 100, ["bo"])
    share_with("bolt")
    set("shop", "CAP bolt 0", 0)
    set("bolt", "COVER shop 9", 9)
    for _ in 0..3 { expect publish("shop", "o", "x".repeat(60_000)) == "OK 1\n" }
    expect renew("shop", 0) == "allowance 100, used 0, held 0"
    expect renew("bolt", 0) == "allowance 100, used 2, held 1, from shop 2"
    order([1], copies: 0)

    close("bo")
    wait(5s)
    expect renew("bolt", 0) == "allowance 1, used 0, held 0, earlier 2"
  })
}

test "a renewal on a full disk leaves the period open, and the reserve for withdrawals" {
  with_broker(() => {
    join("shop", 1_000_000, ["sam"])
    has_renewed = each(false, true)
    if has_renewed {
      order([1])
      _ = renew("shop", 1_000_000)
    }

    if each(false, true) { order([2, 3]) }
    statement = usage("shop")
    fill_disk()
    expect send("operator", "RENEW shop 0") == "ERR unavailable\n"
    expect usage("shop") == statement
    expect_reserve_untouched()
    free_disk()
    expect renew("shop", 0) == statement
  })
}

test "a renewal that would replace a long listing with a short one leaves the reserve too" {
  set_time_limit(120s)
  with_broker(() => {
    join("shop", 200, [])
    for n in 0..200 {
      partner = n.zero_pad(32)
      join(partner, 0, [])
      share_with(partner)
      confirm(partner, "SUB o")
    }

    order([1], copies: 200)
    bill = renew("shop", 200)
    fill_disk()

    // The journal may have some room left of its own.
    var spare = 0
    while send("operator", "TENANT spare{spare}") == "OK\n" { spare += 1 }
    expect send("operator", "RENEW shop 0") == "ERR unavailable\n"
    expect_reserve_untouched()
    expect bill_of("shop") == bill
  })
}

test "a renewal that's refused for lack of memory leaves the period open" {
  with_broker(() => {
    join("shop", 5, ["sam"])
    order([1, 2])
    runtime.simulate_memory_shortage(true)
    expect send("operator", "RENEW shop 9") == "ERR unavailable\n"
    runtime.simulate_memory_shortage(false)
    expect renew("shop", 9) == "allowance 5, used 2, held 0, to shop 2"
  })
}

// The number on a statement's line, or 0 if that's left out.
fn count_in(statement: Str, label: Str) -> Int {
  line = statement.split_text(", ").first_where(it => it.starts_with("{label} ")) else return 0
  line[label.size + 1..].to_int() else panic("a line ends with a number")
}

test "two operators who renew amid publishes bill each copy once" {
  with_broker(() => {
    add_tenant("shop", 100, ["sam", "sue", "sid"])
    confirm("sam", "SUB o")
    sign_in_operator("other")

    (_, bills) = simulate(
      only: [],
      () => tasks.all(
        () => tasks.map(
          ["sue", "sid"],
          client => for _ in 0..3 { expect publish(client, "o", "1") == "OK 1\n" },
        ),
        () => tasks.map(["operator", "other"], operator => {
          [listed(operator, "RENEW shop 100"), listed(operator, "RENEW shop 100")]
        }),
      ),
    )

    expect receive("sam") == orders([1]).repeat(6)
    periods = (bills.flat_map(pair => copy pair[..]) + [usage("shop")]).sorted_by(
      period => (count_in(period, "earlier"), count_in(period, "used"))
    )
    var billed = 0
    for period in periods {
      expect count_in(period, "earlier") == billed
      expect count_in(period, "to shop") == count_in(period, "used")
      billed += count_in(period, "used")
    }

    expect billed == 6
  })
}

test "whatever fails, a renewal happens whole or not at all, and as its reply said" {
  with_broker(() => {
    join("shop", 5, ["sam"])
    order([1, 2, 3])
    received = simulate(() => send("operator", "RENEW shop 4"))
    reply = received.trim_suffix("BYE stopping\n")  // One of the faults is a shutdown.

    wait(10s)
    crash_and_restart()
    statement = usage("shop")
    was_renewed = statement == "allowance 4, used 0, held 0, earlier 3"
    expect was_renewed or statement == "allowance 5, used 3, held 0, to shop 3"
    bill = "OK 4\nallowance 5\nused 3\nheld 0\nto shop 3\n"
    expect send("operator", "BILL shop") == if was_renewed { bill } else { "ERR missing\n" }
    if reply != "" {
      expect reply == if was_renewed { bill } else { "ERR unavailable\n" }
    }
  })
}

test "BILL gives the latest renewal's listing, even if that reply was lost, until the next" {
  with_broker(() => {
    join("shop", 5, ["sam"])
    join("bolt", 0, ["bo"])
    share_with("bolt")
    secret = scene.issue_key("shop", "spare")
    expect send("operator", "BILL shop") == "ERR missing\n"
    order([1, 2], copies: 2)

    renew_unheard(3)
    first = "allowance 5, used 4, held 0, to bolt 2, to shop 2"
    expect bill_of("shop") == first

    order([3], copies: 2)
    expect bill_of("shop") == first
    expect send("operator", "ALLOW shop 9") == "OK 9\n"
    expect bill_of("shop") == first
    crash_and_restart()
    expect bill_of("shop") == first

    for closing in [
      "allowance 9, used 2, held 0, to bolt 1, to shop 1, earlier 4",
      "allowance 0, used 0, held 0, earlier 6",
    ] {
      expect renew("shop", 0) == closing and bill_of("shop") == closing
    }

    for (request, reason) in [
      ("BILL bolt", "missing"),
      ("BILL nobody", "missing"),
      ("BILL", "bad"),
      ("BILL Shop", "bad"),
    ] {
      expect send("operator", request) == "ERR {reason}\n"
    }

    sign_in("client", "shop", secret)
    expect send_last("client", "BILL shop") == "BYE unknown\n"
  })
}

type Event =
  | ordered
  | allowed
  | renewed
  | renewed_unheard
  | renewed_on_full_disk
  | renewed_short_of_memory
  | crashed

// Returns whether it closed the shop's period.
fn cause(event: Event, secret: Str) -> Bool {
  match event {
    :ordered => {
      _ = publish("shop", "o", "x")
      return false
    }
    :allowed => {
      _ = send("operator", "ALLOW shop 1000000")
      return false
    }
    :renewed => _ = renew("shop", 9)
    :renewed_unheard => renew_unheard(9)
    :renewed_on_full_disk => {
      bill = send("operator", "BILL shop")
      fill_disk()
      expect send("operator", "RENEW shop 9") == "ERR unavailable\n"
      expect send("operator", "BILL shop") == bill
      expect_reserve_untouched()
      free_disk()
      return false
    }
    :renewed_short_of_memory => {
      runtime.simulate_memory_shortage(true)
      reply = send("operator", "RENEW shop 9")
      runtime.simulate_memory_shortage(false)
      return reply != "ERR unavailable\n"
    }
    :crashed => {
      crash_and_restart()
      close("shop")
      sign_in("shop", "shop", secret)
      confirm("shop", "SUB o")
      return false
    }
  }

  true
}

test "whatever happens, BILL is what USAGE listed as the latest period closed" (
  events: [Event; 10],
) {
  set_time_limit(120s)
  with_broker(() => {
    secret = add_tenant("shop", 1_000_000, ["shop"])
    confirm("shop", "SUB o")
    var bill = "ERR missing\n"
    for event in events {
      statement = send("operator", "USAGE shop")
      if cause(event, secret) { bill = statement }
      expect send("operator", "BILL shop") == bill
    }
  })
}
