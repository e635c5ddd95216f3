// Caps and covers, against the real main.
import tasks
import server/scenarios { close, wait }
import ./scene {
  add_tenant, budgets, confirm, crash_and_restart, expect_reserve_untouched, fill_disk, free_disk,
  message, publish, receive, renew, send, set, sign_in, usage, with_broker,
}
import ./shop { gap, join, order, order_at_once, orders, share_with }

with scenarios

test "a cap or a cover needs another tenant that exists, and a number that ALLOW would take" {
  with_broker(() => {
    for tenant in ["shop", "bolt"] { join(tenant, 100, []) }
    share_with("bolt")
    for (request, reply) in [
      ("CAP shop 1", "ERR bad"),
      ("COVER shop 1", "ERR bad"),
      ("CAP bolt -1", "ERR bad"),
      ("COVER bolt x", "ERR bad"),
      ("CAP bolt", "ERR bad"),
      ("COVER bolt 1000000000000000001", "ERR bad"),
      ("UNCAP", "ERR bad"),
      ("BUDGETS bolt", "ERR bad"),
      ("CAP nobody 1", "ERR missing"),
      ("COVER nobody 1", "ERR missing"),
      ("UNCAP bolt", "ERR missing"),
      ("COVER bolt 0", "OK 0"),
      ("BUDGETS", "OK 0"),
      ("CAP bolt 1000000000000000000", "OK 1000000000000000000"),
    ] {
      expect send("shop", request) == "{reply}\n"
    }
  })
}

test "a tenant's caps and covers are its own, need no agreement, and let nothing cross" {
  with_broker(() => {
    for tenant in ["shop", "cog", "sho"] { join(tenant, 100, []) }
    join("bolt", 100, ["bo"])
    for line in ["COVER cog 4", "CAP cog 4", "COVER bolt 4", "CAP bolt 4"] { set("shop", line, 4) }
    set("bolt", "COVER shop 9", 9)
    expect publish("shop", "o", "x") == "OK 0\n"

    for line in ["UNCAP shop", "UNCAP cog"] { expect send("bolt", line) == "ERR missing\n" }
    expect budgets("sho") == "" and budgets("bolt") == "cover shop 9 0"
    expect budgets("shop") == "cap bolt 4 0, cap cog 4 0, cover bolt 4 0, cover cog 4 0"

    confirm("shop", "UNCAP cog")
    expect send("shop", "UNCAP cog") == "ERR missing\n"
    set("shop", "COVER bolt 0", 0)
    expect budgets("shop") == "cap bolt 4 0, cover cog 4 0"
  })
}

test "changing caps and covers on a full disk leaves its reserve for withdrawals" {
  with_broker(() => {
    shop = join("shop", 100, [])
    join("bolt", 100, [])
    for line in ["CAP bolt 1000", "COVER bolt 1000"] { set("shop", line, 1_000) }

    fill_disk()
    expect send("shop", each("CAP bolt 1", "COVER bolt 0", "UNCAP bolt")) == "ERR unavailable\n"
    expect_reserve_untouched()
    crash_and_restart()
    sign_in("shop again", "shop", shop)
    expect budgets("shop again") == "cap bolt 1000 0, cover bolt 1000 0"
  })
}

test "a partner's copies stop at the cap, and each of its clients is told once for each run" {
  with_broker(() => {
    join("shop", 100, ["sam"])
    bolt = join("bolt", 100, ["bo", "bea", "ben"])
    share_with("bolt")
    set("shop", "CAP bolt 7", 7)
    order_at_once([1, 2, 3, 4], copies: [4, 4, 1, 1])
    for client in ["bo", "bea", "ben"] { expect receive(client) == orders([1, 2]) + gap }
    expect usage("shop") == "allowance 100, used 10, held 0, to bolt 6, to shop 4"
    expect budgets("shop") == "cap bolt 7 6"

    for client in ["bea", "ben"] { confirm(client, "UNSUB o") }
    order_at_once([5, 6], copies: [2, 1])
    expect receive("bo") == orders([5]) + gap

    sign_in("new", "bolt", bolt)
    confirm("new", "SUB o")
    order([7])
    expect receive("new") == gap and receive("bo") == ""
  })
}

test "only a copy ends a run of misses, and not a new subscription, export or period" {
  with_broker(() => {
    join("shop", 1_000, [])
    join("bolt", 0, ["bo"])
    share_with("bolt")
    set("shop", "CAP bolt 0", 0)
    order([1], copies: 0)
    expect receive("bo") == gap

    for line in ["UNSUB o", "SUB o"] { confirm("bo", line) }
    for line in ["UNEXPORT bolt o", "EXPORT bolt o"] { confirm("shop", line) }
    _ = renew("shop", 1_000)
    _ = renew("bolt", 0)
    order([2], copies: 0)
    expect receive("bo") == ""

    set("shop", "CAP bolt 1", 1)
    order([3])
    order([4], copies: 0)
    expect receive("bo") == orders([3]) + gap
  })
}

test "past the cap a partner pays, for as long as both its cover and its allowance last" {
  with_broker(() => {
    join("shop", 100, [])
    join("bolt", 5, ["bo", "bea"])
    share_with("bolt")
    set("shop", "CAP bolt 3", 3)
    set("bolt", "COVER shop 100", 100)
    order_at_once([1, 2, 3, 4], copies: [2, 2, 2, 0])
    for client in ["bo", "bea"] { expect receive(client) == orders([1, 2, 3]) + gap }
    expect usage("shop") == "allowance 100, used 2, held 0, to bolt 2"
    expect usage("bolt") == "allowance 5, used 4, held 0, from shop 4"
    expect budgets("bolt") == "cover shop 100 4"

    set("operator", "ALLOW bolt 100", 100)
    order([5], copies: 2)
    set("bolt", "COVER shop 0", 6)
    order([6], copies: 0)
    for client in ["bo", "bea"] { expect receive(client) == orders([5]) + gap }
  })
}

test "a cover doesn't rescue a publish that's over its publisher's allowance" {
  with_broker(() => {
    join("shop", 1, ["sam", "sue"])
    for (partner, subscriber) in [("bolt", "bo"), ("cog", "cy")] {
      join(partner, 100, [subscriber])
      share_with(partner)
      set("shop", "CAP {partner} 0", 0)
    }

    set("bolt", "COVER shop 10", 10)
    expect publish("shop", "o", "1") == "ERR allowance\n"
    for client in ["sam", "sue", "bo", "cy"] { expect receive(client) == "" }
    for tenant in ["shop", "bolt", "cog"] { expect usage(tenant).ends_with("used 0, held 0") }

    for client in ["sam", "sue"] { confirm(client, "UNSUB o") }
    set("operator", "ALLOW shop 0", 0)
    order([2])
    expect receive("bo") == orders([2]) and receive("cy") == gap
    expect usage("bolt") == "allowance 100, used 1, held 0, from shop 1"

    confirm("shop", "UNCAP cog")
    set("cog", "COVER shop 10", 10)
    expect publish("shop", "o", "3") == "ERR allowance\n"
  })
}

test "a waiting copy counts as spent by its payer, until it's dropped" {
  with_broker(() => {
    join("shop", 100, [])
    join("bolt", 100, ["bo", "bea"])
    share_with("bolt")
    set("shop", "CAP bolt 2", 2)
    set("bolt", "COVER shop 2", 2)
    fill_disk()
    order_at_once([1, 2, 3], copies: [2, 2, 0])
    for tenant in ["shop", "bolt"] { expect usage(tenant) == "allowance 100, used 0, held 2" }

    close("bea")
    wait(5s)
    for tenant in ["shop", "bolt"] { expect usage(tenant) == "allowance 100, used 0, held 1" }
    expect budgets("shop") == "cap bolt 2 1" and budgets("bolt") == "cover shop 2 1"
    order_at_once([4, 5], copies: [1, 1])

    free_disk()
    wait(5s)
    expect receive("bo") == orders([1, 2]) + gap + orders([4, 5])
    expect usage("shop") == "allowance 100, used 2, held 0, to bolt 2"
    expect usage("bolt") == "allowance 100, used 2, held 0, from shop 2"
  })
}

test "a cap counts what was paid before it was set, and budgets outlast an export and a crash" {
  with_broker(() => {
    shop = join("shop", 100, [])
    bolt = join("bolt", 100, ["bo"])
    share_with("bolt")
    order_at_once([1, 2, 3, 4, 5], copies: [1, 1, 1, 1, 1])
    set("shop", "CAP bolt 0", 5)
    set("bolt", "COVER shop 3", 3)
    order([6])
    confirm("shop", "UNEXPORT bolt o")
    order([7], copies: 0)
    expect receive("bo") == orders([1, 2, 3, 4, 5, 6])

    crash_and_restart()
    sign_in("shop again", "shop", shop)
    sign_in("bolt again", "bolt", bolt)
    expect budgets("shop again") == "cap bolt 5 5" and budgets("bolt again") == "cover shop 3 1"
  })
}

test "what two tenants pay for each other's messages is kept apart in each direction" {
  with_broker(() => {
    join("shop", 100, ["sam"])
    join("bolt", 100, ["bo"])
    share_with("bolt")
    confirm("bolt", "EXPORT shop p")
    confirm("shop", "IMPORT bolt p o")
    set("shop", "COVER bolt 5", 5)
    set("shop", "CAP bolt 9", 9)
    set("bolt", "CAP shop 1", 1)
    order([1], copies: 2)
    for _ in 0..3 { expect publish("bolt", "p", "x") == "OK 1\n" }

    expect send("shop", "USAGE")
      == "OK 6\nallowance 100\nused 4\nheld 0\nto bolt 1\nto shop 1\nfrom bolt 2\n"
    expect send("shop", "BUDGETS") == "OK 2\ncap bolt 9 1\ncover bolt 5 2\n"
    expect usage("bolt") == "allowance 100, used 1, held 0, to shop 1"
    expect budgets("bolt") == "cap shop 1 1"
  })
}

test "publishers that race with a lowered cap and cover cost nobody more than was confirmed" {
  with_broker(() => {
    add_tenant("shop", 100, ["shop", "sam", "sue"])
    join("bolt", 100, ["bo"])
    share_with("bolt")
    set("shop", "CAP bolt 2", 2)
    set("bolt", "COVER shop 2", 2)

    (_, cap_reply, cover_reply) = simulate(
      only: [],
      () => tasks.all(
        () => tasks.map(["sam", "sue"], client => for _ in 0..3 { _ = publish(client, "o", "1") }),
        () => send("shop", "CAP bolt 1"),
        () => send("bolt", "COVER shop 1"),
      ),
    )

    expect [cap_reply, cover_reply].all(reply => reply is "OK 1\n" | "OK 2\n")
    (cap, cover) =
      (if cap_reply == "OK 1\n" { 1 } else { 2 }, if cover_reply == "OK 1\n" { 1 } else { 2 })
    expect receive("bo") == orders([1]).repeat(cap + cover) + gap
    expect usage("shop") == "allowance 100, used {cap}, held 0, to bolt {cap}"
    expect usage("bolt") == "allowance 100, used {cover}, held 0, from shop {cover}"
  })
}

test "a partner's own publish and a copy that it covers can't both have the last of its allowance" {
  with_broker(() => {
    join("shop", 100, [])
    join("bolt", 1, ["bo"])
    share_with("bolt")
    set("shop", "CAP bolt 0", 0)
    set("bolt", "COVER shop 9", 9)

    replies =
      simulate(only: [], () => tasks.map(["shop", "bolt"], client => publish(client, "o", "1")))
    if replies[0] == "OK 1\n" {
      expect replies[1] == "ERR allowance\n" and receive("bo") == orders([1])
      expect usage("bolt") == "allowance 1, used 1, held 0, from shop 1"
    } else {
      expect replies == ["OK 0\n", "OK 1\n"] and receive("bo") == message("bolt", "o", "1") + gap
      expect usage("bolt") == "allowance 1, used 1, held 0, to bolt 1"
    }
  })
}

test "whatever fails, no copy goes out free, and none is charged past a cap or a cover" {
  with_broker(() => {
    join("shop", 100, [])
    join("bolt", 100, ["bo"])
    share_with("bolt")
    set("shop", "CAP bolt 1", 1)
    set("bolt", "COVER shop 1", 1)

    var received = simulate(() => {
      var text = ""
      for _ in 0..3 {
        _ = publish("shop", "o", "1")
        text += receive("bo")
      }

      text
    })

    wait(10s)
    received += receive("bo")
    crash_and_restart()
    charged = [("shop", "to bolt"), ("bolt", "from shop")].count(((tenant, line)) => {
      statement = usage(tenant)
      is_charged = statement == "allowance 100, used 1, held 0, {line} 1"
      expect is_charged or statement == "allowance 100, used 0, held 0"
      is_charged
    })

    expect received.count(orders([1])) <= charged
  })
}
