// Caps and covers, against the real main.
import server/scenarios { main_host, power_loss, start }
import ./scene { add_tenant, confirm, publish, send, with_broker }

with scenarios

// Adds a tenant with a connection of the same name, which doesn't subscribe, and subscribers to
// `o`. Returns their secret.
fn join(tenant: Str, allowance: Int, subscribers: [Str]) -> ignorable Text {
  secret = add_tenant(tenant, allowance, subscribers + [tenant])
  for subscriber in subscribers { confirm(subscriber, "SUB o") }
  secret
}

fn share_with(partner: Str) {
  confirm("shop", "EXPORT {partner} o")
  confirm(partner, "IMPORT shop o o")
}

// Sends a line that has to get OK and this number.
fn set(connection: Str, line: Str, limit: Int) { expect send(connection, line) == "OK {limit}\n" }

fn budgets(connection: Str) -> Text { send(connection, "BUDGETS").lines()[1..].join(", ") }

test "a cap or a cover needs another tenant that exists, and a number that ALLOW would take" {
  with_broker(() => {
    for tenant in ["shop", "bolt"] { join(tenant, 100, []) }
    share_with("bolt")
    for (request, reply) in [
      ("CAP shop 1", "ERR bad"),
      ("COVER shop 1", "ERR bad"),
      ("CAP bolt -1", "ERR bad"),
      ("COVER bolt x", "ERR bad"),
      ("CAP bolt", "ERR bad"),
      ("COVER bolt 1000000000000000001", "ERR bad"),
      ("UNCAP", "ERR bad"),
      ("BUDGETS bolt", "ERR bad"),
      ("CAP nobody 1", "ERR missing"),
      ("COVER nobody 1", "ERR missing"),
      ("UNCAP bolt", "ERR missing"),
      ("COVER bolt 0", "OK 0"),
      ("BUDGETS", "OK 0"),
      ("CAP bolt 1000000000000000000", "OK 1000000000000000000"),
    ] {
      expect send("shop", request) == "{reply}\n"
    }
  })
}

test "a tenant's caps and covers are its own, need no agreement, and let nothing cross" {
  with_broker(() => {
    for tenant in ["shop", "cog", "sho"] { join(tenant, 100, []) }
    join("bolt", 100, ["bo"])
    for line in ["COVER cog 4", "CAP cog 4", "COVER bolt 4", "CAP bolt 4"] { set("shop", line, 4) }
    set("bolt", "COVER shop 9", 9)
    expect publish("shop", "o", "x") == "OK 0\n"

    for line in ["UNCAP shop", "UNCAP cog"] { expect send("bolt", line) == "ERR missing\n" }
    expect budgets("sho") == "" and budgets("bolt") == "cover shop 9 0"
    expect budgets("shop") == "cap bolt 4 0, cap cog 4 0, cover bolt 4 0, cover cog 4 0"

    confirm("shop", "UNCAP cog")
    expect send("shop", "UNCAP cog") == "ERR missing\n"
    set("shop", "COVER bolt 0", 0)
    expect budgets("shop") == "cap bolt 4 0, cover cog 4 0"
  })
}

test "changing caps and covers on a full disk leaves its reserve for withdrawals" {
  with_broker(() => {
    shop = join("shop", 100, [])
    join("bolt", 100, [])
    for line in ["CAP bolt 1000", "COVER bolt 1000"] { set("shop", line, 1_000) }

    main_host().edit_disk(disk => disk.free_bytes = 0)
    expect send("shop", each("CAP bolt 1", "COVER bolt 0", "UNCAP bolt")) == "ERR unavailable\n"

    // The store gives some of its reserve back to the disk whenever it uses it.
    expect main_host().edit_disk(disk => disk.free_bytes) == 0
    power_loss()
    main_host().edit_disk(disk => disk.free_bytes = 1 << 30)
    start([])
    confirm("shop again", "LOGIN shop {shop}")
    expect budgets("shop again") == "cap bolt 1000 0, cover bolt 1000 0"
  })
}
