// Signing in, and being signed out.
import codec
import server/scenarios { checkpoint, count_writes_containing, wait, write_bytes }
import ./scene {
  add_tenant, confirm, crash_and_restart, issue_key, receive, receive_last, send, send_last,
  sign_in, with_broker,
}

with scenarios

test "a key opens its own tenant, and nothing else" {
  with_broker(() => {
    secret = add_tenant("acme", 0, ["ann"])
    add_tenant("bolt", 0, [])
    confirm("ann", "PING")
    for line in [
      "LOGIN bolt {secret}",
      "LOGIN nobody {secret}",
      "LOGIN ACME {secret}",
      "LOGIN acme {secret}0",
      "LOGIN acme {scene.operator_token}",
      "LOGIN acme",
      "OPERATOR {secret}",
      "PING",
    ] {
      expect send_last(line, line) == "BYE denied\n"
    }
  })
}

test "a client can't use the operator's commands" {
  with_broker(() => {
    add_tenant("acme", 0, ["ann"])
    expect send_last("ann", each("ALLOW acme 9", "KEY acme more", "TENANTS")) == "BYE unknown\n"
  })
}

test "a key that's revoked or replaced signs its clients out at once, and for good" {
  with_broker(() => {
    secret = add_tenant("acme", 0, ["ann"])
    spare = issue_key("acme", "spare")
    sign_in("abe", "acme", spare)
    expect send("operator", "KEYS acme") == "OK 2\nmain\nspare\n"

    expect send("operator", each("REVOKE acme main", "KEY acme main")).starts_with("OK")
    expect receive_last("ann") == "BYE revoked\n"
    confirm("abe", "PING")

    crash_and_restart()
    expect send_last("old", "LOGIN acme {secret}") == "BYE denied\n"
    sign_in("new", "acme", spare)
  })
}

test "a client that stalls until its key is revoked gets no more copies, and no more answers" {
  with_broker(() => {
    add_tenant("acme", 9, ["ann", "stalled"])
    confirm("stalled", "SUB a")
    payload = "x".repeat(65_536)

    // Its request arrives while a copy is being charged, and that copy then fills the network.
    scenarios.set_disk_fault(:slow(1s))
    expect scene.publish("ann", "a", payload) == "OK 1\n"
    expect scenarios.write_bytes("stalled", "USAGE\n", 100ms).bytes().is_empty()
    scenarios.set_disk_fault(:ok)
    expect scene.publish("ann", "a", "second") == "OK 1\n"

    confirm("operator", "REVOKE acme main")
    expect receive_last("stalled") == scene.message("acme", "a", payload) + "BYE revoked\n"
    expect scene.usage("acme") == "allowance 9, used 1, held 0, to acme 1"
  })
}

test "a revoked client can't go on holding its tenant's allowance by refusing to read" {
  with_broker(() => {
    add_tenant("acme", 4, ["thief"])
    sign_in("ann", "acme", issue_key("acme", "spare"))
    confirm("thief", "SUB a")
    for _ in 0..4 {
      expect scene.publish("ann", "a", "x".repeat(60_000)) == "OK 1\n"
    }

    confirm("operator", "REVOKE acme main")
    wait(3s)
    expect scene.publish("ann", "a", "x") == "OK 0\n"
    expect scene.usage("acme") == "allowance 4, used 2, held 0, to acme 2"
  })
}

// What a client can keep the broker waiting for.
type Holdup = next_request | rest_of_request | reading_copies | reading_replies

fn hold_up(connection: Str, holdup: Holdup) {
  match holdup {
    :next_request => {}
    :rest_of_request => expect send_part(connection, "PUB a 99\n") == ""
    :reading_copies => for _ in 0..3 {
      expect scene.publish("ann", "a", "x".repeat(60_000)) == "OK 1\n"
    }
    :reading_replies => {
      // The first reply waits for the disk, so the client has stopped reading before any comes.
      scenarios.set_disk_fault(:slow(1s))
      requests = "EXPORT acme {"x".repeat(256)}\n" + "AGREEMENTS\n".repeat(1_000)
      expect write_bytes(connection, requests, 100ms).bytes().is_empty()
      scenarios.set_disk_fault(:ok)
      wait(3s)
    }
  }
}

test "whatever a client is doing, nothing is left of it soon after its key ends" {
  with_broker(() => {
    add_tenant("acme", 9, ["ann"])
    add_tenant("bolt", 0, ["thief"])
    confirm("ann", "EXPORT bolt a")
    confirm("thief", "IMPORT acme a a")
    confirm("thief", "SUB a")
    hold_up("thief", each(Holdup.all))

    expect send("operator", each("REVOKE bolt main", "KEY bolt main")).starts_with("OK")
    wait(2.5s)
    expect scene.usage("acme").contains("held 0")
    expect scene.publish("ann", "a", "x") == "OK 0\n"
    _ = receive_last("thief")
  })
}

test "a change that's queued behind its key's revocation isn't made" {
  with_broker(() => {
    add_tenant("acme", 0, ["ann"])
    add_tenant("bolt", 0, [])
    sign_in("abe", "acme", issue_key("acme", "spare"))
    confirm("abe", "EXPORT bolt kept")
    request = each("EXPORT bolt a", "UNEXPORT bolt kept")

    // Both requests arrive while the disk is busy, so the key is still good when Ann's is read.
    scenarios.set_disk_fault(:slow(1s))
    expect write_bytes("abe", "IMPORT bolt a a\n", 100ms).bytes().is_empty()
    expect write_bytes("operator", "REVOKE acme main\n", 100ms).bytes().is_empty()
    expect write_bytes("ann", "{request}\n", 100ms).bytes().is_empty()
    scenarios.set_disk_fault(:ok)
    wait(3s)

    for connection in ["abe", "operator"] { expect receive(connection) == "OK\n" }
    expect receive_last("ann") == "BYE revoked\n"
    expect send("abe", "AGREEMENTS") == "OK 2\nEXPORT bolt kept\nIMPORT bolt a a\n"
  })
}

test "the operator is told of a tenant or a key that doesn't exist" {
  with_broker(() => {
    add_tenant("acme", 0, [])
    for line in ["KEY bolt main", "KEYS bolt", "REVOKE acme other"] {
      expect send("operator", line) == "ERR missing\n"
    }
  })
}

test "each key's secret is 128 bits of its own" {
  with_broker(() => {
    add_tenant("acme", 0, [])
    secrets = List.filled_by(20, _ => issue_key("acme", "main"))
    expect secrets.all(secret => codec.from_hex(secret)?.size == 16)
    expect Set.of(secrets).size == 20
  })
}

test "a secret is neither saved nor logged" {
  with_broker(() => {
    since = checkpoint()
    secret = add_tenant("acme", 0, ["ann"])
    expect count_writes_containing("acme") > 0
    expect count_writes_containing(secret) == 0
    expect not since.was_logged(secret)
  })
}

test "a connection has ten seconds to sign in, and may then be silent" {
  with_broker(() => {
    add_tenant("acme", 0, ["ann"])
    expect receive("stranger") == ""
    wait(10s)
    expect receive("stranger") == "BYE idle\n"
    wait(1h)
    confirm("ann", "PING")
  })
}

test "an operator may be silent for ten minutes, and no longer" {
  with_broker(() => {
    wait(595s)
    expect send("operator", "TENANTS") == "OK 0\n"
    wait(595s)
    expect receive("operator") == ""
    wait(5s)
    expect receive_last("operator") == "BYE idle\n"
  })
}

// Sends part of a request, and returns what comes back in the next second.
fn send_part(connection: Str, part: Str) -> Text {
  write_bytes(connection, part, 1s).bytes().utf8_lossy()
}

test "a request has thirty seconds to arrive, even if it keeps trickling in" {
  with_broker(() => {
    add_tenant("acme", 0, ["ann"])
    (connection, beginning) = each(("ann", "SUB "), ("ann", "PUB a 99\n"), ("operator", "TENANT "))
    trickle = each("", "x")
    expect send_part(connection, beginning) == ""
    for _ in 0..28 { expect send_part(connection, trickle) == "" }
    wait(2s)
    expect receive_last(connection) == "BYE idle\n"
  })
}

test "each request has thirty seconds of its own" {
  with_broker(() => {
    add_tenant("acme", 0, ["ann"])
    expect send_part("ann", "PUB a 1\n") == ""
    for _ in 0..3 {
      wait(25s)
      expect send_part("ann", "x\nPUB a 1\n") == "OK 0\n"
    }
  })
}

test "the copies that a client is sent don't give it longer to finish a request" {
  with_broker(() => {
    add_tenant("acme", 9, ["ann", "abe"])
    confirm("abe", "SUB a")
    expect send_part("abe", "PUB a 99\n") == ""
    wait(25s)
    expect scene.publish("ann", "a", "x") == "OK 1\n"
    expect receive("abe") == scene.message("acme", "a", "x")
    wait(5s)
    expect receive_last("abe") == "BYE idle\n"
  })
}

test "a client that reads nothing for a minute is dropped, which frees its publisher's allowance" {
  with_broker(() => {
    add_tenant("acme", 4, ["ann", "abe"])
    add_tenant("bolt", 0, ["stalled"])
    confirm("ann", "EXPORT bolt a")
    confirm("stalled", "IMPORT acme a a")
    confirm("stalled", "SUB a")
    confirm("abe", "SUB own")

    // The network takes the first copy and part of the second.
    for _ in 0..4 {
      expect scene.publish("ann", "a", "x".repeat(60_000)) == "OK 1\n"
    }

    wait(57s)
    expect scene.usage("acme") == "allowance 4, used 2, held 2, to bolt 2"
    expect scene.publish("ann", "own", "x") == "ERR allowance\n"

    wait(5s)
    expect scene.usage("acme") == "allowance 4, used 2, held 0, to bolt 2"
    expect scene.publish("ann", "a", "x") == "OK 0\n"
    expect scene.publish("ann", "own", "x") == "OK 1\n"
  })
}

test "a line that's too long ends the connection, whoever sends it" {
  with_broker(() => {
    add_tenant("acme", 0, ["ann"])
    expect send_last(each("stranger", "operator", "ann"), "x".repeat(1_025)) == "BYE too_long\n"
  })
}

test "a line's words may be spaced in any way, but a command is in capitals and a number is digits" {
  with_broker(() => {
    add_tenant("shop", 1_000, ["sam", "sue"])
    expect send("operator", "  ALLOW\t shop \t 007  \r") == "OK 7\n"
    for number in ["+7", "7.0"] {
      expect send("operator", "ALLOW shop {number}") == "ERR bad\n"
    }

    confirm("sam", "  SUB\t a  \r")

    expect send_last("sam", "ping") == "BYE unknown\n"
    for connection in ["sue", "operator"] { expect send_last(connection, "") == "BYE unknown\n" }
  })
}
