// A tenant's clients, against the real main.
import tasks
import server/scenarios { close, wait, write_bytes }
import ./scene {
  add_tenant, confirm, message, publication, publish, receive, receive_last, send, send_last, usage,
  with_broker,
}
import ./shop { join, share_with }

with scenarios

test "a subscription belongs to its connection" {
  with_broker(() => {
    add_tenant("acme", 0, ["ann", "abe"])
    confirm("ann", "SUB orders.*")
    confirm("ann", "SUB orders.*")
    expect send("abe", "UNSUB orders.*") == "ERR missing\n"
    confirm("ann", "UNSUB orders.*")
    expect send("ann", "UNSUB orders.*") == "ERR missing\n"
    expect send("ann", "SUB orders..eu\nSUB\nPING") == "ERR bad\nERR bad\nOK\n"
  })
}

test "tenants use the same topic names without hearing each other" {
  with_broker(() => {
    add_tenant("acme", 100, ["ann", "abe"])
    add_tenant("bolt", 100, ["bo"])
    for line in ["SUB orders.*", "SUB >"] {
      for client in ["abe", "bo"] { confirm(client, line) }
    }

    expect publish("ann", "orders.eu", "one\nPING\n") == "OK 1\n"
    expect publish("bo", "orders.eu", "") == "OK 1\n" + message("bolt", "orders.eu", "")
    expect receive("abe") == message("acme", "orders.eu", "one\nPING\n")
    expect receive("ann") == ""
  })
}

test "no copy is made for a client that has unsubscribed or gone" {
  with_broker(() => {
    add_tenant("acme", 100, ["ann", "abe", "al"])
    for client in ["abe", "al"] { confirm(client, "SUB a") }
    expect publish("ann", "a", "x") == "OK 2\n"
    for client in ["abe", "al"] { expect receive(client) == message("acme", "a", "x") }

    confirm("abe", "UNSUB a")
    close("al")
    wait(1s)
    expect publish("ann", "a", "y") == "OK 0\n"
  })
}

test "a client gets copies while it's partway through a request" {
  with_broker(() => {
    add_tenant("acme", 100, ["ann", "abe"])
    confirm("abe", "SUB a")
    expect write_bytes("abe", "PUB b 4\nab", 1s).bytes().is_empty()
    expect publish("ann", "a", "x") == "OK 1\n"
    expect receive("abe") == message("acme", "a", "x")
    expect send("abe", "cd") == "OK 0\n"
  })
}

test "a payload is never run as commands" {
  with_broker(() => {
    add_tenant("acme", 100, ["ann"])
    expect send("ann", "PUB a.* 4\nPING") == "ERR bad\n"
    expect send_last("ann", "PUB a b 4\nPING") == "BYE unframed\n"
  })
}

test "a publish that doesn't fit the allowance is refused whole, and one that just fits isn't" {
  with_broker(() => {
    add_tenant("acme", 3, ["ann", "abe", "al"])
    for client in ["abe", "al"] { confirm(client, "SUB both") }
    confirm("abe", "SUB one")

    expect publish("ann", "both", "1") == "OK 2\n"
    expect publish("ann", "both", "2") == "ERR allowance\n"
    expect publish("ann", "one", "3") == "OK 1\n"
    expect publish("ann", "one", "4") == "ERR allowance\n"
    expect publish("ann", "nobody", "5") == "OK 0\n"
    expect receive("abe") == message("acme", "both", "1") + message("acme", "one", "3")
    expect receive("al") == message("acme", "both", "1")
    expect send("al", "USAGE") == "OK 4\nallowance 3\nused 3\nheld 0\nto acme 3\n"

    expect send("operator", "ALLOW acme 9") == "OK 9\n"
    expect publish("ann", "both", "6") == "OK 2\n"
    expect send("operator", "ALLOW acme 0") == "OK 5\n"
    expect publish("ann", "one", "7") == "ERR allowance\n"
    expect usage("acme") == "allowance 5, used 5, held 0, to acme 5"
  })
}

test "publishers that race for the last of an allowance don't overspend it" {
  with_broker(() => {
    publishers = ["ann", "amy", "ava"]
    add_tenant("acme", 5, ["ann", "amy", "ava", "abe", "al"])
    for client in ["abe", "al"] { confirm(client, "SUB a") }

    replies = simulate(only: [], () => tasks.map(publishers, client => publish(client, "a", "x")))
    expect replies.sorted() == ["ERR allowance\n", "OK 2\n", "OK 2\n"]
    for client in ["abe", "al"] {
      expect receive(client) == message("acme", "a", "x").repeat(2)
    }

    expect usage("acme") == "allowance 5, used 4, held 0, to acme 4"
  })
}

test "copies that wait for a client hold allowance, and cost nothing if it never gets them" {
  with_broker(() => {
    add_tenant("acme", 4, ["ann", "stalled"])
    confirm("stalled", "SUB a")

    // The network takes the first copy and part of the second.
    for _ in 0..4 { expect publish("ann", "a", "x".repeat(60_000)) == "OK 1\n" }
    expect publish("ann", "a", "x") == "ERR allowance\n"
    expect usage("acme") == "allowance 4, used 2, held 2, to acme 2"
    expect send("operator", "ALLOW acme 0") == "OK 4\n"

    close("stalled")
    wait(1s)
    expect usage("acme") == "allowance 4, used 2, held 0, to acme 2"
  })
}

test "a client that falls too far behind gets all that was made for it, and is then told" {
  with_broker(() => {
    add_tenant("acme", 1_000, ["ann", "stalled"])
    confirm("stalled", "SUB a")
    payload = "x".repeat(65_536)
    var copies = 0
    while publish("ann", "a", payload) == "OK 1\n" { copies += 1 }
    expect copies == 512  // One is being written. The rest weigh 65,793 each, and 510 would fit.
    expect publish("ann", "a", "x") == "OK 0\n"

    expect receive_last("stalled") == message("acme", "a", payload).repeat(512) + "BYE slow\n"
    expect usage("acme") == "allowance 1000, used 512, held 0, to acme 512"
  })
}

test "an import brings an export's messages in under new names, and their publisher pays" {
  with_broker(() => {
    add_tenant("acme", 3, ["ann", "abe"])
    add_tenant("bolt", 0, ["bo", "bea"])
    confirm("abe", "SUB orders.*.new")
    confirm("bo", "SUB acme.new.*")
    confirm("bea", "SUB orders.>")
    confirm("bo", "IMPORT acme orders.*.* acme.$2.$1")
    expect publish("ann", "orders.eu.new", "1") == "OK 1\n"

    confirm("ann", "EXPORT bolt orders.*.*")
    expect publish("ann", "orders.eu.new", "2") == "OK 2\n"
    expect publish("ann", "orders.eu.paid", "3") == "OK 0\n"
    expect receive("bo") == message("acme", "acme.new.eu", "2")
    expect receive("bea") == ""
    expect usage("acme") == "allowance 3, used 3, held 0, to acme 2, to bolt 1"
    expect usage("bolt") == "allowance 0, used 0, held 0"

    expect send("operator", "ALLOW acme 4") == "OK 4\n"
    expect publish("ann", "orders.eu.new", "4") == "ERR allowance\n"
    expect receive("bo") == ""
  })
}

test "either side can end an agreement, but only its own half" {
  with_broker(() => {
    add_tenant("acme", 9, ["ann"])
    add_tenant("bolt", 9, ["bo"])
    confirm("ann", "EXPORT bolt a.*")
    confirm("bo", "IMPORT acme a.* b.$1")
    confirm("bo", "SUB >")
    expect send("ann", "AGREEMENTS") == "OK 1\nEXPORT bolt a.*\n"
    expect send("bo", "AGREEMENTS") == "OK 1\nIMPORT acme a.* b.$1\n"
    for (client, line, reply) in [
      ("bo", "UNEXPORT acme a.*", "missing"),
      ("bo", "UNEXPORT bolt a.*", "missing"),
      ("ann", "UNIMPORT bolt a.* b.$1", "missing"),
      ("ann", "EXPORT nobody a", "missing"),
      ("ann", "IMPORT nobody a b", "missing"),
      ("ann", "EXPORT acme a", "bad"),
      ("ann", "IMPORT acme a b", "bad"),
      ("ann", "IMPORT bolt a $1", "bad"),
    ] {
      expect send(client, line) == "ERR {reply}\n"
    }

    (client, line) = each(("ann", "UNEXPORT bolt a.*"), ("bo", "UNIMPORT acme a.* b.$1"))
    confirm(client, line)
    expect send(client, "AGREEMENTS") == "OK 0\n"
    expect publish("ann", "a.b", "x") == "OK 0\n"
  })
}

test "an import can give a message a longer name than a client may write" {
  with_broker(() => {
    add_tenant("shop", 1_000, ["shop"])
    add_tenant("bolt", 0, ["bo"])
    (prefix, topic) = ("b.".repeat(15), "a.".repeat(15) + "a")
    confirm("shop", "EXPORT bolt >")
    for line in ["IMPORT shop > {prefix}>", "SUB b.>"] { confirm("bo", line) }

    expect publish("shop", topic, "hello") == "OK 1\n"
    expect receive("bo") == message("shop", prefix + topic, "hello")
    expect send("bo", "SUB {prefix}{topic}") == "ERR bad\n"
    expect publish("bo", prefix + topic, "hello") == "ERR bad\n"
  })
}

test "copies that were made before an agreement ended still arrive, and are paid for" {
  with_broker(() => {
    join("shop", 1_000, [])
    join("bolt", 0, ["stalled"])
    share_with("bolt")
    payloads = List.filled_by(100, n => n.zero_pad(60_000))
    for payload in payloads { expect publish("shop", "o", payload) == "OK 1\n" }
    expect usage("shop") == "allowance 1000, used 2, held 98, to bolt 2"

    (client, line) = each(("shop", "UNEXPORT bolt o"), ("bolt", "UNIMPORT shop o o"))
    confirm(client, line)
    expect publish("shop", "o", "late") == "OK 0\n"
    expect receive("stalled") == payloads.map(payload => message("shop", "o", payload)).join("")
    expect usage("shop") == "allowance 1000, used 100, held 0, to bolt 100"
  })
}

test "a publish that races with the end of an export is delivered and charged, or neither" {
  with_broker(() => {
    add_tenant("acme", 9, ["ann", "abe"])
    add_tenant("bolt", 9, ["bo"])
    confirm("abe", "EXPORT bolt a")
    confirm("bo", "IMPORT acme a b")
    confirm("bo", "SUB b")

    (reply, _) = simulate(
      only: [],
      () => tasks.all(
        () => publish("ann", "a", "racing"),
        () => {
          confirm("abe", "UNEXPORT bolt a")
          expect publish("abe", "a", "late") == "OK 0\n"
        },
      ),
    )
    expect (reply, receive("bo"), usage("acme")) is (
      "OK 1\n",
      "MSG acme b 6\nracing\n",
      "allowance 9, used 1, held 0, to bolt 1",
    ) | ("OK 0\n", "", "allowance 9, used 0, held 0")
  })
}

test "requests that arrive together are answered in order, each on its own merits" {
  with_broker(() => {
    add_tenant("acme", 251, ["ann", "abe", "al"])
    for client in ["abe", "al"] { confirm(client, "SUB both") }
    confirm("abe", "SUB one")

    var script = List.filled_by(250, n => (publication("one", "{n}"), "OK 1"))
    script.append([
      (publication("both", "x"), "ERR allowance"),
      (publication("*", "x"), "ERR bad"),
      ("PING", "OK"),
      (publication("one", "250"), "OK 1"),
      (publication("one", "x"), "ERR allowance"),
    ])
    expect send("ann", script.map(step => step.0).join("\n")).lines()
      == script.map(step => step.1[..])
    expect receive("abe") == List.filled_by(251, n => message("acme", "one", "{n}")).join("")
    expect receive("al") == ""
  })
}

// Acme and Bolt share all they can, and Acme spends its allowance. Neither agrees to what the
// outsider asks for, though each has terms with it.
fn do_private_business(outsider: Str) {
  for (client, line) in [
    ("ann", "EXPORT bolt >"),
    ("ann", "EXPORT {outsider} unwanted"),
    ("ann", "IMPORT {outsider} unoffered a"),
    ("ann", "SUB a"),
    ("bo", "EXPORT acme >"),
    ("bo", "IMPORT acme > >"),
    ("bo", "IMPORT {outsider} > >"),
    ("bo", "SUB >"),
  ] {
    confirm(client, line)
  }

  expect publish("ann", "a", "secret") == "OK 2\n" + message("acme", "a", "secret")
  expect publish("ann", "a", "secret") == "ERR allowance\n"
}

test "what a tenant is told doesn't depend on what others do in private" {
  with_broker(() => {
    add_tenant("acme", 2, ["ann"])
    add_tenant("bolt", 2, ["bo"])
    add_tenant("acm", 1, ["eve"])  // Its name begins Acme's, so their rows are side by side.
    for line in ["SUB >", "EXPORT acme a", "IMPORT acme a a", "IMPORT bolt > >"] {
      confirm("eve", line)
    }

    if each(false, true) { do_private_business("acm") }

    expect receive("eve") == ""
    for (request, reply) in [
      ("AGREEMENTS", "OK 3\nEXPORT acme a\nIMPORT acme a a\nIMPORT bolt > >"),
      ("USAGE", "OK 3\nallowance 1\nused 0\nheld 0"),
      ("UNEXPORT bolt >", "ERR missing"),
      ("UNEXPORT acme unoffered", "ERR missing"),
      ("UNIMPORT acme > >", "ERR missing"),
      ("UNSUB a", "ERR missing"),
      ("IMPORT acme unwanted b", "OK"),
      ("EXPORT acme unoffered", "OK"),
      (publication("a", "x"), "OK 1\nMSG acm a 1\nx"),
      (publication("a", "x"), "ERR allowance"),
      ("USAGE", "OK 4\nallowance 1\nused 1\nheld 0\nto acm 1"),
    ] {
      expect send("eve", request) == "{reply}\n"
    }
  })
}
