// A tenant's clients, against the real main.
import server/scenarios { close, wait, write_bytes }
import ./scene { add_tenant, confirm, message, publish, receive, send, send_last, with_broker }

with scenarios

test "a subscription belongs to its connection" {
  with_broker(() => {
    add_tenant("acme", 0, ["ann", "abe"])
    confirm("ann", "SUB orders.*")
    confirm("ann", "SUB orders.*")
    expect send("abe", "UNSUB orders.*") == "ERR missing\n"
    confirm("ann", "UNSUB orders.*")
    expect send("ann", "UNSUB orders.*") == "ERR missing\n"
    expect send("ann", "SUB orders..eu\nSUB\nPING") == "ERR bad\nERR bad\nOK\n"
  })
}

test "tenants use the same topic names without hearing each other" {
  with_broker(() => {
    add_tenant("acme", 100, ["ann", "abe"])
    add_tenant("bolt", 100, ["bo"])
    for line in ["SUB orders.*", "SUB >"] {
      for client in ["abe", "bo"] { confirm(client, line) }
    }

    expect publish("ann", "orders.eu", "one\nPING\n") == "OK 1\n"
    expect publish("bo", "orders.eu", "") == "OK 1\n" + message("bolt", "orders.eu", "")
    expect receive("abe") == message("acme", "orders.eu", "one\nPING\n")
    expect receive("ann") == ""
  })
}

test "no copy is made for a client that has unsubscribed or gone" {
  with_broker(() => {
    add_tenant("acme", 100, ["ann", "abe", "al"])
    for client in ["abe", "al"] { confirm(client, "SUB a") }
    expect publish("ann", "a", "x") == "OK 2\n"
    for client in ["abe", "al"] { expect receive(client) == message("acme", "a", "x") }

    confirm("abe", "UNSUB a")
    close("al")
    wait(1s)
    expect publish("ann", "a", "y") == "OK 0\n"
  })
}

test "a client gets copies while it's partway through a request" {
  with_broker(() => {
    add_tenant("acme", 100, ["ann", "abe"])
    confirm("abe", "SUB a")
    expect write_bytes("abe", "PUB b 4\nab", 1s).bytes().is_empty()
    expect publish("ann", "a", "x") == "OK 1\n"
    expect receive("abe") == message("acme", "a", "x")
    expect send("abe", "cd") == "OK 0\n"
  })
}

test "a payload is never run as commands" {
  with_broker(() => {
    add_tenant("acme", 100, ["ann"])
    expect send("ann", "PUB a.* 4\nPING") == "ERR bad\n"
    expect send_last("ann", "PUB a b 4\nPING") == "BYE unframed\n"
  })
}
