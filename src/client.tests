// A tenant's clients, against the real main.
import server/scenarios
import ./scene { add_tenant, confirm, send, with_broker }

with scenarios

test "a subscription belongs to its connection" {
  with_broker(() => {
    add_tenant("acme", 0, ["ann", "abe"])
    confirm("ann", "SUB orders.*")
    confirm("ann", "SUB orders.*")
    expect send("abe", "UNSUB orders.*") == "ERR missing\n"
    confirm("ann", "UNSUB orders.*")
    expect send("ann", "UNSUB orders.*") == "ERR missing\n"
    expect send("ann", "SUB orders..eu\nSUB\nPING") == "ERR bad\nERR bad\nOK\n"
  })
}
