// The broker under a bad disk, crashes and shutdowns.
import tasks
import server/scenarios { close, power_loss, send_sigterm, set_disk_fault, start, wait }
import ./scene {
  add_tenant, confirm, message, publish, receive, sign_in_operator, usage, with_broker,
}

with scenarios

fn usage_after_restart(tenant: Str) -> Text {
  start([])
  sign_in_operator("after restart")
  usage(tenant, operator: "after restart")
}

test "a restart keeps what was used, and frees what was only held" {
  with_broker(() => {
    add_tenant("acme", 9, ["ann", "stalled"])
    confirm("stalled", "SUB a")
    for _ in 0..3 { expect publish("ann", "a", "x".repeat(60_000)) == "OK 1\n" }
    expect usage("acme") == "allowance 9, used 2, held 1, to acme 2"

    power_loss()
    expect usage_after_restart("acme") == "allowance 9, used 2, held 0, to acme 2"
  })
}

test "while the disk is full, copies wait, since they can't be charged" {
  with_broker(() => {
    add_tenant("acme", 9, ["ann", "abe"])
    confirm("abe", "SUB a")
    set_disk_fault(:full)
    expect publish("ann", "a", "x") == "OK 1\n"
    expect receive("abe") == ""
    confirm("abe", "PING")
    expect usage("acme") == "allowance 9, used 0, held 1"

    set_disk_fault(:ok)
    wait(5s)
    expect receive("abe") == message("acme", "a", "x")
    expect usage("acme") == "allowance 9, used 1, held 0, to acme 1"
  })
}

test "a client that leaves while the disk is failing is cleared up afterward" {
  with_broker(() => {
    add_tenant("acme", 9, ["ann", "abe"])
    confirm("abe", "SUB a")
    set_disk_fault(:error)
    expect scene.send_last("operator", "TENANT bolt") == ""  // It may or may not have been saved.
    close("abe")
    wait(3s)

    set_disk_fault(:ok)
    wait(10s)
    expect publish("ann", "a", "x") == "OK 0\n"
  })
}

test "a shutdown sends the copies that it's in the middle of charging for" {
  with_broker(() => {
    add_tenant("acme", 9, ["ann", "abe"])
    confirm("abe", "SUB a")
    set_disk_fault(:slow(1s))
    expect publish("ann", "a", "x") == "OK 1\n"
    send_sigterm()
    expect receive("abe") == message("acme", "a", "x") + "BYE stopping\n"

    set_disk_fault(:ok)
    expect usage_after_restart("acme") == "allowance 9, used 1, held 0, to acme 1"
  })
}
