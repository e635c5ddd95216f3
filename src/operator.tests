import server/scenarios { power_loss, set_disk_fault, start }
import ./scene { send, send_last, sign_in_operator, with_broker }

with scenarios

test "the operator adds tenants and sets their allowances" {
  with_broker(() => {
    for (request, reply) in [
      ("TENANT bolt", "OK"),
      ("TENANT acme", "OK"),
      ("TENANT acme", "ERR exists"),
      ("TENANT Acme", "ERR bad"),
      ("TENANT", "ERR bad"),
      ("TENANTS", "OK 2\nacme\nbolt"),
      ("ALLOW acme 1000000000000000000", "OK 1000000000000000000"),
      ("ALLOW acme 1000000000000000001", "ERR bad"),
      ("ALLOW acme -1", "ERR bad"),
      ("ALLOW nobody 5", "ERR missing"),
      ("USAGE nobody", "ERR missing"),
    ] {
      expect send("operator", request) == "{reply}\n"
    }
  })
}

test "nothing is run after a failed sign-in, or a line that isn't a command" {
  with_broker(() => {
    expect send_last("guesser", "OPERATOR guess\nTENANT acme") == "BYE denied\n"
    expect send_last("stranger", "TENANT acme\nTENANT acme") == "BYE denied\n"
    expect send_last("operator", "HELLO\nTENANT acme") == "BYE unknown\n"
    sign_in_operator("again")
    expect send("again", "TENANTS") == "OK 0\n"
  })
}

test "a tenant that was confirmed survives a power failure, and one that wasn't saved is refused" {
  with_broker(() => {
    expect send("operator", "TENANT acme") == "OK\n"
    set_disk_fault(:full)
    expect send("operator", "TENANT bolt") == "ERR unavailable\n"
    set_disk_fault(:ok)

    power_loss()
    start([])
    sign_in_operator("again")
    expect send("again", "TENANTS") == "OK 1\nacme\n"
  })
}
