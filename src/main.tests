// The broker under a bad disk, crashes and shutdowns.
import net
import runtime
import tasks
import server/scenarios { close, main_host, send_sigterm, set_disk_fault, start, wait }
import ./scene {
  add_tenant, confirm, crash_and_restart, expect_reserve_untouched, fill_disk, free_disk, listed,
  message, publish, receive, receive_last, send, sign_in, sign_in_operator, usage, with_broker,
}

with scenarios

test "a restart keeps what was used, and frees what was only held" {
  with_broker(() => {
    add_tenant("acme", 9, ["ann", "stalled"])
    confirm("stalled", "SUB a")
    for _ in 0..3 { expect publish("ann", "a", "x".repeat(60_000)) == "OK 1\n" }
    expect usage("acme") == "allowance 9, used 2, held 1, to acme 2"

    crash_and_restart()
    expect usage("acme") == "allowance 9, used 2, held 0, to acme 2"
  })
}

test "while the disk takes no writes, copies wait, since they can't be charged" {
  with_broker(() => {
    add_tenant("acme", 9, ["ann", "abe"])
    confirm("abe", "SUB a")
    set_disk_fault(:full)
    expect publish("ann", "a", "x") == "OK 1\n"
    expect receive("abe") == ""
    confirm("abe", "PING")
    expect usage("acme") == "allowance 9, used 0, held 1"

    set_disk_fault(:ok)
    wait(5s)
    expect receive("abe") == message("acme", "a", "x")
    expect usage("acme") == "allowance 9, used 1, held 0, to acme 1"
  })
}

// Fills the disk, and sees that the broker has run into that.
fn use_up_disk_space() {
  fill_disk()
  expect send("operator", "TENANT more") == "ERR unavailable\n"
}

test "with no disk space left, what's been granted can still be withdrawn, and for good" {
  with_broker(() => {
    acme = add_tenant("acme", 9, ["ann"])
    add_tenant("bolt", 0, ["bo"])
    for line in ["EXPORT bolt a", "EXPORT bolt b", "IMPORT bolt a a", "IMPORT bolt b b"] {
      confirm("ann", line)
    }

    use_up_disk_space()
    expect send("ann", "EXPORT bolt c") == "ERR unavailable\n"
    confirm("ann", "UNEXPORT bolt a")
    sign_in("abe", "acme", acme)
    confirm("abe", "UNIMPORT bolt a a")
    confirm("operator", "REVOKE bolt main")
    expect receive_last("bo") == "BYE revoked\n"

    crash_and_restart()
    expect send("operator", "KEYS bolt") == "OK 0\n"
    sign_in("ann again", "acme", acme)
    expect send("ann again", "AGREEMENTS") == "OK 2\nEXPORT bolt b\nIMPORT bolt b b\n"
  })
}

test "with no disk space left, the operator can still stop a tenant's spending, and for good" {
  with_broker(() => {
    add_tenant("acme", 9, ["ann", "abe"])
    confirm("abe", "SUB a")
    use_up_disk_space()
    expect send("operator", "ALLOW acme 0") == "OK 0\n"
    expect publish("ann", "a", "x") == "ERR allowance\n"

    crash_and_restart()
    expect usage("acme") == "allowance 0, used 0, held 0"
  })
}

test "with no disk space left, copies wait, and what's been granted can still be withdrawn" {
  set_time_limit(120s)
  with_broker(() => {
    acme = add_tenant("acme", 20_000, ["ann"])
    add_tenant("bolt", 0, [])
    confirm("ann", "EXPORT bolt b")
    confirm("ann", "SUB a")

    fill_disk()
    payloads = List.filled_by(12_000, n => "{n % 10}")
    for n, payload in payloads {
      expect publish("ann", "a", payload) == "OK 1\n"
      if n % 1_000 == 0 { _ = usage("acme") }  // The operator mustn't be silent for too long.
    }

    expect usage("acme") == "allowance 20000, used 0, held 12000"
    confirm("ann", "UNEXPORT bolt b")
    confirm("operator", "REVOKE bolt main")
    expect send("operator", "ALLOW acme 0") == "OK 12000\n"

    free_disk()
    wait(5s)
    expect receive("ann") == payloads.map(payload => message("acme", "a", payload)).join("")
    expect usage("acme") == "allowance 12000, used 12000, held 0, to acme 12000"

    crash_and_restart()
    expect usage("acme") == "allowance 12000, used 12000, held 0, to acme 12000"
    expect send("operator", "KEYS bolt") == "OK 0\n"
    sign_in("ann again", "acme", acme)
    expect send("ann again", "AGREEMENTS") == "OK 0\n"
  })
}

test "copies go out just when the disk has room, and no traffic touches its reserve" {
  with_broker(() => {
    acme = add_tenant("acme", 9, ["ann", "abe", "al"])
    add_tenant("bolt", 0, ["bo"])
    confirm("ann", "EXPORT bolt a")
    confirm("bo", "IMPORT acme a a")
    for client in ["abe", "al", "bo"] { confirm(client, "SUB a") }
    copy_of_a = message("acme", "a", "x")
    if each(false, true) {
      expect publish("ann", "a", "x") == "OK 3\n"
      for client in ["abe", "al", "bo"] { expect receive(client) == copy_of_a }
    }

    // Copies are made while they can't be charged, and then the shortages begin.
    set_disk_fault(:full)
    expect publish("ann", "a", "x") == "OK 3\n"
    free_bytes = each(0, 100_000, 1 << 30)
    main_host().edit_disk(disk => disk.free_bytes = free_bytes)
    set_disk_fault(:ok)
    runtime.simulate_memory_shortage(each(false, true))
    close("al")
    wait(5s)
    runtime.simulate_memory_shortage(false)  // This shortage is too deep for a sign-in.
    sign_in("amy", "acme", acme)
    for client in ["abe", "bo"] {
      expect receive(client) == if free_bytes == 0 { "" } else { copy_of_a }
    }

    if free_bytes == 0 { expect_reserve_untouched() }
  })
}

test "clients that keep trying a full disk get nobody's request refused" {
  with_broker(() => {
    listeners = List.filled_by(10, n => "listener {n}")
    add_tenant("acme", 1_000, listeners.map(name => name[..]) + ["ann"])
    add_tenant("bolt", 0, [])
    for listener in listeners { confirm(listener, "SUB a") }
    for n in 0..20 { _ = scene.issue_key("bolt", "key{n}") }

    fill_disk()
    set_disk_fault(:slow(each(1ms, 30ms, 300ms)))
    _ = tasks.all(
      () => for _ in 0..20 { expect publish("ann", "a", "x") == "OK 10\n" },
      () => for n in 0..20 { confirm("operator", "REVOKE bolt key{n}") },
      () => tasks.map(listeners, listener => for _ in 0..20 { confirm(listener, "PING") }),
    )
    expect usage("acme") == "allowance 1000, used 0, held 200"
  })
}

test "a client that leaves while the disk is failing is cleared up afterward" {
  with_broker(() => {
    add_tenant("acme", 9, ["ann", "abe"])
    confirm("abe", "SUB a")
    set_disk_fault(:error)
    expect scene.send_last("operator", "TENANT bolt") == ""  // It may or may not have been saved.
    close("abe")
    wait(3s)

    set_disk_fault(:ok)
    wait(10s)
    expect publish("ann", "a", "x") == "OK 0\n"
  })
}

test "a shutdown sends the copies that it's in the middle of charging for" {
  with_broker(() => {
    add_tenant("acme", 9, ["ann", "abe"])
    confirm("abe", "SUB a")
    set_disk_fault(:slow(1s))
    expect publish("ann", "a", "x") == "OK 1\n"
    send_sigterm()
    expect receive("abe") == message("acme", "a", "x") + "BYE stopping\n"

    set_disk_fault(:ok)
    start([])
    sign_in_operator("again")
    expect listed("again", "USAGE acme") == "allowance 9, used 1, held 0, to acme 1"
  })
}

// Reads at a steady pace until the connection ends, and returns all that came.
fn read_steadily(socket: net.Conn, bytes_per_second: Int) -> List<u8> {
  var bytes = List<u8>()
  loop {
    size = bytes.size
    _ = net.read_or_idle(socket, edit bytes, 16 << 10, 10s)
    if bytes.size == size { return bytes }
    _ = tasks.sleep(1s * (bytes.size - size) / bytes_per_second)
  }
}

// Has a subscriber fall 12 MB behind, and calls `stop` as it catches up. Returns how many whole
// copies it got.
fn copies_read_until(bytes_per_second: Int, stop: concurrent fn()) -> Int {
  add_tenant("acme", 200, ["ann"])
  socket = net.connect("127.0.0.1", scenarios.port) catch _ { panic("the broker is listening") }
  _ = Net.write(socket, "LOGIN acme {scene.issue_key("acme", "reader")}\nSUB a\n")
  wait(1s)

  payload = "x".repeat(60_000)
  (bytes, _) = tasks.all(
    () => read_steadily(socket, bytes_per_second),
    () => {
      requests = List.filled(200, scene.publication("a", payload))
      expect send("ann", requests.join("\n")) == "OK 1\n".repeat(200)
      wait(2s)
      stop()
    },
  )
  bytes.utf8_lossy().count(message("acme", "a", payload))
}

test "if the broker lets go of a subscriber who's behind, it charges for just what that one got" {
  with_broker(() => {
    is_shutdown = each(true, false)
    copies = copies_read_until(each(200_000, 1_000_000, 2_000_000), () => {
      if is_shutdown { send_sigterm() } else { confirm("operator", "REVOKE acme reader") }
    })

    expect 0 < copies < 200

    crash_and_restart()
    expect usage("acme") == "allowance 200, used {copies}, held 0, to acme {copies}"
  })
}

// Sends a line and returns whether it got OK, on a connection that may have been lost.
fn is_confirmed(connection: Str, line: Str) -> Bool { send(connection, line).starts_with("OK") }

test "whatever fails, what was delivered is charged, and what was withdrawn stays withdrawn" {
  with_broker(() => {
    acme = add_tenant("acme", 9, ["ann"])
    bolt = add_tenant("bolt", 0, ["bo"])
    confirm("ann", "EXPORT bolt a")
    confirm("bo", "IMPORT acme a b")
    confirm("bo", "SUB b")

    (received, was_withdrawn) = simulate(() => {
      var copies = 0
      for _ in 0..2 {
        _ = publish("ann", "a", "x")
        copies += receive("bo").count(message("acme", "b", "x"))
      }

      (copies, is_confirmed("ann", "UNEXPORT bolt a"))
    })

    wait(10s)
    copies = received + receive("bo").count(message("acme", "b", "x"))
    crash_and_restart()
    statement = usage("acme")

    // A failure between a charge and its write can lose that one batch, but no copy goes out free.
    expect [copies, copies + 1].any(
      used => statement.starts_with("allowance 9, used {used}, held 0")
    )

    sign_in("ann again", "acme", acme)
    sign_in("bo again", "bolt", bolt)
    confirm("bo again", "SUB b")
    expect send("bo again", "AGREEMENTS") == "OK 1\nIMPORT acme a b\n"
    if was_withdrawn { expect publish("ann again", "a", "x") == "OK 0\n" }
  })
}
