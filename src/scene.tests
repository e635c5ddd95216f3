// Helpers for the tests that run the real main, on a simulated network, disk and clock.
import server/scenarios { close, main_host, power_loss, start, write_bytes }
import ./main

pub const operator_token = "0123456789abcdef0123456789abcdef"

// Starts the broker, and signs in the connection "operator".
pub fn with_broker(scene: fn()) {
  settings: List<Text> = ["--listen", "127.0.0.1:8090", "OPERATOR_TOKENS=root:{operator_token}"]
  scenarios.run(main.main, settings: settings, () => {
    sign_in_operator("operator")
    scene()
  })
}

pub fn sign_in_operator(connection: Str) { confirm(connection, "OPERATOR {operator_token}") }

pub fn sign_in(connection: Str, tenant: Str, secret: Str) {
  confirm(connection, "LOGIN {tenant} {secret}")
}

// Sends a line on the named connection, which stays open, and returns what comes back.
pub fn send(connection: Str, line: Str) -> Text {
  write_bytes(connection, "{line}\n", 5s).bytes().utf8_lossy()
}

// Like `send`, for a line that has to end its connection.
pub fn send_last(connection: Str, line: Str) -> Text {
  reply = write_bytes(connection, "{line}\n", 5s)
  expect reply.is_closed()
  reply.bytes().utf8_lossy()
}

// Returns what has arrived on the named connection.
pub fn receive(connection: Str) -> Text { write_bytes(connection, "", 1s).bytes().utf8_lossy() }

// Like `receive`, for a connection that has to end.
pub fn receive_last(connection: Str) -> Text {
  reply = write_bytes(connection, "", 1s)
  expect reply.is_closed()
  reply.bytes().utf8_lossy()
}

// Sends a line that has to get a plain OK.
pub fn confirm(connection: Str, line: Str) { expect send(connection, line) == "OK\n" }

// Sends a line that has to get OK and this limit.
pub fn set(connection: Str, line: Str, limit: Int) {
  expect send(connection, line) == "OK {limit}\n"
}

// Returns the new key's secret.
pub fn issue_key(tenant: Str, label: Str) -> Text {
  reply = send("operator", "KEY {tenant} {label}")
  copy reply.trim_end().strip_prefix("OK ") else panic("no key was issued")
}

// Adds a tenant and signs in its clients, which are the named connections. Returns their secret.
pub fn add_tenant(tenant: Str, allowance: Int, clients: [Str]) -> ignorable Text {
  confirm("operator", "TENANT {tenant}")
  set("operator", "ALLOW {tenant} {allowance}", allowance)
  secret = issue_key(tenant, "main")
  for client in clients { sign_in(client, tenant, secret) }
  secret
}

// A request to publish, without its last line ending.
pub fn publication(topic: Str, payload: Str) -> Text { "PUB {topic} {payload.size}\n{payload}" }

pub fn publish(connection: Str, topic: Str, payload: Str) -> Text {
  send(connection, publication(topic, payload))
}

// A copy, as its subscriber gets it.
pub fn message(from: Str, topic: Str, payload: Str) -> Text {
  "MSG {from} {topic} {payload.size}\n{payload}\n"
}

// ## Listings

// Sends a request for a listing, checks its count, and returns its lines with commas between them.
pub fn listed(connection: Str, request: Str) -> Text {
  lines = send(connection, request).lines().map(line => copy line)
  expect lines[0] == "OK {lines.size - 1}"
  lines[1..].join(", ")
}

pub fn usage(tenant: Str) -> Text { listed("operator", "USAGE {tenant}") }

pub fn budgets(connection: Str) -> Text { listed(connection, "BUDGETS") }

pub fn renew(tenant: Str, copies: Int) -> Text { listed("operator", "RENEW {tenant} {copies}") }

pub fn bill_of(tenant: Str) -> Text { listed("operator", "BILL {tenant}") }

// ## Crashes and full disks

// Cuts the power, starts the broker again with space on its disk, and signs "operator" in again.
pub fn crash_and_restart() {
  power_loss()
  free_disk()
  start([])
  close("operator")
  sign_in_operator("operator")
}

// Unlike the fault `:full`, this leaves the store the reserve that it has set aside.
pub fn fill_disk() { main_host().edit_disk(disk => disk.free_bytes = 0) }

pub fn free_disk() { main_host().edit_disk(disk => disk.free_bytes = 1 << 30) }

// The store gives some of its reserve back to a full disk whenever it uses it.
pub fn expect_reserve_untouched() { expect main_host().edit_disk(disk => disk.free_bytes) == 0 }
