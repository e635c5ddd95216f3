// Helpers for the tests that run the real main, on a simulated network, disk and clock.
import server/scenarios { write_bytes }
import ./main

pub const operator_token = "0123456789abcdef0123456789abcdef"

// Starts the broker, and signs in the connection "operator".
pub fn with_broker(scene: fn()) {
  settings: List<Text> = ["--listen", "127.0.0.1:8090", "OPERATOR_TOKENS=root:{operator_token}"]
  scenarios.run(main.main, settings: settings, () => {
    sign_in_operator("operator")
    scene()
  })
}

pub fn sign_in_operator(connection: Str) {
  expect send(connection, "OPERATOR {operator_token}") == "OK\n"
}

// Sends a line on the named connection, which stays open, and returns what comes back.
pub fn send(connection: Str, line: Str) -> Text {
  write_bytes(connection, "{line}\n", 5s).bytes().utf8_lossy()
}

// Like `send`, for a line that has to end its connection.
pub fn send_last(connection: Str, line: Str) -> Text {
  reply = write_bytes(connection, "{line}\n", 5s)
  expect reply.is_closed()
  reply.bytes().utf8_lossy()
}
