import json
import shlex
import server/scenarios { run_command, set_disk_fault, start }
import ./scene { crash_and_restart, operator_token, send, send_last, sign_in_operator, with_broker }

with scenarios

test "the operator adds tenants and sets their allowances" {
  with_broker(() => {
    for (request, reply) in [
      ("TENANT bolt", "OK"),
      ("TENANT acme", "OK"),
      ("TENANT acme", "ERR exists"),
      ("TENANT Acme", "ERR bad"),
      ("TENANT", "ERR bad"),
      ("TENANTS", "OK 2\nacme\nbolt"),
      ("ALLOW acme 1000000000000000000", "OK 1000000000000000000"),
      ("ALLOW acme 1000000000000000001", "ERR bad"),
      ("ALLOW acme -1", "ERR bad"),
      ("ALLOW nobody 5", "ERR missing"),
      ("USAGE nobody", "ERR missing"),
    ] {
      expect send("operator", request) == "{reply}\n"
    }
  })
}

test "nothing is run after a failed sign-in, or a line that isn't a command" {
  with_broker(() => {
    expect send_last("guesser", "OPERATOR guess\nTENANT acme") == "BYE denied\n"
    expect send_last("stranger", "TENANT acme\nTENANT acme") == "BYE denied\n"
    expect send_last("operator", "HELLO\nTENANT acme") == "BYE unknown\n"
    sign_in_operator("again")
    expect send("again", "TENANTS") == "OK 0\n"
  })
}

test "a tenant that was confirmed survives a power failure, and one that wasn't saved is refused" {
  with_broker(() => {
    expect send("operator", "TENANT acme") == "OK\n"
    set_disk_fault(:full)
    expect send("operator", "TENANT bolt") == "ERR unavailable\n"
    set_disk_fault(:ok)

    crash_and_restart()
    expect send("operator", "TENANTS") == "OK 1\nacme\n"
  })
}

// Runs a second broker with these tokens, which it has to refuse. Returns what it printed. The port
// is in use, so one that accepted them would exit with 1.
fn refusal_for(tokens: Str) -> Text {
  setting = shlex.join([tokens])
  ended = run_command("OPERATOR_TOKENS={setting} --listen 127.0.0.1:8090 --data other")
  expect ended.exit_code == 2 and ended.stdout == ""
  ended.stderr
}

test "the broker won't start with a token that can't sign in, and says whose it is and why" {
  with_broker(() => {
    (token, reason) = each(
      ("correct horse battery staple on a long walk", "space"),
      ("abc123".repeat(187)[..1_120], "too long"),
    )
    printed = refusal_for("root:{operator_token},night:{token}")
    expect printed.contains("night") and printed.contains(reason) and not printed.contains("root")
    expect not printed.contains(operator_token) and not printed.contains(token[..12])
  })
}

test "a long token that fits in a request signs in" {
  with_broker(() => {
    token = "ab123".repeat(100)
    start(["OPERATOR_TOKENS=root:{operator_token},night:{token}"])
    sign_in_operator("root")
    expect send("night", "OPERATOR {token}") == "OK\n"
  })
}

type Filler = letter | colon | accented | space | tab | line_break | no_break_space

test "the broker starts with a token, however it's written, exactly when that can sign in" (
  fillers: [Filler; 2],
  spare: u8,
  is_long: Bool,
  is_json: Bool,
) {
  set_time_limit(120s)
  middle = fillers.map(filler => ["x", ":", "é", " ", "\t", "\n", "\u{a0}"][Int(filler)]).join("")
  size = if is_long { 1_013 + Int(spare) % 5 } else { 30 }
  token = "secretsecret{middle}" + "z".repeat(size - 12 - middle.size)
  tokens = if is_json {
    json.encode(Map.of_pairs([(Text(operator_token), "root"), (token, "night")]))
  } else {
    "root:{operator_token},night:{token}"
  }

  with_broker(() => {
    if size <= 1_015 and not fillers.any(filler => filler is :space | :tab | :line_break) {
      start(["OPERATOR_TOKENS={tokens}"])
      expect send("night", "OPERATOR {token}") == "OK\n"
    } else {
      printed = refusal_for(tokens)
      expect printed.contains("night") and not printed.contains("secretsecret")
    }
  })
}
