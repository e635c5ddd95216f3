// Reads the operators' tokens. The library takes some that this protocol has no way to send.
import json
import settings
import server/config
import ./wire

// Fails if any of them could never sign in.
pub fn read() -> config.Tokens {
  if settings.secret("OPERATOR_TOKENS") is some(setting) {
    for (name, token) in entries(setting.expose()) {
      if flaw(token) is some(reason) {
        fail config.invalid("OPERATOR_TOKENS", "the token for {name} can't be sent: {reason}")
      }
    }
  }

  config.tokens_from_env("OPERATOR_TOKENS")
}

// Each name and its token, since the library keeps only their hashes. Only the JSON form may have a
// quote in it. Whatever is malformed is left for the library to refuse.
fn entries(setting: Str) -> List<(Text, Text)> {
  if setting.has('"') {
    names = json.decode<Map<Text, Text>>(setting) catch _ { return [] }
    return names.map((token, name) => (name, token))
  }

  setting.split(',').filter_map(pair => {
    (name, token) = pair.cut(':')
    (copy name, copy try token)
  })
}

// Why a request with this token wouldn't be read as it was meant.
fn flaw(token: Str) -> LogLine? {
  line = "OPERATOR {token}"
  if line.size > wire.max_line_size {
    return "it's too long for a line of {wire.max_line_size} bytes"
  }

  if wire.words(line) != ["OPERATOR", token] {
    return "it isn't one word, with no space, tab or line break"
  }

  none
}
