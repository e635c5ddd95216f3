// Reads what a tenant's client sends. README.md lists the commands.
import ./refusal { Refusal }
import ./topics { Pattern }
import ./wire

pub type Request = ping | subscribe(Pattern) | unsubscribe(Pattern)

pub fn parse(line: [u8]) -> Request {
  match wire.words(line)[..] {
    ["PING"] => :ping
    ["SUB", pattern] => :subscribe(parse_pattern(pattern))
    ["UNSUB", pattern] => :unsubscribe(parse_pattern(pattern))
    ["PING" | "SUB" | "UNSUB", ..] => fail Refusal.bad
    else => fail Refusal.unknown
  }
}

fn parse_pattern(word: Str) -> Pattern { topics.parse_pattern(word) else fail Refusal.bad }
