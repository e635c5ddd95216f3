// Reads what a tenant's client sends. README.md lists the commands.
import ./accounts { Count, Kind }
import ./names { Name }
import ./refusal { Refusal }
import ./renaming { Renaming }
import ./topics { Pattern, Topic }
import ./wire { parse_count, parse_name }

pub const max_payload_size = 64 << 10

pub data Publication { topic: Topic, payload: Frozen<List<u8>> }

pub type Request =
  | ping
  | subscribe(Pattern)
  | unsubscribe(Pattern)
  | publish(Publication)
  | add_export(to: Name, pattern: Pattern)
  | remove_export(to: Name, pattern: Pattern)
  | add_import(from: Name, renaming: Renaming)
  | remove_import(from: Name, renaming: Renaming)
  | set_budget(kind: Kind, partner: Name, limit: Count)
  | remove_cap(partner: Name)
  | agreements
  | budgets
  | usage
  | invalid(Refusal)

// A request, and the number of bytes that it takes up.
pub data Frame { request: Request, size: Int }

// Reads the request that the input begins with, or returns none if more of it has yet to arrive.
pub fn read_frame(input: [u8]) -> Frame? {
  claim if result is some(frame) { 0 < frame.size <= input.size }

  (line, rest) = cut_line(input)
  if line.size > wire.max_line_size {
    return Frame { request: :invalid(:too_long), size: line.size }
  }

  after = try rest
  line_size = input.size - after.size
  words = wire.words(line)
  if words.first() != "PUB" {
    return Frame { request: parse(words) catch refusal { :invalid(refusal) }, size: line_size }
  }

  body = try read_publication(words, after)
  Frame { request: body.request, size: line_size + body.size }
}

// Reads the whole, valid publishes that the input begins with, each with its frame's size.
pub fn read_publications(input: [u8], limit: Int) -> List<(Publication, Int)> {
  var found = List<(Publication, Int)>(), rest = input
  while found.size < limit and read_frame(rest) is some(Frame { request: :publish(next), size }) {
    found.push((next, size))
    rest = rest[size..]
  }

  found
}

// A line ends with LF or CR LF. The second part is none if that hasn't arrived.
fn cut_line(input: [u8]) -> ([u8], [u8]?) {
  (line, rest) = input.cut('\n')
  (line.strip_suffix("\r") else line, rest)
}

// `PUB topic size` is followed by that many bytes and a line ending. If the size is wrong, there's
// no telling where the next request starts, and a payload mustn't be run as commands.
fn read_publication(words: [Str], input: [u8]) -> Frame? {
  unframed = Frame { request: :invalid(:unframed), size: 0 }
  [_, name, digits] = words else return unframed
  size = digits.parse_digits(10) else return unframed
  if size > max_payload_size { return Frame { request: :invalid(:too_long), size: 0 } }

  payload = try input.slice(0, size)
  (extra, rest) = cut_line(input[size..])
  if not extra.is_empty() { return unframed }
  end = input.size - (try rest).size
  topic = topics.parse_topic(name) else return Frame { request: :invalid(:bad), size: end }
  Frame { request: :publish(Publication { topic, payload: Frozen.of(copy payload) }), size: end }
}

fn parse(words: [Str]) -> Request {
  match words {
    ["PING"] => :ping
    ["SUB", pattern] => :subscribe(parse_pattern(pattern))
    ["UNSUB", pattern] => :unsubscribe(parse_pattern(pattern))
    ["EXPORT", to, pattern] => :add_export(parse_name(to), parse_pattern(pattern))
    ["UNEXPORT", to, pattern] => :remove_export(parse_name(to), parse_pattern(pattern))
    ["IMPORT", from, pattern, template] =>
      :add_import(parse_name(from), parse_renaming(pattern, template))
    ["UNIMPORT", from, pattern, template] =>
      :remove_import(parse_name(from), parse_renaming(pattern, template))
    ["CAP", partner, copies] => :set_budget(:cap, parse_name(partner), parse_count(copies))
    ["COVER", partner, copies] => :set_budget(:cover, parse_name(partner), parse_count(copies))
    ["UNCAP", partner] => :remove_cap(parse_name(partner))
    ["AGREEMENTS"] => :agreements
    ["BUDGETS"] => :budgets
    ["USAGE"] => :usage
    [word, ..] if is_command(word) => fail Refusal.bad
    else => fail Refusal.unknown
  }
}

fn is_command(word: Str) -> Bool {
  word is "PING" | "SUB" | "UNSUB" | "EXPORT" | "UNEXPORT" | "IMPORT" | "UNIMPORT" | "AGREEMENTS"
    | "USAGE" | "CAP" | "COVER" | "UNCAP" | "BUDGETS"
}

fn parse_pattern(word: Str) -> Pattern { topics.parse_pattern(word) else fail Refusal.bad }

fn parse_renaming(pattern: Str, template: Str) -> Renaming {
  renaming.parse(parse_pattern(pattern), template) else fail Refusal.bad
}
