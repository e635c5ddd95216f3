// The pieces that all requests and replies are made of, and how copies and gaps are written.
import ./accounts { Count }
import ./messages { Item }
import ./names { Name }
import ./refusal { Refusal }

pub const max_line_size = 1024

// A request's line is words with spaces between them, and the first is its command. A line that
// isn't text has no words, and so no command.
pub fn words(line: [u8]) -> List<Str> { (line.utf8() else return []).words().list() }

pub fn parse_name(word: Str) -> Name { Name.of(word) else fail Refusal.bad }

pub fn parse_count(word: Str) -> Count {
  Count.of(word.parse_digits(10) else fail Refusal.bad) else fail Refusal.bad
}

// A reply of several lines, which begins with how many follow.
pub fn listing(lines: [Text]) -> Text {
  var reply = "OK {lines.size}\n"
  for line in lines { reply.add("{line}\n") }
  reply
}

// Appends a copy's MSG, or a GAP.
pub fn encode(item: Item, edit bytes: List<u8>) {
  match item {
    :message(message, _) => {
      bytes.extend("MSG {message.from} {message.topic_text} {message.payload.size}\n")
      bytes.extend(message.payload)
      bytes.push('\n')
    }
    :gap(from) => bytes.extend("GAP {from}\n")
  }
}
