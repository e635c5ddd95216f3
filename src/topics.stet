// Topics, such as `orders.eu.42`, and the patterns that match them, such as `orders.*.>`.

// These limit what a client may write. A topic that an import has renamed can be twice as long.
const max_size = 256
const max_parts = 16

// A topic is its words, which are written with dots between them.
pub type Topic = List<Text>

// A star matches any one word.
pub type Part = word(Text) | star

// The tail is written as a last `>`, and matches one or more words.
pub data Pattern { parts: List<Part>, has_tail: Bool }

// ## Matching

// What it means for a pattern to match. The claims about tenants are stated with this.
pub spec fn fits(pattern: Pattern, topic: [Text]) -> Bool {
  has_right_length = if pattern.has_tail {
    topic.size > pattern.parts.size
  } else {
    topic.size == pattern.parts.size
  }

  has_right_length and every at, part in pattern.parts {
    if part is :word(word) { word == topic[at] }
  }
}

pub fn Pattern.matches(self, topic: [Text]) -> Bool {
  claim result == fits(self, topic)

  if topic.size < @parts.size or @has_tail != (topic.size > @parts.size) { return false }
  for at, part in @parts {
    if part is :word(word) and word != topic[at] { return false }
  }

  true
}

pub spec fn Pattern.stem_size(self) -> Int {
  @parts.find_where(part => part is :star) else @parts.size
}

// The words before the first wildcard, which every topic that it matches begins with.
pub fn Pattern.stem(self) -> Topic {
  claim result.size == @stem_size()
  claim every at, word in result { @parts[at] is :word(same) and same == word }

  var stem = Topic()
  for part in @parts {
    :word(word) = part else break
    stem.push(word)
  }

  stem
}

// ## Reading and writing

pub fn parse_topic(text: Str) -> Topic? {
  (words, has_tail) = try split(text)
  if has_tail or not words.all(is_word) { return none }
  words.map(word => copy word)
}

pub fn parse_pattern(text: Str) -> Pattern? {
  (words, has_tail) = try split(text)
  var parts = List<Part>()
  for word in words {
    parts.push(if word == "*" { :star } else if is_word(word) { :word(word) } else { return none })
  }

  Pattern { parts, has_tail }
}

// Splits a text at its dots. If its last part is `>`, that's left out, and the Bool is true.
pub fn split(text: Str) -> (List<Str>, Bool)? {
  var parts = text.split('.').list()
  if text.size > max_size or parts.size > max_parts { return none }
  has_tail = parts.last() == ">"
  if has_tail { _ = parts.pop() }
  (parts, has_tail)
}

pub fn is_word(text: Str) -> Bool {
  not text.is_empty()
    and text.bytes.all(byte => byte is '!'..='~' and byte is not '.' | '*' | '>' | '$')
}

// Undoes `split`.
pub fn join(parts: [Text], has_tail: Bool = false) -> Text {
  if not has_tail { return parts.join(".") }
  if parts.is_empty() { ">" } else { "{parts.join(".")}.>" }
}

pub fn Pattern.text(self) -> Text { join(@parts.map(part => part.text()), @has_tail) }

fn Part.text(self) -> Text {
  match self {
    :word(word) => word
    :star => "*"
  }
}
