// How an import names the topics that it brings in. With the pattern `orders.*.*.>` and the
// template `acme.$2.$1.>`, the topic `orders.eu.new.42` arrives as `acme.new.eu.42`.
import ./topics { Pattern, Topic }

// A capture is written `$n`, for the pattern's nth star. It holds that star's position.
pub type Piece = word(Text) | capture(Size)

pub data Renaming { pattern: Pattern, pieces: List<Piece>, keeps_tail: Bool }
  where every piece in pieces {
    if piece is :capture(at) { at < pattern.parts.size }
  }

// What it means for an import to bring `topic` in under `name`.
pub spec fn renames(renaming: Renaming, topic: [Text], name: [Text]) -> Bool {
  (pattern, pieces) = (renaming.pattern, renaming.pieces)
  topics.fits(pattern, topic)
    and name.size >= pieces.size
    and name[pieces.size..] == (if renaming.keeps_tail { topic[pattern.parts.size..] } else { [] })
    and every at, piece in pieces {
      match piece {
        :word(word) => name[at] == word
        :capture(position) => topic.get(position) == name[at]
      }
    }
}

// An import gives a topic only one name.
pub proof fn gives_one_name(renaming: Renaming, topic: [Text], name: [Text], other: [Text]) {
  about renames(renaming, topic, name), renames(renaming, topic, other)
  claim if renames(renaming, topic, name) and renames(renaming, topic, other) { name == other }
}

// Returns the topic's new name, or none if the pattern doesn't match it.
pub fn Renaming.apply(self, topic: [Text]) -> Topic? {
  claim (result is not none) == topics.fits(@pattern, topic)
  claim if result is some(name) { renames(self, topic, name) }

  if not @pattern.matches(topic) { return none }
  var name = @pieces.map(piece => match piece {
    :word(word) => word
    :capture(at) => topic[at]
  })

  if @keeps_tail { name.extend(topic[@pattern.parts.size..]) }
  name
}

// ## Reading and writing

// A template may leave a capture out, but can't use one twice, so a name can't grow without limit.
pub fn parse(pattern: Pattern, template: Str) -> Renaming? {
  (words, keeps_tail) = try topics.split(template)
  if keeps_tail and not pattern.has_tail { return none }

  var pieces = List<Piece>()
  for word in words {
    piece = try parse_piece(pattern, word)
    if piece is :capture(_) and pieces.has(piece) { return none }
    pieces.push(piece)
  }

  Renaming { pattern, pieces, keeps_tail }
}

fn parse_piece(pattern: Pattern, word: Str) -> Piece? {
  if topics.is_word(word) { return :word(word) }
  for at, part in pattern.parts {
    if part is :star and word == capture_text(pattern, at) { return :capture(at) }
  }

  none
}

fn capture_text(pattern: Pattern, at: Size) -> Text {
  "${pattern.parts[..at].count(part => part is :star) + 1}"
}

// The pattern and the template, as IMPORT takes them.
pub fn Renaming.text(self) -> Text {
  words = @pieces.map(piece => match piece {
    :word(word) => word
    :capture(at) => capture_text(@pattern, at)
  })

  "{@pattern.text()} {topics.join(words, @keeps_tail)}"
}
