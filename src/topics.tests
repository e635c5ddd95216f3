pub fn topic(text: Str) -> Topic { parse_topic(text) else panic("that isn't a topic") }

pub fn pattern(text: Str) -> Pattern { parse_pattern(text) else panic("that isn't a pattern") }

test "a star matches one word, and a tail one or more" {
  all = ["a", "b", "A", "ab", "a.b", "a.c", "b.b", "a.b.c"]
  for (text, expected) in [
    ("a", "a"),
    ("*", "a b A ab"),
    ("a.*", "a.b a.c"),
    ("*.b", "a.b b.b"),
    ("a.>", "a.b a.c a.b.c"),
    ("*.b.>", "a.b.c"),
    ("a.b.c.>", ""),
    (">", "a b A ab a.b a.c b.b a.b.c"),
  ] {
    expect all.filter(each_topic => pattern(text).matches(topic(each_topic))).join(" ") == expected
  }
}

test "what's malformed is neither a topic nor a pattern" {
  text = each("", ".", "a.", ".a", "a..b", ">.a", ">.>", "a>", "a*", "**", "$1", "a b", "a\rb", "é")
  expect parse_topic(text) is none
  expect parse_pattern(text) is none
}

test "a topic has no wildcards" { expect parse_topic(each("*", ">", "a.*", "a.>")) is none }

test "a topic has at most 256 bytes and 16 words" {
  expect parse_topic("a".repeat(256)) is not none
  expect parse_topic("a".repeat(257)) is none
  expect parse_topic("a.".repeat(15) + "a") is not none
  expect parse_topic("a.".repeat(16) + "a") is none
  expect parse_pattern("a.".repeat(16) + ">") is none
}

test "a pattern is written as it was read, and its stem ends at its first wildcard" {
  (text, stem) = each((">", ""), ("*.a", ""), ("a.b", "a.b"), ("a.*.b", "a"), ("a.b.>", "a.b"))
  expect pattern(text).text() == text
  expect join(pattern(text).stem()) == stem
}
