import ./topics { pattern, topic }

pub fn renaming(from: Str, to: Str) -> Renaming {
  parse(pattern(from), to) else panic("that isn't a template for the pattern")
}

test "a template rearranges what the pattern captured" {
  for (from, to, given, expected) in [
    ("orders.*.*.>", "acme.$2.$1.>", "orders.eu.new.4.2", "acme.new.eu.4.2"),
    ("*.to.*", "$2.from.$1", "ann.to.bo", "bo.from.ann"),
    ("a.*.*.>", "only.$2", "a.b.c.d", "only.c"),
    ("a.>", ">", "a.b.c", "b.c"),
    (">", "acme.>", "a.b", "acme.a.b"),
    ("a.b", "c.c", "a.b", "c.c"),
    ("*.*.*.*.*.*.*.*.*.*", "$10.$1", "a.b.c.d.e.f.g.h.i.j", "j.a"),
  ] {
    expect renaming(from, to).apply(topic(given)) == topic(expected)
    expect renaming(from, to).text() == "{from} {to}"
  }
}

test "a topic that the pattern doesn't match has no new name" {
  expect renaming("a.*.>", "$1.>").apply(topic(each("a", "a.b", "b.b.c"))) is none
}

test "a template can use only what the pattern captures, and each capture once" {
  template = each("$0", "$3", "$01", "$", "x$1", "$1.$1", "*", ">", "a.>", "a..b", "")
  expect parse(pattern("a.*.*"), template) is none
}
