import ./renaming { renaming }
import ./topics { pattern, topic }

fn Agreements.reach(self, from: Name, text: Str) -> Text {
  @addresses(from, topic(text)).map(to => "{to.tenant}:{topics.join(to.topic)}").join(" ")
}

test "a message crosses only where an export and an import overlap" {
  var all = Agreements()
  all.add_export("acme", "bolt", pattern("*.eu"))
  all.add_import("bolt", "acme", renaming("orders.*", "in.$1"))
  expect all.reach("acme", "orders.eu") == "acme:orders.eu bolt:in.eu"
  expect all.reach("acme", "orders.us") == "acme:orders.us"
  expect all.reach("acme", "prices.eu") == "acme:prices.eu"
  expect all.reach("bolt", "orders.eu") == "bolt:orders.eu"
}

test "an export is for one tenant, and an import is from one" {
  var all = Agreements()
  all.add_export("acme", "bolt", pattern(">"))
  all.add_import("bolt", "cog", renaming(">", ">"))
  all.add_import("cog", "acme", renaming(">", ">"))
  for from in ["acme", "bolt", "cog"] { expect all.reach(from, "a") == "{from}:a" }
}

test "a message isn't passed on, or back" {
  var all = Agreements()
  for (from, to) in [("acme", "bolt"), ("bolt", "cog"), ("bolt", "acme")] {
    all.add_export(from, to, pattern(">"))
    all.add_import(to, from, renaming(">", "{from}.>"))
  }

  expect all.reach("acme", "a") == "acme:a bolt:acme.a"
}

test "overlapping terms give each name once, and last until all of them are withdrawn" {
  var all = Agreements()
  for text in [">", "a.*", "a.*"] { all.add_export("acme", "bolt", pattern(text)) }
  for (from, to) in [("a.*", "x.$1"), ("*.b", "x.b"), ("*.*", "$2.$1")] {
    all.add_import("bolt", "acme", renaming(from, to))
  }

  all.remove_export("acme", "bolt", pattern(">"))
  expect all.reach("acme", "a.b") == "acme:a.b bolt:x.b bolt:b.a"
  all.remove_export("acme", "bolt", pattern("a.*"))
  expect all.reach("acme", "a.b") == "acme:a.b"
  expect all.remove_export("acme", "bolt", pattern("a.*")) fails :missing
}

test "a tenant has at most 64 exports to a partner, and 2,000 in all" {
  var all = Agreements()
  for n in 0..2_000 { all.add_export("acme", "p{n / 64}", pattern("t{n}")) }
  expect all.add_export("acme", "bolt", pattern("a")) fails :many

  all.remove_export("acme", "p1", pattern("t64"))
  expect all.add_export("acme", "p0", pattern("a")) fails :many
  all.add_export("acme", "bolt", pattern("a"))
  all.add_export("bolt", "acme", pattern("a"))
}
