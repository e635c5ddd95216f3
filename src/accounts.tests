test "usage lists what was published and then what was covered, each in order of name" {
  var all = Accounts()
  all.open("bolt")
  _ = all.set_allowance("bolt", 20)
  for (kind, partner, used) in [
    (Kind.cover, "cog", 1),
    (:cap, "cog", 2),
    (:cover, "acme", 3),
    (:cap, "bolt", 4),
  ] {
    budget = Budget { payer: "bolt", kind, partner }
    all.hold(Map.of_pairs([(budget, used + 2)]))
    all.charge(Map.of_pairs([(budget, used)]))
    all.release(Map.of_pairs([(budget, 1)]))
  }

  expect all.statement("bolt").join(", ")
    == "allowance 20, used 10, held 4, to bolt 4, to cog 2, from acme 3, from cog 1"
}
