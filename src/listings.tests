with Listings = new(memory: 256 << 20)

fn listing_of(tenant: Name, size: Int) -> Listing {
  build(tenant, () => ["x".repeat(size - "OK 1\n\n".size)])
}

test "a tenant's listings are refused while over a 64th of the memory is unread, and only its own" {
  first = listing_of("acme", 4 << 20)
  second = listing_of("acme", 7)
  expect listing_of("acme", 7) fails :unavailable
  expect listing_of("bolt", 7).text == "OK 1\nx\n"

  _ = take second
  expect listing_of("acme", 7).text == "OK 1\nx\n"
  _ = take first
}

test "a listing that's asked for alone is given, however large" {
  for _ in 0..2 { expect listing_of("acme", 5 << 20).text.size == 5 << 20 }
}
