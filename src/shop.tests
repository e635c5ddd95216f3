// The cast of the tests of budgets and periods: a shop that publishes numbered orders to `o`, and
// the partners that it shares them with. Each tenant has a connection of its own name.
import ./scene { add_tenant, confirm, message, publication, publish, send }

// Adds a tenant, its own connection, which doesn't subscribe, and these subscribers to `o`. Returns
// their secret.
pub fn join(tenant: Str, allowance: Int, subscribers: [Str]) -> ignorable Text {
  secret = add_tenant(tenant, allowance, subscribers + [tenant])
  for subscriber in subscribers { confirm(subscriber, "SUB o") }
  secret
}

pub fn share_with(partner: Str) {
  confirm("shop", "EXPORT {partner} o")
  confirm(partner, "IMPORT shop o o")
}

// Has the shop publish these orders one by one, and expects each to make that many copies.
pub fn order(numbers: [Int], copies: Int = 1) {
  for number in numbers { expect publish("shop", "o", "{number}") == "OK {copies}\n" }
}

// Like `order`, but it doesn't wait for replies in between, and each order has its own count.
pub fn order_at_once(numbers: [Int], copies: [Int]) {
  requests = numbers.map(number => publication("o", "{number}"))
  expect send("shop", requests.join("\n")) == copies.map(count => "OK {count}\n").join("")
}

// The copies of those orders, as a subscriber gets them.
pub fn orders(numbers: [Int]) -> Text {
  numbers.map(number => message("shop", "o", "{number}")).join("")
}

pub const gap = "GAP shop\n"
