// Which of a tenant's clients want which topics. It all ends with the process, so it isn't saved.
import server/store
import ./names { ClientId, Name }
import ./refusal { Refusal }
import ./topics { Pattern }

pub const max_per_tenant = 10_000
const batch_size = 50

// The tenant, the client's number and the pattern's text.
type Key = (Name, Int, Text)

data Indexes { stem: store.Index<(Name, Text)> }

Indexes is store.Indexes<Key, Pattern> {
  fn add_keys(edit self, key: Key, pattern: Pattern) {
    @stem.add((key.0, topics.join(pattern.stem())))
  }
}

pub type Subscriptions {
  patterns: store.Table<Key, Pattern, store.Unsaved, Indexes> = store.Table(),
}

pub Subscriptions is store.Tables

pub fn Subscriptions.new() -> Subscriptions { Subscriptions {} }

pub spec fn Subscriptions.size(self) -> Int { @patterns.size() }

// Whether one of the client's subscriptions matches the topic.
pub spec fn Subscriptions.wants(self, tenant: Name, number: Int, topic: [Text]) -> Bool {
  any key: Key { key.1 == number and @is_match(key, tenant, topic) }
}

spec fn Subscriptions.is_match(self, key: Key, tenant: Name, topic: [Text]) -> Bool {
  key.0 == tenant and @patterns.row(key) is some(pattern) and topics.fits(pattern, topic)
}

// Whether every other client has just the subscriptions that it had `before`.
pub spec fn Subscriptions.keeps_others(self, before: Subscriptions, client: ClientId) -> Bool {
  every key: Key {
    is_of(key, client) or identical(@patterns.row(key), before.patterns.row(key))
  }
}

pub spec fn Subscriptions.has_none(self, client: ClientId) -> Bool {
  every key: Key {
    if is_of(key, client) { @patterns.row(key) is none }
  }
}

spec fn is_of(key: Key, client: ClientId) -> Bool {
  key.0 == client.tenant and key.1 == client.number
}

fn key_of(client: ClientId, pattern: Pattern) -> Key {
  (client.tenant, client.number, pattern.text())
}

pub fn Subscriptions.add(edit self, client: ClientId, pattern: Pattern) {
  // It records the pattern, unless the client already has one that's written the same way.
  spec own = (client.tenant, client.number, pattern.text())
  claim if succeeds {
    @patterns.row(own) == ((old @patterns).row(own) else pattern)
  } else {
    identical(self, old self)
  }

  claim @patterns.differs_only_at(old @patterns, own)
  claim @keeps_others(old self, client)

  key = key_of(client, pattern)
  if @patterns.has(key) { return }
  if @patterns.count_under(client.tenant) >= max_per_tenant { fail Refusal.many }
  @patterns.insert(key, pattern)
}

pub fn Subscriptions.remove(edit self, client: ClientId, pattern: Pattern) {
  // It ends this one subscription, and is refused only if the client doesn't have it.
  spec own = (client.tenant, client.number, pattern.text())
  claim succeeds == ((old @patterns).row(own) is not none)
  claim @patterns.row(own) is none
  claim @patterns.differs_only_at(old @patterns, own)
  claim @keeps_others(old self, client)

  key = key_of(client, pattern)
  if not @patterns.has(key) { fail Refusal.missing }
  @patterns.remove(key)
}

// Ends some of the client's subscriptions, and returns whether that was all of them.
pub fn Subscriptions.remove_batch(edit self, client: ClientId) -> Bool {
  claim result == @has_none(client) and @keeps_others(old self, client)

  owner = (client.tenant, client.number)
  for key in @patterns.all().under(owner).limit(batch_size).keys() { @patterns.remove(key) }
  @patterns.count_under(owner) == 0
}

// Returns the numbers of the tenant's clients that want this topic, each of them once. Only the
// patterns whose stem begins the topic are tried.
pub fn Subscriptions.subscribers(self, tenant: Name, topic: [Text]) -> List<Int> {
  claim every number in result { @wants(tenant, number, topic) }
  claim every number: Int {
    if @wants(tenant, number, topic) { result.has(number) }
  }

  claim result.all_distinct(number => number)

  var numbers = Set<Int>()
  for size in 0..=topic.size {
    invariant every number in numbers { @wants(tenant, number, topic) }
    invariant every key: Key {
      if @is_match(key, tenant, topic) and @stem_size_at(key) < size { numbers.has(key.1) }
    }

    for row in @patterns.all_with_key(it => it.stem, (tenant, topics.join(topic[..size]))) {
      invariant every number in numbers { @wants(tenant, number, topic) }
      invariant every key: Key {
        if @is_match(key, tenant, topic) and @stem_size_at(key) <= size {
          numbers.has(key.1) or _rest.rows_left().has(key)
        }
      }

      if row.value().matches(topic) { numbers.add(row.key().1) }
    }
  }

  numbers.keys()
}

spec fn Subscriptions.stem_size_at(self, key: Key) -> Int { @patterns.row(key)?.stem_size() else 0 }
