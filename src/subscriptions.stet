// Which of a tenant's clients want which topics. It all ends with the process, so it isn't saved.
import server/store
import ./names { ClientId, Name }
import ./refusal { Refusal }
import ./topics { Pattern }

pub const max_per_tenant = 10_000

// The tenant, the client's number and the pattern's text.
type Key = (Name, Int, Text)

data Indexes { stem: store.Index<(Name, Text)> }

Indexes is store.Indexes<Key, Pattern> {
  fn add_keys(edit self, key: Key, pattern: Pattern) {
    @stem.add((key.0, topics.join(pattern.stem())))
  }
}

pub type Subscriptions {
  patterns: store.Table<Key, Pattern, store.Unsaved, Indexes> = store.Table(),
}

pub Subscriptions is store.Tables

pub fn Subscriptions.new() -> Subscriptions { Subscriptions {} }

fn key_of(client: ClientId, pattern: Pattern) -> Key {
  (client.tenant, client.number, pattern.text())
}

pub fn Subscriptions.add(edit self, client: ClientId, pattern: Pattern) {
  key = key_of(client, pattern)
  if @patterns.has(key) { return }
  if @patterns.count_under(client.tenant) >= max_per_tenant { fail Refusal.many }
  @patterns.insert(key, pattern)
}

pub fn Subscriptions.remove(edit self, client: ClientId, pattern: Pattern) {
  key = key_of(client, pattern)
  if not @patterns.has(key) { fail Refusal.missing }
  @patterns.remove(key)
}

pub fn Subscriptions.remove_all(edit self, client: ClientId) {
  for key in @patterns.all().under((client.tenant, client.number)).keys() { @patterns.remove(key) }
}

// Returns the numbers of the tenant's clients that want this topic, each of them once. Only the
// patterns whose stem begins the topic are tried.
pub fn Subscriptions.subscribers(self, tenant: Name, topic: [Text]) -> List<Int> {
  var numbers = Set<Int>()
  for size in 0..=topic.size {
    for row in @patterns.all_with_key(it => it.stem, (tenant, topics.join(topic[..size]))) {
      if row.value().matches(topic) { numbers.add(row.key().1) }
    }
  }

  numbers.keys()
}
