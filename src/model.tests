// A slow, plain broker, written from SPEC.md's words and sharing no code with the real one. Where
// the real one renames each message, this one translates each subscription back into the exporter's
// names.

pub data Client { tenant: Text, number: Int }
pub data Import { to: Text, from: Text, pattern: Text, template: Text }
pub data Waiting { client: Client, from: Text, topic: Text, payload: Text }

pub data Model {
  allowances: Map<Text, Int> = Map(),
  subscriptions: Set<(Client, Text)> = Set(),
  exports: Set<(Text, Text, Text)> = Set(),  // from, to, pattern
  imports: Set<Import> = Set(),
  waiting: List<Waiting> = [],
  delivered: List<Waiting> = [],
  cut_off: Set<Client> = Set(),
}

fn parts(text: Str) -> List<Text> { text.split('.').map(part => copy part) }

fn matches(pattern: [Text], topic: [Text]) -> Bool {
  if pattern.is_empty() or topic.is_empty() { return pattern.size == topic.size }
  pattern[0] == ">"
    or (pattern[0] is "*" or pattern[0] == topic[0]) and matches(pattern[1..], topic[1..])
}

// Where in the pattern the star is that a template's `$n` refers to.
fn star_of(pattern: [Text], part: Str) -> Int? {
  n = try (try part.strip_prefix("$")).to_int()
  List.filled_by(pattern.size, at => at).filter(at => pattern[at] == "*")[n - 1]
}

// Returns the pattern, in the exporter's names, of the messages that a subscription asks for.
fn Import.translate(self, subscription: [Text]) -> List<Text>? {
  (pattern, template) = (parts(@pattern), parts(@template))
  var translated = copy pattern
  for at, part in template {
    wanted = try subscription.get(at)
    if wanted == ">" { return translated }
    if part == ">" {
      return translated[..translated.size - 1] + subscription[at..]
    }

    if star_of(pattern, part) is some(star) {
      translated[star] = wanted
    } else if wanted != "*" and wanted != part {
      return none
    }
  }

  if subscription.size == template.size { translated } else { none }
}

fn Import.name_for(self, topic: [Text]) -> Text {
  pattern = parts(@pattern)
  parts(@template)
    .map(part => {
      if part == ">" { return topic[pattern.size - 1..].join(".") }
      if star_of(pattern, part) is some(star) { topic[star] } else { part }
    })
    .join(".")
}

pub fn Model.used(self, tenant: Str) -> Int { @delivered.count(sent => sent.from == tenant) }

pub fn Model.held(self, tenant: Str) -> Int { @waiting.count(unsent => unsent.from == tenant) }

// Returns the number of copies, or none if the publish is refused.
pub fn Model.publish(edit self, from: Str, topic: Str, payload: Str) -> Int? {
  var copies = List<Waiting>()
  for (client, subscription) in @subscriptions {
    if @cut_off.has(client) { continue }
    if client.tenant == from and matches(parts(subscription), parts(topic)) {
      copies.push_unique(Waiting { client, from, topic, payload })
    }

    is_exported = @exports.any(((exporter, importer, pattern)) => {
      exporter == from and importer == client.tenant and matches(parts(pattern), parts(topic))
    })

    for terms in @imports {
      if not is_exported or terms.from != from or terms.to != client.tenant { continue }
      translated = terms.translate(parts(subscription)) else continue
      if matches(translated, parts(topic)) {
        copies.push_unique(Waiting { client, from, topic: terms.name_for(parts(topic)), payload })
      }
    }
  }

  if @used(from) + @held(from) + copies.size > (@allowances.get(from) else 0) { return none }
  @waiting.extend(copies)
  copies.size
}

pub fn Model.deliver(edit self, client: Client) -> List<Waiting> {
  batch = @waiting.filter(unsent => unsent.client == client)
  @waiting.retain(unsent => unsent.client != client)
  @delivered.extend(batch)
  batch
}

// Each copy has a small cost of its own.
fn Waiting.cost(self) -> Int { 256 + parts(@topic).sum(word => word.size) }

// Whether a client is too far behind when these copies are waiting. No two publishes may have the
// same payload.
pub fn is_behind(client: Client, waiting: [Waiting], memory: Int, connections: Int) -> Bool {
  own = waiting.filter(unsent => unsent.client == client)
  all = waiting.filter(unsent => unsent.client.tenant == client.tenant)
  own_backlog = own.sum(unsent => unsent.cost() + unsent.payload.size)
  payloads = Set.of(all.map(unsent => unsent.payload)).keys()
  tenant_backlog = all.sum(unsent => unsent.cost()) + payloads.sum(payload => payload.size)

  share = memory / 16
  own_backlog > 32 << 20
    or (tenant_backlog > share and own_backlog > min(256 << 10, share / connections))
}

pub fn Model.leave(edit self, client: Client) {
  @cut_off.swap_remove(client)
  @waiting.retain(unsent => unsent.client != client)
  @subscriptions.retain(((subscriber, _)) => subscriber != client)
}

// The reply to USAGE. `tenants` has to be sorted.
pub fn Model.statement(self, tenant: Str, tenants: [Text]) -> List<Text> {
  var lines: List<Text> = [
    "allowance {@allowances.get(tenant) else 0}",
    "used {@used(tenant)}",
    "held {@held(tenant)}",
  ]
  for receiver in tenants {
    copies = @delivered.count(sent => sent.from == tenant and sent.client.tenant == receiver)
    if copies > 0 { lines.push("to {receiver} {copies}") }
  }

  lines
}
