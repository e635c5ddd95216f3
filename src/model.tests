// A slow, plain broker, written from SPEC.md's words and sharing no code with the real one. Where
// the real one renames each message, this one translates each subscription back into the exporter's
// names.

pub data Client { tenant: Text, number: Int }
pub data Import { to: Text, from: Text, pattern: Text, template: Text }

// A copy, or a gap if it has no payer. A gap's payload only says which publish it came from.
pub data Waiting { client: Client, from: Text, topic: Text, payload: Text, payer: Text? = none }

pub data Model {
  allowances: Map<Text, Int> = Map(),
  subscriptions: Set<(Client, Text)> = Set(),
  exports: Set<(Text, Text, Text)> = Set(),  // from, to, pattern
  imports: Set<Import> = Set(),
  waiting: List<Waiting> = [],
  delivered: List<Waiting> = [],
  period_starts: Map<Text, Int> = Map(),  // how many had been delivered at a tenant's last renewal
  last_bills: Map<Text, List<Text>> = Map(),
  cut_off: Set<Client> = Set(),
  caps: Map<(Text, Text), Int> = Map(),  // by payer and partner
  covers: Map<(Text, Text), Int> = Map(),
  history: List<Waiting> = [],  // all that's been made for the clients that are still connected
}

fn parts(text: Str) -> List<Text> { text.split('.').map(part => copy part) }

fn matches(pattern: [Text], topic: [Text]) -> Bool {
  if pattern.is_empty() or topic.is_empty() { return pattern.size == topic.size }
  pattern[0] == ">"
    or (pattern[0] is "*" or pattern[0] == topic[0]) and matches(pattern[1..], topic[1..])
}

// Where in the pattern the star is that a template's `$n` refers to.
fn star_of(pattern: [Text], part: Str) -> Int? {
  n = try (try part.strip_prefix("$")).to_int()
  List.filled_by(pattern.size, at => at).filter(at => pattern[at] == "*")[n - 1]
}

// Returns the pattern, in the exporter's names, of the messages that a subscription asks for.
fn Import.translate(self, subscription: [Text]) -> List<Text>? {
  (pattern, template) = (parts(@pattern), parts(@template))
  var translated = copy pattern
  for at, part in template {
    wanted = try subscription.get(at)
    if wanted == ">" { return translated }
    if part == ">" {
      return translated[..translated.size - 1] + subscription[at..]
    }

    if star_of(pattern, part) is some(star) {
      translated[star] = wanted
    } else if wanted != "*" and wanted != part {
      return none
    }
  }

  if subscription.size == template.size { translated } else { none }
}

fn Import.name_for(self, topic: [Text]) -> Text {
  pattern = parts(@pattern)
  parts(@template)
    .map(part => {
      if part == ">" { return topic[pattern.size - 1..].join(".") }
      if star_of(pattern, part) is some(star) { topic[star] } else { part }
    })
    .join(".")
}

fn Model.period_start(self, tenant: Str) -> Int { @period_starts.get(tenant) else 0 }

pub fn Model.used(self, tenant: Str) -> Int {
  @delivered[@period_start(tenant)..].count(sent => sent.payer == tenant)
}

pub fn Model.held(self, tenant: Str) -> Int { @waiting.count(unsent => unsent.payer == tenant) }

fn Model.left(self, tenant: Str) -> Int {
  (@allowances.get(tenant) else 0) - @used(tenant) - @held(tenant)
}

fn count_paid(copies: [Waiting], payer: Str, from: Str, to: Str) -> Int {
  copies.count(made => made.payer == payer and made.from == from and made.client.tenant == to)
}

pub fn Model.spent(self, payer: Str, from: Str, to: Str) -> Int {
  count_paid(@delivered, payer, from, to) + count_paid(@waiting, payer, from, to)
}

fn Model.payer(self, from: Text, to: Text, copies: Int) -> Text? {
  cap = @caps.get((from, to)) else return from
  if @spent(from, from, to) + copies <= cap { return from }
  cover = @covers.get((to, from)) else 0
  if @spent(to, from, to) + copies <= cover and copies <= @left(to) { to } else { none }
}

// Returns the number of copies, or none if the publish is refused.
pub fn Model.publish(edit self, from: Str, topic: Str, payload: Str) -> Int? {
  var copies = List<Waiting>()
  for (client, subscription) in @subscriptions {
    if @cut_off.has(client) { continue }
    if client.tenant == from and matches(parts(subscription), parts(topic)) {
      copies.push_unique(Waiting { client, from, topic, payload })
    }

    is_exported = @exports.any(((exporter, importer, pattern)) => {
      exporter == from and importer == client.tenant and matches(parts(pattern), parts(topic))
    })

    for terms in @imports {
      if not is_exported or terms.from != from or terms.to != client.tenant { continue }
      translated = terms.translate(parts(subscription)) else continue
      if matches(translated, parts(topic)) {
        copies.push_unique(Waiting { client, from, topic: terms.name_for(parts(topic)), payload })
      }
    }
  }

  settled = copies.map(due => {
    together = copies.count(other => other.client.tenant == due.client.tenant)
    Waiting { ..due, payer: @payer(from, due.client.tenant, together) }
  })

  if settled.count(due => due.payer == from) > @left(from) { return none }

  for due in settled {
    last = @history.last_where(made => made.client == due.client and made.from == from)
    if due.payer is none and last is some(Waiting { payer: none, .. }) { continue }
    @waiting.push(due)
    @history.push(due)
  }

  settled.count(due => due.payer is not none)
}

pub fn Model.deliver(edit self, client: Client) -> List<Waiting> {
  batch = @waiting.filter(unsent => unsent.client == client)
  @waiting.retain(unsent => unsent.client != client)
  @delivered.extend(batch)
  batch
}

// Each copy has a small cost of its own.
fn Waiting.cost(self) -> Int {
  if @payer is none { 256 } else { 256 + parts(@topic).sum(word => word.size) }
}

fn Waiting.body(self) -> Text {
  if @payer is none { "" } else { @payload }
}

// Whether a client is too far behind when these copies are waiting. No two publishes may have the
// same payload.
pub fn is_behind(client: Client, waiting: [Waiting], memory: Int, connections: Int) -> Bool {
  own = waiting.filter(unsent => unsent.client == client)
  all = waiting.filter(unsent => unsent.client.tenant == client.tenant)
  own_backlog = own.sum(unsent => unsent.cost() + unsent.body().size)
  payloads = Set.of(all.map(unsent => unsent.body())).keys()
  tenant_backlog = all.sum(unsent => unsent.cost()) + payloads.sum(payload => payload.size)

  share = memory / 16
  own_backlog > 32 << 20
    or (tenant_backlog > share and own_backlog > min(256 << 10, share / connections))
}

pub fn Model.leave(edit self, client: Client) {
  @cut_off.swap_remove(client)
  @waiting.retain(unsent => unsent.client != client)
  @history.retain(made => made.client != client)
  @subscriptions.retain(((subscriber, _)) => subscriber != client)
}

pub fn Model.renew(edit self, tenant: Str, copies: Int, tenants: [Text]) {
  @last_bills[tenant] = @statement(tenant, tenants)
  @period_starts[tenant] = @delivered.size
  @allowances[tenant] = max(copies, @held(tenant))
}

// The reply to USAGE. `tenants` has to be sorted.
pub fn Model.statement(self, tenant: Str, tenants: [Text]) -> List<Text> {
  var lines: List<Text> = [
    "allowance {@allowances.get(tenant) else 0}",
    "used {@used(tenant)}",
    "held {@held(tenant)}",
  ]
  start = @period_start(tenant)
  for receiver in tenants {
    copies = count_paid(@delivered[start..], tenant, tenant, receiver)
    if copies > 0 { lines.push("to {receiver} {copies}") }
  }

  for publisher in tenants {
    copies = count_paid(@delivered[start..], tenant, publisher, tenant)
    if publisher != tenant and copies > 0 { lines.push("from {publisher} {copies}") }
  }

  earlier = @delivered[..start].count(sent => sent.payer == tenant)
  if earlier > 0 { lines.push("earlier {earlier}") }
  lines
}

// The reply to BUDGETS. `tenants` has to be sorted.
pub fn Model.budgets(self, tenant: Text, tenants: [Text]) -> List<Text> {
  var lines = List<Text>()
  for to in tenants {
    if @caps.get((tenant, to)) is some(cap) {
      lines.push("cap {to} {cap} {@spent(tenant, tenant, to)}")
    }
  }

  for from in tenants {
    cover = @covers.get((tenant, from)) else 0
    if cover > 0 {
      lines.push("cover {from} {cover} {@spent(tenant, from, tenant)}")
    }
  }

  lines
}
