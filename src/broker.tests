// Takes random steps in the real broker and in a plain model, and compares all that can be seen.
import random
import ./model { Client, Import, is_behind, Model }
import ./renaming { renaming }
import ./topics { pattern, topic }

// One name begins another, in case a walk over one tenant's rows strays into the next one's.
const tenants: List<Text> = ["a", "a-b", "b"]
const clients_per_tenant = 2

table Step      | weight: Int {
  subscribe     | 3
  unsubscribe   | 1
  add_export    | 2
  remove_export | 1
  add_import    | 3
  remove_import | 1
  publish       | 10
  deliver       | 3
  reconnect     | 1
  allow         | 1
  cap           | 2
  uncap         | 1
  cover         | 2
  renew         | 2
}

const ample_memory = 4 << 30

type World {
  rng: random.Rng,
  memory: Size,
  state: State = State {},
  model: Model = Model {},
  refusals: Int = 0,
  cut_offs: Int = 0,
  bills: List<List<Text>> = [],
}

fn id_of(client: Client) -> ClientId { ClientId { tenant: client.tenant, number: client.number } }

fn World.pick<T: Copy + Owned>(edit self, choices: [T]) -> T { choices[@rng.below(choices.size)] }

fn World.words(edit self, choices: [Text], at_least: Int) -> List<Text> {
  var words = List<Text>()
  for _ in 0..at_least + @rng.below(3) { words.push(@pick(choices)) }
  words
}

fn World.any_pattern(edit self) -> Text {
  has_tail = @rng.below(2) == 0
  words = @words(["x", "y", "*", "*"], if has_tail { 0 } else { 1 })
  (if has_tail { words + [">"] } else { words }).join(".")
}

fn World.any_template(edit self, from: Str) -> Text {
  var words = @words(["x", "y"], 0)
  for star in 1..=from.count("*") {
    if @rng.below(4) > 0 { words.push("${star}") }
  }

  @rng.shuffle(edit words)
  if from.ends_with(">") and @rng.below(4) > 0 { words.push(">") }
  if words.is_empty() { "x" } else { words.join(".") }
}

fn World.take_step(edit self, step: Step, serial: Int) {
  tenant = @pick(tenants)
  partner = @pick(tenants.filter(other => other != tenant))
  client = Client { tenant, number: @rng.below(clients_per_tenant) }
  text = @any_pattern()
  match step {
    :subscribe => {
      @model.subscriptions.add((client, text))
      @state.subscriptions.add(id_of(client), pattern(text))
    }
    :unsubscribe => if not @model.subscriptions.is_empty() {
      (owner, wanted) = @pick(@model.subscriptions.keys())
      @model.subscriptions.swap_remove((owner, wanted))
      @state.subscriptions.remove(id_of(owner), pattern(wanted))
    }
    :add_export => {
      @model.exports.add((tenant, partner, text))
      @state.agreements.add_export(tenant, partner, pattern(text))
    }
    :remove_export => if not @model.exports.is_empty() {
      (from, to, offered) = @pick(@model.exports.keys())
      @model.exports.swap_remove((from, to, offered))
      @state.agreements.remove_export(from, to, pattern(offered))
    }
    :add_import => {
      template = @any_template(text)
      @model.imports.add(Import { to: tenant, from: partner, pattern: text, template })
      @state.agreements.add_import(tenant, partner, renaming(text, template))
    }
    :remove_import => if not @model.imports.is_empty() {
      terms = @pick(@model.imports.keys())
      @model.imports.swap_remove(terms)
      @state.agreements.remove_import(terms.to, terms.from, renaming(terms.pattern, terms.template))
    }
    :publish => {
      name = @words(["x", "y"], 1).join(".")
      padding = if @memory < ample_memory { @pick([0, 500, 2_000]) } else { 0 }
      payload = serial.zero_pad(4) + "x".repeat(padding)
      @check_publish(tenant, name, payload)
      @check_cut_offs(payload)
    }
    :deliver => @check_delivery(client)
    :reconnect => {
      @model.leave(client)
      while not clear_up(edit @state, id_of(client)) {}
      @state.outboxes.open(id_of(client), slots: 2_000, memory: @memory)
    }
    :allow => {
      wanted = @rng.below(serial + 10)
      @model.allowances[tenant] = max(wanted, @model.used(tenant) + @model.held(tenant))
      _ = @state.accounts.set_allowance(tenant, wanted)
    }
    :renew => {
      wanted = @pick([0, 1, 5, 50])
      bill = @state.accounts.renew(tenant, wanted)
      expect bill == @model.statement(tenant, tenants)
      @model.renew(tenant, wanted, tenants)
      @bills.push(bill)
    }
    :cap => {
      spent = @model.spent(tenant, tenant, partner)
      limit = @check_budget(Budget { payer: tenant, kind: :cap, partner }, spent)
      @model.caps[(tenant, partner)] = limit
    }
    :uncap => if @model.caps.swap_remove((tenant, partner)) is none {
      expect @state.budgets.remove_cap(tenant, partner) fails :missing
    } else {
      @state.budgets.remove_cap(tenant, partner)
    }
    :cover => {
      spent = @model.spent(tenant, partner, tenant)
      limit = @check_budget(Budget { payer: tenant, kind: :cover, partner }, spent)
      @model.covers[(tenant, partner)] = limit
    }
  }
}

// Sets a limit that's close to what's spent, and returns it.
fn World.check_budget(edit self, budget: Budget, spent: Int) -> Int {
  wanted = @pick([0, spent + 1, spent + 2, spent + 5])
  expect @state.budgets.set(@state.accounts, budget, wanted) == max(wanted, spent)
  max(wanted, spent)
}

fn World.check_publish(edit self, from: Str, name: Str, payload: Str) {
  publication = Publication { topic: topic(name), payload: Frozen.of(copy payload.bytes) }
  if @model.publish(from, name, payload) is some(copies) {
    expect publish(edit @state, from, publication) == copies
  } else {
    expect publish(edit @state, from, publication) fails :allowance
    @refusals += 1
  }
}

// A client is cut off only as it gets a copy. The broker may make the others before its own or
// after, so it has to be cut off if it's behind without them, and may be if it's behind with them.
fn World.check_cut_offs(edit self, payload: Str) {
  receivers = Set.of(@model.waiting.filter(new => new.payload == payload).map(new => new.client))
  for client in receivers {
    if @state.outboxes.is_cut_off(id_of(client)) {
      expect is_behind(client, @model.waiting, @memory, clients_per_tenant)
      @model.cut_off.add(client)
      @cut_offs += 1
    } else {
      earlier = @model.waiting.filter(other => other.payload != payload or other.client == client)
      expect not is_behind(client, earlier, @memory, clients_per_tenant)
    }
  }
}

// Payloads count up, so they show the order. One message's several names may come in any order.
fn World.check_delivery(edit self, client: Client) {
  expected = @model.deliver(client).map(sent => {
    if sent.payer is none { ("gap", sent.from, "") } else { (sent.payload, sent.from, sent.topic) }
  })

  var handed = hand_over(edit @state, id_of(client), Pace())
  while @memory < ample_memory and @state.outboxes.has_waiting(id_of(client)) {
    handed.append(hand_over(edit @state, id_of(client), Pace()))
  }

  actual: List<(Text, Text, Text)> = handed.map(item => match item {
    :message(sent, _) => (sent.payload.utf8_lossy(), "{sent.from}", sent.topic_text)
    :gap(from) => ("gap", "{from}", "")
  })

  expect actual.map(sent => (sent.0, sent.1)) == expected.map(sent => (sent.0, sent.1))
  expect actual.sorted() == expected.sorted()
}

fn play(seed: Int, memory: Size, has_budgets: Bool = false, has_periods: Bool = false) -> World {
  var world = World { rng: random.new(seed), memory }
  for tenant in tenants {
    world.state.accounts.open(tenant)
    for number in 0..clients_per_tenant {
      world.state.outboxes.open(ClientId { tenant, number }, slots: 2_000, memory: memory)
    }
  }

  // Budgets only matter where much is shared.
  if has_budgets {
    for _ in 0..10 {
      for step in [Step.subscribe, :add_export, :add_import] { world.take_step(step, 0) }
    }
  }

  steps = Step.all
    .filter(step => has_budgets or step is not :cap | :uncap | :cover)
    .filter(step => has_periods or step is not :renew)
    .flat_map(step => List.filled(step.weight, step))
  for serial in 0..300 {
    world.take_step(world.pick(steps), serial)
    for tenant in tenants {
      expect world.state.accounts.statement(tenant) == world.model.statement(tenant, tenants)
      expect world.state.budgets.listed(world.state.accounts, tenant)
        == world.model.budgets(tenant, tenants)
      expect (some(world.state.accounts.bill(tenant)) catch :missing { none })
        == world.model.last_bills.get(tenant)
    }
  }

  world
}

test "the broker agrees with a model that translates subscriptions" {
  set_time_limit(120s)
  var crossings = 0, refusals = 0
  for seed in 0..100 {
    world = play(seed, ample_memory)
    crossings += world.model.delivered.count(sent => sent.from != sent.client.tenant)
    refusals += world.refusals
  }

  expect crossings > 1_000 and refusals > 1_000  // Otherwise the steps have become too tame.
}

test "a client is cut off just when its backlog and its tenant's say so, as the model counts them" {
  set_time_limit(120s)
  var cut_offs = 0
  for seed in 0..40 { cut_offs += play(seed, memory: 128_000).cut_offs }
  expect cut_offs > 100
}

test "the broker agrees with the model on who pays, and on where the gaps are" {
  set_time_limit(120s)
  var covered = 0, gaps = 0, cut_offs = 0
  for seed in 0..150 {
    world = play(seed, if seed < 100 { ample_memory } else { 128_000 }, has_budgets: true)
    covered += world.model.delivered.count(sent => sent.payer is some(payer) and payer != sent.from)
    gaps += world.model.delivered.count(sent => sent.payer is none)
    cut_offs += world.cut_offs
  }

  expect covered > 200 and gaps > 300 and cut_offs > 100
}

test "the broker agrees with the model on each period's bill, and on budgets that outlast it" {
  set_time_limit(120s)
  var bills = List<List<Text>>()
  for seed in 0..100 {
    bills.extend(play(seed, ample_memory, has_budgets: true, has_periods: true).bills)
  }

  for start in ["to ", "from ", "earlier "] {
    expect bills.count(bill => bill.any(line => line.starts_with(start))) > 50
  }

  expect bills.count(bill => not bill.has("held 0")) > 50
}

test "a client that takes several steps to clear up gets no copies meanwhile" {
  client = ClientId { tenant: "a", number: 0 }
  publication = Publication { topic: topic("x"), payload: Frozen.of([]) }
  var state = State {}
  state.accounts.open("a")
  _ = state.accounts.set_allowance("a", 3_000)
  state.outboxes.open(client, slots: 2_000)
  state.subscriptions.add(client, pattern("x"))
  for n in 0..each(0, 200) { state.subscriptions.add(client, pattern("{n}")) }
  for _ in 0..each(1, 3_000) { expect publish(edit state, "a", publication) == 1 }

  while not clear_up(edit state, client) { expect publish(edit state, "a", publication) == 0 }
  expect publish(edit state, "a", publication) == 0
  expect state.accounts.statement("a") == ["allowance 3000", "used 0", "held 0"]
}
