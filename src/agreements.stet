// What tenants have agreed to share. Each side makes and withdraws its own half, in either order,
// and a message crosses only where the two halves overlap.
import server/store
import ./names { Name }
import ./refusal { Refusal }
import ./renaming { Renaming }
import ./topics { Pattern, Topic }

// Each of these limits a tenant's exports, and separately its imports.
const max_per_partner = 64
const max_per_tenant = 2_000

// One side's terms, found by the tenant that made them and then by its partner.
type Terms<T: Copy + Owned> = store.Table<(Name, Name), List<T>>

pub type Agreements {
  exports: Terms<Pattern> = store.Table(),
  imports: Terms<Renaming> = store.Table(),
}

pub Agreements is store.Tables

pub fn Agreements.new() -> Agreements { Agreements {} }

// ## Where a message goes

// A topic in one tenant's space.
pub data Address { tenant: Name, topic: Topic }

// Whether a message that `from` publishes on `topic` may appear in the tenant `to`, as `name`.
pub spec fn Agreements.allow(self, from: Name, topic: [Text], to: Name, name: [Text]) -> Bool {
  (to == from and name == topic)
    or (@is_exported(from, to, topic) and @is_imported(to, from, topic, name))
}

spec fn Agreements.is_exported(self, from: Name, to: Name, topic: [Text]) -> Bool {
  @exports.row((from, to)) is some(patterns)
    and any pattern in patterns { topics.fits(pattern, topic) }
}

spec fn Agreements.is_imported(self, to: Name, from: Name, topic: [Text], name: [Text]) -> Bool {
  @imports.row((to, from)) is some(terms)
    and any term in terms { renaming.renames(term, topic, name) }
}

spec fn Agreements.has_every_import(
  self,
  found: [Address],
  to: Name,
  from: Name,
  topic: [Text],
) -> Bool {
  every term in @imports.row((to, from)) else [] {
    if topics.fits(term.pattern, topic) {
      any address in found {
        address.tenant == to and renaming.renames(term, topic, address.topic)
      }
    }
  }
}

// Returns each address at which a message published by `from` appears, once. A message that has
// crossed goes no further, since its publisher has agreed nothing with a third tenant.
pub fn Agreements.addresses(self, from: Name, topic: Topic) -> List<Address> {
  claim every address in result { @allow(from, topic, address.tenant, address.topic) }

  // An exported topic reaches the importer under each name that its imports give it.
  claim every to: Name {
    if @is_exported(from, to, topic) { @has_every_import(result, to, from, topic) }
  }

  // So it has each address that's allowed, and has none twice.
  claim every address: Address {
    if @allow(from, topic, address.tenant, address.topic) { result.has(address) }
  }

  claim result.all_distinct(address => address)

  var found: List<Address> = [Address { tenant: from, topic }]
  for row in @exports.all().under(from) {
    invariant every partner: Name {
      if @is_exported(from, partner, topic) and not _rest.rows_left().has((from, partner)) {
        @has_every_import(found, partner, from, topic)
      }
    }

    invariant found.has(Address { tenant: from, topic })
    invariant found.all_distinct(address => address)
    invariant every address in found {
      address.tenant == from or not _rest.rows_left().has((from, address.tenant))
    }

    if not row.value().any(pattern => pattern.matches(topic)) { continue }
    (_, to) = row.key()
    if to == from { panic("a tenant has no agreement with itself") }
    found.append(@imported_names(to, from, topic).map(name => Address { tenant: to, topic: name }))
  }

  found
}

fn Agreements.imported_names(self, to: Name, from: Name, topic: Topic) -> List<Topic> {
  claim every name in result { @is_imported(to, from, topic, name) }
  claim every term in @imports.row((to, from)) else [] {
    if topics.fits(term.pattern, topic) {
      any name in result { renaming.renames(term, topic, name) }
    }
  }

  claim result.all_distinct(name => name)

  var names = List<Topic>()
  for renaming in @imports.get((to, from)) else [] {
    if renaming.apply(topic) is some(name) { names.push_unique(name) }
  }

  names
}

// ## Making and withdrawing them

spec fn has_term<T: Copy + Owned + Equal>(
  terms: Terms<T>,
  owner: Name,
  partner: Name,
  term: T,
) -> Bool {
  (terms.row((owner, partner)) else []).has(term)
}

// Whether all the terms but this one are as they were, whichever tenant they belong to.
spec fn others_are_kept<T: Copy + Owned + Equal>(
  was: Terms<T>,
  now: Terms<T>,
  owner: Name,
  partner: Name,
  term: T,
) -> Bool {
  (every pair: (Name, Name) {
    pair == (owner, partner) or identical(now.row(pair), was.row(pair))
  })
    and every other: T {
      other == term or has_term(now, owner, partner, other) == has_term(was, owner, partner, other)
    }
}

pub fn Agreements.add_export(edit self, from: Name, to: Name, pattern: Pattern) {
  claim if succeeds { has_term(@exports, from, to, pattern) } else { identical(self, old self) }
  claim others_are_kept(old @exports, @exports, from, to, pattern)
  claim identical(@imports, old @imports)

  add(edit @exports, from, to, pattern)
}

pub fn Agreements.remove_export(edit self, from: Name, to: Name, pattern: Pattern) {
  claim succeeds == has_term(old @exports, from, to, pattern)
  claim not has_term(@exports, from, to, pattern)
  claim others_are_kept(old @exports, @exports, from, to, pattern)
  claim identical(@imports, old @imports)

  remove(edit @exports, from, to, pattern)
}

pub fn Agreements.add_import(edit self, to: Name, from: Name, renaming: Renaming) {
  claim if succeeds { has_term(@imports, to, from, renaming) } else { identical(self, old self) }
  claim others_are_kept(old @imports, @imports, to, from, renaming)
  claim identical(@exports, old @exports)

  add(edit @imports, to, from, renaming)
}

pub fn Agreements.remove_import(edit self, to: Name, from: Name, renaming: Renaming) {
  claim succeeds == has_term(old @imports, to, from, renaming)
  claim not has_term(@imports, to, from, renaming)
  claim others_are_kept(old @imports, @imports, to, from, renaming)
  claim identical(@exports, old @exports)

  remove(edit @imports, to, from, renaming)
}

fn add<T: Copy + Owned + Equal>(edit terms: Terms<T>, owner: Name, partner: Name, term: T) {
  if owner == partner { fail Refusal.bad }
  current = terms.get((owner, partner)) else []
  if current.has(term) { return }
  total = terms.all().under(owner).map(row => row.value().size).sum()
  if current.size >= max_per_partner or total >= max_per_tenant { fail Refusal.many }
  terms.put((owner, partner), current + [term])
}

fn remove<T: Copy + Owned + Equal>(edit terms: Terms<T>, owner: Name, partner: Name, term: T) {
  current = terms.get((owner, partner)) else []
  if not current.has(term) { fail Refusal.missing }
  rest = current.filter(other => other != term)
  if rest.is_empty() { terms.remove((owner, partner)) } else { terms.put((owner, partner), rest) }
}

// A tenant's own terms, as the requests that would make them.
pub fn Agreements.listed(self, tenant: Name) -> List<Text> {
  // No line tells of another tenant's terms.
  claim every line in result {
    any pair: (Name, Name) { pair.0 == tenant and @is_line_of(pair, line) }
  }

  var lines = List<Text>()
  for row in @exports.all().under(tenant) {
    for pattern in row.value() {
      line = "EXPORT {row.key().1} {pattern.text()}"
      prove row.key().0 == tenant and @is_line_of(row.key(), line)
      lines.push(line)
    }
  }

  for row in @imports.all().under(tenant) {
    for renaming in row.value() {
      line = "IMPORT {row.key().1} {renaming.text()}"
      prove row.key().0 == tenant and @is_line_of(row.key(), line)
      lines.push(line)
    }
  }

  lines
}

spec fn Agreements.is_line_of(self, pair: (Name, Name), line: Text) -> Bool {
  (any pattern in @exports.row(pair) else [] { line == "EXPORT {pair.1} {pattern.text()}" })
    or any term in @imports.row(pair) else [] { line == "IMPORT {pair.1} {term.text()}" }
}
