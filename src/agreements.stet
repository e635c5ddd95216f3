// What tenants have agreed to share. Each side makes and withdraws its own half, in either order,
// and a message crosses only where the two halves overlap.
import server/store
import ./names { Name }
import ./refusal { Refusal }
import ./renaming { Renaming }
import ./topics { Pattern, Topic }

// Each of these limits a tenant's exports, and separately its imports.
const max_per_partner = 64
const max_per_tenant = 2_000

// One side's terms, found by the tenant that made them and then by its partner.
type Terms<T: Copy + Owned> = store.Table<(Name, Name), List<T>>

pub type Agreements {
  exports: Terms<Pattern> = store.Table(),
  imports: Terms<Renaming> = store.Table(),
}

pub Agreements is store.Tables

pub fn Agreements.new() -> Agreements { Agreements {} }

// ## Where a message goes

// A topic in one tenant's space.
pub data Address { tenant: Name, topic: Topic }

// Returns each address at which a message published by `from` appears, once. A message that has
// crossed goes no further, since its publisher has agreed nothing with a third tenant.
pub fn Agreements.addresses(self, from: Name, topic: Topic) -> List<Address> {
  var found: List<Address> = [Address { tenant: from, topic }]
  for row in @exports.all().under(from) {
    if not row.value().any(pattern => pattern.matches(topic)) { continue }
    (_, to) = row.key()
    found.append(@imported_names(to, from, topic).map(name => Address { tenant: to, topic: name }))
  }

  found
}

fn Agreements.imported_names(self, to: Name, from: Name, topic: Topic) -> List<Topic> {
  var names = List<Topic>()
  for renaming in @imports.get((to, from)) else [] {
    if renaming.apply(topic) is some(name) { names.push_unique(name) }
  }

  names
}

// ## Making and withdrawing them

pub fn Agreements.add_export(edit self, from: Name, to: Name, pattern: Pattern) {
  add(edit @exports, from, to, pattern)
}

pub fn Agreements.remove_export(edit self, from: Name, to: Name, pattern: Pattern) {
  remove(edit @exports, from, to, pattern)
}

pub fn Agreements.add_import(edit self, to: Name, from: Name, renaming: Renaming) {
  add(edit @imports, to, from, renaming)
}

pub fn Agreements.remove_import(edit self, to: Name, from: Name, renaming: Renaming) {
  remove(edit @imports, to, from, renaming)
}

fn add<T: Copy + Owned + Equal>(edit terms: Terms<T>, owner: Name, partner: Name, term: T) {
  if owner == partner { fail Refusal.bad }
  current = terms.get((owner, partner)) else []
  if current.has(term) { return }
  total = terms.all().under(owner).map(row => row.value().size).sum()
  if current.size >= max_per_partner or total >= max_per_tenant { fail Refusal.many }
  terms.put((owner, partner), current + [term])
}

fn remove<T: Copy + Owned + Equal>(edit terms: Terms<T>, owner: Name, partner: Name, term: T) {
  current = terms.get((owner, partner)) else []
  if not current.has(term) { fail Refusal.missing }
  rest = current.filter(other => other != term)
  if rest.is_empty() { terms.remove((owner, partner)) } else { terms.put((owner, partner), rest) }
}

// A tenant's own terms, as the requests that would make them.
pub fn Agreements.listed(self, tenant: Name) -> List<Text> {
  var lines = List<Text>()
  for row in @exports.all().under(tenant) {
    for pattern in row.value() { lines.push("EXPORT {row.key().1} {pattern.text()}") }
  }

  for row in @imports.all().under(tenant) {
    for renaming in row.value() { lines.push("IMPORT {row.key().1} {renaming.text()}") }
  }

  lines
}
