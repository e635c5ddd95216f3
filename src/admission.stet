// Whether there's room for another client. `Outboxes.open` asks, and has the claims about this.
import ./refusal { Refusal }

const max_clients_per_tenant = 1_000

// No client gets the broker's last few slots, and only a small tenant's gets any of the last
// eighth.
const operator_slots = 4
const small_tenant_clients = 8

// The broker has `slots` for connections. Clients have `taken` that many, of which `own` are the
// newcomer's tenant's.
pub fn check_room(slots: Int, taken: Int, own: Int) {
  if own >= max_clients_per_tenant { fail Refusal.many }
  kept_free = max(operator_slots, if own < small_tenant_clients { 0 } else { slots / 8 })
  if taken + kept_free >= slots { fail Refusal.full }
}
