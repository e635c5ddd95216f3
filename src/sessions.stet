// A client that has signed in, and the only two ways to make a change in its name.
import server/marks
import ./keyring { Pass }
import ./names { ClientId }
import ./refusal { Refusal }
import ./state { change, State }

pub type Session { pub readonly client: ClientId, pub readonly pass: Pass }
  claim @client.tenant == @pass.tenant

pub fn Session.new(client: ClientId, pass: Pass) -> Session {
  proved require client.tenant == pass.tenant

  Session { client, pass }
}

pub fn Session.check_key(self, state: State) {
  if not state.keyring.is_current(@pass) { fail Refusal.revoked }
}

// What a change does, given the client whose key has just been checked.
type ClientEdit<T> = pure fn(edit State, ClientId) -> T fails Refusal allowing marks.InTx

// A change may wait its turn behind a revocation, so the key is checked inside it.
pub fn Session.change<T: Copy + Owned>(self, apply: ClientEdit<T>) -> T {
  claim if succeeds { keyring.Keyring.is_current(pass: @pass) returned true }

  change((state, _) => {
    @check_key(state)
    apply(edit state, @client)
  })
}

// For a change that has to work even when memory or disk is short: one that takes something away,
// or the sign-in that has to come before that. A hand-over uses it for the sake of memory alone.
pub fn Session.change_with_reserve<T: Copy + Owned>(self, apply: ClientEdit<T>) -> T {
  claim if succeeds { keyring.Keyring.is_current(pass: @pass) returned true }

  change((state, tx) => {
    tx.allow_when_full()
    @check_key(state)
    apply(edit state, @client)
  })
}
