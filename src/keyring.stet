// The keys that clients sign in with. A tenant may have several, each with a label, so that it can
// move to a new one before the old one is revoked. Only their hashes are kept.
import codec
import sha256
import server/store
import ./names { Name }
import ./refusal { Refusal }

type Hash = [u8; 32]

pub type Keyring { hashes: store.Table<(Name, Name), Hash> = store.Table() }

pub Keyring is store.Tables

// Shows that a client knew one of this tenant's keys. Only `sign_in` makes one. A connection can
// outlive its key, so ask `is_current` before each use.
pub type Pass { pub readonly tenant: Name, label: Name, hash: Hash }

pub fn Keyring.new() -> Keyring { Keyring {} }

pub fn new_secret() -> Text { codec.hex(Random.bytes(16)) }

// This replaces any key that has the same label.
pub fn Keyring.issue(edit self, tenant: Name, label: Name, secret: Str) {
  @hashes.put((tenant, label), sha256.sha256(secret))
}

pub fn Keyring.revoke(edit self, tenant: Name, label: Name) {
  if not @hashes.has((tenant, label)) { fail Refusal.missing }
  @hashes.remove((tenant, label))
}

pub fn Keyring.labels(self, tenant: Name) -> List<Name> {
  @hashes.all().under(tenant).keys().map(((_, label)) => label)
}

pub fn Keyring.sign_in(self, tenant: Name, secret: Str) -> Pass? {
  hash = sha256.sha256(secret)
  for label in @labels(tenant) {
    pass = Pass { tenant, label, hash }
    if @is_current(pass) { return pass }
  }

  none
}

pub fn Keyring.is_current(self, pass: Pass) -> Bool {
  @hashes.get((pass.tenant, pass.label)) == pass.hash
}
