// The keys that clients sign in with. A tenant may have several, each with a label, so that it can
// move to a new one before the old one is revoked. Only their hashes are kept.
import codec
import sha256
import server/store
import ./names { Name }
import ./refusal { Refusal }

type Hash = [u8; 32]

pub type Keyring { hashes: store.Table<(Name, Name), Hash> = store.Table() }

pub Keyring is store.Tables

// Shows that a client knew one of this tenant's keys. Only `sign_in` makes one. A connection can
// outlive its key, so ask `is_current` before each use.
pub type Pass { pub readonly tenant: Name, label: Name, hash: Hash }

// What a client signs in with. Only `new_secret` makes one, so no key can have a weaker one.
pub type Secret { pub readonly text: Text }

pub fn Keyring.new() -> Keyring { Keyring {} }

pub fn new_secret() -> Secret {
  // It's too long to guess: at least 128 bits, all of them newly drawn.
  claim any Random.bytes(_) returned drawn { drawn.size >= 16 and result.text == codec.hex(drawn) }

  Secret { text: codec.hex(Random.bytes(16)) }
}

// The hash of the secret that this key has now, if there's such a key.
spec fn Keyring.hash_of(self, tenant: Name, label: Name) -> Hash? { @hashes.row((tenant, label)) }

// This replaces any key that has the same label.
pub fn Keyring.issue(edit self, tenant: Name, label: Name, secret: Secret) {
  claim @hash_of(tenant, label) == sha256.sha256(secret.text)
  claim @hashes.differs_only_at(old @hashes, (tenant, label))

  @hashes.put((tenant, label), sha256.sha256(secret.text))
}

pub fn Keyring.revoke(edit self, tenant: Name, label: Name) {
  // It signs out everyone who used this key, and nobody else.
  claim every pass: Pass {
    @is_current(pass)
      == ((old self).is_current(pass) and (pass.tenant, pass.label) != (tenant, label))
  }

  if not @hashes.has((tenant, label)) { fail Refusal.missing }
  @hashes.remove((tenant, label))
}

pub fn Keyring.labels(self, tenant: Name) -> List<Name> {
  @hashes.all().under(tenant).keys().map(((_, label)) => label)
}

pub fn Keyring.sign_in(self, tenant: Name, secret: Str) -> Pass? {
  // A secret opens a tenant exactly when its hash is that of one of the tenant's current keys.
  claim if result is some(pass) {
    pass.tenant == tenant
      and @hash_of(tenant, pass.label) == sha256.sha256(secret)
      and @is_current(pass)
  }

  claim every label: Name {
    if @hash_of(tenant, label) == sha256.sha256(secret) { result is not none }
  }

  hash = sha256.sha256(secret)
  for label in @labels(tenant) {
    pass = Pass { tenant, label, hash }
    if @is_current(pass) { return pass }
  }

  none
}

pub fn Keyring.is_current(self, pass: Pass) -> Bool {
  claim result == (@hash_of(pass.tenant, pass.label) == pass.hash)

  @hashes.get((pass.tenant, pass.label)) == pass.hash
}
