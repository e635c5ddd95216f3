// How tenants, keys and clients are named.

// The name of a tenant, or the label of one of its keys.
pub type Name = Text where is_name(it)

fn is_name(text: Str) -> Bool {
  1 <= text.size <= 32 and text.bytes.all(byte => byte is 'a'..='z' | '0'..='9' | '-')
}

// A signed-in connection. No two have the same number while the broker runs.
pub data ClientId { tenant: Name, number: Int }
