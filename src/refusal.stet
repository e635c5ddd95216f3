// Why a request was refused. Nothing has changed, and the client is told the case's name: after
// "BYE" if its connection then ends, and otherwise after "ERR". README.md lists them for users.
pub type Refusal =
  | unknown  // There's no such command for this client. The connection ends.
  | denied  // The sign-in failed. The connection ends.
  | revoked  // The key that the client signed in with is no longer good. The connection ends.
  | slow  // The client fell too far behind, and has missed what came next. The connection ends.
  | full  // The broker has no room for another of this tenant's clients. The connection ends.
  | too_long  // A line or a payload is over its limit. The connection ends.
  | unframed  // A payload's size is missing or wrong. The connection ends.
  | bad  // An argument is missing, malformed or out of range.
  | missing  // What the request names doesn't exist.
  | exists  // A tenant already has that name.
  | many  // The tenant has as many connections, subscriptions or agreements as it may.
  | allowance  // The copies that fall to the publisher are more than it has left.
  | unavailable  // The broker can't do that just now, as when its disk is full.

pub fn Refusal.ends_connection(self) -> Bool {
  self is :unknown | :denied | :revoked | :slow | :full | :too_long | :unframed
}

pub fn Refusal.reply(self) -> Text { "ERR {@name}\n" }

pub fn Refusal.goodbye(self) -> Text { "BYE {@name}\n" }
