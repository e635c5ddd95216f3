// A message as one tenant sees it. All of that tenant's copies share it.
import ./accounts { Budget, Kind }
import ./names { Name }
import ./topics { Topic }

// Roughly the memory that a place in an outbox takes.
const item_weight = 256

// Only the topic's text is kept. Its words could take five times the memory that it's weighed at.
pub type Message {
  pub readonly number: Size,  // One publish has the same number under each of its names.
  pub readonly from: Name,
  pub readonly to: Name,
  pub readonly topic: ProofOnly<Topic>,
  pub readonly topic_text: Text,
  pub readonly payload: Frozen<List<u8>>,
}

pub fn Message.new(
  number: Size,
  from: Name,
  to: Name,
  topic: Topic,
  payload: Frozen<List<u8>>,
) -> Message {
  claim result.topic == topic and result.topic_text == topics.join(topic)

  Message { number, from, to, topic: proof_only(topic), topic_text: topics.join(topic), payload }
}

// Roughly the memory that a copy takes apart from its payload.
pub fn Message.overhead(self) -> Int { item_weight + @topic_text.bytes.count(byte => byte != '.') }

// Roughly the memory that a copy would take if it shared nothing.
pub fn Message.weight(self) -> Int { @overhead() + @payload.size }

// What waits for a client: a copy and how it's paid for, or word that it has missed some from this
// publisher.
pub type Item = message(Frozen<Message>, Kind) | gap(from: Name)

pub fn Item.from(self) -> Name {
  match self {
    :message(message, _) => message.from
    :gap(from) => from
  }
}

// A gap is free, so it has none.
pub fn Item.budget(self) -> Budget? {
  match self {
    :message(message, :cap) => Budget { payer: message.from, kind: :cap, partner: message.to }
    :message(message, :cover) => Budget { payer: message.to, kind: :cover, partner: message.from }
    :gap(_) => none
  }
}

pub spec fn Item.is_paid_by(self, tenant: Name) -> Bool { @budget()?.payer == tenant }

pub fn Item.weight(self) -> Int {
  match self {
    :message(message, _) => message.weight()
    :gap(_) => item_weight
  }
}
