// A message as one tenant sees it. All of that tenant's copies share it.
import ./names { Name }
import ./topics { Topic }

// Only the topic's text is kept. Its words could take five times the memory that it's weighed at.
pub type Message {
  pub readonly number: Size,  // One publish has the same number under each of its names.
  pub readonly from: Name,
  pub readonly topic: ProofOnly<Topic>,
  pub readonly topic_text: Text,
  pub readonly payload: Frozen<List<u8>>,
}

pub fn Message.new(number: Size, from: Name, topic: Topic, payload: Frozen<List<u8>>) -> Message {
  claim result.topic == topic and result.topic_text == topics.join(topic)

  Message { number, from, topic: proof_only(topic), topic_text: topics.join(topic), payload }
}

// Roughly the memory that a copy takes apart from its payload.
pub fn Message.overhead(self) -> Int { 256 + @topic_text.bytes.count(byte => byte != '.') }

// Roughly the memory that a copy would take if it shared nothing.
pub fn Message.weight(self) -> Int { @overhead() + @payload.size }
