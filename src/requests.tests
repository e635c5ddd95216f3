import ./topics { topic }

fn request_in(input: [u8]) -> Request? { read_frame(input)?.request }

test "any payload is read back, but not before all of its frame has arrived" (
  payload: List<u8>,
  following: List<u8>,
  uses_crlf: Bool,
) {
  ending = if uses_crlf { "\r\n" } else { "\n" }
  frame = concat(["PUB a.b {payload.size}{ending}", payload, ending])
  for size in 0..frame.size { expect read_frame(frame[..size]) is none }

  request = Request.publish(Publication { topic: topic("a.b"), payload: Frozen.of(payload) })
  expect read_frame(frame + following) == Frame { request, size: frame.size }
}

test "a publish to a bad topic is skipped along with its payload" {
  expect read_frame("PUB a.* 5\nPING\n\nPING\n") == Frame { request: :invalid(:bad), size: 16 }
}

test "a publish whose size is missing or wrong ends the connection" {
  input = each("PUB\n", "PUB a\n", "PUB a b 1\n", "PUB a -1\n", "PUB a 1\nxy", "PUB a 1\nx\r\r")
  expect request_in(input) == :invalid(:unframed)
}

test "a line has at most 1,024 bytes, and a payload 65,536" {
  expect request_in("PING".pad_end(1024) + "\r") is none
  expect request_in("PING".pad_end(1024) + "\r\n") == :ping
  expect request_in("PING".pad_end(1025)) == :invalid(:too_long)
  expect request_in("PUB a 65536\n") is none
  expect request_in("PUB a 65537\n") == :invalid(:too_long)
}

test "no input makes the reader panic" (start: Bool, input: List<u8>) {
  _ = read_frame(concat([if start { "PUB a " } else { "" }, input]))
}
