test "a slow reader is held to half a second's worth, even if TCP takes one batch at once" {
  var pace = Pace()
  pace.record(1_000_000, 1s)
  expect pace.batch_limit() == 500_000
  pace.record(375_000, 0s)
  expect pace.batch_limit() == 750_000
}

test "a prompt reader isn't held back, and soon makes up for a stall" {
  var pace = Pace()
  expect pace.batch_limit() > 16 << 20
  pace.record(256 << 10, 30s)
  for _ in 0..20 { pace.record(max(256 << 10, pace.batch_limit()), 1ms) }
  expect pace.batch_limit() > 16 << 20
}
