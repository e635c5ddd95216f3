// How fast a client has been reading its copies. A batch is charged before it's written, so it has
// to be small enough to arrive in the few seconds that a shutdown or a revocation leaves.

const batch_time = 500ms

// The weight of the batches so far, and the time that they took to write. Older ones count for
// less, but not for nothing, since TCP may take one whole batch at once however slow its reader is.
pub type Pace { weight: Int = 0, time: Duration = 0s }

pub fn Pace.new() -> Pace { Pace {} }

pub fn Pace.record(edit self, weight: Int, time: Duration) {
  @weight = @weight * 3 / 4 + weight
  @time = @time * 3 / 4 + time
}

// The most weight that the client can be expected to read in time.
pub fn Pace.batch_limit(self) -> Int {
  if @time.micros() == 0 { Int.max_value() } else { @weight * batch_time.micros() / @time.micros() }
}
