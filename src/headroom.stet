// Whether the disk has room for a charge. The store's reserve is for withdrawals, but it lets any
// change that frees memory use it, as a hand-over does. So a hand-over has to ask here first.
import unix { FileInfo }

// A trial write gives the store's own answer, but waits for the disk. So it's skipped while this
// much is free, though not for good, since a quota can be used up without that showing.
const plenty = 64 << 20
const skips_per_trial = 1_000

pub shared port Headroom = Gauge { folder, skip_trial, note_write }
pub type Gauge { data: Path, skips_left: Size = skips_per_trial }

pub fn new(data: Path) -> Gauge { Gauge { data } }

pub fn Gauge.folder(self) -> Path { @data }

pub fn Gauge.skip_trial(edit self) -> Bool {
  if @skips_left == 0 { return false }
  @skips_left -= 1
  true
}

pub fn Gauge.note_write(edit self, was_saved: Bool) {
  @skips_left = if was_saved { skips_per_trial } else { 0 }
}

// `trial` makes a change that neither adds nor frees anything, and returns whether it was saved.
pub fn has_room<E>(trial: fn() -> Bool fails E) -> Bool {
  has_plenty = FileInfo.disk_space(Headroom.folder()) is :ok(space) and space.available >= plenty
  if has_plenty and Headroom.skip_trial() { return true }

  was_saved = trial()
  Headroom.note_write(was_saved)
  was_saved
}
