import system { Disk, FakeDisk, Fs }
import unix { FileControl }

with Headroom = new("."), Fs, Disk, FileInfo, FileControl = FakeDisk.new()

test "a disk that's full but says otherwise is found out within 1,000 batches" {
  expect List.filled_by(3_000, _ => has_room(() => false))
    == List.filled(1_000, true) + List.filled(2_000, false)

  expect has_room(() => true)
  expect has_room(() => false)  // It's trusted again, so there's no trial.
}
