// Predicts how long a pause would take, from what the passes so far have measured.

// What one pass measured.
pub data Measurement {
  new_bytes: Size,      // what had appeared since the scan before
  reread_bytes: Size,   // what had to be read again, in files that were already copied
  window: Duration?,    // the time since that scan, if there was one
  copied_bytes: Size,   // how much of those two was still there to copy
  copy_time: Duration,  // copying, syncing and reading back
  overhead: Duration,   // all else that a pause has to do, such as the scan
}

pub type Rates {
  latest: Measurement? = none,
  // Each pass that copies something halves these first, so recent passes count the most.
  pub readonly copied_bytes: Size = 0,
  copy_time: Duration = 0s,
}

pub fn Rates.new() -> Rates { Rates {} }

pub fn Rates.record(edit self, pass: Measurement) {
  @latest = pass
  if pass.copied_bytes > 0 {
    @copied_bytes = @copied_bytes / 2 + pass.copied_bytes
    @copy_time = @copy_time / 2 + pass.copy_time
  }
}

// Returns `time * part / whole`, which is `forever` if that's too long for a Duration.
fn scaled(time: Duration, part: Size, whole: Size) -> Duration {
  require whole > 0

  micros = Int.of(i128(time.micros()) * i128(part) / i128(whole)) else return forever
  Duration.checked_from_micros(micros) else forever
}

// Returns none if there's something to copy and no copy has been timed.
pub fn Rates.time_to_copy(self, bytes: Size) -> Duration? {
  if bytes == 0 { return 0s }
  if @copied_bytes == 0 { return none }
  scaled(@copy_time, bytes, @copied_bytes)
}

// A pause that began now would copy the new data that has come since the last scan. A file that had
// to be read again probably will be once more, however little time has passed.
//
// Returns none until two scans have shown how fast the tree changes.
pub fn Rates.expected_pause(self, since_scan: Duration) -> Duration? {
  pass = try @latest
  window = try Size.of((try pass.window).micros())
  elapsed = try Size.of(since_scan.micros())
  new_time = scaled(try @time_to_copy(pass.new_bytes), elapsed, max(window, 1))
  pass.overhead + new_time + try @time_to_copy(pass.reread_bytes)
}

// The pause would end in time, even if it took half as long again as expected.
pub spec fn has_margin(expected: Duration?, limit: Duration) -> Bool {
  expected is some(time) and time.micros() + time.micros() / 2 <= limit.micros()
}

// Disks are uneven, so a pause has to fit even if it takes half as long again as expected.
pub fn fits(expected: Duration?, limit: Duration) -> Bool {
  claim if result { has_margin(expected, limit) }
  claim if expected is some(time) and 0 <= 2 * time.micros() <= limit.micros() { result }

  expected is some(time) and 3 * time.micros() <= 2 * limit.micros()
}
