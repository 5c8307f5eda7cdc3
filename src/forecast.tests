const mb = 1_000_000

// The first pass copies at 100 MB/s.
fn after_first_pass() -> Rates {
  var rates = Rates {}
  rates.record(Measurement {
    new_bytes: 1000 * mb,
    reread_bytes: 0,
    window: none,
    copied_bytes: 1000 * mb,
    copy_time: 10s,
    overhead: 100ms,
  })

  rates
}

fn after_second_pass(new_bytes: Size, reread_bytes: Size) -> Rates {
  var rates = after_first_pass()
  copied_bytes = new_bytes + reread_bytes
  copy_time = 10ms * (copied_bytes / mb)
  rates.record(Measurement {
    new_bytes,
    reread_bytes,
    window: 10s,
    copied_bytes,
    copy_time,
    overhead: 100ms,
  })

  rates
}

test "nothing fits until the rate of change has been measured" {
  expect Rates {}.expected_pause(0s) is none and after_first_pass().expected_pause(0s) is none
  expect not fits(none, forever)
}

test "new data grows with the time since the scan" {
  rates = after_second_pass(200 * mb, 0)  // 20 MB/s
  expect rates.expected_pause(0s) == 100ms
  expect rates.expected_pause(2s) == 100ms + 400ms
  expect rates.expected_pause(20s) == 100ms + 4s
}

test "a large file that keeps changing costs its whole size, however short the wait" {
  expect after_second_pass(0, 500 * mb).expected_pause(1ms) == 100ms + 5s
}

test "a quiet pass leaves only the overhead, and doesn't change the copy rate" {
  rates = after_second_pass(0, 0)
  expect rates.expected_pause(1h) == 100ms and rates.time_to_copy(100 * mb) == 1s
}

test "a disk that slows down soon outweighs a fast first pass" {
  var rates = after_first_pass()
  for _ in 0..12 {
    rates.record(Measurement {
      new_bytes: 10 * mb,
      reread_bytes: 0,
      window: 1s,
      copied_bytes: 10 * mb,
      copy_time: 1s,
      overhead: 0s,
    })
  }

  expect rates.time_to_copy(10 * mb) is some(time) and 980ms < time <= 1s
}

test "an absurd backlog never wraps around into a short pause" {
  var rates = Rates {}
  rates.record(Measurement {
    new_bytes: 1,
    reread_bytes: 0,
    window: 0s,
    copied_bytes: 1,
    copy_time: 24h,
    overhead: 1s,
  })

  expect not fits(rates.time_to_copy(Size.largest()), 24h * 365)
  expect not fits(rates.expected_pause(24h), 24h * 365)
}

test "more waiting never makes the forecast shorter" (
  new_bytes: u32,
  reread_bytes: u32,
  ms: u32,
  more: u32,
) {
  rates = after_second_pass(new_bytes, reread_bytes)
  sooner = rates.expected_pause(1ms * ms) else panic("there have been two passes")
  expect rates.expected_pause(1ms * ms + 1ms * more) is some(later) and 100ms <= sooner <= later
}

expect fits(2s, 3s) and not fits(2001ms, 3s)
