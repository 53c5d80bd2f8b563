// Converts between megabytes and minutes. A megabyte is a million bytes, or 8,000 kilobits.

// A speed in kilobits a second, up to a terabit.
pub type Kbps = Int where 1 <= it <= 1_000_000_000

pub spec fn can_copy(speed: Int, megabytes: Int, minutes: Int) -> Bool {
  megabytes * 8000 <= minutes * 60 * speed
}

// The most whole megabytes that can be copied in this time.
pub fn megabytes_in(minutes: Int, speed: Kbps) -> Int {
  require minutes >= 0
  claim can_copy(speed, result, minutes) and not can_copy(speed, result + 1, minutes)

  minutes * 60 * speed / 8000
}

// The fewest whole minutes in which this much can be copied.
pub fn minutes_for(megabytes: Int, speed: Kbps) -> Int {
  require megabytes >= 0
  claim can_copy(speed, megabytes, result) and not can_copy(speed, megabytes, result - 1)

  (megabytes * 8000).ceil_div(60 * speed)
}

test "8 Mbit/s is a megabyte a second" {
  expect megabytes_in(10, 8000) == 600
  expect minutes_for(600, 8000) == 10
}

test "rounding never flatters the link" {
  expect megabytes_in(1, 1000) == 7
  expect minutes_for(601, 8000) == 11
}
