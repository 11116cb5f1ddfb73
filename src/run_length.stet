// Chooses the run lengths that match a zone's weekly water.
import ./site { Minutes, Percent }
import ./week { week_minutes }

type PerWeek = Int where 1 <= it <= week_minutes

// A Percent's units are hundredths of one percent.
spec fn is_close(total: Int, wanted: Int, tolerance: Percent) -> Bool {
  (total - wanted).abs() * 10_000 <= wanted * tolerance.units
}

// Returns the length, of at most `limit`, at which so many runs come closest to `wanted` minutes.
// A tie goes to the one that uses less water.
pub fn closest(wanted: PerWeek, runs: PerWeek, limit: Minutes, tolerance: Percent) -> Minutes? {
  claim if result is some(length) {
    length <= limit and is_close(length * runs, wanted, tolerance)
  }

  claim if result is some(length) {
    every other in 1..=limit {
      (length * runs - wanted).abs() <= (other * runs - wanted).abs()
    }
  }

  claim if result is none {
    every other in 1..=limit { not is_close(other * runs, wanted, tolerance) }
  }

  rounded = wanted / runs + if wanted % runs * 2 > runs { 1 } else { 0 }
  length = rounded.clamp(1, limit)
  if (length * runs - wanted).abs() * 10_000 <= wanted * tolerance.units { length } else { none }
}

expect closest(90, 6, 20, 0) == 15
expect closest(90, 4, 30, 5) == 22    // 88 and 92 are equally close.
expect closest(100, 5, 18, 10) == 18  // It's held to the limit, which is just close enough.
expect closest(100, 5, 18, 9.99) is none
expect closest(3, 7, 10, 100) is none  // Even a minute at a time is too much.

// Returns the least length, of at most `limit`, at which so many runs are within the tolerance.
pub fn shortest(wanted: PerWeek, runs: PerWeek, limit: Minutes, tolerance: Percent) -> Minutes? {
  claim if result is some(length) {
    length <= limit and is_close(length * runs, wanted, tolerance)
  }

  claim every other in 1..=limit {
    if is_close(other * runs, wanted, tolerance) { result is some(length) and length <= other }
  }

  leeway = wanted * tolerance.units / 10_000
  length = max((wanted - leeway).ceil_div(runs), 1)
  if length <= limit and length * runs <= wanted + leeway { length } else { none }
}

expect shortest(231, 7, 40, 10) == 30
expect shortest(100, 5, 40, 10) == 18  // That's exactly 10% less.
expect shortest(100, 5, 40, 9.99) == 19
expect shortest(100, 5, 40, 100) == 1  // A run of 0 would leave the zone dry.
expect shortest(10, 7, 40, 10) is none
