// Chooses the run lengths that match a zone's weekly water, from those that its controller accepts.
import ./site { Limits, Minutes, Percent }
import ./week { week_minutes }

type PerWeek = Int where 1 <= it <= week_minutes

// A Percent's units are hundredths of one percent.
spec fn is_close(total: Int, wanted: Int, tolerance: Percent) -> Bool {
  (total - wanted).abs() * 10_000 <= wanted * tolerance.units
}

// Returns the length, of at most `longest`, at which so many runs come closest to `wanted` minutes.
// A tie goes to the one that uses less water.
pub fn closest(
  wanted: PerWeek,
  runs: PerWeek,
  longest: Minutes,
  tolerance: Percent,
  limits: Limits,
) -> Minutes? {
  claim if result is some(length) {
    length <= longest
      and limits.accepts_length(length)
      and is_close(length * runs, wanted, tolerance)
  }

  claim if result is some(length) {
    every other in 1..=longest {
      if limits.accepts_length(other) {
        miss = (length * runs - wanted).abs()
        other_miss = (other * runs - wanted).abs()
        miss < other_miss or (miss == other_miss and length <= other)
      }
    }
  }

  claim if result is none {
    every other in 1..=longest {
      not (limits.accepts_length(other) and is_close(other * runs, wanted, tolerance))
    }
  }

  most = limits.length_at_most(longest)
  below = limits.length_at_most((wanted / runs).clamp(1, most))
  above = limits.length_at_least(min(below + 1, most))
  length = if above * runs - wanted < wanted - below * runs { above } else { below }
  if (length * runs - wanted).abs() * 10_000 <= wanted * tolerance.units { length } else { none }
}

expect closest(90, 6, 20, 0, Limits {}) == 15
expect closest(90, 4, 30, 5, Limits {}) == 22  // 88 and 92 are equally close.

// It's held to the longest, which is just close enough.
expect closest(100, 5, 18, 10, Limits {}) == 18
expect closest(100, 5, 18, 9.99, Limits {}) is none
expect closest(3, 7, 10, 100, Limits {}) is none  // Even a minute at a time is too much.

const in_tens = Limits { long_step: 10 }

test closest {
  57, 1, 120, 10, in_tens  => 57
  65, 1, 120, 10, in_tens  => 60
  151, 2, 120, 10, in_tens => 80
  129, 1, 129, 10, in_tens => 120
  75, 1, 120, 5, in_tens   => none
}

// Returns the least length, of at most `longest`, at which so many runs are within the tolerance.
pub fn shortest(
  wanted: PerWeek,
  runs: PerWeek,
  longest: Minutes,
  tolerance: Percent,
  limits: Limits,
) -> Minutes? {
  claim if result is some(length) {
    length <= longest
      and limits.accepts_length(length)
      and is_close(length * runs, wanted, tolerance)
  }

  claim every other in 1..=longest {
    if limits.accepts_length(other) and is_close(other * runs, wanted, tolerance) {
      result is some(length) and length <= other
    }
  }

  leeway = wanted * tolerance.units / 10_000
  length = limits.length_at_least(try Minutes.of(max((wanted - leeway).ceil_div(runs), 1)))
  if length <= longest and length * runs <= wanted + leeway { length } else { none }
}

expect shortest(231, 7, 40, 10, Limits {}) == 30
expect shortest(100, 5, 40, 10, Limits {}) == 18  // That's exactly 10% less.
expect shortest(100, 5, 40, 9.99, Limits {}) == 19
expect shortest(100, 5, 40, 100, Limits {}) == 1  // A run of 0 would leave the zone dry.
expect shortest(10, 7, 40, 10, Limits {}) is none

test shortest {
  120, 1, 125, 10, in_tens => 110
  120, 1, 109, 10, in_tens => none
  65, 1, 120, 10, in_tens  => 59
  75, 1, 120, 5, in_tens   => none
}
