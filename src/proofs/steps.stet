// Lemmas about the multiples of a step.
import /src/week { ClockTime, Step, day_minutes }

pub proof fn a_step_apart(earlier: Int, later: Int, step: Step) {
  require earlier % step == 0, later % step == 0
  claim (later - earlier) % step == 0
  claim later <= earlier or later >= earlier + step
}

pub proof fn stays_on_step(first: Int, count: Int, spacing: Int, step: Step) {
  require first % step == 0, spacing % step == 0
  claim (first + count * spacing) % step == 0
}

// Between two times that are on the step, the least wait may as well be rounded up to it.
proof fn rounding_loses_nothing(earlier: Int, later: Int, least: Int, rounded: Int, step: Step) {
  require earlier % step == 0, later % step == 0
  require least <= rounded < least + step, rounded % step == 0
  claim (later - earlier >= least) == (later - earlier >= rounded)
}

// Each start is this far from the next, and the last is from the first one's repeat.
pub spec fn are_spaced(starts: [ClockTime], least: Int, repeats_after: Int) -> Bool {
  starts.size > 0
    and (every at in 1..starts.size { starts[at] - starts[at - 1] >= least })
    and starts[0] + repeats_after - starts[starts.size - 1] >= least
}

pub proof fn spacing_rounds_up(
  starts: [ClockTime],
  least: Int,
  rounded: Int,
  days: Int,
  step: Step,
) {
  require starts.size > 0, every start in starts { start % step == 0 }
  require least <= rounded < least + step, rounded % step == 0
  claim are_spaced(starts, least, days * day_minutes)
    == are_spaced(starts, rounded, days * day_minutes)

  prove every at in 1..starts.size {
    (starts[at] - starts[at - 1] >= least) == (starts[at] - starts[at - 1] >= rounded)
  } by {
    rounding_loses_nothing(starts[at - 1], starts[at], least, rounded, step)
  }

  // Whole days later, the first start is still on its step.
  stays_on_step(starts[0], days * 24, 60, step)

  // The same goes for the wait until the next watering day.
  rounding_loses_nothing(
    starts[starts.size - 1],
    starts[0] + days * day_minutes,
    least,
    rounded,
    step,
  )
}
