// Lines a zone's new runs up with its old ones, so that a small move across midnight counts as a
// small one. The new runs begin `lag` minutes after their program's starts.
import ./site { Schedule }
import ./week { ClockTime, Days, day_minutes }

const half_day = day_minutes / 2

// What each day that's gained or lost counts, where moving a zone's runs by one minute counts 1.
const cost_of_day_swapped = 60

// The times are in order, and count from the midnight that begins an old watering day.
pub data Reading { is_on_old_days: Bool, was: List<Int>, now: List<Int> }

pub fn Reading.of(before: Schedule, after: Schedule, lag: Int) -> Reading {
  if stays_daily(before, after.days) { return daily_reading(before.starts, after.starts, lag) }

  // A turn at the end of a very long cycle can be under 12 hours from an old run two days on.
  far = on_day(2, before, after, lag)
  if far.common_move() is not none { return far }
  on_day(day_offset(before, after.days, after.starts, lag), before, after, lag)
}

pub fn Reading.first_move(self) -> Int { @now[0] - @was[0] }

pub fn Reading.last_move(self) -> Int { @now[@now.size - 1] - @was[@was.size - 1] }

pub fn Reading.moves_alike(self) -> Bool { @now == @was.map(time => time + @first_move()) }

// The amount, under 12 hours, by which all of the week's runs have moved.
fn Reading.common_move(self) -> Int? {
  move = @first_move()
  is_common = @is_on_old_days and @moves_alike()
  if is_common and move.abs() < half_day { move } else { none }
}

pub fn stays_daily(before: Schedule, days: Days) -> Bool {
  before.days == week.daily and days == week.daily
}

fn on_day(offset: Int, before: Schedule, after: Schedule, lag: Int) -> Reading {
  Reading {
    is_on_old_days: after.days.later_by(offset) == before.days,
    was: day_from(0, before.starts, 0),
    now: after.starts.map(start => start + lag - offset * day_minutes),
  }
}

// Which day the runs are read as belonging to: -1 for the day before their program's own, and 1 for
// the day after. Those two only count if the zone would then begin under 12 hours from its old
// time.
fn day_offset(before: Schedule, days: Days, starts: [ClockTime], lag: Int) -> Int {
  move = starts[0] + lag - before.starts[0]
  other = move.sign()
  if (move - other * day_minutes).abs() >= half_day { return 0 }

  offsets = [0, other]
  if offsets.first_where(each => days.later_by(each) == before.days) is some(offset) {
    return offset
  }

  offsets.min_by(each => distance(starts, lag - each * day_minutes, before.starts))
    else panic("there are two")
}

// Any reading leaves a daily zone on its old days, so any new run can stand for its old first one.
fn daily_reading(old_starts: [ClockTime], starts: [ClockTime], lag: Int) -> Reading {
  as_listed = nearest_reading(day_from(0, old_starts, 0), starts, lag)
  if max(as_listed.first_move().abs(), as_listed.last_move().abs()) <= half_day { return as_listed }

  // The old runs may be one night's, which only midnight sets so far apart.
  by_night = nearest_reading(day_from(-half_day, old_starts, 0), starts, lag)
  if by_night.rank() < as_listed.rank() { by_night } else { as_listed }
}

fn nearest_reading(was: [Int], starts: [ClockTime], lag: Int) -> Reading {
  // A tie goes to the program's own day, and then to the calendar's.
  beginnings =
    [lag, 0] + day_from(was[0] - day_minutes, starts, lag) + day_from(was[0], starts, lag)
  readings =
    beginnings.map(from => Reading { is_on_old_days: true, was, now: day_from(from, starts, lag) })

  readings.min_by(reading => reading.rank()) else panic("there are readings")
}

// The smallest common move comes first, and then whatever moves the first and last runs least.
fn Reading.rank(self) -> (Bool, Int) {
  (@common_move() is none, @first_move().abs() + @last_move().abs())
}

// The times of a daily zone's runs in the 24 hours that begin at `from`.
fn day_from(from: Int, starts: [ClockTime], lag: Int) -> List<Int> {
  starts.map(start => from + (start + lag - from).floor_mod(day_minutes)).sorted()
}

// How far a zone's runs have moved, and off how many days. It counts from the old runs to the new
// and back, so moving them all by one minute counts 2.
pub fn round_trip(before: Schedule, days: Days, starts: [ClockTime], lag: Int) -> Int {
  if stays_daily(before, days) {
    from_old = clock_distance(before.starts, -lag, starts)

    // A run that has gone far is no nearer for landing beside another of the old ones.
    return from_old + max(from_old, clock_distance(starts, lag, before.starts))
  }

  offset = day_offset(before, days, starts, lag)
  distance(starts, lag - offset * day_minutes, before.starts)
    + 2 * cost_of_day_swapped * days.later_by(offset).differences(before.days)
}

// It looks both ways, so that losing an evening run counts as well as gaining one.
fn distance(times: [ClockTime], shift: Int, others: [ClockTime]) -> Int {
  mean_distance(times, shift, others) + mean_distance(others, -shift, times)
}

// How far it is on average from one of `times`, moved by `shift`, to the nearest of `others`.
fn mean_distance(times: [ClockTime], shift: Int, others: [ClockTime]) -> Int {
  var total = 0, nearest = 0
  for time in times {
    moved = time + shift
    while others.get(nearest + 1) is some(next) and next - moved < moved - others[nearest] {
      nearest += 1
    }

    total += (others[nearest] - moved).abs()
  }

  total.ceil_div(times.size)
}

// The same for runs that come every day, so that the nearest may be on the other side of midnight.
fn clock_distance(times: [ClockTime], shift: Int, others: [ClockTime]) -> Int {
  var total = 0
  for time in times {
    moved = (time + shift).floor_mod(day_minutes)
    next = others.partition_point(other => other < moved)
    earlier = others.get(next - 1) else (others[others.size - 1] - day_minutes)
    later = others.get(next) else (others[0] + day_minutes)
    total += min(moved - earlier, later - moved)
  }

  total.ceil_div(times.size)
}
