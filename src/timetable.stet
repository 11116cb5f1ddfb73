// How much of the supply is free at each minute of the week, and so when a cycle could start.
import ./hours
import ./program { Run, RunLength }
import ./site { Flow, Hundredths, Site, Zone }
import ./week { Days, day_minutes, week_minutes }

// Nothing is spare outside the permitted hours.
pub type Timetable { spare: List<Hundredths> }

// The flow that's spare on every one of a program's days. It covers two days from midnight, since a
// cycle may carry on into the next day.
pub type Headroom { levels: List<Level> }

data Level { span: Span, spare: Hundredths }

// Minutes from midnight, including both ends. In a list, spans are in order and don't overlap.
pub data Span { first: Int, last: Int }

pub fn Timetable.new(site: Site) -> Timetable {
  var spare = List.filled(week_minutes, Hundredths.units(0))
  for minute in 0..week_minutes {
    if hours.is_permitted(site.hours, minute) { spare[minute] = site.supply }
  }

  Timetable { spare }
}

pub fn Timetable.book(edit self, runs: [Run]) {
  for run in runs { @change_during(run, spare => spare - run.flow) }
}

pub fn Timetable.release(edit self, runs: [Run]) {
  for run in runs { @change_during(run, spare => spare + run.flow) }
}

// Leaves nothing spare during these runs, which is how it looks to the controller that's busy with
// them.
pub fn Timetable.close(edit self, runs: [Run]) {
  for run in runs { @change_during(run, _ => 0) }
}

fn Timetable.change_during(edit self, run: Run, change: fn(Hundredths) -> Hundredths) {
  end = run.start + run.minutes
  for edit spare in @spare[run.start..min(end, week_minutes)] { spare = change(spare) }
  for edit spare in @spare[..max(end - week_minutes, 0)] { spare = change(spare) }
}

pub fn Timetable.headroom(self, days: Days) -> Headroom {
  var levels = List<Level>()
  for days_later in 0..2 {
    for time, spare in @least_spare(days.list().map(day => (day + days_later) % 7)) {
      minute = days_later * day_minutes + time
      if levels.last() is some(level) and level.spare == spare {
        levels[levels.size - 1].span.last = minute
      } else {
        levels.push(Level { span: Span { first: minute, last: minute }, spare })
      }
    }
  }

  Headroom { levels }
}

// For each time of day, the least that's spare on any of these days.
fn Timetable.least_spare(self, days: [Int]) -> List<Hundredths> {
  var least = copy @spare[days[0] * day_minutes..][..day_minutes]
  for day in days[1..] {
    for time, spare in @spare[day * day_minutes..][..day_minutes] {
      least[time] = min(least[time], spare)
    }
  }

  least
}

// The times of day at which a cycle could start, with enough flow for each valve in its turn.
pub fn Headroom.free_starts(self, zones: [Zone], minutes: [RunLength]) -> List<Span> {
  var free: List<Span> = [Span { first: 0, last: day_minutes - 1 }], delay = 0
  for at, length in minutes {
    if length == 0 { continue }
    free = intersection(free, @starts_that_suit(zones[at].flow, delay, length))
    if free.is_empty() { break }
    delay += length
  }

  free
}

// The starts that give enough flow to a valve that opens `delay` minutes later.
fn Headroom.starts_that_suit(self, flow: Flow, delay: Int, length: Int) -> List<Span> {
  var starts = List<Span>(), enough_since = 0
  for at, level in @levels {
    end = level.span.last + 1
    if level.spare < flow {
      enough_since = end
      continue
    }

    carries_on = @levels.get(at + 1) is some(next) and next.spare >= flow
    if not carries_on and end - enough_since >= length {
      starts.push(Span { first: enough_since - delay, last: end - length - delay })
    }
  }

  starts
}

fn intersection(left: [Span], right: [Span]) -> List<Span> {
  var both = List<Span>(), in_left = 0, in_right = 0
  while left.get(in_left) is some(a) and right.get(in_right) is some(b) {
    overlap = Span { first: max(a.first, b.first), last: min(a.last, b.last) }
    if overlap.first <= overlap.last { both.push(overlap) }
    if a.last < b.last { in_left += 1 } else { in_right += 1 }
  }

  both
}
