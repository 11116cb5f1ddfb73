// How much of the supply is free at each minute of the week, and so when a cycle could start.
import ./hours
import ./program { Run, RunLength, turns }
import ./site { Delay, Flow, Hundredths, Site, Zone }
import ./span { Span, in_order, intersection, within }
import ./week { Days, WeekMinute, Weekday, day_minutes, week_minutes }

// Nothing is spare outside the permitted hours.
pub type Timetable { spare: List<Hundredths> }
  claim @spare.size == week_minutes

// The flow that's spare on every one of a program's days. It covers two days from midnight, since a
// cycle may carry on into the next day.
pub type Headroom {
  pub readonly days: Days,
  levels: List<Level> = [],
  by_minute: ProofOnly<List<Hundredths>> = proof_only([]),
}
  claim describes(@levels, @by_minute)

data Level { span: Span, spare: Hundredths }

// The levels follow on from each other, and each has the flow of all its minutes.
spec fn describes(levels: [Level], by_minute: [Hundredths]) -> Bool {
  end_of(levels, levels.size) == by_minute.size and every at, level in levels {
    level.span.first == end_of(levels, at)
      and 0 <= level.span.first <= level.span.last < by_minute.size
      and every minute in level.span.first..level.span.last + 1 { by_minute[minute] == level.spare }
  }
}

// The minute after the first `count` levels.
spec fn end_of(levels: [Level], count: Int) -> Int {
  if 0 < count <= levels.size { levels[count - 1].span.last + 1 } else { 0 }
}

// The units of flow that are spare so many minutes after this day begins.
pub spec fn Timetable.spare_at(self, day: Int, minute: Int) -> Int {
  @spare[(day * day_minutes + minute).floor_mod(week_minutes)].units
}

// Nothing is booked, so the whole supply is spare whenever watering is permitted.
pub spec fn Timetable.is_empty(self, site: Site) -> Bool {
  every minute in 0..week_minutes {
    @spare[minute].units == if hours.permit(site.hours, minute) { site.supply.units } else { 0 }
  }
}

pub spec fn Timetable.is_least(self, spare: Int, days: Days, minute: Int) -> Bool {
  (every day in 0..7 {
    if days.includes(day) { spare <= @spare_at(day, minute) }
  }) and any day in 0..7 { days.includes(day) and spare == @spare_at(day, minute) }
}

pub spec fn Headroom.spare_at(self, minute: Int) -> Int {
  if 0 <= minute < @by_minute.size { @by_minute[minute].units } else { 0 }
}

// There's this much flow from one minute until just before another.
pub spec fn Headroom.has_flow(self, flow: Flow, from: Int, until: Int) -> Bool {
  every minute in from..until { @spare_at(minute) >= flow.units }
}

// Those minutes have enough flow for the zone, and are within any hours of its own.
pub spec fn Headroom.suits(self, zone: Zone, from: Int, until: Int) -> Bool {
  @has_flow(zone.flow, from, until)
    and if zone.own_hours is some(own) { own.cover(@days, from, until) }
}

// A cycle that began at this time would give each valve a turn that suits its zone.
pub spec fn Headroom.can_start(
  self,
  zones: [Zone],
  minutes: [RunLength],
  delay: Delay,
  time: Int,
) -> Bool {
  0 <= time < day_minutes
    and every at in 0..minutes.size { @has_turn(zones, minutes, delay, at, time) }
}

pub spec fn Headroom.has_turn(
  self,
  zones: [Zone],
  minutes: [RunLength],
  delay: Delay,
  at: Int,
  time: Int,
) -> Bool {
  if not (0 <= at < minutes.size and at < zones.size) { return false }
  opens = time + turns(minutes[..at], delay)
  @suits(zones[at], opens, opens + minutes[at])
}

pub fn Timetable.new(site: Site) -> Timetable {
  claim result.is_empty(site)

  var spare = List.filled(week_minutes, Hundredths.units(0))
  for minute in 0..week_minutes {
    if hours.is_permitted(site.hours, minute) { spare[minute] = site.supply }
  }

  Timetable { spare }
}

pub fn Timetable.book(edit self, runs: [Run]) {
  for run in runs {
    @change_during(run.start, run.minutes, spare => spare - run.flow)
  }
}

pub fn Timetable.release(edit self, runs: [Run]) {
  for run in runs {
    @change_during(run.start, run.minutes, spare => spare + run.flow)
  }
}

// Leaves nothing spare during these runs, or for the delay before and after each, which is how it
// looks to the controller that's busy with them.
pub fn Timetable.close(edit self, runs: [Run], delay: Delay) {
  for run in runs {
    @change_during((run.start - delay).floor_mod(week_minutes), run.minutes + 2 * delay, _ => 0)
  }
}

fn Timetable.change_during(
  edit self,
  start: WeekMinute,
  minutes: Size,
  change: fn(Hundredths) -> Hundredths,
) {
  end = start + minutes
  for edit spare in @spare[start..min(end, week_minutes)] { spare = change(spare) }
  for edit spare in @spare[..max(end - week_minutes, 0)] { spare = change(spare) }
}

pub fn Timetable.headroom(self, days: Days) -> Headroom {
  claim every minute in 0..2 * day_minutes { @is_least(result.spare_at(minute), days, minute) }
  claim result.days == days

  var room = Headroom { days }
  room.extend(@least_spare(days, 0))
  room.extend(@least_spare(days, 1))
  room
}

fn Headroom.extend(edit self, spares: [Hundredths]) {
  claim @by_minute == old @by_minute + spares

  from = if @levels.last() is some(level) { level.span.last + 1 } else { 0 }
  for time, spare in spares {
    // The levels run ahead of `by_minute`, which catches up after the loop.
    invariant describes(@levels, @by_minute + spares[..time])

    minute = from + time
    if @levels.last() is some(level) and level.spare == spare {
      @levels[@levels.size - 1].span.last = minute
    } else {
      @levels.push(Level { span: Span { first: minute, last: minute }, spare })
    }
  }

  @by_minute = proof_only(@by_minute + spares)
}

// For each time of day, the least that's spare so many days after any of these days.
fn Timetable.least_spare(self, days: Days, days_later: Weekday) -> List<Hundredths> {
  claim result.size == day_minutes
  claim every time in 0..day_minutes {
    @is_least(result[time].units, days, days_later * day_minutes + time)
  }

  list = days.list()
  var least = copy @spare_on(list[0], days_later)
  for at in 1..list.size {
    invariant every time in 0..day_minutes {
      every done in 0..at {
        least[time].units <= @spare_at(list[done], days_later * day_minutes + time)
      }
    }

    invariant every time in 0..day_minutes {
      any done in 0..at {
        least[time].units == @spare_at(list[done], days_later * day_minutes + time)
      }
    }

    lower(edit least, @spare_on(list[at], days_later))
  }

  least
}

fn Timetable.spare_on(self, day: Weekday, days_later: Weekday) -> [Hundredths] {
  claim result.size == day_minutes
  claim every time in 0..day_minutes {
    result[time].units == @spare_at(day, days_later * day_minutes + time)
  }

  @spare[(day + days_later) % 7 * day_minutes..][..day_minutes]
}

fn lower(edit least: [Hundredths], spares: [Hundredths]) {
  require least.size == spares.size
  claim every time in 0..spares.size {
    least[time].units == min((old least)[time].units, spares[time].units)
  }

  for time, spare in spares { least[time] = min(least[time], spare) }
}

// Whether the flow ever stops, and comes back within so many minutes.
pub fn Headroom.has_break_within(self, minutes: Int) -> Bool {
  any at in 1..@levels.size - 1 {
    level = @levels[at]
    level.spare == 0 and level.span.last - level.span.first < minutes
  }
}

// The times of day at which a cycle could start, so that each valve's turn suits its zone.
pub fn Headroom.free_starts(self, zones: [Zone], minutes: [RunLength], delay: Delay) -> List<Span> {
  require minutes.size == zones.size
  claim in_order(result)
  claim every time: Int {
    within(result, time) == @can_start(zones, minutes, delay, time)
  }

  var free: List<Span> = [Span { first: 0, last: day_minutes - 1 }], lag = 0
  for at, length in minutes {
    invariant in_order(free), lag == turns(minutes[..at], delay)

    // The starts that are left are those that suit every valve so far.
    invariant every time: Int {
      within(free, time)
        == (0 <= time < day_minutes
          and every done in 0..at { @has_turn(zones, minutes, delay, done, time) })
    }

    if length == 0 { continue }
    free = intersection(free, @starts_that_suit(zones[at], lag, length))
    if free.is_empty() { break }
    lag += length + delay
  }

  free
}

// Those of these times at which the zone's valve could open. Any will do if it's skipped.
pub fn Headroom.times_that_suit(self, zone: Zone, length: RunLength, times: [Span]) -> List<Span> {
  proved require in_order(times)
  claim in_order(result)

  if length == 0 { times } else { intersection(times, @starts_that_suit(zone, 0, length)) }
}

// The starts that give a zone enough flow, within any hours of its own, `lag` minutes later.
fn Headroom.starts_that_suit(self, zone: Zone, lag: Int, length: Int) -> List<Span> {
  require length > 0
  claim in_order(result)
  claim every time: Int {
    within(result, time) == @suits(zone, time + lag, time + lag + length)
  }

  with_flow = @starts_with_flow(zone.flow, lag, length)
  own = zone.own_hours else return with_flow
  intersection(with_flow, own.starts_that_suit(@days, lag, length))
}

// The starts that give enough flow to a valve that opens `lag` minutes later.
fn Headroom.starts_with_flow(self, flow: Flow, lag: Int, length: Int) -> List<Span> {
  require length > 0
  claim in_order(result)
  claim every time: Int {
    within(result, time) == @has_flow(flow, time + lag, time + lag + length)
  }

  var starts = List<Span>(), enough_since = 0
  for at, level in @levels {
    spec reached = end_of(@levels, at)

    // Every stretch of enough flow that ends by this minute has its span.
    spec settled = if @spare_at(reached) < flow.units { reached } else { enough_since }

    invariant 0 <= enough_since <= reached
    invariant @has_flow(flow, enough_since, reached), @spare_at(enough_since - 1) < flow.units
    invariant in_order(starts), every span in starts { span.last + lag + length <= settled }
    invariant every time: Int {
      within(starts, time)
        == (time + lag + length <= settled and @has_flow(flow, time + lag, time + lag + length))
    }

    end = level.span.last + 1
    if level.spare < flow {
      enough_since = end
      continue
    }

    carries_on = @levels.get(at + 1) is some(next) and next.spare >= flow
    if not carries_on and end - enough_since >= length {
      starts.push(Span { first: enough_since - lag, last: end - length - lag })
    }
  }

  starts
}
