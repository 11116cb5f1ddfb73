// Chooses a program's start times, far enough apart that every zone gets its soaking pause.
import ./program { Program, RunLength, busy_minutes, turns }
import ./proofs/steps
import ./reading
import ./site { Controller, Delay, Limits, Schedule, StartCount, Zone }
import ./span { Span, in_order, trimmed, within }
import ./timetable { Headroom }
import ./week { ClockTime, Days, Step, day_minutes }

// What the zones in a program have to agree on before it has any times.
pub data Rhythm { days: Days, starts: StartCount }

pub fn Rhythm.of(program: Program) -> Rhythm {
  Rhythm { days: program.days, starts: program.starts.size }
}

pub type Aim =
  | old_times               // Keep the zones as near to their old times as possible.
  | packed_near(ClockTime)  // Touch other watering or the edge of the hours, to waste no time.

// All that's settled about a program while its run lengths and starts are being chosen. Its methods
// take `minutes`, which has a run length for each of the zones.
pub data Frame { room: read Headroom, rhythm: Rhythm, zones: [Zone], limits: Limits }

pub fn Frame.new(room: Headroom, rhythm: Rhythm, controller: Controller) -> Frame {
  Frame { room, rhythm, zones: controller.zones, limits: controller.limits }
}

// There's room for a cycle at each of these starts, and time enough before the next one, which may
// be on the next watering day.
pub spec fn Frame.can_use(self, minutes: [RunLength], starts: [ClockTime]) -> Bool {
  starts.size == @rhythm.starts
    and (every start in starts { start % @limits.start_step == 0 })
    and (every start in starts { @room.can_start(@zones, minutes, @limits.delay, start) })
    and (every at in 1..starts.size {
      is_enough(starts[at] - starts[at - 1], @zones, minutes, @limits.delay)
    })
    and is_enough(
      starts[0] + @rhythm.days.shortest_gap() * day_minutes - starts[starts.size - 1],
      @zones,
      minutes,
      @limits.delay,
    )
}

// So long after a start, the cycle and the delay after it have ended, and every zone will have
// soaked by its turn.
pub spec fn is_enough(wait: Int, zones: [Zone], minutes: [RunLength], delay: Delay) -> Bool {
  minutes.size == zones.size
    and wait >= turns(minutes, delay)
    and every at, length in minutes { length == 0 or wait >= length + zones[at].soak }
}

// Where one program's starts may go, which is on the multiples of `step` in the free spans.
type Openings { rhythm: Rhythm, step: Step, free: List<Span>, spacing: Int, repeats_after: Int }
  claim in_order(@free), @spacing >= 0, @spacing % @step == 0
  claim every span in @free {
    0 <= span.first and span.last < day_minutes and span.last % @step == 0
  }

spec fn Openings.is_free(self, time: Int) -> Bool { within(@free, time) and time % @step == 0 }

spec fn Openings.fit_in_a_day(self, starts: [ClockTime]) -> Bool {
  starts.size == @rhythm.starts
    and (every start in starts { @is_free(start) })
    and every at in 1..starts.size { starts[at - 1] + @spacing <= starts[at] }
}

spec fn Openings.allow(self, starts: [ClockTime]) -> Bool {
  @fit_in_a_day(starts) and starts[starts.size - 1] + @spacing <= starts[0] + @repeats_after
}

fn Openings.new(frame: Frame, minutes: [RunLength]) -> Openings {
  require minutes.size == frame.zones.size
  claim every starts: List<ClockTime> { result.allow(starts) == frame.can_use(minutes, starts) }

  // A zone soaks while the others take their turns, so the soak needn't be added to the cycle.
  var spacing = busy_minutes(minutes, frame.limits.delay)
  for at, length in minutes {
    if length > 0 { spacing = max(spacing, length + frame.zones[at].soak) }
  }

  prove every wait: Int {
    is_enough(wait, frame.zones, minutes, frame.limits.delay) == (wait >= spacing)
  }

  free = frame.room.free_starts(frame.zones, minutes, frame.limits.delay)
  prove every span in free { within(free, span.first) and within(free, span.last) }
  step = frame.limits.start_step
  rounded = spacing.round_up(step)
  repeats_after = frame.rhythm.days.shortest_gap() * day_minutes
  prove every starts: List<ClockTime> {
    if starts.size > 0 and every start in starts { start % step == 0 } {
      steps.are_spaced(starts, spacing, repeats_after)
        == steps.are_spaced(starts, rounded, repeats_after)
    }
  } by {
    steps.spacing_rounds_up(starts, spacing, rounded, frame.rhythm.days.shortest_gap(), step)
  }

  Openings {
    rhythm: frame.rhythm,
    step,
    free: trimmed(free, step),
    spacing: rounded,
    repeats_after,
  }
}

fn Openings.next_free(self, earliest: Int) -> ClockTime? {
  claim if result is some(time) { time >= earliest and @is_free(time) }
  claim every other in 0..day_minutes {
    if other >= earliest and @is_free(other) { result is some(time) and time <= other }
  }

  span = try @free.first_where(span => span.last >= earliest)
  max(span.first, earliest).round_up(@step)
}

// Takes each start as soon as it's free. If `pattern` isn't empty, the starts are also kept as far
// apart as its times are.
fn Openings.soonest(self, first: Int, pattern: [ClockTime] = []) -> List<ClockTime>? {
  claim if result is some(starts) { @fit_in_a_day(starts) and starts[0] >= first }
  claim every others: List<ClockTime> {
    if pattern.size == 0 and @fit_in_a_day(others) and others[0] >= first {
      result is some(starts)
        and starts.size == others.size
        and starts[starts.size - 1] <= others[others.size - 1]
    }
  }

  var starts: List<ClockTime> = [try @next_free(first)]
  for at in 1..@rhythm.starts {
    invariant every others: List<ClockTime> {
      if pattern.size == 0 and @fit_in_a_day(others) and others[0] >= first {
        starts[at - 1] <= others[at - 1]
      }
    }

    wanted = if pattern.is_empty() { 0 } else { pattern[at] - pattern[at - 1] }
    starts.push(try @next_free(starts[at - 1] + max(@spacing, wanted)))
  }

  starts
}

// Whether the last start is far enough from the first one of the next watering day.
fn Openings.can_repeat(self, starts: [ClockTime]) -> Bool {
  starts[starts.size - 1] + @spacing <= starts[0] + @repeats_after
}

fn Openings.starts_from(self, first: Int, pattern: [ClockTime] = []) -> List<ClockTime>? {
  claim if result is some(starts) { @allow(starts) }
  claim every others: List<ClockTime> {
    if pattern.size == 0 and @allow(others) and others[0] == first { result is not none }
  }

  starts = try @soonest(first, pattern)
  if @can_repeat(starts) { starts } else { none }
}

// Puts a turn that comes `lag` after each start near each of these times, going either way round
// the clock. Starts that land too close together are spread out.
fn Openings.starts_near(self, times: [ClockTime], lag: Int) -> List<ClockTime>? {
  var wanted = List<Int>()
  for time in times {
    wanted.push(try @nearest_free((time - lag).floor_mod(day_minutes)))
  }

  wanted.sort()
  for at in reverse 1..wanted.size { wanted[at - 1] = min(wanted[at - 1], wanted[at] - @spacing) }

  var starts: List<ClockTime> = [try @next_free(wanted[0])]
  for at in 1..wanted.size {
    starts.push(try @next_free(max(wanted[at], starts[at - 1] + @spacing)))
  }

  if @can_repeat(starts) { starts } else { none }
}

fn Openings.nearest_free(self, time: ClockTime) -> Int? {
  if @next_free(time) == time { return time }
  ends = @free.flat_map(span => [span.first, span.last])
  beside = @steps_around(time).filter_map(step => @next_free(step).map(free => Int(free)))
  try (ends + beside).min_by(free => week.apart_on_clock(free, time))
}

// The time itself if it's on the step, or else the steps before and after it.
fn Openings.steps_around(self, time: ClockTime) -> List<Int> {
  if time % @step == 0 { [time] } else { [time - time % @step, time.round_up(@step)] }
}

// The first starts that would put one of the cycles against something else. If any first start
// works, one of these does.
fn Openings.edges(self) -> List<Int> {
  claim every first in 0..day_minutes {
    if @is_free(first) and @is_edge(first) { result.has(first) }
  }

  var edges = @free.map(span => span.first)
  for cycles_before in reverse 0..@rhythm.starts {
    invariant every cycles in cycles_before..@rhythm.starts {
      @lists_edges(edges, cycles, @free.size)
    }

    for at, span in @free {
      invariant @lists_edges(edges, cycles_before, at)

      first = span.last - cycles_before * @spacing
      if @next_free(first) is some(free) and free == first { edges.push(first) }
    }
  }

  edges
}

// It has each free start that's so many cycles before the end of one of the first `count` spans.
spec fn Openings.lists_edges(self, edges: [Int], cycles: Int, count: Int) -> Bool {
  every at, span in @free {
    first = span.last - cycles * @spacing
    if at < count and @is_free(first) { edges.has(first) }
  }
}

// Cycles that followed this one as closely as they may would put one at the end of a free span.
spec fn Openings.is_edge(self, first: Int) -> Bool {
  any cycles in 0..@rhythm.starts {
    any span in @free { span.last == first + cycles * @spacing }
  }
}

// Why the edges are enough. Delay the first start a step at a time, and let it push the others
// along. They're all still allowed, until one of them reaches the end of its span.
spec fn Openings.slid_to_edge(self, starts: List<ClockTime>) -> List<ClockTime> {
  opaque

  require @allow(starts)
  decreases day_minutes - starts[0]
  claim @allow(result) and @is_edge(result[0])

  if @is_edge(starts[0]) { return starts }
  @slid_to_edge(@delayed(starts))
}

spec fn Openings.delayed(self, starts: List<ClockTime>) -> List<ClockTime> {
  opaque

  require @allow(starts), not @is_edge(starts[0])
  claim @allow(result) and result[0] == starts[0] + @step

  prove every at in 0..starts.size { starts[at] >= starts[0] + at * @spacing }
  prove every at in 0..starts.size { @is_free(@pushed(starts, at)) } by {
    prove @is_free(starts[at])
    steps.stays_on_step(starts[0], at, @spacing, @step)
    steps.stays_on_step(starts[at], 1, @step, @step)
    steps.a_step_apart(starts[0] + at * @spacing, starts[at], @step)
    prove every span in @free { span.last <= starts[at] or span.last >= starts[at] + @step } by {
      steps.a_step_apart(starts[at], span.last, @step)
    }

    prove every span in @free { span.last != starts[0] + at * @spacing }
  }

  prove every at in 0..starts.size { 0 <= @pushed(starts, at) < day_minutes }

  later = range_list(0, starts.size).map(at => ClockTime(@pushed(starts, at)))
  prove later.size == starts.size
    and every at in 0..starts.size { later[at] == @pushed(starts, at) }
  prove every at in 1..starts.size { later[at - 1] + @spacing <= later[at] }
  later
}

spec fn Openings.pushed(self, starts: [ClockTime], at: Int) -> Int {
  require 0 <= at < starts.size

  max(Int(starts[at]), starts[0] + @step + at * @spacing)
}

pub fn Frame.fits(self, minutes: [RunLength]) -> Bool {
  claim result == any starts: List<ClockTime> { @can_use(minutes, starts) }

  openings = Openings(self, minutes)
  prove every starts: List<ClockTime> {
    if openings.allow(starts) {
      any others: List<ClockTime> { openings.allow(others) and openings.is_edge(others[0]) }
    }
  } by {
    slid = openings.slid_to_edge(starts)
    prove openings.allow(slid) and openings.is_edge(slid[0])
  }

  earliest = openings.soonest(0) else return false
  openings.can_repeat(earliest)
    or openings.edges().any(first => openings.starts_from(first) is not none)
}

// Takes each run in turn to the next length that's accepted, for as long as it's below its `wanted`
// length and they all fit.
pub fn Frame.lengthened(self, minutes: [RunLength], wanted: [RunLength]) -> List<RunLength> {
  if @fits(wanted) { return wanted }

  var longer = copy minutes, has_grown = true
  while has_grown {
    has_grown = false
    for at, length in wanted {
      had = longer[at]
      if had == length { continue }
      longer[at] = @limits.length_at_least(had + 1)
      if @fits(longer) { has_grown = true } else { longer[at] = had }
    }
  }

  longer
}

// Finds a program whenever `fits` is true.
pub fn Frame.schedule(self, minutes: [RunLength], aim: Aim) -> Program? {
  var program = Program { days: @rhythm.days, starts: [], minutes, delay: @limits.delay }
  var candidates = Candidates.packed(Openings(self, minutes))
  match aim {
    :packed_near(time) =>
      program.starts = try candidates.all.min_by(starts => (starts[0] - time).abs())
    :old_times => {
      for at, zone in @zones {
        if program.waters(at) { candidates.add_near(zone.before, program.lag(at)) }
      }

      program.starts = try candidates.all.min_by(starts => drift_with(starts, program, @zones))
    }
  }

  program
}

// The lists of starts that a program chooses among. A tie goes to the one that was added first, so
// their order decides which plan is printed.
type Candidates { openings: Openings, edges: List<Int>, all: List<List<ClockTime>> }

// The cycles follow each other as closely as they may, and one of them touches something else.
fn Candidates.packed(take openings: Openings) -> Candidates {
  edges = openings.edges()
  all = edges.filter_map(first => openings.starts_from(first))
  Candidates { openings, edges, all }
}

// Adds those that keep one zone near its old times. Its turn comes `lag` after each start.
fn Candidates.add_near(edit self, before: Schedule, lag: Int) {
  on_time = @openings.steps_around((before.starts[0] - lag).floor_mod(day_minutes))
  @add_first_run_on_time(on_time)
  if before.starts.size == @openings.rhythm.starts {
    @add_old_pauses(before, on_time + @edges)
    @add_each_run_nearest(before, lag)
  }
}

// The zone begins when it used to, and the other cycles follow as closely as they may.
fn Candidates.add_first_run_on_time(edit self, on_time: [Int]) {
  for first in on_time { @add(@openings.starts_from(first)) }
}

// After each of these first starts, the zone's runs are at least as far apart as they were.
fn Candidates.add_old_pauses(edit self, before: Schedule, firsts: [Int]) {
  for first in firsts { @add(@openings.starts_from(first, before.starts)) }
}

// Each run goes to its own nearest free time. The other kinds keep the runs in order, and only ever
// push the later ones on, which misses the smallest move in two cases:
// - A daily zone's last run may be nearest its old time after midnight, as the day's first run. On
//   other days, going round the clock like that would move it by most of a day.
// - With a start step, a later run's nearest step may be the one before its old time.
fn Candidates.add_each_run_nearest(edit self, before: Schedule, lag: Int) {
  if reading.stays_daily(before, @openings.rhythm.days) or @openings.step > 1 {
    @add(@openings.starts_near(before.starts, lag))
  }
}

fn Candidates.add(edit self, take found: List<ClockTime>?) {
  starts = found else return
  _ = @all.push_unique(starts)
}

// How many minutes the runs of the program's zones have moved, with more for any days swapped,
// added up.
pub fn drift(program: Program, zones: [Zone]) -> Int { drift_with(program.starts, program, zones) }

// The same, if the program had these starts.
fn drift_with(starts: [ClockTime], program: Program, zones: [Zone]) -> Int {
  var total = 0, lag = 0
  for at, length in program.minutes {
    if length == 0 { continue }
    total += reading.round_trip(zones[at].before, program.days, starts, lag)
    lag += length + program.delay
  }

  total.ceil_div(2)
}
