// Chooses a program's start times, far enough apart that every zone gets its soaking pause.
import ./program { Program, RunLength }
import ./site { StartCount, Zone }
import ./timetable { Headroom, Span }
import ./week { ClockTime, Days, day_minutes }

// What the zones in a program have to agree on before it has any times.
pub data Rhythm { days: Days, starts: StartCount }

pub fn Rhythm.of(program: Program) -> Rhythm {
  Rhythm { days: program.days, starts: program.starts.size }
}

pub type Aim =
  | old_times               // Keep the zones as near to their old times as possible.
  | packed_near(ClockTime)  // Touch other watering or the edge of the hours, to waste no time.

// Where one program's starts may go.
type Openings { rhythm: Rhythm, free: List<Span>, spacing: Int, repeats_after: Int }

fn Openings.new(room: Headroom, rhythm: Rhythm, zones: [Zone], minutes: [RunLength]) -> Openings {
  // A zone soaks while the others take their turns, so the pause needn't be added to the cycle.
  var spacing = minutes.sum(length => Int(length))
  for at, length in minutes {
    if length > 0 { spacing = max(spacing, length + zones[at].soak) }
  }

  repeats_after = rhythm.days.shortest_gap() * day_minutes
  Openings { rhythm, free: room.free_starts(zones, minutes), spacing, repeats_after }
}

fn Openings.next_free(self, earliest: Int) -> ClockTime? {
  span = try @free.first_where(span => span.last >= earliest)
  max(span.first, earliest)
}

// Takes each start as soon as it's free. If `pattern` isn't empty, the starts are also kept as far
// apart as its times are.
fn Openings.soonest(self, first: Int, pattern: [ClockTime] = []) -> List<ClockTime>? {
  var starts: List<ClockTime> = [try @next_free(first)]
  for at in 1..@rhythm.starts {
    wanted = if pattern.is_empty() { 0 } else { pattern[at] - pattern[at - 1] }
    starts.push(try @next_free(starts[at - 1] + max(@spacing, wanted)))
  }

  starts
}

// Whether the last start is far enough from the first one of the next watering day.
fn Openings.can_repeat(self, starts: [ClockTime]) -> Bool {
  starts[starts.size - 1] + @spacing <= starts[0] + @repeats_after
}

fn Openings.starts_from(self, first: Int, pattern: [ClockTime] = []) -> List<ClockTime>? {
  starts = try @soonest(first, pattern)
  if @can_repeat(starts) { starts } else { none }
}

// The first starts that would put one of the cycles against something else. If any first start
// works, one of these does.
fn Openings.edges(self) -> List<Int> {
  var edges = @free.map(span => span.first)
  for cycles_before in reverse 0..@rhythm.starts {
    for span in @free {
      first = span.last - cycles_before * @spacing
      if @next_free(first) is some(free) and free == first { edges.push(first) }
    }
  }

  edges
}

pub fn fits(room: Headroom, rhythm: Rhythm, zones: [Zone], minutes: [RunLength]) -> Bool {
  openings = Openings(room, rhythm, zones, minutes)
  earliest = openings.soonest(0) else return false
  openings.can_repeat(earliest)
    or openings.edges().any(first => openings.starts_from(first) is not none)
}

// Adds a minute to each run in turn, for as long as it's below its `wanted` length and they all
// fit.
pub fn lengthened(
  room: Headroom,
  rhythm: Rhythm,
  zones: [Zone],
  minutes: [RunLength],
  wanted: [RunLength],
) -> List<RunLength> {
  if fits(room, rhythm, zones, wanted) { return wanted }

  var longer = copy minutes, has_grown = true
  while has_grown {
    has_grown = false
    for at, length in wanted {
      if longer[at] == length { continue }
      longer[at] += 1
      if fits(room, rhythm, zones, longer) { has_grown = true } else { longer[at] -= 1 }
    }
  }

  longer
}

// Finds a program whenever `fits` is true.
pub fn schedule(
  room: Headroom,
  rhythm: Rhythm,
  zones: [Zone],
  minutes: [RunLength],
  aim: Aim,
) -> Program? {
  openings = Openings(room, rhythm, zones, minutes)
  edges = openings.edges()
  var program = Program { days: rhythm.days, starts: [], minutes }
  var choices = edges.filter_map(first => openings.starts_from(first))
  match aim {
    :packed_near(time) => program.starts = try choices.min_by(starts => (starts[0] - time).abs())
    :old_times => {
      for at, zone in zones {
        if not program.waters(at) { continue }
        old_starts = zone.before.starts
        on_time = old_starts[0] - program.delay(at)
        if openings.starts_from(on_time) is some(starts) { _ = choices.push_unique(starts) }
        if old_starts.size != rhythm.starts { continue }
        for first in [on_time] + copy edges {
          if openings.starts_from(first, old_starts) is some(starts) {
            _ = choices.push_unique(starts)
          }
        }
      }

      program.starts = try choices.min_by(starts => drift(zones, minutes, starts))
    }
  }

  program
}

// How many minutes the zones' runs have moved, added up over the zones. It looks both ways, so that
// losing an evening run counts as well as gaining one.
pub fn drift(zones: [Zone], minutes: [RunLength], starts: [ClockTime]) -> Int {
  var total = 0, delay = 0
  for at, length in minutes {
    if length == 0 { continue }
    old_starts = zones[at].before.starts
    total += mean_distance(starts, delay, old_starts) + mean_distance(old_starts, -delay, starts)
    delay += length
  }

  total.ceil_div(2)
}

// How far it is on average from one of `times`, moved by `shift`, to the nearest of `others`.
fn mean_distance(times: [ClockTime], shift: Int, others: [ClockTime]) -> Int {
  var total = 0, nearest = 0
  for time in times {
    moved = time + shift
    while others.get(nearest + 1) is some(next) and next - moved < moved - others[nearest] {
      nearest += 1
    }

    total += (others[nearest] - moved).abs()
  }

  total.ceil_div(times.size)
}
