// A valve's turn comes when the runs ahead of it have ended. So a zone's own hours may suit no
// start by itself, and yet be reached after the right runs. This finds such runs.
import ./program { RunLength, busy_minutes }
import ./site { Delay }
import ./span { Span, in_order, joined }
import ./timing { Frame }
import ./week { Step, day_minutes }

// The times at which a valve's turn could come, and suit a run of this length.
data Turn { length: RunLength, times: List<Span> }

// Picks one of each zone's `options`, so that they fit as one program. A zone that has none is
// skipped. For a rhythm of several starts it may miss a fit, since it follows just one cycle.
pub fn lengths_that_fit(frame: Frame, options: [List<RunLength>]) -> List<RunLength>? {
  var due = all_starts(frame.limits.start_step), turns = List.filled(frame.zones.size, List<Turn>())
  for at, lengths in options {
    if lengths.is_empty() { continue }

    var ends = List<Span>()
    for length in lengths {
      times = frame.room.times_that_suit(frame.zones[at], length, due)
      busy = busy_minutes([length], frame.limits.delay)
      for span in times {
        ends.push(Span { first: span.first + busy, last: span.last + busy })
      }

      turns[at].push(Turn { length, times })
    }

    if ends.is_empty() { return none }
    due = joined(ends)
  }

  for end in due.flat_map(span => [span.first, span.last]) {
    minutes = traced_back(turns, end, frame.limits.delay)
    if frame.fits(minutes) { return minutes }
  }

  none
}

fn all_starts(step: Step) -> List<Span> {
  claim in_order(result)

  if step == 1 { return [Span { first: 0, last: day_minutes - 1 }] }
  List.filled_by(day_minutes / step, at => Span { first: at * step, last: at * step })
}

// The run lengths of a cycle that leaves the controller free at `end`.
fn traced_back(turns: [List<Turn>], end: Int, delay: Delay) -> List<RunLength> {
  var minutes: List<RunLength> = List.filled(turns.size, 0), time = end
  for at, options in reverse turns {
    if options.is_empty() { continue }
    taken = options.first_where(turn => {
      opens = time - busy_minutes([turn.length], delay)
      turn.times.any(span => span.first <= opens <= span.last)
    }) else panic("some turn ends then")

    minutes[at] = taken.length
    time -= busy_minutes([taken.length], delay)
  }

  minutes
}
