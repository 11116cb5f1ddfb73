// Spans of time, and lists of them. It knows nothing of zones, hours or flow.
import ./week { Step, day_minutes }

// Minutes from midnight, including both ends. In a list, spans are in order and don't overlap.
pub data Span { first: Int, last: Int }

pub spec fn within(spans: [Span], time: Int) -> Bool {
  any span in spans { span.first <= time <= span.last }
}

pub spec fn in_order(spans: [Span]) -> Bool {
  (every span in spans { span.first <= span.last }) and every later in 0..spans.size {
    every at in 0..later { spans[at].last < spans[later].first }
  }
}

// They're in order, and no two of them touch.
pub spec fn are_apart(spans: [Span]) -> Bool {
  (every span in spans { span.first <= span.last }) and every later in 0..spans.size {
    every at in 0..later { spans[at].last + 1 < spans[later].first }
  }
}

// A single span has every minute from one until just before another.
pub spec fn in_one(spans: [Span], from: Int, until: Int) -> Bool {
  any span in spans { span.first <= from and until <= span.last + 1 }
}

// If spans don't touch, a run that's always in one of them is all in the same one.
pub proof fn no_gap_is_crossed(spans: [Span], from: Int, until: Int) {
  require are_apart(spans), from < until
  claim in_one(spans, from, until) == every minute in from..until { within(spans, minute) }

  prove every span in spans { not within(spans, span.last + 1) }
}

// The times that are in both lists.
pub fn intersection(left: [Span], right: [Span]) -> List<Span> {
  proved require in_order(left), in_order(right)
  claim in_order(result)
  claim every time: Int {
    within(result, time) == (within(left, time) and within(right, time))
  }

  var both = List<Span>(), in_left = 0, in_right = 0
  while left.get(in_left) is some(a) and right.get(in_right) is some(b) {
    invariant if in_left < left.size and in_right < right.size {
      every span in both { span.last < max(left[in_left].first, right[in_right].first) }
    }

    invariant every time: Int {
      (within(left, time) and within(right, time))
        == (within(both, time)
          or (within(left[in_left..], time) and within(right[in_right..], time)))
    }

    overlap = Span { first: max(a.first, b.first), last: min(a.last, b.last) }
    if overlap.first <= overlap.last { both.push(overlap) }
    if a.last < b.last { in_left += 1 } else { in_right += 1 }
  }

  both
}

// Puts spans in order, and makes one of any that touch or overlap.
pub fn joined(spans: [Span]) -> List<Span> {
  proved require every span in spans { span.first <= span.last }
  claim in_order(result)

  var all = List<Span>()
  for span in spans.sorted_by(span => span.first) {
    if all.last() is some(latest) and span.first <= latest.last + 1 {
      all[all.size - 1].last = max(latest.last, span.last)
    } else {
      all.push(span)
    }
  }

  all
}

// Cuts each span back to its first and last multiples of `step`, and drops any that has none.
pub fn trimmed(spans: [Span], step: Step) -> List<Span> {
  proved require in_order(spans)
  proved require every span in spans { 0 <= span.first and span.last < day_minutes }
  claim in_order(result)
  claim every span in result {
    0 <= span.first and span.last < day_minutes and span.last % step == 0
  }

  claim every time: Int {
    if time % step == 0 { within(result, time) == within(spans, time) }
  }

  var kept = List<Span>()
  for span in spans {
    cut = Span { first: span.first.round_up(step), last: span.last - span.last % step }
    if cut.first <= cut.last { kept.push(cut) }
  }

  kept
}
