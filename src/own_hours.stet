// The hours that one zone has to keep to, as well as the permitted ones.
import ./hours { Window }
import ./span { Span, are_apart, in_one, in_order, no_gap_is_crossed, within }
import ./week { Days, day_minutes, week_minutes }

// The search asks about the same days over and over, so each set of days has its stretches ready.
pub type OwnHours { pub readonly windows: List<Window>, by_days: Frozen<List<List<Span>>> }
  claim @by_days.size == 127
    and every days: Days { are_stretches(@by_days.value[days.bits - 1], @windows, days) }

// The spans have just the minutes that are open after each of these days begins, for two days, and
// no two of them touch.
spec fn are_stretches(spans: [Span], windows: [Window], days: Days) -> Bool {
  are_apart(spans) and every minute: Int { within(spans, minute) == is_open(windows, days, minute) }
}

spec fn is_open(windows: [Window], days: Days, minute: Int) -> Bool {
  0 <= minute < 2 * day_minutes and hours.permit_on(windows, days, minute)
}

// They're open from one minute until just before another, counting from each of these days.
pub spec fn OwnHours.cover(self, days: Days, from: Int, until: Int) -> Bool {
  every minute in from..until { is_open(@windows, days, minute) }
}

fn OwnHours.new(take windows: List<Window>) -> OwnHours {
  by_minute = List.filled_by(week_minutes, minute => hours.is_permitted(windows, minute))
  var by_days = List<List<Span>>()
  for days in week.all_day_sets() {
    by_days.push(stretches(by_minute, proof_only(windows), days))
  }

  OwnHours { windows, by_days: Frozen.of(by_days) }
}

// `by_minute` says which minutes of the week the windows cover.
fn stretches(by_minute: [Bool], windows: ProofOnly<List<Window>>, days: Days) -> List<Span> {
  proved require by_minute.size == week_minutes
  proved require every minute in 0..week_minutes {
    by_minute[minute] == hours.permit(windows, minute)
  }

  claim are_stretches(result, windows, days)

  list = days.list()
  var spans = List<Span>()
  for minute in 0..2 * day_minutes {
    invariant are_apart(spans), every span in spans { span.last < minute }
    invariant every time: Int {
      within(spans, time) == (time < minute and is_open(windows, days, time))
    }

    if not list.all(day => by_minute[(day * day_minutes + minute) % week_minutes]) { continue }
    if spans.last() is some(span) and span.last == minute - 1 {
      spans[spans.size - 1].last = minute
    } else {
      spans.push(Span { first: minute, last: minute })
    }
  }

  spans
}

// The starts that keep a valve within these hours, if it opens `lag` minutes later.
pub fn OwnHours.starts_that_suit(self, days: Days, lag: Int, length: Int) -> List<Span> {
  require length > 0
  claim in_order(result)
  claim every time: Int {
    within(result, time) == @cover(days, time + lag, time + lag + length)
  }

  open = @by_days.value[days.bits - 1]
  var starts = List<Span>()
  for at, stretch in open {
    invariant every time: Int {
      within(starts, time) == in_one(open[..at], time + lag, time + lag + length)
    }

    span = Span { first: stretch.first - lag, last: stretch.last + 1 - length - lag }
    if span.first <= span.last { starts.push(span) }
  }

  prove every time: Int {
    in_one(open, time + lag, time + lag + length) == @cover(days, time + lag, time + lag + length)
  } by {
    no_gap_is_crossed(open, time + lag, time + lag + length)
  }

  starts
}

pub OwnHours is FromText {
  misfit = "must be hours such as 22:00-05:00 or Mon-Fri 22:00-05:00; Sat Sun 19:00-07:00"

  fn read(text: Str) -> OwnHours? {
    var windows = List<Window>()
    for part in text.split(';') { windows.push(try Window.read(part)) }
    OwnHours(windows)
  }
}

pub OwnHours is Shown {
  fn text(self) -> Text { hours.list_text(@windows) }
}
