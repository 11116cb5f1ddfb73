// The hours that one zone has to keep to, as well as the permitted ones.
import ./hours { Window }
import ./timetable { Span, in_order, within }
import ./week { Days, day_minutes, week_minutes }

// The search asks about the same days over and over, so each set of days has its stretches ready.
pub type OwnHours { pub readonly windows: List<Window>, by_days: Frozen<List<List<Span>>> }
  claim @by_days.size == 127
    and every days: Days { are_stretches(@by_days.value[days.bits - 1], @windows, days) }

// The spans have just the minutes that are open after each of these days begins, for two days, and
// no two of them touch.
spec fn are_stretches(spans: [Span], windows: [Window], days: Days) -> Bool {
  are_apart(spans) and every minute: Int { within(spans, minute) == is_open(windows, days, minute) }
}

spec fn are_apart(spans: [Span]) -> Bool {
  (every span in spans { span.first <= span.last }) and every later in 0..spans.size {
    every at in 0..later { spans[at].last + 1 < spans[later].first }
  }
}

spec fn is_open(windows: [Window], days: Days, minute: Int) -> Bool {
  0 <= minute < 2 * day_minutes and hours.permit_on(windows, days, minute)
}

// They're open from one minute until just before another, counting from each of these days.
pub spec fn OwnHours.cover(self, days: Days, from: Int, until: Int) -> Bool {
  every minute in from..until { is_open(@windows, days, minute) }
}

fn OwnHours.new(take windows: List<Window>) -> OwnHours {
  by_minute = List.filled_by(week_minutes, minute => hours.is_permitted(windows, minute))
  by_days = week.all_day_sets().map(days => stretches(by_minute, days))
  OwnHours { windows, by_days: Frozen.of(by_days) }
}

// `by_minute` says which minutes of the week are open.
fn stretches(by_minute: [Bool], days: Days) -> List<Span> {
  list = days.list()
  var spans = List<Span>()
  for minute in 0..2 * day_minutes {
    if not list.all(day => by_minute[(day * day_minutes + minute) % week_minutes]) { continue }
    if spans.last() is some(span) and span.last == minute - 1 {
      spans[spans.size - 1].last = minute
    } else {
      spans.push(Span { first: minute, last: minute })
    }
  }

  spans
}

// The starts that keep a valve within these hours, if it opens `lag` minutes later.
pub fn OwnHours.starts_that_suit(self, days: Days, lag: Int, length: Int) -> List<Span> {
  require length > 0
  claim in_order(result)
  claim every time: Int {
    within(result, time) == @cover(days, time + lag, time + lag + length)
  }

  var starts = List<Span>()
  for stretch in @by_days.value[days.bits - 1] {
    span = Span { first: stretch.first - lag, last: stretch.last + 1 - length - lag }
    if span.first <= span.last { starts.push(span) }
  }

  starts
}

pub OwnHours is FromText {
  misfit = "must be hours such as 22:00-05:00 or Mon-Fri 22:00-05:00; Sat Sun 19:00-07:00"

  fn read(text: Str) -> OwnHours? {
    var windows = List<Window>()
    for part in text.split(';') { windows.push(try Window.read(part)) }
    OwnHours(windows)
  }
}

pub OwnHours is Shown {
  fn text(self) -> Text { hours.list_text(@windows) }
}
