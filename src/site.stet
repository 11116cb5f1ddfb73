// What the gardeners have, and the limits that a plan has to keep.
import ./hours { Window }
import ./own_hours { OwnHours }
import ./week { ClockTime, Days, Step, day_minutes }

pub type Hundredths = Decimal(2)

pub type Flow = Hundredths where 0 < it <= 1_000_000_000  // Litres a minute.
pub type Percent = Hundredths where 0 <= it <= 100
pub type Minutes = Int where 1 <= it <= day_minutes
pub type StartCount = Int where 1 <= it <= day_minutes
pub type DayCount = Int where 1 <= it <= 7
pub type Positive = Int where it >= 1

// A zone's schedule on the old controller. Its starts are in order.
pub data Schedule { days: Days, starts: List<ClockTime>, minutes: Minutes }
  where 1 <= starts.size <= day_minutes

pub data Zone {
  name: Text,
  valve: Positive,
  flow: Flow,
  before: Schedule,
  max_run: Minutes,   // A longer run would cause runoff.
  soak: Minutes,      // The shortest pause from the end of one run to the start of the next.
  max_gap: DayCount,  // The most days from one watering day to the next.
  own_hours: OwnHours? = none,
  is_soak_blank: Bool = false,  // Then `soak` is the old schedule's shortest pause.
}

// A run that's longer than this has to be a multiple of its controller's `long_step`.
const max_short_run = 60

pub type Delay = Int where 0 <= it <= 60

// What a controller demands of its settings. The defaults demand nothing.
pub data Limits {
  start_step: Step = 1,  // Every start is a multiple of this, from midnight.
  delay: Delay = 0,      // The pause after a valve closes, before any other opens.
  long_step: Step = 1,   // Every long run is a multiple of this.
}

pub const default_limits = Limits {}

pub spec fn Limits.accepts_length(self, length: Int) -> Bool {
  length <= 60 or length % @long_step == 0
}

// The nearest run length that's accepted, going down.
pub fn Limits.length_at_most(self, length: Minutes) -> Minutes {
  claim result <= length and @accepts_length(result)
  claim every other in result + 1..length + 1 { not @accepts_length(other) }

  if length <= max_short_run { length } else { length - length % @long_step }
}

// The nearest run length that's accepted, going up.
pub fn Limits.length_at_least(self, length: Minutes) -> Minutes {
  claim result >= length and @accepts_length(result)
  claim every other in length..result { not @accepts_length(other) }

  if length <= max_short_run { length } else { length.round_up(@long_step) }
}

pub data Controller {
  name: Text,
  max_programs: Positive,
  max_starts: StartCount,  // In each program.
  max_minutes: Minutes,    // The longest run that can be keyed in.
  limits: Limits = Limits {},
  zones: List<Zone>,  // In the order that a program runs them.
} where every at in 1..zones.size { zones[at - 1].valve < zones[at].valve }

pub data Site {
  supply: Flow,
  hours: List<Window>,
  tolerance: Percent,  // How far a zone's weekly minutes may move, up or down.
  controllers: List<Controller>,
}

pub fn Schedule.weekly_minutes(self) -> Int { @days.count() * @starts.size * @minutes }
