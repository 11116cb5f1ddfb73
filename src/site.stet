// What the gardeners have, and the limits that a plan has to keep.
import ./hours { Window }
import ./week { ClockTime, Days, day_minutes }

pub type Hundredths = Decimal(2)

pub type Flow = Hundredths where 0 < it <= 1_000_000_000  // Litres a minute.
pub type Percent = Hundredths where 0 <= it <= 100
pub type Minutes = Int where 1 <= it <= day_minutes
pub type StartCount = Int where 1 <= it <= day_minutes
pub type DayCount = Int where 1 <= it <= 7
pub type Positive = Int where it >= 1

// A zone's schedule on the old controller. Its starts are in order.
pub data Schedule { days: Days, starts: List<ClockTime>, minutes: Minutes }
  where 1 <= starts.size <= day_minutes

pub data Zone {
  name: Text,
  valve: Positive,
  flow: Flow,
  before: Schedule,
  max_run: Minutes,   // A longer run would cause runoff.
  soak: Minutes,      // The shortest pause from the end of one run to the start of the next.
  max_gap: DayCount,  // The most days from one watering day to the next.
}

pub data Controller {
  name: Text,
  max_programs: Positive,
  max_starts: StartCount,  // In each program.
  max_minutes: Minutes,    // The longest run that can be keyed in.
  zones: List<Zone>,       // In the order that a program runs them.
} where every at in 1..zones.size { zones[at - 1].valve < zones[at].valve }

pub data Site {
  supply: Flow,
  hours: List<Window>,
  tolerance: Percent,  // How far a zone's weekly minutes may move, up or down.
  controllers: List<Controller>,
}

pub fn Schedule.weekly_minutes(self) -> Int { @days.count() * @starts.size * @minutes }
