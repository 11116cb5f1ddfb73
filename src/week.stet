// Days and times in a week that repeats for ever. Time is counted in whole minutes.

pub const day_minutes = 1440
pub const week_minutes = 7 * day_minutes

pub type Weekday = Int where 0 <= it < 7  // Monday is 0.
pub type ClockTime = Int where 0 <= it < day_minutes
pub type WeekMinute = Int where 0 <= it < week_minutes

// A number of minutes whose multiples fall alike in every hour.
pub type Step = Int where 1 <= it <= 60 and 60 % it == 0, "must be a whole number that divides 60"

// At least one day of the week. Monday is the lowest bit.
pub data Days { bits: Int } where 1 <= bits <= 127

pub const daily = Days { bits: 127 }

const day_names: [Str; 7] = [
  "Monday", "Tuesday", "Wednesday", "Thursday", "Friday", "Saturday", "Sunday",
]

const separators = ascii_set(" ,;/")

pub fn all_day_sets() -> List<Days> {
  claim result.size == 127 and every at, days in result { days.bits == at + 1 }

  List.filled_by(daily.bits, at => Days { bits: at + 1 })
}

// Days are counted from a Monday, and carry on into other weeks.
pub spec fn Days.includes(self, day: Int) -> Bool { ((@bits >> day.floor_mod(7)) & 1) == 1 }

// How many days it is from this day to the next one that's included.
pub spec fn Days.wait_after(self, day: Int) -> Int {
  opaque

  claim 1 <= result <= 7
  claim @includes(day + result) or not @includes(day)
  claim every wait in 1..result { not @includes(day + wait) }

  for wait in 1..7 {
    if @includes(day + wait) { return wait }
  }

  7
}

pub fn Days.has(self, day: Weekday) -> Bool {
  claim result == @includes(day)

  ((@bits >> day) & 1) == 1
}

pub fn Days.count(self) -> Int {
  claim result == range_list(0, 7).count(day => @includes(day))

  u8(@bits).count_ones()
}

pub fn Days.list(self) -> List<Weekday> {
  claim result == range_list(0, 7).filter(day => @includes(day))
  claim every day in 0..7 {
    @includes(day) == any each in result { each == day }
  }

  claim every j in 0..result.size {
    every i in 0..j { result[i] < result[j] }
  }

  all: [Weekday; 7] = [0, 1, 2, 3, 4, 5, 6]
  all.filter(day => @has(day))
}

// How many days are in one of the two sets and not in the other.
pub fn Days.differences(self, other: Days) -> Int { u8(@bits ^ other.bits).count_ones() }

// The sets with one day more or fewer, and those with every day moved along by the same number.
pub fn Days.neighbours(self) -> List<Days> {
  var sets = all_day_sets().filter(other => @differences(other) == 1)
  for shift in 1..7 { sets.push(@later_by(shift)) }
  sets
}

pub fn Days.later_by(self, days: Int) -> Days {
  shift = days.floor_mod(7)
  Days { bits: ((@bits << shift) | (@bits >> (7 - shift))) & daily.bits }
}

// How many days it is from each of these days to the next one.
fn Days.gaps(self) -> List<Int> {
  claim result.size == @list().size
  claim every at, day in @list() { result[at] == @wait_after(day) }

  days = @list()
  prove every at, day in days {
    @wait_after(day) == (days.get(at + 1) else (days[0] + 7)) - day
  } by {
    next = days.get(at + 1) else (days[0] + 7)
    prove @includes(day) and @includes(next) and day < next
    found = (day + @wait_after(day)) % 7
    prove @includes(found)
  }

  List.filled_by(days.size, at => (days.get(at + 1) else (days[0] + 7)) - days[at])
}

pub fn Days.longest_gap(self) -> Int {
  claim 1 <= result <= 7
  claim every day in 0..7 {
    if @includes(day) { @wait_after(day) <= result }
  }

  claim any day in 0..7 { @includes(day) and @wait_after(day) == result }

  @gaps().max() else panic("there's at least one day")
}

pub fn Days.shortest_gap(self) -> Int {
  claim 1 <= result <= 7
  claim any day in 0..7 { @includes(day) and @includes(day + result) }
  claim every day in 0..7 {
    every wait in 1..result { not (@includes(day) and @includes(day + wait)) }
  }

  @gaps().min() else panic("there's at least one day")
}

// How far apart two times of day are, the short way round.
pub fn apart_on_clock(time: ClockTime, other: ClockTime) -> Int {
  apart = (time - other).abs()
  min(apart, day_minutes - apart)
}

// The fewest minutes from one start to the next, which may be on the next watering day.
pub fn shortest_interval(days: Days, starts: [ClockTime]) -> Int {
  var shortest = starts[0] + days.shortest_gap() * day_minutes - starts[starts.size - 1]
  for at in 1..starts.size { shortest = min(shortest, starts[at] - starts[at - 1]) }
  shortest
}

pub spec fn Days.spelling(self) -> [u8] {
  if every day in 0..7 { @includes(day) } { return "daily" }
  names = [
    "Mon".bytes,
    "Tue".bytes,
    "Wed".bytes,
    "Thu".bytes,
    "Fri".bytes,
    "Sat".bytes,
    "Sun".bytes,
  ]
  range_list(0, 7).filter(day => @includes(day)).map(day => names[day]).join(" ")
}

pub Days is Shown {
  fn text(self) -> Text {
    claim result == @spelling()

    if self == daily { return "daily" }
    @list().map(day => day_names[day][..3]).join(" ")
  }
}

pub Days is FromText {
  misfit = "must be days such as Mon Wed Fri, Mon-Fri or daily"

  fn read(text: Str) -> Days? {
    if text.trim().equals_no_case_ascii("daily") { return daily }

    var bits = 0
    for item in list_items(text) {
      (from, to) = item.cut('-')
      first = try read_weekday(from)
      last = try read_weekday(to else from)
      for step in 0..=(last - first).floor_mod(7) { bits |= 1 << ((first + step) % 7) }
    }

    if bits == 0 { none } else { Days { bits } }
  }
}

// Takes a day's name, or at least its first three letters.
fn read_weekday(word: Str) -> Int? {
  if word.size < 3 { return none }
  day_names.find_where(name => name.lower_ascii().starts_with(word.lower_ascii()))
}

// Splits a list of days or times, however a person has separated them.
pub fn list_items(text: Str) -> List<Str> {
  text.split_in(separators).filter(item => not item.is_empty())
}

// Reads a time on the 24-hour clock, such as 5:30. A spreadsheet may have made that 05:30:00.
pub fn read_clock(text: Str) -> ClockTime? {
  (hour_digits, some(rest)) = text.cut(':') else return none
  minute_digits = rest.trim_suffix(":00")
  if hour_digits.size > 2 or minute_digits.size != 2 { return none }

  hour = try hour_digits.parse_digits(10)
  minute = try minute_digits.parse_digits(10)
  if minute < 60 { ClockTime.of(hour * 60 + minute) } else { none }
}

// A time as HH:MM, digit by digit.
pub spec fn clock_face(time: ClockTime) -> [u8] {
  [digit(time / 600), digit(time / 60), ':', digit(time % 60 / 10), digit(time)]
}

spec fn digit(number: Int) -> u8 { u8(48 + number.floor_mod(10)) }

pub fn clock_text(time: ClockTime) -> Text {
  claim result == clock_face(time)

  "{(time / 60).zero_pad(2)}:{(time % 60).zero_pad(2)}"
}
