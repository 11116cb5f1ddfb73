// The hours in which watering is permitted.
import ./week { ClockTime, Days, WeekMinute, day_minutes, week_minutes }

// Opens on each of `days`, and may stay open past midnight.
pub data Window { days: Days, opens: ClockTime, minutes: Int } where 1 <= minutes <= day_minutes

// It's open if it opened earlier today, or yesterday, and hasn't closed since.
pub spec fn Window.is_open(self, minute: Int) -> Bool {
  today = minute / day_minutes
  time = minute % day_minutes
  (@days.includes(today) and @opens <= time < @opens + @minutes)
    or (@days.includes(today - 1) and time + day_minutes < @opens + @minutes)
}

pub spec fn permit(windows: [Window], minute: Int) -> Bool {
  any window in windows { window.is_open(minute) }
}

// The same, so many minutes after each of these days begins.
pub spec fn permit_on(windows: [Window], days: Days, minute: Int) -> Bool {
  every day in 0..7 {
    if days.includes(day) {
      permit(windows, (day * day_minutes + minute).floor_mod(week_minutes))
    }
  }
}

pub fn Window.covers(self, minute: WeekMinute) -> Bool {
  claim result == @is_open(minute)

  since_opening = (minute - @opens).floor_mod(week_minutes)
  @days.has(since_opening / day_minutes) and since_opening % day_minutes < @minutes
}

pub fn is_permitted(windows: [Window], minute: WeekMinute) -> Bool {
  claim result == permit(windows, minute)

  windows.any(window => window.covers(minute))
}

pub Window is Shown {
  fn text(self) -> Text {
    closes = (@opens + @minutes) % day_minutes
    "{@days} {week.clock_text(@opens)}-{if closes == 0 { "24:00" } else { week.clock_text(closes) }}"
  }
}

pub fn list_text(windows: [Window]) -> Text { windows.map(window => "{window}").join(", ") }

pub Window is FromText {
  misfit = "must be hours such as 18:00-08:00 or \"Sat Sun 00:00-24:00\""

  fn read(text: Str) -> Window? {
    (before, after) = text.trim().cut_last(' ')
    days = if after is none { week.daily } else { try Days.read(before) }
    (from, some(to)) = (after else before).cut('-') else return none
    opens = try week.read_clock(from)
    closes: Int = if to == "24:00" { day_minutes } else { try week.read_clock(to) }

    // 06:00-06:00 could mean always or never.
    if closes == opens { return none }
    minutes = if closes > opens { closes - opens } else { closes + day_minutes - opens }
    Window { days, opens, minutes }
  }
}
