fn window(text: Str) -> Window { Window.read(text) else panic("that's a window") }

test "a window includes the minute that it opens, and not the one that it closes" {
  morning = window("04:00-06:00")
  expect [239, 240, 359, 360].map(minute => morning.covers(minute)) == [false, true, true, false]
}

test "Sunday night runs on into Monday morning" {
  night = window("Sun 22:00-02:00")
  expect night.covers(week_minutes - 1) and night.covers(0) and night.covers(119)
  expect not night.covers(120) and not night.covers(6 * day_minutes + 60)
}

test "windows add up" {
  windows = [window("Mon 00:00-24:00"), window("Tue 20:00-00:00")]
  expect is_permitted(windows, 1439) and is_permitted(windows, 2879)
  expect not is_permitted(windows, 1440) and not is_permitted(windows, 2880)
}

test "unclear hours are refused" {
  expect Window.read(each("", "Mon", "06:00", "06:00-06:00", "24:00-06:00", "Xyz 1:00-2:00"))
    is none
}

test "a window prints as it's written" {
  text = each("Sat Sun 00:00-24:00", "daily 18:00-08:00")
  expect "{window(text)}" == text
}

test "a window that's read is open from one time to the other, and never else" (
  on: Days,
  opens: ClockTime,
  closes: ClockTime,
) {
  read = Window.read("{on} {week.clock_text(opens)}-{week.clock_text(closes)}")
  expect (read is none) == (opens == closes)

  // Walk the clock from each opening until it shows the closing time.
  var is_open = List.filled(week_minutes, false)
  for day in on.list() {
    var minute = day * day_minutes + opens
    while minute % day_minutes != closes {
      is_open[minute % week_minutes] = true
      minute += 1
    }
  }

  for minute in 0..week_minutes { expect (read?.covers(minute) else false) == is_open[minute] }
}
