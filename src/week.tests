fn days(text: Str) -> Days { Days.read(text) else panic("those are days") }

test "days are read as people write them" {
  expect "{days("fri, MONDAY/Wed")}" == "Mon Wed Fri"
  expect "{days("Tues Thurs")}" == "Tue Thu"
  expect "{days("Sat-Mon")}" == "Mon Sat Sun"
  expect days("Mon-Sun") == daily and days("Daily") == daily
  expect Days.read(each("", " ", "T", "Mon-", "Mon - Fri", "Mond4y", "daily Mon")) is none
}

test "every set of days reads back as it prints" {
  for set in all_day_sets() {
    expect Days.read("{set}") == set
    expect set.count() == set.list().size
  }
}

test "gaps run on into the next week" {
  expect days("Mon Wed Fri").longest_gap() == 3 and days("Mon Wed Fri").shortest_gap() == 2
  expect days("Mon Sun").longest_gap() == 6 and days("Mon Sun").shortest_gap() == 1
  expect days("Thu").longest_gap() == 7 and days("Thu").shortest_gap() == 7
  expect daily.longest_gap() == 1
}

expect days("Mon Wed").differences(days("Wed Thu Fri")) == 3

test "a time reads back as it prints" (time: ClockTime) {
  expect read_clock(clock_text(time)) == time
}

test "times are whole minutes on the 24-hour clock" {
  expect read_clock("5:00") == 300 and read_clock("05:30:00") == 330
  expect read_clock(each("", "5", "5:3", "24:00", "05:60", "-1:00", "05:30:10", "5:30pm")) is none
}

test "neighbours gain a day, lose one or move along" {
  near = days("Wed Sun").neighbours()
  expect near.size == 13 and near.has(days(each("Wed", "Wed Fri Sun", "Mon Thu")))
}

test "a range of days has both ends and all between, even across Sunday" {
  (first, count) = (each(0..7), each(1..8))
  range = days("{day_names[first]}-{day_names[(first + count - 1) % 7]}")
  for step in 0..7 { expect range.has((first + step) % 7) == (step < count) }
}
