// Lemmas that lead from an open valve to the start that opened it, and back. `at` is a position
// among the program's zones, and `start` is one among its starts.
import /src/program { Program, turns }
import /src/rules
import /src/week { day_minutes, week_minutes }

// How long ago one start, on one day, last opened the valve.
pub spec fn since_opening(program: Program, at: Int, day: Int, start: Int, now: Int) -> Int {
  require 0 <= at < program.minutes.size, 0 <= start < program.starts.size

  opens = day * day_minutes + program.starts[start] + turns(program.minutes[..at], program.delay)
  (now - opens).floor_mod(week_minutes)
}

pub spec fn is_start(program: Program, day: Int, start: Int) -> Bool {
  0 <= day < 7 and program.days.includes(day) and 0 <= start < program.starts.size
}

// The day and the start that have this valve open.
pub spec fn cause(program: Program, at: Int, now: Int) -> (Int, Int) {
  opaque

  require 0 <= at < program.minutes.size, program.times_open(at, now) > 0
  claim is_start(program, result.0, result.1)
    and since_opening(program, at, result.0, result.1, now) < program.minutes[at]

  day = range_list(0, 7)
      .find_where(each => program.days.includes(each) and program.open_from(each, at, now) > 0)
    else 0
  prove 0 <= day < 7 and program.days.includes(day) and program.open_from(day, at, now) > 0
  start = program.starts.find_where(each => {
    (now - (day * day_minutes + each + turns(program.minutes[..at], program.delay))).floor_mod(
      week_minutes
    ) < program.minutes[at]
  })

  (day, start else 0)
}

pub proof fn open_if_started(program: Program, at: Int, day: Int, start: Int, now: Int) {
  require 0 <= at < program.minutes.size, is_start(program, day, start)
  claim if since_opening(program, at, day, start, now) < program.minutes[at] {
    program.times_open(at, now) > 0
  }

  prove if since_opening(program, at, day, start, now) < program.minutes[at] {
    program.open_from(day, at, now) > 0
  }
}

pub proof fn opened_once(program: Program, at: Int, soak: Int, now: Int) {
  require 0 <= at < program.minutes.size, soak >= 0
  require rules.starts_apart(program, program.minutes[at] + soak)
  claim program.times_open(at, now) <= 1

  if program.times_open(at, now) > 0 {
    (day, start) = cause(program, at, now)
    prove every other in 0..7 {
      if program.days.includes(other) { program.open_from(other, at, now) <= Int(other == day) }
    } by {
      only_start(program, at, other, if other == day { start } else { -1 }, now)
    }
  }
}

proof fn only_start(program: Program, at: Int, day: Int, start: Int, now: Int) {
  require 0 <= at < program.minutes.size
  require every each in 0..program.starts.size {
    each == start or since_opening(program, at, day, each, now) >= program.minutes[at]
  }

  claim program.open_from(day, at, now) <= Int(start >= 0)
}
