// Writes a plan out for the gardeners: what doesn't fit, what to key in, and what changes.
import unicode
import ./hours
import ./misfit { Misfit }
import ./plan { Plan }
import ./program { Program }
import ./reading { Reading }
import ./rules
import ./settings
import ./site { Controller, Hundredths, Limits, Schedule, Site, Zone, default_limits }
import ./week { day_minutes }

pub fn text(plan: Plan) -> Text {
  claim result
    == summary(plan).bytes + misfit_list(plan) + all_sheets(plan) + all_changes(plan).bytes

  summary(plan) + misfits(plan) + all_settings(plan) + all_changes(plan)
}

// Rule 7. Every zone that's in no program is named, with its own reason, and no other zone is.
spec fn misfit_list(plan: Plan) -> [u8] {
  if plan.places_every_zone() { return [] }
  "\nZONES THAT DON'T FIT, AND WILL GET NO WATER\n".bytes
    + range_list(0, plan.programs.size).flat_map(at => misfit_entries(plan, at))
}

spec fn misfit_entries(plan: Plan, at: Int) -> [u8] {
  require 0 <= at < plan.programs.size

  controller = plan.site.controllers[at]
  rules.left_dry(controller.zones, plan.programs[at]).flat_map(zone => {
    misfit_entry(zone, controller, plan.programs[at], plan.site).bytes
  })
}

// Each controller's own programs, under its own name.
spec fn all_sheets(plan: Plan) -> [u8] {
  range_list(0, plan.programs.size).flat_map(at => {
    "\n".bytes + settings.sheet(plan.site.controllers[at], plan.programs[at])
  })
}

fn summary(plan: Plan) -> Text {
  total = plan.site.controllers.sum(controller => controller.zones.size)
  "Placed {(total - plan.left_out_count()).with_commas()} of {total.with_noun("zone")}, "
    + "each within {number(plan.site.tolerance)}% of its weekly minutes.\n"
    + "Peak flow: {number(plan.peak_flow())} of {number(plan.site.supply)} L/min.\n"
    + "Permitted hours: {hours.list_text(plan.site.hours)}.\n"
    + plan.site.controllers.map(controller => own_hours_lines(controller)).join("")
}

fn own_hours_lines(controller: Controller) -> Text {
  var out = ""
  for zone in controller.zones {
    own = zone.own_hours else continue
    out.add("Own hours for {zone.name} ({controller.name}, valve {zone.valve}): {own}.\n")
  }

  out
}

fn misfits(plan: Plan) -> Text {
  claim result == misfit_list(plan)

  if plan.left_out_count() == 0 { return "" }

  var entries = ""
  for at in 0..plan.programs.size { entries.add(misfits_on(plan, at)) }
  "\nZONES THAT DON'T FIT, AND WILL GET NO WATER\n{entries}"
}

fn misfits_on(plan: Plan, at: Size) -> Text {
  require at < plan.programs.size
  claim result == misfit_entries(plan, at)

  var out = ""
  for zone in plan.left_out(at) {
    out.add(misfit_entry(zone, plan.site.controllers[at], plan.programs[at], plan.site))
  }

  out
}

fn misfit_entry(zone: Zone, controller: Controller, programs: [Program], site: Site) -> Text {
  spec why = explanation(Misfit.of(zone, controller, programs, site), zone, controller, site)
  claim result == "  {zone.name} ({controller.name}, valve {zone.valve})\n    {why}\n"

  reason = Misfit.of(zone, controller, programs, site)
  "  {zone.name} ({controller.name}, valve {zone.valve})\n"
    + "    {explanation(reason, zone, controller, site)}\n"
}

fn explanation(reason: Misfit, zone: Zone, controller: Controller, site: Site) -> Text {
  match reason {
    :too_much_flow =>
      "It draws {number(zone.flow)} L/min, and the supply gives {number(site.supply)}."
    :needs_gap(gap) => "Its max_gap of {zone.max_gap} rules out a program of its own, "
      + "which would need a max_gap of {gap}."
    :controller_limits =>
      "Its controller's limits rule out a program of its own ({limits_text(controller.limits)})."
    :own_hours => "Its own hours rule out a program of its own, which couldn't fit its runs "
      + "and pauses into the part of them that's permitted.{blank_soak_note(zone)}"
    :no_run_length => {
      limit = min(zone.max_run, controller.max_minutes)
      "Its {zone.before.weekly_minutes()} min a week can't be matched in runs of 1 to {limit} min, "
        + "with up to {controller.max_starts.with_noun("start")} a day."
    }
    :hours_too_short => "Even a program of its own couldn't fit its runs "
      + "and pauses into the permitted hours.{blank_soak_note(zone)}"
    :no_program => "All the programs are taken, and none has days and starts that suit it."
    :no_room => "No time was found for it among the other zones, within the hours and the supply."
  }
}

// The gardener never wrote this pause down, and it may be what doesn't fit.
fn blank_soak_note(zone: Zone) -> Text {
  if not zone.is_soak_blank { return "" }
  " Its soak is blank, so it keeps its old pause of {zone.soak} min."
}

// Those that aren't at their defaults, by their columns' names.
fn limits_text(limits: Limits) -> Text {
  columns: [(Str, Int, Int); 3] = [
    ("start_step", limits.start_step, default_limits.start_step),
    ("delay", limits.delay, default_limits.delay),
    ("long_step", limits.long_step, default_limits.long_step),
  ]

  var parts = List<Text>()
  for (name, value, usual) in columns {
    if value != usual { parts.push("{name} {value}") }
  }

  parts.join(", ")
}

fn all_settings(plan: Plan) -> Text {
  claim result == all_sheets(plan)

  var out = ""
  for at in 0..plan.programs.size {
    out.add("\n" + settings.text(plan.site.controllers[at], plan.programs[at]))
  }

  out
}

fn all_changes(plan: Plan) -> Text {
  var out = ""
  for at, controller in plan.site.controllers {
    if not controller.zones.is_empty() { out.add("\n" + changes(controller, plan.programs[at])) }
  }

  out
}

fn changes(controller: Controller, programs: [Program]) -> Text {
  var out = "CHANGES ON {controller.name}\n"
  for index, zone in controller.zones {
    var rows: List<List<Text>> = [schedule_row("was", zone.before, 0)]
    var change = "doesn't fit, so gets no water"
    if programs.first_where(program => program.waters(index)) is some(program) {
      after = Schedule {
        days: program.days,
        starts: program.starts,
        minutes: program.minutes[index],
      }

      lag = program.lag(index)
      rows.push(schedule_row("now", after, lag))
      change = "{water_change(zone, after)}\n    {timing_change(zone.before, after, lag)}"
    }

    out.add("  Valve {zone.valve}, {zone.name}: {change}\n")
    out.add(unicode.format_table(rows, [:left, :right]))
  }

  out
}

// The zone's runs begin `lag` minutes after the schedule's starts.
fn schedule_row(label: Str, schedule: Schedule, lag: Int) -> List<Text> {
  times = schedule.starts.map(start => run_time(start + lag))
  var runs = "{schedule.minutes} min at {times.join(" ")}"
  if schedule.starts.size > 1 {
    soak = week.shortest_interval(schedule.days, schedule.starts) - schedule.minutes
    runs.add(", soak {soak} min")
  }

  ["    {label}", "{schedule.weekly_minutes()} min a week", "{schedule.days}", runs]
}

fn run_time(minute: Int) -> Text {
  week.clock_text(minute % day_minutes) + if minute >= day_minutes { " (next day)" } else { "" }
}

fn water_change(zone: Zone, after: Schedule) -> Text {
  before = zone.before.weekly_minutes()
  extra = after.weekly_minutes() - before
  if extra == 0 { return "same water" }

  percent =
    Hundredths.from_ratio(extra.abs() * 100, before, :half_up) else panic("it's at most 100")
  litres = number(zone.flow * extra.abs())
  "{number(percent)}% {if extra > 0 { "more" } else { "less" }} water ({litres} L a week)"
}

fn timing_change(before: Schedule, after: Schedule, lag: Int) -> Text {
  lined_up = Reading.of(before, after, lag)
  var parts = List<Text>()
  if not lined_up.is_on_old_days { parts.push("other days") }
  if after.starts.size != before.starts.size {
    parts.push("{if after.starts.size > before.starts.size { "more" } else { "fewer" }} runs a day")
  }

  first_shift = lined_up.first_move()
  last_shift = lined_up.last_move()
  if first_shift != 0 { parts.push("begins {shift_text(first_shift)}") }
  if last_shift != 0 and last_shift != first_shift {
    parts.push("last run {shift_text(last_shift)}")
  }

  if after.starts.size == before.starts.size {
    if last_shift == first_shift and not lined_up.moves_alike() { parts.push("middle runs move") }
    if last_shift == 0 and first_shift != 0 { parts.push("last run stays") }
  }

  if parts.is_empty() { "same times" } else { parts.join(", ") }
}

fn shift_text(shift: Int) -> Text {
  "{shift.abs()} min {if shift > 0 { "later" } else { "earlier" }}"
}

fn number(value: Hundredths) -> Text { value.text().without_trailing_zeros().with_commas() }
