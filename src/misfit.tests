import ./fixtures { program_of, site_of }

fn first_zones_misfit(park: Site, programs: [Program]) -> Misfit {
  controller = park.controllers[0]
  Misfit.of(controller.zones[0], controller, programs, park)
}

test "each misfit has its reason" {
  (row, reason) = each(
    ("Zone,A,1,100.01,daily,05:00,10,10,30,", Misfit.too_much_flow),
    ("Zone,A,1,100,daily,05:00,30,10,30,", Misfit.no_run_length),
    ("Zone,A,1,100,daily,05:00,20,10,50,", Misfit.hours_too_short),
    ("Zone,A,1,100,daily,05:00,10,10,30,", Misfit.no_program),
    ("Zone,A,1,100,Sun,05:00,10,10,30,", Misfit.no_room),
    // These two only fit alone with shorter runs.
    ("Zone,A,1,100,daily,05:00,66,70,30,", Misfit.no_program),
    ("Zone,A,1,100,daily,05:00,32,16,30,1", Misfit.no_program),
  )
  park = site_of(["A,1,2,240"], [row, "Trees,A,2,9,Sun,05:00,60,60,1,"], hours: ["05:00-06:00"])
  trees = program_of("Sun", "05:00", [0, 60])
  expect first_zones_misfit(park, [trees]) == reason
}

test "the max_gap that's needed allows for shorter runs" {
  // At full length, 126 minutes only fit on Sunday. Cut to 120, they also fit on two days.
  (tolerance, gap) = each((Percent.units(0), 7), (Percent.units(500), 4))
  park = site_of(
    ["A,1,1,240"],
    ["Lawn,A,1,40,Wed Sun,05:00,63,130,30,3"],
    hours: ["Wed 05:00-06:00", "Sun 05:00-08:00"],
    tolerance: tolerance,
  )
  expect first_zones_misfit(park, []) == :needs_gap(gap)
}

test "a reason is judged within the controller's limits" {
  (limits, row, hours, reason) = each(
    ("15,,", "Mon,05:00,20,20,30,", "Mon 05:05-05:27", Misfit.controller_limits),
    (",6,", "Mon,05:00,20,10,5,", "Mon 05:00-05:25", Misfit.controller_limits),
    (",,10", "Mon,05:00,75,90,30,", "Mon 05:00-06:30", Misfit.controller_limits),
    // With the default limits it would need a larger max_gap, but with these none would do.
    ("15,,", "Mon,05:00,20,20,30,1", "Mon 05:05-05:27", Misfit.controller_limits),
    // These wouldn't fit with the default limits either.
    (",,10", "Mon,05:00,421,500,30,", "Mon 05:00-05:30", Misfit.hours_too_short),
    ("15,2,10", "daily,05:00,30,10,30,", "00:00-24:00", Misfit.no_run_length),
  )
  park = site_of(
    ["A,1,2,500,{limits}"],
    ["Zone,A,1,50,{row}"],
    hours: [hours],
    tolerance: 0,
    controller_columns: ["start_step", "delay", "long_step"],
  )
  expect first_zones_misfit(park, []) == reason
}

test "the max_gap that's needed, and whether a program suits, go by the start step" {
  (step, max_gap, reason) =
    each((1, 1, Misfit.no_room), (15, 1, Misfit.needs_gap(2)), (15, 2, Misfit.no_program))
  park = site_of(
    ["A,1,1,240,{step}"],
    ["Lawn,A,1,50,daily,05:00,20,30,30,{max_gap}", "Pots,A,2,9,daily,05:15,5,5,30,1"],
    hours: ["Mon-Sat 05:00-05:27", "Sun 05:05-05:27"],
    controller_columns: ["start_step"],
  )
  pots = program_of("daily", "05:15", [0, 5])
  expect first_zones_misfit(park, [pots]) == reason
}

test "a reason is judged within a zone's own hours, and blames them only if they're the cause" {
  (step, row, reason) = each(
    (1, "daily,05:00,20,20,30,1,05:00-05:17", Misfit.own_hours),
    (1, "daily,05:00,20,20,30,1,12:00-14:00", Misfit.own_hours),
    (15, "daily,05:00,20,20,30,1,05:45-09:00", Misfit.own_hours),
    (15, "daily,05:00,20,20,30,1,05:05-05:25", Misfit.controller_limits),
    (1, "daily,05:00,20,30,30,1,Mon-Fri 05:00-06:00", Misfit.needs_gap(3)),
    (1, "daily,05:00,20,30,30,3,Mon-Fri 05:00-06:00", Misfit.no_program),
    (1, "daily,05:00,20,20,30,1,05:00-05:18", Misfit.no_room),
    // These wouldn't fit without their own hours either.
    (1, "daily,05:00,90,90,30,1,05:00-05:10", Misfit.hours_too_short),
    (1, "daily,05:00,30,10,30,1,05:00-05:10", Misfit.no_run_length),
  )
  park = site_of(
    ["A,1,1,240,{step}"],
    ["Zone,A,1,50,{row}", "Pots,A,2,9,daily,05:00,60,60,30,1,"],
    hours: ["05:00-06:00"],
    controller_columns: ["start_step"],
    zone_columns: ["own_hours"],
  )
  pots = program_of("daily", "05:00", [0, 60])
  expect first_zones_misfit(park, [pots]) == reason
}
