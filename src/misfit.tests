import ./fixtures { days, site_of, times }

fn first_zones_misfit(park: Site, programs: [Program]) -> Misfit {
  controller = park.controllers[0]
  Misfit.of(controller.zones[0], controller, programs, park)
}

test "each misfit has its reason" {
  (row, reason) = each(
    ("Zone,A,1,100.01,daily,05:00,10,10,30,", Misfit.too_much_flow),
    ("Zone,A,1,100,daily,05:00,30,10,30,", Misfit.no_run_length),
    ("Zone,A,1,100,daily,05:00,20,10,50,", Misfit.hours_too_short),
    ("Zone,A,1,100,daily,05:00,10,10,30,", Misfit.no_program),
    ("Zone,A,1,100,Sun,05:00,10,10,30,", Misfit.no_room),
    // These two only fit alone with shorter runs.
    ("Zone,A,1,100,daily,05:00,66,70,30,", Misfit.no_program),
    ("Zone,A,1,100,daily,05:00,32,16,30,1", Misfit.no_program),
  )
  park = site_of(["A,1,2,240"], [row, "Trees,A,2,9,Sun,05:00,60,60,1,"], hours: ["05:00-06:00"])
  trees = Program { days: days("Sun"), starts: times("05:00"), minutes: [0, 60] }
  expect first_zones_misfit(park, [trees]) == reason
}

test "the max_gap that's needed allows for shorter runs" {
  // At full length, 126 minutes only fit on Sunday. Cut to 120, they also fit on two days.
  (tolerance, gap) = each((Percent.units(0), 7), (Percent.units(500), 4))
  park = site_of(
    ["A,1,1,240"],
    ["Lawn,A,1,40,Wed Sun,05:00,63,130,30,3"],
    hours: ["Wed 05:00-06:00", "Sun 05:00-08:00"],
    tolerance: tolerance,
  )
  expect first_zones_misfit(park, []) == :needs_gap(gap)
}
