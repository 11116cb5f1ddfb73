import ./fixtures { days, site_of, times }

test "a zone's own rhythm costs nothing, and others cost more the more they change" {
  menu = menus(site_of(["A,3,4,240"], ["Lawn,A,1,40,Mon Wed Fri,05:00,20,30,30,"]))[0]
  expect menu.choice(Rhythm { days: days("Mon Wed Fri"), starts: 1 }, 0)
    == Choice { minutes: 20, shortest: 20, cost: 0 }
  expect menu.choice(Rhythm { days: days("Mon Wed Fri"), starts: 2 }, 0)
    == Choice { minutes: 10, shortest: 10, cost: 90 }
  expect menu.choice(Rhythm { days: days("Mon Fri"), starts: 1 }, 0)
    == Choice { minutes: 30, shortest: 30, cost: 480 }

  // Five days would be too long to wait.
  expect menu.choice(Rhythm { days: days("Mon Wed"), starts: 1 }, 0) is none
}

test "a run that's too long for the soil or the controller has to be split" {
  (controller, max_run) = each(("A,3,4,240", 19), ("A,3,4,19", 240))
  menu = menus(site_of([controller], ["Lawn,A,1,40,daily,05:00,30,{max_run},30,"]))[0]
  expect menu.choice(Rhythm { days: week.daily, starts: 1 }, 0) is none
  expect menu.choice(Rhythm { days: week.daily, starts: 2 }, 0)?.minutes == 15
}

test "each misfit has its reason" {
  (row, reason) = each(
    ("Zone,A,1,100.01,daily,05:00,10,10,30,", Misfit.too_much_flow),
    ("Zone,A,1,100,daily,05:00,30,10,30,", Misfit.no_run_length),
    ("Zone,A,1,100,daily,05:00,20,10,50,", Misfit.hours_too_short),
    ("Zone,A,1,100,daily,05:00,10,10,30,", Misfit.no_program),
    ("Zone,A,1,100,Sun,05:00,10,10,30,", Misfit.no_room),
    // These two only fit alone with shorter runs.
    ("Zone,A,1,100,daily,05:00,66,70,30,", Misfit.no_program),
    ("Zone,A,1,100,daily,05:00,32,16,30,1", Misfit.no_program),
  )
  park = site_of(["A,1,2,240"], [row, "Trees,A,2,9,Sun,05:00,60,60,1,"], hours: ["05:00-06:00"])
  trees = Program { days: days("Sun"), starts: times("05:00"), minutes: [0, 60] }
  expect menus(park)[0].misfit(0, [trees], park) == reason
}

test "the max_gap that's needed allows for shorter runs" {
  // At full length, 126 minutes only fit on Sunday. Cut to 120, they also fit on two days.
  (tolerance, gap) = each((Percent.units(0), 7), (Percent.units(500), 4))
  park = site_of(
    ["A,1,1,240"],
    ["Lawn,A,1,40,Wed Sun,05:00,63,130,30,3"],
    hours: ["Wed 05:00-06:00", "Sun 05:00-08:00"],
    tolerance: tolerance,
  )
  expect menus(park)[0].misfit(0, [], park) == :needs_gap(gap)
}

test "there are shorter runs only if the tolerance spares a whole minute" {
  (minutes, has_shorter) = each((9, false), (10, true))
  park = site_of(["A,1,1,240"], ["Pots,A,1,10,daily,05:00,{minutes},10,30,1"])
  expect menus(park, :closest_or_shorter)[0].has_shorter_runs() == has_shorter
}
