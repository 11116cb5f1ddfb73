import ./fixtures { program_of, site_of }

test "valves take turns, and Sunday's cycle ends on Monday" {
  park = site_of(
    ["A,3,4,240"],
    ["X,A,1,10,Mon,5:00,1,1,1,", "Y,A,2,20,Mon,5:00,1,1,1,", "Z,A,3,30,Mon,5:00,1,1,1,"],
  )
  program = program_of("Tue Sun", "23:50", [15, 0, 5])
  expect program.cycle_minutes() == 20
  expect program.runs(park.controllers[0].zones) == [
    Run { start: 2870, minutes: 15, flow: 10 },
    Run { start: 10_070, minutes: 15, flow: 10 },
    Run { start: 2885, minutes: 5, flow: 30 },
    Run { start: 5, minutes: 5, flow: 30 },
  ]
}

test "there's a pause between valves, but none before the first or for one that's skipped" {
  program = program_of("Mon", "05:00", [0, 15, 0, 5, 0], 2)

  expect program.lag(1) == 0 and program.lag(3) == 17
  expect program.cycle_minutes() == 22
}
