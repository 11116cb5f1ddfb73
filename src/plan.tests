import ./fixtures { program_of, site_of }

// Each zone had 40 minutes a week. The hedge can share the supply with the bed, but not the lawn.
fn verdict(take north: List<Program>, take south: List<Program> = []) -> BrokenRule? {
  park = site_of(
    ["North,2,2,240", "South,1,2,20"],
    [
      "Lawn,North,1,60.01,Mon Thu,05:00 05:40,10,12,,",
      "Bed,North,2,60,Mon Thu,06:00,20,50,30,7",
      "Hedge,South,1,40,Mon Thu,05:00,20,50,30,7",
    ],
    hours: ["Mon-Sat 04:00-08:00", "Sun 23:00-00:30"],
  ) catch _ {
    panic("the rows are valid")
  }

  _ = Plan.checked(park, [north, south]) catch rule { return rule }
  none
}

test "the supply is shared by all the controllers" {
  hedge = program_of("Mon Thu", "05:00", [20])
  expect verdict([program_of("Mon Thu", "05:00", [0, 20])], [hedge]) is none
  expect verdict([program_of("Mon Thu", "05:20 06:00", [10, 0])], [hedge]) is none
  expect verdict([program_of("Mon Thu", "05:19 06:00", [10, 0])], [hedge]) == :over_supply
}

test "every minute of a run has to be permitted" {
  expect verdict([program_of("Mon", each("04:00", "07:20"), [0, 40])]) is none
  expect verdict([program_of("Mon", each("03:59", "07:21"), [0, 40])]) == :outside_hours
  expect verdict([program_of("Sun", "23:50", [0, 40])]) is none
  expect verdict([program_of("Sun", "23:51", [0, 40])]) == :outside_hours
}

test "weekly minutes may move by the tolerance and no more" {
  expect verdict([program_of("Mon", "05:00", [0, each(36, 44)])]) is none
  expect verdict([program_of("Mon", "05:00", [0, each(35, 45)])]) == :weekly_minutes
}

test "a zone's own limits are kept" {
  expect verdict([program_of("Mon Wed Fri", "05:00", [12, 0])]) is none
  expect verdict([program_of("Mon Wed Fri", "05:00", [13, 0])]) == :runoff
  expect verdict([program_of("Mon Thu", each("05:00 05:39", "05:00 05:00"), [10, 0])])
    == :short_soak
  expect verdict([program_of("Mon Wed", "05:00 05:40", [10, 0])]) is none
  expect verdict([program_of("Mon Tue", "05:00 05:40", [10, 0])]) == :long_gap
}

test "a controller's limits are kept" {
  expect verdict([], [program_of("Mon", "05:00", [40])]) == :beyond_controller
  expect verdict([], [program_of("Mon", each("", "05:00 06:00 07:00"), [13])]) == :beyond_controller
  expect verdict([], [program_of("Mon Thu", "05:00", [20]), program_of("Tue", "05:00", [0])])
    == :beyond_controller
  expect verdict([
    program_of("Mon Thu", "05:00 05:40", [10, 0]),
    program_of("Mon Thu", "05:21", [0, 20]),
  ]) == :valves_overlap
  expect verdict([program_of("Mon", "05:00", [0, 40]), program_of("Thu", "05:00", [0, 40])])
    == :two_programs
}

test "starts have to be in order, since the report takes the first for the earliest" {
  expect verdict([program_of("Mon Thu", "05:40 05:00", [10, 0])]) == :beyond_controller
}

test "a cycle has to end before the next day does" {
  park = site_of(
    ["A,1,1,1440"],
    ["East,A,1,9,Mon,05:00,750,800,30,", "West,A,2,9,Mon,05:00,750,800,30,"],
  )
  expect broken_rule(park, [[program_of("Mon", "23:00", [750, 750])]]) is none
  expect broken_rule(park, [[program_of("Mon", "23:01", [750, 750])]]) == :beyond_controller
}

test "Sunday's last run soaks until Monday's first" {
  park = site_of(["A,1,2,240"], ["Clay,A,1,9,Mon Thu,05:00,20,10,30,7"])
  expect broken_rule(park, [[program_of("Sun Mon", "00:20 23:40", [10])]]) is none
  expect broken_rule(park, [[program_of("Sun Mon", "00:19 23:40", [10])]]) == :short_soak
}

test "every controller and every valve has to be accounted for" {
  park = site_of(["A,1,2,240"], ["Clay,A,1,9,Mon,05:00,20,20,30,7"])
  expect broken_rule(park, []) == :beyond_controller
  expect broken_rule(park, [[program_of("Mon", "05:00", [20, 20])]]) == :beyond_controller
}

test "a run of over an hour has to be on the long step" {
  park = site_of(["A,1,1,240,10"], ["Trees,A,1,9,Mon,05:00,65,90,30,"], controller_columns: [
    "long_step",
  ])
  expect broken_rule(park, [[program_of("Mon", "05:00", [each(59, 60, 70)])]]) is none
  expect broken_rule(park, [[program_of("Mon", "05:00", [each(61, 65, 71)])]]) == :beyond_controller
}

test "every start has to be on the step, but a later valve needn't be" {
  park = site_of(
    ["A,1,2,240,15"],
    ["East,A,1,9,Mon,05:00,14,9,5,", "West,A,2,9,Mon,05:00,14,9,5,"],
    controller_columns: ["start_step"],
  )
  expect broken_rule(park, [[program_of("Mon", "05:00 05:45", [7, 7])]]) is none
  expect broken_rule(park, [[program_of("Mon", each("05:01 05:45", "05:00 05:40"), [7, 7])]])
    == :beyond_controller
}

// The controller has a delay of 5, and each zone can have up to 40 minutes a week.
fn verdict_with_delay(take programs: List<Program>, hours: [Str] = ["00:00-24:00"]) -> BrokenRule? {
  park = site_of(
    ["A,2,2,240,5"],
    ["East,A,1,9,Mon,05:00,20,20,1,", "West,A,2,9,Mon,05:00,20,20,1,"],
    hours: hours,
    tolerance: 100,
    controller_columns: ["delay"],
  )
  broken_rule(park, [programs])
}

test "a program has to have its controller's delay" {
  expect verdict_with_delay([program_of("Mon", "05:00", [10, 10], each(0, 6))])
    == :beyond_controller
}

test "a program's next start waits for the delay" {
  expect verdict_with_delay([program_of("Mon", "05:00 05:30", [10, 10], 5)]) is none
  expect verdict_with_delay([program_of("Mon", "05:00 05:29", [10, 10], 5)]) == :short_delay
  expect verdict_with_delay([program_of("Sun Mon", "00:00 23:30", [10, 10], 5)]) is none
  expect verdict_with_delay([program_of("Sun Mon", "00:00 23:31", [10, 10], 5)]) == :short_delay
}

test "another program's start waits for the delay, even over the end of the week" {
  (day, next_day) = each(("Mon", "Tue"), ("Sun", "Mon"))
  east = program_of(day, "23:48", [10, 0], 5)
  expect verdict_with_delay([east, program_of(next_day, "00:03", [0, 10], 5)]) is none

  early = program_of(next_day, "00:02", [0, 10], 5)
  expect verdict_with_delay([east, early]) == :short_delay
  expect verdict_with_delay([early, east]) == :short_delay
}

test "a pause may fall outside the hours, but the valve after it may not" {
  program = program_of("Mon", "05:00", [10, 10], 5)
  expect verdict_with_delay([program], ["05:00-05:10", "05:15-05:25"]) is none
  expect verdict_with_delay([program], ["05:00-05:24"]) == :outside_hours
}

test "the pauses between valves count toward a cycle's length" {
  park = site_of(
    ["A,1,1,1440,60"],
    ["East,A,1,9,Mon,05:00,750,800,30,", "West,A,2,9,Mon,05:00,750,800,30,"],
    controller_columns: ["delay"],
  )
  expect broken_rule(park, [[program_of("Mon", "22:00", [750, 750], 60)]]) is none
  expect broken_rule(park, [[program_of("Mon", "22:01", [750, 750], 60)]]) == :beyond_controller
}

test "every minute of a zone's own turn has to be within its own hours, and the permitted ones" {
  park = site_of(
    ["A,1,2,240,5"],
    [
      "East,A,1,9,Mon,05:00,20,20,1,,",
      "West,A,2,9,Mon,05:00,20,20,1,,Mon 00:05-00:30; 12:00-13:00",
    ],
    hours: ["18:00-08:00"],
    tolerance: 100,
    controller_columns: ["delay"],
    zone_columns: ["own_hours"],
  )
  (day_names, starts, broken) = each(
    ("Sun", "23:50", none),
    ("Mon", "00:05", none),
    ("Sun", "23:49", some(BrokenRule.outside_own_hours)),
    ("Mon", "00:06", some(BrokenRule.outside_own_hours)),
    ("Mon Tue", "00:05", some(BrokenRule.outside_own_hours)),
    ("Mon", "00:05 01:00", some(BrokenRule.outside_own_hours)),
    ("Mon", "12:00", some(BrokenRule.outside_hours)),
  )
  expect broken_rule(park, [[program_of(day_names, starts, [10, 10], 5)]]) == broken
}
