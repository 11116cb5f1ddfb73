import ./fixtures { program_of, site_of }

// Each zone had 33 minutes a day.
fn lengths_after(
  take minutes: List<program.RunLength>,
  hours: Str,
  max_run: Int = 40,
) -> List<Int> {
  park = site_of(
    ["A,1,1,240"],
    ["Lawn,A,1,50,daily,05:00,33,{max_run},30,1", "Bed,A,2,20,daily,05:33,33,40,30,1"],
    hours: [hours],
  )
  short = program_of("daily", "05:00", minutes)
  topped_up(Plan.checked(park, [[short]])).programs[0][0].minutes.map(length => Int(length))
}

test "short runs grow until they match their weekly minutes, or would break a rule" {
  expect lengths_after([30, 30], "05:00-08:00") == [33, 33]
  expect lengths_after([30, 30], "05:00-06:04") == [33, 31]
  expect lengths_after([30, 30], "05:00-06:00") == [30, 30]
  expect lengths_after([30, 30], "05:00-08:00", max_run: 31) == [31, 33]
}

test "a long run, and a zone that's left out, stay as they are" {
  expect lengths_after([35, 0], "05:00-08:00") == [35, 0]
}

test "a long run grows a whole step at a time, while that comes closer" {
  (had, hours, length) =
    each((96, "05:00-08:00", 100), (95, "05:00-08:00", 90), (96, "05:00-06:19", 70))
  park = site_of(
    ["A,1,1,240,10"],
    ["Trees,A,1,20,daily,05:00,{had},120,30,1"],
    hours: [hours],
    tolerance: 50,
    controller_columns: ["long_step"],
  )
  short = program_of("daily", "05:00", [58])
  expect topped_up(Plan.checked(park, [[short]])).programs[0][0].minutes[0] == length
}
