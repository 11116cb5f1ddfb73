import ./fixtures { days, program_of, site_of, times }
import ./week { Days }

// The program that the bed is given, if the lawn takes all the hours on its days.
fn beds_program(lawn_days: Days, controllers: [Str], bed: Str) -> Program? {
  lawn = "Lawn,A,1,60,{lawn_days},05:00,60,60,30,7"
  park = site_of(controllers, [lawn, bed], hours: ["05:00-06:00"]) catch _ { panic("it's valid") }
  var programs = park.controllers.map(_ => List<Program>())
  programs[0].push(program_of("{lawn_days}", "05:00", only(0, 60, park.controllers[0].zones.size)))

  plan = Plan.checked(park, programs) catch _ { panic("the lawn keeps the rules") }
  fuller = try with_another_program(plan)
  expect fuller.programs[0][0] == plan.programs[0][0]
  fuller.programs[controllers.size - 1].last()
}

test "a spare program is used exactly when enough days are free" (taken: Days) {
  bed = beds_program(taken, ["A,2,1,240"], "Bed,A,2,20,Mon Thu,05:00,40,40,30,7")
  expect (bed is not none) == (taken.count() <= 5)
}

test "a controller with no spare program is left as it is" {
  expect beds_program(days("Sun"), ["A,1,1,240"], "Bed,A,2,20,Mon Thu,05:00,40,40,30,7") is none
}

test "another controller's spare program shares the supply, and keeps the old times if it can" {
  (flow, expected) = each(("40", "Mon Thu"), ("40.01", "Thu Sun"))
  bed = "Bed,B,1,{flow},Mon Thu,05:10,40,40,30,4"
  expect beds_program(days("Mon"), ["A,1,1,240", "B,1,1,240"], bed)
    == program_of(expected, "05:10", [40])
}

test "its runs are shortened only if no days would spare them, and only as far as needed" {
  (taken, length) = each(("Tue-Sun", 60), ("Wed-Sun", 32))
  bed = beds_program(days(taken), ["A,2,1,240"], "Bed,A,2,20,Mon,05:00,64,70,30,7")
  expect bed?.minutes == [0, length]
}

test "a spare program keeps the delay on either side of its controller's other runs" {
  (lawn_start, bed_start) = each(("05:00", "05:35"), ("05:30", "05:05"))
  park = site_of(
    ["A,2,1,240,5"],
    ["Lawn,A,1,60,daily,05:00,30,30,30,1", "Bed,A,2,20,daily,05:20,20,20,30,1"],
    hours: ["05:00-06:00"],
    controller_columns: ["delay"],
  )
  lawn = program_of("daily", lawn_start, [30, 0], 5)
  fuller = with_another_program(Plan.checked(park, [[lawn]])) else panic("there's time for the bed")
  expect fuller.programs[0][1].starts == times(bed_start)
}
