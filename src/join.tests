import ./fixtures { program_of, site_of }

// Each program's run lengths, once a zone has joined one of them.
fn lengths_after(zones: [Str], take programs: List<Program>) -> List<List<RunLength>>? {
  park = site_of(["A,2,1,240"], zones, tolerance: 20, zone_columns: ["own_hours"])
  fuller = try with_another_zone(Plan.checked(park, [programs]))
  fuller.programs[0].map(program => program.minutes)
}

test "a zone joins ahead of a valve, at the one length that suits it, but never above its closest" {
  length = each(15..=21)
  zones: List<Str> = [
    "Lawn,A,1,50,daily,05:00,20,30,30,1,",
    "Pots,A,2,5,daily,05:00,1,1,30,1,05:00-05:01; 05:{length}-05:{length + 1}",
  ]
  after = lengths_after(zones, [program_of("daily", "05:00", [0, 1])])
  if 16 <= length <= 20 { expect after == [[length, 1]] } else { expect after is none }
}

test "it joins the program that cuts it least, and then the one that moves it least" {
  (old_start, own_hours, early, late) = each(
    ("05:00", "", 20, 0),
    ("19:00", "", 0, 20),
    ("05:00", "19:00-05:29", 0, 20),
    ("19:00", "05:00-05:29; 19:00-19:28", 19, 0),
  )
  zones: List<Str> = [
    "East,A,1,50,daily,05:00,10,10,30,1,",
    "West,A,2,50,daily,19:00,10,10,30,1,",
    "Lawn,A,3,50,daily,{old_start},20,30,30,1,{own_hours}",
  ]
  expect lengths_after(zones, [
    program_of("daily", "05:00", [10, 0, 0]),
    program_of("daily", "19:00", [0, 10, 0]),
  ]) == [[10, 0, early], [0, 10, late]]
}

test "its run ends in time for the controller's next program" {
  zones: List<Str> = [
    "East,A,1,50,daily,05:00,10,10,30,1,",
    "West,A,2,50,daily,05:27,10,10,30,1,",
    "Lawn,A,3,50,daily,05:10,20,30,30,1,05:00-05:40",
  ]
  expect lengths_after(zones, [
    program_of("daily", "05:00", [10, 0, 0]),
    program_of("daily", "05:27", [0, 10, 0]),
  ]) == [[10, 0, 17], [0, 10, 0]]
}
