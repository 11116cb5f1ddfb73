// Input that's refused with exit code 2, and what's let through.
import server/scenarios { CommandResult, run_command }
import /src/fixtures { controller_sheet, zone_header, zone_sheet }
import /src/main { Input, expect_refusal, expect_report, usual, with_tool }

test "the supply, the hours and the tolerance all have to be stated" with scenarios {
  (option, arguments) = each(
    ("--supply", "--hours 18:00-08:00 --tolerance 5"),
    ("--supply", "--supply 0 --hours 18:00-08:00 --tolerance 5"),
    ("--hours", "--supply 50 --tolerance 5"),
    ("--hours", "--supply 50 --hours night --tolerance 5"),
    ("--tolerance", "--supply 50 --hours 18:00-08:00"),
    ("--tolerance", "--supply 50 --hours 18:00-08:00 --tolerance 101"),
  )
  with_tool(() => {
    outcome = run_command("zones.csv controllers.csv {arguments}")
    expect outcome.exit_code == 2 and outcome.stdout == ""
    expect outcome.stderr.lines()[0].contains(option)
  })
}

test "a missing file is named" with scenarios {
  with_tool(() => {
    expect run_command("{usual} --supply 50".replace("controllers.csv", "x"))
      == CommandResult { exit_code: 2, stderr: "rewater: x: no such file or folder\n" }
  })
}

test "a file that isn't UTF-8 is refused, with advice on saving it" with scenarios {
  latin_1: List<u8> = ['C', 'a', 'f', 0xe9]
  problem = `it isn't UTF-8 text. In Excel, save it as "CSV UTF-8".`
  expect_refusal(each("zones.csv", "controllers.csv"), latin_1, problem)
}

test "a bad file is named, and no settings are printed" with scenarios {
  sheet = zone_sheet(["Lawn,Shed,1,40,Mon Thu,05:00,20,10,30,"])
  expect_refusal("zones.csv", sheet, "line 2: no controller is called Shed")
}

test "a valve that's used twice is refused" with scenarios {
  sheet =
    zone_sheet(["Lawn,Gate,1,50,Mon Thu,05:00,20,20,30,", "Bed,Gate,1,20,Tue Fri,06:00,10,10,30,"])
  expect_refusal("zones.csv", sheet, "line 3: valve 1 of Gate already waters Lawn")
}

test "a blank soak is refused if the zone had only one start" with scenarios {
  sheet = zone_sheet(["Lawn,Gate,1,50,Mon Thu,05:00,20,20,,"])
  problem = "line 2: soak can't be blank, since the old schedule shows no soaking pause"
  expect_refusal("zones.csv", sheet, problem)
}

test "a step that doesn't divide 60 is refused" with scenarios {
  sheet = controller_sheet(["Gate,1,1,240,7"], ["start_step"])
  problem = "line 2: start_step: must be a whole number that divides 60"
  expect_refusal("controllers.csv", sheet, problem)
}

test "own hours that can't be read are refused" with scenarios {
  rows: List<Str> = [
    "Verge,Gate,1,40,daily,05:00,10,10,30,1,",
    "Cafe lawn,Gate,2,50,daily,19:00,20,30,30,1,22:00-05:00; after closing",
  ]
  problem = "line 3: own_hours: must be hours such as 22:00-05:00 "
    + "or Mon-Fri 22:00-05:00; Sat Sun 19:00-07:00"
  expect_refusal("zones.csv", zone_sheet(rows, ["own_hours"]), problem)
}

test "a heading that's nearly own_hours is refused" with scenarios {
  expect_refusal(
    "zones.csv",
    zone_sheet(["Cafe lawn,Gate,1,50,daily,19:00,20,30,30,1,22:00-05:00"], ["own hours"]),
    `the heading "own hours" looks like the column own_hours. Spell it so, or give it another name`,
  )
}

test "a heading that's nearly delay is refused" with scenarios {
  expect_refusal(
    "controllers.csv",
    controller_sheet(["Gate,1,1,240,,5"], ["start_step", "delay (min)"]),
    `the heading "delay (min)" looks like the column delay. Spell it so, or give it another name`,
  )
}

test "ditto marks that swallow a row are refused" with scenarios {
  sheet = """
    {zone_header.trim_end()},notes
    Lawn,Gate,1,50,Mon Thu,05:00,10,10,30,,sprays
    Bed,Gate,2,50,Mon Thu,05:10,10,10,30,,"
    Pots,Gate,3,50,Mon Thu,05:20,10,10,30,,"

    """
  problem = "line 3: a quote mark may have swallowed a row, "
    + "since a cell spans lines and holds at least 10 commas"
  expect_refusal("zones.csv", sheet, problem)
}

test "a note of two lines is ignored, even under a heading like a real column's" with scenarios {
  expected = """
    Placed 1 of 1 zone, each within 10% of its weekly minutes.
    Peak flow: 50 of 100 L/min.
    Permitted hours: daily 18:00-07:30.
    Own hours for Cafe lawn (Gate, valve 1): daily 22:00-05:00.

    SETTINGS FOR Gate
      Program A
        Days: daily
        Starts: 22:00
        Valve 1  20 min  Cafe lawn
      Turn off every program, start and valve that isn't listed.

    CHANGES ON Gate
      Valve 1, Cafe lawn: same water
        begins 180 min later
        was  140 min a week  daily  20 min at 19:00
        now  140 min a week  daily  20 min at 22:00

    """
  note = "\"Tables, chairs and people until late.\nAsk the cafe, not the gate.\""
  lawn = "Cafe lawn,Gate,1,50,daily,19:00,20,30,30,1,22:00-05:00,{note}"
  input = Input {
    controllers: controller_sheet(["Gate,1,1,240"]),
    zones: zone_sheet([lawn], ["own_hours", "Own hours (why)"]),
    hours: ["18:00-07:30"],
  }

  expect_report(input, 0, expected)
}

test "a spreadsheet's habits are accepted, and so is a controller with no zones" with scenarios {
  expected = """
    Placed 1 of 1 zone, each within 10% of its weekly minutes.
    Peak flow: 50 of 100 L/min.
    Permitted hours: daily 18:00-07:30.

    SETTINGS FOR Gate
      Program A
        Days: Mon Thu
        Starts: 05:00
        Valve 1  20 min  Lawn, north
      Turn off every program, start and valve that isn't listed.

    SETTINGS FOR Yard
      Turn off every program, start and valve that isn't listed.

    CHANGES ON Gate
      Valve 1, Lawn, north: same water
        same times
        was  40 min a week  Mon Thu  20 min at 05:00
        now  40 min a week  Mon Thu  20 min at 05:00

    """
  input = Input {
    controllers: "Starts,Controller,Programs,Max_Minutes\r\n4,Gate,3,240\r\n4,Yard,3,240\r\n",
    zones: "\u{feff}Valve, Zone ,Controller,Notes,Flow,Days,Starts,Minutes,Max_Run,Soak,Max_Gap,Notes\r\n"
      + "1,\"Lawn, north\",GATE,sprays,50,\"thursday, Mon\",05:00:00,20,20,30,,checked\r\n"
      + ",,,,,,,,,,,\r\n",
    hours: ["18:00-07:30"],
  }

  expect_report(input, 0, expected)
}
