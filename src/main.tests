// These tests run the real main on a simulated machine. Those in command/ do too, a topic to a
// file, with the helpers here.
import server/scenarios { CommandResult, run_command, start_command, write_file }
import ./fixtures { controller_sheet, zone_sheet }

pub const usual = "zones.csv controllers.csv --hours 18:00-08:00 --tolerance 5"

pub fn with_tool(scene: fn()) {
  scenarios.run(main, autostart: false, () => {
    write_file("controllers.csv", controller_sheet(["Gate,3,4,240"]))
    write_file("zones.csv", zone_sheet(["Lawn,Gate,1,40,Mon Thu,05:00,20,10,30,"]))
    scene()
  })
}

// The text of the two sheets, and the options. The supply is 100.
pub data Input { controllers: Text, zones: Text, hours: List<Text>, tolerance: Int = 10 }

pub fn expect_report(input: Input, exit_code: Int, expected: Str) {
  hours = input.hours.map(window => "--hours '{window}'").join(" ")
  with_tool(() => {
    write_file("controllers.csv", input.controllers)
    write_file("zones.csv", input.zones)
    outcome =
      run_command("zones.csv controllers.csv --supply 100 --tolerance {input.tolerance} {hours}")
    expect outcome.stdout == expected
    expect outcome.exit_code == exit_code
  })
}

pub fn expect_refusal(file: Str, sheet: [u8], problem: Str) {
  with_tool(() => {
    write_file(file, sheet)
    expect run_command("{usual} --supply 100")
      == CommandResult { exit_code: 2, stderr: "rewater: {file}: {problem}\n" }
  })
}

test "a run that would cause runoff becomes two, with a soak between them" with scenarios {
  expected = """
    Placed 1 of 1 zone, each within 5% of its weekly minutes.
    Peak flow: 40 of 50 L/min.
    Permitted hours: daily 18:00-08:00.

    SETTINGS FOR Gate
      Program A
        Days: Mon Thu
        Starts: 05:00 05:40
        Valve 1  10 min  Lawn
      Turn off every program, start and valve that isn't listed.

    CHANGES ON Gate
      Valve 1, Lawn: same water
        more runs a day, last run 40 min later
        was  40 min a week  Mon Thu  20 min at 05:00
        now  40 min a week  Mon Thu  10 min at 05:00 05:40, soak 30 min

    """
  with_tool(() => {
    expect run_command("{usual} --supply 50") == CommandResult { stdout: expected }
  })
}

test "a zone that doesn't fit makes the exit code 1" with scenarios {
  with_tool(() => {
    outcome = run_command("{usual} --supply 39.99")
    expect outcome.exit_code == 1 and outcome.stdout.starts_with("Placed 0 of 1 zone")
    expect outcome.stderr == "rewater: 1 zone didn't fit\n"
  })
}

test "output that's lost makes the exit code 3" with scenarios {
  with_tool(() => {
    process = start_command("{usual} --supply 50")
    process.close_output()
    expect process.wait_for_exit(1m) == 3
  })
}

test "the help describes the optional columns" with scenarios {
  with_tool(() => {
    help = run_command("--help").stdout
    for column in ["start_step", "delay", "long_step", "own_hours"] {
      expect help.contains("\n- {column}: ")
    }
  })
}
