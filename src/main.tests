// These tests run the real main on a simulated machine.
import server/scenarios { CommandResult, run_command, start_command, write_file }
import ./fixtures { controller_header, zone_header }

const usual = "zones.csv controllers.csv --hours 18:00-08:00 --tolerance 5"

fn with_tool(scene: fn()) {
  scenarios.run(main, autostart: false, () => {
    write_file("controllers.csv", controller_header + "Gate,3,4,240\n")
    write_file("zones.csv", zone_header + "Lawn,Gate,1,40,Mon Thu,05:00,20,10,30,\n")
    scene()
  })
}

test "a run that would cause runoff becomes two, with a soak between them" with scenarios {
  expected = """
    Placed 1 of 1 zone, each within 5% of its weekly minutes.
    Peak flow: 40 of 50 L/min.
    Permitted hours: daily 18:00-08:00.

    SETTINGS FOR Gate
      Program A
        Days: Mon Thu
        Starts: 05:00 05:40
        Valve 1  10 min  Lawn
      Turn off every program, start and valve that isn't listed.

    CHANGES ON Gate
      Valve 1, Lawn: same water
        more runs a day, last run 40 min later
        was  40 min a week  Mon Thu  20 min at 05:00
        now  40 min a week  Mon Thu  10 min at 05:00 05:40, soak 30 min

    """
  with_tool(() => {
    expect run_command("{usual} --supply 50") == CommandResult { stdout: expected }
  })
}

test "a zone that doesn't fit makes the exit code 1" with scenarios {
  with_tool(() => {
    outcome = run_command("{usual} --supply 39.99")
    expect outcome.exit_code == 1 and outcome.stdout.starts_with("Placed 0 of 1 zone")
    expect outcome.stderr == "rewater: 1 zone didn't fit\n"
  })
}

test "a bad file is named, and no settings are printed" with scenarios {
  with_tool(() => {
    write_file("zones.csv", zone_header + "Lawn,Shed,1,40,Mon Thu,05:00,20,10,30,\n")
    expect run_command("{usual} --supply 50") == CommandResult {
      exit_code: 2,
      stderr: "rewater: zones.csv: line 2: no controller is called Shed\n",
    }

    expect run_command("{usual} --supply 50".replace("controllers.csv", "x"))
      == CommandResult { exit_code: 2, stderr: "rewater: x: no such file or folder\n" }
  })
}

test "the supply, the hours and the tolerance all have to be stated" with scenarios {
  (option, arguments) = each(
    ("--supply", "--hours 18:00-08:00 --tolerance 5"),
    ("--supply", "--supply 0 --hours 18:00-08:00 --tolerance 5"),
    ("--hours", "--supply 50 --tolerance 5"),
    ("--hours", "--supply 50 --hours night --tolerance 5"),
    ("--tolerance", "--supply 50 --hours 18:00-08:00"),
    ("--tolerance", "--supply 50 --hours 18:00-08:00 --tolerance 101"),
  )
  with_tool(() => {
    outcome = run_command("zones.csv controllers.csv {arguments}")
    expect outcome.exit_code == 2 and outcome.stdout == ""
    expect outcome.stderr.lines()[0].contains(option)
  })
}

test "output that's lost makes the exit code 3" with scenarios {
  with_tool(() => {
    process = start_command("{usual} --supply 50")
    process.close_output()
    expect process.wait_for_exit(1m) == 3
  })
}
