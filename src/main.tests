// These tests run the real main on a simulated machine, and try its options and its exit codes. The
// whole runs of towns are in src/runs/, by subject, and use the helpers here.
import server/scenarios { CommandResult, run_command, start_command, write_file }

const ring = """
  junction A
  wire Loop from A to A length 1m
  car red on Loop
  """

const example: [u8] = embed "../examples/maple-grove.town"

fn with_tool(scene: fn()) {
  scenarios.run(main, autostart: false, files: [("ring", ring)], scene)
}

fn refusal(message: Str) -> CommandResult {
  CommandResult { exit_code: 2, stderr: "traffic: {message}\n" }
}

pub fn check_run(town_text: Str, options: Str, expected: Str, exit_code: u8 = 0) {
  with_tool(() => {
    write_file("town", town_text)
    expect run_command("town {options}".trim()) == CommandResult { exit_code, stdout: expected }
  })
}

pub fn check_refusal(town_text: Str, message: Str) {
  with_tool(() => {
    write_file("town", town_text)
    expect run_command("town") == refusal(message)
  })
}

test "a run is reported" with scenarios {
  // That's 150mm/s for a minute, less the 67mm that it loses in starting.
  expected = """
    The town ran for 00:01:00.

    Car  Driven  Stops  Charges  Lowest battery
    red   8.9 m      -        0            100%

    No jams.

    No flat batteries.

    """
  with_tool(() => {
    expect run_command("ring --for 1min") == CommandResult { stdout: expected }
  })
}

test "a flat battery is reported, and makes the exit code 1" with scenarios {
  with_tool(() => {
    write_file("weak", "town Elmwood\n{ring} range 10m wear 70%")
    result = run_command("weak --for 1min")
    expect result.exit_code == 1 and result.stdout.starts_with("Elmwood ran for 00:01:00.")
    expect result.stdout.contains("red   2.9 m")  // Standing for the first tick took a little.
    expect result.stdout.ends_with("1 flat battery:\n00:00:20  red goes flat on Loop\n")
  })
}

test "jams with one cause share a row, and one that never clears is reported too" with scenarios {
  // Each call holds red for 90s, and the bus takes 12s to come round again.
  busy = """
    stop Library wait 90s
    wire Loop from Library to Library length 1300mm
    bus seven on Loop stops Library
    car red on Loop
    """
  expected = """
    3 jams:
    First at  On    Jams   Longest  Most cars  Cause
    00:00:00  Loop     3  00:01:32          1  behind a bus calling at Library (still there at the end)

    No flat batteries.

    """
  with_tool(() => {
    write_file("busy", busy)
    result = run_command("busy --for 280s")
    expect result.exit_code == 1 and result.stdout.ends_with(expected)
  })
}

test "a trace comes before the report" with scenarios {
  expected = """
    00:00:00  red goes through A onto Loop
    00:00:06  red goes through A onto Loop

    The town ran for 00:00:10.
    """
  with_tool(() => {
    expect run_command("ring --for 10s --trace").stdout.starts_with(expected)
  })
}

test "any town can list its turns, which changes nothing else" with scenarios {
  // It's admitted at the start, and again just before the end of each of 12,000 laps.
  turns = """

    1 turn:
    At  From  Onto   Taken
    A   Loop  Loop  12,001

    """
  with_tool(() => {
    write_file("far", "{ring} range 100km")
    report = run_command("far").stdout
    expect run_command("far --turns") == CommandResult { stdout: report + turns }
  })
}

test "a reader that goes away ends the tool with 141" with scenarios {
  with_tool(() => {
    process = start_command("ring --for 10s --trace")
    process.close_output()
    expect process.wait_for_exit(1m) == 141
  })
}

test "a time to run for that has no unit is refused" with scenarios {
  with_tool(() => {
    expect run_command("ring --for 5")
      == refusal("--for needs a time from 1s to 100000h, in whole s, min or h")
  })
}

test "a town that can't be read is refused" with scenarios {
  with_tool(() => {
    write_file("typo", "junction A\ncar red on Lop")
    write_file("empty", "")
    expect run_command("typo") == refusal("typo:2: car red: there's no wire called 'Lop'")
    expect run_command("empty") == refusal("empty: the town has no cars")
    expect run_command("missing") == refusal("\"missing\": no such file or folder")
  })
}

test "the example town has a quiet morning" with scenarios {
  with_tool(() => {
    write_file("grove", example)
    result = run_command("grove --for 10min")
    expect result.exit_code == 0 and result.stdout.ends_with("No jams.\n\nNo flat batteries.\n")
  })
}
