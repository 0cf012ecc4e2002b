// These tests run the real main on a simulated machine.
import server/scenarios { CommandResult, run_command, start_command, write_file }

const ring = """
  junction A
  wire Loop from A to A length 1m
  car red on Loop
  """

fn with_tool(scene: fn()) {
  scenarios.run(main, autostart: false, files: [("ring", ring)], scene)
}

fn refusal(message: Str) -> CommandResult {
  CommandResult { exit_code: 2, stderr: "traffic: {message}\n" }
}

test "a run is reported" with scenarios {
  // That's 150mm/s for a minute, less the 67mm that it loses in starting.
  expected = """
    The town ran for 00:01:00.

    Car  Driven  Stops  Charges  Lowest battery
    red   8.9 m      -        0            100%

    No jams.

    No flat batteries.

    """
  with_tool(() => {
    expect run_command("ring --for 1min") == CommandResult { stdout: expected }
  })
}

test "a flat battery is reported, and makes the exit code 1" with scenarios {
  with_tool(() => {
    write_file("weak", "town Elmwood\n{ring} range 10m wear 70%")
    result = run_command("weak --for 1min")
    expect result.exit_code == 1 and result.stdout.starts_with("Elmwood ran for 00:01:00.")
    expect result.stdout.contains("red   2.9 m")  // Standing for the first tick took a little.
    expect result.stdout.ends_with("1 flat battery:\n00:00:20  red goes flat on Loop\n")
  })
}

test "jams with one cause share a row, and one that never clears is reported too" with scenarios {
  // Each call holds red for 90s, and the bus takes 12s to come round again.
  busy = """
    stop Library wait 90s
    wire Loop from Library to Library length 1300mm
    bus seven on Loop stops Library
    car red on Loop
    """
  expected = """
    3 jams:
    First at  On    Jams   Longest  Most cars  Cause
    00:00:00  Loop     3  00:01:32          1  behind a bus calling at Library (still there at the end)

    No flat batteries.

    """
  with_tool(() => {
    write_file("busy", busy)
    result = run_command("busy --for 280s")
    expect result.exit_code == 1 and result.stdout.ends_with(expected)
  })
}

test "a trace comes before the report" with scenarios {
  expected = """
    00:00:00  red goes through A onto Loop
    00:00:06  red goes through A onto Loop

    The town ran for 00:00:10.
    """
  with_tool(() => {
    expect run_command("ring --for 10s --trace").stdout.starts_with(expected)
  })
}

test "a reader that goes away ends the tool with 141" with scenarios {
  with_tool(() => {
    process = start_command("ring --for 10s --trace")
    process.close_output()
    expect process.wait_for_exit(1m) == 141
  })
}

test "a time needs a unit" with scenarios {
  with_tool(() => {
    expect run_command("ring --for 5")
      == refusal("--for needs a time from 1s to 100000h, in whole s, min or h")
  })
}

test "a town that can't be read is refused" with scenarios {
  with_tool(() => {
    write_file("typo", "junction A\ncar red on Lop")
    write_file("empty", "")
    expect run_command("typo") == refusal("typo:2: car red: there's no wire called 'Lop'")
    expect run_command("empty") == refusal("empty: the town has no cars")
    expect run_command("missing") == refusal("\"missing\": no such file or folder")
  })
}

const example: [u8] = embed "../examples/maple-grove.town"

test "the example town has a quiet morning" with scenarios {
  with_tool(() => {
    write_file("grove", example)
    result = run_command("grove --for 10min")
    expect result.exit_code == 0 and result.stdout.ends_with("No jams.\n\nNo flat batteries.\n")
  })
}

fn check_run(town_text: Str, options: Str, expected: Str, exit_code: u8 = 0) {
  with_tool(() => {
    write_file("town", town_text)
    expect run_command("town {options}".trim()) == CommandResult { exit_code, stdout: expected }
  })
}

// The bus falls below `top-up` on its way to Far, with range to spare for the round trip.
const far_stop = """
  charger Bay time 1min
  junction Gate
  wire In from Gate to Bay length 1m
  wire Out from Bay to Gate length 1m
  stop Far
  wire Up from Gate to Far length 35m
  wire Down from Far to Gate length 5m
  bus shuttle on Out stops Far range 100m
  """

test "top-ups don't keep a bus from a far stop" with scenarios {
  expected = """
    The town ran for 24:00:00.

    Car         Driven  Stops  Charges  Lowest battery
    shuttle  9,208.2 m    218      218             58%

    No jams.

    No flat batteries.

    """
  check_run(far_stop, "", expected)
}

test "a bus can be topped up in the second that its first call ends" with scenarios {
  expected = """
    00:00:00  shuttle goes through Gate onto Up
    00:04:53  shuttle calls at Far
    00:05:09  shuttle goes through Far onto Down
    00:05:09  shuttle is sent to Bay, 1.0 m away, with 58.3 m of range
    00:05:50  shuttle goes through Gate onto In
    00:06:01  shuttle starts charging at Bay
    00:06:27  shuttle finishes charging at Bay
    00:06:27  shuttle goes through Bay onto Out
    00:06:34  shuttle goes through Gate onto Up
    00:11:29  shuttle calls at Far
    00:11:44  shuttle goes through Far onto Down
    00:11:44  shuttle is sent to Bay, 1.0 m away, with 57.2 m of range
    00:12:25  shuttle goes through Gate onto In
    00:12:36  shuttle starts charging at Bay
    00:13:03  shuttle finishes charging at Bay
    00:13:03  shuttle goes through Bay onto Out
    00:13:10  shuttle goes through Gate onto Up

    The town ran for 00:15:00.

    Car      Driven  Stops  Charges  Lowest battery
    shuttle  97.3 m      2        2             58%

    No jams.

    No flat batteries.

    """
  check_run(far_stop, "--for 900s --trace", expected)
}

test "one call is enough for a top-up, and each charge asks for another" with scenarios {
  text = """
    charger Bay time 1min
    junction Gate
    wire In from Gate to Bay length 1m
    wire Out from Bay to Gate length 1m
    stop Near
    stop Far
    wire Short from Gate to Near length 2m
    wire Up from Near to Far length 35m
    wire Down from Far to Gate length 5m
    bus shuttle on Out stops Near,Far range 100m
    """
  expected = """
    00:00:00  shuttle goes through Gate onto Short
    00:00:18  shuttle calls at Near
    00:00:34  shuttle goes through Near onto Up
    00:00:34  shuttle is sent to Bay, 6.1 m away, with 62.7 m of range
    00:05:25  shuttle goes through Far onto Down
    00:06:07  shuttle goes through Gate onto In
    00:06:17  shuttle starts charging at Bay
    00:06:45  shuttle finishes charging at Bay
    00:06:45  shuttle goes through Bay onto Out
    00:06:52  shuttle goes through Gate onto Short
    00:07:10  shuttle goes through Near onto Up
    00:12:03  shuttle calls at Far
    00:12:19  shuttle goes through Far onto Down
    00:12:19  shuttle is sent to Bay, 1.0 m away, with 55.1 m of range
    00:13:00  shuttle goes through Gate onto In
    00:13:11  shuttle starts charging at Bay
    00:13:39  shuttle finishes charging at Bay
    00:13:39  shuttle goes through Bay onto Out
    00:13:46  shuttle goes through Gate onto Short
    00:14:06  shuttle calls at Near
    00:14:21  shuttle goes through Near onto Up
    00:14:21  shuttle is sent to Bay, 6.1 m away, with 61.6 m of range

    The town ran for 00:15:00.

    Car      Driven  Stops  Charges  Lowest battery
    shuttle  95.1 m      3        2             56%

    No jams.

    No flat batteries.

    """
  check_run(text, "--for 900s --trace", expected)
}

test "an idle charger doesn't wait for a bus that has yet to call" with scenarios {
  expected = """
    00:00:00  shuttle goes through Gate onto Up
    00:00:03  red goes through Gate onto Up
    00:03:04  red is sent to Bay, 6.1 m away, with 83.9 m of range
    00:04:53  shuttle calls at Far
    00:05:09  shuttle goes through Far onto Down
    00:05:12  red goes through Far onto Down
    00:05:50  shuttle goes through Gate onto Up
    00:05:53  red goes through Gate onto In
    00:06:01  red starts charging at Bay
    00:06:23  red finishes charging at Bay
    00:06:23  red goes through Bay onto Out
    00:06:23  shuttle is sent to Bay, 6.1 m away, with 22.9 m of range
    00:06:29  red goes through Gate onto Up

    The town ran for 00:07:00.

    Car      Driven  Stops  Charges  Lowest battery
    shuttle  48.3 m      1        0             52%
    red      46.6 m      -        1             66%

    No jams.

    No flat batteries.

    """
  check_run("{far_stop}\ncar red on Down range 120m", "--for 420s --trace", expected)
}

test "a bus that has to charge is sent, though it has never called" with scenarios {
  text = """
    charger Bay time 1min
    junction Gate
    wire In from Gate to Bay length 1m
    wire Out from Bay to Gate length 1m
    junction Mid
    stop Far
    wire Up from Gate to Mid length 10m
    wire Back from Mid to Gate length 2m
    wire Hill from Mid to Far length 20m
    wire Down from Far to Gate length 20m
    bus shuttle on Out stops Far range 60m
    town Hillside standby 40mm/s
    """
  expected = """
    00:00:00  shuttle goes through Gate onto Up
    00:01:07  shuttle is sent to Bay, 3.1 m away, with 47.2 m of range
    00:01:23  shuttle goes through Mid onto Back
    00:01:40  shuttle goes through Gate onto In
    00:01:51  shuttle starts charging at Bay
    00:02:10  shuttle finishes charging at Bay
    00:02:10  shuttle goes through Bay onto Out
    00:02:17  shuttle goes through Gate onto Up
    00:02:51  shuttle is sent to Bay, 3.1 m away, with 47.2 m of range
    00:03:41  shuttle goes through Mid onto Back
    00:03:59  shuttle goes through Gate onto In
    00:04:10  shuttle starts charging at Bay
    00:04:30  shuttle finishes charging at Bay
    00:04:30  shuttle goes through Bay onto Out
    00:04:37  shuttle goes through Gate onto Up

    Hillside ran for 00:05:00.

    Car      Driven  Stops  Charges  Lowest battery
    shuttle  31.0 m      0        2             77%

    No jams.

    No flat batteries.

    """
  check_run(text, "--for 300s --trace", expected)
}

test "the trace doesn't show a flat car driving on" with scenarios {
  text = """
    junction Gate
    stop School wait 30s
    wire Short from Gate to School length 20cm
    wire Long from School to Gate length 3m
    bus shuttle on Short stops School
    car van on Long range 1m wear 90%
    """
  expected = """
    00:00:00  shuttle calls at School
    00:00:20  van goes flat on Long
    00:00:31  shuttle goes through School onto Long
    00:00:32  van is let into Gate, but is flat

    The town ran for 00:00:45.

    Car      Driven  Stops  Charges  Lowest battery
    shuttle   1.6 m      1        0            100%
    van       0.0 m      -        0              0%

    No jams.

    1 flat battery:
    00:00:20  van goes flat on Long

    """
  check_run(text, "--for 45s --trace", expected, had_trouble)
}

test "a car that goes flat just after it's admitted goes through" with scenarios {
  text = """
    junction Gate
    junction Pond
    wire Up from Gate to Pond length 2m
    wire Down from Pond to Gate length 2m
    car van on Down range 2m
    """
  expected = """
    00:00:00  van goes through Gate onto Up
    00:00:13  van goes through Pond onto Down
    00:00:13  van goes flat on Up

    The town ran for 00:00:30.

    Car  Driven  Stops  Charges  Lowest battery
    van   1.9 m      -        0              0%

    No jams.

    1 flat battery:
    00:00:13  van goes flat on Up

    """
  check_run(text, "--for 30s --trace", expected, had_trouble)
}

test "so does one that its charger has revived" with scenarios {
  text = """
    town Yard standby 100mm/s top-up 99%
    charger Bay time 60s
    junction Gate
    wire In from Gate to Bay length 1m
    wire Out from Bay to Gate length 1m
    car slow on In length 20mm speed 10mm/s range 100m
    car van on In length 140mm range 5m wear 76%
    """
  expected = """
    00:00:00  slow goes through Bay onto Out
    00:00:01  van is sent to Bay, 0.0 m away, with 4.7 m of range
    00:00:15  van goes flat on In
    00:00:16  van starts charging at Bay
    00:00:37  van finishes charging at Bay
    00:00:37  van goes through Bay onto Out
    00:00:37  van is sent to Bay, 1.0 m away, with 3.8 m of range

    Yard ran for 00:00:40.

    Car   Driven  Stops  Charges  Lowest battery
    slow   0.3 m      -        0            100%
    van    0.3 m      -        1              0%

    No jams.

    1 flat battery:
    00:00:15  van goes flat on In

    """
  check_run(text, "--for 40s --trace", expected, had_trouble)
}

fn check_refusal(town_text: Str, message: Str) {
  with_tool(() => {
    write_file("town", town_text)
    expect run_command("town") == refusal(message)
  })
}

const elm = """
  town Elm u-turns no
  junction West
  junction Mid
  junction East
  wire WM from West to Mid length 1m
  wire ME from Mid to East length 2m
  wire EM from East to Mid length 2m
  wire MW from Mid to West length 1m
  car red on WM

  """

test "a wire that no turn leads to is refused" with scenarios {
  check_refusal(
    elm.replace("to Mid length 2m", "to Mid length 2m onto MW")
      + "wire Spur from Mid to West length 1m",
    "town: the turns leave no way from wire WM to wire Spur",
  )
}

test "so is a turn onto a wire that starts elsewhere" with scenarios {
  check_refusal(
    elm.replace("to Mid length 1m", "to Mid length 1m onto ME,EM"),
    "town:5: wire WM: EM doesn't leave Mid",
  )
}

test "with no U-turns, cars only turn back at the ends of a street" with scenarios {
  expected = """
    00:00:00  red goes through Mid onto ME
    00:00:01  blue goes through Mid onto MW
    00:00:11  blue goes through West onto WM
    00:00:13  red goes through East onto EM
    00:00:22  blue goes through Mid onto ME
    00:00:27  red goes through Mid onto MW
    00:00:34  red goes through West onto WM
    00:00:41  red goes through Mid onto ME
    00:00:42  blue goes through East onto EM
    00:00:55  red goes through East onto EM

    Elm ran for 00:01:00.

    Car   Driven  Stops  Charges  Lowest battery
    red    8.9 m      -        0            100%
    blue   5.8 m      -        0            100%

    No jams.

    No flat batteries.

    4 turns:
    At    From  Onto  Taken
    West  MW    WM        2
    Mid   WM    ME        3
    Mid   EM    MW        2
    East  ME    EM        3

    """
  check_run(elm + "car blue on EM speed 100mm/s", "--for 60s --trace --turns", expected)
}

test "a bus goes round by allowed turns, and a U-turn is one if its wire lists it" with scenarios {
  text = """
    town Ash u-turns no
    junction Gate
    junction Court
    junction Far
    stop School wait 5s
    wire ToSchool from Gate to School length 1m
    wire FromSchool from School to Gate length 1m
    wire Up from Gate to Court length 2m onto On,Down
    wire Down from Court to Gate length 2m
    wire On from Court to Far length 3m
    wire Back from Far to Court length 3m
    bus shuttle on ToSchool stops School
    """
  expected = """
    Ash ran for 01:00:00.

    Car       Driven  Stops  Charges  Lowest battery
    shuttle  381.8 m     62        0             81%

    No jams.

    No flat batteries.

    7 turns:
    At      From        Onto        Taken
    Gate    FromSchool  Up             61
    Gate    Down        ToSchool       61
    Court   Up          Down           61
    Court   Up          On              0
    Court   Back        Down            0
    Far     On          Back            0
    School  ToSchool    FromSchool     61

    """
  check_run(text, "--for 3600s --turns", expected)
}

const oak = """
  town Oak top-up 0%
  junction Gate
  junction Pond
  charger Near time 20s
  charger Other time 20s
  wire Up from Gate to Pond length 4m
  wire Down from Pond to Gate length 1m onto Up
  wire ToOther from Pond to Other length 2m
  wire FromOther from Other to Gate length 1m onto ToNear,Up
  wire ToNear from Gate to Near length 50cm
  wire FromNear from Near to Gate length 50cm onto Up

  """

test "a car is sent to the charger that's nearest by allowed turns" with scenarios {
  expected = """
    00:00:00  red goes through Gate onto Up
    00:00:26  red goes through Pond onto Down
    00:00:34  red goes through Gate onto Up
    00:00:34  red is sent to Other, 2.0 m away, with 8.5 m of range
    00:01:01  red goes through Pond onto ToOther
    00:01:16  red starts charging at Other
    00:01:30  red finishes charging at Other
    00:01:30  red goes through Other onto FromOther
    00:01:36  red goes through Gate onto Up
    00:02:03  red goes through Pond onto Down
    00:02:10  red goes through Gate onto Up
    00:02:10  red is sent to Other, 2.0 m away, with 7.5 m of range
    00:02:38  red goes through Pond onto ToOther
    00:02:53  red starts charging at Other
    00:03:08  red finishes charging at Other
    00:03:08  red goes through Other onto FromOther
    00:03:14  red goes through Gate onto Up

    Oak ran for 00:03:20.

    Car  Driven  Stops  Charges  Lowest battery
    red  25.3 m      -        2             32%

    No jams.

    No flat batteries.

    8 turns:
    At     From       Onto       Taken
    Gate   Down       Up             3
    Gate   FromOther  Up             2
    Gate   FromOther  ToNear         0
    Gate   FromNear   Up             0
    Pond   Up         Down           2
    Pond   Up         ToOther        2
    Near   ToNear     FromNear       0
    Other  ToOther    FromOther      2

    """
  check_run(oak + "car red on Down range 18m", "--for 200s --trace --turns", expected)
}

test "a car needs the range for the longest trip by allowed turns" with scenarios {
  check_refusal(
    oak + "car mini on Down range 7m",
    "town: mini needs the range for a trip of 7.2 m, besides its reserve",
  )
}

test "a wire that only turns toward a charger is a siding, and a queue on it is no jam"
    with scenarios {
  text = """
    town Fir top-up 0% reserve 40%
    junction Gate
    junction Yard
    charger Bay time 3min
    wire High from Gate to Yard length 2m onto Home
    wire Lane from Gate to Yard length 1m onto In
    wire Home from Yard to Gate length 2m
    wire In from Yard to Bay length 10cm
    wire Out from Bay to Gate length 1m
    car a on High range 40m
    car b on Home range 40m
    car c on Out range 40m
    """
  expected = """
    Fir ran for 00:10:00.

    Car  Driven  Stops  Charges  Lowest battery
    a    48.7 m      -        2             42%
    b    45.1 m      -        1             42%
    c    44.6 m      -        1             43%

    No jams.

    No flat batteries.

    7 turns:
    At    From  Onto  Taken
    Gate  Home  High     26
    Gate  Home  Lane      6
    Gate  Out   High      5
    Gate  Out   Lane      0
    Yard  High  Home     31
    Yard  Lane  In        5
    Bay   In    Out       4

    """
  check_run(text, "--for 600s --turns", expected)
}

test "a car is jammed behind its own exit, whatever room there is on another" with scenarios {
  text = """
    town Eight jam 10s standby 100mm/s
    junction Cross
    junction Left
    junction Right
    wire CL from Cross to Left length 10cm
    wire LC from Left to Cross length 10cm onto CR
    wire CR from Cross to Right length 1m
    wire RC from Right to Cross length 2m onto CL
    car van on CL range 1m wear 99%
    car red on LC
    """
  expected = """
    00:00:00  red goes through Cross onto CR
    00:00:00  van goes flat on CL
    00:00:01  van is let into Left, but is flat
    00:00:06  red goes through Right onto RC
    00:00:33  a jam on RC: behind van, which is flat

    Eight ran for 00:00:45.

    Car  Driven  Stops  Charges  Lowest battery
    van   0.0 m      -        0              0%
    red   3.1 m      -        0            100%

    1 jam:
    First at  On  Jams   Longest  Most cars  Cause
    00:00:23  RC     1  00:00:22          1  behind van, which is flat (still there at the end)

    1 flat battery:
    00:00:00  van goes flat on CL

    4 turns:
    At     From  Onto  Taken
    Cross  LC    CR        1
    Cross  RC    CL        0
    Left   CL    LC        0
    Right  CR    RC        1

    """
  check_run(text, "--for 45s --trace --turns", expected, had_trouble)
}

test "any town can list its turns, which changes nothing else" with scenarios {
  // It's admitted at the start, and again just before the end of each of 12,000 laps.
  turns = """

    1 turn:
    At  From  Onto   Taken
    A   Loop  Loop  12,001

    """
  with_tool(() => {
    write_file("far", "{ring} range 100km")
    report = run_command("far").stdout
    expect run_command("far --turns") == CommandResult { stdout: report + turns }
  })
}

const pond = """
  junction Gate
  junction Pond
  charger Bay time 20s
  wire Up from Gate to Pond length 2m
  wire Down from Pond to Gate length 2m
  wire In from Pond to Bay length 50cm
  wire Out from Bay to Gate length 50cm

  """

test "a car's lowest battery is never above the share that it starts with" with scenarios {
  cars = """
    car red on Up charge 85% range 200m
    car blue on Down range 200m charge 100%
    car green on Out range 200m
    """
  expected = """
    Elm ran for 00:01:00.

    Car    Driven  Stops  Charges  Lowest battery
    red     8.9 m      -        0             81%
    blue    8.9 m      -        0             96%
    green   8.6 m      -        0             96%

    No jams.

    No flat batteries.

    """
  check_run("town Elm\n{pond}{cars}", "--for 60s", expected)
}

test "cars that start below `top-up` take the charger in turn, the lowest share first"
    with scenarios {
  cars = """
    car red on Up range 50m charge 60%
    car blue on Down range 200m charge 40%
    """
  expected = """
    00:00:00  red goes through Pond onto Down
    00:00:00  blue goes through Gate onto Up
    00:00:01  blue is sent to Bay, 0.5 m away, with 77.9 m of range
    00:00:13  red goes through Gate onto Up
    00:00:13  blue goes through Pond onto In
    00:00:19  blue starts charging at Bay
    00:00:27  red goes through Pond onto Down
    00:00:32  blue finishes charging at Bay
    00:00:32  blue goes through Bay onto Out
    00:00:32  red is sent to Bay, 2.6 m away, with 23.5 m of range
    00:00:35  blue goes through Gate onto Up
    00:00:41  red goes through Gate onto Up
    00:00:49  blue goes through Pond onto Down
    00:00:55  red goes through Pond onto In
    00:01:00  red starts charging at Bay
    00:01:02  blue goes through Gate onto Up
    00:01:13  red finishes charging at Bay
    00:01:13  red goes through Bay onto Out
    00:01:16  red goes through Gate onto Up
    00:01:16  blue goes through Pond onto Down
    00:01:30  red goes through Pond onto Down

    Ash ran for 00:01:30.

    Car   Driven  Stops  Charges  Lowest battery
    red   11.3 m      -        1             43%
    blue  11.2 m      -        1             39%

    No jams.

    No flat batteries.

    """
  check_run("town Ash\n{pond}{cars}", "--for 90s --trace", expected)
}

test "a car that starts part-charged has its whole range after a charge" with scenarios {
  cars = "car red on Up range 30m charge 50%"
  expected = """
    00:00:00  red goes through Pond onto Down
    00:00:13  red goes through Gate onto Up
    00:00:27  red goes through Pond onto Down
    00:00:41  red goes through Gate onto Up
    00:00:41  red is sent to Bay, 0.5 m away, with 6.4 m of range
    00:00:55  red goes through Pond onto In
    00:01:00  red starts charging at Bay
    00:01:17  red finishes charging at Bay
    00:01:17  red goes through Bay onto Out
    00:01:20  red goes through Gate onto Up
    00:01:34  red goes through Pond onto Down
    00:01:47  red goes through Gate onto Up
    00:02:01  red goes through Pond onto Down
    00:02:15  red goes through Gate onto Up
    00:02:29  red goes through Pond onto Down
    00:02:43  red goes through Gate onto Up
    00:02:57  red goes through Pond onto Down
    00:03:11  red goes through Gate onto Up
    00:03:24  red goes through Pond onto Down
    00:03:38  red goes through Gate onto Up
    00:03:38  red is sent to Bay, 0.5 m away, with 5.8 m of range
    00:03:52  red goes through Pond onto In
    00:03:58  red starts charging at Bay
    00:04:15  red finishes charging at Bay
    00:04:15  red goes through Bay onto Out
    00:04:18  red goes through Gate onto Up
    00:04:32  red goes through Pond onto Down
    00:04:45  red goes through Gate onto Up

    Oak ran for 00:04:50.

    Car  Driven  Stops  Charges  Lowest battery
    red  38.0 m      -        2             21%

    No jams.

    No flat batteries.

    """
  check_run("town Oak top-up 0%\n{pond}{cars}", "--for 290s --trace", expected)
}

test "a worn battery starts with a share of what it really holds" with scenarios {
  text = """
    town Fir
    junction Gate
    wire Loop from Gate to Gate length 3m
    car van on Loop range 10m wear 20% charge 50%
    """
  expected = """
    00:00:00  van goes through Gate onto Loop
    00:00:20  van goes through Gate onto Loop
    00:00:27  van goes flat on Loop

    Fir ran for 00:00:40.

    Car  Driven  Stops  Charges  Lowest battery
    van   3.9 m      -        0              0%

    No jams.

    1 flat battery:
    00:00:27  van goes flat on Loop

    """
  check_run(text, "--for 40s --trace", expected, had_trouble)
}

test "the controller is told a bus's share, but not its wear" with scenarios {
  text = """
    town Yew
    junction Gate
    stop School wait 5s
    charger Bay time 20s
    wire Up from Gate to School length 2m
    wire Down from School to Gate length 2m
    wire In from Gate to Bay length 50cm
    wire Out from Bay to Gate length 50cm
    bus shuttle on Down stops School range 100m wear 20% charge 50%
    """
  expected = """
    00:00:00  shuttle goes through Gate onto Up
    00:00:18  shuttle calls at School
    00:00:24  shuttle goes through School onto Down
    00:00:24  shuttle is sent to Bay, 0.5 m away, with 45.7 m of range
    00:00:40  shuttle goes through Gate onto In
    00:00:46  shuttle starts charging at Bay
    00:00:58  shuttle finishes charging at Bay
    00:00:58  shuttle goes through Bay onto Out
    00:01:01  shuttle goes through Gate onto Up
    00:01:20  shuttle calls at School
    00:01:26  shuttle goes through School onto Down

    Yew ran for 00:01:30.

    Car      Driven  Stops  Charges  Lowest battery
    shuttle   7.7 m      2        1             45%

    No jams.

    No flat batteries.

    """
  check_run(text, "--for 90s --trace", expected)
}

test "a charge of more than 100% is refused" with scenarios {
  check_refusal(
    pond + "car red on Up charge 101%",
    "town:8: car red: 'charge' needs a share from 1% to 100%, not '101%'",
  )
}

test "so is one of 0%" with scenarios {
  check_refusal(
    "junction Gate\nwire Loop from Gate to Gate length 3m\ncar red on Loop charge 0%",
    "town:3: car red: 'charge' needs a share from 1% to 100%, not '0%'",
  )
}

test "so is one that can't get its car to a charger" with scenarios {
  check_refusal(
    pond + "car red on Down range 50m charge 5%",
    "town:8: red needs 'charge' to be at least 6% to reach a charger, 2.6 m away",
  )
}

test "a slow charger takes its whole time over a small battery" with scenarios {
  text = """
    charger C time 8h
    wire L from C to C length 1m
    car a on L range 10m charge 1%
    """
  expected = """
    00:00:00  a is sent to C, 0.0 m away, with 0.1 m of range
    00:00:00  a starts charging at C
    07:55:27  a finishes charging at C
    07:55:27  a goes through C onto L
    07:55:33  a goes through C onto L

    The town ran for 07:55:35.

    Car  Driven  Stops  Charges  Lowest battery
    a     1.1 m      -        1              1%

    No jams.

    No flat batteries.

    """
  check_run(text, "--for 28535s --trace", expected)
}

test "a car that's queueing on a charger's wire charges there, though another is idle"
    with scenarios {
  text = """
    junction Gate
    junction Pond
    charger Near time 1h
    charger Far
    wire Up from Gate to Pond length 4m
    wire Down from Pond to Gate length 4m
    wire InNear from Gate to Near length 1m
    wire OutNear from Near to Gate length 1m
    wire InFar from Pond to Far length 1m
    wire OutFar from Far to Pond length 1m
    car a on InNear charge 1%
    car b on InNear charge 1%
    """
  expected = """
    The town ran for 24:00:00.

    Car      Driven  Stops  Charges  Lowest battery
    a    10,377.8 m      -       18              1%
    b     9,920.0 m      -       17              1%

    No jams.

    No flat batteries.

    """
  check_run(text, "--for 86400s", expected)
}

test "it gets a top-up only when that charger is idle" with scenarios {
  text = """
    junction Gate
    charger East time 40s
    charger West time 40s
    wire One from Gate to East length 3m
    wire Two from East to West length 3m
    wire Three from West to Gate length 3m
    car a on One range 100m charge 40%
    car b on One range 100m charge 50%
    """
  expected = """
    00:00:00  a goes through East onto Two
    00:00:01  a is sent to West, 0.0 m away, with 36.9 m of range
    00:00:01  b goes through East onto Two
    00:00:21  a starts charging at West
    00:00:47  a finishes charging at West
    00:00:47  a goes through West onto Three
    00:00:47  b is sent to West, 0.0 m away, with 46.6 m of range
    00:00:49  b starts charging at West
    00:01:06  a goes through Gate onto One
    00:01:11  b finishes charging at West
    00:01:11  b goes through West onto Three
    00:01:27  a goes through East onto Two

    The town ran for 00:01:30.

    Car  Driven  Stops  Charges  Lowest battery
    a     9.4 m      -        1             37%
    b     5.8 m      -        1             47%

    No jams.

    No flat batteries.

    """
  check_run(text, "--for 90s --trace", expected)
}

test "a bus that's held up on a siding is jammed" with scenarios {
  text = """
    junction Gate
    stop Shop
    junction Pond
    junction End
    charger Bay
    wire Main from Gate to Shop length 3m
    wire Elm from Shop to Pond length 3m
    wire In from Pond to Bay length 3m
    wire Out from Bay to Gate length 3m
    wire Close from Gate to End length 1m
    wire Back from End to Gate length 1m
    car a on Main
    car b on Elm
    bus shuttle on In stops Shop
    """
  expected = """
    The town ran for 24:00:00.

    Car          Driven  Stops  Charges  Lowest battery
    a        11,405.7 m      -       18             66%
    b        11,410.7 m      -       18             67%
    shuttle   6,476.9 m    523       11             71%

    36 jams:
    First at  On  Jams   Longest  Most cars  Cause
    01:07:24  In    36  00:09:52          1  behind a car charging at Bay

    No flat batteries.

    """
  check_run(text, "--for 86400s", expected, had_trouble)
}

test "in a charger's queue, only the cars that were sent are excused" with scenarios {
  text = """
    town Elm jam 10s
    junction Gate
    charger Bay time 30s
    wire Loop from Gate to Gate length 3m
    wire In from Gate to Bay length 1m
    wire Out from Bay to Gate length 1m
    car a on In range 100m charge 5%
    car b on In range 100m charge 5%
    car c on In
    """
  expected = """
    00:00:00  a is sent to Bay, 0.0 m away, with 5.0 m of range
    00:00:00  b is sent to Bay, 0.0 m away, with 4.9 m of range
    00:00:00  a starts charging at Bay
    00:00:10  a jam on In: behind a car charging at Bay
    00:00:29  a finishes charging at Bay
    00:00:29  a goes through Bay onto Out
    00:00:30  the jam on In clears, having held 1 car since 00:00:00
    00:00:31  b starts charging at Bay
    00:00:35  a goes through Gate onto Loop
    00:00:42  a jam on In: behind a car charging at Bay
    00:00:56  a goes through Gate onto Loop
    00:01:00  b finishes charging at Bay
    00:01:00  b goes through Bay onto Out
    00:01:01  the jam on In clears, having held 1 car since 00:00:32
    00:01:01  c goes through Bay onto Out
    00:01:06  b goes through Gate onto Loop
    00:01:08  c goes through Gate onto Loop

    Elm ran for 00:01:15.

    Car  Driven  Stops  Charges  Lowest battery
    a     6.8 m      -        1              5%
    b     2.2 m      -        1              5%
    c     2.0 m      -        0            100%

    2 jams:
    First at  On  Jams   Longest  Most cars  Cause
    00:00:00  In     2  00:00:30          1  behind a car charging at Bay

    No flat batteries.

    """
  check_run(text, "--for 75s --trace", expected, had_trouble)
}

test "a street that a bus never takes doesn't keep it from its stop" with scenarios {
  text = """
    junction Gate
    junction Mid
    stop Far
    charger Bay time 1min
    wire In from Gate to Bay length 1m
    wire Out from Bay to Gate length 1m
    wire Up from Gate to Mid length 10m
    wire Back from Mid to Gate length 2m
    wire Hill from Mid to Far length 2m
    wire Down from Far to Gate length 2m
    wire Scenic from Mid to Gate length 35m
    bus shuttle on Out stops Far range 50m
    """
  expected = """
    The town ran for 24:00:00.

    Car         Driven  Stops  Charges  Lowest battery
    shuttle  8,086.0 m    496      495             46%

    No jams.

    No flat batteries.

    """
  check_run(text, "--for 86400s", expected)
}

test "a bus that's to call at the end of its wire allows for the way to the stop after"
    with scenarios {
  text = """
    town Oak top-up 0%
    junction Gate
    stop School wait 5s
    stop Lake wait 5s
    charger Bay time 20s
    wire In from Gate to Bay length 50cm
    wire Out from Bay to Gate length 50cm
    wire Up from Gate to School length 1m
    wire Short from School to Gate length 1m
    wire Long from School to Lake length 8m
    wire Home from Lake to Gate length 1m
    bus shuttle on Out stops School,Lake range 20m
    """
  expected = """
    00:00:00  shuttle goes through Gate onto Up
    00:00:10  shuttle calls at School
    00:00:16  shuttle goes through School onto Long
    00:01:24  shuttle calls at Lake
    00:01:29  shuttle goes through Lake onto Home
    00:01:36  shuttle goes through Gate onto Up
    00:01:36  shuttle is sent to Bay, 1.6 m away, with 8.3 m of range
    00:01:45  shuttle goes through School onto Short
    00:01:54  shuttle goes through Gate onto In
    00:02:01  shuttle starts charging at Bay
    00:02:15  shuttle finishes charging at Bay
    00:02:15  shuttle goes through Bay onto Out
    00:02:18  shuttle goes through Gate onto Up
    00:02:29  shuttle calls at School
    00:02:35  shuttle goes through School onto Long

    Oak ran for 00:03:00.

    Car      Driven  Stops  Charges  Lowest battery
    shuttle  17.3 m      3        1             36%

    No jams.

    No flat batteries.

    """
  check_run(text, "--for 180s --trace", expected)
}

test "the report names each charger that can only be reached through another" with scenarios {
  text = """
    junction Gate
    junction Pond
    charger First time 20s
    charger Third
    charger Second
    wire Up from Gate to Pond length 2m
    wire Down from Pond to Gate length 2m
    wire In from Pond to First length 1m
    wire On from First to Second length 1m
    wire Last from Second to Third length 1m
    wire Out from Third to Gate length 1m
    car a on Up charge 1%
    car b on Up charge 1%
    """
  expected = """
    00:00:00  a is sent to First, 1.0 m away, with 20.0 m of range
    00:00:00  b is sent to First, 1.0 m away, with 19.9 m of range
    00:00:00  a goes through Pond onto In
    00:00:01  b goes through Pond onto In
    00:00:08  a starts charging at First
    00:00:29  a finishes charging at First
    00:00:29  a goes through First onto On
    00:00:31  b starts charging at First
    00:00:35  a goes through Second onto Last
    00:00:42  a goes through Third onto Out
    00:00:49  a goes through Gate onto Up
    00:00:51  b finishes charging at First
    00:00:51  b goes through First onto On
    00:00:57  b goes through Second onto Last
    00:01:02  a goes through Pond onto Down
    00:01:04  b goes through Third onto Out
    00:01:11  b goes through Gate onto Up
    00:01:16  a goes through Gate onto Up
    00:01:24  b goes through Pond onto Down

    The town ran for 00:01:30.

    Car  Driven  Stops  Charges  Lowest battery
    a    10.1 m      -        1              1%
    b     6.9 m      -        1              1%

    No jams.

    No flat batteries.

    Third can only be reached through another charger, so it may stand idle.
    Second can only be reached through another charger, so it may stand idle.

    7 turns:
    At      From  Onto  Taken
    Gate    Down  Up        1
    Gate    Out   Up        2
    Pond    Up    Down      2
    Pond    Up    In        2
    First   In    On        2
    Third   Last  Out       2
    Second  On    Last      2

    """
  check_run(text, "--for 90s --trace --turns", expected)
}
