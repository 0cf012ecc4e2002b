// A bus's route and its calls, and when it leaves them to charge.
import server/scenarios
import ../main { check_run }

// The bus falls below `top-up` on its way to Far, with range to spare for the round trip.
const far_stop = """
  charger Bay time 1min
  junction Gate
  wire In from Gate to Bay length 1m
  wire Out from Bay to Gate length 1m
  stop Far
  wire Up from Gate to Far length 35m
  wire Down from Far to Gate length 5m
  bus shuttle on Out stops Far range 100m
  """

test "top-ups don't keep a bus from a far stop" with scenarios {
  expected = """
    The town ran for 24:00:00.

    Car         Driven  Stops  Charges  Lowest battery
    shuttle  9,208.2 m    218      218             58%

    No jams.

    No flat batteries.

    """
  check_run(far_stop, "", expected)
}

test "a bus can be topped up in the second that its first call ends" with scenarios {
  expected = """
    00:00:00  shuttle goes through Gate onto Up
    00:04:53  shuttle calls at Far
    00:05:09  shuttle goes through Far onto Down
    00:05:09  shuttle is sent to Bay, 1.0 m away, with 58.3 m of range
    00:05:50  shuttle goes through Gate onto In
    00:06:01  shuttle starts charging at Bay
    00:06:27  shuttle finishes charging at Bay
    00:06:27  shuttle goes through Bay onto Out
    00:06:34  shuttle goes through Gate onto Up
    00:11:29  shuttle calls at Far
    00:11:44  shuttle goes through Far onto Down
    00:11:44  shuttle is sent to Bay, 1.0 m away, with 57.2 m of range
    00:12:25  shuttle goes through Gate onto In
    00:12:36  shuttle starts charging at Bay
    00:13:03  shuttle finishes charging at Bay
    00:13:03  shuttle goes through Bay onto Out
    00:13:10  shuttle goes through Gate onto Up

    The town ran for 00:15:00.

    Car      Driven  Stops  Charges  Lowest battery
    shuttle  97.3 m      2        2             58%

    No jams.

    No flat batteries.

    """
  check_run(far_stop, "--for 900s --trace", expected)
}

test "one call is enough for a top-up, and each charge asks for another" with scenarios {
  text = """
    charger Bay time 1min
    junction Gate
    wire In from Gate to Bay length 1m
    wire Out from Bay to Gate length 1m
    stop Near
    stop Far
    wire Short from Gate to Near length 2m
    wire Up from Near to Far length 35m
    wire Down from Far to Gate length 5m
    bus shuttle on Out stops Near,Far range 100m
    """
  expected = """
    00:00:00  shuttle goes through Gate onto Short
    00:00:18  shuttle calls at Near
    00:00:34  shuttle goes through Near onto Up
    00:00:34  shuttle is sent to Bay, 6.1 m away, with 62.7 m of range
    00:05:25  shuttle goes through Far onto Down
    00:06:07  shuttle goes through Gate onto In
    00:06:17  shuttle starts charging at Bay
    00:06:45  shuttle finishes charging at Bay
    00:06:45  shuttle goes through Bay onto Out
    00:06:52  shuttle goes through Gate onto Short
    00:07:10  shuttle goes through Near onto Up
    00:12:03  shuttle calls at Far
    00:12:19  shuttle goes through Far onto Down
    00:12:19  shuttle is sent to Bay, 1.0 m away, with 55.1 m of range
    00:13:00  shuttle goes through Gate onto In
    00:13:11  shuttle starts charging at Bay
    00:13:39  shuttle finishes charging at Bay
    00:13:39  shuttle goes through Bay onto Out
    00:13:46  shuttle goes through Gate onto Short
    00:14:06  shuttle calls at Near
    00:14:21  shuttle goes through Near onto Up
    00:14:21  shuttle is sent to Bay, 6.1 m away, with 61.6 m of range

    The town ran for 00:15:00.

    Car      Driven  Stops  Charges  Lowest battery
    shuttle  95.1 m      3        2             56%

    No jams.

    No flat batteries.

    """
  check_run(text, "--for 900s --trace", expected)
}

test "an idle charger doesn't wait for a bus that has yet to call" with scenarios {
  expected = """
    00:00:00  shuttle goes through Gate onto Up
    00:00:03  red goes through Gate onto Up
    00:03:04  red is sent to Bay, 6.1 m away, with 83.9 m of range
    00:04:53  shuttle calls at Far
    00:05:09  shuttle goes through Far onto Down
    00:05:12  red goes through Far onto Down
    00:05:50  shuttle goes through Gate onto Up
    00:05:53  red goes through Gate onto In
    00:06:01  red starts charging at Bay
    00:06:23  red finishes charging at Bay
    00:06:23  red goes through Bay onto Out
    00:06:23  shuttle is sent to Bay, 6.1 m away, with 22.9 m of range
    00:06:29  red goes through Gate onto Up

    The town ran for 00:07:00.

    Car      Driven  Stops  Charges  Lowest battery
    shuttle  48.3 m      1        0             52%
    red      46.6 m      -        1             66%

    No jams.

    No flat batteries.

    """
  check_run("{far_stop}\ncar red on Down range 120m", "--for 420s --trace", expected)
}

test "a bus that has to charge is sent, though it has never called" with scenarios {
  text = """
    charger Bay time 1min
    junction Gate
    wire In from Gate to Bay length 1m
    wire Out from Bay to Gate length 1m
    junction Mid
    stop Far
    wire Up from Gate to Mid length 10m
    wire Back from Mid to Gate length 2m
    wire Hill from Mid to Far length 20m
    wire Down from Far to Gate length 20m
    bus shuttle on Out stops Far range 60m
    town Hillside standby 40mm/s
    """
  expected = """
    00:00:00  shuttle goes through Gate onto Up
    00:01:07  shuttle is sent to Bay, 3.1 m away, with 47.2 m of range
    00:01:23  shuttle goes through Mid onto Back
    00:01:40  shuttle goes through Gate onto In
    00:01:51  shuttle starts charging at Bay
    00:02:10  shuttle finishes charging at Bay
    00:02:10  shuttle goes through Bay onto Out
    00:02:17  shuttle goes through Gate onto Up
    00:02:51  shuttle is sent to Bay, 3.1 m away, with 47.2 m of range
    00:03:41  shuttle goes through Mid onto Back
    00:03:59  shuttle goes through Gate onto In
    00:04:10  shuttle starts charging at Bay
    00:04:30  shuttle finishes charging at Bay
    00:04:30  shuttle goes through Bay onto Out
    00:04:37  shuttle goes through Gate onto Up

    Hillside ran for 00:05:00.

    Car      Driven  Stops  Charges  Lowest battery
    shuttle  31.0 m      0        2             77%

    No jams.

    No flat batteries.

    """
  check_run(text, "--for 300s --trace", expected)
}

test "a street that a bus never takes doesn't keep it from its stop" with scenarios {
  text = """
    junction Gate
    junction Mid
    stop Far
    charger Bay time 1min
    wire In from Gate to Bay length 1m
    wire Out from Bay to Gate length 1m
    wire Up from Gate to Mid length 10m
    wire Back from Mid to Gate length 2m
    wire Hill from Mid to Far length 2m
    wire Down from Far to Gate length 2m
    wire Scenic from Mid to Gate length 35m
    bus shuttle on Out stops Far range 50m
    """
  expected = """
    The town ran for 24:00:00.

    Car         Driven  Stops  Charges  Lowest battery
    shuttle  8,086.0 m    496      495             46%

    No jams.

    No flat batteries.

    """
  check_run(text, "--for 86400s", expected)
}

test "a bus that's to call at the end of its wire allows for the way to the stop after"
    with scenarios {
  text = """
    town Oak top-up 0%
    junction Gate
    stop School wait 5s
    stop Lake wait 5s
    charger Bay time 20s
    wire In from Gate to Bay length 50cm
    wire Out from Bay to Gate length 50cm
    wire Up from Gate to School length 1m
    wire Short from School to Gate length 1m
    wire Long from School to Lake length 8m
    wire Home from Lake to Gate length 1m
    bus shuttle on Out stops School,Lake range 20m
    """
  expected = """
    00:00:00  shuttle goes through Gate onto Up
    00:00:10  shuttle calls at School
    00:00:16  shuttle goes through School onto Long
    00:01:24  shuttle calls at Lake
    00:01:29  shuttle goes through Lake onto Home
    00:01:36  shuttle goes through Gate onto Up
    00:01:36  shuttle is sent to Bay, 1.6 m away, with 8.3 m of range
    00:01:45  shuttle goes through School onto Short
    00:01:54  shuttle goes through Gate onto In
    00:02:01  shuttle starts charging at Bay
    00:02:15  shuttle finishes charging at Bay
    00:02:15  shuttle goes through Bay onto Out
    00:02:18  shuttle goes through Gate onto Up
    00:02:29  shuttle calls at School
    00:02:35  shuttle goes through School onto Long

    Oak ran for 00:03:00.

    Car      Driven  Stops  Charges  Lowest battery
    shuttle  17.3 m      3        1             36%

    No jams.

    No flat batteries.

    """
  check_run(text, "--for 180s --trace", expected)
}

test "a bus goes round again for a stop that's named twice running" with scenarios {
  text = """
    junction Gate
    stop School wait 5s
    stop Lake wait 5s
    wire Up from Gate to School length 1m
    wire Short from School to Gate length 1m
    wire Long from School to Lake length 2m
    wire Home from Lake to Gate length 1m
    bus shuttle on Home stops School,School,Lake
    """
  expected = """
    00:00:00  shuttle goes through Gate onto Up
    00:00:10  shuttle calls at School
    00:00:16  shuttle goes through School onto Short
    00:00:23  shuttle goes through Gate onto Up
    00:00:34  shuttle calls at School
    00:00:40  shuttle goes through School onto Long
    00:00:58  shuttle calls at Lake
    00:01:03  shuttle goes through Lake onto Home
    00:01:10  shuttle goes through Gate onto Up
    00:01:21  shuttle calls at School
    00:01:27  shuttle goes through School onto Short
    00:01:34  shuttle goes through Gate onto Up

    The town ran for 00:01:40.

    Car      Driven  Stops  Charges  Lowest battery
    shuttle   8.8 m      4        0            100%

    No jams.

    No flat batteries.

    """
  check_run(text, "--for 100s --trace", expected)
}

test "a call that's cut short counts, so the bus goes on to its next stop" with scenarios {
  text = """
    town Oak standby 100mm/s top-up 0%
    junction Gate
    stop School wait 10min
    stop Lake wait 5s
    charger Bay time 20s
    wire In from Gate to Bay length 50cm
    wire Out from Bay to Gate length 50cm
    wire Up from Gate to School length 1m
    wire Down from School to Gate length 1m
    wire Away from Gate to Lake length 1m
    wire Home from Lake to Gate length 1m
    bus shuttle on Out stops School,Lake range 20m
    """
  expected = """
    00:00:00  shuttle goes through Gate onto Up
    00:00:10  shuttle calls at School
    00:02:32  shuttle is sent to Bay, 1.6 m away, with 3.6 m of range
    00:02:32  shuttle goes through School onto Down
    00:02:39  shuttle goes through Gate onto In
    00:02:46  shuttle starts charging at Bay
    00:03:06  shuttle finishes charging at Bay
    00:03:06  shuttle goes through Bay onto Out
    00:03:09  shuttle goes through Gate onto Away
    00:03:20  shuttle calls at Lake
    00:03:26  shuttle goes through Lake onto Home

    Oak ran for 00:03:30.

    Car      Driven  Stops  Charges  Lowest battery
    shuttle   4.7 m      2        1             16%

    No jams.

    No flat batteries.

    """
  check_run(text, "--for 210s --trace", expected)
}

test "a bus goes the long way rather than through a charger" with scenarios {
  text = """
    town Ash top-up 0%
    junction Gate
    stop Shop wait 5s
    charger Bay
    wire Main from Shop to Gate length 1m
    wire Round from Gate to Shop length 9m
    wire In from Gate to Bay length 50cm
    wire Out from Bay to Shop length 50cm
    bus shuttle on Main stops Shop
    """
  expected = """
    Ash ran for 00:10:00.

    Car      Driven  Stops  Charges  Lowest battery
    shuttle  67.0 m      6        0             97%

    No jams.

    No flat batteries.

    5 turns:
    At    From   Onto   Taken
    Gate  Main   Round      7
    Gate  Main   In         0
    Shop  Round  Main       6
    Shop  Out    Main       0
    Bay   In     Out        0

    """
  check_run(text, "--for 600s --turns", expected)
}
