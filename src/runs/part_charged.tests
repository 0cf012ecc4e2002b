// Cars that start the day with less than a full battery.
import server/scenarios
import ../main { check_run }
import ./layouts { pond }

test "a car's lowest battery is never above the share that it starts with" with scenarios {
  cars = """
    car red on Up charge 85% range 200m
    car blue on Down range 200m charge 100%
    car green on Out range 200m
    """
  expected = """
    Elm ran for 00:01:00.

    Car    Driven  Stops  Charges  Lowest battery
    red     8.9 m      -        0             81%
    blue    8.9 m      -        0             96%
    green   8.6 m      -        0             96%

    No jams.

    No flat batteries.

    """
  check_run("town Elm\n{pond}{cars}", "--for 60s", expected)
}

test "cars that start below `top-up` take the charger in turn, the lowest share first"
    with scenarios {
  cars = """
    car red on Up range 50m charge 60%
    car blue on Down range 200m charge 40%
    """
  expected = """
    00:00:00  red goes through Pond onto Down
    00:00:00  blue goes through Gate onto Up
    00:00:01  blue is sent to Bay, 0.5 m away, with 77.9 m of range
    00:00:13  red goes through Gate onto Up
    00:00:13  blue goes through Pond onto In
    00:00:19  blue starts charging at Bay
    00:00:27  red goes through Pond onto Down
    00:00:32  blue finishes charging at Bay
    00:00:32  blue goes through Bay onto Out
    00:00:32  red is sent to Bay, 2.6 m away, with 23.5 m of range
    00:00:35  blue goes through Gate onto Up
    00:00:41  red goes through Gate onto Up
    00:00:49  blue goes through Pond onto Down
    00:00:55  red goes through Pond onto In
    00:01:00  red starts charging at Bay
    00:01:02  blue goes through Gate onto Up
    00:01:13  red finishes charging at Bay
    00:01:13  red goes through Bay onto Out
    00:01:16  red goes through Gate onto Up
    00:01:16  blue goes through Pond onto Down
    00:01:30  red goes through Pond onto Down

    Ash ran for 00:01:30.

    Car   Driven  Stops  Charges  Lowest battery
    red   11.3 m      -        1             43%
    blue  11.2 m      -        1             39%

    No jams.

    No flat batteries.

    """
  check_run("town Ash\n{pond}{cars}", "--for 90s --trace", expected)
}

test "a car that starts part-charged has its whole range after a charge" with scenarios {
  cars = "car red on Up range 30m charge 50%"
  expected = """
    00:00:00  red goes through Pond onto Down
    00:00:13  red goes through Gate onto Up
    00:00:27  red goes through Pond onto Down
    00:00:41  red goes through Gate onto Up
    00:00:41  red is sent to Bay, 0.5 m away, with 6.4 m of range
    00:00:55  red goes through Pond onto In
    00:01:00  red starts charging at Bay
    00:01:17  red finishes charging at Bay
    00:01:17  red goes through Bay onto Out
    00:01:20  red goes through Gate onto Up
    00:01:34  red goes through Pond onto Down
    00:01:47  red goes through Gate onto Up
    00:02:01  red goes through Pond onto Down
    00:02:15  red goes through Gate onto Up
    00:02:29  red goes through Pond onto Down
    00:02:43  red goes through Gate onto Up
    00:02:57  red goes through Pond onto Down
    00:03:11  red goes through Gate onto Up
    00:03:24  red goes through Pond onto Down
    00:03:38  red goes through Gate onto Up
    00:03:38  red is sent to Bay, 0.5 m away, with 5.8 m of range
    00:03:52  red goes through Pond onto In
    00:03:58  red starts charging at Bay
    00:04:15  red finishes charging at Bay
    00:04:15  red goes through Bay onto Out
    00:04:18  red goes through Gate onto Up
    00:04:32  red goes through Pond onto Down
    00:04:45  red goes through Gate onto Up

    Oak ran for 00:04:50.

    Car  Driven  Stops  Charges  Lowest battery
    red  38.0 m      -        2             21%

    No jams.

    No flat batteries.

    """
  check_run("town Oak top-up 0%\n{pond}{cars}", "--for 290s --trace", expected)
}

test "a worn battery starts with a share of what it really holds" with scenarios {
  text = """
    town Fir
    junction Gate
    wire Loop from Gate to Gate length 3m
    car van on Loop range 10m wear 20% charge 50%
    """
  expected = """
    00:00:00  van goes through Gate onto Loop
    00:00:20  van goes through Gate onto Loop
    00:00:27  van goes flat on Loop

    Fir ran for 00:00:40.

    Car  Driven  Stops  Charges  Lowest battery
    van   3.9 m      -        0              0%

    No jams.

    1 flat battery:
    00:00:27  van goes flat on Loop

    """
  check_run(text, "--for 40s --trace", expected, exit_code: 1)
}

test "the controller is told a bus's share, but not its wear" with scenarios {
  text = """
    town Yew
    junction Gate
    stop School wait 5s
    charger Bay time 20s
    wire Up from Gate to School length 2m
    wire Down from School to Gate length 2m
    wire In from Gate to Bay length 50cm
    wire Out from Bay to Gate length 50cm
    bus shuttle on Down stops School range 100m wear 20% charge 50%
    """
  expected = """
    00:00:00  shuttle goes through Gate onto Up
    00:00:18  shuttle calls at School
    00:00:24  shuttle goes through School onto Down
    00:00:24  shuttle is sent to Bay, 0.5 m away, with 45.7 m of range
    00:00:40  shuttle goes through Gate onto In
    00:00:46  shuttle starts charging at Bay
    00:00:58  shuttle finishes charging at Bay
    00:00:58  shuttle goes through Bay onto Out
    00:01:01  shuttle goes through Gate onto Up
    00:01:20  shuttle calls at School
    00:01:26  shuttle goes through School onto Down

    Yew ran for 00:01:30.

    Car      Driven  Stops  Charges  Lowest battery
    shuttle   7.7 m      2        1             45%

    No jams.

    No flat batteries.

    """
  check_run(text, "--for 90s --trace", expected)
}
