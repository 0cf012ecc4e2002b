// What the trace says of a car whose battery is flat.
import server/scenarios
import ../main { check_run }

test "the trace doesn't show a flat car driving on" with scenarios {
  text = """
    junction Gate
    stop School wait 30s
    wire Short from Gate to School length 20cm
    wire Long from School to Gate length 3m
    bus shuttle on Short stops School
    car van on Long range 1m wear 90%
    """
  expected = """
    00:00:00  shuttle calls at School
    00:00:20  van goes flat on Long
    00:00:31  shuttle goes through School onto Long
    00:00:32  van is let into Gate, but is flat

    The town ran for 00:00:45.

    Car      Driven  Stops  Charges  Lowest battery
    shuttle   1.6 m      1        0            100%
    van       0.0 m      -        0              0%

    No jams.

    1 flat battery:
    00:00:20  van goes flat on Long

    """
  check_run(text, "--for 45s --trace", expected, exit_code: 1)
}

test "a car that goes flat just after it's admitted goes through" with scenarios {
  text = """
    junction Gate
    junction Pond
    wire Up from Gate to Pond length 2m
    wire Down from Pond to Gate length 2m
    car van on Down range 2m
    """
  expected = """
    00:00:00  van goes through Gate onto Up
    00:00:13  van goes through Pond onto Down
    00:00:13  van goes flat on Up

    The town ran for 00:00:30.

    Car  Driven  Stops  Charges  Lowest battery
    van   1.9 m      -        0              0%

    No jams.

    1 flat battery:
    00:00:13  van goes flat on Up

    """
  check_run(text, "--for 30s --trace", expected, exit_code: 1)
}

test "a car that its charger has revived goes through" with scenarios {
  text = """
    town Yard standby 100mm/s top-up 99%
    charger Bay time 60s
    junction Gate
    wire In from Gate to Bay length 1m
    wire Out from Bay to Gate length 1m
    car slow on In length 20mm speed 10mm/s range 100m
    car van on In length 140mm range 5m wear 76%
    """
  expected = """
    00:00:00  slow goes through Bay onto Out
    00:00:01  van is sent to Bay, 0.0 m away, with 4.7 m of range
    00:00:15  van goes flat on In
    00:00:16  van starts charging at Bay
    00:00:37  van finishes charging at Bay
    00:00:37  van goes through Bay onto Out
    00:00:37  van is sent to Bay, 1.0 m away, with 3.8 m of range

    Yard ran for 00:00:40.

    Car   Driven  Stops  Charges  Lowest battery
    slow   0.3 m      -        0            100%
    van    0.3 m      -        1              0%

    No jams.

    1 flat battery:
    00:00:15  van goes flat on In

    """
  check_run(text, "--for 40s --trace", expected, exit_code: 1)
}
