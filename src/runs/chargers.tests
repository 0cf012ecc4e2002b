// Which charger a car is sent to, and how long it stays there.
import server/scenarios
import ../main { check_run }
import ./layouts { oak }

test "a car is sent to the charger that's nearest by allowed turns" with scenarios {
  expected = """
    00:00:00  red goes through Gate onto Up
    00:00:26  red goes through Pond onto Down
    00:00:34  red goes through Gate onto Up
    00:00:34  red is sent to Other, 2.0 m away, with 8.5 m of range
    00:01:01  red goes through Pond onto ToOther
    00:01:16  red starts charging at Other
    00:01:30  red finishes charging at Other
    00:01:30  red goes through Other onto FromOther
    00:01:36  red goes through Gate onto Up
    00:02:03  red goes through Pond onto Down
    00:02:10  red goes through Gate onto Up
    00:02:10  red is sent to Other, 2.0 m away, with 7.5 m of range
    00:02:38  red goes through Pond onto ToOther
    00:02:53  red starts charging at Other
    00:03:08  red finishes charging at Other
    00:03:08  red goes through Other onto FromOther
    00:03:14  red goes through Gate onto Up

    Oak ran for 00:03:20.

    Car  Driven  Stops  Charges  Lowest battery
    red  25.3 m      -        2             32%

    No jams.

    No flat batteries.

    8 turns:
    At     From       Onto       Taken
    Gate   Down       Up             3
    Gate   FromOther  Up             2
    Gate   FromOther  ToNear         0
    Gate   FromNear   Up             0
    Pond   Up         Down           2
    Pond   Up         ToOther        2
    Near   ToNear     FromNear       0
    Other  ToOther    FromOther      2

    """
  check_run(oak + "car red on Down range 18m", "--for 200s --trace --turns", expected)
}

test "a car that's queueing on a charger's wire charges there, though another is idle"
    with scenarios {
  text = """
    junction Gate
    junction Pond
    charger Near time 1h
    charger Far
    wire Up from Gate to Pond length 4m
    wire Down from Pond to Gate length 4m
    wire InNear from Gate to Near length 1m
    wire OutNear from Near to Gate length 1m
    wire InFar from Pond to Far length 1m
    wire OutFar from Far to Pond length 1m
    car a on InNear charge 1%
    car b on InNear charge 1%
    """
  expected = """
    The town ran for 24:00:00.

    Car      Driven  Stops  Charges  Lowest battery
    a    10,377.8 m      -       18              1%
    b     9,920.0 m      -       17              1%

    No jams.

    No flat batteries.

    """
  check_run(text, "--for 86400s", expected)
}

test "a car on a charger's wire gets a top-up only when that charger is idle" with scenarios {
  text = """
    junction Gate
    charger East time 40s
    charger West time 40s
    wire One from Gate to East length 3m
    wire Two from East to West length 3m
    wire Three from West to Gate length 3m
    car a on One range 100m charge 40%
    car b on One range 100m charge 50%
    """
  expected = """
    00:00:00  a goes through East onto Two
    00:00:01  a is sent to West, 0.0 m away, with 36.9 m of range
    00:00:01  b goes through East onto Two
    00:00:21  a starts charging at West
    00:00:47  a finishes charging at West
    00:00:47  a goes through West onto Three
    00:00:47  b is sent to West, 0.0 m away, with 46.6 m of range
    00:00:49  b starts charging at West
    00:01:06  a goes through Gate onto One
    00:01:11  b finishes charging at West
    00:01:11  b goes through West onto Three
    00:01:27  a goes through East onto Two

    The town ran for 00:01:30.

    Car  Driven  Stops  Charges  Lowest battery
    a     9.4 m      -        1             37%
    b     5.8 m      -        1             47%

    No jams.

    No flat batteries.

    """
  check_run(text, "--for 90s --trace", expected)
}

test "the report names each charger that can only be reached through another" with scenarios {
  text = """
    junction Gate
    junction Pond
    charger First time 20s
    charger Third
    charger Second
    wire Up from Gate to Pond length 2m
    wire Down from Pond to Gate length 2m
    wire In from Pond to First length 1m
    wire On from First to Second length 1m
    wire Last from Second to Third length 1m
    wire Out from Third to Gate length 1m
    car a on Up charge 1%
    car b on Up charge 1%
    """
  expected = """
    00:00:00  a is sent to First, 1.0 m away, with 20.0 m of range
    00:00:00  b is sent to First, 1.0 m away, with 19.9 m of range
    00:00:00  a goes through Pond onto In
    00:00:01  b goes through Pond onto In
    00:00:08  a starts charging at First
    00:00:29  a finishes charging at First
    00:00:29  a goes through First onto On
    00:00:31  b starts charging at First
    00:00:35  a goes through Second onto Last
    00:00:42  a goes through Third onto Out
    00:00:49  a goes through Gate onto Up
    00:00:51  b finishes charging at First
    00:00:51  b goes through First onto On
    00:00:57  b goes through Second onto Last
    00:01:02  a goes through Pond onto Down
    00:01:04  b goes through Third onto Out
    00:01:11  b goes through Gate onto Up
    00:01:16  a goes through Gate onto Up
    00:01:24  b goes through Pond onto Down

    The town ran for 00:01:30.

    Car  Driven  Stops  Charges  Lowest battery
    a    10.1 m      -        1              1%
    b     6.9 m      -        1              1%

    No jams.

    No flat batteries.

    Third can only be reached through another charger, so it may stand idle.
    Second can only be reached through another charger, so it may stand idle.

    7 turns:
    At      From  Onto  Taken
    Gate    Down  Up        1
    Gate    Out   Up        2
    Pond    Up    Down      2
    Pond    Up    In        2
    First   In    On        2
    Third   Last  Out       2
    Second  On    Last      2

    """
  check_run(text, "--for 90s --trace --turns", expected)
}

test "a slow charger takes its whole time over a small battery" with scenarios {
  text = """
    charger C time 8h
    wire L from C to C length 1m
    car a on L range 10m charge 1%
    """
  expected = """
    00:00:00  a is sent to C, 0.0 m away, with 0.1 m of range
    00:00:00  a starts charging at C
    07:55:27  a finishes charging at C
    07:55:27  a goes through C onto L
    07:55:33  a goes through C onto L

    The town ran for 07:55:35.

    Car  Driven  Stops  Charges  Lowest battery
    a     1.1 m      -        1              1%

    No jams.

    No flat batteries.

    """
  check_run(text, "--for 28535s --trace", expected)
}

test "a car makes a detour to a quieter charger, if it has the range" with scenarios {
  text = """
    junction Gate
    charger Near time 10s
    charger Far time 10s
    wire Loop from Gate to Gate length 3m
    wire InNear from Gate to Near length 1m
    wire OutNear from Near to Gate length 1m
    wire InFar from Gate to Far length 4m
    wire OutFar from Far to Gate length 1m
    car a on Loop range 100m charge 8%
    car b on Loop range 100m charge 7%
    car c on Loop range 100m charge 8%
    """
  expected = """
    00:00:00  a is sent to Near, 1.0 m away, with 8.0 m of range
    00:00:00  b is sent to Near, 1.0 m away, with 6.9 m of range
    00:00:00  c is sent to Far, 4.0 m away, with 7.8 m of range
    00:00:00  a goes through Gate onto InNear
    00:00:01  b goes through Gate onto InNear
    00:00:03  c goes through Gate onto InFar
    00:00:08  a starts charging at Near
    00:00:18  a finishes charging at Near
    00:00:18  a goes through Near onto OutNear
    00:00:20  b starts charging at Near
    00:00:24  a goes through Gate onto Loop
    00:00:30  b finishes charging at Near
    00:00:30  b goes through Near onto OutNear
    00:00:31  c starts charging at Far
    00:00:36  b goes through Gate onto Loop
    00:00:42  c finishes charging at Far
    00:00:42  c goes through Far onto OutFar
    00:00:45  a goes through Gate onto Loop

    The town ran for 00:00:45.

    Car  Driven  Stops  Charges  Lowest battery
    a     5.0 m      -        1              7%
    b     3.3 m      -        1              6%
    c     4.6 m      -        1              4%

    No jams.

    No flat batteries.

    """
  check_run(text, "--for 45s --trace", expected)
}
