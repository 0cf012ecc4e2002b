// Which cars count as jammed, and what the report blames.
import server/scenarios
import ../main { check_run }

test "a car is jammed behind its own exit, whatever room there is on another" with scenarios {
  text = """
    town Eight jam 10s standby 100mm/s
    junction Cross
    junction Left
    junction Right
    wire CL from Cross to Left length 10cm
    wire LC from Left to Cross length 10cm onto CR
    wire CR from Cross to Right length 1m
    wire RC from Right to Cross length 2m onto CL
    car van on CL range 1m wear 99%
    car red on LC
    """
  expected = """
    00:00:00  red goes through Cross onto CR
    00:00:00  van goes flat on CL
    00:00:01  van is let into Left, but is flat
    00:00:06  red goes through Right onto RC
    00:00:33  a jam on RC: behind van, which is flat

    Eight ran for 00:00:45.

    Car  Driven  Stops  Charges  Lowest battery
    van   0.0 m      -        0              0%
    red   3.1 m      -        0            100%

    1 jam:
    First at  On  Jams   Longest  Most cars  Cause
    00:00:23  RC     1  00:00:22          1  behind van, which is flat (still there at the end)

    1 flat battery:
    00:00:00  van goes flat on CL

    4 turns:
    At     From  Onto  Taken
    Cross  LC    CR        1
    Cross  RC    CL        0
    Left   CL    LC        0
    Right  CR    RC        1

    """
  check_run(text, "--for 45s --trace --turns", expected, exit_code: 1)
}

test "a wire that only turns toward a charger is a siding, and a queue on it is no jam"
    with scenarios {
  text = """
    town Fir top-up 0% reserve 40%
    junction Gate
    junction Yard
    charger Bay time 3min
    wire High from Gate to Yard length 2m onto Home
    wire Lane from Gate to Yard length 1m onto In
    wire Home from Yard to Gate length 2m
    wire In from Yard to Bay length 10cm
    wire Out from Bay to Gate length 1m
    car a on High range 40m
    car b on Home range 40m
    car c on Out range 40m
    """
  expected = """
    Fir ran for 00:10:00.

    Car  Driven  Stops  Charges  Lowest battery
    a    48.7 m      -        2             42%
    b    45.1 m      -        1             42%
    c    44.6 m      -        1             43%

    No jams.

    No flat batteries.

    7 turns:
    At    From  Onto  Taken
    Gate  Home  High     26
    Gate  Home  Lane      6
    Gate  Out   High      5
    Gate  Out   Lane      0
    Yard  High  Home     31
    Yard  Lane  In        5
    Bay   In    Out       4

    """
  check_run(text, "--for 600s --turns", expected)
}

test "a bus that's held up on a siding is jammed" with scenarios {
  text = """
    junction Gate
    stop Shop
    junction Pond
    junction End
    charger Bay
    wire Main from Gate to Shop length 3m
    wire Elm from Shop to Pond length 3m
    wire In from Pond to Bay length 3m
    wire Out from Bay to Gate length 3m
    wire Close from Gate to End length 1m
    wire Back from End to Gate length 1m
    car a on Main
    car b on Elm
    bus shuttle on In stops Shop
    """
  expected = """
    The town ran for 24:00:00.

    Car          Driven  Stops  Charges  Lowest battery
    a        11,405.7 m      -       18             66%
    b        11,410.7 m      -       18             67%
    shuttle   6,476.9 m    523       11             71%

    36 jams:
    First at  On  Jams   Longest  Most cars  Cause
    01:07:24  In    36  00:09:52          1  behind a car charging at Bay

    No flat batteries.

    """
  check_run(text, "--for 86400s", expected, exit_code: 1)
}

test "in a charger's queue, only the cars that were sent are excused" with scenarios {
  text = """
    town Elm jam 10s
    junction Gate
    charger Bay time 30s
    wire Loop from Gate to Gate length 3m
    wire In from Gate to Bay length 1m
    wire Out from Bay to Gate length 1m
    car a on In range 100m charge 5%
    car b on In range 100m charge 5%
    car c on In
    """
  expected = """
    00:00:00  a is sent to Bay, 0.0 m away, with 5.0 m of range
    00:00:00  b is sent to Bay, 0.0 m away, with 4.9 m of range
    00:00:00  a starts charging at Bay
    00:00:10  a jam on In: behind a car charging at Bay
    00:00:29  a finishes charging at Bay
    00:00:29  a goes through Bay onto Out
    00:00:30  the jam on In clears, having held 1 car since 00:00:00
    00:00:31  b starts charging at Bay
    00:00:35  a goes through Gate onto Loop
    00:00:42  a jam on In: behind a car charging at Bay
    00:00:56  a goes through Gate onto Loop
    00:01:00  b finishes charging at Bay
    00:01:00  b goes through Bay onto Out
    00:01:01  the jam on In clears, having held 1 car since 00:00:32
    00:01:01  c goes through Bay onto Out
    00:01:06  b goes through Gate onto Loop
    00:01:08  c goes through Gate onto Loop

    Elm ran for 00:01:15.

    Car  Driven  Stops  Charges  Lowest battery
    a     6.8 m      -        1              5%
    b     2.2 m      -        1              5%
    c     2.0 m      -        0            100%

    2 jams:
    First at  On  Jams   Longest  Most cars  Cause
    00:00:00  In     2  00:00:30          1  behind a car charging at Bay

    No flat batteries.

    """
  check_run(text, "--for 75s --trace", expected, exit_code: 1)
}

test "cars that wait only for each other are in gridlock" with scenarios {
  text = """
    junction Gate
    junction Pond
    wire East from Gate to Pond length 200mm
    wire West from Pond to Gate length 200mm
    car a on West
    car b on West
    car c on East
    car d on East
    """
  expected = """
    00:01:00  a jam on West: gridlock on a loop through East

    The town ran for 00:02:00.

    Car  Driven  Stops  Charges  Lowest battery
    a     0.0 m      -        0            100%
    b     0.0 m      -        0            100%
    c     0.0 m      -        0            100%
    d     0.0 m      -        0            100%

    1 jam:
    First at  On    Jams   Longest  Most cars  Cause
    00:00:00  West     1  00:02:00          4  gridlock on a loop through East (still there at the end)

    No flat batteries.

    """
  check_run(text, "--for 120s --trace", expected, exit_code: 1)
}

test "cars that wait for a slow one to cross are in slow traffic" with scenarios {
  text = """
    junction Cross size 1m
    wire Left from Cross to Cross length 1m onto Right
    wire Right from Cross to Cross length 1m onto Left
    car snail on Left speed 10mm/s
    car red on Right
    car blue on Right
    """
  expected = """
    00:00:00  red goes through Cross onto Left
    00:00:07  snail goes through Cross onto Right
    00:01:03  a jam on Right: slow traffic at Cross
    00:01:53  blue goes through Cross onto Left
    00:02:00  red goes through Cross onto Right
    00:02:01  the jam on Right clears, having held 2 cars since 00:00:03
    00:02:09  blue goes through Cross onto Right

    The town ran for 00:02:10.

    Car    Driven  Stops  Charges  Lowest battery
    snail   1.2 m      -        0            100%
    red     3.1 m      -        0            100%
    blue    2.1 m      -        0            100%

    1 jam:
    First at  On     Jams   Longest  Most cars  Cause
    00:00:03  Right     1  00:01:58          2  slow traffic at Cross

    No flat batteries.

    """
  check_run(text, "--for 130s --trace", expected, exit_code: 1)
}
