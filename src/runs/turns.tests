// Towns that rule out some turns, and their lists of those that are left.
import server/scenarios
import ../main { check_run }
import ./layouts { elm }

test "with no U-turns, cars only turn back at the ends of a street" with scenarios {
  expected = """
    00:00:00  red goes through Mid onto ME
    00:00:01  blue goes through Mid onto MW
    00:00:11  blue goes through West onto WM
    00:00:13  red goes through East onto EM
    00:00:22  blue goes through Mid onto ME
    00:00:27  red goes through Mid onto MW
    00:00:34  red goes through West onto WM
    00:00:41  red goes through Mid onto ME
    00:00:42  blue goes through East onto EM
    00:00:55  red goes through East onto EM

    Elm ran for 00:01:00.

    Car   Driven  Stops  Charges  Lowest battery
    red    8.9 m      -        0            100%
    blue   5.8 m      -        0            100%

    No jams.

    No flat batteries.

    4 turns:
    At    From  Onto  Taken
    West  MW    WM        2
    Mid   WM    ME        3
    Mid   EM    MW        2
    East  ME    EM        3

    """
  check_run(elm + "car blue on EM speed 100mm/s", "--for 60s --trace --turns", expected)
}

test "a bus goes round by allowed turns, and a U-turn is one if its wire lists it" with scenarios {
  text = """
    town Ash u-turns no
    junction Gate
    junction Court
    junction Far
    stop School wait 5s
    wire ToSchool from Gate to School length 1m
    wire FromSchool from School to Gate length 1m
    wire Up from Gate to Court length 2m onto On,Down
    wire Down from Court to Gate length 2m
    wire On from Court to Far length 3m
    wire Back from Far to Court length 3m
    bus shuttle on ToSchool stops School
    """
  expected = """
    Ash ran for 01:00:00.

    Car       Driven  Stops  Charges  Lowest battery
    shuttle  381.8 m     62        0             81%

    No jams.

    No flat batteries.

    7 turns:
    At      From        Onto        Taken
    Gate    FromSchool  Up             61
    Gate    Down        ToSchool       61
    Court   Up          Down           61
    Court   Up          On              0
    Court   Back        Down            0
    Far     On          Back            0
    School  ToSchool    FromSchool     61

    """
  check_run(text, "--for 3600s --turns", expected)
}
