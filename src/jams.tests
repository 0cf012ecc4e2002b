import ./traces { jam_trace }
import ./units { minute }

fn behind_bus(wait: Str) -> Text {
  """
    stop S wait {wait}
    wire Loop from S to S length 30m
    bus one on Loop stops S
    car red on Loop
    car blue on Loop
    """
}

test "a wait of a minute is a jam, and a shorter one isn't" {
  expect jam_trace(behind_bus("58s"), 2 * minute).is_empty()
  expect jam_trace(behind_bus("90s"), 2 * minute) == [
    "60 a jam on Loop: behind a bus calling at S",
    "92 the jam on Loop clears, having held 2 cars since 00:00:00",
  ]
}

test "a town can say how long a jam is" {
  expect jam_trace("town T jam 10s\n{behind_bus("15s")}", minute)[0].starts_with("10 a jam on Loop")
}

test "a jam gets a new cause when a car in it goes flat" {
  text = "town T standby 100mm/s jam 5s\n{behind_bus("1min")}".replace(
    "red on Loop",
    "red on Loop range 2m",
  )
  expect jam_trace(text, 2 * minute) == [
    "5 a jam on Loop: behind a bus calling at S",
    "20 a jam on Loop: behind red, which is flat",
    "20 the jam on Loop clears, having held 2 cars since 00:00:00",
  ]
}

test "a long wait for a slow car at a junction is slow traffic" {
  text = """
    junction A size 1m
    wire Left from A to A length 1m
    wire Right from A to A length 1m
    car snail on Left speed 10mm/s
    car red on Right
    """
  expect jam_trace(text, 61 * second) == ["60 a jam on Right: slow traffic at A"]
}

// The reserve is so large that every car has to charge at once.
fn queue_for_charger(siding_length: Str) -> List<Text> {
  text = """
    town T reserve 97% standby 0mm/s
    junction A
    charger Depot time 3h
    wire Main from A to A length 1m
    wire In from A to Depot length {siding_length}
    wire Out from Depot to A length 20cm
    car a on Main range 100m
    car b on Main range 100m
    car c on Main range 100m
    """
  jam_trace(text, 3 * minute)
}

test "a queue for a charger is only a jam if it spills off the siding" {
  expect queue_for_charger("50cm").is_empty()
  lines = queue_for_charger("10cm")
  expect lines.size == 1 and lines[0].ends_with("a jam on Main: behind a car charging at Depot")
}

test "the last second of a call doesn't count toward a jam" {
  text = "town T jam 1s\nstop S wait 5s\nwire Loop from S to S length 1m\nbus one on Loop stops S"
  expect jam_trace(text, minute).is_empty()
}

test "a standstill stays one jam while its cars go flat" {
  streets = """
    town T standby 100mm/s jam 2s
    junction A
    junction B
    wire East from A to B length 200mm
    wire West from B to A length 200mm
    car b on East range 2m
    car c on West range 3m

    """
  gridlock = jam_trace(streets + "car a on East range 1m\ncar d on West range 4m", minute)
  expect gridlock == ["2 a jam on East: gridlock on a loop through East"]

  breakdown =
    jam_trace(streets.replace("200mm", "60cm") + "car a on East range 1m wear 90%", minute)
  expect breakdown.size == 1 and breakdown[0].ends_with("behind a, which is flat")
}

test "a car that's let onto a siding on a whole second is excused while it queues there" {
  // The bus blocks Main, so each car stands at A until it's sent to charge.
  text = """
    town T standby 100mm/s reserve 90% top-up 0% jam 2min
    junction A
    stop S wait 1h
    charger Depot time 9h
    wire Main from A to S length 160mm
    wire Back from S to A length 1m
    wire In from A to Depot length 50cm
    wire Out from Depot to A length 20cm
    bus one on Main stops S
    car a on Back range 60m
    car b on Back range 80m wear 86%
    car c on Back range 100m
    """

  // That's two minutes after b goes flat, and not after c stopped behind it.
  expect jam_trace(text, 5 * minute) == ["232 a jam on In: behind b, which is flat"]
}

test "a full loop isn't gridlock if a car can leave it once a bus has called" {
  text = """
    junction A
    junction B
    stop S wait 3min
    wire East from A to B length 75mm
    wire West from B to A length 75mm
    wire Side from A to S length 75mm
    wire Back from S to A length 9m
    bus one on Side stops S length 55mm
    car a on East
    car b on West
    """
  expect jam_trace(text, 4 * minute) == [
    "60 a jam on East: behind a bus calling at S",
    "184 the jam on East clears, having held 2 cars since 00:00:00",
  ]
}

// The car `red` is in the junction A for most of the time.
const crossing_traffic = """
  junction A size 1m
  wire Round from A to A length 1m
  car red on Round

  """

test "a car that crosses in front of a jammed one isn't the cause of its jam" {
  text = """
    stop S wait 5min
    wire Side from A to S length 160mm
    wire Back from S to A length 1m
    bus one on Side stops S
    bus two on Back stops S
    """
  expect jam_trace(crossing_traffic + text, 2 * minute)
    == ["60 a jam on Back: behind a bus calling at S"]
}

test "a gridlock that a car drives out of is over, though another has gone flat in it" {
  text = """
    town T standby 100mm/s top-up 0%
    junction A
    junction B
    charger Depot
    wire East from A to B length 75mm
    wire West from B to A length 75mm
    wire In from A to Depot length 1m
    wire Out from Depot to A length 1m
    car a on East range 200m wear 95%
    car b on West range 100m
    """

  // a goes flat at 100s, and b is sent to charge at 885s.
  expect jam_trace(text, 20 * minute) == [
    "60 a jam on East: gridlock on a loop through East",
    "886 the jam on East clears, having held 2 cars since 00:00:00",
  ]
}
