import random
import ./town { CarId, WireId }
import ./town_file
import ./towns
import ./traces { trace }
import ./units { metre, minute, second }

// The wires that cars were admitted from and to, in order.
fn admissions(text: Str, seed: Int, end: Ticks) -> List<(Text, Text)> {
  town = town_file.parse(text)
  var simulation = Simulation.new(town, seed), seen = List<(Text, Text)>()
  simulation.run_until(end, (_, event) => {
    if event is :admitted(_, wire, exit) {
      seen.push((town.wires[wire].name, town.wires[exit].name))
    }
  })

  seen
}

test "a car with the road to itself never slows down" {
  town = town_file.parse("junction A\nwire Loop from A to A length 1m\ncar red on Loop")
  var simulation = Simulation.new(town, 0)
  simulation.run_until(minute, (_, _) => {})
  before = simulation.world.odometer(CarId(0))
  simulation.run_until(2 * minute, (_, _) => {})
  expect simulation.world.odometer(CarId(0)) - before == 9 * metre
}

const merge = """
  junction A
  junction B
  wire Left from A to B length 500mm
  wire Right from A to B length 500mm
  wire Back from B to A length 5m
  car a on Left
  car b on Right
  car c on Left
  car d on Right
  """

test "cars go through a junction in the order that they came to it" {
  expect admissions(merge, 0, minute)[..4].map(pair => pair.0) == ["Left", "Right", "Left", "Right"]
}

test "cars roam over every wire, as the seed says" {
  seen = admissions(merge, 1, 10 * minute)
  expect seen.has(("Back", "Left")) and seen.has(("Back", "Right"))
  expect seen == admissions(merge, 1, 10 * minute)
  expect seen != admissions(merge, 2, 10 * minute)
}

test "listing every exit, in any order, changes nothing" (seed: u32) {
  text = towns.describe(seed)
  town = town_file.parse(text)
  var listed = towns.with_option(text, "town t", "u-turns no")
  for wire in town.wires {
    onto = towns.onto_text(town, town.places[wire.to].exits.reversed())
    listed = towns.with_option(listed, "wire {wire.name}", onto)
  }

  expect trace(listed, 10 * minute) == trace(text, 10 * minute)
}

test "a roaming car takes each allowed exit about as often as another" {
  allowed = each("a,c", "d,a,c")
  var text = "junction A\njunction B\ncar red on Main range 1000km\n"
  text.add("wire Main from A to B length 20cm onto {allowed}\nwire Other from A to B length 20cm\n")
  for name in ["a", "b", "c", "d"] { text.add("wire {name} from B to A length 20cm\n") }

  taken = admissions(text, 1, 24 * 60 * minute).filter(turn => turn.0 == "Main")
  names = allowed.split(',').list()
  expect taken.size > 10_000 and taken.all(turn => names.has(turn.1))
  for name in names {
    expect (taken.count(turn => turn.1 == name) * names.size - taken.size).abs() < taken.size / 20
  }
}

test "a bus takes the shortest way to its next stop, and passes the others" {
  text = """
    stop Library wait 10s
    stop School
    junction A
    wire One from Library to School length 1m
    wire Two from School to A length 1m
    wire Long from A to Library length 2m
    wire Short from A to Library length 1m
    bus seven on Short stops Library
    """
  expect trace(text, 45 * second) == [
    "0 seven calls at Library",
    "11 seven goes through Library onto One",
    "18 seven goes through School onto Two",
    "27 seven goes through A onto Short",
    "38 seven calls at Library",
  ]
}

// Main and Back make a loop, and In and Out a siding beside Back.
const with_siding = """
  junction A
  junction B
  charger Depot time 1min
  wire Main from A to B length 920mm
  wire Back from B to A length 920mm
  wire In from B to Depot length 420mm
  wire Out from Depot to A length 480mm

  """

test "a car keeps out of the siding until it has to charge, and then goes back to the road" {
  text = "town T standby 0mm/s top-up 0%\n{with_siding}car red on Main range 6m"

  // From B, a wrong turn would make the trip 2.5m, and the reserve is 0.6m. The charger has three
  // quarters of the battery to fill.
  expect trace(text, 85 * second) == [
    "0 red goes through B onto Back",
    "6 red goes through A onto Main",
    "13 red goes through B onto Back",
    "19 red goes through A onto Main",
    "19 red is sent to Depot, 0.5 m away, with 2.0 m of range",
    "26 red goes through B onto In",
    "31 red starts charging at Depot",
    "77 red finishes charging at Depot",
    "77 red goes through Depot onto Out",
    "80 red goes through A onto Main",
  ]
}

test "a car that starts with less than its reserve is sent at once" {
  text = "town T standby 0mm/s top-up 0%\n{with_siding}car red on Main range 20m charge 3%"
  expect trace(text, 65 * second) == [
    "0 red is sent to Depot, 0.5 m away, with 0.6 m of range",
    "0 red goes through B onto In",
    "4 red starts charging at Depot",
    "65 red finishes charging at Depot",
    "65 red goes through Depot onto Out",
  ]
}

test "a bus that starts low is sent at once, and doesn't begin the call that it starts at" {
  text = """
    stop Library
    charger Depot
    wire There from Library to Depot length 980mm
    wire Back from Depot to Library length 980mm
    bus seven on Back stops Library charge 5%
    """
  expect trace(text, minute) == [
    "0 seven is sent to Depot, 1.0 m away, with 100.0 m of range",
    "0 seven goes through Library onto There",
    "9 seven starts charging at Depot",
  ]
}

test "an idle charger takes the car with the lowest gauge, and the next one waits till it's idle" {
  cars = "car big on Main range 40m\ncar small on Back range 30m"
  lines = trace("town T standby 0mm/s\n{with_siding}{cars}", 120 * second)
  about_charging = lines.filter(line => not line.contains("goes through"))
  expect about_charging.map(line => line.words().list()[1..3].join(" "))
    == ["small is", "small starts", "small finishes", "big is", "big starts"]
  expect about_charging[0].ends_with("with 20.0 m of range")  // the first coil below 70%
}

// The first car to be sent, of two that stand at their coils behind a bus. Both are due a top-up at
// the first review, by when their estimates have lost 2m.
fn first_topped_up(first_range: Str, second_range: Str) -> Text {
  text = """
    town T standby 1000mm/s reserve 0% top-up 99%
    junction A
    stop S wait 1h
    charger Depot
    wire Main from A to S length 160mm
    wire Left from S to A length 1m
    wire Right from S to A length 1m
    wire In from A to Depot length 50cm
    wire Out from Depot to A length 20cm
    bus blocker on Main stops S
    car first on Left range {first_range}
    car second on Right range {second_range}
    """
  sent = trace(text, second).filter(line => line.contains("is sent"))
  sent.map(line => line.words().list()[1]).join(" ")
}

test first_topped_up {
  "150m", "50m"  => "second"
  "150m", "149m" => "second"  // 98.67% and 98.66%
  "149m", "150m" => "first"
  "150m", "150m" => "first"
}

test "a bus whose lights run it low at a stop cuts its call short, and reaches the charger" {
  text = """
    town T standby 100mm/s reserve 0% top-up 0%
    stop Library wait 1min
    charger Depot
    wire There from Library to Depot length 980mm
    wire Back from Depot to Library length 980mm
    bus seven on Back stops Library range 7m
    """

  // The trip is 1m, and the estimate loses 0.1m a second, paid in advance.
  expect trace(text, 2 * minute) == [
    "0 seven calls at Library",
    "58 seven is sent to Depot, 1.0 m away, with 1.1 m of range",
    "58 seven goes through Library onto There",
    "67 seven starts charging at Depot",
  ]
}

type Drain = Int where 0 <= it <= 1000
type Percent = Int where 0 <= it <= 99
type FewMetres = Int where 1 <= it <= 200

test "with no charger, any car runs until it's flat" (
  standby: Drain,
  reserve: Percent,
  range: FewMetres,
) {
  text = """
    town T standby {standby}mm/s reserve {reserve}%
    junction A
    wire Loop from A to A length 1000m
    car red on Loop speed 1000mm/s range {range}m
    """
  lines = trace(text, 4 * minute)
  expect lines.size == 2 and lines[1].ends_with("red goes flat on Loop")
}

type RoadMetres = Int where 1 <= it <= 30

test "a bus with the range for its round calls between every two charges" (
  top_up: Percent,
  up: RoadMetres,
  down: RoadMetres,
) {
  town = town_file.parse("""
    town T top-up {top_up}%
    charger Bay time 1min
    junction Gate
    stop Far
    wire In from Gate to Bay length 1m
    wire Out from Bay to Gate length 1m
    wire Up from Gate to Far length {up}m
    wire Down from Far to Gate length {down}m
    bus shuttle on Out stops Far range 100m
    """)
  var simulation = Simulation.new(town, 0), has_called = false, charges = 0
  simulation.run_until(60 * minute, (_, event) => {
    if event is :called(_, _) { has_called = true }
    if event is :started_charging(_, _) {
      expect replace(edit has_called, false)
      charges += 1
    }
  })

  expect charges > 1
}

test "any charge lasts its share of the charger's time, and fills the battery" (seed: u32) {
  var rng = random.new(seed)
  time = towns.any_size(edit rng, 1, 100_000 * 3600)
  range = towns.any_size(edit rng, 10, 1_000_000)
  (share, standby) = (towns.any_size(edit rng, 1, 90), towns.any_size(edit rng, 0, 400))
  town = town_file.parse("""
    town T reserve 90% standby {standby}mm/s jam 100000h
    charger C time {time}s
    wire Loop from C to C length 10cm
    car red on Loop range {range}m charge {share}%
    """)

  // It starts in the first tick, having paid for a second. That may take the estimate below zero.
  millimetres = 1000 * range
  lacking = min(millimetres - 10 * share * range + standby, millimetres)
  end = (1 + (second * time * lacking).ceil_div(millimetres)).round_up(second)
  var simulation = Simulation.new(town, 0), times = List<Ticks>()
  simulation.run_until(end, (now, event) => {
    if event is :started_charging(_, _) | :finished_charging(_, _) { times.push(now) }
  })

  expect times == [1, end]
  expect simulation.world.charge(CarId(0)) == range * metre
}

test "a street that's too long to be on a bus's way makes no difference to its day" (
  top_up: Percent,
  hill: RoadMetres,
  extra: RoadMetres,
) {
  text = """
    town T top-up {top_up}%
    junction Gate
    junction Mid
    stop Far
    charger Bay time 1min
    wire In from Gate to Bay length 1m
    wire Out from Bay to Gate length 1m
    wire Up from Gate to Mid length 10m
    wire Hill from Mid to Far length {hill}m
    wire Down from Far to Gate length 2m
    bus shuttle on Out stops Far range 120m

    """
  (from, to) = each(("Gate", "Mid"), ("Mid", "Far"), ("Far", "Gate"))
  scenic = "wire Scenic from {from} to {to} length {10 + hill + extra}m"
  expect trace(text + scenic, 60 * minute) == trace(text, 60 * minute)
}
