import ./town { CarId, WireId }
import ./town_file
import ./units { metre, minute, second }

// The wires that cars were admitted from and to, in order.
fn admissions(text: Str, seed: Int, end: Ticks) -> List<(Text, Text)> {
  town = town_file.parse(text)
  var simulation = Simulation.new(town, seed), seen = List<(Text, Text)>()
  simulation.run_until(end, (_, event) => {
    if event is :admitted(_, wire, exit) {
      seen.push((town.wires[wire].name, town.wires[exit].name))
    }
  })

  seen
}

test "a car with the road to itself never slows down" {
  town = town_file.parse("junction A\nwire Loop from A to A length 1m\ncar red on Loop")
  var simulation = Simulation.new(town, 0)
  simulation.run_until(minute, (_, _) => {})
  before = simulation.world.odometer(CarId(0))
  simulation.run_until(2 * minute, (_, _) => {})
  expect simulation.world.odometer(CarId(0)) - before == 9 * metre
}

const merge = """
  junction A
  junction B
  wire Left from A to B length 500mm
  wire Right from A to B length 500mm
  wire Back from B to A length 5m
  car a on Left
  car b on Right
  car c on Left
  car d on Right
  """

test "cars go through a junction in the order that they came to it" {
  expect admissions(merge, 0, minute)[..4].map(pair => pair.0) == ["Left", "Right", "Left", "Right"]
}

test "cars roam over every wire, as the seed says" {
  seen = admissions(merge, 1, 10 * minute)
  expect seen.has(("Back", "Left")) and seen.has(("Back", "Right"))
  expect seen == admissions(merge, 1, 10 * minute)
  expect seen != admissions(merge, 2, 10 * minute)
}

fn trace(text: Str, end: Ticks) -> List<Text> {
  town = town_file.parse(text)
  var simulation = Simulation.new(town, 0), lines = List<Text>()
  simulation.run_until(end, (now, event) => lines.push("{now / second} {event.describe(town)}"))
  lines
}

test "a bus takes the shortest way to its next stop, and passes the others" {
  text = """
    stop Library wait 10s
    stop School
    junction A
    wire One from Library to School length 1m
    wire Two from School to A length 1m
    wire Long from A to Library length 2m
    wire Short from A to Library length 1m
    bus seven on Short stops Library
    """
  expect trace(text, 45 * second) == [
    "0 seven calls at Library",
    "11 seven goes through Library onto One",
    "18 seven goes through School onto Two",
    "27 seven goes through A onto Short",
    "38 seven calls at Library",
  ]
}
