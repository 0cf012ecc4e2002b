import ./town_file

// Each wire has sensors at 55, 130, 380 and 500mm.
const ring = """
  junction A
  junction B
  wire East from A to B length 500mm
  wire West from B to A length 500mm
  car red on East
  car blue on East
  """

const east = WireId(0)
const west = WireId(1)
const red = CarId(0)
const blue = CarId(1)

fn Tracker.hear_all(edit self, wire: WireId, sensors: [Size]) -> List<CarId> {
  sensors.map(sensor => @hear(Pulse { wire, sensor }).car)
}

test "a pulse belongs to the foremost car that hadn't reached its sensor" {
  town = town_file.parse(ring)
  var tracker = Tracker.new(town)
  expect tracker.hear_all(east, [0, 1, 0]) == [red, red, blue]
  expect tracker.request(east) is none
  expect tracker.hear_all(east, [2, 1, 2, 3]) == [red, blue, blue, red]
  expect tracker.request(east) == Request { car: red, wire: east, turn: 0, is_at_coil: true }
}

test "a junction and the room beyond it are taken until the sensors say otherwise" {
  town = town_file.parse(ring)
  var tracker = Tracker.new(town)
  _ = tracker.hear_all(east, [0, 1, 2, 3, 0, 1, 2])
  expect tracker.has_room(west)

  tracker.admit(red, Admission { wire: east, exit: west })
  expect tracker.occupant(PlaceId(1)) == red and not tracker.has_room(west)
  expect tracker.request(east) is none

  expect tracker.hear(Pulse { wire: west, sensor: 0 }) == Sighting { car: red, left: east }
  expect tracker.occupant(PlaceId(1)) is none and not tracker.has_room(west)
  expect tracker.request(east)?.car == blue

  _ = tracker.hear_all(west, [1])
  expect tracker.has_room(west)
}
