import ./town_file

// Each wire has sensors at 55, 130, 380 and 500mm.
const ring = """
  stop A
  stop B
  wire East from A to B length 500mm
  wire West from B to A length 500mm
  car red on East
  car blue on East
  """

const east = WireId(0)
const west = WireId(1)
const red = CarId(0)
const blue = CarId(1)

// Hears a pulse in each tick after the present one, and moves on to the last of them. Returns the
// cars that it takes them for.
fn Tracker.hear_all(edit self, wire: WireId, sensors: [SensorNumber]) -> List<CarId> {
  sensors.map(sensor => {
    car = @next_to_trip(wire, sensor) else panic("there's a car for each pulse")
    tick = @dial.tick(@now) + 1
    @hear(:pulse(Pulse { wire, sensor, at: @dial.instant(tick, car) }))
    while @dial.tick(@next_due()) == tick { _ = @take_next() }
    @move_on_to(@dial.last_instant(tick))
    car
  })
}

test "a pulse belongs to the foremost car that hadn't reached its sensor" {
  town = town_file.parse(ring)
  var tracker = Tracker.new(town)
  expect tracker.hear_all(east, [0, 1, 0]) == [red, red, blue]
  expect tracker.request(east) is none
  expect tracker.hear_all(east, [2, 1, 2, 3]) == [red, blue, blue, red]
  turn = tracker.dial.instant(4, red)
  expect tracker.request(east) == Request { car: red, turn, is_at_coil: true }
}

test "a junction and the room beyond it are taken until the sensors say otherwise" {
  town = town_file.parse(ring)
  var tracker = Tracker.new(town)
  _ = tracker.hear_all(east, [0, 1, 2, 3, 0, 1, 2])
  expect tracker.has_room(west)

  tracker.admit(red, west)
  expect tracker.occupant(PlaceId(1)) == red and not tracker.has_room(west)

  expect tracker.hear_all(west, [0]) == [red]
  expect tracker.occupant(PlaceId(1)) is none and not tracker.has_room(west)
  expect tracker.request(east)?.car == blue

  _ = tracker.hear_all(west, [1])
  expect tracker.has_room(west)
}

test "a pulse that's heard early counts from its instant, and calls for a waiting car" {
  town = town_file.parse(ring)
  var tracker = Tracker.new(town)
  _ = tracker.hear_all(east, [0, 1, 2, 3, 0, 1, 2])
  tracker.admit(red, west)
  tracker.hear(:pulse(Pulse { wire: west, sensor: 0, at: tracker.dial.instant(30, red) }))
  tracker.hear(:pulse(Pulse { wire: west, sensor: 1, at: tracker.dial.instant(40, red) }))
  expect not tracker.is_free(PlaceId(1)) and tracker.dial.tick(tracker.next_due()) == 30

  expect tracker.take_next() == PlaceId(1)
  expect tracker.is_free(PlaceId(1)) and not tracker.has_room(west)

  tracker.call_at_next_change(PlaceId(1))
  expect tracker.dial.tick(tracker.next_due()) == 40
  expect tracker.take_next() == PlaceId(1) and tracker.has_room(west)
}
