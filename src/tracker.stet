// Where the controller believes the cars are. It knows where they started and where it sent them,
// and since they can't overtake, it can tell from their order which car each pulse came from.
//
// A pulse may be heard before its instant, and counts for nothing until then. Most pulses matter to
// nobody, so the tracker only calls for a place to be operated when a car comes near it, or when a
// pulse may let a waiting car go.
import ./agenda { Agenda, Dial, Instant }
import ./rings { Ring, Rings, Ticket }
import ./signals { Entry, Pulse, SensorNumber, Sensors, Signal }
import ./town { CarId, PlaceId, Town, Wire, WireId, following_gap }
import ./units { Length, never_again }

// One pulse can matter to three places. They're operated in this order, at the pulse's instant plus
// one of these.
const place_ahead = 0
const place_behind = 1
const place_before_that = 2
const all_places = 3

data Lane {
  from: PlaceId,
  to: PlaceId,
  is_long: Bool,
  leg: i32,  // from the coil before it to its own

  // The cars that have been admitted to the wire and not yet from it, and the next to trip each
  // sensor. That may be the last one that left.
  ring: Ring,
  next_to_trip: [Ticket; 4] = [0; 4],

  room_at: Instant = 0,            // when the last car has made room behind it
  coil_at: Instant = never_again,  // when the front car reaches the coil
}

data Crossing {
  // The last car that was admitted to the place, its wire if that's short, and when it's out.
  occupant: CarId = CarId(0),
  short_wire_left: WireId? = none,
  free_at: Instant = 0,

  // The cars that have taken a turn here and haven't been admitted, and the exclusive or of their
  // ids, which names the car if there's only one.
  waiting: u32 = 0,
  waiting_ids: u32 = 0,
  next_call: Instant = never_again,
}

pub data Track {
  wire: WireId,                 // the last one that the car was admitted to
  place: PlaceId,               // at the end of that wire
  turn: Instant = never_again,  // when it nears the coil there. Lower turns go first
}

data Call { at: Instant, place: PlaceId }

fn is_sooner(a: Call, b: Call) -> Bool { a.at < b.at }

// A car that's first on its wire, is at or near the coil, and hasn't been admitted.
pub data Request { car: CarId, turn: Instant, is_at_coil: Bool }

pub type Tracker {
  pub readonly town: read Town,
  dial: Dial,
  longest: Length,
  sensors: SideTable<WireId, Sensors>,
  lanes: SideTable<WireId, Lane>,
  rings: Rings,
  crossings: SideTable<PlaceId, Crossing>,
  now: Instant = 0,
  pub readonly tracks: SideTable<CarId, Track>,
  arrivals: Agenda,  // the turns that are still to come
  calls: Heap<Call> = Heap(),
  next_call: Instant = never_again,
}
  claim @lanes.items.size == @town.wires.size
  claim every at, lane in @lanes.items { lane.matches(@town, at) }
  claim every track in @tracks.items { @town.wires.get(Int(track.wire))?.to == track.place }
  claim every car in @town.cars { car.length <= @longest }
  claim @sensors.items.size == @town.wires.size
  claim every at, lane in @lanes.items {
    signals.are_well_laid(@sensors.items[at], @town.wires[at].length, @longest)
      and lane.is_long == (2 * @longest + following_gap < @town.wires[at].length - signals.approach)
  }

  claim every method except [admit, enter] { @town == old @town and @wires() == (old self).wires() }

  claim every method except [admit, enter] { @has_same_cars(old self) }

  // A place is only freed, and room only found on a wire, by a pulse that shows it.
  claim every method except [
    admit,
    enter,
    hear,
    hear_entry,
    hear_by_position,
    free,
    make_room_if_empty,
  ] {
    @free_times() == (old self).free_times() and @room_times() == (old self).room_times()
  }

spec fn Tracker.free_times(self) -> [Instant] { @crossings.items.map(crossing => crossing.free_at) }

spec fn Tracker.room_times(self) -> [Instant] { @lanes.items.map(lane => lane.room_at) }

pub spec fn Tracker.knows_free(self, place: PlaceId) -> Bool {
  @free_times().get(Int(place)) is some(time) and time <= @now
}

pub spec fn Tracker.knows_room(self, wire: WireId) -> Bool {
  @room_times().get(Int(wire)) is some(time) and time <= @now
}

// Whether a pulse shows that a car's tail is out of a place by an instant.
spec fn Tracker.shows_free(self, pulse: Pulse, place: Int, by: Instant) -> Bool {
  Int(pulse.wire) < @town.wires.size
    and Int(@town.wires[pulse.wire].from) == place
    and pulse.at <= by
    and every car in @town.cars { @sensors[pulse.wire][pulse.sensor] >= car.length }
}

// Whether a pulse shows that by an instant, any car would fit on a wire behind the last one there.
// Either that car is far enough along it, or it has left by the place that the pulse frees.
spec fn Tracker.shows_room(self, pulse: Pulse, is_from_last: Bool, wire: Int, by: Instant) -> Bool {
  require 0 <= wire < @town.wires.size

  if Int(pulse.wire) >= @town.wires.size or pulse.at > by { return false }
  place = Int(@town.wires[pulse.wire].from)
  has_left = @shows_free(pulse, place, by)
    and @crossings.items.get(place)?.short_wire_left is some(left)
    and Int(left) == wire
    and @lanes.items[wire].ring.is_empty()

  has_left
    or (Int(pulse.wire) == wire and is_from_last and every car in @town.cars {
      @sensors[pulse.wire][pulse.sensor] - @last_length(pulse.wire) >= car.length + following_gap
    })
}

spec fn Tracker.last_length(self, wire: WireId) -> Length {
  require Int(wire) < @town.wires.size

  @town.cars.get(Int(@rings.last_to_join(@lanes[wire].ring)))?.length else @longest
}

// Whether all that has changed since an earlier state is shown by one of two pulses.
spec fn Tracker.is_shown_by(
  self,
  earlier: Tracker,
  out: Pulse,
  room: Pulse,
  is_from_last: Bool,
) -> Bool {
  @free_times().size == earlier.free_times().size
    and @room_times().size == earlier.room_times().size
    and (every place, time in @free_times() {
      time == earlier.free_times()[place] or earlier.shows_free(out, place, time)
    })
    and every wire, time in @room_times() {
      time == earlier.room_times()[wire]
        or earlier.shows_room(out, is_from_last, wire, time)
        or earlier.shows_room(room, is_from_last, wire, time)
    }
}

// Whether only calls and turns have changed, apart from when places are free and wires have room.
spec fn Tracker.has_same_cars(self, earlier: Tracker) -> Bool {
  (@town, @longest, @sensors, @rings)
      == (earlier.town, earlier.longest, earlier.sensors, earlier.rings)
    and @lanes.items.map(lane => lane.ring) == earlier.lanes.items.map(lane => lane.ring)
    and @crossings.items.map(each => each.short_wire_left)
      == earlier.crossings.items.map(each => each.short_wire_left)
}

spec fn Lane.matches(self, town: Town, at: Int) -> Bool {
  town.wires.get(at) is some(wire)
    and (@from, @to) == (wire.from, wire.to)
    and Int(@from) < town.places.size
    and @leg == town.places[@from].size + wire.length
}

// The last wire that each car was admitted to.
pub spec fn Tracker.wires(self) -> [WireId] { @tracks.items.map(track => track.wire) }

pub fn Tracker.new(town: Town) -> Tracker {
  claim result.town == town and result.wires().size == town.cars.size
  claim every at, car in town.cars { result.wires()[at] == car.start_wire }

  dial = Dial.new(town.cars.size)
  longest = town.longest_car()
  var rings = Rings.new(), lanes = SideTable<WireId, Lane>.new()
  lanes.items.reserve(town.wires.size)
  for at, wire in town.wires {
    invariant lanes.items.size == at
      and every done, lane in lanes.items { lane.matches(town, done) }
    invariant every done, lane in lanes.items {
      lane.is_long == (2 * longest + following_gap < town.wires[done].length - signals.approach)
    }

    lanes.push(Lane {
      from: wire.from,
      to: wire.to,
      is_long: signals.is_long(wire.length, longest),
      leg: i32(town.places[wire.from].size + wire.length),
      ring: rings.add(),
    })
  }

  var tracker = Tracker {
    town,
    dial,
    longest,
    sensors: SideTable.filled_by(town.wires, wire => signals.sensors_on(town, wire, longest)),
    lanes,
    rings,
    crossings: SideTable.filled(town.places, Crossing {}),
    tracks: SideTable.filled_by(town.cars, car => Track {
      wire: car.start_wire,
      place: town.wires[car.start_wire].to,
    }),
    arrivals: Agenda.new(dial),
  }

  for id: CarId, car in town.cars { tracker.enter(id, car.start_wire) }

  tracker
}

inline fn Tracker.enter(edit self, car: CarId, wire: WireId) {
  claim @crossings == old @crossings
  claim @room_times() == (old self).room_times().with_item_at(Int(wire), never_again)
  claim @town == old @town and Int(wire) < @town.wires.size
  claim @wires() == (old self).wires().with_item_at(Int(car), wire)

  edit track = @tracks[car]
  edit lane = @lanes[wire]
  track.wire = wire
  track.place = lane.to
  track.turn = never_again
  lane.room_at = never_again
  @rings.push(edit lane.ring, car)
}

// The foremost car on the wire that hasn't reached a sensor, unless it has already been admitted
// from the wire. The sensor's next pulse will be that car's.
pub fn Tracker.next_to_trip(self, wire: WireId, sensor: SensorNumber) -> CarId? {
  @rings.get(@lanes[wire].ring, @lanes[wire].next_to_trip[sensor])
}

pub inline fn Tracker.hear(edit self, signal: Signal) {
  claim match signal {
    :pulse(pulse) => {
      lane = (old @lanes)[pulse.wire]
      @is_shown_by(old self, pulse, pulse, lane.next_to_trip[pulse.sensor] +% 1 == lane.ring.back)
    }
    :entry(entry) => @is_shown_by(old self, entry.out_pulse(), entry.room_pulse(), true)
  }

  match signal {
    :entry(entry) => @hear_entry(entry)
    :pulse(pulse) => {
      edit lane = @lanes[pulse.wire]
      ticket = lane.next_to_trip[pulse.sensor]
      lane.next_to_trip[pulse.sensor] = ticket +% 1
      if pulse.sensor == signals.approach_sensor and lane.is_long {
        @hear_approach(pulse.wire, ticket, pulse.at)
      } else {
        @hear_by_position(pulse, ticket)
      }
    }
  }
}

// Only the last car on a wire can still have its first sensor to trip.
inline fn Tracker.hear_entry(edit self, entry: Entry) {
  claim @is_shown_by(old self, entry.out_pulse(), entry.room_pulse(), true)

  edit lane = @lanes[entry.wire]
  if not lane.is_long { panic("only a long wire has an entry") }
  lane.next_to_trip[signals.out_sensor] = lane.ring.back
  lane.next_to_trip[signals.room_sensor] = lane.ring.back
  lane.room_at = entry.room_at + place_behind

  // A car that's waiting for the room is called for once the junction is free.
  @free(lane.from, lane.to, entry.out_at)
}

fn Tracker.hear_by_position(edit self, pulse: Pulse, ticket: Ticket) {
  claim @is_shown_by(old self, pulse, pulse, ticket +% 1 == (old @lanes)[pulse.wire].ring.back)

  Pulse { wire, sensor, at } = pulse
  Wire { from, to, length, .. } = @town.wires[wire]
  position = Int(@sensors[wire][sensor])

  // The cars that start on a wire trip this sensor too, but then the junction isn't taken.
  if sensor == signals.out_sensor and @crossings[from].free_at == never_again {
    @free(from, to, at)
  }

  if position == signals.approach_point(length, @longest) { @hear_approach(wire, ticket, at) }

  is_last = ticket +% 1 == @lanes[wire].ring.back
  if is_last and @lanes[wire].room_at == never_again and @leaves_room(wire, position) {
    @lanes[wire].room_at = at + place_behind
    @call_if_waiting(from, at + place_behind)
  }

  if position == length and ticket == @lanes[wire].ring.front {
    @lanes[wire].coil_at = at + place_ahead
    @call_if_waiting(to, at + place_ahead)
  }
}

// Whether a wire's last car leaves room behind it at a position. There has to be enough for the
// longest car, however short the next one is, to reach the sensor that frees the junction.
fn Tracker.leaves_room(self, wire: WireId, position: Length) -> Bool {
  position - @town.cars[@last_car(wire)].length >= @longest + following_gap
}

// The car in a place is out of it, and heading for `next`.
inline fn Tracker.free(edit self, place: PlaceId, next: PlaceId, at: Instant) {
  claim @free_times() == (old self).free_times().with_item_at(Int(place), at + place_behind)
  claim every wire, time in @room_times() {
    time == (old self).room_times()[wire]
      or (time >= at
        and @lanes.items[wire].ring.is_empty()
        and @crossings[place].short_wire_left is some(left)
        and Int(left) == wire)
  }

  edit crossing = @crossings[place]
  crossing.free_at = at + place_behind
  if crossing.short_wire_left is some(wire) { @make_room_if_empty(wire, next, at) }
  @call_if_waiting(place, at + place_behind)
}

// A wire may be so short that there's only room on it when its last car is through the junction.
fn Tracker.make_room_if_empty(edit self, wire: WireId, next: PlaceId, at: Instant) {
  edit lane = @lanes[wire]
  if lane.room_at != never_again or not lane.ring.is_empty() { return }
  room_at = at + (if lane.from == next { place_ahead } else { place_before_that })
  lane.room_at = room_at
  @call_if_waiting(lane.from, room_at)
}

inline fn Tracker.hear_approach(edit self, wire: WireId, ticket: Ticket, at: Instant) {
  car = @rings.get(@lanes[wire].ring, ticket) else panic("a car takes its turn before it leaves")
  @tracks[car].turn = at
  @arrivals.add(at)
}

inline fn Tracker.call_if_waiting(edit self, place: PlaceId, at: Instant) {
  if @crossings[place].waiting > 0 { @call(place, max(at, @crossings[place].free_at)) }
}

fn Tracker.call(edit self, place: PlaceId, at: Instant) {
  if at >= @crossings[place].next_call { return }
  @crossings[place].next_call = at
  @calls.push(Call { at, place }, is_sooner)
  @next_call = min(@next_call, at)
}

// Call this when a place has been operated and has admitted nobody.
pub fn Tracker.call_at_next_change(edit self, place: PlaceId) {
  crossing = @crossings[place]
  if crossing.waiting == 0 { return }
  if crossing.free_at > @now { return @call(place, crossing.free_at) }

  var next = never_again
  for exit in @town.places[place].exits {
    if @lanes[exit].room_at > @now { next = min(next, @lanes[exit].room_at) }
  }

  for entry in @town.places[place].entries {
    if @lanes[entry].coil_at > @now { next = min(next, @lanes[entry].coil_at) }
  }

  @call(place, next)
}

// An instant in the next tick in which a place has to be operated.
pub fn Tracker.next_due(self) -> Instant { min(@arrivals.first, @next_call) }

// Moves on to the next place that has to be operated.
pub inline fn Tracker.take_next(edit self) -> PlaceId {
  if @arrivals.first <= @next_call {
    car = @dial.car(@arrivals.first)
    Track { turn, place, .. } = @tracks[car]
    if turn <= @next_call {
      @arrivals.remove_first()
      @now = turn | all_places
      edit crossing = @crossings[place]
      crossing.waiting += 1
      crossing.waiting_ids ^= u32(Int(car))
      return place
    }
  }

  Call { at, place } = @calls.pop(is_sooner) else panic("something is due")
  @next_call = @calls.peek()?.at else never_again
  @now = at | all_places
  if @crossings[place].next_call == at { @crossings[place].next_call = never_again }
  place
}

// The car that's waiting at a place, if the place is free and it's the only one.
pub inline fn Tracker.lone_car(self, place: PlaceId) -> CarId? {
  crossing = @crossings[place]
  if crossing.waiting == 1 and crossing.free_at <= @now {
    CarId(crossing.waiting_ids)
  } else {
    none
  }
}

// Call this only when nothing is due until after the instant.
pub fn Tracker.move_on_to(edit self, now: Instant) { @now = now }

// The car has to be the first on its wire.
pub inline fn Tracker.admit(edit self, car: CarId, exit: WireId) {
  // The place is known to be free, and the exit to have room. Then neither is, until it's heard.
  proved require Int(car) < @tracks.items.size
    and @knows_free(@tracks[car].place)
    and @knows_room(exit)
  spec place_was = (old @tracks)[car].place
  spec wire_was = (old @tracks)[car].wire
  claim @free_times() == (old self).free_times().with_item_at(Int(place_was), never_again)
  claim @room_times() == (old self).room_times().with_item_at(Int(exit), never_again)
  claim @crossings[place_was].short_wire_left is none
    or @crossings[place_was].short_wire_left == wire_was
  claim @town == old @town and Int(exit) < @town.wires.size
  claim @wires() == (old self).wires().with_item_at(Int(car), exit)

  Track { wire, place, .. } = @tracks[car]
  edit lane = @lanes[wire]
  lane.ring.remove_first()
  lane.next_to_trip[signals.coil_sensor] = lane.ring.front
  lane.coil_at = never_again
  short_wire_left = if lane.is_long { none } else { wire }

  edit crossing = @crossings[place]
  crossing.occupant = car
  crossing.short_wire_left = short_wire_left
  crossing.free_at = never_again
  crossing.waiting -= 1
  crossing.waiting_ids ^= u32(Int(car))
  @enter(car, exit)
}

// A quicker `Town.leg`, from the copy that's kept with the rest of what an admission reads.
pub fn Tracker.leg(self, wire: WireId) -> Length {
  claim result == @town.exact_leg(wire)

  @lanes[wire].leg
}

pub fn Tracker.is_free(self, place: PlaceId) -> Bool {
  claim result == @knows_free(place)

  @crossings[place].free_at <= @now
}

// The car that has been admitted to a place and isn't yet known to be out of it.
pub fn Tracker.occupant(self, place: PlaceId) -> CarId? {
  if @is_free(place) { none } else { @crossings[place].occupant }
}

// The last car that was admitted to a wire, which may have left it since. There has to have been
// one.
pub fn Tracker.last_car(self, wire: WireId) -> CarId { @rings.newest(@lanes[wire].ring) }

// This only counts while the place at the wire's end is free.
pub inline fn Tracker.request(self, wire: WireId) -> Request? {
  car = try @rings.first(@lanes[wire].ring)
  turn = @tracks[car].turn
  if turn > @now { return none }
  Request { car, turn, is_at_coil: @lanes[wire].coil_at <= @now }
}

// Whether a car that's sent to this wire is sure to get right out of the junction, even if nothing
// on the wire ever moves again.
pub fn Tracker.has_room(self, wire: WireId) -> Bool {
  claim result == @knows_room(wire)

  @lanes[wire].room_at <= @now
}
