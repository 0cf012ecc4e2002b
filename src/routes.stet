// The shortest ways to the places that cars are sent to, worked out once before a run.
part proofs/routes

import graph
import ./gauge { Outlook }
import ./town { Place, PlaceId, Town, Wire, WireId }
import ./units { Length, millimetre }

// The exit to take from a place, and how far it is from that place's coil to the goal's. At the
// goal the distance is 0, and the exit is the shortest way round to it again.
pub data Signpost { exit: WireId, distance: Length }

// The exits that a car can choose from at a place, or the first two of them. If there's only one,
// it's there twice.
pub data Fork { exits: [WireId; 2], count: u32 }

// There's an entry for each place and goal, so they're kept small. One for an exit has its position
// among the place's exits, or else one of these two.
const no_way: u8 = 255
const far_exit: u8 = 254

// An entry for a trip is in millimetres. This stands for one that no car has the range for.
const out_of_range = u32.max_value()

data Tables {
  roaming_forks: SideTable<PlaceId, Fork>,

  // Each stop and charger has a row of exits, with an entry for each place.
  row_starts: SideTable<PlaceId, Size> = SideTable.new(),
  exits: List<u8> = [],
  far_positions: Map<Int, Size> = Map(),

  // Each place has a row of trips, with an entry for each charger.
  columns: Size,
  trips: List<u32>,
}

// The searches aren't proved. What they find is checked, once, for all that's claimed here.
pub type Routes {
  pub readonly town: read Town,
  pub readonly outlooks: SideTable<PlaceId, Outlook>,
  pub readonly is_siding: SideTable<WireId, Bool>,
  pub readonly chargers: List<PlaceId>,
  tables: Tables,
}
  claim @outlooks.items.size == @town.places.size
  claim every place in 0..@town.places.size { has_own_exits(@town, @tables, place) }
  claim @chargers.is_empty() or are_trips_right(@town, @tables, @chargers, @outlooks.items)

// The distance to one of the chargers, by its position among them, unless no car could get there.
pub spec fn Routes.trip_to(self, column: Int, from: PlaceId) -> Length? {
  @tables.trip_at(Int(from), column)
}

pub spec fn Routes.way_to(self, goal: PlaceId, from: PlaceId) -> WireId? {
  @tables.exit_at(@town, goal, Int(from))
}

// A car that takes the way that it's shown is a leg nearer its charger, and is there when the trip
// is done.
pub proof fn each_exit_shortens_the_trip(routes: Routes, column: Int, from: PlaceId, trip: Length) {
  require 0 <= column < routes.chargers.size, Int(from) < routes.town.places.size
  require routes.trip_to(column, from) == trip
  claim if from == routes.chargers[column] {
    trip == 0
  } else {
    routes.way_to(routes.chargers[column], from) is some(exit)
      and routes.town.leaves(exit, from)
      and routes.trip_to(column, routes.town.wires[exit].to) == trip - routes.town.exact_leg(exit)
  }
}

// An outlook allows for every exit, and there's a charger that's no further than it says.
pub proof fn outlooks_are_right(routes: Routes, from: PlaceId) {
  require not routes.chargers.is_empty(), Int(from) < routes.town.places.size
  claim any column in 0..routes.chargers.size {
    routes.trip_to(column, from) is some(trip) and trip <= routes.outlooks[from].trip
  }

  claim every exit: WireId {
    if routes.town.leaves(exit, from) {
      next = routes.outlooks[routes.town.wires[exit].to]
      routes.town.exact_leg(exit) + next.trip <= routes.outlooks[from].worst
    }
  }
}

// Added to the cost of driving over a charger. It's about 2,000 km.
const charger_toll: u32 = 1 << 31

fn leg_cost(town: Town, wire: WireId) -> u32 { u32(town.leg(wire) / millimetre) }

pub fn Routes.new(town: Town) -> Routes {
  claim result.town == town

  is_siding = find_sidings(town)
  roaming_forks = SideTable<PlaceId, Fork>.filled_by(town.places, place => {
    exits = place.exits.filter(exit => suits_roaming(place, exit, is_siding))
    Fork { exits: [exits[0], exits[min(exits.size - 1, 1)]], count: u32(exits.size) }
  })

  chargers = town.chargers()
  trips = List.filled(town.places.size * chargers.size, out_of_range)
  var tables = Tables { roaming_forks, columns: chargers.size, trips }
  tables.exits.reserve(town.places.size * town.places.count(place => place.kind is not :junction))
  for goal: PlaceId, _ in town.places {
    tables.add_goal(town, goal, chargers.partition_point(charger => charger < goal))
  }

  outlooks = find_outlooks(town)
  if outlooks.items.size != town.places.size { panic("each place has an outlook") }
  check_exits(town, tables)
  if not chargers.is_empty() { check_trips(town, tables, chargers, outlooks.items) }
  Routes { town, outlooks, is_siding, chargers, tables }
}

// `column` is for a goal that's a charger.
fn Tables.add_goal(edit self, town: Town, goal: PlaceId, column: Size) {
  @row_starts.push(@exits.size)
  for from, entry in signposts_to(town, goal).items {
    if town.is_charger(goal) {
      trip = if from == Int(goal) { 0 } else { entry?.distance }
      if trip is some(length) and length <= units.Measure.range.high {
        @trips[from * @columns + column] = u32(length / millimetre)
      }
    }

    exit = entry?.exit else {
      @exits.push(no_way)
      continue
    }

    position = town.places[from].exits.partition_point(other => other < exit)
    if position >= far_exit { @far_positions[@exits.size] = position }
    @exits.push(u8(min(position, far_exit)))
  }
}

fn check_exits(town: Town, tables: Tables) {
  claim every place in 0..town.places.size { has_own_exits(town, tables, place) }

  for at, place in town.places {
    fork = tables.roaming_forks.items[at]
    are_own = place.exits.all(exit => town.is_exit_of(exit, at))
      and town.is_exit_of(fork.exits[0], at)
      and town.is_exit_of(fork.exits[1], at)
    if not are_own { panic("a place's exits start there") }
  }
}

fn check_trips(town: Town, tables: Tables, chargers: [PlaceId], outlooks: [Outlook]) {
  proved require outlooks.size == town.places.size
  claim are_trips_right(town, tables, chargers, outlooks)

  for from in 0..town.places.size { check_row(town, tables, chargers, from, outlooks[from].trip) }

  for id: WireId, wire in town.wires {
    if town.leg(id) + outlooks[Int(wire.to)].trip > outlooks[Int(wire.from)].worst {
      panic("an outlook allows for every exit")
    }
  }
}

fn check_row(town: Town, tables: Tables, chargers: [PlaceId], from: Size, nearest: Length) {
  claim is_row_right(town, tables, chargers, from, nearest)

  var has_nearest = false
  for column, charger in chargers {
    trip = tables.trip(from, column) else continue
    if trip <= nearest { has_nearest = true }
    is_right = if from == Int(charger) {
      trip == 0
    } else {
      tables.exit_toward(town, charger, from) is some(exit)
        and tables.trip(Int(town.wires[exit].to), column) == trip - town.leg(exit)
    }

    if not is_right { panic("the way to a charger is as long as its trip") }
  }

  if not has_nearest { panic("a charger is as near as the outlook says") }
}

pub fn suits_roaming(place: Place, exit: WireId, is_siding: SideTable<WireId, Bool>) -> Bool {
  not is_siding[exit] or place.exits.all(other => is_siding[other])
}

// A car that roams has no goal.
pub inline fn Routes.fork(self, place: PlaceId, goal: PlaceId?) -> Fork {
  claim every exit in result.exits { @town.leaves(exit, place) }
  claim if goal is some(end) {
    result.count == 1 and every exit in result.exits { @way_to(end, place) == exit }
  }

  if Int(place) >= @town.places.size { panic("there's no such place") }
  end = goal else return @tables.roaming_forks[place]
  exit = @tables.exit_toward(@town, end, Int(place))
    else panic("a car only has a goal that it can reach")
  Fork { exits: [exit, exit], count: 1 }
}

// Any exit of a place.
pub fn Routes.exits(self, place: PlaceId) -> [WireId] {
  claim every exit in result { @town.leaves(exit, place) }

  @town.places[place].exits
}

pub fn Routes.trip(self, column: Size, from: PlaceId) -> Length? {
  claim result == @trip_to(column, from)

  @tables.trip(Int(from), column)
}

inline fn Tables.exit_toward(self, town: Town, goal: PlaceId, from: Size) -> WireId? {
  claim result == @exit_at(town, goal, from)

  entry = @row_starts[goal] + from
  packed = @exits[entry]
  position = if packed < far_exit { Int(packed) } else { try @far_positions.get(entry) }
  town.places[from].exits[position]
}

fn Tables.trip(self, from: Size, column: Size) -> Length? {
  claim result == @trip_at(from, column)

  trip = @trips[from * @columns + column]
  if trip == out_of_range { none } else { Int(trip) * millimetre }
}

// A car that passes a charger has to wait for any that's charging there. So a bus only does it if
// there's no other way, and a car that's going to charge never does. A junction is never a goal, so
// its table is empty.
pub fn signposts_to(town: Town, goal: PlaceId) -> SideTable<PlaceId, Signpost?> {
  if town.places[goal].kind is :junction { return SideTable.new() }
  search_back_from(town, goal, wire => {
    end = town.wires[wire].to
    if not town.is_charger(end) or end == goal {
      leg_cost(town, wire)
    } else if town.is_charger(goal) {
      none
    } else {
      leg_cost(town, wire) + charger_toll
    }
  })
}

// A wire that has no cost is never taken.
fn search_back_from(
  town: Town,
  goal: PlaceId,
  cost: fn(WireId) -> u32?,
) -> SideTable<PlaceId, Signpost?> {
  var signposts = SideTable<PlaceId, Signpost?>.filled(town.places, none)
  var distances = SideTable<PlaceId, Length>.filled(town.places, 0)
  var search = graph.Search.new(town.places.size)

  // allow(slow-guard): it checks a list of one.
  search.start([graph.Step { to: Int(goal), cost: 0 }])
  while search.next() is some((index, _)) {
    place = PlaceId(index)
    if search.paths.last_step(index) is some((_, edge)) {
      exit = WireId(edge)
      distances[place] = town.leg(exit) + distances[town.wires[exit].to]
      signposts[place] = Signpost { exit, distance: distances[place] }
    }

    for wire in town.places[place].entries {
      wire_cost = cost(wire) else continue
      from = Int(town.wires[wire].from)
      _ = search.relax(graph.Step { to: from, cost: wire_cost, edge: u32(Int(wire)) })
    }
  }

  ways_round = town.places[goal].exits.filter_map(exit => {
    rest = try search.paths.cost(Int(town.wires[exit].to))
    (rest + try cost(exit), exit)
  })

  if ways_round.min_by(way => way.0) is some((_, exit)) {
    signposts[goal] = Signpost { exit, distance: 0 }
  }

  signposts
}

// How far each place is from charging. In a town with no charger, there's no trip to allow for.
pub fn find_outlooks(town: Town) -> SideTable<PlaceId, Outlook> {
  chargers = town.chargers().map(place => Int(place))
  if chargers.is_empty() {
    return SideTable.filled(town.places, Outlook { trip: 0, worst: 0 })
  }

  backward = town.wires.map(wire => (Int(wire.to), Int(wire.from)))
  network = graph.Network.from_edges(town.places.size, backward) else panic("wires join places")
  costs = List.filled_by(town.wires.size, index => leg_cost(town, WireId(index)))

  // allow(slow-guard): it checks each charger once.
  paths = network.shortest_paths(chargers, costs)
  trips = List.filled_by(town.places.size, index => {
    (paths.cost(index) else panic("the town is connected")) * millimetre
  })

  var result = SideTable<PlaceId, Outlook>.new()
  for index, place in town.places {
    by_exit = place.exits.map(exit => town.leg(exit) + trips[Int(town.wires[exit].to)])
    result.push(Outlook { trip: trips[index], worst: by_exit.max() else panic("it has an exit") })
  }

  result
}

// A siding is a wire from which a car can't avoid coming to a charger. If that's true of every
// wire, the chargers are on the main road, and there are no sidings.
fn find_sidings(town: Town) -> SideTable<WireId, Bool> {
  var is_siding = SideTable<WireId, Bool>.filled(town.wires, false)
  var other_exits = SideTable<PlaceId, Int>.filled_by(town.places, place => place.exits.size)
  var ends = town.chargers()
  while ends.pop() is some(end) {
    for wire in town.places[end].entries {
      is_siding[wire] = true
      start = town.wires[wire].from
      other_exits[start] -= 1
      if other_exits[start] == 0 and not town.is_charger(start) { ends.push(start) }
    }
  }

  if is_siding.items.has(false) { is_siding } else { SideTable.filled(town.wires, false) }
}
