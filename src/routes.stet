// The shortest ways to the places that cars are sent to, worked out once before a run.
import graph
import ./gauge { Outlook }
import ./town { Place, PlaceId, Town, WireId }
import ./units { Length, millimetre }

// The exit to take from a place, and how far it is from that place's coil to the goal's. At the
// goal the distance is 0, and the exit is the shortest way round to it again.
pub data Signpost { exit: WireId, distance: Length }

// The exits that a car can choose from at a place, or the first two of them. If there's only one,
// it's there twice.
pub data Fork { exits: [WireId; 2], count: u32 }

// There's an entry for each place and goal, so they're kept small. One for an exit has its position
// among the place's exits, or else one of these two.
const no_way: u8 = 255
const far_exit: u8 = 254

// An entry for a trip is in millimetres. This stands for one that no car has the range for.
const out_of_range = u32.max_value()

pub type Routes {
  town: read Town,
  pub readonly outlooks: SideTable<PlaceId, Outlook>,
  pub readonly is_siding: SideTable<WireId, Bool>,
  roaming_forks: SideTable<PlaceId, Fork>,

  // Each stop and charger has a row of exits, with an entry for each place.
  row_starts: SideTable<PlaceId, Size> = SideTable.new(),
  exits: List<u8> = [],
  far_exits: Map<Size, WireId> = Map(),

  // Each place has a row of trips, with an entry for each charger.
  pub readonly chargers: List<PlaceId>,
  trips: List<u32>,
}

// Added to the cost of driving over a charger. It's about 2,000 km.
const charger_toll: u32 = 1 << 31

fn leg_cost(town: Town, wire: WireId) -> u32 { u32(town.leg(wire) / millimetre) }

pub fn Routes.new(town: Town) -> Routes {
  is_siding = find_sidings(town)
  roaming_forks = SideTable<PlaceId, Fork>.filled_by(town.places, place => {
    exits = place.exits.filter(exit => suits_roaming(place, exit, is_siding))
    Fork { exits: [exits[0], exits[min(exits.size - 1, 1)]], count: u32(exits.size) }
  })

  chargers = town.chargers()
  trips = List.filled(town.places.size * chargers.size, out_of_range)
  var routes = Routes {
    town,
    outlooks: find_outlooks(town),
    is_siding,
    roaming_forks,
    chargers,
    trips,
  }

  routes.exits.reserve(town.places.size * town.places.count(place => place.kind is not :junction))
  for goal: PlaceId, _ in town.places { routes.add_goal(goal, signposts_to(town, goal)) }
  routes
}

fn Routes.add_goal(edit self, goal: PlaceId, signposts: SideTable<PlaceId, Signpost?>) {
  @row_starts.push(@exits.size)
  column = @chargers.partition_point(charger => charger < goal)
  for from, entry in signposts.items {
    if @town.is_charger(goal) {
      trip = if from == Int(goal) { 0 } else { entry?.distance }
      if trip is some(length) and length <= units.Measure.range.high {
        @trips[from * @chargers.size + column] = u32(length / millimetre)
      }
    }

    exit = entry?.exit else {
      @exits.push(no_way)
      continue
    }

    position = @town.places[from].exits.partition_point(other => other < exit)
    if position >= far_exit { @far_exits[@exits.size] = exit }
    @exits.push(u8(min(position, far_exit)))
  }
}

pub fn suits_roaming(place: Place, exit: WireId, is_siding: SideTable<WireId, Bool>) -> Bool {
  not is_siding[exit] or place.exits.all(other => is_siding[other])
}

// A car that roams has no goal.
pub inline fn Routes.fork(self, place: PlaceId, goal: PlaceId?) -> Fork {
  end = goal else return @roaming_forks[place]
  exit = @exit_toward(end, place) else panic("a car only has a goal that it can reach")
  Fork { exits: [exit, exit], count: 1 }
}

inline fn Routes.exit_toward(self, goal: PlaceId, from: PlaceId) -> WireId? {
  entry = @row_starts[goal] + Int(from)
  position = @exits[entry]
  if position < far_exit { @town.places[from].exits[position] } else { @far_exits.get(entry) }
}

// Visits each charger that a car could have the range to reach from a place, with the trip to it.
pub inline fn Routes.for_each_trip(self, from: PlaceId, visit: fn(PlaceId, Length)) {
  for column, trip in @trips[Int(from) * @chargers.size..][..@chargers.size] {
    if trip != out_of_range { visit(@chargers[column], Int(trip) * millimetre) }
  }
}

// A car that passes a charger has to wait for any that's charging there. So a bus only does it if
// there's no other way, and a car that's going to charge never does. A junction is never a goal, so
// its table is empty.
pub fn signposts_to(town: Town, goal: PlaceId) -> SideTable<PlaceId, Signpost?> {
  if town.places[goal].kind is :junction { return SideTable.new() }
  search_back_from(town, goal, wire => {
    end = town.wires[wire].to
    if not town.is_charger(end) or end == goal {
      leg_cost(town, wire)
    } else if town.is_charger(goal) {
      none
    } else {
      leg_cost(town, wire) + charger_toll
    }
  })
}

// A wire that has no cost is never taken.
fn search_back_from(
  town: Town,
  goal: PlaceId,
  cost: fn(WireId) -> u32?,
) -> SideTable<PlaceId, Signpost?> {
  var signposts = SideTable<PlaceId, Signpost?>.filled(town.places, none)
  var distances = SideTable<PlaceId, Length>.filled(town.places, 0)
  var search = graph.Search.new(town.places.size)

  // allow(slow-guard): it checks a list of one.
  search.start([graph.Step { to: Int(goal), cost: 0 }])
  while search.next() is some((index, _)) {
    place = PlaceId(index)
    if search.paths.last_step(index) is some((_, edge)) {
      exit = WireId(edge)
      distances[place] = town.leg(exit) + distances[town.wires[exit].to]
      signposts[place] = Signpost { exit, distance: distances[place] }
    }

    for wire in town.places[place].entries {
      wire_cost = cost(wire) else continue
      from = Int(town.wires[wire].from)
      _ = search.relax(graph.Step { to: from, cost: wire_cost, edge: u32(Int(wire)) })
    }
  }

  ways_round = town.places[goal].exits.filter_map(exit => {
    rest = try search.paths.cost(Int(town.wires[exit].to))
    (rest + try cost(exit), exit)
  })

  if ways_round.min_by(way => way.0) is some((_, exit)) {
    signposts[goal] = Signpost { exit, distance: 0 }
  }

  signposts
}

// How far each place is from charging. In a town with no charger, there's no trip to allow for.
pub fn find_outlooks(town: Town) -> SideTable<PlaceId, Outlook> {
  chargers = town.chargers().map(place => Int(place))
  if chargers.is_empty() {
    return SideTable.filled(town.places, Outlook { trip: 0, worst: 0 })
  }

  backward = town.wires.map(wire => (Int(wire.to), Int(wire.from)))
  network = graph.Network.from_edges(town.places.size, backward) else panic("wires join places")
  costs = List.filled_by(town.wires.size, index => leg_cost(town, WireId(index)))

  // allow(slow-guard): it checks each charger once.
  paths = network.shortest_paths(chargers, costs)
  trips = List.filled_by(town.places.size, index => {
    (paths.cost(index) else panic("the town is connected")) * millimetre
  })

  var result = SideTable<PlaceId, Outlook>.new()
  for index, place in town.places {
    by_exit = place.exits.map(exit => town.leg(exit) + trips[Int(town.wires[exit].to)])
    result.push(Outlook { trip: trips[index], worst: by_exit.max() else panic("it has an exit") })
  }

  result
}

// A siding is a wire from which a car can't avoid coming to a charger. If that's true of every
// wire, the chargers are on the main road, and there are no sidings.
fn find_sidings(town: Town) -> SideTable<WireId, Bool> {
  var is_siding = SideTable<WireId, Bool>.filled(town.wires, false)
  var other_exits = SideTable<PlaceId, Int>.filled_by(town.places, place => place.exits.size)
  var ends = town.chargers()
  while ends.pop() is some(end) {
    for wire in town.places[end].entries {
      is_siding[wire] = true
      start = town.wires[wire].from
      other_exits[start] -= 1
      if other_exits[start] == 0 and not town.is_charger(start) { ends.push(start) }
    }
  }

  if is_siding.items.has(false) { is_siding } else { SideTable.filled(town.wires, false) }
}
