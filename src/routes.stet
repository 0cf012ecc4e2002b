// The shortest ways to the places that cars are sent to, worked out once before a run.
import graph
import ./gauge { Outlook }
import ./town { Place, PlaceId, Town, WireId }
import ./units { Length, millimetre }

// The exit to take from a place, and how far it is from that place's coil to the goal's. At the
// goal the distance is 0, and the exit is the shortest way round to it again.
pub data Signpost { exit: WireId, distance: Length }

// The exits that a car can choose from at a place, or the first two of them. If there's only one,
// it's there twice.
pub data Fork { exits: [WireId; 2], count: u32 }

pub type Routes {
  // By goal, and then by place. A junction is never a goal, so its table is empty.
  signposts: SideTable<PlaceId, SideTable<PlaceId, Signpost?>>,
  pub readonly outlooks: SideTable<PlaceId, Outlook>,
  pub readonly is_siding: SideTable<WireId, Bool>,
  roaming_forks: SideTable<PlaceId, Fork>,
}

// Added to the cost of driving over a charger. It's about 2,000 km.
const charger_toll: u32 = 1 << 31

fn leg_cost(town: Town, wire: WireId) -> u32 { u32(town.leg(wire) / millimetre) }

// A car that passes a charger has to wait for any that's charging there. So a bus only does it if
// there's no other way, and a car that's going to charge never does.
pub fn Routes.new(town: Town) -> Routes {
  var signposts = SideTable<PlaceId, SideTable<PlaceId, Signpost?>>.new()
  for goal: PlaceId, place in town.places {
    signposts.push(match place.kind {
      :junction => SideTable.new()
      :stop(_) => signposts_to(town, goal, wire => {
        leg_cost(town, wire) + (if town.is_charger(town.wires[wire].to) { charger_toll } else { 0 })
      })
      :charger(_) => signposts_to(town, goal, wire => {
        end = town.wires[wire].to
        if end != goal and town.is_charger(end) { none } else { leg_cost(town, wire) }
      })
    })
  }

  is_siding = find_sidings(town)
  roaming_forks = SideTable<PlaceId, Fork>.filled_by(town.places, place => {
    exits = place.exits.filter(exit => suits_roaming(place, exit, is_siding))
    Fork { exits: [exits[0], exits[min(exits.size - 1, 1)]], count: u32(exits.size) }
  })

  Routes { signposts, outlooks: find_outlooks(town), is_siding, roaming_forks }
}

pub fn suits_roaming(place: Place, exit: WireId, is_siding: SideTable<WireId, Bool>) -> Bool {
  not is_siding[exit] or place.exits.all(other => is_siding[other])
}

// A car that roams has no goal.
pub inline fn Routes.fork(self, place: PlaceId, goal: PlaceId?) -> Fork {
  end = goal else return @roaming_forks[place]
  exit = (@signpost(place, end) else panic("a car only has a goal that it can reach")).exit
  Fork { exits: [exit, exit], count: 1 }
}

pub fn Routes.signpost(self, from: PlaceId, goal: PlaceId) -> Signpost? { @signposts[goal][from] }

// Searches backward from the goal. A wire that has no cost is never taken.
fn signposts_to(
  town: Town,
  goal: PlaceId,
  cost: fn(WireId) -> u32?,
) -> SideTable<PlaceId, Signpost?> {
  var signposts = SideTable<PlaceId, Signpost?>.filled(town.places, none)
  var distances = SideTable<PlaceId, Length>.filled(town.places, 0)
  var search = graph.Search.new(town.places.size)

  // allow(slow-guard): it checks a list of one.
  search.start([graph.Step { to: Int(goal), cost: 0 }])
  while search.next() is some((index, _)) {
    place = PlaceId(index)
    if search.paths.last_step(index) is some((_, edge)) {
      exit = WireId(edge)
      distances[place] = town.leg(exit) + distances[town.wires[exit].to]
      signposts[place] = Signpost { exit, distance: distances[place] }
    }

    for wire in town.places[place].entries {
      wire_cost = cost(wire) else continue
      from = Int(town.wires[wire].from)
      _ = search.relax(graph.Step { to: from, cost: wire_cost, edge: u32(Int(wire)) })
    }
  }

  ways_round = town.places[goal].exits.filter_map(exit => {
    rest = try search.paths.cost(Int(town.wires[exit].to))
    (rest + try cost(exit), exit)
  })

  if ways_round.min_by(way => way.0) is some((_, exit)) {
    signposts[goal] = Signpost { exit, distance: 0 }
  }

  signposts
}

// How far each place is from charging. In a town with no charger, there's no trip to allow for.
pub fn find_outlooks(town: Town) -> SideTable<PlaceId, Outlook> {
  chargers = town.chargers().map(place => Int(place))
  if chargers.is_empty() {
    return SideTable.filled(town.places, Outlook { trip: 0, worst: 0 })
  }

  backward = town.wires.map(wire => (Int(wire.to), Int(wire.from)))
  network = graph.Network.from_edges(town.places.size, backward) else panic("wires join places")
  costs = List.filled_by(town.wires.size, index => leg_cost(town, WireId(index)))

  // allow(slow-guard): it checks each charger once.
  paths = network.shortest_paths(chargers, costs)
  trips = List.filled_by(town.places.size, index => {
    (paths.cost(index) else panic("the town is connected")) * millimetre
  })

  var result = SideTable<PlaceId, Outlook>.new()
  for index, place in town.places {
    by_exit = place.exits.map(exit => town.leg(exit) + trips[Int(town.wires[exit].to)])
    result.push(Outlook { trip: trips[index], worst: by_exit.max() else panic("it has an exit") })
  }

  result
}

// A siding is a wire from which a car can't avoid coming to a charger. If that's true of every
// wire, the chargers are on the main road, and there are no sidings.
fn find_sidings(town: Town) -> SideTable<WireId, Bool> {
  var is_siding = SideTable<WireId, Bool>.filled(town.wires, false)
  var other_exits = SideTable<PlaceId, Int>.filled_by(town.places, place => place.exits.size)
  var ends = town.chargers()
  while ends.pop() is some(end) {
    for wire in town.places[end].entries {
      is_siding[wire] = true
      start = town.wires[wire].from
      other_exits[start] -= 1
      if other_exits[start] == 0 and not town.is_charger(start) { ends.push(start) }
    }
  }

  if is_siding.items.has(false) { is_siding } else { SideTable.filled(town.wires, false) }
}
