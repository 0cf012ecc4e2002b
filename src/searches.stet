// Finds the shortest ways through a town by its allowed turns.
import graph
import ./gauge { Outlook }
import ./switches { SwitchId, Switches }
import ./town { PlaceId, Town, WireId }
import ./units { Length, millimetre }

// The exit to take from a switch, and how far it is from the coil there to the goal's. At the
// goal the distance is 0, and the exit is the shortest way round to it again.
pub data Signpost { exit: WireId, distance: Length }

// What the searches need to know of a wire. They read it once for each goal, so it's kept small.
pub data Leg { millimetres: u32, is_from_charger: Bool, is_to_charger: Bool }

pub type Legs = SideTable<WireId, Leg>

pub fn measure_legs(town: Town) -> Legs {
  var legs = SideTable<WireId, Leg>.new()
  for id: WireId, wire in town.wires {
    legs.push(Leg {
      millimetres: u32(town.leg(id) / millimetre),
      is_from_charger: town.is_charger(wire.from),
      is_to_charger: town.is_charger(wire.to),
    })
  }

  legs
}

// A switch has no signpost if it has no way to the goal.
pub type Signposts = SideTable<SwitchId, Signpost?>

// A junction is never a goal, so its table is empty.
pub fn signposts_to(switches: Switches, legs: Legs, goal: PlaceId) -> Signposts {
  match switches.town.places[goal].kind {
    :junction => SideTable.new()
    :stop(_) => signposts_to_stop(switches, legs, goal)
    :charger(_) => signposts_to_charger(switches, legs, goal)
  }
}

// Added to a bus's cost of driving over a charger. It's about 2,000 km.
const charger_toll: u32 = 1 << 31

// A bus that passes a charger has to wait for any car that's charging there, so it passes as few as
// it can.
fn signposts_to_stop(switches: Switches, legs: Legs, stop: PlaceId) -> Signposts {
  search_back_from(switches, legs, stop, wire => {
    leg = legs[wire]
    if leg.is_to_charger { leg.millimetres + charger_toll } else { leg.millimetres }
  })
}

// A car that has been sent to one charger never goes through another, so it takes no wire out of
// one.
fn signposts_to_charger(switches: Switches, legs: Legs, charger: PlaceId) -> Signposts {
  search_back_from(switches, legs, charger, wire => {
    leaves_another = legs[wire].is_from_charger and switches.town.wires[wire].from != charger
    if leaves_another { none } else { legs[wire].millimetres }
  })
}

// A wire that has no cost is never taken.
fn search_back_from(
  switches: Switches,
  legs: Legs,
  goal: PlaceId,
  cost: fn(WireId) -> u32?,
) -> Signposts {
  var signposts = SideTable<SwitchId, Signpost?>.filled(switches.all, none)
  var distances = SideTable<SwitchId, Length>.filled(switches.all, 0)
  var search = graph.Search.new(switches.all.size)
  ends = switches.at(place => place == goal)

  // allow(slow-guard): it checks each of the goal's switches once.
  search.start(ends.map(end => graph.Step { to: Int(end), cost: 0 }))
  while search.next() is some((index, _)) {
    switch = SwitchId(index)
    if search.paths.last_step(index) is some((_, edge)) {
      exit = WireId(edge)
      distances[switch] = Int(legs[exit].millimetres) * millimetre + distances[switches.after[exit]]
      signposts[switch] = Signpost { exit, distance: distances[switch] }
    }

    for wire in switches.all[switch].entries {
      wire_cost = cost(wire) else continue
      for from in switches.before[wire] {
        _ = search.relax(graph.Step { to: Int(from), cost: wire_cost, edge: u32(Int(wire)) })
      }
    }
  }

  for end in ends {
    ways_round = switches.all[end].exits.filter_map(exit => {
      rest = try search.paths.cost(Int(switches.after[exit]))
      (rest + try cost(exit), exit)
    })

    if ways_round.min_by(way => way.0) is some((_, exit)) {
      signposts[end] = Signpost { exit, distance: 0 }
    }
  }

  signposts
}

// How far each switch is from charging. In a town with no charger, there's no trip to allow for.
pub fn find_outlooks(switches: Switches) -> SideTable<SwitchId, Outlook> {
  town = switches.town
  ends = switches.at(place => town.is_charger(place)).map(end => Int(end))
  if ends.is_empty() {
    return SideTable.filled(switches.all, Outlook { trip: 0, worst: 0 })
  }

  var backward = List<(Int, Int)>(), costs = List<u32>()
  for index, switch in switches.all {
    for exit in switch.exits {
      backward.push((Int(switches.after[exit]), index))
      costs.push(u32(town.leg(exit) / millimetre))
    }
  }

  network = graph.Network.from_edges(switches.all.size, backward) else panic("wires join switches")

  // allow(slow-guard): it checks each charger once.
  paths = network.shortest_paths(ends, costs)
  trips = List.filled_by(switches.all.size, index => {
    (paths.cost(index) else panic("the town is connected")) * millimetre
  })

  var result = SideTable<SwitchId, Outlook>.new()
  for index, switch in switches.all {
    by_exit = switch.exits.map(exit => town.leg(exit) + trips[Int(switches.after[exit])])
    result.push(Outlook { trip: trips[index], worst: by_exit.max() else panic("it has an exit") })
  }

  result
}
