// The shortest ways to the places that cars are sent to, worked out once before a run.
import graph
import ./town { PlaceId, Town, WireId }
import ./units { Length, millimetre }

// The exit to take from a place, and how far it is from that place's coil to the goal's. At the
// goal the distance is 0, and the exit is the shortest way round to it again.
pub data Signpost { exit: WireId, distance: Length }

pub type Routes {
  // By goal, and then by place. A junction is never a goal, so its table is empty.
  signposts: SideTable<PlaceId, SideTable<PlaceId, Signpost?>>,
}

pub fn Routes.new(town: Town) -> Routes {
  var signposts = SideTable<PlaceId, SideTable<PlaceId, Signpost?>>.new()
  for goal: PlaceId, place in town.places {
    signposts.push(match place.kind {
      :junction => SideTable.new()
      :stop(_) => signposts_to(town, goal, wire => u32(town.leg(wire) / millimetre))
    })
  }

  Routes { signposts }
}

pub fn Routes.signpost(self, from: PlaceId, goal: PlaceId) -> Signpost? { @signposts[goal][from] }

// Searches backward from the goal. A wire that has no cost is never taken.
fn signposts_to(
  town: Town,
  goal: PlaceId,
  cost: fn(WireId) -> u32?,
) -> SideTable<PlaceId, Signpost?> {
  var signposts = SideTable<PlaceId, Signpost?>.filled(town.places, none)
  var distances = SideTable<PlaceId, Length>.filled(town.places, 0)
  var search = graph.Search.new(town.places.size)
  search.start([graph.Step { to: Int(goal), cost: 0 }])
  while search.next() is some((index, _)) {
    place = PlaceId(index)
    if search.paths.last_step(index) is some((_, edge)) {
      exit = WireId(edge)
      distances[place] = town.leg(exit) + distances[town.wires[exit].to]
      signposts[place] = Signpost { exit, distance: distances[place] }
    }

    for wire in town.places[place].entries {
      wire_cost = cost(wire) else continue
      from = Int(town.wires[wire].from)
      _ = search.relax(graph.Step { to: from, cost: wire_cost, edge: u32(Int(wire)) })
    }
  }

  ways_round = town.places[goal].exits.filter_map(exit => {
    rest = try search.paths.cost(Int(town.wires[exit].to))
    (rest + try cost(exit), exit)
  })

  if ways_round.min_by(way => way.0) is some((_, exit)) {
    signposts[goal] = Signpost { exit, distance: 0 }
  }

  signposts
}
