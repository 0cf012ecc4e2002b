// The routes from each wire's coil. The signposts are the real routes', before those pack them.
import ../gauge { Outlook }
import ../routes as real_routes { Signpost }
import ../town { PlaceId, Town, WireId }

pub data Routes {
  exits: SideTable<WireId, List<WireId>>,
  signposts: List<List<Signpost?>>,  // by goal, and then by wire
  outlooks: SideTable<WireId, Outlook>,
  is_siding: SideTable<WireId, Bool>,
}

pub fn Routes.new(town: Town) -> Routes {
  real = real_routes.Routes.new(town)
  wires = List.filled_by(town.wires.size, index => WireId(index))
  Routes {
    exits: SideTable.filled_by(wires, wire => wires.filter(exit => is_allowed(town, wire, exit))),
    signposts: List.filled_by(town.places.size, goal => {
      if town.places[goal].kind is :junction { return List<Signpost?>() }
      by_switch = real_routes.signposts_to(real.switches, PlaceId(goal))
      wires.map(wire => by_switch[real.switches.after[wire]])
    }),
    outlooks: SideTable.filled_by(wires, wire => real.outlook(wire)),
    is_siding: real.is_siding,
  }
}

pub fn is_allowed(town: Town, wire: WireId, exit: WireId) -> Bool {
  (came, next) = (town.wires[wire], town.wires[exit])
  if next.from != came.to { return false }
  if not came.onto.is_empty() { return came.onto.has(exit) }

  is_cul_de_sac = town.wires.all(other => other.from != came.to or other.to == came.from)
  town.settings.has_u_turns or next.to != came.from or is_cul_de_sac
}

pub fn Routes.signpost(self, from: WireId, goal: PlaceId) -> Signpost? {
  @signposts[Int(goal)][Int(from)]
}
