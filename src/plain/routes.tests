// The routes from each wire's coil, worked out a turn at a time. Only the signposts are the real
// searches', as either of two equal ways would do, and src/routes.tests holds them to `best_ways`.
import ../gauge { Outlook }
import ../searches { Signpost }
import ../switches { Switches }
import ../town { PlaceId, Town, WireId }
import ../units { Length }

pub type Exits = SideTable<WireId, List<WireId>>

pub data Routes {
  exits: Exits,
  signposts: List<List<Signpost?>>,  // by goal, and then by wire
  outlooks: SideTable<WireId, Outlook>,
  is_siding: SideTable<WireId, Bool>,
}

pub fn Routes.new(town: Town) -> Routes {
  switches = Switches.new(town)
  wires = List.filled_by(town.wires.size, index => WireId(index))
  exits = find_exits(town)
  Routes {
    signposts: List.filled_by(town.places.size, goal => {
      if town.places[goal].kind is :junction { return List<Signpost?>() }
      by_switch = searches.signposts_to(switches, searches.measure_legs(town), PlaceId(goal))
      wires.map(wire => by_switch[switches.after[wire]])
    }),
    outlooks: find_outlooks(town, exits),
    is_siding: find_sidings(town, exits),
    exits,
  }
}

pub fn is_allowed(town: Town, wire: WireId, exit: WireId) -> Bool {
  (came, next) = (town.wires[wire], town.wires[exit])
  if next.from != came.to { return false }
  if not came.onto.is_empty() { return came.onto.has(exit) }

  is_cul_de_sac = town.wires.all(other => other.from != came.to or other.to == came.from)
  town.settings.has_u_turns or next.to != came.from or is_cul_de_sac
}

pub fn find_exits(town: Town) -> Exits {
  wires = List.filled_by(town.wires.size, index => WireId(index))
  SideTable.filled_by(wires, wire => wires.filter(exit => is_allowed(town, wire, exit)))
}

// The other chargers that a way passes, and then its length.
pub type Way = (Int, Length)

pub fn way_by(town: Town, exit: WireId, goal: PlaceId, rest: Way) -> Way {
  wire = town.wires[exit]
  passed = Int(town.is_charger(wire.to) and wire.to != goal)
  (passed + rest.0, town.places[wire.from].size + wire.length + rest.1)
}

// The best way to a goal from each wire's coil.
pub fn best_ways(town: Town, exits: Exits, goal: PlaceId) -> SideTable<WireId, Way> {
  far = (town.wires.size + 1, 0)
  var ways =
    SideTable<WireId, Way>.filled_by(town.wires, wire => if wire.to == goal { (0, 0) } else { far })
  loop {
    before = copy ways.items
    for wire: WireId, _ in town.wires {
      for exit in exits[wire] {
        way = way_by(town, exit, goal, ways[exit])
        if way < ways[wire] { ways[wire] = way }
      }
    }

    if ways.items == before { return ways }
  }
}

fn find_outlooks(town: Town, exits: Exits) -> SideTable<WireId, Outlook> {
  if town.chargers().is_empty() {
    return SideTable.filled(town.wires, Outlook { trip: 0, worst: 0 })
  }

  by_charger = town.chargers().map(charger => best_ways(town, exits, charger))
  trips = List.filled_by(town.wires.size, wire => {
    (by_charger.map(ways => ways.items[wire]).min() else panic("there's a charger")).1
  })

  var outlooks = SideTable<WireId, Outlook>.new()
  for wire: WireId, _ in town.wires {
    worst = exits[wire].map(exit => town.leg(exit) + trips[Int(exit)]).max()
    outlooks.push(Outlook { trip: trips[Int(wire)], worst: worst else panic("it has an exit") })
  }

  outlooks
}

// A car that can take more turns than there are wires without meeting a charger can go on for ever.
fn find_sidings(town: Town, exits: Exits) -> SideTable<WireId, Bool> {
  var can_avoid = town.wires.map(wire => not town.is_charger(wire.to))
  for _ in town.wires {
    for wire: WireId, _ in town.wires {
      if not exits[wire].any(exit => can_avoid[Int(exit)]) { can_avoid[Int(wire)] = false }
    }
  }

  SideTable.filled_by(can_avoid, can => not can and can_avoid.has(true))
}

pub fn Routes.signpost(self, from: WireId, goal: PlaceId) -> Signpost? {
  @signposts[Int(goal)][Int(from)]
}
