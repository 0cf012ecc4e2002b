// The choices of exit that a town's turns leave. Wires that can take every exit of a place share a
// switch, so a town that rules out no turn has no more switches than places.
import ./town { PlaceId, Town, WireId }

pub type SwitchId = index of Switches.all

// A car on any of the entries may take any of the exits. Both are in the order of their ids.
pub data Switch { place: PlaceId, entries: List<WireId> = [], exits: List<WireId> }

pub type Switches {
  pub readonly town: read Town,

  // Each place has one with all its exits, which may have no entries. Those come first, in order.
  pub readonly all: List<Switch>,
  pub readonly after: SideTable<WireId, SwitchId>,         // the one at each wire's end
  pub readonly before: SideTable<WireId, List<SwitchId>>,  // those that have it as an exit
}
  claim @after.items.size == @town.wires.size
  claim every wire, switch in @after.items {
    Int(switch) < @all.size and @all[switch].suits(@town, wire)
  }

// Whether a switch is at a wire's end, and has just the exits that are allowed from it.
pub spec fn Switch.suits(self, town: Town, wire: Int) -> Bool {
  0 <= wire < min(town.wires.size, 1 << 32)
    and @place == town.wires[wire].to
    and every exit: WireId { @exits.has(exit) == town.allows_turn(WireId(wire), exit) }
}

spec fn start_with_places(all: [Switch], town: Town, count: Int) -> Bool {
  count <= min(all.size, town.places.size) and every at in 0..count {
    Int(all[at].place) == at and all[at].exits == town.places[at].exits
  }
}

pub fn Switches.new(town: Town) -> Switches {
  claim result.town == town

  town.check_wiring()
  var all = List<Switch>(), after = SideTable<WireId, SwitchId>.new()
  for at, place in town.places { all.push(Switch { place: PlaceId(at), exits: place.exits }) }

  for at, wire in town.wires {
    invariant after.items.size == at and start_with_places(all, town, town.places.size)

    id = WireId(at)
    var switch = SwitchId(Int(wire.to))
    if not (wire.onto.is_empty() and town.settings.has_u_turns) {
      exits = town.exits_after(id)
      if exits != town.places[wire.to].exits {
        switch = SwitchId(all.size)
        all.push(Switch { place: wire.to, exits })
      }
    }

    all[Int(switch)].entries.push(id)
    after.push(switch)
  }

  var before = SideTable<WireId, List<SwitchId>>.filled(town.wires, [])
  for index, switch in all {
    for exit in switch.exits { before[exit].push(SwitchId(index)) }
  }

  Switches { town, all, after, before }
}

// The switches at some of the places.
pub fn Switches.at(self, is_wanted: fn(PlaceId) -> Bool) -> List<SwitchId> {
  var found = List<SwitchId>()
  for id: SwitchId, switch in @all {
    if is_wanted(switch.place) { found.push(id) }
  }

  found
}
