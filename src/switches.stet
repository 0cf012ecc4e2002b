// The choices of exit that a town's turns leave. Wires that can take every exit of a place share a
// switch, so a town that rules out no turn has no more switches than places.
import ./town { PlaceId, Town, WireId }

pub type SwitchId = index of Switches.all

// A car on any of the entries may take any of the exits. Both are in the order of their ids.
pub data Switch { place: PlaceId, entries: List<WireId> = [], exits: List<WireId> }

pub type Switches {
  // Each place has one with all its exits, which may have no entries. Those come first, in order.
  pub readonly all: List<Switch>,
  pub readonly after: SideTable<WireId, SwitchId>,  // the one at each wire's end
}

pub fn Switches.new(town: Town) -> Switches {
  var all = List<Switch>(), after = SideTable<WireId, SwitchId>.new()
  for id: PlaceId, place in town.places { all.push(Switch { place: id, exits: place.exits }) }

  for id: WireId, wire in town.wires {
    var switch = SwitchId(Int(wire.to))
    if not (wire.onto.is_empty() and town.settings.has_u_turns) {
      exits = town.exits_after(id)
      if exits != town.places[wire.to].exits {
        switch = SwitchId(all.size)
        all.push(Switch { place: wire.to, exits })
      }
    }

    all[Int(switch)].entries.push(id)
    after.push(switch)
  }

  Switches { all, after }
}
