// The wires that lead only to chargers, which roaming cars keep out of.
import ./switches { SwitchId, Switches }
import ./town { WireId }

// A siding is a wire whose turns leave no way to avoid a charger. If that's true of every wire, the
// chargers are on the main road, and there are no sidings.
pub fn find(switches: Switches) -> SideTable<WireId, Bool> {
  town = switches.town
  var is_siding = SideTable<WireId, Bool>.filled(town.wires, false)
  var other_exits = SideTable<SwitchId, Int>.filled_by(switches.all, switch => switch.exits.size)
  var ends = switches.at(place => town.is_charger(place))
  while ends.pop() is some(end) {
    for wire in switches.all[end].entries {
      is_siding[wire] = true
      for start in switches.before[wire] {
        other_exits[start] -= 1
        if other_exits[start] == 0 and not town.is_charger(town.wires[wire].from) {
          ends.push(start)
        }
      }
    }
  }

  if is_siding.items.has(false) { is_siding } else { SideTable.filled(town.wires, false) }
}

pub fn suits_roaming(exits: [WireId], exit: WireId, is_siding: SideTable<WireId, Bool>) -> Bool {
  not is_siding[exit] or exits.all(other => is_siding[other])
}
