// What's checked of the routes. These repeat the lookups and the checks on purpose, so that a slip
// in one of those fails a proof.
part of routes

spec fn Tables.trip_at(self, from: Int, column: Int) -> Length? {
  opaque
  trip = try @trips.get(from * @columns + column)
  if trip == out_of_range { none } else { trip * millimetre }
}

spec fn Tables.exit_at(self, switches: Switches, goal: PlaceId, from: Int) -> WireId? {
  opaque

  claim if result is some(exit) {
    0 <= from < switches.all.size and switches.all[from].exits.has(exit)
  }

  entry = (try @row_starts.items.get(Int(goal))) + from
  packed = try @exits.get(entry)
  position = if packed < far_exit { Int(packed) } else { try @far_positions.get(entry) }
  (try switches.all.get(from)).exits.get(position)
}

spec fn has_own_fork(switches: Switches, tables: Tables, wire: Int) -> Bool {
  require 0 <= wire < switches.after.items.size

  tables.roaming_forks.items.get(wire) is some(fork)
    and every exit in fork.exits { switches.town.allows_turn(WireId(wire), exit) }
}

spec fn is_step_right(
  switches: Switches,
  tables: Tables,
  charger: PlaceId,
  column: Int,
  from: Int,
) -> Bool {
  trip = tables.trip_at(from, column) else return true
  place = switches.all.get(from)?.place else return false
  if place == charger { return trip == 0 }
  not switches.town.has_charger_at(place)
    and tables.exit_at(switches, charger, from) is some(exit)
    and switches.after.items.get(Int(exit)) is some(next)
    and tables.trip_at(Int(next), column) == trip - switches.town.exact_leg(exit)
}

spec fn is_row_right(
  switches: Switches,
  tables: Tables,
  chargers: [PlaceId],
  from: Int,
  nearest: Length,
) -> Bool {
  (every column, charger in chargers { is_step_right(switches, tables, charger, column, from) })
    and any column in 0..chargers.size {
      tables.trip_at(from, column) is some(trip) and trip <= nearest
    }
}

spec fn is_allowed_for(
  switches: Switches,
  outlooks: [Outlook],
  exit: WireId,
  worst: Length,
) -> Bool {
  switches.after.items.get(Int(exit)) is some(next)
    and Int(next) < outlooks.size
    and switches.town.exact_leg(exit) + outlooks[Int(next)].trip <= worst
}

spec fn are_trips_right(
  switches: Switches,
  tables: Tables,
  chargers: [PlaceId],
  outlooks: [Outlook],
) -> Bool {
  opaque
  outlooks.size == switches.all.size
    and (every from, outlook in outlooks {
      is_row_right(switches, tables, chargers, from, outlook.trip)
    })
    and every from, switch in switches.all {
      every exit in switch.exits {
        is_allowed_for(switches, outlooks, exit, outlooks[from].worst)
      }
    }
}
