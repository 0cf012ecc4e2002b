// What's checked of the routes.
part of routes

spec fn Tables.trip_at(self, from: Int, column: Int) -> Length? {
  opaque
  trip = try @trips.get(from * @columns + column)
  if trip == out_of_range { none } else { trip * millimetre }
}

spec fn Tables.exit_at(self, town: Town, goal: PlaceId, from: Int) -> WireId? {
  opaque

  claim if result is some(exit) {
    0 <= from < town.places.size and town.places[from].exits.has(exit)
  }

  entry = (try @row_starts.items.get(Int(goal))) + from
  packed = try @exits.get(entry)
  position = if packed < far_exit { Int(packed) } else { try @far_positions.get(entry) }
  (try town.places.get(from)).exits.get(position)
}

spec fn has_own_exits(town: Town, tables: Tables, place: Int) -> Bool {
  require 0 <= place < town.places.size

  (every exit in town.places[place].exits { town.starts_at(exit, place) })
    and tables.roaming_forks.items.get(place) is some(fork)
    and every exit in fork.exits { town.starts_at(exit, place) }
}

spec fn is_step_right(
  town: Town,
  tables: Tables,
  charger: PlaceId,
  column: Int,
  from: Int,
) -> Bool {
  trip = tables.trip_at(from, column) else return true
  if from == Int(charger) { return trip == 0 }
  tables.exit_at(town, charger, from) is some(exit)
    and Int(exit) < town.wires.size
    and tables.trip_at(Int(town.wires[exit].to), column) == trip - town.exact_leg(exit)
}

spec fn is_row_right(
  town: Town,
  tables: Tables,
  chargers: [PlaceId],
  from: Int,
  nearest: Length,
) -> Bool {
  (every column, charger in chargers { is_step_right(town, tables, charger, column, from) })
    and any column in 0..chargers.size {
      tables.trip_at(from, column) is some(trip) and trip <= nearest
    }
}

spec fn is_allowed_for(town: Town, outlooks: [Outlook], wire: Int) -> Bool {
  require 0 <= wire < town.wires.size

  Wire { from, to, length, .. } = town.wires[wire]
  Int(from) < outlooks.size == town.places.size
    and Int(to) < outlooks.size
    and town.places[from].size + length + outlooks[Int(to)].trip <= outlooks[Int(from)].worst
}

spec fn are_trips_right(
  town: Town,
  tables: Tables,
  chargers: [PlaceId],
  outlooks: [Outlook],
) -> Bool {
  opaque
  (every from, outlook in outlooks { is_row_right(town, tables, chargers, from, outlook.trip) })
    and every wire in 0..town.wires.size { is_allowed_for(town, outlooks, wire) }
}
