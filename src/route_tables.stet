// How the routes are packed, and looked up again.
part of routes

// There's an entry for each switch and goal, so they're kept small. One for an exit has its
// position among the switch's exits, or else one of these two.
const no_way: u8 = 255
const far_exit: u8 = 254

// An entry for a trip is in millimetres. This stands for one that no car has the range for.
const out_of_range = u32.max_value()

data Tables {
  // These are by wire, which saves a lookup on nearly every admission.
  roaming_forks: SideTable<WireId, Fork>,

  // Each stop and charger has a row of exits, with an entry for each switch.
  row_starts: SideTable<PlaceId, Size> = SideTable.new(),
  exits: List<u8> = [],
  far_positions: Map<Int, Size> = Map(),

  // Each switch has a row of trips, with an entry for each charger.
  columns: Size,
  trips: List<u32>,
}

fn Tables.new(
  switches: Switches,
  is_siding: SideTable<WireId, Bool>,
  chargers: [PlaceId],
) -> Tables {
  town = switches.town
  var tables = Tables {
    roaming_forks: find_roaming_forks(switches, is_siding),
    columns: chargers.size,
    trips: List.filled(switches.all.size * chargers.size, out_of_range),
  }

  tables.exits.reserve(switches.all.size * town.places.count(place => place.kind is not :junction))
  legs = searches.measure_legs(town)
  var column = 0
  for goal: PlaceId, _ in town.places {
    signposts = searches.signposts_to(switches, legs, goal)
    tables.add_exits(switches, signposts)
    if town.is_charger(goal) {
      tables.set_trips(switches, goal, column, signposts)
      column += 1
    }
  }

  tables
}

fn find_roaming_forks(
  switches: Switches,
  is_siding: SideTable<WireId, Bool>,
) -> SideTable<WireId, Fork> {
  forks = SideTable<SwitchId, Fork>.filled_by(switches.all, switch => {
    exits = switch.exits.filter(exit => sidings.suits_roaming(switch.exits, exit, is_siding))
    Fork { exits: [exits[0], exits[min(exits.size - 1, 1)]], count: u32(exits.size) }
  })

  SideTable.filled_by(switches.after.items, switch => forks[switch])
}

// Adds the next place's row.
fn Tables.add_exits(edit self, switches: Switches, signposts: Signposts) {
  @row_starts.push(@exits.size)
  for from, entry in signposts.items {
    exit = entry?.exit else {
      @exits.push(no_way)
      continue
    }

    position = switches.all[from].exits.partition_point(other => other < exit)
    if position >= far_exit { @far_positions[@exits.size] = position }
    @exits.push(u8(min(position, far_exit)))
  }
}

fn Tables.set_trips(
  edit self,
  switches: Switches,
  charger: PlaceId,
  column: Size,
  signposts: Signposts,
) {
  for from, entry in signposts.items {
    trip = if switches.all[from].place == charger { 0 } else { entry?.distance }
    if trip is some(length) and length <= units.Measure.range.high {
      @trips[from * @columns + column] = u32(length / millimetre)
    }
  }
}

inline fn Tables.exit_toward(self, switches: Switches, goal: PlaceId, from: Size) -> WireId? {
  claim result == @exit_at(switches, goal, from)

  entry = @row_starts[goal] + from
  packed = @exits[entry]
  position = if packed < far_exit { Int(packed) } else { try @far_positions.get(entry) }
  switches.all[from].exits[position]
}

fn Tables.trip(self, from: Size, column: Size) -> Length? {
  claim result == @trip_at(from, column)

  trip = @trips[from * @columns + column]
  if trip == out_of_range { none } else { Int(trip) * millimetre }
}
