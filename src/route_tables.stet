// How the routes are packed, and looked up again.
part of routes

// There's an entry for each switch and goal, so they're kept small. One for an exit has its
// position among the switch's exits, or else one of these two.
const no_way: u8 = 255
const far_exit: u8 = 254

// An entry for a trip is in millimetres. This stands for one that no car has the range for.
const out_of_range = u32.max_value()

data Tables {
  // These are by wire, which saves a lookup on nearly every admission.
  roaming_forks: SideTable<WireId, Fork>,

  // Each stop and charger has a row of exits, with an entry for each switch.
  row_starts: SideTable<PlaceId, Size> = SideTable.new(),
  exits: List<u8> = [],
  far_positions: Map<Int, Size> = Map(),

  // Each switch has a row of trips, with an entry for each charger.
  columns: Size,
  trips: List<u32>,
}

// `column` is for a goal that's a charger.
fn Tables.add_goal(edit self, switches: Switches, legs: Legs, goal: PlaceId, column: Size) {
  @row_starts.push(@exits.size)
  for from, entry in searches.signposts_to(switches, legs, goal).items {
    if switches.town.is_charger(goal) {
      trip = if switches.all[from].place == goal { 0 } else { entry?.distance }
      if trip is some(length) and length <= units.Measure.range.high {
        @trips[from * @columns + column] = u32(length / millimetre)
      }
    }

    exit = entry?.exit else {
      @exits.push(no_way)
      continue
    }

    position = switches.all[from].exits.partition_point(other => other < exit)
    if position >= far_exit { @far_positions[@exits.size] = position }
    @exits.push(u8(min(position, far_exit)))
  }
}

inline fn Tables.exit_toward(self, switches: Switches, goal: PlaceId, from: Size) -> WireId? {
  claim result == @exit_at(switches, goal, from)

  entry = @row_starts[goal] + from
  packed = @exits[entry]
  position = if packed < far_exit { Int(packed) } else { try @far_positions.get(entry) }
  switches.all[from].exits[position]
}

fn Tables.trip(self, from: Size, column: Size) -> Length? {
  claim result == @trip_at(from, column)

  trip = @trips[from * @columns + column]
  if trip == out_of_range { none } else { Int(trip) * millimetre }
}
