import sim
import tasks
import ./plain/routes as plain
import ./searches { Signpost }
import ./town_file
import ./towns

fn Routes.signpost(self, from: WireId, goal: PlaceId) -> Signpost? {
  searches.signposts_to(@switches, searches.measure_legs(@town), goal)[@switches.after[from]]
}

test "signposts point along the shortest way, counting the junctions" {
  town = town_file.parse("""
    stop Library
    junction A
    junction Wide size 1m
    wire Long from Library to A length 2m
    wire Short from Library to A length 1m
    wire In from A to Wide length 10cm
    wire Out from Wide to Library length 10cm
    wire Round from A to Library length 1m
    car red on Long
    """)
  routes = Routes.new(town)
  library = PlaceId(0)
  expect routes.signpost(WireId(0), library) == Signpost { exit: WireId(4), distance: 1_080_000 }
  expect routes.signpost(WireId(4), library) == Signpost { exit: WireId(1), distance: 0 }
}

test "following the signposts reaches the goal, in the distance that they say" (seed: u32) {
  town = towns.generate(seed)
  routes = Routes.new(town)
  for goal: PlaceId, place in town.places {
    if place.kind is :junction { continue }
    for start: WireId, _ in town.wires {
      if place.kind is :charger(_) and routes.signpost(start, goal) is none { continue }
      var at = start, driven = 0
      while town.wires[at].to != goal {
        exit = (try routes.signpost(at, goal)).exit
        wire = town.wires[exit]
        expect plain.is_allowed(town, at, exit)
        if place.kind is :charger(_) { expect wire.to == goal or not town.is_charger(wire.to) }
        driven += town.places[wire.from].size + wire.length
        at = exit
      }

      expect routes.signpost(start, goal)?.distance == driven
    }
  }
}

test "from every wire, signposts lead to the nearest charger" (seed: u32) {
  town = towns.generate(seed)
  routes = Routes.new(town)
  for start: WireId, first in town.wires {
    trips = town.chargers().filter_map(charger => {
      if charger == first.to { 0 } else { routes.signpost(start, charger)?.distance }
    })

    expect routes.outlook(start).trip == (trips.min() else 0)
    expect trips.is_empty() == town.chargers().is_empty()
  }
}

test "each signpost shows the best way by allowed turns, even round to the same goal" (seed: u32) {
  town = if each(false, true) { towns.generate_roomy(seed) } else { towns.generate(seed) }
  (routes, exits) = (Routes.new(town), plain.find_exits(town))
  for goal: PlaceId, place in town.places {
    if place.kind is :junction { continue }
    ways = plain.best_ways(town, exits, goal)
    for start: WireId, _ in town.wires {
      best = try exits[start].map(exit => plain.way_by(town, exit, goal, ways[exit])).min()
      ahead = town.wires[start].to
      if town.is_charger(goal) and (best.0 > 0 or (town.is_charger(ahead) and ahead != goal)) {
        expect routes.signpost(start, goal) is none
        continue
      }

      Signpost { exit, distance } = try routes.signpost(start, goal)
      expect exits[start].has(exit) and plain.way_by(town, exit, goal, ways[exit]) == best
      expect distance == ways[start].1
    }
  }
}

test "the exits, outlooks and sidings are the plain version's" (seed: u32) {
  town = if each(false, true) { towns.generate_roomy(seed) } else { towns.generate(seed) }
  (routes, expected) = (Routes.new(town), plain.Routes.new(town))
  expect routes.is_siding.items == expected.is_siding.items
  for wire: WireId, _ in town.wires {
    expect routes.exits(wire) == expected.exits[wire]
    expect routes.outlook(wire) == expected.outlooks[wire]
  }
}

test "a depot's wires are sidings, and a bus goes the long way round it" {
  town = town_file.parse("""
    stop Library
    junction A
    junction Gate
    charger One
    charger Two
    wire Main from Library to A length 1m
    wire Round from A to Library length 9m
    wire Drive from A to Gate length 1m
    wire Bay1 from Gate to One length 1m
    wire Bay2 from Gate to Two length 1m
    wire Out1 from One to Library length 1m
    wire Out2 from Two to Library length 1m
    car red on Main
    """)
  routes = Routes.new(town)
  expect routes.is_siding.items == [false, false, true, true, true, false, false]
  expect routes.signpost(WireId(0), PlaceId(0))?.exit == WireId(1)
  expect routes.outlook(WireId(0)) == Outlook { trip: 2_160_000, worst: 12_260_000 }
}

test "a charger on the only road makes no siding" {
  town = town_file.parse("charger C\nwire Loop from C to C length 1m\ncar red on Loop")
  expect Routes.new(town).is_siding.items == [false]
}

fn Routes.trips_from(self, from: WireId) -> List<(PlaceId, Length)> {
  var trips = List<(PlaceId, Length)>()
  for column, charger in @chargers {
    if @trip(column, from) is some(trip) { trips.push((charger, trip)) }
  }

  trips
}

fn Routes.exit_toward(self, goal: PlaceId, from: WireId) -> WireId? {
  @tables.exit_toward(@switches, goal, Int(@switches.after[from]))
}

test "the packed routes say what the signposts do" (seed: u32) {
  town = towns.generate(seed)
  routes = Routes.new(town)
  for start: WireId, first in town.wires {
    for goal: PlaceId, place in town.places {
      if place.kind is :junction { continue }
      expect routes.exit_toward(goal, start) == routes.signpost(start, goal)?.exit
    }

    expect routes.trips_from(start) == town.chargers().filter_map(charger => {
      (
        charger,
        if charger == first.to { 0 } else { (try routes.signpost(start, charger)).distance },
      )
    })
  }
}

test "the way to a goal can be any of a junction's hundreds of exits" {
  shortest = each(0, 253, 254, 255, 256, 299)
  var text = "junction A\nstop S\ncar red on Back\n"
  for wire in 0..300 {
    text.add("wire w{wire} from A to S length {if wire == shortest { 1 } else { 2 }}m\n")
  }

  town = town_file.parse(text + "wire Back from S to A length 1m")
  expect Routes.new(town).exit_toward(PlaceId(1), WireId(300)) == WireId(shortest)
}

// Checks the routes of a ring with one charger, after adding to one of the figures.
fn check_damaged(extra_trip: u32, extra_worst: Length) {
  town = town_file.parse("""
    junction A
    charger C
    wire In from A to C length 1m
    wire Out from C to A length 1m
    car red on In
    """)
  Routes { switches, tables, chargers, outlooks, .. } = Routes.new(town)
  var damaged = copy tables, changed = copy outlooks.items
  damaged.trips[0] += extra_trip
  changed[1] = Outlook { ..changed[1], worst: changed[1].worst + extra_worst }
  check_trips(switches, damaged, chargers, changed)
}

test "a wrong distance stops the run before it starts" {
  sim.allow_panics(2)
  expect tasks.isolated(() => check_damaged(0, 0)) succeeds
  expect tasks.isolated(() => check_damaged(1, 0)) fails tasks.StopReport { .. }
  expect tasks.isolated(() => check_damaged(0, -1)) fails tasks.StopReport { .. }
}
