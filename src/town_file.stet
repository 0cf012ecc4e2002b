// Builds a town from its file, and refuses one that couldn't be run.
import graph
import ./gauge { Outlook }
import ./searches
import ./statements { Problem, Statement }
import ./switches { SwitchId, Switches }
import ./town { Car, Place, PlaceId, PlaceKind, Town, Wire, WireId, following_gap }
import ./units { Length, metre, millimetre, millimetre_per_second, minute, second }

// The defaults suit a model at 1:87.
const default_junction_size = 80 * millimetre
const default_wait = 15 * second
const default_charging_time = 30 * minute
const default_car_length = 55 * millimetre
const default_car_speed = 150 * millimetre_per_second
const default_bus_length = 140 * millimetre
const default_bus_speed = 120 * millimetre_per_second
const default_range = 2000 * metre

// A wire's `onto`, which is kept until every wire is known.
data Onto { wire: WireId, names: Str, statement: Statement }

type Builder {
  has_settings: Bool = false,
  town: Town = Town {},
  place_ids: Map<Str, PlaceId> = Map(),
  wire_ids: Map<Str, WireId> = Map(),
  car_lines: Map<Str, Int> = Map(),
  next_parking: Map<WireId, Length> = Map(),  // where the nose of a wire's next car will be
  ontos: List<Onto> = [],
}

pub fn parse(text: Str) -> Town {
  var builder = Builder {}, lines = statements.split(text, check_split_share)

  // Places come before wires, and wires before cars, so a file can have them in any order.
  lines.sort_by(line => line.keyword.stage)
  for line in lines {
    var statement = line.statement()
    match statement.keyword {
      :town => builder.read_settings(edit statement)
      :junction => builder.add_junction(edit statement)
      :stop => builder.add_stop(edit statement)
      :charger => builder.add_charger(edit statement)
      :wire => builder.add_wire(edit statement)
      :car | :bus => builder.add_car(edit statement)
    }

    statement.finish()
  }

  for onto in builder.ontos {
    builder.town.wires[onto.wire].onto = builder.find_exits(onto)
  }

  if builder.town.cars.is_empty() { fail Problem { message: "the town has no cars" } }
  check_connected(builder.town)
  check_room(builder.town)
  switches = Switches.new(builder.town)
  check_turns(builder.town, switches)
  if not builder.town.chargers().is_empty() {
    outlooks = searches.find_outlooks(switches)
    check_ranges(builder.town, outlooks)
    builder.check_charges(switches, outlooks)
  }

  builder.town
}

fn Builder.read_settings(edit self, edit statement: Statement) {
  if @has_settings { fail statement.problem("a file can only have one town") }
  @has_settings = true

  edit settings = @town.settings
  settings.name = statement.name
  settings.standby = statement.amount("standby", :drain, settings.standby)
  settings.reserve_percent = statement.amount("reserve", :share, settings.reserve_percent)
  settings.top_up_percent = statement.amount("top-up", :share, settings.top_up_percent)
  settings.jam_time = statement.amount("jam", :time, settings.jam_time)
  settings.has_u_turns = match statement.optional_word("u-turns") else "yes" {
    "yes" => true
    "no" => false
    other => fail statement.problem("'u-turns' needs yes or no, not '{other}'")
  }
}

fn Builder.add_junction(edit self, edit statement: Statement) {
  size = statement.amount("size", :length, default_junction_size)
  if size < following_gap {
    fail statement.problem("'size' must be at least {following_gap / millimetre}mm")
  }

  @add_place(statement, :junction, size)
}

fn Builder.add_stop(edit self, edit statement: Statement) {
  wait = statement.amount("wait", :time, default_wait)
  @add_place(statement, :stop(wait), following_gap)
}

fn Builder.add_charger(edit self, edit statement: Statement) {
  time = statement.amount("time", :time, default_charging_time)
  @add_place(statement, :charger(time), following_gap)
}

fn Builder.add_place(edit self, statement: Statement, kind: PlaceKind, size: Length) {
  from statement

  if @place_ids.has(statement.name) { fail statement.problem("another place has that name") }
  @place_ids.put(statement.name, PlaceId(@town.places.size))
  @town.places.push(Place { name: statement.name, kind, size })
}

fn Builder.find_place(self, name: Str, statement: Statement) -> PlaceId {
  @place_ids.get(name) else fail statement.problem("there's no place called '{name}'")
}

fn Builder.add_wire(edit self, edit statement: Statement) {
  from_name = statement.word("from")
  to_name = statement.word("to")
  length = statement.amount("length", :length)
  wire = Wire {
    name: statement.name,
    from: @find_place(from_name, statement),
    to: @find_place(to_name, statement),
    length,
  }

  if @wire_ids.has(statement.name) { fail statement.problem("another wire has that name") }
  if @town.is_charger(wire.to) and not @town.places[wire.to].entries.is_empty() {
    fail statement.problem("a charger can only have one wire in")
  }

  id = WireId(@town.wires.size)
  @wire_ids.put(statement.name, id)
  @town.places[wire.from].exits.push(id)
  @town.places[wire.to].entries.push(id)
  @town.wires.push(wire)
  if statement.optional_word("onto") is some(names) {
    @ontos.push(Onto { wire: id, names, statement })
  }
}

fn Builder.find_wire(self, name: Str, statement: Statement) -> WireId {
  @wire_ids.get(name) else fail statement.problem("there's no wire called '{name}'")
}

fn Builder.find_exits(self, onto: Onto) -> List<WireId> {
  Onto { wire, names, statement } = onto
  end = @town.wires[wire].to
  var exits = Set<WireId>()
  for name in names.split(',') {
    exit = @find_wire(name, statement)
    if @town.wires[exit].from != end {
      fail statement.problem("{name} doesn't leave {@town.places[end].name}")
    }

    if exits.has(exit) { fail statement.problem("'onto' names {name} twice") }
    exits.add(exit)
  }

  exits.keys().sorted()
}

fn Builder.find_stops(self, edit statement: Statement) -> List<PlaceId> {
  names = statement.word("stops")
  names.split(',').map(name => {
    id = @find_place(name, statement)
    if @town.places[id].kind is not :stop(_) { fail statement.problem("{name} isn't a stop") }
    id
  })
}

fn Builder.add_car(edit self, edit statement: Statement) {
  is_bus = statement.keyword is :bus
  usual_length = if is_bus { default_bus_length } else { default_car_length }
  usual_speed = if is_bus { default_bus_speed } else { default_car_speed }
  length = statement.amount("length", :length, usual_length)
  top_speed = statement.amount("speed", :speed, usual_speed)
  range = statement.amount("range", :range, default_range)
  capacity = range - range * statement.amount("wear", :share, 0) / 100
  charge_percent = read_charge(edit statement)
  stops: List<PlaceId> = if is_bus { @find_stops(edit statement) } else { [] }
  wire_name = statement.word("on")
  start_wire = @find_wire(wire_name, statement)

  if @car_lines.has(statement.name) { fail statement.problem("another car has that name") }
  @car_lines.put(statement.name, statement.line)

  // The first car on a wire starts at its coil, and the others queue behind it.
  start_nose = @next_parking.get(start_wire) else @town.wires[start_wire].length
  @next_parking[start_wire] = start_nose - length - following_gap
  @town.cars.push(Car {
    name: statement.name,
    length,
    top_speed,
    range,
    capacity,
    charge_percent,
    stops,
    start_wire,
    start_nose,
  })
}

fn read_charge(edit statement: Statement) -> Int { statement.amount("charge", :charge, 100) }

// A word is left over from `charge 40 %`, but it's the share that's at fault.
fn check_split_share(edit statement: Statement) {
  if statement.keyword is :car | :bus { _ = read_charge(edit statement) }
}

// Cars can't turn round or back up, so there has to be a way from every place to every other.
fn check_connected(town: Town) {
  roads = graph.Graph.of(town.places, (edit edges, place) => {
    for exit in place.exits { edges.add(Int(town.wires[exit].to)) }
  })

  first = town.places[0].name
  is_reached = roads.reached([0])
  can_return = roads.reversed().reached([0])
  for index, place in town.places {
    if place.exits.is_empty() { fail Problem { message: "no wire leaves {place.name}" } }
    if not is_reached[index] { fail no_way(first, place.name) }
    if not can_return[index] { fail no_way(place.name, first) }
  }
}

fn no_way(from: Str, to: Str) -> Problem {
  Problem { message: "there's no way from {from} to {to}" }
}

// Nor may the turns cut any wire off from another.
fn check_turns(town: Town, switches: Switches) {
  // There's a node for each wire, and then one for each switch.
  var ways = graph.Graph.of(switches.after.items, (edit edges, switch) => {
    edges.add(town.wires.size + Int(switch))
  })

  for switch in switches.all {
    for exit in switch.exits { ways.add(Int(exit)) }
    ways.end_node()
  }

  first = town.wires[0].name

  // allow(slow-guard): it checks a list of one.
  is_reached = ways.reached([0])
  can_return = ways.reversed().reached([0])
  for index, wire in town.wires {
    if not is_reached[index] { fail no_turns(first, wire.name) }
    if not can_return[index] { fail no_turns(wire.name, first) }
  }
}

fn no_turns(from: Str, to: Str) -> Problem {
  Problem { message: "the turns leave no way from wire {from} to wire {to}" }
}

// Any car may take any wire. A car has to start as far along its wire as the longest car would, for
// that's where a sensor tells the controller that it's out of the junction behind.
fn check_room(town: Town) {
  longest = town.longest_car()
  shortest_wire = longest + following_gap
  if town.wires.first_where(wire => wire.length < shortest_wire) is some(wire) {
    fail Problem {
      message: "wire {wire.name} needs to be {shortest_wire / millimetre}mm to hold the longest car",
    }
  }

  if town.cars.first_where(car => car.start_nose < longest) is some(car) {
    fail Problem { message: "there's no room for {car.name} on {town.wires[car.start_wire].name}" }
  }
}

// A full battery has to get a car from the start of any wire to a charger, with its reserve left.
fn check_ranges(town: Town, outlooks: SideTable<SwitchId, Outlook>) {
  hardest = outlooks.items.max_by(outlook => outlook.worst) else panic("a car is on some wire")
  settings = town.settings
  for car in town.cars {
    if car.range
        < gauge.range_needed(hardest, settings.reserve(car), settings.standby_per_second()) {
      trip = units.metres_text(hardest.worst)
      fail Problem {
        message: "{car.name} needs the range for a trip of {trip}, besides its reserve",
      }
    }
  }
}

// A car has to be sent while its estimate covers the trip, and can't be sent before the run begins.
// It may start without its reserve, since then it's sent at once.
fn Builder.check_charges(self, switches: Switches, outlooks: SideTable<SwitchId, Outlook>) {
  for car in @town.cars {
    trip = @town.way_to_first_coil(car) + outlooks[switches.after[car.start_wire]].trip
    if car.start_estimate() > trip { continue }

    least = 100 * trip / car.range + 1
    distance = units.metres_text(trip)
    fail Problem {
      line: @car_lines[car.name],
      message: "{car.name} needs 'charge' to be at least {least}% to reach a charger, {distance} away",
    }
  }
}
