import graph
import ./plain/routes as plain
import ./town { CarId }
import ./towns

const ring = """
  junction A
  junction B size 5cm
  wire East from A to B length 1m
  wire West from B to A length 200mm
  car red on East

  """

// What's wrong with the ring above when these lines are added to it, as line 6 onward.
fn problem_with(lines: Str) -> Text {
  _ = parse(ring + lines) catch problem {
    return if problem.line is some(line) { "{line}: {problem.message}" } else { problem.message }
  }

  "nothing"
}

test "a file can have comments and blank lines, and name things before it describes them" {
  built =
    parse("\u{feff}car van speed 100mm/s length 7cm on East # ours\r\n\n\t# the ring\n" + ring)
  expect built.places.map(place => place.size) == [80_000, 50_000]
  expect built.wires[1] == Wire { name: "West", from: PlaceId(1), to: PlaceId(0), length: 200_000 }
  expect built.places[0].exits == [WireId(0)] and built.places[0].entries == [WireId(1)]
  expect built.cars[CarId(0)].top_speed == 5000
  expect built.cars.map(car => car.start_nose) == [1_000_000, 910_000]
}

test problem_with {
  "road X"                                      => "6: 'road' isn't one of: town, junction, stop, charger, wire, car, bus"
  "junction"                                    => "6: this junction has no name"
  "town X\ntown Y"                              => "7: town Y: a file can only have one town"
  "junction A"                                  => "6: junction A: another place has that name"
  "junction C,D"                                => "6: junction C,D: a name can't have a comma or a control character"
  "junction C size"                             => "6: junction C: 'size' has no value"
  "junction C size 1m size 2m"                  => "6: junction C: 'size' is given twice"
  "junction C size 19mm"                        => "6: junction C: 'size' must be at least 20mm"
  "junction C width 1m"                         => "6: junction C: 'width' doesn't belong here"
  "wire X from A to B"                          => "6: wire X: 'length' is missing"
  "wire X from A to C length 1m"                => "6: wire X: there's no place called 'C'"
  "wire East from A to B length 1m"             => "6: wire East: another wire has that name"
  "wire X from A to B length 74mm"              => "wire X needs to be 75mm to hold the longest car"
  "wire X from A to B length 75mm"              => "nothing"
  "car red on West"                             => "6: car red: another car has that name"
  "bus one on East"                             => "6: bus one: 'stops' is missing"
  "bus one on East stops A"                     => "6: bus one: A isn't a stop"
  "stop S\nbus one on East stops S,"            => "7: bus one: there's no place called ''"
  "car blue on X"                               => "6: car blue: there's no wire called 'X'"
  "car a on West\ncar b on West"                => "nothing"
  "car a on West\ncar b on West\ncar c on West" => "there's no room for c on West"
  "junction C\nwire X from A to C length 1m"    => "no wire leaves C"
  "junction C\nwire X from C to A length 1m"    => "there's no way from A to C"
  "junction C\nwire X from A to C length 1m\nwire Y from C to C length 1m" => "there's no way from C to A"
}

expect problem_with("car a on West speed 9")
  == "6: car a: 'speed' needs a speed from 1mm/s to 1000mm/s, in whole mm/s, not '9'"

const depot = "charger D\nwire In from A to D length 1m\nwire Out from D to B length 1m\n"

expect problem_with(depot + "wire X from B to D length 1m")
  == "9: wire X: a charger can only have one wire in"

// The longest trip starts by leaving A for East, and goes on by West and In.
expect problem_with(depot + "car a on West range 2m")
  == "a needs the range for a trip of 2.4 m, besides its reserve"

expect problem_with(depot + "car a on West range 3m") == "nothing"
expect problem_with(depot + "car a on West range 3m\ntown T reserve 20%") != "nothing"

expect parse("") fails Problem { message: "the town has no cars", .. }

// With no charger, there's no trip to cover.
expect problem_with("car a on West range 1m\ntown T reserve 99%") == "nothing"

test "a charge in any other form is refused by name" {
  start = each("car a", "bus a stops S")
  share = each("", "40", "%", "40 %", "40 per cent", "40.5%", "0.4", "-5%", "+5%", "40m", "half")
  rest = each("", "range 9m")
  message = problem_with("stop S\n{start} on West charge {share} {rest}")
  expect message.starts_with("7: {start[..5]}: 'charge' ")
}

test problem_with {
  "car a on West charge 40 %"           => "6: car a: 'charge' needs a share from 1% to 100%, not '40'"
  "car a on West charge 40% wear"       => "6: car a: 'wear' has no value"
  "car a on West charge 40% charge 50%" => "6: car a: 'charge' is given twice"
  "car a on West wear 100%"             => "6: car a: 'wear' needs a share from 0% to 99%, not '100%'"
  "junction C charge 40%"               => "6: junction C: 'charge' doesn't belong here"
}

test "a charge that leaves a word over is reported ahead of what the other lines describe" {
  expect problem_with("junction A\ncar a on West charge 40 %\nroad X")
    == "7: car a: 'charge' needs a share from 1% to 100%, not '40'"
  expect problem_with("junction C charge 40 %") == "6: junction C: '%' has no value"
}

// From West's coil, the charger is 1.08m away. A second car on West is 75mm further back.
test "a car has to start with more than the drive to a charger, whatever its reserve and wear" {
  expect problem_with(depot + "car a on West range 109m charge 1% wear 99%") == "nothing"
  expect problem_with(depot + "car a on West range 108m charge 1%")
    == "9: a needs 'charge' to be at least 2% to reach a charger, 1.0 m away"
  expect problem_with(depot + "car a on West\ncar b on West range 116m charge 1%") == "nothing"
  expect problem_with(depot + "car a on West\ncar b on West range 115m charge 1%")
    == "10: b needs 'charge' to be at least 2% to reach a charger, 1.1 m away"
}

expect problem_with("car a on West range 1m charge 1%") == "nothing"

expect problem_with(depot + "car a on West range 3m charge 1%\ncar b on West range 2m")
  == "b needs the range for a trip of 2.4 m, besides its reserve"

test problem_with {
  "wire X from A to B length 1m onto West"      => "nothing"
  "wire X from A to B length 1m onto Wast"      => "6: wire X: there's no wire called 'Wast'"
  "wire X from A to B length 1m onto West,"     => "6: wire X: there's no wire called ''"
  "wire X from A to B length 1m onto West,East" => "6: wire X: East doesn't leave B"
  "wire X from A to B length 1m onto X"         => "6: wire X: X doesn't leave B"
  "wire X from A to B length 1m onto West,West" => "6: wire X: 'onto' names West twice"
  "junction C onto West"                        => "6: junction C: 'onto' doesn't belong here"
  "town T u-turns yes"                          => "nothing"
  "town T u-turns no"                           => "nothing"
  "town T u-turns No"                           => "6: town T: 'u-turns' needs yes or no, not 'No'"
}

// The exits of Up, which ends at a crossroads with two ways straight back, and one past a stop.
fn exits_of_up(town_options: Str, wire_options: Str) -> Text {
  built = parse("""
    town T {town_options}
    junction Gate
    junction Cross
    stop School
    wire Up from Gate to Cross length 1m {wire_options}
    wire Down from Cross to Gate length 1m
    wire Lane from Cross to Gate length 1m
    wire Visit from Cross to School length 1m
    wire Ring from Cross to Cross length 1m
    wire Home from School to Gate length 1m
    wire Other from Gate to Cross length 1m onto Down,Lane,Visit,Ring
    car red on Up
    """)
  built.exits_after(WireId(0)).map(exit => built.wires[exit].name).join(" ")
}

test exits_of_up {
  "", ""                         => "Down Lane Visit Ring"
  "u-turns yes", ""              => "Down Lane Visit Ring"
  "u-turns no", ""               => "Visit Ring"
  "", "onto Ring,Down"           => "Down Ring"
  "u-turns no", "onto Lane"      => "Lane"
  "u-turns no", "onto Ring,Lane" => "Lane Ring"
}

test "a wire whose exits are all U-turns keeps them" {
  built = parse("town T u-turns no\n" + ring)
  expect built.exits_after(WireId(0)) == [WireId(1)]
}

test "from a wire that ends where it began, going round again is a U-turn" {
  built = parse("town T u-turns no\nwire Loop from A to A length 1m\n" + ring)
  expect built.exits_after(WireId(0)) == [WireId(1)]
}

const two_rings = """
  wire Up from A to C length 1m
  wire Down from C to A length 1m
  junction C

  """

test "the turns have to leave a way from every wire to every other" {
  expect problem_with(two_rings + "town T u-turns no") == "nothing"

  // X is a trap. With no U-turns, it's also the only exit that East has.
  expect problem_with(two_rings + "town T u-turns no\nwire X from B to B length 1m onto X")
    == "the turns leave no way from wire East to wire West"
  expect problem_with("wire X from B to B length 1m onto X")
    == "the turns leave no way from wire X to wire East"
}

test "a town that's refused whatever its turns keeps its message" {
  trap = "wire X from B to B length 1m onto X\n"
  expect problem_with(trap + "junction C\nwire Y from C to A length 1m")
    == "there's no way from A to C"
  expect problem_with(trap + "wire Y from A to B length 74mm")
    == "wire Y needs to be 75mm to hold the longest car"
}

fn refusal_of(text: Str) -> Text {
  _ = parse(text) catch problem { return problem.message }
  "nothing"
}

test "turns are refused just when they cut a wire off, and the message names a true pair" (
  seed: u32,
) {
  var text = towns.describe(seed).replace("range 9m", "range 1km").replace("range 20m", "range 1km")
  var expected = parse(text)
  for (start, option) in towns.turn_options(expected, seed) {
    text = towns.with_option(text, start, option)
    names = option.strip_prefix("onto ") else {
      expected.settings.has_u_turns = false
      continue
    }

    id = try expected.wires.find_where(wire => "wire {wire.name}" == start)
    for name in names.split(',') {
      exit = try expected.wires.find_where(wire => wire.name == name)
      expected.wires[id].onto.push(WireId(exit))
    }
  }

  exits = plain.find_exits(expected)
  var messages = List<Text>()
  for from: WireId, wire in expected.wires {
    reached = graph.reachable([from], at => exits[at])
    for to: WireId, other in expected.wires {
      if reached.has(to) { continue }
      messages.push("the turns leave no way from wire {wire.name} to wire {other.name}")
    }
  }

  if messages.is_empty() { messages.push("nothing") }
  expect messages.has(refusal_of(text))
}

test "the least range is the longest trip by allowed turns" (seed: u32) {
  text = towns.rule_out_turns(towns.describe(seed), seed)
  built = parse(text)
  if built.chargers().is_empty() { return }

  trip = try plain.Routes.new(built).outlooks.items.map(outlook => outlook.worst).max()
  rest = text.lines().filter(line => not line.contains(" on w")).join("\n")
  range = each(1..20) * metre
  to_spare =
    range - range * built.settings.reserve_percent / 100 - 2 * built.settings.standby * second
  expect refusal_of("{rest}\ncar mini on w0 length 1mm range {range / metre}m")
    == if to_spare > trip {
      "nothing"
    } else {
      "mini needs the range for a trip of {units.metres_text(trip)}, besides its reserve"
    }
}

test "a charge is refused just when it can't get its car to a charger by allowed turns" (
  seed: u32,
) {
  text = towns.rule_out_turns(towns.describe(seed), seed)
  built = parse(text)
  for at, least in towns.least_charges(built) {
    car = built.cars[at]
    expect parse(towns.with_charge(text, car, least)).cars[at].charge_percent == least
    if least == 1 { continue }
    expect refusal_of(towns.with_charge(text, car, least - 1))
      .starts_with("{car.name} needs 'charge' to be at least {least}% ")
  }
}

test "a town is the same with `charge 100%` as without" (seed: u32) {
  text = towns.describe(seed)
  built = parse(text)
  for car in built.cars { expect parse(towns.with_charge(text, car, 100)) == built }
}
