import ./plain/routes as plain_routes
import ./plain/simulation as plain
import ./town_file
import ./towns
import ./units { metre, minute, second }

// What the report has to say, in words, worked out from the plain version's run.
data Tally { events: List<(Ticks, Event)> = [], run: plain.Simulation }

fn time_words(time: Ticks) -> Text {
  seconds = time / 20
  [seconds / 3600, seconds / 60 % 60, seconds % 60].map(part => part.zero_pad(2)).join(":")
}

fn Tally.car_row(self, town: Town, id: CarId) -> Text {
  car = town.cars[id]
  calls = @events.count(((_, event)) => event is :called(bus, _) and bus == id)
  charges = @events.count(((_, event)) => event is :finished_charging(other, _) and other == id)
  tenths = @run.world.odometer(id) / (metre / 10)
  var percent = 0
  while percent * car.capacity < 100 * @run.world.lowest_charge(id) { percent += 1 }

  stops: Text = if car.stops.is_empty() { "-" } else { "{calls}" }
  "{car.name} {tenths / 10}.{tenths % 10} m {stops} {charges} {percent}%"
}

fn Tally.jam_rows(self, town: Town) -> List<Text> {
  var jams = List<(Jam, Ticks)>()  // each with its end
  for (now, event) in @events {
    if event is :jam_cleared(jam) { jams.push((jam, now)) }
  }

  open = @run.watch.open_jams()
  for jam in open { jams.push((jam, @run.now)) }
  expect jams.size == @events.count(((_, event)) => event is :jam_found(_, _))
  if jams.is_empty() { return ["No jams."] }

  var causes = List<Cause>()
  for (jam, _) in jams { causes.push_unique(jam.cause) }
  rows = causes.map(cause => {
    same = jams.filter(((jam, _)) => jam.cause == cause)
    first = same.sorted_by(((jam, _)) => jam.start)[0].0
    longest = same.map(((jam, end)) => end - jam.start).sorted().reversed()[0]
    most = same.map(((jam, _)) => jam.most_cars).sorted().reversed()[0]
    note = if open.any(jam => jam.cause == cause) { " (still there at the end)" } else { "" }
    where_when = "{time_words(first.start)} {town.wires[first.wire].name}"
    (
      first.start,
      "{where_when} {same.size} {time_words(longest)} {most} {cause.describe(town)}{note}",
    )
  })

  headings: List<Text> = [
    "{jams.size.with_noun("jam")}:",
    "First at On Jams Longest Most cars Cause",
  ]
  headings + rows.sorted_by(row => row.0).map(row => row.1)
}

fn Tally.flat_rows(self, town: Town) -> List<Text> {
  rows = @events.filter_map(((now, event)) => {
    :went_flat(car, wire) = event else return none
    "{time_words(now)} {town.cars[car].name} goes flat on {town.wires[wire].name}"
  })

  if rows.is_empty() { return ["No flat batteries."] }
  heading: List<Text> = ["{rows.size} flat {if rows.size == 1 { "battery" } else { "batteries" }}:"]
  heading + rows
}

// Drives on from every wire that isn't a siding, as far as the first charger.
fn charger_rows(town: Town) -> List<Text> {
  plain_routes.Routes { exits, is_siding, .. } = plain_routes.Routes.new(town)
  var is_reached = is_siding.items.map(is_one => not is_one)
  for _ in town.wires {
    for id: WireId, wire in town.wires {
      if not is_reached[Int(id)] or town.is_charger(wire.to) { continue }
      for exit in exits[id] { is_reached[Int(exit)] = true }
    }
  }

  town.places.filter_map(place => {
    if place.kind is not :charger(_) or is_reached[Int(place.entries[0])] { return none }
    "{place.name} can only be reached through another charger, so it may stand idle."
  })
}

test "each row of the report adds up the plain version's run" (seed: u32) {
  set_time_limit(120s)
  town = if each(false, true) { towns.generate_with_depots(seed) } else { towns.generate(seed) }
  end = (1 + Int(seed % 6)) * minute
  var tally = Tally { run: plain.Simulation.new(town, Int(seed)) }
  while tally.run.now < end {
    tally.run.tick()
    for event in tally.run.events { tally.events.push((tally.run.now, event)) }
  }

  var expected: List<Text> = [
    "t ran for {time_words(end)}.",
    "Car Driven Stops Charges Lowest battery",
  ]
  for id: CarId, _ in town.cars { expected.push(tally.car_row(town, id)) }
  trouble = tally.jam_rows(town) + tally.flat_rows(town)

  var run = Simulation.new(town, Int(seed)), report = Report.new(town)
  run.run_until(end, (now, event) => report.note(now, event))
  report.finish(run)
  text = report.text(run)
  lines = text.lines().filter(line => not line.is_blank())
  expect lines.map(line => line.words().list().join(" ")) == expected + trouble + charger_rows(town)
  expect report.has_trouble() == (trouble != ["No jams.", "No flat batteries."])
}

// The row for jams that have one cause, given the seconds at which each began and cleared.
fn row_for(jams: [(Int, Int)]) -> Text {
  town = town_file.parse("junction A\nwire Loop from A to A length 1m\ncar red on Loop")
  var report = Report.new(town)
  for (start, end) in jams {
    jam = Jam { cause: :flat_car(CarId(0)), wire: WireId(0), start: start * second, most_cars: 1 }
    report.note(end * second, :jam_cleared(jam))
  }

  report.jam_table().lines()[2].words().list().join(" ")
}

expect row_for([(100, 110), (70, 600)]) == "00:01:10 Loop 2 00:08:50 1 behind red, which is flat"

test "a row is the same in whatever order its jams were found" (spans: List<(u8, u8)>) {
  if spans.is_empty() { return }
  jams = spans.map(((start, length)) => (Int(start), Int(start) + length))
  expect row_for(jams) == row_for(jams.sorted())
}
