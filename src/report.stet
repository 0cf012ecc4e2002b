// What the user is told at the end of a run.
import unicode
import ./causes { Cause }
import ./events { Event }
import ./jams { Jam }
import ./routes { Routes }
import ./simulation { Simulation }
import ./town { CarId, PlaceId, Town, WireId }
import ./units { Ticks, clock_text, metres_text }

data CarTotals { calls: Int = 0, charges: Int = 0 }

// A bad layout can jam for the same reason all day, so those jams share a row.
data JamTotals {
  first: Jam,
  count: Int = 0,
  longest: Ticks = 0,
  most_cars: Int = 0,
  is_open: Bool = false,
}

pub type Report {
  town: read Town,
  totals: SideTable<CarId, CarTotals>,
  jams_by_cause: Map<Cause, JamTotals> = Map(),
  flat_lines: List<Text> = [],
}

pub fn Report.new(town: Town) -> Report {
  Report { town, totals: SideTable.filled(town.cars, CarTotals {}) }
}

pub inline fn Report.note(edit self, now: Ticks, event: Event) {
  match event {
    :admitted(_, _, _) | :admitted_flat(_, _, _) | :sent(_, _, _, _) | :started_charging(_, _) => {}
    :jam_found(_, _) => {}  // It's counted when it clears, or when the run ends.
    :jam_cleared(jam) => @add_jam(jam, now, is_open: false)
    :finished_charging(car, _) => @totals[car].charges += 1
    :called(car, _) => @totals[car].calls += 1
    :went_flat(_, _) => @flat_lines.push("{clock_text(now)}  {event.describe(@town)}")
  }
}

// Call this once, when the run has ended.
pub fn Report.finish(edit self, run: Simulation) {
  for jam in run.watch.open_jams() { @add_jam(jam, run.now, is_open: true) }
}

fn Report.add_jam(edit self, jam: Jam, end: Ticks, is_open: Bool) {
  edit totals = @jams_by_cause.get_or_insert(jam.cause, JamTotals { first: jam })

  // A jam is dated from when its first car stopped, so one found later can have begun sooner.
  if jam.start < totals.first.start { totals.first = jam }
  totals.count += 1
  totals.longest = max(totals.longest, end - jam.start)
  totals.most_cars = max(totals.most_cars, jam.most_cars)
  totals.is_open = is_open
}

pub fn Report.has_trouble(self) -> Bool {
  not (@jams_by_cause.is_empty() and @flat_lines.is_empty())
}

pub fn Report.text(self, run: Simulation) -> Text {
  var parts: List<Text> = [
    "{@town.settings.name} ran for {clock_text(run.now)}.\n",
    @car_table(run),
    @jam_table(),
    @flat_list(),
  ]

  if @charger_warnings(run.controller.routes()) is some(warnings) { parts.push(warnings) }
  parts.join("\n")
}

fn Report.jam_table(self) -> Text {
  if @jams_by_cause.is_empty() { return "No jams.\n" }

  by_start = @jams_by_cause.values().sorted_by(totals => totals.first.start)
  var rows: List<List<Text>> = [["First at", "On", "Jams", "Longest", "Most cars", "Cause"]]
  for totals in by_start {
    cause = totals.first.cause.describe(@town)
    rows.push([
      clock_text(totals.first.start),
      @town.wires[totals.first.wire].name,
      totals.count.with_commas(),
      clock_text(totals.longest),
      totals.most_cars.with_commas(),
      if totals.is_open { "{cause} (still there at the end)" } else { cause },
    ])
  }

  count = by_start.sum(totals => totals.count)
  "{count.with_noun("jam")}:\n{unicode.format_table(rows, [:left, :left, :right, :right, :right])}"
}

fn Report.flat_list(self) -> Text {
  if @flat_lines.is_empty() { return "No flat batteries.\n" }
  "{@flat_lines.size.with_noun("flat battery", "flat batteries")}:\n{@flat_lines.join("\n")}\n"
}

fn Report.charger_warnings(self, routes: Routes) -> Text? {
  lines = routes.chargers.filter(charger => is_behind_another(charger, routes)).map(charger => {
    name = @town.places[charger].name
    "{name} can only be reached through another charger, so it may stand idle.\n"
  })

  if lines.is_empty() { none } else { lines.join("") }
}

// Whether every way to a charger, from a wire that isn't a siding, passes another.
fn is_behind_another(charger: PlaceId, routes: Routes) -> Bool {
  for wire: WireId, _ in routes.town.wires {
    if not routes.is_siding[wire] and routes.can_reach(charger, wire) { return false }
  }

  true
}

fn Report.car_table(self, run: Simulation) -> Text {
  var rows: List<List<Text>> = [["Car", "Driven", "Stops", "Charges", "Lowest battery"]]
  for id: CarId, car in @town.cars {
    totals = @totals[id]
    rows.push([
      car.name,
      metres_text(run.world.odometer(id)),
      if car.stops.is_empty() { "-" } else { totals.calls.with_commas() },
      totals.charges.with_commas(),
      "{(100 * run.world.lowest_charge(id)).ceil_div(car.capacity)}%",  // Only a flat one shows 0%.
    ])
  }

  unicode.format_table(rows, [:left, :right, :right, :right, :right])
}
