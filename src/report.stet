// What the user is told at the end of a run.
import unicode
import ./events { Event }
import ./simulation { Simulation }
import ./town { CarId, Town }
import ./units { Ticks, clock_text, metres_text }

data CarTotals { calls: Int = 0, charges: Int = 0 }

pub type Report {
  town: read Town,
  totals: SideTable<CarId, CarTotals>,
  flat_lines: List<Text> = [],
}

pub fn Report.new(town: Town) -> Report {
  Report { town, totals: SideTable.filled(town.cars, CarTotals {}) }
}

pub fn Report.note(edit self, now: Ticks, event: Event) {
  match event {
    :admitted(_, _, _) | :sent(_, _, _, _) | :started_charging(_, _) => {}
    :jam_found(_, _) | :jam_cleared(_) => {}
    :finished_charging(car, _) => @totals[car].charges += 1
    :called(car, _) => @totals[car].calls += 1
    :went_flat(_, _) => @flat_lines.push("{clock_text(now)}  {event.describe(@town)}")
  }
}

pub fn Report.has_trouble(self) -> Bool { not @flat_lines.is_empty() }

pub fn Report.text(self, run: Simulation) -> Text {
  [
    "{@town.settings.name} ran for {clock_text(run.now)}.\n",
    @car_table(run),
    section(@flat_lines, "flat battery", "flat batteries"),
  ].join("\n")
}

fn section(lines: [Text], singular: Str, plural: Str) -> Text {
  if lines.is_empty() { return "No {plural}.\n" }
  var text = "{lines.size.with_noun(singular, plural)}:\n"
  for line in lines { text.add("{line}\n") }
  text
}

fn Report.car_table(self, run: Simulation) -> Text {
  var rows: List<List<Text>> = [["Car", "Driven", "Stops", "Charges", "Lowest battery"]]
  for id: CarId, car in @town.cars {
    totals = @totals[id]
    rows.push([
      car.name,
      metres_text(run.world.odometer(id)),
      if car.stops.is_empty() { "-" } else { totals.calls.with_commas() },
      totals.charges.with_commas(),
      "{(100 * run.world.lowest_charge(id)).ceil_div(car.capacity)}%",  // Only a flat one shows 0%.
    ])
  }

  unicode.format_table(rows, [:left, :right, :right, :right, :right])
}
