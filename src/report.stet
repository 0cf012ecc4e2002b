// What the user is told at the end of a run.
import unicode
import ./events { Event }
import ./simulation { Simulation }
import ./town { CarId, Town }
import ./units { clock_text, metres_text }

data CarTotals { calls: Int = 0 }

pub type Report { town: read Town, totals: SideTable<CarId, CarTotals> }

pub fn Report.new(town: Town) -> Report {
  Report { town, totals: SideTable.filled(town.cars, CarTotals {}) }
}

pub fn Report.note(edit self, event: Event) {
  match event {
    :admitted(_, _, _) => {}
    :called(car, _) => @totals[car].calls += 1
  }
}

pub fn Report.text(self, run: Simulation) -> Text {
  "Ran for {clock_text(run.now)}.\n\n{@car_table(run)}"
}

fn Report.car_table(self, run: Simulation) -> Text {
  var rows: List<List<Text>> = [["Car", "Driven", "Stops"]]
  for id: CarId, car in @town.cars {
    totals = @totals[id]
    rows.push([
      car.name,
      metres_text(run.world.odometer(id)),
      if car.stops.is_empty() { "-" } else { totals.calls.with_commas() },
    ])
  }

  unicode.format_table(rows, [:left, :right, :right])
}
