// What the user is told at the end of a run.
import unicode
import ./simulation { Simulation }
import ./town { CarId, Town }
import ./units { clock_text, metres_text }

pub fn text(town: Town, run: Simulation) -> Text {
  "Ran for {clock_text(run.now)}.\n\n{car_table(town, run)}"
}

fn car_table(town: Town, run: Simulation) -> Text {
  var rows: List<List<Text>> = [["Car", "Driven"]]
  for id: CarId, car in town.cars { rows.push([car.name, metres_text(run.world.odometer(id))]) }
  unicode.format_table(rows, [:left, :right])
}
