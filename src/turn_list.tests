import ./plain/routes as plain
import ./simulation { Simulation }
import ./towns
import ./units { minute }

test "there's a row for each allowed turn, which counts its lines in the trace" (seed: u32) {
  town = if each(false, true) { towns.generate_packed(seed) } else { towns.generate(seed) }
  var run = Simulation.new(town, Int(seed)), list = TurnList.new(town)
  var wires = town.cars.map(car => car.start_wire), lines = List<(WireId, Text)>()
  run.run_until(5 * minute, (_, event) => {
    list.note(event)
    (:admitted(car, _, exit) | :admitted_flat(car, _, exit)) = event else return
    lines.push((replace(edit wires[Int(car)], exit), event.describe(town)))
  })

  var expected: List<Text> = ["At From Onto Taken"]
  for at, place in town.places {
    for wire: WireId, from in town.wires {
      for exit: WireId, onto in town.wires {
        if Int(from.to) != at or not plain.is_allowed(town, wire, exit) { continue }
        words = "goes through {place.name} onto {onto.name}"
        taken = lines.count(line => line.0 == wire and line.1.ends_with(words))
        expected.push("{place.name} {from.name} {onto.name} {taken.with_commas()}")
      }
    }
  }

  text = list.text()
  expect text.lines()[1..].map(line => line.words().list().join(" ")) == expected
  expect text.starts_with("{expected.size - 1} turn")
}
