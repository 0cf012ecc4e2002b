import ./simulation { Simulation }
import ./town_file
import ./units { second }

const two_streets = """
  junction A
  wire East from A to B length 200mm
  wire West from B to A length 200mm

  """

// Why each car is standing after half a minute.
fn causes_in(lines: Str) -> List<Text> {
  town = town_file.parse(two_streets + lines)
  var run = Simulation.new(town, 0), tracer = Tracer.new(town)
  run.run_until(30 * second, (_, _) => {})
  List.filled_by(town.cars.size, index => {
    cause = tracer.cause(CarId(index), run.world, run.controller) else return "nothing"
    cause.describe(town)
  })
}

expect causes_in("junction B\ncar red on East") == ["nothing"]

expect causes_in("junction B\ncar red on East range 1m\ncar blue on West")
  == List.filled(2, "behind red, which is flat")

expect causes_in("stop B wait 5min\nbus one on East stops B length 55mm\ncar red on West")
  == List.filled(2, "behind a bus calling at B")

expect causes_in("town T top-up 99%\ncharger B\ncar red on East range 50m\ncar blue on West")
  == List.filled(2, "behind a car charging at B")

expect causes_in("junction B\ncar a on West\ncar b on West\ncar c on East\ncar d on East")
  == List.filled(4, "gridlock on a loop through East")
