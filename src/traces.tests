// Runs a town's text, and gives its events as lines that start with their second.
import ./events { Event }
import ./simulation { Simulation }
import ./town_file
import ./units { Ticks, second }

pub fn trace(text: Str, end: Ticks) -> List<Text> { trace_where(text, end, _ => true) }

// Just the jams that were found and cleared.
pub fn jam_trace(text: Str, end: Ticks) -> List<Text> {
  trace_where(text, end, event => event is :jam_found(_, _) | :jam_cleared(_))
}

fn trace_where(text: Str, end: Ticks, is_wanted: fn(Event) -> Bool) -> List<Text> {
  town = town_file.parse(text)
  var run = Simulation.new(town, 0), lines = List<Text>()
  run.run_until(end, (now, event) => {
    if is_wanted(event) { lines.push("{now / second} {event.describe(town)}") }
  })

  lines
}
