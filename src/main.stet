// The command. It's the only module that reads or prints.
import cli
import io
import system
import ./statements { Problem }
import ./town_file

// Reads a model town.
data Options { town: cli.File }

Options is cli.Cli { town as "TOWN" }

const bad_input: u8 = 2

fn report_problem(file: cli.File, problem: Problem) -> u8 {
  place = if problem.line is some(line) { "{file.text()}:{line}" } else { "{file.text()}" }
  io.report(bad_input, "traffic: {system.unquoted_line("{place}: {problem.message}")}")
}

fn main() -> u8 {
  options = cli.read<Options>("traffic") catch e { return cli.report(e) }
  text = io.read_text(options.town.path()) catch e { return io.report(bad_input, "traffic: {e}") }
  town = town_file.parse(text) catch problem { return report_problem(options.town, problem) }
  Console.print("{town.cars.size.with_noun("car")} on {town.wires.size.with_noun("wire")}")
  0
}
