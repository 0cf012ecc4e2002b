// The command. It's the only module that reads or prints.
import cli
import io
import system
import ./events { Event }
import ./report { Report }
import ./simulation { Simulation }
import ./statements { Problem }
import ./town { Town }
import ./town_file
import ./turn_list { TurnList }
import ./units { Measure, Ticks, clock_text }

// Runs the cars of a model town, and reports jams and flat batteries.
data Options {
  town: cli.File,
  duration: Text = "24h",  // how long to run, such as 90s, 20min or 8h
  seed: Int = 1,           // each seed sends the cars different ways
  trace: Bool,             // print each event as it happens
  turns: Bool,             // list the allowed turns, and how often each was taken
}

Options is cli.Cli { town as "TOWN", duration as "--for TIME" }

const had_trouble: u8 = 1
const bad_input: u8 = 2
const lost_output: u8 = 3

fn report_problem(file: cli.File, problem: Problem) -> u8 {
  place = if problem.line is some(line) { "{file.text()}:{line}" } else { "{file.text()}" }
  io.report(bad_input, "traffic: {system.unquoted_line("{place}: {problem.message}")}")
}

fn trace_line(town: Town, now: Ticks, event: Event) -> Text {
  "{clock_text(now)}  {event.describe(town)}\n"
}

// Returns the exit code.
fn simulate_and_print(town: Town, options: Options, end: Ticks) -> u8 {
  var run = Simulation.new(town, options.seed), summary = Report.new(town)
  var turns = TurnList.new(town)
  io.with_stdout(add => {
    run.run_until(end, (now, event) => {
      summary.note(now, event)
      if options.turns { turns.note(event) }
      if options.trace { add(trace_line(town, now, event)) }
    })

    summary.finish(run)
    if options.trace { add("\n") }
    add(summary.text(run))
    if options.turns { add("\n{turns.text()}") }
  })

  if summary.has_trouble() { had_trouble } else { 0 }
}

fn main() -> u8 {
  options = cli.read<Options>("traffic") catch e { return cli.report(e) }
  end = Measure.time.parse(options.duration) else return io.report(
    bad_input,
    "traffic: --for needs {system.unquoted_line(Measure.time.hint)}",
  )

  town = town_file.parse(io.read_text(options.town.path())) catch e {
    return match e {
      io.Error(error) => io.report(bad_input, "traffic: {error}")
      Problem(problem) => report_problem(options.town, problem)
    }
  }

  simulate_and_print(town, options, end) catch e {
    io.report(lost_output, "traffic: the output is incomplete: {e}")
  }
}
