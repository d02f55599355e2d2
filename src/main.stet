// The command line of icmap, which maps the critical current of superconducting samples.
import cli
import io
import ./experiment { Experiment }
import ./plan { Grid }
import ./report

// Maps the critical current of simulated superconducting samples over temperature and field.
type Command =
  | plan(file: cli.File)  // list the chamber's changes in order, and measure nothing

Command is cli.Cli

fn read_experiment(file: cli.File) -> Experiment { experiment.parse(io.read(file.path())) }

fn print_plan(wanted: Experiment) -> u8 {
  grid = Grid(wanted.temperatures_k, wanted.fields_t).reachable(wanted.chamber)
  print(report.route_table(wanted.chamber, grid.route(wanted.chamber)))
}

// Returns the exit code.
fn print(output: Str) -> u8 {
  io.with_stdout(add => add(output)) catch e { return io.report(3, "icmap: output was lost: {e}") }
  0
}

fn main() -> u8 {
  command = cli.read<Command>("icmap") catch e { return cli.report(e) }
  :plan(file) = command
  wanted = read_experiment(file) catch e { return io.report(2, "icmap: {e}") }
  print_plan(wanted)
}
