// The command line of icmap, which maps the critical current of superconducting samples.
import cli
import io
import json
import system
import ./chamber
import ./ramp
import ./experiment { Experiment }
import ./instruments { Chamber, Probes }
import ./journal
import ./plan { Grid }
import ./report
import ./simulation/cryostat { Cryostat }
import ./simulation/rack { Rack }
import ./survey { Survey }

// There's no way around the functions whose claims state the safety rules.
claim never uses Chamber.move_to except [chamber.change]
claim never uses chamber.change except [survey.run]
claim never uses Probes.set_current except [chamber.zero_currents, ramp.measure]
claim never uses ramp.measure except [survey.run]

// Maps the critical current of simulated superconducting samples over temperature and field.
type Command =
  | measure(file: cli.File)  // bracket each sample's limit at each setting
  | plan(file: cli.File)     // list the chamber's changes in order, and measure nothing
  | trace(file: cli.File)    // measure, and list every command and reading in place of the results

Command is cli.Cli

fn run(command: Command) -> u8 {
  match command {
    :measure(file) => measure(read_experiment(file))
    :plan(file) => print_plan(read_experiment(file))
    :trace(file) => print_trace(read_experiment(file))
  }
}

fn read_experiment(file: cli.File) -> Experiment { experiment.parse(io.read(file.path())) }

fn measure(wanted: Experiment) -> u8 {
  // It prints the table of this experiment's survey and nothing else, and exits with 1 if a current
  // wasn't confirmed to be zero.
  claim survey.run.calls.size <= 1
  claim if succeeds {
    last survey.run(given) returned results
      and given == wanted
      and io.printed() == report.results_table(wanted.samples, results).bytes
      and result == if results.live_channels.is_empty() { 0 } else { 1 }
  }

  results = with Chamber = Cryostat(wanted.chamber) {
    with Probes = Rack(wanted.samples) { survey.run(wanted) }
  }

  print(report.results_table(wanted.samples, results))
  conclude(wanted, results)
}

fn print_trace(wanted: Experiment) -> u8 {
  (results, entries) = with Chamber = Cryostat(wanted.chamber) {
    with Probes = Rack(wanted.samples) { journal.record_run(wanted) }
  }

  print(report.journal_table(wanted.samples, entries))
  conclude(wanted, results)
}

// Sums the run up on standard error, and returns the exit code.
fn conclude(wanted: Experiment, results: Survey) -> u8 {
  io.print_error("icmap: {report.summary(results)}")
  if results.live_channels.is_empty() { return 0 }
  warning = report.unconfirmed(wanted.samples, results.live_channels)
  io.report(1, "icmap: at the end, {system.unquoted_line(warning)}")
}

fn print_plan(wanted: Experiment) -> u8 {
  grid = Grid(wanted.temperatures_k, wanted.fields_t).reachable(wanted.chamber)
  print(report.route_table(wanted.chamber, grid.route(wanted.chamber)))
  0
}

type LostOutput { cause: io.Error }

fn print(output: Str) {
  io.with_stdout(add => add(output)) catch cause { fail LostOutput { cause } }
}

fn main() -> u8 {
  command = cli.read<Command>("icmap") catch e { return cli.report(e) }
  run(command) catch e {
    match e {
      LostOutput(lost) => io.report(3, "icmap: output was lost: {lost.cause}")
      io.Error(problem) => io.report(2, "icmap: {problem}")
      json.Error(problem) => io.report(2, "icmap: {problem}")
      experiment.LoudNoise(loud) => io.report(
        2,
        "icmap: samples[{loud.channel}] ({loud.name}): noise_uv can't be more than half of criterion_uv",
      )
    }
  }
}
