// The command line of icmap, which maps the critical current of superconducting samples.
import cli
import io
import json
import system
import ./chamber
import ./ramp
import ./earlier { Earlier }
import ./experiment { Experiment }
import ./instruments { Chamber, Probes }
import ./itinerary
import ./journal
import ./report
import ./rows
import ./simulation/cryostat { Cryostat }
import ./simulation/rack { Rack }
import ./survey { Survey }
import ./watch

// There's no way around the functions whose claims state the safety rules.
claim never uses Chamber.move_to except [chamber.change, chamber.park]
claim never uses chamber.change except [survey.run]
claim never uses chamber.park except [survey.run]
claim never uses Probes.set_current except [chamber.zero_currents, ramp.measure]
claim never uses ramp.measure except [survey.run]
claim never uses Probes.read_peak except [ramp.measure, watch.shows_unsafe_peak]

// Maps the critical current of simulated superconducting samples over temperature and field.
type Command =
  | measure(file: cli.File, Options)  // bracket each sample's limit at each setting
  | plan(file: cli.File, Options)     // list the chamber's changes in order, and measure nothing
  // measure, and list every command and reading in place of the results
  | trace(file: cli.File, Options)

data Options {
  resume: cli.File?,  // a table that measure printed, whose finished rows are kept
}

Command is cli.Cli
Options is cli.Cli { resume as "--resume OLD" }

fn run(command: Command) -> u8 {
  (file, options) = match command {
    :measure(path, given) | :plan(path, given) | :trace(path, given) => (path, given)
  }

  wanted = experiment.parse(io.read(file.path()))
  earlier = read_earlier(wanted, options.resume)
  match command {
    :measure(_, _) => measure(wanted, earlier)
    :plan(_, _) => print_plan(wanted, earlier)
    :trace(_, _) => print_trace(wanted, earlier)
  }
}

fn read_earlier(wanted: Experiment, resume: cli.File?) -> Earlier {
  file = resume else return Earlier()
  Earlier.matching(wanted, rows.parse(io.read_text(file.path())))
}

fn measure(wanted: Experiment, earlier: Earlier) -> u8 {
  // It prints the table of this experiment's survey and nothing else, and exits with 1 if a current
  // wasn't confirmed to be zero.
  claim survey.run.calls.size <= 1
  claim if succeeds {
    last survey.run(given, resumed) returned results
      and given == wanted
      and identical(resumed, earlier)
      and io.printed() == report.results_table(wanted.samples, results, earlier).bytes
      and result == if results.live_channels.is_empty() { 0 } else { 1 }
  }

  results = with Chamber = Cryostat(wanted.chamber) {
    with Probes = Rack(wanted.samples) { survey.run(wanted, earlier) }
  }

  print(report.results_table(wanted.samples, results, earlier))
  conclude(wanted, earlier, results)
}

fn print_trace(wanted: Experiment, earlier: Earlier) -> u8 {
  (results, entries) = with Chamber = Cryostat(wanted.chamber) {
    with Probes = Rack(wanted.samples) { journal.record_run(wanted, earlier) }
  }

  print(report.journal_table(wanted.samples, entries))
  conclude(wanted, earlier, results)
}

// Sums the run up on standard error, and returns the exit code.
fn conclude(wanted: Experiment, earlier: Earlier, results: Survey) -> u8 {
  io.print_error("icmap: {report.summary(results, earlier)}")
  if results.parking is :held(obstacle) {
    io.print_error("icmap: {report.not_parked(obstacle, results.position)}")
  }

  if not results.live_channels.is_empty() {
    warn("at the end, {report.unconfirmed(wanted.samples, results.live_channels)}")
  }

  for warning in report.warnings(wanted.samples, results) { warn(warning) }

  if results.live_channels.is_empty() { 0 } else { 1 }
}

// It stays on one line, whatever is in a sample's name.
fn warn(message: Str) { Log.line("icmap: {system.unquoted_line(message)}") }

fn print_plan(wanted: Experiment, earlier: Earlier) -> u8 {
  print(report.route_table(wanted.chamber, itinerary.planned_changes(wanted, earlier)))
  0
}

type LostOutput { cause: io.Error }

fn print(output: Str) {
  io.with_stdout(add => add(output)) catch cause { fail LostOutput { cause } }
}

fn main() -> u8 {
  command = cli.read<Command>("icmap", reject_repeats: true) catch e { return cli.report(e) }
  run(command) catch e {
    match e {
      LostOutput(lost) => io.report(3, "icmap: output was lost: {lost.cause}")
      io.Error(problem) => io.report(2, "icmap: {problem}")
      json.Error(problem) => io.report(2, "icmap: {problem}")
      rows.BadTable(bad) => io.report(
        2,
        "icmap: the earlier table, line {bad.line}: {system.unquoted_line(bad.problem)}",
      )
      experiment.LoudNoise(loud) => io.report(
        2,
        "icmap: samples[{loud.channel}] ({loud.name}): noise_uv can't be more than half of criterion_uv",
      )
    }
  }
}
