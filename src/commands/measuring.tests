// What each of the three commands prints for a plain experiment.
import server/scenarios { CommandResult }
import /src/experiment
import ./harness { during, icmap, run_with_files, small_file }

with scenarios

fn run_small(command: Str) -> CommandResult { run_with_files("{command} in", [("in", small_file)]) }

// Leaves out the counts of readings, and the notes.
fn brief_rows(output: Str) -> List<Text> {
  output.lines().map(line => {
    cells = line.split(',').list()
    "{cells[..6].join(",")},{cells[8]}"
  })
}

test "plan lists the changes that the chamber can make" {
  expect run_small("plan") == CommandResult {
    stdout: "temperature_k,field_t,travel_s\n40,2,300\n40,0,240\n20,0,600\n20,2,240\n",
  }
}

// The limits were worked out by hand: 95.06, 76.11, 80.25, 61.49, 29.48 and 15.65 A.
test "measure prints a row for each sample at each setting" {
  outcome = run_small("measure")
  expect brief_rows(outcome.stdout) == [
    "sample,temperature_k,field_t,status,low_a,high_a,reason",
    "tape,1,0,skipped,,,out_of_range",
    "tape,1,2,skipped,,,out_of_range",
    "tape,20,0,bracketed,95,96,",
    "tape,20,2,bracketed,76,77,",
    "tape,40,0,bracketed,80,81,",
    "tape,40,2,bracketed,61,62,",
    "wire,1,0,skipped,,,out_of_range",
    "wire,1,2,skipped,,,out_of_range",
    "wire,20,0,bracketed,29.4,29.5,",
    "wire,20,2,bracketed,15.6,15.7,",
    "wire,40,0,bracketed,0,0.1,safety_stop",
    "wire,40,2,bracketed,0,0.1,safety_stop",
  ]
  expect outcome.exit_code == 0
  expect outcome.stderr.starts_with(
    "icmap: 8 bracketed, 0 lower_bound, 4 skipped; 4 chamber changes"
  )
}

test "a current that's left on is reported, with what was measured" {
  var wanted = experiment.parse(small_file)
  wanted.samples[0].simulated.stuck = [during(335, 9999)]
  outcome = icmap("measure", wanted)
  expect outcome.exit_code == 1
  expect outcome.stdout.lines()[5..7] == [
    "tape,40,0,skipped,,,0,0,blocked,zero current wasn't confirmed for tape",
    "tape,40,2,lower_bound,5,,6,0,supply_fault,its supply didn't give the current that was set",
  ]
  expect outcome.stderr.ends_with("icmap: at the end, zero current wasn't confirmed for tape\n")
}

test "a point that's skipped for a neighbor's result names that neighbor" {
  var wanted = experiment.parse(small_file)
  wanted.samples[0].max_current_a = 70
  expect icmap("measure", wanted).stdout.lines()[3]
    == "tape,20,0,skipped,,,0,0,above_max,it carried its maximum current even at 40 K and 0 T"
}

test "a ramp with no good reading is a skipped point" {
  var wanted = experiment.parse(small_file)
  wanted.samples[0].simulated.silent = [during(300, 335)]
  expect icmap("measure", wanted).stdout.lines()[6]
    == "tape,40,2,skipped,,,0,0,no_reading,its meters didn't answer"
}

test "trace lists the commands and readings of the same run" {
  outcome = run_small("trace")
  lines = outcome.stdout.lines()
  expect lines[..6] == [
    "time_s,event,sample,current_a,voltage_uv,coldest_k,warmest_k,weakest_t,strongest_t,peak_uv",
    "0,set_current,tape,0,,,,,,",
    "0,set_current,wire,0,,,,,,",
    "0,read_current,tape,0,,,,,,",
    "0,read_current,wire,0,,,,,,",
    "0,move,,,,40,40,2,2,",
  ]
  expect lines.has("331,read_voltage,tape,1,0.001,40,40,2,2,0.001")
  expect lines.has("331,read_voltage,wire,0.1,10000,40,40,2,2,10000")
  expect outcome.exit_code == 0 and outcome.stderr == run_small("measure").stderr
}
