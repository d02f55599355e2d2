// Runs that carry on from an earlier table.
import json
import server/scenarios { CommandResult }
import /src/experiment { Experiment, Sample, Temperatures }
import /src/units { Temperature }
import ./harness {
  during, expect_measured, experiment_on, icmap, run_with_files, sample, stopped, table_text,
  warming,
}

with scenarios

// An experiment in no field, whose cooler is quick and starts at `start_k`.
fn quickly_cooled(
  samples: List<Sample>,
  temperatures_k: Temperatures,
  start_k: Temperature,
) -> Experiment {
  var wanted = experiment_on(samples, temperatures_k)
  wanted.chamber.start_temperature_k = start_k
  wanted.chamber.temperature_k_per_min = 10
  wanted
}

test "a resumed map recovers the points that were lost" {
  before = table_text([
    "wire,10,0,skipped,,,0,0,blocked,zero current wasn't confirmed for wire",
    "wire,10,2,bracketed,70,75,6,0,,",
    "wire,20,0,lower_bound,60,,3,0,no_reading,its meters didn't answer",
    "wire,20,2,bracketed,55,60,12,0,,",
    "strand,10,0,skipped,,,0,0,blocked,zero current wasn't confirmed for wire",
    "strand,10,2,bracketed,75,80,16,0,,",
    "strand,20,0,bracketed,0,5,1,0,safety_stop,a voltage was above the safety limit",
    "strand,20,2,bracketed,0,5,1,0,safety_stop,a voltage was above the safety limit",
  ])
  after: List<Str> = [
    "wire,10,0,bracketed,90,95,7,0,,",
    "wire,10,2,bracketed,70,75,6,0,,",
    "wire,20,0,bracketed,75,80,7,0,,",
    "wire,20,2,bracketed,55,60,12,0,,",
    "strand,10,0,bracketed,100,105,10,0,,",
    "strand,10,2,bracketed,75,80,16,0,,",
    "strand,20,0,bracketed,0,5,1,0,safety_stop,a voltage was above the safety limit",
    "strand,20,2,bracketed,0,5,1,0,safety_stop,a voltage was above the safety limit",
  ]
  wanted = experiment_on([sample("wire"), sample("strand", 150, 18)], [10, 20], [0, 2])
  expect_measured(wanted, after, resume: before, summary: "; 5 kept, 0 left out\n")
}

test "plan lists the route that's shorter without the finished settings" {
  before = table_text([
    "wire,10,0,bracketed,90,95,5,0,,",
    "wire,10,2,bracketed,70,75,5,0,,",
    "wire,15,0,bracketed,85,90,6,0,,",
    "wire,15,2,bracketed,65,70,5,0,,",
    "wire,20,0,bracketed,75,80,7,0,,",
    "wire,20,2,bracketed,55,60,12,0,,",
  ])
  var wanted = experiment_on([sample("wire")], [5, 10, 15, 20], [0, 2, 4])
  wanted.chamber.field_t_per_min = 0.5
  expect icmap("plan", wanted, resume: before) == CommandResult {
    stdout: "temperature_k,field_t,travel_s\n20,4,480\n15,4,300\n10,4,300\n5,4,300\n5,2,240\n5,0,240\n",
  }
}

test "trace shows a step stop at the earlier high end" {
  var steep = sample("wire", 103, resolution_a: 1, safety_limit_uv: 10)
  steep.simulated.n_value = 50
  before = table_text(["wire,20,0,bracketed,75,80,16,0,,"])
  outcome = icmap("trace", experiment_on([steep]), resume: before)
  expect outcome.exit_code == 0
  expect outcome.stdout.lines()[1..] == [
    "0,set_current,wire,0,,,,,,",
    "0,read_current,wire,0,,,,,,",
    "0,move,,,,20,20,0,0,",
    "30,set_current,wire,68,,,,,,",
    "31,read_voltage,wire,68,0.002,20,20,0,0,0.002",
    "31,set_current,wire,74,,,,,,",
    "32,read_voltage,wire,74,0.117,20,20,0,0,0.117",
    "32,set_current,wire,80,,,,,,",
    "33,read_voltage,wire,80,5.749,20,20,0,0,5.749",
    "33,set_current,wire,77,,,,,,",
    "34,read_voltage,wire,77,0.851,20,20,0,0,0.851",
    "34,set_current,wire,78,,,,,,",
    "35,read_voltage,wire,78,1.622,20,20,0,0,1.622",
    "35,set_current,wire,0,,,,,,",
    "35,read_peak,wire,,,,,,,1.622",
    "35,set_current,wire,0,,,,,,",
    "35,read_current,wire,78,,,,,,",
    "36,read_current,wire,39,,,,,,",
    "37,read_current,wire,0,,,,,,",
    "37,read_peak,wire,,,,,,,1.622",
  ]
}

test "rows match by value in any order, and the others are left out" {
  before: List<Str> = [
    "gone,30.0,2.00,bracketed,20,25,5,0,,",
    "gone,20.0,2.00,bracketed,45,50,8,0,,",
    "wire,30.0,2.00,bracketed,25,30,6,0,,",
    "wire,20.0,2.00,bracketed,55,60,9,0,,",
    `"tape, 4 mm",30.0,2.00,bracketed,140,145,26,0,,`,
    `"tape, 4 mm",20.0,2.00,lower_bound,150,,4,0,above_max,it carried its maximum current`,
  ]
  after: List<Str> = [
    `"tape, 4 mm",10,2,skipped,,,0,0,above_max,it carried its maximum current even at 20 K and 2 T`,
    `"tape, 4 mm",20,2,lower_bound,150,,4,0,above_max,it carried its maximum current`,
    `"tape, 4 mm",25,2,bracketed,145,150,26,0,,`,
    "wire,10,2,bracketed,70,75,6,0,,",
    "wire,20,2,bracketed,55,60,9,0,,",
    "wire,25,2,bracketed,40,45,9,0,,",
  ]
  samples = [sample("tape, 4 mm", 200, 92, max_a: 150), sample("wire")]
  wanted = experiment_on(samples, [10, 20, 25], [2])
  expect_measured(
    wanted,
    after,
    resume: table_text(before, "\r\n"),
    summary: "; 2 kept, 4 left out\n",
  )
}

test "new limits reopen above_max, but never a safety stop" {
  before = table_text([
    "tape,10,0,skipped,,,0,0,above_max,it carried its maximum current even at 20 K and 0 T",
    "tape,20,0,lower_bound,150,,25,0,above_max,it carried its maximum current",
    "steep,10,0,bracketed,95,100,8,0,safety_stop,a voltage was above the safety limit",
    "steep,20,0,bracketed,75,80,16,0,safety_stop,a voltage was above the safety limit",
  ])
  after: List<Str> = [
    "tape,10,0,bracketed,195,200,5,0,,",
    "tape,20,0,bracketed,190,195,8,0,,",
    "steep,10,0,bracketed,95,100,8,0,safety_stop,a voltage was above the safety limit",
    "steep,20,0,bracketed,75,80,16,0,safety_stop,a voltage was above the safety limit",
  ]
  var steep = sample("steep", 103, resolution_a: 1)
  steep.simulated.n_value = 50
  wanted = experiment_on([sample("tape", 200, 92, max_a: 300), steep], [10, 20])
  expect_measured(wanted, after, resume: before, summary: "; 2 kept, 0 left out\n")
}

test "a row keeps its earlier bracket only if that lies within the new one" {
  before = table_text([
    "a,20,0,bracketed,75,80,16,0,,",
    "b,20,0,lower_bound,25,,5,0,no_reading,its meters didn't answer",
    "c,20,0,bracketed,75,80,16,0,,",
  ])
  after: List<Str> = [
    "a,20,0,bracketed,75,80,16,0,no_reading,its meters didn't answer",
    "b,20,0,lower_bound,35,,4,0,no_reading,its meters didn't answer",
    "c,20,0,bracketed,71,72,4,0,,",
  ]
  wanted = experiment_on([
    sample("a", 103, resolution_a: 1, silent: [during(32, 33)]),
    sample("b", 103, silent: [during(35, 36)]),
    sample("c", 95, resolution_a: 1),
  ])
  expect_measured(wanted, after, resume: before, summary: "; 0 kept, 0 left out\n")
}

test "a point that's skipped keeps its earlier bracket, with the new reason" {
  wire = sample("wire", 103, resolution_a: 1)
  var wanted = experiment_on([wire], [20], [0, 1, 2], warmings: [warming(151.5, 320, 0.5)])
  wanted.chamber.temperature_k_per_min = 10
  wanted.chamber.settle_timeout_s = 10
  after: List<Str> = [
    "wire,20,0,bracketed,77,78,7,0,,",
    "wire,20,1,bracketed,65,70,6,0,unstable,the chamber didn't settle in time",
    "wire,20,2,lower_bound,1,,2,1,drifted,the chamber didn't stay in tolerance",
  ]
  expect_measured(
    wanted,
    after,
    resume: table_text(["wire,20,1,bracketed,65,70,6,0,,"]),
    summary: "icmap: 2 bracketed, 1 lower_bound, 0 skipped; 3 chamber changes in 391 s of simulated time; 0 kept, 0 left out",
  )
}

test "resuming a finished map changes no row and never moves the chamber" {
  rows: List<Str> = [
    "tape,1,0,skipped,,,0,0,out_of_range,the setting is outside the chamber's range",
    "tape,10,0,skipped,,,0,0,above_max,it carried its maximum current even at 20 K and 0 T",
    "tape,20,0,lower_bound,150,,25,0,above_max,it carried its maximum current",
    "strand,1,0,skipped,,,0,0,out_of_range,the setting is outside the chamber's range",
    "strand,10,0,bracketed,100,105,22,0,,",
    "strand,20,0,bracketed,0,5,1,0,safety_stop,a voltage was above the safety limit",
  ]
  samples = [sample("tape", 200, 92, max_a: 150), sample("strand", 150, 18)]
  wanted = experiment_on(samples, [1, 10, 20])
  expect_measured(wanted, rows, resume: table_text(rows), summary: "; 0 chamber changes")
}

test "a sample that has weakened gets only the safety stop that couldn't be foreseen" {
  before = table_text([
    "tape,10,0,bracketed,99,100,6,0,,",
    "tape,20,0,bracketed,96,97,7,0,,",
    "tape,30,0,bracketed,89,90,41,0,,",
    "wire,10,0,bracketed,77,78,8,0,,",
    "wire,20,0,bracketed,62,63,12,0,,",
    "wire,30,0,bracketed,36,37,29,0,,",
  ])
  after: List<Text> = [
    "tape,10,0,bracketed,70,70.5,7,0,,",
    "tape,20,0,bracketed,67,67.5,46,0,,",
    "tape,30,0,bracketed,0,80.5,1,0,{stopped}",
    "wire,10,0,bracketed,77.5,78,4,0,,",
    "wire,20,0,bracketed,62,62.5,5,0,,",
    "wire,30,0,bracketed,36,36.5,5,0,,",
  ]
  samples = [sample("tape", 71, 90, resolution_a: 0.5), sample("wire", 83, resolution_a: 0.5)]
  expect_measured(
    quickly_cooled(samples, [10, 20, 30], start_k: 30),
    after,
    resume: before,
    summary: "in 274 s of simulated time; 0 kept, 0 left out\n",
  )
}

test "a new safety stop changes only where its sample's ramps start, and a kept one doesn't" {
  before = table_text([
    "wire,10,0,lower_bound,90,,6,0,above_max,it carried its maximum current",
    "wire,20,0,bracketed,75,80,16,0,,",
    "strand,10,0,bracketed,75,80,7,0,,",
    "strand,20,0,bracketed,60,65,13,0,,",
    "strand,50,0,bracketed,0,5,1,0,{stopped}",
  ])
  after: List<Text> = [
    "wire,4.2,0,skipped,,,0,0,above_max,it carried its maximum current even at 10 K and 0 T",
    "wire,10,0,lower_bound,90,,6,0,above_max,it carried its maximum current",
    "wire,20,0,bracketed,77,78,39,0,,",
    "wire,50,0,bracketed,0,1,1,0,{stopped}",
    "strand,4.2,0,bracketed,82,83,6,0,,",
    "strand,10,0,bracketed,77,78,5,0,,",
    "strand,20,0,bracketed,62,63,6,0,,",
    "strand,50,0,bracketed,0,5,1,0,{stopped}",
  ]
  samples = [sample("wire", 103, max_a: 90, resolution_a: 1), sample("strand", 83, resolution_a: 1)]
  expect_measured(
    quickly_cooled(samples, [4.2, 10, 20, 50], start_k: 50),
    after,
    resume: before,
    summary: "in 453.8 s of simulated time; 2 kept, 0 left out\n",
  )
}

// The ramps at 1 T are 5 K too warm, which this chamber tolerates. So their brackets lie below what
// the samples carried at 2 T, where the touchy one has had a safety stop.
fn with_lower_bracket() -> Experiment {
  var samples = [
    sample("wire", 103, resolution_a: 1),
    sample("touchy", 103, resolution_a: 1, safety_limit_uv: 6),
  ]
  for edit each_sample in samples { each_sample.simulated.upper_field_t = 100 }
  var wanted = experiment_on(samples, [20], [0, 1, 2], warmings: [warming(270, 300, 5)])
  wanted.chamber.temperature_k_per_min = 10
  wanted.chamber.tolerance_k = 5
  wanted
}

test "with no matching row, a ramp starts from a lower bracket, even after a safety stop" {
  after: List<Text> = [
    "wire,20,0,bracketed,77,78,8,0,,",
    "wire,20,1,bracketed,60,61,7,0,,",
    "wire,20,2,bracketed,73,74,39,0,,",
    "touchy,20,0,bracketed,77,84,6,0,{stopped}",
    "touchy,20,1,bracketed,60,61,7,0,,",
    "touchy,20,2,bracketed,72,79,36,0,{stopped}",
  ]
  expect_measured(
    with_lower_bracket(),
    after,
    resume: table_text(["gone,20,0,bracketed,75,80,16,0,,"]),
    summary: "icmap: 6 bracketed, 0 lower_bound, 0 skipped; 3 chamber changes in 390 s of simulated time; 0 kept, 1 left out",
  )
}

test "with any matching row, it starts from the most that was carried" {
  after: List<Text> = [
    "wire,20,0,bracketed,77,78,6,0,,",
    "wire,20,1,bracketed,60,61,7,0,,",
    "wire,20,2,bracketed,73,74,39,0,,",
    "touchy,20,0,bracketed,77,78,6,0,,",
    "touchy,20,1,bracketed,60,61,7,0,,",
    "touchy,20,2,bracketed,72,79,36,0,{stopped}",
  ]
  expect_measured(
    with_lower_bracket(),
    after,
    resume: table_text(["wire,20,0,skipped,,,0,0,unstable,the chamber didn't settle in time"]),
    summary: "icmap: 6 bracketed, 0 lower_bound, 0 skipped; 3 chamber changes in 388 s of simulated time; 0 kept, 0 left out",
  )
}

test "a table that was cut short is refused by every command" {
  cut = table_text(["strand,10,0,bracketed,100,105,22,0,,"]) + "strand,20,0,bracketed,0,5,1,0,"
  wanted = experiment_on([sample("strand", 150, 18)], [10, 20])
  expect icmap(each("measure", "plan", "trace"), wanted, resume: cut) == CommandResult {
    exit_code: 2,
    stderr: "icmap: the earlier table, line 3: a row needs 10 cells, and not 9\n",
  }
}

test "a second --resume is refused by every command, even of the same table" {
  command = each("measure", "plan", "trace")
  options = each("--resume old --resume other", "--resume=old --resume old")
  outcome = run_with_files("{command} in {options}", [
    ("in", json.encode(experiment_on([sample("wire", 103, resolution_a: 1)]))),
    ("old", table_text(["wire,20,0,bracketed,0,1,1,0,{stopped}"])),
    ("other", table_text([])),
  ])
  expect outcome.exit_code == 2 and outcome.stdout == "" and outcome.stderr.contains("--resume")
}
