// Where the chamber is left when a run ends, and what the commands say of it.
import json
import server/scenarios { CommandResult }
import /src/experiment { Experiment, Fields, Park, Temperatures }
import /src/units { Kelvin, Tesla }
import ./harness {
  during, edited, expect_measured, experiment_on, icmap, park_at, run_with_files, sample,
  table_text,
}

with scenarios

// Its route ends at 10 K and 2 T, and the run that measures it takes 1,145 s.
fn two_samples(park: Park?, temperatures_k: Temperatures = [10, 20]) -> Experiment {
  experiment_on([sample("wire"), sample("strand", 150, 18)], temperatures_k, [0, 2], park: park)
}

// What `two_samples` measures, whether or not it parks.
const two_samples_rows: List<Text> = [
  "wire,10,0,bracketed,90,95,7,0,,",
  "wire,10,2,bracketed,70,75,6,0,,",
  "wire,20,0,bracketed,75,80,7,0,,",
  "wire,20,2,bracketed,55,60,12,0,,",
  "strand,10,0,bracketed,100,105,22,0,,",
  "strand,10,2,bracketed,75,80,16,0,,",
  "strand,20,0,bracketed,0,5,1,0,safety_stop,a voltage was above the safety limit",
  "strand,20,2,bracketed,0,5,1,0,safety_stop,a voltage was above the safety limit",
]

// The file of `two_samples`, with this text as its `park`, whether or not that's valid.
fn file_with_park(park: Str) -> Text {
  edited(json.encode(two_samples(none)), `"tolerance_k"`, "\"park\": {park}, \"tolerance_k\"")
}

test "a park that's outside the chamber's range is refused by every command" {
  park = each(
    `{"temperature_k": 40, "field_t": 9.0001}`,
    `{"temperature_k": 1.999, "field_t": 0}`,
    `{"temperature_k": 300.001, "field_t": 0}`,
  )

  command = each("measure", "plan", "trace")
  expect run_with_files("{command} in", [("in", file_with_park(park))]) == CommandResult {
    exit_code: 2,
    stderr: "icmap: \"chamber\": park is outside the chamber's range\n",
  }
}

test "a park needs both values, written like the grid's" {
  park = each(
    `{"temperature_k": 40}`,
    `{"field_t": 0}`,
    `{"temperature_k": 40, "field_t": -1}`,
    `{"temperature_k": 40.0001, "field_t": 0}`,
    `{"temperature_k": 40, "field_t": 0, "stable_s": 1}`,
    "[40, 0]",
  )

  outcome = run_with_files("measure in", [("in", file_with_park(park))])
  expect outcome.exit_code == 2 and outcome.stdout == "" and outcome.stderr.contains("park")
}

test "a park at the edge of the range is accepted" {
  (kelvin, tesla): (Int, Int) = (each(2, 300), each(0, 9))
  outcome = icmap("measure", two_samples(park_at(Kelvin(kelvin), Tesla(tesla))))
  expect outcome.exit_code == 0
    and outcome.stderr.ends_with("; parked at {kelvin} K and {tesla} T\n")
}

test "a park of null is the same as none" {
  command = each("measure", "plan", "trace")
  expect run_with_files("{command} in", [("in", file_with_park("null"))])
    == icmap(command, two_samples(none))
}

test "a run with skipped points and safety stops parks" {
  skip = "skipped,,,0,0,out_of_range,the setting is outside the chamber's range"
  rows: List<Text> = ["wire,1,0,{skip}", "wire,1,2,{skip}"]
    + two_samples_rows[..4]
    + ["strand,1,0,{skip}", "strand,1,2,{skip}"]
    + two_samples_rows[4..]
  expect icmap("measure", two_samples(park_at(40, 0), [1, 10, 20])) == CommandResult {
    stdout: table_text(rows),
    stderr: "icmap: 8 bracketed, 0 lower_bound, 4 skipped; 5 chamber changes in 2945 s of simulated time; parked at 40 K and 0 T\n",
  }
}

test "a run that ends at its park says so, with no further change" {
  expect icmap("measure", two_samples(park_at(10, 2))) == CommandResult {
    stdout: table_text(two_samples_rows),
    stderr: "icmap: 8 bracketed, 0 lower_bound, 0 skipped; 4 chamber changes in 1145 s of simulated time; parked at 10 K and 2 T\n",
  }
}

test "trace ends with the move to park" {
  wanted = experiment_on([sample("wire", max_a: 10)], [20], [2], park: park_at(22, 0))
  outcome = icmap("trace", wanted)
  expect outcome.stdout.lines()[1..] == [
    "0,set_current,wire,0,,,,,,",
    "0,read_current,wire,0,,,,,,",
    "0,move,,,,20,20,2,2,",
    "150,set_current,wire,5,,,,,,",
    "151,read_voltage,wire,5,0.001,20,20,2,2,0.001",
    "151,set_current,wire,10,,,,,,",
    "152,read_voltage,wire,10,0.001,20,20,2,2,0.001",
    "152,set_current,wire,0,,,,,,",
    "152,read_peak,wire,,,,,,,0.001",
    "152,set_current,wire,0,,,,,,",
    "152,read_current,wire,10,,,,,,",
    "153,read_current,wire,5,,,,,,",
    "154,read_current,wire,0,,,,,,",
    "154,read_peak,wire,,,,,,,0.001",
    "154,move,,,,22,22,0,0,",
  ]
  expect outcome.exit_code == 0
  expect outcome.stderr.ends_with(
    "; 2 chamber changes in 274 s of simulated time; parked at 22 K and 0 T\n"
  )
}

test "a resumed run parks, and says so last" {
  var before = copy two_samples_rows, after = copy two_samples_rows
  before[0] = "wire,10,0,skipped,,,0,0,blocked,zero current wasn't confirmed for wire"
  before[2] = "wire,20,0,lower_bound,60,,3,0,no_reading,its meters didn't answer"
  before[4] = "strand,10,0,skipped,,,0,0,blocked,zero current wasn't confirmed for wire"
  after[4] = "strand,10,0,bracketed,100,105,10,0,,"
  expect_measured(
    two_samples(park_at(4.2, 0.5)),
    after,
    resume: table_text(before),
    summary: "; 3 chamber changes in 1029 s of simulated time; 5 kept, 0 left out; parked at 4.2 K and 0.5 T\n",
  )
}

test "with a current left on, the chamber stays where it is, and the run says where" {
  (park, ending): (Park, Str) = each(
    (
      park_at(20, 0),
      "time\nicmap: didn't park, since a current may be on; the chamber stays at 20 K and 2 T\n",
    ),
    (park_at(20, 2), "time; parked at 20 K and 2 T\n"),
  )

  command = each("measure", "trace")
  stuck = sample("wire", stuck: [during(155, 9999)])
  unparked = icmap(command, experiment_on([stuck], [20], [2]))
  expect unparked.exit_code == 1
  expect icmap(command, experiment_on([stuck], [20], [2], park: park))
    == CommandResult { ..unparked, stderr: edited(unparked.stderr, "time\n", ending) }
}

test "a finished map leaves the chamber at its start, and the run says so" {
  (park, ending, messages): (Park, Str, List<Str>) = each(
    (
      park_at(40, 0),
      "",
      ["icmap: didn't park, since the map was already finished; the chamber stays at 20 K and 0 T"],
    ),
    (park_at(20, 0), "; parked at 20 K and 0 T", []),
  )

  summary = "; 0 chamber changes in 0 s of simulated time; 8 kept, 0 left out{ending}\n"
  finished = table_text(two_samples_rows)
  expect_measured(
    two_samples(park),
    two_samples_rows,
    resume: finished,
    summary: summary,
    messages: messages,
  )
}

test "plan lists the park last, unless the route ends there" {
  route = "20,2,120\n20,0,120\n10,0,600\n10,2,120\n"
  (temperatures_k, park, lines): (Temperatures, Park, Text) = each(
    ([1, 10, 20], park_at(40, 0), "{route}40,0,1800\n"),
    ([10, 20], park_at(10, 2), route),
    ([10, 20], park_at(300, 9), "{route}300,9,17400\n"),
    ([10, 20], park_at(20, 0), "{route}20,0,600\n"),
    ([1], park_at(40, 0), "40,0,1200\n"),
    ([1], park_at(20, 0), ""),
  )

  expect icmap("plan", two_samples(park, temperatures_k))
    == CommandResult { stdout: "temperature_k,field_t,travel_s\n{lines}" }
}

test "plan parks from the last setting that's unfinished, and not for a finished map" {
  (first_row, lines): (Int, Str) = each((0, ""), (1, "10,0,600\n10,2,120\n"))
  before = table_text(two_samples_rows[first_row..])
  expect icmap("plan", two_samples(park_at(10, 2)), resume: before)
    == CommandResult { stdout: "temperature_k,field_t,travel_s\n{lines}" }
}

test "a run that's blocked to the end stays at the last setting that it reached" {
  samples = [sample("tape", 101, 90), sample("wire", 103, stuck: [during(155, 9999)])]
  var wanted = experiment_on(samples, [20], [0, 2], park: park_at(40, 0))
  wanted.chamber.temperature_k_per_min = 10
  outcome = icmap("measure", wanted)
  expect outcome.stdout == table_text([
    "tape,20,0,skipped,,,0,0,blocked,zero current wasn't confirmed for wire",
    "tape,20,2,bracketed,75,80,16,0,,",
    "wire,20,0,skipped,,,0,0,blocked,zero current wasn't confirmed for wire",
    "wire,20,2,lower_bound,25,,6,0,supply_fault,its supply didn't give the current that was set",
  ])
  expect outcome.exit_code == 1
  expect outcome.stderr.lines()[1]
    == "icmap: didn't park, since a current may be on; the chamber stays at 20 K and 2 T"
}

// Its tape carries its maximum at 20 K and 2 T, so it needs no ramp at any milder setting.
fn strong_tape(temperatures_k: Temperatures, fields_t: Fields, park: Park) -> Experiment {
  var wanted =
    experiment_on([sample("tape", 101, 90, max_a: 40)], temperatures_k, fields_t, park: park)
  wanted.chamber.temperature_k_per_min = 10
  wanted
}

const strong_tape_rows: List<Str> = [
  "tape,1,2,skipped,,,0,0,out_of_range,the setting is outside the chamber's range",
  "tape,20,2,lower_bound,40,,8,0,above_max,it carried its maximum current",
]

test "a map with a row that's out of range is finished, for measure and for plan" {
  var wanted = strong_tape([1, 20], [2], park_at(40, 0))
  wanted.chamber.start_field_t = 5
  before = table_text(strong_tape_rows)
  expect_measured(wanted, strong_tape_rows, resume: before, messages: [
    "icmap: didn't park, since the map was already finished; the chamber stays at 20 K and 5 T",
  ])
  expect icmap("plan", wanted, resume: before)
    == CommandResult { stdout: "temperature_k,field_t,travel_s\n" }
}

test "a map that gains a row parks, though it needs no ramp" {
  var wanted = strong_tape([1, 10, 20], [2], park_at(40, 0))
  wanted.chamber.start_field_t = 5
  after: List<Str> = [
    "tape,1,2,skipped,,,0,0,out_of_range,the setting is outside the chamber's range",
    "tape,10,2,skipped,,,0,0,above_max,it carried its maximum current even at 20 K and 2 T",
    "tape,20,2,lower_bound,40,,8,0,above_max,it carried its maximum current",
  ]
  expect_measured(
    wanted,
    after,
    resume: table_text(strong_tape_rows),
    summary: "icmap: 0 bracketed, 1 lower_bound, 2 skipped; 1 chamber change in 300 s of simulated time; 1 kept, 0 left out; parked at 40 K and 0 T",
  )
}

test "a run parks at the route's last setting, if it didn't go there to measure" {
  rows: List<Str> = [
    "tape,20,0,skipped,,,0,0,above_max,it carried its maximum current even at 20 K and 2 T",
    "tape,20,2,lower_bound,40,,8,0,above_max,it carried its maximum current",
  ]
  expect_measured(
    strong_tape([20], [0, 2], park_at(20, 0)),
    rows,
    summary: "icmap: 0 bracketed, 1 lower_bound, 1 skipped; 2 chamber changes in 280 s of simulated time; parked at 20 K and 0 T",
  )
}
