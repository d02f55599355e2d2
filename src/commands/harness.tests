// What the tests in this folder share. They run the real main on a simulated machine.
import json
import server/scenarios { CommandResult }
import /src/experiment { ChamberSpec, Experiment, Fields, Name, Park, Sample, Temperatures }
import /src/main
import /src/simulation/models { ChamberModel, Disturbance, Offset, Period, SampleModel }
import /src/units { Current, Field, PositiveCurrent, Seconds, Temperature, Voltage }

// A file as a user would write it, which leaves out every name that has a default.
pub const small_file = """
  \{
    "temperatures_k": [20, 1, 40],
    "fields_t": [0, 2],
    "chamber": \{
      "start_temperature_k": 50, "min_temperature_k": 2, "max_temperature_k": 300,
      "max_field_t": 12, "temperature_k_per_min": 2, "field_t_per_min": 0.5,
      "tolerance_k": 0.1
    },
    "samples": [
      \{
        "name": "tape", "max_current_a": 200, "resolution_a": 1,
        "criterion_uv": 1, "safety_limit_uv": 100,
        "simulated": \{ "critical_current_a": 100, "critical_temperature_k": 90, "upper_field_t": 20 }
      },
      \{
        "name": "wire", "max_current_a": 50, "resolution_a": 0.1,
        "criterion_uv": 1, "safety_limit_uv": 100,
        "simulated": \{ "critical_current_a": 40, "critical_temperature_k": 39, "upper_field_t": 10 }
      }
    ]
  }
  """

// `amps` and `kelvin` are its Ic0 and Tc. With the defaults, its limit is 75 A at 20 K, and it's a
// resistor above 40 K.
pub fn sample(
  name: Name,
  amps: Current = 100,
  kelvin: Temperature = 40,
  max_a: PositiveCurrent = 200,
  resolution_a: PositiveCurrent = 5,
  safety_limit_uv: Voltage = 100,
  stuck: List<Period> = [],
  silent: List<Period> = [],
) -> Sample {
  Sample {
    name,
    max_current_a: max_a,
    resolution_a,
    criterion_uv: 1,
    safety_limit_uv,
    simulated: SampleModel {
      critical_current_a: amps,
      critical_temperature_k: kelvin,
      upper_field_t: 20,
      stuck,
      silent,
    },
  }
}

pub fn during(from_s: Seconds, until_s: Seconds) -> Period { Period { from_s, until_s } }

pub fn warming(from_s: Seconds, until_s: Seconds, offset_k: Offset) -> Disturbance {
  Disturbance { during: during(from_s, until_s), offset_k }
}

pub fn park_at(temperature_k: Temperature, field_t: Field) -> Park {
  Park { temperature_k, field_t }
}

// The chamber starts at 20 K and 0 T, so on the default grid, the first step is set at 30 s. A
// kelvin takes a minute, and so does a tesla.
pub fn experiment_on(
  samples: List<Sample>,
  temperatures_k: Temperatures = [20],
  fields_t: Fields = [0],
  warmings: List<Disturbance> = [],
  park: Park? = none,
) -> Experiment {
  chamber = ChamberSpec {
    start_temperature_k: 20,
    min_temperature_k: 2,
    max_temperature_k: 300,
    max_field_t: 9,
    temperature_k_per_min: 1,
    field_t_per_min: 1,
    tolerance_k: 0.05,
    park,
    simulated: ChamberModel { disturbances: warmings },
  }

  Experiment { temperatures_k, fields_t, chamber, samples }
}

// The reason and the note of a safety stop's row.
pub const stopped = "safety_stop,a voltage was above the safety limit"

pub fn table_text(lines: [Str], ending: Str = "\n") -> Text {
  header = "sample,temperature_k,field_t,status,low_a,high_a,readings,discarded,reason,note"
  "{header}{ending}{lines.map(line => "{line}{ending}").join("")}"
}

// For a mistake that an Experiment can't hold. The test fails unless `part` is there to be
// replaced.
pub fn edited(source: Str, part: Str, replacement: Str) -> Text {
  expect source.contains(part)
  source.replace(part, replacement)
}

// Runs icmap on a new machine that has just these files.
pub fn run_with_files(arguments: Str, files: [(Str, [u8])]) -> CommandResult {
  var outcome: CommandResult? = none
  scenarios.run(main.main, autostart: false, files: files, () => {
    outcome = scenarios.run_command(arguments)
  })

  outcome else panic("the scene has run")
}

// Runs a command on an experiment. `resume` is the text of an earlier table.
pub fn icmap(command: Str, wanted: Experiment, resume: Str? = none) -> CommandResult {
  source = json.encode(wanted)
  table = resume else return run_with_files("{command} in", [("in", source)])
  run_with_files("{command} in --resume old", [("in", source), ("old", table)])
}

// `measure` prints just these rows, and exits with 0. Its summary contains `summary`, and only
// `messages` follow that. `trace` says the same on standard error.
pub fn expect_measured(
  wanted: Experiment,
  rows: [Str],
  resume: Str? = none,
  summary: Str = "",
  messages: [Str] = [],
) {
  outcome = icmap("measure", wanted, resume)
  expect outcome.stdout == table_text(rows) and outcome.exit_code == 0
  expect outcome.stderr.contains(summary) and outcome.stderr.lines()[1..] == messages
  expect icmap("trace", wanted, resume).stderr == outcome.stderr
}
