// These tests run the real main on a simulated machine.
import server/scenarios { CommandResult, run_command }

const small = """
  \{
    "temperatures_k": [20, 1, 40],
    "fields_t": [0, 2],
    "chamber": \{
      "start_temperature_k": 50, "min_temperature_k": 2, "max_temperature_k": 300,
      "max_field_t": 12, "temperature_k_per_min": 2, "field_t_per_min": 0.5,
      "tolerance_k": 0.1
    },
    "samples": [
      \{
        "name": "tape", "max_current_a": 200, "resolution_a": 1,
        "criterion_uv": 1, "safety_limit_uv": 100,
        "simulated": \{ "critical_current_a": 100, "critical_temperature_k": 90, "upper_field_t": 20 }
      },
      \{
        "name": "wire", "max_current_a": 50, "resolution_a": 0.1,
        "criterion_uv": 1, "safety_limit_uv": 100,
        "simulated": \{ "critical_current_a": 40, "critical_temperature_k": 39, "upper_field_t": 10 }
      }
    ]
  }
  """

// Runs a test's commands on a machine whose file `in` holds this experiment.
fn with_experiment(source: Str, scene: fn()) {
  scenarios.run(main, autostart: false, files: [("in", source)], scene)
}

test "plan lists the changes that the chamber can make" with scenarios {
  with_experiment(small, () => {
    expect run_command("plan in") == CommandResult {
      stdout: "temperature_k,field_t,travel_s\n40,2,300\n40,0,240\n20,0,600\n20,2,240\n",
    }
  })
}

// Leaves out the counts of readings, and the notes.
fn brief_rows(output: Str) -> List<Text> {
  output.lines().map(line => {
    cells = line.split(',').list()
    "{cells[..6].join(",")},{cells[8]}"
  })
}

// The limits were worked out by hand: 95.06, 76.11, 80.25, 61.49, 29.48 and 15.65 A.
test "measure prints a row for each sample at each setting" with scenarios {
  with_experiment(small, () => {
    outcome = run_command("measure in")
    expect brief_rows(outcome.stdout) == [
      "sample,temperature_k,field_t,status,low_a,high_a,reason",
      "tape,1,0,skipped,,,out_of_range",
      "tape,1,2,skipped,,,out_of_range",
      "tape,20,0,bracketed,95,96,",
      "tape,20,2,bracketed,76,77,",
      "tape,40,0,bracketed,80,81,",
      "tape,40,2,bracketed,61,62,",
      "wire,1,0,skipped,,,out_of_range",
      "wire,1,2,skipped,,,out_of_range",
      "wire,20,0,bracketed,29.4,29.5,",
      "wire,20,2,bracketed,15.6,15.7,",
      "wire,40,0,bracketed,0,0.1,safety_stop",
      "wire,40,2,bracketed,0,0.1,safety_stop",
    ]
    expect outcome.exit_code == 0
    expect outcome.stderr.starts_with(
      "icmap: 8 bracketed, 0 lower_bound, 4 skipped; 4 chamber changes"
    )
  })
}

test "a current that's left on is reported, with what was measured" with scenarios {
  stuck = `"upper_field_t": 20, "stuck": [{"from_s": 335, "until_s": 9999}]`
  with_experiment(small.replace(`"upper_field_t": 20`, stuck), () => {
    outcome = run_command("measure in")
    expect outcome.exit_code == 1
    expect outcome.stdout.lines()[5..7] == [
      "tape,40,0,skipped,,,0,0,blocked,zero current wasn't confirmed for tape",
      "tape,40,2,lower_bound,5,,6,0,supply_fault,its supply didn't give the current that was set",
    ]
    expect outcome.stderr.ends_with("icmap: at the end, zero current wasn't confirmed for tape\n")
  })
}

test "a point that's skipped for a neighbor's result names that neighbor" with scenarios {
  with_experiment(small.replace(`"max_current_a": 200`, `"max_current_a": 70`), () => {
    expect run_command("measure in").stdout.lines()[3]
      == "tape,20,0,skipped,,,0,0,above_max,it carried its maximum current even at 40 K and 0 T"
  })
}

test "a ramp with no good reading is a skipped point" with scenarios {
  silent = `"upper_field_t": 20, "silent": [{"from_s": 300, "until_s": 335}]`
  with_experiment(small.replace(`"upper_field_t": 20`, silent), () => {
    expect run_command("measure in").stdout.lines()[6]
      == "tape,40,2,skipped,,,0,0,no_reading,its meters didn't answer"
  })
}

test "trace lists the commands and readings of the same run" with scenarios {
  with_experiment(small, () => {
    outcome = run_command("trace in")
    lines = outcome.stdout.lines()
    expect lines[..6] == [
      "time_s,event,sample,current_a,voltage_uv,coldest_k,warmest_k,weakest_t,strongest_t,peak_uv",
      "0,set_current,tape,0,,,,,,",
      "0,set_current,wire,0,,,,,,",
      "0,read_current,tape,0,,,,,,",
      "0,read_current,wire,0,,,,,,",
      "0,move,,,,40,40,2,2,",
    ]
    expect lines.has("331,read_voltage,tape,1,0.001,40,40,2,2,0.001")
    expect lines.has("331,read_voltage,wire,0.1,10000,40,40,2,2,10000")
    expect outcome.exit_code == 0 and outcome.stderr == run_command("measure in").stderr
  })
}

// An experiment at 20 K, where the chamber starts, so the first step is set at 30 s. Each of the
// `warmings` is the start, the end and the size of a disturbance.
fn at_20_k(warmings: [(Str, Str, Str)], samples: [Text]) -> Text {
  disturbances = warmings.map(((from, until, offset)) => {
    "\{\"during\": \{\"from_s\": {from}, \"until_s\": {until}}, \"offset_k\": {offset}}"
  })

  """
    \{
      "temperatures_k": [20], "fields_t": [0],
      "chamber": \{
        "start_temperature_k": 20, "start_field_t": 0, "min_temperature_k": 2,
        "max_temperature_k": 300, "max_field_t": 9, "temperature_k_per_min": 1,
        "field_t_per_min": 1, "tolerance_k": 0.05,
        "simulated": \{ "disturbances": [{disturbances.join(", ")}] }
      },
      "samples": [{samples.join(", ")}]
    }
    """
}

// At 20 K its limit is 75 A, and above 40 K it's a resistor. `more` goes in its `simulated`.
fn wire(name: Str = "wire", more: Str = "") -> Text {
  """
    \{
      "name": "{name}", "max_current_a": 200, "resolution_a": 5,
      "criterion_uv": 1, "safety_limit_uv": 100,
      "simulated": \{
        "critical_current_a": 100, "critical_temperature_k": 40, "upper_field_t": 20 {more}
      }
    }
    """
}

fn expect_rows(source: Str, rows: [Str]) {
  with_experiment(source, () => {
    outcome = run_command("measure in")
    expect outcome.stdout.lines()[1..] == rows and outcome.exit_code == 0
  })
}

const stopped = "safety_stop,a voltage was above the safety limit"

// Each mistake replaces one part of the small experiment.
table Mistake      | part: Str           | replacement: Str      | message: Str {
  empty_grid       | "[0, 2]"            | "[]"                  | `"fields_t": can't be empty`
  negative_field   | "[0, 2]"            | "[-1]"                | `"fields_t[0]": must be 0 to 10000`
  no_rate          | "0.5"               | "0"                   | `"chamber.field_t_per_min"`
  backward_range   | "300"               | "1"                   | "min_temperature_k is above max_temperature_k"
  same_names       | "wire"              | "tape"                | "each with its own name"
  unsafe_criterion | `"criterion_uv": 1` | `"criterion_uv": 100` | "has to be above criterion_uv"
  misspelled       | "max_field_t"       | "max_feild_t"         | "max_feild_t"
}

test "a mistake in the file is refused, and named" with scenarios {
  mistake = each(Mistake.all)
  with_experiment(small.replace(mistake.part, mistake.replacement), () => {
    outcome = run_command("plan in")
    expect outcome.exit_code == 2 and outcome.stdout == ""
    expect outcome.stderr.contains(mistake.message)
  })
}

test "noise that's more than half of the criterion is refused, and its sample named"
    with scenarios {
  loud = wire("loud", ", \"noise_uv\": {each("1.1", "0.501")}, \"seed\": 1")
    .replace(`"resolution_a": 5`, `"resolution_a": 1`)
  (samples, place): (List<Text>, Int) = each(([loud], 0), ([wire(), loud], 1))
  command = each("measure", "plan", "trace")
  with_experiment(at_20_k([], samples), () => {
    expect run_command("{command} in") == CommandResult {
      exit_code: 2,
      stderr: "icmap: samples[{place}] (loud): noise_uv can't be more than half of criterion_uv\n",
    }
  })
}

test "noise of exactly half the criterion is accepted" with scenarios {
  noisy = wire("wire", `, "n_value": 60, "noise_uv": 0.5`)
    .replace(`"critical_current_a": 100`, `"critical_current_a": 96`)
  expect_rows(at_20_k([], [noisy]), ["wire,20,0,bracketed,70,75,15,0,,"])
}

test "noise that's accepted can still make a reading negative, or unsafe" with scenarios {
  // At 75 A the real voltage is 1 µV, which is safe.
  touchy = wire("wire", `, "noise_uv": 0.5, "seed": 1`)
    .replace(`"safety_limit_uv": 100`, `"safety_limit_uv": 1.001`)
  with_experiment(at_20_k([], [touchy]), () => {
    expect run_command("trace in").stdout.contains(",-0.")
    expect run_command("measure in").stdout.lines()[1] == "wire,20,0,bracketed,70,75,15,0,{stopped}"
  })
}

test "a missing file is refused" with scenarios {
  with_experiment(small, () => {
    expect run_command("plan x")
      == CommandResult { exit_code: 2, stderr: "icmap: \"x\": no such file or folder\n" }
  })
}

fn table_text(lines: [Str], ending: Str = "\n") -> Text {
  header = "sample,temperature_k,field_t,status,low_a,high_a,readings,discarded,reason,note"
  "{header}{ending}{lines.map(line => "{line}{ending}").join("")}"
}

// Runs a test's commands on a machine that also has this table, in the file `old`.
fn with_table(source: Str, table: Str, scene: fn()) {
  scenarios.run(main, autostart: false, files: [("in", source), ("old", table)], scene)
}

test "a table that's empty, missing or not text is refused" with scenarios {
  (name, message): (Str, Str) =
    each(("old", "line 1: the table is empty"), ("x", "no such file"), ("binary", "UTF-8"))

  with_table(small, "", () => {
    scenarios.write_file("binary", [u8(0xff)])
    outcome = run_command("measure in --resume {name}")
    expect outcome.exit_code == 2 and outcome.stdout == "" and outcome.stderr.contains(message)
  })
}

test "a header alone gives the same run as no table" with scenarios {
  command = each("measure", "plan", "trace")
  with_table(small, table_text([]), () => {
    fresh = run_command("{command} in")
    stderr = fresh.stderr.replace("time\n", "time; 0 kept, 0 left out\n")
    expect run_command("{command} in --resume old") == CommandResult { ..fresh, stderr }
  })
}
