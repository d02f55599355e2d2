// Which files the commands accept, and how they refuse the others.
import server/scenarios { CommandResult }
import /src/experiment { Sample }
import ./harness {
  edited, expect_measured, experiment_on, icmap, run_with_files, sample, small_file, stopped,
  table_text,
}

with scenarios

// Each mistake replaces one part of the small file.
table Mistake      | part: Str           | replacement: Str      | message: Str {
  empty_grid       | "[0, 2]"            | "[]"                  | `"fields_t": can't be empty`
  negative_field   | "[0, 2]"            | "[-1]"                | `"fields_t[0]": must be 0 to 10000`
  no_rate          | "0.5"               | "0"                   | `"chamber.field_t_per_min"`
  backward_range   | "300"               | "1"                   | "min_temperature_k is above max_temperature_k"
  same_names       | "wire"              | "tape"                | "each with its own name"
  unsafe_criterion | `"criterion_uv": 1` | `"criterion_uv": 100` | "has to be above criterion_uv"
  misspelled       | "max_field_t"       | "max_feild_t"         | "max_feild_t"
}

test "a mistake in the file is refused, and named" {
  mistake = each(Mistake.all)
  outcome =
    run_with_files("plan in", [("in", edited(small_file, mistake.part, mistake.replacement))])
  expect outcome.exit_code == 2 and outcome.stdout == ""
  expect outcome.stderr.contains(mistake.message)
}

test "a missing file is refused" {
  expect run_with_files("plan x", [("in", small_file)])
    == CommandResult { exit_code: 2, stderr: "icmap: \"x\": no such file or folder\n" }
}

test "noise that's more than half of the criterion is refused, and its sample named" {
  var loud = sample("loud", resolution_a: 1)
  loud.simulated.noise_uv = each(1.1, 0.501)
  loud.simulated.seed = 1
  (samples, place): (List<Sample>, Int) = each(([loud], 0), ([sample("wire"), loud], 1))
  expect icmap(each("measure", "plan", "trace"), experiment_on(samples)) == CommandResult {
    exit_code: 2,
    stderr: "icmap: samples[{place}] (loud): noise_uv can't be more than half of criterion_uv\n",
  }
}

test "noise of exactly half the criterion is accepted" {
  var noisy = sample("wire", 96)
  noisy.simulated.n_value = 60
  noisy.simulated.noise_uv = 0.5
  expect_measured(experiment_on([noisy]), ["wire,20,0,bracketed,70,75,15,0,,"])
}

test "noise that's accepted can still make a reading negative, or unsafe" {
  // At 75 A the real voltage is 1 µV, which is safe.
  var touchy = sample("wire", safety_limit_uv: 1.001)
  touchy.simulated.noise_uv = 0.5
  touchy.simulated.seed = 1
  expect icmap("trace", experiment_on([touchy])).stdout.contains(",-0.")
  expect_measured(experiment_on([touchy]), ["wire,20,0,bracketed,70,75,15,0,{stopped}"])
}

test "a table that's empty, missing or not text is refused" {
  (name, message): (Str, Str) =
    each(("old", "line 1: the table is empty"), ("x", "no such file"), ("binary", "UTF-8"))

  files: List<(Str, [u8])> = [("in", small_file), ("old", ""), ("binary", [u8(0xff)])]
  outcome = run_with_files("measure in --resume {name}", files)
  expect outcome.exit_code == 2 and outcome.stdout == "" and outcome.stderr.contains(message)
}

test "a header alone gives the same run as no table" {
  command = each("measure", "plan", "trace")
  fresh = run_with_files("{command} in", [("in", small_file)])

  // `plan` has no summary.
  stderr = if command == "plan" {
    ""
  } else {
    edited(fresh.stderr, "time\n", "time; 0 kept, 0 left out\n")
  }

  expect run_with_files("{command} in --resume old", [("in", small_file), ("old", table_text([]))])
    == CommandResult { ..fresh, stderr }
}
