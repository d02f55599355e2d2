// These tests run the real main on a simulated machine.
import server/scenarios { CommandResult, run_command }

const small = """
  \{
    "temperatures_k": [20, 1, 40],
    "fields_t": [0, 2],
    "chamber": \{
      "start_temperature_k": 50, "min_temperature_k": 2, "max_temperature_k": 300,
      "max_field_t": 12, "temperature_k_per_min": 2, "field_t_per_min": 0.5,
      "tolerance_k": 0.1
    },
    "samples": [
      \{
        "name": "tape", "max_current_a": 200, "resolution_a": 1,
        "criterion_uv": 1, "safety_limit_uv": 100,
        "simulated": \{ "critical_current_a": 100, "critical_temperature_k": 90, "upper_field_t": 20 }
      },
      \{
        "name": "wire", "max_current_a": 50, "resolution_a": 0.1,
        "criterion_uv": 1, "safety_limit_uv": 100,
        "simulated": \{ "critical_current_a": 40, "critical_temperature_k": 39, "upper_field_t": 10 }
      }
    ]
  }
  """

// Runs a test's commands on a machine whose file `in` holds this experiment.
fn with_experiment(source: Str, scene: fn()) {
  scenarios.run(main, autostart: false, files: [("in", source)], scene)
}

test "plan lists the changes that the chamber can make" with scenarios {
  with_experiment(small, () => {
    expect run_command("plan in") == CommandResult {
      stdout: "temperature_k,field_t,travel_s\n40,2,300\n40,0,240\n20,0,600\n20,2,240\n",
    }
  })
}

// Each mistake replaces one part of the small experiment.
table Mistake      | part: Str           | replacement: Str      | message: Str {
  empty_grid       | "[0, 2]"            | "[]"                  | `"fields_t": can't be empty`
  negative_field   | "[0, 2]"            | "[-1]"                | `"fields_t[0]": must be 0 to 10000`
  no_rate          | "0.5"               | "0"                   | `"chamber.field_t_per_min"`
  backward_range   | "300"               | "1"                   | "min_temperature_k is above max_temperature_k"
  same_names       | "wire"              | "tape"                | "each with its own name"
  unsafe_criterion | `"criterion_uv": 1` | `"criterion_uv": 100` | "has to be above criterion_uv"
  misspelled       | "max_field_t"       | "max_feild_t"         | "max_feild_t"
}

test "a mistake in the file is refused, and named" with scenarios {
  mistake = each(Mistake.all)
  with_experiment(small.replace(mistake.part, mistake.replacement), () => {
    outcome = run_command("plan in")
    expect outcome.exit_code == 2 and outcome.stdout == ""
    expect outcome.stderr.contains(mistake.message)
  })
}

test "a missing file is refused" with scenarios {
  with_experiment(small, () => {
    expect run_command("plan x")
      == CommandResult { exit_code: 2, stderr: "icmap: \"x\": no such file or folder\n" }
  })
}
