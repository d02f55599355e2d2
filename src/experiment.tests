import ./simulation/models { Disturbance, Period }

// It has every name that README.md lists. The second sample leaves out all that it may.
const full = """
  \{
    "temperatures_k": [4.2, 1e1], "fields_t": [0.0001],
    "chamber": \{
      "start_temperature_k": 40, "start_field_t": 1, "min_temperature_k": 2,
      "max_temperature_k": 300, "max_field_t": 9, "temperature_k_per_min": 0.5,
      "field_t_per_min": 0.25, "tolerance_k": 0.05, "tolerance_t": 0.002, "stable_s": 11,
      "settle_timeout_s": 12, "zero_timeout_s": 13, "max_retries": 14,
      "park": \{ "temperature_k": 4.201, "field_t": 5e-4 },
      "simulated": \{
        "overshoot_k": 0.4, "recovery_s": 15,
        "disturbances": [\{ "during": \{ "from_s": 16, "until_s": 17 }, "offset_k": -0.3 }]
      }
    },
    "samples": [
      \{
        "name": "a", "max_current_a": 500, "resolution_a": 0.000001, "criterion_uv": 0.1,
        "safety_limit_uv": 100, "step_percent": 5, "reading_s": 1.5,
        "simulated": \{
          "critical_current_a": 560, "critical_temperature_k": 92, "upper_field_t": 120,
          "n_value": 40, "normal_ohms": 0.02, "noise_uv": 0.01, "seed": 7, "discharge_s": 18,
          "stuck": [\{ "from_s": 19, "until_s": 20 }], "silent": [\{ "from_s": 21, "until_s": 22 }]
        }
      },
      \{
        "name": "b", "max_current_a": 9, "resolution_a": 1, "criterion_uv": 2, "safety_limit_uv": 3,
        "simulated": \{ "critical_current_a": 4, "critical_temperature_k": 5, "upper_field_t": 6 }
      }
    ]
  }
  """

test "each name in the file is read exactly" {
  wanted = parse(full)
  expect wanted.temperatures_k == [4.2, 10] and wanted.fields_t == [0.0001]
  disturbance = Disturbance { during: Period { from_s: 16, until_s: 17 }, offset_k: -0.3 }
  expect wanted.chamber == ChamberSpec {
    start_temperature_k: 40,
    start_field_t: 1,
    min_temperature_k: 2,
    max_temperature_k: 300,
    max_field_t: 9,
    temperature_k_per_min: 0.5,
    field_t_per_min: 0.25,
    tolerance_k: 0.05,
    tolerance_t: 0.002,
    stable_s: 11,
    settle_timeout_s: 12,
    zero_timeout_s: 13,
    max_retries: 14,
    park: Park { temperature_k: 4.201, field_t: 0.0005 },
    simulated: ChamberModel { overshoot_k: 0.4, recovery_s: 15, disturbances: [disturbance] },
  }

  simulated = SampleModel {
    critical_current_a: 560,
    critical_temperature_k: 92,
    upper_field_t: 120,
    n_value: 40,
    normal_ohms: 0.02,
    noise_uv: 0.01,
    seed: 7,
    discharge_s: 18,
    stuck: [Period { from_s: 19, until_s: 20 }],
    silent: [Period { from_s: 21, until_s: 22 }],
  }

  expect wanted.samples[0] == Sample {
    name: "a",
    max_current_a: 500,
    resolution_a: 0.000001,
    criterion_uv: 0.1,
    safety_limit_uv: 100,
    step_percent: 5,
    reading_s: 1.5,
    simulated,
  }
}

test "a sample's defaults are those in README.md" {
  wanted = parse(full)
  sample = wanted.samples[1]
  model = sample.simulated
  expect sample.step_percent == 10 and sample.reading_s == 1
  expect model.n_value == 25 and model.normal_ohms == 0.1 and model.discharge_s == 2
  expect model.noise_uv == 0 and model.seed == 0
  expect model.stuck.is_empty() and model.silent.is_empty()
}

test "a number that's too fine, or a name that's given twice, is refused" {
  mistake = each(`"safety_limit_uv": 100.0001`, `"safety_limit_uv": 100, "safety_limit_uv": 900`)
  expect parse(full.replace(`"safety_limit_uv": 100`, mistake)) fails json.Error { .. }
}
