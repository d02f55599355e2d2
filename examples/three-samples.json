{
  "temperatures_k": [1.5, 4.2, 10, 20, 30],
  "fields_t": [1, 3, 6],
  "chamber": {
    "start_temperature_k": 40,
    "min_temperature_k": 2,
    "max_temperature_k": 300,
    "max_field_t": 9,
    "temperature_k_per_min": 0.5,
    "field_t_per_min": 0.5,
    "tolerance_k": 0.05,
    "simulated": {
      "overshoot_k": 0.4,
      "disturbances": [{ "during": { "from_s": 3768, "until_s": 3790 }, "offset_k": 0.5 }]
    }
  },
  "samples": [
    {
      "name": "REBCO tape",
      "max_current_a": 500,
      "resolution_a": 1,
      "criterion_uv": 1,
      "safety_limit_uv": 100,
      "simulated": {
        "critical_current_a": 560,
        "critical_temperature_k": 92,
        "upper_field_t": 100,
        "noise_uv": 0.01
      }
    },
    {
      "name": "MgB2 wire",
      "max_current_a": 300,
      "resolution_a": 0.5,
      "criterion_uv": 1,
      "safety_limit_uv": 100,
      "reading_s": 1.5,
      "simulated": {
        "critical_current_a": 280,
        "critical_temperature_k": 39,
        "upper_field_t": 16,
        "noise_uv": 0.01
      }
    },
    {
      "name": "Nb3Sn strand",
      "max_current_a": 400,
      "resolution_a": 0.5,
      "criterion_uv": 1,
      "safety_limit_uv": 50,
      "step_percent": 5,
      "simulated": {
        "critical_current_a": 350,
        "critical_temperature_k": 18,
        "upper_field_t": 28,
        "n_value": 40,
        "discharge_s": 10
      }
    }
  ]
}
