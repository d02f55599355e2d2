import ./models { Exponent }
import /src/fixtures { tape, tape_model }
import /src/units { Current, Field, PositiveCurrent, Temperature }

test "the voltage meets the criterion at the limit, and is steep around it" {
  expect voltage(tape(), 75, 50, 0) == 1 and voltage(tape(), 48, 50, 3) == 1
  expect voltage(tape(), 3, 50, 12) == 1  // In floats, this limit comes to just under 3 A.
  expect voltage(tape(), 50, 50, 0) == 0.001
  expect voltage(tape(), 82.5, 50, 0) == 10.835
}

test "a voltage is above the criterion just when the current is above the limit" (
  limit: PositiveCurrent,
  nanovolts: u16,
  n_value: Exponent,
  microamps_past: i8,
) {
  // With this resistance, Ohm's law is above the criterion at any current.
  model = SampleModel { ..tape_model, critical_current_a: limit, n_value, normal_ohms: 1000 }
  sample = Sample { ..tape("a", model), criterion_uv: Microvolts.units(Int(nanovolts) + 1) }
  current = max(limit + Amps.units(microamps_past), 0)
  expect (voltage(sample, current, 0, 0) > sample.criterion_uv) == (current > limit)
}

test "a sample that's too warm, or in too strong a field, is a resistor" {
  expect critical_current(tape_model, 100, 0) == 0.0 and critical_current(tape_model, 50, 15) == 0.0
  expect voltage(tape(), 2, 150, 0) == 200_000 and voltage(tape(), 0, 150, 0) == 0
}

test "harsher conditions never lower the voltage" (
  sample: Sample,
  current: Current,
  temperatures: (Temperature, Temperature),
  fields: (Field, Field),
) {
  expect voltage(sample, current, min(temperatures.0, temperatures.1), min(fields.0, fields.1))
    <= voltage(sample, current, max(temperatures.0, temperatures.1), max(fields.0, fields.1))
}
