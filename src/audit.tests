// Judges a whole run against the rules in NOTES.md, from its journal. It shares no code with the
// ramp or the survey, so that a slip in those can't hide itself.
import ./experiment { Experiment, Sample }
import ./journal { Entry }
import ./ramp { Ramp }
import ./simulation/physics
import ./survey { Survey }
import ./units { Current, Setting }

pub fn audit(wanted: Experiment, results: Survey, entries: [Entry]) {
  expect_safe_commands(wanted, entries)
  expect Set.of(results.points.map(point => point.setting)).size
    == wanted.temperatures_k.size * wanted.fields_t.size
  for point in results.points {
    expect point.outcomes.size == wanted.samples.size
    for channel, outcome in point.outcomes {
      sample = wanted.samples[channel]
      if outcome is :measured(ramp) { expect_true_bracket(sample, point.setting, ramp) }
      if outcome is :skipped(:above_max(_)) {
        expect can_carry(sample, point.setting, sample.max_current_a)
      }

      expect (outcome is :skipped(:out_of_range)) == (point.setting.temperature == 1)
    }
  }
}

fn expect_safe_commands(wanted: Experiment, entries: [Entry]) {
  var is_confirmed_off = wanted.samples.map(_ => false), is_stopped = wanted.samples.map(_ => false)
  for entry in entries {
    match entry.event {
      :move(_) => {
        expect is_confirmed_off.all(is_off => is_off)
        is_stopped = wanted.samples.map(_ => false)
      }
      :set_current(channel, current) => {
        expect current == 0 or not is_stopped[channel]
        expect current <= wanted.samples[channel].max_current_a
        is_confirmed_off[channel] = false
      }
      :read_current(channel, answer) => is_confirmed_off[channel] = answer == 0
      :read_voltage(channel, none) => is_stopped[channel] = true
      :read_voltage(channel, some(reading)) => {
        limit = wanted.samples[channel].safety_limit_uv
        if not (-limit <= reading.voltage <= limit) { is_stopped[channel] = true }
      }
    }
  }
}

// The bracket holds the simulated sample's real limit, at some temperature within the tolerance.
fn expect_true_bracket(sample: Sample, setting: Setting, ramp: Ramp) {
  expect can_carry(sample, setting, ramp.bracket.low)
  if ramp.bracket.high is some(high) {
    lowest = physics.critical_current(sample.simulated, setting.temperature + 0.1, setting.field)
    expect F64(high) > lowest * apparent_limit(sample, -F64(sample.simulated.noise_uv))
  }
}

// The meter rounds to a thousandth of the criterion, which with an n of 25 is 0.002% of the
// current.
fn can_carry(sample: Sample, setting: Setting, current: Current) -> Bool {
  highest = physics.critical_current(sample.simulated, setting.temperature - 0.1, setting.field)
  F64(current) <= highest * apparent_limit(sample, F64(sample.simulated.noise_uv)) * 1.00002
}

// Where the limit seems to be, as a multiple of the real one, if the meter reads this much too low.
fn apparent_limit(sample: Sample, error_uv: F64) -> F64 {
  max(1.0 + error_uv / F64(sample.criterion_uv), 0.0).pow(1.0 / F64(sample.simulated.n_value))
}
