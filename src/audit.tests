// Judges a whole run against the rules in NOTES.md, from its journal. It shares no code with the
// ramp or the survey, so that a slip in those can't hide itself.
import ./experiment { ChamberSpec, Experiment, Sample }
import ./instruments { Conditions, Reading }
import ./journal { Entry }
import ./ramp { Ending, Ramp }
import ./simulation/physics
import ./survey { Survey }
import ./units { Current, Setting }

pub fn audit(wanted: Experiment, results: Survey, entries: [Entry]) {
  expect_safe_commands(wanted, entries)
  expect Set.of(results.points.map(point => point.setting)).size
    == wanted.temperatures_k.size * wanted.fields_t.size
  for point in results.points {
    expect point.outcomes.size == wanted.samples.size
    stay = stay_at(point.setting, entries)
    for channel, outcome in point.outcomes {
      sample = wanted.samples[channel]
      steps = steps_of(channel, stay)
      if outcome is :measured(ramp) {
        expect_true_bracket(sample, point.setting, ramp)
        expect_bracket_was_read(wanted.chamber, sample, point.setting, steps, ramp)
        expect_ending_had_cause(wanted.chamber, sample, point.setting, steps, ramp)
      } else {
        expect steps.is_empty()
      }

      if outcome is :skipped(:above_max(_)) {
        expect can_carry(sample, point.setting, sample.max_current_a)
      }

      expect (outcome is :skipped(:out_of_range)) == (point.setting.temperature == 1)
    }
  }
}

fn expect_safe_commands(wanted: Experiment, entries: [Entry]) {
  var is_confirmed_off = wanted.samples.map(_ => false), is_stopped = wanted.samples.map(_ => false)
  for entry in entries {
    match entry.event {
      :move(_) => {
        expect is_confirmed_off.all(is_off => is_off)
        is_stopped = wanted.samples.map(_ => false)
      }
      :set_current(channel, current) => {
        expect current == 0 or not is_stopped[channel]
        expect current <= wanted.samples[channel].max_current_a
        is_confirmed_off[channel] = false
      }
      :read_current(channel, answer) => is_confirmed_off[channel] = answer == 0
      :read_voltage(channel, none) => is_stopped[channel] = true
      :read_voltage(channel, some(reading)) => {
        limit = wanted.samples[channel].safety_limit_uv
        if not (-limit <= reading.voltage <= limit) { is_stopped[channel] = true }
      }
    }
  }
}

// The entries from the one move to this setting until the next move, if the chamber went there.
fn stay_at(setting: Setting, entries: [Entry]) -> [Entry] {
  expect entries.count(entry => entry.event == :move(setting)) <= 1
  start = entries.find_where(entry => entry.event == :move(setting)) else return entries[..0]
  length =
    entries[start + 1..].find_where(entry => entry.event is :move(_)) else return entries[start..]
  entries[start..start + 1 + length]
}

// A current that was set, and the meters' answer for it.
data Step { current: Current, answer: Reading? }

fn steps_of(channel: Int, stay: [Entry]) -> List<Step> {
  var steps = List<Step>(), unread: Current = 0
  for entry in stay {
    match entry.event {
      :set_current(whose, current) if whose == channel => {
        expect unread == 0
        unread = current
      }
      :read_voltage(whose, answer) if whose == channel => {
        expect unread > 0
        steps.push(Step { current: unread, answer })
        unread = 0
      }
      else => {}
    }
  }

  steps
}

fn is_held(chamber: ChamberSpec, setting: Setting, seen: Conditions) -> Bool {
  [seen.coldest, seen.warmest].all(t => (t - setting.temperature).abs() <= chamber.tolerance_k)
    and [seen.weakest, seen.strongest].all(b => (b - setting.field).abs() <= chamber.tolerance_t)
}

// The ends are the closest good readings on each side of the criterion, and the counts are right.
fn expect_bracket_was_read(
  chamber: ChamberSpec,
  sample: Sample,
  setting: Setting,
  steps: [Step],
  ramp: Ramp,
) {
  var carried = List<Current>(), not_carried = List<Current>(), readings = 0, discarded = 0
  for step in steps {
    reading = step.answer else continue
    readings += 1
    if not is_held(chamber, setting, reading.conditions) {
      discarded += 1
    } else if reading.current == step.current {
      is_carried = reading.voltage.abs() <= sample.criterion_uv
      if is_carried { carried.push(step.current) } else { not_carried.push(step.current) }
    }
  }

  expect ramp.bracket.low == (carried.max() else 0) and ramp.bracket.high == not_carried.min()
  expect ramp.readings == readings and ramp.discarded == discarded
}

// The worst that's wrong with a step, as the ending that it would give.
fn Step.trouble(self, chamber: ChamberSpec, sample: Sample, setting: Setting) -> Ending? {
  reading = @answer else return :no_reading
  if reading.voltage.abs() > sample.safety_limit_uv { return :safety_stop }
  if reading.current != @current { return :supply_fault }
  if is_held(chamber, setting, reading.conditions) { none } else { :drifted }
}

// A ramp only gets past trouble by trying a drifted current again, and only gives up for trouble.
fn expect_ending_had_cause(
  chamber: ChamberSpec,
  sample: Sample,
  setting: Setting,
  steps: [Step],
  ramp: Ramp,
) {
  expect not steps.is_empty()
  for at, step in steps {
    trouble = step.trouble(chamber, sample, setting)
    tries = steps[..at + 1].count(earlier => earlier.current == step.current)
    if steps.get(at + 1) is some(next) {
      expect trouble is none
        or (trouble == :drifted and next.current == step.current and tries <= chamber.max_retries)
    } else if trouble is some(ending) {
      expect ramp.ending == ending
    } else if ramp.bracket.high is some(high) {
      expect ramp.ending == :resolved and high - ramp.bracket.low <= sample.resolution_a
    } else {
      expect ramp.ending == :above_max and ramp.bracket.low == sample.max_current_a
    }
  }
}

// The bracket holds the simulated sample's real limit, at some temperature within the tolerance.
fn expect_true_bracket(sample: Sample, setting: Setting, ramp: Ramp) {
  expect can_carry(sample, setting, ramp.bracket.low)
  if ramp.bracket.high is some(high) {
    lowest = physics.critical_current(sample.simulated, setting.temperature + 0.1, setting.field)
    expect F64(high) > lowest * apparent_limit(sample, -F64(sample.simulated.noise_uv))
  }
}

// The meter rounds to a thousandth of the criterion, which with an n of 25 is 0.002% of the
// current.
fn can_carry(sample: Sample, setting: Setting, current: Current) -> Bool {
  highest = physics.critical_current(sample.simulated, setting.temperature - 0.1, setting.field)
  F64(current) <= highest * apparent_limit(sample, F64(sample.simulated.noise_uv)) * 1.00002
}

// Where the limit seems to be, as a multiple of the real one, if the meter reads this much too low.
fn apparent_limit(sample: Sample, error_uv: F64) -> F64 {
  max(1.0 + error_uv / F64(sample.criterion_uv), 0.0).pow(1.0 / F64(sample.simulated.n_value))
}
