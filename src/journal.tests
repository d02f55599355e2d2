// Audits whole runs, with generated samples and faults, against the rules in NOTES.md.
import ./experiment { ChamberSpec, Sample }
import ./fixtures { small_chamber, tape, tape_model }
import ./ramp { Ramp }
import ./simulation/cryostat { Cryostat }
import ./simulation/models { ChamberModel, Disturbance, Period, SampleModel }
import ./simulation/physics
import ./simulation/rack { Rack }
import ./units { Field, Kelvin, Temperature }

// The chamber is quick and the times are small, so that faults often land in the middle of a ramp.
data Spell { start: u8, length: u8 }

data Specimen {
  amps: u8,
  critical_kelvin: u8,
  max_amps: u8,
  is_touchy: Bool,
  is_slow: Bool,
  stuck: Spell?,
  silent: Spell?,
}

data Trial { first: Specimen, others: [Specimen?; 2], bumps: [(Spell, i8)?; 4], is_wide: Bool }

fn Spell.period(self) -> Period {
  from_s = Seconds.units(Int(@start) * 1700)
  Period { from_s, until_s: from_s + Seconds.units(Int(@length) * 300 + 1) }
}

fn periods(spell: Spell?) -> List<Period> {
  if spell is some(one) { [one.period()] } else { [] }
}

fn Specimen.sample(self, channel: Int) -> Sample {
  model = SampleModel {
    ..tape_model,
    critical_current_a: Amps(@amps),
    critical_temperature_k: Kelvin(@critical_kelvin) + 20,
    stuck: periods(@stuck),
    silent: periods(@silent),
  }

  Sample {
    ..tape("sample {channel}", model),
    max_current_a: Amps(@max_amps) + 0.5,
    safety_limit_uv: if @is_touchy { 2 } else { 100 },
    reading_s: if @is_slow { 1.3 } else { 1 },
  }
}

fn Trial.experiment(self) -> Experiment {
  specimens = [@first] + @others.filter_map(specimen => specimen)
  disturbances = @bumps.filter_map(bump => bump.map(((spell, size)) => Disturbance {
    during: spell.period(),
    offset_k: Kelvin.units(Int(size) * 50),
  }))

  Experiment {
    temperatures_k: if @is_wide { [10, 30, 1, 20] } else { [10] },
    fields_t: [0, 5],
    chamber: ChamberSpec {
      ..small_chamber(),
      temperature_k_per_min: 600,
      field_t_per_min: 300,
      stable_s: 3,
      settle_timeout_s: 20,
      zero_timeout_s: 10,
      simulated: ChamberModel { overshoot_k: 0.5, recovery_s: 5, disturbances },
    },
    samples: List.filled_by(specimens.size, channel => specimens[channel].sample(channel)),
  }
}

fn simulated_run(wanted: Experiment) -> (Survey, List<Entry>) {
  with Chamber = Cryostat(wanted.chamber) {
    with Probes = Rack(wanted.samples) { record_run(wanted) }
  }
}

fn expect_safe_commands(wanted: Experiment, entries: [Entry]) {
  var is_confirmed_off = wanted.samples.map(_ => false), is_stopped = wanted.samples.map(_ => false)
  for entry in entries {
    match entry.event {
      :move(_) => {
        expect is_confirmed_off.all(is_off => is_off)
        is_stopped = wanted.samples.map(_ => false)
      }
      :set_current(channel, current) => {
        expect current == 0 or not is_stopped[channel]
        expect current <= wanted.samples[channel].max_current_a
        is_confirmed_off[channel] = false
      }
      :read_current(channel, answer) => is_confirmed_off[channel] = answer == 0
      :read_voltage(channel, answer) => {
        if answer is some(reading) and reading.voltage > wanted.samples[channel].safety_limit_uv {
          is_stopped[channel] = true
        }
      }
    }
  }
}

// The bracket holds the simulated sample's real limit, at some temperature within the tolerance.
// The meter rounds to a thousandth of the criterion, which with an n of 25 is 0.002% of the
// current.
fn expect_true_bracket(sample: Sample, setting: Setting, ramp: Ramp) {
  highest = physics.critical_current(sample.simulated, setting.temperature - 0.1, setting.field)
  lowest = physics.critical_current(sample.simulated, setting.temperature + 0.1, setting.field)
  expect F64(ramp.bracket.low) <= highest * 1.00002
  if ramp.bracket.high is some(high) { expect F64(high) > lowest }
}

fn audit(wanted: Experiment, results: Survey, entries: [Entry]) {
  expect_safe_commands(wanted, entries)
  expect Set.of(results.points.map(point => point.setting)).size
    == wanted.temperatures_k.size * wanted.fields_t.size
  for point in results.points {
    expect point.outcomes.size == wanted.samples.size
    for channel, outcome in point.outcomes {
      sample = wanted.samples[channel]
      if outcome is :measured(ramp) { expect_true_bracket(sample, point.setting, ramp) }
      if outcome is :skipped(:above_max(_)) {
        limit = physics.critical_current(
          sample.simulated,
          point.setting.temperature - 0.1,
          point.setting.field,
        )
        expect F64(sample.max_current_a) <= limit * 1.00002
      }

      expect (outcome is :skipped(:out_of_range)) == (point.setting.temperature == 1)
    }
  }
}

test "whatever goes wrong, the commands are safe and the brackets are true" (trial: Trial) {
  wanted = trial.experiment()
  (results, entries) = simulated_run(wanted)
  audit(wanted, results, entries)
}

const sound = Specimen {
  amps: 100,
  critical_kelvin: 70,
  max_amps: 200,
  is_touchy: false,
  is_slow: false,
  stuck: none,
  silent: none,
}

test "the rules hold in whatever order troubled tasks run" {
  trial = Trial {
    first: Specimen { ..sound, is_touchy: true },
    others: [
      Specimen { ..sound, stuck: Spell { start: 10, length: 130 } },
      Specimen { ..sound, is_slow: true, silent: Spell { start: 40, length: 20 } },
    ],
    bumps: [(Spell { start: 12, length: 5 }, 40), none, none, none],
    is_wide: true,
  }

  wanted = trial.experiment()
  (results, entries) = simulate(only: [], () => simulated_run(wanted))
  audit(wanted, results, entries)
}

test "another sample's safety stops change nothing for this one" (own: Specimen, other: Specimen) {
  first = Specimen { ..own, stuck: none, silent: none }
  touchy = Specimen { ..other, is_touchy: true, stuck: none, silent: none }
  trial = Trial { first, others: [none, none], bumps: [none, none, none, none], is_wide: true }
  (alone, _) = simulated_run(trial.experiment())
  (together, _) = simulated_run(Trial { ..trial, others: [touchy, none] }.experiment())
  expect alone.points.map(point => point.outcomes[0])
    == together.points.map(point => point.outcomes[0])
}
