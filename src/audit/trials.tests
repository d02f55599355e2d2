// Whole runs, with generated samples and faults. recording.tests makes each, and judge.tests audits
// it.
import /src/experiment { ChamberSpec, Experiment, Park, Sample }
import /src/fixtures { at, small_chamber, tape, tape_model }
import /src/rows
import /src/simulation/models { ChamberModel, Disturbance, Period, SampleModel }
import /src/units { Amps, Field, Kelvin, Microvolts, PositiveCurrent, Seconds, Temperature }
import /src/watch { Warning }
import ./judge { audit }
import ./recording { Run }

// When a fault or a disturbance happens. It's counted in small whole steps so that generated ones
// often overlap each other and a ramp. The chamber is quick, so the first 433 s, which 255 steps
// reach, hold much of a run. Neither step is a whole second, so that a window's edges fall at many
// different points between two readings.
data Window { start_steps: u8, length_steps: u8 }

const start_step: Seconds = 1.7
const length_step: Seconds = 0.3

// A period can't be empty, so each is 1 ms longer than its steps. One with no steps is a spike.
fn Window.period(self) -> Period {
  from_s = start_step * Int(@start_steps)
  Period { from_s, until_s: from_s + length_step * Int(@length_steps) + 0.001 }
}

// For the trials that are arranged by hand. Each time has to be a whole number of its steps.
fn window(from_s: Seconds, for_s: Seconds) -> Window {
  require from_s % start_step == 0 and for_s % length_step == 0

  Window {
    start_steps: u8(from_s.units / start_step.units),
    length_steps: u8(for_s.units / length_step.units),
  }
}

// The criterion is 1 µV and a touchy sample's safety limit is 2 µV, so the loudest noise can pass
// either one, with either sign. A file can't ask for that much, but a ramp has to be safe with any.
table Noise | size: Microvolts {
  quiet     | 0
  faint     | 0.3
  loud      | 2.5
}

data Specimen {
  amps: u8,
  critical_kelvin: u8,
  max_amps: u8,
  is_touchy: Bool,
  is_slow: Bool,
  noise: Noise,
  stuck: Window?,
  silent: Window?,
}

type FewRetries = Int where 0 <= it <= 3

// Where a trial parks. A route through the wide grid ends at 10 K and 0 T.
table Spot    | temperature_k: Temperature | field_t: Field {
  start       | 50                         | 0
  route_start | 30                         | 5
  route_end   | 10                         | 0
  edge        | 2                          | 12
}

data Trial {
  first: Specimen,
  others: [Specimen?; 2],
  bumps: [(Window, i8)?; 4],  // disturbances, each with its size in steps of 50 mK
  is_wide: Bool,
  max_retries: FewRetries = 3,
  park: Spot? = none,
}

fn periods(fault: Window?) -> List<Period> {
  if fault is some(one) { [one.period()] } else { [] }
}

fn Specimen.sample(self, channel: Int) -> Sample {
  model = SampleModel {
    ..tape_model,
    critical_current_a: Amps(@amps),
    critical_temperature_k: Kelvin(@critical_kelvin) + 20,
    noise_uv: @noise.size,
    seed: channel + @amps,
    stuck: periods(@stuck),
    silent: periods(@silent),
  }

  Sample {
    ..tape("sample {channel}", model),
    max_current_a: Amps(@max_amps) + 0.5,
    safety_limit_uv: if @is_touchy { 2 } else { 100 },
    reading_s: if @is_slow { 1.3 } else { 1 },
  }
}

fn Trial.experiment(self) -> Experiment {
  specimens = [@first] + @others.filter_map(specimen => specimen)
  disturbances = @bumps.filter_map(bump => bump.map(((when, size)) => Disturbance {
    during: when.period(),
    offset_k: Kelvin.units(Int(size) * 50),
  }))

  Experiment {
    temperatures_k: if @is_wide { [10, 30, 1, 20] } else { [10] },
    fields_t: [0, 5],
    chamber: ChamberSpec {
      ..small_chamber(),
      temperature_k_per_min: 600,
      field_t_per_min: 300,
      stable_s: 3,
      settle_timeout_s: 20,
      zero_timeout_s: 10,
      max_retries: @max_retries,
      park: @park.map(spot => Park { temperature_k: spot.temperature_k, field_t: spot.field_t }),
      simulated: ChamberModel { overshoot_k: 0.5, recovery_s: 5, disturbances },
    },
    samples: List.filled_by(specimens.size, channel => specimens[channel].sample(channel)),
  }
}

test "whatever goes wrong, the commands are safe and the brackets are true" (trial: Trial) {
  audit(Run(trial.experiment()))
}

const sound = Specimen {
  amps: 100,
  critical_kelvin: 70,
  max_amps: 200,
  is_touchy: false,
  is_slow: false,
  noise: :quiet,
  stuck: none,
  silent: none,
}

test "the rules hold in whatever order troubled tasks run" {
  trial = Trial {
    first: Specimen { ..sound, is_touchy: true },
    others: [
      Specimen { ..sound, stuck: window(from_s: 17, for_s: 39) },
      Specimen { ..sound, is_slow: true, silent: window(from_s: 68, for_s: 6) },
    ],
    bumps: [(window(from_s: 20.4, for_s: 1.5), 40), none, none, none],
    is_wide: true,
    park: each(none, some(Spot.edge)),
  }

  audit(simulate(only: [], () => Run(trial.experiment())))
}

// A quick search may not come on each of these, so they're arranged by hand. The first ramps start
// at about 20 s, so a window from 22.1 s begins in the middle of them.
test "each way of giving up on a point passes the audit" {
  brief = window(from_s: 22.1, for_s: 6)
  long = window(from_s: 22.1, for_s: 33)
  (reason, first, bump): (Str, Specimen, Window?) = each(
    ("supply_fault", Specimen { ..sound, stuck: brief }, none),
    ("blocked", Specimen { ..sound, stuck: window(from_s: 22.1, for_s: 75) }, none),
    ("no_reading", Specimen { ..sound, silent: brief }, none),
    ("unstable", sound, window(from_s: 0, for_s: 33)),
    ("drifted", sound, long),
  )

  others: [Specimen?; 2] = [Specimen { ..sound, max_amps: 20 }, none]
  bumps: [(Window, i8)?; 4] = [bump.map(when => (when, i8(10))), none, none, none]
  run = Run(Trial { first, others, bumps, is_wide: true }.experiment())
  expect run.results.points.any(point => match point.outcomes[0] {
    :measured(ramp) => ramp.ending.name == reason
    :skipped(skip) => "{skip}".starts_with(reason)
    :kept(_) => false
  })

  audit(run)
}

test "each way that a peak can end a ramp passes the audit" {
  // The spike makes the fragile sample a resistor for 1 ms: in a step, or just after a drift.
  spike = (window(from_s: 23.8, for_s: 0), i8(127))
  drift = (window(from_s: 22.1, for_s: 0.3), i8(-10))
  fragile = Specimen { ..sound, amps: 255, critical_kelvin: 20 }
  (ending, first, bump): (Str, Specimen, (Window, i8)?) = each(
    ("safety_stop", fragile, none),
    ("safety_stop", fragile, drift),
    ("no_reading", Specimen { ..fragile, silent: window(from_s: 25.5, for_s: 3) }, drift),
  )

  bumps: [(Window, i8)?; 4] = [spike, bump, none, none]
  run = Run(Trial { first, others: [sound, none], bumps, is_wide: true }.experiment())
  expect run.results.points.last()?.outcomes[0] is some(:measured(ramp))
    and ramp.ending.name == ending
    and ramp.finding.bracket.high is none
  ramps = run.stages.flat_map(stage => stage.ramps)
  expect ramps.any(entry => entry.event is :read_peak(0, _)) == (bump is not none)
  audit(run)
}

// Starts, in steps, that come during a short first ramp (10.2 to 15.3 s), or up to 45 s after it.
type DuringRamp = u8 where 6 <= it <= 9
type NearRamp = u8 where 6 <= it <= 35

test "an unsafe peak is told of, however long after its ramp it comes" (
  stuck: (DuringRamp, u8),
  silent: (NearRamp, u8)?,
  spikes: (NearRamp, NearRamp),
  is_other_slow: Bool,
  park: Spot?,
) {
  // A spike makes this sample a resistor. The other's ramp may keep the check for zero waiting.
  first = Specimen {
    ..sound,
    amps: 255,
    critical_kelvin: 20,
    max_amps: 5,
    stuck: Window { start_steps: stuck.0, length_steps: stuck.1 },
    silent: silent.map(((start, length)) => Window { start_steps: start, length_steps: length }),
  }

  other = if is_other_slow { sound } else { Specimen { ..first, stuck: none, silent: none } }
  bumps: [(Window, i8)?; 4] = [
    (Window { start_steps: spikes.0, length_steps: 0 }, 127),
    (Window { start_steps: spikes.1, length_steps: 2 }, 127),
    none,
    none,
  ]
  audit(Run(Trial { first, others: [other, none], bumps, is_wide: true, park }.experiment()))
}

test "a meter that falls silent before a check ends hides its peak" {
  // A check runs from 16 to 26 s. Both currents are falling at the spike, which comes at 17 s.
  fragile = Specimen { ..sound, amps: 255, critical_kelvin: 20, max_amps: 5 }
  first = Specimen {
    ..fragile,
    stuck: window(from_s: 10.2, for_s: 6),
    silent: window(from_s: 18.7, for_s: 7.5),
  }

  bumps: [(Window, i8)?; 4] = [
    (window(from_s: 17, for_s: 0), 127),
    (window(from_s: 17, for_s: 0.6), 127),
    none,
    none,
  ]
  run = Run(Trial { first, others: [fragile, none], bumps, is_wide: true }.experiment())
  expect run.results.warnings.keys() == [Warning { channel: 1, setting: at(30, 5) }]
  audit(run)
}

test "the rules hold when a negative voltage stops a ramp" {
  first = Specimen { ..sound, is_touchy: true, noise: :loud }
  wanted = Trial { first, others: [sound, none], bumps: [none; 4], is_wide: true }.experiment()
  run = Run(wanted)
  expect run.entries.any(entry => entry.event is :read_voltage(0, some(read)) and read.voltage < -2)
  audit(run)
}

test "another sample's safety stops change nothing for this one" (own: Specimen, other: Specimen) {
  first = Specimen { ..own, stuck: none, silent: none }
  touchy = Specimen { ..other, is_touchy: true, stuck: none, silent: none }
  trial = Trial { first, others: [none, none], bumps: [none, none, none, none], is_wide: true }
  alone = Run(trial.experiment()).results
  together = Run(Trial { ..trial, others: [touchy, none] }.experiment()).results
  expect alone.points.map(point => point.outcomes[0])
    == together.points.map(point => point.outcomes[0])
}

// How today's experiment differs from the earlier one, besides its trial.
table Revision | resolution_a: PositiveCurrent | temperatures: List<Temperature> {
  unchanged    | 1                             | [10, 30, 1, 20]
  finer        | 0.3                           | [10, 30, 1, 20]
  coarser      | 4                             | [10, 20]
  regridded    | 1                             | [5, 10, 25, 30]
}

fn Revision.applied(self, wanted: Experiment) -> Experiment {
  samples = wanted.samples.map(sample => Sample { ..sample, resolution_a: @resolution_a })
  Experiment { ..wanted, temperatures_k: @temperatures, samples }
}

test "a resumed run keeps the rules, whatever has changed or goes wrong" (
  first: Trial,
  second: Trial?,
  revision: Revision,
) {
  before = Run(Trial { ..first, is_wide: true }.experiment()).after
  audit(Run(revision.applied((second else first).experiment()), before))
}

// Even at the harshest setting, such a sample carries enough that a step past its limit is safe.
type SturdyAmps = u8 where it >= 20

test "however a sample has weakened, resuming gives it one safety stop at most" (
  earlier_amps: SturdyAmps,
  amps: SturdyAmps,
) {
  first = Specimen { ..sound, amps: earlier_amps, max_amps: 255 }
  trial = Trial { first, others: [sound, none], bumps: [none; 4], is_wide: true }
  today = Revision.finer.applied(Trial { ..trial, first: Specimen { ..first, amps } }.experiment())
  run = Run(today, Run(trial.experiment()).after)
  expect run.after.count((_, row) => row.reason == :safety_stop) <= 1
  audit(run)
}

test "once a map is finished, resuming it changes nothing" (trial: Trial, revision: Revision) {
  // With no faults, one run finishes whatever the troubled one left.
  calm = Trial {
    first: Specimen { ..trial.first, stuck: none, silent: none },
    others: [Specimen { ..sound, max_amps: 70 }, none],
    bumps: [none; 4],
    is_wide: true,
    park: trial.park,
  }

  wanted = revision.applied(calm.experiment())
  finished = Run(wanted, Run(trial.experiment()).after).after
  again = Run(wanted, finished)
  expect again.after == finished and again.parking() is none
  expect again.entries.all(entry => entry.event is :set_current(_, 0) | :read_current(_, _))
}

test "a resumed run keeps the rules in whatever order its tasks run" {
  touchy = Specimen { ..sound, is_touchy: true }
  mute = Specimen { ..sound, silent: window(from_s: 22.1, for_s: 60) }
  trial = Trial { first: touchy, others: [mute, sound], bumps: [none; 4], is_wide: true }
  before = Run(trial.experiment()).after
  expect before.any((_, row) => row.reason == :safety_stop)
  expect before.any((_, row) => row.reason == :no_reading)

  wanted = Revision.finer.applied(trial.experiment())
  audit(simulate(only: [], () => Run(wanted, before)))
}

test "parking changes no row, and nothing that comes before it" (
  first: Trial?,
  trial: Trial,
  spot: Spot,
) {
  before = first.map(earlier => Run(earlier.experiment()).after) else rows.Table()
  unparked = Run(Trial { ..trial, park: none }.experiment(), before)
  parked = Run(Trial { ..trial, park: spot }.experiment(), before)
  added = if parked.parking() is none { 0 } else { 1 }
  expect parked.after == unparked.after
  expect parked.entries[..parked.entries.size - added] == unparked.entries
}
