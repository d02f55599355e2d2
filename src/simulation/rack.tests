import /src/fixtures { at, disturbed, small_chamber, tape, tape_model }
import /src/experiment { ChamberSpec }
import ./cryostat { Cryostat }
import ./models { ChamberModel, Disturbance, Period, SampleModel }
import /src/units { Kelvin, Tesla }

test "a reading has the voltage now, and the peak and the conditions since the current was set" {
  with Chamber = Cryostat(disturbed(1, 2, 5)) {
    with Probes = Rack([tape("a"), tape("b")]) {
      Probes.set_current(1, 75)
      timeline.pause(3)
      conditions = Conditions { coldest: 50, warmest: 55, weakest: 0, strongest: 0 }
      expect Probes.read(1) == Reading { current: 75, voltage: 1, peak: 6.137, conditions }
      expect Probes.read_current(0) == 0
    }
  }
}

with Chamber = Cryostat(small_chamber())

test "a current takes a while to fall to zero" with Probes = Rack([tape()]) {
  Probes.set_current(0, 60)
  Probes.set_current(0, 0)
  timeline.pause(1.5)
  expect Probes.read_current(0) == 15
  timeline.pause(0.5)
  expect Probes.read_current(0) == 0
}

test "a stuck supply obeys its last command once it's free" {
  stuck: List<Period> = [Period { from_s: 4, until_s: 9 }, Period { from_s: 1, until_s: 5 }]
  with Probes = Rack([tape("a", SampleModel { ..tape_model, stuck })]) {
    Probes.set_current(0, 60)
    timeline.pause(1)
    Probes.set_current(0, 70)
    Probes.set_current(0, 10)
    timeline.pause(7.999)
    expect Probes.read_current(0) == 60
    timeline.pause(0.001)
    expect Probes.read_current(0) == 10
  }
}

// These are small, so that commands often repeat, and land in a fall or in a stuck period.
type Tick = Int where 0 <= it < 12
type Level = Int where 0 <= it <= 2

test "the current is that of a supply that's followed second by second" (
  commands: [Level?; 12],
  spells: [(Tick, Tick)?; 2],
  discharge: Tick,
) {
  stuck = spells.filter_map(spell => spell.map(((start, length)) => Period {
    from_s: Seconds(start),
    until_s: Seconds(start + length + 1),
  }))

  model = SampleModel { ..tape_model, stuck, discharge_s: Seconds(discharge) }
  with Probes = Rack([tape("a", model)]) {
    var asked = 0, obeyed = 0, last_on = 0, seconds_left = 0
    for second in 0..36 {
      // A command that was put off is obeyed before one that comes in the same second.
      is_free = not stuck.any(period => period.covers(Seconds(second)))
      if is_free and asked > 0 {
        last_on = asked
        seconds_left = discharge
      }

      if commands.get(second) is some(some(level)) {
        Probes.set_current(0, Amps(level))
        asked = level
      }

      if is_free { obeyed = asked }
      if obeyed > 0 {
        expect Probes.read_current(0) == Amps(obeyed)
        last_on = obeyed
        seconds_left = discharge
      } else if seconds_left > 0 {
        expect Probes.read_current(0) == Amps.from_ratio(last_on * seconds_left, discharge, :up)
        seconds_left -= 1
      } else {
        expect Probes.read_current(0) == 0
      }

      timeline.pause(1)
    }
  }
}

fn ticks(start: Tick, length: Tick) -> Period {
  Period { from_s: Seconds.units(start * 3), until_s: Seconds.units(start * 3 + length + 1) }
}

// The current, the temperature and the field can all be changing at once.
test "the peak is that of a meter that's read at every tick" (
  commands: [Level?; 8],
  bumps: [(Tick, Tick, i8)?; 3],
  stuck: [(Tick, Tick)?; 2],
  discharge: Tick,
  target: (Level, Level),
) {
  disturbances = bumps.filter_map(bump => bump.map(((start, length, size)) => Disturbance {
    during: ticks(start, length),
    offset_k: Kelvin.units(Int(size) * 400),
  }))

  chamber = ChamberSpec {
    ..small_chamber(),
    start_field_t: 1,
    temperature_k_per_min: 10_000,
    field_t_per_min: 2000,
    simulated: ChamberModel { overshoot_k: 2, recovery_s: 0.02, disturbances },
  }

  model = SampleModel {
    ..tape_model,
    stuck: stuck.filter_map(spell => spell.map(((start, length)) => ticks(start, length))),
    discharge_s: Seconds.units(discharge * 5),
  }

  with Chamber = Cryostat(chamber) {
    with Probes = Rack([tape("a", model)]) {
      Chamber.move_to(at(Kelvin(49 + target.0), Tesla(target.1)))
      var peak: Microvolts = 0
      for tick in 0..60 {
        if tick % 4 == 0 and commands.get(tick / 4) is some(some(level)) {
          Probes.set_current(0, Amps(level * 45))
          peak = 0
        }

        reading = Probes.read(0) else panic("it answers")
        peak = max(peak, reading.voltage)
        expect reading.peak == peak and Probes.read_peak(0) == peak
        timeline.pause(0.001)
      }
    }
  }
}

test "a peak is found in the middle of a long fall, without trying every tick" {
  // The tape warms by 1 mK every second, and is a resistor from 100 K, with half of its 10 A left.
  chamber = ChamberSpec { ..small_chamber(), temperature_k_per_min: 0.06 }
  model = SampleModel { ..tape_model, critical_current_a: 1_000_000, discharge_s: 100_000 }
  with Chamber = Cryostat(chamber) {
    with Probes = Rack([tape("a", model)]) {
      Chamber.move_to(at(200, 0))
      Probes.set_current(0, 10)
      Probes.set_current(0, 0)
      timeline.pause(10_000)
      expect Probes.read_peak(0) == 0.001  // It has been level so far.
      timeline.pause(100_000)
      expect Probes.read_peak(0) == 500_000
      expect Chamber.conditions_between.calls.size < 200
    }
  }
}

test "silent meters give no answer, and keep their peak" {
  silent: List<Period> = [Period { from_s: 0, until_s: 1 }]
  with Probes = Rack([tape("a", SampleModel { ..tape_model, silent, discharge_s: 1 })]) {
    Probes.set_current(0, 75)
    Probes.set_current(0, 0)
    expect Probes.read(0) is none and Probes.read_current(0) is none and Probes.read_peak(0) is none
    timeline.pause(1)
    expect Probes.read(0) is not none and Probes.read_current(0) == 0 and Probes.read_peak(0) == 1
  }
}

test "a peak has no noise, and looking at it draws none" {
  noisy = tape("a", SampleModel { ..tape_model, noise_uv: 0.5 })
  with Probes = Rack([noisy, noisy]) {
    for channel in 0..2 { Probes.set_current(channel, 75) }
    for _ in 0..10 {
      expect Probes.read_peak(0) == 1
      reading = Probes.read(0)
      expect reading?.peak == 1 and reading == Probes.read(1)
    }
  }
}

test "noise stays within its size"
    with Probes = Rack([tape("a", SampleModel { ..tape_model, noise_uv: 0.002 })]) {
  voltages = List.filled_by(100, _ => (Probes.read(0) else panic("it answers")).voltage.units)
  expect Set.of(voltages) == Set.of([-2, -1, 0, 1, 2])
}
