import /src/fixtures { disturbed, small_chamber, tape, tape_model }
import /src/instruments { Conditions }
import ./cryostat { Cryostat }
import ./models { Period, SampleModel }

test "a reading has the voltage now, and the conditions since the current was set" {
  with Chamber = Cryostat(disturbed(1, 2, 5)) {
    with Probes = Rack([tape("a"), tape("b")]) {
      Probes.set_current(1, 75)
      timeline.pause(3)
      conditions = Conditions { coldest: 50, warmest: 55, weakest: 0, strongest: 0 }
      expect Probes.read(1) == Reading { current: 75, voltage: 1, conditions }
      expect Probes.read_current(0) == 0
    }
  }
}

with Chamber = Cryostat(small_chamber())

test "a current takes a while to fall to zero" with Probes = Rack([tape()]) {
  Probes.set_current(0, 60)
  Probes.set_current(0, 0)
  timeline.pause(1.5)
  expect Probes.read_current(0) == 15
  timeline.pause(0.5)
  expect Probes.read_current(0) == 0
}

test "a stuck supply obeys its last command once it's free" {
  stuck: List<Period> = [Period { from_s: 4, until_s: 9 }, Period { from_s: 1, until_s: 5 }]
  with Probes = Rack([tape("a", SampleModel { ..tape_model, stuck })]) {
    Probes.set_current(0, 60)
    timeline.pause(1)
    Probes.set_current(0, 70)
    Probes.set_current(0, 10)
    timeline.pause(7.999)
    expect Probes.read_current(0) == 60
    timeline.pause(0.001)
    expect Probes.read_current(0) == 10
  }
}

// These are small, so that commands often repeat, and land in a fall or in a stuck period.
type Tick = Int where 0 <= it < 12
type Level = Int where 0 <= it <= 2

test "the current is that of a supply that's followed second by second" (
  commands: [Level?; 12],
  spells: [(Tick, Tick)?; 2],
  discharge: Tick,
) {
  stuck = spells.filter_map(spell => spell.map(((start, length)) => Period {
    from_s: Seconds(start),
    until_s: Seconds(start + length + 1),
  }))

  model = SampleModel { ..tape_model, stuck, discharge_s: Seconds(discharge) }
  with Probes = Rack([tape("a", model)]) {
    var asked = 0, obeyed = 0, last_on = 0, seconds_left = 0
    for second in 0..36 {
      // A command that was put off is obeyed before one that comes in the same second.
      is_free = not stuck.any(period => period.covers(Seconds(second)))
      if is_free and asked > 0 {
        last_on = asked
        seconds_left = discharge
      }

      if commands.get(second) is some(some(level)) {
        Probes.set_current(0, Amps(level))
        asked = level
      }

      if is_free { obeyed = asked }
      if obeyed > 0 {
        expect Probes.read_current(0) == Amps(obeyed)
        last_on = obeyed
        seconds_left = discharge
      } else if seconds_left > 0 {
        expect Probes.read_current(0) == Amps.from_ratio(last_on * seconds_left, discharge, :up)
        seconds_left -= 1
      } else {
        expect Probes.read_current(0) == 0
      }

      timeline.pause(1)
    }
  }
}

test "silent meters give no answer" {
  silent: List<Period> = [Period { from_s: 0, until_s: 1 }]
  with Probes = Rack([tape("a", SampleModel { ..tape_model, silent })]) {
    expect Probes.read(0) is none and Probes.read_current(0) is none
    timeline.pause(1)
    expect Probes.read(0) is not none and Probes.read_current(0) == 0
  }
}

test "noise stays within its size"
    with Probes = Rack([tape("a", SampleModel { ..tape_model, noise_uv: 0.002 })]) {
  voltages = List.filled_by(100, _ => (Probes.read(0) else panic("it answers")).voltage.units)
  expect Set.of(voltages) == Set.of([-2, -1, 0, 1, 2])
}
