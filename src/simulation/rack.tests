import /src/fixtures { disturbed, small_chamber, tape, tape_model }
import /src/instruments { Conditions }
import ./cryostat { Cryostat }
import ./models { Period, SampleModel }

test "a reading has the voltage now, and the conditions since the current was set" {
  with Chamber = Cryostat(disturbed(1, 2, 5)) {
    with Probes = Rack([tape("a"), tape("b")]) {
      Probes.set_current(1, 75)
      timeline.pause(3)
      conditions = Conditions { coldest: 50, warmest: 55, weakest: 0, strongest: 0 }
      expect Probes.read(1) == Reading { current: 75, voltage: 1, conditions }
      expect Probes.read_current(0) == 0
    }
  }
}

with Chamber = Cryostat(small_chamber())

test "a current takes a while to fall to zero" with Probes = Rack([tape()]) {
  Probes.set_current(0, 60)
  Probes.set_current(0, 0)
  timeline.pause(1.5)
  expect Probes.read_current(0) == 15
  timeline.pause(0.5)
  expect Probes.read_current(0) == 0
}

test "a stuck supply obeys its last command once it's free" {
  stuck: List<Period> = [Period { from_s: 4, until_s: 9 }, Period { from_s: 1, until_s: 5 }]
  with Probes = Rack([tape("a", SampleModel { ..tape_model, stuck })]) {
    Probes.set_current(0, 60)
    timeline.pause(1)
    Probes.set_current(0, 70)
    Probes.set_current(0, 10)
    timeline.pause(7.999)
    expect Probes.read_current(0) == 60
    timeline.pause(0.001)
    expect Probes.read_current(0) == 10
  }
}

test "silent meters give no answer" {
  silent: List<Period> = [Period { from_s: 0, until_s: 1 }]
  with Probes = Rack([tape("a", SampleModel { ..tape_model, silent })]) {
    expect Probes.read(0) is none and Probes.read_current(0) is none
    timeline.pause(1)
    expect Probes.read(0) is not none and Probes.read_current(0) == 0
  }
}

test "noise stays within its size"
    with Probes = Rack([tape("a", SampleModel { ..tape_model, noise_uv: 0.002 })]) {
  voltages = List.filled_by(100, _ => (Probes.read(0) else panic("it answers")).voltage.units)
  expect Set.of(voltages) == Set.of([-2, -1, 0, 1, 2])
}
