import ./fixtures { at, small_chamber, disturbed, tape, tape_model }
import ./simulation/cryostat { Cryostat }
import ./simulation/models { Period, SampleModel }
import ./simulation/rack { Rack }

test "the chamber has to hold its setting, and not just reach it"
    with Chamber = Cryostat(small_chamber()) {
  Chamber.move_to(at(49, 0))
  expect settle(small_chamber(), at(49, 0))
  expect timeline.now() == 84  // It came within 0.1 K at 54 s.
}

test "the field has to settle too" with Chamber = Cryostat(small_chamber()) {
  Chamber.move_to(at(50, 1))
  expect settle(small_chamber(), at(50, 1))
  expect timeline.now() == 90
}

test "an excursion between two polls starts the wait again" {
  spec = disturbed(20.2, 20.3, each(0.101, -0.101))
  with Chamber = Cryostat(spec) {
    expect settle(spec, at(50, 0))
    expect timeline.now() == 51
  }
}

test "the edge of the tolerance is inside it" {
  spec = disturbed(0, 100, each(0.1, -0.1))
  with Chamber = Cryostat(spec) {
    expect settle(spec, at(50, 0))
    expect timeline.now() == 30
  }
}

test "a chamber that doesn't settle is given up on" {
  spec = disturbed(0, 5000, 1)
  with Chamber = Cryostat(spec) {
    expect not settle(spec, at(50, 0))
    expect timeline.now() == 1830
  }
}

// Changes the chamber one second after the second of three samples was given a current.
fn change_after_current(model: SampleModel) -> Arrival {
  with Probes = Rack([tape("a"), tape("b", model), tape("c")]) {
    Probes.set_current(1, 10)
    timeline.pause(1)
    var watch = Watch()
    change(small_chamber(), 3, at(50, 0), at(49, 0), edit watch)
  }
}

test "a change waits for a slow supply to reach zero" with Chamber = Cryostat(small_chamber()) {
  expect change_after_current(SampleModel { ..tape_model, discharge_s: 60 }) == :stable
  expect timeline.now() == 1 + 60 + 60 + 30
}

test "a current that isn't confirmed to be zero blocks the change"
    with Chamber = Cryostat(small_chamber()) {
  always: List<Period> = [Period { from_s: 1, until_s: 1000 }]
  model = each(
    SampleModel { ..tape_model, discharge_s: 60.001 },
    SampleModel { ..tape_model, stuck: always },
    SampleModel { ..tape_model, silent: always },
  )
  expect change_after_current(model) == :blocked([1])
  expect Chamber.move_to never called
}
