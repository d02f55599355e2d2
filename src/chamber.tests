import ./fixtures { at, small_chamber, disturbed }
import ./simulation/cryostat { Cryostat }

test "the chamber has to hold its setting, and not just reach it"
    with Chamber = Cryostat(small_chamber()) {
  Chamber.move_to(at(49, 0))
  expect settle(small_chamber(), at(49, 0))
  expect timeline.now() == 84  // It came within 0.1 K at 54 s.
}

test "the field has to settle too" with Chamber = Cryostat(small_chamber()) {
  Chamber.move_to(at(50, 1))
  expect settle(small_chamber(), at(50, 1))
  expect timeline.now() == 90
}

test "an excursion between two polls starts the wait again" {
  spec = disturbed(20.2, 20.3, each(0.101, -0.101))
  with Chamber = Cryostat(spec) {
    expect settle(spec, at(50, 0))
    expect timeline.now() == 51
  }
}

test "the edge of the tolerance is inside it" {
  spec = disturbed(0, 100, each(0.1, -0.1))
  with Chamber = Cryostat(spec) {
    expect settle(spec, at(50, 0))
    expect timeline.now() == 30
  }
}

test "a chamber that doesn't settle is given up on" {
  spec = disturbed(0, 5000, 1)
  with Chamber = Cryostat(spec) {
    expect not settle(spec, at(50, 0))
    expect timeline.now() == 1830
  }
}
