import ./fixtures { at, disturbed, small_chamber, tape, tape_model }
import ./instruments { Chamber, Conditions }
import ./simulation/cryostat { Cryostat }
import ./simulation/models { ChamberModel, Disturbance, Period, SampleModel }
import ./simulation/rack { Rack }
import ./units { Amps, Kelvin, Microvolts, Seconds }

data Seen { low: Current, high: Current?, ending: Ending, currents: List<Current> }

// Ramps the one sample at 50 K, where the tape's limit is 75 A, starting from 60 A.
fn ramp_from_60(sample: Sample, chamber: ChamberSpec = small_chamber()) -> Seen {
  with Chamber = Cryostat(chamber) {
    with Probes = Rack([sample]) {
      ramp = measure(chamber, Job { channel: 0, sample, setting: at(50, 0), suggested: 66 })
      currents = Probes.set_current.calls.map(call => call.args.current)
      bracket = ramp.finding.bracket
      Seen { low: bracket.low, high: bracket.high, ending: ramp.ending, currents }
    }
  }
}

test "a quiet ramp brackets the limit" {
  expect ramp_from_60(tape())
    == Seen { low: 75, high: 76, ending: :resolved, currents: [60, 66, 72, 79, 75, 77, 76, 0] }
}

test "a sample may carry its maximum" {
  expect ramp_from_60(Sample { ..tape(), max_current_a: 70 })
    == Seen { low: 70, high: none, ending: :above_max, currents: [60, 66, 70, 0] }
}

test "an unsafe voltage ends the ramp, and still bounds the limit" {
  expect ramp_from_60(Sample { ..tape(), safety_limit_uv: 3 })
    == Seen { low: 72, high: 79, ending: :safety_stop, currents: [60, 66, 72, 79, 0] }
}

test "an unsafe voltage that's out of tolerance ends the ramp, and narrows nothing" {
  expect ramp_from_60(tape(), disturbed(1.5, 3, 30))
    == Seen { low: 60, high: none, ending: :safety_stop, currents: [60, 66, 0] }
}

test "a reading during an excursion is taken again, however brief that was" {
  chamber = each(disturbed(2.5, 4, 5), disturbed(2.5, 2.501, 0.101), disturbed(2.5, 4, -20))
  expect ramp_from_60(tape(), chamber) == Seen {
    low: 75,
    high: 76,
    ending: :resolved,
    currents: [60, 66, 72, 0, 72, 79, 75, 77, 76, 0],
  }
}

test "a chamber that doesn't come back leaves the bracket as it was" {
  expect ramp_from_60(tape(), disturbed(2.5, 9000, 5))
    == Seen { low: 66, high: none, ending: :drifted, currents: [60, 66, 72, 0, 0] }
}

test "a chamber that drifts at every try is given up on" {
  // With no time to hold, the chamber counts as stable at each whole second.
  disturbances = List.filled_by(50, second => Disturbance {
    during: Period { from_s: Seconds(second) + 0.4, until_s: Seconds(second) + 0.6 },
    offset_k: 1,
  })

  chamber = ChamberSpec {
    ..small_chamber(),
    stable_s: 0,
    max_retries: 2,
    simulated: ChamberModel { disturbances },
  }

  expect ramp_from_60(tape(), chamber)
    == Seen { low: 0, high: none, ending: :drifted, currents: [60, 0, 60, 0, 60, 0, 0] }
}

test "each current gets its own retries" {
  // The first tries of 60 A and of 66 A are disturbed, and each is followed by a wait of 30 s.
  periods = [Period { from_s: 0.4, until_s: 0.6 }, Period { from_s: 32.4, until_s: 32.6 }]
  disturbances = periods.map(during => Disturbance { during, offset_k: 1 })
  chamber = ChamberSpec {
    ..small_chamber(),
    max_retries: 1,
    simulated: ChamberModel { disturbances },
  }

  expect ramp_from_60(tape(), chamber) == Seen {
    low: 75,
    high: 76,
    ending: :resolved,
    currents: [60, 0, 60, 66, 0, 66, 72, 79, 75, 77, 76, 0],
  }
}

const fault: List<Period> = [Period { from_s: 0.5, until_s: 100 }]

test "a meter that doesn't answer ends the ramp" {
  expect ramp_from_60(tape("a", SampleModel { ..tape_model, silent: fault }))
    == Seen { low: 0, high: none, ending: :no_reading, currents: [60, 0] }
}

test "a reading at the wrong current ends the ramp, and narrows nothing" {
  expect ramp_from_60(tape("a", SampleModel { ..tape_model, stuck: fault }))
    == Seen { low: 60, high: none, ending: :supply_fault, currents: [60, 66, 0] }
}

test "an unsafe peak is reported ahead of the wrong current" {
  expect ramp_from_60(
    tape("a", SampleModel { ..tape_model, stuck: fault }),
    disturbed(1.2, 1.4, 60),
  ) == Seen { low: 60, high: none, ending: :safety_stop, currents: [60, 66, 0] }
}

test "a ramp that's out of retries has ended, so it doesn't wait or look again" {
  // The warming at 1.5 s is unsafe, since 45 A is still flowing.
  disturbances =
    disturbed(0.4, 0.6, 1).simulated.disturbances + disturbed(1.5, 2, 60).simulated.disturbances
  chamber = ChamberSpec {
    ..small_chamber(),
    max_retries: 0,
    simulated: ChamberModel { disturbances },
  }

  expect ramp_from_60(tape(), chamber)
    == Seen { low: 0, high: none, ending: :drifted, currents: [60, 0, 0] }
  expect timeline.now() == 1 and Probes.read_peak never called
}

// A sample that shows this voltage and this peak at any current.
type FixedProbe { voltage: Microvolts, peak: Microvolts, current: Current = 0 }

FixedProbe is Probes {
  fn set_current(edit self, _channel: Int, current: Current) { @current = current }

  fn read_current(self, _channel: Int) -> Amps? { @current }

  fn read(self, _channel: Int) -> Reading? {
    conditions = Conditions { coldest: 50, warmest: 50, weakest: 0, strongest: 0 }
    Reading { current: @current, voltage: @voltage, peak: @peak, conditions }
  }

  fn read_peak(self, _channel: Int) -> Microvolts? { @peak }
}

test "the safety limit itself is safe, with the leads either way round"
    with Chamber = Cryostat(small_chamber()) {
  (voltage, ending): (Microvolts, Ending) = each((100, :resolved), (100.001, :safety_stop))
  shown = voltage * each(1, -1)
  probe = each(FixedProbe { voltage: shown, peak: 0 }, FixedProbe { voltage: 2, peak: shown })
  with Probes = take probe {
    job = Job { channel: 0, sample: tape(), setting: at(50, 0), suggested: 66 }
    expect measure(small_chamber(), job).ending == ending
  }
}

// Stands between a ramp and its sample, and follows the sample's real voltage. It reads that
// from a twin on channel 1, which gets the same currents, and whose meters always answer.
shared type Monitor { limit: Microvolts, was_unsafe: Bool = false, is_over: Bool = false }

Monitor is Probes {
  fn set_current(edit self, channel: Int, current: Current) {
    @note(real_voltage())
    expect current == 0 or not @was_unsafe
    for each_channel in [channel, 1] { Probes.set_current(each_channel, current) }
    @note(real_voltage())
  }

  forward read_current, read, read_peak
}

fn real_voltage() -> Microvolts {
  (Probes.read(1) else panic("the twin's meters always answer")).voltage
}

fn Monitor.note(edit self, voltage: Microvolts) {
  if voltage > @limit { @was_unsafe = true }
}

fn Monitor.stop(edit self) { @is_over = true }

// Times are in milliseconds, the clock's finest, so a ramp is short enough to check at every one.
type Tick = Int where 0 <= it < 24
type FewTicks = Int where 0 <= it < 8

data TickSpan { start: Tick, length: FewTicks }

fn TickSpan.period(self) -> Period {
  Period { from_s: Seconds.units(@start), until_s: Seconds.units(@start + @length + 1) }
}

// A strong one puts the tape above 10 µV from 73 A, and a quench makes it a resistor.
table Warming | offset_k: Kelvin {
  cooling     | -1
  slight      | 1
  strong      | 8
  quench      | 60
}

data Trouble {
  warmings: [(TickSpan, Warming)?; 3],
  stuck: TickSpan?,
  silent: TickSpan?,
  discharge: Tick,
  stable: FewTicks,
  is_tolerant: Bool,
}

test "a ramp stops just when the real voltage was unsafe, at any moment" (trouble: Trouble) {
  disturbances = trouble.warmings.filter_map(warming => warming.map(((span, size)) => {
    Disturbance { during: span.period(), offset_k: size.offset_k }
  }))

  chamber = ChamberSpec {
    ..small_chamber(),
    tolerance_k: if trouble.is_tolerant { 8 } else { 0.1 },
    stable_s: Seconds.units(trouble.stable),
    settle_timeout_s: 0.004,
    max_retries: 2,
    simulated: ChamberModel { disturbances },
  }

  model = SampleModel {
    ..tape_model,
    discharge_s: Seconds.units(trouble.discharge),
    stuck: [trouble.stuck].filter_map(span => span.map(one => one.period())),
  }

  silent = [trouble.silent].filter_map(span => span.map(one => one.period()))
  sample = Sample {
    ..tape("a", SampleModel { ..model, silent }),
    safety_limit_uv: 10,
    reading_s: 0.003,
  }

  job = Job { channel: 0, sample, setting: at(50, 0), suggested: 66 }
  with Chamber = Cryostat(chamber) {
    with Probes = Rack([sample, tape("twin", model)]) {
      with Probes = Monitor { limit: 10 } {
        endings = timeline.together(2, task => {
          if task == 0 {
            ending = measure(chamber, job).ending
            Probes.stop()
            return some(ending)
          }

          while not Probes.is_over {
            Probes.note(real_voltage())
            timeline.pause(0.001)
          }

          none
        })

        expect endings[0] == :no_reading or (endings[0] == :safety_stop) == Probes.was_unsafe
      }
    }
  }
}
