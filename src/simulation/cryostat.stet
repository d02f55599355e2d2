// A simulated cooler and magnet.
import /src/experiment { ChamberSpec }
import /src/instruments { Chamber, Conditions }
import /src/plan
import /src/timeline
import /src/units { Kelvin, Seconds, Setting, Tesla }
import ./offsets { Offsets, Span }

// A quantity that runs straight from each corner to the next, and stays at the last one's value.
type Curve { corners: List<Corner> }

// The value is in the quantity's smallest units.
data Corner { time: Seconds, value: Int }

fn Curve.flat(value: Int) -> Curve { Curve { corners: [Corner { time: 0, value }] } }

fn Curve.target(self) -> Int { @corners[@corners.size - 1].value }

fn Curve.at(self, time: Seconds) -> Int {
  require time >= @corners[0].time

  passed = @corners.partition_point(corner => corner.time <= time)
  from = @corners[passed - 1]
  to = @corners.get(passed) else return from.value
  change =
    (to.value - from.value).mul_div((time - from.time).units, (to.time - from.time).units, :down)
  from.value + (change else panic("a part of a change is smaller than the whole"))
}

// An extreme is at an end of the stretch, or on one side of a corner.
fn Curve.between(self, from: Seconds, until: Seconds) -> Span {
  var span = Span.at(@at(from)).joined(Span.at(@at(until)))
  for corner in @corners {
    if from < corner.time <= until {
      span = span.joined(Span.at(@at(corner.time - 0.001))).joined(Span.at(@at(corner.time)))
    }
  }

  span
}

// Starts now from wherever this curve is, and goes to `value` at a steady rate.
fn Curve.ramp_to(self, value: Int, per_minute: Int) -> Curve {
  start = Corner { time: timeline.now(), value: @at(timeline.now()) }
  arrival = start.time + plan.time_to_cover(value - start.value, per_minute)
  Curve { corners: [start, Corner { time: arrival, value }] }
}

pub shared type Cryostat { spec: ChamberSpec, temperature: Curve, field: Curve, offsets: Offsets }

pub fn Cryostat.new(spec: ChamberSpec) -> Cryostat {
  Cryostat {
    spec,
    temperature: Curve.flat(spec.start_temperature_k.units),
    field: Curve.flat(spec.start_field_t.units),
    offsets: Offsets(spec.simulated.disturbances),
  }
}

pub Cryostat is Chamber {
  // A control whose setting stays the same goes on as it was.
  fn move_to(edit self, setting: Setting) {
    target = setting.temperature.units
    if target != @temperature.target() {
      direction = (target - @temperature.at(timeline.now())).sign()
      peak = target + direction * @spec.simulated.overshoot_k.units
      @temperature = @temperature.ramp_to(peak, @spec.temperature_k_per_min.units)
      recovered = @temperature.corners[1].time + @spec.simulated.recovery_s
      @temperature.corners.push(Corner { time: recovered, value: target })
    }

    if setting.field.units != @field.target() {
      @field = @field.ramp_to(setting.field.units, @spec.field_t_per_min.units)
    }
  }

  fn conditions_since(self, time: Seconds) -> Conditions {
    @conditions_between(time, timeline.now())
  }

  fn conditions_between(self, from: Seconds, until: Seconds) -> Conditions {
    var temperature = Span.at(@temperature_at(from)).joined(Span.at(@temperature_at(until)))
    @widen(edit temperature, from, until)
    field = @field.between(from, until)

    // Neither an overshoot nor a disturbance can go below absolute zero.
    Conditions {
      coldest: Kelvin.units(max(temperature.low, 0)),
      warmest: Kelvin.units(max(temperature.high, 0)),
      weakest: Tesla.units(field.low),
      strongest: Tesla.units(field.high),
    }
  }
}

fn Cryostat.temperature_at(self, time: Seconds) -> Int {
  @temperature.at(time) + @offsets.between(time, time).low
}

// Makes `seen` take in every temperature of the stretch. The cooler's extremes and the
// disturbances' may come at different moments, so unless one is level, their sums are only bounds.
// The stretch is then halved, if it could hold anything new.
fn Cryostat.widen(self, edit seen: Span, from: Seconds, until: Seconds) {
  (course, offset) = (@temperature.between(from, until), @offsets.between(from, until))
  widest = seen.joined(Span { low: course.low + offset.low, high: course.high + offset.high })
  if course.is_level() or offset.is_level() {
    seen = widest
  } else if widest != seen {
    middle = from + (until - from).div(2, :down)

    // allow(deep-input): a number of milliseconds can only be halved 63 times
    @widen(edit seen, from, middle)
    @widen(edit seen, middle + 0.001, until)
  }
}
