// A simulated cooler and magnet.
import /src/experiment { ChamberSpec }
import /src/instruments { Chamber, Conditions }
import /src/plan
import /src/timeline
import /src/units { Kelvin, Seconds, Setting, Tesla }

// A quantity that runs straight from each corner to the next, and stays at the last one's value.
type Curve { corners: List<Corner> }

// The value is in the quantity's smallest units.
data Corner { time: Seconds, value: Int }

fn Curve.flat(value: Int) -> Curve { Curve { corners: [Corner { time: 0, value }] } }

fn Curve.target(self) -> Int { @corners[@corners.size - 1].value }

fn Curve.at(self, time: Seconds) -> Int {
  require time >= @corners[0].time

  passed = @corners.partition_point(corner => corner.time <= time)
  from = @corners[passed - 1]
  to = @corners.get(passed) else return from.value
  change =
    (to.value - from.value).mul_div((time - from.time).units, (to.time - from.time).units, :down)
  from.value + (change else panic("a part of a change is smaller than the whole"))
}

// Starts now from wherever this curve is, and goes to `value` at a steady rate.
fn Curve.ramp_to(self, value: Int, per_minute: Int) -> Curve {
  start = Corner { time: timeline.now(), value: @at(timeline.now()) }
  arrival = start.time + plan.time_to_cover(value - start.value, per_minute)
  Curve { corners: [start, Corner { time: arrival, value }] }
}

pub shared type Cryostat { spec: ChamberSpec, temperature: Curve, field: Curve }

pub fn Cryostat.new(spec: ChamberSpec) -> Cryostat {
  Cryostat {
    spec,
    temperature: Curve.flat(spec.start_temperature_k.units),
    field: Curve.flat(spec.start_field_t.units),
  }
}

pub Cryostat is Chamber {
  // A control whose setting stays the same goes on as it was.
  fn move_to(edit self, setting: Setting) {
    target = setting.temperature.units
    if target != @temperature.target() {
      direction = (target - @temperature.at(timeline.now())).sign()
      peak = target + direction * @spec.simulated.overshoot_k.units
      @temperature = @temperature.ramp_to(peak, @spec.temperature_k_per_min.units)
      recovered = @temperature.corners[1].time + @spec.simulated.recovery_s
      @temperature.corners.push(Corner { time: recovered, value: target })
    }

    if setting.field.units != @field.target() {
      @field = @field.ramp_to(setting.field.units, @spec.field_t_per_min.units)
    }
  }

  fn conditions_since(self, time: Seconds) -> Conditions {
    @conditions_between(time, timeline.now())
  }

  fn conditions_between(self, from: Seconds, until: Seconds) -> Conditions {
    var conditions = @conditions_at(until)
    if from == until { return conditions }
    for moment in @turning_points() + [from] {
      if not (from <= moment < until) { continue }
      then = @conditions_at(moment)
      conditions = Conditions {
        coldest: min(conditions.coldest, then.coldest),
        warmest: max(conditions.warmest, then.warmest),
        weakest: min(conditions.weakest, then.weakest),
        strongest: max(conditions.strongest, then.strongest),
      }
    }

    conditions
  }
}

fn Cryostat.conditions_at(self, time: Seconds) -> Conditions {
  offset = @spec.simulated.disturbances.sum(disturbance => {
    if disturbance.during.covers(time) { Kelvin(disturbance.offset_k) } else { 0 }
  })

  // Neither an overshoot nor a disturbance can go below absolute zero.
  temperature = max(Kelvin.units(@temperature.at(time)) + offset, 0)
  field = Tesla.units(@field.at(time))
  Conditions { coldest: temperature, warmest: temperature, weakest: field, strongest: field }
}

// An extreme of the temperature is at a corner, or on one side of a jump. The field never turns.
fn Cryostat.turning_points(self) -> List<Seconds> {
  var times = @temperature.corners.map(corner => corner.time)
  for disturbance in @spec.simulated.disturbances {
    times.push(disturbance.during.from_s)
    times.push(disturbance.during.until_s)
  }

  times.flat_map(time => [time - 0.001, time])
}
