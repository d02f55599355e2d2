import /src/fixtures { at, small_chamber }
import ./models { ChamberModel, Disturbance, Period }

fn temperatures_since(time: Seconds) -> (Kelvin, Kelvin) {
  conditions = Chamber.conditions_since(time)
  (conditions.coldest, conditions.warmest)
}

test "both controls move at their own rates" with Chamber = Cryostat(small_chamber()) {
  Chamber.move_to(at(48, 1))
  timeline.pause(90)
  expect Chamber.conditions_since(30)
    == Conditions { coldest: 48.5, warmest: 49.5, weakest: 0.5, strongest: 1 }
}

test "the cooler overshoots, and comes back" {
  spec = ChamberSpec {
    ..small_chamber(),
    simulated: ChamberModel { overshoot_k: 1, recovery_s: 100 },
  }

  with Chamber = Cryostat(spec) {
    Chamber.move_to(at(49, 0))
    timeline.pause(300)
    expect temperatures_since(60) == (48, 49)
    expect temperatures_since(170) == (48.5, 49)
    expect temperatures_since(220) == (49, 49)
  }
}

data Move { is_cold: Bool, is_strong: Bool, seconds: u8 }

// The conditions at the end of each move's time. The cooler overshoots, and is slow to come back.
// A move is left out unless `is_sent` says otherwise, given the setting before it and its own.
fn history(moves: [Move], is_sent: fn(Setting, Setting) -> Bool) -> List<Conditions> {
  simulated = ChamberModel { overshoot_k: 0.7, recovery_s: 300 }
  with Chamber = Cryostat(ChamberSpec { ..small_chamber(), field_t_per_min: 0.7, simulated }) {
    var from = at(50, 0), seen = List<Conditions>()
    for move in moves {
      to = at(if move.is_cold { 49 } else { 50 }, if move.is_strong { 1 } else { 0 })
      if is_sent(from, to) { Chamber.move_to(to) }
      from = to
      timeline.pause(Seconds(move.seconds))
      seen.push(Chamber.conditions_since(timeline.now()))
    }

    seen
  }
}

test "each control's course depends only on the changes to its own setting" (moves: List<Move>) {
  both = history(moves, (_, _) => true)
  cooler = history(moves, (from, to) => from.temperature != to.temperature)
  magnet = history(moves, (from, to) => from.field != to.field)
  expect both.map(seen => seen.warmest) == cooler.map(seen => seen.warmest)
  expect both.map(seen => seen.strongest) == magnet.map(seen => seen.strongest)
}

fn disturbances_of(bumps: [(u8, u8, i8)]) -> List<Disturbance> {
  bumps.map(((start, length, offset)) => Disturbance {
    during: Period {
      from_s: Seconds.units(start),
      until_s: Seconds.units(Int(start) + length + 1),
    },
    offset_k: Kelvin.units(offset),
  })
}

test "the extremes are those of a thermometer that's read at every tick" (
  bumps: List<(u8, u8, i8)>,
  recovery: u8,
  is_warming: Bool,
) {
  disturbances = disturbances_of(bumps)
  model = ChamberModel { overshoot_k: 0.05, recovery_s: Seconds.units(recovery), disturbances }
  with Chamber =
      Cryostat(ChamberSpec { ..small_chamber(), temperature_k_per_min: 60, simulated: model }) {
    Chamber.move_to(at(if is_warming { 50.1 } else { 49.9 }, 0))
    var (coldest, warmest) = temperatures_since(0)
    for _ in 0..400 {
      timeline.pause(0.001)
      (temperature, _) = temperatures_since(timeline.now())
      coldest = min(coldest, temperature)
      warmest = max(warmest, temperature)
      expect temperatures_since(0) == (coldest, warmest)
    }
  }
}

// The cooler goes from 0.2 K, so a disturbance can take it to absolute zero.
fn cooler_near_zero(model: ChamberModel) -> Cryostat {
  Cryostat(ChamberSpec {
    ..small_chamber(),
    start_temperature_k: 0.2,
    temperature_k_per_min: 60,
    simulated: model,
  })
}

test "over any stretch, the disturbances that cover each tick are added to the cooler's course" (
  bumps: List<(u8, u8, i8)>,
  recovery: u8,
  is_warming: Bool,
  stretches: [(u8, u8); 4],
) {
  calm = ChamberModel { overshoot_k: 0.05, recovery_s: Seconds.units(recovery) }
  target = at(if is_warming { 0.3 } else { 0.1 }, 0)
  course = with Chamber = cooler_near_zero(calm) {
    Chamber.move_to(target)
    List.filled_by(
      512,
      tick => Chamber.conditions_between(Seconds.units(tick), Seconds.units(tick)).warmest,
    )
  }

  disturbances = disturbances_of(bumps)
  expected = List.filled_by(course.size, tick => {
    covering = disturbances.filter(each => each.during.covers(Seconds.units(tick)))
    max(course[tick] + covering.sum(each => Kelvin(each.offset_k)), 0)
  })

  with Chamber = cooler_near_zero(ChamberModel { ..calm, disturbances }) {
    Chamber.move_to(target)
    for (start, length) in stretches {
      (from, until) = (Int(start), Int(start) + length)
      seen = Chamber.conditions_between(Seconds.units(from), Seconds.units(until))
      expect seen.coldest == expected[from..=until].min()
        and seen.warmest == expected[from..=until].max()
    }
  }
}
