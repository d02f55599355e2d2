// A simulated supply and meters for each sample. The samples feel whatever Chamber reports.
import random
import /src/experiment { Sample }
import /src/instruments { Chamber, Conditions, Probes, Reading }
import /src/timeline
import /src/units { Amps, Current, Microvolts, Seconds }
import ./physics
import ./spells { Spells }

// At this time, a supply starts from one current toward another.
data Change { time: Seconds = 0, from: Amps = 0, to: Amps = 0 }

type Channel {
  sample: Sample,
  noise: random.Rng,
  stuck: Spells,
  silent: Spells,
  asked_at: Seconds = 0,
  latest: Change = Change {},   // it's still to come if the supply is stuck
  earlier: Change = Change {},  // what the supply follows until then
}

fn Channel.set_current(edit self, current: Amps, now: Seconds) {
  @asked_at = now
  @earlier = @change_at(now)
  @latest = if current == @earlier.to {
    @earlier
  } else {
    Change { time: @free_at(now), from: @earlier.to, to: current }
  }
}

fn Channel.change_at(self, now: Seconds) -> Change {
  if now < @latest.time { @earlier } else { @latest }
}

// The first time from now on at which the supply isn't stuck.
fn Channel.free_at(self, now: Seconds) -> Seconds { @stuck.end(now) else now }

// A supply reaches a new current at once, but takes a while to fall to zero.
fn Channel.current(self, now: Seconds) -> Amps {
  change = @change_at(now)
  discharge = @sample.simulated.discharge_s
  left = discharge - (now - change.time)
  if change.to > 0 or left <= 0 { return change.to }
  change.from.mul_div(left.units, discharge.units, :up)
    else panic("a part is smaller than the whole")
}

// A stretch of time, with both of its ends. The voltage in it is never above `ceiling`.
data Stretch { from: Seconds, until: Seconds, ceiling: Microvolts, is_reached: Bool }

// The ceiling is the voltage if the largest current, temperature and field all came at once. They
// do, unless more than one of them changes.
fn Channel.stretch(self, from: Seconds, until: Seconds, conditions: Conditions) -> Stretch {
  // Between two commands, a current rises only by jumping to a level that it then keeps.
  (first, last) = (@current(from), @current(until))
  changes = [
    first != last or @change_at(from) != @change_at(until),
    conditions.coldest != conditions.warmest,
    conditions.weakest != conditions.strongest,
  ]

  Stretch {
    from,
    until,
    ceiling: physics.voltage(@sample, max(first, last), conditions.warmest, conditions.strongest),
    is_reached: changes.count(does_change => does_change) <= 1,
  }
}

// Of two with the same ceiling, the shorter comes first, or a level voltage would be searched at
// every millisecond.
fn is_searched_first(a: Stretch, b: Stretch) -> Bool {
  (a.ceiling, b.until - b.from) > (b.ceiling, a.until - a.from)
}

// A current can fall while the sample warms, so the peak may be at any moment. This halves the
// stretch whose ceiling is highest, until that's one that the voltage reaches. `conditions` are
// those since the current was set.
fn Channel.peak(self, now: Seconds, conditions: Conditions) -> Microvolts {
  var highest = @stretch(@asked_at, now, conditions), others = Heap<Stretch>()
  while not highest.is_reached {
    middle = highest.from + (highest.until - highest.from).div(2, :down)
    for (from, until) in [(highest.from, middle), (middle + 0.001, highest.until)] {
      others.push(@stretch(from, until, Chamber.conditions_between(from, until)), is_searched_first)
    }

    highest = others.pop(is_searched_first) else panic("two were just added")
  }

  highest.ceiling
}

fn Channel.is_silent(self, now: Seconds) -> Bool { @silent.end(now) is not none }

fn Channel.read(edit self, now: Seconds) -> Reading? {
  if @is_silent(now) { return none }
  current = @current(now)
  present = Chamber.conditions_since(now)
  noise = @sample.simulated.noise_uv.units
  voltage = physics.voltage(@sample, current, present.warmest, present.strongest)
    + Microvolts.units(@noise.between(-noise, noise))
  conditions = Chamber.conditions_since(@asked_at)
  Reading { current, voltage, peak: @peak(now, conditions), conditions }
}

fn Channel.read_peak(self, now: Seconds) -> Microvolts? {
  if @is_silent(now) { none } else { @peak(now, Chamber.conditions_since(@asked_at)) }
}

pub shared type Rack { channels: List<Channel> }

pub fn Rack.new(samples: [Sample]) -> Rack {
  Rack {
    channels: samples.map(sample => Channel {
      sample,
      noise: random.new(sample.simulated.seed),
      stuck: Spells(sample.simulated.stuck),
      silent: Spells(sample.simulated.silent),
    }),
  }
}

pub Rack is Probes {
  fn set_current(edit self, channel: Int, current: Current) {
    @channels[channel].set_current(current, timeline.now())
  }

  fn read_current(self, channel: Int) -> Amps? {
    now = timeline.now()
    if @channels[channel].is_silent(now) { none } else { @channels[channel].current(now) }
  }

  fn read(edit self, channel: Int) -> Reading? { @channels[channel].read(timeline.now()) }

  fn read_peak(self, channel: Int) -> Microvolts? { @channels[channel].read_peak(timeline.now()) }
}
