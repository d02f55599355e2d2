// A simulated supply and meters for each sample. The samples feel whatever Chamber reports.
import random
import /src/experiment { Sample }
import /src/instruments { Chamber, Probes, Reading }
import /src/timeline
import /src/units { Amps, Current, Microvolts, Seconds }
import ./physics

type Channel {
  sample: Sample,
  noise: random.Rng,
  asked: Amps = 0,
  asked_at: Seconds = 0,
  obeys_at: Seconds = 0,  // later than `asked_at` if the supply was stuck
  earlier: Amps = 0,      // what was flowing at `asked_at`
}

fn Channel.set_current(edit self, current: Amps, now: Seconds) {
  @earlier = @current(now)
  @asked = current
  @asked_at = now
  var obeys_at = now
  while @sample.simulated.stuck.first_where(period => period.covers(obeys_at)) is some(period) {
    obeys_at = period.until_s
  }

  @obeys_at = obeys_at
}

// A supply reaches a new current at once, but takes a while to fall to zero.
fn Channel.current(self, now: Seconds) -> Amps {
  if now < @obeys_at { return @earlier }
  discharge = @sample.simulated.discharge_s
  left = discharge - (now - @obeys_at)
  if @asked > 0 or left <= 0 { return @asked }
  @earlier.mul_div(left.units, discharge.units, :up) else panic("a part is smaller than the whole")
}

fn Channel.is_silent(self, now: Seconds) -> Bool {
  @sample.simulated.silent.any(period => period.covers(now))
}

fn Channel.read(edit self, now: Seconds) -> Reading? {
  if @is_silent(now) { return none }
  current = @current(now)
  present = Chamber.conditions_since(now)
  noise = @sample.simulated.noise_uv.units
  voltage = physics.voltage(@sample, current, present.warmest, present.strongest)
    + Microvolts.units(@noise.between(-noise, noise))
  Reading { current, voltage, conditions: Chamber.conditions_since(@asked_at) }
}

pub shared type Rack { channels: List<Channel> }

pub fn Rack.new(samples: [Sample]) -> Rack {
  Rack {
    channels: samples.map(sample => Channel { sample, noise: random.new(sample.simulated.seed) }),
  }
}

pub Rack is Probes {
  fn set_current(edit self, channel: Int, current: Current) {
    @channels[channel].set_current(current, timeline.now())
  }

  fn read_current(self, channel: Int) -> Amps? {
    now = timeline.now()
    if @channels[channel].is_silent(now) { none } else { @channels[channel].current(now) }
  }

  fn read(edit self, channel: Int) -> Reading? { @channels[channel].read(timeline.now()) }
}
