// The search for one sample's limit at one setting: which current to try next, given what's known.
import ./experiment { Sample }
import ./units { Amps, Current }

// The sample carried `low` and didn't carry `high`, which is none until it has passed its limit.
pub type Bracket { pub readonly low: Current, pub readonly high: Current? }
  claim if @high is some(high) { @low < high }

// What one ramp found. `discarded` counts the readings that were out of tolerance.
pub data Finding { bracket: Bracket, readings: Int, discarded: Int }

// Nothing has been read yet.
pub fn Finding.new() -> Finding { Finding { bracket: Bracket(), readings: 0, discarded: 0 } }

// Nothing is known yet.
pub fn Bracket.new() -> Bracket { Bracket { low: 0, high: none } }

// Returns none unless `low` is below `high`.
pub fn Bracket.between(low: Current, high: Current?) -> Bracket? {
  if high is some(top) and top <= low { return none }
  Bracket { low, high }
}

pub fn Bracket.is_open(self) -> Bool { @low == 0 and @high is none }

pub fn Bracket.surrounds(self, current: Amps) -> Bool {
  @low < current and (@high is not some(high) or current < high)
}

// A bracket lies within itself. A missing high end is endless.
pub fn Bracket.lies_within(self, other: Bracket) -> Bool {
  other.low <= @low and (other.high is not some(top) or (@high is some(high) and high <= top))
}

pub fn Bracket.narrow(edit self, current: Current, is_past_limit: Bool) {
  require @surrounds(current)

  if is_past_limit { @high = current } else { @low = current }
}

// Returns none when the search is over. It starts a step below `suggested`, climbs until it passes
// the limit, and then halves the bracket. The climb is in small steps because the voltage rises so
// steeply that a current a fifth past the limit can already be unsafe. For the same reason, a
// step stops at `earlier_high`, which the sample didn't carry in an earlier run.
pub fn Bracket.next_current(
  self,
  sample: Sample,
  suggested: Current,
  earlier_high: Current?,
) -> Current? {
  // Each try tells us something new, so the search ends.
  claim if result is some(current) { @surrounds(current) }

  // It ends only when the bracket is narrow enough, or the sample has carried its maximum.
  claim (result is none)
    == if @high is some(high) {
      high - @low <= sample.resolution_a
    } else {
      @low >= sample.max_current_a
    }

  if @high is some(high) {
    if high - @low <= sample.resolution_a { return none }
    return @low + whole_steps(sample, (high - @low).div(2, :down))
  }

  if @low >= sample.max_current_a { return none }
  rise = if @low == 0 {
    Amps.units(suggested.units * 100 / (100 + sample.step_percent))
  } else {
    Amps.units(@low.units * sample.step_percent / 100)
  }

  next = min(@low + whole_steps(sample, rise), sample.max_current_a)
  stop = rounded_up(sample, earlier_high else return next)
  if @low < stop { min(next, stop) } else { next }
}

fn rounded_up(sample: Sample, current: Current) -> Amps {
  Amps.units(current.units.round_up(sample.resolution_a.units))
}

// Rounds down to a multiple of the resolution, but not to zero.
fn whole_steps(sample: Sample, rise: Amps) -> Amps {
  max(rise - rise % sample.resolution_a, sample.resolution_a)
}
