// The times at which a fault is on. A file may list many periods, in any order, and a meter is read
// every second, so a reading mustn't go through them.
import /src/units { Seconds }
import ./models { Period }

// The periods are in order, with a gap after each.
pub type Spells { periods: List<Period> }

pub fn Spells.new(periods: [Period]) -> Spells {
  var joined = List<Period>()
  for period in periods.sorted_by(each => each.from_s) {
    if joined.last() is some(last) and period.from_s <= last.until_s {
      joined[joined.size - 1] = Period { ..last, until_s: max(last.until_s, period.until_s) }
    } else {
      joined.push(period)
    }
  }

  Spells { periods: joined }
}

// When the fault that's on at this time will end, or none if it's off.
pub fn Spells.end(self, time: Seconds) -> Seconds? {
  period = try @periods.get(@periods.partition_point(each => each.until_s <= time))
  if period.covers(time) { period.until_s } else { none }
}
