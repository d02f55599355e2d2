// What the disturbances add up to as time goes by. They may replay a log of many hours, and the
// chamber is looked at every second, so a look mustn't go through them.
import /src/units { Seconds }
import ./models { Disturbance }

// The extremes of a quantity over a stretch of time, in its smallest units.
pub data Span { low: Int, high: Int }

pub fn Span.at(value: Int) -> Span { Span { low: value, high: value } }

pub fn Span.is_level(self) -> Bool { @low == @high }

pub fn Span.joined(self, other: Span) -> Span {
  Span { low: min(@low, other.low), high: max(@high, other.high) }
}

// The total is level from each of `starts` until the next. `tree` is a segment tree: its second
// half has those levels, and node n of its first half joins nodes 2n and 2n + 1.
pub type Offsets { starts: List<Seconds>, tree: List<Span> }

data Jump { time: Seconds, size: Int }

pub fn Offsets.new(disturbances: [Disturbance]) -> Offsets {
  var jumps: List<Jump> = [Jump { time: 0, size: 0 }]
  for disturbance in disturbances {
    jumps.push(Jump { time: disturbance.during.from_s, size: disturbance.offset_k.units })
    jumps.push(Jump { time: disturbance.during.until_s, size: -disturbance.offset_k.units })
  }

  jumps.sort_by_int(jump => jump.time.units)
  var starts = List<Seconds>(), levels = List<Span>(), total = 0
  for together in jumps.chunks_by(jump => jump.time) {
    total += together.sum(jump => jump.size)
    starts.push(together[0].time)
    levels.push(Span.at(total))
  }

  var tree = List.filled(levels.size, Span.at(0)) + levels
  for node in reverse 1..starts.size { tree[node] = tree[2 * node].joined(tree[2 * node + 1]) }
  Offsets { starts, tree }
}

// In millikelvin. Both ends of the stretch count.
pub fn Offsets.between(self, from: Seconds, until: Seconds) -> Span {
  require 0 <= from <= until

  var first = @leaf_at(from), last = @leaf_at(until)
  var span = @tree[first].joined(@tree[last])

  // Each end climbs, and takes in its sibling if that lies between the two.
  while last - first > 1 {
    if first % 2 == 0 { span = span.joined(@tree[first + 1]) }
    if last % 2 == 1 { span = span.joined(@tree[last - 1]) }
    first /= 2
    last /= 2
  }

  span
}

fn Offsets.leaf_at(self, time: Seconds) -> Int {
  @starts.size + @starts.partition_point(start => start <= time) - 1
}
