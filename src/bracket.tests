import ./fixtures { tape }

// Searches for a sharp limit, and returns the bracket and the currents that were tried.
fn search(
  sample: Sample,
  limit: Current,
  suggested: Current,
  earlier_high: Current? = none,
) -> (Bracket, List<Current>) {
  var bracket = Bracket(), tried = List<Current>()
  while bracket.next_current(sample, suggested, earlier_high) is some(current) {
    tried.push(current)
    bracket.narrow(current, current > limit)
  }

  (bracket, tried)
}

test "a search starts below the suggestion, climbs, and then halves" {
  expect search(tape(), 115.5, 110)
    == (Bracket { low: 115, high: 116 }, [100, 110, 121, 115, 118, 116])
}

test "with no suggestion, it starts at one step of the resolution" {
  expect search(tape(), 2.5, 0) == (Bracket { low: 2, high: 3 }, [1, 2, 3])
  expect search(tape(), 0, 0) == (Bracket { low: 0, high: 1 }, [1])
}

// This is README.md's example.
test "a step keeps to its percent only if the resolution is no more than that" {
  expect search(Sample { ..tape(), resolution_a: 10 }, 31, 0).1 == [10, 20, 30, 40]
  expect search(Sample { ..tape(), resolution_a: 3.1 }, 31, 0).1.max() == 34.1
}

test "a suggestion that's too high is searched below" {
  expect search(tape(), 30, 110).0 == Bracket { low: 30, high: 31 }
}

test "a search stops at the maximum current" {
  expect search(tape(), 500, 209) == (Bracket { low: 200, high: none }, [190, 200])
}

test "a step stops at an earlier high end, and goes on once that's carried" {
  expect search(tape(), 77.5, 75, 80).1 == [68, 74, 80, 77, 78]
  expect search(tape(), 88.5, 75, 80).1 == [68, 74, 80, 88, 96, 92, 90, 89]
}

test "an earlier high end is rounded up, and even stops the first step" {
  expect search(tape(), 79.5, 150, 79.001).1[0] == 80
  expect search(tape(), 500, 209, 199.5).1 == [190, 200]
  expect search(Sample { ..tape(), max_current_a: 195.5 }, 500, 209, 195.2).1 == [190, 195.5]
}

test "any limit is bracketed, and never overshot by more than a step" (
  sample: Sample,
  limit: Current,
  suggested: Current,
  earlier_high: Current?,
) {
  (bracket, tried) = search(sample, limit, suggested, earlier_high)
  expect bracket.low <= limit
  if bracket.high is some(high) {
    expect limit < high and high - bracket.low <= sample.resolution_a
  } else {
    expect bracket.low == sample.max_current_a
  }

  for current in tried {
    expect current <= sample.max_current_a
    if earlier_high is some(high) and limit < high { expect current < high + sample.resolution_a }
    if suggested <= limit {
      expect current <= limit + sample.resolution_a
        or current * 100 <= limit * (100 + sample.step_percent)
    }
  }
}
