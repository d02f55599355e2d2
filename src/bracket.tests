import ./fixtures { tape }

// Searches for a sharp limit, and returns the bracket and the currents that were tried.
fn search(sample: Sample, limit: Current, suggested: Current) -> (Bracket, List<Current>) {
  var bracket = Bracket(), tried = List<Current>()
  while bracket.next_current(sample, suggested) is some(current) {
    tried.push(current)
    bracket.narrow(current, current > limit)
  }

  (bracket, tried)
}

test "a search starts below the suggestion, climbs, and then halves" {
  expect search(tape(), 115.5, 110)
    == (Bracket { low: 115, high: 116 }, [100, 110, 121, 115, 118, 116])
}

test "with no suggestion, it starts at one step of the resolution" {
  expect search(tape(), 2.5, 0) == (Bracket { low: 2, high: 3 }, [1, 2, 3])
  expect search(tape(), 0, 0) == (Bracket { low: 0, high: 1 }, [1])
}

test "a suggestion that's too high is searched below" {
  expect search(tape(), 30, 110).0 == Bracket { low: 30, high: 31 }
}

test "a search stops at the maximum current" {
  expect search(tape(), 500, 209) == (Bracket { low: 200, high: none }, [190, 200])
}

test "any limit is bracketed, and never overshot by more than a step" (
  sample: Sample,
  limit: Current,
  suggested: Current,
) {
  (bracket, tried) = search(sample, limit, suggested)
  expect bracket.low <= limit
  if bracket.high is some(high) {
    expect limit < high and high - bracket.low <= sample.resolution_a
  } else {
    expect bracket.low == sample.max_current_a
  }

  for current in tried {
    expect current <= sample.max_current_a
    if suggested <= limit {
      expect current <= limit + sample.resolution_a
        or current * 100 <= limit * (100 + sample.step_percent)
    }
  }
}
