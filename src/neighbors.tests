import ./fixtures { at }

const grid = Grid([10, 20, 30], [0, 1, 2])

fn between(low: Current, high: Current) -> Bracket {
  var bracket = Bracket()
  bracket.narrow(low, false)
  bracket.narrow(high, true)
  bracket
}

test "the higher of the two harsher neighbors is suggested" {
  (warmer, stronger): (Current, Current) = each((40, 50), (50, 40))
  var neighbors = Neighbors()
  neighbors.record_bracket(grid, at(30, 1), between(warmer, 60))
  neighbors.record_bracket(grid, at(20, 2), between(stronger, 60))
  expect neighbors.suggestion(grid, at(20, 1))?.current == 50
}

test "a milder neighbor suggests nothing" {
  var neighbors = Neighbors()
  neighbors.record_bracket(grid, at(10, 1), between(50, 51))
  neighbors.record_bracket(grid, at(20, 0), between(50, 51))
  expect neighbors.suggestion(grid, at(20, 1)) is none
}

test "a suggestion crosses a skipped point, but not one that disproved it" {
  var neighbors = Neighbors()
  neighbors.record_bracket(grid, at(30, 2), between(50, 51))
  neighbors.pass_on(grid, at(30, 1))
  expect neighbors.suggestion(grid, at(30, 0)) == Evidence { current: 50, setting: at(30, 2) }

  neighbors.record_bracket(grid, at(20, 2), between(45, 46))
  expect neighbors.suggestion(grid, at(10, 2)) == Evidence { current: 45, setting: at(20, 2) }
}

test "the most that was carried outlasts a lower current, and a ramp that found nothing" {
  var neighbors = Neighbors()
  neighbors.record_carried(grid, at(30, 2), 50)
  neighbors.record_carried(grid, at(20, 2), 45)
  neighbors.record_bracket(grid, at(10, 2), Bracket())
  expect neighbors.suggestion(grid, at(10, 1)) == Evidence { current: 50, setting: at(30, 2) }
}
