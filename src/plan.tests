import ./fixtures { at, small_chamber }

test "a slow cooler visits each temperature once" {
  expect Grid([10, 30, 20], [0, 1]).route(small_chamber())
    == [at(30, 1), at(30, 0), at(20, 0), at(20, 1), at(10, 1), at(10, 0)]
}

test "a slow magnet visits each field once" {
  expect Grid([10, 11], [0, 5]).route(small_chamber())
    == [at(11, 5), at(10, 5), at(10, 0), at(11, 0)]
}

test "the routes are compared without their dropped settings, and a tie sweeps the field" {
  grid = Grid([10, 12], [0, 1])
  chamber = ChamberSpec { ..small_chamber(), start_temperature_k: 12 }
  (dropped, expected): (List<Setting>, List<Setting>) = each(
    ([at(10, 0)], [at(12, 1), at(12, 0), at(10, 1)]),
    ([at(12, 1), at(10, 1)], [at(12, 0), at(10, 0)]),
    (grid.settings(), []),
  )

  expect stops(grid.route(chamber, Set.of(dropped)), Set.of(dropped)) == expected

  // Without these two, both routes take 3 minutes from here.
  corners = Set.of([at(12, 1), at(10, 0)])
  between = ChamberSpec { ..chamber, start_temperature_k: 11 }
  expect stops(grid.route(between, corners), corners) == [at(12, 0), at(10, 1)]

  colder = ChamberSpec { ..chamber, start_temperature_k: 10 }
  expect stops(grid.route(colder, corners), corners) == [at(10, 1), at(12, 0)]
}

test "the chamber's range includes its ends" {
  expect Grid([1.999, 2, 300, 300.001], [12, 12.0001]).reachable(small_chamber()).settings()
    == [at(2, 12), at(300, 12)]
  expect Grid([1], [0]).reachable(small_chamber()).route(small_chamber()).is_empty()
}

test "the slower control decides how long a change takes" {
  expect travel_times(small_chamber(), [at(48, 1), at(48.5, 4), at(48.5, 4)]) == [120, 180, 0]
}

test "a route may take more milliseconds than an Int holds" {
  // Each sweep of the field takes 6e12 ms.
  chamber = ChamberSpec { ..small_chamber(), field_t_per_min: 0.0001 }
  sweeps = List.filled_by(1_600_000, step => at(50, if step % 2 == 0 { 10_000 } else { 0 }))
  expect route_time(chamber, sweeps) > route_time(chamber, sweeps[..2])
}

test "a route visits each setting once, a step at a time, after a harsher neighbor" (
  temperatures: List<Temperature>,
  fields: List<Field>,
  chamber: ChamberSpec,
) {
  grid = Grid(temperatures.first_items(8), fields.first_items(8))
  route = grid.route(chamber)
  expect route.size == Set.of(route).size
  expect route.size == Set.of(temperatures.first_items(8)).size * Set.of(fields.first_items(8)).size
  expect Set.of(route) == Set.of(grid.settings())

  cells = route.map(
    setting => (
      grid.temperatures.count(temperature => temperature < setting.temperature),
      grid.fields.count(field => field < setting.field),
    )
  )
  for index in 1..cells.size {
    (row, column) = cells[index]
    expect (row - cells[index - 1].0).abs() + (column - cells[index - 1].1).abs() == 1
    expect cells[..index].has((row + 1, column)) or cells[..index].has((row, column + 1))
  }
}

test "the route is chosen without regard to parking" {
  // Only the other route, which takes as long, would end here.
  chamber = ChamberSpec {
    ..small_chamber(),
    park: experiment.Park { temperature_k: 11, field_t: 0 },
  }

  expect Grid([10, 11], [0, 1]).route(chamber) == [at(11, 1), at(11, 0), at(10, 0), at(10, 1)]
}
