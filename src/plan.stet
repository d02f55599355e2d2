// Puts the grid's settings in the order that the chamber visits them.
//
// A setting is *harsher* than another if it's warmer or has a stronger field, so that a sample's
// limit is lower there. The route snakes through the grid from its harshest corner. So each change
// moves one control by one grid step, and each setting but the first comes after a harsher
// neighbor.
import ./experiment { ChamberSpec }
import ./units { Field, Seconds, Setting, Temperature }

pub type Grid { temperatures: List<Temperature>, fields: List<Field> }
  claim @temperatures.strictly_sorted((a, b) => a < b), @fields.strictly_sorted((a, b) => a < b)

pub spec fn Grid.has(self, setting: Setting) -> Bool {
  @temperatures.has(setting.temperature) and @fields.has(setting.field)
}

pub spec fn is_reachable(chamber: ChamberSpec, setting: Setting) -> Bool {
  setting.temperature >= chamber.min_temperature_k
    and setting.temperature <= chamber.max_temperature_k
    and setting.field <= chamber.max_field_t
}

pub spec fn is_park(chamber: ChamberSpec, setting: Setting) -> Bool {
  chamber.park is some(park)
    and setting.temperature == park.temperature_k
    and setting.field == park.field_t
}

pub spec fn is_as_harsh(setting: Setting, other: Setting) -> Bool {
  setting.temperature >= other.temperature and setting.field >= other.field
}

pub spec fn has_no_repeats<T: Exact>(items: [T]) -> Bool {
  every later in 0..items.size {
    every at in 0..later { not identical(items[at], items[later]) }
  }
}

pub fn Grid.new(temperatures: [Temperature], fields: [Field]) -> Grid {
  claim every setting: Setting {
    result.has(setting) == (temperatures.has(setting.temperature) and fields.has(setting.field))
  }

  var rising_temperatures = temperatures.sorted(), rising_fields = fields.sorted()
  rising_temperatures.dedup()
  rising_fields.dedup()
  Grid { temperatures: rising_temperatures, fields: rising_fields }
}

// Every setting, by rising temperature and then by rising field.
pub fn Grid.settings(self) -> List<Setting> {
  claim has_no_repeats(result)
  claim every setting: Setting { result.has(setting) == @has(setting) }
  claim every later in 0..result.size {
    every at in 0..later { not is_as_harsh(result[at], result[later]) }
  }

  var settings = List<Setting>()
  for row, temperature in @temperatures {
    invariant every setting: Setting {
      settings.has(setting)
        == (@temperatures[..row].has(setting.temperature) and @fields.has(setting.field))
    }

    settings.append(@fields.map(field => Setting { temperature, field }))
  }

  settings
}

// The part of the grid that's within the chamber's range.
pub fn Grid.reachable(self, chamber: ChamberSpec) -> Grid {
  claim every setting: Setting {
    result.has(setting) == (@has(setting) and is_reachable(chamber, setting))
  }

  Grid {
    temperatures: @temperatures.filter(temperature => {
      chamber.min_temperature_k <= temperature <= chamber.max_temperature_k
    }),
    fields: @fields.filter(field => field <= chamber.max_field_t),
  }
}

// The next warmer setting and the next stronger one, where the grid has them.
pub fn Grid.harsher_neighbors(self, setting: Setting) -> List<Setting> {
  claim every neighbor in result { is_as_harsh(neighbor, setting) }

  // They lead to every harsher setting of the grid.
  claim if @has(setting) {
    every neighbor in result { @has(neighbor) and neighbor != setting }
  }

  claim every other: Setting {
    if @has(other) and other != setting and is_as_harsh(other, setting) {
      any neighbor in result { is_as_harsh(other, neighbor) }
    }
  }

  var neighbors = List<Setting>()
  warmer = @temperatures.partition_point(temperature => temperature <= setting.temperature)
  if @temperatures.get(warmer) is some(temperature) {
    neighbors.push(Setting { ..setting, temperature })
  }

  stronger = @fields.partition_point(field => field <= setting.field)
  if @fields.get(stronger) is some(field) { neighbors.push(Setting { ..setting, field }) }

  neighbors
}

// Sweeps the field at each temperature, unless the other way round takes less time. The chamber
// won't go to the `dropped` settings, so they take no time, but they keep their places in the list.
pub fn Grid.route(self, chamber: ChamberSpec, dropped: Set<Setting> = Set()) -> List<Setting> {
  claim never panics

  // It goes to each of the grid's settings once, and nowhere else.
  claim has_no_repeats(result)
  claim every setting: Setting { result.has(setting) == @has(setting) }

  field_sweeps = snake(@temperatures.size, @fields.size).map(((t, f)) => @setting_at(t, f))
  temperature_sweeps = snake(@fields.size, @temperatures.size).map(((f, t)) => @setting_at(t, f))

  // Each setting is in both routes, since its cell is in both snakes.
  prove every t in 0..@temperatures.size {
    every f in 0..@fields.size {
      snake(@temperatures.size, @fields.size).has((t, f)) and field_sweeps.has(@setting_at(t, f))
    }
  }

  prove every t in 0..@temperatures.size {
    every f in 0..@fields.size {
      snake(@fields.size, @temperatures.size).has((f, t))
        and temperature_sweeps.has(@setting_at(t, f))
    }
  }

  if route_time(chamber, stops(temperature_sweeps, dropped))
      < route_time(chamber, stops(field_sweeps, dropped)) {
    temperature_sweeps
  } else {
    field_sweeps
  }
}

// The settings of a route that the chamber goes to.
pub fn stops(route: [Setting], dropped: Set<Setting>) -> List<Setting> {
  route.filter(setting => not dropped.has(setting))
}

fn Grid.setting_at(self, temperature_index: Int, field_index: Int) -> Setting {
  Setting { temperature: @temperatures[temperature_index], field: @fields[field_index] }
}

// Lists each (row, column) from the last of both, and turns around at the end of each row.
fn snake(rows: Size, columns: Size) -> List<(Int, Int)> {
  claim has_no_repeats(result)
  claim every cell: (Int, Int) {
    result.has(cell) == (0 <= cell.0 < rows and 0 <= cell.1 < columns)
  }

  var cells = List<(Int, Int)>()
  for turn in 0..rows {
    // The rows that are done are the last ones, and each is whole.
    invariant every cell: (Int, Int) {
      cells.has(cell) == (rows - turn <= cell.0 < rows and 0 <= cell.1 < columns)
    }

    for step in 0..columns {
      invariant every cell: (Int, Int) {
        cells.has(cell)
          == ((rows - turn <= cell.0 < rows and 0 <= cell.1 < columns)
            or (cell.0 == rows - 1 - turn
              and if turn % 2 == 0 {
                columns - step <= cell.1 < columns
              } else {
                0 <= cell.1 < step
              }))
      }

      cells.push((rows - 1 - turn, if turn % 2 == 0 { columns - 1 - step } else { step }))
    }
  }

  cells
}

pub fn starting_setting(chamber: ChamberSpec) -> Setting {
  Setting { temperature: chamber.start_temperature_k, field: chamber.start_field_t }
}

// The cooler and the magnet move at the same time, so the slower of them decides.
pub fn travel_time(chamber: ChamberSpec, from: Setting, to: Setting) -> Seconds {
  max(
    time_to_cover(
      to.temperature.units - from.temperature.units,
      chamber.temperature_k_per_min.units,
    ),
    time_to_cover(to.field.units - from.field.units, chamber.field_t_per_min.units),
  )
}

// The distance and the rate are in the same units.
pub fn time_to_cover(distance: Int, per_minute: Int) -> Seconds {
  require per_minute > 0

  Seconds.units((distance.abs() * 60_000).ceil_div(per_minute))
}

// The time that each change of a route takes, without the wait for stability.
pub fn travel_times(chamber: ChamberSpec, route: [Setting]) -> List<Seconds> {
  List.filled_by(route.size, at => {
    travel_time(chamber, if at == 0 { starting_setting(chamber) } else { route[at - 1] }, route[at])
  })
}

// In milliseconds. A long route's time may be too large for Seconds.
fn route_time(chamber: ChamberSpec, route: [Setting]) -> i128 {
  travel_times(chamber, route).sum(time => i128(time.units))
}
