// Puts the grid's settings in the order that the chamber visits them.
//
// A setting is *harsher* than another if it's warmer or has a stronger field, so that a sample's
// limit is lower there. The route snakes through the grid from its harshest corner. So each change
// moves one control by one grid step, and each setting but the first comes after a harsher
// neighbor.
import ./experiment { ChamberSpec }
import ./units { Field, Seconds, Setting, Temperature }

// Both lists rise, and have no repeats.
pub type Grid { temperatures: List<Temperature>, fields: List<Field> }

pub fn Grid.new(temperatures: [Temperature], fields: [Field]) -> Grid {
  var grid = Grid { temperatures: temperatures.sorted(), fields: fields.sorted() }
  grid.temperatures.dedup()
  grid.fields.dedup()
  grid
}

// Every setting, by rising temperature and then by rising field.
pub fn Grid.settings(self) -> List<Setting> {
  @temperatures.flat_map(temperature => @fields.map(field => Setting { temperature, field }))
}

// The part of the grid that's within the chamber's range.
pub fn Grid.reachable(self, chamber: ChamberSpec) -> Grid {
  Grid {
    temperatures: @temperatures.filter(temperature => {
      chamber.min_temperature_k <= temperature <= chamber.max_temperature_k
    }),
    fields: @fields.filter(field => field <= chamber.max_field_t),
  }
}

// The next warmer setting and the next stronger one, where the grid has them.
pub fn Grid.harsher_neighbors(self, setting: Setting) -> List<Setting> {
  var neighbors = List<Setting>()
  warmer = @temperatures.partition_point(temperature => temperature <= setting.temperature)
  if @temperatures.get(warmer) is some(temperature) {
    neighbors.push(Setting { ..setting, temperature })
  }

  stronger = @fields.partition_point(field => field <= setting.field)
  if @fields.get(stronger) is some(field) { neighbors.push(Setting { ..setting, field }) }

  neighbors
}

// Sweeps the field at each temperature, unless the other way round takes less time.
pub fn Grid.route(self, chamber: ChamberSpec) -> List<Setting> {
  field_sweeps = snake(@temperatures.size, @fields.size).map(((t, f)) => @setting_at(t, f))
  temperature_sweeps = snake(@fields.size, @temperatures.size).map(((f, t)) => @setting_at(t, f))
  if route_time(chamber, temperature_sweeps) < route_time(chamber, field_sweeps) {
    temperature_sweeps
  } else {
    field_sweeps
  }
}

fn Grid.setting_at(self, temperature_index: Int, field_index: Int) -> Setting {
  Setting { temperature: @temperatures[temperature_index], field: @fields[field_index] }
}

// Lists each (row, column) from the last of both, and turns around at the end of each row.
fn snake(rows: Size, columns: Size) -> List<(Int, Int)> {
  var cells = List<(Int, Int)>()
  for turn in 0..rows {
    for step in 0..columns {
      cells.push((rows - 1 - turn, if turn % 2 == 0 { columns - 1 - step } else { step }))
    }
  }

  cells
}

pub fn starting_setting(chamber: ChamberSpec) -> Setting {
  Setting { temperature: chamber.start_temperature_k, field: chamber.start_field_t }
}

// The cooler and the magnet move at the same time, so the slower of them decides.
pub fn travel_time(chamber: ChamberSpec, from: Setting, to: Setting) -> Seconds {
  max(
    time_to_cover(
      to.temperature.units - from.temperature.units,
      chamber.temperature_k_per_min.units,
    ),
    time_to_cover(to.field.units - from.field.units, chamber.field_t_per_min.units),
  )
}

// The distance and the rate are in the same units.
pub fn time_to_cover(distance: Int, per_minute: Int) -> Seconds {
  require per_minute > 0

  Seconds.units((distance.abs() * 60_000).ceil_div(per_minute))
}

// The time that each change of a route takes, without the wait for stability.
pub fn travel_times(chamber: ChamberSpec, route: [Setting]) -> List<Seconds> {
  List.filled_by(route.size, at => {
    travel_time(chamber, if at == 0 { starting_setting(chamber) } else { route[at - 1] }, route[at])
  })
}

fn route_time(chamber: ChamberSpec, route: [Setting]) -> Seconds {
  travel_times(chamber, route).sum()
}
