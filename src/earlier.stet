// What an earlier table says about today's experiment: which points are finished, and what each
// sample is known to carry.
import ./experiment { Experiment, Sample }
import ./neighbors { Evidence, Neighbors }
import ./plan { Grid }
import ./rows { Row, Table }
import ./units { Current, Setting }

pub type Earlier {
  histories: List<History>,     // by channel
  pub readonly left_out: Int?,  // how many rows matched nothing, or none if there's no table
}

// One sample's rows. `carried` has the most that they show it to carry at each setting of the grid.
type History { rows: Map<Setting, Row>, carried: Neighbors }
  claim is_founded(@carried, @rows) and is_largest(@carried, @rows)
  claim every setting, _ in @rows { @carried.best.has(setting) }

spec fn is_founded(carried: Neighbors, matched: Map<Setting, Row>) -> Bool {
  every _, evidence in carried.best {
    evidence.current == 0
      or matched.get(evidence.setting) is some(row) and row.finding.bracket.low == evidence.current
  }
}

spec fn is_largest(carried: Neighbors, matched: Map<Setting, Row>) -> Bool {
  every setting, evidence in carried.best {
    every harsher, row in matched {
      if plan.is_as_harsh(harsher, setting) { row.finding.bracket.low <= evidence.current }
    }
  }
}

// The earlier row at this setting has a low end of at least this current.
pub spec fn Earlier.shows_carried(self, channel: Int, current: Current, setting: Setting) -> Bool {
  @row(channel, setting) is some(row) and row.finding.bracket.low >= current
}

// The spec of `finished_row`, worded apart from the code that it judges.
pub spec fn Earlier.has_finished_row(self, channel: Int, sample: Sample, setting: Setting) -> Bool {
  row = @row(channel, setting) else return false
  row.reason is some(:safety_stop)
    or (row.finding.bracket.high is some(high)
      and high <= row.finding.bracket.low + sample.resolution_a)
    or (row.reason is some(:above_max) and any harsher: Setting {
      plan.is_as_harsh(harsher, setting) and @shows_carried(channel, sample.max_current_a, harsher)
    })
}

// The spec of `is_finished_map`.
pub spec fn Earlier.has_finished_map(self, wanted: Experiment) -> Bool {
  every setting: Setting {
    if wanted.temperatures_k.has(setting.temperature) and wanted.fields_t.has(setting.field) {
      @has_finished_setting(wanted, setting)
    }
  }
}

spec fn Earlier.has_finished_setting(self, wanted: Experiment, setting: Setting) -> Bool {
  every channel, sample in wanted.samples {
    @has_finished_row(channel, sample, setting)
      or (not plan.is_reachable(wanted.chamber, setting)
        and @row(channel, setting) is some(row)
        and row.reason is some(:out_of_range))
  }
}

// For a run that resumes nothing.
pub fn Earlier.new() -> Earlier { Earlier { histories: [], left_out: none } }

pub fn Earlier.matching(wanted: Experiment, table: Table) -> Earlier {
  // Each point of the experiment gets the table's row for that sample and setting, and no other.
  claim every channel, sample in wanted.samples {
    every setting: Setting {
      result.row(channel, setting)
        == if wanted.temperatures_k.has(setting.temperature)
            and wanted.fields_t.has(setting.field) {
              table.get((sample.name, setting))
            } else {
              none
            }
    }
  }

  grid = Grid(wanted.temperatures_k, wanted.fields_t)
  histories = wanted.samples.map(sample => History(grid, sample.name, table))
  Earlier { left_out: table.size - histories.sum(history => history.rows.size), histories }
}

fn History.new(grid: Grid, name: Text, table: Table) -> History {
  claim every setting: Setting {
    result.rows.get(setting) == if grid.has(setting) { table.get((name, setting)) } else { none }
  }

  var matched = Map<Setting, Row>(), carried = Neighbors()

  // In this order, each setting comes after all the harsher ones.
  settings = grid.settings()
  for at, setting in reverse settings {
    invariant every other: Setting { carried.best.has(other) == settings[at..].has(other) }
    invariant every other: Setting {
      matched.get(other) == if settings[at..].has(other) { table.get((name, other)) } else { none }
    }

    invariant is_founded(carried, matched)
    invariant is_largest(carried, matched)

    // Each harsher row is behind a neighbor, which has been done.
    prove every neighbor in grid.harsher_neighbors(setting) { carried.best.has(neighbor) }
    prove every other, _ in carried.best { not plan.is_as_harsh(setting, other) }
    prove every harsher, row in matched {
      if plan.is_as_harsh(harsher, setting) {
        any neighbor in grid.harsher_neighbors(setting) {
          carried.best.get(neighbor) is some(evidence)
            and evidence.current >= row.finding.bracket.low
        }
      }
    }

    var low: Current = 0
    if table.get((name, setting)) is some(row) {
      matched[setting] = row
      low = row.finding.bracket.low
    }

    carried.record_carried(grid, setting, low)
  }

  History { rows: matched, carried }
}

// Whether no row matches the experiment, as when there's no table.
pub fn Earlier.is_empty(self) -> Bool { @histories.all(history => history.rows.is_empty()) }

pub fn Earlier.row(self, channel: Int, setting: Setting) -> read Row? {
  (try @histories.get(channel)).rows.get(setting)
}

// The largest earlier low end, here or at a harsher setting. It counts up to today's maximum.
pub fn Earlier.carried(self, channel: Int, sample: Sample, setting: Setting) -> Evidence? {
  claim if result is some(evidence) {
    plan.is_as_harsh(evidence.setting, setting)
      and (evidence.current == 0 or @shows_carried(channel, evidence.current, evidence.setting))
  }

  best = try (try @histories.get(channel)).carried.best.get(setting)
  Evidence { ..best, current: min(best.current, sample.max_current_a) }
}

// The earlier row, if it's to be kept as it is.
pub fn Earlier.finished_row(self, channel: Int, sample: Sample, setting: Setting) -> read Row? {
  claim (result is not none) == @has_finished_row(channel, sample, setting)
  claim result is none or result == @row(channel, setting)

  row = try @row(channel, setting)
  bracket = row.finding.bracket
  is_finished = row.reason == :safety_stop
    or (bracket.high is some(high) and high - bracket.low <= sample.resolution_a)
    or (row.reason == :above_max and @carried_maximum(channel, sample, setting))
  if is_finished { row } else { none }
}

// Whether the table leaves nothing to do or to add: each point's row is finished, or says that a
// setting is out of range, and it still is.
pub fn Earlier.is_finished_map(self, wanted: Experiment) -> Bool {
  claim result == @has_finished_map(wanted)

  grid = Grid(wanted.temperatures_k, wanted.fields_t)
  reachable = Set.of(grid.reachable(wanted.chamber).settings())
  settings = grid.settings()
  for at, setting in settings {
    invariant every done in settings[..at] { @has_finished_setting(wanted, done) }

    if not @is_finished_setting(wanted.samples, setting, reachable.has(setting)) { return false }
  }

  true
}

fn Earlier.is_finished_setting(
  self,
  samples: [Sample],
  setting: Setting,
  is_reachable: Bool,
) -> Bool {
  for channel, sample in samples {
    is_still_out = not is_reachable and @row(channel, setting)?.reason == :out_of_range
    if @finished_row(channel, sample, setting) is none and not is_still_out { return false }
  }

  true
}

// The settings at which, by the earlier rows, no sample needs a ramp.
pub fn Earlier.needless_settings(self, grid: Grid, samples: [Sample]) -> Set<Setting> {
  Set.of(grid.settings().filter(setting => {
    every channel, sample in samples {
      @finished_row(channel, sample, setting) is not none
        or @carried_maximum(channel, sample, setting)
    }
  }))
}

fn Earlier.carried_maximum(self, channel: Int, sample: Sample, setting: Setting) -> Bool {
  @carried(channel, sample, setting)?.current == sample.max_current_a
}
