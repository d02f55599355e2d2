// What an earlier table says about today's experiment: which points are finished, and what each
// sample is known to carry.
import ./bracket { Bracket }
import ./experiment { Experiment, Sample }
import ./neighbors { Evidence, Neighbors }
import ./plan { Grid }
import ./rows { Row, Table }
import ./units { Current, Setting }

pub type Earlier {
  histories: List<History>,     // by channel
  pub readonly left_out: Int?,  // how many rows matched nothing, or none if there's no table
}

// One sample's rows. `carried` has the most that they show it to carry at each setting of the grid.
type History { rows: Map<Setting, Row>, carried: Neighbors }

// For a run that resumes nothing.
pub fn Earlier.new() -> Earlier { Earlier { histories: [], left_out: none } }

pub fn Earlier.matching(wanted: Experiment, table: Table) -> Earlier {
  grid = Grid(wanted.temperatures_k, wanted.fields_t)
  histories = wanted.samples.map(sample => History(grid, sample.name, table))
  Earlier { left_out: table.size - histories.sum(history => history.rows.size), histories }
}

fn History.new(grid: Grid, name: Text, table: Table) -> History {
  var matched = Map<Setting, Row>(), carried = Neighbors()

  // In this order, each setting comes after all the harsher ones.
  for setting in reverse grid.settings() {
    var low: Current = 0
    if table.get((name, setting)) is some(row) {
      matched[setting] = row
      low = row.finding.bracket.low
    }

    carried.record(grid, setting, Bracket.at_least(low))
  }

  History { rows: matched, carried }
}

pub fn Earlier.is_empty(self) -> Bool { @histories.all(history => history.rows.is_empty()) }

pub fn Earlier.row(self, channel: Int, setting: Setting) -> read Row? {
  (try @histories.get(channel)).rows.get(setting)
}

// The largest earlier low end, here or at a harsher setting. It may be above today's maximum.
pub fn Earlier.carried(self, channel: Int, setting: Setting) -> Evidence? {
  (try @histories.get(channel)).carried.best.get(setting)
}

// The earlier row, if it's to be kept as it is.
pub fn Earlier.finished_row(self, channel: Int, sample: Sample, setting: Setting) -> read Row? {
  row = try @row(channel, setting)
  bracket = row.finding.bracket
  is_finished = row.reason == :safety_stop
    or (bracket.high is some(high) and high - bracket.low <= sample.resolution_a)
    or (row.reason == :above_max and @carried_maximum(channel, sample, setting))
  if is_finished { row } else { none }
}

// The settings at which, by the earlier rows, no sample needs a ramp.
pub fn Earlier.needless_settings(self, grid: Grid, samples: [Sample]) -> Set<Setting> {
  Set.of(grid.settings().filter(setting => {
    every channel, sample in samples {
      @finished_row(channel, sample, setting) is not none
        or @carried_maximum(channel, sample, setting)
    }
  }))
}

fn Earlier.carried_maximum(self, channel: Int, sample: Sample, setting: Setting) -> Bool {
  @carried(channel, setting) is some(evidence) and evidence.current >= sample.max_current_a
}
