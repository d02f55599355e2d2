// Writes what the commands print, as CSV.
import csv
import ./bracket { Bracket, Finding }
import ./earlier { Earlier }
import ./experiment { ChamberSpec, Sample }
import ./itinerary { Obstacle }
import ./journal { Entry, Event }
import ./outcomes { Outcome, Point }
import ./plan
import ./ramp { Ending }
import ./rows { Status, results_header }
import ./survey { Survey }
import ./units { Setting, plain }

fn table_with(header: [Text]) -> csv.Writer {
  var writer = csv.Writer.for_programs(',', :lf)
  writer.write_row(header)
  writer
}

pub fn route_table(chamber: ChamberSpec, route: [Setting]) -> Text {
  var writer = table_with(["temperature_k", "field_t", "travel_s"])
  for at, time in plan.travel_times(chamber, route) {
    writer.write_row([plain(route[at].temperature), plain(route[at].field), plain(time)])
  }

  writer.take_text()
}

spec fn line(cells: [Text]) -> [u8] { csv.format_row(cells, cells.size, ',') + "\n".bytes }

// One row for each sample at each setting. A sample's rows are together.
pub fn results_table(samples: [Sample], results: Survey, earlier: Earlier) -> Text {
  claim result.bytes
    == line(results_header) + range_list(0, samples.size).flat_map(
      channel => results.points.flat_map(
        point => line(result_row(samples, earlier, channel, point))
      )
    )

  var writer = table_with(results_header)
  for channel in 0..samples.size {
    invariant not writer.escapes_formulas()
      and writer.separator_byte() == ','
      and writer.row_ending() == :lf
    invariant writer.pending_text()
      == line(results_header) + range_list(0, channel).flat_map(
        c => results.points.flat_map(point => line(result_row(samples, earlier, c, point)))
      )

    spec written = writer.pending_text()
    for at, point in results.points {
      invariant not writer.escapes_formulas()
        and writer.separator_byte() == ','
        and writer.row_ending() == :lf
      invariant writer.pending_text()
        == written
          + results.points[..at].flat_map(p => line(result_row(samples, earlier, channel, p)))

      writer.write_row(result_row(samples, earlier, channel, point))
    }
  }

  writer.take_text()
}

fn result_row(samples: [Sample], earlier: Earlier, channel: Int, point: Point) -> List<Text> {
  claim result.size == results_header.size
  claim result[0] == samples[channel].name
  claim result[1] == plain(point.setting.temperature) and result[2] == plain(point.setting.field)

  // The status, both ends and both counts are all the earlier row's, or all the new try's.
  claim match (point.outcomes[channel], earlier.row(channel, point.setting)) {
    (:kept(row), _) => shows(row.finding, result)
    (outcome, some(row)) if is_narrower(row.finding.bracket, tried(outcome).bracket) =>
      shows(row.finding, result)
    (outcome, _) => shows(tried(outcome), result)
  }

  claim match point.outcomes[channel] {
    :measured(ramp) => result[8] == if ramp.ending is :resolved { "" } else { ramp.ending.name }
    :kept(row) => result[8] == (row.reason?.name else "") and result[9] == row.note
    :skipped(skip) => result[8] == match skip {
      :out_of_range => "out_of_range"
      :unstable => "unstable"
      :blocked(_) => "blocked"
      :above_max(_) => "above_max"
    }
  }

  found = point.row_finding(channel, earlier)
  outcome = point.outcomes[channel]
  [
    samples[channel].name,
    plain(point.setting.temperature),
    plain(point.setting.field),
    rows.status(found.bracket).name,
    if found.bracket.is_open() { "" } else { plain(found.bracket.low) },
    found.bracket.high.map(current => plain(current)) else "",
    "{found.readings}",
    "{found.discarded}",
    outcome.reason()?.name else "",
    note(samples, outcome),
  ]
}

spec fn tried(outcome: Outcome) -> Finding {
  :measured(ramp) = outcome else return Finding { bracket: Bracket(), readings: 0, discarded: 0 }
  ramp.finding
}

spec fn is_narrower(inner: Bracket, outer: Bracket) -> Bool {
  inner.low >= outer.low and match (inner.high, outer.high) {
    (some(high), some(top)) => high < top or (high == top and inner.low > outer.low)
    (some(_), none) => true
    (none, some(_)) => false
    (none, none) => inner.low > outer.low
  }
}

spec fn shows(found: Finding, cells: [Text]) -> Bool {
  cells.size == results_header.size
    and shows_bracket(found.bracket, cells[3], cells[4], cells[5])
    and cells[6] == "{found.readings}"
    and cells[7] == "{found.discarded}"
}

spec fn shows_bracket(bracket: Bracket, status: Str, low: Str, high: Str) -> Bool {
  if bracket.high is some(current) {
    status == "bracketed" and low == plain(bracket.low) and high == plain(current)
  } else if bracket.low > 0 {
    status == "lower_bound" and low == plain(bracket.low) and high == ""
  } else {
    status == "skipped" and low == "" and high == ""
  }
}

fn note(samples: [Sample], outcome: Outcome) -> Text {
  match outcome {
    :measured(ramp) => ending_note(ramp.ending)
    :skipped(:out_of_range) => "the setting is outside the chamber's range"
    :skipped(:unstable) => "the chamber didn't settle in time"
    :skipped(:blocked(channels)) => unconfirmed(samples, channels)
    :skipped(:above_max(setting)) =>
      "it carried its maximum current even at {setting_words(setting)}"
    :kept(row) => row.note
  }
}

table ending_note(ending: Ending) -> Str {
  :resolved     => ""
  :above_max    => "it carried its maximum current"
  :safety_stop  => "a voltage was above the safety limit"
  :drifted      => "the chamber didn't stay in tolerance"
  :no_reading   => "its meters didn't answer"
  :supply_fault => "its supply didn't give the current that was set"
}

pub fn unconfirmed(samples: [Sample], channels: [Int]) -> Text {
  names = channels.map(channel => samples[channel].name).join(" and ")
  "zero current wasn't confirmed for {names}"
}

pub fn summary(results: Survey, earlier: Earlier) -> Text {
  statuses = results.points.flat_map(point => {
    List.filled_by(point.outcomes.size, channel => {
      rows.status(point.row_finding(channel, earlier).bracket)
    })
  })

  counts = Status.all.map(wanted => "{statuses.count(status => status == wanted)} {wanted.name}")
  changes = results.changes.with_noun("chamber change", "chamber changes")
  var text = "{counts.join(", ")}; {changes} in {plain(results.elapsed)} s of simulated time"
  if earlier.left_out is some(left_out) {
    kept = results.points.sum(point => point.outcomes.count(outcome => outcome is :kept(_)))
    text.add("; {kept} kept, {left_out} left out")
  }

  if results.parking is :already_there | :sent(_) {
    text.add("; parked at {setting_words(results.position)}")
  }

  text
}

pub fn not_parked(obstacle: Obstacle, position: Setting) -> Text {
  cause = match obstacle {
    :live_current => "a current may be on"
    :finished_map => "the map was already finished"
  }

  "didn't park, since {cause}; the chamber stays at {setting_words(position)}"
}

// One for each ramp that was followed by an unsafe voltage, in the order of the rows.
pub fn warnings(samples: [Sample], results: Survey) -> List<Text> {
  results.warnings.keys()
    .sorted_by(warning => (warning.channel, warning.setting.temperature, warning.setting.field))
    .map(warning => {
      name = samples[warning.channel].name
      "{name} had an unsafe voltage after its ramp at {setting_words(warning.setting)}"
    })
}

fn setting_words(setting: Setting) -> Text {
  "{plain(setting.temperature)} K and {plain(setting.field)} T"
}

pub fn journal_table(samples: [Sample], entries: [Entry]) -> Text {
  header: List<Text> = [
    "time_s", "event", "sample", "current_a", "voltage_uv", "coldest_k", "warmest_k", "weakest_t",
    "strongest_t", "peak_uv",
  ]
  var writer = table_with(header)
  for entry in entries {
    var row: List<Text> = [plain(entry.time)]
    row.append(event_cells(samples, entry.event))
    row.grow_to(header.size, "")
    writer.write_row(row)
  }

  writer.take_text()
}

// Leaves out the empty cells at the end of a row. A move has its setting at both ends of each
// range.
fn event_cells(samples: [Sample], event: Event) -> List<Text> {
  match event {
    :move(setting) => {
      temperature = plain(setting.temperature)
      field = plain(setting.field)
      ["move", "", "", "", temperature, temperature, field, field]
    }
    :set_current(channel, current) => ["set_current", samples[channel].name, plain(current)]
    :read_current(channel, none) => ["read_current", samples[channel].name]
    :read_current(channel, some(current)) => ["read_current", samples[channel].name, plain(current)]
    :read_voltage(channel, none) => ["read_voltage", samples[channel].name]
    :read_voltage(channel, some(reading)) => [
      "read_voltage",
      samples[channel].name,
      plain(reading.current),
      plain(reading.voltage),
      plain(reading.conditions.coldest),
      plain(reading.conditions.warmest),
      plain(reading.conditions.weakest),
      plain(reading.conditions.strongest),
      plain(reading.peak),
    ]
    :read_peak(channel, none) => ["read_peak", samples[channel].name]
    :read_peak(channel, some(peak)) => [
      "read_peak",
      samples[channel].name,
      "",
      "",
      "",
      "",
      "",
      "",
      plain(peak),
    ]
  }
}
