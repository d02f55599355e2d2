// Writes what the commands print, as CSV.
import csv
import ./experiment { ChamberSpec, Sample }
import ./journal { Entry, Event }
import ./plan
import ./ramp { Ending, Ramp }
import ./survey { Outcome, Skip, Survey }
import ./units { Setting, plain }

fn table_with(header: [Text]) -> csv.Writer {
  var writer = csv.Writer.for_programs(',', :lf)
  writer.write_row(header)
  writer
}

pub fn route_table(chamber: ChamberSpec, route: [Setting]) -> Text {
  var writer = table_with(["temperature_k", "field_t", "travel_s"])
  for at, time in plan.travel_times(chamber, route) {
    writer.write_row([plain(route[at].temperature), plain(route[at].field), plain(time)])
  }

  writer.take_text()
}

// One row for each sample at each setting. A sample's rows are together.
pub fn results_table(samples: [Sample], results: Survey) -> Text {
  var writer = table_with([
    "sample", "temperature_k", "field_t", "status", "low_a", "high_a", "readings", "discarded",
    "reason", "note",
  ])
  for channel, sample in samples {
    for point in results.points {
      place: List<Text> = [
        sample.name,
        plain(point.setting.temperature),
        plain(point.setting.field),
      ]
      writer.write_row(place + outcome_cells(samples, point.outcomes[channel]))
    }
  }

  writer.take_text()
}

type Status = bracketed | lower_bound | skipped

fn status(outcome: Outcome) -> Status {
  :measured(ramp) = outcome else return :skipped
  if ramp.bracket.is_open() { return :skipped }
  if ramp.bracket.high is none { :lower_bound } else { :bracketed }
}

fn outcome_cells(samples: [Sample], outcome: Outcome) -> List<Text> {
  name = status(outcome).name
  match outcome {
    :measured(ramp) => {
      low = if ramp.bracket.is_open() { "" } else { plain(ramp.bracket.low) }
      high = ramp.bracket.high.map(current => plain(current)) else ""
      reason = if ramp.ending is :resolved { "" } else { ramp.ending.name }
      [name, low, high, "{ramp.readings}", "{ramp.discarded}", reason, ending_note(ramp.ending)]
    }
    :skipped(skip) => {
      (reason, note) = skip_words(samples, skip)
      [name, "", "", "0", "0", reason, note]
    }
  }
}

table ending_note(ending: Ending) -> Str {
  :resolved     => ""
  :above_max    => "it carried its maximum current"
  :safety_stop  => "a voltage was above the safety limit"
  :drifted      => "the chamber didn't stay in tolerance"
  :no_reading   => "its meters didn't answer"
  :supply_fault => "its supply didn't give the current that was set"
}

fn skip_words(samples: [Sample], skip: Skip) -> (Text, Text) {
  match skip {
    :out_of_range => ("out_of_range", "the setting is outside the chamber's range")
    :unstable => ("unstable", "the chamber didn't settle in time")
    :blocked(channels) => ("blocked", unconfirmed(samples, channels))
    :above_max(setting) => (
      "above_max",
      "it carried its maximum current even at {plain(setting.temperature)} K and {plain(setting.field)} T",
    )
  }
}

pub fn unconfirmed(samples: [Sample], channels: [Int]) -> Text {
  names = channels.map(channel => samples[channel].name).join(" and ")
  "zero current wasn't confirmed for {names}"
}

pub fn summary(results: Survey) -> Text {
  counts = Status.all.map(wanted => {
    count = results.points.sum(point => point.outcomes.count(outcome => status(outcome) == wanted))
    "{count} {wanted.name}"
  })

  changes = results.changes.with_noun("chamber change", "chamber changes")
  "{counts.join(", ")}; {changes} in {plain(results.elapsed)} s of simulated time"
}

pub fn journal_table(samples: [Sample], entries: [Entry]) -> Text {
  header: List<Text> = [
    "time_s", "event", "sample", "current_a", "voltage_uv", "coldest_k", "warmest_k", "weakest_t",
    "strongest_t",
  ]
  var writer = table_with(header)
  for entry in entries {
    var row: List<Text> = [plain(entry.time)]
    row.append(event_cells(samples, entry.event))
    row.grow_to(header.size, "")
    writer.write_row(row)
  }

  writer.take_text()
}

// Leaves out the empty cells at the end of a row. A move has its setting at both ends of each
// range.
fn event_cells(samples: [Sample], event: Event) -> List<Text> {
  match event {
    :move(setting) => {
      temperature = plain(setting.temperature)
      field = plain(setting.field)
      ["move", "", "", "", temperature, temperature, field, field]
    }
    :set_current(channel, current) => ["set_current", samples[channel].name, plain(current)]
    :read_current(channel, none) => ["read_current", samples[channel].name]
    :read_current(channel, some(current)) => ["read_current", samples[channel].name, plain(current)]
    :read_voltage(channel, none) => ["read_voltage", samples[channel].name]
    :read_voltage(channel, some(reading)) => [
      "read_voltage",
      samples[channel].name,
      plain(reading.current),
      plain(reading.voltage),
      plain(reading.conditions.coldest),
      plain(reading.conditions.warmest),
      plain(reading.conditions.weakest),
      plain(reading.conditions.strongest),
    ]
  }
}
