import json
import ./fixtures { at, tape }
import ./units { Amps, PositiveCurrent }

fn survey_of(outcomes: [Outcome]) -> Survey {
  point = Point { setting: at(4.2, 0.0001), outcomes: copy outcomes }
  Survey { points: [point], changes: 1, elapsed: 30, live_channels: [] }
}

test "a point that the chamber spoiled says how" {
  drifted = Ramp { bracket: Bracket(), ending: :drifted, readings: 4, discarded: 4 }
  results = survey_of([:measured(drifted), :skipped(:unstable)])
  expect results_table([tape("a"), tape("b")], results).lines()[1..] == [
    "a,4.2,0.0001,skipped,,,4,4,drifted,the chamber didn't stay in tolerance",
    "b,4.2,0.0001,skipped,,,0,0,unstable,the chamber didn't settle in time",
  ]
}

// The claims take `plain` and the CSV writer's format as they are, so this reads them back.
test "any name and any current read back from their own cells" (
  start: Text,
  high: PositiveCurrent,
) {
  name = "{start}{each("a", ",", "\"", "\n")}"
  var bracket = Bracket()
  bracket.narrow(high, true)
  results = survey_of([:measured(Ramp { bracket, ending: :resolved, readings: 1, discarded: 0 })])
  [header, row] = csv.rows(results_table([tape(name)], results), ',') else panic("it has one row")
  expect row.size == header.size and row[0] == name
  expect header[5] == "high_a" and json.decode<Amps>(row[5]) == high
}

test "a trace leaves the cells of a missing answer empty" {
  entries = [
    Entry { time: 1.5, event: :read_current(1, none) },
    Entry { time: 2, event: :read_voltage(1, none) },
    Entry { time: 3, event: :read_peak(1, none) },
  ]
  expect journal_table([tape("a"), tape("b")], entries).lines()[1..]
    == ["1.5,read_current,b,,,,,,,", "2,read_voltage,b,,,,,,,", "3,read_peak,b,,,,,,,"]
}
