import json
import ./experiment { Experiment }
import ./fixtures { at, small_chamber, table_of, tape }
import ./ramp { Ramp }
import ./units { Amps, Current, PositiveCurrent }

fn survey_of(outcomes: [Outcome]) -> Survey {
  point = Point { setting: at(4.2, 0.0001), outcomes: copy outcomes }
  Survey {
    points: [point],
    changes: 1,
    elapsed: 30,
    live_channels: [],
    position: point.setting,
    parking: :not_asked,
    warnings: Set(),
  }
}

test "a point that the chamber spoiled says how" {
  drifted = Ramp {
    finding: Finding { bracket: Bracket(), readings: 4, discarded: 4 },
    ending: :drifted,
  }

  results = survey_of([:measured(drifted), :skipped(:unstable)])
  expect results_table([tape("a"), tape("b")], results, Earlier()).lines()[1..] == [
    "a,4.2,0.0001,skipped,,,4,4,drifted,the chamber didn't stay in tolerance",
    "b,4.2,0.0001,skipped,,,0,0,unstable,the chamber didn't settle in time",
  ]
}

// The claims take `plain` and the CSV writer's format as they are, so this reads them back.
test "any name and any current read back from their own cells" (
  start: Text,
  high: PositiveCurrent,
) {
  name = "{start}{each("a", ",", "\"", "\n")}"
  var bracket = Bracket()
  bracket.narrow(high, true)
  finding = Finding { bracket, readings: 1, discarded: 0 }
  results = survey_of([:measured(Ramp { finding, ending: :resolved })])
  [header, row] =
    csv.rows(results_table([tape(name)], results, Earlier()), ',') else panic("it has one row")
  expect row.size == header.size and row[0] == name
  expect header[5] == "high_a" and json.decode<Amps>(row[5]) == high
}

test "any name and any note survive being resumed" (start: Text, note: Text) {
  name = "{start}{each("a", " ", ",", "\"", "\n", "\r", "\r\n")}"
  row = rows.Row {
    finding: Finding { bracket: Bracket(), readings: 1, discarded: 1 },
    reason: :safety_stop,
    note,
  }

  table = rows.parse(results_table([tape(name)], survey_of([:kept(row)]), Earlier()))
  expect table.size == 1 and table.get((name, at(4.2, 0.0001))) == row
}

test "a trace leaves the cells of a missing answer empty" {
  entries = [
    Entry { time: 1.5, event: :read_current(1, none) },
    Entry { time: 2, event: :read_voltage(1, none) },
    Entry { time: 3, event: :read_peak(1, none) },
  ]
  expect journal_table([tape("a"), tape("b")], entries).lines()[1..]
    == ["1.5,read_current,b,,,,,,,", "2,read_voltage,b,,,,,,,", "3,read_peak,b,,,,,,,"]
}

fn earlier_with(samples: [Sample], lines: [Str]) -> Earlier {
  wanted = Experiment {
    temperatures_k: [4.2],
    fields_t: [0.0001],
    chamber: small_chamber(),
    samples: copy samples,
  }

  Earlier.matching(wanted, table_of(lines))
}

// The earlier row has 9 readings, and the new ramp has 4.
table Retry    | before: Str       | low: Current | high: Current? | after: Str {
  within       | "bracketed,75,80" | 70           | 90             | "bracketed,75,80,9,1"
  same_low     | "bracketed,75,80" | 75           | none           | "bracketed,75,80,9,1"
  same_high    | "bracketed,75,80" | 0            | 80             | "bracketed,75,80,9,1"
  nothing_new  | "lower_bound,75," | 0            | none           | "lower_bound,75,,9,1"
  higher_bound | "lower_bound,75," | 70           | none           | "lower_bound,75,,9,1"
  equal        | "bracketed,75,80" | 75           | 80             | "bracketed,75,80,4,0"
  both_empty   | "skipped,,"       | 0            | none           | "skipped,,,4,0"
  narrower     | "bracketed,75,80" | 76           | 79             | "bracketed,76,79,4,0"
  higher_low   | "bracketed,75,80" | 76           | none           | "lower_bound,76,,4,0"
  lower_high   | "bracketed,75,80" | 0            | 79             | "bracketed,0,79,4,0"
  first_high   | "lower_bound,75," | 70           | 90             | "bracketed,70,90,4,0"
}

test "a row has the new reason, and one ramp's ends and counts" {
  retry = each(Retry.all)
  earlier = earlier_with([tape()], ["tape,4.2,0.0001,{retry.before},9,1,drifted,an old note"])
  bracket = Bracket.between(retry.low, retry.high) else panic("its ends are in order")
  finding = Finding { bracket, readings: 4, discarded: 0 }
  results = survey_of([:measured(Ramp { finding, ending: :no_reading })])
  expect results_table([tape()], results, earlier).lines()[1]
    == "tape,4.2,0.0001,{retry.after},no_reading,its meters didn't answer"
}

test "a skip never loses a bracket, and the summary counts the rows as they're printed" {
  samples = [tape("a"), tape("b")]
  earlier = earlier_with(samples, [
    "a,4.2,0.0001,bracketed,75,80,9,1,,",
    "b,4.20,0.0001,lower_bound,5.0,,02,1,safety_stop,\"mine, by hand\"",
    "c,4.2,0.0001,bracketed,75,80,9,1,,",
  ])

  kept = earlier.row(1, at(4.2, 0.0001)) else panic("it has that row")
  results = survey_of([:skipped(:unstable), :kept(kept)])
  expect results_table(samples, results, earlier).lines()[1..] == [
    "a,4.2,0.0001,bracketed,75,80,9,1,unstable,the chamber didn't settle in time",
    "b,4.2,0.0001,lower_bound,5,,2,1,safety_stop,\"mine, by hand\"",
  ]
  expect summary(results, earlier)
    == "1 bracketed, 1 lower_bound, 0 skipped; 1 chamber change in 30 s of simulated time; 1 kept, 1 left out"
  expect summary(results, Earlier()).ends_with("simulated time")
}
