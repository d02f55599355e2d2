import ./bracket { Bracket, Finding }
import ./fixtures { at, small_chamber, table_of, tape }
import ./units { Amps, Kelvin, Tesla }

// Each tape's maximum is 200 A, and its resolution is 1 A.
fn wanted() -> Experiment {
  Experiment {
    temperatures_k: [10, 20, 30],
    fields_t: [0, 1, 2],
    chamber: small_chamber(),
    samples: [tape("a"), tape("b")],
  }
}

test "a row matches by its sample's name and its setting, or counts for nothing" {
  earlier = Earlier.matching(
    wanted(),
    table_of([
      "b,20.0,1,bracketed,50,51,1,0,,",
      "gone,20,1,bracketed,70,71,1,0,,",
      "b,25,1,bracketed,80,81,1,0,,",
      "b,20,3,bracketed,90,91,1,0,,",
    ]),
  )
  expect earlier.left_out == 3
  expect earlier.row(0, at(20, 1)) is none and earlier.row(1, at(20, 1)) is not none
  expect earlier.carried(1, tape(), at(10, 0)) == Evidence { current: 50, setting: at(20, 1) }
}

table Case          | cells: Str                              | is_finished: Bool {
  wide_stop         | "bracketed,50,90,1,0,safety_stop"       | true
  bare_stop         | "skipped,,,1,1,safety_stop"             | true
  narrow            | "bracketed,50,51,1,0,"                  | true
  narrow_and_silent | "bracketed,50,51,1,0,no_reading"        | true
  wide              | "bracketed,50,51.000001,1,0,"           | false
  at_maximum        | "lower_bound,200,,1,0,above_max"        | true
  over_maximum      | "lower_bound,250,,1,0,above_max"        | true
  under_maximum     | "lower_bound,199.999999,,1,0,above_max" | false
  unfounded_skip    | "skipped,,,0,0,above_max"               | false
  another_reason    | "lower_bound,200,,1,0,no_reading"       | false
}

test "a row is finished by its own cells, and today's limits" {
  case = each(Case.all)
  earlier = Earlier.matching(wanted(), table_of(["a,20,1,{case.cells},"]))
  expect (earlier.finished_row(0, tape(), at(20, 1)) is not none) == case.is_finished
}

test "a skip for above_max is finished only by its own sample, at a setting at least as harsh" {
  (place, is_finished): (Str, Bool) = each(
    ("a,30,2", true),
    ("a,20,2", true),
    ("a,30,0", false),
    ("a,10,2", false),
    ("a,40,2", false),
    ("b,30,2", false),
  )

  table = table_of(["a,20,1,skipped,,,0,0,above_max,", "{place},bracketed,200,300,1,0,,"])
  earlier = Earlier.matching(wanted(), table)
  expect (earlier.finished_row(0, tape(), at(20, 1)) is not none) == is_finished
}

test "a setting is needless if each sample is finished there, or carried its maximum" {
  earlier = Earlier.matching(
    wanted(),
    table_of([
      "a,20,1,lower_bound,200,,1,0,no_reading,",
      "b,10,0,bracketed,50,51,1,0,,",
      "b,10,1,bracketed,50,52,1,0,,",
      "b,20,1,skipped,,,1,1,safety_stop,",
      "b,30,1,skipped,,,1,1,safety_stop,",
    ]),
  )
  expect earlier.needless_settings(Grid([10, 20, 30], [0, 1, 2]), wanted().samples)
    == Set.of([at(10, 0), at(20, 1)])
}

test "what's carried is the largest low end at any setting that's at least as harsh, up to 200 A" (
  lows: [[u8?; 3]; 3],
) {
  var table = Table(), known = List<Evidence>()
  for t, line in lows {
    for f, cell in line {
      low = cell else continue
      setting = at(Kelvin(10 + 10 * t), Tesla(f))
      bracket = Bracket.between(Amps(low), Amps(low) + 2) else panic("its ends are in order")
      finding = Finding { bracket, readings: 1, discarded: 0 }
      table[("a", setting)] = Row { finding, reason: none, note: "" }
      known.push(Evidence { current: bracket.low, setting })
    }
  }

  earlier = Earlier.matching(wanted(), table)
  for here in Grid([10, 20, 30], [0, 1, 2]).settings() {
    harsher = known.filter(evidence => {
      evidence.setting.temperature >= here.temperature and evidence.setting.field >= here.field
    })

    best = earlier.carried(0, tape(), here) else panic("each setting has an answer")
    expect best.current == min(harsher.map(evidence => evidence.current).max() else 0, 200)
    expect best.current == 0
      or harsher.any(row => row.setting == best.setting and row.current >= best.current)
  }
}

test "a map is finished only if resuming it has nothing to do or to add" {
  // The chamber can't reach 1 K. Each case gives the rows of the second sample.
  small = Experiment { ..wanted(), temperatures_k: [1, 10], fields_t: [0] }
  first: List<Str> = ["a,1,0,skipped,,,0,0,out_of_range,", "a,10,0,bracketed,50,51,1,0,,"]
  (second, is_finished): (List<Str>, Bool) = each(
    (["b,1,0,skipped,,,0,0,out_of_range,", "b,10,0,skipped,,,1,1,safety_stop,"], true),
    (["b,1,0,bracketed,60,61,1,0,,", "b,10,0,bracketed,50,51,1,0,,"], true),
    (["b,1,0,bracketed,60,61,1,0,,", "b,10,0,bracketed,50,52,1,0,,"], false),
    (["b,1,0,bracketed,60,61,1,0,,", "b,10,0,skipped,,,0,0,out_of_range,"], false),
    (["b,1,0,skipped,,,0,0,blocked,", "b,10,0,bracketed,50,51,1,0,,"], false),
    (["b,10,0,bracketed,50,51,1,0,,"], false),
  )

  expect Earlier.matching(small, table_of(first + second)).is_finished_map(small) == is_finished
}

test "a map with no rows isn't finished, even if it has nothing in range" {
  cold = Experiment { ..wanted(), temperatures_k: [1] }
  expect not Earlier().is_finished_map(cold)
  expect not Earlier.matching(cold, table_of([])).is_finished_map(cold)
}
