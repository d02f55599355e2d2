import ./bracket { Bracket, Finding }
import ./experiment { Experiment }
import ./fixtures { at, small_chamber, table_of, tape }
import ./ramp { Ending, Ramp }

fn measured(low: Current, high: Current, ending: Ending) -> Outcome {
  bracket = Bracket.between(low, high) else panic("its ends are in order")
  :measured(Ramp { finding: Finding { bracket, readings: 2, discarded: 0 }, ending })
}

// The sample carries 50 A at 2 T, and then only 30 A at 1 T. Its maximum is 200 A.
fn start_at_0_t(earlier_row: Str, first_ending: Ending) -> Start {
  wanted = Experiment {
    temperatures_k: [50],
    fields_t: [0, 1, 2],
    chamber: small_chamber(),
    samples: [tape()],
  }

  earlier = Earlier.matching(wanted, table_of([earlier_row]))
  var starts = Starts(Grid(wanted.temperatures_k, wanted.fields_t), 1, earlier)
  starts.learn(at(50, 2), [measured(50, 51, first_ending)])
  starts.learn(at(50, 1), [measured(30, 31, :resolved)])
  starts.at(earlier, 0, tape(), at(50, 0))
}

test "a fresh run starts from the lower bracket, with or without a safety stop" {
  ending: Ending = each(:resolved, :safety_stop)
  expect start_at_0_t("gone,50,0,lower_bound,70,,1,0,drifted,", ending) == :from(30)
}

test "a resumed run starts from the most that was carried in either run" {
  expect start_at_0_t("tape,50,0,lower_bound,70,,1,0,drifted,", :resolved) == :from(70)
  expect start_at_0_t("tape,50,0,lower_bound,20,,1,0,drifted,", :resolved) == :from(50)
}

test "after a safety stop, it starts from the most in this run, but still skips by the earlier rows" {
  expect start_at_0_t("tape,50,0,lower_bound,70,,1,0,drifted,", :safety_stop) == :from(50)
  expect start_at_0_t("tape,50,0,lower_bound,200,,1,0,drifted,", :safety_stop)
    == :above_max(at(50, 0))
}
