// What came of each point in a run, and which finding and reason that gives its row.
import ./bracket { Finding }
import ./earlier { Earlier }
import ./ramp { Ending, Ramp }
import ./rows { Reason, Row }
import ./units { Setting }

// `kept` holds an earlier row that was finished.
pub type Outcome = measured(Ramp) | skipped(Skip) | kept(Row)

// Why a sample got no ramp at a setting.
pub type Skip =
  | out_of_range        // the chamber can't reach the setting
  | unstable            // the chamber didn't settle there in time
  | blocked(List<Int>)  // these channels' currents weren't confirmed to be zero
  | above_max(Setting)  // the sample carried its maximum current at this setting, which is as harsh

// `outcomes` has one for each sample, in the experiment's order.
pub data Point { setting: Setting, outcomes: List<Outcome> }

// The new try's finding, unless the earlier one is narrower. They're never combined, since the
// sample may have changed in between.
pub fn Point.row_finding(self, channel: Int, earlier: Earlier) -> Finding {
  new = match @outcomes[channel] {
    :measured(ramp) => ramp.finding
    :skipped(_) => Finding()
    :kept(row) => return row.finding
  }

  previous = earlier.row(channel, @setting)?.finding else return new
  is_narrower = previous.bracket.lies_within(new.bracket) and previous.bracket != new.bracket
  if is_narrower { previous } else { new }
}

// A row has the new try's reason even if it keeps the earlier finding.
pub fn Outcome.reason(self) -> Reason? {
  match self {
    :measured(ramp) => ending_reason(ramp.ending)
    :skipped(skip) => skip_reason(skip)
    :kept(row) => row.reason
  }
}

table ending_reason(ending: Ending) -> Reason? {
  :resolved     => none
  :above_max    => :above_max
  :safety_stop  => :safety_stop
  :drifted      => :drifted
  :no_reading   => :no_reading
  :supply_fault => :supply_fault
}

fn skip_reason(skip: Skip) -> Reason {
  match skip {
    :out_of_range => :out_of_range
    :unstable => :unstable
    :blocked(_) => :blocked
    :above_max(_) => :above_max
  }
}
