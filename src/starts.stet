// Where each ramp starts. A ramp is given a current that its sample has carried at a setting at
// least as harsh, and takes its first step just below that. This module chooses the current.
import ./earlier { Earlier }
import ./experiment { Sample }
import ./neighbors { Evidence, Neighbors }
import ./outcomes { Outcome }
import ./plan { Grid }
import ./units { Current, Setting }

// What one sample's ramps start from.
type Basis =
  // No earlier row matches, for any sample. They start from the most that it has carried, until a
  // lower bracket on the way replaces that. A safety stop makes no other difference.
  | fresh
  // They start from the most that it has carried in either run, whatever brackets come after.
  | resumed
  // It has had a safety stop in this resumed run, so it may be weaker than the earlier rows say.
  // They start from the most that it has carried in this run.
  | stopped

// One sample's history in this run.
type History { basis: Basis, this_run: Neighbors }

pub type Starts { grid: Grid, histories: List<History> }

// `above_max` needs no ramp, since the sample carried its maximum at that setting. A ramp from 0
// has nothing to go by.
pub type Start = from(Current) | above_max(Setting)

// This run has shown the channel to carry this.
pub spec fn Starts.knows(self, channel: Int, evidence: Evidence) -> Bool {
  evidence.current > 0
    and @histories.get(channel) is some(history)
    and history.this_run.knows(evidence)
}

pub spec fn Starts.trusts_earlier(self, channel: Int) -> Bool {
  @histories.get(channel) is some(history) and history.basis is :resumed
}

pub fn Starts.new(grid: Grid, channel_count: Size, earlier: Earlier) -> Starts {
  claim every channel: Int, evidence: Evidence { not result.knows(channel, evidence) }

  history = History {
    basis: if earlier.is_empty() { :fresh } else { :resumed },
    this_run: Neighbors(),
  }

  Starts { grid, histories: List.filled(channel_count, history) }
}

pub fn Starts.at(self, earlier: Earlier, channel: Int, sample: Sample, setting: Setting) -> Start {
  claim match result {
    :from(current) => current == 0 or any harsher: Setting {
      plan.is_as_harsh(harsher, setting)
        and (@knows(channel, Evidence { current, setting: harsher })
          or (@trusts_earlier(channel) and earlier.shows_carried(channel, current, harsher)))
    }
    :above_max(harsher) => plan.is_as_harsh(harsher, setting)
      and (@knows(channel, Evidence { current: sample.max_current_a, setting: harsher })
        or earlier.shows_carried(channel, sample.max_current_a, harsher))
  }

  history = @histories[channel]
  this_run = history.this_run.suggestion(@grid, setting)
  either_run = larger(earlier.carried(channel, sample, setting), this_run) else return :from(0)

  // A skip gives no current, so it can trust the earlier rows even after a safety stop.
  if either_run.current == sample.max_current_a { return :above_max(either_run.setting) }

  match history.basis {
    :resumed => :from(either_run.current)
    :fresh | :stopped => :from(this_run?.current else 0)
  }
}

// A tie goes to the first.
fn larger(first: Evidence?, second: Evidence?) -> Evidence? {
  if first is some(a) and second is some(b) and b.current > a.current {
    b
  } else {
    first else second
  }
}

// Takes in what came of one setting. `outcomes` has one for each sample.
pub fn Starts.learn(edit self, setting: Setting, outcomes: [Outcome]) {
  // It learns only what each channel's own ramp carried.
  claim every channel: Int, evidence: Evidence {
    if @knows(channel, evidence) {
      (old self).knows(channel, evidence)
        or (outcomes.get(channel) is some(:measured(ramp))
          and evidence == Evidence { current: ramp.finding.bracket.low, setting })
    }
  }

  // A safety stop ends its trust in the earlier rows, for good.
  claim every channel: Int {
    if @trusts_earlier(channel) {
      (old self).trusts_earlier(channel)
        and not (outcomes.get(channel) is some(:measured(ramp)) and ramp.ending is :safety_stop)
    }
  }

  for channel, outcome in outcomes { @histories[channel].learn(@grid, setting, outcome) }
}

spec fn has_learned(before: History, after: History, setting: Setting, outcome: Outcome) -> Bool {
  every evidence: Evidence {
    if after.this_run.knows(evidence) {
      before.this_run.knows(evidence)
        or (outcome is :measured(ramp)
          and evidence == Evidence { current: ramp.finding.bracket.low, setting })
    }
  }
    and if after.basis is :resumed {
      before.basis is :resumed and not (outcome is :measured(ramp) and ramp.ending is :safety_stop)
    }
}

fn History.learn(edit self, grid: Grid, setting: Setting, outcome: Outcome) {
  claim has_learned(old self, self, setting, outcome)

  :measured(ramp) = outcome else return @this_run.pass_on(grid, setting)
  match @basis {
    :fresh => @this_run.record_bracket(grid, setting, ramp.finding.bracket)
    :resumed | :stopped => @this_run.record_carried(grid, setting, ramp.finding.bracket.low)
  }

  if @basis is :resumed and ramp.ending is :safety_stop { @basis = :stopped }
}
