// What's done at one setting: what each sample needs there, and then all their ramps at once.
import ./chamber { Arrival }
import ./earlier { Earlier }
import ./experiment { Experiment, Sample }
import ./instruments { Chamber }
import ./outcomes { Outcome, Skip }
import ./ramp { Job }
import ./rows { Row }
import ./specs { was_made }
import ./starts { Starts }
import ./timeline
import ./units { Current, PositiveCurrent, Setting }

// What to do with one sample at a setting, judging by its neighbors and its earlier rows.
pub type Intent =
  | ramp_from(suggested: Current, earlier_high: PositiveCurrent?)
  | skip(Skip)
  | keep(Row)

// One for each sample, in the experiment's order.
pub fn intents_at(
  wanted: Experiment,
  earlier: Earlier,
  starts: Starts,
  setting: Setting,
) -> List<Intent> {
  List.filled_by(wanted.samples.size, channel => {
    intent(earlier, starts, channel, wanted.samples[channel], setting)
  })
}

fn intent(
  earlier: Earlier,
  starts: Starts,
  channel: Int,
  sample: Sample,
  setting: Setting,
) -> Intent {
  if earlier.finished_row(channel, sample, setting) is some(row) { return :keep(row) }
  match starts.at(earlier, channel, sample, setting) {
    :above_max(harsher) => :skip(:above_max(harsher))
    :from(suggested) => :ramp_from(suggested, earlier.row(channel, setting)?.finding.bracket.high)
  }
}

pub fn measure_all(
  wanted: Experiment,
  setting: Setting,
  intents: [Intent],
  arrival: Arrival,
) -> List<Outcome> {
  // A channel gets one `measure_sample`, which makes one ramp at most.
  claim never uses ramp.measure except [measure_sample]
  claim every channel: Int { measure_sample(channel: channel).calls.size <= 1 }
  claim before measure_sample(_, at, _, _, _) { at == setting }
  claim before ramp.measure(_, job) {
    intents.get(job.channel) is some(:ramp_from(suggested, _)) and job.suggested == suggested
  }

  claim Chamber.move_to never called
  claim result.size == intents.size
  claim every channel, outcome in result {
    match (intents[channel], arrival) {
      (:keep(row), _) => outcome == :kept(row)
      (:skip(reason), _) => outcome == :skipped(reason)
      (:ramp_from(_, _), :unstable) => outcome == :skipped(:unstable)
      (:ramp_from(_, _), :blocked(channels)) => outcome == :skipped(:blocked(channels))
      (:ramp_from(_, _), :stable) => outcome is :measured(_)
    }
  }

  claim every channel, outcome in result {
    if outcome is :measured(found) { was_made(channel, setting, found) }
  }

  claim every ramp.measure(_, job) returned made {
    job.setting == setting and result.get(job.channel) == :measured(made)
  }

  timeline.together(intents.size, channel => {
    measure_sample(wanted, setting, channel, intents[channel], arrival)
  })
}

fn measure_sample(
  wanted: Experiment,
  setting: Setting,
  channel: Int,
  intent: Intent,
  arrival: Arrival,
) -> Outcome {
  claim ramp.measure.calls.size <= 1
  claim before ramp.measure(_, job) { job.channel == channel and job.setting == setting }

  match (intent, arrival) {
    (:keep(row), _) => :kept(row)
    (:skip(reason), _) => :skipped(reason)
    (:ramp_from(_, _), :unstable) => :skipped(:unstable)
    (:ramp_from(_, _), :blocked(channels)) => :skipped(:blocked(channels))
    (:ramp_from(suggested, earlier_high), :stable) => {
      job = Job { channel, sample: wanted.samples[channel], setting, suggested, earlier_high }
      :measured(ramp.measure(wanted.chamber, job))
    }
  }
}
