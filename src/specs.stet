// The terms in which the claims of a visit, a walk and a survey say what a run has done.
import ./chamber
import ./earlier { Earlier }
import ./experiment { Experiment }
import ./instruments { Chamber }
import ./outcomes { Outcome }
import ./plan
import ./ramp { Ramp }
import ./units { Current, Setting }

// Each sample has an outcome that agrees with the experiment and the earlier table. Just the
// finished rows are kept, and just the other points that can't be reached are out of range.
//
// This asks about no calls. Keep it apart from `had_cause`, which does, or the proofs get stuck.
pub spec fn is_whole_point(
  wanted: Experiment,
  earlier: Earlier,
  setting: Setting,
  outcomes: [Outcome],
) -> Bool {
  outcomes.size == wanted.samples.size and every channel, outcome in outcomes {
    wanted.samples.get(channel) is some(sample)
      and (outcome is :kept(_)) == earlier.has_finished_row(channel, sample, setting)
      and match outcome {
        :kept(row) => earlier.row(channel, setting) == row
        :skipped(:out_of_range) => not plan.is_reachable(wanted.chamber, setting)
        :skipped(:above_max(harsher)) =>
          plan.is_reachable(wanted.chamber, setting) and plan.is_as_harsh(harsher, setting)
        :skipped(:unstable | :blocked(_)) | :measured(_) =>
          plan.is_reachable(wanted.chamber, setting)
      }
  }
}

// Whatever the outcome says of this run did happen, to this channel at this setting.
pub spec fn had_cause(
  wanted: Experiment,
  earlier: Earlier,
  setting: Setting,
  channel: Int,
  outcome: Outcome,
) -> Bool {
  match outcome {
    :measured(found) => was_made(channel, setting, found)
    :skipped(:unstable) => chamber.change(to: setting) returned :unstable
    :skipped(:blocked(live)) => any chamber.change(_, _, _, to) returned :blocked(channels) {
      to == setting and channels == live
    }
    :skipped(:above_max(harsher)) => wanted.samples.get(channel) is some(sample)
      and (was_carried(channel, sample.max_current_a, harsher)
        or earlier.shows_carried(channel, sample.max_current_a, harsher))
    :skipped(:out_of_range) | :kept(_) => true
  }
}

pub spec fn was_made(channel: Int, setting: Setting, found: Ramp) -> Bool {
  any ramp.measure(_, job) returned made {
    job.setting == setting and job.channel == channel and made == found
  }
}

// This is where the chamber was last sent, or else its start.
pub spec fn was_left_at(wanted: Experiment, setting: Setting) -> Bool {
  if Chamber.move_to called {
    last Chamber.move_to(position) returned _ and setting == position
  } else {
    setting == plan.starting_setting(wanted.chamber)
  }
}

pub spec fn was_carried(channel: Int, current: Current, setting: Setting) -> Bool {
  any ramp.measure(_, job) returned made {
    job.setting == setting and job.channel == channel and made.finding.bracket.low == current
  }
}

pub spec fn was_stopped(channel: Int) -> Bool {
  any ramp.measure(_, job) returned made { job.channel == channel and made.ending is :safety_stop }
}

pub spec fn needs_watching(outcome: Outcome) -> Bool {
  outcome is :measured(made) and made.ending is not :safety_stop
}
