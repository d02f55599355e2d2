// Runs a whole experiment: each setting in turn, and at each one, all the samples at once.
import ./chamber { Arrival }
import ./earlier { Earlier }
import ./experiment { Experiment, Sample }
import ./instruments { Chamber, Probes }
import ./itinerary { Parking, Route }
import ./neighbors { Evidence }
import ./outcomes { Outcome, Point }
import ./plan { Grid }
import ./ramp
import ./starts { Starts }
import ./timeline
import ./units { Current, Seconds, Setting }
import ./visit { measure_all, was_made }
import ./watch { Warning, Watch, Watched, was_seen_unsafe }

pub data Survey {
  points: List<Point>,  // by rising temperature, and then by rising field
  changes: Int,
  elapsed: Seconds,
  live_channels: List<Int>,  // those whose currents weren't confirmed to be zero at the end
  position: Setting,         // where the chamber was last sent, or else its start
  parking: Parking,
  warnings: Set<Warning>,
}

// Whatever the outcome says did happen, to this channel at this setting.
spec fn had_cause(
  wanted: Experiment,
  earlier: Earlier,
  setting: Setting,
  channel: Int,
  outcome: Outcome,
) -> Bool {
  match outcome {
    :measured(found) => was_made(channel, setting, found)
    :skipped(:unstable) => chamber.change(to: setting) returned :unstable
    :skipped(:blocked(live)) => any chamber.change(_, _, _, to) returned :blocked(channels) {
      to == setting and channels == live
    }
    :skipped(:above_max(harsher)) => plan.is_as_harsh(harsher, setting)
      and wanted.samples.get(channel) is some(sample)
      and (was_carried(channel, sample.max_current_a, harsher)
        or earlier.shows_carried(channel, sample.max_current_a, harsher))
    :skipped(:out_of_range) => not plan.is_reachable(wanted.chamber, setting)
    :kept(row) => earlier.row(channel, setting) == row
  }
}

spec fn keeps_finished(
  wanted: Experiment,
  earlier: Earlier,
  setting: Setting,
  outcomes: [Outcome],
) -> Bool {
  every channel, outcome in outcomes {
    wanted.samples.get(channel) is some(sample)
      and (outcome is :kept(_)) == earlier.has_finished_row(channel, sample, setting)
  }
}

// This is where the chamber was last sent, or else its start.
spec fn was_left_at(wanted: Experiment, setting: Setting) -> Bool {
  if Chamber.move_to called {
    last Chamber.move_to(position) returned _ and setting == position
  } else {
    setting == plan.starting_setting(wanted.chamber)
  }
}

spec fn was_carried(channel: Int, current: Current, setting: Setting) -> Bool {
  any ramp.measure(_, job) returned made {
    job.setting == setting and job.channel == channel and made.finding.bracket.low == current
  }
}

spec fn was_stopped(channel: Int) -> Bool {
  any ramp.measure(_, job) returned made { job.channel == channel and made.ending is :safety_stop }
}

spec fn needs_watching(outcome: Outcome) -> Bool {
  outcome is :measured(made) and made.ending is not :safety_stop
}

pub fn run(wanted: Experiment, earlier: Earlier) -> Survey {
  // The chamber changes only when every sample's latest reading of its current is zero.
  claim before Chamber.move_to(_) {
    every channel in 0..wanted.samples.size { last Probes.read_current(channel) returned some(0) }
  }

  // No supply has been set since that reading, by any task.
  claim before Chamber.move_to(_) {
    after Probes.set_current(_, _) returned _ {
      every channel in 0..wanted.samples.size { Probes.read_current(channel) called }
    }
  }

  // It names no live channel only if every current read zero, after the last time that any was set.
  claim if result.live_channels.is_empty() {
    every channel in 0..wanted.samples.size { last Probes.read_current(channel) returned some(0) }
  }

  claim if result.live_channels.is_empty() {
    after Probes.set_current(_, _) returned _ {
      every channel in 0..wanted.samples.size { Probes.read_current(channel) called }
    }
  }

  // It blames only channels that didn't read zero.
  claim every channel in result.live_channels {
    not last Probes.read_current(channel) returned some(0)
  }

  // A ramp starts only if the latest change was to its setting, and ended with the chamber stable.
  claim before ramp.measure(spec, job) {
    spec == wanted.chamber
      and last chamber.change(settled_by, _, _, to) returned :stable
      and settled_by == wanted.chamber
      and to == job.setting
  }

  // The chamber is never sent outside its range.
  claim before Chamber.move_to(setting) { plan.is_reachable(wanted.chamber, setting) }

  // Each change is timed from where the chamber was last sent.
  claim before chamber.change(_, _, from, _) { was_left_at(wanted, from) }
  claim was_left_at(wanted, result.position)

  // It ends at its park, unless a current may be on or the map was finished.
  claim wanted.chamber.park is none
    or plan.is_park(wanted.chamber, result.position)
    or not result.live_channels.is_empty()
    or earlier.has_finished_map(wanted)

  // That takes one change at most, and none if it's there already.
  claim chamber.park.calls.size <= 1
  claim before chamber.park(spec, from, to) {
    spec == wanted.chamber and was_left_at(wanted, from) and plan.is_park(spec, to) and to != from
  }

  // Nothing is measured once it has left to park, and it's sent nowhere else.
  claim before Probes.set_current(_, _) { chamber.park never called }
  claim before chamber.change(_, _, _, _) { chamber.park never called }

  // A sample gets at most one ramp at a setting, so a safety stop is final there. A setting gets
  // one `measure_all`, which gives a channel one ramp at most.
  claim before measure_all(_, setting, _, _) { measure_all(setting: setting) never called }
  claim never uses ramp.measure except [measure_all]

  // A ramp keeps to the limits of the sample that's on its channel.
  claim before ramp.measure(_, job) { wanted.samples.get(job.channel) == job.sample }

  // A ramp is only told to start from what its own sample carried at a setting at least as harsh.
  claim before ramp.measure(_, job) {
    job.suggested == 0 or any harsher: Setting {
      plan.is_as_harsh(harsher, job.setting)
        and (was_carried(job.channel, job.suggested, harsher)
          or earlier.shows_carried(job.channel, job.suggested, harsher))
    }
  }

  // After its sample's safety stop, that has to be something that it carried in this run.
  claim before measure_all(_, setting, intents, _) {
    every channel, each in intents {
      if each is :ramp_from(suggested, _) and suggested > 0 and was_stopped(channel) {
        any harsher: Setting {
          plan.is_as_harsh(harsher, setting) and was_carried(channel, suggested, harsher)
        }
      }
    }
  }

  // A ramp is told of its own point's earlier high end.
  claim before ramp.measure(_, job) {
    job.earlier_high == earlier.row(job.channel, job.setting)?.finding.bracket.high
  }

  // A sample never gets current while the chamber is at the setting of its earlier safety stop.
  claim before Probes.set_current(channel, current) {
    current == 0
      or (last Chamber.move_to(setting) returned _
        and earlier.row(channel, setting)?.reason != :safety_stop)
  }

  // Just the finished rows are kept, and their points get no ramp.
  claim before ramp.measure(_, job) {
    not earlier.has_finished_row(job.channel, job.sample, job.setting)
  }

  claim every point in result.points {
    keeps_finished(wanted, earlier, point.setting, point.outcomes)
  }

  // Other than to park, the chamber only goes where a sample is unfinished.
  claim before chamber.change(_, _, _, setting) {
    wanted.temperatures_k.has(setting.temperature)
      and wanted.fields_t.has(setting.field)
      and any channel, sample in wanted.samples {
        not earlier.has_finished_row(channel, sample, setting)
      }
  }

  // A finished map never moves it, even to park.
  claim before Chamber.move_to(_) { not earlier.has_finished_map(wanted) }

  // Each setting that was asked for gets one point, with an outcome for each sample.
  claim plan.has_no_repeats(result.points.map(point => point.setting))
  claim every setting: Setting {
    result.points.any(point => point.setting == setting)
      == (wanted.temperatures_k.has(setting.temperature) and wanted.fields_t.has(setting.field))
  }

  claim every point in result.points { point.outcomes.size == wanted.samples.size }

  // An outcome belongs to its own sample and setting, and no point is skipped without cause.
  claim every point in result.points {
    every channel, outcome in point.outcomes {
      had_cause(wanted, earlier, point.setting, channel, outcome)
        and (plan.is_reachable(wanted.chamber, point.setting)
          or outcome is :skipped(:out_of_range) | :kept(_))
    }
  }

  // A ramp that wasn't stopped is always followed by a look at its sample's peak.
  claim after measure_all(_, _, _, _) returned outcomes {
    every channel, outcome in outcomes {
      not needs_watching(outcome) or Probes.read_peak(channel) called
    }
  }

  // Such a look is judged by that sample's own limit, and an unsafe one gives its ramp a warning.
  claim before watch.shows_unsafe_peak(ramp) {
    wanted.samples.get(ramp.channel)?.safety_limit_uv == ramp.safety_limit_uv
  }

  claim every warning: Warning { result.warnings.has(warning) == was_seen_unsafe(warning) }

  // No ramp's result is lost.
  claim every ramp.measure(_, job) returned made {
    any point in result.points {
      point.setting == job.setting and point.outcomes.get(job.channel) == :measured(made)
    }
  }

  grid = Grid(wanted.temperatures_k, wanted.fields_t)
  count = wanted.samples.size
  var visited = Map<Setting, List<Outcome>>(), starts = Starts(grid, count, earlier)
  var position = plan.starting_setting(wanted.chamber), changes = 0, watch = Watch()
  route = Route(wanted, earlier).settings
  for done, setting in route {
    invariant every at: Setting { visited.has(at) == route[..done].has(at) }
    invariant every at, outcomes in visited {
      outcomes.size == count
        and every channel, outcome in outcomes { had_cause(wanted, earlier, at, channel, outcome) }
    }

    invariant every at, outcomes in visited { keeps_finished(wanted, earlier, at, outcomes) }

    invariant every ramp.measure(_, job) returned made {
      visited.get(job.setting) is some(outcomes) and outcomes.get(job.channel) == :measured(made)
    }

    invariant is_founded(starts)
    invariant every measure_all(_, at, _, _) returned _ { visited.has(at) }
    invariant was_left_at(wanted, position)
    invariant every ramp in watch.ramps {
      wanted.samples.get(ramp.channel)?.safety_limit_uv == ramp.safety_limit_uv
    }

    invariant every warning: Warning { watch.warnings.has(warning) == was_seen_unsafe(warning) }
    invariant after measure_all(_, _, _, _) returned found {
      every channel, outcome in found {
        not needs_watching(outcome)
          or Probes.read_peak(channel) called
          or any ramp in watch.ramps { ramp.channel == channel }
      }
    }

    prove not visited.has(setting)

    intents = visit.intents_at(wanted, earlier, starts, setting)

    // The chamber isn't taken to a setting that no sample needs.
    var arrival = Arrival.stable
    if intents.any(each => each is :ramp_from(_, _)) {
      arrival = chamber.change(wanted.chamber, count, position, setting, edit watch)
      if arrival is not :blocked(_) {
        position = setting
        changes += 1
      }
    }

    outcomes = measure_all(wanted, setting, intents, arrival)
    watch_ramps(edit watch, wanted.samples, setting, outcomes)
    starts.learn(setting, outcomes)
    visited[setting] = outcomes
  }

  live_channels = chamber.zero_currents(wanted.chamber, count, edit watch)

  parking = itinerary.parking(wanted, earlier, position, live_channels)
  if parking is :sent(park) {
    chamber.park(wanted.chamber, position, park)
    position = park
    changes += 1
  }

  points = grid.settings().map(setting => Point {
    setting,
    outcomes: visited.get(setting) else out_of_range(wanted, earlier, setting),
  })

  prove every point in points { point.outcomes.size == count }

  Survey {
    points,
    changes,
    elapsed: timeline.now(),
    live_channels,
    position,
    parking,
    warnings: watch.warnings,
  }
}

// A ramp that ended with a safety stop isn't watched, since its row already tells of it.
fn watch_ramps(edit watch: Watch, samples: [Sample], setting: Setting, outcomes: [Outcome]) {
  claim identical(watch.warnings, (old watch).warnings)
  claim every ramp in (old watch).ramps { watch.ramps.has(ramp) }
  claim every channel, outcome in outcomes {
    not needs_watching(outcome)
      or any ramp in watch.ramps { ramp.channel == channel and ramp.setting == setting }
  }

  claim every ramp in watch.ramps {
    (old watch).ramps.has(ramp)
      or (ramp.setting == setting
        and samples.get(ramp.channel)?.safety_limit_uv == ramp.safety_limit_uv
        and outcomes.get(ramp.channel) is some(outcome)
        and needs_watching(outcome))
  }

  for channel, outcome in outcomes {
    if outcome is :measured(_) and not outcome.is_safety_stop() {
      watch.add(Watched { channel, setting, safety_limit_uv: samples[channel].safety_limit_uv })
    }
  }
}

fn out_of_range(wanted: Experiment, earlier: Earlier, setting: Setting) -> List<Outcome> {
  claim result.size == wanted.samples.size and keeps_finished(wanted, earlier, setting, result)
  claim every channel, outcome in result {
    outcome is :skipped(:out_of_range)
      or (outcome is :kept(row) and earlier.row(channel, setting) == row)
  }

  List.filled_by(wanted.samples.size, channel => {
    match earlier.finished_row(channel, wanted.samples[channel], setting) {
      some(row) => Outcome.kept(row)
      none => Outcome.skipped(:out_of_range)
    }
  })
}

// All that's known of a channel comes from its own ramps, and none trusts the earlier rows after a
// stop.
spec fn is_founded(starts: Starts) -> Bool {
  every channel: Int, evidence: Evidence {
    if starts.knows(channel, evidence) { was_carried(channel, evidence.current, evidence.setting) }
  }
    and every channel: Int {
      not starts.trusts_earlier(channel) or not was_stopped(channel)
    }
}
