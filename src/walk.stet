// Walks the route. At each setting, it moves the chamber if a sample needs that, has the samples
// measured, and watches those whose ramps have ended.
import ./chamber { Arrival }
import ./earlier { Earlier }
import ./experiment { Experiment, Sample }
import ./instruments { Chamber, Probes }
import ./itinerary { Route }
import ./neighbors { Evidence }
import ./outcomes { Outcome }
import ./plan { Grid }
import ./ramp
import ./specs { had_cause, is_whole_point, needs_watching, was_carried, was_left_at, was_stopped }
import ./starts { Starts }
import ./units { Setting }
import ./visit { measure_all }
import ./watch { Warning, Watch, Watched, was_seen_unsafe }

// Each setting's outcomes, one for each sample.
pub type Visited = Map<Setting, List<Outcome>>

pub data Walk {
  visited: Visited,
  position: Setting,  // where the chamber was last sent, or else its start
  changes: Int,
  watch: Watch,  // the last ramps are still in it, since their currents may be on
}

pub fn Walk.note_change(edit self, to: Setting) {
  @position = to
  @changes += 1
}

// All that's known of a channel comes from its own ramps, and none trusts the earlier rows after a
// stop.
spec fn is_founded(starts: Starts) -> Bool {
  every channel: Int, evidence: Evidence {
    if starts.knows(channel, evidence) { was_carried(channel, evidence.current, evidence.setting) }
  }
    and every channel: Int {
      not starts.trusts_earlier(channel) or not was_stopped(channel)
    }
}

pub spec fn has_whole_points(wanted: Experiment, earlier: Earlier, visited: Visited) -> Bool {
  every setting, outcomes in visited { is_whole_point(wanted, earlier, setting, outcomes) }
}

spec fn has_every_cause(wanted: Experiment, earlier: Earlier, visited: Visited) -> Bool {
  every setting, outcomes in visited {
    every channel, outcome in outcomes { had_cause(wanted, earlier, setting, channel, outcome) }
  }
}

spec fn has_every_ramp(visited: Visited) -> Bool {
  every ramp.measure(_, job) returned made {
    visited.get(job.setting) is some(outcomes) and outcomes.get(job.channel) == :measured(made)
  }
}

// Each ramp that needs a look has had one or is waiting for one, to be judged by its own sample's
// limit. The warnings are just the looks that were unsafe.
spec fn is_keeping_watch(wanted: Experiment, watch: Watch) -> Bool {
  every ramp in watch.ramps {
    wanted.samples.get(ramp.channel)?.safety_limit_uv == ramp.safety_limit_uv
  }
    and every warning: Warning { watch.warnings.has(warning) == was_seen_unsafe(warning) }
    and after measure_all(_, _, _, _) returned outcomes {
      every channel, outcome in outcomes {
        not needs_watching(outcome)
          or Probes.read_peak(channel) called
          or any ramp in watch.ramps { ramp.channel == channel }
      }
    }
}

pub fn follow_route(wanted: Experiment, earlier: Earlier) -> Walk {
  // A ramp starts only if the latest change was to its setting, and ended with the chamber stable.
  claim before ramp.measure(spec, job) {
    spec == wanted.chamber
      and last chamber.change(settled_by, _, _, to) returned :stable
      and settled_by == wanted.chamber
      and to == job.setting
  }

  // Each change is timed from where the chamber was last sent.
  claim before chamber.change(_, _, from, _) { was_left_at(wanted, from) }

  // A sample gets at most one ramp at a setting, so a safety stop is final there. A setting gets
  // one `measure_all`, which gives a channel one ramp at most.
  claim before measure_all(_, setting, _, _) { measure_all(setting: setting) never called }
  claim never uses ramp.measure except [measure_all]

  // A ramp keeps to the limits of the sample that's on its channel.
  claim before ramp.measure(_, job) { wanted.samples.get(job.channel) == job.sample }

  // A ramp is only told to start from what its own sample carried at a setting at least as harsh.
  claim before ramp.measure(_, job) {
    job.suggested == 0 or any harsher: Setting {
      plan.is_as_harsh(harsher, job.setting)
        and (was_carried(job.channel, job.suggested, harsher)
          or earlier.shows_carried(job.channel, job.suggested, harsher))
    }
  }

  // After its sample's safety stop, that has to be something that it carried in this run.
  claim before measure_all(_, setting, intents, _) {
    every channel, each in intents {
      if each is :ramp_from(suggested, _) and suggested > 0 and was_stopped(channel) {
        any harsher: Setting {
          plan.is_as_harsh(harsher, setting) and was_carried(channel, suggested, harsher)
        }
      }
    }
  }

  // A ramp is told of its own point's earlier high end.
  claim before ramp.measure(_, job) {
    job.earlier_high == earlier.row(job.channel, job.setting)?.finding.bracket.high
  }

  // A finished row's point gets no ramp.
  claim before ramp.measure(_, job) {
    not earlier.has_finished_row(job.channel, job.sample, job.setting)
  }

  // The chamber only goes where a sample is unfinished.
  claim before chamber.change(_, _, _, setting) {
    wanted.temperatures_k.has(setting.temperature)
      and wanted.fields_t.has(setting.field)
      and any channel, sample in wanted.samples {
        not earlier.has_finished_row(channel, sample, setting)
      }
  }

  // It visits just the settings that were asked for and can be reached.
  claim every setting: Setting {
    result.visited.has(setting)
      == (wanted.temperatures_k.has(setting.temperature)
        and wanted.fields_t.has(setting.field)
        and plan.is_reachable(wanted.chamber, setting))
  }

  // What it returns is a true record of what it did.
  claim has_whole_points(wanted, earlier, result.visited)
  claim has_every_cause(wanted, earlier, result.visited)
  claim has_every_ramp(result.visited)
  claim was_left_at(wanted, result.position)
  claim is_keeping_watch(wanted, result.watch)

  grid = Grid(wanted.temperatures_k, wanted.fields_t)
  route = Route(wanted, earlier).settings
  start = plan.starting_setting(wanted.chamber)
  var walk = Walk { visited: Visited(), position: start, changes: 0, watch: Watch() }
  var starts = Starts(grid, wanted.samples.size, earlier)
  for done, setting in route {
    invariant every at: Setting { walk.visited.has(at) == route[..done].has(at) }
    invariant every measure_all(_, at, _, _) returned _ { walk.visited.has(at) }
    invariant has_whole_points(wanted, earlier, walk.visited)
    invariant has_every_cause(wanted, earlier, walk.visited)
    invariant has_every_ramp(walk.visited)
    invariant was_left_at(wanted, walk.position)
    invariant is_keeping_watch(wanted, walk.watch)
    invariant is_founded(starts)

    prove not walk.visited.has(setting)

    // The chamber isn't taken to a setting that no sample needs.
    intents = visit.intents_at(wanted, earlier, starts, setting)
    var arrival = Arrival.stable
    if intents.any(each => each is :ramp_from(_, _)) {
      arrival =
        chamber.change(wanted.chamber, wanted.samples.size, walk.position, setting, edit walk.watch)
      if arrival is not :blocked(_) {
        walk.note_change(setting)

        // This spares the proof of `was_left_at` a long search.
        prove last Chamber.move_to(sent) returned _ and walk.position == sent
      }
    }

    prove was_left_at(wanted, walk.position)

    outcomes = measure_all(wanted, setting, intents, arrival)
    watch_ramps(edit walk.watch, wanted.samples, setting, outcomes)
    starts.learn(setting, outcomes)
    walk.visited[setting] = outcomes
  }

  walk
}

// A ramp that ended with a safety stop isn't watched, since its row already tells of it.
fn watch_ramps(edit watch: Watch, samples: [Sample], setting: Setting, outcomes: [Outcome]) {
  claim identical(watch.warnings, (old watch).warnings)
  claim every ramp in (old watch).ramps { watch.ramps.has(ramp) }
  claim every channel, outcome in outcomes {
    not needs_watching(outcome)
      or any ramp in watch.ramps { ramp.channel == channel and ramp.setting == setting }
  }

  claim every ramp in watch.ramps {
    (old watch).ramps.has(ramp)
      or (ramp.setting == setting
        and samples.get(ramp.channel)?.safety_limit_uv == ramp.safety_limit_uv
        and outcomes.get(ramp.channel) is some(outcome)
        and needs_watching(outcome))
  }

  for channel, outcome in outcomes {
    if outcome is :measured(made) and made.ending is not :safety_stop {
      watch.add(Watched { channel, setting, safety_limit_uv: samples[channel].safety_limit_uv })
    }
  }
}
