// Runs a whole experiment: it walks the route, turns the supplies off, and parks the chamber.
import ./chamber
import ./earlier { Earlier }
import ./experiment { Experiment }
import ./instruments { Chamber, Probes }
import ./itinerary { Parking }
import ./outcomes { Outcome, Point }
import ./plan { Grid }
import ./ramp
import ./specs { had_cause, is_whole_point, needs_watching, was_left_at }
import ./timeline
import ./units { Seconds, Setting }
import ./visit { measure_all }
import ./walk { Visited, follow_route }
import ./watch { Warning, was_seen_unsafe }

pub data Survey {
  points: List<Point>,  // by rising temperature, and then by rising field
  changes: Int,
  elapsed: Seconds,
  live_channels: List<Int>,  // those whose currents weren't confirmed to be zero at the end
  position: Setting,         // where the chamber was last sent, or else its start
  parking: Parking,
  warnings: Set<Warning>,
}

spec fn all_read_zero(wanted: Experiment) -> Bool {
  every channel in 0..wanted.samples.size { last Probes.read_current(channel) returned some(0) }
}

// No task has set a supply since the currents were last read.
spec fn none_was_set_since(wanted: Experiment) -> Bool {
  after Probes.set_current(_, _) returned _ {
    every channel in 0..wanted.samples.size { Probes.read_current(channel) called }
  }
}

// Each setting that was asked for gets one point.
spec fn is_whole_map(wanted: Experiment, earlier: Earlier, points: [Point]) -> Bool {
  plan.has_no_repeats(points.map(point => point.setting))
    and every setting: Setting {
      points.any(point => point.setting == setting)
        == (wanted.temperatures_k.has(setting.temperature) and wanted.fields_t.has(setting.field))
    }
    and every point in points {
      is_whole_point(wanted, earlier, point.setting, point.outcomes)
    }
}

// The rules for the ramps and for the route's changes are claimed by `follow_route`. These are the
// ones that span the whole run.
pub fn run(wanted: Experiment, earlier: Earlier) -> Survey {
  // Every ramp, and every change but parking, is part of one walk of this experiment.
  claim follow_route.calls.size <= 1
  claim before follow_route(given, resumed) {
    given == wanted and identical(resumed, earlier) and Chamber.move_to never called
  }

  claim never uses ramp.measure except [follow_route]
  claim never uses chamber.change except [follow_route]

  // The chamber changes only when every sample's current is confirmed to be zero.
  claim before Chamber.move_to(_) { all_read_zero(wanted) }
  claim before Chamber.move_to(_) { none_was_set_since(wanted) }

  // It names no live channel only if the same is true at the end.
  claim if result.live_channels.is_empty() { all_read_zero(wanted) and none_was_set_since(wanted) }

  // It blames only channels that didn't read zero.
  claim every channel in result.live_channels {
    not last Probes.read_current(channel) returned some(0)
  }

  // The chamber is never sent outside its range.
  claim before Chamber.move_to(setting) { plan.is_reachable(wanted.chamber, setting) }

  // A finished map never moves it, even to park.
  claim before Chamber.move_to(_) { not earlier.has_finished_map(wanted) }

  // What it says of where the chamber was left is true.
  claim was_left_at(wanted, result.position)
  claim (result.parking is :already_there | :sent(_))
    == plan.is_park(wanted.chamber, result.position)

  // It ends at its park, unless a current may be on or the map was finished.
  claim wanted.chamber.park is none
    or plan.is_park(wanted.chamber, result.position)
    or not result.live_channels.is_empty()
    or earlier.has_finished_map(wanted)

  // That takes one change at most, and none if it's there already.
  claim chamber.park.calls.size <= 1
  claim before chamber.park(spec, from, to) {
    spec == wanted.chamber and was_left_at(wanted, from) and plan.is_park(spec, to) and to != from
  }

  // Nothing is measured once it has left to park, and it's sent nowhere else.
  claim before Probes.set_current(_, _) { chamber.park never called }
  claim before chamber.change(_, _, _, _) { chamber.park never called }

  // A sample never gets current while the chamber is at the setting of its earlier safety stop.
  claim before Probes.set_current(channel, current) {
    current == 0
      or (last Chamber.move_to(setting) returned _
        and earlier.row(channel, setting)?.reason != :safety_stop)
  }

  // A ramp that wasn't stopped is always followed by a look at its sample's peak.
  claim after measure_all(_, _, _, _) returned outcomes {
    every channel, outcome in outcomes {
      not needs_watching(outcome) or Probes.read_peak(channel) called
    }
  }

  // Such a look is judged by that sample's own limit, and an unsafe one gives its ramp a warning.
  claim before watch.shows_unsafe_peak(ramp) {
    wanted.samples.get(ramp.channel)?.safety_limit_uv == ramp.safety_limit_uv
  }

  claim every warning: Warning { result.warnings.has(warning) == was_seen_unsafe(warning) }

  // Every sample has an answer at every setting.
  claim is_whole_map(wanted, earlier, result.points)

  // An outcome belongs to its own sample and setting, and no point is skipped without cause.
  claim every point in result.points {
    every channel, outcome in point.outcomes {
      had_cause(wanted, earlier, point.setting, channel, outcome)
    }
  }

  // No ramp's result is lost.
  claim every ramp.measure(_, job) returned made {
    any point in result.points {
      point.setting == job.setting and point.outcomes.get(job.channel) == :measured(made)
    }
  }

  var walked = follow_route(wanted, earlier)
  live_channels = chamber.zero_currents(wanted.chamber, wanted.samples.size, edit walked.watch)
  parking = itinerary.parking(wanted, earlier, walked.position, live_channels)
  if parking is :sent(park) {
    chamber.park(wanted.chamber, walked.position, park)
    walked.note_change(park)

    // This spares the proof of `was_left_at` a long search.
    prove last Chamber.move_to(sent) returned _ and walked.position == sent
  }

  Survey {
    points: points_of(wanted, earlier, walked.visited),
    changes: walked.changes,
    elapsed: timeline.now(),
    live_channels,
    position: walked.position,
    parking,
    warnings: walked.watch.warnings,
  }
}

// A point for each setting that was asked for. Those that weren't visited are out of range.
fn points_of(wanted: Experiment, earlier: Earlier, visited: Visited) -> List<Point> {
  proved require walk.has_whole_points(wanted, earlier, visited)
  proved require every setting: Setting {
    visited.has(setting)
      or not (wanted.temperatures_k.has(setting.temperature)
        and wanted.fields_t.has(setting.field)
        and plan.is_reachable(wanted.chamber, setting))
  }

  claim is_whole_map(wanted, earlier, result)
  claim every point in result {
    match visited.get(point.setting) {
      some(outcomes) => identical(point.outcomes, outcomes)
      none => not plan.is_reachable(wanted.chamber, point.setting)
    }
  }

  Grid(wanted.temperatures_k, wanted.fields_t).settings().map(setting => Point {
    setting,
    outcomes: visited.get(setting) else out_of_range(wanted, earlier, setting),
  })
}

fn out_of_range(wanted: Experiment, earlier: Earlier, setting: Setting) -> List<Outcome> {
  claim plan.is_reachable(wanted.chamber, setting)
    or is_whole_point(wanted, earlier, setting, result)

  List.filled_by(wanted.samples.size, channel => {
    match earlier.finished_row(channel, wanted.samples[channel], setting) {
      some(row) => Outcome.kept(row)
      none => Outcome.skipped(:out_of_range)
    }
  })
}
