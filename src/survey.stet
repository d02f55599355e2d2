// Runs a whole experiment: each setting in turn, and at each one, all the samples at once.
import ./chamber
import ./experiment { Experiment }
import ./instruments { Chamber, Probes }
import ./plan { Grid }
import ./ramp { Job, Ramp }
import ./timeline
import ./units { Seconds, Setting }

pub type Outcome = measured(Ramp) | skipped(Skip)

// Why a sample got no ramp at a setting.
pub type Skip =
  | out_of_range        // the chamber can't reach the setting
  | unstable            // the chamber didn't settle there in time
  | blocked(List<Int>)  // these channels' currents weren't confirmed to be zero

// `outcomes` has one for each sample, in the experiment's order.
pub data Point { setting: Setting, outcomes: List<Outcome> }

pub data Survey {
  points: List<Point>,  // by rising temperature, and then by rising field
  changes: Int,
  elapsed: Seconds,
  live_channels: List<Int>,  // those whose currents weren't confirmed to be zero at the end
}

pub fn run(wanted: Experiment) -> Survey {
  // The chamber changes only when every sample's latest reading of its current is zero.
  claim before Chamber.move_to(_) {
    every channel in 0..wanted.samples.size { last Probes.read_current(channel) returned some(0) }
  }

  // No supply has been set since that reading, by any task.
  claim before Chamber.move_to(_) {
    after Probes.set_current(_, _) returned _ {
      every channel in 0..wanted.samples.size { Probes.read_current(channel) called }
    }
  }

  grid = Grid(wanted.temperatures_k, wanted.fields_t)
  count = wanted.samples.size
  var visited = Map<Setting, List<Outcome>>()
  var position = plan.starting_setting(wanted.chamber), changes = 0
  for setting in grid.reachable(wanted.chamber).route(wanted.chamber) {
    arrival = chamber.change(wanted.chamber, count, position, setting)
    if arrival is not :blocked(_) {
      position = setting
      changes += 1
    }

    visited[setting] = match arrival {
      :stable => measure_all(wanted, setting)
      :unstable => skip_all(count, :unstable)
      :blocked(channels) => skip_all(count, :blocked(channels))
    }
  }

  live_channels = chamber.zero_currents(wanted.chamber, count)
  points = grid.settings().map(setting => Point {
    setting,
    outcomes: visited.get(setting) else skip_all(count, :out_of_range),
  })

  Survey { points, changes, elapsed: timeline.now(), live_channels }
}

fn measure_all(wanted: Experiment, setting: Setting) -> List<Outcome> {
  timeline.together(wanted.samples.size, channel => {
    job = Job { channel, sample: wanted.samples[channel], setting, suggested: 0 }
    Outcome.measured(ramp.measure(wanted.chamber, job))
  })
}

fn skip_all(count: Size, reason: Skip) -> List<Outcome> {
  List.filled(count, Outcome.skipped(reason))
}
