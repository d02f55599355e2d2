// Makes a simulated run, and keeps all that judge.tests needs to know of it.
import /src/earlier { Earlier }
import /src/experiment { Experiment }
import /src/instruments { Chamber, Conditions, Probes }
import /src/journal { Entry }
import /src/plan
import /src/report
import /src/rows { Table }
import /src/simulation/cryostat { Cryostat }
import /src/simulation/rack { Rack }
import /src/survey { Survey }
import /src/timeline { Schedule, Timeline }
import /src/units { Amps, Current, Microvolts, Seconds, Setting }
import ./stages { Move, Stage, stages_of }

pub data Run {
  wanted: Experiment,
  before: Table,  // the table that was resumed
  results: Survey,
  after: Table,          // the one that was printed
  entries: List<Entry>,  // the whole journal
  stages: List<Stage>,   // the same entries, divided up
  looks: Looks,
  peaks: Peaks,
}

// The looks at the chamber's conditions, which the journal leaves out, by the start and the end of
// the time that each covers.
pub type Looks = Map<(Seconds, Seconds), Conditions>

// What each meter showed as its peak was cleared, or as a check for zero ended, whether or not the
// run looked. They're by the channel, the setting, and how many commands it had had there.
pub type Peaks = Map<(Int, Setting, Int), Microvolts?>

// `commands` counts each channel's since it was first given current at this setting.
shared type Witness {
  setting: Setting,
  commands: Map<Int, Int> = Map(),
  looks: Looks = Map(),
  peaks: Peaks = Map(),
}

fn Witness.note_peak(edit self, channel: Int) {
  count = @commands.get(channel) else return
  @peaks[(channel, @setting, count)] = Probes.read_peak(channel)
}

Witness is Chamber {
  fn conditions_since(edit self, time: Seconds) -> Conditions {
    seen = Chamber.conditions_since(time)
    @looks[(time, timeline.now())] = seen
    seen
  }

  fn move_to(edit self, setting: Setting) {
    @setting = setting
    @commands = Map()
    Chamber.move_to(setting)
  }

  forward conditions_between
}

Witness is Probes {
  fn set_current(edit self, channel: Int, current: Current) {
    @note_peak(channel)
    if current > 0 or @commands.has(channel) { @commands.increment(channel) }
    Probes.set_current(channel, current)
  }

  fn read_current(edit self, channel: Int) -> Amps? {
    @note_peak(channel)
    Probes.read_current(channel)
  }

  forward read, read_peak
}

// The move that ends the journal, if there is one.
pub fn Run.parking(self) -> Move? { @stages.last()?.move }

// Each run has its own clock, so that it meets its faults however many runs came before it.
pub fn Run.new(wanted: Experiment, before: Table = Table()) -> Run {
  with Timeline = Schedule() { record(wanted, before) }
}

fn record(wanted: Experiment, before: Table) -> Run {
  earlier = Earlier.matching(wanted, before)
  with Chamber = Cryostat(wanted.chamber) {
    with Probes = Rack(wanted.samples) {
      with Chamber, Probes = Witness { setting: plan.starting_setting(wanted.chamber) } {
        (results, entries) = journal.record_run(wanted, earlier)
        after = rows.parse(report.results_table(wanted.samples, results, earlier)) catch bad {
          panic("its own table was refused: {bad.problem}")
        }

        Run {
          wanted,
          before,
          results,
          after,
          entries,
          stages: stages_of(entries, wanted.samples.size),
          looks: Chamber.looks,
          peaks: Chamber.peaks,
        }
      }
    }
  }
}
