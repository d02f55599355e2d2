// Keeps a record of a run, by standing between the measurement and the instruments.
import ./earlier { Earlier }
import ./experiment { Experiment }
import ./instruments { Chamber, Probes, Reading }
import ./survey { Survey }
import ./timeline
import ./units { Amps, Current, Microvolts, Seconds, Setting }

pub data Entry { time: Seconds, event: Event }

// A meter's answer is none if it gave none.
pub type Event =
  | move(Setting)
  | set_current(channel: Int, current: Current)
  | read_current(channel: Int, answer: Amps?)
  | read_voltage(channel: Int, answer: Reading?)
  | read_peak(channel: Int, answer: Microvolts?)

shared port Journal = Entries { add, all }

type Entries { entries: List<Entry> = [] }

fn Entries.add(edit self, event: Event) { @entries.push(Entry { time: timeline.now(), event }) }

fn Entries.all(self) -> List<Entry> { @entries }

type Tap {}

Tap is Chamber {
  fn move_to(self, setting: Setting) {
    Journal.add(:move(setting))
    Chamber.move_to(setting)
  }

  forward conditions_since, conditions_between
}

Tap is Probes {
  fn set_current(self, channel: Int, current: Current) {
    Journal.add(:set_current(channel, current))
    Probes.set_current(channel, current)
  }

  fn read_current(self, channel: Int) -> Amps? {
    answer = Probes.read_current(channel)
    Journal.add(:read_current(channel, answer))
    answer
  }

  fn read(self, channel: Int) -> Reading? {
    answer = Probes.read(channel)
    Journal.add(:read_voltage(channel, answer))
    answer
  }

  fn read_peak(self, channel: Int) -> Microvolts? {
    answer = Probes.read_peak(channel)
    Journal.add(:read_peak(channel, answer))
    answer
  }
}

// Runs the experiment, and returns what it asked of the instruments too, in order.
pub fn record_run(wanted: Experiment, earlier: Earlier) -> (Survey, List<Entry>) {
  with Journal = Entries {} {
    results = with Chamber, Probes = Tap {} { survey.run(wanted, earlier) }
    (results, Journal.all())
  }
}
