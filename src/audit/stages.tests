// Divides a run's journal into its stages, so that each rule can look at the part that it's about.
// Every entry goes in exactly one part, and a journal of any other shape fails the test.
import /src/journal { Entry }
import /src/units { Seconds, Setting }

// A check for zero current, and all that follows until the next. There's no move if the check left
// a current unconfirmed. The last stage has no ramps, and its move, if it has one, is to park.
pub data Stage { check: Check, move: Move?, ramps: List<Entry> }

// It looks at the watched samples' peaks, sets each supply to zero, polls the currents, and looks
// again.
pub data Check {
  looks_before: List<Entry>,
  commands: List<Entry>,
  polls: List<Entry>,
  looks_after: List<Entry>,
}

pub data Move { time: Seconds, to: Setting }

pub fn stages_of(entries: [Entry], channel_count: Int) -> List<Stage> {
  var stages = List<Stage>(), rest = Unread { entries }
  while not rest.entries.is_empty() {
    check = rest.take_check(channel_count)
    var stage = Stage { check, move: none, ramps: [] }
    if rest.entries.first() is some(entry) and entry.event is :move(to) {
      _ = rest.take_first(1)
      stage.move = Move { time: entry.time, to }
      stage.ramps = rest.take_first(size_of_ramps(rest.entries, channel_count))
      expect stage.ramps.all(each_entry => each_entry.event is not :move(_))
    }

    stages.push(stage)
  }

  expect stages.last() is some(last) and last.ramps.is_empty()
  stages
}

type Unread { entries: [Entry] }

fn Unread.take_first(edit self, count: Int) -> List<Entry> {
  taken = copy @entries[..count]
  @entries = @entries[count..]
  taken
}

fn Unread.take_while(edit self, is_wanted: fn(Entry) -> Bool) -> List<Entry> {
  @take_first(@entries.find_where(entry => not is_wanted(entry)) else @entries.size)
}

fn Unread.take_check(edit self, channel_count: Int) -> Check {
  looks_before = @take_while(entry => entry.event is :read_peak(_, _))
  commands = @take_first(channel_count)
  polls = @take_while(entry => entry.event is :read_current(_, _))
  for channel, command in commands { expect command.event == :set_current(channel, 0) }
  expect not polls.is_empty()

  // The next check may begin at once, with looks of its own.
  Check { looks_before, commands, polls, looks_after: @take_first(looks_before.size) }
}

// Only a check polls the currents. A ramp ends with a command, so any looks that come just ahead of
// the check's commands are the check's.
fn size_of_ramps(entries: [Entry], channel_count: Int) -> Int {
  first_poll =
    entries.find_where(entry => entry.event is :read_current(_, _)) else return entries.size
  last_of_ramps = entries[..first_poll - channel_count].find_last_where(
    entry => entry.event is not :read_peak(_, _)
  )
  if last_of_ramps is some(at) { at + 1 } else { 0 }
}
