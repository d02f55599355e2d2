// Judges a whole run against the rules in SPEC.md, README.md and NOTES.md, from its journal. It
// shares no code with the ramp, the walk or src/earlier.stet, so that a slip in those can't hide
// itself.
import /src/bracket { Bracket, Finding }
import /src/experiment { ChamberSpec, Experiment, Sample }
import /src/instruments { Conditions, Reading }
import /src/journal { Entry }
import /src/outcomes { Outcome, Point }
import /src/plan { Grid }
import /src/ramp { Ending, Ramp }
import /src/simulation/physics
import /src/units { Current, Microvolts, Seconds, Setting }
import /src/watch { Warning }
import ./recording { Run }
import ./stages { Check, Move, Stage }

pub fn audit(run: Run) {
  expect_safe_commands(run.wanted, run.entries)
  run.expect_watching()
  run.expect_unsafe_peaks_told()
  run.expect_parking()
  run.expect_blocks_had_cause()
  run.audit_points()
}

// The stages before the last, which only ends the run.
fn Run.route_stages(self) -> [Stage] { @stages[..@stages.size - 1] }

// The moves other than to park, in order.
fn Run.route_moves(self) -> List<Move> { @route_stages().filter_map(stage => stage.move) }

// The one stage that took the chamber to this setting to measure, if there is one.
fn Run.stage_at(self, setting: Setting) -> read Stage? {
  expect @route_stages().count(stage => stage.move?.to == setting) <= 1
  @route_stages().first_where(stage => stage.move?.to == setting)
}

fn Run.audit_points(self) {
  expect Set.of(@results.points.map(point => point.setting)).size
    == @wanted.temperatures_k.size * @wanted.fields_t.size
  for point in @results.points {
    expect point.outcomes.size == @wanted.samples.size
    for channel, outcome in point.outcomes { @audit_outcome(channel, point.setting, outcome) }
  }
}

fn Run.audit_outcome(self, channel: Int, setting: Setting, outcome: Outcome) {
  sample = @wanted.samples[channel]
  steps = if @stage_at(setting) is some(stage) { steps_of(channel, stage.ramps) } else { [] }
  expect steps.is_empty() == (outcome is not :measured(_))
  expect (outcome is :kept(_)) == @is_finished(sample, setting)
  expect (outcome is :skipped(:out_of_range))
    == (not is_in_range(@wanted.chamber, setting) and outcome is not :kept(_))
  @expect_row(sample, setting, outcome)
  match outcome {
    :measured(ramp) => {
      expect @stable_after(@arrival_time(setting), setting) == steps[0].set_at
      @expect_true_bracket(sample, setting, ramp)
      expect_bracket_was_read(@wanted.chamber, sample, setting, steps, ramp)
      @expect_ending_had_cause(sample, setting, steps, ramp)
      @expect_resumed_steps(channel, setting, steps)
    }
    :skipped(:unstable) => expect @stable_after(@arrival_time(setting), setting) is none
    :skipped(:blocked(_) | :out_of_range) => expect @stage_at(setting) is none
    :kept(_) => {}
    :skipped(:above_max(harsher)) => {
      expect harsher.temperature >= setting.temperature and harsher.field >= setting.field
      if @low_before(sample, harsher) >= sample.max_current_a { return }
      expect @point_at(harsher).outcomes[channel] is :measured(ramp)
        and ramp.finding.bracket.low == sample.max_current_a
      expect @can_carry(sample, setting, sample.max_current_a)
    }
  }
}

fn Run.point_at(self, setting: Setting) -> Point {
  @results.points.first_where(point => point.setting == setting) else panic("it has no point")
}

// When the chamber was due at a setting, coming from the last one that it really went to.
fn Run.arrival_time(self, setting: Setting) -> Seconds {
  var from = plan.starting_setting(@wanted.chamber)
  for move in @route_moves() {
    if move.to == setting {
      return move.time + plan.travel_time(@wanted.chamber, from, setting)
    }

    from = move.to
  }

  panic("the chamber never went there")
}

// When a wait for stability that began at `start` had to end, or none if it had to be given up.
// There has to be a look for each second until then.
fn Run.stable_after(self, start: Seconds, setting: Setting) -> Seconds? {
  chamber = @wanted.chamber
  for second in 0..=chamber.settle_timeout_s.to_int(:down) {
    since = start + Seconds(second)
    until = since + chamber.stable_s
    seen = @looks.get((since, until)) else panic("the wait ended before {until} s, for no cause")
    if is_held(chamber, setting, seen) { return until }
  }

  none
}

// There's a check for zero current before each setting that a sample needs, and one at the end. The
// channels that it leaves unconfirmed are just those that the results blame.
fn Run.expect_blocks_had_cause(self) {
  grid = Grid(@wanted.temperatures_k, @wanted.fields_t).reachable(@wanted.chamber)
  var blamed = List<List<Int>>()
  dropped = grid.settings().filter(setting => @wanted.samples.all(sample => {
    @is_finished(sample, setting) or @carried_before(sample, setting) >= sample.max_current_a
  }))

  for setting in grid.route(@wanted.chamber, Set.of(dropped)) {
    needed = @point_at(setting).outcomes
      .filter(outcome => outcome is not (:skipped(:above_max(_)) | :kept(_)))
    expect needed.is_empty() or not dropped.has(setting)
    lists = needed.map(outcome => if outcome is :skipped(:blocked(live)) { live } else { [] })
    expect lists.all(list => list == lists[0])
    if not lists.is_empty() { blamed.push(lists[0]) }
  }

  expect @stages.map(stage => @left_unconfirmed(stage.check)) == blamed + [@results.live_channels]
  expect @entries.count(entry => entry.event is :move(_)) == @results.changes
  expect @route_moves().size == blamed.count(live => live.is_empty())
}

// An unsafe peak that a meter showed is in the table as a safety stop, or else has a warning.
// There's no other warning.
fn Run.expect_unsafe_peaks_told(self) {
  var untold = Set<Warning>()
  for (channel, setting, _), answer in @peaks {
    sample = @wanted.samples[channel]
    if answer is some(peak)
        and peak > sample.safety_limit_uv
        and @after[(sample.name, setting)].reason != :safety_stop {
      untold.add(Warning { channel, setting })
    }
  }

  expect @results.warnings == untold
}

// A sample is looked at as each check for zero begins and as it ends, from the end of a ramp that
// wasn't stopped until a check confirms that sample's current. No other sample is.
fn Run.expect_watching(self) {
  channels = List.filled_by(@wanted.samples.size, channel => channel)
  var watched = List<Int>()
  for stage in @stages {
    polls = stage.check.polls
    expect_looks(stage.check.looks_before, watched, polls[0].time)
    expect_looks(stage.check.looks_after, watched, polls[polls.size - 1].time)
    live = @left_unconfirmed(stage.check)
    watched.retain(channel => live.has(channel))
    if stage.move is some(move) and not stage.ramps.is_empty() {
      watched = channels.filter(channel => {
        @point_at(move.to).outcomes[channel] is :measured(ramp) and ramp.ending is not :safety_stop
      })
    }
  }
}

fn expect_looks(looks: [Entry], watched: [Int], time: Seconds) {
  expect looks.size == watched.size
  for place, look in looks {
    expect look.time == time and look.event is :read_peak(whose, _) and whose == watched[place]
  }
}

// The chamber is sent to park as the last check for zero current ends, unless it's there already, a
// current may be on or the map was finished. The run ends as it arrives.
fn Run.expect_parking(self) {
  chamber = @wanted.chamber
  from = @route_moves().last()?.to else plan.starting_setting(chamber)
  polls = @stages[@stages.size - 1].check.polls
  time = polls[polls.size - 1].time
  to = chamber.park.map(park => Setting { temperature: park.temperature_k, field: park.field_t })
    else from
  if to == from or not @results.live_channels.is_empty() or @was_finished_map() {
    expect @parking() is none and @results.position == from and @results.elapsed == time
  } else {
    expect @parking() == Move { time, to } and @results.position == to
    expect @results.elapsed == time + plan.travel_time(chamber, from, to)
  }

  // What the run says of it is true.
  expect match @results.parking {
    :not_asked => chamber.park is none
    :already_there => chamber.park is not none and to == from
    :sent(park) => park == to and @parking() is not none
    :held(:live_current) => to != from and not @results.live_channels.is_empty()
    :held(:finished_map) => to != from and @results.live_channels.is_empty() and @was_finished_map()
  }
}

// No row has changed, and none could have.
fn Run.was_finished_map(self) -> Bool {
  @after.all((point, row) => @before.get(point) == row)
    and @results.points.all(
      point => point.outcomes.all(outcome => outcome is :kept(_) | :skipped(:out_of_range))
    )
}

// A check reads every channel until they all read zero, or its time is up.
fn Run.left_unconfirmed(self, check: Check) -> List<Int> {
  var live = List<Int>()
  for round, poll in check.polls.chunks(@wanted.samples.size).list() {
    expect round == 0 or not live.is_empty()
    live = poll.filter_map(entry => match entry.event {
      :read_current(channel, answer) if answer != 0 => some(channel)
      else => none
    })
  }

  waited = check.polls[check.polls.size - 1].time - check.polls[0].time
  expect live.is_empty() or waited == @wanted.chamber.zero_timeout_s
  live
}

fn is_in_range(chamber: ChamberSpec, setting: Setting) -> Bool {
  chamber.min_temperature_k <= setting.temperature <= chamber.max_temperature_k
    and setting.field <= chamber.max_field_t
}

fn expect_safe_commands(wanted: Experiment, entries: [Entry]) {
  var is_confirmed_off = wanted.samples.map(_ => false), is_stopped = wanted.samples.map(_ => false)
  for entry in entries {
    match entry.event {
      :move(to) => {
        expect is_confirmed_off.all(is_off => is_off)
        expect is_in_range(wanted.chamber, to)
        is_stopped = wanted.samples.map(_ => false)
      }
      :set_current(channel, current) => {
        expect current == 0 or not is_stopped[channel]
        expect current <= wanted.samples[channel].max_current_a
        is_confirmed_off[channel] = false
      }
      :read_current(channel, answer) => is_confirmed_off[channel] = answer == 0
      :read_voltage(channel, none) | :read_peak(channel, none) => is_stopped[channel] = true
      :read_voltage(channel, some(reading)) => {
        limit = wanted.samples[channel].safety_limit_uv
        if not (-limit <= reading.voltage <= limit) or reading.peak > limit {
          is_stopped[channel] = true
        }
      }
      :read_peak(channel, some(peak)) => {
        if peak > wanted.samples[channel].safety_limit_uv { is_stopped[channel] = true }
      }
    }
  }
}

// A current that was set, the meters' answer for it, and the look that ended any wait after that.
data Step { current: Current, set_at: Seconds, answer: Reading?, read_at: Seconds, look: PeakLook? }

data PeakLook { time: Seconds, answer: Microvolts? }

fn steps_of(channel: Int, ramps: [Entry]) -> List<Step> {
  var steps = List<Step>(), unread: Current = 0, set_at: Seconds = 0
  for entry in ramps {
    match entry.event {
      :set_current(whose, current) if whose == channel => {
        expect unread == 0
        unread = current
        set_at = entry.time
      }
      :read_voltage(whose, answer) if whose == channel => {
        expect unread > 0
        steps.push(Step { current: unread, set_at, answer, read_at: entry.time, look: none })
        unread = 0
      }
      :read_peak(whose, answer) if whose == channel => {
        // Nothing has cleared the peak since the wait began.
        edit step = steps[steps.size - 1]
        expect step.look is none and unread == 0 and set_at == step.read_at
        step.look = PeakLook { time: entry.time, answer }
      }
      else => {}
    }
  }

  expect unread == 0
  steps
}

fn is_held(chamber: ChamberSpec, setting: Setting, seen: Conditions) -> Bool {
  [seen.coldest, seen.warmest].all(t => (t - setting.temperature).abs() <= chamber.tolerance_k)
    and [seen.weakest, seen.strongest].all(b => (b - setting.field).abs() <= chamber.tolerance_t)
}

// The ends are the closest good readings on each side of the criterion, and the counts are right.
fn expect_bracket_was_read(
  chamber: ChamberSpec,
  sample: Sample,
  setting: Setting,
  steps: [Step],
  ramp: Ramp,
) {
  var carried = List<Current>(), not_carried = List<Current>(), readings = 0, discarded = 0
  for step in steps {
    reading = step.answer else continue
    readings += 1
    if not is_held(chamber, setting, reading.conditions) {
      discarded += 1
    } else if reading.current == step.current {
      is_carried = reading.voltage.abs() <= sample.criterion_uv
      if is_carried { carried.push(step.current) } else { not_carried.push(step.current) }
    }
  }

  expect ramp.finding.bracket.low == (carried.max() else 0)
    and ramp.finding.bracket.high == not_carried.min()
  expect ramp.finding.readings == readings and ramp.finding.discarded == discarded
}

// The worst that's wrong with a step, as the ending that it would give.
fn Step.trouble(self, chamber: ChamberSpec, sample: Sample, setting: Setting) -> Ending? {
  reading = @answer else return :no_reading
  if reading.voltage.abs() > sample.safety_limit_uv { return :safety_stop }
  if reading.peak > sample.safety_limit_uv { return :safety_stop }
  if reading.current != @current { return :supply_fault }
  if is_held(chamber, setting, reading.conditions) { none } else { :drifted }
}

fn PeakLook.trouble(self, sample: Sample) -> Ending? {
  peak = @answer else return :no_reading
  if peak > sample.safety_limit_uv { :safety_stop } else { none }
}

// A ramp only gets past trouble by trying a drifted current again, once the chamber is stable and
// the peak has been seen to be safe. It only gives up for trouble, and for a drift only when its
// retries or its time have run out.
fn Run.expect_ending_had_cause(self, sample: Sample, setting: Setting, steps: [Step], ramp: Ramp) {
  chamber = @wanted.chamber
  for at, step in steps {
    var trouble = step.trouble(chamber, sample, setting), retry_at: Seconds? = none
    retries = steps[..at].count(earlier => earlier.current == step.current)
    expect (step.look is not none) == (trouble == :drifted and retries < chamber.max_retries)
    if step.look is some(look) {
      stable_at = @stable_after(step.read_at, setting)
      deadline = step.read_at + chamber.stable_s + chamber.settle_timeout_s
      expect look.time == (stable_at else deadline)
      if look.trouble(sample) is some(worse) { trouble = worse } else { retry_at = stable_at }
    }

    if steps.get(at + 1) is some(next) {
      expect trouble is none or (next.current == step.current and next.set_at == retry_at)
    } else if trouble is some(ending) {
      expect ramp.ending == ending and retry_at is none
    } else if ramp.finding.bracket.high is some(high) {
      expect ramp.ending == :resolved and high - ramp.finding.bracket.low <= sample.resolution_a
    } else {
      expect ramp.ending == :above_max and ramp.finding.bracket.low == sample.max_current_a
    }
  }
}

// The bracket holds the simulated sample's real limit, at some temperature within the tolerance,
// since a reading counts anywhere in that. The simulated field never strays, so it needs no such
// allowance.
fn Run.expect_true_bracket(self, sample: Sample, setting: Setting, ramp: Ramp) {
  expect @can_carry(sample, setting, ramp.finding.bracket.low)
  if ramp.finding.bracket.high is some(high) {
    warmest = setting.temperature + @wanted.chamber.tolerance_k
    lowest = physics.critical_current(sample.simulated, warmest, setting.field)
    expect F64(high) > lowest * apparent_limit(sample, -F64(sample.simulated.noise_uv))
  }
}

fn Run.can_carry(self, sample: Sample, setting: Setting, current: Current) -> Bool {
  coldest = setting.temperature - @wanted.chamber.tolerance_k
  highest = physics.critical_current(sample.simulated, coldest, setting.field)
  F64(current) <= highest * apparent_limit(sample, F64(sample.simulated.noise_uv))
}

// Where the limit seems to be, as a multiple of the real one, if the meter reads this much too low.
fn apparent_limit(sample: Sample, error_uv: F64) -> F64 {
  max(1.0 + error_uv / F64(sample.criterion_uv), 0.0).pow(1.0 / F64(sample.simulated.n_value))
}

fn Run.as_harsh_as(self, setting: Setting) -> List<Setting> {
  @results.points
    .map(point => point.setting)
    .filter(other => other.temperature >= setting.temperature and other.field >= setting.field)
}

fn Run.low_before(self, sample: Sample, setting: Setting) -> Current {
  @before.get((sample.name, setting))?.finding.bracket.low else 0
}

fn Run.carried_before(self, sample: Sample, setting: Setting) -> Current {
  @as_harsh_as(setting).map(other => @low_before(sample, other)).max() else 0
}

fn Run.is_finished(self, sample: Sample, setting: Setting) -> Bool {
  row = @before.get((sample.name, setting)) else return false
  (low, high) = ends(row.finding.bracket)
  row.reason == :safety_stop
    or high - low <= sample.resolution_a.units
    or (row.reason == :above_max and @carried_before(sample, setting) >= sample.max_current_a)
}

// In microamps. No current is anywhere near the largest Int.
fn ends(bracket: Bracket) -> (Int, Int) {
  (bracket.low.units, bracket.high?.units else Int.max_value())
}

// A finished row is unchanged. Any other has all that one ramp found, and the new try's reason.
fn Run.expect_row(self, sample: Sample, setting: Setting, outcome: Outcome) {
  row = @after.get((sample.name, setting)) else panic("it has no row")
  earlier = @before.get((sample.name, setting))
  var expected = Finding { bracket: Bracket(), readings: 0, discarded: 0 }
  reason = row.reason?.name else "resolved"
  match outcome {
    :kept(_) => {
      expect row == earlier
      return
    }
    :skipped(skip) => expect "{skip}".starts_with(reason)
    :measured(ramp) => {
      expect reason == ramp.ending.name
      expected = ramp.finding
    }
  }

  if earlier is some(previous) {
    (low, high) = ends(previous.finding.bracket)
    (new_low, new_high) = ends(expected.bracket)
    if (low > new_low and high <= new_high) or (low >= new_low and high < new_high) {
      expected = previous.finding
    }
  }

  expect row.finding == expected
  if row.reason is none {
    expect ends(expected.bracket).1 - ends(expected.bracket).0 <= sample.resolution_a.units
  }
}

// A resumed ramp starts a step below the most that was carried in either run, or in this one if its
// sample has had a safety stop. It tries the earlier high end, rounded up, before any current
// above.
fn Run.expect_resumed_steps(self, channel: Int, setting: Setting, steps: [Step]) {
  if not @after.any((point, _) => @before.has(point)) { return }
  sample = @wanted.samples[channel]
  expect @carried_before(sample, setting) < sample.max_current_a
  was_stopped = @results.points.any(point => {
    point.outcomes[channel] is :measured(ramp)
      and ramp.ending is :safety_stop
      and @has_come_first(point.setting, setting)
  })

  var most: Current = if was_stopped { 0 } else { @carried_before(sample, setting) }
  for other in @as_harsh_as(setting) {
    if other != setting
        and @has_come_first(other, setting)
        and @point_at(other).outcomes[channel] is :measured(ramp) {
      most = max(most, ramp.finding.bracket.low)
    }
  }

  unit = sample.resolution_a.units
  stop = @before.get((sample.name, setting))?.finding.bracket.high
      .map(high => (high.units + unit - 1) / unit * unit)
    else Int.max_value()
  first = max(most.units * 100 / (100 + sample.step_percent) / unit, 1) * unit
  expect most < sample.max_current_a
  expect steps[0].current.units == min(min(first, stop), sample.max_current_a.units)
  if steps.find_where(step => step.current.units > stop) is some(at) {
    expect steps[..at].any(step => {
      step.current.units == stop
        and step.answer is some(reading)
        and reading.voltage.abs() <= sample.criterion_uv
    })
  }
}

// The route may come to a stronger or warmer setting only after this one.
fn Run.has_come_first(self, other: Setting, setting: Setting) -> Bool {
  moves = @route_moves()
  until = moves.find_where(move => move.to == setting) else panic("it had a ramp")
  moves[..until].any(move => move.to == other)
}
