// Takes the chamber from one setting to the next.
import ./experiment { ChamberSpec }
import ./instruments { Chamber, Probes, is_held }
import ./plan
import ./timeline
import ./units { Seconds, Setting }
import ./watch { Warning, Watch, was_seen_unsafe }

const poll_interval: Seconds = 1

// `blocked` holds the channels whose currents weren't confirmed to be zero. The chamber didn't
// move.
pub type Arrival = stable | unstable | blocked(List<Int>)

// Nothing else may be using the supplies while this runs.
pub fn change(
  chamber: ChamberSpec,
  channel_count: Size,
  from: Setting,
  to: Setting,
  edit watch: Watch,
) -> Arrival {
  // The chamber changes only when every supply has been set to zero, and has then read zero.
  claim before Chamber.move_to(_) {
    every channel in 0..channel_count {
      Probes.set_current(channel, 0) called and last Probes.read_current(channel) returned some(0)
    }
  }

  claim before Probes.set_current(_, current) { current == 0 and Probes.read_current never called }

  // It's stable or unstable only if it was sent to this setting, and was then seen to be so.
  claim before Chamber.move_to(setting) { setting == to }
  claim result is :blocked(_) or (last Chamber.move_to(sent) returned _ and sent == to)
  claim before settle(_, _) { Chamber.move_to called }
  claim (result is :stable) == (settle(chamber, to) returned true)
  claim (result is :unstable) == (settle(chamber, to) returned false)

  // It's blocked only by channels that didn't read zero, and then the chamber is left alone.
  claim (result is :blocked(_)) == (Chamber.move_to never called)
  claim if result is :blocked(live) {
    not live.is_empty()
      and every channel in live { not last Probes.read_current(channel) returned some(0) }
  }

  // It looks at each watched sample, and notes just the unsafe peaks.
  claim every ramp in watch.ramps { (old watch).ramps.has(ramp) }
  claim every ramp in (old watch).ramps { Probes.read_peak(ramp.channel) called }
  claim every warning: Warning {
    watch.warnings.has(warning) == ((old watch).warnings.has(warning) or was_seen_unsafe(warning))
  }

  live = zero_currents(chamber, channel_count, edit watch)
  if not live.is_empty() { return :blocked(live) }
  Chamber.move_to(to)
  timeline.pause(plan.travel_time(chamber, from, to))
  if settle(chamber, to) { :stable } else { :unstable }
}

// The last change of a run, once `zero_currents` has confirmed every current. Nothing is measured
// there, so it doesn't wait for stability.
pub fn park(chamber: ChamberSpec, from: Setting, to: Setting) {
  claim Chamber.move_to.calls.size == 1
  claim last Chamber.move_to(sent) returned _ and sent == to

  Chamber.move_to(to)
  timeline.pause(plan.travel_time(chamber, from, to))
}

// Turns every supply off, and returns the channels that still don't read zero when the time is up.
pub fn zero_currents(chamber: ChamberSpec, channel_count: Size, edit watch: Watch) -> List<Int> {
  claim before Probes.set_current(_, current) { current == 0 }

  // Each watched sample's peak is looked at before any command clears it, and again at the end.
  claim before Probes.set_current(_, _) {
    every ramp in (old watch).ramps { Probes.read_peak(ramp.channel) called }
  }

  claim after Probes.read_current(_) returned _ {
    every ramp in (old watch).ramps { Probes.read_peak(ramp.channel) called }
  }

  // It's still watched if its current wasn't confirmed, and only then.
  claim watch.ramps == (old watch).ramps.filter(ramp => result.has(ramp.channel))

  // It looks at each watched sample, and notes just the unsafe peaks.
  claim every ramp in (old watch).ramps { Probes.read_peak(ramp.channel) called }
  claim every warning: Warning {
    watch.warnings.has(warning) == ((old watch).warnings.has(warning) or was_seen_unsafe(warning))
  }

  watch.look()
  for channel in 0..channel_count {
    invariant every done in 0..channel { Probes.set_current(done, 0) called }

    Probes.set_current(channel, 0)
  }

  deadline = timeline.now() + chamber.zero_timeout_s
  loop {
    live = live_channels(channel_count)
    if live.is_empty() or not wait_to_poll(deadline) {
      watch.look()
      watch.keep_only(live)
      return live
    }
  }
}

// A meter that doesn't answer confirms nothing.
fn live_channels(channel_count: Size) -> List<Int> {
  var live = List<Int>()
  for channel in 0..channel_count {
    invariant if live.is_empty() {
      every done in 0..channel { last Probes.read_current(done) returned some(0) }
    }

    invariant every done in live {
      done < channel and not last Probes.read_current(done) returned some(0)
    }

    if Probes.read_current(channel) != 0 { live.push(channel) }
  }

  live
}

// Waits until the chamber has held the setting for `stable_s`. Returns false if it hasn't in time.
pub fn settle(chamber: ChamberSpec, setting: Setting) -> Bool {
  // The answer is that of its last look, and each look covers the past `stable_s`. The instruments'
  // own uses of the clock don't count.
  claim last Chamber.conditions_since(_) returned recent
    and result == is_held(chamber, setting, recent)
  claim before Chamber.conditions_since(start) {
    last timeline.now returned now and now - start == chamber.stable_s
  } except [Chamber]

  timeline.pause(chamber.stable_s)
  deadline = timeline.now() + chamber.settle_timeout_s
  loop {
    recent = Chamber.conditions_since(timeline.now() - chamber.stable_s)
    if recent.are_in_tolerance(chamber, setting) { return true }
    if not wait_to_poll(deadline) { return false }
  }
}

// Returns false if the time is up. The last poll falls on the deadline.
fn wait_to_poll(deadline: Seconds) -> Bool {
  left = deadline - timeline.now()
  timeline.pause(min(poll_interval, left))
  left > 0
}
