// Measures one sample at one setting. The samples' ramps run at the same time, each on its own.
import ./bracket { Finding }
import ./chamber { settle }
import ./experiment { ChamberSpec, Sample }
import ./instruments { Probes, Reading, is_held }
import ./timeline
import ./units { Amps, Current, Microvolts, PositiveCurrent, Setting }

// Why a ramp ended.
pub type Ending =
  | resolved      // the bracket is as narrow as was asked for
  | above_max     // the sample carried its maximum current
  | safety_stop   // a voltage was above the safety limit
  | drifted       // the chamber left its tolerance, and didn't come back for long enough
  | no_reading    // the meters didn't answer, so the voltage may have been unsafe
  | supply_fault  // the current wasn't the one that was asked for

pub data Ramp { finding: Finding, ending: Ending }

pub data Job {
  channel: Int,
  sample: Sample,
  setting: Setting,
  suggested: Current,
  earlier_high: PositiveCurrent? = none,  // this point's high end in an earlier run
}

// These are worded from the spec, and share nothing with the code that they judge.
spec fn is_safe_voltage(voltage: Microvolts, sample: Sample) -> Bool {
  -sample.safety_limit_uv <= voltage <= sample.safety_limit_uv
}

spec fn is_safe(reading: Reading, sample: Sample) -> Bool {
  is_safe_voltage(reading.voltage, sample) and is_safe_voltage(reading.peak, sample)
}

// The meters have always answered, and no voltage or peak has been unsafe.
spec fn all_was_safe(sample: Sample) -> Bool {
  every Probes.read(_) returned answer { answer is some(reading) and is_safe(reading, sample) }
    and every Probes.read_peak(_) returned answer {
      answer is some(peak) and is_safe_voltage(peak, sample)
    }
}

// This current was read on this side of the criterion, while the chamber held the setting.
spec fn was_read(chamber: ChamberSpec, job: Job, current: Current, is_past_limit: Bool) -> Bool {
  any Probes.read(channel) returned some(reading) {
    channel == job.channel
      and reading.current == current
      and is_past_limit != (-job.sample.criterion_uv <= reading.voltage <= job.sample.criterion_uv)
      and is_held(chamber, job.setting, reading.conditions)
  }
}

spec fn is_within_a_step(sample: Sample, carried: Amps, current: Amps) -> Bool {
  current - carried <= sample.resolution_a
    or (current - carried).units * 100 <= carried.units * sample.step_percent
}

spec fn times_read(current: Amps) -> Int {
  Probes.read.calls.count(call => call.result is some(some(reading)) and reading.current == current)
}

pub fn measure(chamber: ChamberSpec, job: Job) -> Ramp {
  // After a voltage that's unsafe or unknown, the only current that's set is zero.
  claim before Probes.set_current(_, current) { current == 0 or all_was_safe(job.sample) }

  // Nor is there any wait then, so the current isn't left on.
  claim before timeline.pause(_) { all_was_safe(job.sample) }

  // No moment goes unwatched. Setting a supply clears its peak, so after any wait, the peak is
  // looked at before anything is set, even zero.
  claim before Probes.set_current(_, _) {
    after timeline.pause(_) returned _ {
      Probes.read(job.channel) called or Probes.read_peak(job.channel) called
    }
  }

  // No step goes unread, so an unsafe voltage can't be stepped past.
  claim before Probes.set_current(_, current) {
    current == 0
      or after Probes.set_current(_, earlier) returned _ {
        earlier == 0 or Probes.read(job.channel) called
      }
  }

  // It touches only its own supply, keeps within the sample's maximum, and leaves it set to zero.
  claim before Probes.set_current(channel, current) {
    channel == job.channel and current <= job.sample.max_current_a
  }

  claim last Probes.set_current(_, current) returned _ and current == 0

  // Past what was suggested, it never jumps more than a step above what the sample has carried.
  claim before Probes.set_current(_, current) {
    current <= max(job.suggested, job.sample.resolution_a) or any carried: Current {
      was_read(chamber, job, carried, false) and is_within_a_step(job.sample, carried, current)
    }
  }

  // It goes a whole `resolution_a` past an earlier high end only once it has carried that end.
  claim before Probes.set_current(_, current) {
    if job.earlier_high is some(high) {
      current < high + job.sample.resolution_a
        or any carried: Current { carried >= high and was_read(chamber, job, carried, false) }
    }
  }

  // Each end of the bracket comes from a reading that was in tolerance.
  claim result.finding.bracket.low == 0 or was_read(chamber, job, result.finding.bracket.low, false)
  claim if result.finding.bracket.high is some(high) { was_read(chamber, job, high, true) }

  // Its ending is the one that `climb` gave, and no other sample's reading can have caused it.
  claim last climb(chamber, job) returned ramp and result == ramp
  claim before Probes.read(channel) { channel == job.channel }
  claim before Probes.read_peak(channel) { channel == job.channel }

  // An unsafe voltage is always reported.
  claim every Probes.read(_) returned answer {
    answer is not some(reading) or is_safe(reading, job.sample) or result.ending is :safety_stop
  }

  claim every Probes.read_peak(_) returned answer {
    match answer {
      some(peak) => is_safe_voltage(peak, job.sample) or result.ending is :safety_stop
      none => result.ending is :no_reading
    }
  }

  // After a drift, the supply is set to zero, and stays so until the chamber is stable again.
  claim before settle(_, _) {
    last Probes.set_current(_, current) returned _ and current == 0
  }

  claim before Probes.set_current(_, current) {
    current == 0
      or after Probes.read(_) returned some(reading) {
        is_held(chamber, job.setting, reading.conditions)
          or settle(chamber, job.setting) returned true
      }
  }

  ramp = climb(chamber, job)
  Probes.set_current(job.channel, 0)
  ramp
}

fn climb(chamber: ChamberSpec, job: Job) -> Ramp {
  // It ends only for the cause that it names.
  claim match result.ending {
    :resolved => result.finding.bracket.high is some(high)
      and high - result.finding.bracket.low <= job.sample.resolution_a
    :above_max =>
      result.finding.bracket.high is none and result.finding.bracket.low == job.sample.max_current_a
    :safety_stop => (last Probes.read(_) returned some(reading)
        and not is_safe(reading, job.sample))
      or (last Probes.read_peak(_) returned some(peak) and not is_safe_voltage(peak, job.sample))
    :drifted => last Probes.read(_) returned some(reading)
      and not is_held(chamber, job.setting, reading.conditions)
      and (settle returned false or times_read(reading.current) > chamber.max_retries)
    :no_reading => last Probes.read(_) returned none or last Probes.read_peak(_) returned none
    :supply_fault => last Probes.read(_) returned some(reading)
      and last Probes.set_current(_, asked) returned _
      and reading.current != asked
  }

  sample = job.sample
  var finding = Finding(), retries = 0
  while finding.bracket.next_current(sample, job.suggested, job.earlier_high) is some(current) {
    invariant if finding.bracket.next_current(sample, job.suggested, job.earlier_high)
        is some(next) {
      times_read(next) >= retries
    }

    invariant if finding.bracket.high is some(high) { high <= sample.max_current_a }
    invariant finding.bracket.low <= sample.max_current_a
    invariant finding.bracket.low == 0 or was_read(chamber, job, finding.bracket.low, false)
    invariant if finding.bracket.high is some(high) {
      high <= job.suggested or is_within_a_step(sample, finding.bracket.low, high)
    }

    invariant if finding.bracket.high is some(high) and job.earlier_high is some(stop) {
      high < stop + sample.resolution_a or finding.bracket.low >= stop
    }

    Probes.set_current(job.channel, current)
    timeline.pause(sample.reading_s)
    reading = Probes.read(job.channel) else return Ramp { finding, ending: :no_reading }
    finding.readings += 1

    voltage = reading.voltage.abs()
    is_in_tolerance = reading.conditions.are_in_tolerance(chamber, job.setting)
    if not is_in_tolerance {
      finding.discarded += 1
    } else if reading.current == current {
      finding.bracket.narrow(current, voltage > sample.criterion_uv)
      retries = 0
    }

    // An unsafe voltage counts whether or not the reading was good enough to narrow the bracket.
    if max(voltage, reading.peak.abs()) > sample.safety_limit_uv {
      return Ramp { finding, ending: :safety_stop }
    }

    if reading.current != current { return Ramp { finding, ending: :supply_fault } }

    if not is_in_tolerance {
      // Warming lowers the limit, so the sample waits with no current.
      Probes.set_current(job.channel, 0)
      if retries == chamber.max_retries { return Ramp { finding, ending: :drifted } }

      // The current takes a while to fall, and setting another would clear the peak.
      is_stable = settle(chamber, job.setting)
      peak = Probes.read_peak(job.channel) else return Ramp { finding, ending: :no_reading }
      if peak.abs() > sample.safety_limit_uv { return Ramp { finding, ending: :safety_stop } }

      if not is_stable { return Ramp { finding, ending: :drifted } }

      retries += 1
    }
  }

  Ramp { finding, ending: if finding.bracket.high is none { :above_max } else { :resolved } }
}
