// Watches the samples whose ramps have ended. A current that's still falling, or that's stuck on,
// can give an unsafe voltage too.
import ./instruments { Probes }
import ./units { Setting, Voltage }

// A ramp that has ended, and whose current hasn't yet been confirmed to be zero.
pub data Watched { channel: Int, setting: Setting, safety_limit_uv: Voltage }

// This ramp was followed by an unsafe voltage.
pub data Warning { channel: Int, setting: Setting }

pub type Watch { pub readonly ramps: List<Watched>, pub readonly warnings: Set<Warning> }

pub spec fn was_seen_unsafe(warning: Warning) -> Bool {
  any shows_unsafe_peak(ramp) returned true {
    warning == Warning { channel: ramp.channel, setting: ramp.setting }
  }
}

pub fn Watch.new() -> Watch { Watch { ramps: [], warnings: Set() } }

// The ramps are looked at in the order that they're added.
pub fn Watch.add(edit self, ramp: Watched) { @ramps.push(ramp) }

pub fn Watch.look(edit self) {
  claim @ramps == old @ramps
  claim every ramp in @ramps { Probes.read_peak(ramp.channel) called }
  claim before shows_unsafe_peak(ramp) { (old @ramps).has(ramp) }
  claim every warning: Warning {
    @warnings.has(warning) == ((old @warnings).has(warning) or was_seen_unsafe(warning))
  }

  for ramp in @ramps {
    if shows_unsafe_peak(ramp) {
      @warnings.add(Warning { channel: ramp.channel, setting: ramp.setting })
    }
  }
}

// Only the channels whose currents may still be on need any more looks.
pub fn Watch.keep_only(edit self, live_channels: [Int]) {
  @ramps.retain(ramp => live_channels.has(ramp.channel))
}

fn shows_unsafe_peak(ramp: Watched) -> Bool {
  claim Probes.read_peak.calls.size == 1
  claim last Probes.read_peak(channel) returned answer
    and channel == ramp.channel
    and result
      == (answer is some(peak) and not (-ramp.safety_limit_uv <= peak <= ramp.safety_limit_uv))

  Probes.read_peak(ramp.channel) is some(peak) and peak.abs() > ramp.safety_limit_uv
}
