// What the measurement can ask of the equipment. src/simulation provides it.
import ./experiment { ChamberSpec }
import ./units { Amps, Current, Kelvin, Microvolts, Seconds, Setting, Tesla }

pub port Chamber {
  // Starts the cooler and the magnet toward a setting.
  move_to(setting: Setting)

  // The time mustn't be before the latest move.
  conditions_since(time: Seconds) -> Conditions

  // The same for a stretch that's over. Both of its ends count.
  conditions_between(from: Seconds, until: Seconds) -> Conditions
}

// Each sample's own supply and meters. Its channel is its place in the experiment's list. A meter's
// result is none if it didn't answer.
pub port Probes {
  set_current(channel: Int, current: Current)
  read_current(channel: Int) -> Amps?
  read(channel: Int) -> Reading?

  // The largest voltage, without noise, at any moment since the current was set.
  read_peak(channel: Int) -> Microvolts?
}

// The peak and the conditions are those of the whole time since the current was set.
pub data Reading { current: Amps, voltage: Microvolts, peak: Microvolts, conditions: Conditions }

// The extremes over a stretch of time, so that even a brief excursion shows.
pub data Conditions { coldest: Kelvin, warmest: Kelvin, weakest: Tesla, strongest: Tesla }

pub fn Conditions.are_in_tolerance(self, chamber: ChamberSpec, setting: Setting) -> Bool {
  @coldest >= setting.temperature - chamber.tolerance_k
    and @warmest <= setting.temperature + chamber.tolerance_k
    and @weakest >= setting.field - chamber.tolerance_t
    and @strongest <= setting.field + chamber.tolerance_t
}

// The same rule for claims, worded apart from the code that they judge.
pub spec fn is_held(chamber: ChamberSpec, setting: Setting, conditions: Conditions) -> Bool {
  setting.temperature - conditions.coldest <= chamber.tolerance_k
    and conditions.warmest - setting.temperature <= chamber.tolerance_k
    and setting.field - conditions.weakest <= chamber.tolerance_t
    and conditions.strongest - setting.field <= chamber.tolerance_t
}
