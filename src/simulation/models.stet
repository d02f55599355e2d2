// The `simulated` parts of an experiment's file, which say how the equipment really behaves.
// They're for the simulation alone. The measurement learns all that it knows from the instruments.
import /src/units { Kelvin, Seconds, Temperature, Wait }

pub data ChamberModel {
  overshoot_k: Temperature = 0,  // how far the cooler runs past each new temperature
  recovery_s: Wait = 60,         // how long it takes to come back
  disturbances: List<Disturbance> = [],
}

// For a while, the temperature is off by this much.
pub data Disturbance { during: Period, offset_k: Offset }

pub type Offset = Kelvin where -10_000 <= it <= 10_000

// A stretch of the laboratory's time, which starts at 0.
pub data Period { from_s: Seconds, until_s: Seconds }
  where 0 <= from_s < until_s, "from_s has to be at least 0, and before until_s"

pub fn Period.covers(self, time: Seconds) -> Bool { @from_s <= time < @until_s }
