// The `simulated` parts of an experiment's file, which say how the equipment really behaves.
// They're for the simulation alone. The measurement learns all that it knows from the instruments.
import /src/units { Current, Field, Kelvin, Microvolts, Seconds, Temperature, Wait }

pub data ChamberModel {
  overshoot_k: Temperature = 0,  // how far the cooler runs past each new temperature
  recovery_s: Wait = 60,         // how long it takes to come back
  disturbances: List<Disturbance> = [],
}

// For a while, the temperature is off by this much.
pub data Disturbance { during: Period, offset_k: Offset }

pub type Offset = Kelvin where -10_000 <= it <= 10_000

pub data SampleModel {
  critical_current_a: Current,  // at 0 K, in no field
  critical_temperature_k: Temperature,
  upper_field_t: Field,    // the field that ends superconductivity at 0 K
  n_value: Exponent = 25,  // how steeply the voltage rises at the limit
  normal_ohms: Ohms = 0.1,
  noise_uv: Noise = 0,  // the most that a reading is off by
  seed: Int = 0,
  discharge_s: Wait = 2,      // how long the current takes to fall to zero
  stuck: List<Period> = [],   // when the supply puts off its commands
  silent: List<Period> = [],  // when the meters don't answer
}

pub type Exponent = Int where 1 <= it <= 1000
pub type Ohms = Decimal(9) where 0 < it <= 1000
pub type Noise = Microvolts where 0 <= it <= 1_000_000_000

// A stretch of the laboratory's time, which starts at 0.
pub data Period { from_s: Seconds, until_s: Seconds }
  where 0 <= from_s < until_s, "from_s has to be at least 0, and before until_s"

pub fn Period.covers(self, time: Seconds) -> Bool { @from_s <= time < @until_s }
