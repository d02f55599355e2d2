// The file that a researcher writes. Its fields have the same names here as in the JSON.
import json { Json }
import ./simulation/models { ChamberModel, SampleModel }
import ./units {
  Field, KelvinPerMinute, PositiveCurrent, Temperature, TeslaPerMinute, Voltage, Wait,
}

pub data Experiment {
  temperatures_k: Temperatures,
  fields_t: Fields,
  chamber: ChamberSpec,
  samples: Samples,
}

pub Experiment is Json

pub type Temperatures = List<Temperature> where not it.is_empty(), "can't be empty"
pub type Fields = List<Field> where not it.is_empty(), "can't be empty"

pub type Samples = List<Sample>
  where not it.is_empty() and has_distinct_names(it), "needs at least one, each with its own name"

fn has_distinct_names(samples: [Sample]) -> Bool {
  Set.of(samples.map(sample => sample.name)).size == samples.size
}

pub data ChamberSpec {
  start_temperature_k: Temperature,
  start_field_t: Field = 0,
  min_temperature_k: Temperature,
  max_temperature_k: Temperature,
  max_field_t: Field,
  temperature_k_per_min: KelvinPerMinute,
  field_t_per_min: TeslaPerMinute,
  tolerance_k: Temperature,
  tolerance_t: Field = 0.001,
  stable_s: Wait = 30,            // how long both have to stay within tolerance
  settle_timeout_s: Wait = 1800,  // how much longer to wait for that
  zero_timeout_s: Wait = 60,      // how long to wait for the samples' currents to read zero
  max_retries: Retries = 3,       // how often to try one current again, after the chamber drifts
  park: Park? = none,             // where to leave the chamber when the run ends
  simulated: ChamberModel = ChamberModel {},
}
  where min_temperature_k <= max_temperature_k, "min_temperature_k is above max_temperature_k",
    park is none
      or (park is some(at)
        and min_temperature_k <= at.temperature_k <= max_temperature_k
        and at.field_t <= max_field_t), "park is outside the chamber's range"

pub data Park { temperature_k: Temperature, field_t: Field }

pub data Sample {
  name: Name,
  max_current_a: PositiveCurrent,
  resolution_a: PositiveCurrent,  // how narrow a bracket has to get
  criterion_uv: Voltage,          // a voltage above this means that the current is past the limit
  safety_limit_uv: Voltage,
  step_percent: Percent = 10,  // the most that a ramp rises at once
  reading_s: ReadingTime = 1,  // how long a current flows before its voltage is read
  simulated: SampleModel,
} where criterion_uv < safety_limit_uv, "safety_limit_uv has to be above criterion_uv"

pub type Name = Text where not it.is_empty(), "can't be empty"
pub type Retries = Int where it >= 0
pub type ReadingTime = Wait where it > 0
pub type Percent = Int where 1 <= it <= 100

// With this much noise, a bracket could be far from the limit and still look good.
pub data LoudNoise { channel: Int, name: Text }

// A misspelled name is refused, since it might be that of a safety limit.
pub fn parse(source: [u8]) -> Experiment {
  // Noise alone never takes a reading more than halfway to the criterion.
  claim if succeeds {
    every sample in result.samples {
      sample.simulated.noise_uv <= sample.criterion_uv - sample.simulated.noise_uv
    }
  }

  wanted = json.decode_strict<Experiment>(source)
  for channel, sample in wanted.samples {
    if sample.simulated.noise_uv * 2 > sample.criterion_uv {
      fail LoudNoise { channel, name: sample.name }
    }
  }

  wanted
}
