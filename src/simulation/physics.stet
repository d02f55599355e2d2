// How a simulated superconductor behaves.
import /src/experiment { Sample }
import /src/units { Amps, Kelvin, Microvolts, Tesla }
import ./models { SampleModel }

// In amps. It falls as the temperature or the field rises, and is 0 in the normal state.
pub fn critical_current(model: SampleModel, temperature: Kelvin, field: Tesla) -> F64 {
  if temperature >= model.critical_temperature_k { return 0.0 }
  strength = 1.0 - (F64(temperature) / F64(model.critical_temperature_k)).powi(2)
  upper_field = F64(model.upper_field_t) * strength
  if F64(field) >= upper_field { return 0.0 }
  F64(model.critical_current_a) * strength * (1.0 - F64(field) / upper_field).powi(2)
}

// The usual power law, which meets the criterion at the critical current, until it reaches Ohm's
// law.
pub fn voltage(sample: Sample, current: Amps, temperature: Kelvin, field: Tesla) -> Microvolts {
  model = sample.simulated
  limit = critical_current(model, temperature, field)
  resistive = F64(current) * F64(model.normal_ohms) * 1e6
  microvolts = if limit == 0.0 {
    resistive
  } else {
    min(F64(sample.criterion_uv) * (F64(current) / limit).powi(model.n_value), resistive)
  }

  Microvolts.from_float(microvolts, :half_even) else panic("the largest current and resistance fit")
}
