// How a simulated superconductor behaves.
import /src/experiment { Sample }
import /src/units { Amps, Kelvin, Microvolts, Tesla }
import ./models { SampleModel }

// In amps. It falls as the temperature or the field rises, and is 0 in the normal state.
pub fn critical_current(model: SampleModel, temperature: Kelvin, field: Tesla) -> F64 {
  if temperature >= model.critical_temperature_k { return 0.0 }
  strength = 1.0 - (F64(temperature) / F64(model.critical_temperature_k)).powi(2)
  upper_field = F64(model.upper_field_t) * strength
  if F64(field) >= upper_field { return 0.0 }
  limit = F64(model.critical_current_a) * strength * (1.0 - F64(field) / upper_field).powi(2)

  // To the nearest nanoamp, so that a float's error can't put a round limit just below itself.
  (limit * 1e9).round() / 1e9
}

// The usual power law, which meets the criterion at the critical current, until it reaches Ohm's
// law. It's rounded up, so that it's above a criterion or a safety limit just when the real one is.
pub fn voltage(sample: Sample, current: Amps, temperature: Kelvin, field: Tesla) -> Microvolts {
  model = sample.simulated
  limit = critical_current(model, temperature, field)

  // These are in nanovolts, which are the units of Microvolts.
  resistive = current.units.mul_div(model.normal_ohms.units, 1_000_000, :up)
    else panic("the largest current and resistance fit")
  if limit == 0.0 { return Microvolts.units(resistive) }
  power_law = F64(sample.criterion_uv.units) * (F64(current) / limit).powi(model.n_value)
  Microvolts.units(power_law.ceil().to_int_clamped(0, resistive))
}
