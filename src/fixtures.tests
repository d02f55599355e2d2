// Values that several modules' tests start from.
import ./experiment { ChamberSpec, Name, Sample }
import ./rows { Table }
import ./simulation/models { ChamberModel, Disturbance, Offset, Period, SampleModel }
import ./units { Field, Seconds, Setting, Temperature }

// A kelvin takes a minute, and so does a tesla.
pub fn small_chamber() -> ChamberSpec {
  ChamberSpec {
    start_temperature_k: 50,
    min_temperature_k: 2,
    max_temperature_k: 300,
    max_field_t: 12,
    temperature_k_per_min: 1,
    field_t_per_min: 1,
    tolerance_k: 0.1,
  }
}

pub fn disturbed(from_s: Seconds, until_s: Seconds, offset_k: Offset) -> ChamberSpec {
  disturbance = Disturbance { during: Period { from_s, until_s }, offset_k }
  ChamberSpec { ..small_chamber(), simulated: ChamberModel { disturbances: [disturbance] } }
}

// At 50 K, its limit is 75 A in no field and 48 A in 3 T.
pub const tape_model = SampleModel {
  critical_current_a: 100,
  critical_temperature_k: 100,
  upper_field_t: 20,
}

pub fn tape(name: Name = "tape", simulated: SampleModel = tape_model) -> Sample {
  Sample {
    name,
    max_current_a: 200,
    resolution_a: 1,
    criterion_uv: 1,
    safety_limit_uv: 100,
    simulated,
  }
}

pub fn at(temperature: Temperature, field: Field) -> Setting { Setting { temperature, field } }

// An earlier table with these rows.
pub fn table_of(lines: [Str]) -> Table {
  rows.parse("{rows.results_header.join(",")}\n{lines.join("\n")}")
}
