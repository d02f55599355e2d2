// The quantities that the program handles. They're exact decimals, so a comparison with a tolerance
// or a limit has no rounding in it. The ranges are far past what any laboratory has, and are here
// so that the arithmetic can't overflow.

pub type Kelvin = Decimal(3)
pub type Tesla = Decimal(4)
pub type Amps = Decimal(6)
pub type Microvolts = Decimal(3)
pub type Seconds = Decimal(3)

pub type Temperature = Kelvin where 0 <= it <= 10_000
pub type Field = Tesla where 0 <= it <= 10_000
pub type Current = Amps where 0 <= it <= 1_000_000
pub type PositiveCurrent = Amps where 0 < it <= 1_000_000
pub type Voltage = Microvolts where 0 < it <= 1_000_000_000
pub type Wait = Seconds where 0 <= it <= 1_000_000
pub type KelvinPerMinute = Kelvin where 0 < it <= 10_000
pub type TeslaPerMinute = Tesla where 0 < it <= 10_000

// One point of the grid.
pub data Setting { temperature: Temperature, field: Field }

// Writes a number with no zeros at the end of its fraction.
pub fn plain<D: Decimal>(number: D) -> Text { number.text().without_trailing_zeros() }

expect plain(Kelvin.units(4_200)) == "4.2" and plain(Kelvin.units(20_000)) == "20"
