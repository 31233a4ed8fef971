// Converts between what a gauge reads and how much air is behind it.
//
// The planner counts air by its density, in whole numbers. A density doesn't change as a closed
// cylinder cools, and at any one temperature the denser of two vessels has the higher pressure.
import ./air { Air }

pub type Bar = Decimal(1)
pub type Liters = Decimal(1)
pub type Celsius = Decimal(1)

// What a gauge reads, taking the atmosphere as 1 bar. The range has room for the highest pressure
// that can be entered, warmed from the lowest temperature to the highest.
pub type Pressure = Bar where -1 <= it <= 1000
pub type Temperature = Celsius where -20 <= it <= 80
pub type Density = Int where 0 <= it <= 30_000_000_000  // nmol/L

const vacuum_tenths = -10
const reading_count = 10_011

// The density of air at one temperature, for each reading of a gauge from a vacuum up.
pub type Isotherm { densities: List<Density> }
  where densities.size == reading_count,
    densities[0] == 0,
    every i in 1..densities.size { densities[i - 1] < densities[i] }

pub fn Isotherm.new(temperature: Temperature) -> Isotherm {
  air = Air(F64(temperature))
  var densities = List<Density>(), moles_per_liter = 0.0
  for tenths in 0..reading_count {
    moles_per_liter = air.density(F64(tenths) / 10.0, guess: moles_per_liter)
    densities.push((moles_per_liter * 1e9).to_int() else panic("a density is finite"))
  }

  Isotherm { densities }
}

pub fn Isotherm.density(self, pressure: Pressure) -> Density {
  @densities[pressure.units - vacuum_tenths]
}

// `shown` is the pressure at this density, rounded down.
pub spec fn Isotherm.reads_as(self, density: Density, shown: Pressure) -> Bool {
  every pressure: Pressure { (pressure <= shown) == (@density(pressure) <= density) }
}

// What a gauge reads at this density, rounded down.
pub fn Isotherm.reading(self, density: Density) -> Pressure {
  require density <= @density(1000)
  claim @density(result) <= density
  claim @reads_as(density, result)

  Bar.units(@densities.partition_point(it => it <= density) - 1 + vacuum_tenths)
}

// The lowest reading at which the air is at least this dense.
pub fn Isotherm.reading_rounded_up(self, density: Density) -> Pressure {
  require density <= @density(1000)
  claim every pressure: Pressure { (pressure >= result) == (@density(pressure) >= density) }

  Bar.units(@densities.partition_point(it => it < density) + vacuum_tenths)
}

pub proof fn denser_air_has_more_pressure(isotherm: Isotherm, a: Pressure, b: Pressure) {
  claim (a < b) == (isotherm.density(a) < isotherm.density(b))
}
