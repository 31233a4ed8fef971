// What happens when the valve between a bank and a cylinder is opened.
import ./gas { Density, Liters }

pub type Volume = Liters where 0.1 <= it <= 100_000

// A bank or a cylinder, with the air that's in it now.
pub data Vessel { volume: Volume, density: Density }

// The air in a vessel, in tenths of a nanomole.
pub fn Vessel.amount(self) -> Int { @volume.units * @density }

// Lets air flow until the pressures are equal, or until the cylinder reaches `limit` and the valve
// is closed. Both are at the filling temperature, so equal pressures mean equal densities. The
// valve stays shut if the bank's pressure isn't the higher one.
pub fn equalize(edit bank: Vessel, edit cylinder: Vessel, limit: Density) {
  claim bank.volume == old bank.volume and cylinder.volume == old cylinder.volume
  claim bank.density <= old bank.density and cylinder.density >= old cylinder.density
  claim if cylinder.density == old cylinder.density {
    bank == old bank
  } else {
    cylinder.density <= limit and cylinder.density <= bank.density
  }

  // No air is made, and rounding loses less than one unit of density.
  claim 0
    <= old (bank.amount() + cylinder.amount()) - bank.amount() - cylinder.amount()
    < bank.volume.units + cylinder.volume.units

  // A flow goes on until the cylinder is at its limit or level with the bank.
  claim if cylinder.density > old cylinder.density {
    cylinder.density == limit or cylinder.density == bank.density
  }

  // There's a flow whenever the cylinder could take one more unit.
  claim cylinder.density >= limit
    or (cylinder.density + 1) * (bank.volume.units + cylinder.volume.units)
      > old (bank.amount() + cylinder.amount())

  if cylinder.density >= limit { return }
  level = (bank.amount() + cylinder.amount()) / (bank.volume + cylinder.volume).units
  if min(level, limit) <= cylinder.density { return }
  if level <= limit {
    bank.density = level
    cylinder.density = level
  } else {
    bank.density -= ((limit - cylinder.density) * cylinder.volume.units).ceil_div(bank.volume.units)
    cylinder.density = limit
  }
}
