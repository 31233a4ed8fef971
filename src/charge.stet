// Runs the compressor into the banks, one at a time, at the filling temperature.
import ./gas { Density, Pressure }
import ./station { Station }
import ./summary { free_air, minutes_to_deliver }

// One line of a charge: a bank, by its position on the sheet, and what its gauge reads.
pub data Boost { bank: Size, from: Pressure, to: Pressure }

pub type Charge {
  pub readonly boosts: List<Boost>,
  pub readonly banks: List<Density>,  // Every bank, as the charge leaves it.
  pub readonly minutes: Int,          // What the boosts take, rounded up.
}

// The highest reading goes first, and ties go in the sheet's order.
fn charging_order(station: Station) -> List<Size> {
  List
    .filled_by(station.banks.size, at => Size(at))
    .sorted_by(at => -station.filling.reading(station.banks[at]).units)
}

pub fn charge_for(station: Station, allowed: Int) -> Charge {
  require allowed >= 0

  supply = i128(allowed) * (station.boat.compressor.units * free_air)
  var banks = station.banks, boosts = List<Boost>(), used: i128 = 0
  for at in charging_order(station) {
    bank = station.boat.banks[at]
    from = station.filling.reading(banks[at])
    if from >= bank.rating() { continue }

    in_reach = (supply - used) / bank.volume.units + banks[at]
    to = station.filling.reading(Int(min(in_reach, station.filling.density(bank.rating()))))
    if to > from {
      used += (station.filling.density(to) - banks[at]) * bank.volume.units
      banks[at] = station.filling.density(to)
      boosts.push(Boost { bank: at, from, to })
    }

    if to < bank.rating() { break }
  }

  Charge { boosts, banks, minutes: minutes_to_deliver(used, station.boat.compressor) }
}

// The fewest whole minutes that bring every bank up to its rating.
pub fn refill_minutes(station: Station) -> Int {
  var missing: i128 = 0
  for at, bank in station.boat.banks {
    gap = station.filling.density(bank.rating()) - station.banks[at]
    if gap > 0 { missing += gap * bank.volume.units }
  }

  minutes_to_deliver(missing, station.boat.compressor)
}
