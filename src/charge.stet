// Runs the compressor into the banks, one at a time, at the filling temperature.
import ./boat { positions }
import ./gas { Density, Pressure }
import ./station { Station }
import ./summary { free_air, minutes_to_deliver }

// One line of a charge: a bank, by its position on the sheet, and what its gauge reads.
pub data Boost { bank: Size, from: Pressure, to: Pressure }

pub type Charge {
  pub readonly boosts: List<Boost>,
  pub readonly banks: List<Density>,  // Every bank, as the charge leaves it.
  pub readonly minutes: Int,          // What the boosts take, rounded up.
}

// The air that a boost puts into its bank, counted as in `Vessel.amount`.
spec fn air_for(station: Station, boost: Boost) -> Int {
  bank = station.boat.banks.get(boost.bank) else return 0
  before = station.banks.get(boost.bank) else return 0
  (station.filling.density(boost.to) - before) * bank.volume.units
}

// The line shows its bank's reading before and after, and stops within the bank's rating.
spec fn is_safe_boost(station: Station, after: [Density], boost: Boost) -> Bool {
  bank = station.boat.banks.get(boost.bank) else return false
  rated = bank.rated else return false
  before = station.banks.get(boost.bank) else return false

  boost.from < boost.to <= rated
    and station.filling.reads_as(before, boost.from)
    and after.get(boost.bank) == station.filling.density(boost.to)
}

// Only a bank that has a line changes, and the time shown is the least that delivers their air.
pub spec fn is_safe_charge(station: Station, charge: Charge) -> Bool {
  air = charge.boosts.sum(it => air_for(station, it))
  per_minute = station.boat.compressor.units * free_air

  charge.banks.size == station.banks.size
    and every it in charge.boosts { is_safe_boost(station, charge.banks, it) }
    and every at, density in charge.banks {
      density == station.banks[at] or any it in charge.boosts { it.bank == at }
    }
    and (charge.minutes - 1) * per_minute < air <= charge.minutes * per_minute
}

// The highest reading goes first, and ties go in the sheet's order.
fn charging_order(station: Station) -> List<Size> {
  positions(station.banks.size).sorted_by(at => -station.filling.reading(station.banks[at]).units)
}

pub fn charge_for(station: Station, allowed: Int) -> Charge {
  require allowed >= 0
  claim is_safe_charge(station, result)
  claim result.minutes <= allowed

  // No bank loses air, and one that gains any ends within its rating.
  claim every at, bank in station.boat.banks {
    result.banks[at] == station.banks[at]
      or (bank.rated is some(rated)
        and station.banks[at] < result.banks[at] <= station.filling.density(rated))
  }

  supply = i128(allowed) * (station.boat.compressor.units * free_air)
  var banks = station.banks, boosts = List<Boost>(), used: i128 = 0
  for at in charging_order(station) {
    invariant banks.size == station.banks.size
    invariant 0 <= used <= supply and used == boosts.sum(it => air_for(station, it))
    invariant every it in boosts {
      is_safe_boost(station, banks, it) and station.boat.banks[it.bank].rated == it.to
    }

    invariant every other, density in banks {
      density == station.banks[other] or any it in boosts { it.bank == other }
    }

    bank = station.boat.banks[at]
    from = station.filling.reading(banks[at])
    if from >= bank.rating() { continue }

    in_reach = (supply - used) / bank.volume.units + banks[at]
    to = station.filling.reading(Int(min(in_reach, station.filling.density(bank.rating()))))
    if to > from {
      used += (station.filling.density(to) - banks[at]) * bank.volume.units
      banks[at] = station.filling.density(to)
      boosts.push(Boost { bank: at, from, to })
    }

    if to < bank.rating() { break }
  }

  Charge { boosts, banks, minutes: minutes_to_deliver(used, station.boat.compressor) }
}

spec fn air_below_rating(station: Station, at: Int) -> Int {
  bank = station.boat.banks.get(at) else return 0
  rated = bank.rated else return 0
  max(station.filling.density(rated) - station.banks[at], 0) * bank.volume.units
}

// The fewest whole minutes that bring every bank up to its rating.
pub fn refill_minutes(station: Station) -> Int {
  spec air = range_list(0, station.banks.size).sum(at => air_below_rating(station, at))
  spec per_minute = station.boat.compressor.units * free_air
  claim (result - 1) * per_minute < air <= result * per_minute

  var missing: i128 = 0
  for at, bank in station.boat.banks {
    invariant missing == range_list(0, at).sum(it => air_below_rating(station, it))

    gap = station.filling.density(bank.rating()) - station.banks[at]
    if gap > 0 { missing += gap * bank.volume.units }
  }

  minutes_to_deliver(missing, station.boat.compressor)
}
