// The boat's sheet in terms of air: what each vessel starts with, and where each fill has to stop.
import ./boat { Boat, Rating }
import ./gas { Density, Isotherm, Pressure }
import ./valve { Vessel }

pub type Station {
  pub readonly boat: Boat,
  pub readonly filling: Isotherm,
  pub readonly sea: Isotherm,
  pub readonly stops: List<Pressure>,  // For each cylinder, the reading at which it's full.
}
  claim @filling == Isotherm(@boat.filling) and @sea == Isotherm(@boat.sea)
  claim @stops.size == @boat.cylinders.size
  claim every at, cylinder in @boat.cylinders {
    every pressure: Pressure {
      (pressure <= @stops[at])
        == is_within(@filling, @sea, @filling.density(pressure), cylinder.rated)
    }
  }
  // The page's "Never go above" and "Top up to" are never over the rating.
  claim every at, cylinder in @boat.cylinders { @stops[at] <= cylinder.rated }

// Air at this density is at or below the rated pressure, both on deck and in the sea.
pub spec fn is_within(filling: Isotherm, sea: Isotherm, density: Density, rated: Rating) -> Bool {
  density <= filling.density(rated) and density <= sea.density(rated)
}

// The highest safe reading during the fill. It's below the rating only if the sea is the warmer.
fn stop_pressure(filling: Isotherm, sea: Isotherm, rated: Rating) -> Pressure {
  claim every pressure: Pressure {
    (pressure <= result) == is_within(filling, sea, filling.density(pressure), rated)
  }

  filling.reading(min(filling.density(rated), sea.density(rated)))
}

pub fn Station.new(take boat: Boat) -> Station {
  claim result.boat == old boat

  filling = Isotherm(boat.filling)
  sea = Isotherm(boat.sea)
  stops = boat.cylinders.map(cylinder => stop_pressure(filling, sea, cylinder.rated))
  Station { boat, filling, sea, stops }
}

pub fn Station.full_density(self, cylinder: Size) -> Density { @filling.density(@stops[cylinder]) }

pub fn Station.bank_at_start(self, at: Size) -> Vessel {
  bank = @boat.banks[at]
  Vessel { volume: bank.volume, density: @filling.density(bank.pressure) }
}

pub fn Station.cylinder_at_start(self, at: Size) -> Vessel {
  cylinder = @boat.cylinders[at]
  Vessel { volume: cylinder.volume, density: @filling.density(cylinder.pressure) }
}
