// The boat's sheet in terms of air: what each vessel starts with, and where each fill has to stop.
import ./boat { Boat, Cylinder, Rating, Target }
import ./gas { Density, Isotherm, Pressure }
import ./valve { Vessel }

// The tables are slow to work out, so all the rounds of a day share them.
pub type Station {
  pub readonly boat: Boat,
  pub readonly filling: Frozen<Isotherm>,
  pub readonly sea: Frozen<Isotherm>,
  pub readonly banks: List<Density>,   // The air that's in each now, which the sheet may not have.
  pub readonly stops: List<Pressure>,  // For each cylinder, the reading at which it's full.
}
  claim @filling.value == Isotherm(@boat.filling) and @sea.value == Isotherm(@boat.sea)
  claim @banks.size == @boat.banks.size
  claim @stops.size == @boat.cylinders.size
  claim every at, cylinder in @boat.cylinders {
    every pressure: Pressure {
      (pressure <= @stops[at])
        == (is_within(@filling, @sea, @filling.density(pressure), cylinder.rated)
          and is_within_target(@filling, @sea, @filling.density(pressure), @boat.target))
    }
  }
  // The page's "Never go above" and "Top up to" are never over the rating.
  claim every at, cylinder in @boat.cylinders { @stops[at] <= cylinder.rated }
  claim every at, cylinder in @boat.cylinders {
    keeps_the_promise(@filling, @sea, @filling.density(@stops[at]), cylinder.rated, @boat.target)
  }

// Air at this density is at or below the rated pressure, both on deck and in the sea.
pub spec fn is_within(filling: Isotherm, sea: Isotherm, density: Density, rated: Rating) -> Bool {
  density <= filling.density(rated) and density <= sea.density(rated)
}

// Air at this density isn't past any reading on deck that gives the target in the sea.
pub spec fn is_within_target(
  filling: Isotherm,
  sea: Isotherm,
  density: Density,
  target: Target?,
) -> Bool {
  promised = target else return true
  every pressure: Pressure {
    if filling.density(pressure) >= sea.density(promised) { density <= filling.density(pressure) }
  }
}

// Air at this density gives at least the target in the sea, or else no higher reading is safe.
pub spec fn keeps_the_promise(
  filling: Isotherm,
  sea: Isotherm,
  density: Density,
  rated: Rating,
  target: Target?,
) -> Bool {
  promised = target else return true
  density >= sea.density(promised) or every pressure: Pressure {
    if filling.density(pressure) > density {
      not is_within(filling, sea, filling.density(pressure), rated)
    }
  }
}

// The highest safe reading during the fill. It's below the rating only if the sea is the warmer.
pub fn safe_pressure(filling: Isotherm, sea: Isotherm, rated: Rating) -> Pressure {
  claim every pressure: Pressure {
    (pressure <= result) == is_within(filling, sea, filling.density(pressure), rated)
  }

  filling.reading(min(filling.density(rated), sea.density(rated)))
}

// A fill stops at the lowest reading that gives the target in the sea, unless that isn't safe.
fn stop_pressure(filling: Isotherm, sea: Isotherm, rated: Rating, target: Target?) -> Pressure {
  claim every pressure: Pressure {
    (pressure <= result)
      == (is_within(filling, sea, filling.density(pressure), rated)
        and is_within_target(filling, sea, filling.density(pressure), target))
  }

  claim keeps_the_promise(filling, sea, filling.density(result), rated, target)

  safe = safe_pressure(filling, sea, rated)
  promised = target else return safe
  needed = filling.reading_rounded_up(sea.density(promised))
  prove filling.reads_as(filling.density(needed), needed)
  min(safe, needed)
}

pub fn Station.new(take boat: Boat) -> Station {
  claim result.boat == old boat
  claim every at, bank in result.boat.banks {
    result.banks[at] == result.filling.density(bank.pressure)
  }

  filling = Frozen.of(Isotherm(boat.filling))
  sea = Frozen.of(Isotherm(boat.sea))
  banks = boat.banks.map(bank => filling.density(bank.pressure))
  stops = boat.cylinders.map(cylinder => stop_pressure(filling, sea, cylinder.rated, boat.target))
  Station { boat, filling, sea, banks, stops }
}

// The same boat and cylinders, with this air in the banks.
pub fn Station.with_banks(take self, banks: [Density]) -> Station {
  require banks.size == @boat.banks.size
  claim result.boat == old @boat and result.banks == banks

  Station { ..self, banks }
}

// The same boat and air, with these cylinders to fill in place of its own.
pub fn Station.with_cylinders(take self, cylinders: [Cylinder]) -> Station {
  claim result.boat == Boat { ..old @boat, cylinders } and result.banks == old @banks

  stops = cylinders.map(cylinder => stop_pressure(@filling, @sea, cylinder.rated, @boat.target))
  Station { ..self, boat: Boat { ..@boat, cylinders }, stops }
}

pub fn Station.full_density(self, cylinder: Size) -> Density { @filling.density(@stops[cylinder]) }

pub fn Station.bank_at_start(self, at: Size) -> Vessel {
  Vessel { volume: @boat.banks[at].volume, density: @banks[at] }
}

pub fn Station.cylinder_at_start(self, at: Size) -> Vessel {
  cylinder = @boat.cylinders[at]
  Vessel { volume: cylinder.volume, density: @filling.density(cylinder.pressure) }
}
