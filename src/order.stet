// The orders of connections that the search starts from, and how it varies them.
import random { Rng }
import ./boat { positions }
import ./plan { Connection, carry_out }
import ./station { Station }

// Each cylinder in turn is offered each bank in turn.
pub data Order { cylinders: List<Size>, banks: List<Size> }

pub fn Order.connections(self) -> List<Connection> {
  var connections = List<Connection>()
  connections.reserve(@cylinders.size * @banks.size)
  for cylinder in @cylinders {
    for bank in @banks { connections.push(Connection { bank, cylinder }) }
  }

  connections
}

// Swaps two cylinders or two banks, or moves one to another place.
pub fn Order.vary(edit self, edit rng: Rng) {
  edit list = if rng.below(@cylinders.size + @banks.size) < @banks.size {
    @banks
  } else {
    @cylinders
  }

  (from, to) = (rng.below(list.size), rng.below(list.size))
  if rng.chance(0.5) { list.swap(from, to) } else { list.insert(to, list.remove(from)) }
}

// The plain cascade: the banks from lowest to highest, and first the cylinders that need least.
pub fn cascade(station: Station) -> Order {
  boat = station.boat
  need = List.filled_by(boat.cylinders.size, at => {
    cylinder = station.cylinder_at_start(at)
    (station.full_density(at) - cylinder.density) * cylinder.volume.units
  })

  Order {
    cylinders: positions(boat.cylinders.size)
      .filter(at => not boat.cylinders[at].is_overdue and need[at] > 0)
      .sorted_by(at => need[at]),
    banks: positions(boat.banks.size).sorted_by(at => station.banks[at]),
  }
}

// The cascade, but a cylinder that wouldn't be filled at its turn waits until the end.
pub fn choosy_cascade(station: Station) -> Order {
  plain = cascade(station)
  turn = Order { cylinders: [0], banks: plain.banks }.connections()

  // A plan costs time for every cylinder of its station, even those that it doesn't connect. So
  // each turn is tried on a station that has only that cylinder, or a large sheet would be very
  // slow.
  var alone = station.with_cylinders([]), filled = List<Size>(), waiting = List<Size>()
  for at in plain.cylinders {
    alone = alone.with_cylinders([station.boat.cylinders[at]])
    plan = carry_out(alone, turn)
    if plan.cylinders[0].density < alone.full_density(0) {
      waiting.push(at)
    } else {
      filled.push(at)
      alone = alone.with_banks(plan.banks.map(bank => bank.density))
    }
  }

  Order { ..plain, cylinders: filled + waiting }
}
