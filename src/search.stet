// Chooses the order of the connections.
import ./plan { Connection, Plan, carry_out }
import ./station { Station }

// Each cylinder in turn is offered each bank in turn.
data Order { cylinders: List<Size>, banks: List<Size> }

fn Order.connections(self) -> List<Connection> {
  var connections = List<Connection>()
  for cylinder in @cylinders {
    for bank in @banks { connections.push(Connection { bank, cylinder }) }
  }

  connections
}

// The classic cascade: the banks from lowest to highest, and first the cylinders that need least.
fn cascade(station: Station) -> Order {
  boat = station.boat
  need = List.filled_by(boat.cylinders.size, at => {
    cylinder = station.cylinder_at_start(at)
    (station.full_density(at) - cylinder.density) * cylinder.volume.units
  })

  Order {
    cylinders: positions(boat.cylinders.size)
      .filter(at => not boat.cylinders[at].is_overdue and need[at] > 0)
      .sorted_by(at => need[at]),
    banks: positions(boat.banks.size).sorted_by(at => boat.banks[at].pressure),
  }
}

fn positions(count: Size) -> List<Size> { List.filled_by(count, at => Size(at)) }

pub fn best_plan(station: Station) -> Plan { carry_out(station, cascade(station).connections()) }
