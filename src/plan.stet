// Turns a list of connections into steps. Any list gives a safe plan, so the search that proposes
// the connections can't break a rule.
import ./gas { Density }
import ./station { Station, is_within, is_within_target }
import ./valve { Vessel, equalize }

// A bank has to be this much denser than a cylinder to be worth opening. It's just enough for their
// readings to differ, at any pressure and temperature.
const smallest_gap: Density = 6_000_000

// A bank and a cylinder, by their positions on the sheet.
pub data Connection { bank: Size, cylinder: Size }

pub data Change { before: Density, after: Density }
pub data Step { connection: Connection, bank: Change, cylinder: Change }

// The steps, and each vessel as the last of them leaves it.
pub type Plan {
  pub readonly steps: List<Step>,
  pub readonly banks: List<Vessel>,
  pub readonly cylinders: List<Vessel>,
}

pub spec fn keeps_the_rules(station: Station, step: Step) -> Bool {
  bank = station.boat.banks.get(step.connection.bank) else return false
  cylinder = station.boat.cylinders.get(step.connection.cylinder) else return false
  gained = (step.cylinder.after - step.cylinder.before) * cylinder.volume.units
  lost = (step.bank.before - step.bank.after) * bank.volume.units
  rounding = bank.volume.units + cylinder.volume.units  // One unit of density in each.
  stop = station.full_density(step.connection.cylinder)

  not cylinder.is_overdue
    and is_within(station.filling, station.sea, step.cylinder.after, cylinder.rated)
    and is_within_target(station.filling, station.sea, step.cylinder.after, station.boat.target)
    and step.cylinder.before < step.cylinder.after <= step.bank.after < step.bank.before
    and gained <= lost < gained + rounding
    and step.cylinder.after == min(step.bank.after, stop)  // It ends level, or at the stop.
}

pub spec fn bank_after(station: Station, steps: [Step], bank: Size) -> Density {
  last = steps.last() else return station.banks.get(bank) else 0
  if last.connection.bank == bank {
    last.bank.after
  } else {
    bank_after(station, steps[..steps.size - 1], bank)
  }
}

pub spec fn cylinder_after(station: Station, steps: [Step], cylinder: Size) -> Density {
  last = steps.last()
    else return station.filling.density(station.boat.cylinders.get(cylinder)?.pressure else 0)
  if last.connection.cylinder == cylinder {
    last.cylinder.after
  } else {
    cylinder_after(station, steps[..steps.size - 1], cylinder)
  }
}

// Every step keeps the rules, and starts from what the steps before it left.
pub spec fn is_safe(station: Station, steps: [Step]) -> Bool {
  every at, step in steps {
    keeps_the_rules(station, step)
      and step.bank.before == bank_after(station, steps[..at], step.connection.bank)
      and step.cylinder.before == cylinder_after(station, steps[..at], step.connection.cylinder)
  }
}

// The plan has each vessel of the sheet as its steps leave it.
pub spec fn ends_as_stepped(station: Station, plan: Plan) -> Bool {
  plan.banks.size == station.boat.banks.size
    and plan.cylinders.size == station.boat.cylinders.size
    and every at, bank in plan.banks { bank.density == bank_after(station, plan.steps, at) }
    and every at, cylinder in plan.cylinders {
      cylinder.density == cylinder_after(station, plan.steps, at)
    }
}

// There's nothing to gain by making this connection.
spec fn is_spent(
  station: Station,
  banks: [Vessel],
  cylinders: [Vessel],
  connection: Connection,
) -> Bool {
  listed = station.boat.cylinders.get(connection.cylinder) else return false
  if listed.is_overdue { return true }
  bank = banks.get(connection.bank) else return false
  cylinder = cylinders.get(connection.cylinder) else return false

  cylinder.density >= station.full_density(connection.cylinder)
    or bank.density < cylinder.density + smallest_gap
}

spec fn air_at_start(station: Station) -> Int {
  range_list(0, station.banks.size)
      .sum(at => station.boat.banks[at].volume.units * station.banks[at])
    + station.boat.cylinders.sum(it => it.volume.units * station.filling.density(it.pressure))
}

// Makes the connections in order, and leaves out those whose cylinder is overdue, is full, or isn't
// clearly lower than the bank.
pub fn carry_out(station: Station, connections: [Connection]) -> Plan {
  claim is_safe(station, result.steps)
  claim ends_as_stepped(station, result)

  // A plan with no steps would be safe too, so this says that no useful connection is passed over.
  claim every it in connections { is_spent(station, result.banks, result.cylinders, it) }

  // The boat never ends with more air than it began with.
  claim result.banks.sum(it => it.amount()) + result.cylinders.sum(it => it.amount())
    <= air_at_start(station)

  var banks = List.filled_by(station.boat.banks.size, at => station.bank_at_start(at))
  var cylinders = List.filled_by(station.boat.cylinders.size, at => station.cylinder_at_start(at))
  var steps = List<Step>()
  steps.reserve(connections.size)
  for done, connection in connections {
    // The steps so far are safe, and each vessel is as they left it.
    invariant is_safe(station, steps)
    invariant every at, it in banks {
      it.volume == station.boat.banks[at].volume and it.density == bank_after(station, steps, at)
    }

    invariant every at, it in cylinders {
      it.volume == station.boat.cylinders[at].volume
        and it.density == cylinder_after(station, steps, at)
    }

    invariant every at in 0..done { is_spent(station, banks, cylinders, connections[at]) }
    invariant banks.sum(it => it.amount()) + cylinders.sum(it => it.amount())
      <= air_at_start(station)

    if station.boat.cylinders[connection.cylinder].is_overdue { continue }
    edit bank = banks[connection.bank]
    edit cylinder = cylinders[connection.cylinder]
    if bank.density - cylinder.density < smallest_gap { continue }
    (bank_before, cylinder_before) = (bank.density, cylinder.density)
    equalize(edit bank, edit cylinder, station.full_density(connection.cylinder))
    if cylinder.density == cylinder_before { continue }
    steps.push(Step {
      connection,
      bank: Change { before: bank_before, after: bank.density },
      cylinder: Change { before: cylinder_before, after: cylinder.density },
    })
  }

  Plan { steps, banks, cylinders }
}

// Whatever safe steps are taken, a diver gets a cylinder back with no less air than it came with.
// It's untouched if it's overdue, and otherwise untouched or within its rating and the target.
pub proof fn no_cylinder_is_harmed(station: Station, steps: [Step], at: Size) {
  require is_safe(station, steps), at < station.boat.cylinders.size

  spec cylinder = station.boat.cylinders[at]
  spec before = station.filling.density(cylinder.pressure)
  spec after = cylinder_after(station, steps, at)
  claim after >= before
  claim if after > before {
    not cylinder.is_overdue
      and is_within(station.filling, station.sea, after, cylinder.rated)
      and is_within_target(station.filling, station.sea, after, station.boat.target)
  }

  if not steps.is_empty() { no_cylinder_is_harmed(station, steps[..steps.size - 1], at) }
}
