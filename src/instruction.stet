// What the checklist tells the crew to do at a step, and what their gauges should read.
import ./gas { Pressure }
import ./plan { Change, Connection, Step, is_safe, keeps_the_rules }
import ./station { Station }

// Every valve is closed at a reading, since a bank that's cooler than the filling would flow on
// past it. At the stop, that reading makes the cylinder full.
pub type Closing = below_stop | at_stop

pub data Readings { before: Pressure, after: Pressure }

pub data Instruction {
  connection: Connection,
  closing: Closing,
  bank: Readings,
  cylinder: Readings,
}

// If the valve were left open until the flow ended, with the bank at the filling temperature, the
// cylinder would still be within its rating and its "Never go above". This looks only at the air
// that the two vessels start with, and not at how the step says it ends.
spec fn is_safe_left_open(station: Station, step: Step) -> Bool {
  bank = station.boat.banks.get(step.connection.bank) else return false
  cylinder = station.boat.cylinders.get(step.connection.cylinder) else return false
  air = step.bank.before * bank.volume.units + step.cylinder.before * cylinder.volume.units
  volume = bank.volume.units + cylinder.volume.units

  air <= station.filling.density(cylinder.rated) * volume
    and air <= station.sea.density(cylinder.rated) * volume
    and air <= station.full_density(step.connection.cylinder) * volume
}

fn Instruction.new(station: Station, step: Step) -> Instruction {
  proved require keeps_the_rules(station, step)

  // The reading to close at is never past "Never go above". A gauge needs no bank's temperature.
  claim result.cylinder.after <= station.stops[step.connection.cylinder]

  // Only a valve that's marked STOP has to be closed in time to keep within the rating and
  // the target.
  claim match result.closing {
    :below_stop => is_safe_left_open(station, step) and result.cylinder.after == result.bank.after
    :at_stop => station.filling.density(result.cylinder.after) == step.cylinder.after
  }

  claim result.connection == step.connection
  claim (result.closing is :at_stop)
    == (result.cylinder.after == station.stops[step.connection.cylinder])
  claim result.cylinder.after <= station.boat.cylinders[step.connection.cylinder].rated
  claim result.cylinder.before <= result.cylinder.after <= result.bank.after <= result.bank.before
  claim station.filling.reads_as(step.bank.before, result.bank.before)
    and station.filling.reads_as(step.bank.after, result.bank.after)
    and station.filling.reads_as(step.cylinder.before, result.cylinder.before)
    and station.filling.reads_as(step.cylinder.after, result.cylinder.after)

  cylinder = readings(station, step.cylinder)
  is_stopped = cylinder.after == station.stops[step.connection.cylinder]

  Instruction {
    connection: step.connection,
    closing: if is_stopped { :at_stop } else { :below_stop },
    bank: readings(station, step.bank),
    cylinder,
  }
}

fn readings(station: Station, change: Change) -> Readings {
  Readings {
    before: station.filling.reading(change.before),
    after: station.filling.reading(change.after),
  }
}

pub fn instructions_for(station: Station, steps: [Step]) -> List<Instruction> {
  proved require is_safe(station, steps)

  claim result.size == steps.size
  claim every at, step in steps { result[at] == Instruction(station, step) }

  steps.map(step => Instruction(station, step))
}
