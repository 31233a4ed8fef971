import ./helpers { station_of }
import ./plan { Connection, carry_out }

// How to close the valve between a bank of this size at 300 bar and a 12 L cylinder rated 232 bar.
fn closing_for(bank_liters: Str) -> (Closing, Pressure) {
  station = station_of(["bank A {bank_liters} L 300 bar", "cylinder 1 12 L 50 bar rated 232 bar"])
  plan = carry_out(station, [Connection { bank: 0, cylinder: 0 }])
  instruction = Instruction(station, plan.steps[0])
  (instruction.closing, instruction.cylinder.after)
}

// A bank of a little over 40 L would end level with the cylinder at its rating.
test closing_for {
  "36"    => (:below_stop, 226.6)
  "40"    => (:below_stop, 231.9)
  "40.1"  => (:at_stop, 232)
  "10000" => (:at_stop, 232)
}
