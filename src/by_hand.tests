// The plain cascade, as a crew would do it with no search. It's kept apart from the search's own
// `cascade`, so that a slip there can't change its judge too, nor a worse start pass for a greater
// gain.
import ./plan { Connection, Plan, carry_out }
import ./station { Station }
import ./summary { summarize }

// Each cylinder that isn't overdue, starting with the one that lacks least.
pub fn cylinders_by_need(station: Station) -> List<Size> {
  summarize(station, carry_out(station, [])).sorted_by(row => row.missing).map(row => row.cylinder)
}

pub fn banks_lowest_first(station: Station) -> List<Size> {
  List.filled_by(station.banks.size, at => Size(at)).sorted_by(at => station.banks[at])
}

// Offers each of these cylinders in turn each of these banks in turn.
pub fn fill_in_turn(station: Station, cylinders: [Size], banks: [Size]) -> Plan {
  made = cylinders.flat_map(cylinder => banks.map(bank => Connection { bank, cylinder }))
  carry_out(station, made)
}

pub fn by_hand(station: Station) -> Plan {
  fill_in_turn(station, cylinders_by_need(station), banks_lowest_first(station))
}
