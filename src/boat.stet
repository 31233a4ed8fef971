// What the crew enters: the banks, the cylinders, the temperatures and the compressor, and
// for a whole day, what happens in it.
import ./gas { Bar, Liters, Temperature }
import ./valve { Volume }

// The highest pressures in diving's storage banks are about 450 bar.
pub type Gauge = Bar where 0 <= it <= 500
pub type Rating = Bar where 1 <= it <= 500
pub type Target = Bar where 1 <= it <= 500
pub type LitersPerMinute = Liters where 1 <= it <= 100_000
pub type Minutes = Int where 1 <= it <= 1440

pub data Bank { name: Text, volume: Volume, pressure: Gauge, rated: Rating? = none }
pub data Cylinder { name: Text, volume: Volume, pressure: Gauge, rated: Rating, is_overdue: Bool }

pub data Boat {
  filling: Temperature,
  sea: Temperature,
  compressor: LitersPerMinute,
  target: Target? = none,  // The pressure that a cylinder should have in the sea.
  banks: List<Bank>,
  cylinders: List<Cylinder>,
}

// A plan knows each bank and cylinder by its position on the sheet.
pub fn positions(count: Size) -> List<Size> { List.filled_by(count, at => Size(at)) }

pub fn Bank.rating(self) -> Rating {
  @rated else panic("only a day charges banks, and it rates them all")
}

// A cylinder as one round's line has it. Lines for the same cylinder have the same key.
pub data Listing { key: Text, cylinder: Cylinder }
pub data Round { name: Text, listings: List<Listing> }
pub type Event = round(Round) | charge(Minutes) | charge_as_needed

// The boat has no cylinders of its own, since they're all in rounds. Every bank is rated, and a
// round comes straight after each charge as needed.
pub data Day { boat: Boat, events: List<Event> }
