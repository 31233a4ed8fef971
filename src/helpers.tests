import random
import ./boat { Boat, Day, Target }
import ./sheet
import ./station { Station }

pub const settings = "filling 35 C\nsea 26 C\ncompressor 250 L/min\n"

// What follows the name on an ordinary cylinder's line.
pub const tank = "12 L 50 bar rated 232 bar"

// Returns the message for a sheet that has these lines after its three settings.
pub fn refusal(lines: Str) -> Text {
  _ = sheet.read(settings + lines) catch e { return e.message }
  "accepted"
}

pub fn read_boat(text: Str) -> Boat {
  :single(boat) = sheet.read(text) else panic("this sheet isn't meant to be a day")
  boat
}

pub fn read_day(text: Str) -> Day {
  :day(day) = sheet.read(text) else panic("this sheet is meant to be a day")
  day
}

// A station with the usual settings, and these lines for its banks and cylinders.
pub fn station_of(lines: [Str]) -> Station { Station(read_boat(settings + lines.join("\n"))) }

// A station such as a real boat might have, with mixed sizes and ratings, and often too little air.
pub fn random_station(seed: Int, bank_count: Size, cylinder_count: Size) -> Station {
  var rng = random.new(seed)
  plenty = rng.between(3, 15)  // About how many liters of bank there are for each cylinder.
  var text = "filling {rng.between(15, 45)} C\nsea {rng.between(20, 32)} C\ncompressor 250 L/min\n"
  for at in 0..bank_count {
    liters = 5 + rng.between(2, 2 * plenty) * cylinder_count / bank_count
    text += "bank B{at} {liters} L {[150, 200, 230, 260, 280, 300, 300, 330][rng.below(8)]} bar\n"
  }

  for at in 0..cylinder_count {
    liters = [7, 10, 11, 12, 12, 15][rng.below(6)]
    rated = [200, 207, 232, 232, 232, 300][rng.below(6)]
    mark = if rng.chance(0.1) { "overdue" } else { "" }
    text += "cylinder C{at} {liters} L {rng.below(130)} bar rated {rated} bar {mark}\n"
  }

  Station(read_boat(text))
}

// A boat of a real size, with 4 to 6 banks and 20 to 30 cylinders.
pub fn real_station(seed: u16) -> Station { random_station(seed, 4 + seed % 3, 20 + seed % 11) }

// A day of three rounds for a generated boat, with charges of each kind, or none, before them.
pub fn random_day(seed: Int, bank_count: Size, cylinder_count: Size) -> Day {
  boat = random_station(seed, bank_count, cylinder_count).boat
  var rng = random.new(seed)
  var text = "filling {boat.filling} C\nsea {boat.sea} C\ncompressor {rng.between(80, 400)} L/min\n"
  for it in boat.banks {
    text += "bank {it.name} {it.volume} L {it.pressure} bar rated {[232, 300, 300][rng.below(3)]} bar\n"
  }

  for round in 1..=3 {
    if rng.chance(0.4) { text += "charge {rng.between(1, 40)} min\n" }
    if rng.chance(0.6) { text += "charge as needed\n" }
    text += "round R{round}\ncylinder guest{round} 12 L 50 bar rated 200 bar\n"
    for it in boat.cylinders {
      if rng.chance(0.2) { continue }
      name = if rng.chance(0.5) { it.name.lower_ascii() } else { it.name }
      mark = if rng.chance(0.05) { "overdue" } else { "" }
      text += "cylinder {name} {it.volume} L {rng.below(130)} bar rated {it.rated} bar {mark}\n"
    }
  }

  if rng.chance(0.3) { text += "charge {rng.between(1, 200)} min\n" }
  read_day(text)
}

// Such a target is within some of the generated cylinders' ratings, and beyond others.
pub type UsualTarget = Target where 150 <= it <= 240

pub fn with_target(day: Day, target: Target) -> Day {
  Day { ..day, boat: Boat { ..day.boat, target } }
}
