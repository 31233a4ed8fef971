import ./boat { Boat }
import ./crew { density_at, expect_reading, follow, number }
import ./gas { Temperature }
import ./helpers { UsualTarget, random_station, read_boat, station_of }
import ./rack { Rack }
import ./search { best_plan }

type BankCount = Size where it <= 5
type CylinderCount = Size where it <= 12

test "following the page keeps the rules and gives the pressures that it shows" (
  seed: Int,
  banks: BankCount,
  cylinders: CylinderCount,
) {
  station = random_station(seed, banks, cylinders)
  follow(station.boat, report(station, best_plan(station, work: 5_000)))
}

// Gives a generated boat names that a sheet could have.
fn named_station(take boat: Boat) -> Station {
  // A bank may have the same name as a cylinder.
  for at, edit bank in boat.banks { bank.name = "{at + 1}" }
  for at, edit cylinder in boat.cylinders { cylinder.name = "{at}" }
  Station(boat)
}

test "following the page of any sheet that can be entered keeps the rules and gives its pressures" (
  boat: Boat,
) {
  station = named_station(boat)
  follow(station.boat, report(station, best_plan(station, work: 5_000)))
}

test "following the page keeps the rules and gives its pressures on a boat of a real size" {
  station = random_station(each(0..5), 6, 30)
  follow(station.boat, report(station, best_plan(station, work: 20_000)))
}

test "following the page keeps the rules and gives its pressures with a usual target" (
  seed: u16,
  target: UsualTarget,
) {
  station = Station(Boat { ..random_station(seed, 1 + seed % 5, seed % 13).boat, target })
  follow(station.boat, report(station, best_plan(station, work: 5_000)))
}

test "rounding doesn't build up over many steps" {
  banks: List<Text> = ["bank big 3956.6 L 0.2 bar", "bank small 0.1 L 250 bar"]
  cylinders = List.filled_by(41, at => "cylinder C{at} 0.1 L 0 bar rated 1 bar")
  station = station_of([(banks + cylinders).join("\n")])
  follow(station.boat, report(station, best_plan(station, work: 0)))
}

test "a cylinder is full from the target's reading up, and is only warned about past its rating" {
  pressure = each("208.5", "208.6", "208.7", "232", "232.1")
  station = station_of([
    "target 200 bar",
    "bank A 50 L {each(100, 300)} bar",
    "cylinder 1 12 L {pressure} bar rated 232 bar {each("", "overdue")}",
  ])

  follow(station.boat, report(station, best_plan(station, work: 0)))
}

// The stop is 222.9 bar when filling at 18 °C, and the rating from 26 °C up.
test "the warnings are right on each side of the stop, whether or not a cylinder is overdue" {
  filling = each("18", "25.9", "26", "26.1")
  pressure = each("222.8", "222.9", "223", "231.9", "232", "232.1")
  station = Station(read_boat("""
    filling {filling} C
    sea 26 C
    compressor 2.5 L/min
    bank A 50 L 300 bar
    cylinder 1 12 L {pressure} bar rated 232 bar {each("", "overdue")}
    cylinder 2 12 L 0 bar rated 300 bar overdue
    cylinder 3 12 L 0 bar rated 300 bar
    """))

  follow(station.boat, report(station, best_plan(station, work: 0)))
}

fn expect_no_overfill(station: Station, banks_at: Temperature) {
  var rack = Rack(station.boat, banks_at)
  expect rack.work(station.boat, report(station, best_plan(station, work: 5_000))) == []
}

test "however warm or cool the banks are, doing as the page says overfills no cylinder" (
  seed: Int,
  banks: BankCount,
  cylinders: CylinderCount,
  banks_at: Temperature,
) {
  expect_no_overfill(random_station(seed, banks, cylinders), banks_at)
}

test "doing as the page says overfills no cylinder on any sheet that can be entered" (
  boat: Boat,
  banks_at: Temperature,
) {
  expect_no_overfill(named_station(boat), banks_at)
}

test "doing as the page says overfills no cylinder with a usual target" (
  seed: u16,
  target: UsualTarget,
  banks_at: Temperature,
) {
  expect_no_overfill(Station(Boat { ..random_station(seed, 3, 6).boat, target }), banks_at)
}

test "doing as the page says overfills no cylinder of a real boat, with cold, hot or usual banks" {
  expect_no_overfill(random_station(each(0..5), 6, 30), each(-20, 26, 80))
}

// The words of the summary's row for this bank or cylinder, if it has one.
fn summary_row(text: Str, name: Str) -> List<Text>? {
  line = try text.lines().first_where(it => it.starts_with("{name} "))
  line.words().map(word => "{word}")
}

test "with cooler banks, each cylinder ends as shown, and each bank that's opened ends higher" {
  station = random_station(each(0..5), 4, 12)
  text = report(station, best_plan(station, work: 5_000))
  var rack = Rack(station.boat, station.boat.filling - each(10, 19))
  expect rack.work(station.boat, text) == []

  for at, it in station.boat.cylinders {
    if summary_row(text, it.name) is some(row) {
      expect_reading(rack.deck, rack.cylinders[at], row[3])
    }
  }

  for at, it in station.boat.banks {
    row = summary_row(text, it.name) else panic("every bank has a row")
    if text.contains("Open bank {it.name} ") {
      expect rack.banks[at].density() > density_at(rack.store, number(row[2]) + 0.1)
    } else {
      expect_reading(rack.store, rack.banks[at], row[2])
    }
  }
}

test "with warmer banks, the air can stop flowing before a cylinder that's called full is" {
  station = station_of(["bank A 50 L 245 bar", "cylinder 1 12 L 30 bar rated 197 bar"])
  text = report(station, best_plan(station))
  expect text.contains("STOP and close at 197.0 bar") and text.contains("1 full, 0 short.")

  var rack = Rack(station.boat, banks_at: 55)
  expect rack.work(station.boat, text) == []
  expect density_at(rack.deck, 193.0) < rack.cylinders[0].density() < density_at(rack.deck, 196.0)
}

// Closes each valve at its reading but this step's, with the banks at the filling temperature.
fn overfills_if_left_open(boat: Boat, text: Str, step: Int) -> List<Int> {
  lines = text.lines().map(line => {
    if line.contains(" {step}.  Open") { line.replace("close at", "left open") } else { "{line}" }
  })

  expect lines != text.lines().map(line => "{line}")
  var rack = Rack(boat, boat.filling)
  rack.work(boat, lines.join("\n"))
}

test "on ordinary boats, a valve without a STOP may be left open after others closed as told" {
  station = random_station(each(0..5), 3, 6)
  text = report(station, best_plan(station, work: 5_000))
  for at, line in text.lines().filter(it => it.contains("Open bank")) {
    if not line.contains("STOP") {
      expect overfills_if_left_open(station.boat, text, at + 1) == []
    }
  }
}

// The owner has settled that "safe if left open" assumes that a step starts as planned.
test "air that a rounded reading leaves in a bank can carry a later open valve past the rating" {
  station = station_of([
    "bank A 50 L 230 bar",
    "bank B 3 L 300 bar",
    "cylinder 1 15 L 10 bar rated 177 bar",
    "cylinder 2 12 L 30 bar rated 144.1 bar",
  ])

  text = report(station, best_plan(station))
  expect text.contains("3.  Open bank A  close at 144.0 bar")
  expect overfills_if_left_open(station.boat, text, 3) == [3, 4]  // Step 4 finds it already over.

  // It's safe to close every valve as told, or to leave all those without a STOP open.
  var rack = Rack(station.boat, station.boat.filling)
  expect rack.work(station.boat, text) == []
  follow(station.boat, text)
}
