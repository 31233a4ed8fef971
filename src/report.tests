// A model of the crew: it follows the printed page, works out each step from the gas equation in
// floats, and checks the spec's rules on what it reads. It shares only that equation with the code.
import ./air { Air }
import ./boat { Boat }
import ./helpers { random_station, station_of }
import ./search { best_plan }

type Tank { liters: F64, moles: F64 }

fn Tank.density(self) -> F64 { @moles / @liters }

fn density_at(air: Air, gauge: F64) -> F64 { air.density(gauge + 1.0, 0.0) }

fn number(word: Str) -> F64 {
  word.trim_chars(ascii_set("()")).to_float() else panic("not a number")
}

// A printed pressure is rounded down to 0.1 bar. The rest of the margin is for whole nanomoles.
fn expect_reading(air: Air, tank: Tank, word: Str) {
  expect density_at(air, number(word) - 0.005)
    <= tank.density()
    <= density_at(air, number(word) + 0.105)
}

fn follow(boat: Boat, page: Str) {
  deck = Air(F64(boat.filling))
  sea = Air(F64(boat.sea))
  var tanks = Map<Text, Tank>(), safe_densities = Map<Text, F64>()
  for it in boat.banks {
    tanks[it.name] = Tank {
      liters: F64(it.volume),
      moles: F64(it.volume) * density_at(deck, F64(it.pressure)),
    }
  }

  for it in boat.cylinders.filter(it => not it.is_overdue) {
    tanks[it.name] = Tank {
      liters: F64(it.volume),
      moles: F64(it.volume) * density_at(deck, F64(it.pressure)),
    }

    safe_densities[it.name] = min(density_at(deck, F64(it.rated)), density_at(sea, F64(it.rated)))
  }

  var connected = "", stop = 0.0, summarized = List<Text>(), missing_moles = 0.0, minutes = 0.0
  for line in page.lines() {
    words = line.words().list()
    match words[..] {
      ["Connect", "cylinder", name, "at", start, "bar.", "Never", "go", "above", limit, "bar."] => {
        connected = name.trim_suffix(",")
        stop = density_at(deck, number(limit))
        expect stop <= (safe_densities.get(connected) else panic("it's overdue")) + 2e-6
        expect_reading(deck, tanks[connected], start)
      }
      [
        "[",
        "]",
        _,
        "Open",
        "bank",
        name,
        how,
        _,
        _,
        _,
        reached,
        "bar",
        "(bank",
        before,
        "->",
        after,
      ] => {
        (bank, cylinder) = (copy tanks[name], copy tanks[connected])
        expect_reading(deck, bank, before)
        expect bank.density() > cylinder.density()
        equal = (bank.moles + cylinder.moles) / (bank.liters + cylinder.liters)
        if how != "STOP" { expect equal <= stop + 1e-4 }
        moved = (if how == "STOP" { stop } else { equal }) * cylinder.liters - cylinder.moles
        tanks[name].moles -= moved
        tanks[connected].moles += moved
        expect moved > 0.0 and tanks[name].density() >= tanks[connected].density() - 1e-4
        expect_reading(deck, tanks[connected], reached)
        expect_reading(deck, tanks[name], after)
      }
      [name, "full" | "short", _, warm, cooled, ..] if safe_densities.has(name) => {
        summarized.push(name)
        expect_reading(deck, tanks[name], warm)
        expect_reading(sea, tanks[name], cooled)
        has_room = density_at(deck, number(warm) + 0.1) <= safe_densities[name] + 1e-6
        expect has_room == (words[1] == "short")
        if has_room {
          missing_moles += density_at(deck, number(words[5])) * tanks[name].liters
            - tanks[name].moles
        }
      }
      [_, "full" | "short", ..] => panic("an overdue cylinder is in the summary")
      [name, _, after] if tanks.has(name) => expect_reading(deck, tanks[name], after)
      [_, _, "remaining:", count, "min", ..] => minutes = number(count)
      [_, _, "remaining:", hours, "h", count, ..] => minutes = number(hours) * 60.0 + number(count)
      else => expect not line.contains("Open") and not line.contains("Connect")
    }
  }

  expect summarized == safe_densities.keys()
  needed = missing_moles * 24.046 / F64(boat.compressor)  // A mole of free air is 24.046 L.
  expect needed * 0.9999 - 0.001 <= minutes <= needed * 1.0001 + 1.001
}

type BankCount = Size where it <= 5
type CylinderCount = Size where it <= 12

test "following the page keeps the rules and gives the pressures that it shows" (
  seed: Int,
  banks: BankCount,
  cylinders: CylinderCount,
) {
  station = random_station(seed, banks, cylinders)
  follow(station.boat, report(station, best_plan(station, work: 5_000)))
}

test "the same holds for any sheet that can be entered" (boat: Boat) {
  var named = boat
  for at, edit bank in named.banks { bank.name = "B{at}" }
  for at, edit cylinder in named.cylinders { cylinder.name = "C{at}" }
  station = Station(named)
  follow(station.boat, report(station, best_plan(station, work: 5_000)))
}

test "rounding doesn't build up over many steps" {
  banks: List<Text> = ["bank big 3956.6 L 0.2 bar", "bank small 0.1 L 250 bar"]
  cylinders = List.filled_by(41, at => "cylinder C{at} 0.1 L 0 bar rated 1 bar")
  station = station_of([(banks + cylinders).join("\n")])
  follow(station.boat, report(station, best_plan(station, work: 0)))
}
