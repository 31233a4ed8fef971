import ./helpers { station_of }

// The name and the stop of each bank that's charged, and the time that's shown.
fn charged(banks: [Str], allowed: Int) -> (List<Text>, Int) {
  station = station_of(banks)
  charge = charge_for(station, allowed)
  (charge.boosts.map(it => "{station.boat.banks[it.bank].name} {it.to}"), charge.minutes)
}

test "a bank at or above its rating is passed over, and keeps its air" {
  banks: List<Str> = [
    "bank over 50 L 310 bar rated 300 bar",
    "bank full 50 L 200 bar rated 200 bar",
    "bank low 50 L 199.9 bar rated 200 bar",
  ]

  expect charged(banks, 60) == (["low 200.0"], 1)
  station = station_of(banks)
  expect charge_for(station, 60).banks[..2] == station.banks[..2]
}

test "the charge ends at the first bank that it can't finish, even if that one wouldn't rise" {
  banks: List<Str> = [
    "bank huge 100000 L 100 bar rated 300 bar",
    "bank tiny 1 L 50 bar rated 60 bar",
  ]
  expect charged(banks, 30) == ([], 0)
  expect charged(banks, 60) == (["huge 100.1"], 37)
}

test "banks with the same reading go in the sheet's order, though one has a little more air" {
  morning = station_of(["bank A 50 L 100 bar rated 300 bar", "bank B 50 L 100 bar rated 300 bar"])
  noon = morning.with_banks([morning.banks[0], morning.banks[1] + 1_000_000])
  expect charge_for(noon, 1440).boosts
    == [Boost { bank: 0, from: 100, to: 300 }, Boost { bank: 1, from: 100, to: 300 }]
}

test "no time, or no banks, charges nothing" {
  expect charged(["bank A 50 L 100 bar rated 300 bar"], 0) == ([], 0)
  expect charged([], 1440) == ([], 0)
}

test "the time to refill is rounded up once, and a bank above its rating doesn't shorten it" {
  low: List<Str> = ["bank A 50 L 299.9 bar rated 300 bar", "bank B 50 L 299.9 bar rated 300 bar"]
  expect refill_minutes(station_of(low)) == 1
  expect refill_minutes(station_of(low + ["bank C 50 L 400 bar rated 300 bar"])) == 1
  expect refill_minutes(station_of(["bank C 50 L 300 bar rated 300 bar"])) == 0
}

test "the air that the banks lack can be more than an Int holds" {
  lines = List.filled_by(1000, at => "bank {at} 100000 L 0 bar rated 500 bar")
  station = station_of([lines.join("\n")])
  charge = charge_for(station, refill_minutes(station))
  expect charge.minutes == refill_minutes(station) and charge.minutes > 120_000_000
  expect charge.boosts.count(it => it.to == 500) == 1000
}
