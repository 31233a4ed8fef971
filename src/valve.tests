import ./gas { Isotherm, Pressure }

const deck = Isotherm(27)

// Connects a bank to a 12 L cylinder rated for 232 bar, and returns both readings afterward.
fn readings_after(
  bank_volume: Volume,
  bank_bar: Pressure,
  cylinder_bar: Pressure,
) -> (Pressure, Pressure) {
  var bank = Vessel { volume: bank_volume, density: deck.density(bank_bar) }
  var cylinder = Vessel { volume: 12, density: deck.density(cylinder_bar) }
  equalize(edit bank, edit cylinder, deck.density(232))
  (deck.reading(bank.density), deck.reading(cylinder.density))
}

test "equal volumes at 300 and 0 bar meet well below the 150 bar of an ideal gas" {
  // By the handbook, (301 / 1.11 + 1) / 2 * 1.002 is 136.4 bar, or 135.4 on the gauge.
  (bank, cylinder) = readings_after(12, 300, 0)
  expect bank == cylinder and 135.1 <= cylinder <= 135.7
}

test "the valve is closed when the cylinder reaches its limit" {
  (bank, cylinder) = readings_after(200, 300, 50)
  expect cylinder == 232 and 285 < bank < 287
}

test "nothing flows back into a lower bank, or out of a cylinder that's past its limit" {
  expect readings_after(50, 100, 150) == (100, 150)
  expect readings_after(50, 150, 150) == (150, 150)
  expect readings_after(50, 300, 240) == (300, 240)
}

test "a tiny bank ends level with a huge cylinder, despite rounding" {
  var bank = Vessel { volume: 0.1, density: deck.density(300) }
  var cylinder = Vessel { volume: 100_000, density: deck.density(0) }
  equalize(edit bank, edit cylinder, deck.density(232))
  expect bank.density == cylinder.density
}
