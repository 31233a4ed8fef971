// Handbook compressibility factors, which are older than the equation and weren't computed from it.
const handbook_bar = [1.0, 20.0, 60.0, 100.0, 150.0, 200.0, 250.0, 300.0, 400.0, 500.0]

fn expect_handbook(kelvin: F64, factors: [F64]) {
  air = Air(kelvin - 273.15)
  for at, bar in handbook_bar {
    z = air.compressibility(air.density(bar, 0.0))
    expect (z / factors[at] - 1.0).abs() < 0.003
  }
}

test "air is as compressible as the handbook says, to 0.3%" {
  expect_handbook(250.0, [
    0.9992, 0.9822, 0.9549, 0.9411, 0.945, 0.9713, 1.0152, 1.0702, 1.199, 1.3392,
  ])
  expect_handbook(300.0, [
    0.9999, 0.995, 0.9901, 0.993, 1.0074, 1.0326, 1.0669, 1.1089, 1.2073, 1.3163,
  ])
  expect_handbook(350.0, [
    1.0, 1.0014, 1.0075, 1.0183, 1.0377, 1.0635, 1.0947, 1.1303, 1.2116, 1.3015,
  ])
}

test "air weighs 1.225 g/L in the standard atmosphere" {
  grams_per_mole = 28.9586
  expect (Air(15.0).density(1.01325, 0.0) * grams_per_mole - 1.225).abs() < 0.001
}

test "the density that's found has the pressure that was asked for" {
  air = Air(each(-20.0, 25.0, 80.0))
  bar = each(0.0, 1.0, 233.0, 1001.0)
  expect (air.pressure(air.density(bar, 0.0)) - bar).abs() < 1e-6
}
