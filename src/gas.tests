const warm = Isotherm(35)

test "a pressure reads back as it was entered" (pressure: Pressure) {
  expect warm.reading(warm.density(pressure)) == pressure
}

test "a reading is rounded down" {
  expect warm.reading(warm.density(232) - 1) == 231.9
  expect warm.reading(warm.density(232) + 1) == 232
  expect warm.reading(0) == -1
}

test "a reading can be rounded up instead" {
  expect warm.reading_rounded_up(warm.density(232) - 1) == 232
  expect warm.reading_rounded_up(warm.density(232)) == 232
  expect warm.reading_rounded_up(warm.density(232) + 1) == 232.1
}

test "300 bar holds about 1.4 times the air of 200 bar, and not 1.5 times" {
  ratio = F64(warm.density(300)) / F64(warm.density(200))
  expect 1.39 < ratio < 1.41
}

test "a cylinder loses more pressure as it cools than an ideal gas would" {
  // An ideal gas would fall only to 224.4 bar.
  expect 221 < Isotherm(25).reading(warm.density(232)) < 222
}

test "the table can be built at any temperature" (temperature: Temperature) {
  expect Isotherm(temperature).density(0) > 0
}

test "the coldest 500 bar can be read at the highest temperature" {
  expect Isotherm(80).reading(Isotherm(-20).density(500)) < 1000
}
