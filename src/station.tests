import ./air { Air }
import ./gas { Temperature }

test "a fill stops at the rated pressure, unless the sea is warmer" {
  expect stop_pressure(Isotherm(35), Isotherm(26), 232) == 232
  expect stop_pressure(Isotherm(26), Isotherm(26), 232) == 232
  expect 222 < stop_pressure(Isotherm(18), Isotherm(26), 232) < 224
}

// This goes to the equation itself, so it doesn't depend on the tables that the claims speak of.
test "a full cylinder is within its rating at both temperatures, and only just" (
  filling: Temperature,
  sea: Temperature,
  rated: Rating,
) {
  stop = stop_pressure(Isotherm(filling), Isotherm(sea), rated)
  most = Air(F64(max(filling, sea))).density(F64(rated) + 1.0, 0.0)
  expect Air(F64(filling)).density(F64(stop) + 1.0, 0.0) <= most + 2e-6
  expect Air(F64(filling)).density(F64(stop) + 1.1, 0.0) > most
}
