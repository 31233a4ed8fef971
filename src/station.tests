import ./air { Air }
import ./gas { Temperature }

test "a fill stops at the rated pressure, unless the sea is warmer" {
  expect stop_pressure(Isotherm(35), Isotherm(26), 232, none) == 232
  expect stop_pressure(Isotherm(26), Isotherm(26), 232, none) == 232
  expect 222 < stop_pressure(Isotherm(18), Isotherm(26), 232, none) < 224
}

// This goes to the equation itself, so it doesn't depend on the tables that the claims speak of.
test "a full cylinder is within its rating at both temperatures, and only just" (
  filling: Temperature,
  sea: Temperature,
  rated: Rating,
) {
  stop = stop_pressure(Isotherm(filling), Isotherm(sea), rated, none)
  most = Air(F64(max(filling, sea))).density(F64(rated) + 1.0, 0.0)
  expect Air(F64(filling)).density(F64(stop) + 1.0, 0.0) <= most + 2e-6
  expect Air(F64(filling)).density(F64(stop) + 1.1, 0.0) > most
}

test "with a target, a fill stops at the lowest reading that gives it in the sea" {
  expect stop_pressure(Isotherm(35), Isotherm(26), 232, 200) == 208.6
  expect stop_pressure(Isotherm(20), Isotherm(28), 232, 200) == 192.5
  expect stop_pressure(Isotherm(25), Isotherm(25), 232, 180.5) == 180.5
}

test "a rating outranks the target, on deck and in the sea" {
  expect stop_pressure(Isotherm(35), Isotherm(26), 207, 200) == 207
  expect stop_pressure(Isotherm(20), Isotherm(28), 200, 200) == 192.4
}

test "the highest and lowest targets have a stop, however far apart the temperatures are" {
  expect stop_pressure(Isotherm(80), Isotherm(-20), 500, 500) == 500
  expect stop_pressure(Isotherm(-20), Isotherm(80), 500, 1) == 0.5
}
