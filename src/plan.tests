import ./gas { Bar, Isotherm }
import ./helpers { station_of }

fn two_banks() -> Station {
  station_of([
    "bank low 50 L 150 bar",
    "bank high 50 L 300 bar",
    "cylinder 0 12 L 50 bar rated 200 bar",
    "cylinder 1 12 L 50 bar rated 200 bar overdue",
    "cylinder 2 12 L 50 bar rated 300 bar",
  ])
}

// Makes each (bank, cylinder) connection, and returns those that became steps.
fn steps_taken(pairs: [(Size, Size)]) -> List<(Size, Size)> {
  plan = carry_out(two_banks(), pairs.map(((bank, cylinder)) => Connection { bank, cylinder }))
  plan.steps.map(step => (step.connection.bank, step.connection.cylinder))
}

test "a cascade equalizes with the low bank, and stops at the rating on the high one" {
  station = two_banks()
  plan =
    carry_out(station, [Connection { bank: 0, cylinder: 0 }, Connection { bank: 1, cylinder: 0 }])
  expect plan.steps.size == 2
  expect 129 < station.filling.reading(plan.steps[0].cylinder.after) < 131
  expect station.filling.reading(plan.steps[1].cylinder.after) == 200
}

test "an overdue cylinder isn't connected" {
  expect steps_taken([(0, 1), (1, 1), (1, 0)]) == [(1, 0)]
}

test "a connection that would run backward or move nothing is left out" {
  expect steps_taken([(1, 2), (0, 2), (1, 2)]) == [(1, 2)]
  expect steps_taken([(1, 0), (1, 0)]) == [(1, 0)]
}

test "a bank that reads the same as the cylinder isn't opened" {
  station = station_of([
    "bank A 50000 L 101.4 bar",
    "bank B 50000 L 101.4 bar",
    "cylinder 1 0.1 L 0 bar rated 200 bar",
  ])

  both = [Connection { bank: 0, cylinder: 0 }, Connection { bank: 1, cylinder: 0 }]
  expect carry_out(station, both).steps.size == 1
}

test "the smallest gap shows on a gauge" {
  isotherm = Isotherm(each(-20, 30, 80))
  for tenths in 0..5000 {
    expect isotherm.density(Bar.units(tenths + 1)) - isotherm.density(Bar.units(tenths))
      <= smallest_gap
  }
}

test "a later plan starts from exactly the air that's left, and not from its reading" {
  morning = two_banks()
  first = carry_out(morning, [Connection { bank: 0, cylinder: 0 }])
  noon = morning.with_banks(first.banks.map(it => it.density))
    .with_cylinders(morning.boat.cylinders[2..])
  second = carry_out(noon, [Connection { bank: 0, cylinder: 0 }])

  both =
    carry_out(morning, [Connection { bank: 0, cylinder: 0 }, Connection { bank: 0, cylinder: 2 }])
  expect second.banks == both.banks and second.cylinders == both.cylinders[2..]
}
