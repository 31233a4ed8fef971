import ./helpers { random_station, real_station, station_of }

// The number of short cylinders, and the compressor's minutes. It's kept apart from the search's
// own `outcome`, so that a slip there can't change the judge too.
fn score(station: Station, plan: Plan) -> (Int, Int) {
  short = summarize(station, plan).filter(row => row.status is :short)
  (short.size, compressor_minutes(short, station.boat.compressor))
}

// The best score of any sequence of connections that begins with `made`, found by trying them
// all.
fn best_possible(station: Station, made: [Connection]) -> (Int, Int) {
  plan = carry_out(station, made)
  var best = score(station, plan)
  if plan.steps.size < made.size { return best }
  for bank in 0..station.boat.banks.size {
    for cylinder in 0..station.boat.cylinders.size {
      // Connections that share no vessel can be made in either order, so only one is tried.
      if made.last() is some(last) and bank < last.bank and cylinder != last.cylinder { continue }
      best = min(best, best_possible(station, made + [Connection { bank, cylinder }]))
    }
  }

  best
}

test "on 60 small boats, it fills as many as any sequence of connections could" {
  set_time_limit(120s)
  (banks, cylinders) = each((1, 5), (2, 3), (3, 2))
  station = random_station(each(0..20), banks, cylinders)
  expect score(station, best_plan(station)).0 == best_possible(station, []).0
}

test "the high bank is saved for the cylinder that needs it" {
  station = station_of([
    "bank A 32 L 300 bar",
    "cylinder low 10 L 100 bar rated 200 bar",
    "cylinder high 12 L 100 bar rated 232 bar",
  ])

  expect score(station, carry_out(station, cascade(station).connections())).0 == 1
  plan = best_plan(station)
  expect score(station, plan) == (0, 0)
  expect plan.steps.map(step => step.connection.cylinder) == [1, 0]
}

test "no air is spent on a cylinder that can't be filled, if it would fill another" {
  station = station_of([
    "bank A 20 L 290 bar",
    "cylinder hopeless 12 L 150 bar rated 300 bar",
    "cylinder possible 12 L 30 bar rated 160 bar",
  ])

  expect summarize(station, best_plan(station)).map(row => row.status) == [:short, :full]
}

test "it's never worse than the plain cascade, however little it may search" (
  seed: Int,
  work: u16,
) {
  station = random_station(seed, 3, 10)
  plain = carry_out(station, cascade(station).connections())
  expect score(station, best_plan(station, work)) <= score(station, plain)
}

test "a step that gains nothing is dropped" {
  station = station_of([
    "bank dregs 50 L 50.5 bar",
    "bank main 200 L 300 bar",
    "cylinder 1 12 L 50 bar rated 232 bar",
  ])

  plan = carry_out(station, cascade(station).connections())
  expect plan.steps.size == 2
  expect trim(station, plan, work_per_stage) == [Connection { bank: 1, cylinder: 0 }]
}

test "a step that only saves compressor time is kept" {
  station = station_of(["bank A 50 L 150 bar", "cylinder 1 12 L 50 bar rated 232 bar"])
  expect best_plan(station).steps.size == 1
}

fn expect_every_step_gains(station: Station) {
  plan = best_plan(station, work: 200_000)
  made = plan.steps.map(step => step.connection)
  for at in 0..made.size {
    expect score(station, carry_out(station, made[..at] + made[at + 1..])) > score(station, plan)
  }
}

test "on a real boat, leaving out any one step would cost a cylinder or a minute" (seed: u16) {
  expect_every_step_gains(real_station(seed))
}

test "a step is dropped even if it only became useless when an earlier one was" {
  expect_every_step_gains(real_station(each(14, 17, 19, 23)))
}
