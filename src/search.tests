import ./boat { Boat, Cylinder }
import ./by_hand { banks_lowest_first, by_hand, cylinders_by_need, fill_in_turn }
import ./helpers { random_station, real_station, station_of }
import ./summary { minutes_to_deliver }

// The number of short cylinders, and the compressor's minutes. It's kept apart from the search's
// own `outcome`, so that a slip there can't change the judge too.
fn score(station: Station, plan: Plan) -> (Int, Int) {
  short = summarize(station, plan).filter(row => row.status is :short)
  (short.size, compressor_minutes(short, station.boat.compressor))
}

// The best score of any sequence of connections that begins with `made`, found by trying them
// all.
fn best_possible(station: Station, made: [Connection]) -> (Int, Int) {
  plan = carry_out(station, made)
  var best = score(station, plan)
  if plan.steps.size < made.size { return best }
  for bank in 0..station.boat.banks.size {
    for cylinder in 0..station.boat.cylinders.size {
      // Connections that share no vessel can be made in either order, so only one is tried.
      if made.last() is some(last) and bank < last.bank and cylinder != last.cylinder { continue }
      best = min(best, best_possible(station, made + [Connection { bank, cylinder }]))
    }
  }

  best
}

fn score_in_turn(station: Station, cylinders: [Size], banks: [Size]) -> (Int, Int) {
  score(station, fill_in_turn(station, cylinders, banks))
}

fn plain_score(station: Station) -> (Int, Int) { score(station, by_hand(station)) }

// Every way to place `items` among `others`, which keep their order.
fn orders(items: [Size], others: [Size] = []) -> List<List<Size>> {
  first = items.first() else return [copy others]
  orders(items[1..], others).flat_map(rest => {
    List.filled_by(rest.size + 1, at => rest[..at] + [first] + rest[at..])
  })
}

// The best score for any of these orders of the cylinders, with any order of the banks.
fn best_in_turn(station: Station, cylinder_orders: [List<Size>]) -> (Int, Int) {
  var best = score_in_turn(station, [], [])
  for banks in orders(positions(station.boat.banks.size)) {
    for cylinders in cylinder_orders { best = min(best, score_in_turn(station, cylinders, banks)) }
  }

  best
}

test "on 60 small boats, it does as well as any sequence of connections could, to a minute" {
  set_time_limit(120s)
  (banks, cylinders) = each((1, 5), (2, 3), (3, 2))
  seed = each(0..20)
  station = random_station(seed, banks, cylinders)
  (short, minutes) = score(station, best_plan(station))
  (fewest_short, fewest_minutes) = best_possible(station, [])
  expect short == fewest_short

  // On two of them, the last minute needs a plan that doesn't take each cylinder and bank in turn.
  if banks == 3 and seed is 3 | 6 {
    expect minutes <= fewest_minutes + 1
    expect minutes <= best_in_turn(station, orders([0, 1])).1
  } else {
    expect minutes == fewest_minutes
  }
}

test "the high bank is saved for the cylinder that needs it" {
  station = station_of([
    "bank A 32 L 300 bar",
    "cylinder low 10 L 100 bar rated 200 bar",
    "cylinder high 12 L 100 bar rated 232 bar",
  ])

  expect score(station, carry_out(station, cascade(station).connections())).0 == 1
  plan = best_plan(station)
  expect score(station, plan) == (0, 0)
  expect plan.steps.map(step => step.connection.cylinder) == [1, 0]
}

test "no air is spent on a cylinder that can't be filled, if it would fill another" {
  station = station_of([
    "bank A 20 L 290 bar",
    "cylinder hopeless 12 L 150 bar rated 300 bar",
    "cylinder possible 12 L 30 bar rated 160 bar",
  ])

  expect summarize(station, best_plan(station)).map(row => row.status) == [:short, :full]
}

test "a large sheet fills all that it can, and the cylinders that it can't get what's left" {
  set_time_limit(120s)
  (liters, fillable, others) = each((450, 400, 200), (600, 500, 500))
  lines = List.filled_by(8, at => "bank {at} {liters} L 300 bar")
    + List.filled_by(fillable, at => "cylinder {at} 12 L 50 bar rated 200 bar")
    + List.filled_by(others, at => "cylinder small{at} 7 L 50 bar rated 300 bar")
  station = station_of([lines.join("\n")])
  plan = best_plan(station)
  expect score(station, plan).0 == others

  // What any bank could still give a short cylinder is less than the compressor gives in a minute.
  highest = plan.banks.map(bank => bank.density).max() else panic("there are banks")
  for it in plan.cylinders[fillable..] {
    expect minutes_to_deliver((highest - it.density) * it.volume.units, 250) <= 1
  }
}

test "a large sheet spends no needed air on cylinders that the banks are only just high enough for" {
  set_time_limit(120s)
  lines = List.filled_by(8, at => "bank {at} 600 L 300 bar")
    + List.filled_by(500, at => "cylinder {at} 12 L 50 bar rated 200 bar")
    + List.filled_by(500, at => "cylinder small{at} 7 L 50 bar rated 299.9 bar")
  expect full_count(station_of([lines.join("\n")]), work_per_phase) >= 500
}

test "with air to spare, a cylinder that can't be filled goes first, even with no time to search" {
  station = station_of([
    "bank A 200 L 300 bar",
    "cylinder possible 12 L 50 bar rated 200 bar",
    "cylinder hopeless 12 L 50 bar rated 300 bar",
  ])

  expect best_plan(station, work: 0).steps.map(step => step.connection.cylinder) == [1, 0]
}

// Puts each of these cylinders at its place on the sheet, if no bank starts above its stop, and
// counts the full ones after each. Little work makes a small sheet as hard as a large one.
fn expect_none_is_lost(station: Station, others: [(u8, Cylinder)], work: Int) {
  var boat = station.boat, full = full_count(station, work)
  for (place, cylinder) in others {
    stop = station.with_cylinders([cylinder]).stops[0]
    if boat.banks.any(bank => bank.pressure > stop) { continue }
    boat.cylinders.insert(place % (boat.cylinders.size + 1), cylinder)
    now_full = full_count(station.with_cylinders(boat.cylinders), work)
    expect now_full >= full
    full = now_full
  }
}

fn full_count(station: Station, work: Int) -> Int {
  summarize(station, best_plan(station, work)).count(row => row.status is :full)
}

test "cylinders that no bank starts high enough for never cost a real boat a full one" (
  seed: u16,
  work: u16,
) {
  guests = random_station(Int(seed) + 1, 0, 8).boat.cylinders
  others = guests.map(it => (u8.wrap(it.pressure.units), Cylinder { ..it, rated: 400 }))
  expect_none_is_lost(real_station(seed), others, work)
}

test "cylinders that no bank starts high enough for never cost any sheet a full one" (
  boat: Boat,
  others: List<(u8, Cylinder)>,
  work: u8,
) {
  expect_none_is_lost(Station(boat), others, Int(work) * 10)
}

test "it's never worse than the plain cascade, however little it may search" (
  seed: Int,
  work: u16,
) {
  station = random_station(seed, 3, 10)
  plain = carry_out(station, cascade(station).connections())
  expect score(station, best_plan(station, work)) <= score(station, plain)
}

test "on a real boat, the search is never worse than the plain cascade by hand" (
  seed: u16,
  work: u16,
) {
  station = real_station(seed)
  expect score(station, best_plan(station, work)) <= plain_score(station)
}

// A crew that gives no air to a cylinder unless that fills it.
fn full_if_choosy(station: Station) -> Int {
  (cylinders, banks) = (cylinders_by_need(station), banks_lowest_first(station))
  var chosen = List<Size>()
  for cylinder in cylinders {
    (short, _) = score_in_turn(station, chosen + [cylinder], banks)
    if short < score_in_turn(station, chosen, banks).0 { chosen.push(cylinder) }
  }

  cylinders.size - score_in_turn(station, chosen, banks).0
}

test "it fills as many as a crew that passes over each cylinder that it can't fill" (
  seed: u16,
  work: u16,
) {
  station = random_station(seed, 2 + seed % 5, 40)
  expect full_count(station, work) >= full_if_choosy(station)
}

// The gains were 29 cylinders and 28 minutes when this was written. The floors leave a little room
// for a change to the random numbers.
test "on 12 real boats, it fills two more cylinders a boat than the plain cascade" {
  set_time_limit(120s)
  var cylinders_gained = 0, minutes_saved = 0
  for seed in 0..12 {
    station = real_station(u16(seed))
    (plain, best) = (plain_score(station), score(station, best_plan(station)))
    expect best <= plain
    cylinders_gained += plain.0 - best.0
    minutes_saved += plain.1 - best.1
  }

  expect cylinders_gained >= 28 and minutes_saved >= 26
}

// These boats have too little air for all their cylinders. At 1 L/min, a minute is a liter.
test "on a real boat, the second phase leaves less for the compressor than the first alone" {
  set_time_limit(120s)
  (seed, least_saved) = each((4, 20), (9, 120), (11, 70), (21, 30))
  station = Station(Boat { ..real_station(u16(seed)).boat, compressor: 1 })
  (first, both) = (score(station, first_phase_plan(station)), score(station, best_plan(station)))
  expect both.0 <= first.0 and first.1 - both.1 >= least_saved
}

test "if every cylinder is filled, the second phase takes a quarter off the checklist" {
  set_time_limit(120s)
  station = real_station(each(8, 16, 20))
  plan = best_plan(station)
  expect score(station, plan) == (0, 0)
  expect plan.steps.size * 4 <= first_phase_plan(station).steps.size * 3
}

fn first_phase_plan(station: Station) -> Plan {
  search = Search { station, wanted_short: 0, work: work_per_phase }
  carry_out(station, search.trim(carry_out(station, search.fill_one_more().connections())))
}

// A boat with 4 banks, whose own 21 cylinders are alike. The first three are guests'.
fn fleet_station(seed: Int) -> Station {
  var boat = random_station(seed, 4, 24).boat
  for at, edit it in boat.cylinders {
    it.is_overdue = false
    if at >= 3 { (it.volume, it.pressure, it.rated) = (12, 50, 232) }
  }

  Station(boat)
}

// Such a boat has 12,144 orders of its cylinders and 24 of its banks, which are few enough to try.
test "with 24 cylinders and 4 banks, it does as well as any order of each" {
  set_time_limit(120s)
  station = fleet_station(each(0..6))
  expect score(station, best_plan(station))
    <= best_in_turn(station, orders([0, 1, 2], others: positions(24)[3..]))
}

test "four banks that fill 13 of twenty cylinders can give 17 the 200 bar that's promised" {
  banks = List.filled_by(4, at => "bank {at} 50 L 300 bar")
  cylinders = List.filled_by(20, at => "cylinder {at} 12 L 50 bar rated 232 bar")
  (setting, full) = each(("", 13), ("target 200 bar", 17))
  station = station_of([setting, (banks + cylinders).join("\n")])
  expect score(station, best_plan(station)).0 == 20 - full
}

test "a step that gains nothing is dropped" {
  station = station_of([
    "bank dregs 50 L 50.5 bar",
    "bank main 200 L 300 bar",
    "cylinder 1 12 L 50 bar rated 232 bar",
  ])

  plan = carry_out(station, cascade(station).connections())
  expect plan.steps.size == 2
  search = Search { station, wanted_short: 0, work: work_per_phase }
  expect search.trim(plan) == [Connection { bank: 1, cylinder: 0 }]
}

test "a step that only saves compressor time is kept" {
  station = station_of(["bank A 50 L 150 bar", "cylinder 1 12 L 50 bar rated 232 bar"])
  expect best_plan(station).steps.size == 1
}

fn expect_every_step_gains(station: Station) {
  plan = best_plan(station, work: 200_000)
  made = plan.steps.map(step => step.connection)
  for at in 0..made.size {
    expect score(station, carry_out(station, made[..at] + made[at + 1..])) > score(station, plan)
  }
}

test "on a real boat, leaving out any one step would cost a cylinder or a minute" (seed: u16) {
  expect_every_step_gains(real_station(seed))
}

test "a step is dropped even if it only became useless when an earlier one was" {
  expect_every_step_gains(real_station(each(14, 17, 19, 23)))
}

fn expect_no_step_is_missed(station: Station, plan: Plan) {
  made = plan.steps.map(step => step.connection)
  for bank in 0..station.boat.banks.size {
    for cylinder in 0..station.boat.cylinders.size {
      longer = carry_out(station, made + [Connection { bank, cylinder }])
      expect score(station, longer) == score(station, plan)
    }
  }
}

test "on a real boat, no further step would fill a cylinder or save a minute" (seed: u16) {
  station = real_station(seed)
  expect_no_step_is_missed(station, best_plan(station, work: 200_000))
}

test "air that a dropped step leaves in a bank is offered to the short cylinders" {
  station = real_station(680)
  expect_no_step_is_missed(station, best_plan(station, work: 50_000))
}
