import ./boat { Minutes }
import ./helpers { UsualTarget, random_day, read_day, settings, station_of, with_target }

// How many cylinders are full in the round after event `at`, if these charges take that one's
// place.
fn full_with(day: Day, at: Size, charges: [Event], work: Int) -> Int {
  events = day.events[..at] + charges + day.events[at + 1..]
  stage = plan_day(Day { ..day, events }, work).stages[at + charges.size]
  :round(_, plan) = stage.action else panic("a round follows")
  summarize(stage.station, plan).count(row => row.status is :full)
}

fn timed(minutes: Int) -> List<Event> {
  if minutes == 0 { [] } else { [:charge(Minutes(minutes))] }
}

// This judges each charge as needed by the days that a crew could have written in its place.
fn expect_just_enough(day: Day, work: Int) {
  for at, stage in plan_day(day, work).stages {
    if day.events[at] is not :charge_as_needed { continue }
    :charge(charge) = stage.action else panic("each event has its stage")
    wanted = full_with(day, at, timed(1440) + timed(1440), work)
    expect full_with(day, at, [:charge_as_needed], work) >= wanted
    expect full_with(day, at, timed(charge.minutes), work) >= wanted
    if charge.minutes > 0 {
      expect full_with(day, at, timed(charge.minutes - 1), work) < wanted
    }
  }
}

test "a charge as needed fills as many as full banks would, and a minute less doesn't" (seed: u16) {
  expect_just_enough(random_day(seed, 1 + seed % 3, 2 + seed % 7), work: 2_000)
}

test "the same holds on a boat of a real size" {
  expect_just_enough(random_day(each(0..3), 4, 19), work: 20_000)
}

test "the same holds with a target" (seed: u16, target: UsualTarget) {
  expect_just_enough(with_target(random_day(seed, 1 + seed % 3, 2 + seed % 7), target), work: 2_000)
}

test "whatever the guess, the time is the one that trying each in turn would find" {
  station = station_of([
    "bank A 50 L {each(90, 285, 295)} bar rated 300 bar",
    "cylinder 1 12 L 50 bar rated 232 bar",
  ])

  var fewest = 0
  while full_after(station, fewest, work: 0) == 0 { fewest += 1 }
  most = refill_minutes(station)
  for guess in 0..=most { expect threshold(station, 1, most, guess, work: 0) == fewest }
}

test "a charge as needed may take longer than a sheet could ask for" {
  day = read_day(
    settings + """
      bank A 100000 L 0 bar rated 300 bar
      charge as needed
      round a
      cylinder 1 12 L 50 bar rated 232 bar
      """
  )

  :charge(charge) = plan_day(day).stages[0].action else panic("each event has its stage")
  expect charge.minutes > 1440 and charge.boosts.map(it => it.to) == [232.1]
}

test "no air is charged for a cylinder that's marked overdue later" {
  day = read_day(
    settings + """
      bank A 50 L 100 bar rated 300 bar
      charge as needed
      round a
      cylinder 1 12 L 50 bar rated 232 bar
      round b
      cylinder 1 12 L 50 bar rated 232 bar overdue
      """
  )

  :charge(charge) = plan_day(day).stages[0].action else panic("each event has its stage")
  expect charge.boosts == []
}
