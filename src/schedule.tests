import ./boat { Minutes }
import ./by_hand { by_hand }
import ./helpers { UsualTarget, random_day, read_day, settings, station_of, with_target }

// How many cylinders are full in the round after event `at`, if these charges take that one's
// place.
fn full_with(day: Day, at: Size, charges: [Event], style: Style, work: Int) -> Int {
  events = day.events[..at] + charges + day.events[at + 1..]
  stage = plan_in_style(Day { ..day, events }, style, work).stages[at + charges.size]
  :round(_, plan) = stage.action else panic("a round follows")
  summarize(stage.station, plan).count(row => row.status is :full)
}

fn timed(minutes: Int) -> List<Event> {
  if minutes == 0 { [] } else { [:charge(Minutes(minutes))] }
}

// This judges each charge as needed by the days that a crew could have written in its place. They
// keep to one style, so that the rounds before it leave the same air.
fn expect_just_enough(day: Day, work: Int) {
  style = each(Style.all)
  for at, stage in plan_in_style(day, style, work).stages {
    if day.events[at] is not :charge_as_needed { continue }
    :charge(charge) = stage.action else panic("each event has its stage")
    wanted = full_with(day, at, timed(1440) + timed(1440), style, work)
    expect full_with(day, at, [:charge_as_needed], style, work) >= wanted
    expect full_with(day, at, timed(charge.minutes), style, work) >= wanted
    if charge.minutes > 0 {
      expect full_with(day, at, timed(charge.minutes - 1), style, work) < wanted
    }
  }
}

test "a charge as needed fills as many as full banks would, and a minute less doesn't" (seed: u16) {
  expect_just_enough(random_day(seed, 1 + seed % 3, 2 + seed % 7), work: 2_000)
}

test "a charge as needed is just enough on a boat of a real size" {
  expect_just_enough(random_day(each(0..3), 4, 19), work: 20_000)
}

test "a charge as needed is just enough with a target" (seed: u16, target: UsualTarget) {
  expect_just_enough(with_target(random_day(seed, 1 + seed % 3, 2 + seed % 7), target), work: 2_000)
}

test "whatever the guess, the time is the one that trying each in turn would find" {
  station = station_of([
    "bank A 50 L {each(90, 285, 295)} bar rated 300 bar",
    "cylinder 1 12 L 50 bar rated 232 bar",
  ])

  var fewest = 0
  while full_after(station, fewest, work: 0) == 0 { fewest += 1 }
  most = refill_minutes(station)
  for guess in 0..=most { expect threshold(station, 1, most, guess, work: 0) == fewest }
}

test "a charge as needed may take longer than a sheet could ask for" {
  day = read_day(
    settings + """
      bank A 100000 L 0 bar rated 300 bar
      charge as needed
      round a
      cylinder 1 12 L 50 bar rated 232 bar
      """
  )

  :charge(charge) = plan_day(day).stages[0].action else panic("each event has its stage")
  expect charge.minutes > 1440 and charge.boosts.map(it => it.to) == [232.1]
}

test "no air is charged for a cylinder that's marked overdue later" {
  day = read_day(
    settings + """
      bank A 50 L 100 bar rated 300 bar
      charge as needed
      round a
      cylinder 1 12 L 50 bar rated 232 bar
      round b
      cylinder 1 12 L 50 bar rated 232 bar overdue
      """
  )

  :charge(charge) = plan_day(day).stages[0].action else panic("each event has its stage")
  expect charge.boosts == []
}

// A slow model of a day. It returns how many are filled, and what's done at each event.
fn model_day(day: Day, is_sparing: Bool, work: Int) -> (Int, List<Action>) {
  overdue = overdue_keys(day.events)
  var now = Station(day.boat), full = 0, actions = List<Action>()
  for at, event in day.events {
    later = day.events[at + 1..].filter_map(it => {
      if it is :round(round) { now.with_cylinders(cylinders_of(round, overdue)) } else { none }
    })

    if event is :round(round) {
      station = now.with_cylinders(cylinders_of(round, overdue))
      is_easy = summarize(station, by_hand(station)).all(row => row.status is :full)
      is_by_hand = is_sparing and is_easy and not later.is_empty()
      plan = if is_by_hand { by_hand(station) } else { best_plan(station, work) }
      full += summarize(station, plan).count(row => row.status is :full)
      now = now.with_banks(plan.banks.map(bank => bank.density))
      actions.push(:round(round.name, plan))
    } else {
      minutes = if event is :charge(asked) { asked } else { minutes_needed(later[0], work) }
      charge = charge_for(now, minutes)
      now = now.with_banks(charge.banks)
      actions.push(:charge(charge))
    }
  }

  (full, actions)
}

// Returns whether the sparing plan was the better one.
fn expect_better_plan(day: Day, work: Int) -> ignorable Bool {
  (usual, sparing) = (model_day(day, false, work), model_day(day, true, work))
  wanted = if sparing.0 > usual.0 { sparing.1 } else { usual.1 }
  expect plan_day(day, work).stages.map(stage => stage.action) == wanted
  sparing.0 > usual.0
}

// The same day with this many times the room in its banks, so that its first rounds may be easy.
fn with_larger_banks(take day: Day, times: Int) -> Day {
  for edit bank in day.boat.banks { bank.volume = bank.volume * times }
  day
}

test "a day gets its sparing plan if that fills more, and otherwise its usual one" (
  seed: u16,
  target: UsualTarget?,
) {
  var day = with_larger_banks(random_day(seed, 2 + seed % 3, 2 + seed % 7), 1 + seed % 4)
  day.boat.target = target
  expect_better_plan(day, work: 2_000)
}

test "100 days with no charge each get the better plan, and for some that's the sparing one" {
  set_time_limit(120s)
  var spared = 0
  for seed in 0..100 {
    var day = with_larger_banks(random_day(seed, 3, 4), 3)
    day.events.retain(event => event is :round(_))
    if expect_better_plan(day, work: 2_000) { spared += 1 }
  }

  expect spared >= 10
}
