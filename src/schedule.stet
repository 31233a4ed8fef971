// Plans a day's events in order, each from the air that the ones before it left in the banks.
import ./boat { Boat, Cylinder, Day, Event, Round }
import ./charge { Charge, charge_for, is_safe_charge, refill_minutes }
import ./gas { Density }
import ./plan { Plan, ends_as_stepped, is_safe }
import ./search { best_plan, sparing_plan, work_per_phase }
import ./station { Station }
import ./summary { compressor_minutes, count_full, count_short, summarize }

pub type Action = round(name: Text, plan: Plan) | charge(Charge)

// The station has the banks as the stage finds them, and a round's cylinders.
pub data Stage { station: Station, action: Action }

// There's a stage for each event. The stations have the banks before the first and after the last.
pub data Schedule { morning: Station, stages: List<Stage>, evening: Station }

// A round that has air enough saves steps in the usual plan. In the sparing plan, it saves the high
// banks for a later round.
type Style = usual | sparing

spec fn is_marked_overdue(events: [Event], key: Text) -> Bool {
  any event in events {
    event is :round(round) and any it in round.listings { it.key == key and it.cylinder.is_overdue }
  }
}

// Each cylinder is as its line in the round has it, but is overdue if any line of the day says so.
spec fn is_as_listed(day: Day, round: Round, cylinders: [Cylinder]) -> Bool {
  cylinders.size == round.listings.size and every at, it in round.listings {
    cylinders[at] == Cylinder { ..it.cylinder, is_overdue: is_marked_overdue(day.events, it.key) }
  }
}

// The stage keeps the rules of a single sheet, or those of a charge.
pub spec fn is_safe_stage(stage: Stage) -> Bool {
  match stage.action {
    :round(_, plan) => is_safe(stage.station, plan.steps) and ends_as_stepped(stage.station, plan)
    :charge(charge) => is_safe_charge(stage.station, charge)
  }
}

spec fn does_as_asked(day: Day, event: Event, stage: Stage) -> Bool {
  match event {
    :round(round) => stage.action is :round(name, _)
      and name == round.name
      and is_as_listed(day, round, stage.station.boat.cylinders)
    :charge(allowed) => stage.action is :charge(charge) and charge.minutes <= allowed
    :charge_as_needed => stage.action is :charge(_)
  }
}

spec fn air_left_by(stage: Stage) -> [Density] {
  match stage.action {
    :round(_, plan) => plan.banks.map(bank => bank.density)
    :charge(charge) => charge.banks
  }
}

// The station is the day's boat, with exactly the air that the last stage left, if there was one.
spec fn follows_on(morning: Station, last: Stage?, station: Station) -> Bool {
  station.boat == Boat { ..morning.boat, cylinders: station.boat.cylinders }
    and if last is some(stage) {
      station.banks == air_left_by(stage)
    } else {
      station.banks == morning.banks
    }
}

spec fn is_safe_so_far(day: Day, morning: Station, stages: [Stage]) -> Bool {
  stages.size <= day.events.size and every at, stage in stages {
    is_safe_stage(stage)
      and does_as_asked(day, day.events[at], stage)
      and follows_on(morning, stages.get(at - 1), stage.station)
  }
}

pub spec fn is_safe_day(day: Day, schedule: Schedule) -> Bool {
  morning = schedule.morning

  morning.boat == day.boat
    and every at, bank in morning.boat.banks {
      morning.banks[at] == morning.filling.density(bank.pressure)
    }
    and schedule.stages.size == day.events.size
    and is_safe_so_far(day, morning, schedule.stages)
    and follows_on(morning, schedule.stages.last(), schedule.evening)
}

// If any line of the day marks a cylinder overdue, no step of any round connects it.
pub proof fn no_marked_cylinder_is_filled(day: Day, schedule: Schedule, event: Size, at: Size) {
  require is_safe_day(day, schedule), event < day.events.size

  spec stage = schedule.stages[event]
  claim if day.events[event] is :round(round)
      and round.listings.get(at) is some(it)
      and is_marked_overdue(day.events, it.key) {
    stage.action is :round(_, plan) and every step in plan.steps { step.connection.cylinder != at }
  }
}

fn Stage.banks_left(self) -> List<Density> {
  claim result == air_left_by(self)

  match @action {
    :round(_, plan) => plan.banks.map(bank => bank.density)
    :charge(charge) => charge.banks
  }
}

fn overdue_keys(events: [Event]) -> Set<Text> {
  claim every key: Text { result.has(key) == is_marked_overdue(events, key) }

  var keys = Set<Text>()
  for event in events {
    :round(round) = event else continue
    for listing in round.listings {
      if listing.cylinder.is_overdue { keys.add(listing.key) }
    }
  }

  keys
}

fn cylinders_of(round: Round, overdue: Set<Text>) -> List<Cylinder> {
  round.listings.map(it => Cylinder { ..it.cylinder, is_overdue: overdue.has(it.key) })
}

// How many of the station's cylinders its plan leaves full, if the banks are first charged this
// long.
fn full_after(station: Station, minutes: Int, work: Int) -> Int {
  charged = station.with_banks(charge_for(station, minutes).banks)
  count_full(summarize(charged, best_plan(charged, work)))
}

// A time up to `most` that fills the `wanted` cylinders, when a minute less doesn't. It strides
// away from the guess until it has a time on each side, and then halves the range between them.
fn threshold(station: Station, wanted: Int, most: Int, guess: Int, work: Int) -> Int {
  require most >= 0
  claim 0 <= result <= most
  claim result == most or full_after(station, result, work) >= wanted
  claim result == 0 or full_after(station, result - 1, work) < wanted

  var too_few = -1, enough = most, next = guess, stride = 1
  while too_few + 1 < enough {
    // More air can make the search fill fewer, so only the two ends are known.
    invariant enough == most or full_after(station, enough, work) >= wanted

    // The low end is a time that's been tried and falls short, once there is one.
    invariant too_few == -1 or full_after(station, too_few, work) < wanted

    if not (too_few < next < enough) { next = (too_few + enough) / 2 }
    if full_after(station, next, work) >= wanted {
      enough = next
      next -= stride
    } else {
      too_few = next
      next += stride
    }

    stride = min(stride * 2, enough - too_few)
  }

  enough
}

// Only the round's own search can say what a time fills, and that's slow. So a much shorter search
// finds a first guess, which leaves few times to try.
fn minutes_needed(station: Station, work: Int) -> Int {
  spec fullest = full_after(station, refill_minutes(station), work)
  claim full_after(station, result, work) >= fullest
  claim result == 0 or full_after(station, result - 1, work) < fullest

  refill = refill_minutes(station)
  if refill == 0 { return 0 }
  wanted = full_after(station, refill, work)
  guess = threshold(station, wanted, refill, guess: 0, work: work / 100)
  threshold(station, wanted, refill, min(guess, refill - 1), work)
}

// `now` has the banks as the events before this one left them.
fn plan_stage(
  day: Day,
  at: Size,
  now: Station,
  overdue: Set<Text>,
  style: Style,
  work: Int,
) -> Stage {
  require at < day.events.size
  proved require every key: Text { overdue.has(key) == is_marked_overdue(day.events, key) }

  claim is_safe_stage(result) and does_as_asked(day, day.events[at], result)
  claim result.station.banks == now.banks
  claim result.station.boat == Boat { ..now.boat, cylinders: result.station.boat.cylinders }

  match day.events[at] {
    :round(round) => {
      station = now.with_cylinders(cylinders_of(round, overdue))
      is_sparing = style is :sparing and day.events[at + 1..].any(event => event is :round(_))
      plan = if is_sparing { sparing_plan(station, work) } else { best_plan(station, work) }
      Stage { station, action: :round(round.name, plan) }
    }
    :charge(minutes) => Stage { station: now, action: :charge(charge_for(now, minutes)) }
    :charge_as_needed => {
      some(:round(round)) = day.events.get(at + 1) else panic("a round follows a charge as needed")
      minutes = minutes_needed(now.with_cylinders(cylinders_of(round, overdue)), work)
      Stage { station: now, action: :charge(charge_for(now, minutes)) }
    }
  }
}

fn plan_in_style(day: Day, style: Style, work: Int) -> Schedule {
  claim is_safe_day(day, result)

  overdue = overdue_keys(day.events)
  morning = Station(day.boat)
  var now = morning, stages = List<Stage>()
  for at in 0..day.events.size {
    invariant stages.size == at and is_safe_so_far(day, morning, stages)
    invariant follows_on(morning, stages.last(), now)

    stage = plan_stage(day, at, now, overdue, style, work)
    now = now.with_banks(stage.banks_left())
    stages.push(stage)
  }

  Schedule { morning, stages, evening: now }
}

// The sums of the stages' own figures, so a cylinder counts once for each round.
pub data Totals { full: Size, short: Size, charging_minutes: Int, topping_up_minutes: Int }

pub fn Schedule.totals(self) -> Totals {
  proved require every stage in @stages { is_safe_stage(stage) }

  var totals = Totals { full: 0, short: 0, charging_minutes: 0, topping_up_minutes: 0 }
  for stage in @stages {
    match stage.action {
      :round(_, plan) => {
        rows = summarize(stage.station, plan)
        totals.full += count_full(rows)
        totals.short += count_short(rows)
        totals.topping_up_minutes += compressor_minutes(rows, stage.station.boat.compressor)
      }
      :charge(charge) => totals.charging_minutes += charge.minutes
    }
  }

  totals
}

// Every schedule of a day has the same cylinders, so the one with fewer short fills more.
pub fn plan_day(day: Day, work: Int = work_per_phase) -> Schedule {
  claim is_safe_day(day, result)
  claim if plan_in_style(day, :sparing, work).totals() returns totals {
    result.totals().short <= totals.short
  }

  claim result.totals().short <= plan_in_style(day, :usual, work).totals().short

  usual = plan_in_style(day, :usual, work)
  short = usual.totals().short
  if short == 0 { return usual }
  sparing = plan_in_style(day, :sparing, work)
  if sparing.totals().short < short { sparing } else { usual }
}
