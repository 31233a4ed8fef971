// Plans a day's events in order, each from the air that the ones before it left in the banks.
import ./boat { Cylinder, Day, Event, Round }
import ./charge { Charge, charge_for, refill_minutes }
import ./gas { Density }
import ./plan { Plan }
import ./search { best_plan, work_per_stage }
import ./station { Station }
import ./summary { summarize }

pub type Stage = round(name: Text, station: Station, plan: Plan) | charge(Charge)

// There's a stage for each event. `evening` has the banks as the last one leaves them.
pub data Schedule { stages: List<Stage>, evening: Station }

fn Stage.banks_left(self) -> List<Density> {
  match self {
    :round(_, _, plan) => plan.banks.map(bank => bank.density)
    :charge(charge) => charge.banks
  }
}

fn overdue_keys(events: [Event]) -> Set<Text> {
  var keys = Set<Text>()
  for event in events {
    :round(round) = event else continue
    for listing in round.listings {
      if listing.cylinder.is_overdue { keys.add(listing.key) }
    }
  }

  keys
}

fn cylinders_of(round: Round, overdue: Set<Text>) -> List<Cylinder> {
  round.listings.map(it => Cylinder { ..it.cylinder, is_overdue: overdue.has(it.key) })
}

// How many of the station's cylinders its plan leaves full, if the banks are first charged this
// long.
fn full_after(station: Station, minutes: Int, work: Int) -> Int {
  charged = station.later(charge_for(station, minutes).banks, station.boat.cylinders)
  summarize(charged, best_plan(charged, work)).count(row => row.status is :full)
}

// A time that fills as many cylinders as banks at their ratings would, when a minute less doesn't.
// Each try is a whole search, the same as the round's own, so the range is halved every time.
fn minutes_needed(station: Station, work: Int) -> Int {
  var too_few = 0, enough = refill_minutes(station)
  if enough == 0 { return 0 }
  wanted = full_after(station, enough, work)
  if full_after(station, 0, work) >= wanted { return 0 }

  while too_few + 1 < enough {
    middle = (too_few + enough) / 2
    if full_after(station, middle, work) >= wanted { enough = middle } else { too_few = middle }
  }

  enough
}

pub fn plan_day(day: Day, work: Int = work_per_stage) -> Schedule {
  overdue = overdue_keys(day.events)
  var now = Station(day.boat), stages = List<Stage>()
  for at, event in day.events {
    stage: Stage = match event {
      :round(round) => {
        station = now.later(now.banks, cylinders_of(round, overdue))
        :round(round.name, station, best_plan(station, work))
      }
      :charge(minutes) => :charge(charge_for(now, minutes))
      :charge_as_needed => {
        some(:round(round)) =
          day.events.get(at + 1) else panic("a round follows a charge as needed")
        uncharged = now.later(now.banks, cylinders_of(round, overdue))
        :charge(charge_for(now, minutes_needed(uncharged, work)))
      }
    }

    now = now.later(stage.banks_left(), [])
    stages.push(stage)
  }

  Schedule { stages, evening: now }
}
