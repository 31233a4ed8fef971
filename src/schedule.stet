// Plans a day's events in order, each from the air that the ones before it left in the banks.
import ./boat { Cylinder, Day, Event, Round }
import ./charge { Charge, charge_for, refill_minutes }
import ./gas { Density }
import ./plan { Plan }
import ./search { best_plan, work_per_stage }
import ./station { Station }
import ./summary { summarize }

pub type Stage = round(name: Text, station: Station, plan: Plan) | charge(Charge)

// There's a stage for each event. `evening` has the banks as the last one leaves them.
pub data Schedule { stages: List<Stage>, evening: Station }

fn Stage.banks_left(self) -> List<Density> {
  match self {
    :round(_, _, plan) => plan.banks.map(bank => bank.density)
    :charge(charge) => charge.banks
  }
}

fn overdue_keys(events: [Event]) -> Set<Text> {
  var keys = Set<Text>()
  for event in events {
    :round(round) = event else continue
    for listing in round.listings {
      if listing.cylinder.is_overdue { keys.add(listing.key) }
    }
  }

  keys
}

fn cylinders_of(round: Round, overdue: Set<Text>) -> List<Cylinder> {
  round.listings.map(it => Cylinder { ..it.cylinder, is_overdue: overdue.has(it.key) })
}

// How many of the station's cylinders its plan leaves full, if the banks are first charged this
// long.
fn full_after(station: Station, minutes: Int, work: Int) -> Int {
  charged = station.later(charge_for(station, minutes).banks, station.boat.cylinders)
  summarize(charged, best_plan(charged, work)).count(row => row.status is :full)
}

// A time up to `most` that fills the `wanted` cylinders, when a minute less doesn't. It strides
// away from the guess until it has a time on each side, and then halves the range between them.
fn threshold(station: Station, wanted: Int, most: Int, guess: Int, work: Int) -> Int {
  var too_few = -1, enough = most, next = guess, stride = 1
  while too_few + 1 < enough {
    if not (too_few < next < enough) { next = (too_few + enough) / 2 }
    if full_after(station, next, work) >= wanted {
      enough = next
      next -= stride
    } else {
      too_few = next
      next += stride
    }

    stride = min(stride * 2, enough - too_few)
  }

  enough
}

// Only the round's own search can say what a time fills, and that's slow. So a much shorter search
// finds a first guess, which leaves few times to try.
fn minutes_needed(station: Station, work: Int) -> Int {
  refill = refill_minutes(station)
  if refill == 0 { return 0 }
  wanted = full_after(station, refill, work)
  guess = threshold(station, wanted, refill, guess: 0, work: work / 100)
  threshold(station, wanted, refill, min(guess, refill - 1), work)
}

pub fn plan_day(day: Day, work: Int = work_per_stage) -> Schedule {
  overdue = overdue_keys(day.events)
  var now = Station(day.boat), stages = List<Stage>()
  for at, event in day.events {
    stage: Stage = match event {
      :round(round) => {
        station = now.later(now.banks, cylinders_of(round, overdue))
        :round(round.name, station, best_plan(station, work))
      }
      :charge(minutes) => :charge(charge_for(now, minutes))
      :charge_as_needed => {
        some(:round(round)) =
          day.events.get(at + 1) else panic("a round follows a charge as needed")
        uncharged = now.later(now.banks, cylinders_of(round, overdue))
        :charge(charge_for(now, minutes_needed(uncharged, work)))
      }
    }

    now = now.later(stage.banks_left(), [])
    stages.push(stage)
  }

  Schedule { stages, evening: now }
}
