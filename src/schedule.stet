// Plans a day's events in order, each from the air that the ones before it left in the banks.
import ./boat { Cylinder, Day, Event, Round }
import ./charge { Charge, charge_for }
import ./gas { Density }
import ./plan { Plan }
import ./search { best_plan, work_per_stage }
import ./station { Station }

pub type Stage = round(name: Text, station: Station, plan: Plan) | charge(Charge)

// There's a stage for each event. `evening` has the banks as the last one leaves them.
pub data Schedule { stages: List<Stage>, evening: Station }

fn Stage.banks_left(self) -> List<Density> {
  match self {
    :round(_, _, plan) => plan.banks.map(bank => bank.density)
    :charge(charge) => charge.banks
  }
}

fn overdue_keys(events: [Event]) -> Set<Text> {
  var keys = Set<Text>()
  for event in events {
    :round(round) = event else continue
    for listing in round.listings {
      if listing.cylinder.is_overdue { keys.add(listing.key) }
    }
  }

  keys
}

fn cylinders_of(round: Round, overdue: Set<Text>) -> List<Cylinder> {
  round.listings.map(it => Cylinder { ..it.cylinder, is_overdue: overdue.has(it.key) })
}

pub fn plan_day(day: Day, work: Int = work_per_stage) -> Schedule {
  overdue = overdue_keys(day.events)
  var now = Station(day.boat), stages = List<Stage>()
  for event in day.events {
    stage: Stage = match event {
      :round(round) => {
        station = now.later(now.banks, cylinders_of(round, overdue))
        :round(round.name, station, best_plan(station, work))
      }
      :charge(minutes) => :charge(charge_for(now, minutes))
    }

    now = now.later(stage.banks_left(), [])
    stages.push(stage)
  }

  Schedule { stages, evening: now }
}
