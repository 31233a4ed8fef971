import ./boat { Bank, Boat, Cylinder, Event, Gauge, Listing, Minutes, Rating, Round }
import ./crew { follow_day }
import ./helpers { UsualTarget, random_day, with_target }
import ./schedule { plan_day }
import ./valve { Volume }

fn plan_and_follow(day: Day) { follow_day(day, day_report(day, plan_day(day, work: 2_000))) }

test "following a day's page keeps the rules and gives the figures that it shows" (seed: u16) {
  plan_and_follow(random_day(seed, seed % 5, seed % 9))
}

test "following a day's page keeps the rules and gives its figures on a boat of a real size" {
  plan_and_follow(random_day(each(0..5), 6, 30))
}

test "following a day's page keeps the rules and gives its figures with a target" (
  seed: u16,
  target: UsualTarget,
) {
  plan_and_follow(with_target(random_day(seed, seed % 5, seed % 9), target))
}

// What a day's sheet can say, apart from its names. A round lists the first so many cylinders.
type Turn =
  | charge(Minutes)
  | round(is_charged: Bool, first: (Gauge, Bool), others: List<(Gauge, Bool)>)

type Turns = List<Turn> where it.size <= 6
type Fleet = List<(Volume, Rating)> where it.size > 0

test "following the page of any day that can be entered keeps the rules and gives its figures" (
  boat: Boat,
  fleet: Fleet,
  turns: Turns,
  rated: Rating,
) {
  var events = List<Event>()
  for turn in turns {
    match turn {
      :charge(minutes) => events.push(:charge(minutes))
      :round(is_charged, first, others) => {
        var listings = List<Listing>()
        for at, (pressure, is_overdue) in ([first] + others).first_items(fleet.size) {
          (volume, rating) = fleet[at]
          cylinder = Cylinder { name: "{at}", volume, pressure, rated: rating, is_overdue }
          listings.push(Listing { key: "{at}", cylinder })
        }

        if is_charged { events.push(:charge_as_needed) }
        events.push(:round(Round { name: "R{events.size}", listings }))
      }
    }
  }

  banks = List.filled_by(boat.banks.size, at => Bank {
    ..boat.banks[at],
    name: "B{at}",
    rated: boat.banks[at].rated else rated,
  })

  plan_and_follow(Day { boat: Boat { ..boat, banks, cylinders: [] }, events })
}
