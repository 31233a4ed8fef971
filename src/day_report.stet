// The page for a whole day.
import unicode
import ./boat { Day }
import ./charge { Charge, refill_minutes }
import ./layout { duration, join_sections }
import ./report { report }
import ./schedule { Schedule, Totals, is_safe_day }

pub fn day_report(day: Day, schedule: Schedule) -> Text {
  proved require is_safe_day(day, schedule)

  var sections: List<Text> = [warnings(day)]
  for stage in schedule.stages {
    sections.push(match stage.action {
      :round(name, plan) => "ROUND {name}\n\n" + report(stage.station, plan)
      :charge(charge) => charge_list(day, charge)
    })
  }

  sections.push(day_totals(schedule.totals(), refill_minutes(schedule.evening)))
  join_sections(sections)
}

fn warnings(day: Day) -> Text {
  var text = ""
  for bank in day.boat.banks {
    if bank.rated is some(rated) and bank.pressure > rated {
      text += "WARNING: bank {bank.name} is already above its rated {rated} bar.\n"
    }
  }

  text
}

fn charge_list(day: Day, charge: Charge) -> Text {
  if charge.boosts.is_empty() { return "CHARGE THE BANKS\nThere's nothing to charge.\n" }

  cells: List<List<Text>> = charge.boosts.map(it => [
    "[ ]",
    "Charge bank {day.boat.banks[it.bank].name}",
    "from {it.from} bar",
    "STOP at {it.to} bar",
  ])

  var text = "CHARGE THE BANKS, {duration(charge.minutes)}\n"
  for line in unicode.format_table(cells, []).lines() { text += "  {line}\n" }
  text
}

fn day_totals(totals: Totals, refill: Int) -> Text {
  """
    THE DAY
    {totals.full} full, {totals.short} short.
    Charging the banks: {duration(totals.charging_minutes)}.
    Topping up short cylinders: {duration(totals.topping_up_minutes)}.
    Refilling the banks afterwards: {duration(refill)}.

    """
}
