// The page for a whole day.
import unicode
import ./boat { Day }
import ./charge { Charge, refill_minutes }
import ./report { duration, report }
import ./schedule { Schedule, is_safe_day, is_safe_stage }
import ./summary { compressor_minutes, count_full, count_short, summarize }

pub fn day_report(day: Day, schedule: Schedule) -> Text {
  proved require is_safe_day(day, schedule)

  var sections: List<Text> = [warnings(day)]
  for stage in schedule.stages {
    sections.push(match stage.action {
      :round(name, plan) => "ROUND {name}\n\n" + report(stage.station, plan)
      :charge(charge) => charge_list(day, charge)
    })
  }

  sections.push(totals(schedule))
  sections.filter(section => not section.is_empty()).join("\n")
}

fn warnings(day: Day) -> Text {
  var text = ""
  for bank in day.boat.banks {
    if bank.rated is some(rated) and bank.pressure > rated {
      text += "WARNING: bank {bank.name} is already above its rated {rated} bar.\n"
    }
  }

  text
}

fn charge_list(day: Day, charge: Charge) -> Text {
  if charge.boosts.is_empty() { return "CHARGE THE BANKS\nThere's nothing to charge.\n" }

  cells: List<List<Text>> = charge.boosts.map(it => [
    "[ ]",
    "Charge bank {day.boat.banks[it.bank].name}",
    "from {it.from} bar",
    "STOP at {it.to} bar",
  ])

  var text = "CHARGE THE BANKS, {duration(charge.minutes)}\n"
  for line in unicode.format_table(cells, []).lines() { text += "  {line}\n" }
  text
}

fn totals(schedule: Schedule) -> Text {
  proved require every stage in schedule.stages { is_safe_stage(stage) }

  var full = 0, short = 0, charging = 0, topping_up = 0
  for stage in schedule.stages {
    match stage.action {
      :round(_, plan) => {
        rows = summarize(stage.station, plan)
        full += count_full(rows)
        short += count_short(rows)
        topping_up += compressor_minutes(rows, stage.station.boat.compressor)
      }
      :charge(charge) => charging += charge.minutes
    }
  }

  """
    THE DAY
    {full} full, {short} short.
    Charging the banks: {time_or_none(charging)}.
    Topping up short cylinders: {time_or_none(topping_up)}.
    Refilling the banks afterwards: {time_or_none(refill_minutes(schedule.evening))}.

    """
}

fn time_or_none(minutes: Int) -> Text {
  if minutes == 0 { "none" } else { duration(minutes) }
}
