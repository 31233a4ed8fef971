// The page for a whole day.
import ./boat { Day }
import ./report { report }
import ./schedule { Schedule }

pub fn day_report(day: Day, schedule: Schedule) -> Text {
  var sections: List<Text> = [warnings(day)]
  for stage in schedule.stages {
    sections.push(match stage {
      :round(name, station, plan) => "ROUND {name}\n\n" + report(station, plan)
    })
  }

  sections.filter(section => not section.is_empty()).join("\n")
}

fn warnings(day: Day) -> Text {
  var text = ""
  for bank in day.boat.banks {
    if bank.rated is some(rated) and bank.pressure > rated {
      text += "WARNING: bank {bank.name} is already above its rated {rated} bar.\n"
    }
  }

  text
}
