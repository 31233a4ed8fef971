// The page that the crew works from.
import unicode
import ./gas { Pressure }
import ./instruction { Instruction, instructions_for }
import ./layout { duration, join_sections }
import ./plan { Plan, ends_as_stepped, is_safe }
import ./station { Station, safe_pressure }
import ./summary {
  Row, bank_readings, compressor_minutes, count_full, count_short, most_in_the_sea,
  ratings_below_target, summarize,
}

pub fn report(station: Station, plan: Plan) -> Text {
  proved require is_safe(station, plan.steps), ends_as_stepped(station, plan)

  rows = summarize(station, plan)
  join_sections([
    warnings(station),
    checklist(station, instructions_for(station, plan.steps)),
    cylinders_after(station, rows),
    banks_after(station, bank_readings(station, plan)),
    totals(station, rows),
  ])
}

fn warnings(station: Station) -> Text {
  var text = ""
  for cylinder in station.boat.cylinders {
    if cylinder.is_overdue {
      text += "DO NOT FILL cylinder {cylinder.name}: it's overdue for testing.\n"
    }

    safe = safe_pressure(station.filling, station.sea, cylinder.rated)
    if cylinder.pressure > safe {
      text += "WARNING: cylinder {cylinder.name} is already above its safe {safe} bar.\n"
    }
  }

  if station.boat.sea > station.boat.filling {
    text += "The sea is warmer than the filling, so fills stop below the rated pressure.\n"
  }

  if station.boat.target is some(target) { text += "Filling to give {target} bar in the sea.\n" }
  for rated in ratings_below_target(station) {
    most = most_in_the_sea(station, rated)
    text += "Cylinders rated {rated} bar can only be given {most} bar in the sea.\n"
  }

  text
}

fn checklist(station: Station, steps: [Instruction]) -> Text {
  var text = "VALVE CHECKLIST, at {station.boat.filling} C\n"
  if steps.is_empty() { return text + "There's nothing to connect.\n" }

  text += "Close each valve when the cylinder reads the pressure shown, or sooner if the air stops flowing.\n"
  cells = List.filled_by(steps.size, at => step_cells(station, at + 1, steps[at]))
  for at, line in unicode.format_table(cells, [:left, :right]).lines() {
    cylinder = steps[at].connection.cylinder
    if at == 0 or steps[at - 1].connection.cylinder != cylinder {
      name = station.boat.cylinders[cylinder].name
      start = steps[at].cylinder.before
      text += "Connect cylinder {name}, at {start} bar. Never go above {station.stops[cylinder]} bar.\n"
    }

    text += "  {line}\n"
  }

  text
}

fn step_cells(station: Station, number: Int, step: Instruction) -> List<Text> {
  [
    "[ ]",
    "{number}.",
    "Open bank {station.boat.banks[step.connection.bank].name}",
    match step.closing {
      :at_stop => "STOP and close at {step.cylinder.after} bar"
      :below_stop => "close at {step.cylinder.after} bar"
    },
    "(bank {step.bank.before} -> {step.bank.after})",
  ]
}

fn cylinders_after(station: Station, rows: [Row]) -> Text {
  var cells: List<List<Text>> = [
    [
      "Cylinder",
      "Status",
      "Rated",
      "At {station.boat.filling} C",
      "In the sea at {station.boat.sea} C",
      "Top up to",
    ],
  ]

  for row in rows {
    cylinder = station.boat.cylinders[row.cylinder]
    var line: List<Text> = [
      cylinder.name,
      row.status.name,
      "{cylinder.rated}",
      "{station.filling.reading(row.density)}",
      "{station.sea.reading(row.density)}",
    ]

    if row.status is :short { line.push("{station.stops[row.cylinder]}") }
    cells.push(line)
  }

  "SUMMARY, in bar\n" + unicode.format_table(cells, [:left, :left, :right, :right, :right, :right])
}

fn banks_after(station: Station, readings: [Pressure]) -> Text {
  if readings.is_empty() { return "" }
  var cells: List<List<Text>> = [["Bank", "Before", "After"]]
  for at, bank in station.boat.banks {
    cells.push([bank.name, "{station.filling.reading(station.banks[at])}", "{readings[at]}"])
  }

  unicode.format_table(cells, [:left, :right, :right])
}

fn totals(station: Station, rows: [Row]) -> Text {
  rate = station.boat.compressor.text().without_trailing_zeros()
  time = duration(compressor_minutes(rows, station.boat.compressor), suffix: " at {rate} L/min")
  "{count_full(rows)} full, {count_short(rows)} short.\nCompressor time remaining: {time}.\n"
}
