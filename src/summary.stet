// How each cylinder ends up, and what's left for the compressor.
import ./air { Air }
import ./boat { LitersPerMinute, Rating }
import ./gas { Density, Pressure }
import ./plan { Plan, bank_after, cylinder_after, ends_as_stepped }
import ./station { Station, is_within, is_within_target, keeps_the_promise, safe_pressure }

// A compressor is rated in liters of free air, at 20 °C and one standard atmosphere.
pub const free_air: Density =
  (Air(20.0).density(1.01325, guess: 0.0) * 1e9).to_int() else panic("a density is finite")

pub type Status = full | short

pub data Row {
  cylinder: Size,
  status: Status,
  density: Density,
  missing: Int,  // The air that would make it full, counted as in `Vessel.amount`.
}

pub fn summarize(station: Station, plan: Plan) -> List<Row> {
  require plan.cylinders.size == station.boat.cylinders.size
  proved require ends_as_stepped(station, plan)

  claim every at, cylinder in station.boat.cylinders {
    result.count(row => row.cylinder == at) == if cylinder.is_overdue { 0 } else { 1 }
  }

  claim every row in result {
    row.cylinder < plan.cylinders.size
      and row.density == cylinder_after(station, plan.steps, row.cylinder)
      and (row.status is :full) == (row.density >= station.full_density(row.cylinder))
      and (row.status is :full) == (row.missing == 0)
      and if row.status is :short {
        row.density * station.boat.cylinders[row.cylinder].volume.units + row.missing
          == station.full_density(row.cylinder) * station.boat.cylinders[row.cylinder].volume.units
      }
  }

  // A cylinder is short just when it could safely be filled to a higher reading, without passing
  // the one that the target needs.
  claim every row in result {
    (row.status is :short) == any pressure: Pressure {
      station.filling.density(pressure) > row.density
        and is_within(
          station.filling,
          station.sea,
          station.filling.density(pressure),
          station.boat.cylinders[row.cylinder].rated,
        )
        and is_within_target(
          station.filling,
          station.sea,
          station.filling.density(pressure),
          station.boat.target,
        )
    }
  }

  // A diver whose cylinder is called full gets the target, unless no higher reading would be safe.
  claim every row in result {
    row.status is :short
      or keeps_the_promise(
        station.filling,
        station.sea,
        row.density,
        station.boat.cylinders[row.cylinder].rated,
        station.boat.target,
      )
  }

  var rows = List<Row>()
  rows.reserve(plan.cylinders.size)
  for at, cylinder in station.boat.cylinders {
    invariant every other, it in station.boat.cylinders {
      rows.count(row => row.cylinder == other) == if other >= at or it.is_overdue { 0 } else { 1 }
    }

    if cylinder.is_overdue { continue }
    density = plan.cylinders[at].density
    gap = station.full_density(at) - density
    rows.push(
      if gap <= 0 {
        Row { cylinder: at, status: :full, density, missing: 0 }
      } else {
        Row { cylinder: at, status: :short, density, missing: gap * cylinder.volume.units }
      }
    )
  }

  rows
}

// What a cylinder of this rating has in the sea, if it's filled to its safe reading.
pub fn most_in_the_sea(station: Station, rated: Rating) -> Pressure {
  station.sea.reading(station.filling.density(safe_pressure(station.filling, station.sea, rated)))
}

// The ratings in the summary that can't give the target, lowest first.
pub fn ratings_below_target(station: Station) -> List<Rating> {
  // A diver whose cylinder is full either gets the target, or has a rating that's listed.
  claim every at, cylinder in station.boat.cylinders {
    if not cylinder.is_overdue and station.boat.target is some(target) {
      result.has(cylinder.rated) == (station.full_density(at) < station.sea.density(target))
    }
  }

  target = station.boat.target else return []
  var ratings = station.boat.cylinders
    .filter(it => not it.is_overdue and most_in_the_sea(station, it.rated) < target)
    .map(it => it.rated)

  ratings.sort()
  ratings.dedup()
  ratings
}

// What each bank's gauge reads after the last step.
pub fn bank_readings(station: Station, plan: Plan) -> List<Pressure> {
  proved require ends_as_stepped(station, plan)

  claim result.size == station.boat.banks.size
  claim every at, reading in result {
    station.filling.reads_as(bank_after(station, plan.steps, at), reading)
  }

  plan.banks.map(bank => station.filling.reading(bank.density))
}

pub fn count_full(rows: [Row]) -> Size { rows.count(row => row.status is :full) }
pub fn count_short(rows: [Row]) -> Size { rows.count(row => row.status is :short) }

pub fn total_missing(rows: [Row]) -> i128 { rows.sum(row => i128(row.missing)) }

// The fewest whole minutes in which the compressor delivers all that's missing.
pub fn compressor_minutes(rows: [Row], rate: LitersPerMinute) -> Int {
  claim result * rate.units * free_air >= rows.sum(row => row.missing)
  claim (result - 1) * rate.units * free_air < rows.sum(row => row.missing)

  minutes_to_deliver(total_missing(rows), rate)
}

// The air is counted as in `Vessel.amount`, and the time is rounded up.
pub fn minutes_to_deliver(air: i128, rate: LitersPerMinute) -> Int {
  per_minute = rate.units * free_air
  Int((air + per_minute - 1).floor_div(per_minute))
}
