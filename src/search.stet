// Chooses the order of the connections. The best plan fills the most cylinders, then leaves the
// least for the compressor, and then has the fewest steps. How many it fills is settled
// without the cylinders that no bank starts high enough for.
import random
import ./boat { positions }
import ./order { Order, cascade, choosy_cascade }
import ./plan { Connection, Plan, carry_out, ends_as_stepped, is_safe }
import ./station { Station }
import ./summary { Row, compressor_minutes, count_short, summarize, total_missing }

// Each phase of the search may try this many connections. It's a count and not a time, and the seed
// is fixed, so that a sheet always gives the same plan.
pub const work_per_phase = 20_000_000

// A search for a plan that leaves `wanted_short` of the station's cylinders short. Each of its
// phases, and its trim, may do `work`.
type Search { station: read Station, wanted_short: Size, work: Int }

// How far these rows are from the number short that's wanted, in either direction.
fn Search.distance(self, rows: [Row]) -> Int { (count_short(rows) - @wanted_short).abs() }

// A count of full cylinders changes too seldom to steer by. So the first phase works on whichever
// short cylinder is nearest to full, and only the second minds the total that's missing.
type Phase = fill_one_more | cut_compressor_time

// Lower is better. Each phase has its own way to choose between orders at the same distance.
data Cost { distance: Int, tie_breaks: (i128, i128) }

Cost is Ordered

fn Search.cost(self, order: Order, phase: Phase) -> Cost {
  plan = carry_out(@station, order.connections())
  rows = summarize(@station, plan)

  Cost {
    distance: @distance(rows),
    tie_breaks: match phase {
      :fill_one_more => (least_missing(rows), total_missing(rows))
      :cut_compressor_time => (total_missing(rows), plan.steps.size)
    },
  }
}

// The least that's missing from a short cylinder.
fn least_missing(rows: [Row]) -> Int {
  var least = Int.max_value()
  for row in rows {
    if row.status is :short { least = min(least, row.missing) }
  }

  least
}

// Late acceptance hill climbing: a varied order is kept if it's no worse than the current one, or
// than the one of some tries ago. That lets the search leave a local optimum.
fn Search.improve(self, take start: Order, phase: Phase) -> Order {
  if start.cylinders.is_empty() or start.banks.is_empty() { return start }
  work_per_try = (@station.boat.cylinders.size + 1) * (start.banks.size + 1)
  tries = min(@work / work_per_try, 200 * (start.cylinders.size + start.banks.size).pow(2))

  var rng = random.new(0)
  var current = start, current_cost = @cost(current, phase)
  var best = copy current, best_cost = current_cost
  var history = List.filled(1 + tries / 200, current_cost)
  for tried in 0..tries {
    if phase is :fill_one_more and best_cost.distance == 0 { break }

    var varied = copy current
    varied.vary(edit rng)
    if rng.chance(0.3) { varied.vary(edit rng) }
    varied_cost = @cost(varied, phase)
    edit earlier_cost = history[tried % history.size]
    if varied_cost <= current_cost or varied_cost <= earlier_cost {
      current = varied
      current_cost = varied_cost
    }

    earlier_cost = current_cost
    if current_cost < best_cost {
      best = current
      best_cost = current_cost
    }
  }

  best
}

// The first phase, which starts from the plain cascade.
fn Search.fill_one_more(self) -> Order { @improve(cascade(@station), :fill_one_more) }

// The second phase. An order that fills no more than the plain cascade may only leave more for the
// compressor, so this starts from the best of them all.
fn Search.cut_compressor_time(self, found: [Order]) -> Order {
  starts = [cascade(@station)] + found
  start = starts.min_by(it => @cost(it, :cut_compressor_time)) else panic("the cascade is one")
  @improve(start, :cut_compressor_time)
}

// What a plan is worth to the crew, who can't see less than a minute. Lower is better.
data Outcome { distance: Int, minutes: Int }

Outcome is Ordered

fn Search.outcome(self, plan: Plan) -> Outcome {
  proved require ends_as_stepped(@station, plan)

  rows = summarize(@station, plan)
  Outcome { distance: @distance(rows), minutes: compressor_minutes(rows, @station.boat.compressor) }
}

// Drops each step that neither fills a cylinder nor saves the compressor a minute. It starts with
// the last, where the banks have least to give. Dropping a step can make a later one useless, or
// leave air that's worth a new step at the end. So it goes on until nothing changes, or its work is
// used up.
fn Search.trim(self, plan: Plan) -> List<Connection> {
  proved require ends_as_stepped(@station, plan)

  var kept = plan.steps.map(step => step.connection), best = @outcome(plan)
  var tries_left = @work / (kept.size + plan.cylinders.size + plan.banks.size + 1)
  loop {
    size_before = kept.size
    tries = min(size_before, tries_left)
    tries_left -= tries
    for at in reverse size_before - tries..size_before {
      dropped = kept.remove(at)
      without = @outcome(carry_out(@station, kept))
      if without <= best { best = without } else { kept.insert(at, dropped) }
    }

    if tries_left == 0 { return kept }
    if kept.size < size_before { continue }

    best_before = best
    for connection in leftovers(@station, carry_out(@station, kept)).first_items(tries_left) {
      tries_left -= 1
      kept.push(connection)
      longer = @outcome(carry_out(@station, kept))
      if longer < best { best = longer } else { kept.pop() }
    }

    if best == best_before { return kept }
  }
}

// Each short cylinder, with each bank that the plan leaves higher than it.
fn leftovers(station: Station, plan: Plan) -> List<Connection> {
  proved require ends_as_stepped(station, plan)

  var connections = List<Connection>()
  for row in summarize(station, plan).filter(row => row.status is :short) {
    for bank, vessel in plan.banks {
      if vessel.density > row.density {
        connections.push(Connection { bank, cylinder: row.cylinder })
      }
    }
  }

  connections
}

// The connections that settle how many are filled, and the order that each phase ended with. If all
// are filled, the second phase spends air to save steps, so the first may leave more to share.
data Found { connections: List<Connection>, orders: List<Order> }

// Runs both phases, and trims the best order that it knows.
fn fill_the_most(station: Station, work: Int) -> Found {
  search = Search { station, wanted_short: 0, work }
  first = search.fill_one_more()
  second = or_choosy_cascade(station, search.cut_compressor_time([first]))
  connections = search.trim(carry_out(station, second.connections()))
  Found { connections, orders: [first, second] }
}

// On a large sheet, the search hasn't the time to move every cylinder that it leaves short. The
// choosy cascade may then fill more than its order does.
fn or_choosy_cascade(station: Station, take order: Order) -> Order {
  choosy = choosy_cascade(station)
  if short_after(station, choosy) < short_after(station, order) { choosy } else { order }
}

fn short_after(station: Station, order: Order) -> Size {
  count_short(summarize(station, carry_out(station, order.connections())))
}

// What was found for some of a sheet's cylinders, which are at these places on the whole sheet.
fn Found.on_whole_sheet(self, places: [Size]) -> Found {
  Found {
    connections: @connections.map(it => Connection { ..it, cylinder: places[it.cylinder] }),
    orders: @orders.map(it => Order { ..it, cylinders: it.cylinders.map(at => places[at]) }),
  }
}

// Some bank starts above the cylinder's stop.
fn is_in_reach(station: Station, cylinder: Size) -> Bool {
  station.banks.any(density => density > station.full_density(cylinder))
}

// The search gets a sheet with only the cylinders that are in reach, so the others can't change how
// many it fills, even by using up its work or its random numbers.
fn fill_those_in_reach(station: Station, work: Int) -> Found {
  places = positions(station.boat.cylinders.size).filter(at => is_in_reach(station, at))
  in_reach = station.with_cylinders(places.map(at => station.boat.cylinders[at]))
  fill_the_most(in_reach, work).on_whole_sheet(places)
}

// Gives the cylinders that are out of reach what air the others can spare.
fn share_the_rest(station: Station, found: Found, work: Int) -> List<Connection> {
  plain = cascade(station)
  rest = Order { ..plain, cylinders: plain.cylinders.filter(at => not is_in_reach(station, at)) }
  if rest.cylinders.is_empty() { return found.connections }
  served_last = carry_out(station, found.connections + rest.connections())

  // Even an order that fills one more is passed over. With another such cylinder on the sheet the
  // search could miss that order, and so fill fewer.
  search = Search { station, wanted_short: count_short(summarize(station, served_last)), work }

  // Serving them earlier may save the compressor some time.
  starts = found.orders.flat_map(it => [
    Order { ..it, cylinders: it.cylinders + rest.cylinders },
    Order { ..it, cylinders: rest.cylinders + it.cylinders },
  ])

  mixed = carry_out(station, search.cut_compressor_time(starts).connections())
  is_as_good = search.outcome(mixed) <= search.outcome(served_last)
  search.trim(if is_as_good { mixed } else { served_last })
}

pub fn best_plan(station: Station, work: Int = work_per_phase) -> Plan {
  claim is_safe(station, result.steps)
  claim ends_as_stepped(station, result)

  found = fill_those_in_reach(station, work)

  // The count is settled by now, so what's left to gain is worth less work.
  carry_out(station, share_the_rest(station, found, work / 4))
}

// The plain cascade with no step dropped, if it fills every cylinder, and otherwise the best plan.
// It's a longer checklist, but takes all that it can from the low banks.
pub fn sparing_plan(station: Station, work: Int) -> Plan {
  claim is_safe(station, result.steps)
  claim ends_as_stepped(station, result)

  plain = carry_out(station, cascade(station).connections())
  if count_short(summarize(station, plain)) == 0 { return plain }
  best_plan(station, work)
}
