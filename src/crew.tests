// A model of the crew: it follows the printed page, works out each step from the gas equation in
// floats, and checks the spec's rules on what it reads. It shares only that equation with the code,
// and it accounts for every word on the page. Its banks are at the filling temperature, and it
// leaves open each valve that doesn't say STOP, which has to be safe and gives the plan's exact
// figures.
import ./air { Air }
import ./boat { Bank, Boat, Cylinder, Day, Gauge }
import ./gas { Bar, Liters }

pub data Tank { liters: F64, moles: F64 }

pub fn Tank.new(air: Air, volume: Liters, pressure: Bar) -> Tank {
  Tank { liters: F64(volume), moles: F64(volume) * density_at(air, F64(pressure)) }
}

pub fn Tank.density(self) -> F64 { @moles / @liters }

pub fn density_at(air: Air, gauge: F64) -> F64 { air.density(gauge + 1.0, 0.0) }

pub fn number(word: Str) -> F64 {
  word.trim_chars(ascii_set("()")).to_float() else panic("not a number")
}

// A printed pressure is rounded down to 0.1 bar. The rest of the margin is for whole nanomoles.
pub fn expect_reading(air: Air, tank: Tank, word: Str) {
  expect density_at(air, number(word) - 0.005)
    <= tank.density()
    <= density_at(air, number(word) + 0.105)
}

// The lines that haven't been read yet, with one space between words.
type Page { lines: Deque<Text> }

fn Page.new(text: Str) -> Page {
  var lines = Deque<Text>()
  for line in text.lines() {
    if not line.is_blank() { lines.push_back(line.words().list().join(" ")) }
  }

  Page { lines }
}

fn Page.is_at(self, start: Str) -> Bool { @lines.first() is some(line) and line.starts_with(start) }

// Expects the next line to have this form, and returns the words that stand for its underscores.
fn Page.read(edit self, form: Str) -> ignorable List<Text> {
  line = @lines.pop_front() else panic("the page ends too soon")
  words = line.words().list()
  var blanks = List<Text>(), filled = form.words().list()
  for at, word in words {
    if filled.get(at) == "_" {
      blanks.push(word)
      filled[at] = word
    }
  }

  expect line == filled.join(" ")
  blanks
}

// Expects the next line to have a time between these words, and returns its minutes.
fn Page.read_time(edit self, start: Str, end: Str) -> Int {
  line = @lines.pop_front() else panic("the page ends too soon")
  time = line.strip_prefix(start)?.strip_suffix(end) else panic("not the line that was expected")
  words = time.words().list()
  match (words[..], words.filter_map(word => word.to_int())[..]) {
    (["none"], []) => 0
    ([_, "min"], [minutes]) if 0 < minutes < 60 => minutes
    ([_, "h", _, "min"], [hours, minutes]) if hours > 0 and 0 <= minutes < 60 =>
      hours * 60 + minutes
    else => panic("not a time")
  }
}

// The banks and cylinders are in the sheet's order. In a day, `boat` has the round's cylinders,
// and each bank's pressure as the page last showed it.
type Crew { boat: Boat, deck: Air, sea: Air, banks: List<Tank>, cylinders: List<Tank> }

fn Crew.new(boat: Boat) -> Crew {
  deck = Air(F64(boat.filling))
  Crew {
    boat,
    deck,
    sea: Air(F64(boat.sea)),
    banks: boat.banks.map(it => Tank(deck, it.volume, it.pressure)),
    cylinders: [],
  }
}

pub fn follow(boat: Boat, text: Str) {
  var page = Page(text), crew = Crew(boat)
  _ = crew.follow_round(edit page, boat.cylinders)
  expect page.lines.first() == none
}

// The figures at the foot of a round.
type Totals { full: Int, short: Int, minutes: Int }

fn Crew.follow_round(edit self, edit page: Page, cylinders: [Cylinder]) -> Totals {
  @boat.cylinders = cylinders
  @cylinders = cylinders.map(it => Tank(@deck, it.volume, it.pressure))
  @read_warnings(edit page)
  @follow_checklist(edit page)
  @read_summary(edit page)
  @read_banks(edit page)
  @read_totals(edit page)
}

// The highest reading on deck that's within the rating both there and in the sea.
fn Crew.safe(self, cylinder: Cylinder) -> Bar {
  most = min(density_at(@deck, F64(cylinder.rated)), density_at(@sea, F64(cylinder.rated)))
  var safe = 0, too_high = cylinder.rated.units + 1
  while safe + 1 < too_high {
    tenths = (safe + too_high) / 2
    if density_at(@deck, F64(Bar.units(tenths))) <= most {
      safe = tenths
    } else {
      too_high = tenths
    }
  }

  Bar.units(safe)
}

// The lowest reading on deck that gives the target in the sea, or the safe one if none below does.
fn Crew.stop(self, cylinder: Cylinder) -> Bar {
  target = @boat.target else return @safe(cylinder)
  promised = density_at(@sea, F64(target))
  var too_low = -1, enough: Int = @safe(cylinder).units
  while too_low + 1 < enough {
    tenths = (too_low + enough) / 2
    if density_at(@deck, F64(Bar.units(tenths))) >= promised {
      enough = tenths
    } else {
      too_low = tenths
    }
  }

  Bar.units(enough)
}

// The moles that would bring a cylinder to its stop, or none if it's full.
fn Crew.missing(self, at: Size) -> F64? {
  tank = @cylinders[at]
  gap = density_at(@deck, F64(@stop(@boat.cylinders[at]))) - tank.density()
  if gap > 1e-9 { gap * tank.liters } else { none }
}

fn Crew.read_warnings(self, edit page: Page) {
  for it in @boat.cylinders {
    if it.is_overdue {
      page.read("DO NOT FILL cylinder {it.name}: it's overdue for testing.")
    }

    if it.pressure > @safe(it) {
      page.read("WARNING: cylinder {it.name} is already above its safe {@safe(it)} bar.")
    }
  }

  if @boat.sea > @boat.filling {
    page.read("The sea is warmer than the filling, so fills stop below the rated pressure.")
  }

  if @boat.target is some(target) { @read_promise(edit page, target) }
}

// The crew is told of every rating in the summary whose divers can't be given the target.
fn Crew.read_promise(self, edit page: Page, target: Bar) {
  page.read("Filling to give {target} bar in the sea.")
  var last_rating: Bar = 0
  for it in @boat.cylinders.sorted_by(it => it.rated) {
    if it.is_overdue or it.rated == last_rating { continue }
    last_rating = it.rated
    if density_at(@deck, F64(@safe(it))) >= density_at(@sea, F64(target)) { continue }
    given = page.read("Cylinders rated {it.rated} bar can only be given _ bar in the sea.")[0]
    expect_reading(@sea, Tank(@deck, it.volume, @safe(it)), given)
    expect number(given) < F64(target)
  }
}

fn Crew.follow_checklist(edit self, edit page: Page) {
  page.read("VALVE CHECKLIST, at {@boat.filling} C")
  if not page.is_at("Close") {
    page.read("There's nothing to connect.")
    return
  }

  page.read(
    "Close each valve when the cylinder reads the pressure shown, or sooner if the air stops flowing."
  )
  expect page.is_at("Connect")
  var step = 0
  while page.is_at("Connect") {
    blanks = page.read("Connect cylinder _ at _ bar. Never go above _ bar.")
    at = @boat.cylinders.find_where(it => "{it.name}," == blanks[0]) else panic("no such cylinder")
    expect not @boat.cylinders[at].is_overdue
    expect_reading(@deck, @cylinders[at], blanks[1])
    expect blanks[2] == "{@stop(@boat.cylinders[at])}"
    expect page.is_at("[ ]")
    while page.is_at("[ ]") {
      step += 1
      @follow_step(edit page, step, at)
    }
  }
}

fn Crew.follow_step(edit self, edit page: Page, step: Int, connected: Size) {
  says_stop = page.lines[0].contains(" STOP and ")
  closing = if says_stop { "STOP and close" } else { "close" }
  blanks = page.read("[ ] {step}. Open bank _ {closing} at _ bar (bank _ -> _")
  [name, reached, before, after] = blanks[..] else panic("the form has four blanks")
  opened = @boat.banks.find_where(it => it.name == name) else panic("no such bank")
  stop = F64(@stop(@boat.cylinders[connected]))
  edit bank = @banks[opened]
  edit cylinder = @cylinders[connected]
  expect_reading(@deck, bank, before)
  expect bank.density() > cylinder.density()

  expect says_stop == (number(reached) == stop)
  density = if says_stop {
    density_at(@deck, stop)
  } else {
    (bank.moles + cylinder.moles) / (bank.liters + cylinder.liters)
  }

  expect density <= density_at(@deck, stop) + 1e-4
  moved = density * cylinder.liters - cylinder.moles
  bank.moles -= moved
  cylinder.moles += moved
  expect moved > 0.0 and bank.density() >= cylinder.density() - 1e-4
  expect_reading(@deck, cylinder, reached)
  expect_reading(@deck, bank, after)
}

fn Crew.read_summary(self, edit page: Page) {
  page.read("SUMMARY, in bar")
  page.read("Cylinder Status Rated At {@boat.filling} C In the sea at {@boat.sea} C Top up to")
  for at, it in @boat.cylinders {
    if it.is_overdue { continue }
    is_full = @missing(at) is none
    blanks = page.read(
      if is_full {
        "{it.name} full {it.rated} _ _"
      } else {
        "{it.name} short {it.rated} _ _ {@stop(it)}"
      }
    )

    expect_reading(@deck, @cylinders[at], blanks[0])
    expect_reading(@sea, @cylinders[at], blanks[1])
    expect is_full == (number(blanks[0]) >= F64(@stop(it)))
  }
}

fn Crew.read_banks(edit self, edit page: Page) {
  if not @banks.is_empty() { page.read("Bank Before After") }
  for at, edit it in @boat.banks {
    after = page.read("{it.name} {it.pressure} _")[0]
    expect_reading(@deck, @banks[at], after)
    it.pressure = gauge(after)
  }
}

fn gauge(word: Str) -> Gauge { Gauge(Bar.read(word) else panic("not a pressure")) }

fn Crew.read_totals(self, edit page: Page) -> Totals {
  var full = 0, missing = List<F64>()
  for at, it in @boat.cylinders {
    if it.is_overdue { continue }
    if @missing(at) is some(moles) { missing.push(moles) } else { full += 1 }
  }

  page.read("{full} full, {missing.size} short.")
  if missing.is_empty() {
    page.read("Compressor time remaining: none.")
    return Totals { full, short: 0, minutes: 0 }
  }

  rate = @boat.compressor.text().without_trailing_zeros()
  minutes = page.read_time("Compressor time remaining: ", " at {rate} L/min.")
  @expect_time(minutes, missing.sum())
  Totals { full, short: missing.size, minutes }
}

// The compressor's minutes for these moles. A mole of free air is 24.046 L.
fn Crew.time_for(self, moles: F64) -> F64 { moles * 24.046 / F64(@boat.compressor) }

fn Crew.expect_time(self, minutes: Int, moles: F64) {
  expect @time_for(moles) * 0.9999 - 0.001 <= F64(minutes) <= @time_for(moles) * 1.0001 + 1.001
}

pub fn follow_day(day: Day, text: Str) {
  var page = Page(text), crew = Crew(day.boat)
  for it in day.boat.banks {
    if it.pressure > rating(it) {
      page.read("WARNING: bank {it.name} is already above its rated {rating(it)} bar.")
    }
  }

  var rounds = List<Totals>(), charging = 0
  for event in day.events {
    match event {
      :round(round) => {
        page.read("ROUND {round.name}")
        cylinders = round.listings.map(it => {
          Cylinder { ..it.cylinder, is_overdue: is_ever_overdue(day, it.cylinder.name) }
        })

        rounds.push(crew.follow_round(edit page, cylinders))
      }
      :charge(minutes) => charging += crew.follow_charge(edit page, minutes)
      :charge_as_needed => charging += crew.follow_charge(edit page, none)
    }
  }

  page.read("THE DAY")
  page.read("{rounds.sum(it => it.full)} full, {rounds.sum(it => it.short)} short.")
  expect page.read_time("Charging the banks: ", ".") == charging
  expect page.read_time("Topping up short cylinders: ", ".") == rounds.sum(it => it.minutes)
  var lacking = 0.0
  for at, it in day.boat.banks { lacking += max(crew.lacks(at, rating(it)), 0.0) }
  crew.expect_time(page.read_time("Refilling the banks afterwards: ", "."), lacking)
  expect page.lines.first() == none
}

fn rating(bank: Bank) -> Bar { bank.rated else panic("a day rates its banks") }

fn is_ever_overdue(day: Day, name: Str) -> Bool {
  day.events.any(event => {
    event is :round(round)
      and round.listings.any(
        it => it.cylinder.is_overdue and it.cylinder.name.equals_no_case_ascii(name)
      )
  })
}

// The moles that would bring a bank to this reading.
fn Crew.lacks(self, at: Size, reading: Bar) -> F64 {
  density_at(@deck, F64(reading)) * @banks[at].liters - @banks[at].moles
}

// Returns the time in the heading. A charge as needed has to make full use of that time.
fn Crew.follow_charge(edit self, edit page: Page, asked: Int?) -> Int {
  has_lines = page.is_at("CHARGE THE BANKS,")
  shown = if has_lines { page.read_time("CHARGE THE BANKS, ", "") } else { 0 }
  if not has_lines {
    page.read("CHARGE THE BANKS")
    page.read("There's nothing to charge.")
  }

  allowed = asked else shown
  expect shown <= allowed and (shown > 0) == page.is_at("[ ]")
  var waiting = List.filled_by(@banks.size, at => Size(at)), delivered = 0.0
  while waiting.find_max_by(at => (@boat.banks[at].pressure, -at)) is some(place) {
    at = waiting.remove(place)
    bank = @boat.banks[at]
    var reached: Bar = bank.pressure
    if page.is_at("[ ] Charge bank {bank.name} ") {
      reached =
        gauge(page.read("[ ] Charge bank {bank.name} from {bank.pressure} bar STOP at _ bar")[0])
      expect bank.pressure < reached <= rating(bank)
      moles = @lacks(at, reached)
      delivered += moles
      @banks[at].moles += moles
      @boat.banks[at].pressure = Gauge(reached)
    }

    if reached < rating(bank) {
      expect @time_for(delivered + @lacks(at, reached + 0.1)) * 1.0001 + 0.001 > F64(allowed)
      break
    }
  }

  @expect_time(shown, delivered)
  shown
}
