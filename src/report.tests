// A model of the crew: it follows the printed page, works out each step from the gas equation in
// floats, and checks the spec's rules on what it reads. It shares only that equation with the code,
// and it accounts for every word on the page. Its banks are at the filling temperature, and it
// leaves open each valve that doesn't say STOP, which has to be safe and gives the plan's exact
// figures.
import ./air { Air }
import ./boat { Boat, Cylinder }
import ./gas { Bar, Liters, Temperature }
import ./helpers { random_station, read_boat, station_of }
import ./search { best_plan }

type Tank { liters: F64, moles: F64 }

fn Tank.new(air: Air, volume: Liters, pressure: Bar) -> Tank {
  Tank { liters: F64(volume), moles: F64(volume) * density_at(air, F64(pressure)) }
}

fn Tank.density(self) -> F64 { @moles / @liters }

fn density_at(air: Air, gauge: F64) -> F64 { air.density(gauge + 1.0, 0.0) }

fn number(word: Str) -> F64 {
  word.trim_chars(ascii_set("()")).to_float() else panic("not a number")
}

// A printed pressure is rounded down to 0.1 bar. The rest of the margin is for whole nanomoles.
fn expect_reading(air: Air, tank: Tank, word: Str) {
  expect density_at(air, number(word) - 0.005)
    <= tank.density()
    <= density_at(air, number(word) + 0.105)
}

// The lines that haven't been read yet, with one space between words.
type Page { lines: Deque<Text> }

fn Page.new(text: Str) -> Page {
  var lines = Deque<Text>()
  for line in text.lines() {
    if not line.is_blank() { lines.push_back(line.words().list().join(" ")) }
  }

  Page { lines }
}

fn Page.is_at(self, start: Str) -> Bool { @lines.first() is some(line) and line.starts_with(start) }

// Expects the next line to have this form, and returns the words that stand for its underscores.
fn Page.read(edit self, form: Str) -> ignorable List<Text> {
  line = @lines.pop_front() else panic("the page ends too soon")
  words = line.words().list()
  var blanks = List<Text>(), filled = form.words().list()
  for at, word in words {
    if filled.get(at) == "_" {
      blanks.push(word)
      filled[at] = word
    }
  }

  expect line == filled.join(" ")
  blanks
}

// The banks and cylinders are in the sheet's order.
type Crew { boat: Boat, deck: Air, sea: Air, banks: List<Tank>, cylinders: List<Tank> }

fn follow(boat: Boat, text: Str) {
  deck = Air(F64(boat.filling))
  var page = Page(text)
  var crew = Crew {
    boat,
    deck,
    sea: Air(F64(boat.sea)),
    banks: boat.banks.map(it => Tank(deck, it.volume, it.pressure)),
    cylinders: boat.cylinders.map(it => Tank(deck, it.volume, it.pressure)),
  }

  crew.read_warnings(edit page)
  crew.follow_checklist(edit page)
  crew.read_summary(edit page)
  crew.read_banks(edit page)
  crew.read_totals(edit page)
  expect page.lines.first() == none
}

// The highest reading on deck that's within the rating both there and in the sea.
fn Crew.stop(self, cylinder: Cylinder) -> Bar {
  most = min(density_at(@deck, F64(cylinder.rated)), density_at(@sea, F64(cylinder.rated)))
  var safe = 0, too_high = cylinder.rated.units + 1
  while safe + 1 < too_high {
    tenths = (safe + too_high) / 2
    if density_at(@deck, F64(Bar.units(tenths))) <= most {
      safe = tenths
    } else {
      too_high = tenths
    }
  }

  Bar.units(safe)
}

// The moles that would bring a cylinder to its stop, or none if it's full.
fn Crew.missing(self, at: Size) -> F64? {
  tank = @cylinders[at]
  gap = density_at(@deck, F64(@stop(@boat.cylinders[at]))) - tank.density()
  if gap > 1e-9 { gap * tank.liters } else { none }
}

fn Crew.read_warnings(self, edit page: Page) {
  for it in @boat.cylinders {
    if it.is_overdue {
      page.read("DO NOT FILL cylinder {it.name}: it's overdue for testing.")
    }

    if it.pressure > @stop(it) {
      page.read("WARNING: cylinder {it.name} is already above its safe {@stop(it)} bar.")
    }
  }

  if @boat.sea > @boat.filling {
    page.read("The sea is warmer than the filling, so fills stop below the rated pressure.")
  }
}

fn Crew.follow_checklist(edit self, edit page: Page) {
  page.read("VALVE CHECKLIST, at {@boat.filling} C")
  if not page.is_at("Close") {
    page.read("There's nothing to connect.")
    return
  }

  page.read(
    "Close each valve when the cylinder reads the pressure shown, or sooner if the air stops flowing."
  )
  expect page.is_at("Connect")
  var step = 0
  while page.is_at("Connect") {
    blanks = page.read("Connect cylinder _ at _ bar. Never go above _ bar.")
    at = @boat.cylinders.find_where(it => "{it.name}," == blanks[0]) else panic("no such cylinder")
    expect not @boat.cylinders[at].is_overdue
    expect_reading(@deck, @cylinders[at], blanks[1])
    expect blanks[2] == "{@stop(@boat.cylinders[at])}"
    expect page.is_at("[ ]")
    while page.is_at("[ ]") {
      step += 1
      @follow_step(edit page, step, at)
    }
  }
}

fn Crew.follow_step(edit self, edit page: Page, step: Int, connected: Size) {
  says_stop = page.lines[0].contains(" STOP and ")
  closing = if says_stop { "STOP and close" } else { "close" }
  blanks = page.read("[ ] {step}. Open bank _ {closing} at _ bar (bank _ -> _")
  [name, reached, before, after] = blanks[..] else panic("the form has four blanks")
  opened = @boat.banks.find_where(it => it.name == name) else panic("no such bank")
  stop = F64(@stop(@boat.cylinders[connected]))
  edit bank = @banks[opened]
  edit cylinder = @cylinders[connected]
  expect_reading(@deck, bank, before)
  expect bank.density() > cylinder.density()

  expect says_stop == (number(reached) == stop)
  density = if says_stop {
    density_at(@deck, stop)
  } else {
    (bank.moles + cylinder.moles) / (bank.liters + cylinder.liters)
  }

  expect density <= density_at(@deck, stop) + 1e-4
  moved = density * cylinder.liters - cylinder.moles
  bank.moles -= moved
  cylinder.moles += moved
  expect moved > 0.0 and bank.density() >= cylinder.density() - 1e-4
  expect_reading(@deck, cylinder, reached)
  expect_reading(@deck, bank, after)
}

fn Crew.read_summary(self, edit page: Page) {
  page.read("SUMMARY, in bar")
  page.read("Cylinder Status Rated At {@boat.filling} C In the sea at {@boat.sea} C Top up to")
  for at, it in @boat.cylinders {
    if it.is_overdue { continue }
    is_full = @missing(at) is none
    blanks = page.read(
      if is_full {
        "{it.name} full {it.rated} _ _"
      } else {
        "{it.name} short {it.rated} _ _ {@stop(it)}"
      }
    )

    expect_reading(@deck, @cylinders[at], blanks[0])
    expect_reading(@sea, @cylinders[at], blanks[1])
    expect is_full == (number(blanks[0]) >= F64(@stop(it)))
  }
}

fn Crew.read_banks(self, edit page: Page) {
  if not @banks.is_empty() { page.read("Bank Before After") }
  for at, it in @boat.banks {
    expect_reading(@deck, @banks[at], page.read("{it.name} {it.pressure} _")[0])
  }
}

fn Crew.read_totals(self, edit page: Page) {
  var full = 0, missing = List<F64>()
  for at, it in @boat.cylinders {
    if it.is_overdue { continue }
    if @missing(at) is some(moles) { missing.push(moles) } else { full += 1 }
  }

  page.read("{full} full, {missing.size} short.")
  if missing.is_empty() {
    page.read("Compressor time remaining: none.")
    return
  }

  has_hours = page.lines[0].contains(" h ")
  blanks =
    page.read("Compressor time remaining: {if has_hours { "_ h" } else { "" }} _ min at _ L/min.")
  numbers = blanks.map(word => number(word))
  minutes = if has_hours { numbers[0] * 60.0 + numbers[1] } else { numbers[0] }
  expect numbers.last() == F64(@boat.compressor)

  needed = missing.sum() * 24.046 / F64(@boat.compressor)  // A mole of free air is 24.046 L.
  expect needed * 0.9999 - 0.001 <= minutes <= needed * 1.0001 + 1.001
}

type BankCount = Size where it <= 5
type CylinderCount = Size where it <= 12

test "following the page keeps the rules and gives the pressures that it shows" (
  seed: Int,
  banks: BankCount,
  cylinders: CylinderCount,
) {
  station = random_station(seed, banks, cylinders)
  follow(station.boat, report(station, best_plan(station, work: 5_000)))
}

// Gives a generated boat names that a sheet could have.
fn named_station(take boat: Boat) -> Station {
  // A bank may have the same name as a cylinder.
  for at, edit bank in boat.banks { bank.name = "{at + 1}" }
  for at, edit cylinder in boat.cylinders { cylinder.name = "{at}" }
  Station(boat)
}

test "the same holds for any sheet that can be entered" (boat: Boat) {
  station = named_station(boat)
  follow(station.boat, report(station, best_plan(station, work: 5_000)))
}

test "rounding doesn't build up over many steps" {
  banks: List<Text> = ["bank big 3956.6 L 0.2 bar", "bank small 0.1 L 250 bar"]
  cylinders = List.filled_by(41, at => "cylinder C{at} 0.1 L 0 bar rated 1 bar")
  station = station_of([(banks + cylinders).join("\n")])
  follow(station.boat, report(station, best_plan(station, work: 0)))
}

test "the same holds on a boat of a real size" {
  station = random_station(each(0..5), 6, 30)
  follow(station.boat, report(station, best_plan(station, work: 20_000)))
}

// The stop is 222.9 bar when filling at 18 °C, and the rating from 26 °C up.
test "the warnings are right on each side of the stop, whether or not a cylinder is overdue" {
  filling = each("18", "25.9", "26", "26.1")
  pressure = each("222.8", "222.9", "223", "231.9", "232", "232.1")
  station = Station(read_boat("""
    filling {filling} C
    sea 26 C
    compressor 2.5 L/min
    bank A 50 L 300 bar
    cylinder 1 12 L {pressure} bar rated 232 bar {each("", "overdue")}
    cylinder 2 12 L 0 bar rated 300 bar overdue
    cylinder 3 12 L 0 bar rated 300 bar
    """))

  follow(station.boat, report(station, best_plan(station, work: 0)))
}

// The real vessels, whose banks needn't be at the filling temperature. Their gauges can leave the
// plan, so a crew that works them reads only what the page tells it to do.
type Rack { deck: Air, store: Air, banks: List<Tank>, cylinders: List<Tank> }

fn Rack.new(boat: Boat, banks_at: Temperature) -> Rack {
  (deck, store) = (Air(F64(boat.filling)), Air(F64(banks_at)))
  Rack {
    deck,
    store,
    banks: boat.banks.map(it => Tank(store, it.volume, it.pressure)),
    cylinders: boat.cylinders.map(it => Tank(deck, it.volume, it.pressure)),
  }
}

// The cylinder's density if air flowed, in either direction, until the two gauges were equal.
fn Rack.level(self, bank: Tank, cylinder: Tank) -> F64 {
  var low = -1.0, high = 1000.0
  for _ in 0..40 {
    gauge = (low + high) / 2.0
    held = bank.liters * density_at(@store, gauge) + cylinder.liters * density_at(@deck, gauge)
    if held <= bank.moles + cylinder.moles { low = gauge } else { high = gauge }
  }

  density_at(@deck, low)
}

// Opens a valve until the cylinder reads `close_at`, if there is one, or the air stops flowing.
fn Rack.open(edit self, opened: Size, connected: Size, close_at: F64?) {
  var density = @level(@banks[opened], @cylinders[connected])
  edit cylinder = @cylinders[connected]
  if close_at is some(gauge) {
    density = min(density, max(density_at(@deck, gauge), cylinder.density()))
  }

  moved = density * cylinder.liters - cylinder.moles
  @banks[opened].moles -= moved
  cylinder.moles += moved
}

// The number that follows these words on a line.
fn number_after(line: Str, words: Str) -> F64? {
  (_, rest) = line.cut_text(words)
  number(try (try rest).words().first())
}

// Works through the checklist, and returns the steps that end with a gauge past its "Never go
// above".
fn Rack.work(edit self, boat: Boat, text: Str) -> List<Int> {
  var connected = 0, limit = 0.0, step = 0, overfills = List<Int>()
  for line in text.lines() {
    match line.words().list()[..] {
      ["Connect", "cylinder", name, ..] => {
        connected =
          boat.cylinders.find_where(it => "{it.name}," == name) else panic("no such cylinder")
        limit = number_after(line, "Never go above ") else panic("no limit")
      }
      ["[", "]", _, "Open", "bank", name, ..] => {
        step += 1
        opened = boat.banks.find_where(it => it.name == name) else panic("no such bank")
        @open(opened, connected, number_after(line, "close at "))
        if @cylinders[connected].density() > density_at(@deck, limit) + 1e-9 {
          overfills.push(step)
        }
      }
      else => {}
    }
  }

  expect step == text.count("Open bank")
  overfills
}

fn expect_no_overfill(station: Station, banks_at: Temperature) {
  var rack = Rack(station.boat, banks_at)
  expect rack.work(station.boat, report(station, best_plan(station, work: 5_000))) == []
}

test "however warm or cool the banks are, doing as the page says overfills no cylinder" (
  seed: Int,
  banks: BankCount,
  cylinders: CylinderCount,
  banks_at: Temperature,
) {
  expect_no_overfill(random_station(seed, banks, cylinders), banks_at)
}

test "nor does it on any sheet that can be entered" (boat: Boat, banks_at: Temperature) {
  expect_no_overfill(named_station(boat), banks_at)
}

test "nor on a boat of a real size, with the coldest, the hottest or ordinary banks" {
  expect_no_overfill(random_station(each(0..5), 6, 30), each(-20, 26, 80))
}

// The words of the summary's row for this bank or cylinder, if it has one.
fn summary_row(text: Str, name: Str) -> List<Text>? {
  line = try text.lines().first_where(it => it.starts_with("{name} "))
  line.words().map(word => "{word}")
}

test "with cooler banks, each cylinder ends as shown, and each bank that's opened ends higher" {
  station = random_station(each(0..5), 4, 12)
  text = report(station, best_plan(station, work: 5_000))
  var rack = Rack(station.boat, station.boat.filling - each(10, 19))
  expect rack.work(station.boat, text) == []

  for at, it in station.boat.cylinders {
    if summary_row(text, it.name) is some(row) {
      expect_reading(rack.deck, rack.cylinders[at], row[3])
    }
  }

  for at, it in station.boat.banks {
    row = summary_row(text, it.name) else panic("every bank has a row")
    if text.contains("Open bank {it.name} ") {
      expect rack.banks[at].density() > density_at(rack.store, number(row[2]) + 0.1)
    } else {
      expect_reading(rack.store, rack.banks[at], row[2])
    }
  }
}

test "with warmer banks, the air can stop flowing before a cylinder that's called full is" {
  station = station_of(["bank A 50 L 245 bar", "cylinder 1 12 L 30 bar rated 197 bar"])
  text = report(station, best_plan(station))
  expect text.contains("STOP and close at 197.0 bar") and text.contains("1 full, 0 short.")

  var rack = Rack(station.boat, banks_at: 55)
  expect rack.work(station.boat, text) == []
  expect density_at(rack.deck, 193.0) < rack.cylinders[0].density() < density_at(rack.deck, 196.0)
}

// Closes each valve at its reading but this step's, with the banks at the filling temperature.
fn overfills_if_left_open(boat: Boat, text: Str, step: Int) -> List<Int> {
  lines = text.lines().map(line => {
    if line.contains(" {step}.  Open") { line.replace("close at", "left open") } else { "{line}" }
  })

  expect lines != text.lines().map(line => "{line}")
  var rack = Rack(boat, boat.filling)
  rack.work(boat, lines.join("\n"))
}

test "on ordinary boats, a valve without a STOP may be left open after others closed as told" {
  station = random_station(each(0..5), 3, 6)
  text = report(station, best_plan(station, work: 5_000))
  for at, line in text.lines().filter(it => it.contains("Open bank")) {
    if not line.contains("STOP") {
      expect overfills_if_left_open(station.boat, text, at + 1) == []
    }
  }
}

// The owner has settled that "safe if left open" assumes that a step starts as planned.
test "air that a rounded reading leaves in a bank can carry a later open valve past the rating" {
  station = station_of([
    "bank A 50 L 230 bar",
    "bank B 3 L 300 bar",
    "cylinder 1 15 L 10 bar rated 177 bar",
    "cylinder 2 12 L 30 bar rated 144.1 bar",
  ])

  text = report(station, best_plan(station))
  expect text.contains("3.  Open bank A  close at 144.0 bar")
  expect overfills_if_left_open(station.boat, text, 3) == [3, 4]  // Step 4 finds it already over.

  // It's safe to close every valve as told, or to leave all those without a STOP open.
  var rack = Rack(station.boat, station.boat.filling)
  expect rack.work(station.boat, text) == []
  follow(station.boat, text)
}
