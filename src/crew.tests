// A model of the crew: it follows the printed page, works out each step from the gas equation in
// floats, and checks the spec's rules on what it reads. It shares only that equation with the code,
// and it accounts for every word on the page. Its banks are at the filling temperature, and it
// leaves open each valve that doesn't say STOP, which has to be safe and gives the plan's exact
// figures.
import ./air { Air }
import ./boat { Boat, Cylinder }
import ./gas { Bar, Liters }

pub data Tank { liters: F64, moles: F64 }

pub fn Tank.new(air: Air, volume: Liters, pressure: Bar) -> Tank {
  Tank { liters: F64(volume), moles: F64(volume) * density_at(air, F64(pressure)) }
}

pub fn Tank.density(self) -> F64 { @moles / @liters }

pub fn density_at(air: Air, gauge: F64) -> F64 { air.density(gauge + 1.0, 0.0) }

pub fn number(word: Str) -> F64 {
  word.trim_chars(ascii_set("()")).to_float() else panic("not a number")
}

// A printed pressure is rounded down to 0.1 bar. The rest of the margin is for whole nanomoles.
pub fn expect_reading(air: Air, tank: Tank, word: Str) {
  expect density_at(air, number(word) - 0.005)
    <= tank.density()
    <= density_at(air, number(word) + 0.105)
}

// The lines that haven't been read yet, with one space between words.
type Page { lines: Deque<Text> }

fn Page.new(text: Str) -> Page {
  var lines = Deque<Text>()
  for line in text.lines() {
    if not line.is_blank() { lines.push_back(line.words().list().join(" ")) }
  }

  Page { lines }
}

fn Page.is_at(self, start: Str) -> Bool { @lines.first() is some(line) and line.starts_with(start) }

// Expects the next line to have this form, and returns the words that stand for its underscores.
fn Page.read(edit self, form: Str) -> ignorable List<Text> {
  line = @lines.pop_front() else panic("the page ends too soon")
  words = line.words().list()
  var blanks = List<Text>(), filled = form.words().list()
  for at, word in words {
    if filled.get(at) == "_" {
      blanks.push(word)
      filled[at] = word
    }
  }

  expect line == filled.join(" ")
  blanks
}

// The banks and cylinders are in the sheet's order.
type Crew { boat: Boat, deck: Air, sea: Air, banks: List<Tank>, cylinders: List<Tank> }

pub fn follow(boat: Boat, text: Str) {
  deck = Air(F64(boat.filling))
  var page = Page(text)
  var crew = Crew {
    boat,
    deck,
    sea: Air(F64(boat.sea)),
    banks: boat.banks.map(it => Tank(deck, it.volume, it.pressure)),
    cylinders: boat.cylinders.map(it => Tank(deck, it.volume, it.pressure)),
  }

  crew.read_warnings(edit page)
  crew.follow_checklist(edit page)
  crew.read_summary(edit page)
  crew.read_banks(edit page)
  crew.read_totals(edit page)
  expect page.lines.first() == none
}

// The highest reading on deck that's within the rating both there and in the sea.
fn Crew.stop(self, cylinder: Cylinder) -> Bar {
  most = min(density_at(@deck, F64(cylinder.rated)), density_at(@sea, F64(cylinder.rated)))
  var safe = 0, too_high = cylinder.rated.units + 1
  while safe + 1 < too_high {
    tenths = (safe + too_high) / 2
    if density_at(@deck, F64(Bar.units(tenths))) <= most {
      safe = tenths
    } else {
      too_high = tenths
    }
  }

  Bar.units(safe)
}

// The moles that would bring a cylinder to its stop, or none if it's full.
fn Crew.missing(self, at: Size) -> F64? {
  tank = @cylinders[at]
  gap = density_at(@deck, F64(@stop(@boat.cylinders[at]))) - tank.density()
  if gap > 1e-9 { gap * tank.liters } else { none }
}

fn Crew.read_warnings(self, edit page: Page) {
  for it in @boat.cylinders {
    if it.is_overdue {
      page.read("DO NOT FILL cylinder {it.name}: it's overdue for testing.")
    }

    if it.pressure > @stop(it) {
      page.read("WARNING: cylinder {it.name} is already above its safe {@stop(it)} bar.")
    }
  }

  if @boat.sea > @boat.filling {
    page.read("The sea is warmer than the filling, so fills stop below the rated pressure.")
  }
}

fn Crew.follow_checklist(edit self, edit page: Page) {
  page.read("VALVE CHECKLIST, at {@boat.filling} C")
  if not page.is_at("Close") {
    page.read("There's nothing to connect.")
    return
  }

  page.read(
    "Close each valve when the cylinder reads the pressure shown, or sooner if the air stops flowing."
  )
  expect page.is_at("Connect")
  var step = 0
  while page.is_at("Connect") {
    blanks = page.read("Connect cylinder _ at _ bar. Never go above _ bar.")
    at = @boat.cylinders.find_where(it => "{it.name}," == blanks[0]) else panic("no such cylinder")
    expect not @boat.cylinders[at].is_overdue
    expect_reading(@deck, @cylinders[at], blanks[1])
    expect blanks[2] == "{@stop(@boat.cylinders[at])}"
    expect page.is_at("[ ]")
    while page.is_at("[ ]") {
      step += 1
      @follow_step(edit page, step, at)
    }
  }
}

fn Crew.follow_step(edit self, edit page: Page, step: Int, connected: Size) {
  says_stop = page.lines[0].contains(" STOP and ")
  closing = if says_stop { "STOP and close" } else { "close" }
  blanks = page.read("[ ] {step}. Open bank _ {closing} at _ bar (bank _ -> _")
  [name, reached, before, after] = blanks[..] else panic("the form has four blanks")
  opened = @boat.banks.find_where(it => it.name == name) else panic("no such bank")
  stop = F64(@stop(@boat.cylinders[connected]))
  edit bank = @banks[opened]
  edit cylinder = @cylinders[connected]
  expect_reading(@deck, bank, before)
  expect bank.density() > cylinder.density()

  expect says_stop == (number(reached) == stop)
  density = if says_stop {
    density_at(@deck, stop)
  } else {
    (bank.moles + cylinder.moles) / (bank.liters + cylinder.liters)
  }

  expect density <= density_at(@deck, stop) + 1e-4
  moved = density * cylinder.liters - cylinder.moles
  bank.moles -= moved
  cylinder.moles += moved
  expect moved > 0.0 and bank.density() >= cylinder.density() - 1e-4
  expect_reading(@deck, cylinder, reached)
  expect_reading(@deck, bank, after)
}

fn Crew.read_summary(self, edit page: Page) {
  page.read("SUMMARY, in bar")
  page.read("Cylinder Status Rated At {@boat.filling} C In the sea at {@boat.sea} C Top up to")
  for at, it in @boat.cylinders {
    if it.is_overdue { continue }
    is_full = @missing(at) is none
    blanks = page.read(
      if is_full {
        "{it.name} full {it.rated} _ _"
      } else {
        "{it.name} short {it.rated} _ _ {@stop(it)}"
      }
    )

    expect_reading(@deck, @cylinders[at], blanks[0])
    expect_reading(@sea, @cylinders[at], blanks[1])
    expect is_full == (number(blanks[0]) >= F64(@stop(it)))
  }
}

fn Crew.read_banks(self, edit page: Page) {
  if not @banks.is_empty() { page.read("Bank Before After") }
  for at, it in @boat.banks {
    expect_reading(@deck, @banks[at], page.read("{it.name} {it.pressure} _")[0])
  }
}

fn Crew.read_totals(self, edit page: Page) {
  var full = 0, missing = List<F64>()
  for at, it in @boat.cylinders {
    if it.is_overdue { continue }
    if @missing(at) is some(moles) { missing.push(moles) } else { full += 1 }
  }

  page.read("{full} full, {missing.size} short.")
  if missing.is_empty() {
    page.read("Compressor time remaining: none.")
    return
  }

  has_hours = page.lines[0].contains(" h ")
  blanks =
    page.read("Compressor time remaining: {if has_hours { "_ h" } else { "" }} _ min at _ L/min.")
  numbers = blanks.map(word => number(word))
  minutes = if has_hours { numbers[0] * 60.0 + numbers[1] } else { numbers[0] }
  expect numbers.last() == F64(@boat.compressor)

  needed = missing.sum() * 24.046 / F64(@boat.compressor)  // A mole of free air is 24.046 L.
  expect needed * 0.9999 - 0.001 <= minutes <= needed * 1.0001 + 1.001
}
