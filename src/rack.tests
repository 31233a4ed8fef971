// A second model of the crew, beside src/crew.tests. It has the real vessels, whose banks needn't
// be at the filling temperature. Their gauges can leave the plan, so it reads only what the page
// tells it to do.
import ./air { Air }
import ./boat { Boat }
import ./crew { Tank, density_at, number }
import ./gas { Temperature }

pub data Rack { deck: Air, store: Air, banks: List<Tank>, cylinders: List<Tank> }

pub fn Rack.new(boat: Boat, banks_at: Temperature) -> Rack {
  (deck, store) = (Air(F64(boat.filling)), Air(F64(banks_at)))
  Rack {
    deck,
    store,
    banks: boat.banks.map(it => Tank(store, it.volume, it.pressure)),
    cylinders: boat.cylinders.map(it => Tank(deck, it.volume, it.pressure)),
  }
}

// The cylinder's density if air flowed, in either direction, until the two gauges were equal.
fn Rack.level(self, bank: Tank, cylinder: Tank) -> F64 {
  var low = -1.0, high = 1000.0
  for _ in 0..40 {
    gauge = (low + high) / 2.0
    held = bank.liters * density_at(@store, gauge) + cylinder.liters * density_at(@deck, gauge)
    if held <= bank.moles + cylinder.moles { low = gauge } else { high = gauge }
  }

  density_at(@deck, low)
}

// Opens a valve until the cylinder reads `close_at`, if there is one, or the air stops flowing.
fn Rack.open(edit self, opened: Size, connected: Size, close_at: F64?) {
  var density = @level(@banks[opened], @cylinders[connected])
  edit cylinder = @cylinders[connected]
  if close_at is some(gauge) {
    density = min(density, max(density_at(@deck, gauge), cylinder.density()))
  }

  moved = density * cylinder.liters - cylinder.moles
  @banks[opened].moles -= moved
  cylinder.moles += moved
}

// The number that follows these words on a line.
fn number_after(line: Str, words: Str) -> F64? {
  (_, rest) = line.cut_text(words)
  number(try (try rest).words().first())
}

// Works through the checklist, and returns the steps that end with a gauge past its "Never go
// above".
pub fn Rack.work(edit self, boat: Boat, text: Str) -> List<Int> {
  var connected = 0, limit = 0.0, step = 0, overfills = List<Int>()
  for line in text.lines() {
    match line.words().list()[..] {
      ["Connect", "cylinder", name, ..] => {
        connected =
          boat.cylinders.find_where(it => "{it.name}," == name) else panic("no such cylinder")
        limit = number_after(line, "Never go above ") else panic("no limit")
      }
      ["[", "]", _, "Open", "bank", name, ..] => {
        step += 1
        opened = boat.banks.find_where(it => it.name == name) else panic("no such bank")
        @open(opened, connected, number_after(line, "close at "))
        if @cylinders[connected].density() > density_at(@deck, limit) + 1e-9 {
          overfills.push(step)
        }
      }
      else => {}
    }
  }

  expect step == text.count("Open bank")
  overfills
}
