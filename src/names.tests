// These go through the sheet's reader, since that's where matching a name has its effect.
import ./helpers { read_boat, read_day, refusal, settings, tank }

test "an invisible character doesn't make an overdue cylinder a new one" {
  twin = each("A1\u{200b}", "\u{feff}A1", "A\u{ad}1", "a1\u{fe0f}")
  expect refusal("cylinder A1 {tank} overdue\ncylinder {twin} {tank}")
    == "line 5: cylinder {twin} is listed twice"
}

test "a blank that Unicode doesn't call ignorable doesn't make an overdue cylinder a new one" {
  twin = each("A1\u{2800}", "A1\u{fff9}", "A1\u{fffc}")
  expect refusal("cylinder A1 {tank} overdue\ncylinder {twin} {tank}")
    == "line 5: cylinder {twin} is listed twice"
}

test "a name that would print as a blank is refused" {
  expect refusal("cylinder \u{200b} {tank} overdue")
    == "line 4: a name has to have a visible character in it"
}

// Every character that Unicode gives no shape, or whose shape is a blank. Private and unassigned
// ones are too many, so only the ends of their ranges are here.
fn shapeless_chars() -> List<Char> {
  var codes: List<Int> = [0x2800, 0xfffc, 0x16fe4, 0x1d159]
  for property in ["Default_Ignorable_Code_Point", "Control", "Format", "Separator"] {
    for ends in ranges(property).chunks(2) {
      for code in ends[0]..=ends[1] { codes.push(code) }
    }
  }

  (codes + ranges("Private_Use") + ranges("Unassigned")).filter_map(code => Char.of(u32(code)))
}

fn ranges(property: Str) -> List<Int> {
  unicode.property_ranges(property) else panic("Unicode has this property")
}

test "no character without a shape makes a name, or tells two names apart" {
  (keyword, size) = each(("bank", "50 L 9 bar"), ("cylinder", tank))
  for c in shapeless_chars() {
    for name in ["{c}", "{c}A1", "A{c}1", "A1{c}"] {
      expect refusal("{keyword} A1 {size}\n{keyword} {name} {size}") != "accepted"
    }
  }
}

// The name in each case, by Unicode's rules and by those of Turkish, with its accents joined to
// their letters or typed apart.
fn in_every_case(name: Str) -> List<Text> {
  // A Greek iota subscript becomes a letter of its own in capitals. It has to come after the
  // accents first, or one of them would move onto that letter, and so make another name.
  apart = unicode.nfd(name)
  if apart != name and apart.contains("\u{345}") { return in_every_case(apart) }

  cases = [
    unicode.upper(name),
    unicode.lower(name),
    unicode.upper(name.replace("i", "İ")),
    unicode.lower(name.replace("I", "ı").replace("İ", "i")),
  ]

  cases.flat_map(it => [unicode.nfc(it), unicode.nfd(it)])
}

test "whatever the case of its letters, a name is the same cylinder, bank or round" {
  accent = each("", "\u{301}", "\u{307}", "\u{323}")
  for ends in ranges("Cased").chunks(2) {
    for code in ends[0]..=ends[1] {
      name = unicode.nfc("{Char.of(u32(code)) else panic("a letter is a character")}{accent}7")
      for twin in Set.of(in_every_case(name)) { expect_same_name(name, twin) }
    }
  }
}

fn expect_same_name(name: Str, twin: Str) {
  (marked, unmarked) = ("cylinder {name} {tank} overdue", "cylinder {twin} {tank}")
  expect refusal("{marked}\n{unmarked}") == "line 5: cylinder {twin} is listed twice"
  expect refusal("bank {name} 5 L 9 bar\nbank {twin} 5 L 9 bar")
    == "line 5: bank {twin} is listed twice"
  expect refusal("round {name}\nround {twin}") == "line 5: round {twin} is listed twice"

  day = read_day(settings + "round a\n{marked}\nround b\n{unmarked}")
  [:round(first), :round(second)] = day.events[..] else panic("the day has two rounds")
  expect first.listings[0].key == second.listings[0].key
}

test "names that look different are different" {
  names = ["1", "#1", "1.", "1*", "e", "é", "مريم", "مَريم", "🐟", "🐙", "★", "⠁"]
  expect refusal(names.map(name => "bank {name} 50 L 9 bar").join("\n")) == "accepted"
}

test "i, I, ı and İ are one letter, but another accent or a look-alike makes another name" {
  expect_same_name("Al{each("i", "I", "ı", "İ")}", "Al{each("i", "I", "ı", "İ")}")
  names = ["i", "í", "ï", "iz", "iż", "A-1", "A\u{2010}1", "Νίκος", "ΝΙΚΟΣ"]
  expect refusal(names.map(name => "cylinder {name} {tank}").join("\n")) == "accepted"
}

test "marking one spelling of a number overdue doesn't mark another" {
  boat = read_boat(
    settings + """
      cylinder 7 12 L 50 bar rated 232 bar overdue
      cylinder 07 12 L 50 bar rated 232 bar
      cylinder #7 12 L 50 bar rated 232 bar
      """
  )

  expect boat.cylinders.map(it => it.is_overdue) == [true, false, false]
}
