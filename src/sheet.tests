import ./helpers { read_boat, read_day, refusal, settings, tank }

test "reads a sheet, in any case and order, with comments and Windows line ends" {
  lines = [
    "\u{feff}# Tuesday",
    "Bank Aft 50 l 300 BAR",
    "",
    "  cylinder #7\t11.1 L 0 bar rated 206.8 bar",
    "cylinder مريم 15 L 40 bar rated 232 bar OVERDUE",
    "sea 26.5 °C",
    "filling -3 c",
    "compressor 250 L/min",
  ]

  expect read_boat(lines.join("\r\n")) == Boat {
    filling: -3,
    sea: 26.5,
    compressor: 250,
    banks: [Bank { name: "Aft", volume: 50, pressure: 300 }],
    cylinders: [
      Cylinder { name: "#7", volume: 11.1, pressure: 0, rated: 206.8, is_overdue: false },
      Cylinder { name: "مريم", volume: 15, pressure: 40, rated: 232, is_overdue: true },
    ],
  }
}

test "any sheet that's written out reads back the same" (boat: Boat) {
  var named = boat
  var text = "filling {boat.filling} C\nsea {boat.sea} C\ncompressor {boat.compressor} L/min\n"
  if boat.target is some(bar) { text += "target {bar} bar\n" }
  for at, edit bank in named.banks {
    bank.name = "B{at}"
    rated = if bank.rated is some(bar) { "rated {bar} bar" } else { "" }
    text += "bank {bank.name} {bank.volume} L {bank.pressure} bar {rated}\n"
  }

  for at, edit it in named.cylinders {
    it.name = "C{at}"
    mark = if it.is_overdue { "overdue" } else { "" }
    text += "cylinder {it.name} {it.volume} L {it.pressure} bar rated {it.rated} bar {mark}\n"
  }

  expect read_boat(text) == named
}

test "a mark that might mean overdue is never passed over" {
  mark = each("overdeu", "# overdue", "overdue!", "overdue no", "(overdue)")
  expect refusal("cylinder 1 {tank} {mark}")
    == `line 4: expected a line such as "cylinder NAME 12 L 50 bar rated 232 bar [overdue]"`
}

test "a cylinder that's called overdue isn't taken for one that may be filled" {
  expect refusal("cylinder {each("7(overdue)", "7-Overdue", "OVERDUE")} {tank}")
    == `line 4: the name says overdue, so the line has to end with "overdue"`
}

test "a cylinder with overdue anywhere on its line is never one that may be filled" {
  line = "cylinder A7 {tank}"
  word = each("overdue", "OverDue", "over\u{ad}due")
  (before, after) = each(("", ""), (" ", " "), (" ", ""), ("", " "), ("-", ""), ("(", ")"))
  for at in 0..=line.size {
    boat = read_boat(settings + "{line[..at]}{before}{word}{after}{line[at..]}") catch _ {
      continue
    }

    expect boat.cylinders.map(it => it.is_overdue) == [true]
  }
}

test "on any kind of line, the word overdue either marks a cylinder or has that line refused" {
  keyword = each(Keyword.all)
  line = keyword.form.replace(" [overdue]", "").replace("[", "").replace("]", "")
  word = each("overdue", "OverDue", "over\u{ad}due")
  (before, after) = each(("", ""), (" ", " "), (" ", ""), ("", " "), ("-", ""), ("(", ")"))
  for at in 0..=line.size {
    text = "{line[..at]}{before}{word}{after}{line[at..]}\ncylinder last {tank}\n{settings}"
    job = read(text) catch e {
      expect e.message.starts_with("line 1: ")
      continue
    }

    expect job is :single(boat) and boat.cylinders.map(it => it.is_overdue) == [true, false]
  }
}

test "a round or a bank that's called overdue is refused" {
  morning = "bank A 50 L 300 bar rated 300 bar\nround morning\ncylinder 1 {tank}\n"
  expect refusal(morning + "round overdue\ncylinder 2 {tank}")
    == "line 7: a round's name can't say overdue, since only a cylinder's line can be marked"
  expect refusal("bank A(Overdue) 50 L 300 bar{each("", " rated 300 bar")}\ncylinder 1 {tank}")
    == "line 4: a bank's name can't say overdue, since only a cylinder's line can be marked"
}

test "a name may say overdue if its line does too" {
  boat = read_boat(settings + "cylinder 7(overdue) {tank} overdue")
  expect boat.cylinders.map(it => (it.name, it.is_overdue)) == [("7(overdue)", true)]
}

test "nothing may be listed twice" {
  expect refusal("cylinder a1 {tank} overdue\ncylinder A1 {tank}")
    == "line 5: cylinder A1 is listed twice"
  expect refusal("bank 1 50 L 9 bar\nbank 1 50 L 9 bar") == "line 5: bank 1 is listed twice"
  expect refusal("sea 20 C") == "line 4: sea is listed twice"
  expect refusal("bank 1 50 L 9 bar\ncylinder 1 {tank}") == "accepted"
}

test "a wrong word, unit or number is refused" {
  expect refusal("tank 1")
    == `line 4: expected filling, sea, compressor, target, bank, cylinder, round or charge, but found "tank"`
  expect refusal("bank A 50 L 3000 psi")
    == `line 4: expected a line such as "bank NAME 50 L 300 bar [rated 300 bar]"`
  expect refusal("bank A 11.15 L 300 bar")
    == `line 4: expected a number with at most one decimal place, but found "11.15"`
  expect refusal("bank A\u{1b} 50 L 300 bar")
    == "line 4: a name can't have a control character in it"
  expect refusal("bank A 0 L 300 bar") == "line 4: a size has to be from 0.1 to 100000 L"
  expect refusal("bank A 50 L 500.1 bar") == "line 4: a pressure has to be from 0 to 500 bar"
  expect refusal("bank A 50 L -1 bar") == "line 4: a pressure has to be from 0 to 500 bar"
  expect refusal("cylinder 1 12 L 0 bar rated 3000 bar")
    == "line 4: a rated pressure has to be from 1 to 500 bar"
  expect refusal("filling 95 C") == "line 4: a temperature has to be from -20 to 80 C"
  expect refusal("compressor 0 L/min")
    == "line 4: the compressor's rate has to be from 1 to 100000 L/min"
}

test "of two mistakes on a line, a wrong word comes before the mark, and the mark before a repeat" {
  expect refusal(each("bank overdue 0 L 9 bar", "cylinder overdue 0 L 9 bar rated 0 bar"))
    == "line 4: a size has to be from 0.1 to 100000 L"
  expect refusal("bank overdue 5 L 9 bar rated 0 bar")
    == "line 4: a rated pressure has to be from 1 to 500 bar"
  expect refusal("cylinder overdue {tank} overdue\ncylinder overdue {tank}")
    == `line 5: the name says overdue, so the line has to end with "overdue"`
}

test "a bank's rating is from 1 to 500 bar" {
  expect refusal("bank A 50 L 9 bar rated {each("1", "500")} bar") == "accepted"
  expect refusal("bank A 50 L 9 bar rated {each("0.9", "500.1")} bar")
    == "line 4: a rated pressure has to be from 1 to 500 bar"
}

test "a thousands point or a stray e doesn't make a number another one" {
  liters = each("1.200", "1e2")
  expect refusal("bank A {liters} L 300 bar")
    == "line 4: expected a number with at most one decimal place, but found \"{liters}\""
}

// Every word of this many characters, out of a few that numbers are written with.
fn spellings(size: Size) -> List<Text> {
  if size == 0 { return [""] }
  spellings(size - 1).flat_map(start => "01.E+".char_list().map(c => "{start}{c}"))
}

// The tenths in a word of digits that has at most one of them after its point.
fn tenths_in(word: Str) -> Int? {
  (whole, point) = word.trim_prefix("+").cut('.')
  fraction = point else ""
  if fraction.size > 1 { return none }
  Int(try (whole + fraction).parse_digits(10)) * if fraction.is_empty() { 10 } else { 1 }
}

test "each number on a sheet is read as it's written, or else refused" {
  form =
    "filling _ C\nsea _ C\ncompressor _ L/min\nbank A _ L _ bar\ncylinder 1 _ L _ bar rated _ bar"
  parts = form.split('_').list()
  place = each(0..8)
  for word in spellings(each(1..=5)) {
    written = tenths_in(word)
    text = parts[..place + 1].join("1") + word + parts[place + 1..].join("1")
    boat = read_boat(text) catch _ {
      expect written is not some(10..=800)  // From 1 to 80 is in range for all of them.
      continue
    }

    (bank, it) = (boat.banks[0], boat.cylinders[0])
    numbers: List<Int> = [
      boat.filling.units,
      boat.sea.units,
      boat.compressor.units,
      bank.volume.units,
      bank.pressure.units,
      it.volume.units,
      it.pressure.units,
      it.rated.units,
    ]

    expect written == numbers[place]
  }
}

test "each setting is needed" {
  expect read("") fails SheetError { message: `a line such as "filling 35 C" is missing` }
  expect read("filling 35 C") fails SheetError { message: `a line such as "sea 26 C" is missing` }
  expect read("filling 35 C\nsea 26 C") fails SheetError {
    message: `a line such as "compressor 250 L/min" is missing`,
  }
}

test "a comment can't hide a line that an editor would show below it" {
  line_break = each("\r", "\u{b}", "\u{c}", "\u{85}", "\u{2028}", "\u{2029}")
  expect refusal("# aft deck{line_break}cylinder 1 {tank}")
    == "line 4: a comment has an unusual line break in it"
  expect refusal("{line_break}#\taft deck \u{200f}مريم{line_break}") == "accepted"
}

test "a round has the cylinders below it, and banks and settings may stand anywhere" {
  day = read_day("""
    sea 26 C
    ROUND Dawn
    bank A 50 L 180 bar rated 300 bar
    cylinder Red 12 L 50 bar rated 232 bar
    filling 35 C
    cylinder 2 15 L 20 bar rated 200 bar
    round A
    cylinder RED 12.0 L 60 bar rated 232 bar overdue
    compressor 250 L/min
    """)

  red = Cylinder { name: "Red", volume: 12, pressure: 50, rated: 232, is_overdue: false }
  two = Cylinder { name: "2", volume: 15, pressure: 20, rated: 200, is_overdue: false }
  later = Cylinder { ..red, name: "RED", pressure: 60, is_overdue: true }
  expect day.boat == read_boat(settings + "bank A 50 L 180 bar rated 300 bar")
  expect day.events == [
    :round(Round {
      name: "Dawn",
      listings: [Listing { key: "red", cylinder: red }, Listing { key: "2", cylinder: two }],
    }),
    :round(Round { name: "A", listings: [Listing { key: "red", cylinder: later }] }),
  ]
}

test "a day has to rate every bank" {
  wanted = `in a day, a bank's line has to end with a rating, such as "rated 300 bar"`
  expect refusal("bank A 5 L 9 bar\nbank B 5 L 9 bar\nround a\ncylinder 1 {tank}")
    == "line 4: {wanted}"
  expect refusal("round a\ncylinder 1 {tank}\nbank A 5 L 9 bar") == "line 6: {wanted}"
}

test "a round needs a cylinder, and a day's cylinder needs a round" {
  expect refusal("round a") == "line 4: round a has no cylinders"
  expect refusal("round a\nround b\ncylinder 1 {tank}") == "line 4: round a has no cylinders"
  expect refusal("cylinder 1 {tank}\nround a\ncylinder 1 {tank}")
    == "line 4: cylinder 1 isn't in a round"
}

test "rounds are named as banks are" {
  twin = each("a", "A", "a\u{200b}")
  expect refusal("round a\ncylinder 1 {tank}\nround {twin}\ncylinder 2 {tank}")
    == "line 6: round {twin} is listed twice"
  expect refusal("round \u{200b}") == "line 4: a name has to have a visible character in it"
  expect refusal(each("round", "round first dive"))
    == `line 4: expected a line such as "round NAME"`
}

test "a cylinder is listed once in a round, and always with the same size and rating" {
  morning = "round a\ncylinder Red {tank}\n"
  expect refusal(morning + "cylinder red {tank}") == "line 6: cylinder red is listed twice"
  other = each("12.1 L 50 bar rated 232 bar", "12 L 50 bar rated 231.9 bar")
  expect refusal(morning + "round b\ncylinder red {other}")
    == "line 7: cylinder red has another size or rating on line 5"
}

test "a bank or a setting can't be listed again in a later round" {
  bank = "bank A 5 L 9 bar rated 9 bar"
  expect refusal("{bank}\nround a\ncylinder 1 {tank}\n{bank}") == "line 7: bank A is listed twice"
  expect refusal("round a\ncylinder 1 {tank}\nsea 20 C") == "line 6: sea is listed twice"
}

test "a charge takes whole minutes, from 1 to 1440, and makes a sheet a day" {
  expect read_day(settings + "charge 1 min\nCHARGE 1440 MIN\ncharge 1.0 min").events
    == [:charge(1), :charge(1440), :charge(1)]
  expect refusal("charge {each("0", "-5", "1441", "1.5")} min")
    == "line 4: a charge has to be whole minutes, from 1 to 1440"
  expect refusal(each("charge", "charge 45", "charge 1 h", "charge 45 min A", "charge as need"))
    == `line 4: expected a line such as "charge 45 min" or "charge as needed"`
}

test "a charge ends a round" {
  expect refusal("round a\ncharge 5 min\ncylinder 1 {tank}") == "line 4: round a has no cylinders"
  expect refusal("round a\ncylinder 1 {tank}\ncharge 5 min\ncylinder 2 {tank}")
    == "line 7: cylinder 2 isn't in a round"
}

test "a round has to follow a charge as needed, before any other charge or the end" {
  round = "round a\ncylinder 1 {tank}"
  expect refusal("charge 5 min\nCharge As Needed\nbank A 5 L 9 bar rated 9 bar\n{round}")
    == "accepted"
  expect refusal("{round}\ncharge as needed\n# later")
    == "line 6: a round has to follow this charge"
  expect refusal("charge as needed\n\ncharge {each("5 min", "as needed")}\n{round}")
    == "line 4: a round has to follow this charge, before the one on line 6"
  expect refusal("charge as needed\ncylinder 2 {tank}\n{round}")
    == "line 5: cylinder 2 isn't in a round"
}

test "a target is optional, and is from 1 to 500 bar" {
  expect read_boat(settings).target == none
  expect read_boat(settings + "target 1 bar").target == 1
  expect read_boat(settings + "TARGET 180.5 Bar").target == 180.5
  expect read_boat(settings + "target 500 bar").target == 500
  expect refusal("target {each("-200", "0", "0.9", "500.1")} bar")
    == "line 4: a target has to be from 1 to 500 bar"
}

test "a target that's badly formed, or a second one, is refused" {
  expect refusal(each("target", "target 200", "target 2900 psi", "target 200 bar overdue"))
    == `line 4: expected a line such as "target 200 bar"`
  expect refusal("target 200.05 bar")
    == `line 4: expected a number with at most one decimal place, but found "200.05"`
  expect refusal("target 200 bar\ntarget 200 bar") == "line 5: target is listed twice"
  expect refusal("target 200 bar\nround a\ncylinder 1 {tank}\ntarget 190 bar")
    == "line 7: target is listed twice"
}

test "a target may stand anywhere in a day, and doesn't end a round" {
  lines = (settings + "charge as needed\nround a\ncylinder 1 {tank}\ncylinder 2 {tank}").lines()
  plain = read_day(lines.join("\n"))
  at = each(0..=lines.size)
  expect read_day((lines[..at] + ["target 200 bar"] + lines[at..]).join("\n"))
    == Day { ..plain, boat: Boat { ..plain.boat, target: 200 } }
}
