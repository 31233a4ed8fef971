// Reads the crew's sheet, which has a line for each bank, cylinder, setting and event.
//
// Nothing on a line is ever skipped, since what's skipped could be a misspelled "overdue". For the
// same reason, a comment has to have a line to itself.
import unicode
import ./boat {
  Bank, Boat, Cylinder, Day, Event, Gauge, Listing, LitersPerMinute, Minutes, Rating, Round, Target,
}
import ./gas { Bar, Celsius, Liters, Temperature }
import ./names { as_seen }
import ./valve { Volume }

pub type Job = single(Boat) | day(Day)
pub data SheetError { message: Text }

table Keyword | form: Str {
  filling     | "filling 35 C"
  sea         | "sea 26 C"
  compressor  | "compressor 250 L/min"
  target      | "target 200 bar"
  bank        | "bank NAME 50 L 300 bar [rated 300 bar]"
  cylinder    | "cylinder NAME 12 L 50 bar rated 232 bar [overdue]"
  round       | "round NAME"
  charge      | "charge 45 min"
}

// What one line says.
type Line =
  | filling(Temperature)
  | sea(Temperature)
  | compressor(LitersPerMinute)
  | target(Target)
  | bank(Bank)
  | entry(Entry)

// The lines whose order matters in a day.
type Entry = cylinder(Cylinder) | round(Text) | charge(Minutes) | charge_as_needed

// What has been read so far. The sets have each name as it's seen.
type Sheet {
  filling: Temperature? = none,
  sea: Temperature? = none,
  compressor: LitersPerMinute? = none,
  target: Target? = none,
  banks: List<Bank> = [],
  first_unrated_line: Int? = none,
  entries: List<(Int, Entry)> = [],  // Each has its line's number.
  bank_names: Set<Text> = Set(),
  round_names: Set<Text> = Set(),
  cylinder_names: Set<Text> = Set(),  // Only those since the last round or charge.
}

pub fn read(text: Str) -> Job {
  var sheet = Sheet {}
  for index, line in text.trim_prefix("\u{feff}").lines() {
    sheet.add_line(index + 1, line) catch e { fail on_line(index + 1, e.message) }
  }

  var boat = Boat {
    filling: sheet.filling else fail missing(:filling),
    sea: sheet.sea else fail missing(:sea),
    compressor: sheet.compressor else fail missing(:compressor),
    target: sheet.target,
    banks: sheet.banks,
    cylinders: [],
  }

  if not sheet.is_day() {
    for (_, entry) in sheet.entries {
      if entry is :cylinder(cylinder) { boat.cylinders.push(cylinder) }
    }

    return :single(boat)
  }

  if sheet.first_unrated_line is some(line) {
    fail on_line(line, `in a day, a bank's line has to end with a rating, such as "rated 300 bar"`)
  }

  :day(Day { boat, events: events_of(sheet.entries) })
}

fn events_of(entries: [(Int, Entry)]) -> List<Event> {
  var events = List<Event>(), first_listings = Map<Text, (Int, Cylinder)>()
  for at, (line, entry) in entries {
    match entry {
      :round(title) => {
        if entries.get(at + 1) is not some((_, :cylinder(_))) {
          fail on_line(line, "round {title} has no cylinders")
        }

        events.push(:round(Round { name: title, listings: [] }))
      }
      :charge(minutes) => events.push(:charge(minutes))
      :charge_as_needed => {
        (next_line, next) =
          entries.get(at + 1) else fail on_line(line, "a round has to follow this charge")
        if next is :charge(_) | :charge_as_needed {
          fail on_line(
            line,
            "a round has to follow this charge, before the one on line {next_line}",
          )
        }

        events.push(:charge_as_needed)
      }
      :cylinder(cylinder) => {
        key = as_seen(cylinder.name)
        (first_line, first) = first_listings.get_or_insert(key, (line, cylinder))
        if (cylinder.volume, cylinder.rated) != (first.volume, first.rated) {
          fail on_line(
            line,
            "cylinder {cylinder.name} has another size or rating on line {first_line}",
          )
        }

        if edit events.last() is some(:round(round)) {
          round.listings.push(Listing { key, cylinder })
        } else {
          fail on_line(line, "cylinder {cylinder.name} isn't in a round")
        }
      }
    }
  }

  events
}

fn on_line(line: Int, message: Str) -> SheetError {
  SheetError { message: "line {line}: {message}" }
}

fn missing(keyword: Keyword) -> SheetError {
  SheetError { message: "a line such as \"{keyword.form}\" is missing" }
}

fn Sheet.is_day(self) -> Bool { @entries.any(((_, entry)) => entry is not :cylinder(_)) }

fn Sheet.add_line(edit self, line_number: Int, text: Str) {
  line = read_line(text) else return
  match take line {
    :filling(degrees) => set_once(edit @filling, :filling, degrees)
    :sea(degrees) => set_once(edit @sea, :sea, degrees)
    :compressor(rate) => set_once(edit @compressor, :compressor, rate)
    :target(bar) => set_once(edit @target, :target, bar)
    :bank(bank) => {
      list_once(edit @bank_names, :bank, bank.name)
      if bank.rated is none and @first_unrated_line is none { @first_unrated_line = line_number }
      @banks.push(bank)
    }
    :entry(entry) => @add_entry(line_number, entry)
  }
}

// A cylinder that's listed twice could be marked overdue on just one of its lines. In a day, it may
// be listed again after each round or charge line.
fn Sheet.add_entry(edit self, line_number: Int, take entry: Entry) {
  match entry {
    :cylinder(cylinder) => list_once(edit @cylinder_names, :cylinder, cylinder.name)
    :round(title) => {
      list_once(edit @round_names, :round, title)
      @cylinder_names = Set()
    }
    :charge(_) | :charge_as_needed => @cylinder_names = Set()
  }

  @entries.push((line_number, entry))
}

fn set_once<T>(edit setting: T?, keyword: Keyword, take value: T) {
  if setting is not none {
    fail SheetError { message: "{keyword.name} is listed twice" }
  }

  setting = value
}

fn list_once(edit listed: Set<Text>, keyword: Keyword, name: Str) {
  key = as_seen(name)
  if listed.has(key) {
    fail SheetError { message: "{keyword.name} {name} is listed twice" }
  }

  listed.add(key)
}

// Returns none for a blank line or a comment.
fn read_line(text: Str) -> Line? {
  words = unicode.words(text)
  if words.is_empty() { return none }
  if words[0].starts_with("#") {
    check_comment(text)
    return none
  }

  line = line_of(words)
  check_overdue_name(line)
  line
}

fn line_of(words: [Str]) -> Line {
  keyword = Keyword.from_name(words[0].lower_ascii()) else fail SheetError {
    message: "expected filling, sea, compressor, target, bank, cylinder, round or charge, but found \"{words[0]}\"",
  }

  lowered = words[1..].map(word => word.lower_ascii())
  match (keyword, lowered.map(word => word[..])[..]) {
    (:filling, [degrees, "c" | "°c"]) => :filling(temperature(degrees))
    (:sea, [degrees, "c" | "°c"]) => :sea(temperature(degrees))
    (:compressor, [rate, "l/min"]) => :compressor(compressor_rate(rate))
    (:target, [bar, "bar"]) => :target(target_pressure(bar))
    (:bank, [_, liters, "l", bar, "bar"]) => :bank(bank_of(words[1], liters, bar, rated: none))
    (:bank, [_, liters, "l", bar, "bar", "rated", rated, "bar"]) =>
      :bank(bank_of(words[1], liters, bar, rated))
    (:cylinder, [_, liters, "l", bar, "bar", "rated", rated, "bar"]) =>
      :entry(:cylinder(cylinder_of(words[1], liters, bar, rated, is_overdue: false)))
    (:cylinder, [_, liters, "l", bar, "bar", "rated", rated, "bar", "overdue"]) =>
      :entry(:cylinder(cylinder_of(words[1], liters, bar, rated, is_overdue: true)))
    (:round, [_]) => :entry(:round(name(words[1])))
    (:charge, [minutes, "min"]) => :entry(:charge(charge_time(minutes)))
    (:charge, ["as", "needed"]) => :entry(:charge_as_needed)
    (:charge, _) => fail SheetError {
      message: "expected a line such as \"{keyword.form}\" or \"charge as needed\"",
    }
    else => fail SheetError { message: "expected a line such as \"{keyword.form}\"" }
  }
}

fn bank_of(word: Str, liters: Str, bar: Str, rated: Str?) -> Bank {
  Bank {
    name: name(word),
    volume: volume(liters),
    pressure: gauge(bar),
    rated: if rated is some(most) { rating(most) } else { none },
  }
}

fn cylinder_of(word: Str, liters: Str, bar: Str, rated: Str, is_overdue: Bool) -> Cylinder {
  Cylinder {
    name: name(word),
    volume: volume(liters),
    pressure: gauge(bar),
    rated: rating(rated),
    is_overdue,
  }
}

// Only LF ends a line here, but an editor may break at these too. What follows one would look like
// a line of its own, and be skipped with the comment.
fn check_comment(line: Str) {
  if unicode.trim(line).chars.any(c => c is '\u{b}'..='\r' | '\u{85}' | '\u{2028}' | '\u{2029}') {
    fail SheetError { message: "a comment has an unusual line break in it" }
  }
}

// A name such as 7(overdue) may be meant as the mark, so it's refused unless its line has the mark.
fn check_overdue_name(line: Line) {
  only_cylinders = "name can't say overdue, since only a cylinder's line can be marked"
  match line {
    :entry(:cylinder(cylinder))
      if not cylinder.is_overdue and says_overdue(cylinder.name) => fail SheetError {
        message: `the name says overdue, so the line has to end with "overdue"`,
      }
    :bank(bank) if says_overdue(bank.name) => fail SheetError {
      message: "a bank's {only_cylinders}",
    }
    :entry(:round(title)) if says_overdue(title) => fail SheetError {
      message: "a round's {only_cylinders}",
    }
    else => {}
  }
}

fn says_overdue(name: Str) -> Bool { as_seen(name).contains("overdue") }

fn name(word: Str) -> Text {
  if word.chars.any(c => c.is_unsafe_to_print()) {
    fail SheetError { message: "a name can't have a control character in it" }
  }

  if as_seen(word).is_empty() {
    fail SheetError { message: "a name has to have a visible character in it" }
  }

  word
}

// `D.read` alone would take 1.200 for 1.2, though it may mean 1,200, and a mistyped 1e2 for 100.
fn number<D: Decimal>(word: Str) -> D {
  (_, fraction) = word.cut('.')
  is_plain = (fraction else "").size <= 1 and not word.bytes.any(c => c.is_letter())
  if is_plain and D.read(word) is some(value) { return value }
  fail SheetError {
    message: "expected a number with at most one decimal place, but found \"{word}\"",
  }
}

fn temperature(word: Str) -> Temperature {
  Temperature.of(number<Celsius>(word))
    else fail SheetError { message: "a temperature has to be from -20 to 80 C" }
}

fn volume(word: Str) -> Volume {
  Volume.of(number<Liters>(word))
    else fail SheetError { message: "a size has to be from 0.1 to 100000 L" }
}

fn gauge(word: Str) -> Gauge {
  Gauge.of(number<Bar>(word))
    else fail SheetError { message: "a pressure has to be from 0 to 500 bar" }
}

fn rating(word: Str) -> Rating {
  Rating.of(number<Bar>(word))
    else fail SheetError { message: "a rated pressure has to be from 1 to 500 bar" }
}

fn target_pressure(word: Str) -> Target {
  Target.of(number<Bar>(word))
    else fail SheetError { message: "a target has to be from 1 to 500 bar" }
}

fn compressor_rate(word: Str) -> LitersPerMinute {
  LitersPerMinute.of(number<Liters>(word))
    else fail SheetError { message: "the compressor's rate has to be from 1 to 100000 L/min" }
}

type Tenths = Decimal(1)

fn charge_time(word: Str) -> Minutes {
  tenths = number<Tenths>(word).units
  if tenths % 10 == 0 and Minutes.of(tenths / 10) is some(minutes) { return minutes }
  fail SheetError { message: "a charge has to be whole minutes, from 1 to 1440" }
}
