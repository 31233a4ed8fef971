// Reads the crew's sheet, which has a line for each bank, cylinder and setting.
//
// Nothing on a line is ever skipped, since what's skipped could be a misspelled "overdue". For the
// same reason, a comment has to have a line to itself.
import unicode
import ./boat { Bank, Boat, Cylinder, Gauge, LitersPerMinute, Rating }
import ./gas { Bar, Celsius, Liters, Temperature }
import ./valve { Volume }

pub data SheetError { message: Text }

table Keyword | form: Str {
  filling     | "filling 35 C"
  sea         | "sea 26 C"
  compressor  | "compressor 250 L/min"
  bank        | "bank NAME 50 L 300 bar [rated 300 bar]"
  cylinder    | "cylinder NAME 12 L 50 bar rated 232 bar [overdue]"
}

// What has been read so far.
type Sheet {
  filling: Temperature? = none,
  sea: Temperature? = none,
  compressor: LitersPerMinute? = none,
  banks: List<Bank> = [],
  cylinders: List<Cylinder> = [],
  listed: Set<(Keyword, Text)> = Set(),
}

pub fn read(text: Str) -> Boat {
  var sheet = Sheet {}
  for index, line in text.trim_prefix("\u{feff}").lines() {
    sheet.add_line(line) catch e { fail SheetError { message: "line {index + 1}: {e.message}" } }
  }

  Boat {
    filling: sheet.filling else fail missing(:filling),
    sea: sheet.sea else fail missing(:sea),
    compressor: sheet.compressor else fail missing(:compressor),
    banks: sheet.banks,
    cylinders: sheet.cylinders,
  }
}

fn missing(keyword: Keyword) -> SheetError {
  SheetError { message: "a line such as \"{keyword.form}\" is missing" }
}

fn Sheet.add_line(edit self, line: Str) {
  words = unicode.words(line)
  if words.is_empty() { return }
  if words[0].starts_with("#") { return check_comment(line) }
  keyword = Keyword.from_name(words[0].lower_ascii()) else fail SheetError {
    message: "expected filling, sea, compressor, bank or cylinder, but found \"{words[0]}\"",
  }

  lowered = words[1..].map(word => word.lower_ascii())
  match (keyword, lowered.map(word => word[..])[..]) {
    (:filling, [degrees, "c" | "°c"]) => @filling = temperature(degrees)
    (:sea, [degrees, "c" | "°c"]) => @sea = temperature(degrees)
    (:compressor, [rate, "l/min"]) => @compressor = compressor_rate(rate)
    (:bank, [_, liters, "l", bar, "bar"]) =>
      @banks.push(Bank { name: name(words[1]), volume: volume(liters), pressure: gauge(bar) })
    (:bank, [_, liters, "l", bar, "bar", "rated", rated, "bar"]) => @banks.push(Bank {
      name: name(words[1]),
      volume: volume(liters),
      pressure: gauge(bar),
      rated: rating(rated),
    })
    (:cylinder, [_, liters, "l", bar, "bar", "rated", rated, "bar"])
      | (:cylinder, [_, liters, "l", bar, "bar", "rated", rated, "bar", "overdue"]) =>
        @cylinders.push(Cylinder {
          name: name(words[1]),
          volume: volume(liters),
          pressure: gauge(bar),
          rated: rating(rated),
          is_overdue: is_overdue(words[1], is_marked: lowered.last() == "overdue"),
        })
    else => fail SheetError { message: "expected a line such as \"{keyword.form}\"" }
  }

  @list_once(keyword, if keyword is :bank | :cylinder { words[1] } else { "" })
}

// Only LF ends a line here, but an editor may break at these too. What follows one would look like
// a line of its own, and be skipped with the comment.
fn check_comment(line: Str) {
  if unicode.trim(line).chars.any(c => c is '\u{b}'..='\r' | '\u{85}' | '\u{2028}' | '\u{2029}') {
    fail SheetError { message: "a comment has an unusual line break in it" }
  }
}

// A cylinder that's listed twice could be marked overdue on just one of its lines.
fn Sheet.list_once(edit self, keyword: Keyword, name: Str) {
  key = (keyword, as_seen(name))
  if @listed.has(key) {
    subject = "{keyword.name} {name}"
    fail SheetError { message: "{subject.trim()} is listed twice" }
  }

  @listed.add(key)
}

// A name such as 7(overdue) may be meant as the mark, so it can't go without one.
fn is_overdue(name: Str, is_marked: Bool) -> Bool {
  if not is_marked and as_seen(name).contains("overdue") {
    fail SheetError { message: `the name says overdue, so the line has to end with "overdue"` }
  }

  is_marked
}

fn name(word: Str) -> Text {
  if word.chars.any(c => c.is_unsafe_to_print()) {
    fail SheetError { message: "a name can't have a control character in it" }
  }

  if as_seen(word).is_empty() {
    fail SheetError { message: "a name has to have a visible character in it" }
  }

  word
}

// A name as the crew would read it, which is whatever its case, and without what they can't see.
fn as_seen(name: Str) -> Text {
  unicode.name_key(unicode.split_where(name, c => not is_visible(c)).join(""))
}

fn is_visible(c: Char) -> Bool {
  // The braille blank, the mark left by a pasted picture, the Khitan filler and the null notehead.
  is_blank = c is '\u{2800}' | '\u{fffc}' | '\u{16fe4}' | '\u{1d159}'
  unicode.is_printable(c) and not unicode.is_default_ignorable(c) and not is_blank
}

// `D.read` alone would take 1.200 for 1.2, though it may mean 1,200, and a mistyped 1e2 for 100.
fn number<D: Decimal>(word: Str) -> D {
  (_, fraction) = word.cut('.')
  is_plain = (fraction else "").size <= 1 and not word.bytes.any(c => c.is_letter())
  if is_plain and D.read(word) is some(value) { return value }
  fail SheetError {
    message: "expected a number with at most one decimal place, but found \"{word}\"",
  }
}

fn temperature(word: Str) -> Temperature {
  Temperature.of(number<Celsius>(word))
    else fail SheetError { message: "a temperature has to be from -20 to 80 C" }
}

fn volume(word: Str) -> Volume {
  Volume.of(number<Liters>(word))
    else fail SheetError { message: "a size has to be from 0.1 to 100000 L" }
}

fn gauge(word: Str) -> Gauge {
  Gauge.of(number<Bar>(word))
    else fail SheetError { message: "a pressure has to be from 0 to 500 bar" }
}

fn rating(word: Str) -> Rating {
  Rating.of(number<Bar>(word))
    else fail SheetError { message: "a rated pressure has to be from 1 to 500 bar" }
}

fn compressor_rate(word: Str) -> LitersPerMinute {
  LitersPerMinute.of(number<Liters>(word))
    else fail SheetError { message: "the compressor's rate has to be from 1 to 100000 L/min" }
}
