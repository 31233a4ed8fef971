// Decides when two names on a sheet are the same name.
import unicode

// A name as the crew would read it, which is whatever its case, and without what they can't see.
pub fn as_seen(name: Str) -> Text {
  with_plain_i(unicode.name_key(unicode.split_where(name, c => not is_visible(c)).join("")))
}

// Turkish pairs i with İ and ı with I, so all four have to be one letter. A key has İ as an i with
// a dot above it, and that dot may come after another accent.
fn with_plain_i(key: Str) -> Text {
  var plain = "", is_on_i = false
  for c in unicode.nfd(key).chars {
    if unicode.category(c) is not :nonspacing_mark { is_on_i = c is 'i' | 'ı' }
    if is_on_i and c == '\u{307}' { continue }
    plain.push_char(if c == 'ı' { 'i' } else { c })
  }

  unicode.nfc(plain)
}

fn is_visible(c: Char) -> Bool {
  // The braille blank, the mark left by a pasted picture, the Khitan filler and the null notehead.
  is_blank = c is '\u{2800}' | '\u{fffc}' | '\u{16fe4}' | '\u{1d159}'
  unicode.is_printable(c) and not unicode.is_default_ignorable(c) and not is_blank
}
