// What the pages for a single sheet and for a day have in common.

// Each section ends with a line break, so this leaves a blank line between those that have text.
pub fn join_sections(sections: [Text]) -> Text {
  sections.filter(section => not section.is_empty()).join("\n")
}

expect join_sections(["", "a\n", "", "b\n"]) == "a\n\nb\n"

// No time at all is just "none", without the suffix.
pub fn duration(minutes: Int, suffix: Str = "") -> Text {
  if minutes == 0 { return "none" }
  if minutes < 60 { "{minutes} min{suffix}" } else { "{minutes / 60} h {minutes % 60} min{suffix}" }
}

expect duration(59) == "59 min" and duration(60) == "1 h 0 min" and duration(135) == "2 h 15 min"
expect duration(0, " at 9 L/min") == "none" and duration(1, " at 9 L/min") == "1 min at 9 L/min"
