import ./sheet
import ./station { Station }

pub const settings = "filling 35 C\nsea 26 C\ncompressor 250 L/min\n"

// A station with the usual settings, and these lines for its banks and cylinders.
pub fn station_of(lines: [Str]) -> Station { Station(sheet.read(settings + lines.join("\n"))) }
