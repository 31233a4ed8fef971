import ./helpers { station_of }
import ./plan { Connection, carry_out }

test "each cylinder but the overdue one is full or short, even if it's never connected" {
  station = station_of([
    "bank A 200 L 300 bar",
    "cylinder filled 12 L 50 bar rated 200 bar",
    "cylinder old 12 L 50 bar rated 200 bar overdue",
    "cylinder nearly 12 L 199.9 bar rated 200 bar",
    "cylinder unused 12 L 200 bar rated 200 bar",
    "cylinder over 12 L 210 bar rated 200 bar",
  ])

  rows = summarize(station, carry_out(station, [Connection { bank: 0, cylinder: 0 }]))
  expect rows.map(row => (row.cylinder, row.status))
    == [(0, :full), (2, :short), (3, :full), (4, :full)]
  expect count_full(rows) == 3 and count_short(rows) == 1
  expect compressor_minutes(rows, 250) == 1
}

test "the compressor's time allows for real gas" {
  // By the handbook, Z is 1.113 at 301 bar and 35 °C. So the cylinder takes
  // 12 * (301 / 1.113 - 1) / 1.01325 * 293.15 / 308.15 = 3,036 L, and not the 3,600 of a rule of
  // thumb.
  station = station_of(["cylinder 1 12 L 0 bar rated 300 bar"])
  rows = summarize(station, carry_out(station, []))
  expect 3_027 <= compressor_minutes(rows, 1) <= 3_045
  expect compressor_minutes(rows, 250) == 13
}

test "the compressor isn't needed if nothing is short" { expect compressor_minutes([], 250) == 0 }

test "the air that's missing can be more than an Int holds" {
  lines = List.filled_by(1000, at => "cylinder {at} 100000 L 0 bar rated 500 bar")
  station = station_of([lines.join("\n")])
  expect compressor_minutes(summarize(station, carry_out(station, [])), 1) > 30_000_000_000
}
