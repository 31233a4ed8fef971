// Runs the whole command on single sheets. The other main_*.tests files use its helpers for days,
// targets and refusals.
import server/scenarios { CommandResult, run_command }
import ./helpers { settings }

pub fn with_tool(scene: fn()) {
  scenarios.run(main, autostart: false, files: [("boat.txt", small_sheet)], scene)
}

pub fn expect_page(input: Str, page: Str) {
  with_tool(() => {
    expect run_command("", input: input) == CommandResult { stdout: page }
  })
}

pub const small_sheet = """
  filling 35 C
  sea 26 C
  compressor 250 L/min
  bank high 50 L 230 bar
  bank low 50 L 150 bar
  cylinder 1 12 L 50 bar rated 200 bar
  cylinder 2 12 L 50 bar rated 200 bar overdue
  cylinder 3 15 L 20 bar rated 232 bar
  """

const small_plan = """
  DO NOT FILL cylinder 2: it's overdue for testing.

  VALVE CHECKLIST, at 35.0 C
  Close each valve when the cylinder reads the pressure shown, or sooner if the air stops flowing.
  Connect cylinder 1, at 50.0 bar. Never go above 200.0 bar.
    [ ]  1.  Open bank low   close at 129.8 bar           (bank 150.0 -> 129.8)
    [ ]  2.  Open bank high  STOP and close at 200.0 bar  (bank 230.0 -> 211.3)
  Connect cylinder 3, at 20.0 bar. Never go above 232.0 bar.
    [ ]  3.  Open bank low   close at 103.8 bar           (bank 129.8 -> 103.8)
    [ ]  4.  Open bank high  close at 184.8 bar           (bank 211.3 -> 184.8)

  SUMMARY, in bar
  Cylinder  Status  Rated  At 35.0 C  In the sea at 26.0 C  Top up to
  1         full    200.0      200.0                 191.8
  3         short   232.0      184.8                 177.4      232.0

  Bank  Before  After
  high   230.0  184.8
  low    150.0  103.8

  1 full, 1 short.
  Compressor time remaining: 3 min at 250 L/min.

  """

test "prints the checklist, the cooled pressures and the compressor's time" with scenarios {
  with_tool(() => {
    expect run_command("boat.txt") == CommandResult { stdout: small_plan }
    expect run_command("", input: small_sheet) == CommandResult { stdout: small_plan }
  })
}

test "a sheet may have a byte-order mark, Windows line ends, tabs and words in any case"
    with scenarios {
  lines = [
    "\u{feff}# Tuesday",
    "Bank Aft 80 l 280 BAR",
    "",
    "  cylinder #7\t11.1 L 35 bar rated 206.8 bar",
    "cylinder 8 15 L 40 bar rated 232 bar OVERDUE",
    "sea 26 °C",
    "filling 30.5 c",
    "compressor 250 L/min",
  ]

  page = """
    DO NOT FILL cylinder 8: it's overdue for testing.

    VALVE CHECKLIST, at 30.5 C
    Close each valve when the cylinder reads the pressure shown, or sooner if the air stops flowing.
    Connect cylinder #7, at 35.0 bar. Never go above 206.8 bar.
      [ ]  1.  Open bank Aft  STOP and close at 206.8 bar  (bank 280.0 -> 249.4)

    SUMMARY, in bar
    Cylinder  Status  Rated  At 30.5 C  In the sea at 26.0 C  Top up to
    #7        full    206.8      206.8                 202.4

    Bank  Before  After
    Aft    280.0  249.4

    1 full, 0 short.
    Compressor time remaining: none.

    """

  expect_page(lines.join("\r\n"), page)
}

// If this bank is at 26 °C, the flow goes on past the rating.
test "a step that ends just under the rating names its reading, and doesn't wait for equal"
    with scenarios {
  input = """
    filling 45 C
    sea 26 C
    compressor 250 L/min
    bank A 50 L 247 bar
    cylinder 1 12 L 30 bar rated 200 bar
    """

  page = """
    VALVE CHECKLIST, at 45.0 C
    Close each valve when the cylinder reads the pressure shown, or sooner if the air stops flowing.
    Connect cylinder 1, at 30.0 bar. Never go above 200.0 bar.
      [ ]  1.  Open bank A  close at 199.4 bar  (bank 247.0 -> 199.4)

    SUMMARY, in bar
    Cylinder  Status  Rated  At 45.0 C  In the sea at 26.0 C  Top up to
    1         short   200.0      199.4                 183.2      200.0

    Bank  Before  After
    A      247.0  199.4

    0 full, 1 short.
    Compressor time remaining: 1 min at 250 L/min.

    """

  expect_page(input, page)
}

test "only the step that makes a cylinder full says STOP" with scenarios {
  input = """
    filling 18 C
    sea 26 C
    compressor 250 L/min
    bank A 50 L 90 bar
    bank B 50 L 180 bar
    bank C 50 L 241 bar
    cylinder 1 12 L 10 bar rated 232 bar
    """

  page = """
    The sea is warmer than the filling, so fills stop below the rated pressure.

    VALVE CHECKLIST, at 18.0 C
    Close each valve when the cylinder reads the pressure shown, or sooner if the air stops flowing.
    Connect cylinder 1, at 10.0 bar. Never go above 222.9 bar.
      [ ]  1.  Open bank A  close at 74.4 bar            (bank 90.0 -> 74.4)
      [ ]  2.  Open bank B  close at 158.3 bar           (bank 180.0 -> 158.3)
      [ ]  3.  Open bank C  STOP and close at 222.9 bar  (bank 241.0 -> 224.0)

    SUMMARY, in bar
    Cylinder  Status  Rated  At 18.0 C  In the sea at 26.0 C  Top up to
    1         full    232.0      222.9                 231.9

    Bank  Before  After
    A       90.0   74.4
    B      180.0  158.3
    C      241.0  224.0

    1 full, 0 short.
    Compressor time remaining: none.

    """

  expect_page(input, page)
}

test "a warm sea lowers the stop, and a cylinder that's already past it is pointed out"
    with scenarios {
  input = """
    filling 18 C
    sea 26 C
    compressor 250 L/min
    bank A 200 L 300 bar
    cylinder 1 12 L 50 bar rated 232 bar
    cylinder 2 12 L 230 bar rated 232 bar
    """

  with_tool(() => {
    page = run_command("", input: input).stdout
    expect page.starts_with(
      "WARNING: cylinder 2 is already above its safe 222.9 bar.\nThe sea is warmer"
    )
    expect page.contains("STOP and close at 222.9 bar")
    expect not page.contains("Connect cylinder 2")
  })
}

test "a cylinder that no bank starts high enough for gets the air that the others leave"
    with scenarios {
  input = """
    filling 35 C
    sea 26 C
    compressor 250 L/min
    bank A 50 L 260 bar
    cylinder deep 12 L 40 bar rated 300 bar
    cylinder reef 12 L 50 bar rated 200 bar
    """

  page = """
    VALVE CHECKLIST, at 35.0 C
    Close each valve when the cylinder reads the pressure shown, or sooner if the air stops flowing.
    Connect cylinder reef, at 50.0 bar. Never go above 200.0 bar.
      [ ]  1.  Open bank A  STOP and close at 200.0 bar  (bank 260.0 -> 216.6)
    Connect cylinder deep, at 40.0 bar. Never go above 300.0 bar.
      [ ]  2.  Open bank A  close at 179.0 bar           (bank 216.6 -> 179.0)

    SUMMARY, in bar
    Cylinder  Status  Rated  At 35.0 C  In the sea at 26.0 C  Top up to
    deep      short   300.0      179.0                 171.9      300.0
    reef      full    200.0      200.0                 191.8

    Bank  Before  After
    A      260.0  179.0

    1 full, 1 short.
    Compressor time remaining: 5 min at 250 L/min.

    """

  expect_page(input, page)
}

test "the checklist connects 07, though 7 is overdue" with scenarios {
  input = """
    filling 35 C
    sea 26 C
    compressor 250 L/min
    bank A 50 L 300 bar
    cylinder 7 12 L 50 bar rated 232 bar overdue
    cylinder 07 12 L 50 bar rated 232 bar
    """

  page = """
    DO NOT FILL cylinder 7: it's overdue for testing.

    VALVE CHECKLIST, at 35.0 C
    Close each valve when the cylinder reads the pressure shown, or sooner if the air stops flowing.
    Connect cylinder 07, at 50.0 bar. Never go above 232.0 bar.
      [ ]  1.  Open bank A  STOP and close at 232.0 bar  (bank 300.0 -> 244.7)

    SUMMARY, in bar
    Cylinder  Status  Rated  At 35.0 C  In the sea at 26.0 C  Top up to
    07        full    232.0      232.0                 222.3

    Bank  Before  After
    A      300.0  244.7

    1 full, 0 short.
    Compressor time remaining: none.

    """

  expect_page(input, page)
}

test "on a single sheet, a bank's rating changes nothing" with scenarios {
  input = """
    filling 35 C
    sea 26 C
    compressor 250 L/min
    bank A 50 L 300 bar rated 300 bar
    bank B 50 L 40 bar
    cylinder 1 12 L 50 bar rated 232 bar
    """

  page = """
    VALVE CHECKLIST, at 35.0 C
    Close each valve when the cylinder reads the pressure shown, or sooner if the air stops flowing.
    Connect cylinder 1, at 50.0 bar. Never go above 232.0 bar.
      [ ]  1.  Open bank A  STOP and close at 232.0 bar  (bank 300.0 -> 244.7)

    SUMMARY, in bar
    Cylinder  Status  Rated  At 35.0 C  In the sea at 26.0 C  Top up to
    1         full    232.0      232.0                 222.3

    Bank  Before  After
    A      300.0  244.7
    B       40.0   40.0

    1 full, 0 short.
    Compressor time remaining: none.

    """

  expect_page(input, page)
  expect_page(input.replace("rated 300 bar", "rated 200 bar"), page)
}

test "with no steps, the page doesn't say how to close a valve" with scenarios {
  input = """
    filling 35 C
    sea 26 C
    compressor 250 L/min
    bank A 50 L 40 bar
    cylinder 1 12 L 50 bar rated 232 bar
    cylinder 2 12 L 232 bar rated 232 bar
    """

  page = """
    VALVE CHECKLIST, at 35.0 C
    There's nothing to connect.

    SUMMARY, in bar
    Cylinder  Status  Rated  At 35.0 C  In the sea at 26.0 C  Top up to
    1         short   232.0       50.0                  48.3      232.0
    2         full    232.0      232.0                 222.3

    Bank  Before  After
    A       40.0   40.0

    1 full, 1 short.
    Compressor time remaining: 8 min at 250 L/min.

    """

  expect_page(input, page)
}

test "with no banks, it's all left to the compressor" with scenarios {
  with_tool(() => {
    page = run_command("", input: settings + "cylinder 1 12 L 0 bar rated 300 bar").stdout
    expect page.contains("There's nothing to connect.\n")
    expect page.ends_with("0 full, 1 short.\nCompressor time remaining: 13 min at 250 L/min.\n")
    expect run_command("", input: settings).stdout
      .ends_with("0 full, 0 short.\nCompressor time remaining: none.\n")
  })
}

test "with no banks, the page has no table of them, and a long time is shown in hours"
    with scenarios {
  input = """
    filling 35 C
    sea 26 C
    compressor 37.5 L/min
    cylinder 1 15 L 10 bar rated 232 bar
    cylinder 2 12 L 50 bar rated 200 bar
    """

  page = """
    VALVE CHECKLIST, at 35.0 C
    There's nothing to connect.

    SUMMARY, in bar
    Cylinder  Status  Rated  At 35.0 C  In the sea at 26.0 C  Top up to
    1         short   232.0       10.0                   9.6      232.0
    2         short   200.0       50.0                  48.3      200.0

    0 full, 2 short.
    Compressor time remaining: 2 h 2 min at 37.5 L/min.

    """

  expect_page(input, page)
}
