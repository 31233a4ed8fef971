import server/scenarios { CommandResult, run_command, write_file }
import ./helpers { settings }

fn with_tool(scene: fn()) {
  scenarios.run(main, autostart: false, files: [("boat.txt", small_sheet)], scene)
}

fn expect_page(input: Str, page: Str) {
  with_tool(() => {
    expect run_command("", input: input) == CommandResult { stdout: page }
  })
}

// The sheet is refused in the same way from a file and from standard input.
fn expect_refusal(input: [u8], message: Str) {
  refused = CommandResult { exit_code: 1, stderr: "cascade: {message}\n" }
  with_tool(() => {
    write_file("sheet.txt", input)
    expect run_command("sheet.txt") == refused
    expect run_command("", input: input) == refused
  })
}

const small_sheet = """
  filling 35 C
  sea 26 C
  compressor 250 L/min
  bank high 50 L 230 bar
  bank low 50 L 150 bar
  cylinder 1 12 L 50 bar rated 200 bar
  cylinder 2 12 L 50 bar rated 200 bar overdue
  cylinder 3 15 L 20 bar rated 232 bar
  """

const small_plan = """
  DO NOT FILL cylinder 2: it's overdue for testing.

  VALVE CHECKLIST, at 35.0 C
  Close each valve when the cylinder reads the pressure shown, or sooner if the air stops flowing.
  Connect cylinder 1, at 50.0 bar. Never go above 200.0 bar.
    [ ]  1.  Open bank low   close at 129.8 bar           (bank 150.0 -> 129.8)
    [ ]  2.  Open bank high  STOP and close at 200.0 bar  (bank 230.0 -> 211.3)
  Connect cylinder 3, at 20.0 bar. Never go above 232.0 bar.
    [ ]  3.  Open bank low   close at 103.8 bar           (bank 129.8 -> 103.8)
    [ ]  4.  Open bank high  close at 184.8 bar           (bank 211.3 -> 184.8)

  SUMMARY, in bar
  Cylinder  Status  Rated  At 35.0 C  In the sea at 26.0 C  Top up to
  1         full    200.0      200.0                 191.8
  3         short   232.0      184.8                 177.4      232.0

  Bank  Before  After
  high   230.0  184.8
  low    150.0  103.8

  1 full, 1 short.
  Compressor time remaining: 3 min at 250 L/min.

  """

test "prints the checklist, the cooled pressures and the compressor's time" with scenarios {
  with_tool(() => {
    expect run_command("boat.txt") == CommandResult { stdout: small_plan }
    expect run_command("", input: small_sheet) == CommandResult { stdout: small_plan }
  })
}

// If this bank is at 26 °C, the flow goes on past the rating.
test "a step that ends just under the rating names its reading, and doesn't wait for equal"
    with scenarios {
  input = """
    filling 45 C
    sea 26 C
    compressor 250 L/min
    bank A 50 L 247 bar
    cylinder 1 12 L 30 bar rated 200 bar
    """

  page = """
    VALVE CHECKLIST, at 45.0 C
    Close each valve when the cylinder reads the pressure shown, or sooner if the air stops flowing.
    Connect cylinder 1, at 30.0 bar. Never go above 200.0 bar.
      [ ]  1.  Open bank A  close at 199.4 bar  (bank 247.0 -> 199.4)

    SUMMARY, in bar
    Cylinder  Status  Rated  At 45.0 C  In the sea at 26.0 C  Top up to
    1         short   200.0      199.4                 183.2      200.0

    Bank  Before  After
    A      247.0  199.4

    0 full, 1 short.
    Compressor time remaining: 1 min at 250 L/min.

    """

  expect_page(input, page)
}

test "only the step that makes a cylinder full says STOP" with scenarios {
  input = """
    filling 18 C
    sea 26 C
    compressor 250 L/min
    bank A 50 L 90 bar
    bank B 50 L 180 bar
    bank C 50 L 241 bar
    cylinder 1 12 L 10 bar rated 232 bar
    """

  page = """
    The sea is warmer than the filling, so fills stop below the rated pressure.

    VALVE CHECKLIST, at 18.0 C
    Close each valve when the cylinder reads the pressure shown, or sooner if the air stops flowing.
    Connect cylinder 1, at 10.0 bar. Never go above 222.9 bar.
      [ ]  1.  Open bank A  close at 74.4 bar            (bank 90.0 -> 74.4)
      [ ]  2.  Open bank B  close at 158.3 bar           (bank 180.0 -> 158.3)
      [ ]  3.  Open bank C  STOP and close at 222.9 bar  (bank 241.0 -> 224.0)

    SUMMARY, in bar
    Cylinder  Status  Rated  At 18.0 C  In the sea at 26.0 C  Top up to
    1         full    232.0      222.9                 231.9

    Bank  Before  After
    A       90.0   74.4
    B      180.0  158.3
    C      241.0  224.0

    1 full, 0 short.
    Compressor time remaining: none.

    """

  expect_page(input, page)
}

test "the checklist connects 07, though 7 is overdue" with scenarios {
  input = """
    filling 35 C
    sea 26 C
    compressor 250 L/min
    bank A 50 L 300 bar
    cylinder 7 12 L 50 bar rated 232 bar overdue
    cylinder 07 12 L 50 bar rated 232 bar
    """

  page = """
    DO NOT FILL cylinder 7: it's overdue for testing.

    VALVE CHECKLIST, at 35.0 C
    Close each valve when the cylinder reads the pressure shown, or sooner if the air stops flowing.
    Connect cylinder 07, at 50.0 bar. Never go above 232.0 bar.
      [ ]  1.  Open bank A  STOP and close at 232.0 bar  (bank 300.0 -> 244.7)

    SUMMARY, in bar
    Cylinder  Status  Rated  At 35.0 C  In the sea at 26.0 C  Top up to
    07        full    232.0      232.0                 222.3

    Bank  Before  After
    A      300.0  244.7

    1 full, 0 short.
    Compressor time remaining: none.

    """

  expect_page(input, page)
}

test "with no steps, the page doesn't say how to close a valve" with scenarios {
  input = """
    filling 35 C
    sea 26 C
    compressor 250 L/min
    bank A 50 L 40 bar
    cylinder 1 12 L 50 bar rated 232 bar
    cylinder 2 12 L 232 bar rated 232 bar
    """

  page = """
    VALVE CHECKLIST, at 35.0 C
    There's nothing to connect.

    SUMMARY, in bar
    Cylinder  Status  Rated  At 35.0 C  In the sea at 26.0 C  Top up to
    1         short   232.0       50.0                  48.3      232.0
    2         full    232.0      232.0                 222.3

    Bank  Before  After
    A       40.0   40.0

    1 full, 1 short.
    Compressor time remaining: 8 min at 250 L/min.

    """

  expect_page(input, page)
}

test "on a single sheet, a bank's rating changes nothing" with scenarios {
  input = """
    filling 35 C
    sea 26 C
    compressor 250 L/min
    bank A 50 L 300 bar rated 300 bar
    bank B 50 L 40 bar
    cylinder 1 12 L 50 bar rated 232 bar
    """

  page = """
    VALVE CHECKLIST, at 35.0 C
    Close each valve when the cylinder reads the pressure shown, or sooner if the air stops flowing.
    Connect cylinder 1, at 50.0 bar. Never go above 232.0 bar.
      [ ]  1.  Open bank A  STOP and close at 232.0 bar  (bank 300.0 -> 244.7)

    SUMMARY, in bar
    Cylinder  Status  Rated  At 35.0 C  In the sea at 26.0 C  Top up to
    1         full    232.0      232.0                 222.3

    Bank  Before  After
    A      300.0  244.7
    B       40.0   40.0

    1 full, 0 short.
    Compressor time remaining: none.

    """

  expect_page(input, page)
  expect_page(input.replace("rated 300 bar", "rated 200 bar"), page)
}

test "with no banks, it's all left to the compressor" with scenarios {
  with_tool(() => {
    page = run_command("", input: settings + "cylinder 1 12 L 0 bar rated 300 bar").stdout
    expect page.contains("There's nothing to connect.\n")
    expect page.ends_with("0 full, 1 short.\nCompressor time remaining: 13 min at 250 L/min.\n")
    expect run_command("", input: settings).stdout
      .ends_with("0 full, 0 short.\nCompressor time remaining: none.\n")
  })
}

test "a warm sea lowers the stop, and a cylinder that's already past it is pointed out"
    with scenarios {
  input = """
    filling 18 C
    sea 26 C
    compressor 250 L/min
    bank A 200 L 300 bar
    cylinder 1 12 L 50 bar rated 232 bar
    cylinder 2 12 L 230 bar rated 232 bar
    """

  with_tool(() => {
    page = run_command("", input: input).stdout
    expect page.starts_with(
      "WARNING: cylinder 2 is already above its safe 222.9 bar.\nThe sea is warmer"
    )
    expect page.contains("STOP and close at 222.9 bar")
    expect not page.contains("Connect cylinder 2")
  })
}

test "a mistake prints no plan, and has its own exit code" with scenarios {
  expect_refusal(settings + "bank A 0 L 300 bar", "line 4: a size has to be from 0.1 to 100000 L")
}

test "a sheet that isn't UTF-8 gets no plan" with scenarios {
  expect_refusal(concat([small_sheet, "\n# 35 ", [0xb0], "C"]), "the sheet isn't UTF-8 text")
}

test "a cylinder whose rating changes between rounds gets no plan" with scenarios {
  input = """
    filling 35 C
    sea 26 C
    compressor 250 L/min
    bank A 50 L 300 bar rated 300 bar
    round morning
    cylinder Red 12 L 50 bar rated 200 bar
    round noon
    cylinder red 12 L 50 bar rated 232 bar
    """

  expect_refusal(input, "line 8: cylinder red has another size or rating on line 6")
}

test "a day of charges takes the highest reading first, and shows only the time it needs"
    with scenarios {
  input = """
    filling 35 C
    sea 26 C
    compressor 100 L/min
    bank A 50 L 80 bar rated 200 bar
    bank Big 80 L 120 bar rated 300 bar
    bank C 50 L 120 bar rated 250 bar
    bank D 50 L 300 bar rated 300 bar
    charge 200 min
    charge 600 min
    charge 5 min
    """

  page = """
    CHARGE THE BANKS, 3 h 20 min
      [ ]  Charge bank Big  from 120.0 bar  STOP at 300.0 bar
      [ ]  Charge bank C    from 120.0 bar  STOP at 250.0 bar
      [ ]  Charge bank A    from 80.0 bar   STOP at 156.3 bar

    CHARGE THE BANKS, 19 min
      [ ]  Charge bank A  from 156.3 bar  STOP at 200.0 bar

    CHARGE THE BANKS
    There's nothing to charge.

    THE DAY
    0 full, 0 short.
    Charging the banks: 3 h 39 min.
    Topping up short cylinders: none.
    Refilling the banks afterwards: none.

    """

  expect_page(input, page)
}

test "a day with a bank that isn't rated gets no plan" with scenarios {
  expect_refusal(
    settings + "charge 30 min\nbank A 50 L 100 bar\n",
    `line 5: in a day, a bank's line has to end with a rating, such as "rated 300 bar"`,
  )
}

test "a day has its rounds and charges in order, and ends with their totals" with scenarios {
  input = """
    filling 35 C
    sea 26 C
    compressor 250 L/min
    bank low 50 L 150 bar rated 300 bar
    bank high 50 L 230 bar rated 300 bar
    round morning
    cylinder 1 12 L 50 bar rated 200 bar
    charge 20 min
    round noon
    cylinder 1 12 L 200 bar rated 200 bar
    cylinder 2 15 L 20 bar rated 232 bar
    """

  page = """
    ROUND morning

    VALVE CHECKLIST, at 35.0 C
    Close each valve when the cylinder reads the pressure shown, or sooner if the air stops flowing.
    Connect cylinder 1, at 50.0 bar. Never go above 200.0 bar.
      [ ]  1.  Open bank low   close at 129.8 bar           (bank 150.0 -> 129.8)
      [ ]  2.  Open bank high  STOP and close at 200.0 bar  (bank 230.0 -> 211.3)

    SUMMARY, in bar
    Cylinder  Status  Rated  At 35.0 C  In the sea at 26.0 C  Top up to
    1         full    200.0      200.0                 191.8

    Bank  Before  After
    low    150.0  129.8
    high   230.0  211.3

    1 full, 0 short.
    Compressor time remaining: none.

    CHARGE THE BANKS, 20 min
      [ ]  Charge bank high  from 211.3 bar  STOP at 300.0 bar
      [ ]  Charge bank low   from 129.8 bar  STOP at 172.3 bar

    ROUND noon

    VALVE CHECKLIST, at 35.0 C
    Close each valve when the cylinder reads the pressure shown, or sooner if the air stops flowing.
    Connect cylinder 2, at 20.0 bar. Never go above 232.0 bar.
      [ ]  1.  Open bank low   close at 135.1 bar           (bank 172.3 -> 135.1)
      [ ]  2.  Open bank high  STOP and close at 232.0 bar  (bank 300.0 -> 264.4)

    SUMMARY, in bar
    Cylinder  Status  Rated  At 35.0 C  In the sea at 26.0 C  Top up to
    1         full    200.0      200.0                 191.8
    2         full    232.0      232.0                 222.3

    Bank  Before  After
    low    172.3  135.1
    high   300.0  264.4

    2 full, 0 short.
    Compressor time remaining: none.

    THE DAY
    3 full, 0 short.
    Charging the banks: 20 min.
    Topping up short cylinders: none.
    Refilling the banks afterwards: 31 min.

    """

  expect_page(input, page)
}

test "each charge as needed is just enough for the round after it" with scenarios {
  input = """
    filling 35 C
    sea 26 C
    compressor 250 L/min
    bank A 50 L 90 bar rated 300 bar
    charge as needed
    round morning
    cylinder 1 12 L 50 bar rated 232 bar
    charge as needed
    round noon
    cylinder 1 12 L 150 bar rated 232 bar
    cylinder 2 15 L 40 bar rated 200 bar
    """

  page = """
    CHARGE THE BANKS, 32 min
      [ ]  Charge bank A  from 90.0 bar  STOP at 287.8 bar

    ROUND morning

    VALVE CHECKLIST, at 35.0 C
    Close each valve when the cylinder reads the pressure shown, or sooner if the air stops flowing.
    Connect cylinder 1, at 50.0 bar. Never go above 232.0 bar.
      [ ]  1.  Open bank A  STOP and close at 232.0 bar  (bank 287.8 -> 233.9)

    SUMMARY, in bar
    Cylinder  Status  Rated  At 35.0 C  In the sea at 26.0 C  Top up to
    1         full    232.0      232.0                 222.3

    Bank  Before  After
    A      287.8  233.9

    1 full, 0 short.
    Compressor time remaining: none.

    CHARGE THE BANKS, 7 min
      [ ]  Charge bank A  from 233.9 bar  STOP at 283.3 bar

    ROUND noon

    VALVE CHECKLIST, at 35.0 C
    Close each valve when the cylinder reads the pressure shown, or sooner if the air stops flowing.
    Connect cylinder 1, at 150.0 bar. Never go above 232.0 bar.
      [ ]  1.  Open bank A  STOP and close at 232.0 bar  (bank 283.3 -> 260.0)
    Connect cylinder 2, at 40.0 bar. Never go above 200.0 bar.
      [ ]  2.  Open bank A  STOP and close at 200.0 bar  (bank 260.0 -> 202.9)

    SUMMARY, in bar
    Cylinder  Status  Rated  At 35.0 C  In the sea at 26.0 C  Top up to
    1         full    232.0      232.0                 222.3
    2         full    200.0      200.0                 191.8

    Bank  Before  After
    A      283.3  202.9

    2 full, 0 short.
    Compressor time remaining: none.

    THE DAY
    3 full, 0 short.
    Charging the banks: 39 min.
    Topping up short cylinders: none.
    Refilling the banks afterwards: 14 min.

    """

  expect_page(input, page)
}

test "a bank above its rating is used, and a cylinder that's marked later isn't filled"
    with scenarios {
  red = each("Red", "RED")
  (charge, charge_list) =
    each(("charge as needed", "CHARGE THE BANKS\nThere's nothing to charge.\n\n"), ("", ""))
  (full_bank, its_row) = each(("", ""), ("bank B 1 L 1 bar rated 1 bar", "\nB        1.0    1.0"))
  input = """
    filling 35 C
    sea 26 C
    compressor 250 L/min
    bank A 50 L 310 bar rated 300 bar
    {full_bank}
    {charge}
    round first
    cylinder Red 12 L 50 bar rated 232 bar
    cylinder Blue 12 L 40 bar rated 232 bar
    round second
    cylinder {red} 12 L 50 bar rated 232 bar overdue
    cylinder Blue 12 L 70 bar rated 232 bar
    """

  page = """
    WARNING: bank A is already above its rated 300.0 bar.

    {charge_list}ROUND first

    DO NOT FILL cylinder Red: it's overdue for testing.

    VALVE CHECKLIST, at 35.0 C
    Close each valve when the cylinder reads the pressure shown, or sooner if the air stops flowing.
    Connect cylinder Blue, at 40.0 bar. Never go above 232.0 bar.
      [ ]  1.  Open bank A  STOP and close at 232.0 bar  (bank 310.0 -> 250.3)

    SUMMARY, in bar
    Cylinder  Status  Rated  At 35.0 C  In the sea at 26.0 C  Top up to
    Blue      full    232.0      232.0                 222.3

    Bank  Before  After
    A      310.0  250.3{its_row}

    1 full, 0 short.
    Compressor time remaining: none.

    ROUND second

    DO NOT FILL cylinder {red}: it's overdue for testing.

    VALVE CHECKLIST, at 35.0 C
    Close each valve when the cylinder reads the pressure shown, or sooner if the air stops flowing.
    Connect cylinder Blue, at 70.0 bar. Never go above 232.0 bar.
      [ ]  1.  Open bank A  close at 211.0 bar  (bank 250.3 -> 211.0)

    SUMMARY, in bar
    Cylinder  Status  Rated  At 35.0 C  In the sea at 26.0 C  Top up to
    Blue      short   232.0      211.0                 202.3      232.0

    Bank  Before  After
    A      250.3  211.0{its_row}

    0 full, 1 short.
    Compressor time remaining: 1 min at 250 L/min.

    THE DAY
    1 full, 1 short.
    Charging the banks: none.
    Topping up short cylinders: 1 min.
    Refilling the banks afterwards: 13 min.

    """

  expect_page(input, page)
}

test "a charge as needed doesn't wait for a cylinder that full banks couldn't fill" with scenarios {
  input = """
    filling 18 C
    sea 26 C
    compressor 250 L/min
    bank A 50 L 120 bar rated 280 bar
    charge as needed
    round dawn
    cylinder 1 12 L 50 bar rated 200 bar
    cylinder 2 10 L 285 bar rated 300 bar
    charge 10 min
    """

  page = """
    CHARGE THE BANKS, 20 min
      [ ]  Charge bank A  from 120.0 bar  STOP at 232.2 bar

    ROUND dawn

    The sea is warmer than the filling, so fills stop below the rated pressure.

    VALVE CHECKLIST, at 18.0 C
    Close each valve when the cylinder reads the pressure shown, or sooner if the air stops flowing.
    Connect cylinder 1, at 50.0 bar. Never go above 192.3 bar.
      [ ]  1.  Open bank A  STOP and close at 192.3 bar  (bank 232.2 -> 192.5)

    SUMMARY, in bar
    Cylinder  Status  Rated  At 18.0 C  In the sea at 26.0 C  Top up to
    1         full    200.0      192.3                 199.9
    2         short   300.0      285.0                 297.1      287.6

    Bank  Before  After
    A      232.2  192.5

    1 full, 1 short.
    Compressor time remaining: 1 min at 250 L/min.

    CHARGE THE BANKS, 10 min
      [ ]  Charge bank A  from 192.5 bar  STOP at 254.4 bar

    THE DAY
    1 full, 1 short.
    Charging the banks: 30 min.
    Topping up short cylinders: 1 min.
    Refilling the banks afterwards: 4 min.

    """

  expect_page(input, page)
}

test "a second target, or one that's out of range or badly formed, gets no plan" with scenarios {
  rack = "bank A 50 L 300 bar\ncylinder 1 12 L 50 bar rated 232 bar\n"
  (lines, message) = each(
    ("target 200 bar\n{rack}target 190 bar\n", "line 7: target is listed twice"),
    ("target 0 bar\n{rack}", "line 4: a target has to be from 1 to 500 bar"),
    ("{rack}target 200\n", `line 6: expected a line such as "target 200 bar"`),
  )

  expect_refusal(settings + lines, message)
}

test "a target sets each cylinder's stop, and what a short one is topped up to" with scenarios {
  input = """
    filling 35 C
    sea 26 C
    compressor 250 L/min
    target 200 bar
    bank high 50 L 230 bar
    bank low 50 L 150 bar
    cylinder 1 12 L 50 bar rated 232 bar
    cylinder 2 12 L 50 bar rated 232 bar overdue
    cylinder 3 15 L 20 bar rated 232 bar
    """

  page = """
    DO NOT FILL cylinder 2: it's overdue for testing.
    Filling to give 200.0 bar in the sea.

    VALVE CHECKLIST, at 35.0 C
    Close each valve when the cylinder reads the pressure shown, or sooner if the air stops flowing.
    Connect cylinder 1, at 50.0 bar. Never go above 208.6 bar.
      [ ]  1.  Open bank low   close at 129.8 bar           (bank 150.0 -> 129.8)
      [ ]  2.  Open bank high  STOP and close at 208.6 bar  (bank 230.0 -> 209.2)
    Connect cylinder 3, at 20.0 bar. Never go above 208.6 bar.
      [ ]  3.  Open bank low   close at 103.8 bar           (bank 129.8 -> 103.8)
      [ ]  4.  Open bank high  close at 183.3 bar           (bank 209.2 -> 183.3)

    SUMMARY, in bar
    Cylinder  Status  Rated  At 35.0 C  In the sea at 26.0 C  Top up to
    1         full    232.0      208.6                 200.0
    3         short   232.0      183.3                 176.0      208.6

    Bank  Before  After
    high   230.0  183.3
    low    150.0  103.8

    1 full, 1 short.
    Compressor time remaining: 2 min at 250 L/min.

    """

  expect_page(input, page)
}

test "in a warmer sea, a fill stops below the target, and the target's line comes last"
    with scenarios {
  input = """
    filling 20 C
    sea 28 C
    compressor 250 L/min
    target 200 bar
    bank A 50 L 300 bar
    cylinder 1 12 L 40 bar rated 232 bar
    """

  page = """
    The sea is warmer than the filling, so fills stop below the rated pressure.
    Filling to give 200.0 bar in the sea.

    VALVE CHECKLIST, at 20.0 C
    Close each valve when the cylinder reads the pressure shown, or sooner if the air stops flowing.
    Connect cylinder 1, at 40.0 bar. Never go above 192.5 bar.
      [ ]  1.  Open bank A  STOP and close at 192.5 bar  (bank 300.0 -> 250.6)

    SUMMARY, in bar
    Cylinder  Status  Rated  At 20.0 C  In the sea at 28.0 C  Top up to
    1         full    232.0      192.5                 200.0

    Bank  Before  After
    A      300.0  250.6

    1 full, 0 short.
    Compressor time remaining: none.

    """

  expect_page(input, page)
}

test "a cylinder that arrives with the target is left alone, and only its rating brings a warning"
    with scenarios {
  input = """
    filling 25 C
    sea 25 C
    compressor 100 L/min
    target 180.5 bar
    bank A 50 L 250 bar
    cylinder 1 12 L 180.5 bar rated 232 bar
    cylinder 2 12 L 215 bar rated 232 bar
    cylinder 3 10 L 205 bar rated 200 bar
    cylinder 4 12 L 60 bar rated 300 bar
    """

  page = """
    WARNING: cylinder 3 is already above its safe 200.0 bar.
    Filling to give 180.5 bar in the sea.

    VALVE CHECKLIST, at 25.0 C
    Close each valve when the cylinder reads the pressure shown, or sooner if the air stops flowing.
    Connect cylinder 4, at 60.0 bar. Never go above 180.5 bar.
      [ ]  1.  Open bank A  STOP and close at 180.5 bar  (bank 250.0 -> 214.9)

    SUMMARY, in bar
    Cylinder  Status  Rated  At 25.0 C  In the sea at 25.0 C  Top up to
    1         full    232.0      180.5                 180.5
    2         full    232.0      215.0                 215.0
    3         full    200.0      205.0                 205.0
    4         full    300.0      180.5                 180.5

    Bank  Before  After
    A      250.0  214.9

    4 full, 0 short.
    Compressor time remaining: none.

    """

  expect_page(input, page)
}

test "a target holds for every round of a day, and a charge as needed counts to it" with scenarios {
  input = """
    filling 35 C
    sea 26 C
    compressor 250 L/min
    bank A 50 L 180 bar rated 300 bar
    charge as needed
    round morning
    cylinder 1 12 L 50 bar rated 232 bar
    charge 2 min
    round noon
    cylinder 1 12 L 70 bar rated 232 bar
    target 200 bar
    """

  page = """
    CHARGE THE BANKS, 12 min
      [ ]  Charge bank A  from 180.0 bar  STOP at 258.0 bar

    ROUND morning

    Filling to give 200.0 bar in the sea.

    VALVE CHECKLIST, at 35.0 C
    Close each valve when the cylinder reads the pressure shown, or sooner if the air stops flowing.
    Connect cylinder 1, at 50.0 bar. Never go above 208.6 bar.
      [ ]  1.  Open bank A  STOP and close at 208.6 bar  (bank 258.0 -> 212.7)

    SUMMARY, in bar
    Cylinder  Status  Rated  At 35.0 C  In the sea at 26.0 C  Top up to
    1         full    232.0      208.6                 200.0

    Bank  Before  After
    A      258.0  212.7

    1 full, 0 short.
    Compressor time remaining: none.

    CHARGE THE BANKS, 2 min
      [ ]  Charge bank A  from 212.7 bar  STOP at 225.7 bar

    ROUND noon

    Filling to give 200.0 bar in the sea.

    VALVE CHECKLIST, at 35.0 C
    Close each valve when the cylinder reads the pressure shown, or sooner if the air stops flowing.
    Connect cylinder 1, at 70.0 bar. Never go above 208.6 bar.
      [ ]  1.  Open bank A  close at 192.5 bar  (bank 225.7 -> 192.5)

    SUMMARY, in bar
    Cylinder  Status  Rated  At 35.0 C  In the sea at 26.0 C  Top up to
    1         short   232.0      192.5                 184.7      208.6

    Bank  Before  After
    A      225.7  192.5

    0 full, 1 short.
    Compressor time remaining: 1 min at 250 L/min.

    THE DAY
    1 full, 1 short.
    Charging the banks: 14 min.
    Topping up short cylinders: 1 min.
    Refilling the banks afterwards: 16 min.

    """

  expect_page(input, page)
}

test "a cylinder whose rating doesn't allow the target is filled as it would be without one"
    with scenarios {
  rack = "bank A 50 L 300 bar\ncylinder 1 12 L 50 bar rated 200 bar\n"
  with_tool(() => {
    plain = run_command("", input: settings + rack).stdout
    expect plain.contains("STOP and close at 200.0 bar") and plain.contains("1 full, 0 short.")
    notice = "Cylinders rated 200.0 bar can only be given 191.8 bar in the sea.\n"
    expect run_command("", input: settings + rack + "target 200 bar")
      == CommandResult { stdout: "Filling to give 200.0 bar in the sea.\n{notice}\n" + plain }
  })
}

test "a cylinder that's overdue in the morning isn't filled at noon in Turkish capitals"
    with scenarios {
  input = """
    bank A 50 L 300 bar rated 300 bar
    round morning
    cylinder Yıldız 12 L 50 bar rated 200 bar overdue
    cylinder 2 12 L 60 bar rated 200 bar
    round noon
    cylinder YILDIZ 12 L 50 bar rated 200 bar
    cylinder 2 12 L 70 bar rated 200 bar
    """

  page = """
    ROUND morning

    DO NOT FILL cylinder Yıldız: it's overdue for testing.

    VALVE CHECKLIST, at 35.0 C
    Close each valve when the cylinder reads the pressure shown, or sooner if the air stops flowing.
    Connect cylinder 2, at 60.0 bar. Never go above 200.0 bar.
      [ ]  1.  Open bank A  STOP and close at 200.0 bar  (bank 300.0 -> 256.1)

    SUMMARY, in bar
    Cylinder  Status  Rated  At 35.0 C  In the sea at 26.0 C  Top up to
    2         full    200.0      200.0                 191.8

    Bank  Before  After
    A      300.0  256.1

    1 full, 0 short.
    Compressor time remaining: none.

    ROUND noon

    DO NOT FILL cylinder YILDIZ: it's overdue for testing.

    VALVE CHECKLIST, at 35.0 C
    Close each valve when the cylinder reads the pressure shown, or sooner if the air stops flowing.
    Connect cylinder 2, at 70.0 bar. Never go above 200.0 bar.
      [ ]  1.  Open bank A  STOP and close at 200.0 bar  (bank 256.1 -> 218.9)

    SUMMARY, in bar
    Cylinder  Status  Rated  At 35.0 C  In the sea at 26.0 C  Top up to
    2         full    200.0      200.0                 191.8

    Bank  Before  After
    A      256.1  218.9

    1 full, 0 short.
    Compressor time remaining: none.

    THE DAY
    2 full, 0 short.
    Charging the banks: none.
    Topping up short cylinders: none.
    Refilling the banks afterwards: 12 min.

    """

  expect_page(settings + input, page)
}

test "a single sheet that lists an overdue Ali again as ALİ gets no plan" with scenarios {
  input = """
    bank A 50 L 300 bar
    cylinder Ali 12 L 50 bar rated 200 bar overdue
    cylinder ALİ 12 L 50 bar rated 200 bar
    """

  expect_refusal(settings + input, "line 6: cylinder ALİ is listed twice")
}

test "each rating in the summary that can't give the target has a line, lowest first"
    with scenarios {
  input = """
    filling 35 C
    sea 26 C
    compressor 250 L/min
    target 200 bar
    bank A 50 L 300 bar
    cylinder 1 12 L 50 bar rated 200 bar
    cylinder 2 12 L 200 bar rated 200 bar
    cylinder 3 10 L 190 bar rated 190 bar
    cylinder 4 12 L 210 bar rated 232 bar
    cylinder 5 12 L 50 bar rated 150 bar overdue
    cylinder 6 12 L 208.6 bar rated 208.6 bar
    """

  page = """
    DO NOT FILL cylinder 5: it's overdue for testing.
    Filling to give 200.0 bar in the sea.
    Cylinders rated 190.0 bar can only be given 182.3 bar in the sea.
    Cylinders rated 200.0 bar can only be given 191.8 bar in the sea.

    VALVE CHECKLIST, at 35.0 C
    Close each valve when the cylinder reads the pressure shown, or sooner if the air stops flowing.
    Connect cylinder 1, at 50.0 bar. Never go above 200.0 bar.
      [ ]  1.  Open bank A  STOP and close at 200.0 bar  (bank 300.0 -> 252.9)

    SUMMARY, in bar
    Cylinder  Status  Rated  At 35.0 C  In the sea at 26.0 C  Top up to
    1         full    200.0      200.0                 191.8
    2         full    200.0      200.0                 191.8
    3         full    190.0      190.0                 182.3
    4         full    232.0      210.0                 201.3
    6         full    208.6      208.6                 200.0

    Bank  Before  After
    A      300.0  252.9

    5 full, 0 short.
    Compressor time remaining: none.

    """

  expect_page(input, page)
}

test "each round has those lines for its own cylinders" with scenarios {
  input = """
    filling 20 C
    sea 28 C
    compressor 250 L/min
    target 200 bar
    bank A 80 L 300 bar rated 300 bar
    round dawn
    cylinder 1 12 L 50 bar rated 200 bar
    round dusk
    cylinder 2 12 L 50 bar rated 232 bar
    """

  page = """
    ROUND dawn

    The sea is warmer than the filling, so fills stop below the rated pressure.
    Filling to give 200.0 bar in the sea.
    Cylinders rated 200.0 bar can only be given 199.9 bar in the sea.

    VALVE CHECKLIST, at 20.0 C
    Close each valve when the cylinder reads the pressure shown, or sooner if the air stops flowing.
    Connect cylinder 1, at 50.0 bar. Never go above 192.4 bar.
      [ ]  1.  Open bank A  STOP and close at 192.4 bar  (bank 300.0 -> 270.5)

    SUMMARY, in bar
    Cylinder  Status  Rated  At 20.0 C  In the sea at 28.0 C  Top up to
    1         full    200.0      192.4                 199.9

    Bank  Before  After
    A      300.0  270.5

    1 full, 0 short.
    Compressor time remaining: none.

    ROUND dusk

    The sea is warmer than the filling, so fills stop below the rated pressure.
    Filling to give 200.0 bar in the sea.

    VALVE CHECKLIST, at 20.0 C
    Close each valve when the cylinder reads the pressure shown, or sooner if the air stops flowing.
    Connect cylinder 2, at 50.0 bar. Never go above 192.5 bar.
      [ ]  1.  Open bank A  STOP and close at 192.5 bar  (bank 270.5 -> 243.1)

    SUMMARY, in bar
    Cylinder  Status  Rated  At 20.0 C  In the sea at 28.0 C  Top up to
    2         full    232.0      192.5                 200.0

    Bank  Before  After
    A      270.5  243.1

    1 full, 0 short.
    Compressor time remaining: none.

    THE DAY
    2 full, 0 short.
    Charging the banks: none.
    Topping up short cylinders: none.
    Refilling the banks afterwards: 14 min.

    """

  expect_page(input, page)
}

test "the morning opens the low bank too, if that fills one more at noon" with scenarios {
  input = """
    filling 35 C
    sea 26 C
    compressor 250 L/min
    bank high 50 L 300 bar rated 300 bar
    bank low 100 L 190 bar rated 300 bar
    round morning
    cylinder 1 12 L 40 bar rated 200 bar
    cylinder 2 12 L 60 bar rated 200 bar
    round noon
    cylinder 3 15 L 50 bar rated 232 bar
    """

  page = """
    ROUND morning

    VALVE CHECKLIST, at 35.0 C
    Close each valve when the cylinder reads the pressure shown, or sooner if the air stops flowing.
    Connect cylinder 2, at 60.0 bar. Never go above 200.0 bar.
      [ ]  1.  Open bank low   close at 174.9 bar           (bank 190.0 -> 174.9)
      [ ]  2.  Open bank high  STOP and close at 200.0 bar  (bank 300.0 -> 292.4)
    Connect cylinder 1, at 40.0 bar. Never go above 200.0 bar.
      [ ]  3.  Open bank low   close at 159.4 bar           (bank 174.9 -> 159.4)
      [ ]  4.  Open bank high  STOP and close at 200.0 bar  (bank 292.4 -> 280.3)

    SUMMARY, in bar
    Cylinder  Status  Rated  At 35.0 C  In the sea at 26.0 C  Top up to
    1         full    200.0      200.0                 191.8
    2         full    200.0      200.0                 191.8

    Bank  Before  After
    high   300.0  280.3
    low    190.0  159.4

    2 full, 0 short.
    Compressor time remaining: none.

    ROUND noon

    VALVE CHECKLIST, at 35.0 C
    Close each valve when the cylinder reads the pressure shown, or sooner if the air stops flowing.
    Connect cylinder 3, at 50.0 bar. Never go above 232.0 bar.
      [ ]  1.  Open bank low   close at 144.4 bar           (bank 159.4 -> 144.4)
      [ ]  2.  Open bank high  STOP and close at 232.0 bar  (bank 280.3 -> 249.6)

    SUMMARY, in bar
    Cylinder  Status  Rated  At 35.0 C  In the sea at 26.0 C  Top up to
    3         full    232.0      232.0                 222.3

    Bank  Before  After
    high   280.3  249.6
    low    159.4  144.4

    1 full, 0 short.
    Compressor time remaining: none.

    THE DAY
    3 full, 0 short.
    Charging the banks: none.
    Topping up short cylinders: none.
    Refilling the banks afterwards: 55 min.

    """

  expect_page(input, page)
}

test "the morning keeps its shorter checklist, if sparing the high bank fills no more"
    with scenarios {
  input = """
    filling 35 C
    sea 26 C
    compressor 250 L/min
    bank high 50 L 300 bar rated 300 bar
    bank low 100 L 190 bar rated 300 bar
    round morning
    cylinder 1 12 L 50 bar rated 200 bar
    round noon
    cylinder 2 12 L 40 bar rated 300 bar
    """

  page = """
    ROUND morning

    VALVE CHECKLIST, at 35.0 C
    Close each valve when the cylinder reads the pressure shown, or sooner if the air stops flowing.
    Connect cylinder 1, at 50.0 bar. Never go above 200.0 bar.
      [ ]  1.  Open bank high  STOP and close at 200.0 bar  (bank 300.0 -> 252.9)

    SUMMARY, in bar
    Cylinder  Status  Rated  At 35.0 C  In the sea at 26.0 C  Top up to
    1         full    200.0      200.0                 191.8

    Bank  Before  After
    high   300.0  252.9
    low    190.0  190.0

    1 full, 0 short.
    Compressor time remaining: none.

    ROUND noon

    VALVE CHECKLIST, at 35.0 C
    Close each valve when the cylinder reads the pressure shown, or sooner if the air stops flowing.
    Connect cylinder 2, at 40.0 bar. Never go above 300.0 bar.
      [ ]  1.  Open bank low   close at 172.5 bar  (bank 190.0 -> 172.5)
      [ ]  2.  Open bank high  close at 236.3 bar  (bank 252.9 -> 236.3)

    SUMMARY, in bar
    Cylinder  Status  Rated  At 35.0 C  In the sea at 26.0 C  Top up to
    2         short   300.0      236.3                 226.4      300.0

    Bank  Before  After
    high   252.9  236.3
    low    190.0  172.5

    0 full, 1 short.
    Compressor time remaining: 3 min at 250 L/min.

    THE DAY
    1 full, 1 short.
    Charging the banks: none.
    Topping up short cylinders: 3 min.
    Refilling the banks afterwards: 47 min.

    """

  expect_page(input, page)
}

test "six cylinders that are filled as one round are filled as two, too" with scenarios {
  banks = "bank low 100 L 190 bar rated 300 bar\nbank high 50 L 300 bar rated 300 bar\n"
  rack = List.filled_by(6, at => "cylinder {at} 12 L 50 bar rated 200 bar\n")
  rounds = "round first\n{rack[..2].join("")}round second\n{rack[2..].join("")}"
  with_tool(() => {
    expect run_command("", input: settings + banks + rounds).stdout
      .contains("THE DAY\n6 full, 0 short.\n")
  })
}

test "a charge as needed finds its time for the earlier rounds as they're printed" with scenarios {
  input = """
    filling 35 C
    sea 26 C
    compressor 250 L/min
    bank high 50 L 300 bar rated 300 bar
    bank low 100 L 190 bar rated 300 bar
    round morning
    cylinder 1 15 L 30 bar rated 200 bar
    charge as needed
    round noon
    cylinder 2 15 L 50 bar rated 232 bar
    """

  page = """
    ROUND morning

    VALVE CHECKLIST, at 35.0 C
    Close each valve when the cylinder reads the pressure shown, or sooner if the air stops flowing.
    Connect cylinder 1, at 30.0 bar. Never go above 200.0 bar.
      [ ]  1.  Open bank high  STOP and close at 200.0 bar  (bank 300.0 -> 234.2)

    SUMMARY, in bar
    Cylinder  Status  Rated  At 35.0 C  In the sea at 26.0 C  Top up to
    1         full    200.0      200.0                 191.8

    Bank  Before  After
    high   300.0  234.2
    low    190.0  190.0

    1 full, 0 short.
    Compressor time remaining: none.

    CHARGE THE BANKS, 3 min
      [ ]  Charge bank high  from 234.2 bar  STOP at 254.7 bar

    ROUND noon

    VALVE CHECKLIST, at 35.0 C
    Close each valve when the cylinder reads the pressure shown, or sooner if the air stops flowing.
    Connect cylinder 2, at 50.0 bar. Never go above 232.0 bar.
      [ ]  1.  Open bank low   close at 170.2 bar           (bank 190.0 -> 170.2)
      [ ]  2.  Open bank high  STOP and close at 232.0 bar  (bank 254.7 -> 234.4)

    SUMMARY, in bar
    Cylinder  Status  Rated  At 35.0 C  In the sea at 26.0 C  Top up to
    2         full    232.0      232.0                 222.3

    Bank  Before  After
    high   254.7  234.4
    low    190.0  170.2

    1 full, 0 short.
    Compressor time remaining: none.

    THE DAY
    2 full, 0 short.
    Charging the banks: 3 min.
    Topping up short cylinders: none.
    Refilling the banks afterwards: 48 min.

    """

  expect_page(input, page)
}

// With `charge as needed`, this day is charged for 3 minutes.
test "a shorter timed charge can bring in the sparing plan, and fill as many as one as needed"
    with scenarios {
  input = """
    filling 35 C
    sea 26 C
    compressor 250 L/min
    bank high 50 L 300 bar rated 300 bar
    bank low 100 L 190 bar rated 300 bar
    round morning
    cylinder 1 15 L 30 bar rated 200 bar
    charge 1 min
    round noon
    cylinder 2 15 L 50 bar rated 232 bar
    """

  page = """
    ROUND morning

    VALVE CHECKLIST, at 35.0 C
    Close each valve when the cylinder reads the pressure shown, or sooner if the air stops flowing.
    Connect cylinder 1, at 30.0 bar. Never go above 200.0 bar.
      [ ]  1.  Open bank low   close at 167.3 bar           (bank 190.0 -> 167.3)
      [ ]  2.  Open bank high  STOP and close at 200.0 bar  (bank 300.0 -> 287.6)

    SUMMARY, in bar
    Cylinder  Status  Rated  At 35.0 C  In the sea at 26.0 C  Top up to
    1         full    200.0      200.0                 191.8

    Bank  Before  After
    high   300.0  287.6
    low    190.0  167.3

    1 full, 0 short.
    Compressor time remaining: none.

    CHARGE THE BANKS, 1 min
      [ ]  Charge bank high  from 287.6 bar  STOP at 295.2 bar

    ROUND noon

    VALVE CHECKLIST, at 35.0 C
    Close each valve when the cylinder reads the pressure shown, or sooner if the air stops flowing.
    Connect cylinder 2, at 50.0 bar. Never go above 232.0 bar.
      [ ]  1.  Open bank low   close at 151.1 bar           (bank 167.3 -> 151.1)
      [ ]  2.  Open bank high  STOP and close at 232.0 bar  (bank 295.2 -> 266.0)

    SUMMARY, in bar
    Cylinder  Status  Rated  At 35.0 C  In the sea at 26.0 C  Top up to
    2         full    232.0      232.0                 222.3

    Bank  Before  After
    high   295.2  266.0
    low    167.3  151.1

    1 full, 0 short.
    Compressor time remaining: none.

    THE DAY
    2 full, 0 short.
    Charging the banks: 1 min.
    Topping up short cylinders: none.
    Refilling the banks afterwards: 50 min.

    """

  expect_page(input, page)
}

test "a cylinder that no bank starts high enough for gets the air that the others leave"
    with scenarios {
  input = """
    filling 35 C
    sea 26 C
    compressor 250 L/min
    bank A 50 L 260 bar
    cylinder deep 12 L 40 bar rated 300 bar
    cylinder reef 12 L 50 bar rated 200 bar
    """

  page = """
    VALVE CHECKLIST, at 35.0 C
    Close each valve when the cylinder reads the pressure shown, or sooner if the air stops flowing.
    Connect cylinder reef, at 50.0 bar. Never go above 200.0 bar.
      [ ]  1.  Open bank A  STOP and close at 200.0 bar  (bank 260.0 -> 216.6)
    Connect cylinder deep, at 40.0 bar. Never go above 300.0 bar.
      [ ]  2.  Open bank A  close at 179.0 bar           (bank 216.6 -> 179.0)

    SUMMARY, in bar
    Cylinder  Status  Rated  At 35.0 C  In the sea at 26.0 C  Top up to
    deep      short   300.0      179.0                 171.9      300.0
    reef      full    200.0      200.0                 191.8

    Bank  Before  After
    A      260.0  179.0

    1 full, 1 short.
    Compressor time remaining: 5 min at 250 L/min.

    """

  expect_page(input, page)
}

test "a sheet may have a byte-order mark, Windows line ends, tabs and words in any case"
    with scenarios {
  lines = [
    "\u{feff}# Tuesday",
    "Bank Aft 80 l 280 BAR",
    "",
    "  cylinder #7\t11.1 L 35 bar rated 206.8 bar",
    "cylinder 8 15 L 40 bar rated 232 bar OVERDUE",
    "sea 26 °C",
    "filling 30.5 c",
    "compressor 250 L/min",
  ]

  page = """
    DO NOT FILL cylinder 8: it's overdue for testing.

    VALVE CHECKLIST, at 30.5 C
    Close each valve when the cylinder reads the pressure shown, or sooner if the air stops flowing.
    Connect cylinder #7, at 35.0 bar. Never go above 206.8 bar.
      [ ]  1.  Open bank Aft  STOP and close at 206.8 bar  (bank 280.0 -> 249.4)

    SUMMARY, in bar
    Cylinder  Status  Rated  At 30.5 C  In the sea at 26.0 C  Top up to
    #7        full    206.8      206.8                 202.4

    Bank  Before  After
    Aft    280.0  249.4

    1 full, 0 short.
    Compressor time remaining: none.

    """

  expect_page(lines.join("\r\n"), page)
}

test "with no banks, the page has no table of them, and a long time is shown in hours"
    with scenarios {
  input = """
    filling 35 C
    sea 26 C
    compressor 37.5 L/min
    cylinder 1 15 L 10 bar rated 232 bar
    cylinder 2 12 L 50 bar rated 200 bar
    """

  page = """
    VALVE CHECKLIST, at 35.0 C
    There's nothing to connect.

    SUMMARY, in bar
    Cylinder  Status  Rated  At 35.0 C  In the sea at 26.0 C  Top up to
    1         short   232.0       10.0                   9.6      232.0
    2         short   200.0       50.0                  48.3      200.0

    0 full, 2 short.
    Compressor time remaining: 2 h 2 min at 37.5 L/min.

    """

  expect_page(input, page)
}

test "a cylinder that says overdue only in its name gets no plan" with scenarios {
  expect_refusal(
    settings + "bank A 50 L 300 bar\ncylinder 7(overdue) 12 L 50 bar rated 200 bar\n",
    `line 5: the name says overdue, so the line has to end with "overdue"`,
  )
}

test "a charge as needed that's followed by another charge gets no plan" with scenarios {
  input = """
    bank A 50 L 200 bar rated 300 bar
    charge as needed
    charge 5 min
    round a
    cylinder 1 12 L 50 bar rated 200 bar
    """

  expect_refusal(
    settings + input,
    "line 5: a round has to follow this charge, before the one on line 6",
  )
}

test "a missing file or a wrong option has another exit code than a mistake" with scenarios {
  file = each("nowhere", "nowhere.txt")
  with_tool(() => {
    expect run_command(file)
      == CommandResult { exit_code: 2, stderr: "cascade: \"{file}\": no such file or folder\n" }
    expect run_command("--fast").exit_code == 2
  })
}
