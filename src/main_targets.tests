// Runs the whole command on sheets and days that have a target.
import server/scenarios { CommandResult, run_command }
import ./helpers { settings }
import ./main { expect_page, with_tool }

// Where a fill stops

test "a target sets each cylinder's stop, and what a short one is topped up to" with scenarios {
  input = """
    filling 35 C
    sea 26 C
    compressor 250 L/min
    target 200 bar
    bank high 50 L 230 bar
    bank low 50 L 150 bar
    cylinder 1 12 L 50 bar rated 232 bar
    cylinder 2 12 L 50 bar rated 232 bar overdue
    cylinder 3 15 L 20 bar rated 232 bar
    """

  page = """
    DO NOT FILL cylinder 2: it's overdue for testing.
    Filling to give 200.0 bar in the sea.

    VALVE CHECKLIST, at 35.0 C
    Close each valve when the cylinder reads the pressure shown, or sooner if the air stops flowing.
    Connect cylinder 1, at 50.0 bar. Never go above 208.6 bar.
      [ ]  1.  Open bank low   close at 129.8 bar           (bank 150.0 -> 129.8)
      [ ]  2.  Open bank high  STOP and close at 208.6 bar  (bank 230.0 -> 209.2)
    Connect cylinder 3, at 20.0 bar. Never go above 208.6 bar.
      [ ]  3.  Open bank low   close at 103.8 bar           (bank 129.8 -> 103.8)
      [ ]  4.  Open bank high  close at 183.3 bar           (bank 209.2 -> 183.3)

    SUMMARY, in bar
    Cylinder  Status  Rated  At 35.0 C  In the sea at 26.0 C  Top up to
    1         full    232.0      208.6                 200.0
    3         short   232.0      183.3                 176.0      208.6

    Bank  Before  After
    high   230.0  183.3
    low    150.0  103.8

    1 full, 1 short.
    Compressor time remaining: 2 min at 250 L/min.

    """

  expect_page(input, page)
}

test "in a warmer sea, a fill stops below the target, and the target's line comes last"
    with scenarios {
  input = """
    filling 20 C
    sea 28 C
    compressor 250 L/min
    target 200 bar
    bank A 50 L 300 bar
    cylinder 1 12 L 40 bar rated 232 bar
    """

  page = """
    The sea is warmer than the filling, so fills stop below the rated pressure.
    Filling to give 200.0 bar in the sea.

    VALVE CHECKLIST, at 20.0 C
    Close each valve when the cylinder reads the pressure shown, or sooner if the air stops flowing.
    Connect cylinder 1, at 40.0 bar. Never go above 192.5 bar.
      [ ]  1.  Open bank A  STOP and close at 192.5 bar  (bank 300.0 -> 250.6)

    SUMMARY, in bar
    Cylinder  Status  Rated  At 20.0 C  In the sea at 28.0 C  Top up to
    1         full    232.0      192.5                 200.0

    Bank  Before  After
    A      300.0  250.6

    1 full, 0 short.
    Compressor time remaining: none.

    """

  expect_page(input, page)
}

test "a cylinder that arrives with the target is left alone, and only its rating brings a warning"
    with scenarios {
  input = """
    filling 25 C
    sea 25 C
    compressor 100 L/min
    target 180.5 bar
    bank A 50 L 250 bar
    cylinder 1 12 L 180.5 bar rated 232 bar
    cylinder 2 12 L 215 bar rated 232 bar
    cylinder 3 10 L 205 bar rated 200 bar
    cylinder 4 12 L 60 bar rated 300 bar
    """

  page = """
    WARNING: cylinder 3 is already above its safe 200.0 bar.
    Filling to give 180.5 bar in the sea.

    VALVE CHECKLIST, at 25.0 C
    Close each valve when the cylinder reads the pressure shown, or sooner if the air stops flowing.
    Connect cylinder 4, at 60.0 bar. Never go above 180.5 bar.
      [ ]  1.  Open bank A  STOP and close at 180.5 bar  (bank 250.0 -> 214.9)

    SUMMARY, in bar
    Cylinder  Status  Rated  At 25.0 C  In the sea at 25.0 C  Top up to
    1         full    232.0      180.5                 180.5
    2         full    232.0      215.0                 215.0
    3         full    200.0      205.0                 205.0
    4         full    300.0      180.5                 180.5

    Bank  Before  After
    A      250.0  214.9

    4 full, 0 short.
    Compressor time remaining: none.

    """

  expect_page(input, page)
}

test "a target holds for every round of a day, and a charge as needed counts to it" with scenarios {
  input = """
    filling 35 C
    sea 26 C
    compressor 250 L/min
    bank A 50 L 180 bar rated 300 bar
    charge as needed
    round morning
    cylinder 1 12 L 50 bar rated 232 bar
    charge 2 min
    round noon
    cylinder 1 12 L 70 bar rated 232 bar
    target 200 bar
    """

  page = """
    CHARGE THE BANKS, 12 min
      [ ]  Charge bank A  from 180.0 bar  STOP at 258.0 bar

    ROUND morning

    Filling to give 200.0 bar in the sea.

    VALVE CHECKLIST, at 35.0 C
    Close each valve when the cylinder reads the pressure shown, or sooner if the air stops flowing.
    Connect cylinder 1, at 50.0 bar. Never go above 208.6 bar.
      [ ]  1.  Open bank A  STOP and close at 208.6 bar  (bank 258.0 -> 212.7)

    SUMMARY, in bar
    Cylinder  Status  Rated  At 35.0 C  In the sea at 26.0 C  Top up to
    1         full    232.0      208.6                 200.0

    Bank  Before  After
    A      258.0  212.7

    1 full, 0 short.
    Compressor time remaining: none.

    CHARGE THE BANKS, 2 min
      [ ]  Charge bank A  from 212.7 bar  STOP at 225.7 bar

    ROUND noon

    Filling to give 200.0 bar in the sea.

    VALVE CHECKLIST, at 35.0 C
    Close each valve when the cylinder reads the pressure shown, or sooner if the air stops flowing.
    Connect cylinder 1, at 70.0 bar. Never go above 208.6 bar.
      [ ]  1.  Open bank A  close at 192.5 bar  (bank 225.7 -> 192.5)

    SUMMARY, in bar
    Cylinder  Status  Rated  At 35.0 C  In the sea at 26.0 C  Top up to
    1         short   232.0      192.5                 184.7      208.6

    Bank  Before  After
    A      225.7  192.5

    0 full, 1 short.
    Compressor time remaining: 1 min at 250 L/min.

    THE DAY
    1 full, 1 short.
    Charging the banks: 14 min.
    Topping up short cylinders: 1 min.
    Refilling the banks afterwards: 16 min.

    """

  expect_page(input, page)
}

// Ratings that can't give the target

test "a cylinder whose rating doesn't allow the target is filled as it would be without one"
    with scenarios {
  rack = "bank A 50 L 300 bar\ncylinder 1 12 L 50 bar rated 200 bar\n"
  with_tool(() => {
    plain = run_command("", input: settings + rack).stdout
    expect plain.contains("STOP and close at 200.0 bar") and plain.contains("1 full, 0 short.")
    notice = "Cylinders rated 200.0 bar can only be given 191.8 bar in the sea.\n"
    expect run_command("", input: settings + rack + "target 200 bar")
      == CommandResult { stdout: "Filling to give 200.0 bar in the sea.\n{notice}\n" + plain }
  })
}

test "each rating in the summary that can't give the target has a line, lowest first"
    with scenarios {
  input = """
    filling 35 C
    sea 26 C
    compressor 250 L/min
    target 200 bar
    bank A 50 L 300 bar
    cylinder 1 12 L 50 bar rated 200 bar
    cylinder 2 12 L 200 bar rated 200 bar
    cylinder 3 10 L 190 bar rated 190 bar
    cylinder 4 12 L 210 bar rated 232 bar
    cylinder 5 12 L 50 bar rated 150 bar overdue
    cylinder 6 12 L 208.6 bar rated 208.6 bar
    """

  page = """
    DO NOT FILL cylinder 5: it's overdue for testing.
    Filling to give 200.0 bar in the sea.
    Cylinders rated 190.0 bar can only be given 182.3 bar in the sea.
    Cylinders rated 200.0 bar can only be given 191.8 bar in the sea.

    VALVE CHECKLIST, at 35.0 C
    Close each valve when the cylinder reads the pressure shown, or sooner if the air stops flowing.
    Connect cylinder 1, at 50.0 bar. Never go above 200.0 bar.
      [ ]  1.  Open bank A  STOP and close at 200.0 bar  (bank 300.0 -> 252.9)

    SUMMARY, in bar
    Cylinder  Status  Rated  At 35.0 C  In the sea at 26.0 C  Top up to
    1         full    200.0      200.0                 191.8
    2         full    200.0      200.0                 191.8
    3         full    190.0      190.0                 182.3
    4         full    232.0      210.0                 201.3
    6         full    208.6      208.6                 200.0

    Bank  Before  After
    A      300.0  252.9

    5 full, 0 short.
    Compressor time remaining: none.

    """

  expect_page(input, page)
}

test "each round names its own ratings that can't give the target" with scenarios {
  input = """
    filling 20 C
    sea 28 C
    compressor 250 L/min
    target 200 bar
    bank A 80 L 300 bar rated 300 bar
    round dawn
    cylinder 1 12 L 50 bar rated 200 bar
    round dusk
    cylinder 2 12 L 50 bar rated 232 bar
    """

  page = """
    ROUND dawn

    The sea is warmer than the filling, so fills stop below the rated pressure.
    Filling to give 200.0 bar in the sea.
    Cylinders rated 200.0 bar can only be given 199.9 bar in the sea.

    VALVE CHECKLIST, at 20.0 C
    Close each valve when the cylinder reads the pressure shown, or sooner if the air stops flowing.
    Connect cylinder 1, at 50.0 bar. Never go above 192.4 bar.
      [ ]  1.  Open bank A  STOP and close at 192.4 bar  (bank 300.0 -> 270.5)

    SUMMARY, in bar
    Cylinder  Status  Rated  At 20.0 C  In the sea at 28.0 C  Top up to
    1         full    200.0      192.4                 199.9

    Bank  Before  After
    A      300.0  270.5

    1 full, 0 short.
    Compressor time remaining: none.

    ROUND dusk

    The sea is warmer than the filling, so fills stop below the rated pressure.
    Filling to give 200.0 bar in the sea.

    VALVE CHECKLIST, at 20.0 C
    Close each valve when the cylinder reads the pressure shown, or sooner if the air stops flowing.
    Connect cylinder 2, at 50.0 bar. Never go above 192.5 bar.
      [ ]  1.  Open bank A  STOP and close at 192.5 bar  (bank 270.5 -> 243.1)

    SUMMARY, in bar
    Cylinder  Status  Rated  At 20.0 C  In the sea at 28.0 C  Top up to
    2         full    232.0      192.5                 200.0

    Bank  Before  After
    A      270.5  243.1

    1 full, 0 short.
    Compressor time remaining: none.

    THE DAY
    2 full, 0 short.
    Charging the banks: none.
    Topping up short cylinders: none.
    Refilling the banks afterwards: 14 min.

    """

  expect_page(input, page)
}
