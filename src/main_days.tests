// Runs the whole command on days.
import server/scenarios { run_command }
import ./helpers { settings }
import ./main { expect_page, with_tool }

// Rounds and charges

test "a day has its rounds and charges in order, and ends with their totals" with scenarios {
  input = """
    filling 35 C
    sea 26 C
    compressor 250 L/min
    bank low 50 L 150 bar rated 300 bar
    bank high 50 L 230 bar rated 300 bar
    round morning
    cylinder 1 12 L 50 bar rated 200 bar
    charge 20 min
    round noon
    cylinder 1 12 L 200 bar rated 200 bar
    cylinder 2 15 L 20 bar rated 232 bar
    """

  page = """
    ROUND morning

    VALVE CHECKLIST, at 35.0 C
    Close each valve when the cylinder reads the pressure shown, or sooner if the air stops flowing.
    Connect cylinder 1, at 50.0 bar. Never go above 200.0 bar.
      [ ]  1.  Open bank low   close at 129.8 bar           (bank 150.0 -> 129.8)
      [ ]  2.  Open bank high  STOP and close at 200.0 bar  (bank 230.0 -> 211.3)

    SUMMARY, in bar
    Cylinder  Status  Rated  At 35.0 C  In the sea at 26.0 C  Top up to
    1         full    200.0      200.0                 191.8

    Bank  Before  After
    low    150.0  129.8
    high   230.0  211.3

    1 full, 0 short.
    Compressor time remaining: none.

    CHARGE THE BANKS, 20 min
      [ ]  Charge bank high  from 211.3 bar  STOP at 300.0 bar
      [ ]  Charge bank low   from 129.8 bar  STOP at 172.3 bar

    ROUND noon

    VALVE CHECKLIST, at 35.0 C
    Close each valve when the cylinder reads the pressure shown, or sooner if the air stops flowing.
    Connect cylinder 2, at 20.0 bar. Never go above 232.0 bar.
      [ ]  1.  Open bank low   close at 135.1 bar           (bank 172.3 -> 135.1)
      [ ]  2.  Open bank high  STOP and close at 232.0 bar  (bank 300.0 -> 264.4)

    SUMMARY, in bar
    Cylinder  Status  Rated  At 35.0 C  In the sea at 26.0 C  Top up to
    1         full    200.0      200.0                 191.8
    2         full    232.0      232.0                 222.3

    Bank  Before  After
    low    172.3  135.1
    high   300.0  264.4

    2 full, 0 short.
    Compressor time remaining: none.

    THE DAY
    3 full, 0 short.
    Charging the banks: 20 min.
    Topping up short cylinders: none.
    Refilling the banks afterwards: 31 min.

    """

  expect_page(input, page)
}

test "a day of charges takes the highest reading first, and shows only the time it needs"
    with scenarios {
  input = """
    filling 35 C
    sea 26 C
    compressor 100 L/min
    bank A 50 L 80 bar rated 200 bar
    bank Big 80 L 120 bar rated 300 bar
    bank C 50 L 120 bar rated 250 bar
    bank D 50 L 300 bar rated 300 bar
    charge 200 min
    charge 600 min
    charge 5 min
    """

  page = """
    CHARGE THE BANKS, 3 h 20 min
      [ ]  Charge bank Big  from 120.0 bar  STOP at 300.0 bar
      [ ]  Charge bank C    from 120.0 bar  STOP at 250.0 bar
      [ ]  Charge bank A    from 80.0 bar   STOP at 156.3 bar

    CHARGE THE BANKS, 19 min
      [ ]  Charge bank A  from 156.3 bar  STOP at 200.0 bar

    CHARGE THE BANKS
    There's nothing to charge.

    THE DAY
    0 full, 0 short.
    Charging the banks: 3 h 39 min.
    Topping up short cylinders: none.
    Refilling the banks afterwards: none.

    """

  expect_page(input, page)
}

test "a bank above its rating is used, and a cylinder that's marked later isn't filled"
    with scenarios {
  red = each("Red", "RED")
  (charge, charge_list) =
    each(("charge as needed", "CHARGE THE BANKS\nThere's nothing to charge.\n\n"), ("", ""))
  (full_bank, its_row) = each(("", ""), ("bank B 1 L 1 bar rated 1 bar", "\nB        1.0    1.0"))
  input = """
    filling 35 C
    sea 26 C
    compressor 250 L/min
    bank A 50 L 310 bar rated 300 bar
    {full_bank}
    {charge}
    round first
    cylinder Red 12 L 50 bar rated 232 bar
    cylinder Blue 12 L 40 bar rated 232 bar
    round second
    cylinder {red} 12 L 50 bar rated 232 bar overdue
    cylinder Blue 12 L 70 bar rated 232 bar
    """

  page = """
    WARNING: bank A is already above its rated 300.0 bar.

    {charge_list}ROUND first

    DO NOT FILL cylinder Red: it's overdue for testing.

    VALVE CHECKLIST, at 35.0 C
    Close each valve when the cylinder reads the pressure shown, or sooner if the air stops flowing.
    Connect cylinder Blue, at 40.0 bar. Never go above 232.0 bar.
      [ ]  1.  Open bank A  STOP and close at 232.0 bar  (bank 310.0 -> 250.3)

    SUMMARY, in bar
    Cylinder  Status  Rated  At 35.0 C  In the sea at 26.0 C  Top up to
    Blue      full    232.0      232.0                 222.3

    Bank  Before  After
    A      310.0  250.3{its_row}

    1 full, 0 short.
    Compressor time remaining: none.

    ROUND second

    DO NOT FILL cylinder {red}: it's overdue for testing.

    VALVE CHECKLIST, at 35.0 C
    Close each valve when the cylinder reads the pressure shown, or sooner if the air stops flowing.
    Connect cylinder Blue, at 70.0 bar. Never go above 232.0 bar.
      [ ]  1.  Open bank A  close at 211.0 bar  (bank 250.3 -> 211.0)

    SUMMARY, in bar
    Cylinder  Status  Rated  At 35.0 C  In the sea at 26.0 C  Top up to
    Blue      short   232.0      211.0                 202.3      232.0

    Bank  Before  After
    A      250.3  211.0{its_row}

    0 full, 1 short.
    Compressor time remaining: 1 min at 250 L/min.

    THE DAY
    1 full, 1 short.
    Charging the banks: none.
    Topping up short cylinders: 1 min.
    Refilling the banks afterwards: 13 min.

    """

  expect_page(input, page)
}

test "a cylinder that's overdue in the morning isn't filled at noon in Turkish capitals"
    with scenarios {
  input = """
    bank A 50 L 300 bar rated 300 bar
    round morning
    cylinder Yıldız 12 L 50 bar rated 200 bar overdue
    cylinder 2 12 L 60 bar rated 200 bar
    round noon
    cylinder YILDIZ 12 L 50 bar rated 200 bar
    cylinder 2 12 L 70 bar rated 200 bar
    """

  page = """
    ROUND morning

    DO NOT FILL cylinder Yıldız: it's overdue for testing.

    VALVE CHECKLIST, at 35.0 C
    Close each valve when the cylinder reads the pressure shown, or sooner if the air stops flowing.
    Connect cylinder 2, at 60.0 bar. Never go above 200.0 bar.
      [ ]  1.  Open bank A  STOP and close at 200.0 bar  (bank 300.0 -> 256.1)

    SUMMARY, in bar
    Cylinder  Status  Rated  At 35.0 C  In the sea at 26.0 C  Top up to
    2         full    200.0      200.0                 191.8

    Bank  Before  After
    A      300.0  256.1

    1 full, 0 short.
    Compressor time remaining: none.

    ROUND noon

    DO NOT FILL cylinder YILDIZ: it's overdue for testing.

    VALVE CHECKLIST, at 35.0 C
    Close each valve when the cylinder reads the pressure shown, or sooner if the air stops flowing.
    Connect cylinder 2, at 70.0 bar. Never go above 200.0 bar.
      [ ]  1.  Open bank A  STOP and close at 200.0 bar  (bank 256.1 -> 218.9)

    SUMMARY, in bar
    Cylinder  Status  Rated  At 35.0 C  In the sea at 26.0 C  Top up to
    2         full    200.0      200.0                 191.8

    Bank  Before  After
    A      256.1  218.9

    1 full, 0 short.
    Compressor time remaining: none.

    THE DAY
    2 full, 0 short.
    Charging the banks: none.
    Topping up short cylinders: none.
    Refilling the banks afterwards: 12 min.

    """

  expect_page(settings + input, page)
}

// Charging as needed

test "each charge as needed is just enough for the round after it" with scenarios {
  input = """
    filling 35 C
    sea 26 C
    compressor 250 L/min
    bank A 50 L 90 bar rated 300 bar
    charge as needed
    round morning
    cylinder 1 12 L 50 bar rated 232 bar
    charge as needed
    round noon
    cylinder 1 12 L 150 bar rated 232 bar
    cylinder 2 15 L 40 bar rated 200 bar
    """

  page = """
    CHARGE THE BANKS, 32 min
      [ ]  Charge bank A  from 90.0 bar  STOP at 287.8 bar

    ROUND morning

    VALVE CHECKLIST, at 35.0 C
    Close each valve when the cylinder reads the pressure shown, or sooner if the air stops flowing.
    Connect cylinder 1, at 50.0 bar. Never go above 232.0 bar.
      [ ]  1.  Open bank A  STOP and close at 232.0 bar  (bank 287.8 -> 233.9)

    SUMMARY, in bar
    Cylinder  Status  Rated  At 35.0 C  In the sea at 26.0 C  Top up to
    1         full    232.0      232.0                 222.3

    Bank  Before  After
    A      287.8  233.9

    1 full, 0 short.
    Compressor time remaining: none.

    CHARGE THE BANKS, 7 min
      [ ]  Charge bank A  from 233.9 bar  STOP at 283.3 bar

    ROUND noon

    VALVE CHECKLIST, at 35.0 C
    Close each valve when the cylinder reads the pressure shown, or sooner if the air stops flowing.
    Connect cylinder 1, at 150.0 bar. Never go above 232.0 bar.
      [ ]  1.  Open bank A  STOP and close at 232.0 bar  (bank 283.3 -> 260.0)
    Connect cylinder 2, at 40.0 bar. Never go above 200.0 bar.
      [ ]  2.  Open bank A  STOP and close at 200.0 bar  (bank 260.0 -> 202.9)

    SUMMARY, in bar
    Cylinder  Status  Rated  At 35.0 C  In the sea at 26.0 C  Top up to
    1         full    232.0      232.0                 222.3
    2         full    200.0      200.0                 191.8

    Bank  Before  After
    A      283.3  202.9

    2 full, 0 short.
    Compressor time remaining: none.

    THE DAY
    3 full, 0 short.
    Charging the banks: 39 min.
    Topping up short cylinders: none.
    Refilling the banks afterwards: 14 min.

    """

  expect_page(input, page)
}

test "a charge as needed doesn't wait for a cylinder that full banks couldn't fill" with scenarios {
  input = """
    filling 18 C
    sea 26 C
    compressor 250 L/min
    bank A 50 L 120 bar rated 280 bar
    charge as needed
    round dawn
    cylinder 1 12 L 50 bar rated 200 bar
    cylinder 2 10 L 285 bar rated 300 bar
    charge 10 min
    """

  page = """
    CHARGE THE BANKS, 20 min
      [ ]  Charge bank A  from 120.0 bar  STOP at 232.2 bar

    ROUND dawn

    The sea is warmer than the filling, so fills stop below the rated pressure.

    VALVE CHECKLIST, at 18.0 C
    Close each valve when the cylinder reads the pressure shown, or sooner if the air stops flowing.
    Connect cylinder 1, at 50.0 bar. Never go above 192.3 bar.
      [ ]  1.  Open bank A  STOP and close at 192.3 bar  (bank 232.2 -> 192.5)

    SUMMARY, in bar
    Cylinder  Status  Rated  At 18.0 C  In the sea at 26.0 C  Top up to
    1         full    200.0      192.3                 199.9
    2         short   300.0      285.0                 297.1      287.6

    Bank  Before  After
    A      232.2  192.5

    1 full, 1 short.
    Compressor time remaining: 1 min at 250 L/min.

    CHARGE THE BANKS, 10 min
      [ ]  Charge bank A  from 192.5 bar  STOP at 254.4 bar

    THE DAY
    1 full, 1 short.
    Charging the banks: 30 min.
    Topping up short cylinders: 1 min.
    Refilling the banks afterwards: 4 min.

    """

  expect_page(input, page)
}

// The usual plan and the sparing plan

test "the morning opens the low bank too, if that fills one more at noon" with scenarios {
  input = """
    filling 35 C
    sea 26 C
    compressor 250 L/min
    bank high 50 L 300 bar rated 300 bar
    bank low 100 L 190 bar rated 300 bar
    round morning
    cylinder 1 12 L 40 bar rated 200 bar
    cylinder 2 12 L 60 bar rated 200 bar
    round noon
    cylinder 3 15 L 50 bar rated 232 bar
    """

  page = """
    ROUND morning

    VALVE CHECKLIST, at 35.0 C
    Close each valve when the cylinder reads the pressure shown, or sooner if the air stops flowing.
    Connect cylinder 2, at 60.0 bar. Never go above 200.0 bar.
      [ ]  1.  Open bank low   close at 174.9 bar           (bank 190.0 -> 174.9)
      [ ]  2.  Open bank high  STOP and close at 200.0 bar  (bank 300.0 -> 292.4)
    Connect cylinder 1, at 40.0 bar. Never go above 200.0 bar.
      [ ]  3.  Open bank low   close at 159.4 bar           (bank 174.9 -> 159.4)
      [ ]  4.  Open bank high  STOP and close at 200.0 bar  (bank 292.4 -> 280.3)

    SUMMARY, in bar
    Cylinder  Status  Rated  At 35.0 C  In the sea at 26.0 C  Top up to
    1         full    200.0      200.0                 191.8
    2         full    200.0      200.0                 191.8

    Bank  Before  After
    high   300.0  280.3
    low    190.0  159.4

    2 full, 0 short.
    Compressor time remaining: none.

    ROUND noon

    VALVE CHECKLIST, at 35.0 C
    Close each valve when the cylinder reads the pressure shown, or sooner if the air stops flowing.
    Connect cylinder 3, at 50.0 bar. Never go above 232.0 bar.
      [ ]  1.  Open bank low   close at 144.4 bar           (bank 159.4 -> 144.4)
      [ ]  2.  Open bank high  STOP and close at 232.0 bar  (bank 280.3 -> 249.6)

    SUMMARY, in bar
    Cylinder  Status  Rated  At 35.0 C  In the sea at 26.0 C  Top up to
    3         full    232.0      232.0                 222.3

    Bank  Before  After
    high   280.3  249.6
    low    159.4  144.4

    1 full, 0 short.
    Compressor time remaining: none.

    THE DAY
    3 full, 0 short.
    Charging the banks: none.
    Topping up short cylinders: none.
    Refilling the banks afterwards: 55 min.

    """

  expect_page(input, page)
}

test "the morning keeps its shorter checklist, if sparing the high bank fills no more"
    with scenarios {
  input = """
    filling 35 C
    sea 26 C
    compressor 250 L/min
    bank high 50 L 300 bar rated 300 bar
    bank low 100 L 190 bar rated 300 bar
    round morning
    cylinder 1 12 L 50 bar rated 200 bar
    round noon
    cylinder 2 12 L 40 bar rated 300 bar
    """

  page = """
    ROUND morning

    VALVE CHECKLIST, at 35.0 C
    Close each valve when the cylinder reads the pressure shown, or sooner if the air stops flowing.
    Connect cylinder 1, at 50.0 bar. Never go above 200.0 bar.
      [ ]  1.  Open bank high  STOP and close at 200.0 bar  (bank 300.0 -> 252.9)

    SUMMARY, in bar
    Cylinder  Status  Rated  At 35.0 C  In the sea at 26.0 C  Top up to
    1         full    200.0      200.0                 191.8

    Bank  Before  After
    high   300.0  252.9
    low    190.0  190.0

    1 full, 0 short.
    Compressor time remaining: none.

    ROUND noon

    VALVE CHECKLIST, at 35.0 C
    Close each valve when the cylinder reads the pressure shown, or sooner if the air stops flowing.
    Connect cylinder 2, at 40.0 bar. Never go above 300.0 bar.
      [ ]  1.  Open bank low   close at 172.5 bar  (bank 190.0 -> 172.5)
      [ ]  2.  Open bank high  close at 236.3 bar  (bank 252.9 -> 236.3)

    SUMMARY, in bar
    Cylinder  Status  Rated  At 35.0 C  In the sea at 26.0 C  Top up to
    2         short   300.0      236.3                 226.4      300.0

    Bank  Before  After
    high   252.9  236.3
    low    190.0  172.5

    0 full, 1 short.
    Compressor time remaining: 3 min at 250 L/min.

    THE DAY
    1 full, 1 short.
    Charging the banks: none.
    Topping up short cylinders: 3 min.
    Refilling the banks afterwards: 47 min.

    """

  expect_page(input, page)
}

test "six cylinders that are filled as one round are filled as two, too" with scenarios {
  banks = "bank low 100 L 190 bar rated 300 bar\nbank high 50 L 300 bar rated 300 bar\n"
  rack = List.filled_by(6, at => "cylinder {at} 12 L 50 bar rated 200 bar\n")
  rounds = "round first\n{rack[..2].join("")}round second\n{rack[2..].join("")}"
  with_tool(() => {
    expect run_command("", input: settings + banks + rounds).stdout
      .contains("THE DAY\n6 full, 0 short.\n")
  })
}

test "a charge as needed finds its time for the earlier rounds as they're printed" with scenarios {
  input = """
    filling 35 C
    sea 26 C
    compressor 250 L/min
    bank high 50 L 300 bar rated 300 bar
    bank low 100 L 190 bar rated 300 bar
    round morning
    cylinder 1 15 L 30 bar rated 200 bar
    charge as needed
    round noon
    cylinder 2 15 L 50 bar rated 232 bar
    """

  page = """
    ROUND morning

    VALVE CHECKLIST, at 35.0 C
    Close each valve when the cylinder reads the pressure shown, or sooner if the air stops flowing.
    Connect cylinder 1, at 30.0 bar. Never go above 200.0 bar.
      [ ]  1.  Open bank high  STOP and close at 200.0 bar  (bank 300.0 -> 234.2)

    SUMMARY, in bar
    Cylinder  Status  Rated  At 35.0 C  In the sea at 26.0 C  Top up to
    1         full    200.0      200.0                 191.8

    Bank  Before  After
    high   300.0  234.2
    low    190.0  190.0

    1 full, 0 short.
    Compressor time remaining: none.

    CHARGE THE BANKS, 3 min
      [ ]  Charge bank high  from 234.2 bar  STOP at 254.7 bar

    ROUND noon

    VALVE CHECKLIST, at 35.0 C
    Close each valve when the cylinder reads the pressure shown, or sooner if the air stops flowing.
    Connect cylinder 2, at 50.0 bar. Never go above 232.0 bar.
      [ ]  1.  Open bank low   close at 170.2 bar           (bank 190.0 -> 170.2)
      [ ]  2.  Open bank high  STOP and close at 232.0 bar  (bank 254.7 -> 234.4)

    SUMMARY, in bar
    Cylinder  Status  Rated  At 35.0 C  In the sea at 26.0 C  Top up to
    2         full    232.0      232.0                 222.3

    Bank  Before  After
    high   254.7  234.4
    low    190.0  170.2

    1 full, 0 short.
    Compressor time remaining: none.

    THE DAY
    2 full, 0 short.
    Charging the banks: 3 min.
    Topping up short cylinders: none.
    Refilling the banks afterwards: 48 min.

    """

  expect_page(input, page)
}

// With `charge as needed`, this day is charged for 3 minutes.
test "a shorter timed charge can bring in the sparing plan, and fill as many as one as needed"
    with scenarios {
  input = """
    filling 35 C
    sea 26 C
    compressor 250 L/min
    bank high 50 L 300 bar rated 300 bar
    bank low 100 L 190 bar rated 300 bar
    round morning
    cylinder 1 15 L 30 bar rated 200 bar
    charge 1 min
    round noon
    cylinder 2 15 L 50 bar rated 232 bar
    """

  page = """
    ROUND morning

    VALVE CHECKLIST, at 35.0 C
    Close each valve when the cylinder reads the pressure shown, or sooner if the air stops flowing.
    Connect cylinder 1, at 30.0 bar. Never go above 200.0 bar.
      [ ]  1.  Open bank low   close at 167.3 bar           (bank 190.0 -> 167.3)
      [ ]  2.  Open bank high  STOP and close at 200.0 bar  (bank 300.0 -> 287.6)

    SUMMARY, in bar
    Cylinder  Status  Rated  At 35.0 C  In the sea at 26.0 C  Top up to
    1         full    200.0      200.0                 191.8

    Bank  Before  After
    high   300.0  287.6
    low    190.0  167.3

    1 full, 0 short.
    Compressor time remaining: none.

    CHARGE THE BANKS, 1 min
      [ ]  Charge bank high  from 287.6 bar  STOP at 295.2 bar

    ROUND noon

    VALVE CHECKLIST, at 35.0 C
    Close each valve when the cylinder reads the pressure shown, or sooner if the air stops flowing.
    Connect cylinder 2, at 50.0 bar. Never go above 232.0 bar.
      [ ]  1.  Open bank low   close at 151.1 bar           (bank 167.3 -> 151.1)
      [ ]  2.  Open bank high  STOP and close at 232.0 bar  (bank 295.2 -> 266.0)

    SUMMARY, in bar
    Cylinder  Status  Rated  At 35.0 C  In the sea at 26.0 C  Top up to
    2         full    232.0      232.0                 222.3

    Bank  Before  After
    high   295.2  266.0
    low    167.3  151.1

    1 full, 0 short.
    Compressor time remaining: none.

    THE DAY
    2 full, 0 short.
    Charging the banks: 1 min.
    Topping up short cylinders: none.
    Refilling the banks afterwards: 50 min.

    """

  expect_page(input, page)
}
