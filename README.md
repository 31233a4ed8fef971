# cascade

Plans how to fill diving cylinders from storage banks, so that as many as possible are full before
the compressor is needed. It solves each equalization with a real gas equation for air (Lemmon and
others, 2000), and searches for a good order of connections. It prints a valve checklist, the
pressures after cooling and the remaining compressor time.

## Running it

    stet build
    tmp/main examples/morning.txt

It reads the file that you name, or standard input. Here's a small sheet:

    filling 35 C
    sea 26 C
    compressor 250 L/min
    bank high 50 L 230 bar
    bank low 50 L 150 bar
    cylinder 1 12 L 50 bar rated 200 bar
    cylinder 2 12 L 50 bar rated 200 bar overdue
    cylinder 3 15 L 20 bar rated 232 bar

And here's its plan:

    DO NOT FILL cylinder 2: it's overdue for testing.

    VALVE CHECKLIST, at 35.0 C
    Connect cylinder 1, at 50.0 bar. Never go above 200.0 bar.
      [ ]  1.  Open bank low   close when equal, at 129.8 bar  (bank 150.0 -> 129.8)
      [ ]  2.  Open bank high  STOP and close at 200.0 bar     (bank 230.0 -> 211.3)
    Connect cylinder 3, at 20.0 bar. Never go above 232.0 bar.
      [ ]  3.  Open bank low   close when equal, at 103.8 bar  (bank 129.8 -> 103.8)
      [ ]  4.  Open bank high  close when equal, at 184.8 bar  (bank 211.3 -> 184.8)

    SUMMARY, in bar
    Cylinder  Status  Rated  At 35.0 C  In the sea at 26.0 C  Top up to
    1         full    200.0      200.0                 191.8
    3         short   232.0      184.8                 177.4      232.0

    Bank  Before  After
    high   230.0  184.8
    low    150.0  103.8

    1 full, 1 short.
    Compressor time remaining: 3 min at 250 L/min.

- Each line needs its units, as above. Sizes are water volumes, and pressures are gauge readings at
  the filling temperature. A number may have one decimal place.
- `filling`, `sea` and `compressor` are needed once each. The compressor's rate is in free air.
- A name is one word. A comment begins with `#`, and has a line to itself.
- A cylinder is full at its rated pressure. If the sea is warmer than the filling, it's full at the
  lower pressure that warms to the rating. To fill one to less, enter a lower rating.
- Close each valve before you open the next. Real gauges will differ a little from the plan, so
  watch them, and keep to each cylinder's "Never go above".

It exits with 0 if it printed a plan, even one with short cylinders, with 1 for a mistake in the
sheet, 2 for a wrong option or a file that can't be read, and 3 if the plan couldn't be written.

## What's proved, and what's only tested

These are proved for every sheet, whatever order the search proposes. They take their pressures from
the program's tables of air's density, which are checked on every run to rise with the pressure.

- No step takes a cylinder above its rated pressure, at the filling or the sea temperature.
- In each step gas moves from the bank to the cylinder, and the bank never ends the lower of the two.
- No step fills an overdue cylinder.
- Each step starts from what the earlier ones left, and a cylinder gains no more than its bank loses.
- Every cylinder that isn't overdue has exactly one row in the summary, and an overdue one has none.
  It's full if the steps leave it at or above its highest safe reading, and otherwise short.
- The compressor time is the fewest whole minutes that supply what the short cylinders lack.

These are only tested:

- The equation, and so the tables and the density of free air. It's within 0.3% of handbook values
  from 250 to 350 K and up to 500 bar.
- Reading the sheet, and printing the page. A model of the crew follows the printed page for
  generated sheets, and checks its pressures and the rules above.
- How good the order is. On 60 small boats it fills as many cylinders as any order could, but that
  isn't guaranteed. A boat's sheet takes about half a second, and 10,000 cylinders a few seconds.
