# cascade

Plans how to fill diving cylinders from storage banks, so that as many as possible are full before
the compressor is needed. It solves each equalization with a real gas equation for air (Lemmon and
others, 2000), and searches for a good order of connections. It prints a valve checklist, the
pressures after cooling and the remaining compressor time. It can also plan a whole day, with the
banks charged between rounds.

## Running it

    stet build
    tmp/main examples/morning.txt

It reads the file that you name, or standard input. Here's a small sheet:

    filling 35 C
    sea 26 C
    compressor 250 L/min
    bank high 50 L 230 bar
    bank low 50 L 150 bar
    cylinder 1 12 L 50 bar rated 200 bar
    cylinder 2 12 L 50 bar rated 200 bar overdue
    cylinder 3 15 L 20 bar rated 232 bar

And here's its plan:

    DO NOT FILL cylinder 2: it's overdue for testing.

    VALVE CHECKLIST, at 35.0 C
    Close each valve when the cylinder reads the pressure shown, or sooner if the air stops flowing.
    Connect cylinder 1, at 50.0 bar. Never go above 200.0 bar.
      [ ]  1.  Open bank low   close at 129.8 bar           (bank 150.0 -> 129.8)
      [ ]  2.  Open bank high  STOP and close at 200.0 bar  (bank 230.0 -> 211.3)
    Connect cylinder 3, at 20.0 bar. Never go above 232.0 bar.
      [ ]  3.  Open bank low   close at 103.8 bar           (bank 129.8 -> 103.8)
      [ ]  4.  Open bank high  close at 184.8 bar           (bank 211.3 -> 184.8)

    SUMMARY, in bar
    Cylinder  Status  Rated  At 35.0 C  In the sea at 26.0 C  Top up to
    1         full    200.0      200.0                 191.8
    3         short   232.0      184.8                 177.4      232.0

    Bank  Before  After
    high   230.0  184.8
    low    150.0  103.8

    1 full, 1 short.
    Compressor time remaining: 3 min at 250 L/min.

- Each line needs its units, as above. Sizes are water volumes, and pressures are gauge readings,
  which the plan takes to be at the filling temperature. A number may have one decimal place.
- `filling`, `sea` and `compressor` are needed once each. The compressor's rate is in free air.
- To mark a cylinder as overdue for testing, end its line with `overdue`. A cylinder that has that
  word only in its name is refused, and so is a round or a bank whose name contains it. A comment
  marks nothing.
- A name is one word. A comment begins with `#`, and has a line to itself.
- The case of a name's letters doesn't matter, and i, I, ı and İ count as one letter. Another
  accent, or a look-alike character such as a typographic hyphen, still makes another name, and 7,
  07 and #7 are different cylinders too. Marking one as overdue doesn't protect another spelling.
- A sheet needs no end line, so one that was cut short can't always be told from a whole one. Check
  the summary and the DO NOT FILL lines against the rack.
- A cylinder is full at its rated pressure. If the sea is warmer than the filling, it's full at the
  lower pressure that warms to the rating. To fill to less, set a target, as below.
- Close each valve at its reading, or sooner if the air stops flowing, and before you open the next.
  That keeps the gauge within its "Never go above", however warm or cool the banks are. STOP marks
  the step that makes a cylinder full.
- Banks that are cooler than the filling end higher than the page shows. Warmer ones give less air,
  and may leave short a cylinder that the page calls full. One may even have fallen a little below
  the cylinder by its turn, so that air flows back when it's opened.
- Closing at a rounded reading can leave a later gauge slightly off the plan.

It exits with 0 if it printed a plan, even one with short cylinders, with 1 for a mistake in the
sheet, 2 for a wrong option or a file that can't be read, and 3 if the plan couldn't be written.

## Filling to a target

To give divers the pressure that they're promised, and spare the rest of the air, add this line
anywhere on the sheet, once, with a pressure from 1 to 500 bar:

    target 200 bar

Each fill then stops at the lowest reading that gives at least that much in the sea. With the
temperatures above, that's 208.6 bar, so a cylinder rated 232 bar gets lines like these:

    Filling to give 200.0 bar in the sea.

    ...
    Connect cylinder 1, at 50.0 bar. Never go above 208.6 bar.
      [ ]  1.  Open bank low   close at 129.8 bar           (bank 150.0 -> 129.8)
      [ ]  2.  Open bank high  STOP and close at 208.6 bar  (bank 230.0 -> 209.2)

    SUMMARY, in bar
    Cylinder  Status  Rated  At 35.0 C  In the sea at 26.0 C  Top up to
    1         full    232.0      208.6                 200.0

- A cylinder is full at that reading. "Top up to", the compressor time and `charge as needed` all
  count to it, and in a day it holds for every round.
- A cylinder that arrives with that much or more is left alone and listed as full. It's only warned
  about if it's above its safe pressure.
- A target never takes a cylinder past its rating. Here, one that's rated 200 bar still stops at
  200.0, and is listed as full. Each such rating in the summary gets a line under "Filling to give",
  lowest first, with what its safe reading gives in the sea:

      Cylinders rated 200.0 bar can only be given 191.8 bar in the sea.

## A whole day

A sheet with a `round` or `charge` line is a day, as in examples/day.txt, and has to rate every
bank:

    filling 35 C
    sea 26 C
    compressor 250 L/min
    bank low 50 L 150 bar rated 300 bar
    bank high 50 L 230 bar rated 300 bar
    round morning
    cylinder 1 12 L 50 bar rated 200 bar
    charge 20 min
    round noon
    cylinder 1 12 L 200 bar rated 200 bar
    cylinder 2 15 L 20 bar rated 232 bar

Each round gets a page like the one above, planned from the air that's left in the banks. Each
charge gets a checklist, and the day ends with its totals:

    CHARGE THE BANKS, 20 min
      [ ]  Charge bank high  from 211.3 bar  STOP at 300.0 bar
      [ ]  Charge bank low   from 129.8 bar  STOP at 172.3 bar

    ...

    THE DAY
    3 full, 0 short.
    Charging the banks: 20 min.
    Topping up short cylinders: none.
    Refilling the banks afterwards: 31 min.

- A round has the cylinders before the next `round` or `charge`. List a cylinder in each round that
  fills it, with its pressure then, and always the same size and rating. If any of its lines says
  `overdue`, it's overdue all day.
- A day is planned in two ways. The usual plan takes each round as a single sheet, with its short
  checklist. The sparing plan saves the high banks: a round that has a later round uses the plain
  cascade, with no step dropped, if that fills all its cylinders. The sparing plan is printed only
  if it fills more over the whole day.
- The plain cascade takes first the cylinder that needs the least air. It offers each the banks from
  lowest to highest, as they stood when the round began, until it's full. Ties go in the sheet's
  order.
- A charge takes whole minutes, from 1 to 1440. It brings one bank at a time to its rating, starting
  with the highest reading, until the time runs out. Short cylinders are topped up separately.
- `charge as needed` goes just before a round. It looks for the fewest minutes after which that
  round fills as many cylinders as it would with every bank at its rating. That may be none, or more
  than a day, and it gives no thought to later rounds.
- Stop each charge at its reading, and not by the clock. The plan takes the bank to be at the
  filling temperature, so one that's charged while it's cooler will read higher as it warms.
- A bank that starts above its rating still gives air, and the day opens with a warning.

## What's proved, and what's only tested

These are proved of the plan for any sheet, and for each round of a day:

- No step takes a cylinder above its rated pressure, at the filling or the sea temperature.
- No step takes a cylinder past the reading that the target needs, which is the lowest that gives
  the target in the sea.
- "Never go above" is the highest reading that keeps both of those rules, and no step passes it.
- The reading at which a step says to close is never above "Never go above", and the step is marked
  STOP just when the two are the same. This doesn't depend on the banks' temperature.
- A step ends either at "Never go above" or level with the bank. It goes without a STOP only if the
  valve could be left open without passing the rating or "Never go above", starting from the planned
  pressures.
- In each step gas moves from the bank to the cylinder, and the bank never ends the lower of the
  two.
- No step fills an overdue cylinder, and no cylinder ends with less air than it came with.
- Each step starts from what the earlier ones left, and its readings are those pressures, rounded
  down. A cylinder gains what its bank loses, less a rounding far too small for a gauge to show. The
  steps never leave the boat with more air than it had before them.
- A connection that the search chooses is only skipped if its cylinder is overdue or full, or its
  bank is at most a few tenths of a bar higher.
- Every cylinder that isn't overdue has exactly one row in the summary, and an overdue one has none.
  It's full if the steps leave it at or above its "Never go above", and otherwise short.
- A cylinder that's listed as full has at least the target in the sea, unless no higher reading
  would be safe. A rating in the summary gets a "can only be given" line just when its "Never go
  above" doesn't give the target. The figures and the order of those lines are only tested.
- Each bank's "After" is what the steps leave in it, rounded down.
- The compressor time is the fewest whole minutes that supply what the short cylinders lack.
- Apart from its help, the command writes nothing to standard output but the page for such a plan,
  or for a day of them.

And these for every day:

- Its rounds and charges come in the sheet's order. The first starts from the sheet's pressures, and
  each of the others from exactly the air that the one before it left in the banks.
- Each round has its own cylinders as they're listed, and no step connects one that any line of the
  day marks overdue. Telling which lines name the same cylinder is only tested.
- It leaves no more cylinders short than either its sparing plan or its usual one. That those two
  are made as described above, and that a tie goes to the usual one, are only tested, against a slow
  model.
- A charge changes only the banks that it lists. Each of those reads higher afterwards, ends at
  exactly its STOP, and isn't above its rating at the filling temperature.
- A charge's time is the fewest whole minutes in which the compressor delivers the air for its
  lines, and is never more than the sheet gave it.
- The time to refill the banks is the fewest whole minutes that supply what they lack of their
  ratings.
- `as needed` tries out charging times, and picks one whose trial fills as many cylinders as with
  the banks refilled, while a minute less fills fewer. A still shorter time might do. That the
  trials match the next round, and that the page shows the time picked, are only tested.

The proofs stop in six places:

- They take the banks and cylinders to be at the filling temperature throughout.
  - A cooler cylinder can pass its rating as it warms, even if every valve was closed at its
    reading. One that's filled to 232 bar at 20 °C has 239 in a sea at 26 °C. A warmer cylinder has
    less in the sea than the page shows, so it can miss the target.
  - A cooler bank keeps more pressure than the plan expects, so a valve that's left open can pass
    the rating or the target's reading, even one without a STOP.
- They take each step to end exactly as planned. Closing at a rounded reading leaves a little more
  in the bank, so a later valve that's left open can pass "Never go above", if it was planned to end
  just under it. That's rare and slight, unless a bank has fed a cylinder far larger than itself.
- They don't say that the plan fills as many cylinders as it could, or uses all the air that would
  help. A plan with no steps would meet them, and so would a charge with no lines.
- They start from the sheet as it was read, and end at the numbers and choices that go on the page.
  They don't cover its words or its columns.
- They take their pressures from two tables of air's density, which are proved to be those for the
  sheet's temperatures, and checked on every run to rise with the pressure.
- They're about runs that finish. A number that's too large, or a pressure beyond the tables, would
  stop the program before it printed anything. That's checked on every run.

These are only tested:

- The equation, and so the tables, looking a pressure up in them, and the density of free air. It's
  within 0.3% of handbook values from 250 to 350 K and up to 500 bar. Both the equation and those
  values were written from memory, and haven't been checked against their sources.
- Reading the sheet.
- That adding cylinders which no bank starts high enough to fill never lowers the number that a
  single sheet fills, and that they get the air that's left. The number is settled by a search that
  isn't shown them.
- Printing the page, including its warnings, the two pressures of each cylinder in the summary,
  each bank's "Before", the count of full and short, and a day's totals. A model of the crew follows
  the page for generated sheets and days, works out each pressure for itself, and accounts for every
  word.
- The order in which banks are charged, and that a charge goes as far as its time allows. The same
  model checks both.
- What a crew finds if its banks aren't at the filling temperature. A second model does as a single
  sheet's page says, with banks from -20 to 80 °C, and no gauge passes its "Never go above". It also
  shows cooler banks ending higher, and warmer ones leaving a cylinder short. On five ordinary
  boats, with banks at the filling temperature, it leaves each valve without a STOP open in turn,
  and overfills nothing.
- How good the order is. The best isn't guaranteed. The search offers each cylinder in turn the
  banks in one order, and now and then a plan that came back to a cylinder would fill one more.
  - On 60 boats of up to five cylinders, it fills as many as any sequence of connections could. It
    leaves the least compressor time on 58, and at most a minute more on the other two.
  - On six boats of 4 banks and 24 cylinders, 21 of them alike, it does as well as any plan that
    offers each cylinder in turn the banks in one order.
  - On generated boats of 4 to 6 banks and 20 to 30 cylinders, it's never worse than the plain
    cascade. Leaving out any one step would cost a cylinder or a minute, and adding one at the end
    would gain neither. On 12 such boats it fills at least 28 more cylinders in all than the
    cascade, and saves at least 26 minutes.
  - On generated boats of 40 cylinders, however little it may search, it fills as many as a cascade
    that passes over each cylinder that it can't fill.
  - The search's second phase spares the compressor on four boats that are short of air, though by
    less than 150 L each. On three with enough air, it takes a quarter or more off the checklist.

A boat's sheet takes about half a second, and 10,000 cylinders a few seconds. Each `charge as
needed` plans its round several times over, so a day of four such rounds of 20 to 30 cylinders takes
2 to 10 seconds. A day whose usual plan leaves a cylinder short is planned twice, and takes up to
twice as long.
