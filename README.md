# cascade

This command is for a dive boat's crew, who want to fill diving cylinders from storage banks and run
the compressor as little as they can. You give it a sheet that lists the banks, the cylinders and
the temperatures. It searches for an order of connections that fills as many cylinders as possible,
and works out each one with a real gas equation for air (Lemmon and others, 2000). It prints a valve
checklist, the pressures after cooling and the compressor time that's left. It can also plan a whole
day, with the banks charged between rounds.

## Running it

Build it, and give it a sheet. It reads the file that you name, or else standard input.

```sh
stet build
tmp/main examples/morning.txt
```

That file has this sheet:

```text
# The evening before a morning dive.
filling 35 C
sea 26 C
compressor 250 L/min

bank A 100 L 180 bar
bank B 100 L 260 bar
bank C 50 L 300 bar

cylinder 1 15 L 40 bar rated 232 bar
cylinder 2 12 L 50 bar rated 232 bar
cylinder 3 12 L 70 bar rated 232 bar overdue
cylinder 4 11.1 L 30 bar rated 207 bar
cylinder 5 11.1 L 60 bar rated 207 bar
cylinder 6 10 L 90 bar rated 300 bar
cylinder 7 12 L 20 bar rated 232 bar
```

The command prints this plan for it:

```text
DO NOT FILL cylinder 3: it's overdue for testing.

VALVE CHECKLIST, at 35.0 C
Close each valve when the cylinder reads the pressure shown, or sooner if the air stops flowing.
Connect cylinder 6, at 90.0 bar. Never go above 300.0 bar.
  [ ]   1.  Open bank A  close at 171.3 bar           (bank 180.0 -> 171.3)
  [ ]   2.  Open bank B  close at 251.2 bar           (bank 260.0 -> 251.2)
  [ ]   3.  Open bank C  close at 291.4 bar           (bank 300.0 -> 291.4)
Connect cylinder 5, at 60.0 bar. Never go above 207.0 bar.
  [ ]   4.  Open bank A  close at 159.5 bar           (bank 171.3 -> 159.5)
  [ ]   5.  Open bank B  STOP and close at 207.0 bar  (bank 251.2 -> 245.2)
Connect cylinder 2, at 50.0 bar. Never go above 232.0 bar.
  [ ]   6.  Open bank A  close at 147.1 bar           (bank 159.5 -> 147.1)
  [ ]   7.  Open bank B  STOP and close at 232.0 bar  (bank 245.2 -> 234.0)
Connect cylinder 4, at 30.0 bar. Never go above 207.0 bar.
  [ ]   8.  Open bank B  STOP and close at 207.0 bar  (bank 234.0 -> 211.0)
Connect cylinder 7, at 20.0 bar. Never go above 232.0 bar.
  [ ]   9.  Open bank B  close at 188.2 bar           (bank 211.0 -> 188.2)
  [ ]  10.  Open bank C  STOP and close at 232.0 bar  (bank 291.4 -> 279.1)
Connect cylinder 1, at 40.0 bar. Never go above 232.0 bar.
  [ ]  11.  Open bank A  close at 132.5 bar           (bank 147.1 -> 132.5)
  [ ]  12.  Open bank C  STOP and close at 232.0 bar  (bank 279.1 -> 244.2)

SUMMARY, in bar
Cylinder  Status  Rated  At 35.0 C  In the sea at 26.0 C  Top up to
1         full    232.0      232.0                 222.3
2         full    232.0      232.0                 222.3
4         full    207.0      207.0                 198.5
5         full    207.0      207.0                 198.5
6         short   300.0      291.4                 278.7      300.0
7         full    232.0      232.0                 222.3

Bank  Before  After
A      180.0  132.5
B      260.0  188.2
C      300.0  244.2

5 full, 1 short.
Compressor time remaining: 1 min at 250 L/min.
```

It exits with 0 if it printed a plan, even one with short cylinders. It exits with 1 for a mistake
in the sheet, 2 for a wrong option or a file that can't be read, and 3 if the plan couldn't be
written.

A boat's sheet takes about half a second, and 10,000 cylinders take a few seconds.

### Writing a sheet

- Each line needs its units, as above. Sizes are water volumes, and pressures are gauge readings. A
  number may have one decimal place.
- `filling`, `sea` and `compressor` are needed once each. The compressor's rate is in free air. The
  plan takes the banks and cylinders to be at the filling temperature throughout.
- To mark a cylinder as overdue for testing, end its line with `overdue`. A cylinder that has that
  word only in its name is refused, and so is a round or a bank whose name contains it.
- A comment begins with `#`, has a line to itself, and marks nothing.
- A name is one word. The case of its letters doesn't matter, and i, I, ı and İ count as one letter.
  Another accent, or a look-alike character such as a typographic hyphen, still makes another name,
  and 7, 07 and #7 are different cylinders too. Marking one as overdue doesn't protect another
  spelling.
- A sheet needs no end line, so one that was cut short can't always be told from a whole one. Check
  the summary and the DO NOT FILL lines against the rack.

### Following the plan

- Close each valve at its reading, or sooner if the air stops flowing, and before you open the next.
  That keeps the gauge within its "Never go above", however warm or cool the banks are. STOP marks
  the step that makes a cylinder full.
- A cylinder is full at its rated pressure, though it may then cool to less. If the sea is warmer
  than the filling, it's full at the lower pressure that warms to the rating.
- The compressor time is for topping up the short cylinders, and doesn't include the banks.
- Banks that are cooler than the filling end higher than the page shows. Warmer ones give less air,
  and may leave short a cylinder that the page calls full. One may even have fallen a little below
  the cylinder by its turn, so that air flows back when it's opened.
- Closing at a rounded reading can leave a later gauge slightly off the plan.
- A bank's name in Arabic can turn its row of the summary round on the screen, so that its "After"
  figure is under "Bank" and its name is under "After". The checklist and the cylinders' rows keep
  their order.

## Filling to a target

To give divers the pressure that they're promised, and save the rest of the air, add one `target`
line anywhere on the sheet, with a pressure from 1 to 500 bar. This adds one to the sheet above:

```sh
{ cat examples/morning.txt; echo 'target 200 bar'; } | tmp/main
```

Each fill then stops at the lowest reading that gives at least that much in the sea, which here is
208.6 bar. All six cylinders are now full. Here are parts of the plan:

```text
Filling to give 200.0 bar in the sea.
Cylinders rated 207.0 bar can only be given 198.5 bar in the sea.
...
Connect cylinder 6, at 90.0 bar. Never go above 208.6 bar.
  [ ]  1.  Open bank C  STOP and close at 208.6 bar  (bank 300.0 -> 269.2)
...
5         full    207.0      207.0                 198.5
6         full    300.0      208.6                 200.0
...
6 full, 0 short.
```

- A cylinder is full at that reading. "Top up to", the compressor time and `charge as needed` all
  count to it, and in a day it holds for every round.
- A cylinder that arrives with that much or more is left alone and listed as full. It's only warned
  about if it's above its safe pressure, which a target doesn't change.
- A target never takes a cylinder past its rating. Here, those that are rated 207 bar stop at 207.0,
  and are listed as full. Each such rating in the summary gets a line under "Filling to give",
  lowest first, with what its safe reading gives in the sea.

## Planning a whole day

A sheet with a `round` or `charge` line is a day, and has to rate every bank.

```sh
tmp/main examples/day.txt
```

That file has this sheet:

```text
# Three dives, with a short break before the second and time for more before the third.
filling 35 C
sea 26 C
compressor 250 L/min

bank A 50 L 120 bar rated 300 bar
bank B 50 L 210 bar rated 300 bar

charge as needed
round morning
cylinder 1 15 L 40 bar rated 232 bar
cylinder 2 12 L 50 bar rated 232 bar
cylinder 3 11.1 L 30 bar rated 207 bar

charge 15 min
round noon
cylinder 1 15 L 70 bar rated 232 bar
cylinder 2 12 L 60 bar rated 232 bar
cylinder 3 11.1 L 50 bar rated 207 bar

charge as needed
round afternoon
cylinder 1 15 L 60 bar rated 232 bar
cylinder 2 12 L 80 bar rated 232 bar
```

Rounds and charges happen in the sheet's order. Each round gets a page like the one above, planned
from the air that's left in the banks. Each charge gets a checklist, and the day ends with its
totals. Here are the start and the end of the plan:

```text
CHARGE THE BANKS, 21 min
  [ ]  Charge bank B  from 210.0 bar  STOP at 300.0 bar
  [ ]  Charge bank A  from 120.0 bar  STOP at 166.5 bar

ROUND morning
...
THE DAY
7 full, 1 short.
Charging the banks: 1 h 3 min.
Topping up short cylinders: 2 min.
Refilling the banks afterwards: 38 min.
```

### Rounds

- A round has the cylinders before the next `round` or `charge`. List a cylinder in each round that
  fills it, with its pressure then, and always the same size and rating. If any of its lines says
  `overdue`, it's overdue all day.
- A day is planned in two ways. The usual plan takes each round as a single sheet, with its short
  checklist. The sparing plan saves the high banks: a round that has a later round uses the plain
  cascade, with no step dropped, if that fills all its cylinders. The sparing plan is printed only
  if it fills more over the whole day, whichever leaves less for the compressor.
- The plain cascade takes first the cylinder that needs the least air. It offers each the banks from
  lowest to highest, as they stood when the round began, until it's full. Ties go in the sheet's
  order.
- A day whose usual plan leaves a cylinder short is planned twice, and takes up to twice as long.

### Charges

- A charge takes whole minutes, from 1 to 1440. It brings one bank at a time to its rating, starting
  with the highest reading, until the time runs out. Short cylinders are topped up separately.
- Stop each charge at its reading, and not by the clock. The plan takes the bank to be at the
  filling temperature, so one that's charged while it's cooler will read higher as it warms.
- A bank that starts above its rating still gives air, and the day opens with a warning.

### Charging as needed

`charge as needed` has to be followed by a round, before any other charge. It looks for the fewest
whole minutes after which that round fills as many cylinders as it would with every bank at its
rating. That may be none, or more than a day. It plans the round several times over, so a day of
four such rounds of 20 to 30 cylinders takes 2 to 10 seconds. It has these limits:

- It gives no thought to later rounds.
- It settles on a time once a minute less would fill fewer, so a still shorter time might do.
- It finds its time for the earlier rounds as they're printed. A shorter timed charge, or none, can
  bring in the sparing plan and fill as many. On one small day it takes 3 minutes where a charge of
  1 minute would do, and on one larger day it took 43 minutes where no charge was needed.
- The highest bank is charged first, even if the round can do without it, and that can add hours.
  One day with a 400 L bank at 110 bar needs 26 minutes if its 50 L bank reads 111 bar. If that one
  reads 110 too, the large bank goes first, and the day needs 2 h 26 min.

## What's proved, and what's only tested

A rule that's proved holds for every sheet, within the limits that follow the list. One that's only
tested has held on the sheets that were tried.

### Proved

These hold for a single sheet, and for each round of a day:

- **No cylinder is overfilled.** No step passes "Never go above". That's the highest reading that's
  within the rating, on deck and in the sea, and isn't past the one that the target needs.
- **No overdue cylinder is filled,** and no cylinder ends with less air than it came with.
- **Air only flows from a bank to a lower cylinder, and none is made up.** Each step starts from
  what the earlier ones left, and a cylinder gains what its bank loses, less a tiny rounding.
- **The checklist matches the steps.** Its readings are their pressures, rounded down. A step says
  STOP just when it closes at "Never go above". Any other ends level with the bank, and would be
  safe if its valve were left open.
- **The summary accounts for every cylinder.** Each one that isn't overdue has exactly one row,
  which says full just when it has reached its "Never go above". Each bank's "After" is what's left
  in it.
- **A full cylinder has the target in the sea,** unless no higher reading would be safe. A rating in
  the summary gets a "can only be given" line just when it can't give the target.
- **The compressor time is the fewest whole minutes** that supply what the short cylinders lack.

These hold for every day:

- **Rounds and charges come in the sheet's order,** each with exactly the air that the last one
  left. A round has the cylinders that it lists, and connects none that the day marks overdue
  anywhere.
- **No charge takes a bank above its rating.** It raises each bank that it lists to its STOP, and
  changes no other. Its time is the fewest whole minutes for that air, and is within what the sheet
  gave it. The time to refill the banks is the fewest whole minutes too.
- **The printed plan leaves no more cylinders short** than either the usual or the sparing plan.
- **`as needed` picks a time whose trial fills as many as full banks would,** while a minute less
  fills fewer.

Apart from its help, the command writes nothing to standard output but the page for such a plan.

### Where the proofs stop

- They take the banks and cylinders to be at the filling temperature. A cooler cylinder can pass its
  rating as it warms, even if every valve was closed at its reading: 232 bar at 20 °C is 239 in a
  sea at 26 °C. A warmer one can miss the target. With a cooler bank, a valve that's left open can
  pass the rating or the target's reading, even one without a STOP.
- They take each step to end exactly as planned. Closing at a rounded reading leaves a little more
  in the bank, so a later valve that's left open can pass "Never go above". That's rare and slight,
  unless a bank has fed a cylinder far larger than itself.
- They don't say that the plan fills as many as it could, or uses all the air that would help. A
  plan with no steps would meet them, and so would a charge with no lines.
- They start from the sheet as it was read, and end at the numbers and choices that go on the page.
  They don't cover its words or its columns.
- They take their pressures from tables of air's density for the sheet's two temperatures. Every run
  checks that those rise with the pressure.
- They're about runs that finish. A number that's too large, or a pressure beyond the tables, would
  stop the program before it printed anything. That's checked on every run.

### Only tested

- **The gas equation** is within 0.3% of handbook values from 250 to 350 K and up to 500 bar. The
  tables, their lookup and the density of free air rest on it. Both the equation and those values
  were written from memory, and haven't been checked against their sources.
- **Reading the sheet** is only tested, and so is telling which lines name the same cylinder.
- **The printed page** is followed by a model of the crew, which works out each pressure for itself
  and accounts for every word. That's the check on the warnings, the figures and order of the "can
  only be given" lines, each cylinder's two pressures in the summary, each bank's "Before", the
  counts and a day's totals. It also checks the order in which banks are charged, and that a charge
  goes as far as its time allows.
- **Banks from -20 to 80 °C** are tried by a second model, which does as a single sheet's page says,
  and no gauge passes its "Never go above".
- **A day's two plans** are compared with a slow model, and so is the rule that a tie goes to the
  usual one. That `as needed`'s trials match the next round, and that the page shows the time that
  it picked, are only tested too.
- **Cylinders that no bank starts high enough to fill** never lower the number that a single sheet
  fills, since that's settled without them. They get the air that's left.
- **The order of connections is good, but the best isn't guaranteed.** The search offers each
  cylinder in turn the banks in one order, and now and then a plan that came back to a cylinder
  would fill one more. On 60 boats of up to five cylinders, it fills as many as any sequence of
  connections could, and leaves at most a minute more for the compressor. On generated boats of 20
  to 30 cylinders it's never worse than the plain cascade, and on 12 of them it fills at least 28
  more in all. The other comparisons are in src/search.tests.

## Working on it

These two commands check the proofs and run every test. NOTES.md has the rules that a change has to
keep.

```sh
stet prove --thorough
stet test --thorough --scripts
```

A sheet is read in src/sheet.stet. src/search.stet proposes the connections, and src/plan.stet turns
any list of them into safe steps, so a change to the search can't break a safety rule.
src/schedule.stet plans a day, and src/report.stet and src/day_report.stet print the pages.
