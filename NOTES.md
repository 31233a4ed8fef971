# Notes

## Rules that must always hold

1. No step takes a cylinder above its rated pressure, on deck or later in the sea, or past the
   reading that the target needs. That's the lowest at the filling temperature that gives at least
   the target in the sea.
2. Through a valve, gas only moves from higher pressure to lower.
3. A cylinder that's marked overdue for testing is never filled, whatever the case of the letters in
   its name. In a day, one that's marked anywhere is filled nowhere.
4. Every other cylinder appears exactly once in the summary, as full or short. The summary has each
   cylinder and bank as the steps leave it.
5. The plan never counts on gas that isn't there. Each step, round and charge starts from exactly
   the air that those before it left, and a cylinder gains no more than its bank loses. Nor is any
   lost, beyond rounding.
6. The compressor time is enough to top up every short cylinder.
7. A crew that closes each valve as its step says never takes a cylinder's gauge above its "Never go
   above", however warm or cool the banks are. So every step names a reading to close at, and the
   page never says to wait for equal pressures.
8. With the banks at the filling temperature, a step that doesn't say STOP is still safe if its
   valve is left open. This assumes that the step starts as planned, so no step says STOP just to
   allow for air that a rounded reading left in its bank.
9. No charge takes a bank above its rating, or counts on more air than the compressor delivers in
   the time shown. That time is never more than the sheet allows.
10. Adding cylinders that no bank starts high enough to fill never lowers the number that a single
    sheet fills.
11. A day never fills fewer cylinders than its sparing plan would.

Rules 1 to 8 hold for a single sheet, and for each round of a day.

## Other rules that a user would notice

These are the ones that neither SPEC.md nor README.md gives.

### The sheet

- A sheet may have pressures from 0 to 500 bar, ratings from 1 to 500 bar, temperatures from -20 to
  80 °C, sizes from 0.1 to 100,000 L, and a compressor of 1 to 100,000 L/min.
- A sheet with any word that isn't understood gets no plan. Nor does one that names a bank or a
  round twice, or a cylinder twice on a single sheet or in one round.
- A name needs a visible character, and can't have a control character. Invisible characters don't
  tell two names apart. A name is printed as its own line spells it.
- Lines end with LF or CR LF. A comment with any other line break inside it is refused, since it
  could hide a cylinder.
- A single sheet may rate its banks, but those ratings aren't used, and bring no warning.
- In a day, banks and settings hold throughout, wherever they stand. Every cylinder has to be in a
  round, and every round needs a cylinder, but a day may have charges and no round.

### The plan

- The gas is dry air, the atmosphere is 1 bar, and the hoses hold nothing. Free air is measured at
  20 °C and 1.01325 bar.
- The best plan fills the most cylinders, then leaves the least for the compressor, and then has the
  fewest steps. So leftover air goes into short cylinders, unless a step wouldn't save a minute.
- Gas goes only from a bank to a cylinder, and a bank isn't opened if it's within a few tenths of a
  bar of the cylinder.
- One cylinder is finished before the next, which is worth more than the rare extra full one that
  more changes of hose would bring. Only air that's left at the end may go to an earlier cylinder.
- A bank starts high enough for a cylinder if it's above that cylinder's "Never go above". Cylinders
  with no such bank get only the air that can be spared. An order that happens to fill one more with
  them in it is passed over, to keep rule 10.
- The same sheet always gives the same plan. The search does a fixed amount of work, so with
  hundreds of cylinders it's less thorough, and may leave in steps that gain little, or leave a
  little air unused.
- In the plain cascade, "needs the least air" and "lowest" go by the exact air, and not by the
  rounded readings. A cylinder that's overdue or arrives full doesn't keep a round from using that
  cascade.
- A charge takes banks with the same reading in the sheet's order, and a warmer sea doesn't lower a
  bank's stop. The first bank that can't reach its rating goes to the highest reading that the time
  allows, and the charge ends there, even if that reading wouldn't rise. A bank whose reading
  wouldn't rise is left out.

### The page

- Pressures are rounded down to 0.1 bar, and times up to a minute. An empty cylinder that cools can
  read just under 0.
- A cylinder's safe pressure is the one at which it would be full with no target. One that arrives
  above it is left alone, listed as full, and warned about.
- The line that names the target is on every round's page, even one with nothing to connect. The
  lines under it count each cylinder in that round's summary, whether it's full or short, and even
  if it arrived above its safe pressure.
- The day's counts, charging time and topping-up time add up the figures printed above them, so a
  cylinder counts once for each round. The time to refill the banks is rounded up once.
