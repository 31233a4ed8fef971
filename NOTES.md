# Notes

## Open questions about the spec

None.

## Rules that must always hold

1. No step takes a cylinder above its rated pressure, on deck or later in the sea.
2. Through a valve, gas only moves from higher pressure to lower.
3. A cylinder that's marked overdue for testing is never filled, whatever the case of the letters in
   its name. In a day, one that's marked anywhere is filled nowhere.
4. Every other cylinder appears exactly once in the summary, as full or short. The summary has each
   cylinder and bank as the steps leave it.
5. The plan never counts on gas that isn't there: each step starts from what the steps before it
   left, and a cylinder gains no more than its bank loses. Nor is any lost, beyond rounding.
6. The compressor time is enough to top up every short cylinder.
7. A crew that closes each valve as its step says never takes a cylinder's gauge above its "Never go
   above", however warm or cool the banks are. So every step names a reading to close at, and the
   page never says to wait for equal pressures.
8. With the banks at the filling temperature, a step that doesn't say STOP is still safe if its
   valve is left open. This assumes that the step starts as planned, so no step says STOP just to
   allow for air that a rounded reading left in its bank.
9. No charge takes a bank above its rating, or counts on more air than the compressor delivers in the
   time shown. That time is never more than the sheet allows.
10. Each round of a day keeps rules 1 to 8 and 11, and starts from exactly the air that the rounds
    and charges before it left in the banks.
11. No step takes a cylinder past the reading that the target needs, which is the lowest at the
    filling temperature that gives at least the target in the sea.
12. Adding cylinders that no bank starts high enough to fill never lowers the number that a single
    sheet fills.
13. A day never fills fewer cylinders than its sparing plan would.

## Other rules that a user would notice

- The gas is dry air, the atmosphere is 1 bar, and the hoses hold nothing.
- The crew doesn't enter the banks' temperature. The plan takes banks and cylinders to be at the
  filling temperature, from the first reading to the last step.
- In a round, gas goes only from a bank to a cylinder, with one valve open at a time.
- A cylinder is full once it has all that it may safely be given, though it then cools to less. If
  the sea is warmer than the filling, that's the lower pressure that warms to its rating. With a
  target, it's full at the reading that the target needs, if that comes first.
- A round's compressor time covers topping up the short cylinders, and not the banks.
- One cylinder is finished before the next, which is worth more than the rare extra full one that
  more changes of hose would bring. Only air that's left at the end may go to an earlier cylinder.
- The best plan fills the most cylinders, then leaves the least for the compressor, and then has the
  fewest steps. So leftover air goes into short cylinders, unless a step wouldn't save a minute.
- A bank starts high enough for a cylinder if it's above that cylinder's "Never go above". How many
  are filled is settled without the cylinders that have no such bank. Those then get the air that
  can be spared, and an order that happens to fill one more with them in it is passed over, to keep
  rule 12.
- A bank isn't opened if it's within a few tenths of a bar of the cylinder.
- The same sheet always gives the same plan. The search does a fixed amount of work, so with
  hundreds of cylinders it's less thorough, and may leave in steps that gain little, or leave a
  little air unused.
- Pressures are rounded down to 0.1 bar, and the compressor time up to a minute. An empty cylinder
  that cools can read just under 0. Free air is measured at 20 °C and 1.01325 bar.
- A cylinder that arrives above its safe pressure is left alone, listed as full, and warned about. A
  target doesn't change the safe pressure, so one that's only above the target gets no warning.
- A sheet with any word that isn't understood gets no plan, and nor does one that names a bank or a
  round twice, or a cylinder twice in one round, whatever the case of its letters or any invisible
  characters in it.
- In every name, i, I, ı and İ are one letter. Other names that differ, such as 7, 07 and #7, are
  different cylinders.
- A sheet needs no end line.
- A name needs a visible character, and can't have a control character.
- Lines end with LF or CR LF. A comment with any other line break inside it is refused, since it
  could hide a cylinder.
- A sheet may have pressures from 0 to 500 bar, ratings and one target from 1 to 500 bar,
  temperatures from -20 to 80 °C, sizes from 0.1 to 100,000 L, and a compressor of 1 to 100,000
  L/min.
- The line that names the target is on every round's page, even one with nothing to connect. The
  lines under it count each cylinder in that round's summary, whether it's full or short, and even
  if it arrived above its safe pressure.
- A bank may be rated, from 1 to 500 bar. A sheet with a `round` or `charge` line is a day, and has
  to rate every bank. On any other sheet a bank's rating changes nothing, and brings no warning.
- Rounds and charges happen in the sheet's order. Banks and settings hold all day, wherever they
  stand.
- A round has the cylinders before the next `round` or `charge`, and needs at least one. Every
  cylinder of a day has to be in a round. A day may have charges and no round.
- A cylinder has the same size and rating in every round, and starts each at the pressure on that
  round's line. Its name is matched as above, and printed as that line spells it.
- A day is planned in two ways, which README.md describes. In the plain cascade, "needs the least
  air" and "lowest" go by the exact air, and not by the rounded readings. A cylinder that's overdue
  or arrives full doesn't keep a round from using that cascade.
- Only the number that are full decides between the two plans, even if the sparing one would leave
  less for the compressor.
- A charge takes one bank at a time, at the filling temperature. The highest reading goes first, and
  ties go in the sheet's order. A warmer sea doesn't lower a bank's stop.
- Each bank is charged to its rating. The first that can't be goes to the highest reading that the
  time allows, and the charge ends there, even if that bank's reading wouldn't rise. A bank whose
  reading wouldn't rise is left out.
- A charge's heading has the time that its lines take, rounded up.
- A charge is given whole minutes, from 1 to 1440, or is `as needed`, which has no limit. A round has
  to follow `as needed` before any other charge or the end.
- `as needed` takes the fewest whole minutes, perhaps none, after which the next round fills as many
  cylinders as with every bank at its rating. It's enough that one minute less would fill fewer.
- A bank that starts above its rating still gives air, and is warned about as the day opens.
- The day's counts, charging time and topping-up time add up the figures printed above them, so a
  cylinder counts once for each round. The time to refill the banks is rounded up once.
