# Notes

## Open questions about the spec

- **Does rule 8 have to allow for earlier valves that were closed at a rounded reading?** It's taken
  to be about a step that starts as planned, since the ticket keeps every step and figure, and
  accepts that rounding moves later gauges. But closing up to 0.1 bar early leaves that air in the
  bank, so a later valve that's planned to end just under the rating can pass it if it's left open.
  None of 1,000 generated boats had such a step. Sheets made to have one went 0.02 bar over with
  ordinary sizes, and 7 bar over where a 10 L bank had first fed a 1,000 L cylinder. Closing at the
  reading is always safe. Should such a step say STOP too, though it doesn't make a cylinder full?

## Rules that must always hold

1. No step takes a cylinder above its rated pressure, on deck or later in the sea.
2. Gas only moves from higher pressure to lower.
3. A cylinder that's marked overdue for testing is never filled.
4. Every other cylinder appears exactly once in the summary, as full or short. The summary has each
   cylinder and bank as the steps leave it.
5. The plan never counts on gas that isn't there: each step starts from what the steps before it
   left, and a cylinder gains no more than its bank loses. Nor is any lost, beyond rounding.
6. The compressor time is enough to top up every short cylinder.
7. A crew that closes each valve as its step says never takes a cylinder's gauge above its "Never go
   above", however warm or cool the banks are. So every step names a reading to close at, and the
   page never says to wait for equal pressures.
8. With the banks at the filling temperature, a step that doesn't say STOP is still safe if its
   valve is left open. This assumes that the step starts as planned: see the open question.

## Other rules that a user would notice

- The gas is dry air, the atmosphere is 1 bar, and the hoses hold nothing.
- The crew doesn't enter the banks' temperature. The plan takes banks and cylinders to be at the
  filling temperature, from the first reading to the last step.
- Gas goes only from a bank to a cylinder, with one valve open at a time.
- A cylinder is full once it has all that it may safely be given, though it then cools to less. If
  the sea is warmer than the filling, that's the lower pressure that warms to its rating.
- The compressor time covers topping up the short cylinders, and not the banks.
- One cylinder is finished before the next, which is worth more than the rare extra full one that
  more changes of hose would bring. Only air that's left at the end may go to an earlier cylinder.
- The best plan fills the most cylinders, then leaves the least for the compressor, and then has the
  fewest steps. So leftover air goes into short cylinders, unless a step wouldn't save a minute.
- A bank isn't opened if it's within a few tenths of a bar of the cylinder.
- The same sheet always gives the same plan. The search does a fixed amount of work, so with
  hundreds of cylinders it's less thorough, and may leave in steps that gain little, or leave a
  little air unused.
- Pressures are rounded down to 0.1 bar, and the compressor time up to a minute. An empty cylinder
  that cools can read just under 0. Free air is measured at 20 °C and 1.01325 bar.
- A cylinder that arrives above its safe pressure is left alone, listed as full, and warned about.
- A sheet with any word that isn't understood gets no plan, and nor does one that names a bank or a
  cylinder twice, whatever the case of its letters or any invisible characters in it.
- Names that look different, such as 7, 07 and #7, are different cylinders.
- A sheet needs no end line.
- A name needs a visible character, and can't have a control character.
- Lines end with LF or CR LF. A comment with any other line break inside it is refused, since it
  could hide a cylinder.
- A sheet may have pressures from 0 to 500 bar, ratings from 1 to 500 bar, temperatures from -20 to
  80 °C, sizes from 0.1 to 100,000 L, and a compressor of 1 to 100,000 L/min.
