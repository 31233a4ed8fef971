# Notes

## Open questions about the spec

- **What is "full"?** A cylinder that's filled warm to its rated pressure cools to less, and no step
  may go higher to make up for that. So a cylinder is full once it has all that it may safely be
  given, and the summary shows what that cools to.
- **What if the sea is warmer than the filling?** The spec speaks only of cooling, but on a winter
  night a cylinder filled to its rating would pass it in the water. The fill then stops lower, at
  the pressure that warms to the rating, and that counts as full.
- **What is at the filling temperature?** The spec gives no temperature for the banks. Banks and
  cylinders are all taken to be at the filling temperature, from the first reading to the last step.
- **What does the compressor time cover?** Only topping up the short cylinders, and not recharging
  the banks. The spec gives no rate for the compressor, so the crew enters one.

## Rules that must always hold

1. No step takes a cylinder above its rated pressure, on deck or later in the sea.
2. Gas only moves from higher pressure to lower.
3. A cylinder that's marked overdue for testing is never filled.
4. Every other cylinder appears exactly once in the summary, as full or short.
5. The plan never counts on gas that isn't there: each step starts from what the steps before it
   left, and a cylinder gains no more than its bank loses.
6. The compressor time is enough to top up every short cylinder.
