# Reviews

## 2027-01-08, of b30c44d

**No bug was found.**

### What was tried

- All 20 given cases match.
- A separate model followed every step, charge, summary row and total of 2,000 generated days, with
  and without a target, and with values at each limit. It agreed with them all. It has the program's
  coefficients, so those still haven't been checked against their source.
- A separate search, free to use any sequence of connections, was run against 2,300 boats of 3 to 60
  cylinders. Of the 1,558 that had a short cylinder, it filled one more on two (item 7).
- `charge as needed` was compared with fixed charges on 160 days. It always filled as many as a
  charge of 1440 minutes. None of the shorter times tried did as well for a round of up to 100
  cylinders.
- Odd numbers, look-alike names, a misplaced `overdue`, other line endings, UTF-16, a sheet given
  twice or cut short, a link, a folder, and the program's own page as its input.
- 100,000 cylinders took 13 s, 10,000 with 500 banks 26 s, and 21 `as needed` rounds of 24 took 68 s.

### For the owner to decide

README.md or NOTES.md allows each of these, but each could hurt a user. The worst comes first, and
some may have been settled already. Sheets have `filling 35 C`, `sea 26 C` and `compressor 250 L/min`
unless it says otherwise. What happens at other temperatures was worked out with the separate model.

1. **A vessel that's cooler than the filling passes its rating, even if the crew does as told.** With
   `bank A 50 L 300 bar` and `cylinder 1 12 L 50 bar rated 232 bar`, the page says to stop at 232.0,
   for 222.3 in the sea. If the cylinder is really at 20 °C then, it has 239 bar in the sea, and 250
   at 35 °C. A bank that's charged to its 300.0 at 20 °C likewise has 324 at 35 °C. Should the page
   say that its readings only hold at the filling temperature? Its heading just names that figure.
2. **An overdue cylinder is filled under another spelling, even one that looks the same.** Mark `A-1`
   overdue, and list it again with a typographic hyphen (U+2010). The page has both "DO NOT FILL
   cylinder A-1" and "Connect cylinder A‐1". The same goes for `7` and `07`, and between a day's
   rounds, for Latin and Cyrillic `A`, `7` and Arabic `٧`, and `Jo's` and `Jo’s`. Should names this
   close be refused?
3. **A sheet that's cut short can lose its `overdue`.** If `cylinder 1 12 L 50 bar rated 200 bar
   overdue` is cut just before its last word, that cylinder is filled, with no warning. Should a
   last line with no line ending be refused?
4. **A cylinder is called full below the promised pressure.** With `target 200 bar`, `bank A 50 L 300
   bar` and `cylinder 1 12 L 50 bar rated 200 bar`, the page says "Filling to give 200.0 bar in the
   sea" and "1 full, 0 short", and the diver gets 191.8. Rated 100 bar, it's full with 96.4. This is
   the open question in NOTES.md. Should it have a notice?
5. **A valve with no STOP can pass the rating if it's left open.** With `filling 45 C`, `bank A 50 L
   247 bar` and `cylinder 1 12 L 30 bar rated 200 bar`, the step says "close at 199.4". Left open
   with the bank at 26 °C, it reaches 201.8. Closing at the reading is safe.
6. **A warmer bank leaves short a cylinder that's called full.** With `bank A 50 L 245 bar` at 55 °C
   and `cylinder 1 12 L 30 bar rated 197 bar`, the flow ends at 195.4, before its STOP at 197.0.
7. **The search can miss a full cylinder, or a shorter charge.** This sheet gets 4 full:

       bank A 50 L 210 bar
       bank B 50 L 290 bar
       cylinder 1 15 L 0 bar rated 232 bar
       cylinder 2 7 L 180 bar rated 232 bar
       cylinder 3 15 L 150 bar rated 200 bar
       cylinder 4 24 L 110 bar rated 200 bar
       cylinder 5 10 L 70 bar rated 232 bar

   All 5 are filled by A2, A5, B5, B2, A3, A4, A1, B1, B3, B4, which comes back to three cylinders.
   And on 3 of the generated days, with 150 or 300 cylinders, a charge 5 to 12 minutes shorter than
   `as needed` filled as many. On one, it took 14 minutes where 2 would do.
