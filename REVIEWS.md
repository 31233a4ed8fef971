# Reviews

## 2027-01-08, of b30c44d

**No bug was found.**

### What was tried

- All 20 given cases match.
- A separate model followed every step, charge, summary row and total of 2,000 generated days, with
  and without a target, and with values at each limit. It agreed with them all. It has the program's
  coefficients, so those still haven't been checked against their source.
- A separate search, free to use any sequence of connections, was run against 2,300 boats of 3 to 60
  cylinders. Of the 1,558 that had a short cylinder, it filled one more on two (item 7).
- `charge as needed` was compared with fixed charges on 160 days. It always filled as many as a
  charge of 1440 minutes. None of the shorter times tried did as well for a round of up to 100
  cylinders.
- Odd numbers, look-alike names, a misplaced `overdue`, other line endings, UTF-16, a sheet given
  twice or cut short, a link, a folder, and the program's own page as its input.
- 100,000 cylinders took 13 s, 10,000 with 500 banks 26 s, and 21 `as needed` rounds of 24 took 68 s.

### For the owner to decide

README.md or NOTES.md allows each of these, but each could hurt a user. The worst comes first, and
some may have been settled already. Sheets have `filling 35 C`, `sea 26 C` and `compressor 250 L/min`
unless it says otherwise. What happens at other temperatures was worked out with the separate model.

1. **A vessel that's cooler than the filling passes its rating, even if the crew does as told.** With
   `bank A 50 L 300 bar` and `cylinder 1 12 L 50 bar rated 232 bar`, the page says to stop at 232.0,
   for 222.3 in the sea. If the cylinder is really at 20 °C then, it has 239 bar in the sea, and 250
   at 35 °C. A bank that's charged to its 300.0 at 20 °C likewise has 324 at 35 °C. Should the page
   say that its readings only hold at the filling temperature? Its heading just names that figure.
2. **An overdue cylinder is filled under another spelling, even one that looks the same.** Mark `A-1`
   overdue, and list it again with a typographic hyphen (U+2010). The page has both "DO NOT FILL
   cylinder A-1" and "Connect cylinder A‐1". The same goes for `7` and `07`, and between a day's
   rounds, for Latin and Cyrillic `A`, `7` and Arabic `٧`, and `Jo's` and `Jo’s`. Should names this
   close be refused?
3. **A sheet that's cut short can lose its `overdue`.** If `cylinder 1 12 L 50 bar rated 200 bar
   overdue` is cut just before its last word, that cylinder is filled, with no warning. Should a
   last line with no line ending be refused?
4. **A cylinder is called full below the promised pressure.** With `target 200 bar`, `bank A 50 L 300
   bar` and `cylinder 1 12 L 50 bar rated 200 bar`, the page says "Filling to give 200.0 bar in the
   sea" and "1 full, 0 short", and the diver gets 191.8. Rated 100 bar, it's full with 96.4. This is
   the open question in NOTES.md. Should it have a notice?
5. **A valve with no STOP can pass the rating if it's left open.** With `filling 45 C`, `bank A 50 L
   247 bar` and `cylinder 1 12 L 30 bar rated 200 bar`, the step says "close at 199.4". Left open
   with the bank at 26 °C, it reaches 201.8. Closing at the reading is safe.
6. **A warmer bank leaves short a cylinder that's called full.** With `bank A 50 L 245 bar` at 55 °C
   and `cylinder 1 12 L 30 bar rated 197 bar`, the flow ends at 195.4, before its STOP at 197.0.
7. **The search can miss a full cylinder, or a shorter charge.** This sheet gets 4 full:

       bank A 50 L 210 bar
       bank B 50 L 290 bar
       cylinder 1 15 L 0 bar rated 232 bar
       cylinder 2 7 L 180 bar rated 232 bar
       cylinder 3 15 L 150 bar rated 200 bar
       cylinder 4 24 L 110 bar rated 200 bar
       cylinder 5 10 L 70 bar rated 232 bar

   All 5 are filled by A2, A5, B5, B2, A3, A4, A1, B1, B3, B4, which comes back to three cylinders.
   And on 3 of the generated days, with 150 or 300 cylinders, a charge 5 to 12 minutes shorter than
   `as needed` filled as many. On one, it took 14 minutes where 2 would do.

## 2027-01-08, of 691fa9e

**Two bugs were found.** This review looked where the one above didn't. Its sheets have the same
three settings, unless it says otherwise.

### Bug 1: a large sheet spends its air on cylinders that can't be filled, and leaves dozens short

    { printf 'filling 35 C\nsea 26 C\ncompressor 250 L/min\n'
      for i in $(seq 8); do echo "bank B$i 450 L 300 bar"; done
      for i in $(seq 400); do echo "cylinder $i 12 L 50 bar rated 200 bar"; done
      for i in $(seq 401 600); do echo "cylinder $i 7 L 50 bar rated 300 bar"; done
    } | tmp/main | tail -n 2

**The right answer** is 400 full and 200 short. Without the 7 L cylinders, the program itself fills
all 400, and that checklist works just as well with them on the rack. No bank at 300 bar can fill
one of them. SPEC.md asks for the most cylinders, and NOTES.md puts that before the compressor's time.

**The program** says "361 full, 239 short", with no warning. It gives air to all 200 of the 7 L
cylinders before it has finished with the others. The loss grows with the sheet:

| Banks at 300 bar | 12 L cylinders | 7 L cylinders | Can be filled | Are filled |
|-|-|-|-|-|
| 4 of 400 L | 150 | 150 | 150 | 142 |
| 8 of 450 L | 400 | 200 | 400 | 361 |
| 8 of 600 L | 500 | 500 | 500 | 378 |

It takes a dive centre's sheet, and not one boat's: mixes like this lost nothing at up to 100
cylinders, and up to 2 at 150. The best order isn't promised, but this is far more than is allowed
for. README.md speaks of "one more" now and then, and NOTES.md, for hundreds of cylinders, of "steps
that gain little" and "a little air unused".

### Bug 2: an overdue cylinder is filled if its Turkish name is listed again in capitals

    bank A 50 L 300 bar rated 300 bar
    round morning
    cylinder Yıldız 12 L 50 bar rated 200 bar overdue
    round noon
    cylinder YILDIZ 12 L 50 bar rated 200 bar

**The right answer** is DO NOT FILL in both rounds, as for `Yildiz` and `YILDIZ`. NOTES.md says that
a name is matched "whatever the case of its letters", and that a cylinder marked anywhere is filled
nowhere. `YILDIZ` is `Yıldız` in capitals, both in Turkish and by Unicode's default rules. With both
lines in one round, or on a single sheet, the sheet should be refused.

**The program** says "Connect cylinder YILDIZ" and fills it, and does the same on a single sheet. It
also fills `ALİ` when `Ali` is overdue, and `ΝΙΚΟΣ` when `Νίκος` is, though those are the capitals
only by Turkish and Greek custom.

### What else was tried

- 490 boats of 12 to 150 cylinders and 2 to 24 banks of up to 414 bar, some with a target. Each was
  run again shuffled, without a bank, and without each kind of cylinder. That filled one more on 7
  boats, all of 80 cylinders or more, and never two.
- 15,705 pairs of a character and its other case or its decomposed form, with the first overdue in
  an earlier round. Only `ı` and `I` weren't matched.
- All 1,001 temperatures, for the filling and for the sea, in a day with the largest and smallest
  sizes and pressures. None stopped the program.
- `charge as needed` on 60 days with small high banks and large low ones, against charges of 1 to 80
  minutes less. One day's 366 minutes could have been 361. The slowest day took 11 s.
- Arabic names, the word `overdue` in other names, and wrong arguments.

### For the owner to decide

These follow on from the seven above. None is counted as a bug, but each could hurt a user.

8. **An easy round wastes the high bank to save a step, and the next round pays.** Take `bank low 100
   L 190 bar` and `bank high 50 L 300 bar`, both rated 300, and cylinders of `12 L 50 bar rated 200
   bar`. As one round, six are all filled. As a round of two and then one of four, only three are,
   since the first round never opens the low bank. The owner asked for no thought for later rounds.
   But should a round in a day spare the high bank before it shortens its checklist?
9. **One bar on a gauge can add two hours to `as needed`.** Take `bank big 400 L 110 bar rated 200
   bar`, `bank high 50 L 111 bar rated 300 bar`, and a round of one `12 L 50 bar rated 232 bar`. The
   charge takes 26 min. With the high bank at 110 bar, the big one goes first, and it takes 2 h 26
   min. The owner chose that order. Should `as needed` pass over a bank that the round can do without?
10. **`overdue` in a round's or a bank's name marks nothing.** Cylinders under `round overdue` are
    filled, and `bank A(overdue)` is used. README.md's "A line that has that word only in its name
    is refused" holds only for a cylinder. Should these be refused too?
11. **An Arabic bank name can turn its row round.** Laid out by Unicode's rules for mixed directions
    (tried with FriBidi), the row for `bank عالي 50 L 230 bar` has its After figure under "Bank",
    and its name under "After". The checklist and the cylinders' rows keep their order.
