# Reviews

## 2027-01-09, at 3e2d785

### What was tried
- 2,000 drawn folders (1.8 million lots) against a separate minute-by-minute model that was written from README.md. They mixed spikes, `--cautious`, caps, labels, shared loggers, zones, line endings, quotes and orders of rows and columns. Every verdict and exit code matched, as did the lives, days used and each leg's row.
- 12,000 logs with a byte or two damaged, each read by the fast paths and by the full parser. The answers and errors were the same.
- Odd names, options and numbers, the years 1970 and 9999, links, a pipe as a log, a log replaced during a run, and a full disk. Nothing panicked.
- A shuffled log of a million readings, 100,000 legs, and 100,000 ovens each took under a second. 80,000 lots with different 90-day stays on one per-minute log took 11 s.

### Bugs
Each input is a change to a copy of example/.

1. **A no-break space after the heading `label_days` turns off every label, and an expired lot is released.**
   - Input: `printf 'product,storage_c,freeze_c,melt_c,label_days\302\240\nrose cream,25,-2,52,20\nlip balm,25,-15,46,\n' > products.csv`, and only RC-102's rows in manifest.csv. A heading that's pasted from a mail or a web page can have that space, and it can't be seen in a spreadsheet.
   - Right: RC-102 is held, as it's 30 days old with a 20-day label (rule 14 in NOTES.md), or else the file is refused. With an ordinary space there, it's held with `Label days left: -12`.
   - Got: `RC-102 (rose cream): RELEASE`, no label line, no warning, and exit 0.
2. **A label that's exactly at a threshold can be judged to be under it.** This is minor: it takes a fractional age, and it errs toward caution.
   - Input: `label_days` 730 for rose cream, and the one manifest row `A,rose cream,549.7,van,2026-07-01T00:00:00Z,2026-07-01T07:12:00Z,,,20`.
   - Right: 730 − 549.7 − 0.3 is 180, which isn't less than 180, so the lot is released with `Label days left: 180`.
   - Got: `RETEST`, `little time is left on the label` and `Label days left: 179`, while the CSV says `180.000`. With an age of 728.7, which leaves exactly one day, the lot is held for `the label has expired`.

### For the owner to decide
Each was seen, and follows the rules as they're written. The first six can release a lot with no warning.

1. **Should a file that may have been cut short be refused?** A log whose last reading is cut from `-12.5` to `-1` releases a frozen lot. So does a manifest that has lost its last row, if that was the leg that froze. A last `worst_c` that's cut from `55` to `5` releases one that may have melted.
2. **Should repeated oven rows count as new evidence?** Two results (91.3 at 40 °C and 81.6 at 50 °C, on day 90) are a weak fit. Pasted twice they're good, and the lot is released even with `--cautious`. Pasting three results twice took a cautious life from 226 days to 657.
3. **Should there be a limit to how much is smoothed, or a count of it?** A log that alternates between 25 and 51 °C every 30 minutes for 30 days costs 150 days, and gets a retest. With `--smooth-spikes 8` it costs 30 and is released, and nothing says that half its readings were changed.
4. **Should a named log with no reading in the journey be flagged?** If a logger's clock is a year out, its frost is ignored, the leg is charged as a gap at `worst_c`, and the lot is released.
5. **Should a heading such as `label days` be refused?** It's ignored as an extra column, so an expired lot is released.
6. **Should lot names that look alike be refused?** `A`, and `A` with a no-break space after it, are two lots. A journey that needs a retest for its two legs is then released as two halves.
7. A spike at `melt_c` holds a lot whose `logged °C` reads `20 to 21`. This is the open question in NOTES.md.
8. If a life is capped at exactly `label_days`, a day logged at exactly `storage_c` gets a retest for `the label promises more life than is left`, with 769.000 days of each. The same day as a gap is released. The difference is within the tolerance.
9. Two refusals are safe, but NOTES.md wouldn't lead you to expect them. `730` with a no-break space after it is refused in `label_days`, as is such a number in `interval_min`. And a log that links to `../real.csv`, which is still inside the data folder, is refused for pointing outside its folder.

## 2027-01-09, again, at 918e3bc
The code is as it was for the review above, so its bugs and questions still stand. This one looked where that one didn't.

### What was tried
- 6,000 drawn oven studies, with and without `--cautious`, against a separate least-squares fit. Every good fit matched in its life, energy, R², grade and cap. About 50 weak ones didn't, which led to the bug below.
- 5,000 manifests, each read with and without the fast path. They varied in quoting, blank rows and orders of rows and columns, some had lines at the edges of their pieces, and over half had a byte damaged. The reports and errors were the same.
- 1,200 logs, by the AVX-512 code, by a `--no-avx512` build and by the full parser. They changed zone, decimals and line ending midway, and crossed leap days and new years. The reports were the same. Code for processors without AVX2, or for ARM, wasn't tried.
- 4,000 folders with odd names and extreme numbers. The CSV read back with the right names, and its totals agreed with the text's. Only names like `+9`, which a spreadsheet takes for numbers, began with a formula's sign.
- UTF-16, Latin-1, CR line endings, a leap second, a manifest pasted twice, odd and linked folders, repeated options, and the report written over its own manifest. Each worked or was refused, and nothing panicked.
- Two million readings a second apart, a stuck clock, 30,000 loggers, 16,000 extra columns, and 3,000 products on a year's per-minute log in hundredths. The slowest took 4 s, or 7 s without AVX-512.

### Bugs
1. **One oven and a frozen control get a made-up life and not a refusal, and the order of the rows can decide between hold and retest.** The fit is called weak, so no lot is released by it.
   - Input: the product `cream,25,-2,52`, the limit `cream,scent,80`, the one manifest row `A,cream,0,dock,2026-07-01T00:00:00Z,2026-08-16T00:00:00Z,,,50`, and this oven.csv:

         product,quality,oven_c,day,percent_left
         cream,scent,-20,90,100
         cream,scent,45,30,96.5
         cream,scent,45,60,93.6
         cream,scent,45,90,90.4

   - Right: exit 2, with `fades too little in the cooler ovens to tell how heat affects it`, which is what the same control gets at 4 °C. NOTES.md says that a quality is refused if it would need an energy above 299 kJ/mol. Worked to 80 digits, this one's error is still falling at 299, 300 and 400. In any case, the same results in another order should give the same answer.
   - Got: `fit` gives a life of 72,993 days at 232.8 kJ/mol, and the lot gets `RETEST` with `Days left: 7168`. With the last row moved up to follow the control, it gives 161,563 days at 264.2 kJ/mol, and the lot gets `HOLD` with `Days left: -13438`.

### For the owner to decide
Each was seen with that product and limit, and follows the rules as they're written. The first five can release a lot with no warning. Results are given as oven °C, day, percent left.

1. **Should a very hot oven be able to outvote the cooler ones?** `30,90,97`, `40,90,94` and `50,90,88` give a life of 1,012 days, and hold a lot that's 1,200 days old. Add two *worse* results, `60,90,50` and `70,90,2`, and the life is 28,986 days (79 years), with an R² of 1.000. The fit is good, and the lot is released, even with `--cautious`. So it is with `25,90,96` added too, though at that pace the life in storage is under 500 days. README.md warns that the bound doesn't cover a product that fades by another law, but nothing in the output shows that this one does.
2. **Should an implausible life or energy make a fit weak?** `40,90,98`, `45,45,95` and `45,90,90` give a good fit of 193,297 days at 272.7 kJ/mol, or 37,389 days with `--cautious`. The code's own comment puts real products between 40 and 150 kJ/mol.
3. **Should an oven count as the hottest if it showed nothing?** With ovens at 30 and 40 °C, three days at 51 °C get a retest for `got hotter than the oven tests`. Add `55,0.04,100`, an hour with no loss, and the lot is released.
4. **Should `interval_min` be checked against the log?** A logger that reads every 10 minutes, but ran for only three hours of a day, holds a lot whose `worst_c` is 55. With the interval typed in seconds, as 600, the leg has no gaps and the lot is released.
5. **Should a gap in a cold leg be flagged?** A log that reads 3, 1 and -1.9 °C an hour apart, and then stops for 21 hours, releases a lot that freezes at -2. A leg has just one `worst_c`, here 25, so it can't state both a hot and a cold worst case.
6. **Should one quality that can't be fitted stop every report?** A quality that stays at 100 in every oven exits with 2, even if its product isn't in the manifest. So does a result of 0. Both are safe, but invite people to delete results.
