# Reviews

## 2027-01-09, at 3e2d785

### What was tried
- 2,000 drawn folders (1.8 million lots) against a separate minute-by-minute model that was written from README.md. They mixed spikes, `--cautious`, caps, labels, shared loggers, zones, line endings, quotes and orders of rows and columns. Every verdict and exit code matched, as did the lives, days used and each leg's row.
- 12,000 logs with a byte or two damaged, each read by the fast paths and by the full parser. The answers and errors were the same.
- Odd names, options and numbers, the years 1970 and 9999, links, a pipe as a log, a log replaced during a run, and a full disk. Nothing panicked.
- A shuffled log of a million readings, 100,000 legs, and 100,000 ovens each took under a second. 80,000 lots with different 90-day stays on one per-minute log took 11 s.

### Bugs
Each input is a change to a copy of example/.

1. **A no-break space after the heading `label_days` turns off every label, and an expired lot is released.**
   - Input: `printf 'product,storage_c,freeze_c,melt_c,label_days\302\240\nrose cream,25,-2,52,20\nlip balm,25,-15,46,\n' > products.csv`, and only RC-102's rows in manifest.csv. A heading that's pasted from a mail or a web page can have that space, and it can't be seen in a spreadsheet.
   - Right: RC-102 is held, as it's 30 days old with a 20-day label (rule 14 in NOTES.md), or else the file is refused. With an ordinary space there, it's held with `Label days left: -12`.
   - Got: `RC-102 (rose cream): RELEASE`, no label line, no warning, and exit 0.
2. **A label that's exactly at a threshold can be judged to be under it.** This is minor: it takes a fractional age, and it errs toward caution.
   - Input: `label_days` 730 for rose cream, and the one manifest row `A,rose cream,549.7,van,2026-07-01T00:00:00Z,2026-07-01T07:12:00Z,,,20`.
   - Right: 730 − 549.7 − 0.3 is 180, which isn't less than 180, so the lot is released with `Label days left: 180`.
   - Got: `RETEST`, `little time is left on the label` and `Label days left: 179`, while the CSV says `180.000`. With an age of 728.7, which leaves exactly one day, the lot is held for `the label has expired`.

### For the owner to decide
Each was seen, and follows the rules as they're written. The first six can release a lot with no warning.

1. **Should a file that may have been cut short be refused?** A log whose last reading is cut from `-12.5` to `-1` releases a frozen lot. So does a manifest that has lost its last row, if that was the leg that froze. A last `worst_c` that's cut from `55` to `5` releases one that may have melted.
2. **Should repeated oven rows count as new evidence?** Two results (91.3 at 40 °C and 81.6 at 50 °C, on day 90) are a weak fit. Pasted twice they're good, and the lot is released even with `--cautious`. Pasting three results twice took a cautious life from 226 days to 657.
3. **Should there be a limit to how much is smoothed, or a count of it?** A log that alternates between 25 and 51 °C every 30 minutes for 30 days costs 150 days, and gets a retest. With `--smooth-spikes 8` it costs 30 and is released, and nothing says that half its readings were changed.
4. **Should a named log with no reading in the journey be flagged?** If a logger's clock is a year out, its frost is ignored, the leg is charged as a gap at `worst_c`, and the lot is released.
5. **Should a heading such as `label days` be refused?** It's ignored as an extra column, so an expired lot is released.
6. **Should lot names that look alike be refused?** `A`, and `A` with a no-break space after it, are two lots. A journey that needs a retest for its two legs is then released as two halves.
7. A spike at `melt_c` holds a lot whose `logged °C` reads `20 to 21`. This is the open question in NOTES.md.
8. If a life is capped at exactly `label_days`, a day logged at exactly `storage_c` gets a retest for `the label promises more life than is left`, with 769.000 days of each. The same day as a gap is released. The difference is within the tolerance.
9. Two refusals are safe, but NOTES.md wouldn't lead you to expect them. `730` with a no-break space after it is refused in `label_days`, as is such a number in `interval_min`. And a log that links to `../real.csv`, which is still inside the data folder, is refused for pointing outside its folder.
