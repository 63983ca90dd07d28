# Notes

## Rules that must always hold
1. Every minute of a lot's journey is counted exactly once, and smoothing never changes a leg's minutes, or its minutes in gaps.
2. A minute that no reading covers is charged at its own leg's worst temperature. No leg that states an interval is charged as if it had no logger.
3. A lot that froze or reached its melting limit is always held, however briefly it did, and however much life it has left. Touching a limit counts as passing it. A gap that's charged at or past either limit holds the lot too. So does a spike that was recorded at or past the melting limit, even with `--smooth-spikes`. A leg that's named for `reached its melting limit` always shows a `logged °C` at or past it.
4. Remaining life matches the plain, minute-by-minute version within one part in 50,000 of the days that the journey used.
5. A lot has only as much life left as the first of its qualities to run out, and a lot with none left is never released. A labeled lot is released only if its label has a day left, and every quality lasts at least as long as the label.
6. Input that is damaged, missing or contradictory gets an error and no report, so that no lot is released on part of the evidence.
7. No oven result that contradicts the starting level is silently left out. A day-0 result that isn't exactly 100 is refused and never rescaled, since the input can't tell whether the limit is a share of the label or of the start.
8. A lot that isn't held needs a retest exactly if it meets one of the conditions that README.md lists.
9. No lot is released unless the fit of each of its qualities is good. A fit is good only if no oven result contradicts it, and it has three results after day 0, and losses of 2% in two ovens at least 5 °C apart.
10. A quality that lost nothing except in its hottest oven is refused, however cold the others were, and in any order of rows.
11. No shelf life runs past the day on which a sample that was kept no warmer than storage reached its limit.
12. `--cautious` never gives a lot more days left, or a milder verdict.
13. A reading that isn't a spike keeps its own temperature.
14. The kind of space in a lot's name, or in the label's heading, never changes an answer.

## Other rules that a user would notice

### The files
- A log has just its two columns, in order. In the other files, columns may come in any order and extra ones are ignored, even if they share a name. A needed column that's there twice is an error.
- A log that the manifest names has to exist, and is refused if it changes while it's being read. One with only its header is all gap.
- A link may not lead out of the folder, and a log's link may not lead out of logs/.
- Times are from 1970 on. Seconds are dropped from every time, and digits after the third decimal from every temperature.
- An empty or out-of-range reading, such as -999, is an error and not a gap, even outside every journey. Delete its line to have it charged as one.
- Every row of a lot has to give the same product and `age_days`, and a manifest with no lots is an error.
- Names of products and qualities are matched exactly. A tab at either end of any name is dropped. Inside one, a tab or a line break is refused as a control character.
- A cell of `logger`, `interval_min` or `label_days` is empty if it has nothing but tabs and spaces, including no-break and other Unicode ones.
- `interval_min` and `label_days` are written in digits, so `730.0` is refused. So is a number with a no-break space before or after it. `interval_min` is at most a week.
- An oven result's `day` and `percent_left` are compared as numbers, to about 16 digits, so `0.0` is day 0 and `100.00` is 100.

### Fits
- A quality is refused if it doesn't fade, doesn't fade faster with heat, or would need an activation energy above 299 kJ/mol. So is one that 300 kJ/mol fits as well as any other, apart from rounding.
- `fit` doesn't say `capped by a result` if the cap took off less than a millionth of the life. That's only rounding, in a fit that passes through the failed result. The life is capped all the same.
- If results are so lopsided that the cautious bound can't be worked out, the cautious life is 0.

### Readings
- A reading in the very minute that a leg ends isn't charged to that leg, but it's in the leg's logged range and can hold the lot. So one at a handover may be reported for both legs.
- Readings outside a lot's journey are ignored, apart from those that still stand for its first minutes. If several of those share a minute, any of them can hold the lot.
- A spike's neighbors count at their recorded temperatures, and a log is smoothed only once. So of 20, 35, 50, 20, only the 50 is a spike, and it becomes 35.
- A spike that's smoothed to `freeze_c` or below holds the lot as frozen, even if neither of its neighbors bears on the journey.

### The report
- The lot's costliest leg is the one that cost its limiting quality the most. The CSV gives it for each quality. Exact ties go to the first leg, and to the first quality in limits.csv. Of two legs whose costs are within the tolerance of each other, such as a logged day and a day's gap at one temperature, either may be named.
- A lot's headline rounds its days left down. They're negative if it's past its life, as its label's are if it's past its printed expiry.
- In the CSV, a name that a spreadsheet would run as a formula gets a ' before it.
