# shelflife

Converts shipping temperature logs into shelf life used up, separately for each way a cosmetic can spoil. It fits how quickly each *quality* (the scent, the color, an active ingredient) fades with heat, turns every reading into equivalent days of storage, and says which lots to release, retest or hold.

    stet build                       # writes tmp/main
    tmp/main fit example             # each quality's shelf life, and how heat affects it
    tmp/main report example          # each lot's remaining life and verdict
    tmp/main report example --csv    # a row for each quality of each lot

Add `--cautious` to any of these to go by a lower bound on each life, and not the fit's best guess. Add `--smooth-spikes 8` to either report to pass over lone hot readings, as described under Spikes.

The report begins:

    RC-101 (rose cream): RETEST
      ! the journey used too much of the life of retinol
      Days left: 743, limited by scent, which lost most on leg 3 (Jebel Ali dock)

      leg                   minutes     in gaps     logged °C  scent   color  retinol
      1 truck to Genoa         1440           0  18.4 to 25.7    0.8     0.8      0.7
      2 sea                   17280  1440 at 38  24.6 to 34.6   16.4    15.2     21.6
      3 Jebel Ali dock        10080           0  34.6 to 47.2   30.1    22.0     82.1
      days used in transit                                      47.3    38.0    104.5
      days used before                                          30.0    30.0     30.0
      shelf life                                               820.9  1038.8    989.4
      days left                                                743.6   970.8    854.9

It exits with 0 if every lot is released, 1 if any is to be held or retested, 2 for bad input, and 3 if its output was lost. If a pipe's reader stops early, as with `| head`, it ends quietly with 141, as other commands do.

## The folder
example/ has each of these, with made-up data. Temperatures are in °C, from -100 to 150. Times carry their zone, as in `2026-07-01T09:00:00Z` or `2026-07-01T11:00:00+02:00`.

| File | Columns | A row for each |
|-|-|-|
| products.csv | `product,storage_c,freeze_c,melt_c`, and optionally `label_days` | product |
| limits.csv | `product,quality,min_percent` | quality, whose life ends when it's down to `min_percent` |
| oven.csv | `product,quality,oven_c,day,percent_left` | oven result, where day 0 is 100 percent. A quality needs two oven temperatures or more, and some loss in one that isn't the hottest |
| manifest.csv | `lot,product,age_days,leg,start,end,logger,interval_min,worst_c` | leg of a lot's journey. Each has to start when the one before it ends |
| logs/LOGGER.csv | `time,temp_c` | reading, in any order |

Oven results and `min_percent` are percentages of the day-0 result. A row for day 0 is optional, and is refused unless its `percent_left` is exactly 100. A later result may be above 100. If your lab reports percent of the label's claim, convert its figures, even if you give no row for day 0:

    × 100 / 103:  103 on day 0 → 100,  94.76 later → 92,  a limit of 90% of the label → 87.38

A limit that's already a share of the start stays as it is.

`label_days` is the days from manufacture to the printed expiry, as a whole number from 1 to 36500. A cell that's empty, or only spaces, means no label. Both commands refuse anything else.

A heading in products.csv is that column if it reads `labeldays`, in any case, once everything but A to Z and 0 to 9 is dropped. So `Label (days)` is, and `label_days_2` isn't. Two such columns are refused. **Any other spelling is ignored, and then no lot's label is checked.**

In a lot's name, each no-break or other Unicode space is read as an ordinary one. So it's dropped at either end, and elsewhere it's matched and printed as an ordinary space. A name with nothing else is refused as empty. **Any other difference makes another lot,** even a capital letter, a doubled space or a zero-width character.

`age_days` is how long the lot had been in storage when it set out. For a leg with no logger, leave `logger` and `interval_min` empty. A row with an `interval_min` and no `logger` is refused, and a cell of only spaces is empty.

A file needs no final line ending, since many programs save CSV without one. So a file that was cut short, even inside its last number, may be read as whole.

## How life is counted
A quality is taken to lose a fixed share of what's left each day, at a rate that follows Arrhenius's law. Its fitted life is how long that takes to reach `min_percent` at `storage_c`.

`--cautious` replaces each fitted life with its one-sided 95% lower bound:

    life × exp(−t × √(S/(n−2) × C/(AC−B²)))

Here n counts the quality's results after day 0. For each, m is ln(100/p), where p is the percent that the fit predicts, r is ln(100/`percent_left`) less m, and x is 1/storage − 1/oven, in kelvin. A, B, C and S are the sums of m², m²x, m²x² and r². t is Student's one-sided 95% value for n−2 degrees of freedom, to three decimals: 6.314 for 1, and 1.697 for 30 or more. Two results give no bound, so that life stays as fitted, and weak. **The bound covers the lab's scatter, and not a product that fades by another law.**

A failed sample then caps the life, with or without the option. If a result at or below `storage_c` is at or under `min_percent`, the life is at most the earliest such day. Where that shortens it, the last column of `fit` ends with `, capped by a result`.

The resulting shelf life is the one that's printed, and used for days left, the limiting quality and both thresholds for a retest. Days used in transit, the energy, R², and whether a fit is weak or contradicted come from the best fit.

A reading stands for its own minute and those after it, until the next reading or for `interval_min` minutes, whichever is sooner. If several share a minute, the hottest is charged. Any other minute is a gap, and is charged at the leg's `worst_c`. A lot's remaining life, on arrival, is the least that any of its qualities has.

A lot's label days left are `label_days`, less `age_days`, less the journey's length in days, whatever its temperatures. They're compared unrounded. A labeled lot's section gives them, rounded down, as in `Label days left: 680`. That's under its `Days left` line, which ignores the label. If products.csv has the column, the CSV gets a last column, `label_days_left`, with three decimals, or empty for no label.

A lot is **held** if a reading or a gap reached `freeze_c` or `melt_c`, or if it or its label has less than a day left. Otherwise it needs a **retest** if:
- it has less than 180 days left (`--min-days-left`)
- the journey used more than 10% of any quality's life (`--max-percent-used`)
- it got hotter than a quality's hottest oven, where the fit is a guess
- a fit is weak
- a leg has gaps, and readings that were hotter than its `worst_c`
- its label has less than 180 days left (`--min-days-left` again)
- its label has more days left than any one of its qualities

A fit is **weak** if:
- a result contradicts it
- its R² is below 0.95
- it has fewer than three results after day 0. Each row counts, even a repeat of the same oven and day
- no two ovens that each saw a loss of 2% or more are at least 5 °C apart

A result's loss is 100 less its `percent_left`, and the allowed loss is 100 less `min_percent`. A result after day 0 contradicts the fit if its loss exceeds the one that the fit predicts for that oven and day, by either of these:
- more than a quarter of the predicted or the allowed loss, whichever is larger
- more than 2 points, and also more than half of the predicted loss

The last column of `fit` then names the coolest oven with such a result, as in `weak: contradicted at 25 °C`. The life is still the fitted one.

**This can't catch every product that fades differently when very hot.** The biggest losses count most in the fit, so a very hot oven can make a life far too long. If the cooler ovens lost too little to contradict it, the fit is still good.

Any other fit is **good**. A good fit is still an estimate, with no margin for the lab's scatter unless you ask for `--cautious`.

## Spikes
A logger that's picked up at an inspection, or catches the sun, can record one hot reading that the cartons never felt. `report --smooth-spikes N` smooths those. N is a whole number of degrees from 1 to 100, and anything else exits with 2. `fit` doesn't take the option.

A reading's two neighbors are the hottest reading of the last logged minute before it, and the hottest of the first logged minute after it. They come from the whole log, whichever leg they fall in, or none. A reading is a **spike** if all of these are true:
- it's the only reading in its minute
- it has both neighbors, and each is at most 30 minutes from it, once seconds are dropped
- it's more than N degrees hotter than each of them

So a log's first and last readings are never spikes, nor is a cold dip.

A spike takes the temperature of its hotter neighbor, for the same minutes. That's what is charged, shown in `logged °C`, and compared with the hottest oven, `worst_c` and `freeze_c`. The text report ends with a line such as `Spikes smoothed: over 8 °C`, whether or not it found any. The CSV's columns don't change.

**A spike that was recorded at or past `melt_c` still holds the lot.** That lot's `logged °C` shows it as it was recorded, on each leg that it holds the lot for. It's smoothed for all else.

## What's proved, and what's tested
The proofs run from the values that were read out of the files to the printed verdicts and the exit code, for every run that finishes. Reading the files is only tested, apart from two rules below on empty cells. Days are worked out in floating point, so a lot that's exactly at a threshold may fall on either side of it. In the code, a spec function named `due_…` says what an answer has to be, and src/proofs/ has the lemmas.

Proved, for all inputs:
- **Logs.** Putting a log in order keeps each reading with its time, loses none, and puts the hottest of a minute last.
- **Spikes.** Smoothing a log gives each spike its hotter neighbor's temperature, and leaves every other reading its own. With no N to smooth by, it changes none. It never changes a reading's minutes, a leg's, or those in gaps. The rules below go by the smoothed temperatures, unless they say otherwise.
- **Minutes.** Each minute of a leg is either a gap or is given to exactly one reading: the latest by then, if its interval still lasts, and the hottest of its own minute. The legs' minutes add up to the journey's.
- **Days.** A lot's days used have each leg's readings once, each at its own temperature for its own minutes, and each leg's gaps once, at its `worst_c`. They come from that leg's logger and that lot's product, whatever else was shipped with it. Both vector loops give exactly the same answer as a sum that takes one reading at a time. That sum's accuracy is only tested.
- **The cap.** No quality's shelf life runs past the day of one of its results that's at or below `storage_c` and at or under `min_percent`. The cap shortens a life only to such a day.
- **Caution.** For the same fit and results, the cautious life is never the longer one, capped or not. And a lot whose shelf lives are shorter, with all else the same, never has more days left or a milder verdict.
- **Life left.** It's the shelf life, less the lot's age and the days used. No quality has less left than the one that's picked as limiting the lot.
- **The costliest leg.** For each quality of each lot, no leg was charged more than the one that's picked, and no earlier leg as much.
- **Holds.** A lot is held exactly if a reading on one of its legs reached `freeze_c` or `melt_c`, as recorded or as smoothed, a gap was charged at or past either, or a quality or its label has less than a day left. If a leg has no reading in its first minute, those of the last logged minute before it count too, as long as their interval reaches into the leg.
- **Evidence of a melt.** If a leg's readings hold a lot for reaching `melt_c`, the range that's worked out for its `logged °C` reaches it too. That the lot's table prints that range is only tested.
- **Retests.** Any other lot needs a retest exactly if it meets a condition listed under How life is counted. So no lot is released unless the fit of each of its qualities is good.
- **Labels.** A lot's label days left are its product's `label_days`, less its age and its journey's length. A labeled lot is released only if that's a day or more, and every quality has at least as many left. Once the `label_days` column has been found, a cell that isn't empty is never taken for no label. Finding it is only tested.
- **Weak fits.** A fit is good exactly if it meets none of the conditions for a weak one. If any result contradicts it, it names the coolest oven that has one. The arithmetic that gives R², and says whether one result contradicts the fit, is only tested.
- **One oven.** A quality that lost nothing except in its hottest oven never gets a fit. Which error it gets is only tested.
- **Loggers.** A row of the manifest gives a leg with no logger only if `logger` and `interval_min` are both empty. Splitting the row into its cells is only tested, and so is the fast path's reuse of a leg whose text it has seen.
- **The report.** Each lot that was read from the manifest gets one section, or a CSV row for each quality, which begins with its name, its product and its verdict. For names with unusual characters, the proof leaves out the quotes and apostrophes that the CSV adds. The summary names exactly the lots to hold and to retest. A finished report exits with 0 if every lot is released, and with 1 if not.
- **Bad input.** Once a file has been refused, no report is printed and the exit code is 2. Noticing that a file is missing, unreadable or mistaken is only tested.
- **Day 0.** No fit is given a day-0 result other than 100. Of the results that it's given, it leaves out none but those of 100.

Checked on every run:
- The cautious bound is no more than the fitted life, or else it's 0. The proof on caution rests on this.
- A journey's legs join up, with no overlap and no hole, or the manifest is refused.
- Each leg that had a logger has its own measurement. If a bug lost one, the program would panic, and not take the leg for a gap. So would the summary, if a lot had no name.

Only tested:
- Remaining life matches a plain minute-by-minute version (src/plain.tests), to within 1 part in 50,000 of the days used. This is what checks the formula for a rate, which the claims share with the code, and the rounding.
- Reading the files: which input is refused, including a log that changes as it's read, that each line gives the right values, that a lot gets the legs on its own rows, whatever kinds of space are in its name, and that a logger's name leads to its file. That includes the fast paths below for logs and the manifest, which are compared with the full parsers.
- That a day-0 result other than 100 gets an error that names its line, that one of 100 changes no answer, and that each later result counts in its quality's fit.
- The fit's energy, life and R², and all that `fit` prints, including its note of a cap. So is giving each product its own temperatures, limits and oven results.
- That a quality is refused if only rounding would decide its energy, as with a frozen control whose results scatter around 100.
- The value of the cautious bound. It's compared with the formula as it's written above (src/plain.tests), and with the true life in 1,000 simulated studies. Each value of t is checked against Student's distribution.
- Which heading is the `label_days` column, which of its cells are refused, and that the others give the right number.
- Whether a result contradicts a fit, which is compared with a plain version (src/plain.tests), since the claims share that formula with the code.
- That the options take effect: `--cautious` picks the cautious life and changes nothing else, and the logs are smoothed by the N of `--smooth-spikes`, or not at all without it.
- Which values of N are refused, and the wording of its line. Smoothing is also compared with a plain version (src/plain.tests).
- That the thresholds for a retest are 180 days and 10% unless they're set.
- Each leg's own days, and all that's printed after a lot's verdict: its reasons, costliest leg, numbers, label days and table. These are compared with a plain layout (src/plain_report.tests).
- That the report's parts reach the output in order, and the exit code if it's lost.

## Speed
`python3 bench/make_load.py FOLDER` writes two years of exports: 80,000 lots of 300 products, in 4,000 containers with 105 million readings (3 GB). On four cores of an AMD EPYC, with the files already cached and the output discarded:

| | Time | Memory |
|-|-|-|
| `report` | 0.16 s | 30 MB |
| `report --csv` | 0.16 s | 26 MB |
| `report`, on one core | 0.55 s | 21 MB |
| `report`, without AVX-512 | 0.21 s | 30 MB |

Labels and `--cautious` make no difference to those times, and `--smooth-spikes` adds about a tenth. Over a quarter of the time is the system copying the files. The logs are read one on each core, and nothing is printed until all of them have been. Input that misses a fast path gets the same answers, more slowly.

| Fast path | What it needs | Otherwise |
|-|-|-|
| src/vector_lines.stet parses 16 lines of a log at once | One decimal, from -9.9 to 99.9 | src/quick_lines.stet, and then the full parser in src/log_file.stet |
| src/rate_table.stet turns a reading into days for 16 qualities at once | Temperatures that are whole tenths apart, and several qualities on a leg | src/aging.stet, which takes 16 readings at once |
| src/quick_manifest.stet reads the manifest on all cores | No line break or quote inside a cell, and rows of up to 4 KB | The full parser in src/manifest.stet |
| src/sheet.stet writes the CSV directly | Names that need no quotes | The CSV library |

A run is quickest, and smallest, when lots that traveled together stand together in the manifest.
