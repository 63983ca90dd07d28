# shelflife

A week on a hot dock can age a face cream more than months in a warehouse. shelflife is a command that tells an exporter of cosmetics how much shelf life each lot has left after its journey, and whether to release it, retest it or hold it.

You give it a folder with your oven test results, your cargo manifest and your temperature logs. It works out how quickly heat fades each *quality* of a product, such as its scent, its color or an active ingredient. Then it turns every minute of the journey into the days of normal storage that would do as much harm.

Before you act on a report, read [Limits that can mislead you](#limits-that-can-mislead-you).

## Running it
Run `stet build` in this folder, which writes the program to tmp/main. Then ask for a report on the made-up shipment in example/:

    $ tmp/main report example
    RC-101 (rose cream): RETEST
      ! the journey used too much of the life of retinol
      Days left: 743, limited by scent, which lost most on leg 3 (Jebel Ali dock)

      leg                   minutes     in gaps     logged °C  scent   color  retinol
      1 truck to Genoa         1440           0  18.4 to 25.7    0.8     0.8      0.7
      2 sea                   17280  1440 at 38  24.6 to 34.6   16.4    15.2     21.6
      3 Jebel Ali dock        10080           0  34.6 to 47.2   30.1    22.0     82.1
      days used in transit                                      47.3    38.0    104.5
      days used before                                          30.0    30.0     30.0
      shelf life                                               820.9  1038.8    989.4
      days left                                                743.6   970.8    854.9

    LB-207 (lip balm): HOLD
      ! reached its melting limit on leg 3 (Jebel Ali dock)
      ! got hotter than the oven tests of scent, color
      Days left: 839, limited by scent, which lost most on leg 3 (Jebel Ali dock)

      leg                   minutes     in gaps     logged °C  scent  color
      1 truck to Genoa         1440           0  18.4 to 25.7    0.8    0.8
      2 sea                   17280  1440 at 38  24.6 to 34.6   15.8   16.5
      3 Jebel Ali dock        10080           0  34.6 to 47.2   25.5   30.7
      days used in transit                                      42.1   47.9
      days used before                                          45.0   45.0
      shelf life                                               926.5  975.8
      days left                                                839.4  882.8

    RC-102 (rose cream): RELEASE
      Days left: 789, limited by scent, which lost most on leg 1 (truck to Milan)

      leg                   minutes    in gaps     logged °C  scent   color  retinol
      1 truck to Milan         1440          0  11.4 to 26.2    0.8     0.8      0.7
      2 flight                  720          0  11.4 to 17.2    0.2     0.2      0.1
      3 van in Tokyo            180  180 at 40          none    0.5     0.4      1.1
      days used in transit                                      1.4     1.4      1.9
      days used before                                         30.0    30.0     30.0
      shelf life                                              820.9  1038.8    989.4
      days left                                               789.5  1007.3    957.5

    Lots to hold: LB-207
    Lots to retest: RC-101

Each lot gets its verdict, and each line with a `!` gives a reason for it. The table has a row for each *leg* of the journey, and a column for each quality, in days of storage. So RC-101's week on the dock cost its retinol 82 days. A *gap* is time that no reading covers.

To see what the oven results say of each quality, ask for its *fit*:

    $ tmp/main fit example
    product     quality  storage °C  life in days  kJ/mol  per 10 °C     R²  fit
    rose cream  scent            25           820    67.8      ×2.43  1.000  good
    rose cream  color            25          1038    53.6      ×2.02  0.998  good
    rose cream  retinol          25           989   111.2      ×4.29  1.000  good
    lip balm    scent            25           926    60.4      ×2.21  1.000  good
    lip balm    color            25           975    68.6      ×2.46  1.000  good

The rose cream's retinol lasts 989 days in storage, and fades 4.29 times as fast when it's 10 °C warmer. The column `kJ/mol` is its activation energy, and R² is how much of the measured loss the fit explains.

| Option | For | What it does |
|-|-|-|
| `--csv` | `report` | Prints CSV, with a row for each quality of each lot. |
| `--cautious` | both | Goes by a lower bound on each life, and not the fit's best guess. |
| `--min-days-left N` | `report` | Asks for a retest below N days left. The default is 180. |
| `--max-percent-used N` | `report` | Asks for a retest if the journey used more than N% of a quality's life. The default is 10. |
| `--smooth-spikes N` | `report` | Passes over lone hot readings, as described under [Spikes](#spikes). |

A report exits with 0 if every lot is released, and with 1 if any is to be held or retested. Either command exits with 2 for bad input, and with 3 if its output was lost. If a pipe's reader stops early, as with `| head`, it ends quietly with 141, as other commands do.

## The folder
The folder has these files, as example/ does. Temperatures are in °C, from -100 to 150. Times carry their zone, as in `2026-07-01T09:00:00Z` or `2026-07-01T11:00:00+02:00`.

| File | Columns | A row for each |
|-|-|-|
| products.csv | `product,storage_c,freeze_c,melt_c`, and optionally `label_days` | product |
| limits.csv | `product,quality,min_percent` | quality, whose life ends when it's down to `min_percent` |
| oven.csv | `product,quality,oven_c,day,percent_left` | oven result, where day 0 is 100 percent. A quality needs two oven temperatures or more, and some loss in one that isn't the hottest |
| manifest.csv | `lot,product,age_days,leg,start,end,logger,interval_min,worst_c` | leg of a lot's journey. Each has to start when the one before it ends |
| logs/LOGGER.csv | `time,temp_c` | reading, in any order |

A product's shelf life is counted at `storage_c`, and it's ruined at `freeze_c` or `melt_c`. A leg's `logger` names its file in logs/, `interval_min` is the minutes between that logger's readings, and `worst_c` is the temperature to assume when there's no reading.

Oven results and `min_percent` are percentages of the day-0 result. A row for day 0 is optional, and is refused unless its `percent_left` is exactly 100. A later result may be above 100. If your lab reports percent of the label's claim, convert its figures, even if you give no row for day 0:

    × 100 / 103:  103 on day 0 → 100,  94.76 later → 92,  a limit of 90% of the label → 87.38

A limit that's already a share of the start stays as it is.

`label_days` is the days from manufacture to the printed expiry, as a whole number from 1 to 36500. A cell that's empty, or only spaces, means no label. Both commands refuse anything else.

A heading in products.csv is that column if it reads `labeldays`, in any case, once everything but A to Z and 0 to 9 is dropped. So `Label (days)` is, and `label_days_2` isn't. Two such columns are refused.

In a lot's name, each no-break or other Unicode space is read as an ordinary one. So it's dropped at either end, and elsewhere it's matched and printed as an ordinary space. A name with nothing else is refused as empty.

`age_days` is how long the lot had been in storage when it set out. For a leg with no logger, leave `logger` and `interval_min` empty. A row with an `interval_min` and no `logger` is refused, and a cell of only spaces is empty.

A file needs no final line ending, since many programs save CSV without one.

## How life is counted
A quality is taken to lose a fixed share of what's left each day, at a rate that follows Arrhenius's law. Its fitted life is how long that takes to reach `min_percent` at `storage_c`.

`--cautious` replaces each fitted life with its one-sided 95% lower bound:

    life × exp(−t × √(S/(n−2) × C/(AC−B²)))

Here n counts the quality's results after day 0. For each, m is ln(100/p), where p is the percent that the fit predicts, r is ln(100/`percent_left`) less m, and x is 1/storage − 1/oven, in kelvin. A, B, C and S are the sums of m², m²x, m²x² and r². t is Student's one-sided 95% value for n−2 degrees of freedom, to three decimals: 6.314 for 1, and 1.697 for 30 or more. Two results give no bound, so that life stays as fitted, and weak.

A failed sample then caps the life, with or without the option. If a result at or below `storage_c` is at or under `min_percent`, the life is at most the earliest such day. Where that shortens it, the last column of `fit` ends with `, capped by a result`.

The resulting shelf life is the one that's printed, and used for days left, the limiting quality and both thresholds for a retest. Days used in transit, the energy, R², and whether a fit is weak or contradicted come from the best fit.

A reading stands for its own minute and those after it, until the next reading or for `interval_min` minutes, whichever is sooner. If several share a minute, the hottest is charged. Any other minute is a gap, and is charged at the leg's `worst_c`. A lot's remaining life, on arrival, is the least that any of its qualities has.

A lot's label days left are `label_days`, less `age_days`, less the journey's length in days, whatever its temperatures. They're compared unrounded. A labeled lot's section gives them, rounded down, as in `Label days left: 680`. That's under its `Days left` line, which ignores the label. If products.csv has the column, the CSV gets a last column, `label_days_left`, with three decimals, or empty for no label.

## Verdicts
A lot is **held** if a reading or a gap reached `freeze_c` or `melt_c`, or if it or its label has less than a day left. Otherwise it needs a **retest** if:
- it has less than 180 days left (`--min-days-left`)
- the journey used more than 10% of any quality's life (`--max-percent-used`)
- it got hotter than a quality's hottest oven, where the fit is a guess
- a fit is weak
- a leg has gaps, and readings that were hotter than its `worst_c`
- its label has less than 180 days left (`--min-days-left` again)
- its label has more days left than any one of its qualities

Any other lot is **released**.

A fit is **weak** if:
- a result contradicts it
- its R² is below 0.95
- it has fewer than three results after day 0. Each row counts, even a repeat of the same oven and day
- no two ovens that each saw a loss of 2% or more are at least 5 °C apart

A result's loss is 100 less its `percent_left`, and the allowed loss is 100 less `min_percent`. A result after day 0 contradicts the fit if its loss exceeds the one that the fit predicts for that oven and day, by either of these:
- more than a quarter of the predicted or the allowed loss, whichever is larger
- more than 2 points, and also more than half of the predicted loss

The last column of `fit` then names the coolest oven with such a result, as in `weak: contradicted at 25 °C`. The life is still the fitted one.

Any other fit is **good**.

## Spikes
A logger that's picked up at an inspection, or catches the sun, can record one hot reading that the cartons never felt. `report --smooth-spikes N` smooths those. N is a whole number of degrees from 1 to 100, and anything else exits with 2. `fit` doesn't take the option.

A reading's two neighbors are the hottest reading of the last logged minute before it, and the hottest of the first logged minute after it. They come from the whole log, whichever leg they fall in, or none. A reading is a **spike** if all of these are true:
- it's the only reading in its minute
- it has both neighbors, and each is at most 30 minutes from it, once seconds are dropped
- it's more than N degrees hotter than each of them

So a log's first and last readings are never spikes, nor is a cold dip.

A spike takes the temperature of its hotter neighbor, for the same minutes. That's what is charged, shown in `logged °C`, and compared with the hottest oven, `worst_c` and `freeze_c`. The text report ends with a line such as `Spikes smoothed: over 8 °C`, whether or not it found any. The CSV's columns don't change.

**A spike that was recorded at or past `melt_c` still holds the lot.** That lot's `logged °C` shows it as it was recorded, on each leg that it holds the lot for. It's smoothed for all else.

## Limits that can mislead you
Most of these can release a lot with no warning.

**Oven results**
- A good fit is still an estimate, with no margin for the lab's scatter unless you ask for `--cautious`. That bound covers the scatter, and not a product that fades by another law.
- A product that fades differently when it's very hot isn't always caught. The biggest losses count most in the fit, so a very hot oven can make a life far too long. If the cooler ovens lost too little to contradict it, the fit is still good.
- An implausibly long life or steep fit can still be good, even one of 500 years. Look over what `fit` prints. Real products have energies of about 40 to 150 kJ/mol.
- Rows that are pasted twice count as new evidence. That can make a weak fit good, and can lengthen the life that `--cautious` gives.
- An oven counts as the hottest however brief its test was. So an hour at 55 °C can spare a lot the retest for getting hotter than the ovens.
- With no row for day 0, nothing notices results that are percentages of the label's claim, and not of the start.
- One quality that can't be fitted stops every report, even if its product wasn't shipped. So does a result of 0.

**Logs**
- A frost in a gap goes unseen unless the leg's `worst_c` says so, and a leg can't state both a hot and a cold worst case.
- A log from the wrong dates is all gap, so whatever it recorded is ignored. Only the leg's row in the table, or `gap_minutes` in the CSV, shows it.
- `interval_min` isn't checked against the log. One that's typed in seconds makes each reading stand for too long, which hides gaps.
- Smoothing has no limit, and doesn't say how many readings it changed. If every other reading is hot, they may all be smoothed.

**Files and names**
- A file that was cut short, even inside its last number, may be read as whole. A last reading of -12.5 could be read as -1.
- If the heading `label_days` is misspelled, as in `label_day`, its column is ignored, and then no lot's label is checked.
- Any difference in a lot's name makes another lot, apart from the kind of space and spaces at its ends. That includes a capital letter, a doubled space and a zero-width character, which isn't a space. One of the two lots may then be released while the other is held.

**The report**
- Days are worked out in floating point, so a lot or a label that's exactly at a threshold may fall on either side of it.
- The summary lists names as they are, so a lot that's called `none`, or has a comma in its name, can be misread there. Its own section and the exit code are unambiguous.

## What's proved, and what's only tested
The program is written in Stet, whose prover checks claims about the code for every possible input. The proofs start from the values that were read out of your files, and end at the printed verdicts and the exit code. They cover every run that finishes.

### Proved
- **Every minute is counted exactly once.** Each minute of a journey is either charged to the one reading that stands for it, or is a gap and is charged at its leg's `worst_c`. Putting a log in order loses no reading. A lot is charged by its own legs' loggers and its own product, whatever was shipped with it.
- **The days add up.** A quality's days left are its shelf life, less the lot's age and the days used. A label's are `label_days`, less the age and the journey's length. The quality that's picked as limiting a lot has the least left, and the leg that's picked as the costliest was charged the most.
- **A lot is held, retested or released exactly as [Verdicts](#verdicts) says.** So a reading at the freezing or melting limit always holds it. No lot is released on a weak fit, past its label, or with less life than its label promises.
- **Smoothing changes only spikes,** each to its hotter neighbor's temperature, and moves no minute. A spike at the melting limit still holds its lot, and the range that's worked out for that leg still reaches the limit.
- **A fit is graded as described above,** given its R² and which results contradict it. A quality that lost nothing except in its hottest oven never gets a fit. A fit is never given a day-0 result other than 100, and leaves out no result but those of 100.
- **No shelf life outlasts a failed sample** that was kept no warmer than storage, and the cap shortens a life only to such a sample's day.
- **Caution never favors a lot.** For the same fit, the cautious life is never the longer one, and shorter lives never give more days left or a milder verdict.
- **Every lot that was read is reported once,** with its name, its product and its verdict. The summary names exactly the lots to hold and to retest, and the exit code is 0 if there are none, and otherwise 1. Once a file has been refused, no report is printed and the exit code is 2.

The program also checks three things on every run. It refuses a journey whose legs overlap or leave a hole. It gives a cautious life of 0 unless the bound is at most the fitted life, which the proof on caution rests on. And it stops if a bug has lost a logged leg's measurement or a lot's name.

### Only tested
- **Reading the files.** Tests check that each line gives the right values to the right product, lot or logger, that missing, mistaken or changing files are refused, and that the shortcuts under [Speed](#speed) read a file as the full parsers do. Just two steps are proved, for a row whose cells have been found and are being parsed. A filled `label_days` is never taken for no label, and a filled `logger` or `interval_min` is never taken for no logger.
- **The arithmetic of aging.** The formula for a rate and its rounding are compared with a plain version that goes a minute at a time. They agree to within 1 part in 50,000 of the days used. The fast loops are proved to give the same sum as taking one reading at a time.
- **The arithmetic of a fit.** This covers its energy, life and R², whether a result contradicts it, the other reasons to refuse it, and the cautious bound. The bound is also compared with the true life in 1,000 simulated studies.
- **The options.** Tests check that each takes effect, what its default is, and which values are refused.
- **The rest of what's printed.** This covers all that `fit` prints, the wording of errors, and all that follows a lot's verdict, such as its reasons, its numbers and its table. It also covers the quotes that the CSV adds to unusual names, that the report's parts come out in order, and the exit code if output is lost.

`stet prove` checks the proofs, and `stet test --scripts` runs the tests. In the code, a function named `due_…` says what an answer has to be, and src/proofs/ has the lemmas. The tests of the whole command are in src/commands/, by subject, and the plain versions are in src/plain.tests and src/plain_report.tests.

## Speed
`python3 bench/make_load.py FOLDER` writes two years of exports: 80,000 lots of 300 products, in 4,000 containers with 105 million readings (3 GB). On four cores of an AMD EPYC, with the files already cached and the output discarded:

| | Time | Memory |
|-|-|-|
| `report` | 0.16 s | 30 MB |
| `report --csv` | 0.16 s | 26 MB |
| `report`, on one core | 0.55 s | 21 MB |
| `report`, without AVX-512 | 0.21 s | 30 MB |

Labels and `--cautious` make no difference to those times, and `--smooth-spikes` adds about a tenth. Over a quarter of the time is the system copying the files. The logs are read one on each core, and nothing is printed until all of them have been. Input that misses a fast path gets the same answers, more slowly.

| Fast path | What it needs | Otherwise |
|-|-|-|
| src/vector_lines.stet parses 16 lines of a log at once | One decimal, from -9.9 to 99.9 | src/quick_lines.stet, and then the full parser in src/log_file.stet |
| src/rate_table.stet turns a reading into days for 16 qualities at once | Temperatures that are whole tenths apart, and several qualities on a leg | src/aging.stet, which takes 16 readings at once |
| src/quick_manifest.stet reads the manifest on all cores | No line break or quote inside a cell, and rows of up to 4 KB | The full parser in src/manifest.stet |
| src/sheet.stet writes the CSV directly | Names that need no quotes | The CSV library |

A run is quickest, and smallest, when lots that traveled together stand together in the manifest.
