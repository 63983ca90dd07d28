#!/bin/sh
# Runs the built program on a season's exports: 5,000 lots, and 500 loggers that each took a reading
# a minute for 60 days, with some gaps. The logs are links to five files, so the 43 million readings
# take little room. It checks that:
# - every lot matches a sum that awk makes minute by minute, on all cores or on one
# - with a label and --cautious, just the lots that won't last as long as the label get a retest
# - --smooth-spikes gives the report that editing the logs by hand does
set -eu

# Reports on the season, with these options. Some lots always froze, so the exit code has to be 1.
report() {
  code=0
  "$PROGRAM" report season "$@" || code=$?
  [ "$code" = 1 ] || { echo "report season $*: exit code $code, not 1" >&2; exit 1; }
}

mkdir -p season/logs
cd season
printf 'product,storage_c,freeze_c,melt_c\ncream,25,0,50\n' > products.csv
printf 'product,quality,min_percent\ncream,scent,80\n' > limits.csv

# The scent lasts 2,000 days in storage, and a tenth of that at 45 degrees.
printf 'product,quality,oven_c,day,percent_left\ncream,scent,25,2000,80\ncream,scent,45,200,80\n' \
  > oven.csv
printf 'cream,scent,45,400,64\n' >> oven.csv

awk '
  function stamp(m, day) {
    day = int(m / 1440)
    return sprintf("2026-%02d-%02dT%02d:%02d:00Z", 7 + int(day / 31), 1 + day % 31, m % 1440 / 60, m % 60)
  }

  BEGIN {
    steepness = log(10) / (1 / 298.15 - 1 / 318.15)
    for (n = 0; n < 5; n++) {
      file = "logs/" n ".csv"
      print "time,temp_c" > file
      days = gaps = 0
      for (m = 0; m < 86400; m++) {
        degrees = sprintf("%.2f", 18 + 2 * n + 14 * sin(m / 229) + 2 * rand())
        if (n == 3 && m == 71234) degrees = "-0.01"
        if (m % 5000 >= 4990 - n) { degrees = 44; gaps++ } else print stamp(m) "," degrees > file
        days += exp(steepness * (1 / 298.15 - 1 / (degrees + 273.15))) / 1440
      }

      printf "%.6f,%d,%s\n", days, gaps, (n == 3 ? "hold" : "release") > "../expected"
    }

    print "lot,product,age_days,leg,start,end,logger,interval_min,worst_c"
    for (lot = 0; lot < 5000; lot++) {
      for (m = 0; m < 86400; m += 14400) {
        print lot ",cream,30,sea," stamp(m) "," stamp(m + 14400) "," lot % 500 ",1,44"
      }
    }
  }' > manifest.csv

for logger in $(seq 5 499); do ln "logs/$((logger % 5)).csv" "logs/$logger.csv"; done
cd ..

report --csv > out

# The margin is the tolerance, plus the rounding of the three decimals that are printed.
awk -F, '
  NR == FNR { days[NR - 1] = $1; gaps[NR - 1] = $2; verdict[NR - 1] = $3; next }
  FNR > 1 {
    n = $1 % 5
    error = $8 - (2000 - 30 - days[n])
    margin = days[n] / 50000 + 0.0005
    if (error > margin || -error > margin || $3 != verdict[n] || $10 != 86400 || $11 != gaps[n]) {
      print "expected " days[n] " days used, " gaps[n] " in gaps and " verdict[n] ", but got " $0
      exit 1
    }

    lots++
  }

  END { if (lots != 5000) exit 1 }' expected out

# The report doesn't depend on how many cores made it.
STET_CORES=1 "$PROGRAM" report season --csv | cmp - out

# After 30 days in storage and 60 on the way, the label has 1,860 left. The warmer lots have fewer.
printf 'product,storage_c,freeze_c,melt_c,label_days\ncream,25,0,50,1950\n' > season/products.csv
report --csv --cautious > labeled

awk -F, '
  NR == FNR { verdict[FNR] = $3; left[FNR] = $8; next }
  FNR > 1 {
    due = verdict[FNR] == "release" && left[FNR] < 1860 ? "retest" : verdict[FNR]
    if ($3 != due || $13 != "1860.000") { print "expected " due ", but got " $0; exit 1 }
    lots[due]++
  }

  END { if (!lots["retest"] || !lots["release"] || FNR != 5001) exit 1 }' out labeled

# Smoothing gives the report that editing the logs by hand does. Here every reading is alone in its
# minute, and no gap lasts 30 minutes. Each file is written over in place, so its links change too.
report --cautious --smooth-spikes 1 > smoothed

for n in 0 1 2 3 4; do
  awk -F, '
    { time[NR] = $1; text[NR] = $2; hundredths[NR] = sprintf("%.0f", $2 * 100) + 0 }

    END {
      for (i = 1; i <= NR; i++) {
        hotter = hundredths[i - 1] > hundredths[i + 1] ? i - 1 : i + 1
        is_spike = i > 2 && i < NR && hundredths[i] > hundredths[hotter] + 100
        print time[i] "," text[is_spike ? hotter : i]
        spikes += is_spike
      }

      if (spikes < 1000) exit 1
    }' "season/logs/$n.csv" > edited
  cat edited > "season/logs/$n.csv"
done

report --cautious > by_hand
echo 'Spikes smoothed: over 1 °C' >> by_hand
cmp smoothed by_hand
