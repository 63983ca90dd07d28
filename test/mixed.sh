#!/bin/sh
# Runs the built program's vector code, which other tests only run a lane at a time. Eight containers
# each have 20 products, and a log in tenths of a degree with its own zone, line ending and order.
# Every lot is compared with a sum that awk makes minute by minute.
set -eu

mkdir -p ship/logs
cd ship
awk '
  function stamp(m, zone, day) {
    if (zone != "Z") m += 120
    day = int(m / 1440)
    return sprintf("2026-%02d-%02dT%02d:%02d:00%s", 7 + int(day / 31), 1 + day % 31, m % 1440 / 60, m % 60, zone)
  }

  BEGIN {
    print "product,storage_c,freeze_c,melt_c" > "products.csv"
    print "product,quality,min_percent" > "limits.csv"
    print "product,quality,oven_c,day,percent_left" > "oven.csv"

    # The scent lasts 2,000 days in storage, and p + 2 times less at 45 degrees.
    for (p = 0; p < 20; p++) {
      print "p" p ",25,-20,50" > "products.csv"
      print "p" p ",scent,80" > "limits.csv"
      printf "p%d,scent,25,2000,80\np%d,scent,45,%.9f,80\n", p, p, 2000 / (p + 2) > "oven.csv"
      printf "p%d,scent,45,%.9f,64\n", p, 4000 / (p + 2) > "oven.csv"
    }

    print "lot,product,age_days,leg,start,end,logger,interval_min,worst_c"
    for (box = 0; box < 8; box++) {
      zone = box % 2 ? "+02:00" : "Z"
      ending = int(box / 2) % 2 ? "\r\n" : "\n"
      interval = box < 4 ? 1 : 5
      count = gaps = 0
      split("", minutes)
      for (m = 0; m < 57600; m += interval) {
        degrees = sprintf("%.1f", 13 + 22 * sin(m / 1900) + 2 * sin(m / 229) + rand())
        if (m % 20000 >= 19700) { degrees = 44; gaps += interval } else lines[count++] = stamp(m, zone) "," degrees
        minutes[degrees] += interval
      }

      file = "logs/" box ".csv"
      printf "time,temp_c%s", ending > file
      for (i = 0; i < count; i++) printf "%s%s", lines[box % 3 ? i : count - 1 - i], ending > file

      for (p = 0; p < 20; p++) {
        lot = box * 20 + p
        print lot ",p" p ",30,sea," stamp(0, zone) "," stamp(30003, zone) "," box "," interval ",44"
        print lot ",p" p ",30,dock," stamp(30003, zone) "," stamp(57600, zone) "," box "," interval ",44"
        steepness = log(p + 2) / (1 / 298.15 - 1 / 318.15)
        days = 0
        for (degrees in minutes) {
          days += minutes[degrees] * exp(steepness * (1 / 298.15 - 1 / (degrees + 273.15))) / 1440
        }

        printf "%.6f,%d\n", days, gaps > "../expected"
      }
    }
  }' > manifest.csv
cd ..

"$PROGRAM" report ship --csv > out

# The margin is the tolerance, plus the rounding of the three decimals that are printed.
awk -F, '
  NR == FNR { days[NR - 1] = $1; gaps[NR - 1] = $2; next }
  FNR > 1 {
    error = $7 - days[$1]
    margin = days[$1] / 50000 + 0.0005
    if (error > margin || -error > margin || $3 != "release" || $11 != gaps[$1]) {
      print "expected " days[$1] " days used and " gaps[$1] " in gaps, but got " $0
      exit 1
    }

    lots++
  }

  END { if (lots != 160) exit 1 }' expected out
