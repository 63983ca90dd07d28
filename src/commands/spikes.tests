// Which readings --smooth-spikes smooths, and what a report then shows.
import server/scenarios { CommandResult }
import ../files { rows_of }
import ../main { Folder }
import ./samples { retinol_lab, three_ovens, two_legs }

// A good fit, whose hottest oven is at 40 degrees.
const mild_ovens: List<Text> = ["30,45,99.0", "30,90,98.0", "40,45,96.1", "40,90,92.5"]

const from_noon = "truck,2026-07-01T12:00:00Z,2026-07-01T14:00:00Z"

// `readings` is a list such as "12:00 24, 12:30:20 25.5", all on one day.
fn log_of(readings: Str) -> Text {
  rows = readings.split(',').map(reading => {
    (clock, some(degrees)) = reading.trim().cut(' ') else panic("a reading has a temperature")
    "2026-07-01T{clock}{if clock.size == 5 { ":00" } else { "" }}Z,{degrees}"
  })

  files.log(rows)
}

// A mild trip, apart from one reading of `degrees`.
fn inspection(degrees: Str) -> Folder {
  retinol_lab(
    mild_ovens,
    ["A1,cream,30,truck,2026-07-01T12:00:00Z,2026-07-01T15:00:00Z,box,30,35"],
    [("box", log_of("12:00 24, 12:30 25.5, 13:00 {degrees}, 13:30 26.5, 14:00 25, 14:30 24.5"))],
  )
}

test "--smooth-spikes takes a whole number from 1 to 100, and is only for report" with scenarios {
  mistakes = ["0", "101", "-8", "2.5", "8.0", "1e1", "hot", "99999999999999999999", "--csv"]
  commands = mistakes.map(value => "report lab --smooth-spikes {value}")
  for command in commands + ["report lab --smooth-spikes", "fit lab --smooth-spikes 8"] {
    result = two_legs.run(command)
    expect result.exit_code == 2 and result.stdout == ""
    expect result.stderr.lines()[0].contains("--smooth-spikes")
  }
}

test "the report says that spikes were smoothed, even if it found none" with scenarios {
  degrees = each(1, 100)
  expect two_legs.run("report lab --smooth-spikes {degrees}").stdout
    == "{two_legs.run("report lab").stdout}Spikes smoothed: over {degrees} °C\n"
}

test "one stray reading gets a lot a retest, unless spikes are smoothed" with scenarios {
  expect inspection("47").run("report lab") == CommandResult {
    exit_code: 1,
    stdout: """
      A1 (cream): RETEST
        ! got hotter than the oven tests of retinol
        Days left: 926, limited by retinol, which lost most on leg 1 (truck)

        leg                   minutes  in gaps  logged °C  retinol
        1 truck                   180        0   24 to 47      0.5
        days used in transit                                   0.5
        days used before                                      30.0
        shelf life                                           957.4
        days left                                            926.9

      Lots to hold: none
      Lots to retest: A1

      """,
  }

  expect inspection("47").run("report lab --smooth-spikes 8") == CommandResult {
    stdout: """
      A1 (cream): RELEASE
        Days left: 927, limited by retinol, which lost most on leg 1 (truck)

        leg                   minutes  in gaps   logged °C  retinol
        1 truck                   180        0  24 to 26.5      0.1
        days used in transit                                    0.1
        days used before                                       30.0
        shelf life                                            957.4
        days left                                             927.3

      Lots to hold: none
      Lots to retest: none
      Spikes smoothed: over 8 °C

      """,
  }
}

test "a spike is over the threshold, and within 30 minutes, of both neighbors" with scenarios {
  logs: List<(Text, Text)> = [
    ("exact", log_of("12:00 30, 12:30 41, 13:00 33, 13:30 30")),
    ("over", log_of("12:00 30, 12:30 41.001, 13:00 33, 13:30 30")),
    ("pair", log_of("12:00 30, 12:30 45, 13:00 45, 13:30 30")),
    ("steps", log_of("12:00 20, 12:30 35, 13:00 50, 13:30 20")),
    ("farbefore", log_of("12:00 30, 12:31 45, 13:00 30, 13:30 30")),
    ("farafter", log_of("12:00 30, 12:30 45, 13:01 30, 13:30 30")),
    ("ends", log_of("12:00 45, 12:30 30, 13:00 30, 13:30 45")),
    ("dip", log_of("12:00 38, 12:30 10, 13:00 38, 13:30 38")),
  ]

  legs = logs.map(((name, _)) => "{name},cream,30,{from_noon},{name},60,35")
  lab = retinol_lab(mild_ovens, legs, logs)
  expect lab.run("report lab --csv --smooth-spikes 8") == CommandResult {
    exit_code: 1,
    stdout: """
      lot,product,verdict,quality,life_days,age_days,transit_days,days_left,costliest_leg,minutes,gap_minutes,reasons
      exact,cream,retest,retinol,957.421,30.000,0.337,927.084,leg 1 (truck),120,0,got hotter than the oven tests of retinol
      over,cream,release,retinol,957.421,30.000,0.214,927.207,leg 1 (truck),120,0,
      pair,cream,retest,retinol,957.421,30.000,0.713,926.707,leg 1 (truck),120,0,got hotter than the oven tests of retinol
      steps,cream,release,retinol,957.421,30.000,0.189,927.232,leg 1 (truck),120,0,
      farbefore,cream,retest,retinol,957.421,30.000,0.432,926.988,leg 1 (truck),120,0,got hotter than the oven tests of retinol
      farafter,cream,retest,retinol,957.421,30.000,0.451,926.970,leg 1 (truck),120,0,got hotter than the oven tests of retinol
      ends,cream,retest,retinol,957.421,30.000,0.713,926.707,leg 1 (truck),120,0,got hotter than the oven tests of retinol
      dip,cream,release,retinol,957.421,30.000,0.381,927.039,leg 1 (truck),120,0,

      """,
  }
}

test "a spike is alone in its minute, and its neighbors are the hottest of theirs" with scenarios {
  logs: List<(Text, Text)> = [
    ("shared", log_of("12:00 30, 12:30 45, 12:30:20 45, 13:00 30, 13:30 30")),
    ("beside", log_of("12:00 36, 12:00:40 20, 12:30:50 45, 13:00 30, 13:30 30")),
    ("close", log_of("12:00 20, 12:00:40 38, 12:30 45, 13:00 30, 13:30 30")),
  ]

  legs = logs.map(((name, _)) => "{name},cream,30,{from_noon},{name},30,35")
  lab = retinol_lab(mild_ovens, legs, logs)
  expect lab.run("report lab --smooth-spikes 8") == CommandResult {
    exit_code: 1,
    stdout: """
      shared (cream): RETEST
        ! got hotter than the oven tests of retinol
        Days left: 926, limited by retinol, which lost most on leg 1 (truck)

        leg                   minutes  in gaps  logged °C  retinol
        1 truck                   120        0   30 to 45      0.4
        days used in transit                                   0.4
        days used before                                      30.0
        shelf life                                           957.4
        days left                                            927.0

      beside (cream): RELEASE
        Days left: 927, limited by retinol, which lost most on leg 1 (truck)

        leg                   minutes  in gaps  logged °C  retinol
        1 truck                   120        0   20 to 36      0.3
        days used in transit                                   0.3
        days used before                                      30.0
        shelf life                                           957.4
        days left                                            927.1

      close (cream): RETEST
        ! got hotter than the oven tests of retinol
        Days left: 926, limited by retinol, which lost most on leg 1 (truck)

        leg                   minutes  in gaps  logged °C  retinol
        1 truck                   120        0   20 to 45      0.5
        days used in transit                                   0.5
        days used before                                      30.0
        shelf life                                           957.4
        days left                                            926.9

      Lots to hold: none
      Lots to retest: shared, close
      Spikes smoothed: over 8 °C

      """,
  }
}

test "a spike's neighbors come from the whole log, in order of time" with scenarios {
  legs: List<Text> = [
    "B1,cream,30,truck,2026-07-01T12:10:00Z,2026-07-01T13:30:00Z,box,30,35",
    "B1,cream,30,dock,2026-07-01T13:30:00Z,2026-07-01T14:50:00Z,box,30,35",
  ]

  log = log_of("13:30 48, 15:00 27, 11:30 31, 14:00 29, 12:00 44, 13:00 24, 14:30 46, 12:30 22")
  lab = retinol_lab(mild_ovens, legs, [("box", log)])
  expect lab.run("report lab --smooth-spikes 10") == CommandResult {
    stdout: """
      B1 (cream): RELEASE
        Days left: 927, limited by retinol, which lost most on leg 2 (dock)

        leg                   minutes  in gaps  logged °C  retinol
        1 truck                    80        0   22 to 31      0.1
        2 dock                     80        0   29 to 29      0.1
        days used in transit                                   0.2
        days used before                                      30.0
        shelf life                                           957.4
        days left                                            927.3

      Lots to hold: none
      Lots to retest: none
      Spikes smoothed: over 10 °C

      """,
  }
}

test "a smoothed spike is compared with worst_c, along with the other options" with scenarios {
  sea = "sea,2026-07-01T12:00:00Z,2026-07-03T12:00:00Z"
  lab = Folder {
    ..retinol_lab(mild_ovens, ["C1,cream,30,{sea},box,10,32", "C2,cream,30,{sea},warm,10,32"]),
    products: files.labeled_products(["cream,25,0,55,730"]),
    logs: [
      ("box", log_of("12:00 27, 12:30 36, 13:00 28")),
      ("warm", log_of("12:00 27, 12:30 39, 13:00 33")),
    ],
  }

  expect lab.run("report lab --smooth-spikes 5 --cautious --csv") == CommandResult {
    exit_code: 1,
    stdout: """
      lot,product,verdict,quality,life_days,age_days,transit_days,days_left,costliest_leg,minutes,gap_minutes,reasons,label_days_left
      C1,cream,release,retinol,865.904,30.000,5.357,830.547,leg 1 (sea),2880,2850,,698.000
      C2,cream,retest,retinol,865.904,30.000,5.379,830.525,leg 1 (sea),2880,2850,"gaps may be undercharged, as readings passed worst_c on leg 1 (sea)",698.000

      """,
  }
}

test "a spike at the melting limit is smoothed, and still holds its lot" with scenarios {
  released = inspection("54.999").run("report lab --smooth-spikes 8")
  expect released.exit_code == 0 and released.stdout.contains(" 24 to 26.5 ")

  reason = "reached its melting limit on leg 1 (truck)"
  expect inspection("55").run("report lab --smooth-spikes 8") == CommandResult {
    exit_code: 1,
    stdout: """
      A1 (cream): HOLD
        ! {reason}
        Days left: 927, limited by retinol, which lost most on leg 1 (truck)

        leg                   minutes  in gaps  logged °C  retinol
        1 truck                   180        0   24 to 55      0.1
        days used in transit                                   0.1
        days used before                                      30.0
        shelf life                                           957.4
        days left                                            927.3

      Lots to hold: A1
      Lots to retest: none
      Spikes smoothed: over 8 °C

      """,
  }

  rows = inspection("55").run("report lab --smooth-spikes 8 --csv").stdout
  by_hand = inspection("26.5").run("report lab --csv").stdout
  expect rows == by_hand.replace("release", "hold").replace(",0,\n", ",0,{reason}\n")
}

test "a spike is shown as it was recorded, for just the lots that it holds" with scenarios {
  van = "van,2026-07-01T00:00:00Z,2026-07-01T03:00:00Z,box,30,25"
  lab = Folder {
    products: files.products(["cream,25,-2,52", "gel,25,-2,60"]),
    limits: files.limits(["cream,scent,80", "gel,scent,80"]),
    oven: files.oven(rows_of("cream,scent", three_ovens) + rows_of("gel,scent", three_ovens)),
    manifest: files.manifest(["A,cream,0,{van}", "B,gel,0,{van}"]),
    logs: [("box", log_of("00:00 25, 00:30 25, 01:00 52, 01:30 26, 02:00 25, 02:30 25"))],
  }

  expect lab.run("report lab --smooth-spikes 8") == CommandResult {
    exit_code: 1,
    stdout: """
      A (cream): HOLD
        ! reached its melting limit on leg 1 (van)
        Days left: 1012, limited by scent, which lost most on leg 1 (van)

        leg                   minutes  in gaps  logged °C   scent
        1 van                     180        0   25 to 52     0.1
        days used in transit                                  0.1
        days used before                                      0.0
        shelf life                                         1012.3
        days left                                          1012.2

      B (gel): RELEASE
        Days left: 1012, limited by scent, which lost most on leg 1 (van)

        leg                   minutes  in gaps  logged °C   scent
        1 van                     180        0   25 to 26     0.1
        days used in transit                                  0.1
        days used before                                      0.0
        shelf life                                         1012.3
        days left                                          1012.2

      Lots to hold: A
      Lots to retest: none
      Spikes smoothed: over 8 °C

      """,
  }
}

// The first spike is at a handover, and only melts the balm. The second melts the cream too.
test "lots on one journey are each shown the spikes that reach their own limit" with scenarios {
  legs: List<Text> = [
    "truck,2026-07-01T00:00:00Z,2026-07-01T01:30:00Z,box,30,25",
    "dock,2026-07-01T01:30:00Z,2026-07-01T03:00:00Z,box,30,25",
    "van,2026-07-01T03:00:00Z,2026-07-01T04:30:00Z,box,30,25",
  ]

  lots = ["A,cream,0", "B,balm,0", "C,gel,0", "D,cream,0"]
  scents = ["cream,scent", "balm,scent", "gel,scent"]
  log = log_of(
    "00:00 25, 00:30 24, 01:00 25, 01:30 47.5, 02:00 26, "
      + "02:30 25, 03:00 27, 03:30 55.25, 04:00 28, 04:30 25"
  )

  lab = Folder {
    products: files.products(["cream,25,-2,52", "balm,25,-2,46", "gel,25,-2,60"]),
    limits: files.limits(scents.map(scent => "{scent},80")),
    oven: files.oven(scents.flat_map(scent => rows_of(scent, three_ovens))),
    manifest: files.manifest(lots.flat_map(lot => rows_of(lot, legs))),
    logs: [("box", log)],
  }

  expect lab.run("report lab --smooth-spikes 8") == CommandResult {
    exit_code: 1,
    stdout: """
      A (cream): HOLD
        ! reached its melting limit on leg 3 (van)
        Days left: 1012, limited by scent, which lost most on leg 3 (van)

        leg                   minutes  in gaps    logged °C   scent
        1 truck                    90        0     24 to 26     0.1
        2 dock                     90        0     25 to 27     0.1
        3 van                      90        0  25 to 55.25     0.1
        days used in transit                                    0.2
        days used before                                        0.0
        shelf life                                           1012.3
        days left                                            1012.1

      B (balm): HOLD
        ! reached its melting limit on leg 1 (truck), leg 2 (dock), leg 3 (van)
        Days left: 1012, limited by scent, which lost most on leg 3 (van)

        leg                   minutes  in gaps    logged °C   scent
        1 truck                    90        0   24 to 47.5     0.1
        2 dock                     90        0   25 to 47.5     0.1
        3 van                      90        0  25 to 55.25     0.1
        days used in transit                                    0.2
        days used before                                        0.0
        shelf life                                           1012.3
        days left                                            1012.1

      C (gel): RELEASE
        Days left: 1012, limited by scent, which lost most on leg 3 (van)

        leg                   minutes  in gaps  logged °C   scent
        1 truck                    90        0   24 to 26     0.1
        2 dock                     90        0   25 to 27     0.1
        3 van                      90        0   25 to 28     0.1
        days used in transit                                  0.2
        days used before                                      0.0
        shelf life                                         1012.3
        days left                                          1012.1

      D (cream): HOLD
        ! reached its melting limit on leg 3 (van)
        Days left: 1012, limited by scent, which lost most on leg 3 (van)

        leg                   minutes  in gaps    logged °C   scent
        1 truck                    90        0     24 to 26     0.1
        2 dock                     90        0     25 to 27     0.1
        3 van                      90        0  25 to 55.25     0.1
        days used in transit                                    0.2
        days used before                                        0.0
        shelf life                                           1012.3
        days left                                            1012.1

      Lots to hold: A, B, D
      Lots to retest: none
      Spikes smoothed: over 8 °C

      """,
  }
}
