// The report's two forms, and the frosts, ages and thresholds that hold a lot or get it a retest.
import server/scenarios { CommandResult }
import ../files
import ../main { Folder }
import ./samples { scent_lab, two_legs }

test "report shows what each leg cost each quality" with scenarios {
  expect two_legs.run("report lab") == CommandResult {
    stdout: """
      A (cream): RELEASE
        Days left: 355, limited by scent, which lost most on leg 2 (dock)

        leg                   minutes     in gaps  logged °C  scent  color
        1 truck                  4320  1440 at 35   25 to 35    5.0    9.0
        2 dock                   7200  7200 at 35       none   10.0   20.0
        days used in transit                                   15.0   29.0
        days used before                                       30.0   30.0
        shelf life                                            400.5  600.5
        days left                                             355.5  541.5

      Lots to hold: none
      Lots to retest: none

      """,
  }
}

test "--csv gives a row for each quality of each lot" with scenarios {
  old_lot = "=B,cream,400,van,2027-03-01T00:00:00Z,2027-03-02T00:00:00Z,,,25"
  lab = Folder { ..two_legs, manifest: two_legs.manifest + old_lot }
  expect lab.run("report lab --csv") == CommandResult {
    exit_code: 1,
    stdout: [
      "lot,product,verdict,quality,life_days,age_days,transit_days,days_left,costliest_leg,",
      "minutes,gap_minutes,reasons\n",
      "A,cream,release,scent,400.500,30.000,15.000,355.500,leg 2 (dock),11520,8640,\n",
      "A,cream,release,color,600.500,30.000,29.000,541.500,leg 2 (dock),11520,8640,\n",
      // A name that a spreadsheet would run as a formula is marked, and its row is quoted.
      `"'=B","cream","hold","scent","400.500","400.000","1.000","-0.500","leg 1 (van)",`,
      `"1440","1440","no life is left for scent"` + "\n",
      `"'=B","cream","hold","color","600.500","400.000","1.000","199.500","leg 1 (van)",`,
      `"1440","1440","no life is left for scent"` + "\n",
    ].join(""),
  }
}

// The scent lasts 400.5 days, and a tenth of that is 40 days and 72 minutes.
test "by default, a retest is due below 180 days left or above 10% used" with scenarios {
  rows: List<Text> = [
    "A,cream,219.49,van,2027-03-01T00:00:00Z,2027-03-02T00:00:00Z,,,25",
    "B,cream,219.51,van,2027-03-01T00:00:00Z,2027-03-02T00:00:00Z,,,25",
    "C,cream,0,van,2027-03-01T00:00:00Z,2027-04-10T01:11:00Z,,,25",
    "D,cream,0,van,2027-03-01T00:00:00Z,2027-04-10T01:13:00Z,,,25",
  ]

  lab = Folder { ..two_legs, manifest: files.manifest(rows) }
  expect lab.run("report lab").stdout.ends_with("Lots to hold: none\nLots to retest: B, D\n")
}

test "the thresholds for a retest can be set" with scenarios {
  result = two_legs.run("report lab --min-days-left 356 --max-percent-used 3")
  expect result.exit_code == 1
  expect result.stdout.starts_with("""
    A (cream): RETEST
      ! little life is left for scent
      ! the journey used too much of the life of scent, color
    """)
  expect result.stdout.ends_with("Lots to hold: none\nLots to retest: A\n")
  expect two_legs.run("report lab --max-percent-used 101").exit_code == 2
}

// Some databases export a missing number as the largest integer.
test "a lot whose age is the largest integer is held" with scenarios {
  lab = Folder { ..two_legs, manifest: two_legs.manifest.replace(",30,", ",9223372036854775807,") }
  result = lab.run("report lab")
  expect result.stdout.contains("\n  Days left: -9223372036854775808, limited by scent")
  expect result.stdout.ends_with("Lots to hold: A\nLots to retest: none\n")
  expect result.exit_code == 1
}

test "ten seconds of frost hold a lot" with scenarios {
  log = files.log([
    "2027-03-01T00:00:00Z,25",
    "2027-03-03T00:00:00Z,35",
    "2027-03-02T00:00:10Z,-0.1",
    "2027-03-02T00:00:20Z,25",
  ])

  lab = Folder { ..two_legs, logs: [("t1", log)] }
  result = lab.run("report lab")
  expect result.exit_code == 1
  expect result.stdout.starts_with("A (cream): HOLD\n  ! froze on leg 1 (truck)\n")
  expect result.stdout.ends_with("Lots to hold: A\nLots to retest: none\n")
}

// B changes loggers on the way, so its journey is put together from two logs, which are read at
// the same time. A and C share its legs, and D's first reading was taken before it set out.
test "a frost holds just the lots that were with that logger" with scenarios {
  (truck, ship) = (
    "truck,2027-03-01T00:00:00Z,2027-03-02T00:00:00Z",
    "ship,2027-03-02T00:00:00Z,2027-03-03T00:00:00Z",
  )
  rows = [
    "A,cream,0,{truck},t1,1440,25",
    "A,cream,0,{ship},t1,1440,25",
    "B,cream,0,{truck},t1,1440,25",
    "B,cream,0,{ship},t2,1440,25",
    "C,cream,0,{truck},t2,1440,25",
    "C,cream,0,{ship},,,25",
    "D,cream,0,van,2027-03-02T12:01:00Z,2027-03-03T00:00:00Z,t2,2,25",
    "E,cream,0,van,2027-03-02T12:01:00Z,2027-03-03T00:00:00Z,t2,1,25",
  ]

  lab = Folder {
    ..two_legs,
    manifest: files.manifest(rows),
    logs: [
      ("t1", files.log(["2027-03-01T00:00:00Z,25", "2027-03-02T00:00:00Z,25"])),
      ("t2", files.log(["2027-03-02T12:00:00Z,0", "2027-03-01T00:00:00Z,25"])),
    ],
  }

  result = lab.run("report lab")
  expect result.exit_code == 1
  expect result.stdout.contains("B (cream): HOLD\n  ! froze on leg 2 (ship)\n")
  expect result.stdout.ends_with("Lots to hold: B, D\nLots to retest: none\n")
}

// The lot sets out at noon, and until the next reading the frost is the latest that's known.
test "a frost just before a leg holds a lot, whatever shares its minute" with scenarios {
  lab = Folder {
    ..two_legs,
    manifest: files.manifest(["A,cream,0,van,2027-03-01T12:00:00Z,2027-03-01T13:00:00Z,t1,60,25"]),
    logs: [("t1", files.log(["2027-03-01T11:59:10Z,1", "2027-03-01T11:59:50Z,-5"]))],
  }

  result = lab.run("report lab")
  expect result.stdout.starts_with("A (cream): HOLD\n  ! froze on leg 1 (van)\n")
  expect result.exit_code == 1
}

// The frost is at 11:50 in UTC, and B sets out just as its interval is up.
test "an earlier frost holds only a lot that set out within its interval" with scenarios {
  log = files.log([
    "2026-07-01T15:30:00+02:00,21",
    "2026-07-01T14:20:00+02:00,8.5",
    "2026-07-01T13:50:40+02:00,4",
    "2026-07-01T13:50:10+02:00,-2",
  ])

  lab = scent_lab(
    [
      "A,cream,30,van,2026-07-01T12:00:00Z,2026-07-01T14:00:00Z,box,30,25",
      "B,cream,30,van,2026-07-01T12:20:00Z,2026-07-01T14:00:00Z,box,30,25",
    ],
    [("box", log.replace("\n", "\r\n"))],
  )

  expect lab.run("report lab") == CommandResult {
    exit_code: 1,
    stdout: """
      A (cream): HOLD
        ! froze on leg 1 (van)
        Days left: 982, limited by scent, which lost most on leg 1 (van)

        leg                   minutes   in gaps  logged °C   scent
        1 van                     120  40 at 25   -2 to 21     0.1
        days used in transit                                   0.1
        days used before                                      30.0
        shelf life                                          1012.3
        days left                                            982.3

      B (cream): RELEASE
        Days left: 982, limited by scent, which lost most on leg 1 (van)

        leg                   minutes   in gaps  logged °C   scent
        1 van                     100  40 at 25  8.5 to 21     0.0
        days used in transit                                   0.0
        days used before                                      30.0
        shelf life                                          1012.3
        days left                                            982.3

      Lots to hold: A
      Lots to retest: none

      """,
  }
}
