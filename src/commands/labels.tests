// The printed expiry: how it's read from products.csv, and what it does to a lot's report.
import server/scenarios { CommandResult }
import ../files { rows_of }
import ../main { Folder, refusal }
import ./samples {
  first_day, loose_results, retinol_lab, scent_lab, sea_trip, three_ovens, tight_results, two_hours,
}

// A cream and a balm with the same scent, and these cells of label_days.
fn cream_and_balm(cream_label: Str, balm_label: Str, legs: [Text]) -> Folder {
  Folder {
    products: files.labeled_products(["cream,25,0,55,{cream_label}", "balm,25,0,55,{balm_label}"]),
    limits: files.limits(["cream,scent,90", "balm,scent,90"]),
    oven: files.oven(rows_of("cream,scent", tight_results) + rows_of("balm,scent", tight_results)),
    manifest: files.manifest(legs),
  }
}

test "a mistaken label gets an error and no output, even if no lot has it" with scenarios {
  command = each("fit lab", "report lab", "report lab --csv")
  expect cream_and_balm("730", "730.5", ["A1,cream,30,truck,{first_day},,,30"]).run(command)
    == refusal("products.csv:3: label_days must be a whole number from 1 to 36500, or empty")
}

test "an expired lot is held even if the label's heading is slightly off" with scenarios {
  heading = each("label_days", "label_days\u{a0}", "label days")
  lab = Folder {
    ..scent_lab(["A,cream,30,van,{first_day},,,25"]),
    products: files.products(["cream,25,-2,52,20"], headings: "{files.product_headings},{heading}"),
  }

  expect lab.run("report lab") == CommandResult {
    exit_code: 1,
    stdout: """
      A (cream): HOLD
        ! the label has expired
        Days left: 981, limited by scent, which lost most on leg 1 (van)
        Label days left: -11

        leg                   minutes     in gaps  logged °C   scent
        1 van                    1440  1440 at 25       none     1.0
        days used in transit                                     1.0
        days used before                                        30.0
        shelf life                                            1012.3
        days left                                              981.3

      Lots to hold: A
      Lots to retest: none

      """,
  }
}

test "the label column is found by its letters and digits, and two are refused" with scenarios {
  lab = Folder {
    ..scent_lab(["A,cream,30,van,{first_day},,,25", "B,cream,600,van,{first_day},,,25"]),
    products: files.products(
      ["cream,730,25,-2,52,20"],
      headings: "product,Label (days),storage_c,freeze_c,melt_c,label_days_2",
    ),
  }

  expect lab.run("report lab --csv") == CommandResult {
    exit_code: 1,
    stdout: """
      lot,product,verdict,quality,life_days,age_days,transit_days,days_left,costliest_leg,minutes,gap_minutes,reasons,label_days_left
      A,cream,release,scent,1012.326,30.000,1.000,981.326,leg 1 (van),1440,1440,,699.000
      B,cream,retest,scent,1012.326,600.000,1.000,411.326,leg 1 (van),1440,1440,little time is left on the label,129.000

      """,
  }

  headings = "{files.product_headings},label_days,label days"
  twice = Folder { ..lab, products: files.products(["cream,25,-2,52,730,20"], headings) }
  expect twice.run("fit lab") == refusal("products.csv:1: two columns have the same name")
}

test "a label's days pass in the cold too, and an unlabeled lot has none" with scenarios {
  reefer = "reefer,2026-07-01T00:00:00Z,2026-07-11T12:00:00Z,,"
  rows = [
    "A1,cream,174.5,{reefer},8",
    "A2,cream,353.5,{reefer},8",
    "A3,cream,354,{reefer},8",
    "A4,cream,900,{reefer},0",
    "B1,balm,400,{reefer},8",
  ]

  expect cream_and_balm("365", " ", rows).run("report lab") == CommandResult {
    exit_code: 1,
    stdout: """
      A1 (cream): RELEASE
        Days left: 673, limited by scent, which lost most on leg 1 (reefer)
        Label days left: 180

        leg                   minutes     in gaps  logged °C  scent
        1 reefer                15120  15120 at 8       none    1.4
        days used in transit                                    1.4
        days used before                                      174.5
        shelf life                                            849.3
        days left                                             673.4

      A2 (cream): RETEST
        ! little time is left on the label
        Days left: 494, limited by scent, which lost most on leg 1 (reefer)
        Label days left: 1

        leg                   minutes     in gaps  logged °C  scent
        1 reefer                15120  15120 at 8       none    1.4
        days used in transit                                    1.4
        days used before                                      353.5
        shelf life                                            849.3
        days left                                             494.4

      A3 (cream): HOLD
        ! the label has expired
        Days left: 493, limited by scent, which lost most on leg 1 (reefer)
        Label days left: 0

        leg                   minutes     in gaps  logged °C  scent
        1 reefer                15120  15120 at 8       none    1.4
        days used in transit                                    1.4
        days used before                                      354.0
        shelf life                                            849.3
        days left                                             493.9

      A4 (cream): HOLD
        ! may have frozen in a gap on leg 1 (reefer)
        ! no life is left for scent
        ! the label has expired
        Days left: -52, limited by scent, which lost most on leg 1 (reefer)
        Label days left: -546

        leg                   minutes     in gaps  logged °C  scent
        1 reefer                15120  15120 at 0       none    0.5
        days used in transit                                    0.5
        days used before                                      900.0
        shelf life                                            849.3
        days left                                             -51.2

      B1 (balm): RELEASE
        Days left: 447, limited by scent, which lost most on leg 1 (reefer)

        leg                   minutes     in gaps  logged °C  scent
        1 reefer                15120  15120 at 8       none    1.4
        days used in transit                                    1.4
        days used before                                      400.0
        shelf life                                            849.3
        days left                                             447.9

      Lots to hold: A3, A4
      Lots to retest: A2

      """,
  }
}

test "a label that the best guess bears out may outlast the cautious life" with scenarios {
  lab = Folder { ..sea_trip, products: files.labeled_products(["cream,25,0,55,730"]) }
  expect lab.run("report lab") == CommandResult {
    stdout: """
      A1 (cream): RELEASE
        Days left: 744, limited by scent, which lost most on leg 2 (dock)
        Label days left: 679

        leg                   minutes  in gaps     logged °C  scent   color
        1 sea                   20160        0  26.5 to 44.5   19.2    20.9
        2 dock                  10080        0  44.5 to 44.5   55.8    93.2
        days used in transit                                   75.1   114.0
        days used before                                       30.0    30.0
        shelf life                                            849.3  1680.0
        days left                                             744.2  1536.0

      Lots to hold: none
      Lots to retest: none

      """,
  }

  expect lab.run("report lab --cautious") == CommandResult {
    exit_code: 1,
    stdout: """
      A1 (cream): RETEST
        ! the journey used too much of the life of color
        ! the label promises more life than is left for color
        Days left: 555, limited by color, which lost most on leg 2 (dock)
        Label days left: 679

        leg                   minutes  in gaps     logged °C  scent  color
        1 sea                   20160        0  26.5 to 44.5   19.2   20.9
        2 dock                  10080        0  44.5 to 44.5   55.8   93.2
        days used in transit                                   75.1  114.0
        days used before                                       30.0   30.0
        shelf life                                            816.9  699.3
        days left                                             711.9  555.3

      Lots to hold: none
      Lots to retest: A1

      """,
  }
}

// The gap is charged at less than the reading before it, and the fit has only two results.
test "an expired label comes before the reasons for a retest, and its others last" with scenarios {
  leg = "dock,{two_hours},box-1,30,20"
  log = files.log(["2026-07-02T00:00:00Z,25", "2026-07-02T01:00:00Z,25"])
  lab = Folder {
    ..retinol_lab(["40,90,92", "50,30,92"], ["A1,cream,680,{leg}", "A2,cream,700,{leg}"]),
    products: files.labeled_products(["cream,25,0,55,700"]),
    logs: [("box-1", log)],
  }

  expect lab.run("report lab").stdout.lines().filter(line => line.starts_with("  ! ")) == [
    "  ! no life is left for retinol",
    "  ! the oven results give a weak fit for retinol",
    "  ! gaps may be undercharged, as readings passed worst_c on leg 1 (dock)",
    "  ! little time is left on the label",
    "  ! the label promises more life than is left for retinol",
    "  ! no life is left for retinol",
    "  ! the label has expired",
    "  ! the oven results give a weak fit for retinol",
    "  ! gaps may be undercharged, as readings passed worst_c on leg 1 (dock)",
  ]
}

test "the CSV ends with each label's days left" with scenarios {
  lots = ["A1,cream,30", "B1,balm,30", "G1,gel,98.75", "G2,gel,99", "G3,gel,198.5"]
  leg = "truck,2026-07-01T00:00:00Z,2026-07-02T06:00:00Z,,,30"
  lab = Folder {
    products: files.labeled_products(["cream,25,0,55,1095", "balm,25,0,55,", "gel,25,0,55,200"]),
    limits: files.limits(["cream,scent,90", "cream,color,90", "balm,scent,90", "gel,scent,90"]),
    oven: files.oven(
      rows_of("cream,scent", tight_results)
        + rows_of("cream,color", loose_results)
        + rows_of("balm,scent", tight_results)
        + rows_of("gel,scent", tight_results)
    ),
    manifest: files.manifest(lots.map(lot => "{lot},{leg}")),
  }

  expect lab.run("report lab --csv --cautious --min-days-left 100") == CommandResult {
    exit_code: 1,
    stdout: """
      lot,product,verdict,quality,life_days,age_days,transit_days,days_left,costliest_leg,minutes,gap_minutes,reasons,label_days_left
      A1,cream,retest,scent,816.948,30.000,2.184,784.765,leg 1 (truck),1800,1800,"the label promises more life than is left for scent, color",1063.750
      A1,cream,retest,color,699.318,30.000,2.506,666.812,leg 1 (truck),1800,1800,"the label promises more life than is left for scent, color",1063.750
      B1,balm,release,scent,816.948,30.000,2.184,784.765,leg 1 (truck),1800,1800,,
      G1,gel,release,scent,816.948,98.750,2.184,716.015,leg 1 (truck),1800,1800,,100.000
      G2,gel,retest,scent,816.948,99.000,2.184,715.765,leg 1 (truck),1800,1800,little time is left on the label,99.750
      G3,gel,hold,scent,816.948,198.500,2.184,616.265,leg 1 (truck),1800,1800,the label has expired,0.250

      """,
  }
}

test "the CSV has that column even if no product has a label" with scenarios {
  without = sea_trip.run("report lab --csv").stdout.lines().map(line => copy line)
  lab = Folder { ..sea_trip, products: files.labeled_products(["cream,25,0,55,"]) }
  expect lab.run("report lab --csv").stdout
    == "{without[0]},label_days_left\n{without[1]},\n{without[2]},\n"
}

test "a row whose name needs quotes has the label's cell too" with scenarios {
  lab = Folder {
    products: files.labeled_products(["cream,25,-2,52,730", "balm,25,-2,46,"]),
    limits: files.limits(["cream,scent,80", "balm,scent,80"]),
    oven: files.oven(rows_of("cream,scent", three_ovens) + rows_of("balm,scent", three_ovens)),
    manifest: files.manifest([
      "=A,cream,30,dock,2026-07-01T00:00:00Z,2026-07-06T00:00:00Z,,,40",
      "\"B, top\",balm,30,dock,2026-07-01T00:00:00Z,2026-07-02T00:00:00Z,,,46",
      "C,cream,30,dock,2026-07-01T00:00:00Z,2026-07-04T00:00:00Z,,,40",
    ]),
  }

  expect lab.run("report lab --csv --max-percent-used 1") == CommandResult {
    exit_code: 1,
    stdout: """
      lot,product,verdict,quality,life_days,age_days,transit_days,days_left,costliest_leg,minutes,gap_minutes,reasons,label_days_left
      "'=A","cream","retest","scent","1012.326","30.000","15.829","966.497","leg 1 (dock)","7200","7200","the journey used too much of the life of scent","695.000"
      "B, top",balm,hold,scent,1012.326,30.000,4.870,977.457,leg 1 (dock),1440,1440,may have melted in a gap on leg 1 (dock),
      C,cream,release,scent,1012.326,30.000,9.498,972.829,leg 1 (dock),4320,4320,,697.000

      """,
  }
}
