// What oven results give a fit, which fits are weak, and what that does to a lot.
import server/scenarios { CommandResult }
import ../files { rows_of }
import ../main { refusal }
import ./samples {
  cream_lab, first_day, four_results, retinol_lab, scent_lab, three_ovens, two_legs,
}

const old_lot = "A1,cream,700,truck,{first_day},,,25"

test "fit shows each quality's life and how heat affects it" with scenarios {
  expect two_legs.run("fit lab") == CommandResult {
    stdout: """
      product  quality  storage °C  life in days  kJ/mol  per 10 °C     R²  fit
      cream    scent            25           400    52.9      ×2.00  1.000  good
      cream    color            25           600   105.9      ×4.00  1.000  good

      """,
  }
}

fn day_zero_refusal(line: Int) -> CommandResult {
  refusal(
    "oven.csv:{line}: percent_left must be 100 on day 0, so give the results and the limit as "
      + "percentages of the day-0 result"
  )
}

test "a day-0 result that isn't 100 gets an error and no output" with scenarios {
  command = each("fit lab", "report lab", "report lab --csv")
  above = retinol_lab(["40,0,103", "40,90,94.76", "50,30,94.76"], [old_lot])
  expect above.run(command) == day_zero_refusal(2)

  below = retinol_lab(["40,0,100", "40,90,92", "50,30,92", "50,0.0,99.9"], [old_lot])
  expect below.run(command) == day_zero_refusal(5)

  results: List<Text> = [
    "retinol,40,0,100", "retinol,40,90,92", "retinol,50,30,92",
    "scent,40,90,90", "scent,50,30,88", "scent,25,0,97", "scent,50,0,101",
  ]
  expect cream_lab(["retinol,90", "scent,80"], results, [old_lot]).run(command)
    == day_zero_refusal(7)
}

test "a batch that lost 8% of its day-0 result has its old lot held" with scenarios {
  lab = retinol_lab(["40,0,100", "40,90,92", "50,30,92"], [old_lot])
  expect lab.run("report lab") == CommandResult {
    exit_code: 1,
    stdout: """
      A1 (cream): HOLD
        ! no life is left for retinol
        ! the oven results give a weak fit for retinol
        Days left: -23, limited by retinol, which lost most on leg 1 (truck)

        leg                   minutes     in gaps  logged °C  retinol
        1 truck                  1440  1440 at 25       none      1.0
        days used in transit                                      1.0
        days used before                                        700.0
        shelf life                                              678.5
        days left                                               -22.5

      Lots to hold: A1
      Lots to retest: none

      """,
  }
}

test "day-0 results of 100 are optional, and a later result may be above 100" with scenarios {
  header = "product  quality  storage °C  life in days  kJ/mol  per 10 °C     R²  fit\n"
  same = CommandResult {
    stdout: "{header}cream    retinol          25           678    92.4      ×3.35  1.000  weak\n",
  }

  expect retinol_lab(["40,90,92", "50,30,92"]).run("fit lab") == same
  expect retinol_lab(["40,0,100.0", "50,0.0,100.00", "40,90,92", "50,30,92"]).run("fit lab") == same

  risen = retinol_lab(["30,0,100", "30,7,100.3", "40,90,92", "50,30,92"])
  expect risen.run("fit lab") == CommandResult {
    stdout: "{header}cream    retinol          25           685    92.8      ×3.37  0.998  good\n",
  }
}

test "one oven and a control that lost nothing are refused, in either order" with scenarios {
  control = each("4,90,100", "-20,90,100")
  lot = "A,cream,0,dock,2026-07-01T00:00:00Z,2026-08-16T00:00:00Z,,,50"
  due = refusal(
    "oven.csv: scent of cream fades too little in the cooler ovens to tell how heat affects it"
  )

  hot: List<Text> =
    each(["45,30,96.5", "45,60,93.6", "45,90,90.4"], ["45,90,90.4", "45,30,96.5", "45,60,93.6"])
  lab = scent_lab([lot], results: [control] + hot)
  expect lab.run("fit lab") == due and lab.run("report lab") == due
}

test "one oven and a frozen control that scatters around 100 are refused" with scenarios {
  lab = scent_lab([], results: [
    "-80,90,99.9", "-80,90,100.3", "45,30,96.5", "45,60,93.6", "45,90,90.4",
  ])
  expect lab.run("fit lab") == refusal(
    "oven.csv: scent of cream fades too little in the cooler ovens to tell how heat affects it"
  )
}

test "a quality that fades more slowly in the heat is refused" with scenarios {
  expect scent_lab([], results: ["30,90,90", "40,90,94", "50,90,95"]).run("fit lab")
    == refusal("oven.csv: scent of cream doesn't fade faster in the hotter ovens")
}

test "a good fit needs three results, and losses of 2% in ovens 5 degrees apart" with scenarios {
  results: List<Text> = [
    "retinol,40,90,92", "retinol,40.1,90,91.8",
    "scent,40,45,96", "scent,40,90,92", "scent,45,90,86",
    "color,40,45,96", "color,40,90,92", "color,44.9,90,86",
    "niacinamide,30,45,99", "niacinamide,40,90,92", "niacinamide,42,90,90",
    "vitamin_c,30,90,98", "vitamin_c,40,90,92", "vitamin_c,42,90,90",
    "vitamin_e,40,90,92", "vitamin_e,50,30,92", "vitamin_e,50,30,92",
    "peptide,40,90,92", "peptide,42,90,90", "peptide,42,45,95",
    "peptide,40,180,84.6", "peptide,30,365,91.5", "peptide,30,30,92",
  ]
  limits: List<Text> = [
    "retinol,90", "scent,90", "color,90", "niacinamide,90",
    "vitamin_c,90", "vitamin_e,90", "peptide,90",
  ]
  expect cream_lab(limits, results).run("fit lab") == CommandResult {
    stdout: """
      product  quality      storage °C  life in days  kJ/mol  per 10 °C     R²  fit
      cream    retinol              25          6596   210.1     ×15.66  1.000  weak
      cream    scent                25           771    98.9      ×3.65  1.000  good
      cream    color                25           801   100.9      ×3.75  1.000  weak
      cream    niacinamide          25           842   103.0      ×3.85  1.000  weak
      cream    vitamin_c            25           914   107.0      ×4.06  1.000  good
      cream    vitamin_e            25           678    92.4      ×3.35  1.000  good
      cream    peptide              25           782    99.7      ×3.69  0.909  weak: contradicted at 30 °C

      """,
  }
}

test "a lot is retested if one of its qualities has only two results" with scenarios {
  lab = cream_lab(
    ["scent,80", "retinol,90"],
    rows_of("scent", ["40,90,91.3", "50,90,81.6"]) + rows_of("retinol", four_results),
    ["A1,cream,30,truck,{first_day},,,25"],
  )
  ending = "leg 1 (truck),1440,1440,the oven results give a weak fit for scent\n"
  expect lab.run("report lab --csv") == CommandResult {
    exit_code: 1,
    stdout: [
      "lot,product,verdict,quality,life_days,age_days,transit_days,days_left,costliest_leg,",
      "minutes,gap_minutes,reasons\n",
      "A1,cream,retest,scent,815.148,30.000,1.000,784.148,{ending}",
      "A1,cream,retest,retinol,1004.447,30.000,1.000,973.447,{ending}",
    ].join(""),
  }
}

test "fit names the coolest oven that lost clearly more than was predicted" with scenarios {
  results: List<Text> = [
    "retinol,25,365,89", "retinol,50,90,70", "retinol,60,90,20",
    "scent,25,365,95", "scent,50,90,70", "scent,60,90,20",
    "color,25,365,95.4", "color,50,90,70", "color,60,90,20",
    "niacinamide,25,365,95", "niacinamide,50,90,70", "niacinamide,60,90,20",
    "vitamin_c,25,365,101", "vitamin_c,50,90,70", "vitamin_c,60,90,20",
    "vitamin_e,25,365,97.5", "vitamin_e,50,90,66", "vitamin_e,50,90,74", "vitamin_e,60,90,20",
    "peptide,40,90,88", "peptide,30.5,365,87", "peptide,25,90,99",
    "peptide,50,90,70", "peptide,60,90,20",
    "caffeine,40,60,90", "caffeine,40,90,90", "caffeine,50,60,80", "caffeine,50,90,80",
  ]
  limits: List<Text> = [
    "retinol,90", "scent,90", "color,90", "niacinamide,80",
    "vitamin_c,90", "vitamin_e,90", "peptide,90", "caffeine,90",
  ]
  expect cream_lab(limits, results).run("fit lab") == CommandResult {
    stdout: """
      product  quality      storage °C  life in days  kJ/mol  per 10 °C     R²  fit
      cream    retinol              25           365   128.7      ×5.39  0.997  weak: contradicted at 25 °C, capped by a result
      cream    scent                25          1662   133.1      ×5.71  1.000  weak: contradicted at 25 °C
      cream    color                25          1680   133.4      ×5.73  1.000  weak: contradicted at 25 °C
      cream    niacinamide          25          3520   133.1      ×5.71  1.000  weak: contradicted at 25 °C
      cream    vitamin_c            25          1922   136.6      ×5.98  1.000  good
      cream    vitamin_e            25          1750   134.4      ×5.81  0.998  good
      cream    peptide              25          1066   122.5      ×4.97  0.998  weak: contradicted at 30.5 °C
      cream    caffeine             25           264    63.1      ×2.29  0.962  weak: contradicted at 50 °C

      """,
  }
}

test "a loss that's 2 points and half again over the prediction contradicts a fit" with scenarios {
  results: List<Text> = [
    "scent,30,90,97", "scent,40,90,94", "scent,50,90,88", "scent,60,90,50", "scent,70,90,2",
    "color,30,90,97", "color,40,90,94", "color,50,90,88",
    "retinol,25,90,97.6", "retinol,50,90,85", "retinol,60,90,50",
    "peptide,25,90,97.8", "peptide,50,90,85", "peptide,60,90,50",
    "vitamin_c,40,90,91.4", "vitamin_c,50,90,80", "vitamin_c,60,90,40",
    "vitamin_e,40,90,92", "vitamin_e,50,90,80", "vitamin_e,60,90,40",
  ]
  limits: List<Text> = [
    "scent,80", "color,80", "retinol,70", "peptide,70", "vitamin_c,70", "vitamin_e,70",
  ]
  expect cream_lab(limits, results).run("fit lab") == CommandResult {
    stdout: """
      product  quality    storage °C  life in days  kJ/mol  per 10 °C     R²  fit
      cream    scent              25         28986   163.3      ×8.48  1.000  weak: contradicted at 30 °C
      cream    color              25          1012    59.6      ×2.18  1.000  good
      cream    retinol            25         10970   129.0      ×5.41  0.999  weak: contradicted at 25 °C
      cream    peptide            25         11007   129.1      ×5.42  0.999  good
      cream    vitamin_c          25          5675   120.0      ×4.81  0.999  weak: contradicted at 40 °C
      cream    vitamin_e          25          5935   121.1      ×4.88  0.999  good

      """,
  }
}

test "a lot is retested if a result that's within the limit contradicts its fit" with scenarios {
  result = retinol_lab(["25,365,95", "50,90,70", "60,90,20"], [old_lot]).run("report lab")
  expect result.exit_code == 1
  expect result.stdout.starts_with("""
    A1 (cream): RETEST
      ! the oven results give a weak fit for retinol
      Days left: 961, limited by retinol
    """)
}

// The fit gives 1,379 days, though the lab saw the limit passed within a year.
test "a lot is held if it's older than a sample that failed and contradicts its fit"
    with scenarios {
  lab = retinol_lab(["25,365,89", "50,90,70", "60,90,20"], [old_lot])
  expect lab.run("report lab") == CommandResult {
    exit_code: 1,
    stdout: """
      A1 (cream): HOLD
        ! no life is left for retinol
        ! the oven results give a weak fit for retinol
        Days left: -336, limited by retinol, which lost most on leg 1 (truck)

        leg                   minutes     in gaps  logged °C  retinol
        1 truck                  1440  1440 at 25       none      1.0
        days used in transit                                      1.0
        days used before                                        700.0
        shelf life                                              365.0
        days left                                              -336.0

      Lots to hold: A1
      Lots to retest: none

      """,
  }
}

test "worse results from very hot ovens don't release a lot that was held" with scenarios {
  lot = "A,cream,1200,van,{first_day},,,25"
  expect scent_lab([lot]).run("report lab").stdout.starts_with("A (cream): HOLD\n")

  worse = scent_lab([lot], results: three_ovens + ["60,90,50", "70,90,2"])
  expect worse.run("report lab").stdout.starts_with("A (cream): RETEST\n")
  expect worse.run("report lab --cautious") == CommandResult {
    exit_code: 1,
    stdout: """
      A (cream): RETEST
        ! the oven results give a weak fit for scent
        Days left: 15955, limited by scent, which lost most on leg 1 (van)

        leg                   minutes     in gaps  logged °C    scent
        1 van                    1440  1440 at 25       none      1.0
        days used in transit                                      1.0
        days used before                                       1200.0
        shelf life                                            17156.6
        days left                                             15955.6

      Lots to hold: none
      Lots to retest: A

      """,
  }
}
