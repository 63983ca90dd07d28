// How a failed sample and --cautious shorten a shelf life.
import server/scenarios { CommandResult }
import ./samples { cream_lab, first_day, retinol_lab, sea_trip }

// Scattered results for nine qualities. The last five have a sample that reached its limit at or
// near the storage temperature.
const long_study = cream_lab(
  [
    "scent,90", "color,90", "retinol,90", "peptide,90", "vitamin_c,90",
    "vitamin_e,90", "zinc,90", "caffeine,90", "niacinamide,90",
  ],
  [
    "scent,25,0,100", "scent,25,28,99.9", "scent,25,56,99.0", "scent,25,84,99.5",
    "scent,40,28,97.9", "scent,40,56,97.2", "scent,40,84,95.1", "scent,45,28,97.6",
    "scent,45,56,94.1", "scent,45,84,92.0",
    "color,40,45,95.9", "color,40,90,92.2", "color,50,90,73.4",
    "retinol,40,90,92", "retinol,50,30,92",
    "peptide,30,30,99.4", "peptide,30,30,99.7", "peptide,30,30,99.1", "peptide,30,60,99.0",
    "peptide,30,60,99.3", "peptide,30,60,99.0", "peptide,30,90,99.1", "peptide,30,90,97.6",
    "peptide,30,90,98.2", "peptide,30,180,95.9", "peptide,30,180,95.9", "peptide,30,180,96.2",
    "peptide,40,30,98.3", "peptide,40,30,98.5", "peptide,40,30,98.5", "peptide,40,60,97.8",
    "peptide,40,60,97.0", "peptide,40,60,95.5", "peptide,40,90,94.8", "peptide,40,90,94.3",
    "peptide,40,90,94.4", "peptide,40,180,90.5", "peptide,40,180,89.5", "peptide,40,180,88.5",
    "peptide,45,30,97.2", "peptide,45,30,96.8", "peptide,45,30,96.3", "peptide,45,60,93.6",
    "peptide,45,60,93.7", "peptide,45,60,94.1", "peptide,45,90,91.1", "peptide,45,90,91.3",
    "peptide,45,90,92.4", "peptide,45,180,82.9", "peptide,45,180,82.9", "peptide,45,180,83.2",
    "vitamin_c,25,1000,89.9", "vitamin_c,50,90,69", "vitamin_c,60,90,20",
    "vitamin_e,25,1100,90", "vitamin_e,20,1050,90", "vitamin_e,25,1000,90.1", "vitamin_e,50,90,69",
    "vitamin_e,50,45,83.1", "vitamin_e,50,90,69.2", "vitamin_e,60,90,20", "vitamin_e,60,45,44.7",
    "vitamin_e,60,90,20.1",
    "zinc,25,780,90", "zinc,25,365,96.2", "zinc,25,540,94.1", "zinc,40,90,93.1", "zinc,40,180,86.6",
    "zinc,50,45,89.6", "zinc,50,90,80.3", "zinc,50,180,64.5", "zinc,60,30,80.9", "zinc,60,60,65.4",
    "caffeine,25.1,1000,89.9", "caffeine,50,90,69", "caffeine,60,90,20",
    "niacinamide,25,365,94.4", "niacinamide,25,730,89.1", "niacinamide,40,90,92.7",
    "niacinamide,50,90,78.9",
  ],
)

test "fit says where a failed sample has capped a life" with scenarios {
  expect long_study.run("fit lab") == CommandResult {
    stdout: """
      product  quality      storage °C  life in days  kJ/mol  per 10 °C     R²  fit
      cream    scent                25          1080    92.3      ×3.35  0.992  good
      cream    color                25          1010   112.0      ×4.33  1.000  good
      cream    retinol              25           678    92.4      ×3.35  1.000  weak
      cream    peptide              25           881    84.8      ×3.04  0.994  good
      cream    vitamin_c            25          1000   126.7      ×5.25  1.000  good, capped by a result
      cream    vitamin_e            25          1050   125.8      ×5.19  0.999  weak: contradicted at 20 °C, capped by a result
      cream    zinc                 25           780    95.1      ×3.47  1.000  good, capped by a result
      cream    caffeine             25          1275   126.8      ×5.26  1.000  good
      cream    niacinamide          25           672    90.3      ×3.26  1.000  good

      """,
  }
}

// The fit is good, and gives 1,268 days.
test "lots are judged by a capped life" with scenarios {
  legs =
    ["A1,cream,30", "A2,cream,900", "A3,cream,997.5"].map(lot => "{lot},truck,{first_day},,,30")
  lab = retinol_lab(["25,1000,89.9", "50,90,69", "60,90,20"], legs)
  expect lab.run("report lab --csv") == CommandResult {
    exit_code: 1,
    stdout: """
      lot,product,verdict,quality,life_days,age_days,transit_days,days_left,costliest_leg,minutes,gap_minutes,reasons
      A1,cream,release,retinol,1000.000,30.000,2.323,967.677,leg 1 (truck),1440,1440,
      A2,cream,retest,retinol,1000.000,900.000,2.323,97.677,leg 1 (truck),1440,1440,little life is left for retinol
      A3,cream,hold,retinol,1000.000,997.500,2.323,0.177,leg 1 (truck),1440,1440,no life is left for retinol

      """,
  }
}

test "fit --cautious gives each life's lower bound, and then caps it" with scenarios {
  expect long_study.run("fit lab --cautious") == CommandResult {
    stdout: """
      product  quality      storage °C  life in days  kJ/mol  per 10 °C     R²  fit
      cream    scent                25           684    92.3      ×3.35  0.992  good
      cream    color                25           820   112.0      ×4.33  1.000  good
      cream    retinol              25           678    92.4      ×3.35  1.000  weak
      cream    peptide              25           772    84.8      ×3.04  0.994  good
      cream    vitamin_c            25           294   126.7      ×5.25  1.000  good
      cream    vitamin_e            25           925   125.8      ×5.19  0.999  weak: contradicted at 20 °C
      cream    zinc                 25           780    95.1      ×3.47  1.000  good, capped by a result
      cream    caffeine             25           313   126.8      ×5.26  1.000  good
      cream    niacinamide          25           620    90.3      ×3.26  1.000  good

      """,
  }
}

test "a cautious life sets the limiting quality and both thresholds" with scenarios {
  expect sea_trip.run("report lab --min-days-left 600").exit_code == 0
  result = sea_trip.run("report lab --min-days-left 600 --cautious")
  expect result.exit_code == 1
  expect result.stdout.starts_with("""
    A1 (cream): RETEST
      ! little life is left for color
      ! the journey used too much of the life of color
      Days left: 555, limited by color
    """)
  expect sea_trip.run("report lab --csv --cautious").stdout.contains(",retest,color,699.318,")
}
