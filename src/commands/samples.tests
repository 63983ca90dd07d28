// Folders and rows that tests of several subjects start from.
import ../files { rows_of }
import ../main { Folder }

// A leg's start and end.
pub const first_day = "2026-07-01T00:00:00Z,2026-07-02T00:00:00Z"
pub const two_hours = "2026-07-02T00:00:00Z,2026-07-02T02:00:00Z"

// The scent fades twice as fast at 35 degrees as in storage, and the color four times. The truck
// has a day at 25 degrees, a day's gap and a day at 35. The dock has five days at 35.
pub const two_legs = Folder {
  products: files.products(["cream,25,0,50"]),
  limits: files.limits(["cream,scent,80", "cream,color,90"]),
  oven: files.oven([
    "cream,scent,25,400.5,80",
    "cream,scent,35,200.25,80",
    "cream,scent,35,400.5,64",
    "cream,color,25,600.5,90",
    "cream,color,35,150.125,90",
    "cream,color,35,300.25,81",
  ]),
  manifest: files.manifest([
    "A,cream,30,truck,2027-03-01T00:00:00Z,2027-03-04T00:00:00Z,t1,1440,35",
    "A,cream,30,dock,2027-03-04T00:00:00Z,2027-03-09T00:00:00Z,,,35",
  ]),
  logs: [("t1", files.log(["2027-03-01T00:00:00Z,25", "2027-03-03T00:00:00Z,35"]))],
}

// With a limit of 80, these give a good fit, and a life of 1,012 days.
pub const three_ovens: List<Text> = ["30,90,97", "40,90,94", "50,90,88"]

// A cream whose one quality is its scent.
pub fn scent_lab(legs: [Text], logs: [(Text, Text)] = [], results: [Text] = three_ovens) -> Folder {
  Folder {
    products: files.products(["cream,25,-2,52"]),
    limits: files.limits(["cream,scent,80"]),
    oven: files.oven(rows_of("cream,scent", results)),
    manifest: files.manifest(legs),
    logs,
  }
}

// With a limit of 90, these give a good fit, and a life of 1,004 days.
pub const four_results: List<Text> = ["40,45,95.9", "40,90,92.2", "50,45,85.9", "50,90,73.4"]

// A cream whose one quality is its retinol.
pub fn retinol_lab(results: [Text], legs: [Text] = [], logs: [(Text, Text)] = []) -> Folder {
  Folder {
    products: files.products(["cream,25,0,55"]),
    limits: files.limits(["cream,retinol,90"]),
    oven: files.oven(rows_of("cream,retinol", results)),
    manifest: files.manifest(legs),
    logs,
  }
}

// A cream with any qualities. Each limit and each result begins with its quality.
pub fn cream_lab(limits: [Text], results: [Text], legs: [Text] = []) -> Folder {
  Folder {
    products: files.products(["cream,25,0,55"]),
    limits: files.limits(rows_of("cream", limits)),
    oven: files.oven(rows_of("cream", results)),
    manifest: files.manifest(legs),
  }
}

// With a limit of 90, the loose results give the longer life, but the less sure one.
pub const tight_results: List<Text> = [
  "30,90,98.1", "40,45,97.2", "40,90,94.5", "50,45,92.7", "50,90,85.8",
]

pub const loose_results: List<Text> = [
  "30,90,99.3", "40,45,96.9", "40,90,96.1", "50,45,93.4", "50,90,86.1",
]

// The scent limits this lot by the best guess, and the color does by the cautious one.
pub const sea_trip = Folder {
  products: files.products(["cream,25,0,55"]),
  limits: files.limits(["cream,scent,90", "cream,color,90"]),
  oven: files.oven(rows_of("cream,scent", tight_results) + rows_of("cream,color", loose_results)),
  manifest: files.manifest([
    "A1,cream,30,sea,2026-07-01T00:00:00Z,2026-07-15T00:00:00Z,box,10080,35",
    "A1,cream,30,dock,2026-07-15T00:00:00Z,2026-07-22T00:00:00Z,box,10080,50",
  ]),
  logs: [
    (
      "box",
      files.log([
        "2026-07-01T00:00:00Z,26.5", "2026-07-08T00:00:00Z,29.0", "2026-07-15T00:00:00Z,44.5",
      ]),
    ),
  ],
}
