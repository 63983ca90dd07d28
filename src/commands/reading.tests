// How the folder's files are read, and which mistakes in them are refused.
import sim
import server/scenarios { CommandResult, run_command, write_file }
import ../files
import ../main { Folder, refusal }
import ../units
import ./samples { first_day, four_results, retinol_lab, scent_lab, two_hours, two_legs }

test "a missing or mistaken file gets an error and no output" with scenarios {
  expect two_legs.run("fit x") == refusal("x/products.csv: no such file or folder")
  lab = Folder { ..two_legs, limits: "product,quality\n" }
  expect lab.run("fit lab") == refusal("limits.csv:1: there's no column called min_percent")
}

test "cells of spaces are empty, and a file needs no final line ending" with scenarios {
  lab = retinol_lab(four_results, [
    "A1,cream,30,truck,{first_day}, , ,25",
    "A1,cream,30,dock,{two_hours},box-1,60,30",
  ])

  log = files.log(["2026-07-02T00:00:00Z,25", "2026-07-02T01:00:00Z,56.3"])
  unended = Folder {
    products: lab.products.trim_end(),
    limits: lab.limits.trim_end(),
    oven: lab.oven.trim_end(),
    manifest: lab.manifest.trim_end(),
    logs: [("box-1", log.trim_end())],
  }

  expect unended.run("report lab") == CommandResult {
    exit_code: 1,
    stdout: """
      A1 (cream): HOLD
        ! reached its melting limit on leg 2 (dock)
        ! got hotter than the oven tests of retinol
        Days left: 970, limited by retinol, which lost most on leg 2 (dock)

        leg                   minutes     in gaps   logged °C  retinol
        1 truck                  1440  1440 at 25        none      1.0
        2 dock                    120           0  25 to 56.3      3.1
        days used in transit                                       4.1
        days used before                                          30.0
        shelf life                                              1004.4
        days left                                                970.4

      Lots to hold: A1
      Lots to retest: none

      """,
  }
}

// A lot on each line, and enough of them for several pieces of the manifest and of the report.
fn many_lots(count: Int) -> Text {
  leg = "van,2027-03-01T00:00:00Z,2027-03-02T00:00:00Z,,,25"
  rows = List.filled_by(count, lot => {
    "{lot},cream,{if lot % 70 == 0 { 400 } else { 0 }},{leg},{"n".repeat(1500)}"
  })

  files.manifest(rows, headings: "{files.manifest_headings},notes")
}

test "a long manifest is reported in order, and its mistakes by their lines" with scenarios {
  text = many_lots(250).trim_end()
  result = Folder { ..two_legs, manifest: text }.run("report lab")
  titles = result.stdout.lines().filter(line => line.contains("(cream)"))
  expect titles.map(title => title.cut(' ').0.to_int()) == List.filled_by(250, lot => some(lot))
  expect result.stdout.ends_with("Lots to hold: 0, 70, 140, 210\nLots to retest: none\n")
  expect result.exit_code == 1

  // A note on two lines is valid, but only the full parser reads it.
  split_note = text.replace_first(",{"n".repeat(1500)}", ",\"a\nb\"")
  expect Folder { ..two_legs, manifest: split_note }.run("report lab") == result

  mistaken = text.replace("\n240,cream,0", "\n3,cream,1")
  expect Folder { ..two_legs, manifest: mistaken }.run("report lab")
    == refusal("manifest.csv:242: 3 has another product or age_days on an earlier line")
}

test "a manifest's rows and columns may come in any order, with notes among them" with scenarios {
  logs: List<(Text, Text)> = [
    ("t1", files.log(["2026-07-01T00:00:00Z,31.5"])),
    ("ship", files.log(["2026-07-03T00:00:00Z,22", "2026-07-10T00:00:00Z,33.25"])),
  ]

  note = "\"left open,\nthen resealed\""
  lab = Folder {
    ..scent_lab([], logs),
    manifest: files.manifest(
      [
        "35,10080,ship,2026-07-17T00:00:00Z,2026-07-03T00:00:00Z,sea,A,cream,12.5,{note}",
        "38,1440,t1,2026-07-03T00:00:00Z,2026-07-01T00:00:00Z,truck,A,cream,12.5,",
      ],
      headings: "Worst_C,interval_min,logger,end,start,leg,lot,product,age_days,note",
    ),
  }

  expect lab.run("report lab") == CommandResult {
    stdout: """
      A (cream): RELEASE
        Days left: 976, limited by scent, which lost most on leg 2 (sea)

        leg                   minutes     in gaps     logged °C   scent
        1 truck                  2880  1440 at 38  31.5 to 31.5     4.4
        2 sea                   20160           0   22 to 33.25    18.9
        days used in transit                                       23.3
        days used before                                           12.5
        shelf life                                               1012.3
        days left                                                 976.6

      Lots to hold: none
      Lots to retest: none

      """,
  }
}

test "a minute that no leg covers gets an error and no report" with scenarios {
  lab = scent_lab([
    "A,cream,30,truck,2026-07-01T00:00:00Z,2026-07-01T12:00:00Z,,,25",
    "A,cream,30,dock,2026-07-01T12:01:00Z,2026-07-01T18:00:00Z,,,25",
  ])

  expect lab.run("report lab")
    == refusal("manifest.csv:3: A: no leg covers 2026-07-01T12:00:00Z to 2026-07-01T12:01:00Z")
}

fn lost_logger_refusal(line: Int) -> CommandResult {
  refusal(
    "manifest.csv:{line}: interval_min has no logger, so name the logger or empty interval_min"
  )
}

test "a leg with an interval and no logger gets an error and no report" with scenarios {
  command = each("report lab", "report lab --csv")
  frost = files.log(["2026-07-02T00:00:00Z,25", "2026-07-02T01:00:00Z,-5"])
  one_lot = ["A1,cream,30,truck,{first_day},,,25", "A1,cream,30,flight,{two_hours},,60,30"]
  expect retinol_lab(four_results, one_lot, [("box-1", frost)]).run(command)
    == lost_logger_refusal(3)

  three_lots = [
    "A1,cream,30,flight,{two_hours},box-1,60,30",
    "A2,cream,30,flight,{two_hours},,,30",
    "A3,cream,30,flight,{two_hours}, ,0,30",
  ]
  expect retinol_lab(four_results, three_lots, [("box-1", frost)]).run(command)
    == lost_logger_refusal(4)
}

test "a lot that froze is one lot, and held, whatever spaces are in its name" with scenarios {
  lab = scent_lab([
    "RC 1,cream,0,plane,{first_day},,,-10",
    "RC 2,cream,0,van,{first_day},,,25",
    "RC 1\u{a0},cream,0,dock,2026-07-02T00:00:00Z,2026-07-03T00:00:00Z,,,25",
    "\u{2003}RC\u{202f}1,cream,0,van,2026-07-03T00:00:00Z,2026-07-03T12:00:00Z,,,25",
  ])

  expect lab.run("report lab") == CommandResult {
    exit_code: 1,
    stdout: """
      RC 1 (cream): HOLD
        ! may have frozen in a gap on leg 1 (plane)
        Days left: 1010, limited by scent, which lost most on leg 2 (dock)

        leg                   minutes      in gaps  logged °C   scent
        1 plane                  1440  1440 at -10       none     0.0
        2 dock                   1440   1440 at 25       none     1.0
        3 van                     720    720 at 25       none     0.5
        days used in transit                                      1.5
        days used before                                          0.0
        shelf life                                             1012.3
        days left                                              1010.8

      RC 2 (cream): RELEASE
        Days left: 1011, limited by scent, which lost most on leg 1 (van)

        leg                   minutes     in gaps  logged °C   scent
        1 van                    1440  1440 at 25       none     1.0
        days used in transit                                     1.0
        days used before                                         0.0
        shelf life                                            1012.3
        days left                                             1011.3

      Lots to hold: RC 1
      Lots to retest: none

      """,
  }
}

test "a lot's name that's only spaces is refused as empty" with scenarios {
  name = each(" ", "\u{a0}", "\u{3000}\t\u{2009}")
  lab = scent_lab(["{name},cream,0,van,{first_day},,,25"])
  expect lab.run("report lab") == refusal("manifest.csv:2: lot is empty")
}

const mild_readings: List<Text> = ["2027-03-01T00:00:00Z,25", "2027-03-03T00:00:00Z,35"]

test "a missing or damaged log gets an error and no report" with scenarios {
  damaged = Folder {
    ..two_legs,
    logs: [("t1", files.log(mild_readings + ["2027-03-03T01:00:00Z,ERR"]))],
  }

  expect damaged.run("report lab") == refusal("logs/t1.csv:4: temp_c {units.temperature_form}")
  missing = Folder { ..two_legs, manifest: two_legs.manifest.replace("t1", "t2") }
  expect missing.run("report lab") == refusal("lab/logs/t2.csv: no such file or folder")
}

test "a sensor's error code is refused, even after the journey has ended" with scenarios {
  leg = "A,cream,30,van,2026-07-01T12:00:00Z,2026-07-01T13:00:00Z,box,30,25"
  log = files.log([
    "2026-07-01T12:00:00Z,25", "2026-07-01T12:30:00Z,25", "2026-07-01T18:00:00Z,-999",
  ])
  expect scent_lab([leg], [("box", log)]).run("report lab --csv")
    == refusal("logs/box.csv:4: temp_c {units.temperature_form}")
}

// Both versions of the log have a frost. The new one's first lines are as long as the old log.
test "a log that's rewritten during a run never releases a frozen lot" with scenarios {
  frost = "2027-03-03T01:00:00Z,-5"
  before = files.log(mild_readings + [frost])
  after = files.log(mild_readings + ["2027-03-02T00:00:00Z,25", frost])
  Folder { ..two_legs, logs: [("t1", before)] }.play(() => {
    operation = each(1..=40)
    (result, rewrite) = sim.pause_at_file_operation(
      operation,
      1m,
      () => run_command("report lab"),
      _ => write_file("lab/logs/t1.csv", after),
    )

    if operation == 40 { expect rewrite is none }  // So no operation was left out.
    if result.exit_code == 2 {
      expect rewrite is not none
      expect result == refusal("lab/logs/t1.csv: it has changed since it was read")
    } else {
      expect result.stdout.ends_with("Lots to hold: A\nLots to retest: none\n")
    }
  })
}
