// Runs the real main on a simulated machine. The tests that do so are in commands/, by subject.
import sim
import server/scenarios { CommandResult, run_command, write_file }
import ./units

// The text of each file in the folder lab. A log comes with its logger's name.
pub data Folder {
  products: Text,
  limits: Text,
  oven: Text,
  manifest: Text = "",
  logs: List<(Text, Text)> = [],
}

// Plays `scene` on a new machine, which has just this folder.
pub fn Folder.play(self, scene: fn()) {
  tables: List<(Text, Text)> = [
    ("lab/products.csv", @products),
    ("lab/limits.csv", @limits),
    ("lab/oven.csv", @oven),
    ("lab/manifest.csv", @manifest),
  ]

  named = tables + @logs.map(((logger, text)) => ("lab/logs/{logger}.csv", text))
  scenarios.run(main, autostart: false, files: named.map(each => (each.0[..], each.1.bytes)), scene)
}

pub fn Folder.run(self, command: Str) -> CommandResult {
  var result = CommandResult {}
  @play(() => { result = run_command(command) })
  result
}

pub fn refusal(message: Str) -> CommandResult {
  CommandResult { exit_code: 2, stderr: "shelflife: {message}\n" }
}

// The scent fades twice as fast at 35 degrees as in storage, and the color four times.
const oven = """
  product,quality,oven_c,day,percent_left
  cream,scent,25,400.5,80
  cream,scent,35,200.25,80
  cream,scent,35,400.5,64
  cream,color,25,600.5,90
  cream,color,35,150.125,90
  cream,color,35,300.25,81
  """

const manifest_header = "lot,product,age_days,leg,start,end,logger,interval_min,worst_c\n"

const two_legs = manifest_header
  + "A,cream,30,truck,2027-03-01T00:00:00Z,2027-03-04T00:00:00Z,t1,1440,35\n"
  + "A,cream,30,dock,2027-03-04T00:00:00Z,2027-03-09T00:00:00Z,,,35\n"

const mild_log = "time,temp_c\n2027-03-01T00:00:00Z,25\n2027-03-03T00:00:00Z,35\n"

fn with_cream(scene: fn()) {
  scenarios.run(
    main,
    autostart: false,
    files: [
      ("d/products.csv", "product,storage_c,freeze_c,melt_c\ncream,25,0,50\n"),
      ("d/limits.csv", "product,quality,min_percent\ncream,scent,80\ncream,color,90\n"),
      ("d/oven.csv", oven),
      ("d/manifest.csv", two_legs),
      ("d/logs/t1.csv", mild_log),
    ],
    scene,
  )
}

test "a missing or mistaken file gets an error and no output" with scenarios {
  with_cream(() => {
    expect run_command("fit x") == refusal("x/products.csv: no such file or folder")
    write_file("d/limits.csv", "product,quality\n")
    expect run_command("fit d") == refusal("limits.csv:1: there's no column called min_percent")
  })
}

test "a missing or damaged log gets an error and no report" with scenarios {
  with_cream(() => {
    write_file("d/logs/t1.csv", "{mild_log}2027-03-03T01:00:00Z,ERR\n")
    expect run_command("report d") == refusal("logs/t1.csv:4: temp_c {units.temperature_form}")
    write_file("d/manifest.csv", two_legs.replace("t1", "t2"))
    expect run_command("report d") == refusal("d/logs/t2.csv: no such file or folder")
  })
}

// Writes the folder lab, with these oven results and a lot that's 700 days old.
fn write_lab(results: [Str]) {
  write_file("lab/products.csv", "product,storage_c,freeze_c,melt_c\ncream,25,0,55\n")
  write_file("lab/limits.csv", "product,quality,min_percent\ncream,retinol,90\n")
  write_file(
    "lab/oven.csv",
    "product,quality,oven_c,day,percent_left\n" + results.map(row => "cream,{row}\n").join(""),
  )
  write_file(
    "lab/manifest.csv",
    "{manifest_header}A1,cream,700,truck,2026-07-01T00:00:00Z,2026-07-02T00:00:00Z,,,25\n",
  )
}

// A lot on each line, and enough of them for several pieces of the manifest and of the report.
fn many_lots(count: Int) -> Text {
  leg = "van,2027-03-01T00:00:00Z,2027-03-02T00:00:00Z,,,25"
  rows = List.filled_by(count, lot => {
    "{lot},cream,{if lot % 70 == 0 { 400 } else { 0 }},{leg},{"n".repeat(1500)}"
  })

  manifest_header + rows.join("\n")
}

test "a long manifest is reported in order, and its mistakes by their lines" with scenarios {
  with_cream(() => {
    text = many_lots(250).replace_first("worst_c", "worst_c,notes")
    write_file("d/manifest.csv", text)
    result = run_command("report d")
    titles = result.stdout.lines().filter(line => line.contains("(cream)"))
    expect titles.map(title => title.cut(' ').0.to_int()) == List.filled_by(250, lot => some(lot))
    expect result.stdout.ends_with("Lots to hold: 0, 70, 140, 210\nLots to retest: none\n")
    expect result.exit_code == 1

    // A note on two lines is valid, but only the full parser reads it.
    write_file("d/manifest.csv", text.replace_first(",{"n".repeat(1500)}", ",\"a\nb\""))
    expect run_command("report d") == result

    write_file("d/manifest.csv", text.replace("\n240,cream,0", "\n3,cream,1"))
    expect run_command("report d")
      == refusal("manifest.csv:242: 3 has another product or age_days on an earlier line")
  })
}

// Both versions of the log have a frost. The new one's first lines are as long as the old log.
test "a log that's rewritten during a run never releases a frozen lot" with scenarios {
  frost = "2027-03-03T01:00:00Z,-5\n"
  with_cream(() => {
    write_file("d/logs/t1.csv", "{mild_log}{frost}")
    operation = each(1..=40)
    (result, rewrite) = sim.pause_at_file_operation(
      operation,
      1m,
      () => run_command("report d"),
      _ => write_file("d/logs/t1.csv", "{mild_log}2027-03-02T00:00:00Z,25\n{frost}"),
    )

    if operation == 40 { expect rewrite is none }  // So no operation was left out.
    if result.exit_code == 2 {
      expect rewrite is not none
      expect result == refusal("d/logs/t1.csv: it has changed since it was read")
    } else {
      expect result.stdout.ends_with("Lots to hold: A\nLots to retest: none\n")
    }
  })
}

fn write_limits(limits: [Str]) {
  rows = limits.map(row => "cream,{row}\n")
  write_file("lab/limits.csv", "product,quality,min_percent\n" + rows.join(""))
}

const four_results: [Str; 4] = [
  "retinol,40,45,95.9", "retinol,40,90,92.2", "retinol,50,45,85.9", "retinol,50,90,73.4",
]

// Writes the folder lab, with a good fit, these rows of the manifest and box-1's second reading.
fn write_flight(rows: [Str], degrees: Str) {
  write_lab(four_results)
  write_file("lab/manifest.csv", manifest_header + rows.join("\n"))
  write_file(
    "lab/logs/box-1.csv",
    "time,temp_c\n2026-07-02T00:00:00Z,25\n2026-07-02T01:00:00Z,{degrees}",
  )
}

const first_day = "2026-07-01T00:00:00Z,2026-07-02T00:00:00Z"
const two_hours = "2026-07-02T00:00:00Z,2026-07-02T02:00:00Z"

fn lost_logger_refusal(line: Int) -> CommandResult {
  refusal(
    "manifest.csv:{line}: interval_min has no logger, so name the logger or empty interval_min"
  )
}

test "a leg with an interval and no logger gets an error and no report" with scenarios {
  command = each("report lab", "report lab --csv")
  with_cream(() => {
    write_flight(
      ["A1,cream,30,truck,{first_day},,,25", "A1,cream,30,flight,{two_hours},,60,30\n"],
      "-5\n",
    )
    expect run_command(command) == lost_logger_refusal(3)

    write_flight(
      [
        "A1,cream,30,flight,{two_hours},box-1,60,30",
        "A2,cream,30,flight,{two_hours},,,30",
        "A3,cream,30,flight,{two_hours}, ,0,30\n",
      ],
      "-5\n",
    )
    expect run_command(command) == lost_logger_refusal(4)
  })
}

test "cells of spaces are empty, and a file needs no final line ending" with scenarios {
  with_cream(() => {
    write_flight(
      ["A1,cream,30,truck,{first_day}, , ,25", "A1,cream,30,dock,{two_hours},box-1,60,30"],
      "56.3",
    )
    expect run_command("report lab") == CommandResult {
      exit_code: 1,
      stdout: """
        A1 (cream): HOLD
          ! reached its melting limit on leg 2 (dock)
          ! got hotter than the oven tests of retinol
          Days left: 970, limited by retinol, which lost most on leg 2 (dock)

          leg                   minutes     in gaps   logged °C  retinol
          1 truck                  1440  1440 at 25        none      1.0
          2 dock                    120           0  25 to 56.3      3.1
          days used in transit                                       4.1
          days used before                                          30.0
          shelf life                                              1004.4
          days left                                                970.4

        Lots to hold: A1
        Lots to retest: none

        """,
    }
  })
}

// Writes the folder lab, for a cream whose scent has these results and a limit of 80.
fn write_scent_lab(results: [Str], rows: [Str]) {
  write_file("lab/products.csv", "product,storage_c,freeze_c,melt_c\ncream,25,-2,52\n")
  write_limits(["scent,80"])
  lines = results.map(row => "cream,scent,{row}\n")
  write_file("lab/oven.csv", "product,quality,oven_c,day,percent_left\n" + lines.join(""))
  write_file("lab/manifest.csv", manifest_header + rows.join("\n"))
}

// These give a good fit, and a life of 1,012 days.
const three_ovens: [Str; 3] = ["30,90,97", "40,90,94", "50,90,88"]

test "a lot that froze is one lot, and held, whatever spaces are in its name" with scenarios {
  with_cream(() => {
    write_scent_lab(three_ovens, [
      "RC 1,cream,0,plane,{first_day},,,-10",
      "RC 2,cream,0,van,{first_day},,,25",
      "RC 1\u{a0},cream,0,dock,2026-07-02T00:00:00Z,2026-07-03T00:00:00Z,,,25",
      "\u{2003}RC\u{202f}1,cream,0,van,2026-07-03T00:00:00Z,2026-07-03T12:00:00Z,,,25\n",
    ])
    expect run_command("report lab") == CommandResult {
      exit_code: 1,
      stdout: """
        RC 1 (cream): HOLD
          ! may have frozen in a gap on leg 1 (plane)
          Days left: 1010, limited by scent, which lost most on leg 2 (dock)

          leg                   minutes      in gaps  logged °C   scent
          1 plane                  1440  1440 at -10       none     0.0
          2 dock                   1440   1440 at 25       none     1.0
          3 van                     720    720 at 25       none     0.5
          days used in transit                                      1.5
          days used before                                          0.0
          shelf life                                             1012.3
          days left                                              1010.8

        RC 2 (cream): RELEASE
          Days left: 1011, limited by scent, which lost most on leg 1 (van)

          leg                   minutes     in gaps  logged °C   scent
          1 van                    1440  1440 at 25       none     1.0
          days used in transit                                     1.0
          days used before                                         0.0
          shelf life                                            1012.3
          days left                                             1011.3

        Lots to hold: RC 1
        Lots to retest: none

        """,
    }
  })
}

test "a lot's name that's only spaces is refused as empty" with scenarios {
  name = each(" ", "\u{a0}", "\u{3000}\t\u{2009}")
  with_cream(() => {
    write_scent_lab(three_ovens, ["{name},cream,0,van,{first_day},,,25"])
    expect run_command("report lab") == refusal("manifest.csv:2: lot is empty")
  })
}
