// These tests run the real main on a simulated machine.
import server/scenarios { CommandResult, run_command, write_file }

// The scent fades twice as fast at 35 degrees as in storage, and the color four times.
const oven = """
  product,quality,oven_c,day,percent_left
  cream,scent,25,400.5,80
  cream,scent,35,200.25,80
  cream,color,25,600.5,90
  cream,color,35,150.125,90
  """

fn with_cream(scene: fn()) {
  scenarios.run(
    main,
    autostart: false,
    files: [
      ("d/products.csv", "product,storage_c,freeze_c,melt_c\ncream,25,0,50\n"),
      ("d/limits.csv", "product,quality,min_percent\ncream,scent,80\ncream,color,90\n"),
      ("d/oven.csv", oven),
    ],
    scene,
  )
}

fn refusal(message: Str) -> CommandResult {
  CommandResult { exit_code: 2, stderr: "shelflife: {message}\n" }
}

test "fit shows each quality's life and how heat affects it" with scenarios {
  with_cream(() => {
    expect run_command("fit d") == CommandResult {
      stdout: """
        product  quality  storage °C  life in days  kJ/mol  per 10 °C     R²  fit
        cream    scent            25           400    52.9      ×2.00  1.000  good
        cream    color            25           600   105.9      ×4.00  1.000  good

        """,
    }
  })
}

test "a missing or mistaken file gets an error and no output" with scenarios {
  with_cream(() => {
    expect run_command("fit x") == refusal("x/products.csv: no such file or folder")
    write_file("d/limits.csv", "product,quality\n")
    expect run_command("fit d") == refusal("limits.csv:1: there's no column called min_percent")
  })
}
