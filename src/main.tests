// Runs the real main on a simulated machine. The tests that do so are in commands/, by subject.
import server/scenarios { CommandResult, run_command }

// The text of each file in the folder lab. A log comes with its logger's name.
pub data Folder {
  products: Text,
  limits: Text,
  oven: Text,
  manifest: Text = "",
  logs: List<(Text, Text)> = [],
}

// Plays `scene` on a new machine, which has just this folder.
pub fn Folder.play(self, scene: fn()) {
  tables: List<(Text, Text)> = [
    ("lab/products.csv", @products),
    ("lab/limits.csv", @limits),
    ("lab/oven.csv", @oven),
    ("lab/manifest.csv", @manifest),
  ]

  named = tables + @logs.map(((logger, text)) => ("lab/logs/{logger}.csv", text))
  scenarios.run(main, autostart: false, files: named.map(each => (each.0[..], each.1.bytes)), scene)
}

pub fn Folder.run(self, command: Str) -> CommandResult {
  var result = CommandResult {}
  @play(() => { result = run_command(command) })
  result
}

pub fn refusal(message: Str) -> CommandResult {
  CommandResult { exit_code: 2, stderr: "shelflife: {message}\n" }
}
