// The command line, and all reading of files. The other modules use no ports.
import cli
import io
import system
import ./catalog { Catalog }
import ./input { BadInput }
import ./report

// Converts shipping temperature logs into shelf life used up.
data Options { command: Command }

type Command =
  | fit(folder: cli.File)  // show how quickly each quality fades, by the oven results

Options is cli.Cli { command as "COMMAND" }

const exit_bad_input: u8 = 2
const exit_output_lost: u8 = 3

data Outcome { output: Text, exit_code: u8 = 0 }

fn read_catalog(folder: Path) -> Catalog {
  catalog.parse(
    io.read_text("{folder}/{catalog.products_file}"),
    io.read_text("{folder}/{catalog.limits_file}"),
    io.read_text("{folder}/{catalog.oven_file}"),
  )
}

fn run(command: Command) -> Outcome {
  match command {
    :fit(folder) => Outcome { output: report.fits(read_catalog(folder.path())) }
  }
}

fn report_error(exit_code: u8, message: Str) -> u8 {
  io.report(exit_code, "shelflife: {system.unquoted_line(message)}")
}

fn main() -> u8 {
  options = cli.read<Options>("shelflife") catch e { return cli.report(e) }
  outcome = run(options.command) catch e {
    return match e {
      BadInput(mistake) => report_error(exit_bad_input, "{mistake}")
      io.Error(failure) => report_error(exit_bad_input, "{failure.unquoted()}")
    }
  }

  io.with_stdout(add => add(outcome.output)) catch e {
    return report_error(exit_output_lost, "the output is incomplete: {e}")
  }

  outcome.exit_code
}
