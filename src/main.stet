// The command line, and all reading of files. The other modules use no ports.
import cli
import cores
import io
import system
import ./assessment { Assessment, Policy }
import ./catalog { Catalog }
import ./input { BadInput }
import ./log_file
import ./manifest
import ./readings { Readings }
import ./report
import ./shipment

// Converts shipping temperature logs into shelf life used up.
data Options { command: Command }

type Command =
  | fit(folder: cli.File)  // show how quickly each quality fades, by the oven results
  // show each lot's remaining life, and what to do with it
  | report(folder: cli.File, ReportOptions)

data ReportOptions {
  csv: Bool,                         // print CSV, with a row for each quality of each lot
  min_days_left: Days = 180.0,       // retest a lot that has less life left than this
  max_percent_used: Percent = 10.0,  // retest a lot whose journey used more of a quality's life
}

type Days = F64 where it >= 0.0, "can't be negative"
type Percent = F64 where 0.0 <= it <= 100.0, "must be from 0 to 100"

Options is cli.Cli { command as "COMMAND" }
ReportOptions is cli.Cli

const exit_not_all_released: u8 = 1
const exit_bad_input: u8 = 2
const exit_output_lost: u8 = 3

data Outcome { output: Text, exit_code: u8 = 0 }

fn read_catalog(folder: Path) -> Catalog {
  catalog.parse(
    io.read_text("{folder}/{catalog.products_file}"),
    io.read_text("{folder}/{catalog.limits_file}"),
    io.read_text("{folder}/{catalog.oven_file}"),
  )
}

fn read_log(folder: Path, logger: Str) -> Readings {
  var parser = log_file.Parser(logger)
  io.open("{folder}/logs/{logger}.csv").read_with(chunk => parser.add(chunk))
  parser.finish()
}

fn assess_lots(folder: Path, policy: Policy) -> List<Assessment> {
  products = read_catalog(folder)
  lots = manifest.parse(io.read_text("{folder}/{manifest.manifest_file}"), products)
  measured = cores.map(shipment.jobs(lots), job => {
    log = if job.logger is some(logger) { read_log(folder, logger) } else { Readings([], []) }
    job.measure(products, log)
  })

  shipment.assess_all(lots, products, measured, policy)
}

fn report_lots(folder: Path, options: ReportOptions) -> Outcome {
  ReportOptions { csv, min_days_left, max_percent_used } = options
  lots = assess_lots(folder, Policy { min_days_left, max_percent_used })
  Outcome {
    output: if csv { report.lots_csv(lots) } else { report.lots(lots) },
    exit_code: if lots.all(lot => lot.verdict() is :release) { 0 } else { exit_not_all_released },
  }
}

fn run(command: Command) -> Outcome {
  match command {
    :fit(folder) => Outcome { output: report.fits(read_catalog(folder.path())) }
    :report(folder, options) => report_lots(folder.path(), options)
  }
}

fn report_error(exit_code: u8, message: Str) -> u8 {
  io.report(exit_code, "shelflife: {system.unquoted_line(message)}")
}

fn main() -> u8 {
  options = cli.read<Options>("shelflife") catch e { return cli.report(e) }
  outcome = run(options.command) catch e {
    return match e {
      BadInput(mistake) => report_error(exit_bad_input, "{mistake}")
      io.Error(failure) => report_error(exit_bad_input, "{failure.unquoted()}")
    }
  }

  io.with_stdout(add => add(outcome.output)) catch e {
    return report_error(exit_output_lost, "the output is incomplete: {e}")
  }

  outcome.exit_code
}
