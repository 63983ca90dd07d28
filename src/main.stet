// The command line, and all reading of files and printing. No other module does either.
import cli
import cores
import io
import system
import ./assessment { Policy }
import ./catalog { Catalog, Products }
import ./input { BadInput }
import ./log_file
import ./manifest { Manifest, Unusual }
import ./readings { Readings, SpikeThreshold }
import ./report { Batch, Format, Part, Summary, Writer }
import ./shelf_life { Estimate }
import ./shipment { Findings, Job, Shipment }
import ./voyage { Detail }

// Converts shipping temperature logs into shelf life used up.
data Options { command: Command }

type Command =
  | fit(folder: cli.File, FitOptions)  // show how quickly each quality fades, by the oven results
  // show each lot's remaining life, and what to do with it
  | report(folder: cli.File, ReportOptions)

data FitOptions {
  cautious: Bool,  // give each life's one-sided 95% lower bound
}

data ReportOptions {
  csv: Bool,                         // print CSV, with a row for each quality of each lot
  cautious: Bool,                    // go by each life's one-sided 95% lower bound
  min_days_left: Days = 180.0,       // retest a lot that has less life left than this
  max_percent_used: Percent = 10.0,  // retest a lot whose journey used more of a quality's life
  smooth_spikes: SpikeThreshold?,    // smooth a lone reading that's over N °C above both neighbors
}

type Days = F64 where it >= 0.0, "can't be negative"
type Percent = F64 where 0.0 <= it <= 100.0, "must be from 0 to 100"

Options is cli.Cli { command as "COMMAND" }
FitOptions is cli.Cli
ReportOptions is cli.Cli

const exit_not_all_released: u8 = 1
const exit_bad_input: u8 = 2
const exit_output_lost: u8 = 3

// Nothing is printed until all the input has been read, and found to be sound.
type Results = fits(Catalog) | lots(Shipment, ReportOptions)

fn estimate_for(is_cautious: Bool) -> Estimate {
  if is_cautious { :cautious } else { :best }
}

fn read_catalog(folder: Path, estimate: Estimate) -> Catalog {
  catalog.parse(
    io.read_text("{folder}/{catalog.products_file}"),
    io.read_text("{folder}/{catalog.limits_file}"),
    io.read_text("{folder}/{catalog.oven_file}"),
    estimate,
  )
}

const manifest_piece_size = 256 * 1024

fn read_manifest(path: Path, products: Products) -> Manifest {
  claim if succeeds { result.is_complete() }

  // The full parser meets whatever stopped the fast path, and reports it if it's a mistake.
  read_manifest_quickly(path, products) catch _ { manifest.parse(io.read_text(path), products) }
}

fn read_manifest_quickly(path: Path, products: Products) -> Manifest {
  claim if succeeds { result.is_complete() }

  // A pipe couldn't be read a second time.
  if io.stat(path)?.kind != :file { fail Unusual {} }
  file = io.open(path)
  file.fail_if_changed(() => {
    manifest.parse_in_pieces(file.size(), manifest_piece_size, products, (start, end) => {
      file.read_exact(start, end - start) else fail Unusual {}
    })
  })
}

fn read_log(folder: Path, logger: Str) -> Readings {
  file = io.open("{folder}/logs/{logger}.csv")
  file.fail_if_changed(() => {
    var parser = log_file.Parser(logger, file.size())
    file.read_with(chunk => parser.add(chunk))
    parser.finish()
  })
}

// No findings are made from any other readings than those that `measure_log` reads.
claim never uses Shipment.measure except [measure_log]

fn measure_log(folder: Path, shipment: Shipment, job: Job, spikes: SpikeThreshold?) -> Findings {
  proved require job.is_in(shipment.manifest)
  claim if succeeds {
    result.logger == job.logger and result.are_due(shipment.products, shipment.manifest)
  }

  claim if succeeds { result.log.is_smoothed_by(spikes) }

  // The findings are from the log of the logger that they name.
  claim if succeeds {
    any read_log(_, name) returned log {
      log.minutes == result.log.minutes
        and log.recorded == result.log.recorded
        and name == shipment.manifest.names.loggers.key_at(result.logger)
    }
  }

  var log = read_log(folder, shipment.manifest.names.loggers.key_at(job.logger))
  log.smooth_spikes(spikes)
  shipment.measure(job, log)
}

fn measure_logs(folder: Path, shipment: Shipment, spikes: SpikeThreshold?) -> List<Findings> {
  claim if succeeds {
    every findings in result { findings.are_due(shipment.products, shipment.manifest) }
  }

  cores.map(shipment.jobs(), job => measure_log(folder, shipment, job, spikes))
}

fn read_shipment(
  folder: Path,
  estimate: Estimate,
  detail: Detail,
  spikes: SpikeThreshold?,
) -> Shipment {
  listed = read_catalog(folder, estimate)
  lots = read_manifest("{folder}/{manifest.manifest_file}", listed.products)
  var shipment = Shipment(listed, lots, detail)
  spec planned = shipment
  for findings in take measure_logs(folder, shipment, spikes) {
    invariant identical(shipment.products, planned.products)
      and identical(shipment.manifest, planned.manifest)

    shipment.record(findings)
  }

  shipment
}

fn read_input(command: Command) -> Results {
  match command {
    :fit(folder, options) => :fits(read_catalog(folder.path(), estimate_for(options.cautious)))
    :report(folder, options) => {
      detail = if options.csv { Detail.totals } else { :each_leg }
      estimate = estimate_for(options.cautious)
      :lots(read_shipment(folder.path(), estimate, detail, options.smooth_spikes), options)
    }
  }
}

fn print_part(edit summary: Summary, done: Part) {
  claim io.printed() is some(text) and report.is_listing(text, done.format, done.summary.outcomes)
  claim identical(summary.outcomes, old summary.outcomes + done.summary.outcomes)

  Stdout.write(done.output)
  summary.append(done.summary)
}

// Parts of the report are laid out on all cores, and printed as they're due.
fn print_parts(writer: Writer, batches: [Batch]) -> Summary {
  claim identical(
    result.outcomes,
    batches.flat_map(batch => batch.outcomes(writer.measured, writer.policy)),
  )

  // A lot only gets into the summary by being printed.
  claim never uses Summary.append except [print_part]

  cores.fold(
    batches,
    :in_order,
    Summary(),
    batch => writer.part_of(batch),
    (edit so_far, take done) => print_part(edit so_far, done),
  )
}

fn print_ending(format: Format, summary: Summary, spikes: SpikeThreshold?) {
  claim if succeeds {
    io.printed() == report.due_ending(format, summary.outcomes, spikes)
  }

  io.with_stdout(add => add(report.ending(format, summary, spikes)))
}

// Returns the exit code.
fn print_report(shipment: Shipment, options: ReportOptions) -> u8 {
  spec outcomes = report.all_outcomes(shipment, Policy {
    min_days_left: options.min_days_left,
    max_percent_used: options.max_percent_used,
  })

  claim if succeeds {
    result == if report.are_all_released(outcomes) { 0 } else { 1 }
  }

  // Every lot is printed, and is in the summary that ends the report, in the form that was asked
  // for.
  claim if succeeds {
    any print_parts(writer, _) returned summary {
      identical(summary.outcomes, outcomes) and (writer.format is :csv) == options.csv
    }
  }

  claim if succeeds {
    any print_ending(format, summary, spikes) returned _ {
      identical(summary.outcomes, outcomes)
        and (format is :csv) == options.csv
        and spikes == options.smooth_spikes
    }
  }

  ReportOptions { csv, min_days_left, max_percent_used, .. } = options
  format = if csv { Format.csv } else { :text }
  writer = Writer(shipment, format, Policy { min_days_left, max_percent_used })
  Stdout.write(report.opening(format, shipment))
  summary = print_parts(writer, report.batches(shipment))
  print_ending(format, summary, options.smooth_spikes)
  if summary.is_all_released() { 0 } else { exit_not_all_released }
}

fn print(results: Results) -> u8 {
  match results {
    :fits(listed) => {
      io.with_stdout(add => add(report.fits(listed.products)))
      0
    }
    :lots(shipment, options) => print_report(shipment, options)
  }
}

fn report_error(exit_code: u8, message: Str) -> u8 {
  io.report(exit_code, "shelflife: {system.unquoted_line(message)}")
}

fn main() -> u8 {
  // A report is printed and its exit code is passed on, unless its output was lost.
  claim after cli.read<Options>(_, _, _, _, _) returned _ { read_input called }
  claim after read_input(_) returned :lots(_, _) { print_report called }
  claim every print_report(_, _) returned code { result == code }
  claim if print_report failed _ { result == 3 }

  // Nothing is reported on part of the evidence.
  claim if read_input failed _ { result == 2 and print never called }
  claim before print(_) {
    read_catalog never failed and read_manifest never failed and measure_logs never failed
  }

  options = cli.read<Options>("shelflife") catch e { return cli.report(e) }
  results = read_input(options.command) catch e {
    return match e {
      BadInput(mistake) => report_error(exit_bad_input, "{mistake}")
      io.Error(failure) => report_error(exit_bad_input, "{failure.unquoted()}")
    }
  }

  print(results) catch e {
    report_error(exit_output_lost, "the output is incomplete: {e}")
  }
}
