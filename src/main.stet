// welltrend FILE --alpha LEVEL --limit NAME=VALUE...
import cli
import io
import system
import ./entry
import ./limits
import ./qualifiers
import ./report
import ./rows
import ./sample_file
import ./sample_types
import ./sheet
import ./trend

// Tests groundwater samples for exceeded limits and rising contamination.
// FILE is CSV with the columns well, contaminant, date (YYYY-MM-DD), result (4.2, or <0.5 for a
// nondetect) and, optionally, unit, qualifier and detection limit, and sample type for --skip-type.
data Options {
  file: cli.FileOrDash,    // the samples, or - for standard input
  alpha: trend.Alpha,      // the significance level, such as 0.05
  limits: List<Text>,      // a contaminant's allowed limit, such as lead=15 or lead=15ug/L
  qualifiers: List<Text>,  // read another qualifier code as U, J, R or none
  ignored: List<Text>,     // an extra column that doesn't change what a result means
  skipped: List<Text>,     // a sample type to leave out of the counts and trends
}

Options is cli.Cli {
  file as "FILE", alpha as "-a --alpha LEVEL", limits as "-l --limit NAME=VALUE"
  qualifiers as "--qualifier CODE=MEANING", ignored as "--ignore-column NAME"
  skipped as "--skip-type TYPE"
}

fn make_report(options: Options) -> Text {
  allowed = limits.parse(options.limits)
  settings = rows.Settings {
    ignored_columns: options.ignored,
    codes: qualifiers.parse(options.qualifiers),
    to_skip: sample_types.parse(options.skipped),
  }

  bytes = io.reader_or_stdin(options.file.path()).read_all()
  all = sample_file.parse(bytes, settings, allowed)
  entries = entry.judge_all(all, allowed, options.alpha)
  report.write(entries, options.alpha, is_skipping: settings.is_skipping())
}

// Prints the message on standard error, with any control characters escaped, and returns the code.
fn stop(exit_code: u8, message: Str) -> u8 {
  io.report(exit_code, "welltrend: {system.unquoted_line(message)}")
}

fn main() -> u8 {
  options = cli.read<Options>("welltrend", reject_repeats: true) catch e { return cli.report(e) }
  text = make_report(options) catch failure {
    return match failure {
      sheet.Invalid(e) => stop(1, "line {e.line}: {e.problem}")
      limits.Invalid(e) => stop(2, "--limit \"{e.argument}\": {e.problem}")
      qualifiers.Invalid(e) => stop(2, "--qualifier \"{e.argument}\": {e.problem}")
      sample_types.Invalid(e) => stop(2, "--skip-type: {e.problem}")
      entry.MissingLimits(e) => stop(2, "no --limit was given for {e.contaminants.join("; ")}")
      io.Error(e) => stop(2, "{e}")
    }
  }

  io.with_stdout(add => add(text)) catch e { return stop(3, "the report is incomplete: {e}") }

  0
}
