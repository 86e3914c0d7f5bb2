// Compares the whole report with the model's, on generated files.
import random
import server/scenarios { run_command }
import ../main { with_tool }
import ../model

// Checks every word of the report on a made-up file, and returns it.
fn check_against_model(format: model.Format, seed: u64) -> Text {
  var rng = random.new(seed)
  rows = model.make_rows(format, edit rng)
  (summary, details) = model.report(rows)
  run = run_command(
    "- {model.options(format, edit rng)}",
    input: model.file(rows, format, edit rng),
  )
  expect run.exit_code == 0 and run.stderr == ""

  lines = run.stdout.lines()
  top = model.top_lines(rows, format)
  expect lines[..top.size].join("\n") == top.join("\n")
  expect lines[top.size..top.size + summary.size].map(cells) == summary
  expect lines[top.size + summary.size..].join("\n") + "\n" == details
  run.stdout
}

fn cells(line: Str) -> List<Text> {
  line.split_text("  ").filter(cell => not cell.is_blank()).map(cell => "{cell.trim()}")
}

test "the report on a generated file is the model's" (seed: u64) with scenarios {
  with_tool(() => { _ = check_against_model(:plain, seed) })
}

test "the report on a generated export is the model's, however it's written" (seed: u64)
    with scenarios {
  with_tool(() => { _ = check_against_model(:export, seed) })
}

test "the report on an export with skipped rows is the model's" (seed: u64) with scenarios {
  with_tool(() => { _ = check_against_model(:typed, seed) })
}

test "the generated files reach each verdict and each part of the report" with scenarios {
  format = each(model.Format.all)
  with_tool(() => {
    printed = List.filled_by(30, seed => check_against_model(format, u64(seed))).join("")
    parts: List<Str> = [
      "Trend: INCREASING",
      "Trend: decreasing",
      "Trend: no trend found",
      "as the test needs",
      "as finding no trend",
      "as nondetects hide",
      "give different verdicts",
      "within the limit",
      "OVER THE LIMIT",
      "Inconclusive, as",
      "(exact)",
      "(normal approximation)",
    ]

    expect parts.filter(part => not printed.contains(part)) == []
    for part in [
      "(estimated)",
      "  Rejected  ",
      "Rejected, and not used",
      "no result",
      "or rejected",
      "count as nondetects",
    ] {
      expect printed.contains(part) == (format is not :plain)
    }

    for part in ["Rows skipped", "Of those", "(skipped)", "Every row was skipped"] {
      expect printed.contains(part) == (format is :typed)
    }
  })
}
