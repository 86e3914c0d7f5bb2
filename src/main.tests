// These tests run the real main on a simulated machine. They cover the command as a whole, and
// those in end_to_end/, which share their helpers, cover one subject each.
import tasks
import server/scenarios { CommandResult, run_command, start_command }

pub const samples = """
  well,contaminant,date,result
  MW-1,lead,2020-01-01,<20
  MW-1,lead,2021-01-01,<2
  MW-1,lead,2022-01-01,4
  MW-1,lead,2023-01-01,9
  MW-1,lead,2024-01-01,15
  MW-1,lead,2025-01-01,21
  MW-2,benzene,2020-01-01,<1
  """

const example_export: [u8] = embed "../examples/export.csv"

pub const options = "--alpha 0.05 --limit lead=15 --limit benzene=5"

pub const expected = """
  Mann-Kendall trend test, two-sided, at significance level 0.05

  Well  Contaminant  Limit  Samples  Nondetects  Over  Inconclusive  Trend
  MW-1  lead            15        6           2     1             1  INCREASING
  MW-2  benzene          5        1           1     0             0  insufficient data

  MW-1, lead (limit 15)
    OVER THE LIMIT:
      2025-01-01  21
    Inconclusive, as the detection limit is above the allowed limit:
      2020-01-01  <20
    Trend: INCREASING
      Dates: 6 from 2020-01-01 to 2025-01-01, 6 usable, 4 detected
      Pairs: 11 rising, 0 falling, 0 tied, 4 uncertain
      Score: 11, variance 20.33, p = 0.0139 (exact)

  MW-2, benzene (limit 5)
    Every result is within the limit.
    Trend: insufficient data, as the test needs 4 usable dates, 2 detected
      Dates: 1 from 2020-01-01 to 2020-01-01, 0 usable, 0 detected

  """

pub fn with_tool(scene: fn()) {
  scenarios.run(main, autostart: false, files: [("in", samples)], scene)
}

// Runs the tool once on this standard input. It has to succeed, and print just this report.
pub fn expect_report(arguments: Str, input: Str, stdout: Str) {
  with_tool(() => {
    expect run_command(arguments, input: input) == CommandResult { stdout }
  })
}

pub fn refused(exit_code: u8, message: Str) -> CommandResult {
  CommandResult { exit_code, stderr: "welltrend: {message}\n" }
}

test "reports on a file or on standard input" with scenarios {
  with_tool(() => {
    expect run_command("in {options}") == CommandResult { stdout: expected }
    expect run_command("- {options}", input: samples) == CommandResult { stdout: expected }
  })
}

test "the verdict goes by the significance level that was given" with scenarios {
  // This rise has p = 2 / 24.
  rows = List.filled_by(4, at => "A,lead,202{at}-01-01,{at + 1}\n")
  input = "well,contaminant,date,result\n" + rows.join("")
  with_tool(() => {
    for (alpha, verdict) in [("0.09", "INCREASING"), ("0.08", "insufficient data")] {
      run = run_command("- --alpha {alpha} --limit lead=15", input: input)
      expect run.stdout.contains("level {alpha}\n") and run.stdout.contains("Trend: {verdict}")
    }
  })
}

test "needs a file, a significance level and one limit for each contaminant" with scenarios {
  with_tool(() => {
    expect run_command("x {options}") == refused(2, `"x": no such file or folder`)
    expect run_command("in -a 0.05") == refused(2, "no --limit was given for lead; benzene")
    expect run_command("in {options} -l Lead=1")
      == refused(2, `--limit "Lead=1": that contaminant already has a limit`)

    for alpha in ["", "-a 0", "-a 1", "-a 5", "-a nan", "-a 0.1 -a 0.2"] {
      run = run_command("in -l lead=15 -l benzene=5 {alpha}")
      expect run.exit_code == 2 and run.stdout == "" and run.stderr.contains("-a")
    }
  })
}

test "README.md's example export shows a rise" with scenarios {
  with_tool(() => {
    arguments = "- --alpha 0.05 --limit benzene=5ug/L --qualifier B=J"
    run = run_command(arguments, input: example_export.utf8_lossy())
    expect run.stdout.contains("Trend: INCREASING\n") and run.stdout.contains("Results up to 2.4 ")
  })
}

// Changes one byte of a valid input, or truncates the input there. A report will do, and so will a
// refusal.
fn check_damaged(valid: [u8], position: u16, new_byte: u8?, given: [Text], meanings: [Text] = []) {
  var input = copy valid
  index = Int(position) % input.size
  if new_byte is some(byte) { input[index] = byte } else { input.truncate(index) }
  allowed = limits.parse(given)
  settings = rows.Settings { codes: qualifiers.parse(meanings) }
  _ = tasks.isolated(limits: tasks.Limits { cpu: :total(1s), memory: 1 << 28 }, () => {
    all = sample_file.parse(input, settings, allowed) catch _ { return 0 }
    report.write(entry.judge_all(all, allowed, 0.05), 0.05).size catch _ { 0 }
  })
}

test "damaged input doesn't hang or crash the program" (position: u16, new_byte: u8?) {
  check_damaged(samples, position, new_byte, ["lead=15", "benzene=5"])
}

test "a damaged export doesn't crash the program" (position: u16, new_byte: u8?) {
  check_damaged(example_export, position, new_byte, ["benzene=5ug/L"], ["B=J"])
}

test "a reader that goes away ends the tool with 141" with scenarios {
  with_tool(() => {
    process = start_command("in {options}")
    process.close_output()
    expect process.wait_for_exit(1m) == 141
  })
}
