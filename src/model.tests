// Makes up a file of samples, and works out its report in the plainest way. Only the trend's
// figures come from the program, as their own modules check those.
import random
import shlex
import time
import ./review
import ./sample { Sample }
import ./trend { Trend, Verdict }

const wells: List<Text> = ["MW-1", "MW-10", "Öst, \"deep\""]
const contaminants: List<Text> = ["Lead", "1,1-DCE", "Total zinc"]
const units: List<Text> = ["ug/L", "ng/L", "mg/L as Zn"]
const limits = [6, 3, 0]
const columns: List<Text> = ["Well", "contaminant", " DATE ", "result", "unit", "field note"]

// A laboratory's export also has qualifiers and detection limits, and changes its units. A typed
// one has sample types too, of which some are skipped.
pub type Format = plain | export | typed

const export_columns: List<Text> = ["Qualifier", "detection limit"]
const skipped_types: List<Text> = ["DL", "field dup"]
const other_types: List<Text> = ["", "N", "field dup 2"]

// The first two contaminants may be in any of these. Each has the powers of ten that turn their
// numbers into it.
const other_units: List<(Text, List<Int>)> = [
  ("ng/L", [3, 0]),
  ("ug/L", [0, -3]),
  ("\u{b5}g/L", [0, -3]),
  ("mg/L", [-3, -6]),
]

const invisibles = "\u{ad}\u{200b}\u{200e}\u{200f}\u{2060}\u{feff}"
const spaces = " \t\n\u{b}\u{85}\u{a0}\u{1680}\u{2003}\u{2007}\u{2028}\u{202f}\u{205f}\u{3000}"

// Returns up to `most` of these characters.
fn some_of(characters: Str, most: Int, edit rng: random.Rng) -> Text {
  var text = ""
  for _ in 0..rng.below(most + 1) { text.push_char(one_of(characters, edit rng)) }
  text
}

fn one_of(characters: Str, edit rng: random.Rng) -> Char {
  rng.choice(characters.char_list()) else panic("there are characters to choose from")
}

fn pick(choices: [Text], edit rng: random.Rng) -> Text {
  rng.choice(choices) else panic("there are choices")
}

// Writes the same name another way, by its case, its spacing and invisible characters.
fn respell(name: Str, edit rng: random.Rng) -> Text {
  cased = if rng.below(2) == 0 { name.upper_ascii() } else { name.lower_ascii() }
  var text = some_of(spaces + invisibles, 2, edit rng)
  for character in cased.chars {
    if character == ' ' {
      text.push_char(one_of(spaces, edit rng))
      text.add(some_of(spaces + invisibles, 3, edit rng))
    } else {
      text.push_char(character)
      if rng.below(4) == 0 { text.add(some_of(invisibles, 2, edit rng)) }
    }
  }

  text + some_of(spaces + invisibles, 2, edit rng)
}

pub fn options(format: Format, edit rng: random.Rng) -> Text {
  var words: List<Text> = ["--alpha", "0.05", "--ignore-column", respell("field note", edit rng)]
  for at, contaminant in reverse contaminants {
    unit = if format is not :plain { some_of(spaces, 1, edit rng) + units[at] } else { "" }
    words.append(["--limit", "{respell(contaminant, edit rng)}={limits[at]}{unit}"])
  }

  for (code, meaning) in [("not seen", "U"), ("B", "J"), ("X", "R"), ("D", "none")] {
    words.append(["--qualifier", "{respell(code, edit rng)}={respell(meaning, edit rng)}"])
  }

  if format is :typed {
    for name in skipped_types + ["DL", "unused"] {
      words.append(["--skip-type", respell(name, edit rng)])
    }

    if rng.below(2) == 0 { words.append(["--ignore-column", "sample type"]) }
  }

  shlex.join(words)
}

// The well and the contaminant are indexes into the lists above. A rejected row has no result if
// its value is 0.
pub data Row {
  well: Size,
  contaminant: Size,
  year: Int,
  value: Int,
  is_detected: Bool,
  is_estimated: Bool = false,
  is_rejected: Bool = false,
  is_skipped: Bool = false,
}

// Each series has its own length, drift, share of nondetects and number of samples on a date.
pub fn make_rows(format: Format, edit rng: random.Rng) -> List<Row> {
  // Skipping takes dates away, and some records have to stay too long for an exact p-value.
  most_years = if format is :typed { 32 } else { 24 }
  var rows = List<Row>()
  for well in 0..wells.size {
    for contaminant in 0..contaminants.size {
      years = if rows.is_empty() { 1 + rng.below(most_years) } else { rng.below(most_years) }
      drift = rng.below(3) - 1
      tenths_detected = 2 + rng.below(12)
      most_on_a_date = 1 + rng.below(2)
      for year in 0..years {
        for _ in 0..=rng.below(most_on_a_date) {
          value = 1 + rng.below(6) + if drift < 0 { (years - year) / 2 } else { drift * year / 2 }
          is_detected = rng.below(10) < tenths_detected
          rows.push(Row { well, contaminant, year: 2000 + year, value, is_detected })
        }
      }
    }
  }

  if format is not :plain {
    tenths_rejected = rng.below(4)
    for edit row in rows {
      row.is_rejected = rng.below(10) < tenths_rejected
      row.is_estimated = not row.is_rejected and rng.below(4) == 0
      if row.is_rejected and rng.below(3) == 0 { row.value = 0 }
    }
  }

  if format is :typed {
    // In some series every row is skipped, but one row of the file always remains.
    tenths = List.filled_by(wells.size * contaminants.size, _ => [0, 1, 3, 10][rng.below(4)])
    for edit row in rows[1..] {
      row.is_skipped = rng.below(10) < tenths[row.well * contaminants.size + row.contaminant]
    }
  }

  rng.shuffle(edit rows)
  rows
}

fn Row.date(self) -> Text { "{@year}-0{1 + @well}-1{@contaminant}" }

fn Row.outcome(self) -> Text {
  if @value == 0 { "no result" } else if @is_detected { "{@value}" } else { "<{@value}" }
}

// Returns its result, qualifier and detection limit, in one of the ways that a laboratory might
// write them, with each number multiplied by this power of ten.
fn Row.export(self, power: Int, edit rng: random.Rng) -> (Text, Text, Text) {
  code = if @is_rejected {
    pick(["R", "X"], edit rng)
  } else if @is_estimated {
    pick(["J", "B"], edit rng)
  } else {
    pick(["", "D"], edit rng)
  }

  any_limit = pick(["", "0.0000001", "1000000"], edit rng)
  if @value == 0 { return ("", code, any_limit) }

  whole = "{@value}e{power}"
  if @is_detected {
    may_be_below = @is_estimated or @is_rejected
    limit = if may_be_below { any_limit } else { pick(["", "0.0000001", whole], edit rng) }
    return (whole, code, limit)
  }

  half = "{5 * @value}e{power - 1}"
  var ways: List<(Text, Text)> = [
    ("<{whole}", ""),
    ("<{whole}", half),
    ("<{half}", whole),
    ("ND", whole),
    ("nd", whole),
  ]

  is_flagged = not @is_rejected and rng.below(2) == 0
  if is_flagged {
    ways.append([
      (whole, ""),
      (whole, half),
      (whole, whole),
      (half, whole),
      ("", whole),
      ("0", whole),
    ])
  }

  (outcome, limit) = ways[rng.below(ways.size)]
  (outcome, if is_flagged { pick(["U", "UJ", "not seen"], edit rng) } else { code }, limit)
}

// The highest estimate that's below some nondetect's detection limit.
fn cutoff_of(own: [Row]) -> Int? {
  used = own.filter(row => not row.is_rejected)
  estimates = used.filter(row => row.is_detected and row.is_estimated).map(row => row.value)
  estimates.filter(value => used.any(row => not row.is_detected and value < row.value)).max()
}

// Returns it as the trend counts it.
fn Row.sample(self, cutoff: Int?) -> Sample {
  Sample {
    date: time.Date.of(@year, 1 + @well, 10 + @contaminant) else panic("a real date"),
    reported: if @is_rejected {
      :empty
    } else if cutoff is some(top) and @value <= top {
      :below(F64(top) + 0.5)
    } else if @is_detected {
      :detected(F64(@value))
    } else {
      :below(F64(@value))
    },
    qualifier: if @is_rejected { :rejected } else { :plain },
  }
}

// Writes the columns in any order, with blank rows, and with names respelled after their first use.
pub fn file(rows: [Row], format: Format, edit rng: random.Rng) -> Text {
  var header = List<Text>()
  for name in if format is not :plain { columns + export_columns } else { columns } {
    header.push(if rng.below(2) == 0 { name } else { respell(name, edit rng) })
  }

  if format is :typed { header.push(respell("sample type", edit rng)) }

  var lines: List<List<Text>> = [header]
  var seen = Set<Text>()
  for row in rows {
    var names = List<Text>()
    for name in [wells[row.well], contaminants[row.contaminant], units[row.contaminant]] {
      names.push(if seen.add(name) or rng.below(2) == 0 { name } else { respell(name, edit rng) })
    }

    var cells: List<Text> = [
      names[0],
      names[1],
      row.date(),
      row.outcome(),
      names[2],
      "<99, see log",
    ]
    if format is not :plain {
      var power = 0
      if row.contaminant < 2 {
        (unit, powers) = other_units[rng.below(other_units.size)]
        cells[4] = respell(unit, edit rng)
        power = powers[row.contaminant]
      }

      (outcome, code, limit) = row.export(power, edit rng)
      cells[3] = outcome
      cells.append([respell(code, edit rng), limit])
    }

    if format is :typed {
      name = pick(if row.is_skipped { skipped_types } else { other_types }, edit rng)
      cells.push(respell(name, edit rng))
    }

    // Only the header and the options may have a line break in a name.
    lines.push(cells.map(cell => cell.replace("\n", "\t")))
    if rng.below(20) == 0 { lines.push(List.filled(header.size, "")) }
  }

  var order = List.filled_by(header.size, at => at), text = ""
  rng.shuffle(edit order)
  line_end = if rng.below(2) == 0 { "\n" } else { "\r\n" }
  for cells in lines {
    text.add(order.map(at => quoted(cells[at])).join(",") + line_end)
  }

  text
}

fn quoted(cell: Str) -> Text {
  if cell.has(',') or cell.has('\n') { "\"" + cell.replace("\"", "\"\"") + "\"" } else { cell }
}

fn Row.is_over(self) -> Bool {
  not @is_rejected and @is_detected and @value > limits[@contaminant]
}

fn Row.is_inconclusive(self) -> Bool {
  not @is_rejected and not @is_detected and @value > limits[@contaminant]
}

// Returns the lines above the summary, with the blank one.
pub fn top_lines(rows: [Row], format: Format) -> List<Text> {
  var lines: List<Text> = ["Mann-Kendall trend test, two-sided, at significance level 0.05"]
  skipped = rows.filter(row => row.is_skipped)
  if format is :typed { lines.push("Rows skipped by sample type: {skipped.size}") }
  if listed(skipped) != "" {
    lines.push(
      "Of those, listed below but not counted in the table: "
        + "{skipped.count(row => row.is_over())} over the limit, "
        + "{skipped.count(row => row.is_inconclusive())} inconclusive, "
        + "{skipped.count(row => row.is_rejected)} rejected"
    )
  }

  lines + [""]
}

fn listed(rows: [Row]) -> Text {
  lists: List<(Text, List<Row>)> = [
    ("OVER THE LIMIT", rows.filter(row => row.is_over())),
    (
      "Inconclusive, as the detection limit is above the allowed limit",
      rows.filter(row => row.is_inconclusive()),
    ),
    ("Rejected, and not used", rows.filter(row => row.is_rejected)),
  ]

  var text = ""
  for (title, members) in lists {
    if members.size > 0 { text.add("  {title}:\n") }
    for row in members {
      text.add("    {row.date()}  {row.outcome()}")
      if row.is_estimated and row.is_over() { text.add(" (estimated)") }
      text.add(if row.is_skipped { " (skipped)\n" } else { "\n" })
    }
  }

  text
}

// Returns the cells of each line of the summary, and all that follows it.
pub fn report(rows: [Row]) -> (List<List<Text>>, Text) {
  var summary: List<List<Text>> = [
    "Well Contaminant Limit Samples Nondetects Over Inconclusive Rejected Trend".words()
      .map(word => "{word}"),
  ]

  var details = ""
  for well in Set.of(rows.map(row => row.well)) {
    of_well = rows.filter(row => row.well == well)
    for contaminant in Set.of(of_well.map(row => row.contaminant)) {
      all = of_well
        .filter(row => row.contaminant == contaminant)
        .sorted_by(row => (row.is_skipped, row.year, row.value, row.is_detected))
      own = all.filter(row => not row.is_skipped)
      limit = limits[contaminant]
      limit_text = "{limit} {units[contaminant]}"
      heading = "\n{wells[well]}, {contaminants[contaminant]} (limit {limit_text})\n"
      if own.is_empty() {
        if listed(all) != "" {
          details.add(
            heading + listed(all) + "  Every row was skipped, so there's no trend test.\n"
          )
        }

        continue
      }

      cutoff = cutoff_of(own)
      skipped = all.filter(row => row.is_skipped).map(row => row.sample(none).date)
      reviewed = review.of(own.map(row => row.sample(cutoff)), F64(limit), 0.05, skipped)
      summary.push([
        wells[well],
        contaminants[contaminant],
        limit_text,
        "{own.size}",
        "{own.count(row => not row.is_rejected and not row.is_detected)}",
        "{own.count(row => row.is_over())}",
        "{own.count(row => row.is_inconclusive())}",
        "{own.count(row => row.is_rejected)}",
        label(reviewed.verdict),
      ])

      details.add(heading + listed(all))
      if all.all(row => row.value <= limit and not row.is_rejected) {
        details.add("  Every result is within the limit.\n")
      }

      details.add("  Trend: {label(reviewed.verdict)}{reason(reviewed.verdict, own)}\n")
      if reviewed.highest == reviewed.lowest {
        details.add(figures(reviewed.highest, own, "    "))
      } else {
        details.add("    Each date's highest result {finding(reviewed.highest.verdict, own)}:\n")
        details.add(figures(reviewed.highest, own, "      "))
        details.add("    Each date's lowest result {finding(reviewed.lowest.verdict, own)}:\n")
        details.add(figures(reviewed.lowest, own, "      "))
      }

      if cutoff is some(top) {
        details.add("    Results up to {top} count as nondetects, ")
        details.add("as an estimate is below a detection limit.\n")
      }
    }
  }

  if not rows.any(row => row.is_rejected and not row.is_skipped) {
    for edit cells in summary { cells.remove(7) }
  }

  (summary, details)
}

fn figures(found: Trend, own: [Row], indent: Str) -> Text {
  dates = Set.of(own.map(row => row.year)).size
  var text = "{indent}Dates: {dates} from {own[0].date()} to {own[own.size - 1].date()}, "
  text.add("{found.usable} usable, {found.detected} detected\n")
  if found.usable < 4 or found.detected < 2 { return text }

  pairs = found.pairs
  p = found.chance.p
  shown = if p < 0.0001 {
    "< 0.0001"
  } else if 0.05 < p < 0.05005 {
    "= {p}"
  } else {
    "= {p.round_to(4).to_fixed(4)}"
  }

  method = if found.chance.method is :exact { "exact" } else { "normal approximation" }
  text.add("{indent}Pairs: {pairs.rises} rising, {pairs.falls} falling, {pairs.ties} tied, ")
  text.add("{pairs.uncertain} uncertain\n{indent}Score: {pairs.rises - pairs.falls}, ")
  text + "variance {found.variance.to_fixed(2)}, p {shown} ({method})\n"
}

table label(verdict: Verdict) -> Str {
  :increasing      => "INCREASING"
  :decreasing      => "decreasing"
  :no_trend        => "no trend found"
  :insufficient(_) => "insufficient data"
}

fn finding(verdict: Verdict, own: [Row]) -> Text {
  match verdict {
    :increasing => "shows a rise"
    :decreasing => "shows a fall"
    :no_trend => "shows neither a rise nor a fall"
    :insufficient(_) => "tells too little{reason(verdict, own)}"
  }
}

fn reason(verdict: Verdict, own: [Row]) -> Str {
  has_rejected_date = own.any(row => own.all(other => other.year != row.year or other.is_rejected))
  :insufficient(shortage) = verdict else return ""
  match shortage {
    :too_few_to_test => ", as the test needs 4 usable dates, 2 detected"
    :too_few_for_no_trend => ", as finding no trend needs 8 usable dates"
    :mostly_uncertain | :mostly_uncertain_with_rejected => if has_rejected_date {
      ", as nondetects or rejected results hide the order of most pairs"
    } else {
      ", as nondetects hide the order of most pairs"
    }
    :alpha_out_of_reach => ", as even a steady rise would not be significant at this level"
    :nothing_recent => ", as none of the last 3 dates is usable"
    :recent_skipped => ", as recent dates have only skipped rows"
    :recent_limits_high => ", as recent detection limits are above most detected results"
    :ends_disagree => ", as each date's highest and lowest results give different verdicts"
  }
}
