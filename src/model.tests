// Makes up a file of samples, and works out its report in the plainest way. Only the trend's
// figures come from the program, as their own modules check those.
import random
import shlex
import time
import ./review { Sample }
import ./trend { Trend, Verdict }

const wells: List<Text> = ["MW-1", "MW-10", "Öst, \"deep\""]
const contaminants: List<Text> = ["Lead", "1,1-DCE", "Total zinc"]
const units: List<Text> = ["ug/L", "ng/L", "mg/L as Zn"]
const limits = [6, 3, 0]
const columns: List<Text> = ["Well", "contaminant", " DATE ", "result", "unit", "field note"]

const invisibles = "\u{ad}\u{200b}\u{200e}\u{200f}\u{2060}\u{feff}"
const spaces = " \t\n\u{b}\u{85}\u{a0}\u{1680}\u{2003}\u{2007}\u{2028}\u{202f}\u{205f}\u{3000}"

// Returns up to `most` of these characters.
fn some_of(characters: Str, most: Int, edit rng: random.Rng) -> Text {
  var text = ""
  for _ in 0..rng.below(most + 1) { text.push_char(one_of(characters, edit rng)) }
  text
}

fn one_of(characters: Str, edit rng: random.Rng) -> Char {
  rng.choice(characters.char_list()) else panic("there are characters to choose from")
}

// Writes the same name another way, by its case, its spacing and invisible characters.
fn respell(name: Str, edit rng: random.Rng) -> Text {
  cased = if rng.below(2) == 0 { name.upper_ascii() } else { name.lower_ascii() }
  var text = some_of(spaces + invisibles, 2, edit rng)
  for character in cased.chars {
    if character == ' ' {
      text.push_char(one_of(spaces, edit rng))
      text.add(some_of(spaces + invisibles, 3, edit rng))
    } else {
      text.push_char(character)
      if rng.below(4) == 0 { text.add(some_of(invisibles, 2, edit rng)) }
    }
  }

  text + some_of(spaces + invisibles, 2, edit rng)
}

pub fn options(edit rng: random.Rng) -> Text {
  var words: List<Text> = ["--alpha", "0.05", "--ignore-column", respell("field note", edit rng)]
  for at, contaminant in reverse contaminants {
    words.append(["--limit", "{respell(contaminant, edit rng)}={limits[at]}"])
  }

  shlex.join(words)
}

// The well and the contaminant are indexes into the lists above.
pub data Row { well: Size, contaminant: Size, year: Int, value: Int, is_detected: Bool }

// Each series has its own length, drift, share of nondetects and number of samples on a date.
pub fn make_rows(edit rng: random.Rng) -> List<Row> {
  var rows = List<Row>()
  for well in 0..wells.size {
    for contaminant in 0..contaminants.size {
      years = if rows.is_empty() { 1 + rng.below(24) } else { rng.below(24) }
      drift = rng.below(3) - 1
      tenths_detected = 2 + rng.below(12)
      most_on_a_date = 1 + rng.below(2)
      for year in 0..years {
        for _ in 0..=rng.below(most_on_a_date) {
          value = 1 + rng.below(6) + if drift < 0 { (years - year) / 2 } else { drift * year / 2 }
          is_detected = rng.below(10) < tenths_detected
          rows.push(Row { well, contaminant, year: 2000 + year, value, is_detected })
        }
      }
    }
  }

  rng.shuffle(edit rows)
  rows
}

fn Row.date(self) -> Text { "{@year}-0{1 + @well}-1{@contaminant}" }

fn Row.outcome(self) -> Text {
  if @is_detected { "{@value}" } else { "<{@value}" }
}

fn Row.sample(self) -> Sample {
  Sample {
    date: time.Date.of(@year, 1 + @well, 10 + @contaminant) else panic("a real date"),
    reported: if @is_detected { :detected(F64(@value)) } else { :below(F64(@value)) },
  }
}

// Writes the columns in any order, with blank rows, and with names respelled after their first use.
pub fn file(rows: [Row], edit rng: random.Rng) -> Text {
  var header = List<Text>()
  for name in columns {
    header.push(if rng.below(2) == 0 { name } else { respell(name, edit rng) })
  }

  var lines: List<List<Text>> = [header]
  var seen = Set<Text>()
  for row in rows {
    var names = List<Text>()
    for name in [wells[row.well], contaminants[row.contaminant], units[row.contaminant]] {
      names.push(if seen.add(name) or rng.below(2) == 0 { name } else { respell(name, edit rng) })
    }

    lines.push([names[0], names[1], row.date(), row.outcome(), names[2], "<99\nsee log"])
    if rng.below(20) == 0 { lines.push(List.filled(6, "")) }
  }

  var order = [0, 1, 2, 3, 4, 5], text = ""
  rng.shuffle(edit order)
  line_end = if rng.below(2) == 0 { "\n" } else { "\r\n" }
  for cells in lines {
    text.add(order.map(at => quoted(cells[at])).join(",") + line_end)
  }

  text
}

fn quoted(cell: Str) -> Text {
  if cell.has(',') or cell.has('\n') { "\"" + cell.replace("\"", "\"\"") + "\"" } else { cell }
}

// Returns the cells of each line of the summary below its header, and all that follows it.
pub fn report(rows: [Row]) -> (List<List<Text>>, Text) {
  var summary = List<List<Text>>(), details = ""
  for well in Set.of(rows.map(row => row.well)) {
    of_well = rows.filter(row => row.well == well)
    for contaminant in Set.of(of_well.map(row => row.contaminant)) {
      own = of_well
        .filter(row => row.contaminant == contaminant)
        .sorted_by(row => (row.year, row.value))
      limit = limits[contaminant]
      over = own.filter(row => row.is_detected and row.value > limit)
      inconclusive = own.filter(row => not row.is_detected and row.value > limit)
      reviewed = review.of(own.map(row => row.sample()), F64(limit), 0.05)
      limit_text = "{limit} {units[contaminant]}"

      summary.push([
        wells[well],
        contaminants[contaminant],
        limit_text,
        "{own.size}",
        "{own.count(row => not row.is_detected)}",
        "{over.size}",
        "{inconclusive.size}",
        label(reviewed.verdict),
      ])

      details.add("\n{wells[well]}, {contaminants[contaminant]} (limit {limit_text})\n")
      if own.all(row => row.value <= limit) { details.add("  Every result is within the limit.\n") }
      if over.size > 0 { details.add("  OVER THE LIMIT:\n") }
      for row in over { details.add("    {row.date()}  {row.outcome()}\n") }
      if inconclusive.size > 0 {
        details.add("  Inconclusive, as the detection limit is above the allowed limit:\n")
      }

      for row in inconclusive { details.add("    {row.date()}  {row.outcome()}\n") }
      details.add("  Trend: {label(reviewed.verdict)}{reason(reviewed.verdict)}\n")
      if reviewed.highest == reviewed.lowest {
        details.add(figures(reviewed.highest, own, "    "))
      } else {
        details.add("    Each date's highest result {finding(reviewed.highest.verdict)}:\n")
        details.add(figures(reviewed.highest, own, "      "))
        details.add("    Each date's lowest result {finding(reviewed.lowest.verdict)}:\n")
        details.add(figures(reviewed.lowest, own, "      "))
      }
    }
  }

  (summary, details)
}

fn figures(found: Trend, own: [Row], indent: Str) -> Text {
  dates = Set.of(own.map(row => row.year)).size
  var text = "{indent}Dates: {dates} from {own[0].date()} to {own[own.size - 1].date()}, "
  text.add("{found.usable} usable, {found.detected} detected\n")
  if found.usable < 4 or found.detected < 2 { return text }

  pairs = found.pairs
  p = found.chance.p
  shown = if p < 0.0001 {
    "< 0.0001"
  } else if 0.05 < p < 0.05005 {
    "= {p}"
  } else {
    "= {p.round_to(4).to_fixed(4)}"
  }

  method = if found.chance.method is :exact { "exact" } else { "normal approximation" }
  text.add("{indent}Pairs: {pairs.rises} rising, {pairs.falls} falling, {pairs.ties} tied, ")
  text.add("{pairs.uncertain} uncertain\n{indent}Score: {pairs.rises - pairs.falls}, ")
  text + "variance {found.variance.to_fixed(2)}, p {shown} ({method})\n"
}

table label(verdict: Verdict) -> Str {
  :increasing      => "INCREASING"
  :decreasing      => "decreasing"
  :no_trend        => "no trend found"
  :insufficient(_) => "insufficient data"
}

fn finding(verdict: Verdict) -> Text {
  match verdict {
    :increasing => "shows a rise"
    :decreasing => "shows a fall"
    :no_trend => "shows neither a rise nor a fall"
    :insufficient(_) => "tells too little{reason(verdict)}"
  }
}

fn reason(verdict: Verdict) -> Str {
  :insufficient(shortage) = verdict else return ""
  match shortage {
    :too_few_to_test => ", as the test needs 4 usable dates, 2 detected"
    :too_few_for_no_trend => ", as finding no trend needs 8 usable dates"
    :mostly_uncertain => ", as nondetects hide the order of most pairs"
    :alpha_out_of_reach => ", as even a steady rise would not be significant at this level"
    :nothing_recent => ", as none of the last 3 dates is usable"
    :ends_disagree => ", as each date's highest and lowest results give different verdicts"
  }
}
