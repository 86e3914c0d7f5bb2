// Reads a CSV file of samples, and gathers them by well and contaminant.
import csv
import time
import unicode
import ./conversion
import ./limits { Limits }
import ./names
import ./qualifiers { Meaning, Qualifiers }
import ./reading { Concentration }
import ./result_cell
import ./sample { Sample }
import ./sample_types { SkippedTypes }
import ./series { Series }
import ./units

pub data Invalid { line: Size, problem: Text }

table Column      | heading: Str      | is_required: Bool | holds_names: Bool {
  well            | "well"            | true              | true
  contaminant     | "contaminant"     | true              | true
  date            | "date"            | true              | false
  result          | "result"          | true              | false
  unit            | "unit"            | false             | true
  qualifier       | "qualifier"       | false             | true
  detection_limit | "detection limit" | false             | false
  sample_type     | "sample type"     | false             | true
}

// Skipped rows are read, checked and converted like the others, and only then set apart.
pub fn parse(
  bytes: [u8],
  ignored_columns: [Text] = [],
  codes: Qualifiers = qualifiers.built_in_only,
  allowed: Limits = limits.none_given,
  to_skip: SkippedTypes = sample_types.none_given,
) -> List<Series> {
  text = bytes.utf8() else fail first_mistake_in_bad_text(bytes, ignored_columns, codes, to_skip)
  var rows = read_rows(text, ignored_columns, codes, to_skip) catch csv.ParseError(e) {
    fail not_csv(e)
  }

  if rows.is_empty() {
    fail Invalid { line: 1, problem: "there are no samples below the header" }
  }

  if rows.all(row => row.is_skipped) {
    fail Invalid { line: 1, problem: "every row below the header is skipped by its sample type" }
  }

  conversion.to_units_of_limits(edit rows, allowed)
  series.gather(rows)
}

// That's the first line that isn't UTF-8, unless there's another mistake above it.
fn first_mistake_in_bad_text(
  bytes: [u8],
  ignored_columns: [Text],
  codes: Qualifiers,
  to_skip: SkippedTypes,
) -> Invalid {
  at = bytes.split('\n').list().find_where(line => line.utf8() is none)
    else panic("valid lines make valid text")
  not_utf8 = Invalid { line: at + 1, problem: "the text isn't UTF-8: save the file as CSV UTF-8" }

  _ = read_rows(bytes.utf8_lossy(), ignored_columns, codes, to_skip) catch failure {
    other = match failure {
      csv.ParseError(e) => not_csv(e)
      Invalid(e) => e
      sample_types.Invalid(_) => not_utf8
    }

    if other.line < not_utf8.line { return other }
  }

  not_utf8
}

fn not_csv(e: csv.ParseError) -> Invalid { Invalid { line: e.line, problem: "{e.kind.message()}" } }

pub data Row { well: Text, contaminant: Text, unit: Text?, sample: Sample, is_skipped: Bool }

// csv.named_reader would refuse a blank row that isn't as wide as the header.
type Sheet { reader: csv.Reader, names: List<Text> = [] }

// Spreadsheets leave rows of commas.
fn Sheet.is_row_blank(self) -> Bool {
  @reader.row.all(each => each.is_blank() or names.is_empty(each))
}

fn Sheet.read_header(edit self) {
  while @names.is_empty() and @reader.next() {
    if not @is_row_blank() { @names = @reader.row.map(name => names.key(name)) }
  }
}

const line_breaks = ascii_set("\r\n")

// Moves to the next row that isn't blank. A row has to be one line, since two stray quotes, such as
// ditto marks, make one valid cell of all the samples between them.
fn Sheet.next(edit self) -> Bool {
  loop {
    has_row = @reader.next() catch e {
      // An error on a later line means that a cell ran on to there, which is the first mistake.
      if e.line > @reader.line { fail broken_row(self) }
      fail e
    }

    if not has_row { return false }
    if @reader.row.any(each => each.find_in(line_breaks) is not none) { fail broken_row(self) }
    if not @is_row_blank() { return true }
  }
}

fn broken_row(sheet: Sheet) -> Invalid {
  invalid(sheet, "a cell holds a line break: remove the stray quote or the line break")
}

fn read_rows(
  text: Str,
  ignored_columns: [Text],
  codes: Qualifiers,
  to_skip: SkippedTypes,
) -> List<Row> {
  var sheet = Sheet { reader: csv.reader(text, ',') }
  sheet.read_header()

  reads_types = not to_skip.is_empty()
  check_header(sheet, ignored_columns, reads_types)

  var rows = List<Row>(), wells = Spellings {}, contaminants = Spellings {}, first_units = Units {}
  while sheet.next() {
    if sheet.reader.row.size != sheet.names.size {
      fail invalid(sheet, "a row has a different number of cells than the header")
    }

    well = wells.first(cell(sheet, :well))
    contaminant = contaminants.first(cell(sheet, :contaminant))
    unit = first_units.of_row(sheet, contaminant)
    is_skipped =
      reads_types and optional_cell(sheet, :sample_type) is some(name) and to_skip.has(name)
    rows.push(Row { well, contaminant, unit, sample: read_sample(sheet, codes), is_skipped })
  }

  if reads_types and not sheet.names.has(Column.sample_type.heading) {
    fail sample_types.Invalid.no_column
  }

  rows
}

fn check_header(sheet: Sheet, ignored_columns: [Text], reads_types: Bool) {
  named = sheet.names.filter(name => not name.is_empty())
  if Set.of(named).size < named.size { fail invalid(sheet, "two columns have the same name") }

  for column in Column.all {
    if column.is_required and not sheet.names.has(column.heading) {
      fail invalid(sheet, "the header has no \"{column.heading}\" column")
    }
  }

  // An unknown column might flag nondetects, which would then be read as detected results.
  known = Column.all.filter(column => reads_types or column is not :sample_type)
  for name in sheet.names {
    is_ignored = ignored_columns.any(ignored => names.key(ignored) == name)
    if not is_ignored and known.all(column => column.heading != name) {
      fail invalid(
        sheet,
        "unknown column \"{name}\": if it doesn't flag nondetects or otherwise change what a "
          + "result means, pass --ignore-column \"{name}\"",
      )
    }
  }
}

fn read_sample(sheet: Sheet, codes: Qualifiers) -> Sample {
  day = cell(sheet, :date)
  date = time.Date.parse(day) else fail invalid(sheet, "\"{day}\" isn't a date, as YYYY-MM-DD")
  qualifier = read_qualifier(sheet, codes)
  detection_limit = read_detection_limit(sheet)
  outcome = optional_cell(sheet, :result) else ""
  reported = result_cell.read(outcome, qualifier, detection_limit) catch mistake {
    fail invalid(sheet, explain(mistake, outcome))
  }

  Sample { date, reported, qualifier }
}

fn read_qualifier(sheet: Sheet, codes: Qualifiers) -> Meaning {
  code = optional_cell(sheet, :qualifier) else return :plain
  codes.get(code) else fail invalid(
    sheet,
    "unknown qualifier \"{code}\": pass --qualifier \"{code}=MEANING\" to read it as "
      + qualifiers.choices,
  )
}

fn read_detection_limit(sheet: Sheet) -> Concentration? {
  text = try optional_cell(sheet, :detection_limit)
  reading.parse_number(text)
    else fail invalid(sheet, "\"{text}\" isn't a detection limit: write a number above 0")
}

fn explain(mistake: result_cell.Mistake, outcome: Str) -> Text {
  match mistake {
    :empty => "the result is empty"
    :unreadable => "\"{outcome}\" isn't a result: write a number above 0, or for a nondetect, "
      + "< and its detection limit, as in <0.5"
    :no_detection_limit => "\"{outcome}\" isn't a result by itself: a nondetect needs its "
      + "detection limit, as in <0.5 or in a \"detection limit\" column"
    :below_detection_limit => "\"{outcome}\" is below its detection limit: flag it U for a "
      + "nondetect, or J for an estimate"
  }
}

fn cell(sheet: Sheet, column: Column) -> Str {
  optional_cell(sheet, column) else fail invalid(sheet, "the {column.heading} is empty")
}

// Returns none if the cell is empty, or if the file has no such column.
fn optional_cell(sheet: Sheet, column: Column) -> Str? {
  at = try sheet.names.find_where(name => name == column.heading)
  text = unicode.trim(sheet.reader.row[at])
  is_empty = if column.holds_names { names.is_empty(text) } else { text.is_empty() }
  if is_empty { none } else { text }
}

fn invalid(sheet: Sheet, take problem: Text) -> Invalid {
  Invalid { line: sheet.reader.line, problem }
}

// Names that have one key are one name, which is shown as it was first written.
type Spellings { by_key: Map<Text, Text> = Map() }

fn Spellings.first(edit self, name: Str) -> Text { @by_key.get_or_insert(names.key(name), name) }

// A contaminant has one limit, so the units of all its rows have to convert to each other.
type Units { by_contaminant: Map<Text, Text> = Map() }

fn Units.of_row(edit self, sheet: Sheet, contaminant: Str) -> Text? {
  if not sheet.names.has(Column.unit.heading) { return none }

  unit = cell(sheet, :unit)
  first = @by_contaminant.get_or_insert(contaminant, unit)
  if unit != first and units.shift(unit, first) is none {
    fail invalid(sheet, "{contaminant} is in {unit} here, but in {first} on an earlier line")
  }

  unit
}
