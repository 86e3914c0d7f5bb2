// Checks a file's header, and reads each line below it as one sample.
import time
import ./names
import ./qualifiers { Meaning, Qualifiers }
import ./reading { Concentration }
import ./reported
import ./result_cell
import ./sample { Sample }
import ./sample_types { SkippedTypes }
import ./sheet { Sheet }
import ./units

pub data Row { well: Text, contaminant: Text, unit: Text?, sample: Sample, is_skipped: Bool }

// What the command line says about how to read the file.
pub data Settings {
  ignored_columns: List<Text> = [],
  codes: Qualifiers = qualifiers.built_in_only,
  to_skip: SkippedTypes = sample_types.none_given,
}

pub fn Settings.is_skipping(self) -> Bool { not @to_skip.is_empty() }

table Column      | heading: Str      | is_required: Bool | holds_names: Bool {
  well            | "well"            | true              | true
  contaminant     | "contaminant"     | true              | true
  date            | "date"            | true              | false
  result          | "result"          | true              | false
  unit            | "unit"            | false             | true
  qualifier       | "qualifier"       | false             | true
  detection_limit | "detection limit" | false             | false
  sample_type     | "sample type"     | false             | true
}

pub fn read_rows(text: Str, settings: Settings) -> List<Row> {
  var sheet = Sheet(text)
  check_header(sheet, settings)

  var rows = List<Row>(), wells = Spellings {}, contaminants = Spellings {}, first_units = Units {}
  while sheet.next() {
    well = wells.first(cell(sheet, :well))
    contaminant = contaminants.first(cell(sheet, :contaminant))
    unit = first_units.of_row(sheet, contaminant)
    sample = read_sample(sheet, settings.codes)
    is_skipped = settings.is_skipping()
      and optional_cell(sheet, :sample_type) is some(name)
      and settings.to_skip.has(name)
    rows.push(Row { well, contaminant, unit, sample, is_skipped })
  }

  if settings.is_skipping() and not sheet.headings.has(Column.sample_type.heading) {
    fail sample_types.Invalid.no_column
  }

  rows
}

fn check_header(sheet: Sheet, settings: Settings) {
  named = sheet.headings.filter(name => not name.is_empty())
  if Set.of(named).size < named.size { fail sheet.invalid("two columns have the same name") }

  for column in Column.all {
    if column.is_required and not sheet.headings.has(column.heading) {
      fail sheet.invalid("the header has no \"{column.heading}\" column")
    }
  }

  // An unknown column might flag nondetects, which would then be read as detected results.
  known = Column.all.filter(column => settings.is_skipping() or column is not :sample_type)
  for name in sheet.headings {
    is_ignored = settings.ignored_columns.any(ignored => names.key(ignored) == name)
    if not is_ignored and known.all(column => column.heading != name) {
      fail sheet.invalid(
        "unknown column \"{name}\": if it doesn't flag nondetects or otherwise change what a "
          + "result means, pass --ignore-column \"{name}\""
      )
    }
  }
}

fn read_sample(sheet: Sheet, codes: Qualifiers) -> Sample {
  day = cell(sheet, :date)
  date = time.Date.parse(day) else fail sheet.invalid("\"{day}\" isn't a date, as YYYY-MM-DD")
  qualifier = read_qualifier(sheet, codes)
  detection_limit = read_detection_limit(sheet)
  outcome = optional_cell(sheet, :result) else ""
  reported = result_cell.read(outcome, qualifier, detection_limit) catch mistake {
    fail sheet.invalid(explain(mistake, outcome))
  }

  Sample { date, reported, qualifier }
}

fn read_qualifier(sheet: Sheet, codes: Qualifiers) -> Meaning {
  code = optional_cell(sheet, :qualifier) else return :plain
  codes.get(code) else fail sheet.invalid(
    "unknown qualifier \"{code}\": pass --qualifier \"{code}=MEANING\" to read it as "
      + qualifiers.choices
  )
}

fn read_detection_limit(sheet: Sheet) -> Concentration? {
  text = try optional_cell(sheet, :detection_limit)
  reported.parse_number(text)
    else fail sheet.invalid("\"{text}\" isn't a detection limit: write a number above 0")
}

fn explain(mistake: result_cell.Mistake, outcome: Str) -> Text {
  match mistake {
    :empty => "the result is empty"
    :unreadable => "\"{outcome}\" isn't a result: write a number above 0, or for a nondetect, "
      + "< and its detection limit, as in <0.5"
    :no_detection_limit => "\"{outcome}\" isn't a result by itself: a nondetect needs its "
      + "detection limit, as in <0.5 or in a \"detection limit\" column"
    :below_detection_limit => "\"{outcome}\" is below its detection limit: flag it U for a "
      + "nondetect, or J for an estimate"
  }
}

fn cell(sheet: Sheet, column: Column) -> Str {
  optional_cell(sheet, column) else fail sheet.invalid("the {column.heading} is empty")
}

// Returns none if the cell is empty, or if the file has no such column.
fn optional_cell(sheet: Sheet, column: Column) -> Str? {
  text = try sheet.cell(column.heading)
  is_empty = if column.holds_names { names.is_empty(text) } else { text.is_empty() }
  if is_empty { none } else { text }
}

// Names that have one key are one name, which keeps the spelling that it first had.
type Spellings { by_key: Map<Text, Text> = Map() }

fn Spellings.first(edit self, name: Str) -> Text { @by_key.get_or_insert(names.key(name), name) }

// A contaminant has one limit, so the units of all its rows have to convert to each other.
type Units { by_contaminant: Map<Text, Text> = Map() }

fn Units.of_row(edit self, sheet: Sheet, contaminant: Str) -> Text? {
  if not sheet.headings.has(Column.unit.heading) { return none }

  unit = cell(sheet, :unit)
  first = @by_contaminant.get_or_insert(contaminant, unit)
  if unit != first and units.shift(unit, first) is none {
    fail sheet.invalid("{contaminant} is in {unit} here, but in {first} on an earlier line")
  }

  unit
}
