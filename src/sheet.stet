// Walks a CSV file that has a header, one row at a time. It knows nothing of samples.
import csv
import unicode
import ./names

// A mistake in the file.
pub data Invalid { line: Size, problem: Text }

// csv.named_reader would refuse a blank row that isn't as wide as the header.
pub type Sheet {
  reader: csv.Reader,
  pub readonly headings: List<Text> = [],  // The key of each column's name.
}

// Moves to the header, which is the first row that isn't blank. A blank file has no headings.
pub fn Sheet.new(text: Str) -> Sheet {
  var sheet = Sheet { reader: csv.reader(text, ',') }
  while sheet.headings.is_empty() {
    has_row = sheet.reader.next() catch e { fail not_csv(e) }
    if not has_row { break }
    if not sheet.is_row_blank() {
      sheet.headings = sheet.reader.row.map(name => names.key(name))
    }
  }

  sheet
}

const line_breaks = ascii_set("\r\n")

// Moves to the next row that isn't blank. A row has to be one line, since two stray quotes, such as
// ditto marks, make one valid cell of all the samples between them.
pub fn Sheet.next(edit self) -> Bool {
  loop {
    has_row = @reader.next() catch e {
      // An error on a later line means that a cell ran on to there, which is the first mistake.
      if e.line > @reader.line { fail @broken_row() }
      fail not_csv(e)
    }

    if not has_row { return false }
    if @reader.row.any(each => each.find_in(line_breaks) is not none) { fail @broken_row() }
    if @is_row_blank() { continue }
    if @reader.row.size != @headings.size {
      fail @invalid("a row has a different number of cells than the header")
    }

    return true
  }
}

// Returns this row's cell without the spaces around it, or none if the file has no such column.
pub fn Sheet.cell(self, heading: Str) -> Str? {
  at = try @headings.find_where(each => each == heading)
  unicode.trim(@reader.row[at])
}

// Returns a mistake on this row's line.
pub fn Sheet.invalid(self, take problem: Text) -> Invalid {
  Invalid { line: @reader.line, problem }
}

// Spreadsheets leave rows of commas.
fn Sheet.is_row_blank(self) -> Bool { @reader.row.all(each => names.is_empty_or_blank(each)) }

fn Sheet.broken_row(self) -> Invalid {
  @invalid("a cell holds a line break: remove the stray quote or the line break")
}

fn not_csv(e: csv.ParseError) -> Invalid { Invalid { line: e.line, problem: "{e.kind.message()}" } }
