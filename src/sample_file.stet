// Reads a CSV file of samples into a series for each well and contaminant.
import ./conversion
import ./limits { Limits }
import ./rows { Settings, read_rows }
import ./sample_types
import ./series { Series }
import ./sheet { Invalid }

// Skipped rows are read, checked and converted like the others, and only then set apart.
pub fn parse(
  bytes: [u8],
  settings: Settings = Settings {},
  allowed: Limits = limits.none_given,
) -> List<Series> {
  text = bytes.utf8() else fail first_mistake_in_bad_text(bytes, settings)
  var rows = read_rows(text, settings)
  if rows.is_empty() {
    fail Invalid { line: 1, problem: "there are no samples below the header" }
  }

  if rows.all(row => row.is_skipped) {
    fail Invalid { line: 1, problem: "every row below the header is skipped by its sample type" }
  }

  conversion.to_units_of_limits(edit rows, allowed)
  series.gather(rows)
}

// That's the first line that isn't UTF-8, unless there's another mistake above it.
fn first_mistake_in_bad_text(bytes: [u8], settings: Settings) -> Invalid {
  at = bytes.split('\n').list().find_where(line => line.utf8() is none)
    else panic("valid lines make valid text")
  not_utf8 = Invalid { line: at + 1, problem: "the text isn't UTF-8: save the file as CSV UTF-8" }

  _ = read_rows(bytes.utf8_lossy(), settings) catch failure {
    other = match failure {
      Invalid(e) => e
      sample_types.Invalid(_) => not_utf8
    }

    if other.line < not_utf8.line { return other }
  }

  not_utf8
}
