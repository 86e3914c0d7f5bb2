// Reviews every series, and lays out the report.
import unicode
import ./limits { Limits }
import ./review { Review }
import ./sample_file { Series }
import ./standing { Limit }
import ./trend { Alpha, Verdict }

pub data MissingLimits { contaminants: List<Text> }

data Entry { series: read Series, limit: Limit, review: Review }

pub fn write(all: [Series], allowed: Limits, alpha: Alpha) -> Text {
  var entries = List<Entry>(), missing = List<Text>()
  for series in all {
    if allowed.get(series.contaminant) is some(limit) {
      entries.push(Entry { series, limit, review: review.of(series.samples, limit, alpha) })
    } else {
      missing.push_unique(series.contaminant)
    }
  }

  if not missing.is_empty() { fail MissingLimits { contaminants: missing } }

  "Mann-Kendall trend test, two-sided, at significance level {alpha}\n\n" + summary(entries)
}

fn summary(entries: [Entry]) -> Text {
  var rows: List<List<Text>> = [
    ["Well", "Contaminant", "Limit", "Samples", "Nondetects", "Over", "Inconclusive", "Trend"],
  ]

  for entry in entries {
    samples = entry.series.samples
    rows.push([
      entry.series.well,
      entry.series.contaminant,
      "{entry.limit}",
      "{samples.size}",
      "{samples.count(sample => sample.reading is :below(_))}",
      "{entry.review.over.size}",
      "{entry.review.inconclusive.size}",
      label(entry.review.trend.verdict),
    ])
  }

  unicode.format_table(rows, [:left, :left, :right, :right, :right, :right, :right])
}

table label(verdict: Verdict) -> Str {
  :increasing      => "INCREASING"
  :decreasing      => "decreasing"
  :no_trend        => "no trend found"
  :insufficient(_) => "insufficient data"
}
