// Judges each series against its limit, which gives all that the report says of it.
import ./limit_check { Lists }
import ./limits { Limits }
import ./review { Review }
import ./sample { dates_of }
import ./series { Series }
import ./standing { Limit }
import ./trend { Alpha }

// Only the remaining samples are reviewed and counted. But skipping a row mustn't hide that it's
// over the limit, inconclusive or rejected, so the skipped ones have lists of their own.
pub data Entry { series: read Series, limit: Limit, review: Review, skipped_lists: Lists }

pub data MissingLimits { contaminants: List<Text> }

pub fn judge_all(all: [Series], allowed: Limits, alpha: Alpha) -> List<Entry> {
  var entries = List<Entry>(), missing = List<Text>()
  for series in all {
    if allowed.get(series.contaminant) is some(given) {
      entries.push(Entry(series, given.value, alpha))
    } else {
      missing.push_unique(series.contaminant)
    }
  }

  if not missing.is_empty() { fail MissingLimits { contaminants: missing } }

  entries
}

fn Entry.new(series: Series, limit: Limit, alpha: Alpha) -> Entry {
  // Only a skipped row's date has any part in a trend's verdict.
  claim identical(
    result.review,
    review.of(series.samples, limit, alpha, dates_of(series.skipped_samples)),
  )
  claim result.skipped_lists.are_those_of(series.skipped_samples, limit)

  // Skipping never hides water that may really be over the limit, or a rejected result.
  claim every sample in series.skipped_samples {
    every truth: F64 {
      if sample.reading().allows(truth) and truth > limit { result.skipped_lists.has(sample) }
    }
  }

  claim every sample in series.skipped_samples {
    if sample.qualifier is :rejected { result.skipped_lists.rejected.has(sample) }
  }

  Entry {
    series,
    limit,
    review: review.of(series.samples, limit, alpha, dates_of(series.skipped_samples)),
    skipped_lists: limit_check.of(series.skipped_samples, limit),
  }
}
