// Lays out the report, and words what was found.
import printf
import unicode
import ./entry { Entry }
import ./limit_check { Lists }
import ./recent
import ./review { Review }
import ./sample { Sample, dates_of }
import ./trend { Alpha, Shortage, Trend, Verdict }

pub fn write(entries: [Entry], alpha: Alpha, is_skipping: Bool = false) -> Text {
  var text = "Mann-Kendall trend test, two-sided, at significance level {alpha}\n"
  if is_skipping { text.add(skipped_counts(entries)) }
  text.add("\n" + summary(entries))
  for entry in entries { text.add(details(entry, alpha)) }

  text
}

fn skipped_counts(entries: [Entry]) -> Text {
  line = "Rows skipped by sample type: {entries.sum(entry => entry.series.skipped_samples.size)}\n"
  over = entries.sum(entry => entry.skipped_lists.over.size)
  inconclusive = entries.sum(entry => entry.skipped_lists.inconclusive.size)
  rejected = entries.sum(entry => entry.skipped_lists.rejected.size)
  if over + inconclusive + rejected == 0 { return line }

  line
    + "Of those, listed below but not counted in the table: "
    + "{over} over the limit, {inconclusive} inconclusive, {rejected} rejected\n"
}

fn summary(entries: [Entry]) -> Text {
  has_rejected = entries.any(entry => not entry.review.lists.rejected.is_empty())
  var titles: List<Text> = [
    "Well", "Contaminant", "Limit", "Samples", "Nondetects", "Over", "Inconclusive",
  ]
  if has_rejected { titles.push("Rejected") }

  var rows: List<List<Text>> = [titles + ["Trend"]]
  for entry in entries {
    samples = entry.series.samples
    if samples.is_empty() { continue }

    var cells: List<Text> = [
      entry.series.well,
      entry.series.contaminant,
      limit_text(entry),
      "{samples.size}",
      "{samples.count(sample => sample.reading() is :below(_))}",
      "{entry.review.lists.over.size}",
      "{entry.review.lists.inconclusive.size}",
    ]

    if has_rejected { cells.push("{entry.review.lists.rejected.size}") }
    cells.push(label(entry.review.verdict))
    rows.push(cells)
  }

  unicode.format_table(rows, List.filled_by(titles.size, at => if at < 2 { :left } else { :right }))
}

fn details(entry: Entry, alpha: Alpha) -> Text {
  lists = listed_results(entry.review.lists, entry.skipped_lists)
  if entry.series.samples.is_empty() {
    if lists.is_empty() { return "" }
    return "\n" + heading(entry) + lists + "  Every row was skipped, so there's no trend test.\n"
  }

  limit_details = if lists.is_empty() { "  Every result is within the limit.\n" } else { lists }
  "\n" + heading(entry) + limit_details + trend_details(entry, alpha) + cutoff_note(entry.review)
}

fn heading(entry: Entry) -> Text {
  series = entry.series
  title = "{series.well}, {series.contaminant} (limit {limit_text(entry)})"
  printf.replace_control_chars(title) + "\n"
}

fn limit_text(entry: Entry) -> Text {
  if entry.series.unit is some(unit) { "{entry.limit} {unit}" } else { "{entry.limit}" }
}

fn listed_results(counted: Lists, skipped: Lists) -> Text {
  inconclusive = "Inconclusive, as the detection limit is above the allowed limit"
  list("OVER THE LIMIT", counted.over, skipped.over)
    + list(inconclusive, counted.inconclusive, skipped.inconclusive)
    + list("Rejected, and not used", counted.rejected, skipped.rejected)
}

fn list(title: Str, counted: [Sample], skipped: [Sample]) -> Text {
  if counted.is_empty() and skipped.is_empty() { return "" }

  var text = "  {title}:\n"
  for sample in counted { add_result(edit text, sample, "") }
  for sample in skipped { add_result(edit text, sample, " (skipped)") }
  text
}

fn add_result(edit text: Text, sample: Sample, mark: Str) {
  estimated: Str = if sample.estimate() is none { "" } else { " (estimated)" }
  text.add("    {sample.date}  {sample.reported.text()}{estimated}{mark}\n")
}

fn trend_details(entry: Entry, alpha: Alpha) -> Text {
  reviewed = entry.review
  dates = dates_of(entry.series.samples)
  (some(first), some(last)) = (dates.min(), dates.max()) else panic("a sample remains")
  period = "from {first} to {last}"

  var text = "  Trend: {label(reviewed.verdict)}"
  if reviewed.verdict is :insufficient(shortage) { text.add(", as {explain(shortage)}") }
  text.add("\n")
  if reviewed.lowest == reviewed.highest { return text + workings(reviewed.highest, period, alpha) }

  for (end, found) in [("highest", reviewed.highest), ("lowest", reviewed.lowest)] {
    text.add("    Each date's {end} result {finding(found.verdict)}:\n")
    for line in workings(found, period, alpha).lines() { text.add("  {line}\n") }
  }

  text
}

fn cutoff_note(reviewed: Review) -> Text {
  cutoff = reviewed.cutoff else return ""
  "    Results up to {cutoff} count as nondetects, as an estimate is below a detection limit.\n"
}

fn workings(found: Trend, period: Str, alpha: Alpha) -> Text {
  pairs = found.pairs
  var text = "    Dates: {found.dates} {period}, {found.usable} usable, {found.detected} detected\n"
  if found.verdict is :insufficient(:too_few_to_test) { return text }

  text.add("    Pairs: {pairs.rises} rising, {pairs.falls} falling, ")
  text.add("{pairs.ties} tied, {pairs.uncertain} uncertain\n")
  text.add("    Score: {pairs.score()}, variance {found.variance.to_fixed(2)}, ")
  text.add("{p_text(found.chance.p, alpha)} ({found.chance.method.label})\n")
  text
}

// Gives four places, unless rounding would show zero or cross the significance level.
fn p_text(p: F64, alpha: Alpha) -> Text {
  if p < 0.0001 and p <= alpha { return "p < 0.0001" }
  rounded = p.round_to(4)
  is_faithful = rounded > 0.0 and (rounded <= alpha) == (p <= alpha)
  if is_faithful { "p = {rounded.to_fixed(4)}" } else { "p = {p}" }
}

fn explain(shortage: Shortage) -> Text {
  match shortage {
    :too_few_to_test => "the test needs {trend.min_usable_to_test} usable dates, {trend.min_detected_to_test} detected"
    :too_few_for_no_trend => "finding no trend needs {trend.min_usable_for_no_trend} usable dates"
    :mostly_uncertain_with_rejected => "nondetects or rejected results hide the order of most pairs"
    :mostly_uncertain => "nondetects hide the order of most pairs"
    :alpha_out_of_reach => "even a steady rise would not be significant at this level"
    :nothing_recent => "none of the last {recent.dates} dates is usable"
    :recent_skipped => "recent dates have only skipped rows"
    :recent_limits_high => "recent detection limits are above most detected results"
    :ends_disagree => "each date's highest and lowest results give different verdicts"
  }
}

// What one of the two tests found. It avoids the labels, so a search for one finds only verdicts.
fn finding(verdict: Verdict) -> Text {
  match verdict {
    :increasing => "shows a rise"
    :decreasing => "shows a fall"
    :no_trend => "shows neither a rise nor a fall"
    :insufficient(shortage) => "tells too little, as {explain(shortage)}"
  }
}

table label(verdict: Verdict) -> Str {
  :increasing      => "INCREASING"
  :decreasing      => "decreasing"
  :no_trend        => "no trend found"
  :insufficient(_) => "insufficient data"
}
