import random
import time
import ./sample { Sample }

const header = "well,contaminant,date,result\n"

fn outline(text: Str) -> List<Text> {
  parse(text).map(series => "{series.well} {series.contaminant} {series.samples.size}")
}

test "reads a file as a spreadsheet saves it" {
  text = "\u{feff}Result, Date ,Well,Contaminant\r\n < 0.5 ,2020-02-29,MW-1,\"1,1-DCE\"\r\n,,,\r\n"
  date = time.Date.of(2020, 2, 29) else panic("2020 is a leap year")
  samples: List<Sample> = [Sample { date, reported: :below(0.5) }]
  expect parse(text) == [Series { well: "MW-1", contaminant: "1,1-DCE", unit: none, samples }]
}

test "gathers samples by well and contaminant, whatever their case" {
  rows = ["B,Lead", "A,zinc", "b,ZINC", "B ,lead", "a,lead"].map(row => "{row},2020-01-01,1\n")
  expect outline(header + rows.join("")) == ["B Lead 2", "B zinc 1", "A zinc 1", "A Lead 1"]
}

test "skips a blank row of any width, wherever it is" {
  blank = each("", "  ", "\u{200c},\u{200d}", ",", ",,,", " , ,,,,") + "\n"
  row = "A,lead,2020-01-01,1\n"
  expect outline(blank + header + blank + row + blank + row + blank) == ["A lead 2"]
}

test "a row with only one cell filled in isn't blank" {
  expect refusal(header + each("A", "A,,,", ",lead,,", ",,2020-01-01,", ",,,99", ",,,,99"))
    .starts_with("2: ")
}

fn parse_ignoring(text: [u8], ignored_columns: [Text]) -> List<Series> {
  parse(text, Settings { ignored_columns })
}

fn refusal(text: [u8], ignored_columns: [Text] = []) -> Text {
  _ = parse_ignoring(text, ignored_columns) catch Invalid(e) { return "{e.line}: {e.problem}" }
  "accepted"
}

test "refuses a header that it doesn't understand, or one with no samples" {
  expect refusal("") == `1: the header has no "well" column`
  expect refusal("well,contaminant,result\n") == `1: the header has no "date" column`
  expect refusal("well,contaminant,date,result,flag\n").starts_with(`1: unknown column "flag"`)
  expect refusal("well,contaminant,date,result,Result\n") == "1: two columns have the same name"
  expect refusal(header) == "1: there are no samples below the header"
}

test "refuses a bad row, and gives its line" {
  start = header + "A,lead,2020-01-01,1\n\n"
  expect refusal(start + " ,lead,2020-01-02,1") == "4: the well is empty"
  expect refusal(start + "A,lead,2020-01-02,") == "4: the result is empty"
  expect refusal(start + "A,lead,2021-02-29,1") == `4: "2021-02-29" isn't a date, as YYYY-MM-DD`
  expect refusal(start + "A,lead,2020-01-02,ND").starts_with(`4: "ND" isn't a result`)
  expect refusal(start + "A,lead,2020-01-02,0").starts_with(`4: "0" isn't a result`)
  expect refusal(start + each("A,lead,2020-01-02", "A,lead,2020-01-02,1,5", "A,\"lead"))
    .starts_with("4: ")
}

test "reads the detection limit column, even if it's named as one to ignore" {
  text = "well,contaminant,date,result,Detection  Limit\n"
    + ["ND,2", "<1, 4 ", "<3,", "5,4"].map(cells => "A,lead,2020-01-01,{cells}\n").join("")
  all = parse_ignoring(text, [each("note", "detection limit")])
  expect all[0].samples.map(sample => sample.reported.text()) == ["<2", "<4", "<3", "5"]
}

test "refuses a detection limit that isn't a number above 0, on any row" {
  limit = each("0", "-1", "<1", "ND", "1 ug/L", "1e999", "\u{200b}")
  start = "well,contaminant,date,result,detection limit\nA,lead,2020-01-01,"
  expect refusal(start + "{each("ND", "<1", "1")},{limit}")
    == "2: \"{limit}\" isn't a detection limit: write a number above 0"
}

test "a column named detection_limit is still an unknown one" {
  text = "well,contaminant,date,result,detection_limit\nA,lead,2020-01-01,<1,5"
  expect refusal(text).starts_with(`1: unknown column "detection_limit"`)
  expect parse_ignoring(text, ["detection_limit"])[0].samples[0].reported == :below(1.0)
}

test "a name with nothing visible is empty" {
  name = each("\u{200b}", "\u{ad}", "\u{200e} \u{feff}\u{a0}\u{2060}\u{200f}")
  start = "well,contaminant,date,result,unit\n"
  expect refusal(start + "{name},lead,2020-01-01,1,ug/L") == "2: the well is empty"
  expect refusal(start + "A,{name},2020-01-01,1,ug/L") == "2: the contaminant is empty"
  expect refusal(start + "A,lead,2020-01-01,1,{name}") == "2: the unit is empty"

  // As with empty ones, a row of such names is skipped, and two columns may have them.
  blank = "{name},{name},,\n"
  expect outline(blank + header + blank + "A,lead,2020-01-01,1") == ["A lead 1"]
  expect parse_ignoring("{name},{name},{header},,A,lead,2020-01-01,1", [""]).size == 1
}

test "two ditto marks don't swallow the sample between them" {
  text = "well,contaminant,date,result,note\nA,lead,2019-01-01,1,dry\n"
    + "A,lead,2020-01-01,1,\"\nA,lead,2021-01-01,99,\"\n"
  expect parse_ignoring(text, ["note"]) fails Invalid { line: 3, .. }
}

test "wherever two stray quotes fall, a file is refused or has a sample for each line" {
  lines: List<List<Text>> = [
    ["well", "contaminant", "date", "result", "unit", "note"],
    ["A", "Pb", "2019-01-01", "1", "u", ""],
    ["A", "Pb", " 2020-01-01 ", "99", "u", "dry"],
    ["B", "Zn", "2021-01-01", "<1", "u", ""],
  ]

  first_column = each(0..6)
  line_end = each("\n", "\r\n")
  text = lines
    .map(cells => (cells[first_column..] + cells[..first_column]).join(",") + line_end)
    .join("")
  expect parse_ignoring(text, ["note"]).sum(series => series.samples.size) == 3

  for close in 0..=text.size {
    for open in 0..=close {
      damaged = text[..open] + "\"" + text[open..close] + "\"" + text[close..]
      all = parse_ignoring(damaged, ["note"]) catch _ { continue }
      expect all.sum(series => series.samples.size) == 3
    }
  }
}

test "however a file is mistyped, each line that isn't blank is one sample or stops the run" {
  columns = ["well", "contaminant", "date", "result", "lab", "method", "sampler"]
  intended = ["A", "lead", "2020-01-01", "60", "Acme", "8260", "JS"]
  slips = ["\"", "\"", "\"", "\"\"", "\"x", "x\"", "\"x,x\"", "", "2020-1-1"]
  line_ends = ["\n", "\n", "\r\n", "\r"]
  var rng = random.new(2027), order = List.filled_by(columns.size, at => at), accepted = 0
  for _ in 0..30_000 {
    rng.shuffle(edit order)
    tenths_mistyped = rng.below(5)
    var text = order.map(at => columns[at]).join(","), filled_lines = 0
    for _ in 0..2 + rng.below(2) {
      var cells = order.map(at => intended[at])
      for edit each in cells {
        if rng.below(10) < tenths_mistyped { each = slips[rng.below(slips.size)] }
      }

      if rng.below(8) == 0 { cells.truncate(1) }
      if cells.any(each => each != "" and each != "\"\"") { filled_lines += 1 }
      text.add(line_ends[rng.below(line_ends.size)] + cells.join(","))
    }

    all = parse_ignoring(text, ["lab", "method", "sampler"]) catch _ { continue }
    expect (text, all.sum(series => series.samples.size)) == (text, filled_lines)
    accepted += 1
  }

  expect accepted >= 1000
}

const noted_row = "well,contaminant,date,result,note\nA,lead,2020-01-01,1,"
const line_break = "a cell holds a line break: remove the stray quote or the line break"

test "a note may have commas, dates and quotes, but not several lines" {
  note = each("Copied from A,lead,2020-01-01,1,dry", `2"" casing`)
  expect refusal(noted_row + "\"{note}\"\n", ["note"]) == "accepted"

  broken = each(
    "Resampled on\n2020-03-01",
    "Cold, wet, windy.\nPump failed, so bailed, purged, and sampled on 2020-01-01",
    "dry\r\n",
    "cloudy\rresampled",
  )

  expect refusal(noted_row + "\"{broken}\"\n", ["note"]) == "2: {line_break}"
}

test "a line break is its row's first mistake, even if the row is blank or isn't valid CSV" {
  row = each(
    concat(["\"\n\",,,"]),
    concat(["\"A\nB\",lead"]),
    concat(["A,lead,2020-01-01,\"1\n\""]),
    concat(["\",lead,2020-01-01,1\nA,\"1,1-DCE\",2020-01-01,1"]),
    concat(["\"A\n", [0xe9], "\",lead,2020-01-01,1"]),
  )

  expect refusal(concat([header, "A,lead,2019-01-01,1\n\n", row])) == "4: {line_break}"
}

test "a heading may have a line break" {
  text = "well,contaminant,date,result,\"detection\nlimit\"\nA,lead,2020-01-01,ND,2"
  expect parse(text)[0].samples[0].reported == :below(2.0)
}

test "refuses text that isn't UTF-8" {
  expect parse(concat([header, "A,l", [0xe9], "ad,2020-01-01,1\n"])) fails Invalid { line: 2, .. }
}

test "the first mistake is the one reported, whichever two a file has" {
  mistakes: List<List<u8>> = [
    concat(["A,l", [0xe9], "ad,2020-01-01,1\n"]),
    concat(["A,lead,2020-01-01,1", [0xb5], "\n"]),
    concat(["A,lead,2020-01-01,ND\n"]),
    concat(["A,lead,2020-01-01\n"]),
    concat(["A,\"lead\"x,2020-01-01,1\n"]),
  ]

  at = each(0..mistakes.size)
  alone = refusal(concat([header, mistakes[at]]))
  expect alone.starts_with("2: ") and alone.contains("UTF-8") == (at < 2)
  expect refusal(concat([header, mistakes[at], mistakes[each(0..mistakes.size)]])) == alone
}

test "refuses a contaminant in two units that don't convert, even in different wells" {
  start = "well,contaminant,date,result,unit\nA,lead,2020-01-01,1,ug/L\nA,zinc,2020-01-01,1,mg/L\n"
  expect refusal(start + "B,lead,2020-01-01,1,{each("UG/L", "mg/L")}") == "accepted"
  expect refusal(start + "B,lead,2020-01-01,1,") == "4: the unit is empty"
  expect refusal(start + "B,Lead,2020-01-01,1,mg/kg")
    == "4: lead is in mg/kg here, but in ug/L on an earlier line"
}

const typed_header = "well,contaminant,date,result,unit,Sample Type\n"

fn skipping_fd(text: [u8], ignored_columns: [Text] = []) -> List<Series> {
  parse(text, Settings { ignored_columns, to_skip: sample_types.parse(["FD"]) })
}

test "sets skipped rows apart, but takes the order and spelling of names from them too" {
  text = typed_header + """
    b,ZINC,2020-01-01,1,UG/L,fd
    A,lead,2020-01-01,2,ug/L,
    B,lead,2020-01-01,3,ug/L,\u{200b}
    B,zinc,2020-01-01,4,ug/L,N
    C,lead,2020-01-01,5,ug/L,FD
    """

  found = skipping_fd(text, [each("note", "sample type")]).map(series => {
    (kept, skipped) = (results(series.samples), results(series.skipped_samples))
    "{series.well} {series.contaminant} {kept}/{skipped}"
  })

  expect found == ["b ZINC 4/1", "b lead 3/", "A lead 2/", "C lead /5"]
}

fn results(samples: [Sample]) -> Text { samples.map(sample => sample.reported.text()).join(" ") }

test "with no type to skip, the sample type is an unknown column" {
  text = typed_header + "A,lead,2020-01-01,1,ug/L,FD"
  expect refusal(text).starts_with(`1: unknown column "sample type"`)
  expect parse_ignoring(text, ["sample type"])[0].samples.size == 1
}

test "a mistake in a skipped row is refused like any other" {
  row = each(
    concat([",lead,2020-01-01,1,ug/L"]),
    concat(["A,lead,2020-02-30,1,ug/L"]),
    concat(["A,lead,2020-01-01,0,ug/L"]),
    concat(["A,lead,2020-01-01,1,mg/kg"]),
    concat(["A,lead,2020-01-01,1,", [0xb5], "g/L"]),
  )

  text = concat([typed_header, "A,lead,2020-01-01,1,ug/L,N\n", row, ",FD\n"])
  expect skipping_fd(text) fails Invalid { line: 3, .. }
}

test "skipping needs the column, and a row that remains" {
  row = "A,lead,2020-01-01,1"
  expect skipping_fd(header + row) fails sample_types.Invalid.no_column
  expect skipping_fd(concat([header, row, [each<u8>('x', 0xe9)]])) fails Invalid { line: 2, .. }
  expect skipping_fd(typed_header + row + ",ug/L,FD") fails Invalid { line: 1, .. }
}
