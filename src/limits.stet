// The allowed limit of each contaminant, as given on the command line.
import unicode
import ./names
import ./standing { Limit }

pub type Limits { by_key: Map<Text, Given> }

pub const none_given = Limits { by_key: Map() }

// With no unit, a limit is in the unit of its contaminant's results.
pub data Given { argument: Text, value: Limit, unit: Text? }

pub data Invalid { argument: Text, problem: Text }

// Reads arguments such as "benzene=5" or "benzene=5ug/L".
pub fn parse(arguments: [Text]) -> Limits {
  var by_key = Map<Text, Given>()
  for argument in arguments {
    (key, limit) = parse_one(argument)
      else fail Invalid { argument, problem: "expected NAME=VALUE, with a value of 0 or more" }
    if by_key.has(key) {
      fail Invalid { argument, problem: "that contaminant already has a limit" }
    }

    by_key[key] = limit
  }

  Limits { by_key }
}

fn parse_one(argument: Str) -> (Text, Given)? {
  (name, some(value)) = argument.cut_last('=') else return none
  if names.is_empty_or_blank(name) { return none }
  (number, unit) = try cut_unit(value.trim())
  (names.key(name), Given { argument, value: try Limit.of(try number.to_float()), unit })
}

const number_bytes = ascii_set("0123456789.,+-")

// The number takes all that looks like part of one, so a typo such as 1,5 or 1.2.3 isn't a unit.
fn cut_unit(text: Str) -> (Str, Text?)? {
  var end = text.bytes.skip(0, number_bytes)

  // An e starts an exponent in 5e-3, and a unit in 5eq/L.
  if text.bytes[end..] is ['e' | 'E', next, ..] and number_bytes.has(next) {
    end = text.bytes.skip(end + 1, number_bytes)
  }

  if end == text.size { return (text, none) }
  if names.is_empty(text[end..]) { return none }
  (text[..end], "{unicode.trim(text[end..])}")
}

pub fn Limits.get(self, contaminant: Str) -> read Given? { @by_key.get(names.key(contaminant)) }

expect parse(["1,1-DCE = 7", "lead=0"]).get("1,1-dce")?.value == 7.0
expect parse(["lead=0"]).get("zinc") is none
expect parse(["lead=1", "Lead=2"]) fails Invalid { argument: "Lead=2", .. }

expect parse(["vinyl chloride=2", "vinyl\u{a0}chloride=20"]) fails Invalid {
  problem: "that contaminant already has a limit",
  ..,
}

expect parse([each("\u{ad}=1", "\u{200e}\u{a0}=1", "\u{200c}=1")]) fails Invalid { .. }

test "refuses a malformed limit" {
  expect parse([each("lead", "=1", "lead=", "lead=-1", "lead=<1", "lead=nan")]) fails Invalid { .. }
}

test "refuses a malformed number, and doesn't take part of it for a unit" {
  value = each("ug/L", "-1ug/L", "1,5", "1,5ug/L", "1.2.3", "1-2", "1e999", "1e+", "5\u{200b}")
  expect parse(["lead={value}"]) fails Invalid { .. }
}

test "a limit may end in a unit" {
  (text, value, unit) = each<(Str, F64, Text?)>(
    ("5ug/L", 5.0, "ug/L"),
    (" 5.0 \u{a0}ug/L ", 5.0, "ug/L"),
    ("0.5e1ug/L", 5.0, "ug/L"),
    ("5E-3 mg/L as N", 0.005, "mg/L as N"),
    ("5eq/L", 5.0, "eq/L"),
    ("0 1/L", 0.0, "1/L"),
    ("+5.E+3", 5000.0, none),
  )

  argument = "lead={text}"
  expect parse([argument]).get("lead") == Given { argument, value, unit }
}
