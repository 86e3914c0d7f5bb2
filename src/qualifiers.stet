// What the codes in a laboratory's qualifier column mean.
import ./names

pub type Meaning = plain | nondetect | estimated | rejected

// The meanings that the command line gives to a laboratory's own codes.
pub type Qualifiers { by_key: Map<Text, Meaning> }

pub const built_in_only = Qualifiers { by_key: Map() }

pub data Invalid { argument: Text, problem: Text }

// Reads arguments such as "B=J".
pub fn parse(arguments: [Text]) -> Qualifiers {
  var by_key = Map<Text, Meaning>()
  for argument in arguments {
    (key, meaning) = parse_one(argument)
      else fail Invalid { argument, problem: "expected CODE=MEANING, with a meaning of {choices}" }
    if built_in(key) is not none { fail Invalid { argument, problem: "that code is built in" } }
    if by_key.has(key) {
      fail Invalid { argument, problem: "that code already has a meaning" }
    }

    by_key[key] = meaning
  }

  Qualifiers { by_key }
}

fn parse_one(argument: Str) -> (Text, Meaning)? {
  (code, some(meaning)) = argument.cut_last('=') else return none
  if names.is_empty(code) { return none }
  (names.key(code), try chosen(names.key(meaning)))
}

pub fn Qualifiers.get(self, code: Str) -> Meaning? {
  key = names.key(code)
  built_in(key) else @by_key.get(key)
}

table built_in(key: Str) -> Meaning? {
  "u" or "uj" => :nondetect
  "j"         => :estimated
  "r"         => :rejected
  else        => none
}

pub const choices = "U, J, R or none"

table chosen(key: Str) -> Meaning? {
  "u"    => :nondetect
  "j"    => :estimated
  "r"    => :rejected
  "none" => :plain
  else   => none
}
