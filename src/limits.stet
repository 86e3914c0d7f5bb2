// The allowed limit of each contaminant, as given on the command line.
import ./names
import ./standing { Limit }

pub type Limits { by_key: Map<Text, Limit> }

pub data Invalid { argument: Text, problem: Text }

// Reads arguments such as "benzene=5".
pub fn parse(arguments: [Text]) -> Limits {
  var by_key = Map<Text, Limit>()
  for argument in arguments {
    (key, limit) = parse_one(argument)
      else fail Invalid { argument, problem: "expected NAME=VALUE, with a value of 0 or more" }
    if by_key.has(key) {
      fail Invalid { argument, problem: "that contaminant already has a limit" }
    }

    by_key[key] = limit
  }

  Limits { by_key }
}

fn parse_one(argument: Str) -> (Text, Limit)? {
  (name, some(value)) = argument.cut_last('=') else return none
  if name.is_blank() or names.is_empty(name) { return none }
  (names.key(name), try Limit.of(try value.trim().to_float()))
}

pub fn Limits.get(self, contaminant: Str) -> Limit? { @by_key.get(names.key(contaminant)) }

expect parse(["1,1-DCE = 7", "lead=0"]).get("1,1-dce") == 7.0
expect parse(["lead=0"]).get("zinc") is none
expect parse(["lead=1", "Lead=2"]) fails Invalid { argument: "Lead=2", .. }

expect parse(["vinyl chloride=2", "vinyl\u{a0}chloride=20"]) fails Invalid {
  problem: "that contaminant already has a limit",
  ..,
}

expect parse([each("\u{ad}=1", "\u{200e}\u{a0}=1", "\u{200c}=1")]) fails Invalid { .. }

test "refuses a malformed limit" {
  expect parse([each("lead", "=1", "lead=", "lead=-1", "lead=<1", "lead=nan")]) fails Invalid { .. }
}
