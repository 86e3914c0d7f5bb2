// A result as the laboratory reported it, whether or not it may be used.
import ./reading { Concentration, Reading }

pub type Reported =
  | detected(Concentration)
  | below(Concentration)  // A nondetect, with the laboratory's detection limit.
  | empty                 // Only a rejected result may be left empty.

// Reads "12.5", "1.2e-6" or "<0.5". Zero is refused, since it's usually a nondetect in disguise.
pub fn parse(text: Str) -> Reported? {
  number = try parse_number(text.trim_prefix("<").trim())
  if text.starts_with("<") { :below(number) } else { :detected(number) }
}

pub fn parse_number(text: Str) -> Concentration? { Concentration.of(try text.to_float()) }

pub fn Reported.text(self) -> Text {
  match self {
    :detected(value) => "{value}"
    :below(detection_limit) => "<{detection_limit}"
    :empty => "no result"
  }
}

// What it says if it's taken at its word. Sample.reading also looks at the qualifier.
pub fn Reported.at_face_value(self) -> Reading {
  match self {
    :detected(value) => :detected(value)
    :below(detection_limit) => :below(detection_limit)
    :empty => :rejected
  }
}
