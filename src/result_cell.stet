// Works out what a row's result cell means, given the rest of its row.
import ./qualifiers { Meaning }
import ./reading { Concentration }
import ./reported { Reported }

pub type Mistake = empty | unreadable | no_detection_limit | below_detection_limit

pub fn read(text: Str, qualifier: Meaning, detection_limit: Concentration?) -> Reported {
  // A result that's flagged as a nondetect, or written as one, is never treated as detected.
  spec is_nd = text.equals_no_case_ascii("ND")
  spec is_nondetect = qualifier is :nondetect or text.starts_with("<") or is_nd
  claim if succeeds { (result is :below(_)) == is_nondetect }

  // Its detection limit is the higher of the two numbers that a row may have.
  spec number = if is_nd { none } else { reported.parse(text)?.at_face_value().rank().0 }
  claim if succeeds and result is :below(bound) {
    (bound == number or bound == detection_limit)
      and bound >= (number else 0.0)
      and bound >= (detection_limit else 0.0)
  }

  // Any other result is what it would be with no qualifier and no detection limit.
  claim if succeeds and not is_nondetect { result == (reported.parse(text) else :empty) }

  // Nothing passes as a plain measurement that its own row says couldn't have been measured.
  claim if succeeds and result is :detected(value) and detection_limit is some(limit) {
    value >= limit or qualifier is :estimated | :rejected
  }

  // No other result is refused for that.
  claim if fails Mistake.below_detection_limit {
    qualifier is :plain
      and not is_nondetect
      and number is some(value)
      and detection_limit is some(limit)
      and value < limit
  }

  if qualifier is :rejected and text.is_empty() { return :empty }

  is_flagged = qualifier is :nondetect
  is_placeholder = is_flagged and (text.is_empty() or text.to_float() == 0.0)
  if is_placeholder or text.equals_no_case_ascii("ND") {
    return :below(detection_limit else fail Mistake.no_detection_limit)
  }

  if text.is_empty() { fail Mistake.empty }
  written = reported.parse(text) else fail Mistake.unreadable
  match written {
    :detected(number) if is_flagged => nondetect(number, detection_limit)
    :detected(value) if qualifier is :plain and detection_limit is some(limit) and value < limit =>
      fail Mistake.below_detection_limit
    :below(number) => nondetect(number, detection_limit)
    :detected(_) | :empty => written
  }
}

// Some exports put half the detection limit in the result, so only the higher number is certain.
fn nondetect(number: Concentration, detection_limit: Concentration?) -> Reported {
  if detection_limit is some(limit) and limit > number { :below(limit) } else { :below(number) }
}
