// What can be known for certain from one result.

// Concentrations are only ever compared, so no rounding builds up. Numbers of up to 15 significant
// digits compare exactly as they were written.
pub type Concentration = F64 where it > 0.0 and it.is_finite()

pub type Reading =
  | detected(Concentration)
  | below(Concentration)  // A nondetect, with the laboratory's detection limit.
  | rejected              // Nothing is known, whatever number was reported.

// Whether a sample with this true concentration could have given this reading. The claims use this
// to say what "certain" means.
pub spec fn Reading.allows(self, truth: F64) -> Bool {
  match self {
    :detected(value) => truth == value
    :below(detection_limit) => 0.0 <= truth < detection_limit
    :rejected => true
  }
}

pub fn Reading.detection_limit(self) -> Concentration? {
  if self is :below(bound) { bound } else { none }
}

pub fn Reading.is_certainly_below(self, other: Reading) -> Bool {
  // The true concentrations are in this order, whatever they were.
  claim every low: F64 {
    every high: F64 {
      if result and @allows(low) and other.allows(high) { low < high }
    }
  }

  // No certain order is missed: otherwise some true concentrations aren't in this order.
  claim result or any low: F64 {
    any high: F64 { @allows(low) and other.allows(high) and low >= high }
  }

  :detected(high) = other else return false
  match self {
    :detected(low) => low < high
    :below(detection_limit) => detection_limit <= high
    :rejected => false
  }
}

// It's below some detection limit, so there's always a concentration just above it.
pub type Cutoff = Concentration where it < F64.max_value()

// Turns a result up to the cutoff into a nondetect whose detection limit is just above the cutoff.
pub fn Reading.censored(self, cutoff: Cutoff?) -> Reading {
  // It only forgets: every concentration that fitted still does.
  claim every truth: F64 {
    if @allows(truth) { result.allows(truth) }
  }

  // It's then certainly below just the detected results that are above the cutoff.
  claim if cutoff is some(top) and self is :detected(number) | :below(number) and number <= top {
    result is :below(_) and every value: Concentration {
      result.is_certainly_below(:detected(value)) == (value > top)
    }
  } else {
    identical(result, self)
  }

  top = cutoff else return self
  match self {
    :detected(number) | :below(number) if number <= top => :below(top.nextafter(F64.infinity()))
    else => self
  }
}

// A sort key that puts every reading before those that it's certainly below. A rejected one
// comes first.
pub fn Reading.rank(self) -> (F64, Bool) {
  match self {
    :detected(value) => (value, true)
    :below(detection_limit) => (detection_limit, false)
    :rejected => (0.0, false)
  }
}
