// How likely a Mann-Kendall score would be if the same readings had come in a random order.
//
// Each detected value is certainly above some readings, and those include all that any lower value
// is above. So a random order can be built from the lowest value up, by shuffling the readings of
// each value into those below it. The shuffles are independent, and the score is their sum. That
// gives the variance and the exact distribution, with ties and any mix of detection limits.
import ./reading { Reading }

// The readings that share one detected value, and how many readings are certainly below them.
pub data Level { tied: Size, below: Size }

pub table Method | label: Str {
  exact          | "exact"
  normal         | "normal approximation"
}

// The two-sided p-value: the chance of a score at least this far from zero.
pub data Chance { p: F64, method: Method }

// An F64 holds any count up to this exactly. 18 readings never have more orders than this.
const max_exact_orders = 1 << 53

// Returns a level for each detected value, lowest first.
pub fn levels(readings: [Reading]) -> List<Level> {
  var found = List<Level>(), below = 0
  for equal in readings.sorted_by(each => each.rank()).chunks_by(each => each) {
    if equal[0] is :detected(_) { found.push(Level { tied: equal.size, below }) }
    if equal[0] is not :rejected { below += equal.size }
  }

  found
}

// Returns the number of pairs whose order is certain, which is the highest possible score.
pub fn ordered_pairs(levels: [Level]) -> Int { levels.sum(level => level.tied * level.below) }

// With no nondetects, this equals Kendall's variance with its usual correction for ties.
pub fn variance(levels: [Level]) -> F64 {
  levels.sum(level => F64(level.tied * level.below) * F64(level.tied + level.below + 1)) / 3.0
}

pub fn of_score(score: Int, levels: [Level]) -> Chance {
  if score == 0 { return Chance { p: 1.0, method: :exact } }

  if count_orders(levels) is some(orders) {
    falls = (ordered_pairs(levels) - score.abs()) / 2
    Chance { p: 2.0 * F64(orders_with_few_falls(levels, falls)) / F64(orders), method: :exact }
  } else {
    // Possible scores are 2 apart, so the continuity correction is 1.
    z = F64(score.abs() - 1) / variance(levels).sqrt()
    Chance { p: (z / F64(2).sqrt()).erfc(), method: :normal }
  }
}

// Multiplies a level's count of shuffles, a binomial coefficient, by numerator / denominator.
data Factor { numerator: Size, denominator: Size }

fn Level.factors(self) -> List<Factor> {
  larger = max(@tied, @below)
  List.filled_by(min(@tied, @below), i => Factor { numerator: larger + i + 1, denominator: i + 1 })
}

// Returns the number of equally likely ways to shuffle, or none if that's above max_exact_orders.
fn count_orders(levels: [Level]) -> Int? {
  var orders = 1
  for factor in levels.flat_map(level => level.factors()) {
    orders = try orders.mul_div(factor.numerator, factor.denominator, :down)  // It divides exactly.
    if orders > max_exact_orders { return none }
  }

  orders
}

// Returns how many of those ways have at most `max_falls` falls. The ways with k falls are the
// coefficient of q^k in the product of each (1 - q^numerator) / (1 - q^denominator), since a
// level's factors then make up its Gaussian binomial coefficient.
fn orders_with_few_falls(levels: [Level], max_falls: Size) -> Int {
  var ways = List.filled(max_falls + 1, 0)
  ways[0] = 1
  for factor in levels.flat_map(level => level.factors()) {
    for k in reverse factor.numerator..ways.size { ways[k] -= ways[k - factor.numerator] }
    for k in factor.denominator..ways.size { ways[k] += ways[k - factor.denominator] }
  }

  ways.sum()
}
