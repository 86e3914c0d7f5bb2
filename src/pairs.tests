import ./helpers { Small, or_rejected, series }

test "counts each kind of pair" {
  expect compare_all([]) == Pairs {}
  expect compare_all(series("1 3 2 3")) == Pairs { rises: 4, falls: 1, ties: 1 }
  expect compare_all(series("<5 <1 3 5")) == Pairs { rises: 4, uncertain: 2 }
  expect compare_all(series("? <1 ? 3")) == Pairs { rises: 1, uncertain: 5 }
}

test "falling detection limits score nothing" {
  expect compare_all(series("<10 <10 <5 <2 0.7 <1 0.7")) == Pairs { ties: 1, uncertain: 20 }
}

// Every concentration that fits, in steps of a half.
fn possible_halves(outcome: Small?) -> List<Int> {
  small = outcome else return List.filled_by(12, half => half)
  if small.is_detected { [2 * small.value] } else { List.filled_by(2 * small.value, half => half) }
}

test "a pair counts only if all the concentrations that fit it agree" (results: List<Small?>) {
  var expected = Pairs {}
  for at, later in results {
    for earlier in results[..at] {
      var signs = Set<Int>()
      for first in possible_halves(earlier) {
        for second in possible_halves(later) { signs.add((second - first).sign()) }
      }

      match signs.keys() {
        [1] => expected.rises += 1
        [-1] => expected.falls += 1
        [0] => expected.ties += 1
        else => expected.uncertain += 1
      }
    }
  }

  expect compare_all(results.map(or_rejected)) == expected
}
