import ./helpers { estimate, on_days, reject }

test "the cutoff is the highest detected estimate that's strictly below a nondetect's limit" {
  estimates = on_days([1, 2, 3, 4], "3 1 5 <4").map(estimate)
  expect cutoff_of(estimates + on_days([5, 6], "<5 4.5")) == 3.0
  expect cutoff_of(estimates + on_days([5], "<5.00000000000001")) == 5.0
  expect cutoff_of(estimates + on_days([5], "<9").map(reject)) == 3.0
  expect cutoff_of(estimates[..3] + on_days([5], "<1")) is none
  expect cutoff_of([]) is none
}
