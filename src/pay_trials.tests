test "the planned pay and the top of the range are tested too, once each" {
  expect pays_to_test(Pay { gross: 150, day: 1, test_up_to: 250, test_step: 100 })
    == [0, 100, 150, 200, 250]
  expect pays_to_test(Pay { gross: 0, day: 1, test_up_to: 0, test_step: 100 }) == [0]
}

test allowed_short_runs {
  10_000, 5 => 500
  19, 5     => 0
  20, 5     => 1
  1000, 0   => 0
  1000, 100 => 1000
}

test "a risk that's exactly at the limit is within it" {
  trials = [
    PayTrial { gross: 0, short_runs: 1, median_closing: 0 },
    PayTrial { gross: 200, short_runs: 6, median_closing: 0 },
    PayTrial { gross: 100, short_runs: 5, median_closing: 0 },
  ]
  expect highest_sustainable(trials, 5)?.gross == 100
  expect highest_sustainable(trials, 0) is none
}
