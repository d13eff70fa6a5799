test percent_text {
  0, 10         => "0.00%"
  1, 1_000_000  => "0.01%"
  5001, 100_000 => "5.01%"
  3, 3          => "100.00%"
}
