expect [0, 365, 730, 3650, 3_000_000].map(age => faded(age))
  == [1_000_000, 500_000, 250_000, 977, 1]

test "an older result never counts for more" {
  for age in 0..30 * 365 { expect faded(age + 1) <= faded(age) }
}

test "each size begins at its round number" {
  estimates: List<Amount> = [249_999.99, 250_000, 999_999.99, 1_000_000, 4_999_999.99, 5_000_000]
  sizes = estimates.map(estimate => JobSize.for_estimate(estimate))
  expect sizes == [:small, :medium, :medium, :large, :large, :major]
}
