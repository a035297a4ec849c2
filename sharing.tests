test "shares add up to their total, and never drift from their proportions" (
  total: u16,
  drawn: List<u8>,
) {
  weights: List<Size> = drawn.map(weight => Size(weight))
  if weights.sum() == 0 { return }

  shares = share(total, weights)
  expect shares.sum() == total
  for i in 0..=weights.size {
    expect shares[..i].sum() == total * weights[..i].sum() / weights.sum()
  }
}

// `share` knows nothing of the limit on samples, so it has to take any sizes.
test "shares are exact at the limit on samples, and where their products need over 64 bits" {
  half = each(49_999_999, 1 << 46)
  expect share(2 * half, [half, 0, half]) == [half, 0, half]
}
