test "shares add up to their total, and never drift from their proportions" (
  total: u16,
  drawn: List<u8>,
) {
  weights: List<Size> = drawn.map(weight => Size(weight))
  if weights.sum() == 0 { return }

  shares = share(total, weights)
  expect shares.sum() == total
  for i in 0..=weights.size {
    expect shares[..i].sum() == total * weights[..i].sum() / weights.sum()
  }
}

expect share(1 << 47, [1 << 46, 0, 1 << 46]) == [1 << 46, 0, 1 << 46]
