test "a tip that divides evenly is shared exactly" (seed: u64) {
  expect by_weight(600, [3, 2, 0, 1], seed) == [300, 200, 0, 100]
}

test "the largest tip can be shared by the largest weights" {
  expect by_weight(100_000_000, [10_000, 10_000], 1) == [50_000_000, 50_000_000]
}

// Stands take turns to send tips, so one stand's seeds may be any distance apart.
test "the odd cents of many small tips even out" {
  stride = each(1, 7, 100)
  var totals = [0; 3]
  for n in 0..7000 {
    for i, share in by_weight(100, [3, 3, 1], u64(n * stride)) { totals[i] += share }
  }

  // Always rounding the same shares up would leave each of these 1,000 cents or more out.
  for i, exact in [300_000, 300_000, 100_000] { expect (totals[i] - exact).abs() < 150 }
}

// Shares aren't stored, so a change to the draw would change statements that have been paid.
test "a seed always gives the odd cent to the same person" {
  winners = List.filled_by(8, seed => by_weight(1, [1, 1, 1], u64(seed)).find(1) else -1)
  expect winners == [1, 0, 2, 0, 2, 2, 0, 0]
}
