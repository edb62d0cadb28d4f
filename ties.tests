test "ties are spread along the power of rank that joins their groups' middles" {
  // The middle ranks are 1, 4 and 16, and the weights there are 1 / sqrt(rank).
  tied = [List.filled(2, 1.0), List.filled(4, 0.5), List.filled(20, 0.25)]
  groups = tied.map(weights => Group { weights })

  // The largest has no neighbor above it to be spread toward.
  expected = [6.5, 5.5, 4.5, 3.5, 2.5, 1.5, 1.0].map(rank => 1.0 / rank.sqrt())
  spread = spread_ties(groups)
  expect spread.size == expected.size
  for i, weight in spread { expect weight.is_near(expected[i], 1e-15) }
}
