expect miss(390_000.25, 400_000) == 9_999.75 and miss(410_000, 400_000) == 10_000

expect points(400_000, 400_000) == 1_000 and points(400_039.99, 400_000) == 1_000
expect points(400_040, 400_000) == 999
expect points(390_000, 400_000) == 750 and points(410_000, 400_000) == 750
expect points(439_999.99, 400_000) == 1 and points(440_000, 400_000) == 0
expect points(100_000_000, 1_000) == 0 and points(0.01, 100_000_000) == 0

test "equal scores share a rank, in any order" {
  scores = [5, 9, 1, 5]
  expect scores.map(score => rank(score, scores)) == [2, 1, 4, 2]
}
