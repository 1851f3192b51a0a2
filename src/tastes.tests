import ./samples { sample_house, sample_tastes }

expect sample_tastes().value_of(sample_house()) == 370_000
expect sample_tastes().value_of(House { ..sample_house(), space: 110, quiet: 1 }) == 380_000
expect sample_tastes().value_of(House { ..sample_house(), condition: 5, schools: 2 }) == 375_000

test "each taste takes a small step toward the fashion, and doesn't pass it" {
  fashion = Tastes { land: 50_000, space: 2_200, condition: 10_030, quiet: 4_000, schools: 15_000 }
  expect sample_tastes().drift_toward(fashion)
    == Tastes { land: 79_600, space: 2_010, condition: 10_030, quiet: 4_950, schools: 15_000 }
}

test "a fashion that lasts takes over in the end" (seed: Int) {
  var rng = random.new(seed), tastes = draw(edit rng)
  fashion = draw(edit rng)
  for _ in 0..200 { tastes = tastes.drift_toward(fashion) }
  expect tastes == fashion
}
