// What recurs in reviews that each show one bias.
fn recurring_in(shown: [Bias]) -> List<RecurringBias> { recurring(shown.map(bias => [bias])) }

expect recurring_in([]) == [] and recurring_in([:stale_sales, :stale_sales]) == []

test "a bias recurs if it outnumbers its opposite by three" {
  (bias, other) = each(
    (Bias.adjusts_high, Bias.adjusts_low),
    (Bias.adjusts_low, Bias.adjusts_high),
    (Bias.overvalues(:quiet), Bias.undervalues(:quiet)),
    (Bias.undervalues(:space), Bias.overvalues(:space)),
  )
  expect recurring_in([bias, other, bias, bias]) == []
  expect recurring_in([bias, other, bias, bias, bias]) == [RecurringBias { bias: bias, times: 4 }]
}

test "nothing offsets an inconsistent feature, and it offsets nothing" {
  shown = List.filled(3, Bias.inconsistent(:quiet))
    + List.filled(3, each(Bias.overvalues(:quiet), Bias.undervalues(:quiet)))
  expect recurring_in(shown).map(it => it.times) == [3, 3]
}

test "biases that are as common as each other are listed by name" {
  shown = List.filled(3, Bias.stale_sales) + List.filled(3, Bias.adjusts_low)
  expect recurring_in(shown).map(it => it.bias) == [:adjusts_low, :stale_sales]
}

test "the commonest bias comes first" {
  shown = List.filled(3, Bias.overvalues(:quiet)) + List.filled(5, Bias.undervalues(:space))
  expect recurring_in(shown).map(it => it.times) == [5, 3]
}

// Each letter is a review, oldest first. It overvalues the feature, undervalues it or is
// inconsistent about it, and a dash shows nothing.
fn reviews_of(feature: Feature, letters: Str) -> List<List<Bias>> {
  letters.bytes.map(letter => match letter {
    'O' => [Bias.overvalues(feature)]
    'U' => [Bias.undervalues(feature)]
    'I' => [Bias.inconsistent(feature)]
    else => []
  })
}

test "a feature that five reviews get wrong is inconsistent, unless a bias about it already recurs" {
  feature = each(Feature.all)
  for (letters, expected) in [
    ("OUOUOUOUOU", "inconsistent 10"),
    ("OOOOOOUUUU", "inconsistent 10"),
    ("OOUUO", "inconsistent 5"),
    ("OOIIU", "inconsistent 5"),
    ("OOUU", ""),
    ("OOII", ""),
    ("OOOOOOOUUU", "overvalues 7"),
    ("IIIOU", "inconsistent 3"),
    ("OOOIII", "inconsistent 3, overvalues 3"),
    ("OUOUO-----", "inconsistent 5"),
  ] {
    found = recurring(reviews_of(feature, letters)).map(it => "{it.bias.code()} {it.times}")
    expect found.join(", ").replace("_{feature.name}", "") == expected
    expect found.all(it => it.contains(feature.name))
  }
}

expect recurring(reviews_of(:schools, "OOUU") + reviews_of(:quiet, "O")) == []
