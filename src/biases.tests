import ./houses { House }
import ./samples {
  adjusting_market, adjusting_schools, market_evidence, schools_evidence, sample_house,
  sample_tastes, valuation_of,
}
import ./tastes { Tastes }
import ./valuations { Adjustments }

// The biases of a trainee who compares the $370,000 sample with three sales like `past`.
fn biases_with(past: PastSale, made: Adjustments = Adjustments {}) -> List<Text> {
  evidence = Evidence { subject: sold_fairly(sample_house()), compared: [past, past, past] }
  shown_by(valuation_of(evidence, [made, made, made]), evidence).map(bias => bias.code())
}

fn sold_fairly(house: House, tastes: Tastes = sample_tastes()) -> PastSale {
  PastSale { house, price: tastes.value_of(house), tastes }
}

test "a feature is overvalued or undervalued, whichever house has more of it" {
  // The fair adjustment is $20,000 one way or the other.
  (space, sign) = each((90, 1), (110, -1))
  past = sold_fairly(House { ..sample_house(), space })
  expect biases_with(past, Adjustments { space: sign * each(16_000, 20_000, 24_000) }) == []
  expect biases_with(past, Adjustments { space: sign * 24_001 }) == ["overvalues_space"]
  expect biases_with(past, Adjustments { space: sign * 15_999 }) == ["undervalues_space"]
}

test "each feature is judged by itself, even if the mistakes cancel out" {
  past = sold_fairly(House { ..sample_house(), condition: 2, quiet: 2, schools: 2 })
  expect biases_with(past, Adjustments { condition: 10_000, quiet: 20_000 })
    == ["overvalues_quiet", "undervalues_schools"]
}

test "adjusting the wrong way undervalues a feature" {
  past = sold_fairly(House { ..sample_house(), condition: 2 })
  expect biases_with(past, Adjustments { condition: -10_000 })
    == ["undervalues_condition", "adjusts_low"]
}

test "adjusting for a difference that isn't there overvalues the feature" {
  same = sold_fairly(sample_house())
  expect biases_with(same, Adjustments { quiet: 925 }) == []
  expect biases_with(same, Adjustments { quiet: each(926, -926, 7_400) }) == ["overvalues_quiet"]
  expect biases_with(same, Adjustments { quiet: 7_401 }) == ["overvalues_quiet", "adjusts_high"]
}

fn biases_for_schools(a: Int, b: Int, c: Int) -> List<Text> {
  shown_by(adjusting_schools(a, b, c), schools_evidence()).map(bias => bias.code())
}

test "opposite mistakes about a feature are inconsistent, even if they cancel out" {
  valuation = adjusting_schools(-20_000, 40_000, 40_000)
  expect schools_evidence().split_error(valuation).poor_adjustments == 0
  expect biases_for_schools(-20_000, 40_000, 40_000) == ["inconsistent_schools"]
}

test "a feature is inconsistent once either total is over the allowance" {
  expect biases_for_schools(16_000, 8_000, 0) == []
  expect biases_for_schools(16_000, 8_001, 0) == ["inconsistent_schools"]
  expect biases_for_schools(15_999, 8_000, 0) == ["inconsistent_schools"]
}

test "a feature that's overvalued or undervalued isn't also inconsistent" {
  expect biases_for_schools(30_000, 0, 0) == ["overvalues_schools"]
  expect biases_for_schools(0, 10_000, 0) == ["undervalues_schools"]
}

test "an inconsistent feature is listed in that feature's place" {
  valuation = valuation_of(schools_evidence(), [
    Adjustments { space: 30_000, schools: -20_000 },
    Adjustments { schools: 40_000 },
    Adjustments { schools: 40_000 },
  ])

  expect shown_by(valuation, schools_evidence()).map(bias => bias.code())
    == ["overvalues_space", "inconsistent_schools", "adjusts_high"]
}

test "stale and eccentric sales are told apart from poor adjustments" {
  (house, sign) = (sample_house(), each(1, -1))
  then = sample_tastes()
  expect biases_with(sold_fairly(house, Tastes { ..then, land: 80_000 + sign * 7_400 })) == []
  expect biases_with(sold_fairly(house, Tastes { ..then, land: 80_000 + sign * 7_401 }))
    == ["stale_sales"]
  expect biases_with(PastSale { house, tastes: then, price: 370_000 + sign * 11_100 }) == []
  expect biases_with(PastSale { house, tastes: then, price: 370_000 + sign * 11_101 })
    == ["eccentric_sales"]
}

fn biases_for_market(evidence: Evidence, a: Int, b: Int, c: Int) -> List<Text> {
  shown_by(adjusting_market(evidence, a, b, c), evidence).map(bias => bias.code())
}

// The first sale's house has gained $50,000.
fn boom_evidence() -> Evidence {
  var evidence = market_evidence()
  evidence.compared[0].tastes.land = 45_000
  evidence.compared[0].price = 330_000
  evidence
}

test "an old sale that's well adjusted isn't stale" {
  expect biases_for_market(boom_evidence(), 33_999, -4_000, 0) == ["stale_sales"]
  expect biases_for_market(boom_evidence(), each(34_000, 50_000, 60_400), -4_000, 0) == []
}

test "the market is misjudged past 1% of the value, even if the excesses cancel out" {
  evidence = market_evidence()
  expect biases_for_market(evidence, 14_000, -12_000, 0) == []
  expect biases_for_market(evidence, 14_000, -12_001, 0) == ["misjudges_market"]
  expect biases_for_market(evidence, 14_000, -12_000, each(-1, 1)) == ["misjudges_market"]
  expect biases_for_market(evidence, 30_000, -4_000, 0) == ["misjudges_market", "adjusts_high"]
}

test "where the market has moved a long way, a fifth of that is let off" {
  expect biases_for_market(boom_evidence(), 60_400, -4_000, 0) == []
  expect biases_for_market(boom_evidence(), 60_401, -4_000, 0) == ["misjudges_market"]
}

test "a misjudged market is listed after the features, and changes none of their biases" {
  evidence = boom_evidence()
  valuation =
    valuation_of(evidence, [Adjustments { market: -20_000 }, Adjustments {}, Adjustments {}])
  expect shown_by(valuation, evidence).map(bias => bias.code())
    == ["undervalues_schools", "misjudges_market", "adjusts_low", "stale_sales"]
}

// The mentor's counts go by these names.
test "each bias has a name of its own" {
  expect all_biases.size == 17 and Set.of(all_biases.map(bias => bias.code())).size == 17
}
