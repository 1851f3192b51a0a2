import /src/houses { House }
import /src/reviews { PastSale }
import /src/samples { adjusting_market, market_evidence, sample_house, sample_tastes, valuation_of }
import /src/scoring
import /src/tastes { Tastes }

test "a review is sent whole, where one sale has drift, luck and a poor adjustment at once" {
  (house, today) = (sample_house(), sample_tastes())

  // This was worth $332,000 when its buyer paid $360,000, and is worth $350,000 today.
  smaller = PastSale {
    house: House { ..house, space: 90 },
    price: 360_000,
    tastes: Tastes { ..today, space: 1_800 },
  }

  twin = PastSale { house, price: 370_000, tastes: today }
  subject = PastSale { ..twin, price: 400_000 }
  evidence = Evidence { subject, compared: [smaller, twin, twin] }
  valuation =
    valuation_of(evidence, [Adjustments { space: 26_000 }, Adjustments {}, Adjustments {}])
  expect ReviewReply(evidence, valuation) == ReviewReply {
    sale_price: 400_000,
    underlying_value: 370_000,
    error: -22_000,
    poor_adjustments: 3_000,
    market_drift: -9_000,
    buyer_luck: -16_000,
    buyer_luck_in_comparisons: 14_000,
    biases: ["overvalues_space", "stale_sales", "eccentric_sales"],
    comparisons: [
      line(1, 18_000, 6_000, -18_000, 28_000),
      line(2, 0, 0, 0, 0),
      line(3, 0, 0, 0, 0),
    ],
  }
}

fn line(sale: Int, fair_market: Int, poor_adjustments: Int, drift: Int, luck: Int) -> Line {
  Line { sale, fair_market, poor_adjustments, market_drift: drift, buyer_luck: luck }
}

test "with no adjustment for the market, each line has all of its sale's drift" {
  evidence = market_evidence()
  valuation = adjusting_market(evidence, 0, 0, 0)
  expect valuation.figure == 396_250
  expect ReviewReply(evidence, valuation) == ReviewReply {
    sale_price: 405_000,
    underlying_value: 400_000,
    error: -8_750,
    poor_adjustments: 0,
    market_drift: -4_000,
    buyer_luck: -4_750,
    buyer_luck_in_comparisons: 250,
    biases: [],
    comparisons: [
      line(1, 10_000, 0, -10_000, 2_000),
      line(2, -4_000, 0, 4_000, 0),
      line(3, 0, 0, 0, -3_000),
    ],
  }
}

test "fair market adjustments leave only luck" {
  evidence = market_evidence()
  valuation = adjusting_market(evidence, 10_000, -4_000, 0)
  review = ReviewReply(evidence, valuation)
  expect valuation.figure == 400_250 and scoring.points(valuation.figure, 400_000) == 994
  expect review.poor_adjustments == 0 and review.market_drift == 0 and review.buyer_luck == -4_750
  expect review.biases == []
}

test "a market adjustment may fall short, go the wrong way, or be made where nothing moved" {
  evidence = market_evidence()
  valuation = adjusting_market(evidence, 6_000, 2_000, -1_000)
  review = ReviewReply(evidence, valuation)
  expect valuation.figure == 399_500
  expect review.comparisons == [
    line(1, 10_000, 0, -4_000, 2_000),
    line(2, -4_000, 2_000, 4_000, 0),
    line(3, 0, -1_000, 0, -3_000),
  ]

  expect review.poor_adjustments == 250 and review.market_drift == -1_000 and review.biases == []
}

test "what goes past the fair market adjustment is a poor one, with its sign" {
  evidence = market_evidence()
  review = ReviewReply(evidence, adjusting_market(evidence, 14_000, -12_000, 0))
  expect review.comparisons[..2]
    == [line(1, 10_000, 4_000, 0, 2_000), line(2, -4_000, -8_000, 0, 0)]
  expect review.poor_adjustments == 0 and review.market_drift == 0 and review.biases == []
}
