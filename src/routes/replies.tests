import /src/houses { House }
import /src/reviews { PastSale }
import /src/samples { sample_house, sample_tastes, valuation_of }
import /src/tastes { Tastes }

test "a review is sent whole, where one sale has drift, luck and a poor adjustment at once" {
  (house, today) = (sample_house(), sample_tastes())

  // This was worth $332,000 when its buyer paid $360,000, and is worth $350,000 today.
  smaller = PastSale {
    house: House { ..house, space: 90 },
    price: 360_000,
    tastes: Tastes { ..today, space: 1_800 },
  }

  twin = PastSale { house, price: 370_000, tastes: today }
  subject = PastSale { ..twin, price: 400_000 }
  evidence = Evidence { subject, compared: [smaller, twin, twin] }
  valuation =
    valuation_of(evidence, [Adjustments { space: 26_000 }, Adjustments {}, Adjustments {}])
  expect ReviewReply(evidence, valuation) == ReviewReply {
    sale_price: 400_000,
    underlying_value: 370_000,
    error: -22_000,
    poor_adjustments: 3_000,
    market_drift: -9_000,
    buyer_luck: -16_000,
    buyer_luck_in_comparisons: 14_000,
    biases: ["overvalues_space", "stale_sales", "eccentric_sales"],
  }
}
