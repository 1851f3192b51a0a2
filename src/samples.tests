// Samples for the tests to share.
import random
import ./houses { Feature, House }
import ./reviews { Evidence, PastSale }
import ./tastes { Tastes }
import ./town { Town }
import ./valuations { Adjustments, Choice, Comparison, Proposal, Usd, Valuation, Weight }

pub fn sample_tastes() -> Tastes {
  Tastes { land: 80_000, space: 2_000, condition: 10_000, quiet: 5_000, schools: 15_000 }
}

// It's worth $370,000 under `sample_tastes`.
pub fn sample_house() -> House {
  House { address: "1 Mill Lane", space: 100, condition: 3, quiet: 3, schools: 3 }
}

pub const noon = Moment.from_seconds(1_803_902_400)

// It's noon on day 31, and sales 1 to 180 are completed.
pub fn sample_town(seed: Int = 1) -> Town {
  var town = Town(), rng = random.new(seed)
  town.found(edit rng, noon)
  town
}

pub fn choice(sale: Int, weight: Weight, adjustments: Adjustments = Adjustments {}) -> Choice {
  Choice { sale, weight, adjustments }
}

// A proposal whose figure is the one that its comparisons add up to, at these prices.
pub fn adding_up(comparisons: [Choice; 3], prices: [Int]) -> Proposal {
  cents = [0, 1, 2].sum(i => {
    Choice { weight, adjustments, .. } = comparisons[i]
    for_features = Feature.all.sum(feature => adjustments.amount(feature))
    weight * (prices[i] + for_features + adjustments.market)
  })

  Proposal { figure: Usd.units(cents), comparisons }
}

pub fn proposal_of(town: Town, comparisons: [Choice; 3]) -> Proposal {
  prices = comparisons.map(it => town.sale(it.sale)?.price else panic("that sale is completed"))
  adding_up(comparisons, prices)
}

// A valuation that weights the evidence's three sales at 50%, 25% and 25%.
pub fn valuation_of(evidence: Evidence, adjustments: [Adjustments; 3]) -> Valuation {
  weights: [Weight; 3] = [50, 25, 25]
  list = [0, 1, 2].map(i => Comparison {
    sale: i + 1,
    price: evidence.compared[i].price,
    weight: weights[i],
    adjustments: adjustments[i],
  })

  figure = Usd.units(list.sum(it => it.weight * it.adjusted_price()))
  Valuation(figure, [list[0], list[1], list[2]], noon)
}

// A $400,000 house and three sales that are just like it, except that the first has schools which
// are worth $20,000 less. Under `valuation_of`'s weights, the allowance for schools is $2,000.
pub fn schools_evidence() -> Evidence {
  tastes = Tastes { land: 85_000, space: 1_500, condition: 15_000, quiet: 10_000, schools: 20_000 }
  twin = PastSale { house: House { ..sample_house(), space: 120 }, price: 400_000, tastes }
  poorer = PastSale { house: House { ..twin.house, schools: 2 }, price: 380_000, tastes }
  Evidence { subject: twin, compared: [poorer, twin, twin] }
}

pub fn adjusting_schools(a: Int, b: Int, c: Int) -> Valuation {
  valuation_of(schools_evidence(), [
    Adjustments { schools: a },
    Adjustments { schools: b },
    Adjustments { schools: c },
  ])
}

// The same houses, in a market that has moved. The first has gained $10,000 since it sold, the
// second has lost $4,000, and the third is worth what it was.
pub fn market_evidence() -> Evidence {
  Evidence { subject: twin, compared: [poorer, _, _] } = schools_evidence()
  Evidence {
    subject: PastSale { ..twin, price: 405_000 },
    compared: [
      PastSale { ..poorer, price: 372_000, tastes: Tastes { ..twin.tastes, schools: 15_000 } },
      PastSale { ..twin, price: 404_000, tastes: Tastes { ..twin.tastes, land: 89_000 } },
      PastSale { ..twin, price: 397_000 },
    ],
  }
}

// The features are adjusted fairly.
pub fn adjusting_market(evidence: Evidence, a: Int, b: Int, c: Int) -> Valuation {
  valuation_of(evidence, [
    Adjustments { schools: 20_000, market: a },
    Adjustments { market: b },
    Adjustments { market: c },
  ])
}
