import random
import ./samples {
  choice, noon, proposal_of, sample_house, sample_tastes, sample_town, valuation_of,
}
import ./valuations { Adjustments }

test "an error that's worked out by hand" {
  (house, today) = (sample_house(), sample_tastes())
  evidence = Evidence {
    subject: PastSale { house, price: 400_000, tastes: today },  // It's worth $370,000.
    compared: [
      // This is 10 square meters smaller, which is worth $20,000.
      PastSale { house: House { ..house, space: 90 }, price: 350_000, tastes: today },
      // Land was $8,000 cheaper when this sold.
      PastSale { house, price: 362_000, tastes: Tastes { ..today, land: 72_000 } },
      // This one's buyer paid $40,000 too much.
      PastSale { house, price: 410_000, tastes: today },
    ],
  }

  valuation =
    valuation_of(evidence, [Adjustments { space: 26_000 }, Adjustments {}, Adjustments {}])
  expect valuation.figure == 381_000
  expect evidence.split_error(valuation) == Breakdown {
    poor_adjustments: 3_000,
    market_drift: -2_000,
    luck_in_comparisons: 10_000,
    luck_in_sale: -30_000,
  }
}

test "the evidence is the sales that the valuation names, with their own days' tastes" {
  var town = sample_town(), rng = random.new(1)
  valuation = proposal_of(town, [choice(7, 20), choice(180, 30), choice(90, 50)]).check(town, noon)
  expect gather(town, 31, valuation) is none

  town.close_today(edit rng, noon)
  evidence = gather(town, 31, valuation) else panic("the house has sold")
  expect town.revealed_value(31) == evidence.subject.value()
  for i, (id, day) in [(181, 31), (7, 2), (180, 30), (90, 15)] {
    past = if i == 0 { evidence.subject } else { evidence.compared[i - 1] }
    expect town.sale(id) is some(sale) and sale.house == past.house and sale.price == past.price
    expect town.past_tastes(day) == past.tastes
  }
}
