import ./samples { choice, noon, proposal_of, sample_town }

fn sound_proposal(town: Town) -> Proposal {
  proposal_of(town, [
    choice(180, 50, Adjustments { space: 12_000, quiet: -5_000 }),
    choice(179, 33, Adjustments { condition: 1 }),
    choice(1, 17, Adjustments { schools: -700 }),
  ])
}

test "the figure is the weighted sum of the adjusted prices, to the cent" {
  town = sample_town()
  valuation = sound_proposal(town).check(town, noon)
  [a, b, c] = valuation.comparisons
  expect a.adjusted_price() == a.price + 7_000 and town.sale(180)?.price == a.price
  expect valuation.figure - Usd.units(50 * a.price + 33 * b.price + 17 * c.price) == 3_381.33
}

test "a figure that's a cent out is refused, and told the sum" {
  town = sample_town()
  sound = sound_proposal(town)
  proposal = Proposal { ..sound, figure: sound.figure + Usd.units(each(-1, 1)) }
  expect proposal.check(town, noon) fails :adds_up_to(total) and total == sound.figure
}

test "a sale that hasn't been completed is refused" {
  town = sample_town()
  var proposal = sound_proposal(town)
  id = each(181, 0, -1, Int.max_value())
  proposal.comparisons[each(0..3)].sale = id
  expect proposal.check(town, noon) fails :not_completed(named) and named == id
}

test "if the clock is set back, a sale after that time is refused" {
  town = sample_town()
  expect sound_proposal(town).check(town, noon - 1ms) fails :not_completed(180)
}

test "the three sales have to differ" {
  town = sample_town()
  (a, b, c) = each((1, 1, 2), (1, 2, 1), (2, 1, 1))
  proposal = proposal_of(town, [choice(a, 50), choice(b, 25), choice(c, 25)])
  expect proposal.check(town, noon) fails :repeated_sale
}

test "the weights have to come to 100" {
  town = sample_town()
  proposal = proposal_of(town, [choice(1, 33), choice(2, 33), choice(3, 33)])
  expect proposal.check(town, noon) fails :weights_come_to(99)
}

// Adjusts the sale by all four features, to that many dollars.
fn adjusted_to(town: Town, sale: SaleId, weight: Weight, dollars: Int) -> Choice {
  price = town.sale(sale)?.price else panic("the test names a completed sale")
  choice(sale, weight, Adjustments { space: dollars, condition: -price, quiet: 7, schools: -7 })
}

test "the first sale that's adjusted to $0 or less is named" {
  town = sample_town()
  (a, b, c, first) = each(
    (0, 500, 500, 90),
    (500, 0, 500, 7),
    (500, 500, 0, 180),
    (0, -1, 500, 90),
    (500, -1, -500, 7),
    (-9_600_000, 10_000_000, 0, 90),
  )

  proposal = proposal_of(town, [
    adjusted_to(town, 90, 40, a),
    adjusted_to(town, 7, 50, b),
    adjusted_to(town, 180, 10, c),
  ])
  expect proposal.check(town, noon) fails :adjusted_too_low(named) and named == first
}

test "every other fault is reported before a worthless comparison" {
  town = sample_town()
  sent = proposal_of(town, [adjusted_to(town, 1, 50, 0), choice(2, 25), choice(3, 25)])
  [a, b, _] = sent.comparisons
  expect Proposal { ..sent, comparisons: [a, b, choice(181, 25)] }.check(
    town, noon,
  ) fails :not_completed(181)
  expect Proposal { ..sent, comparisons: [a, b, b] }.check(town, noon) fails :repeated_sale
  expect Proposal { ..sent, comparisons: [a, b, choice(3, 26)] }.check(
    town, noon,
  ) fails :weights_come_to(101)
  expect Proposal { ..sent, figure: sent.figure + 0.01 }.check(town, noon) fails :adds_up_to(_)
}

// A trainee who names no feature may send an empty `adjustments`, or leave that out too.
test "whatever is left out is 0, and the rest are read as they were sent" (
  named: List<(Feature, Adjustment)>,
) {
  amounts = Map.of(named, ((feature, dollars)) => ("{feature.name}", dollars))
  var sent = json.object().put("sale", 180).put("weight", 50)
  if not amounts.is_empty() or each(false, true) { sent = sent.put("adjustments", amounts) }

  received = json.decode_strict<Choice>(sent.finish())
  for feature in Feature.all {
    expect received.adjustments.amount(feature) == (amounts.get(feature.name) else 0)
  }
}
