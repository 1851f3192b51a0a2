// Once a house has sold, why a valuation of it was off.
import ./houses { Feature, House }
import ./market { Price }
import ./tastes { Tastes, Value, worth }
import ./town { DayNumber, SaleId, Town }
import ./valuations { Comparison, Usd, Valuation }

// A sale, with the tastes of the day that it was made.
pub data PastSale { house: House, price: Price, tastes: Tastes }

pub fn PastSale.value(self) -> Value { @tastes.value_of(@house) }

// What a review goes on: the sale of the house that was valued, and those that it was compared
// with.
pub data Evidence { subject: PastSale, compared: [PastSale; 3] }

// Returns none until the day's house has sold.
pub fn gather(town: Town, day: DayNumber, valuation: Valuation) -> Evidence? {
  claim (result is not none) == (town.day(day)?.sale is not none)
  claim if result is some(evidence) {
    town.day(day)?.sale is some(id)
      and is_on_record(evidence.subject, town, id)
      and every i in 0..3 {
        is_on_record(evidence.compared[i], town, valuation.comparisons[i].sale)
      }
  }

  // A review judges a trainee by the same house and the same value as the day's ranking.
  claim if town.is_valid() and result is some(evidence) {
    town.day(day)?.house == evidence.subject.house
      and town.past_tastes(day) == evidence.subject.tastes
      and town.revealed_value(day) == evidence.subject.value()
  }

  [a, b, c] = valuation.comparisons
  Evidence {
    subject: past_sale(town, try town.day(day)?.sale),
    compared: [past_sale(town, a.sale), past_sale(town, b.sale), past_sale(town, c.sale)],
  }
}

fn past_sale(town: Town, id: SaleId) -> PastSale {
  sale = town.sale(id) else panic("a sale is never removed")
  tastes = town.past_tastes(sale.day) else panic("a sale is made as its day closes")
  PastSale { house: sale.house, price: sale.price, tastes }
}

// `past` has that sale's house and price, and the tastes of that sale's own day.
spec fn is_on_record(past: PastSale, town: Town, id: SaleId) -> Bool {
  town.sale(id) is some(sale)
    and past.house == sale.house
    and past.price == sale.price
    and town.past_tastes(sale.day) == past.tastes
}

// The right adjustment, in dollars: what the difference was worth on the day of the valuation.
pub fn PastSale.fair_adjustment(self, other: House, feature: Feature) -> Int {
  @tastes.rate(feature) * (@house.level(feature) - other.level(feature))
}

// The parts of an error. One is positive if it put the figure above the price.
pub data Breakdown {
  // How far the adjustments were from what the differences were worth.
  poor_adjustments: Usd,
  // How far the comparisons' own values had moved since they sold.
  market_drift: Usd,
  // What the comparisons' buyers paid over their values.
  luck_in_comparisons: Usd,
  // What this house's buyer paid under its value.
  luck_in_sale: Usd,
}

// Each part is worked out by itself, and none is just what the others leave over.
pub fn Evidence.split_error(self, valuation: Valuation) -> Breakdown {
  claim result.poor_adjustments.units
      + result.market_drift.units
      + result.luck_in_comparisons.units
      + result.luck_in_sale.units
    == valuation.figure.units - 100 * @subject.price

  claim result.poor_adjustments.units == adjustment_cents(self, valuation)
  claim result.market_drift.units == drift_cents(self, valuation)
  claim result.luck_in_comparisons.units == earlier_luck_cents(self, valuation)

  // Nobody is blamed for what they got right, and nothing is put down to a cause that wasn't there.
  claim if every i in 0..3 {
    is_fair(valuation.comparisons[i], @compared[i].house, @subject)
  } {
    result.poor_adjustments == 0
  }

  claim if every past in @compared { past.tastes == @subject.tastes } { result.market_drift == 0 }
  claim if every i in 0..3 { valuation.comparisons[i].price == @compared[i].value() } {
    result.luck_in_comparisons == 0
  }

  claim result.luck_in_sale.units == 100 * (@subject.value() - @subject.price)

  spec [a, b, c] = valuation.comparisons
  prove a.weight + b.weight + c.weight == 100
  prove valuation.figure.units
    == a.weight * a.adjusted_price() + b.weight * b.adjusted_price() + c.weight * c.adjusted_price()

  today = @subject.tastes
  Breakdown {
    poor_adjustments: @weigh(valuation, (comparison, past) => {
      comparison.adjustments.total() - (@subject.value() - today.value_of(past.house))
    }),
    market_drift: @weigh(valuation, (_, past) => past.value() - today.value_of(past.house)),
    luck_in_comparisons: @weigh(valuation, (comparison, past) => comparison.price - past.value()),
    luck_in_sale: Usd(@subject.value() - @subject.price),
  }
}

// Averages an amount of dollars over the comparisons, by the trainee's own weights.
pub fn Evidence.weigh(self, valuation: Valuation, dollars: fn(Comparison, PastSale) -> Int) -> Usd {
  [a, b, c] = valuation.comparisons
  Usd.units(
    a.weight * dollars(a, @compared[0])
      + b.weight * dollars(b, @compared[1])
      + c.weight * dollars(c, @compared[2])
  )
}

// ## What each part means
// These follow README.md, and share no helper with the code that they judge.

// How far each adjustment was from what its difference was worth that day.
pub spec fn adjustment_cents(evidence: Evidence, valuation: Valuation) -> Int {
  (rates, house) = (evidence.subject.tastes, evidence.subject.house)
  [0, 1, 2].sum(i => {
    (made, other) = (valuation.comparisons[i].adjustments, evidence.compared[i].house)
    valuation.comparisons[i].weight * (
      (made.space - rates.space * (house.space - other.space))
        + (made.condition - rates.condition * (house.condition - other.condition))
        + (made.quiet - rates.quiet * (house.quiet - other.quiet))
        + (made.schools - rates.schools * (house.schools - other.schools))
    )
  })
}

// How far the comparisons' own values had fallen since they sold. No price comes into it.
pub spec fn drift_cents(evidence: Evidence, valuation: Valuation) -> Int {
  [0, 1, 2].sum(i => {
    past = evidence.compared[i]
    valuation.comparisons[i].weight
      * (worth(past.house, past.tastes) - worth(past.house, evidence.subject.tastes))
  })
}

// What the comparisons' buyers paid over the values at the time. Later tastes don't come into it.
pub spec fn earlier_luck_cents(evidence: Evidence, valuation: Valuation) -> Int {
  [0, 1, 2].sum(i => {
    (comparison, past) = (valuation.comparisons[i], evidence.compared[i])
    comparison.weight * (comparison.price - worth(past.house, past.tastes))
  })
}

// Each adjustment is exactly what its difference was worth.
pub spec fn is_fair(comparison: Comparison, other: House, subject: PastSale) -> Bool {
  (made, rates, house) = (comparison.adjustments, subject.tastes, subject.house)
  made.space == rates.space * (house.space - other.space)
    and made.condition == rates.condition * (house.condition - other.condition)
    and made.quiet == rates.quiet * (house.quiet - other.quiet)
    and made.schools == rates.schools * (house.schools - other.schools)
}

// However badly a trainee adjusts, none of it is excused as drift or luck.
pub proof fn adjustments_are_never_excused(evidence: Evidence, one: Valuation, other: Valuation) {
  require every i in 0..3 {
    one.comparisons[i].price == other.comparisons[i].price
      and one.comparisons[i].weight == other.comparisons[i].weight
  }

  claim evidence.split_error(one).market_drift == evidence.split_error(other).market_drift
  claim evidence.split_error(one).luck_in_comparisons
    == evidence.split_error(other).luck_in_comparisons
}
