// Once a house has sold, why a valuation of it was off.
import ./houses { Feature, House, Price }
import ./chance
import ./tastes { Tastes, Value, worth }
import ./town { DayNumber, SaleId, Town }
import ./valuations { Comparison, Usd, Valuation }

// A sale, with the tastes of the day that it was made.
pub data PastSale { house: House, price: Price, tastes: Tastes }

pub fn PastSale.value(self) -> Value { @tastes.value_of(@house) }

// What a review goes on: the sale of the house that was valued, and those that it was compared
// with.
pub data Evidence { subject: PastSale, compared: [PastSale; 3] }

// Returns none until the day's house has sold.
pub fn gather(town: Town, day: DayNumber, valuation: Valuation) -> Evidence? {
  claim (result is not none) == (town.day(day)?.sale is not none)
  claim if result is some(evidence) {
    town.day(day)?.sale is some(id)
      and is_taken_from(evidence.subject, town, id)
      and every i in 0..3 {
        is_taken_from(evidence.compared[i], town, valuation.comparisons[i].sale)
      }
  }

  // A review judges a trainee by the same house and the same value as the day's ranking.
  claim if town.is_valid() and result is some(evidence) {
    town.day(day)?.house == evidence.subject.house
      and town.past_tastes(day) == evidence.subject.tastes
      and town.revealed_value(day) == evidence.subject.value()
  }

  [a, b, c] = valuation.comparisons
  Evidence {
    subject: past_sale(town, try town.day(day)?.sale),
    compared: [past_sale(town, a.sale), past_sale(town, b.sale), past_sale(town, c.sale)],
  }
}

fn past_sale(town: Town, id: SaleId) -> PastSale {
  sale = town.sale(id) else panic("a sale is never removed")
  tastes = town.past_tastes(sale.day) else panic("a sale is made as its day closes")
  PastSale { house: sale.house, price: sale.price, tastes }
}

// `past` has that sale's house and price, and the tastes of that sale's own day.
spec fn is_taken_from(past: PastSale, town: Town, id: SaleId) -> Bool {
  town.sale(id) is some(sale)
    and past.house == sale.house
    and past.price == sale.price
    and town.past_tastes(sale.day) == past.tastes
}

// The right adjustment, in dollars: what the difference was worth on the day of the valuation.
pub fn PastSale.fair_adjustment(self, other: House, feature: Feature) -> Int {
  @tastes.rate(feature) * (@house.level(feature) - other.level(feature))
}

// The right adjustment for the market: how much the other house has gained since it sold.
pub fn PastSale.fair_market(self, past: PastSale) -> Int {
  @tastes.value_of(past.house) - past.value()
}

// The part of a market adjustment that lies between 0 and the fair amount. The rest is its excess.
pub fn correction(made: Int, fair: Int) -> Int { made.clamp(min(fair, 0), max(fair, 0)) }

// One comparison's part in an error, in dollars and before weighting. It's sent as it is.
pub data Line {
  sale: SaleId,
  fair_market: Int,
  poor_adjustments: Int,
  market_drift: Int,
  buyer_luck: Int,
}

pub fn Line.new(comparison: Comparison, past: PastSale, subject: PastSale) -> Line {
  claim is_line_of(result, comparison, past, subject)
  claim result.poor_adjustments + result.market_drift + result.buyer_luck
    == comparison.adjusted_price() - worth(subject.house, subject.tastes)

  // A market adjustment takes away only drift that was there. It can't add any, or reverse it.
  spec made = comparison.adjustments.market
  spec drift = -rise_since(past, subject)
  claim 0 <= result.market_drift <= drift or drift <= result.market_drift <= 0
  claim (result.market_drift - drift).abs() <= made.abs()
  claim if made == -drift { result.market_drift == 0 }

  fair_market = subject.fair_market(past)
  corrected = correction(comparison.adjustments.market, fair_market)
  fair_for_features = subject.value() - subject.tastes.value_of(past.house)
  Line {
    sale: comparison.sale,
    fair_market,
    poor_adjustments: comparison.adjustments.total() - fair_for_features - corrected,
    market_drift: corrected - fair_market,
    buyer_luck: comparison.price - past.value(),
  }
}

// The parts of an error. One is positive if it put the figure above the price.
pub data Breakdown {
  // How far the adjustments were from what the differences were worth, and the market's excess.
  poor_adjustments: Usd,
  // How far the comparisons' own values had moved since they sold, less what was corrected.
  market_drift: Usd,
  // What the comparisons' buyers paid over their values.
  luck_in_comparisons: Usd,
  // What this house's buyer paid under its value.
  luck_in_sale: Usd,
}

// Each part is worked out by itself, and none is just what the others leave over.
pub fn Evidence.split_error(self, valuation: Valuation) -> Breakdown {
  claim result.poor_adjustments.units
      + result.market_drift.units
      + result.luck_in_comparisons.units
      + result.luck_in_sale.units
    == valuation.figure.units - 100 * @subject.price

  claim result.poor_adjustments.units == adjustment_cents(self, valuation)
  claim result.market_drift.units == drift_cents(self, valuation)
  claim result.luck_in_comparisons.units == earlier_luck_cents(self, valuation)

  // Nobody is blamed for what they got right, and nothing is put down to a cause that wasn't there.
  claim if every i in 0..3 {
    is_fair(valuation.comparisons[i], @compared[i].house, @subject)
      and excess_dollars(valuation.comparisons[i], @compared[i], @subject) == 0
  } {
    result.poor_adjustments == 0
  }

  claim if every past in @compared { past.tastes == @subject.tastes } { result.market_drift == 0 }
  claim if every i in 0..3 { valuation.comparisons[i].price == @compared[i].value() } {
    result.luck_in_comparisons == 0
  }

  claim result.luck_in_sale.units == 100 * (@subject.value() - @subject.price)

  spec [a, b, c] = valuation.comparisons
  prove a.weight + b.weight + c.weight == 100
  prove valuation.figure.units
    == a.weight * a.adjusted_price() + b.weight * b.adjusted_price() + c.weight * c.adjusted_price()

  Breakdown {
    poor_adjustments: @weigh(valuation, (it, past) => Line(it, past, @subject).poor_adjustments),
    market_drift: @weigh(valuation, (it, past) => Line(it, past, @subject).market_drift),
    luck_in_comparisons: @weigh(valuation, (it, past) => Line(it, past, @subject).buyer_luck),
    luck_in_sale: Usd(@subject.value() - @subject.price),
  }
}

// Averages an amount of dollars over the comparisons, by the trainee's own weights.
pub fn Evidence.weigh(self, valuation: Valuation, dollars: fn(Comparison, PastSale) -> Int) -> Usd {
  [a, b, c] = valuation.comparisons
  Usd.units(
    a.weight * dollars(a, @compared[0])
      + b.weight * dollars(b, @compared[1])
      + c.weight * dollars(c, @compared[2])
  )
}

// ## What each part means
// These follow README.md, and share no helper with the code that they judge.

pub spec fn is_line_of(
  line: Line,
  comparison: Comparison,
  past: PastSale,
  subject: PastSale,
) -> Bool {
  line.sale == comparison.sale
    and line.fair_market == rise_since(past, subject)
    and line.poor_adjustments == adjustment_dollars(comparison, past, subject)
    and line.market_drift == drift_dollars(comparison, past, subject)
    and line.buyer_luck == luck_dollars(comparison, past)
}

// How far the comparison's own value had risen since it sold. No price comes into it.
pub spec fn rise_since(past: PastSale, subject: PastSale) -> Int {
  worth(past.house, subject.tastes) - worth(past.house, past.tastes)
}

// Whatever went past the fair market adjustment, went the wrong way, or was made where nothing had
// moved.
pub spec fn excess_dollars(comparison: Comparison, past: PastSale, subject: PastSale) -> Int {
  (made, fair) = (comparison.adjustments.market, rise_since(past, subject))
  if 0 <= made <= fair or fair <= made <= 0 { return 0 }
  if 0 < fair < made or made < fair < 0 { made - fair } else { made }
}

// How far each adjustment was from what its difference was worth that day, and the market's excess.
spec fn adjustment_dollars(comparison: Comparison, past: PastSale, subject: PastSale) -> Int {
  (made, rates, house, other) = (comparison.adjustments, subject.tastes, subject.house, past.house)
  (made.space - rates.space * (house.space - other.space))
    + (made.condition - rates.condition * (house.condition - other.condition))
    + (made.quiet - rates.quiet * (house.quiet - other.quiet))
    + (made.schools - rates.schools * (house.schools - other.schools))
    + excess_dollars(comparison, past, subject)
}

// The drift that was left by the rest of the market adjustment.
spec fn drift_dollars(comparison: Comparison, past: PastSale, subject: PastSale) -> Int {
  comparison.adjustments.market
    - excess_dollars(comparison, past, subject)
    - rise_since(past, subject)
}

// What the comparison's buyer paid over its value at the time. Later tastes don't come into it.
spec fn luck_dollars(comparison: Comparison, past: PastSale) -> Int {
  comparison.price - worth(past.house, past.tastes)
}

pub spec fn adjustment_cents(evidence: Evidence, valuation: Valuation) -> Int {
  [0, 1, 2].sum(i => {
    comparison = valuation.comparisons[i]
    comparison.weight * adjustment_dollars(comparison, evidence.compared[i], evidence.subject)
  })
}

pub spec fn drift_cents(evidence: Evidence, valuation: Valuation) -> Int {
  [0, 1, 2].sum(i => {
    comparison = valuation.comparisons[i]
    comparison.weight * drift_dollars(comparison, evidence.compared[i], evidence.subject)
  })
}

pub spec fn earlier_luck_cents(evidence: Evidence, valuation: Valuation) -> Int {
  [0, 1, 2].sum(i => {
    comparison = valuation.comparisons[i]
    comparison.weight * luck_dollars(comparison, evidence.compared[i])
  })
}

// Each feature's adjustment is exactly what its difference was worth.
pub spec fn is_fair(comparison: Comparison, other: House, subject: PastSale) -> Bool {
  (made, rates, house) = (comparison.adjustments, subject.tastes, subject.house)
  made.space == rates.space * (house.space - other.space)
    and made.condition == rates.condition * (house.condition - other.condition)
    and made.quiet == rates.quiet * (house.quiet - other.quiet)
    and made.schools == rates.schools * (house.schools - other.schools)
}

// However badly a trainee adjusts, none of it is excused as drift or luck. Only `market` can change
// drift, and `Line.new` says how far.
pub proof fn adjustments_are_never_excused(evidence: Evidence, one: Valuation, other: Valuation) {
  require every i in 0..3 {
    one.comparisons[i].price == other.comparisons[i].price
      and one.comparisons[i].weight == other.comparisons[i].weight
  }

  claim if every i in 0..3 {
    one.comparisons[i].adjustments.market == other.comparisons[i].adjustments.market
  } {
    evidence.split_error(one).market_drift == evidence.split_error(other).market_drift
  }

  claim evidence.split_error(one).luck_in_comparisons
    == evidence.split_error(other).luck_in_comparisons
}
