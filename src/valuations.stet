// A valuation: three past sales, each adjusted for how it differs from the day's house and for how
// the market has moved, and weighted to give one figure.
//
// Prices and adjustments are whole dollars and weights are whole percents, so a weight times an
// amount is a whole number of cents, and nothing is ever rounded.
import json { Json }
import server/store
import ./houses { Feature, Price }
import ./chance
import ./town { SaleId, Town }

pub type Usd = Decimal(2)
pub type Figure = Usd where 0 < it <= 100_000_000
pub type Weight = Int where 1 <= it <= 98
pub type Adjustment = Int where -10_000_000 <= it <= 10_000_000

// Dollars to add to a sale's price. One is positive where the day's house is the better of the two,
// and `market` is positive where values have risen since the sale.
pub data Adjustments is Json {
  space: Adjustment = 0,
  condition: Adjustment = 0,
  quiet: Adjustment = 0,
  schools: Adjustment = 0,
  market: Adjustment = 0,
}

pub fn Adjustments.amount(self, feature: Feature) -> Adjustment {
  match feature {
    :space => @space
    :condition => @condition
    :quiet => @quiet
    :schools => @schools
  }
}

pub fn Adjustments.total(self) -> Int { @space + @condition + @quiet + @schools + @market }

// What a trainee sends.
pub data Choice is Json { sale: SaleId, weight: Weight, adjustments: Adjustments = Adjustments {} }
pub data Proposal is Json { figure: Figure, comparisons: [Choice; 3] }

pub data Comparison { sale: SaleId, price: Price, weight: Weight, adjustments: Adjustments }

pub fn Comparison.adjusted_price(self) -> Int { @price + @adjustments.total() }

pub type Valuation {
  pub readonly figure: Figure,
  pub readonly comparisons: [Comparison; 3],
  pub readonly submitted_at: Moment,
}
  claim @comparisons[0].sale != @comparisons[1].sale
    and @comparisons[0].sale != @comparisons[2].sale
    and @comparisons[1].sale != @comparisons[2].sale
  claim @comparisons.sum(it => it.weight) == 100
  claim @figure.units == @comparisons.sum(it => {
    it.weight * (
      it.price + it.adjustments.space + it.adjustments.condition + it.adjustments.quiet
        + it.adjustments.schools + it.adjustments.market
    )
  })

pub Valuation is store.Row

pub spec fn Valuation.rests_on(self, sale: SaleId) -> Bool {
  @comparisons[0].sale == sale or @comparisons[1].sale == sale or @comparisons[2].sale == sale
}

pub type Refusal =
  | not_completed(SaleId)
  | repeated_sale
  | weights_come_to(Int)
  | adds_up_to(Usd)
  | adjusted_too_low(SaleId)

pub fn Valuation.new(figure: Figure, comparisons: [Comparison; 3], now: Moment) -> Valuation
    fails Refusal {
  [first, second, third] = comparisons
  if first.sale == second.sale or first.sale == third.sale or second.sale == third.sale {
    fail Refusal.repeated_sale
  }

  weights = comparisons.sum(it => it.weight)
  if weights != 100 { fail Refusal.weights_come_to(weights) }

  total = Usd.units(comparisons.sum(it => it.weight * it.adjusted_price()))
  if total != figure { fail Refusal.adds_up_to(total) }
  Valuation { figure, comparisons, submitted_at: now }
}

pub fn Proposal.check(self, town: Town, now: Moment) -> Valuation fails Refusal {
  claim succeeds == is_sound(self, town, now)
  claim if succeeds {
    result.figure == @figure and result.submitted_at == now and every i in 0..3 {
      result.comparisons[i].sale == @comparisons[i].sale
        and result.comparisons[i].weight == @comparisons[i].weight
        and result.comparisons[i].adjustments == @comparisons[i].adjustments
    }
  }

  [a, b, c] = @comparisons
  comparisons = [a.look_up(town, now), b.look_up(town, now), c.look_up(town, now)]
  valuation = Valuation(@figure, comparisons, now)
  if comparisons.first_where(it => it.adjusted_price() <= 0) is some(worthless) {
    fail Refusal.adjusted_too_low(worthless.sale)
  }

  valuation
}

fn Choice.look_up(self, town: Town, now: Moment) -> Comparison fails Refusal {
  sale = town.sale(@sale) else fail Refusal.not_completed(@sale)

  // A sale on record can only be in the future if the clock has been set back.
  if sale.sold_at > now { fail Refusal.not_completed(@sale) }
  Comparison { sale: @sale, price: sale.price, weight: @weight, adjustments: @adjustments }
}

spec fn is_sound(proposal: Proposal, town: Town, now: Moment) -> Bool {
  [a, b, c] = proposal.comparisons
  sale_a = town.sale(a.sale) else return false
  sale_b = town.sale(b.sale) else return false
  sale_c = town.sale(c.sale) else return false
  a.sale != b.sale
    and a.sale != c.sale
    and b.sale != c.sale
    and sale_a.sold_at <= now
    and sale_b.sold_at <= now
    and sale_c.sold_at <= now
    and a.weight + b.weight + c.weight == 100
    and proposal.figure.units
      == a.weight * adjusted(a, sale_a.price)
        + b.weight * adjusted(b, sale_b.price)
        + c.weight * adjusted(c, sale_c.price)
    and adjusted(a, sale_a.price) > 0
    and adjusted(b, sale_b.price) > 0
    and adjusted(c, sale_c.price) > 0
}

spec fn adjusted(choice: Choice, price: Int) -> Int {
  Adjustments { space, condition, quiet, schools, market } = choice.adjustments
  price + space + condition + quiet + schools + market
}
