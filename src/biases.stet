// The biases that one review shows.
import ./houses { Feature }
import ./reviews { Evidence, PastSale, excess_dollars, is_fair, rise_since }
import ./tastes { worth }
import ./valuations { Adjustments, Comparison, Usd, Valuation }

type Percent = Decimal(2)

// A mistake about a feature or the market is let off up to this share of the fair amounts, or up
// to one of the next two shares of the house's value if that's more.
const allowed_share_of_fair: Percent = 20
const min_feature_allowance: Percent = 0.25
const min_market_allowance: Percent = 1

// A part of the error shows a bias once it's over this share of the house's value.
const max_poor_adjustments: Percent = 2
const max_market_drift: Percent = 2
const max_luck_in_comparisons: Percent = 3

pub type Bias =
  | overvalues(Feature)
  | undervalues(Feature)
  | inconsistent(Feature)  // Mistakes in both directions, which left neither of those.
  | misjudges_market       // Market adjustments went too far, or the wrong way.
  | adjusts_high           // Taken together, the adjustments left the figure too high.
  | adjusts_low
  | stale_sales      // The market had moved a long way since the chosen sales, uncorrected.
  | eccentric_sales  // The chosen sales' buyers paid far from their values.

// The claims on `recurring` won't be proved if one is missing.
pub const all_biases: List<Bias> = Feature.all.map(it => Bias.overvalues(it))
  + Feature.all.map(it => Bias.undervalues(it))
  + Feature.all.map(it => Bias.inconsistent(it))
  + [Bias.misjudges_market, :adjusts_high, :adjusts_low, :stale_sales, :eccentric_sales]

pub fn Bias.code(self) -> Text {
  match self {
    :overvalues(feature) => "overvalues_{feature.name}"
    :undervalues(feature) => "undervalues_{feature.name}"
    :inconsistent(feature) => "inconsistent_{feature.name}"
    :misjudges_market => "misjudges_market"
    :adjusts_high => "adjusts_high"
    :adjusts_low => "adjusts_low"
    :stale_sales => "stale_sales"
    :eccentric_sales => "eccentric_sales"
  }
}

pub fn Bias.feature(self) -> Feature? {
  match self {
    :overvalues(feature) | :undervalues(feature) | :inconsistent(feature) => feature
    :misjudges_market | :adjusts_high | :adjusts_low | :stale_sales | :eccentric_sales => none
  }
}

pub fn Bias.opposite(self) -> Bias? {
  match self {
    :overvalues(feature) => :undervalues(feature)
    :undervalues(feature) => :overvalues(feature)
    :adjusts_high => :adjusts_low
    :adjusts_low => :adjusts_high
    :inconsistent(_) | :misjudges_market | :stale_sales | :eccentric_sales => none
  }
}

pub fn shown_by(valuation: Valuation, evidence: Evidence) -> List<Bias> {
  // No mistake can hide another, and nobody is blamed for a feature that they judged well enough.
  claim every feature: Feature {
    is_misjudged(valuation, evidence, feature) == any bias in result { bias.is_about(feature) }
  }

  claim result.has(:misjudges_market) == is_market_misjudged(valuation, evidence)

  var shown = Feature.all.filter_map(feature => feature_bias(valuation, evidence, feature))

  // Without this step, the first claim is only proved by a long search.
  prove every feature: Feature {
    is_misjudged(valuation, evidence, feature) == any bias in shown { bias.is_about(feature) }
  }

  if misjudges_market(valuation, evidence) { shown.push(:misjudges_market) }
  parts = evidence.split_error(valuation)
  value = Usd(evidence.subject.value())
  if parts.poor_adjustments > share(max_poor_adjustments, value) { shown.push(:adjusts_high) }
  if parts.poor_adjustments < -share(max_poor_adjustments, value) { shown.push(:adjusts_low) }
  if parts.market_drift.abs() > share(max_market_drift, value) { shown.push(:stale_sales) }
  if parts.luck_in_comparisons.abs() > share(max_luck_in_comparisons, value) {
    shown.push(:eccentric_sales)
  }

  shown
}

// This rounds down to a cent. Mistakes are whole cents, so that never changes whether one is over.
fn share(percent: Percent, amount: Usd) -> Usd { Usd.units(amount.units * percent.units / 10_000) }

// How large a mistake is let off, where the fair amounts come to `fair`.
fn allowance(fair: Usd, subject: PastSale, at_least: Percent) -> Usd {
  max(share(allowed_share_of_fair, fair), share(at_least, Usd(subject.value())))
}

// To overvalue a feature is to make too much of a difference in it, whichever house is the better.
fn feature_bias(valuation: Valuation, evidence: Evidence, feature: Feature) -> Bias? {
  claim (result is not none) == is_misjudged(valuation, evidence, feature)
  claim if result is some(bias) {
    every other: Feature { bias.is_about(other) == (other == feature) }
  }

  // Neither drift nor luck can give a trainee a bias about a feature that they got right.
  claim if every i in 0..3 {
    valuation.comparisons[i].adjustments.amount(feature)
      == evidence.subject.fair_adjustment(evidence.compared[i].house, feature)
  } {
    result is none
  }

  // This says less, but it shares none of the code's helpers.
  claim if every i in 0..3 {
    is_fair(valuation.comparisons[i], evidence.compared[i].house, evidence.subject)
  } {
    result is none
  }

  subject = evidence.subject
  fair = evidence.weigh(valuation, (_, past) => subject.fair_adjustment(past.house, feature).abs())
  too_much = evidence.weigh(valuation, (it, past) => max(overshoot(it, past, subject, feature), 0))
  too_little =
    evidence.weigh(valuation, (it, past) => max(-overshoot(it, past, subject, feature), 0))
  prove cents_at_stake(valuation, evidence, feature).0 == fair.units
  prove cents_at_stake(valuation, evidence, feature).1 == too_much.units
  prove cents_at_stake(valuation, evidence, feature).2 == too_little.units

  allowed = allowance(fair, subject, min_feature_allowance)
  if too_much - too_little > allowed { return :overvalues(feature) }
  if too_little - too_much > allowed { return :undervalues(feature) }
  if too_much > allowed or too_little > allowed { return :inconsistent(feature) }
  none
}

// How many dollars too much one comparison made of a feature. It's negative for too little.
fn overshoot(comparison: Comparison, past: PastSale, subject: PastSale, feature: Feature) -> Int {
  made = comparison.adjustments.amount(feature)
  fair = subject.fair_adjustment(past.house, feature)
  if fair == 0 { return made.abs() }
  if fair > 0 { made - fair } else { fair - made }
}

pub spec fn Bias.is_about(self, feature: Feature) -> Bool {
  self == :overvalues(feature) or self == :undervalues(feature) or self == :inconsistent(feature)
}

// The comparisons that made too much of the feature come to more than the allowance, whatever the
// others did, or those that made too little of it do.
spec fn is_misjudged(valuation: Valuation, evidence: Evidence, feature: Feature) -> Bool {
  (fair, too_much, too_little) = cents_at_stake(valuation, evidence, feature)
  worst = max(too_much, too_little)
  5 * worst > fair and 4 * worst > worth(evidence.subject.house, evidence.subject.tastes)
}

// By weight: what the differences were worth, how much too much was made of them, and how much too
// little.
spec fn cents_at_stake(
  valuation: Valuation,
  evidence: Evidence,
  feature: Feature,
) -> (Int, Int, Int) {
  (house, tastes) = (evidence.subject.house, evidence.subject.tastes)
  rows = [0, 1, 2].map(i => {
    Comparison { weight, adjustments, .. } = valuation.comparisons[i]
    made = adjustments.amount(feature)
    fair = tastes.rate(feature) * (house.level(feature) - evidence.compared[i].house.level(feature))
    over = if fair > 0 { made - fair } else if fair < 0 { fair - made } else { made.abs() }
    (weight * fair.abs(), weight * max(over, 0), weight * max(-over, 0))
  })

  (rows.sum(it => it.0), rows.sum(it => it.1), rows.sum(it => it.2))
}

// Signs are ignored, so that one excess can't hide another.
fn misjudges_market(valuation: Valuation, evidence: Evidence) -> Bool {
  claim result == is_market_misjudged(valuation, evidence)

  // Nobody is blamed for leaving the market alone, or for correcting only drift that was there.
  claim if every i in 0..3 {
    made = valuation.comparisons[i].adjustments.market
    rise = rise_since(evidence.compared[i], evidence.subject)
    0 <= made <= rise or rise <= made <= 0
  } {
    not result
  }

  subject = evidence.subject
  fair = evidence.weigh(valuation, (_, past) => subject.fair_market(past).abs())
  excesses = evidence.weigh(valuation, (comparison, past) => {
    made = comparison.adjustments.market
    (made - reviews.correction(made, subject.fair_market(past))).abs()
  })

  excesses > allowance(fair, subject, min_market_allowance)
}

spec fn is_market_misjudged(valuation: Valuation, evidence: Evidence) -> Bool {
  (sent, subject) = (valuation.comparisons, evidence.subject)
  fair_cents = [0, 1, 2].sum(i => sent[i].weight * rise_since(evidence.compared[i], subject).abs())
  excess_cents = [0, 1, 2].sum(
    i => sent[i].weight * excess_dollars(sent[i], evidence.compared[i], subject).abs()
  )
  5 * excess_cents > fair_cents and excess_cents > worth(subject.house, subject.tastes)
}

pub proof fn market_changes_no_feature_bias(evidence: Evidence, one: Valuation, other: Valuation) {
  require every i in 0..3 {
    (a, b) = (one.comparisons[i], other.comparisons[i])
    a.weight == b.weight
      and a.adjustments == Adjustments { ..b.adjustments, market: a.adjustments.market }
  }

  claim every feature: Feature {
    feature_bias(one, evidence, feature) == feature_bias(other, evidence, feature)
  }
}
