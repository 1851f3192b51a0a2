// How a valuation and its review are sent.
import json { Json }
import server/store
import /src/biases
import /src/reviews { Evidence, Line }
import /src/state { Entry }
import /src/tastes
import /src/town { DayNumber, SaleId, Town }
import /src/valuations { Adjustments, Usd, Valuation }
import ./paging { Page, PageQuery }

pub data ComparisonReply {
  sale: SaleId,
  price: Int,
  adjustments: Adjustments,
  adjusted_price: Int,
  weight: Int,
}

// `error` is the figure less the price, and the next three add up to it.
pub data ReviewReply {
  sale_price: Int,
  underlying_value: Int,
  error: Usd,
  poor_adjustments: Usd,
  market_drift: Usd,
  buyer_luck: Usd,
  buyer_luck_in_comparisons: Usd,
  biases: List<Text>,
  comparisons: List<Line>,  // in the order sent
}

fn ReviewReply.new(evidence: Evidence, valuation: Valuation) -> ReviewReply {
  claim result.error.units
    == result.poor_adjustments.units + result.market_drift.units + result.buyer_luck.units
  claim reports(result, evidence, valuation)
  claim lines_add_up(result, valuation)

  parts = evidence.split_error(valuation)
  ReviewReply {
    sale_price: evidence.subject.price,
    underlying_value: evidence.subject.value(),
    error: valuation.figure - Usd(evidence.subject.price),
    poor_adjustments: parts.poor_adjustments,
    market_drift: parts.market_drift,
    buyer_luck: parts.luck_in_comparisons + parts.luck_in_sale,
    buyer_luck_in_comparisons: parts.luck_in_comparisons,
    biases: biases.shown_by(valuation, evidence).map(bias => bias.code()),
    comparisons: [0, 1, 2].map(i => {
      Line(valuation.comparisons[i], evidence.compared[i], evidence.subject)
    }),
  }
}

// Each amount is sent under its own name.
spec fn reports(review: ReviewReply, evidence: Evidence, valuation: Valuation) -> Bool {
  sold = evidence.subject
  review.sale_price == sold.price
    and review.underlying_value == tastes.worth(sold.house, sold.tastes)
    and review.error.units == valuation.figure.units - 100 * sold.price
    and review.poor_adjustments.units == reviews.adjustment_cents(evidence, valuation)
    and review.market_drift.units == reviews.drift_cents(evidence, valuation)
    and review.buyer_luck_in_comparisons.units == reviews.earlier_luck_cents(evidence, valuation)
    and review.buyer_luck.units
      == review.buyer_luck_in_comparisons.units + 100 * (review.underlying_value - sold.price)
    and review.comparisons.size == 3
    and every i in 0..3 {
      reviews.is_line_of(
        review.comparisons[i],
        valuation.comparisons[i],
        evidence.compared[i],
        sold,
      )
    }
}

// What a trainee can check by hand: each line explains its adjusted price, and together they give
// the totals.
spec fn lines_add_up(review: ReviewReply, valuation: Valuation) -> Bool {
  (lines, sent) = (review.comparisons, valuation.comparisons)
  lines.size == 3
    and review.poor_adjustments.units
      == [0, 1, 2].sum(i => sent[i].weight * lines[i].poor_adjustments)
    and review.market_drift.units == [0, 1, 2].sum(i => sent[i].weight * lines[i].market_drift)
    and review.buyer_luck_in_comparisons.units
      == [0, 1, 2].sum(i => sent[i].weight * lines[i].buyer_luck)
    and every i in 0..3 {
      lines[i].poor_adjustments + lines[i].market_drift + lines[i].buyer_luck
        == sent[i].adjusted_price() - review.underlying_value
    }
}

pub data ValuationReply is Json {
  day: DayNumber,
  figure: Usd,
  comparisons: List<ComparisonReply>,
  submitted_at: Moment,
  review: ReviewReply?,  // once the house has sold
}

pub fn ValuationReply.new(town: Town, day: DayNumber, valuation: Valuation) -> ValuationReply {
  claim (result.review is not none) == (town.day(day)?.sale is not none)
  claim if result.review is some(review) {
    reviews.gather(town, day, valuation) is some(evidence) and reports(review, evidence, valuation)
  }

  ValuationReply {
    day,
    figure: valuation.figure,
    comparisons: valuation.comparisons.map(it => ComparisonReply {
      sale: it.sale,
      price: it.price,
      adjustments: it.adjustments,
      adjusted_price: it.adjusted_price(),
      weight: it.weight,
    }),
    submitted_at: valuation.submitted_at,
    review: reviews.gather(town, day, valuation).map(evidence => ReviewReply(evidence, valuation)),
  }
}

pub fn valuation_page(
  town: Town,
  take rows: store.Iter<Entry, Valuation>,
  wanted: PageQuery,
) -> Page<ValuationReply> {
  require not rows.has_started

  // privacy.stet can follow a list's `map`, but not a read of the town inside `page`.
  page = rows.page(wanted.from, wanted.limit, ((_, day), valuation) => (day, valuation))
  items = page.items.map(((day, valuation)) => ValuationReply(town, day, valuation))
  Page { items, next: page.next }
}
