// How a valuation is sent.
import json { Json }
import /src/town { DayNumber, SaleId }
import /src/valuations { Adjustments, Usd, Valuation }

pub data ComparisonReply {
  sale: SaleId,
  price: Int,
  adjustments: Adjustments,
  adjusted_price: Int,
  weight: Int,
}

pub data ValuationReply is Json {
  day: DayNumber,
  figure: Usd,
  comparisons: List<ComparisonReply>,
  submitted_at: Moment,
}

pub fn ValuationReply.new(day: DayNumber, valuation: Valuation) -> ValuationReply {
  ValuationReply {
    day,
    figure: valuation.figure,
    comparisons: valuation.comparisons.map(it => ComparisonReply {
      sale: it.sale,
      price: it.price,
      adjustments: it.adjustments,
      adjusted_price: it.adjusted_price(),
      weight: it.weight,
    }),
    submitted_at: valuation.submitted_at,
  }
}
