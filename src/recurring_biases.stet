// Which biases recur in a trainee's recent reviews.
import ./biases { Bias, all_biases }
import ./houses { Feature }

// A new review pushes the oldest out, so a bias that's been dropped stops being reported.
pub const recent_reviews = 10
const min_lead_over_opposite = 3
const min_reviews_about_feature = 5

pub data RecurringBias { bias: Bias, times: Int }

// `recent` has the biases of each of a trainee's recent reviews. The commonest come first.
pub fn recurring(recent: [List<Bias>]) -> List<RecurringBias> {
  spec all_shown = recent.flat_map(it => it)
  claim every it in result {
    if it.bias is :inconsistent(feature) and recurs_as_inconsistent(feature, recent) {
      it.times == reviews_about(feature, recent)
    } else {
      it.times == all_shown.count(other => other == it.bias) and recurs_by_lead(it.bias, all_shown)
    }
  }

  claim every bias in all_shown {
    if recurs_by_lead(bias, all_shown) {
      any it in result { it.bias == bias }
    }
  }

  claim every feature: Feature {
    if recurs_as_inconsistent(feature, recent) {
      any it in result { it.bias == :inconsistent(feature) }
    }
  }

  shown = recent.flat_map(it => it)
  var found = List<RecurringBias>()
  for bias in all_biases {
    times = times_recurring(bias, recent, shown) else continue
    found.push(RecurringBias { bias, times })
  }

  found.sorted_by(it => (-it.times, it.bias.code()))
}

// How many reviews count toward a bias, or none if it doesn't recur. `shown` is `recent` run
// together.
fn times_recurring(bias: Bias, recent: [List<Bias>], shown: [Bias]) -> Int? {
  proved require shown == recent.flat_map(it => it)
  claim result
    == if bias is :inconsistent(feature) and recurs_as_inconsistent(feature, recent) {
      some(reviews_about(feature, recent))
    } else if recurs_by_lead(bias, shown) {
      some(shown.count(it => it == bias))
    } else {
      none
    }

  if leads_opposite(bias, shown) { return shown.count(it => it == bias) }

  // Mistakes about a feature that leave neither direction in the lead are inconsistent too, so
  // that opposite ones on different days can't hide each other.
  :inconsistent(feature) = bias else return none
  if leads_opposite(:overvalues(feature), shown) { return none }
  if leads_opposite(:undervalues(feature), shown) { return none }
  times = recent.count(review => review.any(it => it.feature() == feature))
  if times >= min_reviews_about_feature { times } else { none }
}

fn leads_opposite(bias: Bias, shown: [Bias]) -> Bool {
  claim result == recurs_by_lead(bias, shown)

  times = shown.count(it => it == bias)
  if times < min_lead_over_opposite { return false }  // This usually saves a second count.
  opposite = bias.opposite() else return true
  times - shown.count(it => it == opposite) >= min_lead_over_opposite
}

// ## What it means to recur
// These follow README.md, and are kept apart from the code that they judge.

spec fn recurs_by_lead(bias: Bias, shown: [Bias]) -> Bool {
  shown.count(it => it == bias) - shown.count(it => it == bias.opposite()) >= 3
}

// Five reviews show a bias about the feature, though none of its three recurs by its lead.
spec fn recurs_as_inconsistent(feature: Feature, recent: [List<Bias>]) -> Bool {
  shown = recent.flat_map(it => it)
  reviews_about(feature, recent) >= 5
    and not recurs_by_lead(:overvalues(feature), shown)
    and not recurs_by_lead(:undervalues(feature), shown)
    and not recurs_by_lead(:inconsistent(feature), shown)
}

spec fn reviews_about(feature: Feature, recent: [List<Bias>]) -> Int {
  recent.count(review => review.any(bias => bias.is_about(feature)))
}
