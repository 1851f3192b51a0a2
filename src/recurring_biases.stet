// Which biases recur in a trainee's recent reviews.
import ./biases { Bias }
import ./houses { Feature }

// A new valuation pushes the oldest out, so a habit that's been dropped stops being reported.
pub const recent_valuations = 10
const min_recurrences = 3
const min_misjudged_reviews = 5

pub data Recurrence { bias: Bias, times: Int }

// `recent` has the biases of each of a trainee's recent reviews. The commonest come first.
pub fn recurring(recent: [List<Bias>]) -> List<Recurrence> {
  spec shown = recent.flat_map(it => it)
  claim every it in result {
    if it.bias is :inconsistent(feature) and keeps_wavering(feature, recent) {
      it.times == reviews_about(feature, recent)
    } else {
      it.times == shown.count(other => other == it.bias) and keeps_returning(it.bias, shown)
    }
  }

  claim every bias in shown {
    if keeps_returning(bias, shown) {
      any it in result { it.bias == bias }
    }
  }

  claim every feature: Feature {
    if keeps_wavering(feature, recent) {
      any it in result { it.bias == :inconsistent(feature) }
    }
  }

  steady = steady_habits(recent.flat_map(it => it))
  wavering = Feature.all.filter_map(feature => wavering_habit(feature, recent, steady))
  (steady + wavering).sorted_by(it => (-it.times, it.bias.code()))
}

// Opposite mistakes on different days mustn't hide a feature that's often misjudged.
fn wavering_habit(feature: Feature, recent: [List<Bias>], steady: [Recurrence]) -> Recurrence? {
  claim (result is not none)
    == (reviews_about(feature, recent) >= 5 and not steady.any(it => it.bias.is_about(feature)))
  claim if result is some(it) {
    it.bias == :inconsistent(feature) and it.times == reviews_about(feature, recent)
  }

  if steady.any(it => it.bias.feature() == feature) { return none }
  times = recent.count(review => review.any(bias => bias.feature() == feature))
  if times < min_misjudged_reviews { return none }
  Recurrence { bias: :inconsistent(feature), times }
}

// `shown` has several reviews' biases, run together. One is a steady habit if it's there at least
// three times more than its opposite.
fn steady_habits(shown: [Bias]) -> List<Recurrence> {
  claim every it in result {
    it.times == shown.count(other => other == it.bias) and keeps_returning(it.bias, shown)
  }

  claim every bias in shown {
    if keeps_returning(bias, shown) {
      any it in result { it.bias == bias }
    }
  }

  distinct = Set.of(shown).keys()
  found = distinct.filter_map(bias => {
    times = shown.count(it => it == bias)
    opposed = shown.count(it => it == bias.opposite())
    if times - opposed >= min_recurrences { Recurrence { bias, times } } else { none }
  })

  prove every bias in shown { distinct.has(bias) }

  found
}

spec fn keeps_returning(bias: Bias, shown: [Bias]) -> Bool {
  shown.count(it => it == bias) - shown.count(it => it == bias.opposite()) >= 3
}

// Five reviews show a bias about the feature, though none of its three keeps returning.
spec fn keeps_wavering(feature: Feature, recent: [List<Bias>]) -> Bool {
  shown = recent.flat_map(it => it)
  reviews_about(feature, recent) >= 5
    and not keeps_returning(:overvalues(feature), shown)
    and not keeps_returning(:undervalues(feature), shown)
    and not keeps_returning(:inconsistent(feature), shown)
}

spec fn reviews_about(feature: Feature, recent: [List<Bias>]) -> Int {
  recent.count(review => review.any(bias => bias.is_about(feature)))
}
