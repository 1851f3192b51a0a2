// How a figure is scored, and how scores become ranks. No price comes into it.
import ./tastes { Value }
import ./valuations { Figure, Usd }

// How far a figure was from the underlying value, in either direction.
pub fn miss(figure: Figure, value: Value) -> Usd {
  claim result.units == (figure.units - 100 * value).abs()

  (figure - Usd(value)).abs()
}

pub type Points = Int where 0 <= it <= 1_000

// 1,000 points, less one for each whole 0.01% of the value that the figure missed by. They stop at
// 0, so playing badly is never worse than staying away.
pub fn points(figure: Figure, value: Value) -> Points {
  claim if figure.units == 100 * value { result == 1_000 }
  claim (result == 0) == (miss(figure, value).units >= 10 * value)
  claim if result > 0 {
    (1_000 - result) * value <= 100 * miss(figure, value).units < (1_001 - result) * value
  }

  max(1_000 - miss(figure, value).units * 100 / value, 0)
}

pub proof fn closer_never_scores_less(closer: Figure, further: Figure, value: Value) {
  require miss(closer, value) <= miss(further, value)

  claim points(closer, value) >= points(further, value)
}

// Higher scores come first, and equal ones share a rank, as in 1, 2, 2, 4.
pub fn rank(score: Int, scores: [Int]) -> Int { 1 + scores.count(other => other > score) }

pub proof fn better_always_ranks_higher(scores: [Int], better: Int, worse: Int) {
  require scores.has(better), better > worse

  claim rank(better, scores) < rank(worse, scores)
}
