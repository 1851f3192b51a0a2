// What the town's buyers will pay for, and how that changes. Players never see a Tastes, so it has
// no line for Json.
import random { Rng }
import ./houses { Feature, House }

pub type Rate = Int where 1_000 <= it <= 200_000

// In dollars: for any plot of land, for each square meter, and for each grade of the other three.
pub data Tastes { land: Rate, space: Rate, condition: Rate, quiet: Rate, schools: Rate }

pub fn Tastes.rate(self, feature: Feature) -> Rate {
  match feature {
    :space => @space
    :condition => @condition
    :quiet => @quiet
    :schools => @schools
  }
}

// What a house is worth, in dollars, before any one buyer's whims.
pub type Value = Int where 1_000 <= it <= 100_000_000

// The house's underlying value.
pub fn Tastes.value_of(self, house: House) -> Value {
  claim result == worth(house, self)

  @land
    + @space * house.space
    + @condition * house.condition
    + @quiet * house.quiet
    + @schools * house.schools
}

// The plot, and each feature at its going rate.
pub spec fn worth(house: House, tastes: Tastes) -> Int {
  tastes.land
    + tastes.space * house.space
    + tastes.condition * house.condition
    + tastes.quiet * house.quiet
    + tastes.schools * house.schools
}

pub fn draw(edit rng: Rng) -> Tastes {
  Tastes {
    land: rng.between(50_000, 110_000),
    space: rng.between(1_100, 2_200),
    condition: rng.between(6_000, 28_000),
    quiet: rng.between(4_000, 22_000),
    schools: rng.between(5_000, 26_000),
  }
}

// The next day's tastes, which are one step closer to `fashion`. Land and space make up most of a
// price, so they move at half the speed of the rest.
pub fn Tastes.drift_toward(self, fashion: Tastes) -> Tastes {
  claim is_within_a_percent(result.land, @land)
  claim every feature: Feature { is_within_a_percent(result.rate(feature), @rate(feature)) }

  Tastes {
    land: step_toward(@land, fashion.land, @land / 200),
    space: step_toward(@space, fashion.space, @space / 200),
    condition: step_toward(@condition, fashion.condition, @condition / 100),
    quiet: step_toward(@quiet, fashion.quiet, @quiet / 100),
    schools: step_toward(@schools, fashion.schools, @schools / 100),
  }
}

fn step_toward(rate: Rate, goal: Rate, step: Size) -> Rate {
  if goal > rate { min(goal, rate + step) } else { max(goal, rate - step) }
}

pub fn Tastes.is_near(self, earlier: Tastes) -> Bool {
  claim result
    == (is_within_a_percent(@land, earlier.land)
      and every feature: Feature { is_within_a_percent(@rate(feature), earlier.rate(feature)) })

  is_near(@land, earlier.land)
    and is_near(@space, earlier.space)
    and is_near(@condition, earlier.condition)
    and is_near(@quiet, earlier.quiet)
    and is_near(@schools, earlier.schools)
}

fn is_near(rate: Rate, earlier: Rate) -> Bool { 100 * (rate - earlier).abs() <= earlier }

pub spec fn is_within_a_percent(new: Int, earlier: Int) -> Bool {
  99 * earlier <= 100 * new <= 101 * earlier
}

// Yesterday's sales stay useful: no house gains or loses more than 1% overnight. This covers any
// two days' tastes that the rule on saved data lets through, and so every step of `drift_toward`.
pub proof fn near_tastes_give_near_values(next: Tastes, last: Tastes, house: House) {
  require next.is_near(last)

  claim is_within_a_percent(next.value_of(house), last.value_of(house))
}
