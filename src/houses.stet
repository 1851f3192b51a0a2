// A house, the four features that buyers care about, and what one sells for.
import json { Json }

pub type Feature = space | condition | quiet | schools
pub Feature is Json

pub type SquareMeters = Int where 40 <= it <= 260

// 1 is the worst in town, and 5 is the best.
pub type Grade = Int where 1 <= it <= 5

pub data House {
  address: Text,
  space: SquareMeters,
  condition: Grade,
  quiet: Grade,
  schools: Grade,
}

pub House is Json

// How much of a feature the house has, in square meters or as a grade.
pub fn House.level(self, feature: Feature) -> Int {
  match feature {
    :space => @space
    :condition => @condition
    :quiet => @quiet
    :schools => @schools
  }
}

// What a buyer paid, in dollars.
pub type Price = Int where 1 <= it <= 200_000_000
