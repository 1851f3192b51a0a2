// Round numbers for the tests to share, so that their answers can be worked out by hand.
import ./houses { House }
import ./tastes { Tastes }

pub fn sample_tastes() -> Tastes {
  Tastes { land: 80_000, space: 2_000, condition: 10_000, quiet: 5_000, schools: 15_000 }
}

// It's worth $370,000 under `sample_tastes`.
pub fn sample_house() -> House {
  House { address: "1 Mill Lane", space: 100, condition: 3, quiet: 3, schools: 3 }
}
