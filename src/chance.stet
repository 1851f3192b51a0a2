// The chance in the game: which house comes up for sale, what its buyer pays, and where tastes are
// heading.
import random { Rng }
import ./houses { Grade, House, Price }
import ./tastes { Tastes, Value }

table Street       | title: Str         | quiet: Grade | schools: Grade {
  abbey_close      | "Abbey Close"      | 5            | 5
  bell_street      | "Bell Street"      | 2            | 4
  canal_walk       | "Canal Walk"       | 4            | 2
  chapel_row       | "Chapel Row"       | 3            | 3
  college_road     | "College Road"     | 1            | 5
  foundry_road     | "Foundry Road"     | 1            | 1
  heron_way        | "Heron Way"        | 5            | 3
  larch_avenue     | "Larch Avenue"     | 4            | 4
  market_street    | "Market Street"    | 1            | 3
  mill_lane        | "Mill Lane"        | 3            | 1
  orchard_rise     | "Orchard Rise"     | 3            | 5
  quarry_end       | "Quarry End"       | 5            | 1
  ropewalk         | "Ropewalk"         | 3            | 2
  station_approach | "Station Approach" | 2            | 2
  weavers_yard     | "Weavers Yard"     | 3            | 4
}

const houses_per_street = 24
const days_per_fashion = 25  // on average

// What the coming days are drawn from. `fashion` is where tastes are heading. `houses` is the
// whole town, with those that were listed most recently at the end.
pub data Outlook { fashion: Tastes, houses: List<House> }

pub fn Outlook.new(edit rng: Rng) -> Outlook {
  var houses = List<House>()
  for street in Street.all {
    for number in 1..=houses_per_street { houses.push(build_house(edit rng, street, number)) }
  }

  rng.shuffle(edit houses)
  Outlook { fashion: tastes.draw(edit rng), houses }
}

fn build_house(edit rng: Rng, street: Street, number: Int) -> House {
  House {
    address: "{number} {street.title}",
    space: rng.between(30, 110) + rng.between(25, 100),
    condition: rng.between(1, 5),
    quiet: street.quiet,
    schools: street.schools,
  }
}

// Picks a house from the half of town that was listed longest ago, so that the day's house is never
// given away by a recent sale of its own. Its owners may have done it up, or let it go.
pub fn Outlook.list_house(edit self, edit rng: Rng) -> House {
  var house = @houses.remove(rng.below(@houses.size / 2))
  house.condition = (house.condition + rng.between(-1, 1)).clamp(1, 5)
  @houses.push(house)
  house
}

// Now and then, the town falls for something new.
pub fn Outlook.pass_night(edit self, edit rng: Rng) {
  if rng.below(days_per_fashion) == 0 { @fashion = tastes.draw(edit rng) }
}

// How far a buyer strays from the value, in tenths of a percent.
type Whim = Int where -200 <= it <= 200

// Most buyers pay within 4% of the value. One in twelve is eccentric, and is 8% to 20% off.
pub fn draw_price(edit rng: Rng, value: Value) -> Price {
  claim result % 100 == 0 and 4 * value <= 5 * result < 6 * value + 500

  whim = if rng.below(12) == 0 {
    rng.between(80, 200) * if rng.chance(0.5) { 1 } else { -1 }
  } else {
    rng.between(-20, 20) + rng.between(-20, 20)
  }

  price_paid(value, whim)
}

// The buyer's offer, rounded up to $100.
fn price_paid(value: Value, whim: Whim) -> Price {
  claim result % 100 == 0
  claim 1_000 * (result - 100) < value * (1_000 + whim) <= 1_000 * result

  (value * (1_000 + whim)).ceil_div(1_000).round_up(100)
}
