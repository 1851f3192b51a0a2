import time
import ./samples { noon, sample_tastes, sample_town }

fn at(text: Str) -> Moment { time.parse(text) else panic("that's a time") }

// These two let other modules' tests change and read the town's secrets.
pub fn set_fashion(edit town: Town, fashion: Tastes) {
  _ = town.outlooks.update(town.today(), outlook => { outlook.fashion = fashion })
}

// What today's house is worth under the tastes of that many days ago.
pub fn secret_value(town: Town, days_ago: Int) -> Value {
  house = town.day(town.today())?.house else panic("the town has been founded")
  town.tastes_on(town.today() - days_ago).value_of(house)
}

expect closing_time(at("2027-03-01T00:00:00Z")) == at("2027-03-02T00:00:00Z")
expect closing_time(at("2027-03-01T12:00:00Z")) == at("2027-03-02T00:00:00Z")
expect closing_time(at("2027-03-01T12:00:01Z")) == at("2027-03-03T00:00:00Z")

test "a new town has a month of completed sales, and an open day" {
  town = sample_town(each(0..3))
  sales = town.latest_sales().values()
  expect town.today() == 31 and sales.size == 180
  expect sales.all(sale => sale.day <= 30 and sale.sold_at <= noon)
  expect town.day(31) is some(today) and today.sale is none
  expect town.revealed_value(31) is none and town.revealed_value(32) is none
}

test "closing a day sells its house and reveals its value" {
  var town = sample_town(), rng = random.new(2)
  house = town.day(31)?.house else panic("day 31 is open")
  town.close_today(edit rng, noon + 12h)
  expect town.today() == 32 and town.outlooks.size() == 1
  expect town.day(31)?.sale == 181 and town.sale(181)?.house == house
  expect town.revealed_value(31) == town.tastes_on(31).value_of(house)
}

test "a closed day's standard value is that of 120 square meters graded 3, 3, 3" {
  var town = sample_town()
  tastes = Tastes { land: 85_000, space: 1_500, condition: 15_000, quiet: 10_000, schools: 20_000 }
  town.tastes.put(30, tastes)
  town.tastes.put(1, Tastes { ..tastes, schools: 15_000 })
  expect town.standard_value(30) == 400_000 and town.standard_value(1) == 385_000
  expect town.standard_value(each(0, 31, 32)) is none
}

test "over a year, tastes change a lot, but only by a little each day" {
  var town = sample_town(each(0..3)), rng = random.new(7)
  for days in 1..=365 { town.close_today(edit rng, noon + 24h * days) }
  house = town.day(1)?.house else panic("there's a first day")
  values = town.tastes.all().values().map(then => then.value_of(house))
  for i in 1..values.size {
    expect (values[i] - values[i - 1]).abs() * 100 <= values[i - 1]
  }

  expect values.any(value => (value - values[0]).abs() * 20 > values[0])
}

test "no sale is further from its value than an eccentric buyer would go" {
  town = sample_town(each(0..3))
  for sale in town.latest_sales().values() {
    value = town.tastes_on(sale.day).value_of(sale.house)
    expect (sale.price - value).abs() <= value / 5 + 100
  }
}

// The prices of the sales that close day 31, if the same buyers come whatever else has changed.
fn closing_prices(change: fn(edit Town)) -> List<houses.Price> {
  var town = sample_town(), rng = random.new(2)
  change(edit town)
  town.close_today(edit rng, noon)
  town.latest_sales().limit(6).values().map(sale => sale.price)
}

test "every sale is priced by its own day's tastes" {
  usual = sample_tastes()
  prices = closing_prices(town => town.tastes.put(31, usual))

  // Neither earlier tastes nor tomorrow's make any difference.
  rate = each(1_000, 200_000)
  other = Tastes { land: rate, space: rate, condition: rate, quiet: rate, schools: rate }
  expect prices == closing_prices(town => {
    town.tastes.put(31, usual)
    for number in 1..=30 { town.tastes.put(number, other) }
    set_fashion(edit town, other)
  })

  // If land is worth $100,000 more that day, each buyer pays that much more, give or take a whim.
  dearer = closing_prices(town => town.tastes.put(31, Tastes { ..usual, land: 180_000 }))
  for i, price in prices { expect 80_000 <= dearer[i] - price <= 120_000 }
}

fn is_allowed(make_edit: fn(edit Town)) -> Bool {
  before = sample_town()
  var after = copy before
  make_edit(edit after)
  after.keeps_history(before)
}

test "history can't be rewritten" {
  var rng = random.new(2)
  expect is_allowed(town => town.close_today(edit rng, noon))
  expect not is_allowed(town => town.sales.remove(1))
  expect not is_allowed(town => {
    _ = town.sales.update(1, sale => { sale.price += 100 })
  })

  expect not is_allowed(town => {
    _ = town.tastes.update(31, now => { now.land += 1 })
  })

  expect not is_allowed(town => {
    _ = town.days.update(30, day => { day.sale = none })
  })

  expect not is_allowed(town => {
    _ = town.days.update(31, day => { day.closes_at += 1h })
  })

  expect not is_allowed(town => town.days.remove(31))
}

// Closes day 31 at noon, which makes sales 181 to 186, and then tampers with that same change.
fn tampered_closing(before: Town, tamper: fn(edit Town)) -> Town {
  var after = copy before, rng = random.new(2)
  after.close_today(edit rng, noon)
  tamper(edit after)
  after
}

test "a day can't close with any sale but a new one of its own house" {
  before = sample_town()
  expect tampered_closing(before, _ => {}).sells_each_days_house(before)

  id = each(175, 182, 187)
  expect not tampered_closing(before, town => {
    _ = town.days.update(31, day => { day.sale = id })
  }).sells_each_days_house(before)

  expect not tampered_closing(before, town => {
    _ = town.sales.update(181, sale => { sale.day = 30 })
  }).sells_each_days_house(before)

  expect not tampered_closing(before, town => {
    _ = town.sales.update(181, sale => { sale.house.condition = sale.house.condition % 5 + 1 })
  }).sells_each_days_house(before)
}

test "a new sale can't have another time or another day" {
  before = sample_town()
  expect tampered_closing(before, _ => {}).dates_new_sales(before, noon)

  (day, sold_at) = each((31, noon - 1ms), (31, noon + 1ms), (30, noon), (32, noon))
  expect not tampered_closing(before, town => {
    _ = town.sales.update(186, sale => { sale = Sale { ..sale, day, sold_at } })
  }).dates_new_sales(before, noon)
}

test "a new town's history can't be dated in the future" {
  var town = Town(), rng = random.new(1)
  before = copy town
  town.found(edit rng, noon)
  expect town.dates_new_sales(before, noon) and not town.dates_new_sales(before, noon - 1ms)
}

test "tastes can't jump overnight" {
  before = sample_town()
  last = before.tastes_on(31)
  for (step, is_slow) in [(last.quiet / 100, true), (last.quiet / 100 + 1, false)] {
    next = Tastes { ..last, quiet: last.quiet + step }
    expect tampered_closing(before, town => town.tastes.put(32, next)).drifts_slowly(before)
      == is_slow
  }

  expect not tampered_closing(before, town => town.tastes.put(34, last)).drifts_slowly(before)
}
