// The town's days and sales. Its tables are private, so only this module can sell a house or see
// today's tastes.
import random { Rng }
import server/store
import ./chance { Outlook }
import ./houses { Feature, House, Price }
import ./tastes { Tastes, Value, is_within_a_percent, worth }

const days_of_history = 30
const other_sales_per_day = 5
const standard_house = House { address: "", space: 120, condition: 3, quiet: 3, schools: 3 }

// Sales and days are each numbered from 1, in order.
pub type SaleId = Int
pub type DayNumber = Int

pub data Sale { day: DayNumber, house: House, price: Price, sold_at: Moment }

// `house` is the one to value. The day is closed once it has a `sale`.
pub data Day { house: House, closes_at: Moment, sale: SaleId? = none }

pub data DayIndexes { closes: store.Due }

pub DayIndexes is store.Indexes<DayNumber, Day> {
  fn add_keys(edit self, _number: DayNumber, day: Day) {
    if day.sale is none { @closes.add(day.closes_at) }
  }
}

pub type Town {
  days: store.Table<DayNumber, Day, store.InMemory, DayIndexes> = store.Table(),
  sales: store.Table<SaleId, Sale> = store.Table(),
  tastes: store.Table<DayNumber, Tastes> = store.Table(),
  outlooks: store.Table<DayNumber, Outlook> = store.Table(),  // Only today's is kept.
}

pub Town is store.Tables { outlooks as "markets" }  // That's its name in saved data.

pub fn Town.new() -> Town { Town {} }

// ## What anyone may know

pub fn Town.is_founded(self) -> Bool { @days.size() > 0 }
pub fn Town.today(self) -> DayNumber { @days.size() }
pub fn Town.day(self, number: DayNumber) -> Day? { @days.get(number) }
pub fn Town.sale(self, id: SaleId) -> Sale? { @sales.get(id) }

pub fn Town.is_closed(self, number: DayNumber) -> Bool { @days.get(number)?.sale is not none }

// The deadline counts even if the job that closes the day is late.
pub fn Town.is_open(self, number: DayNumber, now: Moment) -> Bool {
  claim result == (@days.row(number) is some(row) and row.sale is none and now < row.closes_at)

  @days.get(number) is some(day) and day.sale is none and now < day.closes_at
}

pub fn Town.latest_sales(self) -> store.Iter<SaleId, Sale> {
  from self
  claim not result.has_started

  @sales.all().reversed()
}

// Every day before today, newest first.
pub fn Town.closed_days(self) -> store.Iter<DayNumber, Day> {
  from self
  claim not result.has_started
  claim every number: DayNumber {
    result.rows_left().get(number) == if number < @today() { @days.row(number) } else { none }
  }

  @days.all().before(@today()).reversed()
}

// The underlying value of a day's house, once it has sold.
pub fn Town.revealed_value(self, number: DayNumber) -> Value? {
  claim (result is not none) == (@days.row(number) is some(day) and day.sale is not none)
  claim if result is some(value) {
    @days.row(number) is some(day)
      and @tastes.row(number) is some(then)
      and value == then.value_of(day.house)
  }

  day = try @days.get(number)
  (try @past_tastes(number)).value_of(day.house)
}

// What one unchanging house was worth on a day that has closed, which shows how the market moves.
pub fn Town.standard_value(self, number: DayNumber) -> Value? {
  claim (result is not none) == (@days.row(number) is some(day) and day.sale is not none)
  claim if result is some(value) {
    @tastes.row(number) is some(then)
      and value == then.land + 120 * then.space + 3 * (then.condition + then.quiet + then.schools)
  }

  (try @past_tastes(number)).value_of(standard_house)
}

// The tastes of a day that has closed. They're for working out reviews, and are never sent.
pub fn Town.past_tastes(self, number: DayNumber) -> Tastes? {
  claim if @days.row(number) is some(day) and day.sale is not none {
    result == @tastes.row(number)
  } else {
    result is none
  }

  if @is_closed(number) { @tastes_on(number) } else { none }
}

fn Town.tastes_on(self, number: DayNumber) -> Tastes {
  @tastes.get(number) else panic("a day's tastes are saved as it opens")
}

// The two towns may have other tastes today, be heading for other fashions, and have other houses
// waiting to be listed.
pub spec fn Town.differs_only_in_secrets(self, other: Town) -> Bool {
  Town { days, sales, tastes, outlooks: _ } = self
  identical(days, other.days) and identical(sales, other.sales) and every number: DayNumber {
    if days.row(number)?.sale is not none { tastes.row(number) == other.tastes.row(number) }
  }
}

// ## The passing of days

pub fn Town.closing_times(self) -> store.Times<DayNumber> { @days.times(it => it.closes) }

// Invents a town with a month of sales behind it, so that there's something to study on the first
// morning.
pub fn Town.found(edit self, edit rng: Rng, now: Moment) {
  @open_day(edit rng, Outlook(edit rng), tastes.draw(edit rng), now - 24h * days_of_history)
  for days_ago in reverse 0..days_of_history { @close_today(edit rng, now - 24h * days_ago) }
}

// Sells the day's house and a few others, and opens the next day. The buyers aren't drawn until
// now, so no sale is stored before it's completed.
pub fn Town.close_today(edit self, edit rng: Rng, now: Moment) {
  claim @today() == (old self).today() + 1
  claim @tastes.row(@today()) is some(next)
    and @tastes.row(@today() - 1) is some(last)
    and is_within_a_percent(next.land, last.land)
    and every feature: Feature { is_within_a_percent(next.rate(feature), last.rate(feature)) }

  number = @today()
  var day = @days.get(number) else panic("the town has been founded")
  var outlook = @outlooks.get(number) else panic("today has an outlook")
  if day.sale is not none { panic("today is still open") }

  day.sale = @sell(edit rng, number, day.house, now)
  @days.put(number, day)
  for _ in 0..other_sales_per_day {
    _ = @sell(edit rng, number, outlook.list_house(edit rng), now)
  }

  @outlooks.remove(number)
  outlook.pass_night(edit rng)
  next_tastes = @tastes_on(number).drift_toward(outlook.fashion)
  @open_day(edit rng, outlook, next_tastes, now)
}

fn Town.sell(edit self, edit rng: Rng, day: DayNumber, take house: House, now: Moment) -> SaleId {
  // The price is one buyer's offer for this house under its own day's tastes.
  claim before chance.draw_price(_, value) {
    (old @tastes).row(day) is some(then) and value == worth(old house, then)
  }

  claim chance.draw_price.calls.size == 1
  claim @sales.row(result) is some(sale)
    and sale.day == day
    and sale.house == old house
    and last chance.draw_price returned paid
    and sale.price == paid

  id = @sales.size() + 1
  price = chance.draw_price(edit rng, @tastes_on(day).value_of(house))
  @sales.insert(id, Sale { day, house, price, sold_at: now })
  id
}

fn Town.open_day(edit self, edit rng: Rng, take outlook: Outlook, tastes: Tastes, now: Moment) {
  number = @today() + 1
  @days.insert(number, Day { house: outlook.list_house(edit rng), closes_at: closing_time(now) })
  @tastes.insert(number, tastes)
  @outlooks.insert(number, outlook)
}

// The first midnight that leaves at least twelve hours to play.
fn closing_time(opened_at: Moment) -> Moment { (opened_at + 12h).round_up(24h) }

// ## Rules for every change

// A closed day's sale is of its house on that day, and only today can be open. `State.rules` proves
// that no change can make this false.
pub spec fn Town.is_valid(self) -> Bool {
  every number: DayNumber {
    if @days.row(number) is some(day) {
      if day.sale is some(id) {
        @sales.row(id) is some(sale) and sale.day == number and sale.house == day.house
      } else {
        number == @today()
      }
    }
  }
}

pub proof fn new_town_is_valid() { claim Town {}.is_valid() }

// Sales and tastes are only ever added, and all that can happen to a day is that it closes.
pub fn Town.keeps_history(self, before: Town) -> Bool {
  Town { days, sales, tastes, outlooks: _ } = self
  sales.all_old_rows(before.sales, _ => false)
    and tastes.all_old_rows(before.tastes, _ => false)
    and days.all_changes(before.days, (_, old_day, new_day) => {
      was = old_day else return true
      was.sale is none and new_day is some(day) and was == Day { ..day, sale: none }
    })
}

// A day closes with a new sale of its own house, which is recorded under that day.
pub fn Town.sells_each_days_house(self, before: Town) -> Bool {
  @days.all_changes(before.days, (number, _, changed) => {
    day = changed else return true
    id = day.sale else return true
    not before.sales.has(id)
      and @sales.get(id) is some(sale)
      and sale.day == number
      and sale.house == day.house
  })
}

// A sale belongs to a day that closes in the same change, and has the time of that change. Only the
// history that a town is founded with is dated earlier.
pub fn Town.dates_new_sales(self, before: Town, now: Moment) -> Bool {
  @sales.all_changes(before.sales, (_, _, changed) => {
    sale = changed else return true
    @is_closed(sale.day)
      and not before.is_closed(sale.day)
      and if before.is_founded() { sale.sold_at == now } else { sale.sold_at <= now }
  })
}

// Each day's tastes are within 1% of those of the day before.
pub fn Town.drifts_slowly(self, before: Town) -> Bool {
  @tastes.all_changes(before.tastes, (number, _, changed) => {
    next = changed else return true
    number == 1 or (number > 1 and @tastes.get(number - 1) is some(last) and next.is_near(last))
  })
}
