// The town as every member sees it: each day's house, the record of sales, and how the market has
// moved. A day closes at midnight, or sooner if the mentor says so.
import error
import format
import json { Json }
import server/http { Request, Response, SignedIn, Staff }
import server/jobs
import server/verbs { Verbs }
import /src/houses { House }
import /src/state { database, State }
import /src/town { DayNumber, Sale, SaleId, Town }
import ./paging { Page, Wanted }

pub fn add_routes(edit router: http.Router<Text>) {
  router.read("GET /today", show_today)
  router.read("GET /days/:day", show_day)
  router.read("GET /sales", list_sales)
  router.read("GET /sales/:id", show_sale)
  router.read("GET /market", list_market)
  router.write("POST /days/:day/close", close_early)
  router.background(() => {
    jobs.when_due(
      database,
      state => state.town.closing_times(),
      (state, tx, day) => state.close_day(tx, day),
    )
  })
}

pub data SaleReply is Json { id: SaleId, day: DayNumber, house: House, price: Int, sold_at: Moment }

fn sale_reply(id: SaleId, sale: Sale) -> SaleReply {
  SaleReply { id, day: sale.day, house: sale.house, price: sale.price, sold_at: sale.sold_at }
}

spec fn is_on_record(reply: SaleReply, town: Town) -> Bool {
  town.sale(reply.id) is some(sale)
    and reply.day == sale.day
    and reply.house == sale.house
    and reply.price == sale.price
    and reply.sold_at == sale.sold_at
}

// An open day has `closes_at`, and a closed one has the last two.
pub data DayReply is Json {
  day: DayNumber,
  house: House,
  closes_at: Moment? = none,
  sale: SaleReply? = none,
  underlying_value: Int? = none,
}

pub fn day_reply(town: Town, number: DayNumber) -> DayReply {
  day = error.found(town.day(number))
  id = day.sale else return DayReply { day: number, house: day.house, closes_at: day.closes_at }
  DayReply {
    day: number,
    house: day.house,
    sale: sale_reply(id, town.sale(id) else panic("a closed day's sale is on record")),
    underlying_value: town.revealed_value(number),
  }
}

pub fn today_reply(town: Town) -> DayReply { day_reply(town, town.today()) }

pub fn sales_page(town: Town, wanted: Wanted) -> Page<SaleReply> {
  claim every it in result.items { is_on_record(it, town) }

  Page(town.latest_sales().page(wanted.from, wanted.limit, (id, sale) => sale_reply(id, sale)))
}

// The sale's own fields are sent beside the other two, and not inside a `sale`.
pub data SaleLookup { sale: format.Flat<SaleReply>, times_used: Int, last_used_day: DayNumber? }
pub SaleLookup is Json { writes_null = true }

pub fn sale_lookup(state: State, id: SaleId) -> SaleLookup {
  claim succeeds == (state.town.sale(id) is not none)
  claim if succeeds {
    result.sale.value.id == id
      and is_on_record(result.sale.value, state.town)
      and result.times_used == state.closed_usage(id).times
      and result.last_used_day == state.closed_usage(id).last_day
  }

  sale = sale_reply(id, error.found(state.town.sale(id)))
  usage = state.closed_usage(id)
  SaleLookup { sale: format.Flat(sale), times_used: usage.times, last_used_day: usage.last_day }
}

pub data MarketReply is Json { day: DayNumber, standard_value: Int }

pub fn market_page(town: Town, wanted: Wanted) -> Page<MarketReply> {
  claim every it in result.items {
    town.is_closed(it.day) and town.standard_value(it.day) == it.standard_value
  }

  // privacy.stet can follow a list's `map`, but not a read of the town inside `page`.
  page = town.closed_days().page(wanted.from, wanted.limit, (number, _) => number)
  Page { items: page.items.map(day => market_reply(town, day)), next: page.next }
}

fn market_reply(town: Town, day: DayNumber) -> MarketReply {
  MarketReply { day, standard_value: town.standard_value(day) else panic("only today is open") }
}

fn show_today(_: SignedIn<Text>) -> DayReply { today_reply(database.state().town) }

fn show_day(_: SignedIn<Text>, day: DayNumber) -> DayReply { day_reply(database.state().town, day) }

fn list_sales(_: SignedIn<Text>, request: Request, wanted: Wanted) -> Page<SaleReply> {
  database.read(request, state => sales_page(state.town, wanted))
}

fn show_sale(_: SignedIn<Text>, request: Request, id: SaleId) -> SaleLookup {
  database.read(request, state => sale_lookup(state, id))
}

fn list_market(_: SignedIn<Text>, request: Request, wanted: Wanted) -> Page<MarketReply> {
  database.read(request, state => market_page(state.town, wanted))
}

fn close_early(mentor: Staff<Text>, request: Request, day: DayNumber) -> Response {
  database.write(request, mentor, (state, tx) => {
    state.close_day(tx, day)
    http.json_of(200, day_reply(state.town, day))
  })
}
