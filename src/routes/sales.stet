// The record of sales, and how much the class has leaned on each.
import error
import format
import json { Json }
import server/http { Request, SignedIn }
import server/verbs { Verbs }
import /src/houses { House }
import /src/state { database, State }
import /src/town { DayNumber, Sale, SaleId, Town }
import ./paging { Page, PageQuery }

pub fn add_routes(edit router: http.Router<Text>) {
  router.read("GET /sales", list_sales)
  router.read("GET /sales/:id", show_sale)
}

fn list_sales(_: SignedIn<Text>, request: Request, wanted: PageQuery) -> Page<SaleReply> {
  database.read(request, state => sales_page(state.town, wanted))
}

fn show_sale(_: SignedIn<Text>, request: Request, id: SaleId) -> SaleLookup {
  database.read(request, state => sale_lookup(state, id))
}

pub data SaleReply is Json { id: SaleId, day: DayNumber, house: House, price: Int, sold_at: Moment }

pub fn sale_reply(id: SaleId, sale: Sale) -> SaleReply {
  SaleReply { id, day: sale.day, house: sale.house, price: sale.price, sold_at: sale.sold_at }
}

spec fn shows_saved_sale(reply: SaleReply, town: Town) -> Bool {
  town.sale(reply.id) is some(sale)
    and reply.day == sale.day
    and reply.house == sale.house
    and reply.price == sale.price
    and reply.sold_at == sale.sold_at
}

pub fn sales_page(town: Town, wanted: PageQuery) -> Page<SaleReply> {
  claim every it in result.items { shows_saved_sale(it, town) }

  Page(town.latest_sales().page(wanted.from, wanted.limit, (id, sale) => sale_reply(id, sale)))
}

// The sale's own fields are sent beside the other two, and not inside a `sale`.
pub data SaleLookup { sale: format.Flat<SaleReply>, times_used: Int, last_used_day: DayNumber? }
pub SaleLookup is Json { writes_null = true }

pub fn sale_lookup(state: State, id: SaleId) -> SaleLookup {
  claim succeeds == (state.town.sale(id) is not none)
  claim if succeeds {
    result.sale.value.id == id
      and shows_saved_sale(result.sale.value, state.town)
      and result.times_used == state.closed_usage(id).times
      and result.last_used_day == state.closed_usage(id).last_day
  }

  sale = sale_reply(id, error.found(state.town.sale(id)))
  usage = state.closed_usage(id)
  SaleLookup { sale: format.Flat(sale), times_used: usage.times, last_used_day: usage.last_day }
}
