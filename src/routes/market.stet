// How the market has moved: what one standard house was worth on each closed day.
import json { Json }
import server/http { Request, SignedIn }
import server/verbs { Verbs }
import /src/state { database }
import /src/town { DayNumber, Town }
import ./paging { Page, PageQuery }

pub fn add_routes(edit router: http.Router<Text>) { router.read("GET /market", list_market) }

fn list_market(_: SignedIn<Text>, request: Request, wanted: PageQuery) -> Page<MarketReply> {
  database.read(request, state => market_page(state.town, wanted))
}

pub data MarketReply is Json { day: DayNumber, standard_value: Int }

pub fn market_page(town: Town, wanted: PageQuery) -> Page<MarketReply> {
  claim every it in result.items {
    town.is_closed(it.day) and town.standard_value(it.day) == it.standard_value
  }

  // privacy.stet can follow a list's `map`, but not a read of the town inside `page`.
  page = town.closed_days().page(wanted.from, wanted.limit, (number, _) => number)
  Page { items: page.items.map(day => market_reply(town, day)), next: page.next }
}

fn market_reply(town: Town, day: DayNumber) -> MarketReply {
  MarketReply { day, standard_value: town.standard_value(day) else panic("only today is open") }
}
