// Each day's house. A day closes at midnight, or sooner if the mentor says so.
import error
import json { Json }
import server/http { Request, Response, SignedIn, Staff }
import server/jobs
import server/verbs { Verbs }
import /src/houses { House }
import /src/state { database }
import /src/town { DayNumber, Town }
import ./sales { SaleReply, sale_reply }

pub fn add_routes(edit router: http.Router<Text>) {
  router.read("GET /today", show_today)
  router.read("GET /days/:day", show_day)
  router.write("POST /days/:day/close", close_early)
  router.background(() => {
    jobs.when_due(
      database,
      state => state.town.closing_times(),
      (state, tx, day) => state.close_day(tx, day),
    )
  })
}

fn show_today(_: SignedIn<Text>) -> DayReply { today_reply(database.state().town) }

fn show_day(_: SignedIn<Text>, day: DayNumber) -> DayReply { day_reply(database.state().town, day) }

fn close_early(mentor: Staff<Text>, request: Request, day: DayNumber) -> Response {
  database.write(request, mentor, (state, tx) => {
    state.close_day(tx, day)
    http.json_of(200, day_reply(state.town, day))
  })
}

// An open day has `closes_at`, and a closed one has the last two.
pub data DayReply is Json {
  day: DayNumber,
  house: House,
  closes_at: Moment? = none,
  sale: SaleReply? = none,
  underlying_value: Int? = none,
}

pub fn day_reply(town: Town, number: DayNumber) -> DayReply {
  day = error.found(town.day(number))
  id = day.sale else return DayReply { day: number, house: day.house, closes_at: day.closes_at }
  DayReply {
    day: number,
    house: day.house,
    sale: sale_reply(id, town.sale(id) else panic("a closed day's sale is on record")),
    underlying_value: town.revealed_value(number),
  }
}

pub fn today_reply(town: Town) -> DayReply { day_reply(town, town.today()) }
