// Who came closest, on one day and over the last thirty.
import error
import json { Json }
import server/http { Request, SignedIn }
import server/verbs { Verbs }
import /src/scoring
import /src/state { database, State }
import /src/town { DayNumber, Town }
import /src/valuations { Usd }
import ./paging { PageSize }

const season_days = 30

pub fn add_routes(edit router: http.Router<Text>) {
  // These are the only two ways to what a buyer paid.
  claim never uses Town.sale
  claim never uses Town.latest_sales

  router.read("GET /days/:day/ranking", show_day)
  router.read("GET /ranking", show_season)
}

data Wanted is http.Query { skip: Size = 0, limit: PageSize = 50 }

// `score` sets the order. Only a day's ranking has a `miss`.
data Standing {
  id: Text,
  name: Text,
  score: Int,
  points: Int,
  miss: Usd? = none,
  days_played: Int = 1,
}

data Row { rank: Int, name: Text, points: Int, miss: Usd?, days_played: Int }

// `you` is the caller's own row, even if it's on another page.
data Ranking is Json { players: Int, items: List<Row>, you: Row? }

fn show_day(caller: SignedIn<Text>, request: Request, day: DayNumber, wanted: Wanted) -> Ranking {
  database.read(request, state => {
    if error.found(state.town.day(day)).sale is none {
      fail error.conflict("That house hasn't sold yet.", code: "day_open")
    }

    standings = state.roster()
      .to_list()
      .filter_map(((id, trainee)) => day_standing(state, day, id, trainee.name))
    Ranking(standings, caller.id, wanted)
  })
}

fn day_standing(state: State, day: DayNumber, id: Str, name: Str) -> Standing? {
  claim if state.closed_figure(id, day) is some(stated)
      and state.town.revealed_value(day) is some(worth) {
    result is some(standing)
      and standing.score == -(stated.units - 100 * worth).abs()
      and standing.points == scoring.points(stated, worth)
  } else {
    result is none
  }

  figure = try state.closed_figure(id, day)
  value = try state.town.revealed_value(day)
  miss = scoring.miss(figure, value)
  Standing { id, name, score: -miss.units, points: scoring.points(figure, value), miss }
}

fn show_season(caller: SignedIn<Text>, request: Request, wanted: Wanted) -> Ranking {
  database.read(request, state => {
    standings = state.roster()
      .to_list()
      .filter_map(((id, trainee)) => season_standing(state, id, trainee.name))
    Ranking(standings, caller.id, wanted)
  })
}

fn season_standing(state: State, id: Str, name: Str) -> Standing? {
  today = state.town.today()
  var points = 0, days_played = 0
  for day in today - season_days..today {
    points += day_standing(state, day, id, name)?.points else continue
    days_played += 1
  }

  if days_played == 0 { none } else { Standing { id, name, score: points, points, days_played } }
}

fn Ranking.new(take standings: List<Standing>, caller_id: Str, wanted: Wanted) -> Ranking {
  standings.sort_by(it => (-it.score, it.name[..]))
  scores = standings.map(it => it.score)
  page = standings[min(wanted.skip, standings.size)..].first_items(wanted.limit)
  Ranking {
    players: standings.size,
    items: page.map(it => it.row(scores)),
    you: standings.first_where(it => it.id == caller_id).map(it => it.row(scores)),
  }
}

fn Standing.row(self, scores: [Int]) -> Row {
  Row {
    rank: scoring.rank(@score, scores),
    name: @name,
    points: @points,
    miss: @miss,
    days_played: @days_played,
  }
}
