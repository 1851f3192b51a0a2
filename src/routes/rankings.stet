// Who came closest, on one day and over the last thirty.
import error
import json { Json }
import server/http { Request, SignedIn }
import server/verbs { Verbs }
import /src/scoring
import /src/state { database, State }
import /src/tastes { Value }
import /src/town { DayNumber, Town }
import /src/valuations { Usd }
import ./paging { PageSize }

const season_days = 30

pub fn add_routes(edit router: http.Router<Text>) {
  // These are the only two ways to what a buyer paid.
  claim never uses Town.sale
  claim never uses Town.latest_sales

  router.read("GET /days/:day/ranking", show_day)
  router.read("GET /ranking", show_season)
}

pub data RankingQuery is http.Query { skip: Size = 0, limit: PageSize = 50 }

// `score` sets the order. Only a day's ranking has a `miss`.
data Standing {
  id: Text,
  name: Text,
  score: Int,
  points: Int,
  miss: Usd? = none,
  days_played: Int = 1,
}

pub data Row { rank: Int, name: Text, points: Int, miss: Usd?, days_played: Int }

// `you` is the caller's own row, even if it's on another page.
pub data Ranking is Json { players: Int, items: List<Row>, you: Row? }

fn show_day(
  caller: SignedIn<Text>,
  request: Request,
  day: DayNumber,
  wanted: RankingQuery,
) -> Ranking {
  database.read(request, state => day_ranking(state, caller.id, day, wanted))
}

fn show_season(caller: SignedIn<Text>, request: Request, wanted: RankingQuery) -> Ranking {
  database.read(request, state => season_ranking(state, caller.id, wanted))
}

// ## Who has scored what

pub fn day_ranking(state: State, caller_id: Str, day: DayNumber, wanted: RankingQuery) -> Ranking {
  claim succeeds == state.town.is_closed(day)
  claim if succeeds {
    lays_out(
      result,
      state.roster_list().filter_map(((id, trainee)) => day_standing(state, day, id, trainee.name)),
      caller_id,
      wanted,
    )
  }

  if error.found(state.town.day(day)).sale is none {
    fail error.conflict("That house hasn't sold yet.", code: "day_open")
  }

  standings =
    state.roster_list().filter_map(((id, trainee)) => day_standing(state, day, id, trainee.name))
  Ranking(standings, caller_id, wanted)
}

fn day_standing(state: State, day: DayNumber, id: Str, name: Str) -> Standing? {
  claim if state.closed_figure(id, day) is some(stated)
      and state.town.revealed_value(day) is some(worth) {
    result is some(standing)
      and standing.score == -(stated.units - 100 * worth).abs()
      and standing.points == scoring.points(stated, worth)
      and standing.miss?.units == -standing.score
      and standing.id == id
      and standing.name == name
      and standing.days_played == 1
  } else {
    result is none
  }

  figure = try state.closed_figure(id, day)
  value = try state.town.revealed_value(day)
  miss = scoring.miss(figure, value)
  Standing { id, name, score: -miss.units, points: scoring.points(figure, value), miss }
}

pub fn season_ranking(state: State, caller_id: Str, wanted: RankingQuery) -> Ranking {
  spec counted = last_season(state.town)
  claim lays_out(
    result,
    state.roster_list()
      .filter_map(((id, trainee)) => season_standing(state, counted, id, trainee.name)),
    caller_id,
    wanted,
  )

  season = last_season(state.town)
  standings = state.roster_list()
    .filter_map(((id, trainee)) => season_standing(state, season, id, trainee.name))
  Ranking(standings, caller_id, wanted)
}

// A day that counts toward the overall ranking. One from before the town began has no value.
data SeasonDay { number: DayNumber, value: Value? }

fn last_season(town: Town) -> List<SeasonDay> {
  claim result.size == 30 and every i in 0..30 {
    result[i].number == town.today() - 30 + i
      and result[i].value == town.revealed_value(result[i].number)
  }

  first = town.today() - season_days
  numbers = List.filled_by(season_days, i => first + i)
  numbers.map(number => SeasonDay { number, value: town.revealed_value(number) })
}

fn season_standing(state: State, season: [SeasonDay], id: Str, name: Str) -> Standing? {
  spec played = season.count(day => points_on(state, id, day) is not none)
  claim (result is none) == (played == 0)
  claim if result is some(standing) {
    standing.points == season.sum(day => points_on(state, id, day) else 0)
      and standing.days_played == played
      and standing.score == standing.points
      and standing.id == id
      and standing.name == name
      and standing.miss is none
  }

  var points = 0, days_played = 0
  for day in season {
    figure = state.closed_figure(id, day.number) else continue
    points += scoring.points(figure, day.value else continue)
    days_played += 1
  }

  if days_played == 0 { none } else { Standing { id, name, score: points, points, days_played } }
}

spec fn points_on(state: State, id: Str, day: SeasonDay) -> Int? {
  scoring.points(try state.closed_figure(id, day.number), try day.value)
}

// ## Laying out the rows

fn Ranking.new(standings: List<Standing>, caller_id: Str, wanted: RankingQuery) -> Ranking {
  claim lays_out(result, standings, caller_id, wanted)

  ordered = best_first(standings)
  scores = ordered.map(it => it.score)
  page = ordered[min(wanted.skip, ordered.size)..].first_items(wanted.limit)
  Ranking {
    players: ordered.size,
    items: page.map(it => it.row(scores)),
    you: ordered.first_where(it => it.id == caller_id).map(it => it.row(scores)),
  }
}

fn best_first(standings: List<Standing>) -> List<Standing> {
  claim is_permutation(result, standings)
  claim every i in 0..result.size {
    every j in i + 1..result.size {
      result[i].score > result[j].score
        or (result[i].score == result[j].score and result[i].name <= result[j].name)
    }
  }

  standings.sorted_by(it => (-it.score, it.name[..]))
}

fn Standing.row(self, scores: [Int]) -> Row {
  Row {
    rank: scoring.rank(@score, scores),
    name: @name,
    points: @points,
    miss: @miss,
    days_played: @days_played,
  }
}

// The ranking has the wanted page of the standings, best first, and the caller's row if they
// played.
spec fn lays_out(
  ranking: Ranking,
  standings: List<Standing>,
  caller_id: Str,
  wanted: RankingQuery,
) -> Bool {
  ordered = best_first(standings)
  ranking.players == standings.size
    and ranking.items.size == min(wanted.limit, max(ordered.size - wanted.skip, 0))
    and every i in 0..ranking.items.size {
      shows(ranking.items[i], ordered[wanted.skip + i], standings)
    }
    and if ranking.you is some(row) {
      any standing in standings { standing.id == caller_id and shows(row, standing, standings) }
    } else {
      every standing in standings { standing.id != caller_id }
    }
}

// A player's rank is one more than the number who did better.
spec fn shows(row: Row, standing: Standing, standings: [Standing]) -> Bool {
  row.rank == 1 + standings.count(other => other.score > standing.score)
    and row.name == standing.name
    and row.points == standing.points
    and row.miss == standing.miss
    and row.days_played == standing.days_played
}
