fn standing(name: Str, score: Int) -> Standing {
  Standing { id: "id of {name}", name, score, points: score }
}

fn places(ranking: Ranking) -> List<Text> { ranking.items.map(row => "{row.rank} {row.name}") }

test "ties share a rank across pages, whatever order the players come in" {
  var standings = [("ed", 0), ("cy", 7), ("di", 9), ("bo", 7), ("ann", 3)].map(
    ((name, score)) => standing(name, score)
  )
  if each(false, true) { standings.reverse() }

  pages = [0, 2, 4, 6].map(skip => Ranking(standings, "id of ann", RankingQuery { skip, limit: 2 }))
  expect pages.map(page => places(page).join(", ")) == ["1 di, 2 bo", "2 cy, 4 ann", "5 ed", ""]
  expect pages.all(page => page.players == 5 and page.you?.rank == 4)
}

expect Ranking([], "id of ann", RankingQuery {}) == Ranking { players: 0, items: [], you: none }
expect Ranking([standing("bo", 1)], "id of ann", RankingQuery {}).you is none
