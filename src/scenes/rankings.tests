// Who wins a day, and the last thirty.
import json
import server/scenarios { becomes_true }
import /src/routes/rankings { Ranking }
import ./helpers { close_today, log_in, play_figure, sign_up, with_server }

test "whoever is nearest the underlying value wins, even if another is nearer the price"
    with scenarios {
  with_server(() => {
    mentor = log_in("mentor")
    trainees = List.filled_by(9, i => sign_up("trainee{i}"))
    figures = List.filled_by(9, i => 220_000 + 40_000 * i)
    var upsets = 0
    for number in 31..61 {
      for i, trainee in trainees { play_figure(trainee, figures[i]) }
      expect mentor.get("/days/{number}/ranking").text_at("error") == "day_open"

      sold = close_today(mentor)
      (value, price) = (sold.int_at("underlying_value"), sold.int_at("sale.price"))
      winner = figures.find_min_by(figure => (figure - value).abs()) else panic("nine played")
      ranking = trainees[winner].get("/days/{number}/ranking")
      expect ranking.text_at("items.0.name") == "trainee{winner}"
        and ranking.int_at("you.rank") == 1
      expect ranking.json_at("you.miss") == "{(figures[winner] - value).abs()}.00"
      if figures.find_min_by(figure => (figure - price).abs()) != winner { upsets += 1 }
    }

    expect upsets > 0
  })
}

test "ties share a rank, and a ranking has the caller's row on any page" with scenarios {
  with_server(() => {
    (cy, bo, ann, mentor) = (sign_up("cy"), sign_up("bo"), sign_up("ann"), log_in("mentor"))
    for (trainee, dollars) in [(cy, 5_000_000), (bo, 4_000_000), (ann, 4_000_000)] {
      play_figure(trainee, dollars)
    }

    _ = close_today(mentor)
    ranking = cy.get("/days/31/ranking?skip=1&limit=1")
    expect ranking.int_at("players") == 3 and ranking.int_at("items.size") == 1
    expect ranking.text_at("items.0.name") == "bo" and ranking.int_at("items.0.rank") == 1
    expect ranking.int_at("you.rank") == 3
    expect cy.get("/days/31/ranking?skip=99").int_at("items.size") == 0
    expect cy.get("/days/30/ranking").int_at("players") == 0
    expect cy.get("/days/33/ranking").status() == 404

    expect ann.delete("/me").status() == 204
    expect becomes_true(1m, () => cy.get("/days/31/ranking").int_at("you.rank") == 2)
  })
}

test "whoever didn't play has no row, and a ranking's page has to be in range" with scenarios {
  with_server(() => {
    (ann, bo, mentor) = (sign_up("ann"), sign_up("bo"), log_in("mentor"))
    play_figure(ann, 400_000)
    _ = close_today(mentor)
    for member in [bo, mentor] {
      for path in ["/ranking", "/days/31/ranking"] {
        ranking = member.get(path)
        expect ranking.int_at("players") == 1 and not ranking.body.contains(`"you"`)
        for query in ["limit=0", "limit=201", "skip=-1"] {
          expect member.get("{path}?{query}").status() == 400
        }
      }
    }

    expect mentor.get("/valuations").body == `{"items":[],"next":null}`
  })
}

test "equal scores are listed by their names' Unicode code points" with scenarios {
  with_server(() => {
    mentor = log_in("mentor")
    for name in ["zoe", "Łukasz", "ann", "Émile", "Zed"] { play_figure(sign_up(name), 400_000) }

    _ = close_today(mentor)
    for path in ["/days/31/ranking", "/ranking"] {
      rows = json.decode<Ranking>(mentor.get(path).body).items
      expect rows.map(it => it.name) == ["Zed", "ann", "zoe", "Émile", "Łukasz"]
      expect rows.all(it => it.rank == 1)
    }
  })
}

test "the overall ranking adds up the points of the last thirty closed days" with scenarios {
  with_server(() => {
    (ann, bo, mentor) = (sign_up("ann"), sign_up("bo"), log_in("mentor"))
    var earned = List<Int>()
    for number in 31..=62 {
      play_figure(ann, 380_000)
      if number == 31 { play_figure(bo, 5_000_000) }
      _ = close_today(mentor)
      earned.push(ann.get("/days/{number}/ranking").int_at("you.points"))

      ranking = ann.get("/ranking")
      expect ranking.int_at("you.points") == earned.last_items(30).sum()
      expect ranking.int_at("you.days_played") == min(earned.size, 30)
      expect ranking.text_at("items.0.name") == "ann"
      expect ranking.int_at("players") == if number <= 60 { 2 } else { 1 }
    }

    expect earned.sum() > 0
  })
}

test "the overall ranking is in the order of points that are worked out from each day's value"
    with scenarios {
  with_server(() => {
    mentor = log_in("mentor")
    names = ["di", "bo", "cy", "ann"]
    trainees = names.map(name => sign_up(name))
    var totals = [0; 4]

    // Bo and Ann always agree, and Di stays away every other day.
    figures = [330_000, 380_000, 430_000, 380_000]
    for turn in 0..12 {
      for i in turn % 2..4 { play_figure(trainees[i], figures[i]) }
      value = close_today(mentor).int_at("underlying_value")
      for i in turn % 2..4 {
        totals[i] += max(1_000 - (figures[i] - value).abs() * 10_000 / value, 0)
      }
    }

    expect Set.of(totals).size == 3
    ranking = mentor.get("/ranking")
    for place, i in [0, 1, 2, 3].sorted_by(i => (-totals[i], names[i])) {
      row = json.object()
        .put("rank", 1 + totals.count(total => total > totals[i]))
        .put("name", names[i])
        .put("points", totals[i])
        .put("days_played", if i == 0 { 6 } else { 12 })
        .finish()
      expect ranking.json_at("items.{place}") == row
      expect trainees[i].get("/ranking?limit=1").json_at("you") == row
    }
  })
}
