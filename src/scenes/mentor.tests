// What the mentor sees: each trainee's reviews, and the biases that recur in them.
import json
import server/scenarios { TestClient, becomes_true }
import /src/routes/sales { SaleReply }
import /src/valuations { Adjustments }
import ./helpers {
  close_today, latest_sales, log_in, market_on_second, pages_of, play, play_figure, proposal,
  sign_up, with_server,
}

// ## Trainees and their reviews

test "only the mentor sees a trainee's reviews, and not today's valuation" with scenarios {
  with_server(() => {
    (ann, bo, mentor) = (sign_up("ann"), sign_up("bo"), log_in("mentor"))
    for trainee in [ann, bo] { play_figure(trainee, 400_000) }
    _ = close_today(mentor)
    play_figure(ann, 400_000)

    path = "/mentor/trainees/{ann.get("/me").text_at("id")}/valuations"
    seen = mentor.get(path)
    expect seen.int_at("items.size") == 1
    expect seen.json_at("items.0") == ann.get("/days/31/valuation").body
    expect mentor.get("/mentor/trainees/nobody/valuations").status() == 404
    for route in [path, "/mentor/trainees", "/mentor/biases"] {
      expect bo.get(route).status() == 403
    }
  })
}

test "the class is listed in pages, each trainee once and the mentor never" with scenarios {
  with_server(() => {
    ids = ["ann", "bo", "cy"].map(name => sign_up(name).get("/me").json_at("id"))
    pages = pages_of(log_in("mentor"), "/mentor/trainees", "id")
    expect pages.map(page => page.size) == [2, 1]
    expect pages.flat_map(page => page).sorted() == ids.sorted()
  })
}

// ## Recurring biases

// The recurring biases of the first trainee that the mentor is shown.
fn recurring_biases(mentor: TestClient) -> Text {
  mentor.get("/mentor/trainees").json_at("items.0.recurring")
}

test "the mentor sees a bias once it recurs, and until it's dropped" with scenarios {
  with_server(() => {
    (ann, mentor) = (sign_up("ann"), log_in("mentor"))
    for days in 1..=3 {
      play_figure(ann, 4_000_000)
      expect not recurring_biases(mentor).contains("adjusts_high")
      _ = close_today(mentor)
      expect mentor.get("/mentor/trainees").int_at("items.0.reviewed") == days
    }

    expect recurring_biases(mentor).contains(`{"bias":"adjusts_high","times":3}`)
    expect ann.get("/days/33/valuation").json_at("review.biases").contains("adjusts_high")
    expect mentor.get("/mentor/biases").contains(`{"bias":"adjusts_high","trainees":1}`)

    for _ in 0..10 {
      play_figure(ann, 1)
      _ = close_today(mentor)
    }

    expect recurring_biases(mentor).contains(`{"bias":"adjusts_low","times":10}`)
    expect mentor.get("/mentor/trainees").int_at("items.0.reviewed") == 10
    expect not mentor.get("/mentor/biases").contains("adjusts_high")
  })
}

test "the mentor sees a trainee who keeps misjudging the market, whichever way" with scenarios {
  with_server(() => {
    (ann, mentor) = (sign_up("ann"), log_in("mentor"))
    for dollars in [100_000, -100_000, 100_000] {
      expect not recurring_biases(mentor).contains("misjudges_market")
      play(ann, proposal(latest_sales(ann), market_on_second(dollars)))
      _ = close_today(mentor)
    }

    expect recurring_biases(mentor).contains(`{"bias":"misjudges_market","times":3}`)
    expect mentor.get("/mentor/biases").contains(`{"bias":"misjudges_market","trainees":1}`)
    seen = mentor.get("/mentor/trainees/{ann.get("/me").text_at("id")}/valuations")
    expect seen.int_at("items.0.review.comparisons.size") == 3
    expect seen.body == ann.get("/valuations").body
  })
}

// ## Mistakes about a feature that go both ways

// The sales whose grade for schools is that far from today's house's, either way. Each comes with
// how much better today's is.
fn sales_by_schools(client: TestClient, distance: Int) -> List<(SaleReply, Int)> {
  today = client.get("/today").int_at("house.schools")
  latest_sales(client, 200)
    .map(sale => (sale, today - sale.house.schools))
    .filter(((_, better_by)) => better_by.abs() == distance)
}

// Space takes the adjustment back, so the adjusted price stays above $0.
fn for_schools(dollars: Int) -> Adjustments { Adjustments { schools: dollars, space: -dollars } }

// Adjusts one sale the wrong way for schools, and two more where schools don't differ, so that the
// mistakes cancel. The first has so little weight that the town's real tastes hardly matter.
fn play_opposite_mistakes(trainee: TestClient) {
  [(odd, better_by), ..] = sales_by_schools(trainee, 1) else panic("none is near")
  [(b, _), (c, _), ..] = sales_by_schools(trainee, 0) else panic("too few are alike")
  needless = Adjustments { schools: 10_000 }
  adjustments = [for_schools(-1_000_000 * better_by), needless, needless]
  play(trainee, proposal([odd, b, c], adjustments, [1, 50, 49]))
}

// Adjusts three sales by $100,000 for schools that differ: the right way to overvalue them, or the
// wrong way to undervalue them.
fn misjudge_schools(trainee: TestClient, overvalues: Bool) {
  near = sales_by_schools(trainee, 1)
  dollars = if overvalues { 100_000 } else { -100_000 }
  adjustments = near.map(((_, better_by)) => for_schools(dollars * better_by))
  play(trainee, proposal(near.map(it => it.0), adjustments))
}

// Uses three sales whose schools are like today's, and so shows no bias about them.
fn judge_schools_fairly(trainee: TestClient) {
  play(trainee, proposal(sales_by_schools(trainee, 0).map(it => it.0), weights: [98, 1, 1]))
}

// The items of a JSON list that mention schools.
fn about_schools(list: Str) -> List<Text> {
  json.decode<List<json.RawJson>>(list)
    .map(it => json.encode(it))
    .filter(it => it.contains("schools"))
}

test "the mentor sees a trainee whose mistakes about schools keep canceling out" with scenarios {
  with_server(() => {
    (ann, mentor) = (sign_up("ann"), log_in("mentor"))
    for number in 31..=33 {
      play_opposite_mistakes(ann)
      _ = close_today(mentor)
      expect ann.get("/days/{number}/valuation").contains("inconsistent_schools")
    }

    expect recurring_biases(mentor).contains(`{"bias":"inconsistent_schools","times":3}`)
    expect mentor.get("/mentor/biases").contains(`{"bias":"inconsistent_schools","trainees":1}`)
  })
}

test "the mentor sees trainees whose mistakes about schools change direction" with scenarios {
  with_server(() => {
    mentor = log_in("mentor")
    trainees = [(sign_up("ann"), "OUOUOUOUOU"), (sign_up("bo"), "OOOOOOUUUU")]
    for turn in 0..10 {
      for (trainee, plan) in trainees { misjudge_schools(trainee, plan[turn] == 'O') }
      _ = close_today(mentor)
      for (trainee, plan) in trainees {
        shown = trainee.get("/days/{31 + turn}/valuation").json_at("review.biases")
        expect about_schools(shown)
          == [if plan[turn] == 'O' { `"overvalues_schools"` } else { `"undervalues_schools"` }]
      }
    }

    for i in 0..2 {
      expect about_schools(mentor.get("/mentor/trainees").json_at("items.{i}.recurring"))
        == [`{"bias":"inconsistent_schools","times":10}`]
    }

    expect about_schools(mentor.get("/mentor/biases").json_at("recurring"))
      == [`{"bias":"inconsistent_schools","trainees":2}`]
  })
}

test "an inconsistent feature stops recurring once fewer than five of ten reviews show it"
    with scenarios {
  with_server(() => {
    (ann, mentor) = (sign_up("ann"), log_in("mentor"))
    for turn, letter in "OUOUO------".bytes {
      if letter == '-' { judge_schools_fairly(ann) } else { misjudge_schools(ann, letter == 'O') }
      _ = close_today(mentor)
      expect about_schools(recurring_biases(mentor)).join("")
        == if 4 <= turn <= 9 { `{"bias":"inconsistent_schools","times":5}` } else { "" }
    }
  })
}

// ## A whole class, against a plain model

// The biases that recur in a trainee's own view of their reviews, by the rule in NOTES.md.
fn own_habits(trainee: TestClient) -> List<(Text, Int)> {
  reviews = trainee.get("/valuations?limit=10")
  recent = List.filled_by(reviews.int_at("items.size"), i => {
    json.decode<List<Text>>(reviews.json_at("items.{i}.review.biases"))
  })

  shown = recent.flat_map(it => it)
  var habits = Set.of(shown)
    .map(bias => (bias, shown.count(it => it == bias)))
    .filter(((bias, times)) => times - shown.count(it => are_opposites(it, bias)) >= 3)
  for feature in ["space", "condition", "quiet", "schools"] {
    times = recent.count(review => review.any(bias => bias.ends_with(feature)))
    if times >= 5 and not habits.any(((bias, _)) => bias.ends_with(feature)) {
      habits.push(("inconsistent_{feature}", times))
    }
  }

  habits.sorted_by(((bias, times)) => (-times, bias[..]))
}

fn are_opposites(one: Str, other: Str) -> Bool {
  stems = [one, other].map(bias => bias.replace("under", "over").replace("low", "high"))
  one != other and stems[0] == stems[1]
}

test "the mentor's view of a class agrees with each trainee's own reviews" with scenarios {
  with_server(() => {
    mentor = log_in("mentor")
    trainees = ["ann", "bo", "cy", "di", "ed"].map(name => sign_up(name))

    // Ann aims high, Bo and Cy aim low, Di errs both ways, and Ed never plays.
    for turn in 0..12 {
      for i, dollars in [4_000_000, 1, 1, if turn % 2 == 0 { 4_000_000 } else { 1 }] {
        if i != 2 or turn < 3 { play_figure(trainees[i], dollars) }
      }

      _ = close_today(mentor)
    }

    var counts = Map<Text, Int>()
    listed = mentor.get("/mentor/trainees")
    for i, trainee in trainees {
      habits = own_habits(trainee)
      for (bias, _) in habits { counts.increment(bias) }
      rows =
        habits.map(((bias, times)) => json.object().put("bias", bias).put("times", times).finish())
      expect listed.text_at("items.{i}.id") == trainee.get("/me").text_at("id")
      expect listed.int_at("items.{i}.reviewed") == [10, 10, 3, 10, 0][i]
      expect listed.json_at("items.{i}.recurring") == "[{rows.join(",")}]"
    }

    expect counts.get("adjusts_high") == 1 and counts.get("adjusts_low") == 2
    rows = counts.entry_list()
      .sorted_by(it => (-it.value, it.key[..]))
      .map(it => json.object().put("bias", it.key).put("trainees", it.value).finish())
    class = mentor.get("/mentor/biases")
    expect class.int_at("trainees") == 5 and class.json_at("recurring") == "[{rows.join(",")}]"

    expect trainees[1].delete("/me").status() == 204
    expect becomes_true(1m, () => mentor.get("/mentor/biases").int_at("trainees") == 4)
    expect mentor.get("/mentor/biases").contains(`{"bias":"adjusts_low","trainees":1}`)
  })
}
